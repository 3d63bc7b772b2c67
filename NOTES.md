# Notes

## Rules that must always hold
1. Decibels are always averaged as energy, never as plain numbers.
2. The count above each level is exactly what counting one reading at a time gives.
3. A missing reading never counts as quiet, even when we imagine a disturbance removed.
4. A disturbance that overlaps two activities is marked as shared, and is counted once in totals.
5. An activity is never blamed for a disturbance that happened away from it.
6. A reading that can't be understood, or a night's reading that contradicts another, stops the report. It's never guessed at.
7. When the diary has a `steady` column, every disturbance longer than `--brief` is at least half within the entries marked `yes` and their margins.
8. Neither marking entries nor giving daytime readings ever changes a night's average, background, peak, counts or measured quiet.
9. Removing a disturbance never turns steady background noise into quiet.
10. *By chance* comes only from disturbances that aren't in the diary, in fully recorded trials.
11. *Beyond chance* is never below 0 or above *Quiet restored*.
12. `--beyond-chance` only adds its tables, and changes no other line.
13. A corrected meter's figures are those that it would have given had it read true.
14. Correcting one meter never changes another meter's rows, though a table's columns may get wider or narrower.
15. On a quiet ward, a loud disturbance restores the same quiet with or without dips of up to 10 seconds inside it. This gives way to rule 9 where a dip cuts off an unbroken noise that's itself background. So if just the last 17 of 30 minutes are around an entry marked `yes`, a dip after 12 minutes means that those 12 aren't restored.

## Other rules
These are the ones that neither SPEC.md nor README.md gives.

### Readings and nights
- A reading goes in the night's nearest interval, and rows can come in any order.
- Digits past a level's hundredths round up, which keeps the counts exact. A level in an option has at most two decimals.
- Names of meters and activities match whatever their case. Any space beside a name or a heading is ignored, even a no-break space.
- A night is reported, for every meter, if any file has a row in it. Other nights are only counted in a note.
- A night begins and ends when the ward's clock first shows `--from` or `--to`, or jumps past it. If a clock change cuts its last interval short, that still counts as a whole one.
- In the hour that the clocks repeat, a reading with no offset is in the first pass until its file's times go back, so hourly ones are usually refused as contradictions. A diary time in that hour needs an offset. A time that the clocks skipped is refused.

### The diary
- Case and surrounding spaces don't matter in a `steady` cell. Anything but `yes`, `no` or nothing stops the report, even in an entry that's left out.
- Entries for a meter that's in no file are left out, with a note.
- Entries marked `yes` count together toward half of a long noise, each at its own meters. Every entry counts in deciding whose a disturbance is, and whether it's shared.

### Disturbances and background
- A gap of up to `--brief`, with noise at both ends, doesn't break that noise, or its run of bursts, when it's judged to be brief or background. The gap itself is never quiet.
- The background around a noise, or a run of bursts, is the lowest L90 of the minutes that it touches, and of the minute on each side. If one background noise lies within another, a disturbance's background is at least the L90 of the innermost one that it's in.
- Bursts that stand out from their background, and are at most 10 seconds apart, are joined into one disturbance, which has the loudest of their backgrounds. A run with one background is joined whole, wherever in it the entries marked `yes` are, unless bursts that are too soft to count leave a hole of over 10 seconds, or leave it longer than `--brief` and less than half in those entries. Otherwise bursts are joined in order, and a new disturbance begins where the last would grow past `--brief` with less than half of it in those entries. So hours of snoring or beeping aren't background, but one disturbance after another, and an activity is charged for those that it touches.
- With `--brief` under 10 seconds, a background noise can fit between two bursts that are joined. That disturbance restores no quiet (rule 9). If its background would have been quiet, it's that noise's L90 instead.
- A bang that two meters hear is one disturbance at each, since it costs quiet in both places.

### The daytime
- Daytime rows have to be well formed, but may contradict each other or be corrected to over 200 dB. Another night's readings are never daytime ones, however near they are.
- Daytime readings count in the length of a run of bursts just as in that of an unbroken noise, so a fan that dips on both sides of the night's start isn't a brief run (rule 9).
- Daytime entries marked `yes` can't turn background into a disturbance. A noise that's too long within the night alone stays background (rule 7).
- The L90 of a background noise that crosses the night's start or end is that of its part in the night. A louder noise within it that also crosses is judged with its daytime part too.

### The report
- Recurring noise that isn't in the diary isn't ranked. It's one line in the totals.
- The note on long disturbances is the opening's last. It counts them over all meters and nights, and is left out if there are none.
- The nightly *Recorded* share rounds down, so 100% means that nothing is missing. The comparison's figures round to the nearest tenth, and lengths round down to a second.

### With `--change`
- The night that begins on the date is the first one after the change. There has to be a night on each side.
- The comparison's *Background* is the energy average of each night's, weighted by its readings.
- When activities are compared, a meter is weighted on both sides by the shorter of its two recorded times. So one with no readings on one side is left out.

### With `--beyond-chance`
- Without `--diary` it exits 2, before any file is read.
- A visit is within one night. Entries whose margins touch make one visit, and another activity can cut one in two.
- A visit uses the nearest two trials on each side, or as many as that side has. One side never makes up for the other, and different visits may use the same time.
- A trial's gain comes from removing each disturbance that overlaps it whole, from the night as it was measured.
- Each visit's allowance is rounded down to a second.
- Only an activity's total *Beyond chance* is raised to 0, so a night below chance counts against the others.
- *Nights above* leaves out a night with no visit even if it has an own disturbance. A night's *Quiet restored* and *By chance* are each summed over all the meters before they're compared.
- The ranking compares *Beyond chance* before rounding, and ties keep the usual ranking's order.
- With `--change`, the table of quiet lost beyond chance follows the one of quiet lost, in the order of the ranking beyond chance, with the same weights and rounding. A side's figure is raised to 0 only after the meters are combined.

### With `--correct`
- Files are checked as they're written. So a level over 200 dB is refused even if it would be corrected to less, and two readings contradict each other even if one would be corrected to 0 or below.
- DB needs a digit on each side of any point, and a third decimal is refused even if it's 0. A name that's only spaces is empty.
- A meter is in a file if the header names it, even with no readings. A correction of 0 still has to name such a meter, and only once.
- Mistakes in the readings and the diary are reported first, then a level that's corrected to over 200 dB (the earliest night's), and then a meter that's in no file.
