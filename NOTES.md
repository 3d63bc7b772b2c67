# Notes

## Open questions
- Should a dip be able to cut background out of a disturbance? Take 30 minutes of noise whose last 17 are around an entry marked `yes`. A dip at the twelfth minute leaves an unbroken noise that's itself background, so those 12 minutes are no longer restored. There, rule 9 is kept and rule 16 gives way.
- Should daytime readings count in the length of a run of bursts, as well as that of an unbroken noise? They do, or a fan that dips on both sides of the night's start would be calmed as a brief run (rule 9).
- Should daytime entries marked `yes` be able to turn background into a disturbance? They can't. A noise that's too long within the night alone stays background (rule 7).

## Rules that must always hold
1. Decibels are always averaged as energy, never as plain numbers.
2. The count above each level is exactly what counting one reading at a time gives.
3. A missing reading never counts as quiet, even when we imagine a disturbance removed.
4. A disturbance that overlaps two activities is marked as shared, and is counted once in totals.
5. An activity is never blamed for a disturbance that happened away from it.
6. A reading that can't be understood, or a night's reading that contradicts another, stops the report. It's never guessed at.
7. When the diary has a `steady` column, every disturbance longer than `--brief` is at least half within the entries marked `yes` and their margins.
8. Marking entries never changes a night's average, background, peak, counts or measured quiet.
9. Removing a disturbance never turns steady background noise into quiet.
10. *By chance* comes only from disturbances that aren't in the diary, in fully recorded trials.
11. *Beyond chance* is never below 0 or above *Quiet restored*.
12. `--beyond-chance` only adds its tables, and changes no other line.
13. A corrected meter's figures are those that it would have given had it read true.
14. Correcting one meter never changes another meter's rows, though a table's columns may get wider or narrower.
15. Without `--correct`, no level is changed and no correction is noted.
16. On a quiet ward, a loud disturbance restores the same quiet with or without dips of up to 10 seconds inside it.
17. Daytime readings never change a night's average, background, peak, counts or measured quiet.

## Other rules
- A reading goes in the night's nearest interval. Rows can come in any order, and two with the same interval and level count once. The hour that the clocks repeat has its own rule, below.
- Daytime rows have to be well formed, but may contradict each other or be corrected to over 200 dB. Another night's readings are never daytime ones, however near they are.
- The L90 of a background noise that crosses the night's start or end is that of its part in the night. A louder noise within it that also crosses is judged with its daytime part too.
- Levels go up to 200 dB. Digits past the hundredths round up, which keeps the counts exact. A level in an option has at most two decimals.
- Names of meters and activities match whatever their case.
- Any space beside a name or a heading is ignored, even a no-break space.
- A night is reported, for every meter, if any file has a row in it. Other nights are only counted in a note.
- In the hour that the clocks repeat, a reading with no offset is in the first pass until its file's times go back. A diary time in that hour needs an offset. A time that the clocks skipped is refused.
- A night begins and ends when the ward's clock first shows `--from` or `--to`, or jumps past it. If a clock change cuts its last interval short, that still counts as a whole one.
- Bursts of noise that are at most 10 seconds apart are one disturbance, which has the loudest of their backgrounds. A new one begins where it would grow past `--brief` with less than half of it in entries marked `yes`.
- A run of bursts that has one background is one disturbance, wherever in it the entries marked `yes` are. The line above still cuts it up if bursts that are too soft to count leave a hole of over 10 seconds, or leave it less than half in those entries.
- A gap of up to `--brief`, with noise at both ends, doesn't break that noise, or its run of bursts, when it's judged to be brief or steady. The gap itself is never quiet.
- The background around a noise, or a run of bursts, is the lowest L90 of the minutes that it touches, and of the minute on each side.
- A disturbance that's found within a long noise that was judged to be background restores no quiet, even at that noise's very start or end. Its background is at least that noise's L90 (the innermost's, if one lies within another).
- With `--brief` under 10 seconds, a background noise can fit between two bursts that are joined. That disturbance restores no quiet either. If its background would have been quiet, it's that noise's L90 instead.
- Only entries marked `yes` count toward half of a long noise, with their margins and at their meters, and they count together. Every entry counts in deciding whose a disturbance is, and whether it's shared.
- Case and surrounding spaces don't matter in a `steady` cell. Anything but `yes`, `no` or nothing stops the report, even in an entry that's left out.
- The note on long disturbances is the opening's last. It counts them over all meters and nights, and is left out if there are none or the diary has a `steady` column.
- Two entries for the same activity don't make a disturbance shared.
- Diary entries for a meter that's in no file are left out, with a note.
- Activities that still tie are ranked in the diary's order.
- The night that begins on the `--change` date is the first one after the change. There has to be a night on each side.
- The comparison's *Background* is the energy average of each night's, weighted by its readings.
- When activities are compared, a meter is weighted on both sides by the shorter of its two recorded times. So one with no readings on one side is left out.
- The nightly *Recorded* share rounds down, so 100% means that nothing is missing. The comparison's figures round to the nearest tenth, and lengths round down to a second.

### With `--beyond-chance`
- Without `--diary` it exits 2, before any file is read.
- A visit is an unbroken run of intervals, at one meter on one night, that are around one activity and no other. So entries whose margins touch make one visit, and another activity can cut one in two. A visit with no readings is ignored.
- A trial is a copy of the visit, moved by a whole multiple of its length. It's wholly within the night, has no missing reading, and overlaps neither the time around any entry at that meter nor any own or shared disturbance.
- A visit uses the nearest two trials on each side, or as many as that side has. One side never makes up for the other, and different visits may use the same time.
- A trial's gain is the quiet restored by removing just the disturbances that overlap it, each of them whole, from the night as it was measured.
- A visit's allowance is the mean of its trials' gains, times the share of it that's recorded, rounded down to a second. With no trial it's unchecked, and its allowance is 0.
- Only an activity's total *Beyond chance* is raised to 0, so a night below chance counts against the others.
- *Nights above* counts only nights on which the activity has a visit, even if another night has an own disturbance. *Quiet restored* has to be strictly more than *By chance*, each summed over all the meters.
- The new ranking goes just before the other, and has the same activities. It compares *Beyond chance* before rounding, and ties keep the other's order.
- With `--change`, the table of quiet lost beyond chance follows the one of quiet lost, in the new ranking's order, with the same weights and rounding. A side's figure is raised to 0 only after the meters are combined.

### With `--correct`
- A reading that's written as 0 or below is missing, and stays missing whatever is added to it (rule 3).
- Files are checked as they're written. So a level over 200 dB is refused even if it would be corrected to less, and two readings contradict each other even if one would be corrected to 0 or below.
- DB needs a digit on each side of any point, and a third decimal is refused even if it's 0. A name that's only spaces is empty.
- A meter is in a file if the header names it, even with no readings. A correction of 0 still has to name such a meter, and only once.
- Mistakes in the readings and the diary are reported first, then a level that's corrected to over 200 dB (the earliest night's), and then a meter that's in no file.

### Settled by the owner
- The meters export CSV, with a time and then a column for each meter.
- Quiet is ten unbroken minutes or more at or below 40 dB, between 22:00 and 07:00. Each number is an option.
- A shared disturbance raises an activity's rank only to break a tie, since stopping one of the two activities may not remove it.
- A bang that two meters hear is one disturbance at each, since it costs quiet in both places.
- Hours of snoring or beeping aren't background. They're one disturbance after another, each up to `--brief` long, and an activity is charged for those that it touches.
- A bang in a fan's slow spell is a disturbance only if it stands out from the L90 of the fan's whole run. So 55 dB in a few minutes at 42 dB isn't counted if hours at 52 dB follow without a break.
- Recurring noise that isn't in the diary isn't ranked. It's one line in the totals.
- A reading with no offset is accepted in the hour that the clocks repeat, and its pass is inferred from the order of the rows. Such rows must be in one file, in order and not repeated, or they may be refused, misplaced or counted twice. Hourly ones are usually refused as contradictions.
