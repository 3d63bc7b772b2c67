# Notes

## Open questions
SPEC.md is a brief, so these were decided without the committee.
- **What do the meters export?** Assumed: CSV, with a time and then a column for each meter.
- **What is quiet?** Assumed: ten unbroken minutes or more at or below 40 dB, between 22:00 and 07:00. Each number is an option.
- **Does a shared disturbance raise an activity's rank?** Assumed: only to break a tie, since stopping one of the two activities may not remove it.
- **Is a bang that two meters hear one disturbance?** Assumed: one at each meter, since it costs quiet in both places.

## Rules that must always hold
1. Decibels are always averaged as energy, never as plain numbers.
2. The count above each level is exactly what counting one reading at a time gives.
3. A missing reading never counts as quiet, even when we imagine a disturbance removed.
4. A disturbance that overlaps two activities is marked as shared, and is counted once in totals.
5. An activity is never blamed for a disturbance that happened away from it.
6. A reading that can't be understood, or a night's reading that contradicts another, stops the report. It's never guessed at.

## Other rules
- A reading goes in the night's nearest interval. Rows can come in any order, and an exact repeat counts once.
- Daytime rows have to be well formed, and are otherwise ignored.
- Levels go up to 200 dB. Digits past the hundredths round up, which keeps the counts exact. A level in an option has at most two decimals.
- Names of meters and activities match whatever their case.
- A night is reported, for every meter, if any file has a row in it. Other nights are only counted in a note.
- In the hour that the clocks repeat, a reading with no offset is in the first pass until its file's times go back. A diary time in that hour needs an offset. A time that the clocks skipped is refused.
- A night begins and ends when the ward's clock first shows `--from` or `--to`, or jumps past it. If a clock change cuts its last interval short, that still counts as a whole one.
- Bursts of noise that are at most 10 seconds apart are one disturbance, which has the loudest of their backgrounds. A new one begins where it would grow past `--brief` with less than half of it in the diary.
- A gap of up to `--brief`, with noise at both ends, doesn't break that noise when it's judged to be brief or steady. The gap itself is never quiet.
- The background around a disturbance is the lowest L90 of the minutes that it touches, and of the minute on each side.
- Two entries for the same activity don't make a disturbance shared.
- Diary entries for a meter that's in no file are left out, with a note.
- Activities that still tie are ranked in the diary's order.
- The night that begins on the `--change` date is the first one after the change. There has to be a night on each side.
- When activities are compared, a meter is weighted on both sides by the shorter of its two recorded times. So one with no readings on one side is left out.
- The nightly *Recorded* share rounds down, so 100% means that nothing is missing. The comparison's figures round to the nearest tenth, and lengths round down to a second.
