# Notes

## Open questions
SPEC.md is a brief, so these were decided without the committee.
- **What do the meters export?** Assumed: CSV, with a time and then a column for each meter.
- **What is quiet?** Assumed: ten unbroken minutes or more at or below 40 dB, between 22:00 and 07:00. Each number is an option.
- **Does a shared disturbance raise an activity's rank?** Assumed: only to break a tie, since stopping one of the two activities may not remove it.

## Rules that must always hold
1. Decibels are always averaged as energy, never as plain numbers.
2. The count above each level is exactly what counting one reading at a time gives.
3. A missing reading never counts as quiet, even when we imagine a disturbance removed.
4. A disturbance that overlaps two activities is marked as shared, and is counted once in totals.
5. An activity is never blamed for a disturbance that happened away from it.
6. A reading that can't be understood, or that contradicts another, stops the report. It's never guessed at.
