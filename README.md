# Quiet Ward Night Report

`quietward` helps a hospital's quiet ward committee find out what keeps a ward awake. You give it weeks of sound meter readings, and a diary of cart rounds, cleaning and deliveries. It reports how loud each night was, and ranks the activities by how much quiet the ward would get back without their noise. It can also compare the nights before and after a change.

## Your first report
Run these commands in the project's folder. They build the program, make up four nights of readings at two meters, and print the report.

    stet build -o tmp/quietward
    sh demo/ward.sh tmp/ward
    tmp/quietward tmp/ward/bay*.csv --diary tmp/ward/diary.csv

The report's first table is the ranking:

    Rank  Activity        Nights  Own  Shared  Quiet restored  With shared
    1     Floor cleaning       4  122      76         2:11:48      3:27:08
    2     Drug cart            4   97      76         1:39:07      3:01:11
    3     Linen delivery       2   19       0         0:19:07      0:19:07

So floor cleaning is the place to start. There were 122 disturbances around it alone. Without them, the ward would have had 2 hours, 11 minutes and 48 seconds more quiet, over both meters and all four nights. It shared another 76 disturbances with the drug cart. The tables that follow give the totals, and each night's noise and quiet.

These options add to the report, and `--help` lists the others:
- **We recommend adding `--beyond-chance`,** especially on a noisy ward. Without it, stray noise is blamed on whatever is in the diary at the time ([more below](#beyond-chance)).
- `--change 2027-01-06` compares the nights before that date with those from it on. In the example, that's when the cart got quieter wheels.
- `--list` adds every disturbance, with its time and its cause.

To report on your own ward, prepare [the files](#the-files), and read [the limits](#limits) before you act on the ranking. [The last section](#whats-proved-and-whats-tested) says which figures are proved and which are only tested.

## The files
**Readings** are CSV files with a time, and then a column of decibels for each meter. Levels go up to 200 dB. Files that name the same meter are merged, and a reading that's repeated counts once. An absent row, an empty cell, `-`, `NA`, `NaN`, and a level of 0 or below are all missing readings. Give `--interval` unless the meters read once a second.

    time,Bay A,Desk
    2027-01-04 22:00:00,34.2,41.0
    2027-01-04 22:00:01,,41.35

**The diary** is a CSV file with a line for each time that an activity happened. `meter` is optional, and limits an entry to that meter. There's one diary, so giving `--diary` twice exits with 2.

    start,end,activity,meter,steady
    2027-01-04 22:40,2027-01-04 22:52,Drug cart,,no
    2027-01-05 05:25,2027-01-05 05:50,Floor cleaning,Desk,yes

The readings can't tell a fan from a floor polisher, so the column `steady` says which it is. `yes` marks an entry that makes a steady noise, and `no` or an empty cell one that doesn't. A fan that runs during entries marked `yes` can still be blamed on them. With no such column, every entry counts as `yes`, and a note says how many disturbances are longer than `--brief`, since those may be background.

Times are on the ward's clock. Give `--zone Europe/London`, or your own zone, if the clocks change during the survey or if times have an offset such as `Z`. In the hour that the clocks repeat, rows with no offset must be in one file, in order and not repeated, or they may be refused, misplaced or counted twice.

The program exits with 1 for a mistake in the input, 2 for a bad option or a file that can't be read, and 3 if the report couldn't be written.

## What the figures mean
The numbers in this table are the usual ones, and the options change them.

| Figure | Meaning | Options |
|-|-|-|
| Night | 22:00 to 07:00, named for the day on which it begins | `--from`, `--to` |
| Average | The energy average (Leq) of the recorded readings | |
| Background | The level that nine readings in ten are above (L90) | |
| >45.0 | The number of readings strictly above that level | `--above`, repeated |
| Quiet | The time in unbroken stretches of 10 minutes or more at or below 40 dB. A missing reading breaks a stretch | `--stretch`, `--quiet` |
| Disturbance | Noise that's above the quiet level, and peaks more than 6 dB above the background around it. Unbroken noise of over 10 minutes is background instead, unless entries marked `yes` and their margins cover at least half of it. See [the fine rules](#the-fine-rules-for-disturbances) | `--rise`, `--brief` |
| Own, Shared | Disturbances within 2 minutes of just this activity, or of another too | `--margin` |
| Quiet restored | The quiet gained, summed over all meters and nights, if the activity's own disturbances had stayed at the background. *With shared* removes its shared ones too | |

Don't add up the ranking's rows, since two activities can share a disturbance or restore the same minutes. The totals count each once. *With shared* only breaks a tie, since stopping one of two activities may not remove what they share. Activities that still tie are in the diary's order.

## Limits
The program can't always tell an activity from the background:
- A fan's first or last minutes can still be blamed on an activity if a dip or a long gap cuts them off, since the readings can't tell them from a cart.
- An activity that's loud for longer than `--brief` has to be marked `yes`, even a cart.
- Diary entries cover whole intervals, which matters if those are long. At `--interval 15m`, an entry from 23:00 to 23:01 and its margins cover half an hour.

`--change` trusts that its two sides are alike:
- It shows an activity as cured if the diary or the readings no longer cover it.
- It gives no warning if its two sides cover different hours, as when the last export ends at midnight.

Check the diary, since these slips get no warning:
- A mistyped end can make an entry last for weeks.
- Unknown columns are ignored, so one that's headed `meters` limits no entry to a meter.
- An invisible character in a name can split an activity in two.
- Ditto marks (`"`) on two lines can swallow an entry, since CSV takes all that's between them as one cell.

Check the readings too:
- A file's last line is trusted even if it's cut short, so `65.2` may be read as a quiet `6`.
- A logger whose times drift may be refused if it puts two readings in one interval, or lose its quiet if it skips intervals.
- One meter with the wrong interval may get no note, since that only appears when at least half of all the readings are missing.

## Beyond chance
Coughs, doors and call bells go on all night, so even a silent round can seem to cost hours of quiet. `--beyond-chance`, which needs `--diary`, allows for what nearby times of the same night lost anyway. It adds a ranking before the usual one:

    tmp/quietward tmp/ward/bay*.csv --diary tmp/ward/diary.csv --beyond-chance

    Rank  Activity        Visits  Unchecked  Quiet restored  By chance  Beyond chance  Nights above
    1     Floor cleaning       8          0         2:11:48    0:03:12        2:08:36        4 of 4
    2     Drug cart           24          0         1:39:07    0:01:46        1:37:21        3 of 4
    3     Linen delivery       4          0         0:19:07    0:00:00        0:19:07        2 of 2

| Figure | Meaning |
|-|-|
| Visits | Unbroken times, at each meter, that are around this activity and no other, margins included. One with no readings is ignored |
| Unchecked | The visits that have no *trial*: a nearby time of the same length that's fully recorded, and clear of the diary's entries and their disturbances. A visit has up to two on each side |
| By chance | The sum of the visits' allowances. Each is the mean quiet restored by removing the disturbances in one of its trials, times the share of the visit that's recorded |
| Beyond chance | *Quiet restored* less *By chance*, or 0 if that's negative |
| Nights above | Of the nights with a visit, those on which *Quiet restored* is more than *By chance* |

With `--change`, it also compares the quiet lost to each activity beyond chance, so that a round doesn't seem to improve just because the ward got calmer.

The allowance for chance has limits too:
- It's an estimate, from a few trials for each visit. Trust a figure more if it has many visits and is above chance on most nights.
- Unchecked visits get no allowance, so a long activity or a crowded diary can still be blamed for stray noise.
- Other noise that comes only at an activity's time, such as a bell that always rings during the round, is still blamed on it.

## Correcting a meter
If a calibrator shows that a meter is out, `--correct METER=DB` adds DB to each of its levels, in every file, before any figure is worked out. So a meter that reads 2.5 dB high needs -2.5:

    tmp/quietward tmp/ward/bay*.csv --correct "Bay 1=-2.5" --correct "Bay 2=1.5"

    Note: Bay 1 is corrected by -2.5 dB.
    Note: Bay 2 is corrected by +1.5 dB.

- METER is all that comes before the last `=`, and its case doesn't matter. DB is from -20 to 20, with at most two decimals, and may begin with `+`. Any other form, or a meter that's named twice, exits with 2.
- A meter that's in no readings file exits with 1, and so does a night's level that's corrected to over 200 dB.
- A level that's corrected to 0 dB or below is a missing reading, and a missing reading stays missing.
- Every table uses the corrected levels. `--quiet`, `--above` and `--rise` stay as you gave them.
- The report's notes begin with each correction, apart from any of 0.

## The fine rules for disturbances
A cart clatters and a polisher pauses, so bursts above the quiet level that are each within 10 seconds of the next are taken as a *run*. If the run is no longer than `--brief`, or entries marked `yes` and their margins cover at least half of it, every burst has the background around the whole run. Each still has to peak more than `--rise` above that. In other runs, such as hours of snoring or one that includes an unbroken noise that's background, each burst has the background around itself.

A noise or a run that crosses the night's start or end is also judged with its daytime readings and `yes` entries, so export some time on each side of the night. Only `--brief` beyond the night is looked at. `--correct` applies to those readings, and of two in one interval the louder counts. They affect nothing else, and add no night.

A bang within a long noise that's background has to be more than `--rise` above the L90 of that whole noise, even if it comes in a softer spell. So 55 dB in a few minutes at 42 dB isn't counted if hours at 52 dB follow without a break.

A disturbance within such a noise restores no quiet, even at that noise's very start or end, and its listed background is at least that noise's L90. So an activity whose noise runs straight into a fan's may get no credit.

[NOTES.md](NOTES.md) has the rest of the rules.

## Speed
These times were measured on four cores, with the files in the page cache.

| Survey | Readings | Size | Time | Memory |
|-|-|-|-|-|
| Eight weeks at 24 meters, read eight times a second | 340 million | 3.4 GB | 0.28 s | 37 MB |
| The same, with its largest file from a pipe | 340 million | 3.4 GB | 1.9 s | 700 MB |
| Eight weeks at 12 meters, read once a second | 22 million | 516 MB | 0.05 s | 6 MB |

Just reading the first one's files takes 0.18 s. Without AVX-512, the report takes 0.34 s. `--beyond-chance` adds about 5% to the time, and 1 MB. Correcting all 24 meters adds 4 to 8% to the time, and no memory. To try it:

    sh demo/hospital.sh tmp/hospital    # takes a few minutes
    tmp/quietward tmp/hospital/wards.csv tmp/hospital/desk*.csv --interval 125ms \
      --diary tmp/hospital/diary.csv --change 2027-02-01

Files whose nights are in order are cut into nights (src/plan.stet), and each core reads and analyzes one at a time (src/sweep.stet). Rows that have the shape of the one before them are checked and read by vector loops (src/stencil.stet). Energy, peaks, counts and the search for runs are vector loops too (src/kernels.stet).

If any file is a pipe, has its nights out of order or has a mistake, or a night's level is corrected to over 200 dB, the whole survey is loaded instead (src/survey.stet). That gives the same report, and takes 2 bytes for each interval of each meter's night. It's also loaded if a daytime row is within `--brief` of two nights, which with the usual night takes a `--brief` of over 7.5 hours.

## What's proved, and what's tested
In short, a night's counts and quiet are proved, and so is the way that its disturbances are charged to activities, totaled and ranked. Which noises count as disturbances is only tested, as are the energy averages, the comparison, most of reading the files, and printing.

A proof covers every input, while a test covers the inputs that it tries. The proofs are about what the code gives when it returns, and don't rule out a crash.

### Reading levels
These rules are proved:
- A level is taken to be above a limit exactly when the number, as it's written, is above it. A number over 200 dB is refused, and so is anything that isn't a number or a mark for a gap.
- Given a line that isn't blank, the plain parser reads a level for every meter, or refuses the line.
- Two faster parsers take the regular rows. The vector one reads the same levels from a row as the plain one would, and the other reads the same level from a cell.
- In a night, a repeated reading changes nothing, and one that contradicts another is refused. No reading there is ever replaced.
- Of two daytime readings that are put in one interval, the louder is kept.

It's only tested that every line is parsed and every row is merged, that the second fast parser finds the right cells, that either takes ordinary rows at all, and that a row goes in the right night and interval.

### Correcting a meter
These rules are proved for one meter's night:
- Each reading is moved by exactly an amount that was given for that meter's name, and is missing if that leaves it at 0 dB or below. A missing reading stays missing.
- A meter with no correction keeps its levels, whatever is given for the others.
- The night's figures are those of the corrected levels. The night is refused exactly when a level would be over 200 dB.

Only tests cover reading the option, refusing a meter that's unknown or named twice, the notes, and correcting every night and its daytime once. So it's only tested that the whole report is what rewritten files would give, and that other meters' rows don't change.

### One meter's night
These rules are proved, given the night's series of readings:
- The number recorded and the count above each level equal a plain count. The peak is the highest reading, and its time is that of such a reading.
- The search for a night's background finds its exact L90. That the *Background* column shows this is only tested.
- Every quiet stretch is found. Each is long enough and holds no missing or loud reading, and their total is what counting one reading at a time gives (src/plain_quiet.stet).
- Disturbances are in order and don't overlap. Each begins and ends above the quiet level, and is either no longer than `--brief` or at least half in the time around entries marked `yes`. The search for them skips no reading that's above the quiet level.
- No removal calms just a part of a series of readings above the quiet level, such as a fan's start or end. Such a series ends at the night's start or end, and at even one quiet or missing reading. So a fan that runs on into the daytime or dips for a moment is only tested.
- The daytime readings that are given with a night don't change its energy, background, peak, counts or total quiet.
- The number of long disturbances counts those that are longer than `--brief`.
- The time around an activity is exactly the intervals that its diary entries and their margins touch, at that meter. The same goes for the entries marked `yes`.
- A disturbance is *near* an activity if it overlaps that time, and is shared exactly when it's near two different activities. An activity's *Own* and *Shared* count the disturbances that are near it, and no others.
- An activity's *Quiet restored* and *With shared* are what you'd gain by calming its disturbances, and counting the whole night again. Only a disturbance with a quiet background is ever calmed, and a missing reading stays missing. The gain is at least 0, and at most the recorded time that wasn't quiet.
- The counts of own, shared and unexplained disturbances add up to the number found, and the activities' *Own* counts add up to the first of those.

Only tests cover which noises are disturbances (the claims would allow finding none), the background around each and whether it's quiet, the *Stretches* and *Longest* columns, and turning the diary's lines, marks and `--margin` into entries. So it's only tested that no removal calms a steady noise that has gaps, or one that lies between two joined bursts. The same goes for marks leaving a night's average and background alone, and for dips leaving the quiet that a loud disturbance restores alone.

### Over all meters and nights
These rules are proved, given the nights' results:
- The totals count each disturbance once, and as shared exactly when it's near two activities.
- The ranking has each activity once, with the sum of its nightly figures. It's in order of *Quiet restored*, then *With shared*, then the diary.
- The quiet restored is at least 0, and at most the recorded time that wasn't quiet.

It's only tested that there's one result for each meter and night. The same goes for the exact *Quiet restored* in the totals, the *Nights* column, the note's total of long disturbances, the comparison, and printing.

### The allowance for chance
These rules are proved:
- The visits are exactly the unbroken times that are around one activity and no other.
- Every trial is a copy of its visit, moved by a whole multiple of its length. It's within the night and fully recorded, and overlaps no entry and no own or shared disturbance.
- A trial's gain is what you'd get by calming the disturbances that overlap it, and counting the whole night again.
- At each meter on each night, an activity's *By chance* is at most its number of checked visits times the gain from removing all the disturbances that aren't in the diary. So with none of those, it's 0.
- The ranking has each activity once, with the sums of its nightly figures, in order of *Beyond chance*. That's never below 0 or above *Quiet restored*.

It's only tested that a visit gets the nearest two trials on each side (the claims would allow finding none). The same goes for the exact amounts of an allowance and of *Beyond chance*, counting the visits, *Nights above*, the order of ties, the table for `--change`, and leaving the report's other lines alone.

### Energy averages, and the tests
Energy averages are only tested. The vector code is within 0.00005 dB of the exact formula at every possible level, and is tried on a whole night too.

Reading files, the options and clock changes are only tested as well. The main tests are these:
- The printed ranking, totals, counts, quiet, averages and tables beyond chance are compared with a plain model of the report, on generated surveys (src/end_to_end/generated_surveys.tests).
- The report with `--correct` is compared with the report on files with those levels rewritten, on such surveys and in the built program (test/hospital.sh).
- The backgrounds, finding disturbances, the fast parsers, and taking a survey a night at a time are each compared with a plain version, on generated input.
- Disturbances are searched for among bangs, fans, dips and gaps that are planted in generated nights (src/disturbances.tests), and with generated marks in the diary (src/analysis.tests).
- Noise that crosses the night's start or end is tried with generated lengths, marks and corrections, and the same night is tried with and without daytime readings (src/end_to_end/night_ends.tests).
- The built program's averages, peaks, counts and quiet are compared with awk's on four weeks of readings (test/weeks.sh), and its two ways of reading are compared with each other (test/hospital.sh).

The form and range of the input, and readings that contradict each other, are checked on every run. So is any index or arithmetic that the compiler can't show to be safe.
