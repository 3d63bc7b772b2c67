# Reviews

## 2027-01-08, at 908ed68
Two bugs, both small, and eight cases for the owner to decide. In the examples there's a reading each second, at 33 dB unless another level is given, and the diary has the columns `start,end,activity,steady`.

### What was tried
Nothing was wrong in any of these:
- 600 generated surveys against a separate model of the levels, counts and quiet, from files and from a pipe. They had `--correct`, clock changes in five zones, offsets, jitter, gaps, quotes and CR LF.
- 4,000 generated nights, with the ranking and *By chance* counted again from `--list`.
- Options at their limits, odd forms of `--correct`, and the years 1 and 9998.
- The same file or diary entry twice, shuffled rows, a link, a file replaced while in use, and a full disk. Files with CR alone, two files joined, and a diary given as readings are refused.
- Four weeks at 12 meters, as one file, shuffled and as 7,560 files, and with 14,000 diary entries. Also 2,000 meters. The slowest took 4 s.

### Bugs
**1. A fan that runs across the night's start or end is blamed on an activity, and turned into quiet.**
- Input: one file, from 19:00 on 2027-01-04 to 10:00 the next day. A fan makes 44 dB from 20:00 to 22:08, and again from 06:52 to 09:00. The diary has `2027-01-04 22:00,2027-01-04 22:05,Obs round,no` and `2027-01-05 06:50,2027-01-05 06:55,Tea,no`.
- Right answer: both restore 0:00:00. The file shows two hours of unbroken noise each time, which README.md calls background, and rule 9 in NOTES.md says that no removal turns that into quiet. `--from 21:00 --to 08:00` does give 0:00:00.
- The program: each has one own disturbance and restores 0:08:00, all of it beyond chance, with no note. A fan on a timer would do this every night.
- NOTES.md also says that daytime rows are ignored. Here that conflicts with rule 9, which has to hold always.

**2. A no-break space beside a diary heading drops that column without warning.**
- Input: meters A and B, with 70 dB at B alone from 23:00 to 23:05. The diary's header is `start,end,activity,meter` followed by U+00A0, as text that's pasted into a spreadsheet can have. Its entry is `2027-01-04 23:00,2027-01-04 23:05,Cart,A`.
- Right answer: Cart has no disturbance (rule 5), or the diary is refused. A plain space there is ignored, and so is a no-break space beside a meter's name.
- The program: Cart has one own disturbance and restores 0:05:00, with exit 0 and no note.
- The same happens to `steady`. A round that's marked `no`, from 22:25 to 22:37, is credited with all 0:30:00 of a 44 dB fan from 22:20 to 22:50. The note then asks for the column that the diary already has.

### For the owner to decide
Each of these may be deliberate, but could mislead the committee. "The demo" is `demo/ward.sh`.
1. **Should a second `--diary` be refused?** Only the last is read, with no warning. With the demo's cleaning in one diary and the rest in another, Floor cleaning drops from first place out of the report, and Drug cart goes from 1:39:07 to 3:01:11.
2. **Should the comparison warn when an activity wasn't observed?** With `--change 2027-01-06`, the demo's Floor cleaning goes from 3.0% to 3.1%. If the meters are off from 05:00 to 06:00 after the change, it goes to 0.0%, and the only sign is 88% recorded. If the diary stops at the change, every activity goes to 0.0%, with no sign in the comparison.
3. **Should a fan that dips still be background?** A 44 dB fan from 23:00 to 02:00, with one reading of 40.0 at 23:09, gives 0:09:01 to a silent round from 23:00 to 23:05 that's marked `no`. With a fan that wavers (standard deviation 1.4 dB), that round got 0:41:06 beyond chance in 14 nights, and was above chance on 11.
4. **Should a long, loud noise in an entry marked `no` get a note?** A delivery that makes 75 dB for its whole 11 minutes is background, so it has no disturbance and restores 0:00:00. With `--interval 15m`, even one loud reading is too long to be a disturbance.
5. **Should a last line with no newline be trusted?** A file that's cut short within a level, leaving `6` of `65.2`, has a quiet reading of 6 dB. After 599 quiet seconds, that made a stretch of 0:10:00.
6. **Should the diary's unknown columns get a note?** A column headed `meters` is ignored, so its entries are blamed at every meter, as in bug 2.
7. **Should one meter with the wrong interval get a note?** One that reads each minute, beside two that read each second, shows 1.6% recorded and no quiet. The note on `--interval` doesn't appear.
8. **Are README.md's own limits acceptable?** Each was seen, and none gets a note:
   - A polisher from 22:50 to 23:10, marked `yes` from 22:45, is credited with 0:50:00 if a fan ran from 22:20 until it began.
   - Rows that are repeated in the hour that the clocks repeat are counted twice, so one bang becomes two.
   - A silent five-hour entry, with a stray bang every nine minutes or so, costs 5:14:59 beyond chance. Its one visit is shown as unchecked.

## 2027-01-08, a second review, at f804c5e
Two related bugs, both of which change the ranking, and seven more cases for the owner. No code has changed since the review above, so its findings still stand. The examples have the same form, and are on the night of 2027-01-04 unless more nights are given.

### What was tried
This review looked mostly at which noises count as disturbances, the comparison, and slips in the diary. Nothing was wrong in any of these:
- 500 generated surveys with separate, unbroken bangs, fans and gaps, and dead meters. The totals and the `--change` tables (without `--beyond-chance`) matched a separate model.
- Silent rounds every 10 to 60 minutes, for 28 nights with 6 to 20 stray bangs an hour. *Beyond chance* was under 4% of *Quiet restored* each time.
- Diaries with a byte order mark, a repeated column, an unclosed quote, another encoding or no entries, and odd forms of a level. Each was read rightly or refused.
- Rows with the newest first, one core, a diary from a pipe, and the report piped back in.
- Ramps, sawteeth and alternating readings at 125 ms, also with `--rise 0`, and a million blank rows. Each took well under a second. Four weeks at 12 meters with 14,000 different activities took 10 s.

### Bugs
**1. A loud, brief noise on a quiet ward restores no quiet if it dips for a moment.**
- Input: a cart makes 55 dB from 23:00 to 23:08. It has single readings of 33 at 23:02:30 and 23:05:30, and of 70 at 23:02:35 and 23:05:25. The diary has `2027-01-04 23:00,2027-01-04 23:08,Cart,no`.
- Right answer: one disturbance that restores 0:08:00, as the program says without the two dips. It's the night's only noise, it's shorter than `--brief`, and its bursts are a second apart. Without it the quiet would go from 8:52:00 to 9:00:00.
- The program: two disturbances that restore **0:00:00**, listed with a background of 55.0, and no note. Marking it `yes` changes nothing.
- Ordinary clatter does this too. For 14 nights, draw each of the cart's readings from a normal distribution with a mean of 55 dB and a standard deviation of 8, but never below 33. It restored 0:00:00 of its 1:52:00, and ranked below a one-minute noise. With a mean of 46 it restored 1:51:50. So when the cart was made 9 dB quieter halfway through, `--change` said that it got worse, from 0.0% to 1.5%.

**2. A polisher that's marked `yes` becomes background between two short pauses.**
- Input: 65 dB from 23:00 to 23:30, apart from three seconds at 33 from 23:02:00 and again from 23:28:00. The diary has `2027-01-04 23:00,2027-01-04 23:30,Polisher,yes`.
- Right answer: one disturbance that restores 0:30:00. README.md says that a long noise is background *unless* entries marked `yes` cover half of it, and NOTES.md joins bursts that are up to 10 seconds apart. The program does give that with no pause, with just the first, or with two of six seconds.
- The program: two disturbances that restore **0:04:03**, so it ranks below a five-minute cart. The 26 minutes between the pauses are in neither `--list` nor the totals, and there's no note.

Read literally, NOTES.md's lines on the background around a disturbance, and on that of joined bursts, allow both answers. But they make an activity its own background, and the ranking that SPEC.md asks for comes out wrong. Question 3 above, on a fan that dips, is the opposite case, and rule 9 still has to hold for it.

### For the owner to decide
1. **Should a diary entry that lasts for weeks be refused, or get a note?** In the demo, mistype the end of the first Linen delivery as `2027-02-05 04:36`. It goes from last to first, and Floor cleaning from 2:11:48 to 0:00:00. If the diary has a `steady` column, there's no note at all.
2. **Should names that look the same be one activity?** Put a no-break space inside the demo's last two `Floor cleaning` entries. It's then ranked twice, second and third, and `--change 2027-01-06` shows it both cured (3.0% to 0.0%) and new (0.0% to 3.1%). An invisible U+200E after a name splits it too.
3. **Should a logger whose times drift be accepted?** With times in milliseconds and a reading every 0.99998 s, the report stops at `04:56:39.500` and `04:56:40.499`, as two readings for one time. So does a logger that reads on the half second, give or take 3 ms. With a reading every 1.002 s, a wholly quiet night is 99.7% recorded and has no quiet, with no note.
4. **Should the comparison warn when its sides cover different hours?** Take two identical nights with a bang every two minutes until 23:30, and end the export at midnight on the second. *Quiet* goes from 83.7% to 26.7%, and the only sign in the comparison is 22.2% recorded.
5. **Should a fan's start count as a disturbance when a long gap follows?** A 44 dB fan runs from 23:00 to 02:00, and the meter is off from 23:08 to 23:19. A silent round from 23:00 to 23:05, marked `no`, restores 0:08:00.
6. **Is rule 7 meant in minutes, or in the intervals that an entry touches?** With `--interval 15m`, a `yes` entry from 23:00 to 23:01 is credited with all 1:00:00 of a 44 dB fan from 22:30 to 23:30. With its margins it covers five minutes of that.
7. **Should a diary cell that spans lines get a note?** In a hand-typed diary with a `notes` column, a ditto mark (`"`) there on two lines in a row is valid CSV for one cell. The second entry is dropped without warning.
