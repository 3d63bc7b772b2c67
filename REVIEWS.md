# Reviews

## 2027-01-08, at 908ed68
Two bugs, both small, and eight cases for the owner to decide. In the examples there's a reading each second, at 33 dB unless another level is given, and the diary has the columns `start,end,activity,steady`.

### What was tried
Nothing was wrong in any of these:
- 600 generated surveys against a separate model of the levels, counts and quiet, from files and from a pipe. They had `--correct`, clock changes in five zones, offsets, jitter, gaps, quotes and CR LF.
- 4,000 generated nights, with the ranking and *By chance* counted again from `--list`.
- Options at their limits, odd forms of `--correct`, and the years 1 and 9998.
- The same file or diary entry twice, shuffled rows, a link, a file replaced while in use, and a full disk. Files with CR alone, two files joined, and a diary given as readings are refused.
- Four weeks at 12 meters, as one file, shuffled and as 7,560 files, and with 14,000 diary entries. Also 2,000 meters. The slowest took 4 s.

### Bugs
**1. A fan that runs across the night's start or end is blamed on an activity, and turned into quiet.**
- Input: one file, from 19:00 on 2027-01-04 to 10:00 the next day. A fan makes 44 dB from 20:00 to 22:08, and again from 06:52 to 09:00. The diary has `2027-01-04 22:00,2027-01-04 22:05,Obs round,no` and `2027-01-05 06:50,2027-01-05 06:55,Tea,no`.
- Right answer: both restore 0:00:00. The file shows two hours of unbroken noise each time, which README.md calls background, and rule 9 in NOTES.md says that no removal turns that into quiet. `--from 21:00 --to 08:00` does give 0:00:00.
- The program: each has one own disturbance and restores 0:08:00, all of it beyond chance, with no note. A fan on a timer would do this every night.
- NOTES.md also says that daytime rows are ignored. Here that conflicts with rule 9, which has to hold always.

**2. A no-break space beside a diary heading drops that column without warning.**
- Input: meters A and B, with 70 dB at B alone from 23:00 to 23:05. The diary's header is `start,end,activity,meter` followed by U+00A0, as text that's pasted into a spreadsheet can have. Its entry is `2027-01-04 23:00,2027-01-04 23:05,Cart,A`.
- Right answer: Cart has no disturbance (rule 5), or the diary is refused. A plain space there is ignored, and so is a no-break space beside a meter's name.
- The program: Cart has one own disturbance and restores 0:05:00, with exit 0 and no note.
- The same happens to `steady`. A round that's marked `no`, from 22:25 to 22:37, is credited with all 0:30:00 of a 44 dB fan from 22:20 to 22:50. The note then asks for the column that the diary already has.

### For the owner to decide
Each of these may be deliberate, but could mislead the committee. "The demo" is `demo/ward.sh`.
1. **Should a second `--diary` be refused?** Only the last is read, with no warning. With the demo's cleaning in one diary and the rest in another, Floor cleaning drops from first place out of the report, and Drug cart goes from 1:39:07 to 3:01:11.
2. **Should the comparison warn when an activity wasn't observed?** With `--change 2027-01-06`, the demo's Floor cleaning goes from 3.0% to 3.1%. If the meters are off from 05:00 to 06:00 after the change, it goes to 0.0%, and the only sign is 88% recorded. If the diary stops at the change, every activity goes to 0.0%, with no sign in the comparison.
3. **Should a fan that dips still be background?** A 44 dB fan from 23:00 to 02:00, with one reading of 40.0 at 23:09, gives 0:09:01 to a silent round from 23:00 to 23:05 that's marked `no`. With a fan that wavers (standard deviation 1.4 dB), that round got 0:41:06 beyond chance in 14 nights, and was above chance on 11.
4. **Should a long, loud noise in an entry marked `no` get a note?** A delivery that makes 75 dB for its whole 11 minutes is background, so it has no disturbance and restores 0:00:00. With `--interval 15m`, even one loud reading is too long to be a disturbance.
5. **Should a last line with no newline be trusted?** A file that's cut short within a level, leaving `6` of `65.2`, has a quiet reading of 6 dB. After 599 quiet seconds, that made a stretch of 0:10:00.
6. **Should the diary's unknown columns get a note?** A column headed `meters` is ignored, so its entries are blamed at every meter, as in bug 2.
7. **Should one meter with the wrong interval get a note?** One that reads each minute, beside two that read each second, shows 1.6% recorded and no quiet. The note on `--interval` doesn't appear.
8. **Are README.md's own limits acceptable?** Each was seen, and none gets a note:
   - A polisher from 22:50 to 23:10, marked `yes` from 22:45, is credited with 0:50:00 if a fan ran from 22:20 until it began.
   - Rows that are repeated in the hour that the clocks repeat are counted twice, so one bang becomes two.
   - A silent five-hour entry, with a stray bang every nine minutes or so, costs 5:14:59 beyond chance. Its one visit is shown as unchecked.
