# Notes

## Open questions
None.

## Rules that must always hold
1. A scan never passes if a corrected reading is over the limit, or if a reading is beyond one of its correction tables. A whole test never passes if that's so of any sweep, with its own tables, or if any group has a hole.
2. At a frequency shared by two limit segments, the stricter limit applies.
3. Each table is interpolated on the scale that it declares.
4. No scan is judged against a limit line that has a gap which its file doesn't declare, and declaring a gap never removes or loosens a segment's limit.
5. The worst point of a scan, or of a whole test, is always listed first. `--within` only leaves out the other peaks whose margin is larger than its value. Once that value is accepted, it adds no peak, and changes no verdict, note, hole or exit code.
6. Listed peaks keep the required spacing, whichever sweeps they come from.
7. A reading that has a margin, and no other reading closer to it than the spacing, is always listed as a peak, unless the list is full of peaks that are at least as bad, or its margin is larger than `--within`. In a whole test, the other readings are those of every sweep.
8. Reordering a plan's rows, or a row's tables, never changes a verdict, a margin or a hole.
9. Every changed margin is explained in full by the correction tables, a slope or a boundary, whose shares add up to the change. A slope's share is exactly the difference that the limit's declared scale makes to the new margin.
10. `compare` never exits with 0 if some scan had no reading with a limit.
11. Below a header, every line is read as a row or refuses its file, unless it's blank or a comment by README.md's rule.

## Other rules
**Numbers**
- Levels are always interpolated in dB, whichever scale a table declares for its frequency axis.
- Frequencies are rounded to the nearest millihertz, and each level that's read or interpolated to the nearest 0.001 dB. A margin is exact from there, so it's within 0.004 dB of the unrounded one with two tables, and 0.01 dB with eight.
- A frequency is from 0.001 Hz to 3000 GHz, and a level is from -1000 to 1000 dB. A file with any other value, such as an instrument's 9.91e37 for "no reading", is refused.

**Files**
- A line whose cells are all empty, as in `,,,`, counts as blank. A line that starts with a space is never a comment, even if # comes next.
- A scan has to be in dBuV. Its readings may be in any order, and a repeated frequency keeps every reading.
- A correction table has at least two rows, with rising frequencies. Its values are added to the reading, so an amplifier's gain is negative.
- Limit segments include both ends. Where they overlap, the stricter applies throughout.
- A declared gap's `none` is in lower case, and its frequencies follow the rules for a segment's. A row with only one `none` is refused.
- A limit file is refused for an undeclared gap of any width, once its frequencies are rounded, even beside a declared gap at either end of the line. The message has the file's last line number, the lowest gap's ends in MHz, and the row to add in the file's own unit.

**Options**
- An option that takes a value can't be given twice, so for `check` and `compare` the losses of several cables have to be added into one table. Repeating `--summary` is harmless.
- The number in `--within` has to be in range as it's written, so `-0.0001dB` is refused, and it's then rounded like a level. A space may come before `dB`, as before a frequency's unit.

**Verdicts and peaks**
- A level exactly on the limit passes.
- A reading beyond a correction table stops a pass even where no limit applies.
- A step as wide as the spacing is like an end of the scan, so equal margins across it are two peaks.
- Of peaks that tie for the worst margin, `--within` spares only the first. The rows that it leaves out don't set the columns' widths.

**Whole tests**
- A plan's cells are trimmed, and names are then compared exactly, so `Vertical` and `vertical` are two groups.
- A plan is refused if it has no sweeps, an empty cell before a filled one, or a file name that has a NUL character or an empty, `.` or `..` part. The whole plan is checked before any file that it names is read.
- A table that a row names twice counts twice, and gets two notes if the sweep outruns it.
- A link in a test's folder is followed only if it stays inside that folder, so shared tables have to be copied in.
- A reading at either end of a band is within it.

**Comparing**
- A past result is worked out again by running the older module on the same files. No saved verdicts are read.
- Beyond a correction table, the older module carries on with the table's nearest value.
- The older module isn't given the declared gaps, and they never count as a boundary.
- Where segments overlap, the drop to the stricter one, on a linear scale, counts as a boundary's share.
- A scan is compared if any of its readings has a limit, even if all of those are beyond a correction table.
- A margin whose shares cancel exactly hasn't changed, and isn't listed.
