# Notes

## Open questions
- **Does a level exactly on the limit pass?** It does here, since emission standards say "shall not exceed".
- **Which axis does a table's scale describe?** Here it's the frequency axis. Levels are always interpolated in dB.
- **What did the older module do beyond a correction table?** The spec doesn't say, and the lab's source wasn't supplied. The module in legacy/ is written from the spec, and carries on with the table's nearest value.
- **May a scan pass if some of its points have no limit?** It may here, since real limit lines have gaps between bands. Those points are counted in the report. A scan with no limit at any point can't pass.

## Rules that must always hold
1. A scan never passes if any of its corrected readings is over the limit.
2. At a frequency shared by two limit segments, the stricter limit applies.
3. A scan that extends beyond a correction table can never pass.
4. Each table is interpolated on the scale that it declares.
5. The worst point always appears in the peak list.
6. Listed peaks keep the required spacing.
7. Every changed margin is explained in full by a correction table, a slope or a boundary.
