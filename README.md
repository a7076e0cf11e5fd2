# Margins Under an Emission Limit
`margins` checks a device's radio noise scans against a limit line, one at a time or as a whole test. It replaces an older C module, which interpolated everything linearly and took the looser limit at steps, and it shows which of that module's passes no longer hold.

Build it with `stet build`, which needs a C compiler. That writes tmp/main, and the folder tmp/main.foreign that has to stay beside it. Everything in examples/ is made up.

    cd examples
    TABLES="--limit limit.csv --antenna antenna.csv --cable cable.csv"

**`check`** gives each scan's verdict and its worst distinct peaks, six unless you set `--peaks`. A margin is the limit less the corrected reading, in dB, so a negative one is over the limit.

    $ ../tmp/main check scans/router.csv $TABLES --spacing 5MHz
    scans/router.csv: FAIL
      8 readings from 30 to 900 MHz
      1 reading over the limit
      peak MHz   level   limit   margin
           230  32.629  30.000   -2.629
           900  24.659  37.000  +12.341
           200  17.350  30.000  +12.650
           100  16.850  30.000  +13.150
           450  22.710  37.000  +14.290
            30  26.500  45.000  +18.500

Successive frequencies are neighbors only if they're closer together than `--spacing`, so each reading in a list of final measurements can be a peak. For a sweep, set the spacing wider than the sweep's step, or the flanks of an emission will be listed too.

`--within` lists only the peaks that come near the limit, for `check` or `assess`. It takes a number from 0 to 1000 followed by `dB`. The peaks are picked as usual, and then those with a larger margin are left out. To see all that come near, set `--peaks` to 1000000, which takes only seconds even on millions of readings. **The worst point is always listed,** so if nothing comes that near, it's the only row. Verdicts, notes, holes and the exit code don't change.

    $ ../tmp/main check scans/router.csv $TABLES --spacing 5MHz --peaks 100 --within 12.5dB
    scans/router.csv: FAIL
      8 readings from 30 to 900 MHz
      1 reading over the limit
      peak MHz   level   limit   margin
           230  32.629  30.000   -2.629
           900  24.659  37.000  +12.341

A scan that isn't over the limit is INCOMPLETE, and not a PASS, if it goes beyond a correction table or has no limit anywhere. Readings below or above the whole limit line, or in a declared gap, are counted and don't stop a pass. A scan needn't cover the whole limit line, so its PASS speaks only for the readings in its file.

**`assess`** gives one verdict on a whole test. Its folder holds `plan.csv`, which has a row for each sweep: its group, its scan, and from one to eight correction tables, which are added up. Files are named from the folder, and have to be inside it. A scan can be in only one row.

    group,scan,tables
    horizontal,h_low.csv,cal/bicon.csv,cal/cable.csv
    horizontal,h_high.csv,cal/horn.csv,cal/cable.csv,cal/preamp.csv
    vertical,v.csv,cal/hybrid.csv

Each sweep gets its verdict as in `check`, and the peaks of all of them make one list. Each group also has to cover the whole limit by itself. The example's sweeps are sparse, so its `--step` is far wider than a real test's would be.

    $ ../tmp/main assess speaker --limit limit.csv --spacing 5MHz --step 200MHz --peaks 4
    speaker: INCOMPLETE
      h_low.csv (horizontal): PASS
        3 readings from 30 to 230 MHz
      h_high.csv (horizontal): PASS
        4 readings from 400 to 1000 MHz
      v.csv (vertical): PASS
        5 readings from 30 to 600 MHz
      group horizontal: covered
      group vertical: 1 hole
        from 600 to 1000 MHz
      peak MHz   level   limit  margin       group        scan
           800  34.901  37.000  +2.099  horizontal  h_high.csv
           120  26.634  30.000  +3.366  horizontal   h_low.csv
           420  32.472  37.000  +4.528    vertical       v.csv
           230  24.245  30.000  +5.755  horizontal   h_low.csv

Limit segments that meet or overlap form one band. A hole is a stretch of a band that's wider than `--step`, in which the group has no reading with a margin. A band with no such reading is one hole, however narrow. A group's holes are counted, and the lowest five are listed. The test is FAIL if any sweep fails, PASS if every sweep passes and no group has a hole, and otherwise INCOMPLETE.

**`compare`** also runs the older module, which is in legacy/. It lists each changed margin, with the shares that come from the antenna table, the cable table, the limit's slope and a boundary. Then it lists the lost passes. A scan in which no reading has a limit is headed `not compared` and isn't a past pass. Any such scans are counted and named after the lost passes. `--summary` prints only those two lists.

    $ ../tmp/main compare scans/*.csv $TABLES --summary
    Past passes that no longer hold: 4 of 5
      scans/charger.csv
        60 MHz went from +0.850 to -0.180 dB: antenna table +1.177, slope -2.207
      scans/lamp.csv
        1 reading beyond the cable table, which covers 30 to 930 MHz
      scans/monitor.csv
        450 MHz went from +1.277 to -1.210 dB: antenna table -2.487
      scans/router.csv
        230 MHz went from +5.012 to -2.629 dB: antenna table -0.641, boundary -7.000

| Exit code | Meaning |
|-|-|
| 0 | Every scan passes (`check`), the test passes (`assess`), or every scan is compared and every past pass holds (`compare`). |
| 1 | There's a report, but that isn't so. |
| 2 | An option or a file is wrong. |
| 3 | The report couldn't be written, or a change couldn't be explained. |

## Files
The files are CSV, in UTF-8. A comment is skipped even if it isn't UTF-8, but any other line that isn't refuses the file, and the message gives its number. A table begins with the scale of its frequency axis, `log` or `linear`. A header may have Hz, kHz or GHz in place of MHz, and dBµV, with a micro sign or a Greek mu, in place of dBuV.

    A scan       A correction table  A limit line
    MHz,dBuV     scale,log           scale,log
    30,8         MHz,dB              from_MHz,to_MHz,from_dB,to_dB
    60,22.5      30,18               30,100,45,30
                 100,10              100,230,30,30

Above the header, any line that starts with # is a comment. Below it, such a line is a comment only if a space or a tab comes next, or if nothing but commas follows. Any other, such as `#N/A,90` or `#40,90`, refuses the file. In a plan, a group that starts with # needs quotes, as in `"#2"`. **A row after `# ` is never judged,** and no report mentions it, even if it's a reading that's over the limit or a whole sweep.

A limit line's rows may be in any order, but from its lowest frequency to its highest they have to meet or overlap, or the file is refused. Where a gap is meant, declare it with `none` for both levels, as in `230,231,none,none`. It sets no limit and lifts none, so a segment that it touches or overlaps still applies. A limit line needs at least one row that has levels.

## What's proved
These rules hold for any scans and tables, in any run that doesn't crash. The proofs start once the files and options have been read, and stop where the results are handed over to be written as a report. What lies outside them is listed at the end.

**Limit lines**
- No scan is judged against a limit line with a gap that isn't declared, however narrow. So a reading has no limit only in a declared gap, or below or above the whole line.
- A line is refused for a gap only if it has one, and the lowest is picked for the message.
- Declaring a gap never removes or loosens a segment's limit.
- At a frequency shared by limit segments, the strictest applies.

**Verdicts**
- A scan never passes if a corrected reading is over any limit segment that covers it, or if it extends beyond a correction table. Otherwise it does pass, as long as some reading has a limit.
- A corrected reading is the reading plus the level of each of its tables.
- At a row of a table, or an end of a segment, the level is the one that's written there. In between, it's worked out from the two ends, on the declared scale. On a linear scale it's within 0.00051 dB of the straight line.
- `check` and `assess` never call the older module.

**Peaks**

A peak is a reading with a smaller margin than its neighbors, and a flat top counts once. A reading that's beyond a correction table, or has no limit, has no margin. So it's never a peak or the worst point, however loud it is.
- The worst point is first in the peak list, and listed peaks keep the required spacing.
- Only peaks are listed, worst first, and a tie goes to the lower frequency. Where a frequency repeats, only its worst reading counts.
- Without `--within`, a peak is left out only if one that ranks above it is listed closer than the spacing, or the list is full of peaks that rank above it.
- A reading that has a margin, and no other reading closer to it than the spacing, is always listed, unless the list is full of peaks that are at least as bad, or its margin is larger than `--within`.
- `--within` keeps the first peak, and every other listed peak whose margin is no larger than its value, in the same order. It leaves out the rest, adds none, and changes no verdict, hole or exit code.

**Whole tests**
- Each sweep is judged as a scan is, with its own row's tables. A test fails if a sweep does. It passes if every sweep does and no group has a hole. Otherwise it's incomplete.
- A test never passes if a reading is over any limit segment that covers it, or is beyond one of its own sweep's tables.
- The bands are the limit's segments, joined where they meet or overlap. Every group gets exactly the holes that its own readings leave in them, from the lowest up. So in a test that passes, each group has a reading with a margin within `--step` of wherever a limit applies.
- The rules for peaks hold for all the sweeps together: the whole test's worst point is first, and the spacing applies between sweeps too. Each peak is found within its own sweep, and a tie at one frequency goes to the earlier row.
- Reordering the sweeps, or a sweep's tables, never changes a verdict, a reading's margin or a hole.
- A plan that's accepted has a sweep, and no scan's name is in it twice. A copy or a link under another name counts as another scan.

**Changes**
- The older module is asked about the same scan and tables. Each margin that differs from its answer is listed once, and no other is.
- A reading that's beyond a table loses its margin. Any other change is divided into shares. A table's or the slope's share is the difference that its declared scale makes to the new margin. So the slope's is the strictest limit on the declared scale, less the strictest on a linear one. A boundary's is the strictest limit less the loosest, both on a linear scale.
- A table is blamed only between two rows on a log scale, and the slope only inside a sloped segment on a log scale. A boundary is blamed only where two segments share the frequency, and only for a loss.
- A scan counts as compared just if one of its readings has a limit. It counts as a past failure only if the older module put a reading over the limit.
- A past pass is lost if a reading is now over the limit or beyond a table, and otherwise it holds. If readings are over the limit, the worst is picked as the reason.
- If the older module follows its known rules, `compare` can explain every change.

**The command**
- Every scan that's named is judged, and so is every sweep that's read from a plan.
- A run that gives a report exits with 0 if every scan passes (`check`), the test passes (`assess`) or every scan has a reading with a limit and no past pass is lost (`compare`), and otherwise with 1.
- Every verdict is handed over for the report, with its peaks, holes or changes, unless you ask for `--summary`. Every lost pass is handed over for the summary that ends `compare`'s output.
- If a file is refused or a change can't be explained, no report is printed, and the exit code is neither 0 nor 1.

**Checked on every run**
- The shares of a changed margin add up exactly to the change, and the older module's verdict fits its margins. If not, `compare` stops.
- A plan's row has from one to eight tables, and its file names have no empty, `.` or `..` part. If not, the plan is refused.
- A level on a log scale lies between the levels on either side. If not, the program crashes.

**Only tested**
- The log formula. On a log scale, the rules above take its levels on trust, so the margins and verdicts between rows depend on it.
- Reading options and files, and finding a plan's files. That includes accepting a good file, and telling segments, declared gaps and comments apart. It also includes that every other line below a header is read as a row or refuses its file, unless it's blank.
- Writing the reports: that they show all that was handed over, in order and under the right names, with the right notes and counts, and the lowest five holes. That `--within` changes no note is part of this, and so is naming the scans that weren't compared.
- That reordering a plan lists the same peaks.
- That a high `--peaks` is quick.
- Whether an error exits with 2 or 3.
- The older module, and that it follows its known rules. It was written from the spec, since the lab's source wasn't supplied.
