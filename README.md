# Margins Under an Emission Limit
`margins` is a command for the compliance engineers in a test lab. They measure a device's radio noise at many frequencies, and have to know whether it stays under a limit. The command corrects each reading for the antenna and the cable, compares it with the limit, and gives a verdict and the worst peaks.

It replaces the lab's older C module, which interpolated every table linearly and took the looser limit where the limit steps. So it can also show which of that module's passes no longer hold.

## Checking a scan
Build the program with `stet build`, which needs a C compiler. That writes tmp/main, and the folder tmp/main.foreign that has to stay beside it. The examples on this page run in examples/, where all the data is made up.

    $ stet build
    $ cd examples

A *scan* is a file of readings. A *correction table* says how many dB to add to a reading, and a *limit line* says how high the result may be. These are the first rows of three of the example files.

    scans/router.csv   antenna.csv   limit.csv
    MHz,dBuV           scale,log     scale,log
    30,8               MHz,dB        from_MHz,to_MHz,from_dB,to_dB
    100,6              30,18         30,100,45,30
    200,5              100,10        100,230,30,30

`check` gives a verdict on each scan that you name, and lists its worst peaks, which are at least `--spacing` apart.

    $ ../tmp/main check scans/router.csv --limit limit.csv --antenna antenna.csv --cable cable.csv --spacing 5MHz
    scans/router.csv: FAIL
      8 readings from 30 to 900 MHz
      1 reading over the limit
      peak MHz   level   limit   margin
           230  32.629  30.000   -2.629
           900  24.659  37.000  +12.341
           200  17.350  30.000  +12.650
           100  16.850  30.000  +13.150
           450  22.710  37.000  +14.290
            30  26.500  45.000  +18.500

A *margin* is the limit less the corrected reading, in dB, so this router is 2.629 dB over the limit at 230 MHz. A reading has no margin if it's beyond the range of a correction table, or if no limit applies to it.

A scan is FAIL if any margin is negative. Otherwise it's INCOMPLETE if it goes beyond a correction table or has no limit anywhere, and PASS if not. Readings below or above the whole limit line, or in a declared gap, are counted and don't stop a pass. A scan needn't cover the whole limit line, so its PASS speaks only for the readings in its file.

## Assessing a whole test
`assess` gives one verdict on a test that's made of several scans, called *sweeps*. The test's folder holds `plan.csv`, which has a row for each sweep: its group, its scan, and from one to eight correction tables, which are added up.

    group,scan,tables
    horizontal,h_low.csv,cal/bicon.csv,cal/cable.csv
    horizontal,h_high.csv,cal/horn.csv,cal/cable.csv,cal/preamp.csv
    vertical,v.csv,cal/hybrid.csv

Each sweep gets its verdict as in `check`, and the peaks of all of them make one list. Each group also has to cover the whole limit by itself, with readings no more than `--step` apart. The example's sweeps are sparse, so its step is far wider than a real test's would be.

    $ ../tmp/main assess speaker --limit limit.csv --spacing 5MHz --step 200MHz --peaks 4
    speaker: INCOMPLETE
      h_low.csv (horizontal): PASS
        3 readings from 30 to 230 MHz
      h_high.csv (horizontal): PASS
        4 readings from 400 to 1000 MHz
      v.csv (vertical): PASS
        5 readings from 30 to 600 MHz
      group horizontal: covered
      group vertical: 1 hole
        from 600 to 1000 MHz
      peak MHz   level   limit  margin       group        scan
           800  34.901  37.000  +2.099  horizontal  h_high.csv
           120  26.634  30.000  +3.366  horizontal   h_low.csv
           420  32.472  37.000  +4.528    vertical       v.csv
           230  24.245  30.000  +5.755  horizontal   h_low.csv

Limit segments that meet or overlap form one *band*. A *hole* is a stretch of a band that's wider than `--step`, in which the group has no reading with a margin. A band with no such reading is one hole, however narrow. A group's holes are counted, and the lowest five are listed. The test is FAIL if any sweep fails, PASS if every sweep passes and no group has a hole, and otherwise INCOMPLETE.

## Comparing with the older module
`compare` runs the older module on the same files, and lists each margin that has changed. Then it lists the past passes that no longer hold, because a reading is now over the limit or beyond a table. A scan in which no reading has a limit is headed `not compared`, and isn't a past pass. Any such scans are counted and named at the end. `--summary` prints only those last two lists.

    $ ../tmp/main compare scans/*.csv --limit limit.csv --antenna antenna.csv --cable cable.csv --summary
    Past passes that no longer hold: 4 of 5
      scans/charger.csv
        60 MHz went from +0.850 to -0.180 dB: antenna table +1.177, slope -2.207
      scans/lamp.csv
        1 reading beyond the cable table, which covers 30 to 930 MHz
      scans/monitor.csv
        450 MHz went from +1.277 to -1.210 dB: antenna table -2.487
      scans/router.csv
        230 MHz went from +5.012 to -2.629 dB: antenna table -0.641, boundary -7.000

A reading that's beyond a table just loses its margin, and any other change is divided into *shares*. The share of a correction table, or of the limit's slope, is the difference that its declared scale makes to the new margin. A boundary's share is the drop from the loosest limit at that frequency to the strictest, both on a linear scale. If a lost pass has several readings over the limit, the worst is shown.

The older module is in legacy/. It was written from SPEC.md, since the lab's own source wasn't supplied.

## Choosing the peaks
A *peak* is a reading with a smaller margin than its neighbors in its own scan. A flat top counts once, and where a frequency repeats, only its worst reading counts. A reading with no margin is never a peak or the worst point, however loud it is.

Peaks are listed worst first, and a tie goes to the lower frequency and then to the plan's earlier row. A peak is skipped if it's closer than the spacing to one that's already listed. `check` and `assess` take the same three options.

- `--peaks` is the most peaks to list, which is six unless you set it.
- `--spacing` also decides which readings are neighbors. Successive frequencies are neighbors only if they're closer together than the spacing, so each reading in a list of final measurements can be a peak. For a sweep, set the spacing wider than the sweep's step, or the flanks of an emission will be listed too.
- `--within` takes a number from 0 to 1000 followed by `dB`. The peaks are picked as usual, and then those with a larger margin are left out. **The worst point is always listed,** so if nothing comes that near the limit, it's the only row. To see all that come near, set `--peaks` to 1000000, which takes only seconds even on millions of readings.

This lists just the router's peaks that are within 12.5 dB of the limit.

    $ ../tmp/main check scans/router.csv --limit limit.csv --antenna antenna.csv --cable cable.csv --spacing 5MHz --peaks 100 --within 12.5dB
    scans/router.csv: FAIL
      8 readings from 30 to 900 MHz
      1 reading over the limit
      peak MHz   level   limit   margin
           230  32.629  30.000   -2.629
           900  24.659  37.000  +12.341

## Files
The files are CSV, in UTF-8, with the headers shown above. A correction table or a limit line begins with the scale of its frequency axis, `log` or `linear`. A header may have Hz, kHz or GHz in place of MHz, and dBµV, with a micro sign or a Greek mu, in place of dBuV. A comment is skipped even if it isn't UTF-8, but any other line that isn't refuses the file, and the message gives its number.

Above the header, any line that starts with # is a comment. Below it, such a line is a comment only if a space or a tab comes next, or if nothing but commas follows. Any other, such as `#N/A,90` or `#40,90`, refuses the file. In a plan, a group that starts with # needs quotes, as in `"#2"`. **A row after `# ` is never judged,** and no report mentions it, even if it's a reading that's over the limit or a whole sweep.

Each row of a limit line is a *segment*. The rows may be in any order, but from the line's lowest frequency to its highest they have to meet or overlap, or the file is refused. Where a gap is meant, declare it with `none` for both levels, as in `230,231,none,none`. It sets no limit and lifts none, so a segment that it touches or overlaps still applies. A limit line needs at least one row that has levels.

A plan's files are named from its folder, and have to be inside it. A scan can be in only one row, though a copy or a link under another name counts as another scan.

## Exit codes
| Exit code | Meaning |
|-|-|
| 0 | Every scan passes (`check`), the test passes (`assess`), or every scan is compared and every past pass holds (`compare`). |
| 1 | There's a report, but that isn't so. |
| 2 | An option or a file is wrong. |
| 3 | The report couldn't be written, or a change couldn't be explained. |

If any file is refused or a change can't be explained, no report is printed, even for the other scans.

## What's proved
Stet's compiler proves these rules for all scans and tables, in any run that doesn't crash. They cover what's worked out after the files are read and before the report is written.

- **Limits.** The strictest segment at a frequency applies. No scan is judged against a line with an undeclared gap, and declaring a gap never loosens a segment.
- **Tables.** A level between two rows comes from those rows, on the declared scale. On a linear scale it's within 0.00051 dB of the straight line.
- **Scans.** A scan passes just when no corrected reading is over the limit, no reading is beyond a table, and some reading has a limit. The older module plays no part in that.
- **Whole tests.** Each sweep is judged with its own tables, and each group gets exactly its own holes. A test passes just when every sweep does and there's no hole. The order of the sweeps or their tables changes no verdict, margin or hole.
- **Peaks.** The worst point is listed first, and listed peaks keep the spacing. Only peaks are listed, in the order given above, and one is left out only for `--spacing`, `--peaks` or `--within`. `--within` changes no verdict, hole or exit code.
- **Changes.** `compare` finds every changed margin once, with the shares described above, and finds just the passes that are lost. If the older module follows its known rules, every change can be explained.
- **Exit codes.** Every scan that's named, and every sweep that's read from a plan, is judged. A run with a report exits with 0 or 1, as the table says. A refused file or an unexplained change gives neither code, and no report.

Three more rules are checked on every run.
- A change's shares add up exactly, and the older module's verdict fits its margins. If not, `compare` stops.
- A plan's row has from one to eight tables, and its file names have no empty, `.` or `..` part. If not, the plan is refused.
- A level on a log scale lies between the levels on either side. If not, the program crashes.

## What's only tested
- The formula for a log scale is only tested, so on that scale, margins and verdicts between the written frequencies depend on those tests.
- So is reading the options and files, which includes the rule for # lines, and that no row is lost.
- So is writing the reports, with their names, notes, counts and rows.
- Tests also show that reordering a plan lists the same peaks, that a high `--peaks` is quick, whether an error exits with 2 or 3, and that the older module follows its known rules.

`stet prove` checks the proofs, and `stet test --scripts` runs the tests. NOTES.md has the finer rules.
