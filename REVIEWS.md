# Reviews

## 2027-01-09, at cc653e4
Two bugs: a false pass on a rare kind of row, and a slow run. Neither is mended here.

**Tried.** All three commands agreed with a separately written model on 3,324 random folders, in verdicts, peaks, `--within`, holes, shares and exit codes. Those had ties, repeated frequencies, gaps, overlaps, both scales and every unit. Cases that round on an exact half were left out. By hand: odd numbers and line ends, comments that resemble rows, the edges of `--within`, files cut short, links, pipes, odd folder and group names, a full disk, README.md's examples, and a scan of four million readings.

Unless it says otherwise, each case below has tables that add 0 dB from 30 to 1000 MHz, the limit rows `30,230,30,30` and `230,1000,37,37`, and `--spacing 5MHz`.

### Bug 1. A spreadsheet's error is skipped if the number after it is in quotes, and the scan passes
Run `check` on this scan. `#NV` is a German spreadsheet's `#N/A`.

    MHz,dBuV
    30,1
    #NV,"90"

- **Right answer:** the file is refused at line 3, with exit code 2. NOTES.md says so of # joined to one word "if the next cell is a number". `"90"` is a number elsewhere, since `40,"90"` fails by 60 dB, and `#NV,90` is refused.
- **What it did:** PASS, "1 reading from 30 to 30 MHz", exit code 0, and no warning.
- A limit file does the same. With `#NV,"1000",37,37` as its second segment, 90 dBuV at 500 MHz passes, as a reading "where no limit applies".

### Bug 2. Asking for every peak within 10 dB takes over a minute, for a list of 20
This writes eight sweeps of 250,000 readings, which is the size that `assess` was asked to handle. They hold noise, and 20 emissions near the limit.

    import os, random
    random.seed(1)
    os.mkdir('unit')
    open('limit.csv', 'w').write('scale,log\nfrom_MHz,to_MHz,from_dB,to_dB\n30,40000,54,54\n')
    open('unit/t.csv', 'w').write('scale,log\nMHz,dB\n30,0\n41000,0\n')
    plan = 'group,scan,tables\n'
    for s in range(8):
        with open(f'unit/{s}.csv', 'w') as scan:
            scan.write('kHz,dBuV\n')
            for i in range(250000):
                level = 50 if i % 50000 == 9 else random.uniform(20, 26)
                scan.write(f'{30000 + 40 * (s // 2 * 250000 + i)},{level:.2f}\n')
        plan += f'{"hv"[s % 2]},{s}.csv,t.csv\n'
    open('unit/plan.csv', 'w').write(plan)

Then run:

    margins assess unit --limit limit.csv --spacing 120kHz --step 40kHz --peaks 1000000 --within 10dB

- **Right answer:** the report in a second or so. `--peaks 100` prints the very same report in 0.6 s. A user who wants every peak within 10 dB has to set `--peaks` high, as README.md advises, and can't know beforehand how high.
- **What it did:** the right report, after 66 s. It took 99 s with `--spacing 50kHz`, 7 s with 1MHz and 1.7 s with 5MHz.

### For the owner to decide
Each of these follows README.md or NOTES.md, and could still hurt a user. The worst is first.

1. **A group whose name starts with # drops out of the test, which can then pass.** With the plan rows `h,h.csv,t.csv` and `#2,v.csv,t.csv`, where h.csv is clean and v.csv is 53 dB over the limit, `assess` gives PASS and exit code 0, and never mentions v.csv. With `"#2"` in quotes it fails, but a spreadsheet doesn't usually add those. `#NV` as the group is dropped too, though `#N/A` is refused. Should such a row be refused, or at least be noted?
2. **A file that's cut short can pass.** A scan whose last row `500,90` is cut to `500,9`, with no line end, passes. A limit that has lost its last row lets 90 dBuV at 500 MHz pass, in `assess` too, with only the note "where no limit applies". Should a last row with no line end get a note?
3. **One measurement can cover two groups.** If the vertical scan is a link to the horizontal one, both groups are "covered" and the test passes. Should two scans with the same readings get a note?
4. **`--within` can look complete when it isn't.** Of nine separate readings 1 dB under the limit, `--within 10dB` lists six, with no sign that `--peaks` cut off the rest. The ticket asked for that, but someone could take it for all the emissions within 10 dB.
5. **`compare` doesn't run the lab's own module.** NOTES.md says that legacy/ was written from the spec, and that no saved verdicts are read. So its "past passes" may not be those that the lab issued. I couldn't try this, and it needs checking against some real old reports.
