# Reviews

## 2027-01-09, at cc653e4
Two bugs: a false pass on a rare kind of row, and a slow run. Neither is mended here.

**Tried.** All three commands agreed with a separately written model on 3,324 random folders, in verdicts, peaks, `--within`, holes, shares and exit codes. Those had ties, repeated frequencies, gaps, overlaps, both scales and every unit. Cases that round on an exact half were left out. By hand: odd numbers and line ends, comments that resemble rows, the edges of `--within`, files cut short, links, pipes, odd folder and group names, a full disk, README.md's examples, and a scan of four million readings.

Unless it says otherwise, each case below has tables that add 0 dB from 30 to 1000 MHz, the limit rows `30,230,30,30` and `230,1000,37,37`, and `--spacing 5MHz`.

### Bug 1. A spreadsheet's error is skipped if the number after it is in quotes, and the scan passes
Run `check` on this scan. `#NV` is a German spreadsheet's `#N/A`.

    MHz,dBuV
    30,1
    #NV,"90"

- **Right answer:** the file is refused at line 3, with exit code 2. NOTES.md says so of # joined to one word "if the next cell is a number". `"90"` is a number elsewhere, since `40,"90"` fails by 60 dB, and `#NV,90` is refused.
- **What it did:** PASS, "1 reading from 30 to 30 MHz", exit code 0, and no warning.
- A limit file does the same. With `#NV,"1000",37,37` as its second segment, 90 dBuV at 500 MHz passes, as a reading "where no limit applies".

### Bug 2. Asking for every peak within 10 dB takes over a minute, for a list of 20
This writes eight sweeps of 250,000 readings, which is the size that `assess` was asked to handle. They hold noise, and 20 emissions near the limit.

    import os, random
    random.seed(1)
    os.mkdir('unit')
    open('limit.csv', 'w').write('scale,log\nfrom_MHz,to_MHz,from_dB,to_dB\n30,40000,54,54\n')
    open('unit/t.csv', 'w').write('scale,log\nMHz,dB\n30,0\n41000,0\n')
    plan = 'group,scan,tables\n'
    for s in range(8):
        with open(f'unit/{s}.csv', 'w') as scan:
            scan.write('kHz,dBuV\n')
            for i in range(250000):
                level = 50 if i % 50000 == 9 else random.uniform(20, 26)
                scan.write(f'{30000 + 40 * (s // 2 * 250000 + i)},{level:.2f}\n')
        plan += f'{"hv"[s % 2]},{s}.csv,t.csv\n'
    open('unit/plan.csv', 'w').write(plan)

Then run:

    margins assess unit --limit limit.csv --spacing 120kHz --step 40kHz --peaks 1000000 --within 10dB

- **Right answer:** the report in a second or so. `--peaks 100` prints the very same report in 0.6 s. A user who wants every peak within 10 dB has to set `--peaks` high, as README.md advises, and can't know beforehand how high.
- **What it did:** the right report, after 66 s. It took 99 s with `--spacing 50kHz`, 7 s with 1MHz and 1.7 s with 5MHz.

### For the owner to decide
Each of these follows README.md or NOTES.md, and could still hurt a user. The worst is first.

1. **A group whose name starts with # drops out of the test, which can then pass.** With the plan rows `h,h.csv,t.csv` and `#2,v.csv,t.csv`, where h.csv is clean and v.csv is 53 dB over the limit, `assess` gives PASS and exit code 0, and never mentions v.csv. With `"#2"` in quotes it fails, but a spreadsheet doesn't usually add those. `#NV` as the group is dropped too, though `#N/A` is refused. Should such a row be refused, or at least be noted?
2. **A file that's cut short can pass.** A scan whose last row `500,90` is cut to `500,9`, with no line end, passes. A limit that has lost its last row lets 90 dBuV at 500 MHz pass, in `assess` too, with only the note "where no limit applies". Should a last row with no line end get a note?
3. **One measurement can cover two groups.** If the vertical scan is a link to the horizontal one, both groups are "covered" and the test passes. Should two scans with the same readings get a note?
4. **`--within` can look complete when it isn't.** Of nine separate readings 1 dB under the limit, `--within 10dB` lists six, with no sign that `--peaks` cut off the rest. The ticket asked for that, but someone could take it for all the emissions within 10 dB.
5. **`compare` doesn't run the lab's own module.** NOTES.md says that legacy/ was written from the spec, and that no saved verdicts are read. So its "past passes" may not be those that the lab issued. I couldn't try this, and it needs checking against some real old reports.

## 2027-01-09, second review, at 1c09ca9
No new bug. The code is as it was for the review above, so its two bugs and five questions are still open.

**Tried,** where that review didn't look:
- **Exact halves.** 80,000 readings, in every unit and both notations, were rounded as exact decimals would be, with halves away from zero. `compare` explained every change on 1,500 random setups at the ends of the allowed frequencies and levels.
- **Size.** `compare` took 19 s on 20 million readings, 1.5 s on 5,000 scans, and 10 s on 250,000 readings with 10,000 limit segments. Two million readings took under 2 s when reversed, tied or all at one frequency. The slowest run was 55 s and 3.3 GB, for a plan of 720 sweeps that each name a table of 100,001 rows three times. With 1,601 rows it took 0.7 s.
- **Text and names.** Stray CRs, NULs, bad quotes, numbers that overflow, other encodings, file names that aren't UTF-8, folders with `.` and `..` in their paths, and odd options.
- **Running it.** Sixteen `compare`s at once, closed standard streams, no main.foreign, a table replaced during a run, and a report piped back in. The tickets' 24 cases still give their answers.

### For the owner to decide
README.md or NOTES.md allows each of these, or doesn't say. The worst is first. The tables, limit and spacing are as in the review above, unless given.

1. **A spreadsheet's error with a space in it is taken for a comment, so a scan can pass.** The scan rows `30,1` and `#VALEUR !,90` give PASS, exit code 0 and no warning, though `#VALEUR!,90` is refused. With `#REF !,1000,37,37` as the limit's second row, 90 dBuV at 500 MHz passes. With the plan row `#REF !,v.csv,t.csv`, a sweep 60 dB over the limit drops out, and the test passes. NOTES.md refuses only # joined to *one* word. I recall that French LibreOffice spells its errors with that space, but couldn't check it here. Should these rows be refused too?
2. **`compare --summary` gives the all-clear when it had nothing to compare.** A reading of 35 dBuV at 230 MHz is a lost pass. If the limit's header says kHz by mistake, no limit applies to it, and the whole output is "Past passes that no longer hold: 0 of 0", with exit code 0. Without `--summary` it says "was FAIL", though nothing was over a limit. Should the summary name the scans that it didn't count as past passes?
3. **A failure can go unlisted though it's further than the spacing from every listed peak.** Final measurements of 45, 44, 43 and 42 dBuV at 100, 104, 108 and 112 MHz give "4 readings over the limit", but only 100 MHz is listed, even with `--peaks 100`. Each is hidden by its neighbor, so 112 MHz, which is 12 dB over, is missing. That's the rule that was asked for. Should README.md say to set the spacing below the closest pair in such a list?
4. **A loud reading just beyond a table is never shown.** If the cable table ends at 930 MHz, readings of 1 dBuV at 100 MHz and 90 dBuV at 950 MHz give INCOMPLETE, with +29 dB as the worst margin. The note counts one reading beyond the table, but nothing says that it's 53 dB over the limit before correction. Should the note give the loudest?
5. **Where segments overlap, a slope that no longer applies gets some of the blame.** With the log limit rows `30,300,70,50` and `80,200,40,40`, 45 dBuV at 100 MHz "went from +19.815 to -5.000 dB: slope -5.273, boundary -19.542". The limit there is the flat one, and a linear scale gives the same two margins. That fits README.md's account of shares, but NOTES.md says of an overlap that "the change counts as a boundary's". Should all of it?
6. **Smaller things.**
   - A scan that's named twice counts twice in `compare`, as "2 of 2".
   - A table that's replaced while `assess` runs can give two sweeps different corrections under one name, without warning.
   - A file with a Windows-1252 `µ`, even in a comment, is refused with no line number. README.md doesn't say that files have to be UTF-8.
   - A link that leaves a test's folder is rightly refused, but the message tells the user to edit package.stet.
   - `--summary` can be given twice, harmlessly, though NOTES.md says that no option can.
