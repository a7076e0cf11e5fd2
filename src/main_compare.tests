// Runs `compare`, on the setups in main.tests.
import server/scenarios { CommandResult, run_command, write_file }
import ./legacy { Legacy }
import ./main { tables, with_sloped_tables, with_zero_tables, write_limit, write_zero_tables }

test "a comparison lists each change, and then the passes that are lost" with scenarios {
  with_sloped_tables(() => {
    expect run_command("compare step wide {tables}") == CommandResult {
      exit_code: 1,
      stdout: """
        step: was PASS, now FAIL
          2 readings from 10 to 100 MHz
          1 reading over the limit
          1 margin changed
          MHz      was     now  antenna  cable  slope  boundary
          100  +14.182  -1.000   -8.182      -      -    -7.000

        wide: was PASS, now INCOMPLETE
          3 readings from 5 to 950 MHz
          1 reading beyond the antenna table, which covers 10 to 1000 MHz
          1 reading beyond the cable table, which covers 1 to 900 MHz
          1 reading where no limit applies
          1 margin changed
          MHz      was   now  antenna   cable  slope  boundary
          950  +17.010  none        -  beyond      -         -

        Past passes that no longer hold: 2 of 2
          step
            100 MHz went from +14.182 to -1.000 dB: antenna table -8.182, boundary -7.000
          wide
            1 reading beyond the antenna table, which covers 10 to 1000 MHz
            1 reading beyond the cable table, which covers 1 to 900 MHz

        """,
    }
  })
}

test "a lost pass gets all four shares, and the table that it outruns" with scenarios {
  with_zero_tables(() => {
    write_limit(["10,40,52,40", "20,21,47.75,47.75", "40,100,47,47"])
    write_file("antenna.csv", "scale,log\nMHz,dB\n10,0\n40,6\n90,6\n")
    write_file("cable.csv", "scale,log\nMHz,dB\n10,3\n40,0\n80,0\n")
    write_file("lost.csv", "MHz,dBuV\n20,44\n50,0\n85,0\n")
    write_file("held.csv", "MHz,dBuV\n10,20\n60,30\n")
    expect run_command("compare lost.csv held.csv {tables}") == CommandResult {
      exit_code: 1,
      stdout: """
        lost.csv: was PASS, now FAIL
          3 readings from 20 to 85 MHz
          1 reading over the limit
          1 reading beyond the cable table, which covers 10 to 80 MHz
          2 margins changed
          MHz      was     now  antenna   cable   slope  boundary
           20    0.000  -2.500   -1.000  +0.500  -1.750    -0.250
           85  +41.000    none        -  beyond       -         -

        held.csv: was PASS, now PASS
          2 readings from 10 to 60 MHz
          0 margins changed

        Past passes that no longer hold: 1 of 2
          lost.csv
            20 MHz went from 0.000 to -2.500 dB: antenna table -1.000, cable table +0.500, slope -1.750, boundary -0.250
            1 reading beyond the cable table, which covers 10 to 80 MHz

        """,
    }
  })
}

test "where segments overlap, a slope is blamed only for what it does to the limit" with scenarios {
  with_zero_tables(() => {
    write_limit(["30,300,70,50", "80,200,40,40", "205,220,55,55", "250,280,60,60"])
    write_file("scan.csv", "MHz,dBuV\n60,45\n100,45\n210,45\n260,45\n")
    expect run_command("compare scan.csv {tables}") == CommandResult {
      exit_code: 1,
      stdout: """
        scan.csv: was PASS, now FAIL
          4 readings from 60 to 260 MHz
          1 reading over the limit
          4 margins changed
          MHz      was      now  antenna  cable   slope  boundary
           60  +22.778  +18.979        -      -  -3.799         -
          100  +19.815   -5.000        -      -       -   -24.815
          210  +11.667   +8.098        -      -  -1.902    -1.667
          260  +15.000   +6.243        -      -  -1.720    -7.037

        Past passes that no longer hold: 1 of 1
          scan.csv
            100 MHz went from +19.815 to -5.000 dB: boundary -24.815

        """,
    }
  })
}

test "a declared gap lifts no limit that it overlaps, and no boundary is blamed" with scenarios {
  with_zero_tables(() => {
    write_limit(["200,300,none,none", "30,230,40,40", "231,1000,47,47"])
    write_file("scan", "MHz,dBuV\n220,41\n230,39\n230.5,90\n231,46\n")
    expect run_command("compare scan {tables}") == CommandResult {
      stdout: """
        scan: was FAIL, now FAIL
          4 readings from 220 to 231 MHz
          1 reading over the limit
          1 reading where no limit applies
          0 margins changed

        Past passes that no longer hold: 0 of 0

        """,
    }
  })
}

test "a change that can't be explained gives no report" with scenarios {
  with_sloped_tables(() => {
    Legacy.compare.answer_next(legacy.OldResult { passed: true, margins: [41, 14.182] })
    expect run_command("compare step {tables}") == CommandResult {
      exit_code: 3,
      stderr: "margins: step: the older module's margin at 10 MHz can't be explained\n",
    }

    Legacy.compare.answer_next(legacy.OldResult { passed: false, margins: [40, 14.182] })
    expect run_command("compare step {tables}") == CommandResult {
      exit_code: 3,
      stderr: "margins: step: the older module's verdict can't be explained\n",
    }
  })
}

test "a comparison exits with 0 if every past pass holds" with scenarios {
  with_sloped_tables(() => {
    write_file("loud", "MHz,dBuV\n10,90\n")
    expect run_command("compare quiet loud {tables} --summary")
      == CommandResult { stdout: "Past passes that no longer hold: 0 of 1\n" }
    expect run_command("compare loud {tables}").stdout.starts_with("loud: was FAIL, now FAIL\n")
  })
}

test "a past failure isn't a lost pass, whether it now passes or is incomplete" with scenarios {
  with_zero_tables(() => {
    write_file("antenna.csv", "scale,log\nMHz,dB\n10,30\n1000,10\n")
    write_file("cable.csv", "scale,linear\nMHz,dB\n10,1\n900,1\n")
    write_file("cleared.csv", "MHz,dBuV\n100,15\n")
    write_file("beyond.csv", "MHz,dBuV\n950,90\n")
    expect run_command("compare cleared.csv beyond.csv {tables}") == CommandResult {
      stdout: """
        cleared.csv: was FAIL, now PASS
          1 reading from 100 to 100 MHz
          1 margin changed
          MHz     was     now  antenna  cable  slope  boundary
          100  -4.182  +4.000   +8.182      -      -         -

        beyond.csv: was FAIL, now INCOMPLETE
          1 reading from 950 to 950 MHz
          1 reading beyond the cable table, which covers 10 to 900 MHz
          1 margin changed
          MHz      was   now  antenna   cable  slope  boundary
          950  -55.010  none        -  beyond      -         -

        Past passes that no longer hold: 0 of 0

        """,
    }
  })
}

test "the summary counts only past passes, and one that's lost is enough to exit with 1"
    with scenarios {
  with_sloped_tables(() => {
    // This antenna's factor falls, so its log scale clears a scan that used to fail.
    write_file("antenna.csv", "scale,log\nMHz,dB\n10,30\n1000,10\n")
    write_file("cleared", "MHz,dBuV\n200,25\n")
    write_file("steady", "MHz,dBuV\n10,0\n")
    expect run_command("compare cleared steady {tables}") == CommandResult {
      stdout: """
        cleared: was FAIL, now PASS
          1 reading from 200 to 200 MHz
          1 margin changed
          MHz     was     now  antenna  cable  slope  boundary
          200  -5.162  +4.010   +9.172      -      -         -

        steady: was PASS, now PASS
          1 reading from 10 to 10 MHz
          0 margins changed

        Past passes that no longer hold: 0 of 1

        """,
    }

    for scans in ["wide cleared steady", "cleared steady wide"] {
      summary = run_command("compare {scans} {tables} --summary")
      expect summary.exit_code == 1
      expect summary.stdout.starts_with("Past passes that no longer hold: 1 of 2\n  wide\n")
    }
  })
}

test "repeating --summary is harmless" with scenarios {
  with_sloped_tables(() => {
    expect run_command("compare quiet {tables} --summary --summary")
      == CommandResult { stdout: "Past passes that no longer hold: 0 of 1\n" }
  })
}

test "a limit in the wrong unit doesn't give the all-clear" with scenarios {
  with_zero_tables(() => {
    write_file(
      "limit.csv",
      "scale,log\nfrom_kHz,to_kHz,from_dB,to_dB\n30,230,30,30\n230,1000,37,37\n",
    )
    write_file("s.csv", "MHz,dBuV\n230,35\n")
    expect run_command("compare s.csv {tables} --summary") == CommandResult {
      exit_code: 1,
      stdout: """
        Past passes that no longer hold: 0 of 0
        Not compared, since no limit applies: 1
          s.csv

        """,
    }
  })
}

test "scans that have no limit are named after the lost passes, in the order given" with scenarios {
  with_zero_tables(() => {
    write_limit(["30,230,30,30", "230,1000,37,37"])
    write_zero_tables(from: 1, to: 1500)
    write_file("low.csv", "MHz,dBuV\n10,90\n20,90\n")
    write_file("lost.csv", "MHz,dBuV\n230,35\n")
    write_file("held.csv", "MHz,dBuV\n20,90\n100,10\n")
    write_file("high.csv", "MHz,dBuV\n2000,5\n")
    expect run_command("compare low.csv lost.csv held.csv high.csv {tables}") == CommandResult {
      exit_code: 1,
      stdout: """
        low.csv: not compared
          2 readings from 10 to 20 MHz
          2 readings where no limit applies
          0 margins changed

        lost.csv: was PASS, now FAIL
          1 reading from 230 to 230 MHz
          1 reading over the limit
          1 margin changed
          MHz     was     now  antenna  cable  slope  boundary
          230  +2.000  -5.000        -      -      -    -7.000

        held.csv: was PASS, now PASS
          2 readings from 20 to 100 MHz
          1 reading where no limit applies
          0 margins changed

        high.csv: not compared
          1 reading from 2000 to 2000 MHz
          1 reading beyond the antenna table, which covers 1 to 1500 MHz
          1 reading beyond the cable table, which covers 1 to 1500 MHz
          1 reading where no limit applies
          0 margins changed

        Past passes that no longer hold: 1 of 2
          lost.csv
            230 MHz went from +2.000 to -5.000 dB: boundary -7.000
        Not compared, since no limit applies: 2
          low.csv
          high.csv

        """,
    }
  })
}

test "a scan in a declared gap isn't compared, but one that has a limit and no table is"
    with scenarios {
  with_zero_tables(() => {
    write_limit(["30,230,30,30", "230,240,none,none", "240,2000,37,37"])
    write_zero_tables(from: 30, to: 1000)
    write_file("gap.csv", "MHz,dBuV\n235,90\n")
    write_file("beyond.csv", "MHz,dBuV\n1500,90\n")
    report = run_command("compare gap.csv beyond.csv {tables}")
    expect report.exit_code == 1
    expect report.stdout.contains("\nbeyond.csv: was FAIL, now INCOMPLETE\n")
    expect report.stdout.ends_with("0 of 0\nNot compared, since no limit applies: 1\n  gap.csv\n")
  })
}
