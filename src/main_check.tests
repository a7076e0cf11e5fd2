// Runs `check`, on the setups in main.tests.
import server/scenarios { CommandResult, run_command, write_file }
import ./main { tables, with_sloped_tables, with_zero_tables, write_limit }

test "a scan that passes lists its peaks" with scenarios {
  with_sloped_tables(() => {
    expect run_command("check quiet {tables} --spacing 90MHz") == CommandResult {
      stdout: """
        quiet: PASS
          3 readings from 10 to 100 MHz
          peak MHz   level   limit   margin
               100  36.000  40.000   +4.000
                10  20.000  60.000  +40.000

        """,
    }

    for options in ["--spacing 90.001MHz", "--spacing 1Hz --peaks 1"] {
      expect run_command("check quiet {tables} {options}").stdout.ends_with("40.000  +4.000\n")
    }
  })
}

test "scans that don't pass say why" with scenarios {
  with_sloped_tables(() => {
    expect run_command("check step wide {tables} --spacing 1GHz") == CommandResult {
      exit_code: 1,
      stdout: """
        step: FAIL
          2 readings from 10 to 100 MHz
          1 reading over the limit
          peak MHz   level   limit  margin
               100  41.000  40.000  -1.000

        wide: INCOMPLETE
          3 readings from 5 to 950 MHz
          1 reading beyond the antenna table, which covers 10 to 1000 MHz
          1 reading beyond the cable table, which covers 1 to 900 MHz
          1 reading where no limit applies
          peak MHz   level   limit   margin
                10  20.000  60.000  +40.000

        """,
    }
  })
}

test "one scan that doesn't pass is enough to exit with 1" with scenarios {
  with_sloped_tables(() => {
    for scans in ["wide quiet", "quiet wide", "step quiet"] {
      expect run_command("check {scans} {tables} --spacing 1MHz").exit_code == 1
    }
  })
}

test "a reading in a declared gap is counted, and doesn't stop a pass" with scenarios {
  with_zero_tables(() => {
    write_limit(["30,230,40,40", "230,231,none,none", "231,1000,47,47"])
    write_file("scan", "MHz,dBuV\n230,39\n230.5,90\n400,35\n")
    expect run_command("check scan {tables} --spacing 5MHz") == CommandResult {
      stdout: """
        scan: PASS
          3 readings from 230 to 400 MHz
          1 reading where no limit applies
          peak MHz   level   limit   margin
               230  39.000  40.000   +1.000
               400  35.000  47.000  +12.000

        """,
    }
  })
}

test "six peaks are listed, unless --peaks says otherwise" with scenarios {
  with_sloped_tables(() => {
    // There are eight peaks, and the antenna makes each worse than the one before.
    rows = List.filled_by(8, i => "{i + 1}10,0\n{i + 1}20,-30\n")
    write_file("comb", "MHz,dBuV\n{rows.join("")}")
    for (option, expected) in [("", "810 710 610 510 410 310"), (" --peaks 2", "810 710")] {
      report = run_command("check comb {tables} --spacing 1MHz{option}").stdout
      expect report.lines()[3..].map(line => line.trim().cut(' ').0).join(" ") == expected
    }
  })
}

test "a quieter second sweep doesn't hide an emission that's over the limit" with scenarios {
  with_sloped_tables(() => {
    // There's a broad emission at 300 MHz, and a narrow one at 800 MHz. The reading at 600 MHz
    // stands alone, and is under the limit.
    loud = "200,30\n250,35\n300,40\n350,35\n400,30\n600,0\n800,20\n"
    quiet = "200,10\n250,15\n300,20\n350,15\n400,10\n600,-20\n800,0\n"
    for sweeps in [loud, loud + quiet, quiet + loud] {
      write_file("sweeps", "MHz,dBuV\n{sweeps}")
      report = run_command("check sweeps {tables} --spacing 60MHz --peaks 3").stdout
      expect report.lines()[4..].map(line => line.trim().cut(' ').0).join(" ") == "300 800 600"
    }
  })
}

test "each failure in a list of final measurements is a peak" with scenarios {
  with_zero_tables(() => {
    write_limit(["30,1000,40,40"])
    write_file("scan", "MHz,dBuV\n100,45\n400,42\n800,41\n")
    expect run_command("check scan {tables} --spacing 5MHz") == CommandResult {
      exit_code: 1,
      stdout: """
        scan: FAIL
          3 readings from 100 to 800 MHz
          3 readings over the limit
          peak MHz   level   limit  margin
               100  45.000  40.000  -5.000
               400  42.000  40.000  -2.000
               800  41.000  40.000  -1.000

        """,
    }
  })
}

test "readings are neighbors just under the spacing, and not at it" with scenarios {
  with_zero_tables(() => {
    write_limit(["30,1000,40,40"])
    slope = "100,45\n104.999,44\n109.999,43\n112,41\n"
    write_file("scan", "MHz,dBuV\n{slope}200,38\n205,38\n300,37\n304,37\n308,37\n")
    expect run_command("check scan {tables} --spacing 5MHz") == CommandResult {
      exit_code: 1,
      stdout: """
        scan: FAIL
          9 readings from 100 to 308 MHz
          4 readings over the limit
          peak MHz   level   limit  margin
               100  45.000  40.000  -5.000
           109.999  43.000  40.000  -3.000
               200  38.000  40.000  +2.000
               205  38.000  40.000  +2.000
               300  37.000  40.000  +3.000

        """,
    }
  })
}

test "an emission that's swept in steps under the spacing is one peak" with scenarios {
  with_zero_tables(() => {
    write_limit(["30,1000,40,40"])
    loud = "100,41\n104,43\n108,45\n112,44\n116,42\n120,41\n"
    write_file("scan", "MHz,dBuV\n{loud}100,10\n108,10\n116,10\n")
    expect run_command("check scan {tables} --spacing 5MHz") == CommandResult {
      exit_code: 1,
      stdout: """
        scan: FAIL
          9 readings from 100 to 120 MHz
          6 readings over the limit
          peak MHz   level   limit  margin
               108  45.000  40.000  -5.000

        """,
    }
  })
}

test "peaks of an unsorted scan that tie are listed from the lowest frequency up" with scenarios {
  with_zero_tables(() => {
    write_file("zero.csv", "scale,log\nMHz,dB\n30,0\n1000,0\n")
    write_file(
      "scan.csv",
      "MHz,dBuV\n500,42\n300,20\n300,42\n100,38\n102,20\n104,37\n106,20\n108,36\n200,35\n202,35\n204,35\n150,35\n",
    )
    one_table = "--limit limit.csv --antenna zero.csv --cable zero.csv"
    expect run_command("check scan.csv {one_table} --spacing 5MHz --peaks 5") == CommandResult {
      stdout: """
        scan.csv: PASS
          12 readings from 100 to 500 MHz
          peak MHz   level   limit  margin
               100  38.000  40.000  +2.000
               108  36.000  40.000  +4.000
               150  35.000  40.000  +5.000
               200  35.000  40.000  +5.000
               300  42.000  47.000  +5.000

        """,
    }
  })
}
