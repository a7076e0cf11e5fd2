// Runs `check` and `assess` with `--within`, on the setups in main.tests.
import server/scenarios { CommandResult, run_command, write_file }
import ./main { assess_unit, tables, with_zero_tables, write_plan }

// The antenna adds 10 dB, and the cable 2, so a cut that went by the bare readings would show.
fn write_12_db_corrections() {
  write_file("antenna.csv", "scale,log\nMHz,dB\n30,10\n1000,10\n")
  write_file("cable.csv", "scale,log\nMHz,dB\n30,2\n900,2\n")
}

test "--within leaves out the far peaks, and the columns fit the rest" with scenarios {
  with_zero_tables(() => {
    write_12_db_corrections()
    levels = [5, 24, 6, 22, 4, 3, 4, 19, 3, 2, 3, 4, 5, 12, 2]
    sweep = List.filled_by(levels.size, i => "{100 + i},{levels[i]}\n")
    write_file("sweep.csv", "MHz,dBuV\n{sweep.join("")}")
    expect run_command("check sweep.csv {tables} --spacing 5MHz --within 10dB") == CommandResult {
      stdout: """
        sweep.csv: PASS
          15 readings from 100 to 114 MHz
          peak MHz   level   limit  margin
               101  36.000  40.000  +4.000
               107  31.000  40.000  +9.000

        """,
    }
  })
}

test "--within cuts final measurements too, and a margin that equals it stays" with scenarios {
  with_zero_tables(() => {
    write_12_db_corrections()
    write_file("finals.csv", "MHz,dBuV\n50,25.5\n100,25.499\n230,27\n400,32.5\n800,10\n")
    expect run_command("check finals.csv {tables} --spacing 5MHz --within 2.5dB") == CommandResult {
      stdout: """
        finals.csv: PASS
          5 readings from 50 to 800 MHz
          peak MHz   level   limit  margin
               230  39.000  40.000  +1.000
                50  37.500  40.000  +2.500
               400  44.500  47.000  +2.500

        """,
    }
  })
}

test "--within 0dB keeps what's on or over the limit" with scenarios {
  with_zero_tables(() => {
    write_12_db_corrections()
    write_file("finals.csv", "MHz,dBuV\n50,28\n100,27.999\n230,31\n400,35.5\n800,10\n")
    expect run_command("check finals.csv {tables} --spacing 5MHz --within 0dB") == CommandResult {
      exit_code: 1,
      stdout: """
        finals.csv: FAIL
          5 readings from 50 to 800 MHz
          2 readings over the limit
          peak MHz   level   limit  margin
               230  43.000  40.000  -3.000
               400  47.500  47.000  -0.500
                50  40.000  40.000   0.000

        """,
    }
  })
}

test "--within still lists six peaks at most, and leaves each scan's notes alone" with scenarios {
  with_zero_tables(() => {
    write_12_db_corrections()
    write_file("a.csv", "MHz,dBuV\n40,20\n50,21\n60,22\n70,23\n80,24\n90,25\n100,26\n110,5\n")
    write_file("b.csv", "MHz,dBuV\n20,50\n60,23\n300,15\n950,30\n")
    expect run_command("check a.csv b.csv {tables} --spacing 5MHz --within 10dB") == CommandResult {
      exit_code: 1,
      stdout: """
        a.csv: PASS
          8 readings from 40 to 110 MHz
          peak MHz   level   limit  margin
               100  38.000  40.000  +2.000
                90  37.000  40.000  +3.000
                80  36.000  40.000  +4.000
                70  35.000  40.000  +5.000
                60  34.000  40.000  +6.000
                50  33.000  40.000  +7.000

        b.csv: INCOMPLETE
          4 readings from 20 to 950 MHz
          1 reading beyond the antenna table, which covers 30 to 1000 MHz
          2 readings beyond the cable table, which covers 30 to 900 MHz
          1 reading where no limit applies
          peak MHz   level   limit  margin
                60  35.000  40.000  +5.000

        """,
    }
  })
}

test "the worst point is listed even if it's beyond --within, but not a peak that ties with it"
    with scenarios {
  with_zero_tables(() => {
    write_12_db_corrections()
    write_file("finals.csv", "MHz,dBuV\n50,10\n100,13\n400,20\n")
    expect run_command("check finals.csv {tables} --spacing 5MHz --within 10dB") == CommandResult {
      stdout: """
        finals.csv: PASS
          3 readings from 50 to 400 MHz
          peak MHz   level   limit   margin
               100  25.000  40.000  +15.000

        """,
    }
  })
}

test "--within spares one of two worst points, and a scan with no margin has none" with scenarios {
  with_zero_tables(() => {
    write_file("zero.csv", "scale,log\nMHz,dB\n30,0\n1000,0\n")
    write_file("quiet.csv", "MHz,dBuV\n400,32\n100,25\n50,20\n")
    write_file("low.csv", "MHz,dBuV\n20,90\n")
    one_table = "--limit limit.csv --antenna zero.csv --cable zero.csv"
    expect run_command("check quiet.csv low.csv {one_table} --spacing 5MHz --within 10dB")
      == CommandResult {
        exit_code: 1,
        stdout: """
          quiet.csv: PASS
            3 readings from 50 to 400 MHz
            peak MHz   level   limit   margin
                 100  25.000  40.000  +15.000

          low.csv: INCOMPLETE
            1 reading from 20 to 20 MHz
            1 reading beyond the antenna table, which covers 30 to 1000 MHz
            1 reading beyond the cable table, which covers 30 to 1000 MHz
            1 reading where no limit applies

          """,
      }
  })
}

test "--within cuts a test's peaks, and a name that's cut doesn't widen a column" with scenarios {
  with_zero_tables(() => {
    write_plan(["horizontal,horizontal.csv,antenna.csv", "vertical,v.csv,antenna.csv"])
    write_file("unit/horizontal.csv", "MHz,dBuV\n30,10\n232,32\n500,20\n750,21\n1000,22\n")
    write_file("unit/v.csv", "MHz,dBuV\n30,24\n230,28\n500,33\n750,15\n1000,12\n")
    write_file("unit/antenna.csv", "scale,log\nMHz,dB\n30,10\n1000,10\n")
    expect run_command("{assess_unit} --step 300MHz --peaks 100 --within 6dB") == CommandResult {
      stdout: """
        unit: PASS
          horizontal.csv (horizontal): PASS
            5 readings from 30 to 1000 MHz
          v.csv (vertical): PASS
            5 readings from 30 to 1000 MHz
          group horizontal: covered
          group vertical: covered
          peak MHz   level   limit  margin     group   scan
               230  38.000  40.000  +2.000  vertical  v.csv
               500  43.000  47.000  +4.000  vertical  v.csv
                30  34.000  40.000  +6.000  vertical  v.csv

        """,
    }
  })
}

test "--within leaves a test's notes and holes alone" with scenarios {
  with_zero_tables(() => {
    write_plan(["h,h.csv,antenna.csv", "v,v.csv,antenna.csv,pad.csv,pad.csv"])
    write_file("unit/h.csv", "MHz,dBuV\n30,21\n330,20\n630,34\n930,20\n")
    write_file("unit/v.csv", "MHz,dBuV\n30,10\n300,26\n600,20\n")
    write_file("unit/antenna.csv", "scale,log\nMHz,dB\n30,10\n1000,10\n")
    write_file("unit/pad.csv", "scale,log\nMHz,dB\n30,3\n500,3\n")
    expect run_command("{assess_unit} --step 300MHz --within 10dB") == CommandResult {
      exit_code: 1,
      stdout: """
        unit: INCOMPLETE
          h.csv (h): PASS
            4 readings from 30 to 930 MHz
          v.csv (v): INCOMPLETE
            3 readings from 30 to 600 MHz
            1 reading beyond the pad.csv table, which covers 30 to 500 MHz
            1 reading beyond the pad.csv table, which covers 30 to 500 MHz
          group h: covered
          group v: 1 hole
            from 300 to 1000 MHz
          peak MHz   level   limit  margin  group   scan
               630  44.000  47.000  +3.000      h  h.csv
               300  42.000  47.000  +5.000      v  v.csv
                30  31.000  40.000  +9.000      h  h.csv

        """,
    }
  })
}

test "a test's worst point is listed even if it's beyond --within" with scenarios {
  with_zero_tables(() => {
    write_plan(["h,h.csv,zero.csv", "v,v.csv,zero.csv"])
    write_file("unit/h.csv", "MHz,dBuV\n30,20\n")
    write_file("unit/v.csv", "MHz,dBuV\n100,25\n400,30\n")
    expect run_command("{assess_unit} --step 1GHz --within 10dB") == CommandResult {
      stdout: """
        unit: PASS
          h.csv (h): PASS
            1 reading from 30 to 30 MHz
          v.csv (v): PASS
            2 readings from 100 to 400 MHz
          group h: covered
          group v: covered
          peak MHz   level   limit   margin  group   scan
               100  25.000  40.000  +15.000      v  v.csv

        """,
    }
  })
}

const within_refused = CommandResult {
  exit_code: 2,
  stderr: "margins: --within must be a number from 0 to 1000 followed by dB, such as 10dB\n",
}

test "a bad --within gives no verdict, and compare doesn't take a good one" with scenarios {
  with_zero_tables(() => {
    write_12_db_corrections()
    write_file("finals.csv", "MHz,dBuV\n50,31\n100,29\n")
    expect run_command("check finals.csv {tables} --spacing 5MHz --within=-2dB") == within_refused
    write_file("finals.csv", "MHz,dBuV\n50,25\n100,20\n")
    for option in ["--within 10", "--within -2dB", "--within 1000.001dB", "--within="] {
      expect run_command("check finals.csv {tables} --spacing 5MHz {option}") == within_refused
    }

    for command in [
      "check finals.csv {tables} --spacing 5MHz --within",
      "check finals.csv {tables} --spacing 5MHz --within 6dB --within 10dB",
      "compare finals.csv {tables} --within 6dB",
    ] {
      refused = run_command(command)
      expect refused.exit_code == 2 and refused.stdout == "" and refused.stderr.contains("--within")
    }
  })
}

test "a bad --within gives no verdict on a test" with scenarios {
  with_zero_tables(() => {
    write_plan(["h,h.csv,zero.csv"])
    write_file("unit/h.csv", "MHz,dBuV\n30,0\n")
    for value in ["10", "-2dB"] {
      expect run_command("{assess_unit} --step 1GHz --within {value}") == within_refused
    }
  })
}

test "the help describes --within, for the commands that take it" with scenarios {
  with_zero_tables(() => {
    for command in ["check", "assess"] {
      expect run_command("{command} --help").stdout.contains("--within MARGIN")
    }

    expect not run_command("compare --help").stdout.contains("--within")
  })
}
