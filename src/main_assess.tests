// Runs `assess`, on the setups in main.tests.
import server/scenarios { CommandResult, run_command, write_file }
import ./main {
  assess_unit, limit_heading, tables, with_zero_tables, write_limit, write_plan, zero_table,
}

test "each sweep gets its own row's tables, and a group's rows needn't be together" with scenarios {
  with_zero_tables(() => {
    write_limit(["30,230,40,40", "230,1000,48,48"])
    write_plan([
      "horizontal,h_low.csv,cal/bicon.csv,cal/pad.csv,cal/pad.csv",
      "# The hybrid antenna has its cable built in.",
      "vertical,v.csv,cal/hybrid.csv,,",
      "horizontal,h_high.csv,cal/horn.csv,cal/cable.csv,cal/preamp.csv",
    ])
    write_file("unit/h_low.csv", "MHz,dBuV\n30,10\n100,15\n230,12\n")
    write_file("unit/h_high.csv", "MHz,dBuV\n400,45\n700,41\n1000,38\n")
    write_file("unit/v.csv", "MHz,dBuV\n30,20\n330,25\n630,31\n930,22\n")
    write_file("unit/cal/bicon.csv", "scale,log\nMHz,dB\n10,20\n1000,10\n")
    write_file("unit/cal/pad.csv", "scale,linear\nMHz,dB\n1,3\n2000,3\n")
    write_file("unit/cal/hybrid.csv", "scale,linear\nMHz,dB\n30,10\n1030,20\n")
    write_file("unit/cal/horn.csv", "scale,log\nMHz,dB\n100,10\n1600,26\n")
    write_file("unit/cal/cable.csv", "scale,linear\nMHz,dB\n200,1\n1000,5\n")
    write_file("unit/cal/preamp.csv", "scale,log\nMHz,dB\n100,-20\n1000,-20\n")
    expect run_command("{assess_unit} --step 300MHz") == CommandResult {
      stdout: """
        unit: PASS
          h_low.csv (horizontal): PASS
            3 readings from 30 to 230 MHz
          v.csv (vertical): PASS
            4 readings from 30 to 930 MHz
          h_high.csv (horizontal): PASS
            3 readings from 400 to 1000 MHz
          group horizontal: covered
          group vertical: covered
          peak MHz   level   limit  margin       group        scan
               630  47.000  48.000  +1.000    vertical       v.csv
              1000  46.288  48.000  +1.712  horizontal  h_high.csv
               700  45.729  48.000  +2.271  horizontal  h_high.csv
               400  45.000  48.000  +3.000  horizontal  h_high.csv
               100  36.000  40.000  +4.000  horizontal   h_low.csv
                30  33.614  40.000  +6.386  horizontal   h_low.csv

        """,
    }
  })
}

test "each table that a sweep outruns gets a note, and those readings fill no hole" with scenarios {
  with_zero_tables(() => {
    write_plan(["main,low.csv,zero.csv", "main,high.csv,preamp.csv,zero.csv,cable.csv"])
    write_file("unit/low.csv", "MHz,dBuV\n20,70\n30,30\n230,33\n")
    write_file("unit/high.csv", "MHz,dBuV\n430,60\n630,55\n830,99\n1000,99\n")
    write_file("unit/preamp.csv", "scale,log\nMHz,dB\n100,-20\n700,-20\n")
    write_file("unit/cable.csv", "scale,linear\nMHz,dB\n30,2\n900,2\n")
    expect run_command("{assess_unit} --step 200MHz") == CommandResult {
      exit_code: 1,
      stdout: """
        unit: INCOMPLETE
          low.csv (main): PASS
            3 readings from 20 to 230 MHz
            1 reading where no limit applies
          high.csv (main): INCOMPLETE
            4 readings from 430 to 1000 MHz
            2 readings beyond the preamp.csv table, which covers 100 to 700 MHz
            1 reading beyond the cable.csv table, which covers 30 to 900 MHz
          group main: 1 hole
            from 630 to 1000 MHz
          peak MHz   level   limit   margin  group      scan
               430  42.000  47.000   +5.000   main  high.csv
               230  33.000  40.000   +7.000   main   low.csv
                30  30.000  40.000  +10.000   main   low.csv
               630  37.000  47.000  +10.000   main  high.csv

        """,
    }
  })
}

test "a table that's named twice has two notes, and a test with no margin has no peaks"
    with scenarios {
  with_zero_tables(() => {
    write_plan(["h,h.csv,zero.csv,zero.csv"])
    write_file("unit/h.csv", "MHz,dBuV\n2500,0\n")
    expect run_command("{assess_unit} --step 1GHz") == CommandResult {
      exit_code: 1,
      stdout: """
        unit: INCOMPLETE
          h.csv (h): INCOMPLETE
            1 reading from 2500 to 2500 MHz
            1 reading beyond the zero.csv table, which covers 1 to 2000 MHz
            1 reading beyond the zero.csv table, which covers 1 to 2000 MHz
            1 reading where no limit applies
          group h: 1 hole
            from 30 to 1000 MHz

        """,
    }
  })
}

test "a sweep that stops short of the limit's end leaves its test incomplete" with scenarios {
  with_zero_tables(() => {
    write_plan(["vertical,v.csv,zero.csv", "horizontal,h.csv,zero.csv"])
    write_file("unit/v.csv", "MHz,dBuV\n30,30\n200,35\n")
    write_file("unit/h.csv", "MHz,dBuV\n30,31\n280,36\n530,37\n780,38\n")
    expect run_command("{assess_unit} --step 250MHz --peaks 3") == CommandResult {
      exit_code: 1,
      stdout: """
        unit: INCOMPLETE
          v.csv (vertical): PASS
            2 readings from 30 to 200 MHz
          h.csv (horizontal): PASS
            4 readings from 30 to 780 MHz
          group vertical: 1 hole
            from 200 to 1000 MHz
          group horizontal: covered
          peak MHz   level   limit  margin       group   scan
               200  35.000  40.000  +5.000    vertical  v.csv
                30  31.000  40.000  +9.000  horizontal  h.csv
               780  38.000  47.000  +9.000  horizontal  h.csv

        """,
    }
  })
}

test "holes are found band by band, and the lowest five are listed" with scenarios {
  with_zero_tables(() => {
    write_limit([
      "200,201,35,35", "30,65,40,40", "45,70,none,none", "65,100,42,42", "100,200,none,none",
    ])
    write_plan(["a,a.csv,zero.csv", "b,b.csv,zero.csv"])
    write_file(
      "unit/a.csv",
      "MHz,dBuV\n40,30\n50,30\n60.001,30\n70,30\n80,30\n90,30\n150,90\n200.5,30\n",
    )
    write_file(
      "unit/b.csv",
      "MHz,dBuV\n30,20\n41,20\n52,20\n63,20\n74,20\n85,20\n199.9,20\n201.1,20\n",
    )
    expect run_command("{assess_unit} --step 10MHz --peaks 2") == CommandResult {
      exit_code: 1,
      stdout: """
        unit: INCOMPLETE
          a.csv (a): PASS
            8 readings from 40 to 200.5 MHz
            1 reading where no limit applies
          b.csv (b): PASS
            8 readings from 30 to 201.1 MHz
            2 readings where no limit applies
          group a: 1 hole
            from 50 to 60.001 MHz
          group b: 7 holes
            from 30 to 41 MHz
            from 41 to 52 MHz
            from 52 to 63 MHz
            from 63 to 74 MHz
            from 74 to 85 MHz
          peak MHz   level   limit   margin  group   scan
             200.5  30.000  35.000   +5.000      a  a.csv
                40  30.000  40.000  +10.000      a  a.csv

        """,
    }
  })
}

test "one list of peaks keeps the spacing across sweeps and groups" with scenarios {
  with_zero_tables(() => {
    write_plan(["vertical,v.csv,zero.csv", "horizontal,h.csv,zero.csv"])
    write_file("unit/v.csv", "MHz,dBuV\n103,44\n230,41\n400,45\n605,44\n800,43\n")
    write_file("unit/h.csv", "MHz,dBuV\n100,45\n106,42\n230,41\n402,45\n600,44\n")
    expect run_command("{assess_unit} --step 150MHz --peaks 8") == CommandResult {
      exit_code: 1,
      stdout: """
        unit: FAIL
          v.csv (vertical): FAIL
            5 readings from 103 to 800 MHz
            2 readings over the limit
          h.csv (horizontal): FAIL
            5 readings from 100 to 600 MHz
            3 readings over the limit
          group vertical: 4 holes
            from 230 to 400 MHz
            from 400 to 605 MHz
            from 605 to 800 MHz
            from 800 to 1000 MHz
          group horizontal: 3 holes
            from 230 to 402 MHz
            from 402 to 600 MHz
            from 600 to 1000 MHz
          peak MHz   level   limit  margin       group   scan
               100  45.000  40.000  -5.000  horizontal  h.csv
               106  42.000  40.000  -2.000  horizontal  h.csv
               230  41.000  40.000  -1.000    vertical  v.csv
               400  45.000  47.000  +2.000    vertical  v.csv
               600  44.000  47.000  +3.000  horizontal  h.csv
               605  44.000  47.000  +3.000    vertical  v.csv
               800  43.000  47.000  +4.000    vertical  v.csv

        """,
    }
  })
}

test "a peak is found within its own sweep, so no flank is listed" with scenarios {
  with_zero_tables(() => {
    write_limit(["100,120,40,40"])
    write_plan(["horizontal,h.csv,zero.csv", "vertical,v.csv,zero.csv"])
    write_file("unit/h.csv", "MHz,dBuV\n100,30\n104,33\n108,36\n112,40\n116,35\n120,31\n")
    write_file("unit/v.csv", "MHz,dBuV\n102,10\n106,10\n110,10\n114,12\n118,20\n")
    expect run_command("{assess_unit} --step 4MHz") == CommandResult {
      stdout: """
        unit: PASS
          h.csv (horizontal): PASS
            6 readings from 100 to 120 MHz
          v.csv (vertical): PASS
            5 readings from 102 to 118 MHz
          group horizontal: covered
          group vertical: covered
          peak MHz   level   limit   margin       group   scan
               112  40.000  40.000    0.000  horizontal  h.csv
               118  20.000  40.000  +20.000    vertical  v.csv

        """,
    }
  })
}

type FewLevels = Int where 38 <= it <= 42
type Few = Int where 1 <= it <= 6

// Returns each row of the peak list, without its group or scan.
fn peak_rows(report: Str) -> List<Text> {
  rows = report.lines().filter(line => line.contains(" 40.000 "))
  rows.map(row => row.words().list()[..4].join(" "))
}

// There's a reading at 1 MHz, 2 MHz and so on. Where no level is drawn, no limit applies.
test "one sweep lists the peaks that it would as a scan" (
  drawn: List<FewLevels?>,
  spacing: Few,
  count: Few,
) with scenarios {
  var scan = "MHz,dBuV\n2000,0\n", limit = "{limit_heading}1,2000,none,none\n1999,2000,40,40\n"
  for i, level in drawn {
    scan.add("{i + 1},{level else 40}\n")
    if level is not none { limit.add("{i + 1},{i + 1}.5,40,40\n") }
  }

  with_zero_tables(() => {
    write_file("limit.csv", limit)
    write_file("unit/h.csv", scan)
    write_plan(["h,h.csv,zero.csv"])
    options = "--spacing {spacing}MHz --peaks {count}"
    checked = peak_rows(run_command("check unit/h.csv {tables} {options}").stdout)
    assessed = peak_rows(run_command("assess unit --limit limit.csv --step 1GHz {options}").stdout)
    expect assessed == checked and not checked.is_empty()
  })
}

test "a name in a plan can't add a line to the report" with scenarios {
  with_zero_tables(() => {
    write_plan(["g\u{1b}E,s\u{1b}E,t\u{1b}E"])
    write_file("unit/s\u{1b}E", "MHz,dBuV\n30,0\n900,0\n")
    write_file("unit/t\u{1b}E", "scale,log\nMHz,dB\n1,0\n100,0\n")
    report = run_command("{assess_unit} --step 1GHz").stdout
    expect not report.contains("\u{1b}") and report.count("\u{fffd}E") == 6
  })
}

test "a plan may have comments, padding and a quoted group" with scenarios {
  with_zero_tables(() => {
    write_file("unit/zero.csv", "scale,log\nMHz,dB\n30,0\n1000,0\n")
    write_file("unit/v.csv", "MHz,dBuV\n30,10\n500,32\n1000,32\n")
    write_file("unit/h.csv", "MHz,dBuV\n30,10\n500,32\n1000,20\n")
    write_file(
      "unit/plan.csv",
      "#Site,3\ngroup,scan,tables\n\"#2\",v.csv,zero.csv\n# old,gone.csv,zero.csv\n,,,\n h , h.csv ,zero.csv,,\n",
    )
    expect run_command("{assess_unit} --step 500MHz --within 10dB") == CommandResult {
      stdout: """
        unit: PASS
          v.csv (#2): PASS
            3 readings from 30 to 1000 MHz
          h.csv (h): PASS
            3 readings from 30 to 1000 MHz
          group #2: covered
          group h: covered
          peak MHz   level   limit   margin  group   scan
               500  32.000  47.000  +15.000     #2  v.csv

        """,
    }
  })
}

test "a folder is named as it was given, and needs a plan with a sweep" with scenarios {
  with_zero_tables(() => {
    command = "assess unit/ --limit limit.csv --spacing 5MHz --step 1GHz"
    expect run_command(command)
      == CommandResult { exit_code: 2, stderr: "margins: unit/plan.csv: no such file or folder\n" }

    write_file("unit/plan.csv", "group,scan,tables\n")
    expect run_command(command) == CommandResult {
      exit_code: 2,
      stderr: "margins: unit/plan.csv:1: a plan needs at least one sweep\n",
    }

    write_plan(["h,h.csv,zero.csv"])
    write_file("unit/h.csv", "MHz,dBuV\n30,0\n")
    expect run_command(command).stdout.starts_with("unit/: PASS\n")
  })
}

test "a scan that's in two rows gives no verdict" with scenarios {
  with_zero_tables(() => {
    write_plan(["horizontal,h.csv,zero.csv", "vertical,h.csv,zero.csv"])
    write_file("unit/h.csv", "MHz,dBuV\n30,30\n1000,30\n")
    expect run_command("{assess_unit} --step 1000MHz") == CommandResult {
      exit_code: 2,
      stderr: "margins: unit/plan.csv:3: an earlier row names the scan \"h.csv\"\n",
    }
  })
}

test "a table outside the folder gives no verdict" with scenarios {
  with_zero_tables(() => {
    write_plan(["horizontal,h.csv,../zero.csv"])
    write_file("unit/h.csv", "MHz,dBuV\n30,30\n1000,30\n")
    write_file("zero.csv", zero_table)
    expect run_command("{assess_unit} --step 1000MHz") == CommandResult {
      exit_code: 2,
      stderr: "margins: unit/plan.csv:2: \"../zero.csv\" isn't a file name inside the plan's folder, with no empty, . or .. part\n",
    }
  })
}

test "any file of a test that's refused or missing gives no report" with scenarios {
  with_zero_tables(() => {
    write_file("unit/good.csv", "MHz,dBuV\n30,0\n")
    write_file("unit/bad.csv", "MHz,dBuV\n30,high\n")
    for (row, message) in [
      ("v,gone.csv,zero.csv", "unit/gone.csv: no such file or folder"),
      ("v,bad.csv,zero.csv", "unit/bad.csv:2: \"high\" isn't a level from -1000 to 1000 dB"),
      ("v,v.csv,zero.csv,cal/gone.csv", "unit/cal/gone.csv: no such file or folder"),
      ("v,v.csv,zero.csv,good.csv", "unit/good.csv:1: expected scale,log or scale,linear"),
    ] {
      write_file("unit/v.csv", "MHz,dBuV\n30,0\n")
      write_plan(["h,good.csv,zero.csv", row])
      expect run_command("{assess_unit} --step 1GHz")
        == CommandResult { exit_code: 2, stderr: "margins: {message}\n" }
    }

    write_plan(["h,good.csv,zero.csv"])
    write_limit(["30,230,40,40", "231,1000,47,47"])
    refused = run_command("{assess_unit} --step 1GHz")
    expect refused.exit_code == 2
      and refused.stdout == ""
      and refused.stderr.starts_with("margins: limit.csv:4: ")
  })
}

test "--step is required once, as a frequency with its unit" with scenarios {
  with_zero_tables(() => {
    write_plan(["h,h.csv,zero.csv"])
    write_file("unit/h.csv", "MHz,dBuV\n30,0\n")
    expect run_command("{assess_unit} --step 1GHz").exit_code == 0
    for step in ["60", "0kHz"] {
      expect run_command("{assess_unit} --step {step}") == CommandResult {
        exit_code: 2,
        stderr: "margins: --step must be a frequency above zero with its unit, such as 120kHz\n",
      }
    }

    for words in ["", " --step 1GHz --step 2GHz", " --step 1GHz --peaks 0", " --step 1GHz unit"] {
      refused = run_command("{assess_unit}{words}")
      expect refused.exit_code == 2 and refused.stdout == ""
    }
  })
}
