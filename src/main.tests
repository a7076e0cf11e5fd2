// These tests run the real main on a simulated machine.
import server/scenarios { CommandResult, run_command, start_command, write_file }

pub const tables = "--limit limit.csv --antenna antenna.csv --cable cable.csv"
const assess_unit = "assess unit --limit limit.csv --spacing 5MHz"
const limit_heading = "scale,log\nfrom_MHz,to_MHz,from_dB,to_dB\n"
const zero_table = "scale,log\nMHz,dB\n1,0\n2000,0\n"

// Every table adds 0 dB, so a level is just its reading. The limit steps from 40 to 47 at 230 MHz.
pub fn with_zero_tables(scene: fn()) {
  scenarios.run(
    main,
    autostart: false,
    files: [
      ("antenna.csv", zero_table),
      ("cable.csv", zero_table),
      ("unit/zero.csv", zero_table),
      ("limit.csv", "{limit_heading}30,230,40,40\n230,1000,47,47\n"),
    ],
    scene,
  )
}

// The antenna's table and the limit are sloped, so today's margins differ from the older module's.
// At 100 MHz the antenna adds 20 dB, the cable 1 dB, and the limit steps from 40 to 47. The scan
// `quiet` passes, `step` fails on that step, and `wide` goes beyond both tables.
pub fn with_sloped_tables(scene: fn()) {
  scenarios.run(
    main,
    autostart: false,
    files: [
      ("antenna.csv", "scale,log\nMHz,dB\n10,10\n1000,30\n"),
      ("cable.csv", "scale,linear\nMHz,dB\n1,1\n900,1\n"),
      ("limit.csv", "{limit_heading}10,100,60,40\n100,1000,47,47\n"),
      ("quiet", "MHz,dBuV\n10,9\n20,-10\n100,15\n"),
      ("step", "MHz,dBuV\n10,9\n100,20\n"),
      ("wide", "MHz,dBuV\n5,0\n10,9\n950,0\n"),
    ],
    scene,
  )
}

pub fn write_limit(rows: [Str]) {
  write_file("limit.csv", "{limit_heading}{rows.join("\n")}\n")
}

// Gives the antenna's and the cable's tables another range, in MHz.
pub fn write_zero_tables(from: Int, to: Int) {
  for name in ["antenna.csv", "cable.csv"] {
    write_file(name, "scale,log\nMHz,dB\n{from},0\n{to},0\n")
  }
}

fn write_plan(rows: [Str]) {
  write_file("unit/plan.csv", "group,scan,tables\n{rows.join("\n")}\n")
}

test "a file's name can't add a line to a report" with scenarios {
  with_sloped_tables(() => {
    write_file("a\u{1b}Eb", "MHz,dBuV\n10,90\n")  // To a terminal, ESC E starts a new line.
    report = run_command("check a\u{1b}Eb {tables} --spacing 1MHz").stdout
    expect report.starts_with("a\u{fffd}Eb: FAIL\n")
  })
}

test "bad input gives no verdict at all" with scenarios {
  with_sloped_tables(() => {
    write_file("bad", "MHz,dBuV\n10,9\n20,high\n")
    expect run_command("check quiet bad {tables} --spacing 1MHz") == CommandResult {
      exit_code: 2,
      stderr: "margins: bad:3: \"high\" isn't a level from -1000 to 1000 dB\n",
    }

    expect run_command("compare step bad {tables}") == CommandResult {
      exit_code: 2,
      stderr: "margins: bad:3: \"high\" isn't a level from -1000 to 1000 dB\n",
    }

    expect run_command("check gone {tables} --spacing 1MHz")
      == CommandResult { exit_code: 2, stderr: "margins: gone: no such file or folder\n" }

    for words in [
      "quiet",
      "--spacing 1MHz",
      "quiet --spacing 5",
      "quiet --spacing 1MHz --peaks 0",
    ] {
      refused = run_command("check {tables} {words}")
      expect refused.exit_code == 2 and refused.stdout == ""
    }
  })
}

test "a loud reading whose frequency is a spreadsheet's error doesn't leave a pass" with scenarios {
  with_sloped_tables(() => {
    // These are from a newer Excel, Google Sheets, a German Excel and a column that's too narrow.
    for cell in ["#SPILL!", "#ERROR!", "#NV", "###", "#N/A "] {
      write_file("export", "MHz,dBuV\n10,9\n{cell},90\n")
      refused = run_command("check export {tables} --spacing 1MHz")
      expect refused.exit_code == 2 and refused.stdout == ""
      expect refused.stderr.starts_with("margins: export:3: ")
    }
  })
}

test "a second table is refused, since dropping a loss could pass a scan" with scenarios {
  with_sloped_tables(() => {
    for command in ["check quiet --spacing 1MHz", "compare quiet"] {
      refused = run_command("{command} {tables} --cable cable.csv")
      expect refused.exit_code == 2 and refused.stdout == ""
    }
  })
}

test "a report that's lost isn't a pass" with scenarios {
  with_sloped_tables(() => {
    process = start_command("check quiet {tables} --spacing 1MHz")
    process.close_output()
    expect process.wait_for_exit(1m) == 3
  })
}

test "half of a declared gap gives no verdict" with scenarios {
  with_zero_tables(() => {
    write_limit(["30,230,40,40", "230,231,none,47", "231,1000,47,47"])
    write_file("scan", "MHz,dBuV\n100,30\n")
    expect run_command("check scan {tables} --spacing 5MHz") == CommandResult {
      exit_code: 2,
      stderr: "margins: limit.csv:4: a gap needs none for both of its levels\n",
    }
  })
}

test "a mistyped end of a limit segment gives no verdict, from either command" with scenarios {
  with_zero_tables(() => {
    write_limit(["30,230,40,40", "231,1000,47,47"])
    write_file("scan", "MHz,dBuV\n100,30\n230.5,90\n400,35\n")
    for command in ["check scan --spacing 5MHz", "compare scan", "compare scan --summary"] {
      expect run_command("{command} {tables}") == CommandResult {
        exit_code: 2,
        stderr: "margins: limit.csv:4: no row covers the gap from 230 to 231 MHz. If it's meant, declare it with the row 230,231,none,none\n",
      }
    }
  })
}

test "a gap with no reading in it is refused too, and the row to add is in the file's unit"
    with scenarios {
  with_zero_tables(() => {
    rows = "500000,1000000,47,47\n30000,300500,40,40\n100000,200000,38,38\n"
    write_file("limit.csv", "scale,log\nfrom_kHz,to_kHz,from_dB,to_dB\n{rows}")
    write_file("scan", "MHz,dBuV\n100,30\n600,35\n")
    expect run_command("compare scan {tables}") == CommandResult {
      exit_code: 2,
      stderr: "margins: limit.csv:5: no row covers the gap from 300.5 to 500 MHz. If it's meant, declare it with the row 300500,500000,none,none\n",
    }
  })
}

test "each sweep gets its own row's tables, and a group's rows needn't be together" with scenarios {
  with_zero_tables(() => {
    write_limit(["30,230,40,40", "230,1000,48,48"])
    write_plan([
      "horizontal,h_low.csv,cal/bicon.csv,cal/pad.csv,cal/pad.csv",
      "# The hybrid antenna has its cable built in.",
      "vertical,v.csv,cal/hybrid.csv,,",
      "horizontal,h_high.csv,cal/horn.csv,cal/cable.csv,cal/preamp.csv",
    ])
    write_file("unit/h_low.csv", "MHz,dBuV\n30,10\n100,15\n230,12\n")
    write_file("unit/h_high.csv", "MHz,dBuV\n400,45\n700,41\n1000,38\n")
    write_file("unit/v.csv", "MHz,dBuV\n30,20\n330,25\n630,31\n930,22\n")
    write_file("unit/cal/bicon.csv", "scale,log\nMHz,dB\n10,20\n1000,10\n")
    write_file("unit/cal/pad.csv", "scale,linear\nMHz,dB\n1,3\n2000,3\n")
    write_file("unit/cal/hybrid.csv", "scale,linear\nMHz,dB\n30,10\n1030,20\n")
    write_file("unit/cal/horn.csv", "scale,log\nMHz,dB\n100,10\n1600,26\n")
    write_file("unit/cal/cable.csv", "scale,linear\nMHz,dB\n200,1\n1000,5\n")
    write_file("unit/cal/preamp.csv", "scale,log\nMHz,dB\n100,-20\n1000,-20\n")
    expect run_command("{assess_unit} --step 300MHz") == CommandResult {
      stdout: """
        unit: PASS
          h_low.csv (horizontal): PASS
            3 readings from 30 to 230 MHz
          v.csv (vertical): PASS
            4 readings from 30 to 930 MHz
          h_high.csv (horizontal): PASS
            3 readings from 400 to 1000 MHz
          group horizontal: covered
          group vertical: covered
          peak MHz   level   limit  margin       group        scan
               630  47.000  48.000  +1.000    vertical       v.csv
              1000  46.288  48.000  +1.712  horizontal  h_high.csv
               700  45.729  48.000  +2.271  horizontal  h_high.csv
               400  45.000  48.000  +3.000  horizontal  h_high.csv
               100  36.000  40.000  +4.000  horizontal   h_low.csv
                30  33.614  40.000  +6.386  horizontal   h_low.csv

        """,
    }
  })
}

test "a sweep that stops short of the limit's end leaves its test incomplete" with scenarios {
  with_zero_tables(() => {
    write_plan(["vertical,v.csv,zero.csv", "horizontal,h.csv,zero.csv"])
    write_file("unit/v.csv", "MHz,dBuV\n30,30\n200,35\n")
    write_file("unit/h.csv", "MHz,dBuV\n30,31\n280,36\n530,37\n780,38\n")
    expect run_command("{assess_unit} --step 250MHz --peaks 3") == CommandResult {
      exit_code: 1,
      stdout: """
        unit: INCOMPLETE
          v.csv (vertical): PASS
            2 readings from 30 to 200 MHz
          h.csv (horizontal): PASS
            4 readings from 30 to 780 MHz
          group vertical: 1 hole
            from 200 to 1000 MHz
          group horizontal: covered
          peak MHz   level   limit  margin       group   scan
               200  35.000  40.000  +5.000    vertical  v.csv
                30  31.000  40.000  +9.000  horizontal  h.csv
               780  38.000  47.000  +9.000  horizontal  h.csv

        """,
    }
  })
}

test "each table that a sweep outruns gets a note, and those readings fill no hole" with scenarios {
  with_zero_tables(() => {
    write_plan(["main,low.csv,zero.csv", "main,high.csv,preamp.csv,zero.csv,cable.csv"])
    write_file("unit/low.csv", "MHz,dBuV\n20,70\n30,30\n230,33\n")
    write_file("unit/high.csv", "MHz,dBuV\n430,60\n630,55\n830,99\n1000,99\n")
    write_file("unit/preamp.csv", "scale,log\nMHz,dB\n100,-20\n700,-20\n")
    write_file("unit/cable.csv", "scale,linear\nMHz,dB\n30,2\n900,2\n")
    expect run_command("{assess_unit} --step 200MHz") == CommandResult {
      exit_code: 1,
      stdout: """
        unit: INCOMPLETE
          low.csv (main): PASS
            3 readings from 20 to 230 MHz
            1 reading where no limit applies
          high.csv (main): INCOMPLETE
            4 readings from 430 to 1000 MHz
            2 readings beyond the preamp.csv table, which covers 100 to 700 MHz
            1 reading beyond the cable.csv table, which covers 30 to 900 MHz
          group main: 1 hole
            from 630 to 1000 MHz
          peak MHz   level   limit   margin  group      scan
               430  42.000  47.000   +5.000   main  high.csv
               230  33.000  40.000   +7.000   main   low.csv
                30  30.000  40.000  +10.000   main   low.csv
               630  37.000  47.000  +10.000   main  high.csv

        """,
    }
  })
}

test "holes are found band by band, and the lowest five are listed" with scenarios {
  with_zero_tables(() => {
    write_limit([
      "200,201,35,35", "30,65,40,40", "45,70,none,none", "65,100,42,42", "100,200,none,none",
    ])
    write_plan(["a,a.csv,zero.csv", "b,b.csv,zero.csv"])
    write_file(
      "unit/a.csv",
      "MHz,dBuV\n40,30\n50,30\n60.001,30\n70,30\n80,30\n90,30\n150,90\n200.5,30\n",
    )
    write_file(
      "unit/b.csv",
      "MHz,dBuV\n30,20\n41,20\n52,20\n63,20\n74,20\n85,20\n199.9,20\n201.1,20\n",
    )
    expect run_command("{assess_unit} --step 10MHz --peaks 2") == CommandResult {
      exit_code: 1,
      stdout: """
        unit: INCOMPLETE
          a.csv (a): PASS
            8 readings from 40 to 200.5 MHz
            1 reading where no limit applies
          b.csv (b): PASS
            8 readings from 30 to 201.1 MHz
            2 readings where no limit applies
          group a: 1 hole
            from 50 to 60.001 MHz
          group b: 7 holes
            from 30 to 41 MHz
            from 41 to 52 MHz
            from 52 to 63 MHz
            from 63 to 74 MHz
            from 74 to 85 MHz
          peak MHz   level   limit   margin  group   scan
             200.5  30.000  35.000   +5.000      a  a.csv
                40  30.000  40.000  +10.000      a  a.csv

        """,
    }
  })
}

test "one list of peaks keeps the spacing across sweeps and groups" with scenarios {
  with_zero_tables(() => {
    write_plan(["vertical,v.csv,zero.csv", "horizontal,h.csv,zero.csv"])
    write_file("unit/v.csv", "MHz,dBuV\n103,44\n230,41\n400,45\n605,44\n800,43\n")
    write_file("unit/h.csv", "MHz,dBuV\n100,45\n106,42\n230,41\n402,45\n600,44\n")
    expect run_command("{assess_unit} --step 150MHz --peaks 8") == CommandResult {
      exit_code: 1,
      stdout: """
        unit: FAIL
          v.csv (vertical): FAIL
            5 readings from 103 to 800 MHz
            2 readings over the limit
          h.csv (horizontal): FAIL
            5 readings from 100 to 600 MHz
            3 readings over the limit
          group vertical: 4 holes
            from 230 to 400 MHz
            from 400 to 605 MHz
            from 605 to 800 MHz
            from 800 to 1000 MHz
          group horizontal: 3 holes
            from 230 to 402 MHz
            from 402 to 600 MHz
            from 600 to 1000 MHz
          peak MHz   level   limit  margin       group   scan
               100  45.000  40.000  -5.000  horizontal  h.csv
               106  42.000  40.000  -2.000  horizontal  h.csv
               230  41.000  40.000  -1.000    vertical  v.csv
               400  45.000  47.000  +2.000    vertical  v.csv
               600  44.000  47.000  +3.000  horizontal  h.csv
               605  44.000  47.000  +3.000    vertical  v.csv
               800  43.000  47.000  +4.000    vertical  v.csv

        """,
    }
  })
}

test "a peak is found within its own sweep, so no flank is listed" with scenarios {
  with_zero_tables(() => {
    write_limit(["100,120,40,40"])
    write_plan(["horizontal,h.csv,zero.csv", "vertical,v.csv,zero.csv"])
    write_file("unit/h.csv", "MHz,dBuV\n100,30\n104,33\n108,36\n112,40\n116,35\n120,31\n")
    write_file("unit/v.csv", "MHz,dBuV\n102,10\n106,10\n110,10\n114,12\n118,20\n")
    expect run_command("{assess_unit} --step 4MHz") == CommandResult {
      stdout: """
        unit: PASS
          h.csv (horizontal): PASS
            6 readings from 100 to 120 MHz
          v.csv (vertical): PASS
            5 readings from 102 to 118 MHz
          group horizontal: covered
          group vertical: covered
          peak MHz   level   limit   margin       group   scan
               112  40.000  40.000    0.000  horizontal  h.csv
               118  20.000  40.000  +20.000    vertical  v.csv

        """,
    }
  })
}

test "a scan that's in two rows gives no verdict" with scenarios {
  with_zero_tables(() => {
    write_plan(["horizontal,h.csv,zero.csv", "vertical,h.csv,zero.csv"])
    write_file("unit/h.csv", "MHz,dBuV\n30,30\n1000,30\n")
    expect run_command("{assess_unit} --step 1000MHz") == CommandResult {
      exit_code: 2,
      stderr: "margins: unit/plan.csv:3: an earlier row names the scan \"h.csv\"\n",
    }
  })
}

test "a table outside the folder gives no verdict" with scenarios {
  with_zero_tables(() => {
    write_plan(["horizontal,h.csv,../zero.csv"])
    write_file("unit/h.csv", "MHz,dBuV\n30,30\n1000,30\n")
    write_file("zero.csv", zero_table)
    expect run_command("{assess_unit} --step 1000MHz") == CommandResult {
      exit_code: 2,
      stderr: "margins: unit/plan.csv:2: \"../zero.csv\" isn't a file name inside the plan's folder, with no empty, . or .. part\n",
    }
  })
}

test "any file of a test that's refused or missing gives no report" with scenarios {
  with_zero_tables(() => {
    write_file("unit/good.csv", "MHz,dBuV\n30,0\n")
    write_file("unit/bad.csv", "MHz,dBuV\n30,high\n")
    for (row, message) in [
      ("v,gone.csv,zero.csv", "unit/gone.csv: no such file or folder"),
      ("v,bad.csv,zero.csv", "unit/bad.csv:2: \"high\" isn't a level from -1000 to 1000 dB"),
      ("v,v.csv,zero.csv,cal/gone.csv", "unit/cal/gone.csv: no such file or folder"),
      ("v,v.csv,zero.csv,good.csv", "unit/good.csv:1: expected scale,log or scale,linear"),
    ] {
      write_file("unit/v.csv", "MHz,dBuV\n30,0\n")
      write_plan(["h,good.csv,zero.csv", row])
      expect run_command("{assess_unit} --step 1GHz")
        == CommandResult { exit_code: 2, stderr: "margins: {message}\n" }
    }

    write_plan(["h,good.csv,zero.csv"])
    write_limit(["30,230,40,40", "231,1000,47,47"])
    refused = run_command("{assess_unit} --step 1GHz")
    expect refused.exit_code == 2
      and refused.stdout == ""
      and refused.stderr.starts_with("margins: limit.csv:4: ")
  })
}

test "a folder is named as it was given, and needs a plan with a sweep" with scenarios {
  with_zero_tables(() => {
    command = "assess unit/ --limit limit.csv --spacing 5MHz --step 1GHz"
    expect run_command(command)
      == CommandResult { exit_code: 2, stderr: "margins: unit/plan.csv: no such file or folder\n" }

    write_file("unit/plan.csv", "group,scan,tables\n")
    expect run_command(command) == CommandResult {
      exit_code: 2,
      stderr: "margins: unit/plan.csv:1: a plan needs at least one sweep\n",
    }

    write_plan(["h,h.csv,zero.csv"])
    write_file("unit/h.csv", "MHz,dBuV\n30,0\n")
    expect run_command(command).stdout.starts_with("unit/: PASS\n")
  })
}

test "--step is required once, as a frequency with its unit" with scenarios {
  with_zero_tables(() => {
    write_plan(["h,h.csv,zero.csv"])
    write_file("unit/h.csv", "MHz,dBuV\n30,0\n")
    expect run_command("{assess_unit} --step 1GHz").exit_code == 0
    for step in ["60", "0kHz"] {
      expect run_command("{assess_unit} --step {step}") == CommandResult {
        exit_code: 2,
        stderr: "margins: --step must be a frequency above zero with its unit, such as 120kHz\n",
      }
    }

    for words in ["", " --step 1GHz --step 2GHz", " --step 1GHz --peaks 0", " --step 1GHz unit"] {
      refused = run_command("{assess_unit}{words}")
      expect refused.exit_code == 2 and refused.stdout == ""
    }
  })
}

test "a table that's named twice has two notes, and a test with no margin has no peaks"
    with scenarios {
  with_zero_tables(() => {
    write_plan(["h,h.csv,zero.csv,zero.csv"])
    write_file("unit/h.csv", "MHz,dBuV\n2500,0\n")
    expect run_command("{assess_unit} --step 1GHz") == CommandResult {
      exit_code: 1,
      stdout: """
        unit: INCOMPLETE
          h.csv (h): INCOMPLETE
            1 reading from 2500 to 2500 MHz
            1 reading beyond the zero.csv table, which covers 1 to 2000 MHz
            1 reading beyond the zero.csv table, which covers 1 to 2000 MHz
            1 reading where no limit applies
          group h: 1 hole
            from 30 to 1000 MHz

        """,
    }
  })
}

test "a name in a plan can't add a line to the report" with scenarios {
  with_zero_tables(() => {
    write_plan(["g\u{1b}E,s\u{1b}E,t\u{1b}E"])
    write_file("unit/s\u{1b}E", "MHz,dBuV\n30,0\n900,0\n")
    write_file("unit/t\u{1b}E", "scale,log\nMHz,dB\n1,0\n100,0\n")
    report = run_command("{assess_unit} --step 1GHz").stdout
    expect not report.contains("\u{1b}") and report.count("\u{fffd}E") == 6
  })
}

// The antenna adds 10 dB, and the cable 2, so a cut that went by the bare readings would show.
fn write_12_db_corrections() {
  write_file("antenna.csv", "scale,log\nMHz,dB\n30,10\n1000,10\n")
  write_file("cable.csv", "scale,log\nMHz,dB\n30,2\n900,2\n")
}

test "--within leaves out the far peaks, and the columns fit the rest" with scenarios {
  with_zero_tables(() => {
    write_12_db_corrections()
    levels = [5, 24, 6, 22, 4, 3, 4, 19, 3, 2, 3, 4, 5, 12, 2]
    sweep = List.filled_by(levels.size, i => "{100 + i},{levels[i]}\n")
    write_file("sweep.csv", "MHz,dBuV\n{sweep.join("")}")
    expect run_command("check sweep.csv {tables} --spacing 5MHz --within 10dB") == CommandResult {
      stdout: """
        sweep.csv: PASS
          15 readings from 100 to 114 MHz
          peak MHz   level   limit  margin
               101  36.000  40.000  +4.000
               107  31.000  40.000  +9.000

        """,
    }
  })
}

test "--within cuts final measurements too, and a margin that equals it stays" with scenarios {
  with_zero_tables(() => {
    write_12_db_corrections()
    write_file("finals.csv", "MHz,dBuV\n50,25.5\n100,25.499\n230,27\n400,32.5\n800,10\n")
    expect run_command("check finals.csv {tables} --spacing 5MHz --within 2.5dB") == CommandResult {
      stdout: """
        finals.csv: PASS
          5 readings from 50 to 800 MHz
          peak MHz   level   limit  margin
               230  39.000  40.000  +1.000
                50  37.500  40.000  +2.500
               400  44.500  47.000  +2.500

        """,
    }
  })
}

test "--within 0dB keeps what's on or over the limit" with scenarios {
  with_zero_tables(() => {
    write_12_db_corrections()
    write_file("finals.csv", "MHz,dBuV\n50,28\n100,27.999\n230,31\n400,35.5\n800,10\n")
    expect run_command("check finals.csv {tables} --spacing 5MHz --within 0dB") == CommandResult {
      exit_code: 1,
      stdout: """
        finals.csv: FAIL
          5 readings from 50 to 800 MHz
          2 readings over the limit
          peak MHz   level   limit  margin
               230  43.000  40.000  -3.000
               400  47.500  47.000  -0.500
                50  40.000  40.000   0.000

        """,
    }
  })
}

test "--within still lists six peaks at most, and leaves each scan's notes alone" with scenarios {
  with_zero_tables(() => {
    write_12_db_corrections()
    write_file("a.csv", "MHz,dBuV\n40,20\n50,21\n60,22\n70,23\n80,24\n90,25\n100,26\n110,5\n")
    write_file("b.csv", "MHz,dBuV\n20,50\n60,23\n300,15\n950,30\n")
    expect run_command("check a.csv b.csv {tables} --spacing 5MHz --within 10dB") == CommandResult {
      exit_code: 1,
      stdout: """
        a.csv: PASS
          8 readings from 40 to 110 MHz
          peak MHz   level   limit  margin
               100  38.000  40.000  +2.000
                90  37.000  40.000  +3.000
                80  36.000  40.000  +4.000
                70  35.000  40.000  +5.000
                60  34.000  40.000  +6.000
                50  33.000  40.000  +7.000

        b.csv: INCOMPLETE
          4 readings from 20 to 950 MHz
          1 reading beyond the antenna table, which covers 30 to 1000 MHz
          2 readings beyond the cable table, which covers 30 to 900 MHz
          1 reading where no limit applies
          peak MHz   level   limit  margin
                60  35.000  40.000  +5.000

        """,
    }
  })
}

test "the worst point is listed even if it's beyond --within, but not a peak that ties with it"
    with scenarios {
  with_zero_tables(() => {
    write_12_db_corrections()
    write_file("finals.csv", "MHz,dBuV\n50,10\n100,13\n400,20\n")
    expect run_command("check finals.csv {tables} --spacing 5MHz --within 10dB") == CommandResult {
      stdout: """
        finals.csv: PASS
          3 readings from 50 to 400 MHz
          peak MHz   level   limit   margin
               100  25.000  40.000  +15.000

        """,
    }
  })
}

const within_refused = CommandResult {
  exit_code: 2,
  stderr: "margins: --within must be a number from 0 to 1000 followed by dB, such as 10dB\n",
}

test "a bad --within gives no verdict, and compare doesn't take a good one" with scenarios {
  with_zero_tables(() => {
    write_12_db_corrections()
    write_file("finals.csv", "MHz,dBuV\n50,31\n100,29\n")
    expect run_command("check finals.csv {tables} --spacing 5MHz --within=-2dB") == within_refused
    write_file("finals.csv", "MHz,dBuV\n50,25\n100,20\n")
    for option in ["--within 10", "--within -2dB", "--within 1000.001dB", "--within="] {
      expect run_command("check finals.csv {tables} --spacing 5MHz {option}") == within_refused
    }

    for command in [
      "check finals.csv {tables} --spacing 5MHz --within",
      "check finals.csv {tables} --spacing 5MHz --within 6dB --within 10dB",
      "compare finals.csv {tables} --within 6dB",
    ] {
      refused = run_command(command)
      expect refused.exit_code == 2 and refused.stdout == "" and refused.stderr.contains("--within")
    }
  })
}

test "--within cuts a test's peaks, and a name that's cut doesn't widen a column" with scenarios {
  with_zero_tables(() => {
    write_plan(["horizontal,horizontal.csv,antenna.csv", "vertical,v.csv,antenna.csv"])
    write_file("unit/horizontal.csv", "MHz,dBuV\n30,10\n232,32\n500,20\n750,21\n1000,22\n")
    write_file("unit/v.csv", "MHz,dBuV\n30,24\n230,28\n500,33\n750,15\n1000,12\n")
    write_file("unit/antenna.csv", "scale,log\nMHz,dB\n30,10\n1000,10\n")
    expect run_command("{assess_unit} --step 300MHz --peaks 100 --within 6dB") == CommandResult {
      stdout: """
        unit: PASS
          horizontal.csv (horizontal): PASS
            5 readings from 30 to 1000 MHz
          v.csv (vertical): PASS
            5 readings from 30 to 1000 MHz
          group horizontal: covered
          group vertical: covered
          peak MHz   level   limit  margin     group   scan
               230  38.000  40.000  +2.000  vertical  v.csv
               500  43.000  47.000  +4.000  vertical  v.csv
                30  34.000  40.000  +6.000  vertical  v.csv

        """,
    }
  })
}

test "--within leaves a test's notes and holes alone" with scenarios {
  with_zero_tables(() => {
    write_plan(["h,h.csv,antenna.csv", "v,v.csv,antenna.csv,pad.csv,pad.csv"])
    write_file("unit/h.csv", "MHz,dBuV\n30,21\n330,20\n630,34\n930,20\n")
    write_file("unit/v.csv", "MHz,dBuV\n30,10\n300,26\n600,20\n")
    write_file("unit/antenna.csv", "scale,log\nMHz,dB\n30,10\n1000,10\n")
    write_file("unit/pad.csv", "scale,log\nMHz,dB\n30,3\n500,3\n")
    expect run_command("{assess_unit} --step 300MHz --within 10dB") == CommandResult {
      exit_code: 1,
      stdout: """
        unit: INCOMPLETE
          h.csv (h): PASS
            4 readings from 30 to 930 MHz
          v.csv (v): INCOMPLETE
            3 readings from 30 to 600 MHz
            1 reading beyond the pad.csv table, which covers 30 to 500 MHz
            1 reading beyond the pad.csv table, which covers 30 to 500 MHz
          group h: covered
          group v: 1 hole
            from 300 to 1000 MHz
          peak MHz   level   limit  margin  group   scan
               630  44.000  47.000  +3.000      h  h.csv
               300  42.000  47.000  +5.000      v  v.csv
                30  31.000  40.000  +9.000      h  h.csv

        """,
    }
  })
}

test "a test's worst point is listed even if it's beyond --within" with scenarios {
  with_zero_tables(() => {
    write_plan(["h,h.csv,zero.csv", "v,v.csv,zero.csv"])
    write_file("unit/h.csv", "MHz,dBuV\n30,20\n")
    write_file("unit/v.csv", "MHz,dBuV\n100,25\n400,30\n")
    expect run_command("{assess_unit} --step 1GHz --within 10dB") == CommandResult {
      stdout: """
        unit: PASS
          h.csv (h): PASS
            1 reading from 30 to 30 MHz
          v.csv (v): PASS
            2 readings from 100 to 400 MHz
          group h: covered
          group v: covered
          peak MHz   level   limit   margin  group   scan
               100  25.000  40.000  +15.000      v  v.csv

        """,
    }
  })
}

test "a bad --within gives no verdict on a test" with scenarios {
  with_zero_tables(() => {
    write_plan(["h,h.csv,zero.csv"])
    write_file("unit/h.csv", "MHz,dBuV\n30,0\n")
    for value in ["10", "-2dB"] {
      expect run_command("{assess_unit} --step 1GHz --within {value}") == within_refused
    }
  })
}

test "the help describes --within, for the commands that take it" with scenarios {
  with_zero_tables(() => {
    for command in ["check", "assess"] {
      expect run_command("{command} --help").stdout.contains("--within MARGIN")
    }

    expect not run_command("compare --help").stdout.contains("--within")
  })
}

const hash_refused = "a row can't start with #. For a comment, put a space after the #"

test "a row that starts with # refuses a scan, a limit or a table" with scenarios {
  (name, text, line) = each(
    ("scan.csv", "MHz,dBuV\n30,1\n#NV,\"90\"\n", 3),
    ("limit.csv", "{limit_heading}30,230,30,30\n#REF !,1000,37,37\n", 4),
    ("antenna.csv", "scale,log\nMHz,dB\n30,0\n# Checked in May.\n#40,9\n1000,0\n", 5),
  )

  with_zero_tables(() => {
    write_file("scan.csv", "MHz,dBuV\n30,1\n500,90\n")
    write_file(name, text)
    expect run_command("check scan.csv {tables} --spacing 5MHz")
      == CommandResult { exit_code: 2, stderr: "margins: {name}:{line}: {hash_refused}\n" }
  })
}

test "a group that starts with # refuses its plan, until it's in quotes" with scenarios {
  with_zero_tables(() => {
    write_file("unit/h.csv", "MHz,dBuV\n30,1\n500,1\n1000,1\n")
    write_file("unit/v.csv", "MHz,dBuV\n30,1\n500,90\n1000,1\n")
    write_plan(["h,h.csv,zero.csv", "#2,v.csv,zero.csv"])
    expect run_command("{assess_unit} --step 500MHz") == CommandResult {
      exit_code: 2,
      stderr: "margins: unit/plan.csv:3: {hash_refused}. For a group, put its name in quotes, as in \"#2\"\n",
    }

    write_plan(["h,h.csv,zero.csv", "\"#2\",v.csv,zero.csv"])
    quoted = run_command("{assess_unit} --step 500MHz")
    expect quoted.exit_code == 1 and quoted.stdout.contains("  v.csv (#2): FAIL\n")
  })
}

const windows_degree: [u8] = [0xb0]
const windows_micro: [u8] = [0xb5]

test "an export with a degree sign in a comment, or a micro sign in its header, is read"
    with scenarios {
  degree = each(copy "°".bytes, copy windows_degree)
  micro = each("u", "\u{b5}", "\u{3bc}")
  with_zero_tables(() => {
    write_limit(["30,230,30,30", "230,1000,37,37"])
    rows = "100,20\n# 500,90\n#\n#,,\n#\tambient\n600,30\n"
    write_file("scan.csv", concat(["#Exported at 23 ", degree, "C\nMHz,dB{micro}V\n{rows}"]))
    expect run_command("check scan.csv {tables} --spacing 5MHz") == CommandResult {
      stdout: """
        scan.csv: PASS
          2 readings from 100 to 600 MHz
          peak MHz   level   limit   margin
               600  30.000  37.000   +7.000
               100  20.000  30.000  +10.000

        """,
    }
  })
}

test "a header that isn't UTF-8 is refused with its line" with scenarios {
  with_zero_tables(() => {
    write_file("scan.csv", concat([
      "# 23 ",
      windows_degree,
      "C\nMHz,dB",
      windows_micro,
      "V\n100,20\n",
    ]))
    expect run_command("check scan.csv {tables} --spacing 5MHz")
      == CommandResult { exit_code: 2, stderr: "margins: scan.csv:2: the data isn't valid UTF-8\n" }
  })
}

// A good test's files.
table TestFile | path: Str       | text: Str {
  plan         | "unit/plan.csv" | "group,scan,tables\nh,h.csv,t.csv\n"
  scan         | "unit/h.csv"    | "MHz,dBuV\n30,1\n1000,1\n"
  correction   | "unit/t.csv"    | "scale,log\nMHz,dB\n30,0\n1000,0\n"
  limit        | "limit.csv"     | "scale,log\nfrom_MHz,to_MHz,from_dB,to_dB\n30,1000,40,40\n"
}

type HighByte = u8 where it >= 0x80

test "any bytes may be in a comment, and any other line that isn't UTF-8 is named" (
  drawn: List<u8>,
  stray: HighByte,
  position: u8,
) with scenarios {
  // One such byte is never UTF-8 if a letter follows it and a space comes before.
  junk = concat([drawn.filter(byte => byte is not '\n' | '\r'), " ", [u8(stray)], "C"])
  with_zero_tables(() => {
    for file in TestFile.all { write_file(file.path, file.text) }
    good = run_command("{assess_unit} --step 1GHz")
    expect good.exit_code == 0

    for file in TestFile.all {
      lines = file.text.lines().map(line => "{line}\n")
      at = Int(position) % (lines.size + 1)
      (above, below) = (lines[..at].join(""), lines[at..].join(""))
      write_file(file.path, concat([above, "# ", junk, "\n", below]))
      expect run_command("{assess_unit} --step 1GHz") == good

      write_file(file.path, concat([above, "1", junk, "\n", below]))
      refused = run_command("{assess_unit} --step 1GHz")
      expect refused.exit_code == 2 and refused.stdout == ""
      expect refused.stderr.starts_with("margins: {file.path}:{at + 1}: ")
      write_file(file.path, file.text)
    }
  })
}
