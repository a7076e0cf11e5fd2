// Sets up a simulated machine that runs the real main, and tests what all the commands share. Each
// other subject has its own file, such as main_compare.tests.
import server/scenarios { CommandResult, run_command, start_command, write_file }

pub const tables = "--limit limit.csv --antenna antenna.csv --cable cable.csv"
pub const assess_unit = "assess unit --limit limit.csv --spacing 5MHz"
pub const limit_heading = "scale,log\nfrom_MHz,to_MHz,from_dB,to_dB\n"
pub const zero_table = "scale,log\nMHz,dB\n1,0\n2000,0\n"

// Every table adds 0 dB, so a level is just its reading. The limit steps from 40 to 47 at 230 MHz.
pub fn with_zero_tables(scene: fn()) {
  scenarios.run(
    main,
    autostart: false,
    files: [
      ("antenna.csv", zero_table),
      ("cable.csv", zero_table),
      ("unit/zero.csv", zero_table),
      ("limit.csv", "{limit_heading}30,230,40,40\n230,1000,47,47\n"),
    ],
    scene,
  )
}

// The antenna's table and the limit are sloped, so today's margins differ from the older module's.
// At 100 MHz the antenna adds 20 dB, the cable 1 dB, and the limit steps from 40 to 47. The scan
// `quiet` passes, `step` fails on that step, and `wide` goes beyond both tables.
pub fn with_sloped_tables(scene: fn()) {
  scenarios.run(
    main,
    autostart: false,
    files: [
      ("antenna.csv", "scale,log\nMHz,dB\n10,10\n1000,30\n"),
      ("cable.csv", "scale,linear\nMHz,dB\n1,1\n900,1\n"),
      ("limit.csv", "{limit_heading}10,100,60,40\n100,1000,47,47\n"),
      ("quiet", "MHz,dBuV\n10,9\n20,-10\n100,15\n"),
      ("step", "MHz,dBuV\n10,9\n100,20\n"),
      ("wide", "MHz,dBuV\n5,0\n10,9\n950,0\n"),
    ],
    scene,
  )
}

pub fn write_limit(rows: [Str]) {
  write_file("limit.csv", "{limit_heading}{rows.join("\n")}\n")
}

// Gives the antenna's and the cable's tables another range, in MHz.
pub fn write_zero_tables(from: Int, to: Int) {
  for name in ["antenna.csv", "cable.csv"] {
    write_file(name, "scale,log\nMHz,dB\n{from},0\n{to},0\n")
  }
}

pub fn write_plan(rows: [Str]) {
  write_file("unit/plan.csv", "group,scan,tables\n{rows.join("\n")}\n")
}

test "a file's name can't add a line to a report" with scenarios {
  with_sloped_tables(() => {
    write_file("a\u{1b}Eb", "MHz,dBuV\n10,90\n")  // To a terminal, ESC E starts a new line.
    report = run_command("check a\u{1b}Eb {tables} --spacing 1MHz").stdout
    expect report.starts_with("a\u{fffd}Eb: FAIL\n")
  })
}

test "bad input gives no verdict at all" with scenarios {
  with_sloped_tables(() => {
    write_file("bad", "MHz,dBuV\n10,9\n20,high\n")
    expect run_command("check quiet bad {tables} --spacing 1MHz") == CommandResult {
      exit_code: 2,
      stderr: "margins: bad:3: \"high\" isn't a level from -1000 to 1000 dB\n",
    }

    expect run_command("compare step bad {tables}") == CommandResult {
      exit_code: 2,
      stderr: "margins: bad:3: \"high\" isn't a level from -1000 to 1000 dB\n",
    }

    expect run_command("check gone {tables} --spacing 1MHz")
      == CommandResult { exit_code: 2, stderr: "margins: gone: no such file or folder\n" }

    for words in [
      "quiet",
      "--spacing 1MHz",
      "quiet --spacing 5",
      "quiet --spacing 1MHz --peaks 0",
    ] {
      refused = run_command("check {tables} {words}")
      expect refused.exit_code == 2 and refused.stdout == ""
    }
  })
}

test "a second table is refused, since dropping a loss could pass a scan" with scenarios {
  with_sloped_tables(() => {
    for command in ["check quiet --spacing 1MHz", "compare quiet"] {
      refused = run_command("{command} {tables} --cable cable.csv")
      expect refused.exit_code == 2 and refused.stdout == ""
    }
  })
}

test "a report that's lost isn't a pass" with scenarios {
  with_sloped_tables(() => {
    process = start_command("check quiet {tables} --spacing 1MHz")
    process.close_output()
    expect process.wait_for_exit(1m) == 3
  })
}
