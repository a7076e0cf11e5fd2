// Runs the commands on files with gaps, # lines or other oddities, on the setups in main.tests.
import server/scenarios { CommandResult, run_command, write_file }
import ./main {
  assess_unit, limit_heading, tables, with_sloped_tables, with_zero_tables, write_limit, write_plan,
}

test "half of a declared gap gives no verdict" with scenarios {
  with_zero_tables(() => {
    write_limit(["30,230,40,40", "230,231,none,47", "231,1000,47,47"])
    write_file("scan", "MHz,dBuV\n100,30\n")
    expect run_command("check scan {tables} --spacing 5MHz") == CommandResult {
      exit_code: 2,
      stderr: "margins: limit.csv:4: a gap needs none for both of its levels\n",
    }
  })
}

test "a mistyped end of a limit segment gives no verdict, from either command" with scenarios {
  with_zero_tables(() => {
    write_limit(["30,230,40,40", "231,1000,47,47"])
    write_file("scan", "MHz,dBuV\n100,30\n230.5,90\n400,35\n")
    for command in ["check scan --spacing 5MHz", "compare scan", "compare scan --summary"] {
      expect run_command("{command} {tables}") == CommandResult {
        exit_code: 2,
        stderr: "margins: limit.csv:4: no row covers the gap from 230 to 231 MHz. If it's meant, declare it with the row 230,231,none,none\n",
      }
    }
  })
}

test "a gap with no reading in it is refused too, and the row to add is in the file's unit"
    with scenarios {
  with_zero_tables(() => {
    rows = "500000,1000000,47,47\n30000,300500,40,40\n100000,200000,38,38\n"
    write_file("limit.csv", "scale,log\nfrom_kHz,to_kHz,from_dB,to_dB\n{rows}")
    write_file("scan", "MHz,dBuV\n100,30\n600,35\n")
    expect run_command("compare scan {tables}") == CommandResult {
      exit_code: 2,
      stderr: "margins: limit.csv:5: no row covers the gap from 300.5 to 500 MHz. If it's meant, declare it with the row 300500,500000,none,none\n",
    }
  })
}

test "files in mixed units, with a spreadsheet's habits, are read" with scenarios {
  with_zero_tables(() => {
    write_file(
      "scan.csv",
      "\u{feff}#RBW,9000\r\nkHz,dB\u{3bc}V,,\r\n5000,45\r\n\"300\", 49.3456 ,,\r\n,,,\r\n\r\n1.5e2,50\r\n#,,\r\n30000,40\r\n200,48",
    )
    write_limit(["5,30,60,60", "0.15,0.5,66,56", "0.5,5,56,56"])
    write_file(
      "antenna.csv",
      "#Serial,7\nscale,log\n#Height,3\nHz,dB\n100000,10.5\n1000000,10\n100000000,11\n",
    )
    write_file("cable.csv", "scale,linear\nGHz,dB\n0.0001,0\n0.0301,0.6\n")
    expect run_command("check scan.csv {tables} --spacing 9kHz") == CommandResult {
      stdout: """
        scan.csv: PASS
          5 readings from 0.15 to 30 MHz
          peak MHz   level   limit  margin
                 5  55.447  56.000  +0.553
               0.3  59.611  60.243  +0.632
               0.2  58.351  63.611  +5.260
              0.15  60.413  66.000  +5.587
                30  51.337  60.000  +8.663

        """,
    }
  })
}

const hash_refused = "a row can't start with #. For a comment, put a space after the #"

test "a row that starts with # refuses a scan, a limit or a table" with scenarios {
  (name, text, line) = each(
    ("scan.csv", "MHz,dBuV\n30,1\n#NV,\"90\"\n", 3),
    ("limit.csv", "{limit_heading}30,230,30,30\n#REF !,1000,37,37\n", 4),
    ("antenna.csv", "scale,log\nMHz,dB\n30,0\n# Checked in May.\n#40,9\n1000,0\n", 5),
  )

  with_zero_tables(() => {
    write_file("scan.csv", "MHz,dBuV\n30,1\n500,90\n")
    write_file(name, text)
    expect run_command("check scan.csv {tables} --spacing 5MHz")
      == CommandResult { exit_code: 2, stderr: "margins: {name}:{line}: {hash_refused}\n" }
  })
}

test "a loud reading whose row starts with # doesn't leave a pass" with scenarios {
  with_sloped_tables(() => {
    for cell in ["#SPILL!", "#ERROR!", "#NV", "###", "#N/A "] {
      write_file("export", "MHz,dBuV\n10,9\n{cell},90\n")
      refused = run_command("check export {tables} --spacing 1MHz")
      expect refused.exit_code == 2 and refused.stdout == ""
      expect refused.stderr.starts_with("margins: export:3: ")
    }
  })
}

test "a group that starts with # refuses its plan, until it's in quotes" with scenarios {
  with_zero_tables(() => {
    write_file("unit/h.csv", "MHz,dBuV\n30,1\n500,1\n1000,1\n")
    write_file("unit/v.csv", "MHz,dBuV\n30,1\n500,90\n1000,1\n")
    write_plan(["h,h.csv,zero.csv", "#2,v.csv,zero.csv"])
    expect run_command("{assess_unit} --step 500MHz") == CommandResult {
      exit_code: 2,
      stderr: "margins: unit/plan.csv:3: {hash_refused}. For a group, put its name in quotes, as in \"#2\"\n",
    }

    write_plan(["h,h.csv,zero.csv", "\"#2\",v.csv,zero.csv"])
    quoted = run_command("{assess_unit} --step 500MHz")
    expect quoted.exit_code == 1 and quoted.stdout.contains("  v.csv (#2): FAIL\n")
  })
}

test "a line with a space before its # isn't a comment" with scenarios {
  with_zero_tables(() => {
    write_file("zero.csv", "scale,log\nMHz,dB\n30,0\n1000,0\n")
    write_file("good.csv", "MHz,dBuV\n100,20\n")
    write_file("bad.csv", "MHz,dBuV\n100,20\n # 500,90\n600,20\n")
    one_table = "--limit limit.csv --antenna zero.csv --cable zero.csv"
    expect run_command("check good.csv bad.csv {one_table} --spacing 5MHz") == CommandResult {
      exit_code: 2,
      stderr: "margins: bad.csv:3: \"# 500\" isn't a frequency from 0.001 Hz to 3000 GHz\n",
    }
  })
}

test "a scale after a # is a comment, so its table is refused" with scenarios {
  with_zero_tables(() => {
    write_file("antenna.csv", "#scale,log\nMHz,dB\n30,10\n1000,20\n")
    write_file("cable.csv", "scale,log\nMHz,dB\n30,0\n1000,0\n")
    write_file("scan.csv", "MHz,dBuV\n100,20\n")
    expect run_command("compare scan.csv {tables}") == CommandResult {
      exit_code: 2,
      stderr: "margins: antenna.csv:2: expected scale,log or scale,linear\n",
    }
  })
}

const windows_degree: [u8] = [0xb0]
const windows_micro: [u8] = [0xb5]

test "an export with a degree sign in a comment, or a micro sign in its header, is read"
    with scenarios {
  degree = each(copy "°".bytes, copy windows_degree)
  micro = each("u", "\u{b5}", "\u{3bc}")
  with_zero_tables(() => {
    write_limit(["30,230,30,30", "230,1000,37,37"])
    rows = "100,20\n# 500,90\n#\n#,,\n#\tambient\n600,30\n"
    write_file("scan.csv", concat(["#Exported at 23 ", degree, "C\nMHz,dB{micro}V\n{rows}"]))
    expect run_command("check scan.csv {tables} --spacing 5MHz") == CommandResult {
      stdout: """
        scan.csv: PASS
          2 readings from 100 to 600 MHz
          peak MHz   level   limit   margin
               600  30.000  37.000   +7.000
               100  20.000  30.000  +10.000

        """,
    }
  })
}

test "a header that isn't UTF-8 is refused with its line" with scenarios {
  with_zero_tables(() => {
    write_file("scan.csv", concat([
      "# 23 ",
      windows_degree,
      "C\nMHz,dB",
      windows_micro,
      "V\n100,20\n",
    ]))
    expect run_command("check scan.csv {tables} --spacing 5MHz")
      == CommandResult { exit_code: 2, stderr: "margins: scan.csv:2: the data isn't valid UTF-8\n" }
  })
}

// A good test's files.
table TestFile | path: Str       | text: Str {
  plan         | "unit/plan.csv" | "group,scan,tables\nh,h.csv,t.csv\n"
  scan         | "unit/h.csv"    | "MHz,dBuV\n30,1\n1000,1\n"
  correction   | "unit/t.csv"    | "scale,log\nMHz,dB\n30,0\n1000,0\n"
  limit        | "limit.csv"     | "scale,log\nfrom_MHz,to_MHz,from_dB,to_dB\n30,1000,40,40\n"
}

type HighByte = u8 where it >= 0x80

test "any bytes may be in a comment, and any other line that isn't UTF-8 is named" (
  drawn: List<u8>,
  stray: HighByte,
  position: u8,
) with scenarios {
  // One such byte is never UTF-8 if a letter follows it and a space comes before.
  junk = concat([drawn.filter(byte => byte is not '\n' | '\r'), " ", [u8(stray)], "C"])
  with_zero_tables(() => {
    for file in TestFile.all { write_file(file.path, file.text) }
    good = run_command("{assess_unit} --step 1GHz")
    expect good.exit_code == 0

    for file in TestFile.all {
      lines = file.text.lines().map(line => "{line}\n")
      at = Int(position) % (lines.size + 1)
      (above, below) = (lines[..at].join(""), lines[at..].join(""))
      write_file(file.path, concat([above, "# ", junk, "\n", below]))
      expect run_command("{assess_unit} --step 1GHz") == good

      write_file(file.path, concat([above, "1", junk, "\n", below]))
      refused = run_command("{assess_unit} --step 1GHz")
      expect refused.exit_code == 2 and refused.stdout == ""
      expect refused.stderr.starts_with("margins: {file.path}:{at + 1}: ")
      write_file(file.path, file.text)
    }
  })
}
