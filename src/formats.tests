import ./helpers { band, flat, point }
import ./spectrum { Decibels, Megahertz }

const limit_heading = "scale,log\nfrom_MHz,to_MHz,from_dB,to_dB\n"

test "a scan is sorted, and keeps both readings at a repeated frequency" {
  expect read_scan("kHz,dBuV\n500,3\n150,1.5\n500,-2\n")
    == [point(0.15, 1.5), point(0.5, 3), point(0.5, -2)]
}

test "tables keep their declared scale" {
  scale = each(Scale.all)
  expect read_correction("scale,{scale.name}\nGHz,dB\n1,24\n2,27.5\n")
    == Correction { scale, rows: [point(1000, 24), point(2000, 27.5)] }
  expect read_limit(
    "scale,{scale.name}\nfrom_MHz,to_MHz,from_dB,to_dB\n0.15,0.5,66,56\n0.5,5,56,56"
  ) == LimitLine(scale, [Segment { from: point(0.15, 66), to: point(0.5, 56) }, flat(0.5, 5, 56)])
}

test "comments and a spreadsheet's habits are accepted" {
  text = "\u{feff}# A 3\" loop\r\nscale,log,,\r\n,,,\r\n\r\nfrom_MHz,to_MHz,from_dB,to_dB\r\n\"1\", 2 ,3,3\r\n"
  expect read_limit(text) == LimitLine(:log, [flat(1, 2, 3)])
}

test "a byte order mark is skipped, even if a second export has doubled it" {
  marks = "\u{feff}".repeat(each(1, 2))
  expect read_scan("{marks}{each("", "#Note\n")}MHz,dBuV\n30,1") == [point(30, 1)]
}

test "any other byte order mark is part of its line" {
  expect read_scan("\u{feff}\u{feff}\u{feff}MHz,dBuV\n30,1") fails BadInput { line: 1, .. }
  expect read_scan("#Note\n\u{feff}MHz,dBuV\n30,1") fails BadInput { line: 2, .. }
}

test "a table has to declare its scale" {
  expect read_correction(
    each("", "MHz,dB\n1,0\n2,0", "scale,cubic\nMHz,dB\n1,0\n2,0")
  ) fails BadInput { line: 1, problem: "expected scale,log or scale,linear" }
}

test "a scan in another unit, or with no header, is refused" {
  expect read_scan(each("MHz,dBm\n30,-60", "mHz,dBuV\n30,1", "30,1\n40,1")) fails BadInput {
    line: 1,
    ..,
  }
}

test "a bad reading is refused with its line, and never skipped" {
  row = each("40", "40,", ",1", "40,1,5", "40,nan", "0,1", "x,1", "40,\"1", "40,1\"", "40,1\r50,1")
  expect read_scan("# note\nMHz,dBuV\n30,1\n{row}\n50,1") fails BadInput { line: 4, .. }
}

// A good file of each kind, with two rows, and what follows the first cell of another row.
table Kind   | text: Str                              | rest_of_row: Str {
  scan       | "MHz,dBuV\n1,0\n2,0\n"                 | ",90"
  correction | "scale,log\nMHz,dB\n1,0\n2,0\n"        | ",9"
  limit      | "{limit_heading}1,2,0,0\n2,1000,0,0\n" | ",1000,37,37"
  plan       | "group,scan,tables\nh,a,t\nh,b,t\n"    | ",v.csv,t.csv"
}

fn Kind.count_rows(self, text: Str) -> Int {
  match self {
    :scan => read_scan(text).size
    :correction => read_correction(text).rows.size
    :limit => read_limit(text).segments.size
    :plan => read_plan(text).size
  }
}

test "an instrument's settings above the header are comments" {
  expect read_scan("#RBW,120000\n#Points,1\nMHz,dBuV\n30,1") == [point(30, 1)]
  expect read_correction("#Serial,7\nscale,log\n#Height,3\nMHz,dB\n30,1\n50,1").rows.size == 2
}

test "comments among the rows are skipped" {
  comment = each("#", "#,,", "# ", "# RBW,120", "# 40,90", "#\tNote", "# A 3\" loop")
  expect read_scan("MHz,dBuV\n30,1\n{comment}\n50,1") == [point(30, 1), point(50, 1)]
}

test "a comment can't hide a row behind a CR" {
  expect read_scan("#Note\r40,90\nMHz,dBuV\n30,1") fails BadInput {
    line: 1,
    problem: "a CR isn't followed by an LF",
  }

  expect read_scan("MHz,dBuV\n30,1\n# Note\r40,90\n") fails BadInput {
    line: 3,
    problem: "a CR isn't followed by an LF",
  }
}

// Tries `line` in a good file of each kind, at each place below the header.
fn expect_refused_for_its_hash(line: Str) {
  for kind in Kind.all {
    lines = kind.text.lines()
    for at in lines.size - 2..=lines.size {
      text = "{lines[..at].join("\n")}\n{line}\n{lines[at..].join("\n")}"
      _ = kind.count_rows(text) catch e {
        expect e.line == at + 1 and e.problem.starts_with("a row can't start with #.")
        continue
      }

      panic("{line} was accepted in a {kind.name}")
    }
  }
}

test "any other line that starts with # is refused below a header, and skipped above it" {
  start = each(
    "#N/A",
    "#REF!",
    "#VALUE!",
    "#DIV/0!",
    "#NUM!",
    "#NAME?",
    "#NULL!",
    "#SPILL!",
    "#¿NOMBRE?",
    "#Note",
    "#Note, see above",
    "#Why not?",
    "#40",
    "#4e1",
    "####",
    "#, ",
  )

  for rest in ["", ",", ",,,", ",90", ",9", ",4,0,0", ",a,t"] {
    expect_refused_for_its_hash(start + rest)
  }

  comment = "# {start},90\n"
  expect read_scan("{comment}{start}\nMHz,dBuV\n30,1\n{comment}") == [point(30, 1)]
}

const letters: List<Text> = [
  "N", "n", "Ü", "Д", "¡", "#", "A", "e", "Ó", "/", "_", "0", ".", "!", "?",
]

test "below a header, a # that's joined to any word is refused" (
  first: u8,
  later: List<u8>,
  is_padded: Bool,
  level: Level?,
) {
  cell = "#" + ([first] + later).map(n => letters[Int(n) % letters.size]).join("")
  line = "{cell}{if is_padded { " , " } else { "," }}{level.map(n => "{n}") else cell}"
  for rest in ["", ",0,0"] { expect_refused_for_its_hash(line + rest) }
}

table Piece      | text: Str {
  nothing        | ""
  hash           | "#"
  space          | " "
  tab            | "\t"
  comma          | ","
  quote          | "\""
  number         | "40"
  word           | "REF"
  mark           | "!"
  no_break_space | "\u{a0}"
}

// Adds `line` to the end of a good file. Only a comment or a line of empty cells may be skipped.
fn expect_accounted_for(kind: Kind, line: Str) {
  is_comment = line.starts_with("# ") or line.starts_with("#\t") or line.trim_end_chars(",") == "#"
  is_blank = line.chars.all(c => c is ' ' | '\t' | ',' | '"')
  rows = kind.count_rows("{kind.text}{line}\n") catch e {
    expect not is_comment and e.line == kind.text.count("\n") + 1
    return
  }

  expect rows == if is_comment or is_blank { 2 } else { 3 }
}

test "below a header, any line is read or refuses its file, unless it's blank or a comment" (
  pieces: List<Piece>,
  kind: Kind,
) {
  start = pieces.map(piece => piece.text).join("")
  for line in [start, "#{start}", start + kind.rest_of_row, "#{start}{kind.rest_of_row}"] {
    expect_accounted_for(kind, line)
  }
}

test "no line that starts with any three pieces vanishes" {
  (kind, first, second) = (each(Kind.all), each(Piece.all), each(Piece.all))
  for third in Piece.all {
    start = "{first.text}{second.text}{third.text}"
    expect_accounted_for(kind, start)
    expect_accounted_for(kind, start + kind.rest_of_row)
  }
}

test "a table's frequencies have to rise" {
  end = each("30", "29")
  expect read_correction("scale,log\nMHz,dB\n30,1\n{end},2") fails BadInput { line: 4, .. }
  expect read_limit("{limit_heading}30,{end},1,1") fails BadInput { line: 3, .. }
}

test "none for both levels declares a gap" {
  limit = read_limit("{limit_heading}30,230,40,40\n230,231, none ,\"none\",,\n")
  expect limit.segments == [flat(30, 230, 40)] and limit.declared_gaps == [band(230, 231)]
}

test "a row with only one none is refused" {
  expect read_limit(
    "{limit_heading}30,230,40,40\n230,231,{each("none,47", "40,none")}"
  ) fails BadInput { line: 4, problem: "a gap needs none for both of its levels" }
}

test "a gap follows the rules for any row" {
  frequencies = each("230,230", "231,230", "0,30", "230,3000001", "230,none", "230", "230,231,232")
  expect read_limit("{limit_heading}30,230,40,40\n{frequencies},none,none") fails BadInput {
    line: 4,
    ..,
  }
}

test "a limit line that's all gaps is refused" {
  expect read_limit("{limit_heading}30,230,none,none\n230,1000,none,none") fails BadInput {
    line: 4,
    problem: "a limit line needs at least one segment",
  }
}

test "a file with too few rows is refused" {
  expect read_scan("MHz,dBuV\n") fails BadInput { line: 1, .. }
  expect read_correction("scale,log\nMHz,dB\n30,1\n") fails BadInput { line: 3, .. }
  expect read_limit(limit_heading) fails BadInput { line: 2, .. }
}

fn damaged(text: Str, position: u16, replacement: Str) -> Text {
  at = Int(position) % text.size
  "{text[..at]}{replacement}{text[at + 1..]}"
}

test "damaged files are read or refused, with no panic" (position: u16, replacement: Text) {
  scan = damaged("Hz,dBuV\n3e7,1.5\n4e7,-2\n", position, replacement)
  _ = read_scan(scan) catch e { expect e.line >= 1 }
  correction = damaged("scale,log\nMHz,dB\n30,1\n40,2\n", position, replacement)
  _ = read_correction(correction) catch e { expect e.line >= 1 }
  limit = damaged("{limit_heading}1,2,3,4\n", position, replacement)
  _ = read_limit(limit) catch e { expect e.line >= 1 }
  plan = damaged("group,scan,tables\nh,a,cal/t,u\nv,b,t\n", position, replacement)
  _ = read_plan(plan) catch e { expect e.line >= 1 }
}

// There are few frequencies, so that readings often repeat and segments often overlap.
type Step = Int where 1 <= it <= 9
type FewLevels = Int where -1 <= it <= 1

// What a person or a spreadsheet may leave between two rows.
table Filler | text: Str {
  nothing    | "\n"
  windows    | "\r\n"
  blank      | "\n\n"
  padding    | ",,\n,,,\n"
  comment    | "\n# 1,2\n"
}

fn in_unit(step: Int, unit: Unit) -> Frequency {
  hertz = match unit {
    :hertz => 1
    :kilohertz => 1000
    :megahertz => 1_000_000
    :gigahertz => 1_000_000_000
  }

  Megahertz.units(step * hertz * 1000)
}

test "a scan keeps every reading, even an exact repeat" (
  rows: List<(Step, FewLevels, Filler)>,
  unit: Unit,
) {
  var text = "{unit.symbol},dBuV\n5,0\n", written: List<Point> = [point(in_unit(5, unit), 0)]
  for (step, level, filler) in rows {
    text.add("{step},{level}{filler.text}")
    written.push(point(in_unit(step, unit), Decibels(level)))
  }

  expect read_scan(text) == written.sorted_by(reading => reading.frequency)
}

test "a correction table keeps every row" (
  rows: List<(Step, Level, Filler)>,
  unit: Unit,
  scale: Scale,
) {
  var text = "scale,{scale.name}\n{unit.symbol},dB\n1,0\n2,0\n", at = 2
  var written: List<Point> = [point(in_unit(1, unit), 0), point(in_unit(2, unit), 0)]

  // More rows could pass 3000 GHz, which is refused.
  for (step, level, filler) in rows.first_items(300) {
    at += step
    text.add("{at},{level}{filler.text}")
    written.push(point(in_unit(at, unit), level))
  }

  expect read_correction(text) == Correction { scale, rows: written }
}

test "a limit line keeps every segment, in any order and however they overlap" (
  rows: List<(Step, Step, Level, Level, Filler)>,
  unit: Unit,
  scale: Scale,
) {
  var text = "scale,{scale.name}\nfrom_{unit.symbol},to_{unit.symbol},from_dB,to_dB\n4,6,0,0\n"
  var written: List<Segment> = [flat(in_unit(4, unit), in_unit(6, unit), 0)]
  for (start, width, first, last, filler) in rows {
    text.add("{start},{start + width},{first},{last}{filler.text}")
    to = point(in_unit(start + width, unit), last)
    written.push(Segment { from: point(in_unit(start, unit), first), to })
  }

  // The last row declares whatever gaps the segments leave.
  expect read_limit("{text}1,18,none,none")
    == LimitLine(scale, written, [band(in_unit(1, unit), in_unit(18, unit))])
}

type Width = Int where 1 <= it <= 3

fn problem_with_limit(text: Str) -> Text {
  _ = read_limit(text) catch e { return e.problem }
  "it was accepted"
}

// Each row has a start, a width, and whether it's a declared gap.
test "a limit file is refused for its lowest gap, until each is declared as the message says" (
  drawn: List<(Step, Width, Bool)>,
  unit: Unit,
) {
  var text = "scale,log\nfrom_{unit.symbol},to_{unit.symbol},from_dB,to_dB\n6,7,0,0\n"

  // There's a character for each step from 0, which is # if a row covers it.
  var picture = copy "......#.....".bytes
  for (start, width, is_gap) in drawn {
    text.add("{start},{start + width},{if is_gap { "none,none" } else { "0,0" }}\n")
    for step in start..start + width { picture[step] = '#' }
  }

  while picture.find_bytes("#.") is some(last) and picture[last + 1..].find('#') is some(width) {
    (from, to) = (last + 1, last + 1 + width)
    ends =
      "{units.in_megahertz(in_unit(from, unit))} to {units.in_megahertz(in_unit(to, unit))} MHz"
    row = "{from},{to},none,none"
    problem = problem_with_limit(text)
    expect problem.contains(" {ends}") and problem.ends_with(" {row}")

    text.add("{row}\n")
    for step in from..to { picture[step] = '#' }
  }

  expect read_limit(text).segments.size == 1 + drawn.count(((_, _, is_gap)) => not is_gap)
}

test "a gap is refused even if it's too narrow to hold a reading" {
  expect read_limit("{limit_heading}30,230,40,40\n230.000000001,1000,47,47") fails BadInput { .. }
}

test "long tables are read to their ends" {
  rows = List.filled_by(5000, i => "{i + 1},0\n").join("")
  expect read_correction("scale,log\nMHz,dB\n{rows}").rows.size == 5000

  segments = List.filled_by(5000, i => "{i + 1},{i + 2},0,0\n").join("")
  expect read_limit("{limit_heading}{segments}").segments.size == 5000
}

test "a plan keeps its rows and their tables in order, with comments and padding" {
  text = "\u{feff}#Lab,3\r\ngroup,scan,tables,,\r\n h , a.csv ,cal/t,u,cal/t\r\n,,,\r\n# v,old,t\r\n\"v, 1 m\",A.csv,t,,\r\n"
  expect read_plan(text) == [
    PlanRow { group: "h", scan: "a.csv", tables: ["cal/t", "u", "cal/t"] },
    PlanRow { group: "v, 1 m", scan: "A.csv", tables: ["t"] },
  ]
}

test "a plan needs its header, and a sweep" {
  expect read_plan(
    each("", "h,a,t", "group,scan\nh,a,t", "group,scan,tables,more\nh,a,t")
  ) fails BadInput { line: 1, problem: "expected the header group,scan,tables" }
  expect read_plan("group,scan,tables\n# None yet.\n") fails BadInput {
    line: 2,
    problem: "a plan needs at least one sweep",
  }
}

// Says why `row` is refused as the third line of a plan.
fn problem_with_row(row: Str) -> Text {
  _ = read_plan("group,scan,tables\nh,first,t\n{row}\nh,last,t\n") catch e {
    expect e.line == 3
    return e.problem
  }

  "it was accepted"
}

test "a plan's row is refused for an empty cell before a filled one" {
  expect problem_with_row(each(",a,t", "v,,t", "v,a,,t", "v,a,t, ,u", ",,t"))
    == "an empty cell comes before a filled one"
}

test "a plan's row has from one to eight tables" {
  expect problem_with_row("v,a{",t".repeat(each(1, 8))}") == "it was accepted"
  expect problem_with_row(each("v", "v,a", "v,a,,", "v,a{",t".repeat(9)}"))
    == "expected a group, a scan and from 1 to 8 correction tables"
}

test "a scan can't be named twice, even in another group" {
  expect problem_with_row("{each("h", "v")}, first,u") == "an earlier row names the scan \"first\""
}

test "a plan's file names stay inside its folder" {
  name = each("/a", "a/", "a//b", ".", "..", "./a", "../a", "a/./b", "a/../b", "a/..", "a\u{0}b")
  expect problem_with_row(each("v,{name},t", "v,a,{name}", "v,a,t,{name}"))
    .contains("isn't a file name")
}

test "dots are allowed in a part of a file name, and anything in a group" {
  expect problem_with_row("../v,.a/b..c/...,..t") == "it was accepted"
}
