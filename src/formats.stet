// Reads the CSV files that hold scans, correction tables, limit lines and plans.
import csv
import ./corrections { Correction }
import ./judging { max_tables }
import ./limits { LimitLine }
import ./spectrum { Band, Frequency, Level, Point, Scale, Segment }
import ./units { Unit }

pub data BadInput { line: Int, problem: Text }

pub spec fn are_in_frequency_order(readings: [Point]) -> Bool {
  every j in 0..readings.size {
    every i in 0..j { readings[i].frequency <= readings[j].frequency }
  }
}

// Returns the readings in order of frequency.
pub fn read_scan(contents: [u8]) -> List<Point> {
  claim if succeeds { result.size > 0 and are_in_frequency_order(result) }

  var sheet = Sheet.new(contents), readings = List<Point>()
  unit = sheet.read_header("UNIT,dBuV")
  while sheet.next_row(:below_header) is some(row) { readings.push(row.point(unit)) }
  if readings.is_empty() { fail sheet.error("a scan needs at least one reading") }
  readings.sort_by(reading => reading.frequency)
  readings
}

pub fn read_correction(contents: [u8]) -> Correction {
  var sheet = Sheet.new(contents), rows = List<Point>()
  scale = sheet.read_scale()
  unit = sheet.read_header("UNIT,dB")
  while sheet.next_row(:below_header) is some(row) {
    point = row.point(unit)
    if rows.last() is some(last) and point.frequency <= last.frequency {
      fail row.error("the frequency must be above the previous row's")
    }

    rows.push(point)
  }

  if rows.size < 2 {
    fail sheet.error("a correction table needs at least two rows")
  }

  Correction { scale, rows }
}

pub fn read_limit(contents: [u8]) -> LimitLine {
  var sheet = Sheet.new(contents), segments = List<Segment>(), declared_gaps = List<Band>()
  scale = sheet.read_scale()
  unit = sheet.read_header("from_UNIT,to_UNIT,from_dB,to_dB")
  while sheet.next_row(:below_header) is some(row) {
    if row.cells is [low, high, "none", "none"] {
      declared_gaps.push(row.gap(low, high, unit))
    } else {
      segments.push(row.segment(unit))
    }
  }

  if segments.is_empty() { fail sheet.error("a limit line needs at least one segment") }
  LimitLine(scale, segments, declared_gaps) catch gap {
    fail sheet.error(describe_gap(gap.band, unit))
  }
}

// The row to add is in the file's own unit, so that it can be pasted in.
fn describe_gap(gap: Band, unit: Unit) -> Text {
  span = "{units.in_megahertz(gap.from)} to {units.in_megahertz(gap.to)} MHz"
  row = "{units.write_frequency(gap.from, unit)},{units.write_frequency(gap.to, unit)},none,none"
  "no row covers the gap from {span}. If it's meant, declare it with the row {row}"
}

// One sweep of a plan. Its files are named from the plan's folder.
pub data PlanRow { group: Text, scan: FileName, tables: List<FileName> }
  where 1 <= tables.size <= max_tables

// A file has only one such name, links aside, so a scan that's named twice can be told by its name.
pub type FileName = Text where is_file_name(it)

fn is_file_name(name: Str) -> Bool {
  not name.has('\u{0}') and name.split('/').all(part => part is not "" | "." | "..")
}

pub fn read_plan(contents: [u8]) -> List<PlanRow> {
  claim if succeeds { result.size > 0 }
  claim if succeeds {
    every j in 0..result.size {
      every i in 0..j { result[i].scan != result[j].scan }
    }
  }

  var sheet = Sheet.new(contents), plan = List<PlanRow>(), scans = Set<Text>()
  sheet.read_plan_header()
  hash_advice = ". For a group, put its name in quotes, as in \"#2\""
  while sheet.next_row(:below_header, hash_advice) is some(row) {
    sweep = row.sweep()
    if scans.has(sweep.scan) {
      fail row.error("an earlier row names the scan \"{sweep.scan}\"")
    }

    scans.add(sweep.scan)
    plan.push(sweep)
  }

  if plan.is_empty() { fail sheet.error("a plan needs at least one sweep") }
  plan
}

type Place = above_header | below_header

// Instruments write their settings above the header, as in #RBW,9000. Below it, such a line may be
// data, like a spreadsheet's #N/A or a group's name, and skipping it could pass a bad scan.
fn is_comment(line: [u8], place: Place) -> Bool {
  rest = line.strip_prefix("#") else return false
  match place {
    :above_header => true
    :below_header =>
      rest.starts_with(" ") or rest.starts_with("\t") or rest.all(byte => byte == ',')
  }
}

// A file that's being read. `line` is the number of the last line that was read. The lines are kept
// as bytes, since a comment needn't be UTF-8. The reader refuses any other line that isn't.
type Sheet { lines: List<[u8]>, reader: csv.LineReader, line: Size = 0 }

// A spreadsheet may start a file with a byte order mark, and a second export may double it. One is
// dropped here, and the reader drops the other from its first line.
fn Sheet.new(contents: [u8]) -> Sheet {
  Sheet { lines: without_byte_order_mark(contents).lines(), reader: csv.line_reader(',') }
}

fn without_byte_order_mark(text: [u8]) -> [u8] { text.strip_prefix("\u{feff}") else text }

fn Sheet.error(self, problem: Str) -> BadInput { BadInput { line: max(@line, 1), problem } }

// Skips comments and blank lines. `hash_advice` ends the message for a row that starts with #.
fn Sheet.next_row(edit self, place: Place, hash_advice: Str = "") -> Row? {
  while @line < @lines.size {
    text = @lines[@line]
    @line += 1
    unmarked = if @line == 1 { without_byte_order_mark(text) } else { text }
    if is_comment(unmarked, place) {
      @skip_comment(text)
      continue
    }

    if text.starts_with("#") {
      fail @error("a row can't start with #. For a comment, put a space after the #{hash_advice}")
    }

    outcome = @reader.add_line(text)
    if outcome is :invalid(kind) { fail @error("{kind.message()}") }
    if @reader.is_mid_row() { fail @error("a quote isn't closed") }
    if outcome is :need_input { continue }

    // A spreadsheet pads short rows with empty cells.
    var cells: List<Text> = @reader.row.map(cell => Text(cell.trim()))
    while cells.last() is some(last) and last.is_empty() { _ = cells.pop() }
    if not cells.is_empty() { return Row { line: @line, cells } }
  }

  none
}

fn Sheet.skip_comment(edit self, comment: [u8]) {
  // An editor may show what follows a CR as a row of its own.
  if comment.has('\r') { fail @error("{csv.ErrorKind.bare_cr.message()}") }

  // The reader gets a blank line in its place, so that it never takes a later one for the first.
  _ = @reader.add_line("")
}

// There's no default, since a guess at the scale is what made the older module wrong.
fn Sheet.read_scale(edit self) -> Scale {
  if @next_row(:above_header) is some(row)
      and row.cells is ["scale", name]
      and Scale.from_name(name) is some(scale) {
    return scale
  }

  fail @error("expected scale,log or scale,linear")
}

// Returns the unit that the header has in place of the pattern's UNIT.
fn Sheet.read_header(edit self, pattern: Str) -> Unit {
  if @next_row(:above_header) is some(row) {
    // The micro sign and the Greek mu look alike, and exports have either.
    header = row.cells.join(",").replace("dB\u{b5}V", "dBuV").replace("dB\u{3bc}V", "dBuV")
    for unit in Unit.all {
      if header == pattern.replace("UNIT", unit.symbol) { return unit }
    }
  }

  fail @error("expected the header {pattern.replace("UNIT", "MHz")}, or the same in Hz, kHz or GHz")
}

fn Sheet.read_plan_header(edit self) {
  if not (@next_row(:above_header) is some(row) and row.cells is ["group", "scan", "tables"]) {
    fail @error("expected the header group,scan,tables")
  }
}

type Row { line: Int, cells: List<Text> }

fn Row.error(self, problem: Str) -> BadInput { BadInput { line: @line, problem } }

fn Row.point(self, unit: Unit) -> Point {
  [frequency, level] = @cells else fail @error("expected a frequency and a level")
  Point { frequency: @frequency(frequency, unit), level: @level(level) }
}

fn Row.segment(self, unit: Unit) -> Segment {
  [low, high, first, last] = @cells else fail @error("expected two frequencies and two levels")
  if first == "none" or last == "none" { fail @error("a gap needs none for both of its levels") }
  from = Point { frequency: @frequency(low, unit), level: @level(first) }
  to = Point { frequency: @frequency(high, unit), level: @level(last) }
  if to.frequency <= from.frequency {
    fail @error("a segment must end above its starting frequency")
  }

  Segment { from, to }
}

fn Row.gap(self, low: Str, high: Str, unit: Unit) -> Band {
  from = @frequency(low, unit)
  to = @frequency(high, unit)
  if to <= from { fail @error("a gap must end above its starting frequency") }
  Band { from, to }
}

fn Row.sweep(self) -> PlanRow {
  if @cells.any(cell => cell.is_empty()) { fail @error("an empty cell comes before a filled one") }
  if not (1 <= @cells.size - 2 <= max_tables) {
    fail @error("expected a group, a scan and from 1 to {max_tables} correction tables")
  }

  PlanRow {
    group: @cells[0],
    scan: @file_name(@cells[1]),
    tables: @cells[2..].map(cell => @file_name(cell)),
  }
}

fn Row.file_name(self, cell: Text) -> FileName {
  FileName.of(cell) else fail @error(
    "\"{cell}\" isn't a file name inside the plan's folder, with no empty, . or .. part"
  )
}

fn Row.frequency(self, cell: Str, unit: Unit) -> Frequency {
  units.read_frequency(cell, unit)
    else fail @error("\"{cell}\" isn't a frequency from 0.001 Hz to 3000 GHz")
}

fn Row.level(self, cell: Str) -> Level {
  units.read_level(cell) else fail @error("\"{cell}\" isn't a level from -1000 to 1000 dB")
}
