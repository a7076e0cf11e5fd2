// Writes the reports that the commands print.
import unicode
import ./assessment { Assessment, Judged, Setup }
import ./corrections { Correction }
import ./spectrum { Point }
import ./units { in_megahertz, signed }

// `readings` are in order of frequency.
pub fn check_report(
  name: Str,
  setup: Setup,
  readings: [Point],
  assessed: Assessment,
  peaks: [Judged],
) -> Text {
  var report = "{name}: {assessed.verdict.label}\n"
  for note in scan_notes(setup, readings, assessed) { report.add("  {note}\n") }

  rows: List<List<Text>> = peaks.map(peak => [
    in_megahertz(peak.frequency),
    "{peak.level}",
    "{peak.limit}",
    signed(peak.margin),
  ])
  report + indented_table(["peak MHz", "level", "limit", "margin"], rows)
}

// Says what was scanned, and counts the readings that are over the limit or weren't judged.
fn scan_notes(setup: Setup, readings: [Point], assessed: Assessment) -> List<Text> {
  var notes = List<Text>()
  if readings.first() is some(first) and readings.last() is some(last) {
    span = "from {in_megahertz(first.frequency)} to {in_megahertz(last.frequency)} MHz"
    notes.push("{count_readings(readings.size)} {span}")
  }

  over = assessed.points.count(assessment.is_over)
  if over > 0 { notes.push("{count_readings(over)} over the limit") }
  notes.extend(coverage_notes(setup, readings))
  unlimited = readings.count(reading => setup.limit.at(reading.frequency) is none)
  if unlimited > 0 {
    notes.push("{count_readings(unlimited)} where no limit applies")
  }

  notes
}

fn coverage_notes(setup: Setup, readings: [Point]) -> List<Text> {
  var notes = List<Text>()
  if coverage_note("antenna", setup.antenna, readings) is some(note) { notes.push(note) }
  if coverage_note("cable", setup.cable, readings) is some(note) { notes.push(note) }
  notes
}

fn coverage_note(name: Str, correction: Correction, readings: [Point]) -> Text? {
  beyond = readings.count(reading => not correction.covers(reading.frequency))
  if beyond == 0 { return none }
  span = "{in_megahertz(correction.lowest())} to {in_megahertz(correction.highest())} MHz"
  "{count_readings(beyond)} beyond the {name} table, which covers {span}"
}

fn count_readings(count: Int) -> Text { count.with_noun("reading", "readings") }

// A table with no rows is left out, heading and all.
fn indented_table(take heading: List<Text>, take rows: List<List<Text>>) -> Text {
  if rows.is_empty() { return "" }
  alignments = List.filled(heading.size, unicode.Align.right)
  rows.insert(0, heading)

  var indented = ""
  for line in unicode.format_table(rows, alignments).lines() { indented.add("  {line}\n") }
  indented
}
