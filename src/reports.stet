// Writes the reports that the commands print.
import printf { replace_control_chars }
import unicode
import ./changes { Change, Comparison, Shares }
import ./corrections { Correction }
import ./judging { BasicSetup, JudgedScan, Setup }
import ./peaks { SweepPeak }
import ./spectrum { Decibels, Point }
import ./surveys { Assessment, GroupHoles, Survey }
import ./units { in_megahertz, signed }

const peak_heading: List<Text> = ["peak MHz", "level", "limit", "margin"]
const max_listed_holes = 5

// `readings` are in order of frequency.
pub fn check_report(
  name: Str,
  setup: Setup,
  readings: [Point],
  judged_scan: JudgedScan,
  peaks: [SweepPeak],
) -> Text {
  var report = "{name}: {judged_scan.verdict.label}\n"
  for note in scan_notes(setup, readings, judged_scan) { report.add("  {note}\n") }

  report + indented_table(peak_heading, peaks.map(peak_row))
}

fn peak_row(peak: SweepPeak) -> List<Text> {
  point = peak.point
  [in_megahertz(point.frequency), "{point.level}", "{point.limit}", signed(point.margin)]
}

// Each sweep's readings are in order of frequency.
pub fn survey_report(
  name: Str,
  survey: Survey,
  assessment: Assessment,
  peaks: [SweepPeak],
) -> Text {
  var lines: List<Text> = ["{name}: {assessment.verdict.label}"]
  for i, sweep in survey.sweeps {
    judged_scan = assessment.sweeps[i]
    lines.push("  {sweep.scan} ({sweep.group}): {judged_scan.verdict.label}")
    for note in scan_notes(survey.setup_of(sweep), sweep.readings, judged_scan) {
      lines.push("    {note}")
    }
  }

  for group_holes in assessment.groups { lines.append(group_lines(group_holes)) }

  rows = peaks.map(peak => {
    sweep = survey.sweeps[peak.sweep]
    peak_row(peak) + [sweep.group, sweep.scan]
  })

  // A name from the plan mustn't be able to add a line, or to rewrite one on a terminal.
  lines.map(line => "{replace_control_chars(line)}\n").join("")
    + indented_table(peak_heading + ["group", "scan"], rows)
}

fn group_lines(group_holes: GroupHoles) -> List<Text> {
  holes = group_holes.holes
  summary = if holes.is_empty() { "covered" } else { holes.size.with_noun("hole", "holes") }
  var lines: List<Text> = ["  group {group_holes.group}: {summary}"]
  for hole in holes.first_items(max_listed_holes) {
    lines.push("    from {in_megahertz(hole.from)} to {in_megahertz(hole.to)} MHz")
  }

  lines
}

// `readings` are in order of frequency.
pub fn compare_report(
  name: Str,
  setup: BasicSetup,
  readings: [Point],
  comparison: Comparison,
) -> Text {
  label = comparison.judged_scan.verdict.label
  var report = match comparison.old_verdict {
    :passed => "{name}: was PASS, now {label}\n"
    :failed => "{name}: was FAIL, now {label}\n"
    :not_compared => "{name}: not compared\n"
  }

  for note in scan_notes(setup, readings, comparison.judged_scan) { report.add("  {note}\n") }
  report.add("  {comparison.changes.size.with_noun("margin", "margins")} changed\n")

  rows = comparison.changes.map(change => change_row(setup, change))
  report + indented_table(["MHz", "was", "now", "antenna", "cable", "slope", "boundary"], rows)
}

fn change_row(setup: BasicSetup, change: Change) -> List<Text> {
  var row: List<Text> = [in_megahertz(change.frequency), signed(change.old_margin)]
  match change.effect {
    :moved(now, shares) => {
      row.push(signed(now))
      for (_, share) in named(shares) {
        row.push(if share == 0 { "-" } else { signed(share) })
      }
    }
    :withdrawn => {
      antenna = beyond_table_cell(setup.antenna(), change)
      row.append(["none", antenna, beyond_table_cell(setup.cable(), change), "-", "-"])
    }
  }

  row
}

fn beyond_table_cell(correction: Correction, change: Change) -> Text {
  if correction.covers(change.frequency) { "-" } else { "beyond" }
}

fn named(shares: Shares) -> [(Str, Decibels); 4] {
  [
    ("antenna table", shares.antenna),
    ("cable table", shares.cable),
    ("slope", shares.slope),
    ("boundary", shares.boundary),
  ]
}

// Says why a past pass no longer holds: its worst margin, if that's negative, and any table that it
// outruns.
pub fn lost_pass_report(
  name: Str,
  setup: Setup,
  readings: [Point],
  comparison: Comparison,
) -> Text {
  var report = "  {name}\n"
  if comparison.worst_excess() is some(change) and change.effect is :moved(now, shares) {
    causes = named(shares)
      .filter(((_, share)) => share != 0)
      .map(((cause, share)) => "{cause} {signed(share)}")
    movement = "went from {signed(change.old_margin)} to {signed(now)} dB"
    report.add("    {in_megahertz(change.frequency)} MHz {movement}: {causes.join(", ")}\n")
  }

  for note in beyond_table_notes(setup, readings) { report.add("    {note}\n") }
  report
}

// Lists the lost passes, and then the names of any scans that weren't compared.
pub fn compare_summary(lost_reports: [Text], past_passes: Int, not_compared: [Text]) -> Text {
  var summary = "Past passes that no longer hold: {lost_reports.size} of {past_passes}\n"
  summary.add(lost_reports.join(""))
  if not not_compared.is_empty() {
    summary.add("Not compared, since no limit applies: {not_compared.size}\n")
    for name in not_compared { summary.add("  {name}\n") }
  }

  summary
}

// Says what was scanned, and counts the readings that are over the limit or weren't judged.
fn scan_notes(setup: Setup, readings: [Point], judged_scan: JudgedScan) -> List<Text> {
  var notes = List<Text>()
  if readings.first() is some(first) and readings.last() is some(last) {
    span = "from {in_megahertz(first.frequency)} to {in_megahertz(last.frequency)} MHz"
    notes.push("{count_readings(readings.size)} {span}")
  }

  over = judged_scan.points.count(judging.is_over)
  if over > 0 { notes.push("{count_readings(over)} over the limit") }
  notes.extend(beyond_table_notes(setup, readings))
  unlimited = readings.count(reading => setup.limit.at(reading.frequency) is none)
  if unlimited > 0 {
    notes.push("{count_readings(unlimited)} where no limit applies")
  }

  notes
}

fn beyond_table_notes(setup: Setup, readings: [Point]) -> List<Text> {
  setup.tables.filter_map(entry => beyond_table_note(entry.name, entry.correction, readings))
}

fn beyond_table_note(name: Str, correction: Correction, readings: [Point]) -> Text? {
  beyond = readings.count(reading => not correction.covers(reading.frequency))
  if beyond == 0 { return none }
  span = "{in_megahertz(correction.lowest())} to {in_megahertz(correction.highest())} MHz"
  "{count_readings(beyond)} beyond the {name} table, which covers {span}"
}

fn count_readings(count: Int) -> Text { count.with_noun("reading", "readings") }

// A table with no rows is left out, heading and all.
fn indented_table(take heading: List<Text>, take rows: List<List<Text>>) -> Text {
  if rows.is_empty() { return "" }
  alignments = List.filled(heading.size, unicode.Align.right)
  rows.insert(0, heading)

  var indented = ""
  for line in unicode.format_table(rows, alignments).lines() { indented.add("  {line}\n") }
  indented
}
