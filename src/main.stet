// The margins command, which reads the files, prints the reports and chooses the exit code.
import cli
import io
import printf
import system
import ./changes
import ./corrections { Correction }
import ./formats { BadInput, FileName, PlanRow }
import ./judging { BasicSetup, Setup, Table }
import ./legacy { Legacy }
import ./limits { LimitLine }
import ./peaks { PeakCount }
import ./reports
import ./spectrum { Cutoff, Frequency, Point }
import ./surveys { Survey, Sweep }
import ./units

// Checks radio noise scans against an emission limit.
type Command =
  | check(scans: Scans, CheckOptions)      // give each scan's verdict and worst peaks
  | compare(scans: Scans, CompareOptions)  // show what changed from the older module, and why
  // give one verdict on the sweeps in a folder's plan.csv
  | assess(folder: cli.File, AssessOptions)

type Scans = List<cli.File> where it.size > 0

data CheckOptions {
  limit: cli.File,       // the limit line
  antenna: cli.File,     // the antenna factors
  cable: cli.File,       // the cable losses
  spacing: Text,         // the least distance between listed peaks, such as 5MHz
  peaks: PeakCount = 6,  // the most peaks to list
  within: Text?,         // leave out peaks with a larger margin, such as 10dB, except the worst
}

data CompareOptions {
  limit: cli.File,    // the limit line
  antenna: cli.File,  // the antenna factors
  cable: cli.File,    // the cable losses
  summary: Bool,      // list only the lost passes, and the scans that weren't compared
}

data AssessOptions {
  limit: cli.File,  // the limit line
  spacing: Text,  // the least distance between listed peaks, such as 5MHz
  step: Text,  // the widest step between a group's readings that isn't a hole, such as 60kHz
  peaks: PeakCount = 6,  // the most peaks to list
  within: Text?,  // leave out peaks with a larger margin, such as 10dB, except the worst
}

Command is cli.Cli
CompareOptions is cli.Cli

CheckOptions is cli.Cli {
  spacing as "--spacing FREQUENCY"
  within as "--within MARGIN"
}

AssessOptions is cli.Cli {
  spacing as "--spacing FREQUENCY"
  step as "--step FREQUENCY"
  within as "--within MARGIN"
}

// What a command prints, and whether it gives the all-clear.
type Outcome { report: Text, is_clear: Bool }

// A failure never exits with a code that stands for a verdict.
type Failure { exit_code: u8, message: Text } where exit_code > not_clear

const not_clear: u8 = 1
const bad_input: u8 = 2
const no_result: u8 = 3

fn name_of(file: cli.File) -> Text { printf.replace_control_chars(file.text()) }

fn read_frequency_option(name: Str, value: Str) -> Frequency {
  units.read_with_unit(value) else fail Failure {
    exit_code: bad_input,
    message: "{name} must be a frequency above zero with its unit, such as 120kHz",
  }
}

spec fn asked_cutoff(within: Text?) -> Cutoff? {
  if within is some(text) { units.read_cutoff(text) } else { none }
}

fn read_within_option(value: Text?) -> Cutoff? {
  text = try value
  units.read_cutoff(text) else fail Failure {
    exit_code: bad_input,
    message: "--within must be a number from 0 to 1000 followed by dB, such as 10dB",
  }
}

fn load<T: Owned>(file: cli.File, parse: fn([u8]) -> T fails BadInput) -> T {
  load_path(file.path(), name_of(file), parse)
}

fn load_inside<T: Owned>(
  folder: cli.File,
  name: FileName,
  parse: fn([u8]) -> T fails BadInput,
) -> T {
  path = folder.path().inside(system.decode_file_name(name.bytes))
    else panic("a plan's file names stay inside its folder")
  load_path(path, "{name_of(folder).trim_suffix("/")}/{name}", parse)
}

fn load_path<T: Owned>(path: Path, name: Str, parse: fn([u8]) -> T fails BadInput) -> T {
  contents = io.read(path) catch e { fail Failure { exit_code: bad_input, message: e.unquoted() } }

  parse(contents) catch e {
    fail Failure { exit_code: bad_input, message: "{name}:{e.line}: {e.problem}" }
  }
}

fn load_scan(file: cli.File) -> List<Point> {
  claim if succeeds { formats.are_in_frequency_order(result) }

  load(file, formats.read_scan)
}

fn load_setup(antenna: cli.File, cable: cli.File, limit: cli.File) -> BasicSetup {
  // No table stands in for another.
  claim if succeeds {
    any load<Correction>(file, _) returned got {
      identical(file, antenna) and got == result.antenna()
    }
  }

  claim if succeeds {
    any load<Correction>(file, _) returned got { identical(file, cable) and got == result.cable() }
  }

  claim if succeeds {
    any load<LimitLine>(file, _) returned got { identical(file, limit) and got == result.limit }
  }

  judging.basic_setup(
    antenna: load(antenna, formats.read_correction),
    cable: load(cable, formats.read_correction),
    limit: load(limit, formats.read_limit),
  )
}

fn check_scans(scans: [cli.File], options: CheckOptions) -> Outcome {
  // Today's verdicts owe nothing to the older module.
  claim never uses Legacy

  // Every scan is judged as it was read, against the tables that the options name.
  claim before load_setup(antenna, cable, limit) {
    identical((antenna, cable, limit), (options.antenna, options.cable, options.limit))
  }

  claim before Setup.judge_scan(setup, readings) {
    last load_setup returned tables
      and tables == setup
      and last load_scan returned scan
      and scan == readings
  }

  claim if succeeds {
    every scan in scans {
      any load_scan(file) returned readings {
        identical(file, scan) and Setup.judge_scan(readings: readings) returned _
      }
    }
  }

  // Peaks are picked from that scan alone, with the spacing and the count that were asked for.
  claim before peaks.worst_peaks(sweeps, spacing, count) {
    last Setup.judge_scan returned judged_scan
      and sweeps == [judged_scan]
      and units.read_with_unit(options.spacing) == spacing
      and count == options.peaks
  }

  // Every scan gets a report, which is written from its own verdict and peaks. `--within` cuts the
  // peaks, and nothing else.
  claim before reports.check_report(_, _, _, reported, listed) {
    last Setup.judge_scan returned judged_scan
      and judged_scan == reported
      and last peaks.worst_peaks(sweeps, _, _) returned picked
      and sweeps == [judged_scan]
      and peaks.is_cut_from(listed, picked, asked_cutoff(options.within))
  }

  // No cutoff hides the worst point.
  claim before reports.check_report(_, _, _, reported, listed) {
    every point in reported.points {
      if point is some(judged) { listed.size > 0 and listed[0].point.margin <= judged.margin }
    }
  }

  claim after Setup.judge_scan returned judged_scan {
    reports.check_report(judged_scan: judged_scan) called
  }

  // One scan that doesn't pass is never hidden by the others.
  claim if succeeds {
    result.is_clear
      == every Setup.judge_scan returned judged_scan { judged_scan.verdict == :passed }
  }

  spacing = read_frequency_option("--spacing", options.spacing)
  cutoff = read_within_option(options.within)
  setup = load_setup(options.antenna, options.cable, options.limit)

  var sections = List<Text>(), is_clear = true
  for scan in scans {
    readings = load_scan(scan)
    judged_scan = setup.judge_scan(readings)
    worst = peaks.worst_peaks([judged_scan], spacing, options.peaks)
    near = peaks.near_limit(worst, cutoff)
    sections.push(reports.check_report(name_of(scan), setup, readings, judged_scan, near))
    if judged_scan.verdict != :passed { is_clear = false }
  }

  Outcome { report: sections.join("\n"), is_clear }
}

fn compare_scans(scans: [cli.File], options: CompareOptions) -> Outcome {
  // Every scan is compared as it was read, against the tables that the options name.
  claim before load_setup(antenna, cable, limit) {
    identical((antenna, cable, limit), (options.antenna, options.cable, options.limit))
  }

  claim before changes.compare(setup, readings) {
    last load_setup returned tables
      and tables == setup
      and last load_scan returned scan
      and scan == readings
  }

  claim if succeeds {
    every scan in scans {
      any load_scan(file) returned readings {
        identical(file, scan) and changes.compare(readings: readings) returned _
      }
    }
  }

  // Unless only the summary is wanted, every scan gets a report of its changes.
  claim after changes.compare returned comparison {
    options.summary or reports.compare_report(comparison: comparison) called
  }

  // The summary gets a report of every lost pass, and of no other scan.
  claim before reports.lost_pass_report(_, _, _, comparison) { comparison.is_lost_pass() }
  claim before reports.compare_summary(lost, _, _) {
    every changes.compare returned comparison {
      if comparison.is_lost_pass() {
        any reports.lost_pass_report(_, _, _, reported) returned report {
          reported == comparison and lost.has(report)
        }
      }
    }
  }

  claim if succeeds {
    any reports.compare_summary returned summary { result.report.ends_with(summary) }
  }

  // One scan that lost its pass, or wasn't compared, is never hidden by the others.
  claim if succeeds {
    result.is_clear == every changes.compare returned comparison {
      comparison.old_verdict != :not_compared and not comparison.is_lost_pass()
    }
  }

  // There's no all-clear unless every scan has a reading that a limit applies to.
  claim if succeeds and result.is_clear {
    every changes.compare(setup, readings) returned _ { setup.limit.applies_to_any(readings) }
  }

  setup = load_setup(options.antenna, options.cable, options.limit)

  var sections = List<Text>(), lost = List<Text>(), not_compared = List<Text>(), past_passes = 0
  for scan in scans {
    name = name_of(scan)
    readings = load_scan(scan)
    comparison = changes.compare(setup, readings) catch e {
      fail Failure { exit_code: no_result, message: "{name}: {e.message()}" }
    }

    if not options.summary {
      sections.push(reports.compare_report(name, setup, readings, comparison))
    }

    match comparison.old_verdict {
      :passed => past_passes += 1
      :failed => {}
      :not_compared => not_compared.push(name)
    }

    if comparison.is_lost_pass() {
      lost.push(reports.lost_pass_report(name, setup, readings, comparison))
    }
  }

  sections.push(reports.compare_summary(lost, past_passes, not_compared))
  Outcome { report: sections.join("\n"), is_clear: lost.is_empty() and not_compared.is_empty() }
}

spec fn is_named_as(sweep: Sweep, row: PlanRow) -> Bool {
  sweep.group == row.group
    and sweep.scan == row.scan
    and sweep.tables.size == row.tables.size
    and every i in 0..row.tables.size { sweep.tables[i].name == row.tables[i] }
}

fn load_sweep(folder: cli.File, row: PlanRow) -> Sweep {
  // A sweep has its own row's group and scan, and each of that row's tables in turn.
  claim if succeeds {
    is_named_as(result, row) and formats.are_in_frequency_order(result.readings)
  }

  claim if succeeds {
    any load_inside<List<Point>>(from, name, _) returned got {
      identical(from, folder) and name == row.scan and got == result.readings
    }
  }

  claim if succeeds {
    every entry in result.tables {
      any load_inside<Correction>(from, name, _) returned got {
        identical(from, folder) and name == entry.name and got == entry.correction
      }
    }
  }

  readings = load_inside(folder, row.scan, formats.read_scan)
  tables = row.tables.map(name => Table {
    name,
    correction: load_inside(folder, name, formats.read_correction),
  })

  Sweep { group: row.group, scan: row.scan, tables, readings }
}

fn assess_folder(folder: cli.File, options: AssessOptions) -> Outcome {
  claim never uses Legacy

  // Every row of the folder's plan is assessed, with the limit and the step that were asked for.
  claim before Survey.assess(survey, step) {
    units.read_with_unit(options.step) == step and any load<LimitLine>(file, _) returned limit {
      identical(file, options.limit) and limit == survey.limit
    }
  }

  claim before Survey.assess(survey, _) {
    any load_inside<List<PlanRow>>(from, name, _) returned plan {
      identical(from, folder)
        and name == "plan.csv"
        and plan.size == survey.sweeps.size
        and every i in 0..plan.size {
          any load_sweep(source, row) returned sweep {
            identical(source, folder) and row == plan[i] and sweep == survey.sweeps[i]
          }
        }
    }
  }

  // Peaks are picked from those sweeps, with the spacing and the count that were asked for.
  claim before peaks.worst_peaks(sweeps, spacing, count) {
    last Survey.assess returned assessment
      and assessment.sweeps == sweeps
      and units.read_with_unit(options.spacing) == spacing
      and count == options.peaks
  }

  // The report is written from that assessment and those peaks, and the exit code follows its
  // verdict. `--within` cuts the peaks, and nothing else.
  claim before reports.survey_report(_, surveyed, reported, listed) {
    last Survey.assess(survey, _) returned assessment
      and survey == surveyed
      and assessment == reported
      and last peaks.worst_peaks returned picked
      and peaks.is_cut_from(listed, picked, asked_cutoff(options.within))
  }

  // No cutoff hides the worst point of any sweep.
  claim before reports.survey_report(_, _, reported, listed) {
    every sweep in reported.sweeps {
      every point in sweep.points {
        if point is some(judged) { listed.size > 0 and listed[0].point.margin <= judged.margin }
      }
    }
  }

  claim if succeeds {
    any reports.survey_report(_, _, assessment, _) returned report {
      result.report == report and result.is_clear == (assessment.verdict == :passed)
    }
  }

  spacing = read_frequency_option("--spacing", options.spacing)
  step = read_frequency_option("--step", options.step)
  cutoff = read_within_option(options.within)
  plan = load_inside(folder, "plan.csv", formats.read_plan)
  limit = load(options.limit, formats.read_limit)

  var sweeps = List<Sweep>()
  for at, planned in plan {
    invariant sweeps.size == at and every i in 0..at {
      any load_sweep(source, row) returned sweep {
        identical(source, folder) and row == plan[i] and sweep == sweeps[i]
      }
    }

    sweeps.push(load_sweep(folder, planned))
  }

  survey = Survey { limit, sweeps }
  assessment = survey.assess(step)
  worst = peaks.worst_peaks(assessment.sweeps, spacing, options.peaks)
  near = peaks.near_limit(worst, cutoff)
  report = reports.survey_report(name_of(folder), survey, assessment, near)
  Outcome { report, is_clear: assessment.verdict == :passed }
}

// The whole report is printed, and nothing else, and the exit code agrees with it.
spec fn is_delivered(outcome: Outcome, exit_code: u8) -> Bool {
  io.printed() == outcome.report.bytes and exit_code == if outcome.is_clear { 0 } else { 1 }
}

fn run(command: Command) -> u8 {
  // If a file is refused or a change can't be explained, no report is printed.
  claim if check_scans failed _ or compare_scans failed _ or assess_folder failed _ {
    io.write_stdout never called
  }

  claim if succeeds {
    match command {
      :check(scans, options) => any check_scans(files, given) returned outcome {
        identical((files, given), (scans, options)) and is_delivered(outcome, result)
      }
      :compare(scans, options) => any compare_scans(files, given) returned outcome {
        identical((files, given), (scans, options)) and is_delivered(outcome, result)
      }
      :assess(folder, options) => any assess_folder(named, given) returned outcome {
        identical((named, given), (folder, options)) and is_delivered(outcome, result)
      }
    }
  }

  outcome = match command {
    :check(scans, options) => check_scans(scans, options)
    :compare(scans, options) => compare_scans(scans, options)
    :assess(folder, options) => assess_folder(folder, options)
  }

  io.write_stdout(outcome.report) catch e {
    fail Failure { exit_code: no_result, message: "the output is incomplete: {e.text()}" }
  }

  if outcome.is_clear { 0 } else { not_clear }
}

fn main() -> u8 {
  // A command line that's accepted is run, and that run decides the exit code.
  claim cli.read<Command> called
  claim after cli.read<Command> returned _ { run called }
  claim before run(given) {
    any cli.read<Command> returned parsed { identical(given, parsed) }
  }

  claim every run returned exit_code { result == exit_code }
  claim if run failed _ { result >= 2 }

  command = cli.read<Command>("margins", reject_repeats: true) catch e { return cli.report(e) }
  run(command) catch failure {
    io.report(failure.exit_code, "margins: {system.unquoted_line(failure.message)}")
  }
}
