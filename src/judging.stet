// Works out a scan's margins and its verdict.
import ./corrections { Correction }
import ./limits { LimitLine }
import ./spectrum { Decibels, Frequency, Level, Margin, Point }

pub const max_tables = 8

// A correction table, under the name that reports give it.
pub data Table { name: Text, correction: Correction }
pub type Tables = List<Table> where 1 <= it.size <= max_tables

pub data Setup { tables: Tables, limit: LimitLine }

// An antenna's table and then a cable's, which is all that the older module can take.
pub type BasicSetup = Setup where it.tables.size == 2

pub fn basic_setup(
  take antenna: Correction,
  take cable: Correction,
  take limit: LimitLine,
) -> BasicSetup {
  tables: Tables = [
    Table { name: "antenna", correction: antenna },
    Table { name: "cable", correction: cable },
  ]
  Setup { tables, limit }
}

pub fn BasicSetup.antenna(self) -> read Correction { @tables[0].correction }
pub fn BasicSetup.cable(self) -> read Correction { @tables[1].correction }

// A reading with its corrections added, beside its limit.
pub data Judged { frequency: Frequency, level: Decibels, limit: Level, margin: Margin }

pub table Verdict | label: Str {
  passed          | "PASS"
  failed          | "FAIL"
  incomplete      | "INCOMPLETE"
}

// There's a point for each reading, which is none if the reading can't be judged.
pub data JudgedScan { verdict: Verdict, points: List<Judged?> }

pub spec fn is_calibrated(tables: [Table], frequency: Frequency) -> Bool {
  every entry in tables {
    entry.correction.rows[0].frequency <= frequency
      and frequency <= entry.correction.rows[entry.correction.rows.size - 1].frequency
  }
}

// The reading plus every table's level, in thousandths of a dB.
pub spec fn corrected(tables: [Table], reading: Point) -> Int {
  reading.level.units + tables.sum(entry => (entry.correction.at(reading.frequency) else 0).units)
}

pub fn Setup.can_correct(self, frequency: Frequency) -> Bool {
  claim result == is_calibrated(@tables, frequency)

  @tables.all(entry => entry.correction.covers(frequency))
}

// Returns none beyond a correction table, and where no limit applies.
pub fn Setup.judge(self, reading: Point) -> Judged? {
  claim (result is not none)
    == (@can_correct(reading.frequency) and @limit.at(reading.frequency) is not none)
  claim if result is some(judged) {
    judged.frequency == reading.frequency
      and judged.level.units == corrected(@tables, reading)
      and @limit.at(reading.frequency) == judged.limit
      and judged.margin == judged.limit - judged.level
  }

  // Callers' proofs need to know that the limit was worked out.
  claim if @can_correct(reading.frequency) { @limit.at(reading.frequency) returns _ }

  frequency = reading.frequency
  var level: Decibels = reading.level
  for entry in @tables { level += try entry.correction.at(frequency) }
  limit = try @limit.at(frequency)
  Judged { frequency, level, limit, margin: limit - level }
}

pub fn is_over(point: Judged?) -> Bool { point is some(judged) and judged.margin < 0 }

pub fn Setup.judge_scan(self, readings: [Point]) -> JudgedScan {
  claim result.points.size == readings.size
  claim every i in 0..readings.size { result.points[i] == @judge(readings[i]) }

  // A scan that extends beyond a correction table can never pass.
  claim if result.verdict == :passed {
    every reading in readings { is_calibrated(@tables, reading.frequency) }
  }

  // A scan that passes exceeds no segment of the limit line.
  claim if result.verdict == :passed {
    every reading in readings {
      every segment in @limit.segments {
        if segment.from.frequency <= reading.frequency <= segment.to.frequency {
          corrected(@tables, reading) <= segment.level_at(reading.frequency, @limit.scale).units
        }
      }
    }
  }

  // A scan fails just when a margin is negative, and is otherwise refused only for a gap in what's
  // known.
  claim (result.verdict == :failed)
    == result.points.any(point => point is some(judged) and judged.margin < 0)
  claim if result.verdict != :failed {
    (result.verdict == :passed)
      == (readings.all(reading => @can_correct(reading.frequency))
        and result.points.any(point => point is not none))
  }

  points = readings.map(reading => @judge(reading))
  is_complete = readings.all(reading => @can_correct(reading.frequency))
    and points.any(point => point is not none)
  verdict: Verdict = if points.any(is_over) {
    :failed
  } else if is_complete {
    :passed
  } else {
    :incomplete
  }

  JudgedScan { verdict, points }
}

// The order of the tables changes no margin and no verdict.
pub proof fn table_order_is_ignored(a: Setup, b: Setup, readings: [Point]) {
  require is_permutation(a.tables, b.tables), a.limit == b.limit
  claim if a.judge_scan(readings) returns first and b.judge_scan(readings) returns second {
    first == second
  }

  prove every reading in readings {
    a.can_correct(reading.frequency) == b.can_correct(reading.frequency)
      and corrected(a.tables, reading) == corrected(b.tables, reading)
  }

  if a.judge_scan(readings) returns first and b.judge_scan(readings) returns second {
    prove first.points == second.points
  }
}
