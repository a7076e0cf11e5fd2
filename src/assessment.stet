// Works out a scan's margins and its verdict.
import ./corrections { Correction }
import ./limits { LimitLine }
import ./spectrum { Decibels, Frequency, Level, Margin, Point }

pub data Setup { antenna: Correction, cable: Correction, limit: LimitLine }

// A reading with its corrections added, beside its limit.
pub data Judged { frequency: Frequency, level: Decibels, limit: Level, margin: Margin }

pub table Verdict | label: Str {
  passed          | "PASS"
  failed          | "FAIL"
  incomplete      | "INCOMPLETE"
}

// There's a point for each reading, which is none if the reading can't be judged.
pub data Assessment { verdict: Verdict, points: List<Judged?> }

pub fn Setup.can_correct(self, frequency: Frequency) -> Bool {
  claim result
    == (max(@antenna.lowest(), @cable.lowest())
      <= frequency
      <= min(@antenna.highest(), @cable.highest()))

  @antenna.covers(frequency) and @cable.covers(frequency)
}

// Returns none beyond a correction table, and where no limit applies.
pub fn Setup.judge(self, reading: Point) -> Judged? {
  claim (result is not none)
    == (@can_correct(reading.frequency) and @limit.at(reading.frequency) is not none)
  claim if result is some(judged) {
    judged.frequency == reading.frequency
      and @antenna.at(reading.frequency) is some(factor)
      and @cable.at(reading.frequency) is some(loss)
      and judged.level == reading.level + factor + loss
      and @limit.at(reading.frequency) == judged.limit
      and judged.margin == judged.limit - judged.level
  }

  frequency = reading.frequency
  antenna = try @antenna.at(frequency)
  cable = try @cable.at(frequency)
  limit = try @limit.at(frequency)
  level = reading.level + antenna + cable
  Judged { frequency, level, limit, margin: limit - level }
}

pub fn is_over(point: Judged?) -> Bool { point is some(judged) and judged.margin < 0 }

pub fn Setup.assess(self, readings: [Point]) -> Assessment {
  claim result.points.size == readings.size
  claim every i in 0..readings.size { result.points[i] == @judge(readings[i]) }

  // A scan that extends beyond a correction table can never pass.
  claim if result.verdict == :passed {
    every reading in readings {
      @antenna.rows[0].frequency <= reading.frequency
        and reading.frequency <= @antenna.rows[@antenna.rows.size - 1].frequency
        and @cable.rows[0].frequency <= reading.frequency
        and reading.frequency <= @cable.rows[@cable.rows.size - 1].frequency
    }
  }

  // A scan that passes exceeds no segment of the limit line.
  claim if result.verdict == :passed {
    every reading in readings {
      every segment in @limit.segments {
        if segment.from.frequency <= reading.frequency <= segment.to.frequency {
          @antenna.at(reading.frequency) is some(factor)
            and @cable.at(reading.frequency) is some(loss)
            and reading.level + factor + loss <= segment.level_at(reading.frequency, @limit.scale)
        }
      }
    }
  }

  // A scan fails just when a margin is negative, and is otherwise refused only for a gap in what's
  // known.
  claim (result.verdict == :failed)
    == result.points.any(point => point is some(judged) and judged.margin < 0)
  claim if result.verdict != :failed {
    (result.verdict == :passed)
      == (readings.all(reading => @can_correct(reading.frequency))
        and result.points.any(point => point is not none))
  }

  points = readings.map(reading => @judge(reading))
  is_complete = readings.all(reading => @can_correct(reading.frequency))
    and points.any(point => point is not none)
  verdict: Verdict = if points.any(is_over) {
    :failed
  } else if is_complete {
    :passed
  } else {
    :incomplete
  }

  Assessment { verdict, points }
}
