// An antenna's factors, a cable's losses or an amplifier's gain, which are added to a reading.
import ./spectrum { Frequency, Level, Point, Scale, Segment }

pub data Correction { scale: Scale, rows: List<Point> }
  where rows.size >= 2, every i in 1..rows.size { rows[i - 1].frequency < rows[i].frequency }

pub fn Correction.lowest(self) -> Frequency { @rows[0].frequency }
pub fn Correction.highest(self) -> Frequency { @rows[@rows.size - 1].frequency }

pub fn Correction.covers(self, frequency: Frequency) -> Bool {
  claim result == (@rows[0].frequency <= frequency <= @rows[@rows.size - 1].frequency)

  @lowest() <= frequency <= @highest()
}

// Returns none beyond the table, since nothing was calibrated there.
pub fn Correction.at(self, frequency: Frequency) -> Level? {
  claim (result is not none) == @covers(frequency)

  // The level comes from the rows on either side, on the table's own scale.
  claim if result is some(level) {
    any i in 1..@rows.size {
      @rows[i - 1].frequency <= frequency <= @rows[i].frequency
        and level == Segment { from: @rows[i - 1], to: @rows[i] }.level_at(frequency, @scale)
    }
  }

  // A calibrated frequency gets just the level that's written for it.
  claim every row in @rows {
    if row.frequency == frequency { result == row.level }
  }

  if not @covers(frequency) { return none }
  @interpolate(frequency, @scale)
}

// Reads the table as if it had declared `scale`.
pub fn Correction.interpolate(self, frequency: Frequency, scale: Scale) -> Level {
  require @covers(frequency)
  claim any i in 1..@rows.size {
    @rows[i - 1].frequency <= frequency <= @rows[i].frequency
      and result == Segment { from: @rows[i - 1], to: @rows[i] }.level_at(frequency, scale)
  }

  claim every row in @rows {
    if row.frequency == frequency { result == row.level }
  }

  above = max(@rows.partition_point(row => row.frequency < frequency), 1)
  Segment { from: @rows[above - 1], to: @rows[above] }.level_at(frequency, scale)
}
