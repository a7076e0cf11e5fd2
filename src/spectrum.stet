// Frequencies and levels. Both are exact decimals, so that a point is either on a boundary or not,
// and the parts of a margin add up.

pub type Megahertz = Decimal(9)
pub type Decibels = Decimal(3)

// Radio ends at 3,000 GHz, and no receiver spans anything near 1,000 dB.
pub type Frequency = Megahertz where 0 < it <= 3_000_000
pub type Level = Decibels where -1000 <= it <= 1000

// A limit less a reading and its two corrections. It's negative if the limit is exceeded.
pub type Margin = Decibels where -4000 <= it <= 4000

pub data Point { frequency: Frequency, level: Level }

// A stretch of a line, which includes both of its ends.
pub data Segment { from: Point, to: Point } where from.frequency < to.frequency

// The frequency axis on which a table's lines are straight.
pub type Scale = linear | log

pub fn Segment.covers(self, frequency: Frequency) -> Bool {
  claim result == not (frequency < @from.frequency or frequency > @to.frequency)

  @from.frequency <= frequency <= @to.frequency
}

// Interpolates between the segment's ends, to the nearest 0.001 dB.
pub fn Segment.level_at(self, frequency: Frequency, scale: Scale) -> Level {
  require @from.frequency <= frequency <= @to.frequency
  claim if frequency == @from.frequency { result == @from.level }
  claim if frequency == @to.frequency { result == @to.level }
  claim min(@from.level, @to.level) <= result <= max(@from.level, @to.level)

  if frequency == @from.frequency { return @from.level }
  if frequency == @to.frequency { return @to.level }

  rise = (@to.level - @from.level).units
  part = (F64(rise) * @fraction_at(frequency, scale)).round().to_int(min(rise, 0), max(rise, 0))
    else panic("a fraction of a segment is from 0 to 1")
  @from.level + Decibels.units(part)
}

fn Segment.fraction_at(self, frequency: Frequency, scale: Scale) -> F64 {
  start = F64(@from.frequency.units)
  offset = F64((frequency - @from.frequency).units)
  width = F64((@to.frequency - @from.frequency).units)
  match scale {
    :linear => offset / width

    // This is ln(frequency / from) / ln(to / from), in a form that's accurate on a narrow segment.
    :log => (offset / start).log1p() / (width / start).log1p()
  }
}
