// Frequencies and levels. Both are exact decimals, so that a point is either on a boundary or not,
// and the parts of a margin add up.

pub type Megahertz = Decimal(9)
pub type Decibels = Decimal(3)

// Radio ends at 3,000 GHz, and no receiver spans anything near 1,000 dB.
pub type Frequency = Megahertz where 0 < it <= 3_000_000
pub type Level = Decibels where -1000 <= it <= 1000

// A limit less a reading and up to eight corrections. It's negative if the limit is exceeded.
pub type Margin = Decibels where -10_000 <= it <= 10_000

// The largest margin that counts as near the limit.
pub type Cutoff = Decibels where 0 <= it <= 1000

pub data Point { frequency: Frequency, level: Level }

pub data Band { from: Frequency, to: Frequency } where from < to

// A stretch of a line, which includes both of its ends.
pub data Segment { from: Point, to: Point } where from.frequency < to.frequency

// The frequency axis on which a table's lines are straight.
pub type Scale = linear | log

pub fn Segment.covers(self, frequency: Frequency) -> Bool {
  claim result == not (frequency < @from.frequency or frequency > @to.frequency)

  @from.frequency <= frequency <= @to.frequency
}

// The level is within 0.0005001 dB of the straight line between the segment's ends. Both sides are
// multiplied by the segment's width, so that nothing here is rounded.
spec fn is_on_straight_line(level: Level, segment: Segment, frequency: Frequency) -> Bool {
  width = segment.to.frequency.units - segment.from.frequency.units
  exact = segment.from.level.units * (segment.to.frequency.units - frequency.units)
    + segment.to.level.units * (frequency.units - segment.from.frequency.units)
  -5001 * width <= 10_000 * (level.units * width - exact) <= 5001 * width
}

// Interpolates between the segment's ends, to the nearest 0.001 dB.
pub fn Segment.level_at(self, frequency: Frequency, scale: Scale) -> Level {
  require @from.frequency <= frequency <= @to.frequency
  claim if frequency == @from.frequency { result == @from.level }
  claim if frequency == @to.frequency { result == @to.level }
  claim min(@from.level, @to.level) <= result <= max(@from.level, @to.level)
  claim if scale == :linear { is_on_straight_line(result, self, frequency) }

  if frequency == @from.frequency { return @from.level }
  if frequency == @to.frequency { return @to.level }

  rise = (@to.level - @from.level).units
  offset = (frequency - @from.frequency).units
  width = (@to.frequency - @from.frequency).units
  part = match scale {
    :linear => linear_part(rise, offset, width)
    :log => log_part(rise, offset, width, @from.frequency.units)
  }

  @from.level + Decibels.units(part)
}

fn linear_part(rise: Int, offset: Int, width: Int) -> Int {
  // These follow from the ranges of levels and frequencies, and keep the floats' error small.
  require -2_000_000 <= rise <= 2_000_000, 0 < offset < width <= 3_000_000_000_000_000
  claim 10_000 * (result * width - rise * offset) <= 5001 * width
  claim 10_000 * (rise * offset - result * width) <= 5001 * width

  part_of(rise, F64(offset) / F64(width))
}

// The fraction is ln(frequency / from) / ln(to / from), in a form that's accurate on a narrow
// segment.
fn log_part(rise: Int, offset: Int, width: Int, start: Int) -> Int {
  part_of(rise, (F64(offset) / F64(start)).log1p() / (F64(width) / F64(start)).log1p())
}

fn part_of(rise: Int, fraction: F64) -> Int {
  (F64(rise) * fraction).round().to_int(min(rise, 0), max(rise, 0))
    else panic("a fraction of a segment is from 0 to 1")
}
