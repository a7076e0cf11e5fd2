// Frequencies and levels. Both are exact decimals, so that a point is either on a boundary or not,
// and the parts of a margin add up.

pub type Megahertz = Decimal(9)
pub type Decibels = Decimal(3)

// Radio ends at 3,000 GHz, and no receiver spans anything near 1,000 dB.
pub type Frequency = Megahertz where 0 < it <= 3_000_000
pub type Level = Decibels where -1000 <= it <= 1000

// A limit less a reading and its two corrections. It's negative if the limit is exceeded.
pub type Margin = Decibels where -4000 <= it <= 4000

pub data Point { frequency: Frequency, level: Level }

// A stretch of a line, which includes both of its ends.
pub data Segment { from: Point, to: Point } where from.frequency < to.frequency
