// Short ways to write test data.
import ./spectrum { Band, Frequency, Level, Point, Segment }

pub fn point(frequency: Frequency, level: Level) -> Point { Point { frequency, level } }

pub fn band(from: Frequency, to: Frequency) -> Band { Band { from, to } }

pub fn flat(from: Frequency, to: Frequency, level: Level) -> Segment {
  Segment { from: point(from, level), to: point(to, level) }
}
