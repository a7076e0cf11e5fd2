// The level that a device's noise mustn't exceed, at each frequency.
import ./spectrum { Band, Frequency, Level, Scale, Segment }

// The segments can be in any order, and may touch, overlap or leave gaps. A declared gap sets no
// limit and lifts none.
pub data LimitLine { scale: Scale, segments: List<Segment>, declared_gaps: List<Band> = [] }

// Returns none where no limit applies.
pub fn LimitLine.at(self, frequency: Frequency) -> Level? {
  // Where segments share a frequency, the stricter limit applies.
  claim every segment in @segments {
    if segment.from.frequency <= frequency <= segment.to.frequency {
      result is some(limit) and limit <= segment.level_at(frequency, @scale)
    }
  }

  // No limit is made up.
  claim (result is not none) == @segments.any(segment => segment.covers(frequency))
  claim if result is some(limit) {
    any segment in @segments {
      segment.from.frequency <= frequency <= segment.to.frequency
        and limit == segment.level_at(frequency, @scale)
    }
  }

  // A step never allows more than the level that's written on either side of it.
  claim every segment in @segments {
    (frequency != segment.from.frequency or result is some(start) and start <= segment.from.level)
      and (frequency != segment.to.frequency or result is some(end) and end <= segment.to.level)
  }

  var strictest: Level? = none
  for segment in @segments {
    if not segment.covers(frequency) { continue }
    level = segment.level_at(frequency, @scale)
    strictest = min(strictest else level, level)
  }

  strictest
}

// Reads the line on `scale`, with the older module's rule for steps. This is only for explaining
// changes.
pub fn LimitLine.loosest_at(self, frequency: Frequency, scale: Scale) -> Level? {
  claim (result is not none) == @segments.any(segment => segment.covers(frequency))
  claim every segment in @segments {
    if segment.covers(frequency) {
      segment.level_at(frequency, scale) returns _
        and result is some(limit)
        and limit >= segment.level_at(frequency, scale)
    }
  }

  claim if result is some(limit) {
    any segment in @segments {
      segment.covers(frequency) and limit == segment.level_at(frequency, scale)
    }
  }

  var loosest: Level? = none
  for segment in @segments {
    if not segment.covers(frequency) { continue }
    level = segment.level_at(frequency, scale)
    loosest = max(loosest else level, level)
  }

  loosest
}
