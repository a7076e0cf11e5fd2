// The level that a device's noise mustn't exceed, at each frequency.
import ./spectrum { Band, Frequency, Level, Point, Scale, Segment }

// The segments and the declared gaps can be in any order, and may overlap. A declared gap sets no
// limit and lifts none.
pub type LimitLine {
  pub readonly scale: Scale,
  pub readonly segments: List<Segment>,
  pub readonly declared_gaps: List<Band>,
}
  // The line has no gap that isn't declared.
  claim is_unbroken(rows_of(@segments, @declared_gaps))

// The band of each segment, and of each declared gap.
spec fn rows_of(segments: [Segment], declared_gaps: [Band]) -> [Band] {
  segments.map(segment => Band { from: segment.from.frequency, to: segment.to.frequency })
    + declared_gaps
}

// There are rows on both sides, but none covers what's just above `frequency`. That's so even in a
// gap that's too narrow to hold a reading.
spec fn is_broken_above(rows: [Band], frequency: Frequency) -> Bool {
  any row in rows { row.from <= frequency }
    and any row in rows { frequency < row.to }
    and not any row in rows { row.from <= frequency < row.to }
}

spec fn is_unbroken(rows: [Band]) -> Bool {
  every frequency: Frequency { not is_broken_above(rows, frequency) }
}

// It runs from one row's end to another's start, with no row in between and no gap below.
spec fn is_lowest_gap(gap: Band, rows: [Band]) -> Bool {
  any row in rows { row.to == gap.from }
    and any row in rows { row.from == gap.to }
    and every row in rows { row.to <= gap.from or gap.to <= row.from }
    and every frequency: Frequency {
      if is_broken_above(rows, frequency) { gap.from <= frequency }
    }
}

pub data UndeclaredGap { band: Band }

pub fn LimitLine.new(
  scale: Scale,
  take segments: List<Segment>,
  take declared_gaps: List<Band> = [],
) -> LimitLine {
  // Declaring a gap never removes or changes a segment.
  claim if succeeds {
    result.scale == scale and result.segments == segments and result.declared_gaps == declared_gaps
  }

  // A line is refused only for a gap, and the lowest is named.
  claim if fails UndeclaredGap(gap) { is_lowest_gap(gap.band, rows_of(segments, declared_gaps)) }

  bands = segments.map(segment => Band { from: segment.from.frequency, to: segment.to.frequency })
  if lowest_gap(bands + declared_gaps) is some(band) { fail UndeclaredGap { band } }
  LimitLine { scale, segments, declared_gaps }
}

fn lowest_gap(rows: [Band]) -> Band? {
  claim if result is none { is_unbroken(rows) }
  claim if result is some(gap) { is_lowest_gap(gap, rows) }

  sorted = rows.sorted_by(row => row.from)
  var reached = (try sorted.first()).to
  for at, row in sorted {
    // The rows so far reach just this far, and there's no gap below it.
    invariant any earlier in rows { earlier.to == reached }
    invariant every i in 0..at { sorted[i].to <= reached }
    invariant every frequency: Frequency {
      if frequency < reached { not is_broken_above(rows, frequency) }
    }

    if row.from > reached { return Band { from: reached, to: row.from } }
    reached = max(reached, row.to)
  }

  none
}

pub spec fn are_separate(bands: [Band]) -> Bool {
  every j in 0..bands.size {
    every i in 0..j { bands[i].to < bands[j].from }
  }
}

// Joins the segments that meet or overlap, and returns the bands from the lowest up.
pub fn LimitLine.bands(self) -> List<Band> {
  claim are_separate(result)

  // The bands hold all of each segment, and nothing else. Declared gaps play no part.
  claim every segment in @segments {
    any band in result {
      band.from <= segment.from.frequency and segment.to.frequency <= band.to
    }
  }

  claim every band in result {
    every frequency: Frequency {
      if band.from <= frequency < band.to {
        any segment in @segments { segment.from.frequency <= frequency < segment.to.frequency }
      }
    }
  }

  sorted = @segments.sorted_by(segment => segment.from.frequency)
  var bands = List<Band>()
  for at, segment in sorted {
    invariant every band in bands {
      every i in at..sorted.size { band.from <= sorted[i].from.frequency }
    }

    (from, to) = (segment.from.frequency, segment.to.frequency)
    if bands.last() is some(last) and from <= last.to {
      bands[bands.size - 1] = Band { from: last.from, to: max(last.to, to) }
    } else {
      bands.push(Band { from, to })
    }
  }

  bands
}

pub spec fn LimitLine.applies_at(self, frequency: Frequency) -> Bool {
  any segment in @segments { segment.from.frequency <= frequency <= segment.to.frequency }
}

pub spec fn LimitLine.applies_to_any(self, readings: [Point]) -> Bool {
  any reading in readings { @applies_at(reading.frequency) }
}

// Returns none where no limit applies.
pub fn LimitLine.at(self, frequency: Frequency) -> Level? {
  // Where segments share a frequency, the stricter limit applies.
  claim every segment in @segments {
    if segment.from.frequency <= frequency <= segment.to.frequency {
      result is some(limit) and limit <= segment.level_at(frequency, @scale)
    }
  }

  // No limit is made up.
  claim (result is not none) == @segments.any(segment => segment.covers(frequency))
  claim if result is some(limit) {
    any segment in @segments {
      segment.from.frequency <= frequency <= segment.to.frequency
        and limit == segment.level_at(frequency, @scale)
    }
  }

  // A step never allows more than the level that's written on either side of it.
  claim every segment in @segments {
    (frequency != segment.from.frequency or result is some(start) and start <= segment.from.level)
      and (frequency != segment.to.frequency or result is some(end) and end <= segment.to.level)
  }

  // A reading escapes the limit only in a declared gap, or below or above the whole line.
  claim if result is none {
    any gap in @declared_gaps { gap.from <= frequency <= gap.to }
      or every segment in @segments { frequency < segment.from.frequency }
      or every segment in @segments { frequency > segment.to.frequency }
  }

  @strictest_at(frequency, @scale)
}

// Reads the line as if it had declared `scale`.
pub fn LimitLine.strictest_at(self, frequency: Frequency, scale: Scale) -> Level? {
  claim (result is not none) == @segments.any(segment => segment.covers(frequency))
  claim every segment in @segments {
    if segment.covers(frequency) {
      segment.level_at(frequency, scale) returns _
        and result is some(limit)
        and limit <= segment.level_at(frequency, scale)
    }
  }

  claim if result is some(limit) {
    any segment in @segments {
      segment.covers(frequency) and limit == segment.level_at(frequency, scale)
    }
  }

  var strictest: Level? = none
  for segment in @segments {
    if not segment.covers(frequency) { continue }
    level = segment.level_at(frequency, scale)
    strictest = min(strictest else level, level)
  }

  strictest
}

// Reads the line as the older module does: linearly, and taking the looser limit. This is only for
// explaining changes.
pub fn LimitLine.loosest_at(self, frequency: Frequency) -> Level? {
  claim (result is not none) == @segments.any(segment => segment.covers(frequency))
  claim every segment in @segments {
    if segment.covers(frequency) {
      segment.level_at(frequency, :linear) returns _
        and result is some(limit)
        and limit >= segment.level_at(frequency, :linear)
    }
  }

  claim if result is some(limit) {
    any segment in @segments {
      segment.covers(frequency) and limit == segment.level_at(frequency, :linear)
    }
  }

  var loosest: Level? = none
  for segment in @segments {
    if not segment.covers(frequency) { continue }
    level = segment.level_at(frequency, :linear)
    loosest = max(loosest else level, level)
  }

  loosest
}
