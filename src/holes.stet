// Finds the stretches of a limit line that weren't measured.
import ./limits
import ./spectrum { Band, Frequency }

// It runs between two successive marks that are more than `step` apart, where the marks are the
// band's ends and what was measured within it. A band in which nothing was measured is one hole.
pub spec fn is_hole(hole: Band, band: Band, measured: [Frequency], step: Frequency) -> Bool {
  if every frequency in measured { frequency < band.from or band.to < frequency } {
    return hole == band
  }

  band.from <= hole.from
    and hole.to <= band.to
    and (hole.from == band.from or measured.has(hole.from))
    and (hole.to == band.to or measured.has(hole.to))
    and every frequency in measured { frequency <= hole.from or hole.to <= frequency }
    and hole.to - hole.from > step
}

pub spec fn is_covered(band: Band, measured: [Frequency], step: Frequency) -> Bool {
  every frequency: Frequency {
    if band.from <= frequency <= band.to {
      any near in measured {
        band.from <= near <= band.to and -step <= near - frequency <= step
      }
    }
  }
}

pub spec fn rise_without_overlap(holes: [Band]) -> Bool {
  every j in 0..holes.size {
    every i in 0..j { holes[i].to <= holes[j].from }
  }
}

// Returns the holes from the lowest up. `measured` can be in any order, and may have repeats.
pub fn find_holes(bands: [Band], measured: [Frequency], step: Frequency) -> List<Band> {
  claim every hole: Band {
    result.has(hole) == any band in bands { is_hole(hole, band, measured, step) }
  }

  claim if limits.are_separate(bands) { rise_without_overlap(result) }

  // With no hole, nothing in a band is further than the step from what was measured.
  claim if result.is_empty() {
    every band in bands { is_covered(band, measured, step) }
  }

  sorted = measured.sorted()
  var holes = List<Band>()
  for at, band in bands {
    invariant every hole: Band {
      holes.has(hole) == any i in 0..at { is_hole(hole, bands[i], measured, step) }
    }

    invariant if holes.is_empty() {
      every i in 0..at { is_covered(bands[i], measured, step) }
    }

    holes.append(holes_in(band, sorted, step))
  }

  holes
}

fn holes_in(band: Band, sorted: [Frequency], step: Frequency) -> List<Band> {
  proved require every j in 0..sorted.size {
    every i in 0..j { sorted[i] <= sorted[j] }
  }

  claim every hole in result { is_hole(hole, band, sorted, step) }
  claim every hole: Band {
    if is_hole(hole, band, sorted, step) { result.has(hole) }
  }

  claim rise_without_overlap(result)
  claim if result.is_empty() { is_covered(band, sorted, step) }

  start = sorted.partition_point(frequency => frequency < band.from)
  end = sorted.partition_point(frequency => frequency <= band.to)
  if start == end { return [band] }

  var holes = List<Band>(), from = band.from
  for at in start..end {
    invariant from == if at == start { band.from } else { sorted[at - 1] }
    invariant every hole in holes { is_hole(hole, band, sorted, step) and hole.to <= from }
    invariant every hole: Band {
      if is_hole(hole, band, sorted, step) and hole.from < from { holes.has(hole) }
    }

    invariant if holes.is_empty() and at > start {
      every frequency: Frequency {
        if band.from <= frequency <= from {
          any i in start..at { frequency <= sorted[i] <= frequency + step }
        }
      }
    }

    to = sorted[at]
    if to - from > step { holes.push(Band { from, to }) }
    from = to
  }

  if band.to - from > step { holes.push(Band { from, to: band.to }) }
  holes
}

// Holes depend only on which frequencies were measured.
pub proof fn same_holes(a: [Frequency], b: [Frequency], step: Frequency) {
  require every frequency: Frequency { a.has(frequency) == b.has(frequency) }
  claim every hole: Band {
    every band: Band { is_hole(hole, band, a, step) == is_hole(hole, band, b, step) }
  }
}
