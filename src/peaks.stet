// Picks the worst distinct peaks of some sweeps, in one list. A scan by itself is just one sweep. A
// point is worse if its margin is smaller.
import ./judging { Judged, JudgedScan }
import ./spectrum { Cutoff, Frequency }

pub type PeakCount = Int where it >= 1

// `sweep` is the position of the sweep that it was found in.
pub data SweepPeak { sweep: Size, point: Judged }

spec fn are_apart(a: Judged, b: Judged, spacing: Frequency) -> Bool {
  a.frequency - b.frequency >= spacing or b.frequency - a.frequency >= spacing
}

spec fn are_in_frequency_order(points: [Judged?]) -> Bool {
  every j in 0..points.size {
    every i in 0..j {
      if points[i] is some(a) and points[j] is some(b) { a.frequency <= b.frequency }
    }
  }
}

// The point at `at` has a larger margin than `peak`, or has none, or is past an end of the scan.
spec fn is_below(points: [Judged?], at: Int, peak: Judged) -> Bool {
  if 0 <= at < points.size and points[at] is some(other) {
    other.margin > peak.margin
  } else {
    true
  }
}

// The step up to the point at `at` is as wide as the spacing, so it's as if the scan ended there.
spec fn is_cut_before(points: [Judged?], at: Int, spacing: Frequency) -> Bool {
  0 < at < points.size
    and points[at - 1] is some(a)
    and points[at] is some(b)
    and are_apart(a, b, spacing)
}

// The points from `start` up to `end` begin with `peak`, all have its margin, have no cut among
// them, and follow a rise or a cut.
spec fn is_top(points: [Judged?], start: Int, end: Int, peak: Judged, spacing: Frequency) -> Bool {
  0 <= start < end <= points.size
    and points[start] == peak
    and (is_below(points, start - 1, peak) or is_cut_before(points, start, spacing))
    and every i in start..end { points[i] is some(other) and other.margin == peak.margin }
    and every i in start + 1..end { not is_cut_before(points, i, spacing) }
}

// It's a top that's followed by a fall or a cut.
spec fn is_peak_at(
  points: [Judged?],
  start: Int,
  end: Int,
  peak: Judged,
  spacing: Frequency,
) -> Bool {
  is_top(points, start, end, peak, spacing)
    and (is_below(points, end, peak) or is_cut_before(points, end, spacing))
}

spec fn is_peak_of(points: [Judged?], peak: Judged, spacing: Frequency) -> Bool {
  any start in 0..points.size {
    any end in 0..=points.size { is_peak_at(points, start, end, peak, spacing) }
  }
}

spec fn is_worst_at_its_frequency(worst: Judged, points: [Judged?]) -> Bool {
  points.has(worst) and every point in points {
    if point is some(other) and other.frequency == worst.frequency { worst.margin <= other.margin }
  }
}

spec fn is_found_in(sweeps: [JudgedScan], peak: SweepPeak, spacing: Frequency) -> Bool {
  peak.sweep < sweeps.size and is_peak_of(envelope(sweeps[peak.sweep].points), peak.point, spacing)
}

// `a` is worse than `b`. A tie goes to the lower frequency, and then to the earlier sweep.
spec fn outranks(a: SweepPeak, b: SweepPeak) -> Bool {
  if a.point.margin != b.point.margin { return a.point.margin < b.point.margin }
  if a.point.frequency != b.point.frequency { return a.point.frequency < b.point.frequency }
  a.sweep <= b.sweep
}

// A peak may be left out only for a worse one that's listed too close to it, or if the list is full
// of worse ones.
spec fn is_crowded_out(
  peak: SweepPeak,
  listed: [SweepPeak],
  spacing: Frequency,
  count: Int,
) -> Bool {
  any other in listed {
    outranks(other, peak) and not are_apart(other.point, peak.point, spacing)
  } or (listed.size == count and every other in listed { outranks(other, peak) })
}

// No other point of any sweep is closer to `peak`, which is at `at` in its own, than the spacing.
spec fn stands_alone(sweeps: [JudgedScan], at: Int, peak: SweepPeak, spacing: Frequency) -> Bool {
  peak.sweep < sweeps.size
    and 0 <= at < sweeps[peak.sweep].points.size
    and sweeps[peak.sweep].points[at] == peak.point
    and every i in 0..sweeps.size {
      every j in 0..sweeps[i].points.size {
        if (i != peak.sweep or j != at) and sweeps[i].points[j] is some(other) {
          are_apart(other, peak.point, spacing)
        }
      }
    }
}

// Returns up to `count` of all the sweeps' peaks, worst first. Each is found within its own sweep,
// whose points are in order of frequency.
pub fn worst_peaks(sweeps: [JudgedScan], spacing: Frequency, count: PeakCount) -> List<SweepPeak> {
  proved require every sweep in sweeps { are_in_frequency_order(sweep.points) }

  // The worst point of any sweep is at the top of the list.
  claim every sweep in sweeps {
    every point in sweep.points {
      if point is some(judged) { result.size > 0 and result[0].point.margin <= judged.margin }
    }
  }

  claim every peak in result {
    peak.sweep < sweeps.size and sweeps[peak.sweep].points.has(peak.point)
  }

  // Listed peaks keep the required spacing, whichever sweeps they come from.
  claim every j in 0..result.size {
    every i in 0..j { are_apart(result[i].point, result[j].point, spacing) }
  }

  claim result.size <= count

  // A reading that stands alone is listed, unless the list is full of peaks that are at least as
  // bad.
  claim every lone: SweepPeak {
    every at: Size {
      if stands_alone(sweeps, at, lone, spacing) {
        result.has(lone)
          or (result.size == count
            and every peak in result { peak.point.margin <= lone.point.margin })
      }
    }
  }

  // Only a sweep's own peaks are listed, worst first, and none is left out without a reason.
  claim every peak in result { is_found_in(sweeps, peak, spacing) }
  claim every j in 0..result.size {
    every i in 0..j { outranks(result[i], result[j]) }
  }

  claim every peak: SweepPeak {
    if is_found_in(sweeps, peak, spacing) {
      result.has(peak) or is_crowded_out(peak, result, spacing, count)
    }
  }

  // The second sort is stable, so the first settles its ties. That's quicker than one sort by all
  // three keys, since each sweep's peaks are already in order of frequency.
  var ranked = all_peaks(sweeps, spacing)
  ranked.sort_by(peak => (peak.point.frequency, peak.sweep))
  ranked.sort_by_int(peak => peak.point.margin.units)
  listed = space_out(ranked, spacing, count).map(place => ranked[place])

  prove every peak in listed {
    peak.sweep < sweeps.size and sweeps[peak.sweep].points.has(peak.point)
  }

  prove every peak: SweepPeak {
    if is_found_in(sweeps, peak, spacing) {
      listed.has(peak) or is_crowded_out(peak, listed, spacing, count)
    }
  }

  // A reading that stands alone is a peak by itself, and no other is close enough to crowd it out.
  prove every lone: SweepPeak {
    every at: Size {
      if stands_alone(sweeps, at, lone, spacing) {
        is_peak_at(envelope(sweeps[lone.sweep].points), at, at + 1, lone.point, spacing)
          and is_found_in(sweeps, lone, spacing)
          and every peak in listed { peak == lone or are_apart(peak.point, lone.point, spacing) }
      }
    }
  }

  listed
}

// `listed` is the top of `picked`, in the same order. It has the first peak, and just those others
// whose margin is no larger than the cutoff, if there is one.
pub spec fn is_cut_from(listed: [SweepPeak], picked: [SweepPeak], cutoff: Cutoff?) -> Bool {
  listed.size <= picked.size and listed == picked[..listed.size] and every i, peak in picked {
    (i < listed.size)
      == (i == 0 or if cutoff is some(widest) { peak.point.margin <= widest } else { true })
  }
}

// Takes peaks that were picked, worst first, and leaves out those whose margin is larger than
// `cutoff`. The first always stays, since the worst point has to appear in every list.
pub fn near_limit(picked: [SweepPeak], cutoff: Cutoff?) -> [SweepPeak] {
  proved require every j in 0..picked.size {
    every i in 0..j { picked[i].point.margin <= picked[j].point.margin }
  }

  claim is_cut_from(result, picked, cutoff)

  widest = cutoff else return picked
  near = picked.count(peak => peak.point.margin <= widest)
  picked.first_items(max(near, 1))
}

fn all_peaks(sweeps: [JudgedScan], spacing: Frequency) -> List<SweepPeak> {
  // Callers' proofs need to know that each envelope was worked out.
  claim every sweep in sweeps { envelope(sweep.points) returns _ }
  claim every peak in result {
    is_found_in(sweeps, peak, spacing) and sweeps[peak.sweep].points.has(peak.point)
  }

  claim every peak: SweepPeak {
    if is_found_in(sweeps, peak, spacing) { result.has(peak) }
  }

  claim every sweep in sweeps {
    every point in sweep.points {
      if point is some(judged) {
        any peak in result { peak.point.margin <= judged.margin }
      }
    }
  }

  var peaks = List<SweepPeak>()
  for sweep, judged_scan in sweeps {
    invariant every peak: SweepPeak {
      if peak.sweep < sweep and is_found_in(sweeps, peak, spacing) { peaks.has(peak) }
    }

    found = find_peaks(envelope(judged_scan.points), spacing)
    peaks.append(found.map(point => SweepPeak { sweep, point }))
  }

  peaks
}

// Replaces each point with the worst one at its frequency. Otherwise, where a file holds several
// sweeps, each reading of the loudest would stand out from the others as a peak.
fn envelope(points: [Judged?]) -> List<Judged?> {
  claim result.size == points.size
  claim every i in 0..points.size { (result[i] is none) == (points[i] is none) }
  claim every i in 0..points.size {
    if points[i] is some(judged) and result[i] is some(worst) {
      worst.frequency == judged.frequency and is_worst_at_its_frequency(worst, points)
    }
  }

  var worst_at = Map<Frequency, Judged>()
  for point in points {
    judged = point else continue
    if is_worse(judged, worst_at.get(judged.frequency)) { worst_at[judged.frequency] = judged }
  }

  points.map(point => worst_at.get((try point).frequency))
}

fn is_worse(a: Judged?, b: Judged?) -> Bool {
  judged = a else return false
  other = b else return true
  judged.margin < other.margin
}

fn are_neighbors(a: Judged?, b: Judged?, spacing: Frequency) -> Bool {
  a is some(lower) and b is some(higher) and (higher.frequency - lower.frequency).abs() < spacing
}

// A peak is worse than its neighbors, so the flanks of a broad emission don't count. A flat top
// counts once, at its first point.
fn find_peaks(points: [Judged?], spacing: Frequency) -> List<Judged> {
  claim every peak in result { points.has(peak) }
  claim every point in points {
    if point is some(judged) {
      any peak in result { peak.margin <= judged.margin }
    }
  }

  claim every peak in result { is_peak_of(points, peak, spacing) }
  claim every peak: Judged {
    if is_peak_of(points, peak, spacing) { result.has(peak) }
  }

  var peaks = List<Judged>(), top: Judged? = none, previous: Judged? = none
  spec var top_start = 0
  for at, point in points {
    invariant previous == if at == 0 { none } else { points[at - 1] }

    // `top` is a top that reaches this point.
    invariant if top is some(peak) { is_top(points, top_start, at, peak, spacing) }

    // All that's been found is a peak.
    invariant every peak in peaks { is_peak_of(points, peak, spacing) }

    // No top that reaches this point has been missed, and nor has a peak that ended earlier.
    invariant every start in 0..at {
      if points[start] is some(peak) and is_top(points, start, at, peak, spacing) { top == peak }
    }

    invariant every start in 0..at {
      every end in 0..at {
        if points[start] is some(peak) and is_peak_at(points, start, end, peak, spacing) {
          peaks.has(peak)
        }
      }
    }

    if not are_neighbors(previous, point, spacing) {
      // It's as if the scan ended, and began again here.
      if top is some(peak) { peaks.push(peak) }
      top = point
      spec top_start = at
    } else if is_worse(point, previous) {
      top = point
      spec top_start = at
    } else if is_worse(previous, point) and top is some(peak) {
      peaks.push(peak)
      top = none
    }

    previous = point
  }

  if top is some(peak) { peaks.push(peak) }
  peaks
}

// Goes down the ranking, and lists the place of each peak that's clear of those already listed.
fn space_out(ranked: [SweepPeak], spacing: Frequency, count: PeakCount) -> List<Size> {
  claim if ranked.size > 0 { result.size > 0 and result[0] == 0 }
  claim every place in result { place < ranked.size }
  claim every j in 0..result.size {
    every i in 0..j {
      result[i] < result[j] and are_apart(ranked[result[i]].point, ranked[result[j]].point, spacing)
    }
  }

  claim result.size <= count
  claim every at in 0..ranked.size {
    result.has(at)
      or any place in result {
        place < at and not are_apart(ranked[place].point, ranked[at].point, spacing)
      }
      or (result.size == count and every place in result { place < at })
  }

  // Each listed peak is kept under its slot too, so a peak is compared with three others at most.
  var listed = List<Size>(), in_slot = Map<Int, Size>()
  for at, peak in ranked {
    invariant every place in listed { place < at }
    invariant every place in listed { in_slot.get(slot_of(ranked[place].point, spacing)) == place }
    invariant every _, place in in_slot { listed.has(place) }

    if listed.size == count { break }
    slot = slot_of(peak.point, spacing)
    is_crowded = [slot - 1, slot, slot + 1].any(near => {
      in_slot.get(near) is some(place) and are_neighbors(ranked[place].point, peak.point, spacing)
    })

    if not is_crowded {
      listed.push(at)
      in_slot[slot] = at
    }
  }

  listed
}

// Frequencies are divided into slots as wide as the spacing. So a slot has room for only one listed
// peak, and any peak that's too close to it is in the same slot or the next on either side.
fn slot_of(peak: Judged, spacing: Frequency) -> Int { peak.frequency.units / spacing.units }
