// Picks the worst distinct peaks of a scan. A point is worse if its margin is smaller.
import ./assessment { Judged }
import ./spectrum { Frequency }

pub type PeakCount = Int where it >= 1

spec fn are_apart(a: Judged, b: Judged, spacing: Frequency) -> Bool {
  a.frequency - b.frequency >= spacing or b.frequency - a.frequency >= spacing
}

// Takes the points in order of frequency, and returns up to `count` peaks, worst first.
pub fn worst_peaks(points: [Judged?], spacing: Frequency, count: PeakCount) -> List<Judged> {
  // The worst point always appears, at the top of the list.
  claim every point in points {
    if point is some(judged) { result.size > 0 and result[0].margin <= judged.margin }
  }

  claim every peak in result { points.has(peak) }

  // Listed peaks keep the required spacing.
  claim every j in 0..result.size {
    every i in 0..j { are_apart(result[i], result[j], spacing) }
  }

  claim result.size <= count

  space_out(find_peaks(points).sorted_by(peak => peak.margin), spacing, count)
}

fn is_worse(a: Judged?, b: Judged?) -> Bool {
  judged = a else return false
  other = b else return true
  judged.margin < other.margin
}

// A peak is worse than the points on either side, so the flanks of a broad emission don't count.
// A flat top counts once, at its first point.
fn find_peaks(points: [Judged?]) -> List<Judged> {
  claim every peak in result { points.has(peak) }
  claim every point in points {
    if point is some(judged) {
      any peak in result { peak.margin <= judged.margin }
    }
  }

  var peaks = List<Judged>(), top: Judged? = none, previous: Judged? = none
  for point in points {
    invariant if top is some(peak) { previous is some(last) and last.margin == peak.margin }

    if is_worse(point, previous) {
      top = point
    } else if is_worse(previous, point) and top is some(peak) {
      peaks.push(peak)
      top = none
    }

    previous = point
  }

  if top is some(peak) { peaks.push(peak) }
  peaks
}

// Goes down the ranking, and lists each peak that's clear of those already listed.
fn space_out(ranked: [Judged], spacing: Frequency, count: PeakCount) -> List<Judged> {
  claim if ranked.size > 0 { result.size > 0 and result[0] == ranked[0] }
  claim every peak in result { ranked.has(peak) }
  claim every j in 0..result.size {
    every i in 0..j { are_apart(result[i], result[j], spacing) }
  }

  claim result.size <= count

  var listed = List<Judged>()
  for peak in ranked {
    if listed.size == count { break }
    if listed.all(other => (peak.frequency - other.frequency).abs() >= spacing) {
      listed.push(peak)
    }
  }

  listed
}
