import ./spectrum { Decibels, Margin, Megahertz }

fn judged_at(megahertz: Int, margin: Int) -> Judged {
  Judged {
    frequency: Megahertz(megahertz),
    level: Decibels(40 - margin),
    limit: 40,
    margin: Decibels(margin),
  }
}

// Makes a scan with a point at 1 MHz, 2 MHz and so on.
fn scan_with(margins: [Int?]) -> List<Judged?> {
  List.filled_by(margins.size, i => margins[i].map(margin => judged_at(i + 1, margin)))
}

fn peaks_of_scan(take points: List<Judged?>, spacing: Frequency, count: PeakCount) -> List<Judged> {
  worst_peaks([JudgedScan { verdict: :passed, points }], spacing, count).map(peak => peak.point)
}

// The default spacing is wider than the scan's step, and too narrow to crowd out a peak.
fn listed(margins: [Int?], spacing: Frequency = 1.5, count: PeakCount = 6) -> List<Int> {
  peaks_of_scan(scan_with(margins), spacing, count).map(peak => peak.frequency.to_int(:down))
}

test "peaks are listed worst first, and a tie goes to the lower frequency" {
  expect listed([3, 9, -1, 9, 3, 9, 2]) == [3, 7, 1, 5]
  expect listed([3, 9, -1, 9, 3, 9, 2], count: 2) == [3, 7]
}

test "a broad emission is one peak, even with a flat top or a ledge" {
  expect listed([9, 5, 5, 1, 1, 1, 4, 4, 9]) == [4]
  expect listed([2, 2, 2]) == [1]
}

test "a sweep whose steps are as wide as the spacing lists its flanks" {
  expect listed([9, 5, 1, 1, 4], spacing: 1) == [3, 4, 5, 2, 1]
  expect listed([9, 5, 1, 1, 4], spacing: 1.000_000_001) == [3]
}

test "peaks may be exactly the spacing apart, and no closer" {
  expect listed([1, 9, 0, 9, 2], spacing: 2) == [3, 1, 5]
  expect listed([1, 9, 0, 9, 2], spacing: 2.000_000_001) == [3]
}

test "a peak that isn't listed doesn't crowd out another" {
  expect listed([0, 9, 1, 9, 2], spacing: 3) == [1, 5]
}

test "a point beside a gap in the limit can be a peak" {
  expect listed([5, 4, none, 3, 2]) == [5, 2]
  expect listed([none, none]).is_empty() and listed([]).is_empty()
}

type FewMargins = Int where -2 <= it <= 2
type Few = Int where 1 <= it <= 6

// Looks outward from a point, past any that equal it, for a better margin or none.
fn is_peak(margins: [Int?], at: Int) -> Bool {
  margin = margins[at] else return false
  left = margins.get(at - 1) else none
  right = margins[at..].first_where(other => other != margin) else none
  (left else 99) > margin and (right else 99) > margin
}

// Each point has its step from the one before, and its margin.
test "the list matches a slow model" (drawn: List<(Few, FewMargins?)>, spacing: Few, count: Few) {
  var points = List<Judged?>(), margins = List<Int?>(), frequencies = List<Int>(), megahertz = 0
  for (step, margin) in drawn {
    // In the model, the scan ends at each step that's as wide as the spacing.
    if step >= spacing {
      margins.push(none)
      frequencies.push(megahertz)
    }

    megahertz += step
    margins.push(margin.map(n => Int(n)))
    frequencies.push(megahertz)
    points.push(margin.map(n => judged_at(megahertz, n)))
  }

  var left = List.filled_by(margins.size, i => i).filter(i => is_peak(margins, i))
  var expected = List<Int>()
  while expected.size < count {
    worst = left.min_by(i => (margins[i] else 99, i)) else break
    expected.push(frequencies[worst])
    left = left.filter(i => (frequencies[i] - frequencies[worst]).abs() >= spacing)
  }

  peaks = peaks_of_scan(points, Megahertz(spacing), count)
  expect peaks.map(peak => peak.frequency.to_int(:down)) == expected
}

// Each item has the margins that were found at one frequency. It's empty where no limit applies.
test "only the worst reading at each frequency decides the peaks" (
  drawn: List<List<FewMargins>>,
  spacing: Few,
  count: Few,
) {
  var points = List<Judged?>()
  for i, margins in drawn {
    if margins.is_empty() { points.push(none) }
    for margin in margins { points.push(judged_at(i + 1, margin)) }
  }

  one_sweep = scan_with(drawn.map(margins => margins.min().map(n => Int(n))))
  expect peaks_of_scan(points, Megahertz(spacing), count)
    == peaks_of_scan(one_sweep, Megahertz(spacing), count)
}

fn kept(margins: [Margin], cutoff: Cutoff?) -> List<Margin> {
  picked =
    margins.map(margin => SweepPeak { sweep: 0, point: Judged { ..judged_at(1, 0), margin } })
  near_limit(picked, cutoff).map(peak => peak.point.margin)
}

test "a cutoff keeps the margins that are no larger, and always the worst" {
  expect kept([-3, 0, 2.5, 2.5, 2.501], 2.5) == [-3, 0, 2.5, 2.5]
  expect kept([3, 3, 4], 2.999) == [3] and kept([3, 3, 4], 3) == [3, 3]
  expect kept([], 0).is_empty()
}

expect kept([1, 10_000], none) == [1, 10_000]

// Returns each listed peak's sweep and frequency.
fn merged(
  sweeps: [List<Int?>],
  spacing: Frequency = 1.5,
  count: PeakCount = 6,
) -> List<(Int, Int)> {
  judged_scans = sweeps.map(margins => JudgedScan { verdict: :passed, points: scan_with(margins) })
  worst_peaks(judged_scans, spacing, count)
    .map(peak => (Int(peak.sweep), peak.point.frequency.to_int(:down)))
}

test "a tie among sweeps goes to the lower frequency, and then to the earlier sweep" {
  expect merged([[9, 9, 9, 2], [2, 9, 9, 2], [2, 9, 9, 9]]) == [(1, 1), (0, 4)]
}

test "a peak that its own sweep would crowd out is listed, if its rival is crowded out first" {
  first: List<Int?> = [9, 9, 1, 9, 2]
  expect listed(first, spacing: 3) == [3]
  expect merged([first, [0, 9]], spacing: 3) == [(1, 1), (0, 5)]
  expect merged([first, [0, 9]], spacing: 3, count: 1) == [(1, 1)]
}

test "a peak is found within its own sweep, even under the flank of a louder one" {
  expect merged([[0, 1, 2, 3, 4], [9, 9, 9, 8, 9]]) == [(0, 1), (1, 4)]
}
