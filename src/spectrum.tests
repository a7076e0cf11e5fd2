import ./helpers { point }

test "the conducted class B slope has its published values" {
  slope = Segment { from: point(0.15, 66), to: point(0.5, 56) }
  expect slope.level_at(0.2, :log) == 63.611
  expect slope.level_at(0.3, :log) == 60.243
  expect slope.level_at(0.4, :log) == 57.853
  expect slope.level_at(0.325, :linear) == 61
}

test "each decade of a log segment rises as much" {
  line = Segment { from: point(1, 0), to: point(1000, 30) }
  expect line.level_at(10, :log) == 10 and line.level_at(100, :log) == 20
}

test "the narrowest and widest segments are interpolated" {
  scale = each(Scale.all)
  narrow = Segment { from: point(2_999_999.999_999_998, -1000), to: point(3_000_000, 1000) }
  expect narrow.level_at(2_999_999.999_999_999, scale) == 0

  wide = Segment { from: point(0.000_000_001, -1000), to: point(3_000_000, 1000) }
  expect wide.level_at(2_999_999.999_999_999, scale) == 1000
}

type Kilohertz = Int where 1 <= it <= 1_000_000

test "levels follow the textbook formulas" (
  start: Kilohertz,
  before: Kilohertz,
  after: Kilohertz,
  from: Level,
  to: Level,
  scale: Scale,
) {
  [low, middle, high] = [start, start + before, start + before + after]
  axis = [low, middle, high].map(f => if scale == :log { F64(f).log10() } else { F64(f) })
  expected = F64(from) + F64(to - from) * (axis[1] - axis[0]) / (axis[2] - axis[0])

  segment = Segment {
    from: point(Megahertz.units(low * 1_000_000), from),
    to: point(Megahertz.units(high * 1_000_000), to),
  }

  actual = F64(segment.level_at(Megahertz.units(middle * 1_000_000), scale))

  // This allows half of the last place, and a little for the formula's own error.
  expect (actual - expected).abs() <= 0.00051
}
