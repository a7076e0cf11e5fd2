import ./helpers { band, flat, point }

test "the stricter limit applies at a step up or down, in either order" {
  var segments: List<Segment> = [flat(30, 230, 30), flat(230, 500, 37), flat(500, 1000, 35)]
  if each(false, true) { segments.reverse() }
  limit = LimitLine(each(Scale.all), segments)
  expect limit.at(230) == 30 and limit.at(230.000_000_001) == 37
  expect limit.at(500) == 35 and limit.at(499.999_999_999) == 37
}

test "the stricter limit applies all through an overlap" {
  slope = Segment { from: point(1, 60), to: point(10_000, 20) }
  limit = LimitLine(:log, [slope, flat(10, 1000, 40)])
  expect limit.at(10) == 40 and limit.at(1000) == 30
}

test "no limit applies in a declared gap or beyond the line" {
  limit = LimitLine(:log, [flat(30, 54, 30), flat(76, 108, 24)], [band(54, 76)])
  expect limit.at(each(29.999, 54.001, 75.999, 108.001)) is none
  expect limit.at(30) == 30 and limit.at(108) == 24
}

test "segments that meet or overlap form one band, in any order" {
  var segments: List<Segment> = [
    flat(30, 65, 40),
    flat(65, 100, 42),
    flat(70, 80, 9),
    flat(90, 120, 9),
  ]
  if each(false, true) { segments.reverse() }
  expect LimitLine(:log, segments).bands() == [band(30, 120)]
}

test "a declared gap adds nothing to a band, and takes nothing from it" {
  gaps: List<Band> = [band(10, 30), band(45, 70), band(90, 200), band(201, 300)]
  expect LimitLine(:log, [flat(200, 201, 35), flat(30, 100, 40)], gaps).bands()
    == [band(30, 100), band(200, 201)]
}

test "segments that are a millihertz apart are two bands" {
  limit = LimitLine(:log, [flat(30, 230, 40), flat(230.000_000_001, 900, 47)], [band(230, 231)])
  expect limit.bands() == [band(30, 230), band(230.000_000_001, 900)]
}
