// These tests call the real C module, and pin its behavior, faults included.
import ./helpers { flat, point }

const no_correction = [Point { frequency: 0.01, level: 0 }, Point { frequency: 1000, level: 0 }]

test "the older module adds both corrections, interpolated linearly" {
  antenna = [point(10, 10), point(100, 19), point(1000, 19)]
  cable = [point(10, 1), point(110, 2)]
  expect Legacy.compare([point(20, 25)], antenna, cable, [flat(10, 100, 40)])
    == OldResult { passed: true, margins: [2.9] }
}

test "the older module draws a sloped limit linearly" {
  slope = Segment { from: point(0.15, 66), to: point(0.5, 56) }
  expect Legacy.compare([point(0.325, 61.5)], no_correction, no_correction, [slope])
    == OldResult { passed: false, margins: [-0.5] }
}

test "the older module takes the looser limit at a step" {
  limit = [flat(30, 230, 30), flat(230, 500, 37), flat(500, 1000, 35)]
  expect Legacy.compare([point(230, 37), point(500, 36)], no_correction, no_correction, limit)
    == OldResult { passed: true, margins: [0, 1] }
}

test "the older module carries on beyond a table" {
  antenna = [point(100, 10), point(200, 20)]
  expect Legacy.compare([point(50, 0), point(300, 0)], antenna, no_correction, [flat(30, 500, 30)])
    == OldResult { passed: true, margins: [20, 10] }
}

test "the older module doesn't pass a scan that has no limit" {
  expect Legacy.compare([point(5, 0)], no_correction, no_correction, [flat(30, 500, 30)])
    == OldResult { passed: false, margins: [none] }
  expect Legacy.compare([], no_correction, no_correction, [])
    == OldResult { passed: false, margins: [] }
}
