// These tests call the real C module, except where they set its answer.
import ./helpers { band, flat, point }
import ./judging { Setup }
import ./spectrum { Level, Megahertz, Scale, Segment }

// 20 MHz is a third of the way from 10 to 40 MHz on a linear scale, and halfway on a log one.
fn lab(antenna: Scale = :linear, cable: Scale = :linear, limit: Scale = :linear) -> BasicSetup {
  slope = Segment { from: point(10, 52), to: point(40, 40) }
  judging.basic_setup(
    antenna: Correction { scale: antenna, rows: [point(10, 0), point(40, 6), point(90, 6)] },
    cable: Correction { scale: cable, rows: [point(10, 3), point(40, 0), point(80, 0)] },
    limit: LimitLine(limit, [slope, flat(40, 100, 47)]),
  )
}

const no_shares = Shares { antenna: 0, cable: 0, slope: 0, boundary: 0 }

fn effects(setup: BasicSetup, reading: Point) -> List<Effect> {
  compare(setup, [reading]).changes.map(change => change.effect)
}

test "each cause gets its own share" {
  reading = point(20, 44)  // The older module gives it a margin of 0.
  expect effects(lab(), reading).is_empty()
  expect effects(lab(antenna: :log), reading) == [:moved(-1, Shares { ..no_shares, antenna: -1 })]
  expect effects(lab(cable: :log), reading) == [:moved(0.5, Shares { ..no_shares, cable: 0.5 })]
  expect effects(lab(limit: :log), reading) == [:moved(-2, Shares { ..no_shares, slope: -2 })]
  expect effects(lab(:log, :log, :log), reading)
    == [:moved(-2.5, Shares { antenna: -1, cable: 0.5, slope: -2, boundary: 0 })]
}

test "a pass on a step is lost to the boundary" {
  comparison = compare(lab(limit: each(Scale.all)), [point(40, 36)])
  expect comparison.is_lost_pass()
  expect comparison.changes == [
    Change {
      frequency: 40,
      old_margin: 5,
      effect: :moved(-2, Shares { ..no_shares, boundary: -7 }),
    },
  ]
}

test "a pass beyond a table is lost, even where there was no margin" {
  limited = compare(lab(), [point(50, 0), point(85, 0)])
  expect limited.is_lost_pass()
  expect limited.changes == [Change { frequency: 85, old_margin: 41, effect: :withdrawn }]

  unlimited = compare(lab(), [point(5, 0), point(50, 0)])
  expect unlimited.is_lost_pass() and unlimited.changes.is_empty()
}

test "an old failure isn't a lost pass, whatever it is now" {
  cleared = compare(lab(cable: :log), [point(20, 44.25)])
  expect cleared.old_verdict == :failed
    and cleared.judged_scan.verdict == :passed
    and not cleared.is_lost_pass()
  expect not compare(lab(), [point(20, 90)]).is_lost_pass()
}

test "an old margin that the causes don't explain is refused" {
  Legacy.compare.answer_next(OldResult { passed: true, margins: [each(0.001, 2)] })
  expect compare(lab(antenna: :log), [point(20, 44)]) fails Unexplained.margin(20)

  Legacy.compare.answer_next(OldResult { passed: false, margins: [none] })
  expect compare(lab(), [point(20, 44)]) fails Unexplained.margin(20)
}

test "an old verdict that doesn't fit its margins is refused" {
  Legacy.compare.answer_next(
    each(OldResult { passed: false, margins: [0] }, OldResult { passed: true, margins: [0, 0] })
  )
  expect compare(lab(), [point(20, 44)]) fails Unexplained.verdict
}

// There are few frequencies, so that readings often land on rows, steps and the ends of tables.
type Step = Int where 1 <= it <= 12

data DrawnTable {
  scale: Scale,
  start: Step,
  first: Level,
  second: (Step, Level),
  more: List<(Step, Level)>,
}

data DrawnSegment { start: Step, width: Step, from: Level, to: Level }

// One step's width, from a millihertz to a gigahertz.
type Pitch = Int where 1 <= it <= 1_000_000_000_000

fn DrawnTable.build(self, pitch: Pitch) -> Correction {
  var rows: List<Point> = [point(Megahertz.units(@start * pitch), @first)], at = Int(@start)
  for (step, level) in [@second] + @more.first_items(20) {
    at += step
    rows.push(point(Megahertz.units(at * pitch), level))
  }

  Correction { scale: @scale, rows }
}

fn DrawnSegment.build(self, pitch: Pitch) -> Segment {
  Segment {
    from: point(Megahertz.units(@start * pitch), @from),
    to: point(Megahertz.units((@start + @width) * pitch), @to),
  }
}

test "every change in a made-up scan is explained" (
  antenna: DrawnTable,
  cable: DrawnTable,
  scale: Scale,
  segments: List<DrawnSegment>,
  pitch: Pitch,
  level: Level,
) {
  // This declares whatever gaps the segments leave.
  everywhere = band(Megahertz.units(pitch), Megahertz.units(25 * pitch))
  setup = judging.basic_setup(
    antenna: antenna.build(pitch),
    cable: cable.build(pitch),
    limit: LimitLine(scale, segments.map(segment => segment.build(pitch)), [everywhere]),
  )

  readings = List.filled_by(25, i => point(Megahertz.units((i + 1) * pitch), level))
  comparison = compare(setup, readings)  // This fails if any share is off by 0.001 dB.

  past = Legacy.compare(readings, setup.antenna().rows, setup.cable().rows, setup.limit.segments)
  for i, reading in readings {
    is_changed = past.margins[i] != comparison.judged_scan.points[i].map(judged => judged.margin)
    expect comparison.changes.count(change => change.frequency == reading.frequency)
      == if is_changed { 1 } else { 0 }
  }

  // The slope's share is what the margin would lose if the limit were declared linear.
  linear = Setup { ..setup, limit: LimitLine(:linear, setup.limit.segments, [everywhere]) }
  for change in comparison.changes {
    :moved(now, shares) = change.effect else continue
    expect linear.judge(point(change.frequency, level))?.margin == now - shares.slope
  }
}
