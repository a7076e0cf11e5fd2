import ./helpers { flat, point }

// The corrections add 11 dB, and both tables cover 30 to 900 MHz.
fn lab() -> BasicSetup {
  basic_setup(
    antenna: Correction { scale: :log, rows: [point(30, 9.9), point(2000, 9.9)] },
    cable: Correction { scale: :linear, rows: [point(1, 1.1), point(900, 1.1)] },
    limit: LimitLine(:log, [flat(40, 230, 30), flat(230, 1000, 37)]),
  )
}

test "a margin is the limit less the corrected reading" {
  expect lab().judge(point(100, 15.5))
    == Judged { frequency: 100, level: 26.5, limit: 30, margin: 3.5 }
}

test "a level on the limit passes, and one just over it fails" {
  expect lab().judge_scan([point(100, 0), point(230, 19)]).verdict == :passed
  expect lab().judge_scan([point(100, 0), point(230, 19.001)]).verdict == :failed
}

test "a quiet scan beyond either table is incomplete, whether or not a limit applies there" {
  beyond = each(point(29.999, -50), point(900.001, -50), point(2500, -50))
  expect lab().judge_scan([point(100, 0), beyond]).verdict == :incomplete
}

test "a scan that's over the limit fails even if it's also beyond a table" {
  expect lab().judge_scan([point(100, 20), point(950, 0)]).verdict == :failed
}

test "a point with no limit isn't judged, and a scan needs one that is" {
  expect lab().judge_scan([point(35, 90), point(100, 0)]).verdict == :passed
  expect lab().judge_scan([point(35, 0)]).verdict == :incomplete
  expect lab().judge_scan([]).verdict == :incomplete
}

fn with_tables(corrections: [Correction], limit: spectrum.Level = 40) -> Setup {
  Setup {
    tables: corrections.map(correction => Table { name: "table", correction }),
    limit: LimitLine(:log, [flat(1, 1000, limit)]),
  }
}

test "each table is interpolated on its own scale, and rounded before it's added" {
  rows: List<Point> = [point(10, 0), point(40, 1)]
  (linear, log) = (Correction { scale: :linear, rows }, Correction { scale: :log, rows })
  expect with_tables([linear]).judge(point(20, 0))?.level == 0.333
  expect with_tables([linear, log, linear, linear]).judge(point(20, 0))?.level == 1.499
}

test "a reading beyond any one of eight tables has no margin" {
  var corrections = List.filled(8, Correction { scale: :log, rows: [point(1, 1), point(900, 1)] })
  corrections[each(0..8)] = Correction { scale: :log, rows: [point(1, 1), point(100, 1)] }
  judged_scan = with_tables(corrections).judge_scan([point(100, 0), point(100.001, 90)])
  expect judged_scan.verdict == :incomplete
  expect judged_scan.points.map(judged => judged?.margin) == [32, none]
}

test "eight tables at the end of their range still give a margin" {
  (level, margin): (Level, Margin) = each((1000, -10_000), (-1000, 10_000))
  extreme = Correction { scale: :log, rows: [point(1, level), point(900, level)] }
  expect with_tables(List.filled(8, extreme), -level).judge(point(5, level))?.margin == margin
}
