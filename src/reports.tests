// The numbers here were worked out by hand. The past margins come from the real C module.
import ./helpers { flat, point }
import ./limits { LimitLine }
import ./spectrum { Segment }

// At 20 MHz, each cause has a share of a different size. There's a step of 7 dB at 40 MHz. The
// antenna table starts after the cable table does, and ends after it too.
fn lab() -> BasicSetup {
  slope = Segment { from: point(10, 52), to: point(40, 40) }
  judging.basic_setup(
    antenna: Correction { scale: :log, rows: [point(10, 0), point(40, 6), point(90, 6)] },
    cable: Correction {
      scale: :log,
      rows: [point(5, 3), point(10, 3), point(40, 0), point(80, 0)],
    },
    limit: LimitLine(:log, [flat(4, 10, 52), slope, flat(20, 21, 47.75), flat(40, 100, 47)]),
  )
}

fn compared(readings: [Point]) -> Text {
  compare_report("scan", lab(), readings, changes.compare(lab(), readings))
}

// Returns the lines that follow the scan's name.
fn reasons(readings: [Point]) -> List<Text> {
  comparison = changes.compare(lab(), readings)
  expect comparison.is_lost_pass()
  lost_pass_report("scan", lab(), readings, comparison).lines()[1..].map(line => Text(line.trim()))
}

test "each share is in its own cause's column" {
  expect compared([point(20, 44), point(40, 36), point(50, 0)]) == """
    scan: was PASS, now FAIL
      3 readings from 20 to 50 MHz
      2 readings over the limit
      2 margins changed
      MHz     was     now  antenna   cable   slope  boundary
       20   0.000  -2.500   -1.000  +0.500  -1.750    -0.250
       40  +5.000  -2.000        -       -       -    -7.000

    """
}

test "a margin that's withdrawn names each table that it's beyond" {
  expect compared([2, 3, 7, 85, 95].map(frequency => point(spectrum.Megahertz(frequency), 0)))
    == """
      scan: was PASS, now INCOMPLETE
        5 readings from 2 to 95 MHz
        4 readings beyond the antenna table, which covers 10 to 90 MHz
        4 readings beyond the cable table, which covers 5 to 80 MHz
        2 readings where no limit applies
        3 margins changed
        MHz      was   now  antenna   cable  slope  boundary
          7  +49.000  none   beyond       -      -         -
         85  +41.000  none        -  beyond      -         -
         95  +41.000  none   beyond  beyond      -         -

      """
}

test "a scan with no changes has no table" {
  expect compared([point(50, 0), point(60, 0)])
    == "scan: was PASS, now PASS\n  2 readings from 50 to 60 MHz\n  0 margins changed\n"
}

test "a lost pass names each cause beside its own share, even one that helped" {
  expect reasons([point(20, 44)]) == [
    "20 MHz went from 0.000 to -2.500 dB: antenna table -1.000, cable table +0.500, slope -1.750, boundary -0.250",
  ]
}

test "a lost pass is blamed on its worst margin, and not on the first or the largest change" {
  at_step = "40 MHz went from +4.000 to -3.000 dB: boundary -7.000"
  expect reasons([point(20, each(0, 44)), point(40, 37), point(40, 35)]) == [at_step]

  [reason] = reasons([point(20, 44), point(40, 35)]) else panic("there's one reason")
  expect reason.starts_with("20 MHz went from 0.000 to -2.500 dB")
}

test "of two margins that tie, a lost pass is blamed on the lower frequency" {
  [reason] = reasons([point(20, 43.5), point(40, 36)]) else panic("there's one reason")
  expect reason.starts_with("20 MHz went from +0.500 to -2.000 dB")
}

test "a scan that only outruns a table isn't blamed on a margin that still passes" {
  on_step = point(40, each(0, 34))  // The second is exactly on the stricter limit.

  // No limit applies at 101 MHz, so that reading has no change of its own.
  expect reasons([on_step, point(each(95, 101), 0)]) == [
    "1 reading beyond the antenna table, which covers 10 to 90 MHz",
    "1 reading beyond the cable table, which covers 5 to 80 MHz",
  ]
}

test "a scan that's over the limit and outruns a table gets both reasons" {
  expect reasons([point(7, 0), point(40, 34.001)]) == [
    "40 MHz went from +6.999 to -0.001 dB: boundary -7.000",
    "1 reading beyond the antenna table, which covers 10 to 90 MHz",
  ]
}
