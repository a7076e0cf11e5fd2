import ./corrections { Correction }
import ./helpers { band, flat, point }
import ./judging { Table }
import ./spectrum { Level }

// Its one table adds nothing, and ends at `top`.
fn sweep_of(
  group: Str,
  frequencies: [Frequency],
  level: Level = 0,
  top: Frequency = 1000,
) -> Sweep {
  correction = Correction { scale: :log, rows: [point(1, 0), point(top, 0)] }
  Sweep {
    group,
    scan: "scan",
    tables: [Table { name: "table", correction }],
    readings: frequencies.map(frequency => point(frequency, level)),
  }
}

// The limit is 40 dB from 30 to 90 MHz, and the step is 20 MHz.
fn assessed(take sweeps: List<Sweep>) -> Assessment {
  Survey { limit: LimitLine(:log, [flat(30, 90, 40)]), sweeps }.assess(20)
}

test "a group's sweeps cover the limit together, even if they interleave" {
  assessment = assessed([sweep_of("h", [70]), sweep_of("v", [50, 70]), sweep_of("h", [30, 50, 90])])
  expect assessment.verdict == :passed
  expect assessment.groups
    == [GroupHoles { group: "h", holes: [] }, GroupHoles { group: "v", holes: [] }]
}

test "one group can't fill another's hole" {
  assessment = assessed([sweep_of("v", [30, 50]), sweep_of("V", [50, 70])])
  expect assessment.verdict == :incomplete
  expect assessment.groups.map(group_holes => group_holes.holes) == [[band(50, 90)], []]
}

test "a reading beyond its own sweep's table fills no hole" {
  assessment = assessed([sweep_of("h", [50, 70], top: 60), sweep_of("h", [30])])
  expect assessment.groups == [GroupHoles { group: "h", holes: [band(50, 90)] }]
}

test "a group with no margin at all is still listed" {
  assessment = assessed([sweep_of("h", [50, 70]), sweep_of("v", [20])])
  expect assessment.groups[1] == GroupHoles { group: "v", holes: [band(30, 90)] }
}

test "an incomplete sweep stops a pass, even if the others cover the limit" {
  incomplete = each(sweep_of("h", [50, 70], top: 60), sweep_of("h", [95]))
  assessment = assessed([sweep_of("h", [50, 70]), incomplete])
  expect assessment.verdict == :incomplete and assessment.groups[0].holes.is_empty()
}

test "one sweep that fails is enough, with or without holes or an incomplete sweep" {
  other = each(sweep_of("h", [50, 70]), sweep_of("v", [50]), sweep_of("h", [95]))
  expect assessed([other, sweep_of("h", [50], 40.001)]).verdict == :failed
}
