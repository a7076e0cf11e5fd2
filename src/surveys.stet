// Gives one verdict on a survey, which is a whole test of one device, made of many sweeps.
import ./holes { is_hole }
import ./judging { JudgedScan, Setup, Tables, Verdict, corrected, is_calibrated }
import ./limits { LimitLine }
import ./spectrum { Band, Frequency, Point }

// `scan` is the plan's name for the file that the readings came from.
pub data Sweep { group: Text, scan: Text, tables: Tables, readings: List<Point> }

pub data Survey { limit: LimitLine, sweeps: List<Sweep> } where sweeps.size > 0

// The holes are listed from the lowest up.
pub data GroupHoles { group: Text, holes: List<Band> }

// The sweeps are in the survey's order, and the groups in order of first appearance.
pub data Assessment { verdict: Verdict, sweeps: List<JudgedScan>, groups: List<GroupHoles> }

pub fn Survey.setup_of(self, sweep: Sweep) -> Setup {
  claim result.tables == sweep.tables and result.limit == @limit

  Setup { tables: sweep.tables, limit: @limit }
}

// The sweep has a reading at `frequency`, which is within all of its own tables and has a limit.
spec fn gives_margin(sweep: Sweep, limit: LimitLine, frequency: Frequency) -> Bool {
  any reading in sweep.readings { reading.frequency == frequency }
    and is_calibrated(sweep.tables, frequency)
    and limit.applies_at(frequency)
}

spec fn Survey.has_margin_at(self, group: Text, frequency: Frequency) -> Bool {
  any sweep in @sweeps {
    sweep.group == group and gives_margin(sweep, @limit, frequency)
  }
}

spec fn Survey.measured_by(self, group: Text) -> [Frequency] {
  claim every frequency: Frequency { result.has(frequency) == @has_margin_at(group, frequency) }

  @sweeps
    .flat_map(sweep => sweep.readings)
    .map(reading => reading.frequency)
    .filter(frequency => @has_margin_at(group, frequency))
}

// It lists just the holes that its group's own readings leave. If there are none, the group has a
// margin within a step of every frequency in a band.
spec fn Survey.lists_own_holes(
  self,
  group_holes: GroupHoles,
  bands: [Band],
  step: Frequency,
) -> Bool {
  measured = @measured_by(group_holes.group)
  holes.rise_without_overlap(group_holes.holes)
    and every hole: Band {
      group_holes.holes.has(hole) == any band in bands { is_hole(hole, band, measured, step) }
    }
    and if group_holes.holes.is_empty() {
      every band in bands { holes.is_covered(band, measured, step) }
    }
}

pub fn Survey.assess(self, step: Frequency) -> Assessment {
  // Each sweep is judged as a scan is, with its own tables.
  claim result.sweeps.size == @sweeps.size
  claim every i, sweep in @sweeps {
    @setup_of(sweep).judge_scan(sweep.readings) returns _
      and result.sweeps[i] == @setup_of(sweep).judge_scan(sweep.readings)
  }

  // Every group is listed, with just the holes that its own readings leave.
  claim every sweep in @sweeps {
    any group_holes in result.groups { group_holes.group == sweep.group }
  }

  claim every group_holes in result.groups {
    any sweep in @sweeps { group_holes.group == sweep.group }
  }

  claim every group_holes in result.groups { @lists_own_holes(group_holes, @limit.bands(), step) }

  claim (result.verdict == :failed) == any sweep in result.sweeps { sweep.verdict == :failed }
  claim (result.verdict == :passed)
    == (every sweep in result.sweeps { sweep.verdict == :passed }
      and every group_holes in result.groups { group_holes.holes.is_empty() })

  // In a test that passes, no reading is beyond one of its own sweep's tables, or over any segment.
  claim if result.verdict == :passed {
    every sweep in @sweeps {
      every reading in sweep.readings {
        is_calibrated(sweep.tables, reading.frequency) and every segment in @limit.segments {
          if segment.from.frequency <= reading.frequency <= segment.to.frequency {
            corrected(sweep.tables, reading)
              <= segment.level_at(reading.frequency, @limit.scale).units
          }
        }
      }
    }
  }

  // In a test that passes, each group has a margin within a step of wherever a limit applies.
  claim if result.verdict == :passed {
    every sweep in @sweeps {
      every segment in @limit.segments {
        every frequency: Frequency {
          if segment.from.frequency <= frequency <= segment.to.frequency {
            any near: Frequency {
              @has_margin_at(sweep.group, near) and -step <= near - frequency <= step
            }
          }
        }
      }
    }
  }

  sweeps = @sweeps.map(sweep => @setup_of(sweep).judge_scan(sweep.readings))
  bands = @limit.bands()
  var groups = List<GroupHoles>()
  by_group = @measured_by_group(sweeps)
  for group, measured in by_group {
    group_holes = GroupHoles { group, holes: holes.find_holes(bands, measured, step) }
    proof holes.same_holes(measured, @measured_by(group), step)
    prove @lists_own_holes(group_holes, bands, step)
    groups.push(group_holes)
  }

  is_complete = sweeps.all(sweep => sweep.verdict == :passed)
    and groups.all(group_holes => group_holes.holes.is_empty())
  verdict: Verdict = if sweeps.any(sweep => sweep.verdict == :failed) {
    :failed
  } else if is_complete {
    :passed
  } else {
    :incomplete
  }

  Assessment { verdict, sweeps, groups }
}

// Gathers the frequencies at which each group has a margin. There's a judged scan for each sweep.
fn Survey.measured_by_group(self, judged_scans: [JudgedScan]) -> Map<Text, List<Frequency>> {
  proved require judged_scans.size == @sweeps.size,
    every i, sweep in @sweeps {
      every frequency: Frequency {
        judged_scans[i].points.any(point => point is some(judged) and judged.frequency == frequency)
          == gives_margin(sweep, @limit, frequency)
      }
    }

  claim every sweep in @sweeps { result.has(sweep.group) }
  claim every group, _ in result {
    any sweep in @sweeps { sweep.group == group }
  }

  claim every group, measured in result {
    every frequency: Frequency { measured.has(frequency) == @has_margin_at(group, frequency) }
  }

  var measured = Map<Text, List<Frequency>>()
  for i, sweep in @sweeps {
    invariant every j in 0..i { measured.has(@sweeps[j].group) }
    invariant every group, found in measured {
      every frequency: Frequency {
        found.has(frequency) == any j in 0..i {
          @sweeps[j].group == group and gives_margin(@sweeps[j], @limit, frequency)
        }
      }
    }

    frequencies = judged_scans[i].points.filter_map(point => point?.frequency)
    prove every frequency: Frequency {
      frequencies.has(frequency) == gives_margin(sweep, @limit, frequency)
    }

    measured.get_or_insert(sweep.group, []).append(frequencies)
  }

  measured
}

// The order of the sweeps changes no verdict, no margin and no hole.
pub proof fn sweep_order_is_ignored(a: Survey, b: Survey, step: Frequency) {
  require is_permutation(a.sweeps, b.sweeps), identical(a.limit, b.limit)
  claim if a.assess(step) returns first and b.assess(step) returns second {
    first.verdict == second.verdict
      and every i in 0..a.sweeps.size {
        every j in 0..b.sweeps.size {
          if a.sweeps[i] == b.sweeps[j] { first.sweeps[i] == second.sweeps[j] }
        }
      }
      and have_same_holes(first.groups, second.groups)
  }

  // Each group measures the same frequencies in either order, so it has the same holes.
  prove every group: Text {
    every frequency: Frequency {
      a.has_margin_at(group, frequency) == b.has_margin_at(group, frequency)
    }
  }

  prove every group: Text {
    every hole: Band {
      every band: Band {
        is_hole(hole, band, a.measured_by(group), step)
          == is_hole(hole, band, b.measured_by(group), step)
      }
    }
  }

  if a.assess(step) returns first and b.assess(step) returns second {
    prove have_same_holes(first.groups, second.groups)
    prove every sweep in first.sweeps { second.sweeps.has(sweep) }

    // A group that's covered in one order is covered in the other.
    prove every x in first.groups + second.groups { x.holes.is_empty() or x.holes.has(x.holes[0]) }
    prove every x in first.groups {
      every y in second.groups {
        if x.group == y.group { x.holes.is_empty() == y.holes.is_empty() }
      }
    }
  }
}

spec fn have_same_holes(first: [GroupHoles], second: [GroupHoles]) -> Bool {
  every a in first {
    every b in second {
      if a.group == b.group {
        every hole: Band { a.holes.has(hole) == b.holes.has(hole) }
      }
    }
  }
}
