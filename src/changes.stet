// Compares the older module's margins with today's, and attributes each change to its causes.
import ./corrections { Correction }
import ./judging { BasicSetup, JudgedScan }
import ./legacy { Legacy, OldResult }
import ./limits { LimitLine }
import ./spectrum { Decibels, Frequency, Margin, Point }
import ./units

// How much each cause added to a margin.
pub data Shares { antenna: Decibels, cable: Decibels, slope: Decibels, boundary: Decibels }

pub type Effect =
  | moved(now: Margin, shares: Shares)
  | withdrawn  // The reading is beyond a correction table, so it no longer has a margin.

pub data Change { frequency: Frequency, old_margin: Margin, effect: Effect }

// What the older module made of a scan.
pub type OldVerdict =
  | passed
  | failed
  | not_compared  // No reading has a limit.

pub data Comparison { old_verdict: OldVerdict, judged_scan: JudgedScan, changes: List<Change> }

// The older module's answer differs in a way that none of the known causes accounts for.
pub type Unexplained = margin(Frequency) | verdict

pub fn Unexplained.message(self) -> Text {
  match self {
    :margin(frequency) =>
      "the older module's margin at {units.in_megahertz(frequency)} MHz can't be explained"
    :verdict => "the older module's verdict can't be explained"
  }
}

pub fn Comparison.is_lost_pass(self) -> Bool {
  claim result == (@old_verdict == :passed and @judged_scan.verdict is :failed | :incomplete)

  @old_verdict == :passed and @judged_scan.verdict != :passed
}

// Returns the change that leaves its reading furthest over the limit, or none if no change leaves
// one over it.
pub fn Comparison.worst_excess(self) -> Change? {
  claim if result is some(worst) {
    @changes.has(worst) and worst.effect is :moved(least, _) and least < 0
  }

  claim every change in @changes {
    if change.effect is :moved(now, _) and now < 0 {
      result is some(worst) and worst.effect is :moved(least, _) and least <= now
    }
  }

  worst = try @changes.min_by(change => if change.effect is :moved(now, _) { now } else { 0 })
  if worst.effect is :moved(least, _) and least < 0 { worst } else { none }
}

pub fn compare(setup: BasicSetup, readings: [Point]) -> Comparison {
  // The older module is asked once, about this very scan and these tables.
  claim Legacy.compare.calls.size == 1
  claim before Legacy.compare(scan, antenna, cable, limit) {
    scan == readings
      and antenna == setup.antenna().rows
      and cable == setup.cable().rows
      and limit == setup.limit.segments
  }

  claim if succeeds { result.judged_scan == setup.judge_scan(readings) }
  claim if succeeds {
    any Legacy.compare returned past {
      (result.old_verdict == :passed) == past.passed
        and past.margins.size == readings.size
        and lists_changes_before(readings.size, result.changes, setup, readings, past.margins)
    }
  }

  // A scan is compared just if a limit applies to one of its readings, and it had failed only if
  // the older module put one over the limit.
  claim if succeeds {
    (result.old_verdict != :not_compared) == setup.limit.applies_to_any(readings)
  }

  claim if succeeds and result.old_verdict == :failed {
    any Legacy.compare returned past {
      any margin in past.margins { margin is some(was) and was < 0 }
    }
  }

  // A past pass is lost just if a reading is now over the limit or beyond a table, so there's
  // always a reason to give.
  claim if succeeds and result.old_verdict == :passed {
    result.is_lost_pass()
      == (result.worst_excess() is not none
        or any reading in readings { not setup.can_correct(reading.frequency) })
  }

  // A lost pass is blamed on the worst margin of the whole scan.
  claim if succeeds and result.old_verdict == :passed {
    every point in result.judged_scan.points {
      if point is some(judged) and judged.margin < 0 {
        result.worst_excess() is some(worst)
          and worst.effect is :moved(least, _)
          and least <= judged.margin
      }
    }
  }

  // An answer that follows the older module's known rules is never refused.
  claim if fails {
    any Legacy.compare returned past { not follows_old_rules(past, setup, readings) }
  }

  past = Legacy.compare(readings, setup.antenna().rows, setup.cable().rows, setup.limit.segments)
  if past.margins.size != readings.size { fail Unexplained.verdict }
  is_compared = past.margins.any(margin => margin is not none)
  was_clear = is_compared and not past.margins.any(margin => margin is some(was) and was < 0)
  if past.passed != was_clear { fail Unexplained.verdict }

  var changes = List<Change>()
  for i, reading in readings {
    invariant lists_changes_before(i, changes, setup, readings, past.margins)

    // The older module gave a margin to just the readings that have a limit.
    invariant every j in 0..i {
      (past.margins[j] is not none) == setup.limit.applies_at(readings[j].frequency)
    }

    if explain(setup, reading, past.margins[i]) is some(change) { changes.push(change) }
  }

  judged_scan = setup.judge_scan(readings)

  // A reading that had a margin still has one, unless it's beyond a table.
  prove every i, reading in readings {
    if past.margins[i] is not none and setup.can_correct(reading.frequency) {
      judged_scan.points[i] is not none
    }
  }

  // A margin that's negative now wasn't in a past pass, so it's among the changes.
  prove every point in judged_scan.points {
    if past.passed and point is some(judged) and judged.margin < 0 {
      any change in changes { change.effect is :moved(now, _) and now == judged.margin }
    }
  }

  // A change that leaves a negative margin fails the scan.
  prove every change in changes {
    if change.effect is :moved(now, _) and now < 0 { judged_scan.verdict == :failed }
  }

  old_verdict: OldVerdict = if not is_compared {
    :not_compared
  } else if past.passed {
    :passed
  } else {
    :failed
  }

  Comparison { old_verdict, judged_scan, changes }
}

// Of the readings before `end`, each whose margin changed is listed once and in order, and no other
// is.
spec fn lists_changes_before(
  end: Int,
  changes: [Change],
  setup: BasicSetup,
  readings: [Point],
  old_margins: [Margin?],
) -> Bool {
  changed = range_list(0, end).filter(i => is_changed(setup, readings[i], old_margins[i]))
  changes.size == changed.size and every k, i in changed {
    is_account_of(changes[k], setup, readings[i], old_margins[i])
  }
}

spec fn follows_old_rules(past: OldResult, setup: BasicSetup, readings: [Point]) -> Bool {
  past.margins.size == readings.size
    and every i, reading in readings { is_old_margin(past.margins[i], setup, reading) }
    and past.passed
      == (any margin in past.margins { margin is not none } and every margin in past.margins {
        if margin is some(was) { was >= 0 }
      })
}

// The older module reads everything linearly, and takes the looser limit. Beyond a table, it may
// give any margin.
spec fn is_old_margin(margin: Margin?, setup: BasicSetup, reading: Point) -> Bool {
  frequency = reading.frequency
  if not setup.limit.segments.any(segment => segment.covers(frequency)) { return margin is none }
  was = margin else return false
  if not setup.can_correct(frequency) { return true }
  limit = setup.limit.loosest_at(frequency) else return false
  was
      + reading.level
      + setup.antenna().interpolate(frequency, :linear)
      + setup.cable().interpolate(frequency, :linear)
    == limit
}

spec fn is_changed(setup: BasicSetup, reading: Point, old_margin: Margin?) -> Bool {
  old_margin != setup.judge(reading).map(judged => judged.margin)
}

// The change has the reading's margins from then and now, and puts all of the difference down to
// the right causes.
spec fn is_account_of(
  change: Change,
  setup: BasicSetup,
  reading: Point,
  old_margin: Margin?,
) -> Bool {
  change.frequency == reading.frequency
    and old_margin == change.old_margin
    and match change.effect {
      :moved(now, shares) => setup.judge(reading) is some(judged)
        and now == judged.margin
        and now
          == change.old_margin + shares.antenna + shares.cable + shares.slope + shares.boundary
        and are_measured(shares, setup, reading.frequency)
        and blame_no_bystander(shares, setup, reading.frequency)
        and is_due_to_scale(shares.slope, setup.limit, reading.frequency)
      :withdrawn => not setup.can_correct(reading.frequency)
    }
}

// A table's share is what its own scale takes off a margin. A boundary's is the drop from the
// loosest limit to the strictest, on a linear scale, and the slope's is what the limit's scale adds
// to that.
spec fn are_measured(shares: Shares, setup: BasicSetup, frequency: Frequency) -> Bool {
  setup.antenna().at(frequency) is some(factor)
    and setup.cable().at(frequency) is some(loss)
    and setup.limit.at(frequency) is some(strictest)
    and setup.limit.loosest_at(frequency) is some(old_limit)
    and setup.limit.strictest_at(frequency, :linear) is some(linear)
    and factor + shares.antenna == setup.antenna().interpolate(frequency, :linear)
    and loss + shares.cable == setup.cable().interpolate(frequency, :linear)
    and old_limit + shares.boundary == linear
    and linear + shares.slope == strictest
}

// Whatever the shares' sizes, nobody is sent to look at something that the older module got right.
spec fn blame_no_bystander(shares: Shares, setup: BasicSetup, frequency: Frequency) -> Bool {
  (shares.antenna == 0 or is_between_log_rows(setup.antenna(), frequency))
    and (shares.cable == 0 or is_between_log_rows(setup.cable(), frequency))
    and (shares.slope == 0 or is_on_log_slope(setup.limit, frequency))
    and (shares.boundary == 0 or (shares.boundary < 0 and is_shared(setup.limit, frequency)))
}

// Declaring the same segments linear would take just `share` off today's limit, and so off today's
// margin.
spec fn is_due_to_scale(share: Decibels, limit: LimitLine, frequency: Frequency) -> Bool {
  every linear: LimitLine {
    if linear.scale == :linear and linear.segments == limit.segments {
      if linear.at(frequency) returns level {
        level is some(without) and limit.at(frequency) is some(now) and without + share == now
      }
    }
  }
}

spec fn is_between_log_rows(correction: Correction, frequency: Frequency) -> Bool {
  correction.scale == :log and every row in correction.rows { row.frequency != frequency }
}

spec fn is_on_log_slope(limit: LimitLine, frequency: Frequency) -> Bool {
  limit.scale == :log and any segment in limit.segments {
    segment.from.frequency < frequency < segment.to.frequency
      and segment.from.level != segment.to.level
  }
}

spec fn is_shared(limit: LimitLine, frequency: Frequency) -> Bool {
  any a in limit.segments {
    any b in limit.segments { a != b and a.covers(frequency) and b.covers(frequency) }
  }
}

// Returns none if the margin is as it was.
fn explain(setup: BasicSetup, reading: Point, old_margin: Margin?) -> Change? {
  // No change goes unreported.
  claim if succeeds {
    (result is not none) == is_changed(setup, reading, old_margin)
  }

  claim if succeeds and result is some(change) { is_account_of(change, setup, reading, old_margin) }
  claim if succeeds {
    (old_margin is not none) == setup.limit.applies_at(reading.frequency)
  }

  claim if is_old_margin(old_margin, setup, reading) { succeeds }

  frequency = reading.frequency
  if (old_margin is none) != (setup.limit.at(frequency) is none) {
    fail Unexplained.margin(frequency)
  }

  was = try old_margin
  judged = setup.judge(reading)
    else return Change { frequency, old_margin: was, effect: :withdrawn }

  // The shares are worked out with no help from the older module, so this is a real check on both.
  shares = shares_at(setup, frequency)
  if was + shares.antenna + shares.cable + shares.slope + shares.boundary != judged.margin {
    fail Unexplained.margin(frequency)
  }

  if was == judged.margin { return none }
  Change { frequency, old_margin: was, effect: :moved(judged.margin, shares) }
}

// Replaces the older module's rules one at a time, and measures what each replacement does.
fn shares_at(setup: BasicSetup, frequency: Frequency) -> Shares {
  require setup.can_correct(frequency)
  claim are_measured(result, setup, frequency)
  claim blame_no_bystander(result, setup, frequency)
  claim is_due_to_scale(result.slope, setup.limit, frequency)

  limit = setup.limit
  (some(loosest), some(linear), some(declared)) = (
    limit.loosest_at(frequency),
    limit.strictest_at(frequency, :linear),
    limit.at(frequency),
  ) else panic("a reading that has a margin has a limit")

  Shares {
    antenna: table_share(setup.antenna(), frequency),
    cable: table_share(setup.cable(), frequency),
    slope: declared - linear,
    boundary: linear - loosest,
  }
}

// A larger correction leaves a smaller margin.
fn table_share(correction: Correction, frequency: Frequency) -> Decibels {
  claim result == 0 or is_between_log_rows(correction, frequency)

  correction.interpolate(frequency, :linear) - correction.interpolate(frequency, correction.scale)
}
