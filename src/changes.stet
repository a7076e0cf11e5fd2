// Compares the older module's margins with today's, and attributes each change to its causes.
import ./assessment { Assessment, Setup }
import ./corrections { Correction }
import ./legacy { Legacy }
import ./spectrum { Decibels, Frequency, Margin, Point }
import ./units

// How much each cause added to a margin.
pub data Shares { antenna: Decibels, cable: Decibels, slope: Decibels, boundary: Decibels }

pub type Effect =
  | moved(now: Margin, shares: Shares)
  | withdrawn  // The reading is beyond a correction table, so it no longer has a margin.

pub data Change { frequency: Frequency, was: Margin, effect: Effect }

pub data Comparison { had_passed: Bool, assessed: Assessment, changes: List<Change> }

// The older module's answer differs in a way that none of the known causes accounts for.
pub type Unexplained = margin(Frequency) | verdict

pub fn Unexplained.message(self) -> Text {
  match self {
    :margin(frequency) =>
      "the older module's margin at {units.in_megahertz(frequency)} MHz can't be explained"
    :verdict => "the older module's verdict can't be explained"
  }
}

pub fn Comparison.is_lost_pass(self) -> Bool { @had_passed and @assessed.verdict != :passed }

pub fn compare(setup: Setup, readings: [Point]) -> Comparison {
  past = Legacy.compare(readings, setup.antenna.rows, setup.cable.rows, setup.limit.segments)
  if past.margins.size != readings.size { fail Unexplained.verdict }
  was_clear = past.margins.any(margin => margin is not none)
    and not past.margins.any(margin => margin is some(was) and was < 0)
  if past.passed != was_clear { fail Unexplained.verdict }

  var changes = List<Change>()
  for i, reading in readings {
    if explain(setup, reading, past.margins[i]) is some(change) { changes.push(change) }
  }

  Comparison { had_passed: past.passed, assessed: setup.assess(readings), changes }
}

// Returns none if the margin is as it was.
fn explain(setup: Setup, reading: Point, old_margin: Margin?) -> Change? {
  // No change goes unreported.
  claim if succeeds {
    (result is none) == (old_margin == setup.judge(reading).map(judged => judged.margin))
  }

  claim if succeeds and result is some(change) {
    change.frequency == reading.frequency and old_margin == change.was and match change.effect {
      :moved(now, shares) => setup.judge(reading) is some(judged)
        and now == judged.margin
        and now == change.was + shares.antenna + shares.cable + shares.slope + shares.boundary
      :withdrawn => not setup.can_correct(reading.frequency)
    }
  }

  frequency = reading.frequency
  if (old_margin is none) != (setup.limit.at(frequency) is none) {
    fail Unexplained.margin(frequency)
  }

  was = try old_margin
  judged = setup.judge(reading) else return Change { frequency, was, effect: :withdrawn }

  // The shares are worked out with no help from the older module, so this is a real check on both.
  shares = shares_at(setup, frequency)
  if was + shares.antenna + shares.cable + shares.slope + shares.boundary != judged.margin {
    fail Unexplained.margin(frequency)
  }

  if was == judged.margin { return none }
  Change { frequency, was, effect: :moved(judged.margin, shares) }
}

// Replaces the older module's rules one at a time, and measures what each replacement does.
fn shares_at(setup: Setup, frequency: Frequency) -> Shares {
  require setup.can_correct(frequency)

  // A table that the older module read correctly is never blamed.
  claim if setup.antenna.scale == :linear { result.antenna == 0 }
  claim if setup.cable.scale == :linear { result.cable == 0 }
  claim if setup.limit.scale == :linear { result.slope == 0 }

  // A boundary only ever costs margin, and only where two segments share the frequency.
  claim result.boundary <= 0
  claim if result.boundary != 0 {
    any a in setup.limit.segments {
      any b in setup.limit.segments { a != b and a.covers(frequency) and b.covers(frequency) }
    }
  }

  limit = setup.limit
  (some(linear), some(loosest), some(strictest)) = (
    limit.loosest_at(frequency, :linear),
    limit.loosest_at(frequency, limit.scale),
    limit.at(frequency),
  ) else panic("a reading that has a margin has a limit")

  Shares {
    antenna: table_share(setup.antenna, frequency),
    cable: table_share(setup.cable, frequency),
    slope: loosest - linear,
    boundary: strictest - loosest,
  }
}

// A larger correction leaves a smaller margin.
fn table_share(correction: Correction, frequency: Frequency) -> Decibels {
  correction.interpolate(frequency, :linear) - correction.interpolate(frequency, correction.scale)
}
