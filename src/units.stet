// Reads and writes frequencies and levels.
import ./spectrum { Cutoff, Decibels, Frequency, Level, Megahertz }

pub table Unit | symbol: Str {
  hertz        | "Hz"
  kilohertz    | "kHz"
  megahertz    | "MHz"
  gigahertz    | "GHz"
}

// The last place of each of these is a millihertz, as a Megahertz's is.
type Hertz = Decimal(3)
type Kilohertz = Decimal(6)
type Gigahertz = Decimal(12)

// Instruments export more digits than they measure, so extra places are rounded.
fn read_rounded<D: Decimal>(text: Str) -> D? {
  D.read(text) else D.from_float(try text.to_float(), :half_up)
}

pub fn read_frequency(text: Str, unit: Unit) -> Frequency? {
  millihertz = match unit {
    :hertz => (try read_rounded<Hertz>(text)).units
    :kilohertz => (try read_rounded<Kilohertz>(text)).units
    :megahertz => (try read_rounded<Megahertz>(text)).units
    :gigahertz => (try read_rounded<Gigahertz>(text)).units
  }

  Frequency.of(Megahertz.units(millihertz))
}

pub fn read_level(text: Str) -> Level? { Level.of(try read_rounded<Decibels>(text)) }

// Reads a frequency such as 120kHz.
pub fn read_with_unit(text: Str) -> Frequency? {
  // Every symbol ends in "Hz", so that one is tried last.
  for unit in reverse Unit.all {
    if text.strip_suffix(unit.symbol) is some(number) { return read_frequency(number.trim(), unit) }
  }

  none
}

// Reads a cutoff such as 2.5dB.
pub fn read_cutoff(text: Str) -> Cutoff? {
  number = (try text.strip_suffix("dB")).trim()

  // The range is tested before rounding, which would let a small negative number pass as 0.
  written = try number.to_float()
  if 0 <= written <= 1000 { Cutoff.of(try read_level(number)) } else { none }
}

pub fn write_frequency(frequency: Frequency, unit: Unit) -> Text {
  text = match unit {
    :hertz => Hertz.units(frequency.units).text()
    :kilohertz => Kilohertz.units(frequency.units).text()
    :megahertz => frequency.text()
    :gigahertz => Gigahertz.units(frequency.units).text()
  }

  text.without_trailing_zeros()
}

pub fn in_megahertz(frequency: Frequency) -> Text { frequency.text().without_trailing_zeros() }

pub fn signed(decibels: Decibels) -> Text {
  if decibels > 0 { "+{decibels}" } else { "{decibels}" }
}
