test "a frequency is the same in every unit" {
  text = each("230100000Hz", "2.301E+08Hz", "230100kHz", "230.1 MHz", "0.2301GHz")
  expect read_with_unit(text) == 230.1
}

test "extra places are rounded" {
  expect read_frequency("229.99999999999997", :megahertz) == 230
  expect read_frequency("30969030.969030969", :hertz) == 30.969_030_969
  expect read_level("-12.3456") == -12.346 and read_level("12.3454") == 12.345
}

test "a tie is rounded away from zero" {
  expect read_level("12.3445") == 12.345 and read_level("-12.3445") == -12.345
  expect read_frequency("1.0005", :hertz) == 0.000_001_001
}

test "the ends of each range are accepted" {
  expect read_with_unit("0.001Hz") == 0.000_000_001 and read_with_unit("3000GHz") == 3_000_000
  expect read_level("1000") == 1000 and read_level("-1000") == -1000
}

test "what isn't a frequency or a level is refused" {
  expect read_with_unit(each("5", "MHz", "0Hz", "-1Hz", "1mHz", "3000.1GHz", "1e300Hz", "nanHz"))
    is none
  expect read_level(each("", "nan", "inf", "1000.001", "-1000.001", "9.91e37", "3 dB")) is none
}

test "what's written reads back" (frequency: Frequency, level: Level) {
  expect read_frequency(in_megahertz(frequency), :megahertz) == frequency
  expect read_level(signed(level)) == level
}

expect in_megahertz(230) == "230" and in_megahertz(0.15) == "0.15"
expect [signed(1.5), signed(0), signed(-0.001)] == ["+1.500", "0.000", "-0.001"]

test "a frequency reads back exactly from any unit" (frequency: Frequency, unit: Unit) {
  expect read_frequency(write_frequency(frequency, unit), unit) == frequency
}

test "a cutoff is from 0 to 1000 dB, and is rounded like a level" {
  expect read_cutoff("0dB") == 0 and read_cutoff("1000dB") == 1000
  expect read_cutoff(each("2.5dB", "2.5 dB", "+2.5dB", "25e-1dB", "2.4995dB", "2.5004dB")) == 2.5
  expect read_cutoff("2.4994dB") == 2.499 and read_cutoff("0.0004dB") == 0
}

test "what isn't a cutoff is refused, even if it would round to one" {
  expect read_cutoff(each("-2dB", "-0.0001dB", "1000.0001dB", "1001dB", "1e300dB")) is none
  expect read_cutoff(each("", "10", "dB", "10db", "10dBuV", "10dBdB", "2,5dB", "nandB", "infdB"))
    is none
}

test "a cutoff reads back" (cutoff: Cutoff) { expect read_cutoff("{cutoff}dB") == cutoff }
