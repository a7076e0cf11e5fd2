import ./helpers { point }

fn antenna(scale: Scale) -> Correction {
  Correction { scale, rows: [point(10, 20), point(40, 10), point(160, 16)] }
}

test "a table gives its own rows exactly" {
  factors = antenna(each(Scale.all))
  for row in factors.rows { expect factors.at(row.frequency) == row.level }
}

test "a table is interpolated on its declared scale" {
  expect antenna(:log).at(20) == 15 and antenna(:log).at(80) == 13
  expect antenna(:linear).at(20) == 16.667 and antenna(:linear).at(80) == 12
}

test "a table says nothing a millihertz beyond its ends" {
  factors = antenna(each(Scale.all))
  expect factors.at(9.999_999_999) is none and factors.at(160.000_000_001) is none
}
