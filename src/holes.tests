import ./helpers { band }

test "readings may be exactly the step apart, and no further" {
  expect find_holes([band(30, 60)], [40, 50], 10).is_empty()
  expect find_holes([band(30, 60)], [40, 50], 9.999_999_999)
    == [band(30, 40), band(40, 50), band(50, 60)]
}

test "readings can be in any order, and may repeat" {
  expect find_holes([band(30, 90)], [90, 40, 30, 80, 40, 90], 10) == [band(40, 80)]
}

test "a band with no reading is one hole, however narrow" {
  narrow = band(200, 200.000_000_001)
  expect find_holes([narrow], [199.999_999_999, 200.000_000_002], 10) == [narrow]
  expect find_holes([narrow], [], 10) == [narrow]
  expect find_holes([narrow], [each(narrow.from, narrow.to)], 10).is_empty()
}

test "a reading outside a band neither fills a hole nor widens one" {
  expect find_holes([band(30, 60), band(61, 80)], [29, 45, 61, 81], 10)
    == [band(30, 45), band(45, 60), band(61, 80)]
}
