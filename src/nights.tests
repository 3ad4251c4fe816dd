import ./helpers { stay }

test "a stay ends on the night before its departure" {
  expect "{stay("2027-07-01", "2027-07-04").nights()}" == "2027-07-01 through 2027-07-03"
  expect "{stay("2027-12-31", "2028-01-01").nights()}" == "2027-12-31"
  expect "{stay("2028-02-29", "2028-03-01").nights()}" == "2028-02-29"
}

test "only a leap year has a night between February 28 and March 1" {
  for (year, count) in [(2027, 1), (2028, 2), (2000, 2), (2100, 1)] {
    expect stay("{year}-02-28", "{year}-03-01").nights().count() == count
  }
}

test "a date that doesn't exist, or has another form, isn't read" {
  expect parse_night(each("2027-02-29", "2027-04-31", "2027-13-01", "2027-7-1", "7/1/2027", ""))
    is none
}

test "a night's date reads back as that night" (any_night: Night) {
  expect parse_night("{date_of(any_night)}") == any_night
}
