import ./helpers { night, through }

fn bitmap_of(text: Str) -> List<u8> { of(calendar.read(text)).bitmap }

test "a bitmap, worked by hand" {
  text = """
    season 2028-02-26 through 2028-03-02
    site A
      open 2028-02-26 through 2028-03-02
      booked 2028-02-27 departs 2028-02-29
    site B
      closed 2028-03-01
      open 2028-02-28 through 2028-03-02
    """

  // Read from the right, A's six nights are 111001, and B's are 101100.
  expect bitmap_of(text) == [0b00_111001, 0b1011]
}

test "dates that run over the season's edge don't reach a neighbor's nights" {
  text = """
    season 2027-12-31 through 2028-01-01
    site A
    site B
      open 2027-12-01 through 2028-01-31
    site C
      open 2027-12-31
      booked 2027-12-20 departs 2028-01-05
    site D
    """
  expect bitmap_of(text) == [0b00_00_11_00]
}

const july = """
  season 2027-07-01 through 2027-07-20
  site A
    open 2027-07-18 through 2027-07-20
  site B
    open 2027-07-01 through 2027-07-20
    closed 2027-07-12 through 2027-07-19
  site C
    open 2027-07-01
    open 2027-07-13 through 2027-07-14
  """

test "the run around a night is whole, and stops where a neighbor's nights begin" {
  free = of(calendar.read(july))
  expect free.free_run_at(1, night(each("2027-07-01", "2027-07-05", "2027-07-11")))
    == through("2027-07-01", "2027-07-11")
  expect free.free_run_at(1, night("2027-07-12")) is none
  expect free.free_run_at(1, night("2027-07-20")) == through("2027-07-20", "2027-07-20")
}

test "a night is full when no site is free, and only the nights that are asked about count" {
  free = of(calendar.read(july))
  expect free.full_runs(through("2027-07-01", "2027-07-11")) == []
  expect free.full_runs(through("2027-07-10", "2027-07-20"))
    == [through("2027-07-12", "2027-07-12"), through("2027-07-15", "2027-07-17")]
  expect free.full_runs(through("2027-07-16", "2027-07-16"))
    == [through("2027-07-16", "2027-07-16")]
}

test "the first free night is the earliest, however the runs are ordered or overlap" {
  free = of(calendar.read(july))
  none_free = [through("2027-07-02", "2027-07-12"), through("2027-07-04", "2027-07-05")]
  some_free = [through("2027-07-14", "2027-07-14"), through("2027-07-10", "2027-07-13")]
  expect free.first_free_night(2, none_free) is none
  expect free.first_free_night(2, some_free[..] + none_free) == night("2027-07-13")
}

test "no night outside the season is free, though a neighbor's bit is there" {
  free = of(calendar.read(july))
  expect free.first_free_night(0, [through("2027-07-21", "2027-07-25")]) is none
  expect free.first_free_night(2, [through("2027-06-01", "2027-08-01")]) == night("2027-07-01")
}
