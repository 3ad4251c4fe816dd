// The files that several end-to-end tests use. The helpers that run them are in ../main.tests.

pub const one_night = "season 2027-07-04\nsite A\nopen 2027-07-04"

pub const winter = """
  # Pine Hollow
  season 2027-12-20 through 2028-03-05

  site Lakeside 1
    open 2027-12-20 through 2028-03-05
    booked 2027-12-30 departs 2028-01-02  # Okafor
    booked 2028-01-02 departs 2028-01-05  # Lindqvist
    closed 2028-02-27 through 2028-02-28

  site Cabin #2
    open 2028-02-28 through 2028-03-02
    booked 2028-02-29 departs 2028-03-02

  site Meadow
  """

pub const spring = """
  season 2028-02-20 through 2028-03-10
  site Pine
    open 2028-02-20 through 2028-03-20
    booked 2028-02-26 departs 2028-03-01
    closed 2028-03-03 through 2028-03-08
  site Cabin #2
    open 2028-02-21 through 2028-02-29
    booked 2028-02-24 departs 2028-02-25
  site Alder
    open 2028-02-20 through 2028-03-04
    booked 2028-02-23 departs 2028-02-26
    booked 2028-02-28 departs 2028-03-01
    booked 2028-03-02 departs 2028-03-04
  """

// It has a byte order mark, CR LF and its season last, and 2100 isn't a leap year.
pub const thaw = "\u{feff}site Birch\r\n"
  + "  booked 2100-02-28 departs 2100-03-02\r\n"
  + "  closed 2100-03-01 through 2100-03-02\r\n"
  + "  open 2100-02-26 through 2100-03-03\r\n"
  + "site Cedar\r\n"
  + "  open 2100-02-28 through 2100-03-02\r\n"
  + "site Cr\u{ea}te 1\r\n"
  + "  open 2100-02-20 through 2100-02-26\r\n"
  + "  open 2100-03-03 through 2100-03-10\r\n"
  + "season 2100-02-26 through 2100-03-03\r\n"

// Lines to build a calendar from.
pub const july = "season 2027-07-01 through 2027-07-10\n"
pub const all_season = "  open 2027-07-01 through 2027-07-10\n"
pub const booking = "  booked 2027-07-03 departs 2027-07-06\n"
pub const late_booking = "  booked 2027-07-08 departs 2027-07-12\n"

// The summer calendar comes in pieces, so that a test can change one site's dates.
pub const pine = "site Pine\n{all_season}  booked 2027-07-01 departs 2027-07-03\n"
pub const nest = "site Eagle’s Nest\n{all_season}"
pub const meadow = "site Meadow\n  closed 2027-07-01 through 2027-07-10\n"
pub const summer = "{july}{pine}{late_booking}{nest}{meadow}"

// A damaged packed file, which a pack may replace.
pub const cut_short = "CAMP\u{1}cut short"
