# Pine Hollow
season 2027-12-20 through 2028-03-05

site Lakeside 1
  open 2027-12-20 through 2028-03-05
  booked 2027-12-30 departs 2028-01-02  # Okafor
  booked 2028-01-02 departs 2028-01-05  # Lindqvist
  closed 2028-02-27 through 2028-02-28

site Cabin #2
  open 2028-02-28 through 2028-03-02
  booked 2028-02-29 departs 2028-03-02

site Meadow
