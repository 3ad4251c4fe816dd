season 2028-02-20 through 2028-03-10
site Pine
  open 2028-02-20 through 2028-03-20
  booked 2028-02-26 departs 2028-03-01
  closed 2028-03-03 through 2028-03-08
site Cabin #2
  open 2028-02-21 through 2028-02-29
  booked 2028-02-24 departs 2028-02-25
site Alder
  open 2028-02-20 through 2028-03-04
  booked 2028-02-23 departs 2028-02-26
  booked 2028-02-28 departs 2028-03-01
  booked 2028-03-02 departs 2028-03-04
