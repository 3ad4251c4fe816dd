#!/bin/sh
# Runs the built program, $PROGRAM, on real files in an empty folder.
set -eu

# Runs the program, saves what it prints in the files out and err, and checks its exit code.
expect_exit() {
  expected=$1
  shift
  code=0
  "$PROGRAM" "$@" > out 2> err || code=$?
  [ "$code" = "$expected" ] || { echo "$*: expected $expected, but got $code: $(cat err)"; exit 1; }
}

cat > calendar <<END
season 2027-12-30 through 2028-03-01
site A
  open 2027-12-30 through 2028-03-01
  booked 2028-01-01 departs 2028-02-29
site B
END
cat > report <<END
season 2027-12-30 through 2028-03-01

site A
  free 2027-12-30 through 2027-12-31 (2 nights)
  free 2028-02-29 through 2028-03-01 (2 nights)

site B
  no free nights
END
expect_exit 0 pack calendar --out packed
expect_exit 0 unpack packed --sites calendar
diff report out

# A report that couldn't be written is never taken for a whole one.
if [ -w /dev/full ]; then
  code=0
  "$PROGRAM" unpack packed --sites calendar > /dev/full 2> err || code=$?
  [ "$code" = 2 ]
  code=0
  "$PROGRAM" find packed -s calendar --arrive 2028-01-01 --depart 2028-01-02 > /dev/full 2> err \
    || code=$?
  [ "$code" = 2 ]
fi

printf 'site B\nsite A\n' > reordered
expect_exit 4 unpack packed --sites reordered
diff /dev/null out

head -c 55 packed > cut
expect_exit 3 unpack cut --sites calendar
diff /dev/null out

# The calendar is safe even under another name.
cp calendar original
ln -s calendar symbolic
ln calendar hard
expect_exit 2 pack calendar --out symbolic
expect_exit 2 pack calendar --out hard
cmp calendar original

# It's safe too when it comes through a pipe, which hides the file that it came from.
cat calendar | expect_exit 2 pack /dev/stdin --out calendar
cmp calendar original

# Any other file is safe as well, behind a link, or while standard output is redirected to it.
echo 'Ring the plumber.' > notes
ln -s notes link
expect_exit 2 pack calendar --out link
code=0
"$PROGRAM" pack calendar --out notes >> notes 2> err || code=$?
[ "$code" = 2 ]
[ "$(cat notes)" = 'Ring the plumber.' ]

# An output that's a stream is written to, and isn't waited on in search of a calendar.
"$PROGRAM" pack calendar --out /dev/stdout | cmp - packed
expect_exit 0 pack calendar --out /dev/stdout
cmp out packed

# A standard stream is added to, so its file may have something in it, unless that's a calendar.
for stream in /dev/stdout /dev/fd/1 /dev/stderr /dev/fd/2; do
  echo heading > log
  "$PROGRAM" pack calendar --out "$stream" >> log 2>&1
  { echo heading; cat packed; } | cmp - log
done
code=0
"$PROGRAM" pack calendar --out /dev/stdout >> original 2> err || code=$?
[ "$code" = 2 ]
cmp calendar original

# A named pipe and a device are written to as they are.
mkfifo pipe
timeout 20 cat pipe > piped &
expect_exit 0 pack calendar --out pipe
wait $!
cmp piped packed
expect_exit 0 pack calendar --out /dev/null

# The longest season has every date there is, and the stays here span a century's missing leap day.
awk 'BEGIN {
  print "season 0000-01-01 through 9999-12-31"
  for (site = 0; site < 100; site++) {
    print "site " site "\nopen 0000-01-01 through 9999-12-31\nbooked 2100-02-28 departs 2100-03-01"
  }
}' > long
expect_exit 0 pack long --out packed
[ "$(wc -c < packed)" -eq $((53 + (100 * 3652425 + 7) / 8)) ]
expect_exit 0 unpack packed --sites long
[ "$(grep -c '^  free 0000-01-01 through 2100-02-27 (' out)" -eq 100 ]
[ "$(grep -c '^  free 2100-03-01 through 9999-12-31 (' out)" -eq 100 ]
expect_exit 0 find packed --sites long --arrive 9999-12-30 --depart 9999-12-31
[ "$(grep -c '^  free 2100-03-01 through 9999-12-31 (' out)" -eq 100 ]
expect_exit 5 find packed --sites long --arrive 0000-01-01 --depart 9999-12-31
diff - out <<END
stay 0000-01-01 departs 9999-12-31 (3,652,424 nights)
no room
  nothing free 2100-02-28 (1 night)
END

# The last site is closed on the very last night, which makes the file out of date.
echo 'closed 9999-12-31' >> long
expect_exit 6 find packed --sites long --arrive 0000-01-01 --depart 0000-01-02
diff /dev/null out
grep -q 'site 99 free on the night of 9999-12-31' err

# 500,000 closures each cover nearly all of that season, but its nights are only searched once.
printf 'season 0000-01-01 through 9999-12-31\nsite A\nopen 0000-01-01\n' > shut
expect_exit 0 pack shut --out packed
awk 'BEGIN { for (n = 0; n < 500000; n++) print "closed 0000-01-02 through 9999-12-31" }' >> shut
timeout 60 "$PROGRAM" find packed --sites shut --arrive 0000-01-01 --depart 0000-01-02 > out
[ "$(sed -n 2p out)" = 'fits 1 site' ]

# 10,000 sites each have a stay from the 10th to the 20th of every month, listed latest first.
awk 'BEGIN {
  print "season 2028-01-01 through 2028-12-31"
  for (site = 0; site < 10000; site++) {
    print "site " site "\nopen 2028-01-01 through 2028-12-31"
    for (month = 12; month > 0; month--) {
      printf "booked 2028-%02d-10 departs 2028-%02d-20\n", month, month
    }
  }
}' > wide
expect_exit 0 pack wide --out packed
expect_exit 0 unpack packed --sites wide
[ "$(grep -c '^  free ' out)" -eq 130000 ]
[ "$(grep -c '^  free 2028-02-20 through 2028-03-09 (19 nights)$' out)" -eq 10000 ]
expect_exit 0 find packed --sites wide --arrive 2028-02-25 --depart 2028-03-03
[ "$(sed -n 2p out)" = 'fits 10,000 sites' ]
grep '^site' wide > names
grep '^site' out | cmp - names

# A site's ranges are held in memory together. This one is open on odd days up to the 27th, for
# 1,000 years.
awk 'BEGIN {
  print "season 2000-01-01 through 2999-12-31\nsite A"
  for (year = 2000; year < 3000; year++)
    for (month = 1; month <= 12; month++)
      for (day = 1; day <= 27; day += 2) printf "open %d-%02d-%02d\n", year, month, day
}' > patchy
expect_exit 0 pack patchy --out packed
expect_exit 0 unpack packed --sites patchy
sed -n 's/^  free \(.*\) (1 night)$/open \1/p' out > reopened
grep '^open' patchy | cmp - reopened
expect_exit 5 find packed --sites patchy --arrive 2000-01-01 --depart 3000-01-01
[ "$(grep -c '^  nothing free ' out)" -eq 168000 ]

# Two sites take turns by the half year, so the longest stay moves twice a year. 100 are never open.
awk 'BEGIN {
  print "season 0000-01-01 through 9999-12-31"
  for (site = 0; site < 100; site++) print "site " site
  print "site A"
  for (year = 0; year < 10000; year++) printf "open %04d-01-01 through %04d-06-30\n", year, year
  print "site B"
  for (year = 0; year < 10000; year++) printf "open %04d-07-01 through %04d-12-31\n", year, year
}' > turns
expect_exit 0 pack turns --out packed
expect_exit 0 find packed --sites turns --arrive 0000-01-01 --depart 9999-12-31
[ "$(sed -n 2p out)" = 'fits with 19,999 moves' ]
[ "$(grep -c '^  stay ....-01-01 departs ....-07-01 (18[12] nights)$' out)" -eq 10000 ]

# A preferred site is free whenever B is, and takes its place. It's free on the very first night too,
# but taking it then would add a move.
awk 'BEGIN {
  print "site Old Oak"
  for (year = 0; year < 10000; year++) printf "open %04d-07-01 through %04d-12-31\n", year, year
  print "open 0000-01-01"
}' >> turns
expect_exit 0 pack turns --out packed
expect_exit 0 find packed --sites turns --arrive 0000-01-01 --depart 9999-12-31 --prefer 'old  oak'
[ "$(sed -n 2p out)" = 'fits with 19,999 moves' ]
[ "$(grep -c '^site A$' out)" -eq 10000 ]
[ "$(grep -c '^site Old Oak$' out)" -eq 10000 ]

# Bytes that aren't text name no site.
name=$(printf 'A\377')
expect_exit 2 find packed --sites turns --arrive 0000-01-01 --depart 0000-01-02 --prefer "$name"
diff /dev/null out
grep -qF -e '--prefer: no site is named "A\x{ff}"' err
