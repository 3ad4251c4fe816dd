# campbits

Packs a campground's calendar for a season into one bit per site per night, and unpacks it into
date ranges. It refuses a file that's damaged, or that was made for a different site layout.

    stet build
    tmp/main pack examples/winter.txt --out tmp/winter.camp
    tmp/main unpack tmp/winter.camp --sites examples/winter.txt

The last command prints each site's free nights. Both ends of a range are free.

    season 2027-12-20 through 2028-03-05

    site Lakeside 1
      free 2027-12-20 through 2027-12-29 (10 nights)
      free 2028-01-05 through 2028-02-26 (53 nights)
      free 2028-02-29 through 2028-03-05 (6 nights)

    site Cabin #2
      free 2028-02-28 (1 night)
      free 2028-03-02 (1 night)

    site Meadow
      no free nights

A packed file has no names, so `--sites` gives the site index: today's calendar, or a file with just
its `site` lines. Only the names and their order count. If they've changed, pack the calendar again.

| Exit code | Meaning |
|-|-|
| 1 | The calendar or the index has a mistake |
| 2 | The command line is wrong, or a file can't be read or written |
| 3 | The packed file is damaged, or isn't one |
| 4 | The packed file was made for a different site layout |

## The calendar
It's UTF-8 text, like [examples/winter.txt](examples/winter.txt). Dates are written as YYYY-MM-DD,
and a night goes by the date on which it begins.

| Line | Meaning |
|-|-|
| `season FIRST through LAST` | The nights that are packed. There's one such line |
| `site NAME` | The next site in the index. The dates below it are its own |
| `open FIRST through LAST` | Nights on which the site is open. Without any, it's never free |
| `closed FIRST through LAST` | Nights on which it's closed after all |
| `booked ARRIVAL departs DEPARTURE` | A stay, which doesn't take up the night of its departure |

`through` includes both nights, and one night can be written by itself, as in `closed 2028-02-29`.
A site is free when it's open, not closed and not booked, whatever the order of those lines.
Indentation and blank lines don't matter. `#` begins a comment, except on a `site` line, where it's
part of the name.

## The packed file
It has a 49-byte header with the season, the number of sites and a SHA-256 fingerprint of the index,
then the bits, and then a CRC-32. [src/packed_file.stet](src/packed_file.stet) has the layout.

## What's proved
Once a calendar's text has been read, these hold for every calendar:
- Packing it and unpacking it gives each site exactly the nights of the season on which it's open,
  not closed and not booked, in ranges that are in order and don't touch.
- No unpacked range has a night that a party has booked. A stay never takes up its departure night.
- A file unpacks against the index that it was made with, and against none with another fingerprint.
  Two different indexes could only share a fingerprint through a SHA-256 collision.
- A file is refused unless its header is possible, and its size and checksum are right.
- The search for a double booking finds one exactly when two of a site's stays share a night.

It's also proved that no input can make either command panic, though both hold their files in
memory, which can run out.

## What's only tested
- Reading the text of a calendar or an index, and the messages for mistakes.
- Turning dates into counts of days and back, printing each site's ranges under its name, and the
  commands' calls of the proved steps. Both commands are compared with a separate model around the
  turn of the year, leap days and the year 2100.
- That the checksum notices damage. Every change to one byte of a sample file is tried.
- That a pack never replaces its own calendar, and leaves the old file or the new one after a kill,
  a power cut, a failing disk or another pack at the same time.
