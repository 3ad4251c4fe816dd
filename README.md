# campbits

Packs a campground's calendar for a season into one bit per site per night, unpacks it into date
ranges, and finds room for a stay. It refuses a file that's damaged, or that was made for a
different site layout.

    stet build
    tmp/main pack examples/winter.txt --out tmp/winter.camp
    tmp/main unpack tmp/winter.camp --sites examples/winter.txt

The last command prints each site's free nights. Both ends of a range are free.

    season 2027-12-20 through 2028-03-05

    site Lakeside 1
      free 2027-12-20 through 2027-12-29 (10 nights)
      free 2028-01-05 through 2028-02-26 (53 nights)
      free 2028-02-29 through 2028-03-05 (6 nights)

    site Cabin #2
      free 2028-02-28 (1 night)
      free 2028-03-02 (1 night)

    site Meadow
      no free nights

A packed file has no names, so `--sites` gives the site index: today's calendar, or a file with just
its `site` lines. If the names or their order have changed, pack the calendar again. `unpack` uses
nothing else from the index.

`pack` only replaces a file that's empty, or that begins with the five bytes that every packed file
does: `CAMP` and the format's version, 1. The rest may be damaged, or be for another season or
layout. To replace any other file, delete it first.

A file that standard output is redirected to is outside that rule, since the shell chose it. So
`--out /dev/stdout >> FILE` adds to the file, and with `1<> FILE` it writes over its start. A calendar
or an index is spared only if `--sites` would take it, so one with a mistyped line isn't.

An option that takes a value can only be given once, in its long or short form, even if the values
match. A repeat exits with 2, before any file is read or written.

| Exit code | Meaning |
|-|-|
| 1 | The calendar or the index has a mistake |
| 2 | The command line is wrong, `--prefer` names no site, a stay has a night outside the season, or a file can't be read, written or replaced |
| 3 | The packed file is damaged, or isn't one |
| 4 | The packed file was made for a different site layout |
| 5 | `find` answered `no room` |
| 6 | `find` was given a packed file that's out of date |
| 141 | The report's reader stopped early, as `head` does |

## Finding room
    tmp/main pack examples/spring.txt --out tmp/spring.camp
    tmp/main find tmp/spring.camp --sites examples/spring.txt --arrive 2028-02-23 --depart 2028-02-28

The nights come from the packed file alone, and `--sites` is the index, as for `unpack`. A stay
needs each night from its arrival up to its departure, but not the departure's own.

    stay 2028-02-23 departs 2028-02-28 (5 nights)
    fits with 1 move

    site Pine
      stay 2028-02-23 departs 2028-02-26 (3 nights)

    site Alder
      stay 2028-02-26 departs 2028-02-28 (2 nights)

The answer is the first of these that applies.

1. **`fits 3 sites`** lists every site that's free for the whole stay, with the whole free range
   that holds it. The shortest range comes first, so that small gaps are filled and long ones are
   kept to sell. Ties go in the index's order.
2. **`fits with 1 move`** gives a plan with the fewest moves. On arrival and at each move, the party
   takes the site where it can stay longest, counting only the stay's own nights, and stays as long
   as it can. Ties go as in 1. A plan may return to an earlier site.
3. **`no room`** lists the nights of the stay that have no free site, in lines such as
   `nothing free 2028-03-03 (1 night)`. It goes to standard output like the others, but exits with 5.

`find` refuses a bad date or a departure that isn't after the arrival, then whatever `unpack`
refuses, then a file that's out of date, then a `--prefer` that names no site, and then a stay with
any night outside the file's season. A party may depart on the day after the season's last night.

### A file that's out of date
A packed file is out of date if it has a site free on a night that one of that site's `booked` or
`closed` lines in `--sites` takes up. Any night of the file's season counts, even outside the stay.
`find` then exits with 6, and gives the first such site and its earliest such night. Pack the
calendar again. `unpack` doesn't make this check, so it can still read an earlier file.

Nothing else is compared: not nights outside the file's season, dates above the first `site` line,
or `open` and `season` lines. So a canceled booking or a changed `open` line goes unnoticed, and an
index of just `site` lines never makes a file out of date.

### A favorite site
`--prefer NAME` asks for a site. This gives the plan above, with `Cabin #2` in place of `Alder`:

    tmp/main find tmp/spring.camp --sites examples/spring.txt --arrive 2028-02-23 --depart 2028-02-28 \
      --prefer "cabin #2"

NAME is the whole name of a site in the index. Two names match if a calendar would refuse them as a
repeated site, so case, extra spaces and the curl of an apostrophe don't count, but `Cabin` isn't
enough. A name that matches no site, or an empty one, exits with 2. The answer spells the name as
the index does, with no mark.

- **In a list,** the preferred site comes first if it fits, and the others keep their order.
- **In a plan,** on arrival and at each move, the party takes the preferred site if it's free that
  night, and stays as long as it can, **unless that would add a move** to the stay. Otherwise the
  site is chosen as in 2. The party doesn't leave a site early to reach the preferred one.
- **`no room`** is the same as without the option.

## The calendar
It's UTF-8 text, like [examples/winter.txt](examples/winter.txt). Dates are written as YYYY-MM-DD,
and a night goes by the date on which it begins.

| Line | Meaning |
|-|-|
| `season FIRST through LAST` | The nights that are packed. There's one such line |
| `site NAME` | The next site in the index. The dates below it are its own |
| `open FIRST through LAST` | Nights on which the site is open. Without any, it's never free |
| `closed FIRST through LAST` | Nights on which it's closed after all |
| `booked ARRIVAL departs DEPARTURE` | A stay, which doesn't take up the night of its departure |

`through` includes both nights, and one night can be written by itself, as in `closed 2028-02-29`.
A site is free when it's open, not closed and not booked, whatever the order of those lines.
Indentation and blank lines don't matter. `#` begins a comment, except on a `site` line, where it's
part of the name.

All three commands refuse a site that's listed twice. Upper and lower case count as the same, and so
do the marks `'`, `‘` and `’`.

A booking that's been joined on to a comment is part of the comment, since it can't be told from a
canceled one. So in `open 2027-07-01 # July booked 2027-07-01 departs 2027-07-02` it takes up no
nights, and there's no message.

`pack` refuses a name that has the shape of a date anywhere in it, whether or not that day exists,
since it's a sign that two lines have been joined. `Lot 2027-07` and `Open Meadow` are good names.

To switch a site off, put `#` before its line and before each of its dates. A line counts as a
switched-off site if it starts with `#`, after any indentation, and what follows its leading `#`
marks and spaces is the word `site`, in lower case, and at least one more word. `pack` refuses an
`open`, `closed` or `booked` line that comes after one with no real `site` line between them, since
those dates would go to the site above.

That rule can't tell for sure what a comment means. It refuses `# site flooded` above a closure, so
write `# Site flooded`, or put the comment at the end of the dates. And it misses a site line that's
been deleted, or changed in another way, as to `# Site B` or `# old site B`. Those dates still go to
the site above.

`pack` refuses a site that has a `booked` line but no `open` line at all. It may be the end of a
comment that an editor wrapped before the word `site`, which has taken the bookings of the site
above. A site with no dates, or only closures, is fine, and so is a stay on a closed or unopened
night at a site with some `open` line. So the rule misses a wrapped comment that takes only
closures, or that takes an `open` line along with the bookings.

Only `pack` makes these three refusals. `unpack` and `find` take an index with any of these slips.

## The packed file
It has a 49-byte header with the season, the number of sites and a SHA-256 fingerprint of the index,
then the bits, and then a CRC-32. [src/packed_file.stet](src/packed_file.stet) has the layout.

## What's proved
These hold for every input. [src/written.stet](src/written.stet) says what a calendar's lines mean,
[src/guarantees.stet](src/guarantees.stet) has the rules that span `pack` and `unpack`, and
[src/search.stet](src/search.stet) and [src/staleness.stet](src/staleness.stet) have those for `find`.

**Reading a calendar**
- No line is skipped unless it's blank or a comment. Each line of dates is read as the keyword and
  the dates that it spells, and reaches the site above it and no other. A site's name has every
  word after `site`.
- A comment, a blank line, or a line with the right keywords and dates can always be read, unless it
  has a character that isn't allowed, or is a `site` line with no name.
- If every line can be read, `pack` takes the calendar exactly when:
  - it has one season, and from 1 to 4,294,967,295 sites
  - no name is repeated, or has the shape of a date in it
  - each line of dates has a site above it, and a night in the season
  - no dates are left below a switched-off site
  - no site is booked twice for one night
  - each site that has a `booked` line has an `open` line
- If `pack` takes a calendar, `unpack` gets the same site index from it.

**Packing and unpacking**
- Each site gets back exactly the nights of the season on which it's open, not closed and not
  booked, in ranges that are in order and don't touch. Dates are printed just as they're written.
- No unpacked range has a night that a line books. A stay never takes up its departure night.
- A file unpacks against any valid index with the same names in the same order, and against none
  with another fingerprint. Two different indexes could only share a fingerprint through a SHA-256
  collision.
- A file is refused as damaged exactly when its header is impossible, or its size or checksum is
  wrong. That's always so if one byte has changed, or if it has been cut short or added to. Wider
  damage could leave the CRC-32 matching, about once in four billion times.

**Finding room,** with or without `--prefer`
- A site is only offered for nights on which the packed file has it free, and never for one that
  `--sites` shows as booked or closed there.
- A file that unpacks is refused as out of date exactly when it has such a night free. The site and
  the night that are picked for the message are the first, as described above.
- A file is never out of date against the calendar that it was packed from.
- If any sites are free for the whole stay, the answer lists just those, once each, with their whole
  ranges, in the order above.
- A plan covers each night of the stay exactly once, and no other night, and no plan has fewer
  moves. Its sites are chosen by the rules above, ties included.
- If a plan passes the preferred site over on arrival or at a move, then either it isn't free that
  night, or every way to finish the stay from it has more moves.
- `--prefer` means the one site whose name counts as the same, and is refused exactly when there's
  none.
- For a stay in the season, the answer is `no room` exactly when one of its nights has no free site.
  It lists just those nights, in ranges that are in order and don't touch.
- A stay with a night outside the season is refused.

**The commands**
- `unpack` prints the report for the two files that it read, byte for byte, with each site's ranges
  under that site's name. If it refuses them, it prints no nights. It never changes a file.
- `find` prints the answer for the two files that it read and the dates and name in its options,
  byte for byte, with each range or part of a plan under its own site's name. If it refuses the
  files, the name or a stay outside the season, it prints no answer. It never changes a file.
- `pack` saves nothing but the packing of the calendar that it read, and only once the system has
  said that the output isn't that calendar. The saving itself is only tested.
- If the output is a file with anything in it, `pack` only saves once it has seen that the file
  begins as a packed one does. If it's a redirected standard output or standard error, `pack` only
  checks that `--sites` wouldn't take the file. Another program could still change the file between
  the check and the save.
- A command that runs only exits with 0 once it has printed its answer, or the save has reported
  success. It exits with 5 exactly when `find` has printed a whole `no room` answer.
- Once the command line has been accepted, files are only refused for the reasons above, a bad line,
  or a failure to read or write.
- No input can make a command panic, though each holds its files in memory, which can run out.

The proofs rely on Stet's libraries for dates, SHA-256, CRC-32 and Unicode, which includes
splitting a line into words.

## What's only tested
- Which names count as the same, and which comments count as switched-off sites.
- Which characters a line or a name may have.
- Reading the command line: that a repeated option is refused, and that a good line is accepted and
  starts its command.
- The messages, which refusal comes first, and which exit code each kind of failure gets.
- The order of the bits in a byte, and that files packed by earlier versions are still read. A
  sample file is compared byte for byte.
- That a save writes the whole packed file or reports a failure, and leaves the old file or the new
  one after a kill, a power cut, a failing disk or another pack at the same time.
- That the calendar is recognized under another name, such as a link.
- Which names mean standard output or standard error, and that a save adds to those.

All three commands are also compared with a separate model, which does its own date arithmetic,
around the turn of the year, leap days and the year 2100.
