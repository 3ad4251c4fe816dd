# campbits

campbits is a command for campground staff who keep each season's bookings in a text calendar. It
packs that calendar into a small file with one bit per site per night, unpacks the file into the
dates on which each site is free, and finds room for a party's stay. It refuses a file that's
damaged, or that was made for a different site layout.

## From a calendar to a stay
Run `stet build` in this folder to build the program as `tmp/main`.

**1. Write a calendar.** Give the season, and then each site with its dates below it. This one is
[examples/spring.txt](examples/spring.txt).

    season 2028-02-20 through 2028-03-10
    site Pine
      open 2028-02-20 through 2028-03-20
      booked 2028-02-26 departs 2028-03-01
      closed 2028-03-03 through 2028-03-08
    site Cabin #2
      open 2028-02-21 through 2028-02-29
      booked 2028-02-24 departs 2028-02-25
    site Alder
      open 2028-02-20 through 2028-03-04
      booked 2028-02-23 departs 2028-02-26
      booked 2028-02-28 departs 2028-03-01
      booked 2028-03-02 departs 2028-03-04

A site is free on a night when it's open, not closed and not booked. `through` includes both nights.
A booking doesn't take up the night of its departure, so one party can arrive the day another leaves.

**2. Pack it.** This prints nothing if all is well. Pack again whenever the calendar changes.

    tmp/main pack examples/spring.txt --out tmp/spring.camp

**3. Unpack it** to see each site's free nights. A packed file has no names, so `--sites` gives the
*site index*, which is the list of sites in order. Use today's calendar, or a file with just its
`site` lines. If the names or their order have changed, the packed file is refused.

    tmp/main unpack tmp/spring.camp --sites examples/spring.txt

Both ends of each range are free.

    season 2028-02-20 through 2028-03-10

    site Pine
      free 2028-02-20 through 2028-02-25 (6 nights)
      free 2028-03-01 through 2028-03-02 (2 nights)
      free 2028-03-09 through 2028-03-10 (2 nights)

    site Cabin #2
      free 2028-02-21 through 2028-02-23 (3 nights)
      free 2028-02-25 through 2028-02-29 (5 nights)

    site Alder
      free 2028-02-20 through 2028-02-22 (3 nights)
      free 2028-02-26 through 2028-02-27 (2 nights)
      free 2028-03-01 (1 night)
      free 2028-03-04 (1 night)

**4. Find room** for a stay.

    tmp/main find tmp/spring.camp --sites examples/spring.txt --arrive 2028-02-23 --depart 2028-02-28

`find` lists the sites that are free for the whole stay. There are none here, so it plans a stay
with as few moves as it can. If some night had no free site, it would answer `no room`.

    stay 2028-02-23 departs 2028-02-28 (5 nights)
    fits with 1 move

    site Pine
      stay 2028-02-23 departs 2028-02-26 (3 nights)

    site Alder
      stay 2028-02-26 departs 2028-02-28 (2 nights)

If the party has a favorite site, add `--prefer "cabin #2"`. The plan then has `Cabin #2` in place of
`Alder`.

## What's proved
`stet prove` shows that these hold for every input.

- **No line is lost.** Unless it's blank or a comment, each line is read as it's written, and its
  dates go to the site above it. A line in the right form can always be read, if its characters are
  allowed. If every line can be read, `pack` takes a calendar exactly when it meets
  [the rules below](#what-pack-refuses).
- **Every night comes back.** Unpacking gives each site exactly the nights of the season on which
  it's open, not closed and not booked, in ranges that are in order and don't touch.
- **The wrong file is refused.** A file unpacks against any valid index with the same names in the
  same order, and against none with another fingerprint. It's refused as damaged exactly when its
  header is impossible, or its size or checksum is wrong. That's always so if one byte has changed,
  or if it has been cut short or added to.
- **`find` only offers nights that the packed file has free,** and never one that `--sites` shows as
  booked or closed there. A file is never out of date against the calendar that it was packed from.
- **`find` gives [the answer described below](#how-find-chooses),** ties and `--prefer` included. It
  lists every site that fits. A plan covers each night of the stay once, and no plan has fewer moves.
  For a stay in the season, the answer is `no room` exactly when a night has no free site.
- **`pack` spares your other files.** It saves nothing but the packing of the calendar that it read,
  and only after [checking the output](#which-files-pack-replaces). `unpack` and `find` change no file.
- **The commands report what happened.** `unpack` and `find` print exactly their answer, and no nights
  if they refuse what's in their files. Files are only refused for a reason on this page, a bad line,
  or a failure to read or write. A command that runs only exits with 0 once it has printed its answer
  or its save has reported success, and exits with 5 exactly when it has printed all of a `no room`.
- **No input makes a command panic,** though each holds its files in memory, which can run out.

The proofs rely on Stet's libraries for dates, SHA-256, CRC-32 and Unicode, which includes
splitting a line into words.

## What's only tested
`stet test --scripts` checks these, and no proof covers them.

- The right names count as the same, the right comments count as switched-off sites, and the right
  characters are allowed in a line or a name.
- A good command line starts its command, and one with a repeated option is refused.
- Each refusal has the right message and exit code, and the right one comes first.
- The bits in a byte are in the right order, and files packed by earlier versions are still read. A
  sample file is compared byte for byte.
- A save writes the whole packed file or reports a failure. It leaves the old file or the new one
  after a kill, a power cut, a failing disk or another pack at the same time.
- The calendar is recognized under another name, such as a link.
- Standard output and standard error are known by their names, and a save adds to them.

All three commands are also compared with a separate model, which does its own date arithmetic,
around the turn of the year, leap days and the year 2100.

## The fine print
[NOTES.md](NOTES.md) has the rules that must always hold, and some finer points that aren't here.

### The calendar
A calendar is UTF-8 text. Dates are written as YYYY-MM-DD, and a night goes by the date on which it
begins.

| Line | Meaning |
|-|-|
| `season FIRST through LAST` | The nights that are packed. There's one such line |
| `site NAME` | The next site in the index. The dates below it are its own |
| `open FIRST through LAST` | Nights on which the site is open. Without any, it's never free |
| `closed FIRST through LAST` | Nights on which it's closed after all |
| `booked ARRIVAL departs DEPARTURE` | A stay, which doesn't take up the night of its departure |

One night can be written by itself, as in `closed 2028-02-29`. The order of a site's dates doesn't
matter, and nor do indentation and blank lines. `#` begins a comment, except on a `site` line, where
it's part of the name. [examples/winter.txt](examples/winter.txt) has both. To switch a site off, put
`#` before its line and before each of its dates.

### What `pack` refuses
Every line has to be readable, and the calendar has to meet these rules.

1. It has from 1 to 4,294,967,295 sites.
2. No site is listed twice. Upper and lower case count as the same, and so do the marks `'`, `‘` and
   `’`.
3. It has one season, and each line of dates has a site above it and a night in that season.
4. No site is booked twice for one night.
5. No name has the shape of a date anywhere in it, whether or not that day exists, since it's a sign
   that two lines have been joined. `Lot 2027-07` and `Open Meadow` are good names.
6. No `open`, `closed` or `booked` line comes after a switched-off site with no real `site` line
   between them, since those dates would go to the site above. A line counts as a switched-off site
   if it starts with `#`, after any indentation, and what follows its leading `#` marks and spaces is
   the word `site`, in lower case, and at least one more word. That refuses `# site flooded` above a
   closure, so write `# Site flooded`, or put the comment at the end of the dates.
7. Each site that has a `booked` line has an `open` line. Otherwise it may be the end of a comment
   that an editor wrapped before the word `site`, which has taken the bookings of the site above. A
   site with no dates, or only closures, is fine, and so is a stay on a closed or unopened night at a
   site with some `open` line.

`unpack` and `find` hold an index to just the first two of these rules. `unpack` uses nothing from it
but the names and their order.

### Slips that `pack` can't see
- A booking that's been joined on to a comment is part of the comment, since it can't be told from a
  canceled one. So in `open 2027-07-01 # July booked 2027-07-01 departs 2027-07-02` it takes up no
  nights. One that's joined on to a `site` line is lost too if its dates are mistyped, as `2027-7-3` is.
- If a `site` line is deleted, joined on to a comment, or changed in a way that rule 6 misses, its
  dates go to the site above. Rule 6 misses `# Site B`, `# old site B` and an invisible character
  before `site`.
- Rule 7 misses a wrapped comment that takes only closures, or that takes an `open` line along with
  the bookings.
- Rule 2 takes `site A` and `site A # lakeside` for two sites, and Turkish `Işık` and `IŞIK` too.
- A calendar that's been cut short still packs, if what's left can be read.
- A wrong year at one end of a range can carry it to the season's edge.

### Which files `pack` replaces
`pack` never replaces the calendar that it reads. It only replaces a file that's empty, or that
begins with the five bytes that every packed file does: `CAMP` and the format's version, 1. The rest
may be damaged, or be for another season or layout. To replace any other file, delete it first.

A file that standard output or standard error is redirected to is outside that rule, since the shell
chose it. So `--out /dev/stdout >> FILE` adds to the file, and with `1<> FILE` it writes over its
start. Another calendar or an index is spared only if `--sites` would take it, so one with a mistyped
line isn't.

Another program could still change the output between the check and the save. If two packs overlap,
the one that finishes last wins, even if it read an older calendar. A hard link to a packed file
keeps the old nights. A pack that's stopped can leave a hidden file, which the next pack removes.

### How `find` chooses
The nights come from the packed file alone. A stay needs each night from its arrival up to its
departure, but not the departure's own. The answer is the first of these that applies.

1. **`fits 3 sites`** lists every site that's free for the whole stay, with the whole free range
   that holds it. The shortest range comes first, so that small gaps are filled and long ones are
   kept to sell. Ties go in the index's order.
2. **`fits with 1 move`** gives a plan with the fewest moves. On arrival and at each move, the party
   takes the site where it can stay longest, counting only the stay's own nights, and stays as long
   as it can. Ties go as in 1. A plan may return to an earlier site.
3. **`no room`** lists the nights of the stay that have no free site, in lines such as
   `nothing free 2028-03-03 (1 night)`. It goes to standard output like the others, but exits with 5.

`find` refuses a bad date or a departure that isn't after the arrival, then whatever `unpack`
refuses, then a file that's out of date, then a `--prefer` that names no site, and then a stay with
any night outside the file's season. A party may depart on the day after the season's last night.

### A favorite site
`--prefer` takes the whole name of a site in the index. Two names match if a calendar would refuse
them as a repeated site, so case, extra spaces and the curl of an apostrophe don't count, but `Cabin`
isn't enough. A name that matches no site, or an empty one, exits with 2. The answer spells the name
as the index does, with no mark.

- **In a list,** the preferred site comes first if it fits, and the others keep their order.
- **In a plan,** on arrival and at each move, the party takes the preferred site if it's free that
  night, and stays as long as it can, **unless that would add a move** to the stay. Otherwise the
  site is chosen as in 2. The party doesn't leave a site early to reach the preferred one.
- **`no room`** is the same as without the option.

### A file that's out of date
A packed file is out of date if it has a site free on a night that one of that site's `booked` or
`closed` lines in `--sites` takes up. Any night of the file's season counts, even outside the stay.
`find` then exits with 6, and gives the first such site and its earliest such night. Pack the
calendar again. `unpack` doesn't make this check, so it can still read an earlier file.

Nothing else is compared: not nights outside the file's season, dates above the first `site` line,
or `open` and `season` lines. So a canceled booking or a changed `open` line goes unnoticed, and an
index of just `site` lines never makes a file out of date.

### Options and exit codes
An option that takes a value can only be given once, in its long or short form, even if the values
match. A repeat exits with 2, before any file is read or written.

| Exit code | Meaning |
|-|-|
| 1 | The calendar or the index has a mistake |
| 2 | The command line is wrong, `--prefer` names no site, a stay has a night outside the season, or a file can't be read, written or replaced |
| 3 | The packed file is damaged, or isn't one |
| 4 | The packed file was made for a different site layout |
| 5 | `find` answered `no room` |
| 6 | `find` was given a packed file that's out of date |
| 141 | The report's reader stopped early, as `head` does |

### The packed file
It has a 49-byte header with the season, the number of sites and a SHA-256 fingerprint of the index,
then the bits, and then a CRC-32. [src/packed_file.stet](src/packed_file.stet) has the layout.

Only the names and their order go into the fingerprint, so two campgrounds with the same site names
can read each other's files. Two different indexes could only share a fingerprint through a SHA-256
collision. Damage to more than one byte could leave the CRC-32 matching, about once in four billion
times.

## Where things are in src/
| To find | Look in |
|-|-|
| The command line, and which outputs may be replaced | `main.stet`, `output.stet` |
| What each command works out, and what staff can rely on | `convert.stet`, `guarantees.stet` |
| How a calendar is read, and what its lines mean | `entries.stet`, `calendar.stet`, `written.stet` |
| The bits and the packed file | `availability.stet`, `packed_file.stet`, `site_index.stet` |
| The search for room, and the check for an out-of-date file | `search.stet`, `search/`, `staleness.stet` |
| What's printed | `report.stet` |
| The end-to-end tests, their helpers and the slow model | `end_to_end/`, `main.tests`, `model.tests` |
