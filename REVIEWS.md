# Reviews

## 2027-01-06, after `find --prefer`
**No bug found.**

### What was tried
- 1,200 random calendars and 12,000 stays, most with `--prefer`, against a new model of README.md's
  rules. They crossed leap days, the turn of the year and February 2100. Every answer matched.
- `--prefer` with other cases, accents, spacing, invisible characters, emoji, names such as `--help`
  and `--`, one name inside another, an empty name, and bytes that aren't text.
- Every cut and every flipped bit of a small packed file, and files that were doubled or swapped.
- Links, folders and descriptors as the output, the program piped into itself, and unpacking while
  two packs kept replacing the file.
- A million sites pack in 2 s, and a year's plan among them takes 5 s, or 8 s with `--prefer`. A plan
  with 3.65 million moves takes 1.4 s.

### For the owner to decide
Each of these was seen, and could hurt a user. Each exits with 0 and gives no warning, unless it says
otherwise. The season is 2027-07-01 through 2027-07-10.

1. **`--prefer` passes over a free favorite to save a move, though the ticket says to take it.** A is
   open on July 1, B on July 1 and 2, and C on July 3. `--arrive 2027-07-01 --depart 2027-07-04
   --prefer A` gives B, C, where the ticket's rule gives A, B, C. It isn't counted as a bug, since the
   earlier ticket requires the fewest moves, and NOTES.md has the clash as its open question. But it
   isn't rare: it changed 248 of the 1,430 random plans that had a preferred site.
2. **`find` offers a night that its `--sites` calendar shows as booked,** if the booking was added
   since the last pack. Pack A as open all season, add `booked 2027-07-03 departs 2027-07-06`, and ask
   for those dates: `fits 1 site`. The ticket asks for that, but one forgotten pack could book a site
   twice.
3. **A lost `site` line gives its nights to the site above.** A is open on July 1, and B all season.
   If `site B` is deleted, becomes `# Site B` or `# old site B`, or is joined on to the comment above
   it, A is shown free for all ten nights. README.md gives this limit.
4. **A joined booking is lost, and its nights are shown free.** That's so after a comment, as in
   `# July booked 2027-07-03 departs 2027-07-06`, which the owner has accepted. It's also so on a site
   line if the dates are mistyped too, as in `site A booked 2027-7-3 departs 2027-7-6`.
5. **A calendar that's cut short still packs,** if what's left can be read. With
   `closed 2027-07-03 through 2027-07-06` cut after its first date, July 4 to 6 are shown free.
6. **A calendar with a typo isn't protected from standard output.** If winter.txt has `thru` for
   `through`, `pack summer.txt --out /dev/stdout 1<> winter.txt` writes over its start, and `>>` adds
   to it. The owner has put redirected files outside the rule, but README.md said that calendars
   were spared.
7. **A file that another program makes during a pack is replaced.** Notes that were written to the
   output's name during a 91 MB pack were lost. README.md gives this limit.
8. **One site can be listed twice,** and the second shows the first's booked nights as free: as
   `site A` and `site A # lakeside`, or with a Latin and a Cyrillic A. The owner has accepted both.
   Turkish `Işık` and `IŞIK` also count as two names, so `--prefer IŞIK` doesn't find `Işık`, and
   exits with 2.
9. **If an option is given twice, only the last counts.** `--prefer A --prefer B` drops A, even if no
   site has that name.

## 2027-01-06, a second look: saving, streams, text and earlier versions
**No bug found.**

### What was tried
- Outputs such as `notes/`, `nope/../notes`, `..` through a linked folder, dangling and looping links,
  255-byte names and names that aren't UTF-8. No calendar or note was replaced.
- 240 packs that were sent SIGINT, SIGTERM, SIGHUP or SIGKILL at random moments, and packs under limits
  on file size and open files. Each left the old file or the whole new one. A stopped pack can leave a
  hidden file, which the next pack removes.
- Output to terminals, sockets, non-blocking pipes and closed streams, and readers and writers that
  stall for 70 s. It all arrived, or the command exited with 2.
- 2,500 random calendars, about half with a stray edit, against builds from before `--prefer`
  (cfcfbf9) and before the three slips were mended (b5e49c5). Only that ticket's two refusals
  differed. 4,356 runs of `find` without `--prefer`, in other time zones and locales, matched cfcfbf9.
- Every date from 0000 to 9999, against a file built by hand from the documented layout.
- 144,666 characters in names, composed and decomposed, 3,016 pairs of cases, every control
  character, UTF-16, Latin-1, merge marks, two calendars run together, and a report used as a
  calendar. A name with a million accents takes under a second.

### For the owner to decide
These add to the nine above. Each was seen, exits with 0 and gives no warning, unless it says
otherwise. The season is 2027-07-01 through 2027-07-10, and "the booking" is
`booked 2027-07-03 departs 2027-07-06`.

10. **A line that begins with `site` by accident takes the bookings below it.** A is open all season,
    and that line ends with `# keep this site near the lake`. If an editor wraps it before `site`, and
    the booking comes next, there's a new site, `near the lake`, and `find` offers A for the booked
    nights. NOTES.md allows a stay at a site that's never open, so nothing is refused.
11. **A wrong year at one end of a range opens a site to the season's edge.** With
    `open 2027-07-01 through 2072-07-02`, A is offered for July 3 to 10. NOTES.md lets dates run over
    the edge, by any amount.
12. **An earlier pack that finishes last undoes a later one.** Start a pack, and suspend it once it
    has read the calendar (here, one padded to 40 MB). Add the booking, pack again, and resume the
    first. Both succeed, and the file shows the booked nights as free.
13. **Two campgrounds with the same site names take each other's files.** North and south each have
    just `site 1`, open all season, and south has the booking. `find north.camp --sites south.txt`
    offers those nights. README.md says that only the names and their order count, and numbered
    sites make a match likely.
14. **A hard link to the packed file keeps the old nights.** After `ln p q`, add the booking and pack
    to p. `find p` says `no room`, but `find q` offers the site.
15. **Straight and curly apostrophes make two names,** a likelier form of point 8. With the booking
    under `site Eagle's Nest`, a second `site Eagle’s Nest` that's open is offered for those nights.
    And if only the first is listed, `--prefer "Eagle’s Nest"` exits with 2.
16. **An invisible character hides a switched-off site,** a form of point 3 that can't be seen. With a
    zero-width space or U+200E just before `site` in `# site B`, B's `open` line goes to A.

## 2027-01-06, the owner's decisions
Point 1 is settled as the program has it. Points 2, 9, 10 and 15 now get a refusal, within the limits
that README.md gives. The others stay as they are.
