# Reviews

## 2027-01-06, after `find --prefer`
**No bug found.**

### What was tried
- 1,200 random calendars and 12,000 stays, most with `--prefer`, against a new model of README.md's
  rules. They crossed leap days, the turn of the year and February 2100. Every answer matched.
- `--prefer` with other cases, accents, spacing, invisible characters, emoji, names such as `--help`
  and `--`, one name inside another, an empty name, and bytes that aren't text.
- Every cut and every flipped bit of a small packed file, and files that were doubled or swapped.
- Links, folders and descriptors as the output, the program piped into itself, and unpacking while
  two packs kept replacing the file.
- A million sites pack in 2 s, and a year's plan among them takes 5 s, or 8 s with `--prefer`. A plan
  with 3.65 million moves takes 1.4 s.

### For the owner to decide
Each of these was seen, and could hurt a user. Each exits with 0 and gives no warning, unless it says
otherwise. The season is 2027-07-01 through 2027-07-10.

1. **`--prefer` passes over a free favorite to save a move, though the ticket says to take it.** A is
   open on July 1, B on July 1 and 2, and C on July 3. `--arrive 2027-07-01 --depart 2027-07-04
   --prefer A` gives B, C, where the ticket's rule gives A, B, C. It isn't counted as a bug, since the
   earlier ticket requires the fewest moves, and NOTES.md has the clash as its open question. But it
   isn't rare: it changed 248 of the 1,430 random plans that had a preferred site.
2. **`find` offers a night that its `--sites` calendar shows as booked,** if the booking was added
   since the last pack. Pack A as open all season, add `booked 2027-07-03 departs 2027-07-06`, and ask
   for those dates: `fits 1 site`. The ticket asks for that, but one forgotten pack could book a site
   twice.
3. **A lost `site` line gives its nights to the site above.** A is open on July 1, and B all season.
   If `site B` is deleted, becomes `# Site B` or `# old site B`, or is joined on to the comment above
   it, A is shown free for all ten nights. README.md gives this limit.
4. **A joined booking is lost, and its nights are shown free.** That's so after a comment, as in
   `# July booked 2027-07-03 departs 2027-07-06`, which the owner has accepted. It's also so on a site
   line if the dates are mistyped too, as in `site A booked 2027-7-3 departs 2027-7-6`.
5. **A calendar that's cut short still packs,** if what's left can be read. With
   `closed 2027-07-03 through 2027-07-06` cut after its first date, July 4 to 6 are shown free.
6. **A calendar with a typo isn't protected from standard output.** If winter.txt has `thru` for
   `through`, `pack summer.txt --out /dev/stdout 1<> winter.txt` writes over its start, and `>>` adds
   to it. The owner has put redirected files outside the rule, but README.md said that calendars
   were spared.
7. **A file that another program makes during a pack is replaced.** Notes that were written to the
   output's name during a 91 MB pack were lost. README.md gives this limit.
8. **One site can be listed twice,** and the second shows the first's booked nights as free: as
   `site A` and `site A # lakeside`, or with a Latin and a Cyrillic A. The owner has accepted both.
   Turkish `Işık` and `IŞIK` also count as two names, so `--prefer IŞIK` doesn't find `Işık`, and
   exits with 2.
9. **If an option is given twice, only the last counts.** `--prefer A --prefer B` drops A, even if no
   site has that name.
