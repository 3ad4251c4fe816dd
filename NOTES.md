# Notes

## Open questions
None.

## Rules that must always hold
1. A site is free on a night exactly when it's open, not closed and not booked. So nobody is
   offered a night that somebody else has.
2. A stay never takes up the night of its departure date, so one party can arrive the day another
   leaves.
3. Packing and unpacking preserves every night's availability, even across leap days and the turn
   of the year.
4. One site's nights are never shown under another's name. If sites have been added, removed or
   reordered, the old file is refused.
5. A damaged file or a bad date gets a message, and never a crash or a guess.
6. A pack that fails or is cut short leaves the earlier file as it was, or, if only its last step
   was left, the whole new one. A pack never writes over the calendar that it reads.
7. A pack never replaces a file that has anything in it, unless it begins as a packed file does. A
   file that standard output is redirected to is outside this rule.
8. `find` never offers a site for a night on which it isn't free, and lists every site that's free
   for the whole stay. That holds with `--prefer` too.
9. A plan covers each night of the stay exactly once, and no other night, and no plan has fewer
   moves. So `--prefer` never costs an extra move.
10. `find` says `no room` exactly when some night of the stay has no free site. It refuses a stay
    with a night outside the season, since the file knows nothing of that night.
11. `find` changes no file.
12. `--prefer` means the one site that has that name, or is refused. It never picks another.
13. Without `--prefer`, no site is favored: the free nights and the index's order alone decide.
14. `find` never offers a site for a night that `--sites` shows as booked or closed there.
15. A file is never out of date against the calendar that it was packed from.

## Other rules that a user would notice
- Dates may run over the season's edge, and only the nights inside it are packed. A line with no
  night in the season is refused, since it likely has the wrong year. That includes a stay that
  departs on the season's first day.
- A season has no longest length.
- Two stays at one site can't share a night, even one that's outside the season. Open and closed
  dates may overlap freely, and a stay may be on a night when the site is closed or isn't open, so
  long as the site has some `open` line.
- A stay lasts at least one night.
- A calendar or an index needs at least one site. The `season` line may be anywhere.
- Two sites can't have names that differ only in invisible characters, such as a zero-width space. A
  name needs something that can be seen, and can't have control characters. Look-alike letters, such
  as a Latin A and a Cyrillic А, make different names. So does any mark that's used as an apostrophe
  but isn't one of README.md's three, such as ʼ (U+02BC).
- A renamed site is another layout, even if only a letter's case, an apostrophe or an invisible
  character has changed. The spacing in a name, and whether an accent was typed as one character or
  two, don't change the layout.
- In an index, every line has to be readable, so that a mistyped `site` line isn't skipped. But its
  dates aren't checked against the season or each other.
- Only the first mistake that's found is reported. If dates are left below several switched-off
  sites, the message gives the nearest one's line. A site that's booked but never open is only
  reported if the calendar has no other mistake.
- Lines may end in LF or CR LF, and the file may begin with a byte order mark. A CR by itself is
  refused. So is any other line break in the middle of a line, such as a form feed or U+2028, since
  it could hide a booking in a comment. So is any other control character but a tab, even in a
  comment, since it's a sign of damage.
- `pack` refuses an existing output that it can't read to find out what it is.
- Standard output and standard error are known by their names in /dev and /proc/self/fd. Any other
  link to one counts as the file that it leads to.
- A file that's both damaged and for another layout is reported as damaged. A refused file prints
  no nights at all.
- `find` checks for a missing option, then `--arrive`, then `--depart`, before it reads any file.
- In an index, dates that are left below a switched-off site count for the real site above, so they
  can make a file out of date. The comment may only be a note, such as `# site flooded`.
- `find` can't ask for the night of 9999-12-31, since a calendar wouldn't take the next day's date.
- `--prefer` takes the next argument as the name, even if it begins with a dash.
