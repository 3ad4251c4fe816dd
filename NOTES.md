# Notes

## Rules that must always hold
1. A site is free on a night exactly when it's open, not closed and not booked. A stay never takes
   up the night of its departure date, so one party can arrive the day another leaves.
2. Packing and unpacking preserves every night's availability, even across leap days and the turn
   of the year. So a file is never out of date against the calendar that it was packed from.
3. One site's nights are never shown under another's name. If sites have been added, removed or
   reordered, the old file is refused.
4. A damaged file or a bad date gets a message, and never a crash or a guess.
5. Only `pack` changes a file. It never writes over the calendar that it reads. It spares any other
   file that has anything in it, unless that begins as a packed file does, or standard output or
   standard error is redirected to it and named as the output. A pack that fails or is cut short
   leaves the earlier file as it was, or, if only its last step was left, the whole new one.
6. `find` never offers a site for a night on which the packed file doesn't have it free, or that
   `--sites` shows as booked or closed there. It lists every site that's free for the whole stay.
7. A plan covers each night of the stay exactly once, and no other night, and no plan has fewer
   moves. So `--prefer` never costs an extra move.
8. `find` says `no room` exactly when some night of the stay has no free site. It refuses a stay
   with a night outside the season, since the file knows nothing of that night.
9. `--prefer` means the one site that has that name, or is refused. It never picks another.

## Other rules that a user would notice
### Dates
- Dates may run over the season's edge, and only the nights inside it are packed. A line with no
  night in the season is refused, since it likely has the wrong year. That includes a stay that
  departs on the season's first day.
- A season has no longest length, and its line may be anywhere.
- A stay lasts at least one night.
- Two stays at one site can't share a night, even one that's outside the season. Open and closed
  dates may overlap freely.

### Names
- A calendar or an index needs at least one site.
- Two sites can't have names that differ only in invisible characters, such as a zero-width space. A
  name needs something that can be seen, and can't have control characters. Look-alike letters, such
  as a Latin A and a Cyrillic А, make different names. So does any mark that's used as an apostrophe
  but isn't one of README.md's three, such as ʼ (U+02BC).
- A renamed site is another layout, even if only a letter's case, an apostrophe or an invisible
  character has changed. The spacing in a name, and whether an accent was typed as one character or
  two, don't change the layout.

### Lines
- Lines may end in LF or CR LF, and the file may begin with a byte order mark. A CR by itself is
  refused. So is any other line break in the middle of a line, such as a form feed or U+2028, since
  it could hide a booking in a comment. So is any other control character but a tab, even in a
  comment, since it's a sign of damage.
- In an index, every line has to be readable, so that a mistyped `site` line isn't skipped. But its
  dates aren't checked against the season or each other.
- In an index, dates that are left below a switched-off site count for the real site above, so they
  can make a file out of date. The comment may only be a note, such as `# site flooded`.

### Which mistake is reported
- Only the first mistake that's found is reported. If dates are left below several switched-off
  sites, the message gives the nearest one's line. A site that's booked but never open is only
  reported if the calendar has no other mistake.
- A file that's both damaged and for another layout is reported as damaged.
- `find` checks for a missing option, then `--arrive`, then `--depart`, before it reads any file.

### Options and outputs
- `pack` refuses an existing output that it can't read to find out what it is.
- Standard output and standard error are known by their names in /dev and /proc/self/fd. Any other
  link to one counts as the file that it leads to.
- `find` can't ask for the night of 9999-12-31, since a calendar wouldn't take the next day's date.
- `--prefer` takes the next argument as the name, even if it begins with a dash.
