# Notes

## Open questions
The spec leaves these open. Each says what the program does for now.

- **Where is the site index kept?** It's the calendar's own list of sites, in order. So `unpack` is
  given today's calendar, or a file with just its `site` lines.
- **Is a renamed site a different layout?** Yes, even if only a letter's case has changed, since a
  new name can't be told from one site removed and another added.
- **Should a double booking stop a pack?** It does. If one of the two has a mistyped date, packing
  it would show that party's real nights as free.
- **Should a stay on a night when the site is closed, or isn't open, stop a pack?** It doesn't,
  since a site may have to close after it was booked. The night is simply not free.
- **Should a stay that departs on the season's first day stop a pack?** It does, like any line with
  no night in the season. Passing over it would spare staff an edit, but could hide a wrong year.
- **Should `pack` only replace packed files?** It spares a calendar or an index that it can read,
  but replaces anything else, even a calendar with a bad line in it. The stricter rule would also
  refuse a packed file whose start is damaged.
- **Should a `site` line that looks like a slip be refused?** It isn't. In `site B booked …`, the
  booking is part of the name and takes up no nights. A comment there is part of the name too, so
  rewording it changes the layout. And after `# site B`, B's dates belong to the site above.
- **Are look-alike letters the same name?** No, so a Latin A and a Cyrillic А can be two sites.
- **Should a season have a longest length?** It has none. If its last year is mistyped as 9027, each
  site takes 320 kB, in memory and on disk.

## Rules that must always hold
1. A site is free on a night exactly when it's open, not closed and not booked. So nobody is
   offered a night that somebody else has.
2. A stay never takes up the night of its departure date, so one party can arrive the day another
   leaves.
3. Packing and unpacking preserves every night's availability, even across leap days and the turn
   of the year.
4. One site's nights are never shown under another's name. If sites have been added, removed or
   reordered, the old file is refused.
5. A damaged file or a bad date gets a message, and never a crash or a guess.
6. A pack that fails or is cut short leaves the earlier file as it was, or, if only its last step
   was left, the whole new one. A pack never writes over the calendar that it reads.

## Other rules that a user would notice
- Dates may run over the season's edge, and only the nights inside it are packed. A line with no
  night in the season is refused, since it likely has the wrong year.
- Two stays at one site can't share a night, even one that's outside the season. Open and closed
  dates may overlap freely.
- A stay lasts at least one night.
- A calendar or an index needs at least one site. The `season` line may be anywhere.
- Two sites can't have names that differ only in case, or in invisible characters such as a
  zero-width space. A name needs something that can be seen, and can't have control characters.
- The spacing in a name, and whether an accent was typed as one character or two, don't change the
  layout. Adding or removing an invisible character does.
- In an index, every line has to be readable, so that a mistyped `site` line isn't skipped. But its
  dates aren't checked against the season or each other.
- Only the first mistake that's found is reported.
- Lines may end in LF or CR LF, and the file may begin with a byte order mark. A CR by itself is
  refused. So is any other line break in the middle of a line, such as a form feed or U+2028, since
  it could hide a booking in a comment. So is any other control character but a tab, even in a
  comment, since it's a sign of damage.
- `pack` refuses an output that reads as a calendar or a site index, or that it can't read to find
  out. It replaces any other file without asking.
- A file that's both damaged and for another layout is reported as damaged. A refused file prints
  no nights at all.
