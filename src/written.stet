// What a calendar's lines say, as a person would read them. Only claims use this.
part proofs/written

import ./entries { Entry, Line, name_key }
import ./nights { Night, Nights, Stay, date_text, parties_on }

pub spec fn seasons(lines: [Line]) -> [Nights] {
  lines.flat_map(line => if line.entry is :season(season) { [season] } else { [] })
}

// The name on each site line, in order. A site is known by its position here.
pub spec fn names(lines: [Line]) -> [Text] {
  claim result.size == site_count(lines)

  last = lines.last() else return []
  earlier = names(lines[..lines.size - 1])
  if last.entry is :site(name) { earlier + [name] } else { earlier }
}

pub spec fn site_count(lines: [Line]) -> Int { lines.count(line => line.entry is :site(_)) }

// What's written from this site's line down to the next site's.
pub spec fn under(lines: [Line], site: Int) -> [Entry] {
  claim if site >= site_count(lines) { result.size == 0 }

  last = lines.last() else return []
  earlier = under(lines[..lines.size - 1], site)
  if site == site_count(lines) - 1 { earlier + [last.entry] } else { earlier }
}

pub spec fn open(said: [Entry]) -> [Nights] {
  said.flat_map(entry => if entry is :open(run) { [run] } else { [] })
}

pub spec fn closed(said: [Entry]) -> [Nights] {
  said.flat_map(entry => if entry is :closed(run) { [run] } else { [] })
}

pub spec fn stays(said: [Entry]) -> [Stay] {
  said.flat_map(entry => if entry is :booked(stay) { [stay] } else { [] })
}

// Whether the lines make a calendar, by the rules in README.md and the finer ones in NOTES.md.
pub spec fn is_calendar(lines: [Line]) -> Bool {
  is_index(lines)
    and has_sound_dates(lines)
    and not has_date_in_a_name(lines)
    and not leaves_dates_behind(lines)
    and not books_a_site_that_never_opens(lines)
}

pub spec fn has_sound_dates(lines: [Line]) -> Bool {
  [season] = seasons(lines) else return false
  all_in_place = every at in 0..lines.size {
    is_in_place(lines[at].entry, site_count(lines[..at]), season)
  }

  all_in_place and every site in 0..site_count(lines) {
    every night: Int { parties_on(stays(under(lines, site)), night) <= 1 }
  }
}

// 0xffff_ffff is the most sites that the four bytes in a packed file's header can count. It's kept
// apart from `calendar.max_sites`, so that a slip in that limit fails a proof.
pub spec fn is_index(lines: [Line]) -> Bool {
  1 <= site_count(lines) <= 0xffff_ffff and not repeats_a_name(lines)
}

// Whether two sites have names that count as the same. Which names do is only tested.
pub spec fn repeats_a_name(lines: [Line]) -> Bool {
  any later in 0..lines.size {
    any earlier in 0..later {
      lines[earlier].entry is :site(one)
        and lines[later].entry is :site(other)
        and name_key(one) == name_key(other)
    }
  }
}

pub spec fn has_date_in_a_name(lines: [Line]) -> Bool {
  any line in lines {
    line.entry is :site(name) and any at in 0..name.size { has_date_at(name.bytes, at) }
  }
}

// Whether four digits, a hyphen, two digits, a hyphen and two digits begin there.
pub spec fn has_date_at(name: [u8], at: Int) -> Bool {
  0 <= at and at + 10 <= name.size and every place in 0..10 {
    if place == 4 or place == 7 { name[at + place] == '-' } else { '0' <= name[at + place] <= '9' }
  }
}

pub spec fn leaves_dates_behind(lines: [Line]) -> Bool {
  any at in 0..lines.size {
    lines[at].entry is :open(_) | :closed(_) | :booked(_) and is_below_switched_off_site(lines, at)
  }
}

// Whether a switched-off site comes before that position, with no real site line between them.
pub spec fn is_below_switched_off_site(lines: [Line], at: Int) -> Bool {
  at <= lines.size and any comment in 0..at {
    lines[comment].entry is :switched_off_site
      and every between in comment..at { lines[between].entry is not :site(_) }
  }
}

pub spec fn books_a_site_that_never_opens(lines: [Line]) -> Bool {
  any site in 0..site_count(lines) {
    said = under(lines, site)
    stays(said).size > 0 and open(said).size == 0
  }
}

// Dates need a site above them, and a night in the season.
pub spec fn is_in_place(entry: Entry, sites_above: Int, season: Nights) -> Bool {
  match entry {
    :season(_) | :site(_) | :switched_off_site => true
    :open(run) | :closed(run) =>
      sites_above > 0 and run.first <= season.last and season.first <= run.last
    :booked(stay) =>
      sites_above > 0 and stay.arrival <= season.last and season.first < stay.departure
  }
}

// Whether two lines book the same night, with no site line between them.
pub spec fn clash(lines: [Line], earlier: Int, later: Int) -> Bool {
  0 <= earlier < later < lines.size
    and lines[earlier].entry is :booked(one)
    and lines[later].entry is :booked(other)
    and site_count(lines[earlier..later]) == 0
    and one.arrival < other.departure
    and other.arrival < one.departure
}

// Whether the site is open on that night, and isn't closed or booked.
pub spec fn is_free(lines: [Line], site: Int, night: Int) -> Bool {
  said = under(lines, site)
  open(said).any(run => run.first <= night <= run.last)
    and not closed(said).any(run => run.first <= night <= run.last)
    and not stays(said).any(stay => stay.arrival <= night < stay.departure)
}

// Whether one of the site's own lines closes it or books it on that night.
pub spec fn is_taken(lines: [Line], site: Int, night: Int) -> Bool {
  said = under(lines, site)
  closed(said).any(run => run.first <= night <= run.last)
    or stays(said).any(stay => stay.arrival <= night < stay.departure)
}
