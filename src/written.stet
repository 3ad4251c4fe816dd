// What a calendar's lines say, as a person would read them. Only claims use this.
import ./entries { Entry, Line }
import ./nights { Nights, Stay }

pub spec fn seasons(lines: [Line]) -> [Nights] {
  lines.flat_map(line => if line.entry is :season(season) { [season] } else { [] })
}

// The name on each site line, in order. A site is known by its position here.
pub spec fn names(lines: [Line]) -> [Text] {
  claim result.size == site_count(lines)

  lines.flat_map(line => if line.entry is :site(name) { [name] } else { [] })
}

pub spec fn site_count(lines: [Line]) -> Int { lines.count(line => line.entry is :site(_)) }

// What's written from this site's line down to the next site's.
pub spec fn under(lines: [Line], site: Int) -> [Entry] {
  claim if site >= site_count(lines) { result.size == 0 }

  last = lines.last() else return []
  earlier = under(lines[..lines.size - 1], site)
  if site == site_count(lines) - 1 { earlier + [last.entry] } else { earlier }
}

pub spec fn open(said: [Entry]) -> [Nights] {
  said.flat_map(entry => if entry is :open(run) { [run] } else { [] })
}

pub spec fn closed(said: [Entry]) -> [Nights] {
  said.flat_map(entry => if entry is :closed(run) { [run] } else { [] })
}

pub spec fn stays(said: [Entry]) -> [Stay] {
  said.flat_map(entry => if entry is :booked(stay) { [stay] } else { [] })
}
