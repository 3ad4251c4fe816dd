// Lemmas that tie a line's position in the text to each site's name and what's under it, and a date
// to its shape.
part of written

pub proof fn sound_dates_have_no_clash(lines: [Line]) {
  claim if has_sound_dates(lines) {
    every later in 0..lines.size {
      every earlier in 0..later { not clash(lines, earlier, later) }
    }
  }

  prove every later in 0..lines.size {
    every earlier in 0..later {
      if clash(lines, earlier, later) { not has_sound_dates(lines) }
    }
  } by {
    clash_is_refused(lines, earlier, later)
  }
}

proof fn clash_is_refused(lines: [Line], earlier: Int, later: Int) {
  require clash(lines, earlier, later)
  claim not has_sound_dates(lines)

  // Both stays are under one site, and both take up the night on which the later one begins.
  if lines[earlier].entry is :booked(one) and lines[later].entry is :booked(other) {
    night = max(one.arrival, other.arrival)
    site = site_count(lines[..earlier]) - 1
    prove site_count(lines[..later]) == site + 1
    prove under(lines[..earlier + 1], site)
      == under(lines[..earlier], site) + [lines[earlier].entry]
    parties_only_grow(lines[..later], earlier + 1, site, night)
    parties_only_grow(lines, later + 1, site, night)
    prove parties_on(stays(under(lines, site)), night) >= 2
  }
}

proof fn parties_only_grow(lines: [Line], size: Int, site: Int, night: Int) {
  require 0 <= size <= lines.size
  claim parties_on(stays(under(lines[..size], site)), night)
    <= parties_on(stays(under(lines, site)), night)

  if size < lines.size {
    parties_only_grow(lines[..lines.size - 1], size, site, night)
  }
}

pub proof fn stay_is_under_its_site(lines: [Line], at: Size, stay: Stay) {
  require at < lines.size, lines[at].entry == :booked(stay)

  claim stays(under(lines, site_count(lines[..at]) - 1)).has(stay)

  if at < lines.size - 1 { stay_is_under_its_site(lines[..lines.size - 1], at, stay) }
}

pub proof fn a_date_has_that_shape(name: [u8], at: Size, night: Night) {
  claim if at + 10 <= name.size and name[at..at + 10] == date_text(night) { has_date_at(name, at) }
}

pub proof fn sites_have_different_names(lines: [Line], earlier: Int, later: Int) {
  require 0 <= earlier < later < site_count(lines), not repeats_a_name(lines)

  claim name_key(names(lines)[earlier]) != name_key(names(lines)[later])

  above = lines[..lines.size - 1]
  if later < site_count(above) {
    sites_have_different_names(above, earlier, later)
  } else {
    a_name_has_a_line(above, earlier)
  }
}

proof fn a_name_has_a_line(lines: [Line], site: Int) {
  require 0 <= site < site_count(lines)

  claim any at in 0..lines.size {
    lines[at].entry is :site(name) and name == names(lines)[site]
  }

  above = lines[..lines.size - 1]
  if site < site_count(above) { a_name_has_a_line(above, site) }
}
