// Notices a packed file that's out of date, because a site has been booked or closed since.
import ./availability { Availability }
import ./calendar
import ./entries { Line }
import ./nights { Night, date_of }
import ./written

pub data OutOfDate { site: Text, night: Night }

OutOfDate is Shown {
  fn text(self) -> Text {
    "this file is out of date: it has site {@site} free on the night of {date_of(@night)}, "
      + "which is now booked or closed, so pack the calendar again"
  }
}

// Checks the file's free nights against the lines of the index that it was unpacked with.
pub fn check(free: Availability, lines: [Line]) {
  proved require free.site_count == written.site_count(lines)
  claim succeeds == is_up_to_date(free, lines)

  // It gives the first such site, and that site's earliest such night.
  claim if fails OutOfDate(found) {
    any site in 0..free.site_count {
      found.site == written.names(lines)[site] and is_first_stale(free, lines, site, found.night)
    }
  }

  for at, site in calendar.sites_of(lines) {
    taken = site.closed + site.stays.map(stay => stay.nights())
    if free.first_free_night(at, taken) is some(night) { fail OutOfDate { site: site.name, night } }
  }
}

pub spec fn is_up_to_date(free: Availability, lines: [Line]) -> Bool {
  every site in 0..free.site_count {
    every night: Int { not is_stale(free, lines, site, night) }
  }
}

spec fn is_stale(free: Availability, lines: [Line], site: Int, night: Int) -> Bool {
  free.is_free(site, night) and written.is_taken(lines, site, night)
}

spec fn is_first_stale(free: Availability, lines: [Line], site: Int, night: Int) -> Bool {
  is_stale(free, lines, site, night) and every other_site in 0..=site {
    every other_night: Int {
      if is_stale(free, lines, other_site, other_night) {
        other_site == site and other_night >= night
      }
    }
  }
}
