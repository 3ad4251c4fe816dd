// A season's calendar, put together from its lines.
import ./entries { Line, name_key }
import ./nights { Night, Nights, Stay, date_of }
import ./written

pub const max_sites = 0xffff_ffff  // This is the most that a packed file's header can hold.

pub type SiteCount = Int where 1 <= it <= max_sites

pub data Calendar { season: Nights, sites: List<Site> } where 1 <= sites.size <= max_sites

pub data Site {
  name: Text,
  open: List<Nights> = [],
  closed: List<Nights> = [],
  stays: List<Stay> = [],
}

// A file that's been accepted as a site index: a calendar, or just its site lines.
pub data IndexFile { lines: List<Line> }

// The ways in which lines that can each be read may still not make a calendar.
pub type Mistake =
  | no_season
  | no_sites
  | too_many_sites
  | second_season(line: Int, earlier_line: Int)
  | repeated_site(line: Int, earlier_line: Int)
  | date_in_name(line: Int)
  | dates_left_behind(comment_line: Int)
  | dates_without_site(line: Int)
  | outside_season(line: Int, season: Nights)
  | double_booking(site: Text, night: Night)
  | never_open(line: Int)

Mistake is Shown {
  fn text(self) -> Text {
    match self {
      :no_season => "expected a line with \"season DATE through DATE\""
      :no_sites => "expected at least one line with \"site NAME\""
      :too_many_sites => "a packed file can't hold more than {max_sites.with_commas()} sites"
      :second_season(line, earlier) => "line {line}: the season was already given on line {earlier}"
      :repeated_site(line, earlier) => "line {line}: this site is already listed on line {earlier}"
      :date_in_name(line) =>
        "line {line}: this site's name has a date in it, but dates belong on a line of their own"
      :dates_left_behind(line) =>
        "line {line}: this comment looks like a site that's switched off, but dates follow it: "
          + "put # before those dates too, or reword the comment"
      :dates_without_site(line) => "line {line}: these dates need a site line above them"
      :outside_season(line, season) =>
        "line {line}: none of these nights is in the season, {season}"
      :double_booking(site, night) => "site {site} is booked twice on the night of {date_of(night)}"
      :never_open(line) => "line {line}: this site is booked but never open"
    }
  }
}

pub fn read(file: [u8]) -> Calendar { assemble(entries.read_lines(file)) }

// Returns the site index: the sites' names, in order.
pub fn Calendar.index(self) -> List<Text> { @sites.map(site => site.name) }

// Every line of an index has to be readable, but only its sites are checked, and not its dates.
pub fn read_index(file: [u8]) -> IndexFile {
  claim succeeds == (entries.read_lines(file) returns lines and written.is_index(lines))
  claim if succeeds {
    entries.read_lines(file) returns lines and result.lines == lines
  }

  lines = entries.read_lines(file)
  site_count = check_site_names(lines)
  check_site_count(site_count)
  IndexFile { lines }
}

pub fn IndexFile.names(self) -> List<Text> {
  claim result == written.names(@lines)

  @lines.filter_map(line => if line.entry is :site(name) { name } else { none })
}

// Whatever `pack` takes as a calendar, `--sites` takes as an index, with the same sites in order.
pub proof fn a_calendar_is_its_own_index(file: [u8]) {
  claim if read(file) returns source { read_index(file).names() == source.index() }
}

fn assemble(lines: [Line]) -> Calendar {
  proved require entries.are_in_order(lines)
  claim succeeds == written.is_calendar(lines)

  // However the lines are arranged, two parties never get one site for the same night.
  claim if succeeds {
    every later in 0..lines.size {
      every earlier in 0..later { not written.clash(lines, earlier, later) }
    }
  } by {
    written.sound_dates_have_no_clash(lines)
  }

  claim if succeeds { written.seasons(lines) == [result.season] }

  // Each line of dates reaches the site above it, and no other.
  claim if succeeds { are_sites_of(result.sites, lines) }

  // These come first, since either slip can cause other mistakes, whose messages would mislead.
  check_names_have_no_dates(lines)
  check_no_dates_are_left_behind(lines)

  season = find_season(lines)
  site_count = check_site_names(lines)
  check_dates_are_in_place(lines, season)
  check_site_count(site_count)

  sites = sites_of(lines)
  for site in sites {
    if nights.find_double_booking(site.stays) is some(night) {
      fail Mistake.double_booking(site.name, night)
    }
  }

  check_booked_sites_open(sites, lines)
  Calendar { season, sites }
}

// Returns each site with the dates below it. Any that are above the first site belong to none.
pub fn sites_of(lines: [Line]) -> List<Site> {
  claim are_sites_of(result, lines)

  var sites = List<Site>()
  for at, line in lines {
    invariant are_sites_of(sites, lines[..at])

    if line.entry is :site(name) { sites.push(Site { name }) }
    edit site = sites.last() else continue
    match line.entry {
      :season(_) | :site(_) | :switched_off_site => {}
      :open(run) => site.open.push(run)
      :closed(run) => site.closed.push(run)
      :booked(stay) => site.stays.push(stay)
    }
  }

  sites
}

// Whether there's a site for each site line, with just the dates that are written under it.
pub spec fn are_sites_of(sites: [Site], lines: [Line]) -> Bool {
  sites.map(site => site.name) == written.names(lines) and every at, site in sites {
    said = written.under(lines, at)
    site.open == written.open(said)
      and site.closed == written.closed(said)
      and site.stays == written.stays(said)
  }
}

fn find_season(lines: [Line]) -> Nights {
  claim succeeds == (written.seasons(lines).size == 1)
  claim if succeeds { written.seasons(lines) == [result] }

  seasons = lines.filter_map(line => {
    if line.entry is :season(season) { (line.number, season) } else { none }
  })

  match seasons {
    [] => fail Mistake.no_season
    [(_, season)] => season
    [(earlier, _), (line, _), ..] => fail Mistake.second_season(line, earlier)
  }
}

// Checks that no two sites have names that a person would take for the same, and counts them.
fn check_site_names(lines: [Line]) -> Size {
  proved require entries.are_in_order(lines)
  claim fails == written.repeats_a_name(lines)
  claim if succeeds { result == written.site_count(lines) }

  var first_lines = Map<Text, Int>()
  for at, line in lines {
    invariant every done in 0..at {
      if lines[done].entry is :site(name) { first_lines.has(name_key(name)) }
    }

    invariant every key, number in first_lines {
      any done in 0..at {
        lines[done].number == number and lines[done].entry is :site(name) and name_key(name) == key
      }
    }

    :site(name) = line.entry else continue
    earlier = first_lines.get_or_insert(name_key(name), line.number)
    if earlier != line.number { fail Mistake.repeated_site(line.number, earlier) }
  }

  first_lines.size
}

// A date in a name is a sign that two lines have been joined, and that the second has been lost.
fn check_names_have_no_dates(lines: [Line]) {
  claim fails == written.has_date_in_a_name(lines)

  for line in lines {
    if line.entry is :site(name) and entries.has_date(name) {
      fail Mistake.date_in_name(line.number)
    }
  }
}

// The dates of a site that's switched off would otherwise go to the site above it.
fn check_no_dates_are_left_behind(lines: [Line]) {
  claim fails == written.leaves_dates_behind(lines)

  var comment_line: Int? = none
  for at, line in lines {
    invariant (comment_line is not none) == written.is_below_switched_off_site(lines, at)

    match line.entry {
      :season(_) => {}
      :site(_) => comment_line = none
      :switched_off_site => comment_line = line.number
      :open(_) | :closed(_) | :booked(_) => if comment_line is some(number) {
        fail Mistake.dates_left_behind(number)
      }
    }
  }
}

fn check_dates_are_in_place(lines: [Line], season: Nights) {
  claim succeeds == every at in 0..lines.size {
    written.is_in_place(lines[at].entry, written.site_count(lines[..at]), season)
  }

  var has_site_above = false
  for at, line in lines {
    invariant has_site_above == (written.site_count(lines[..at]) > 0)

    if line.entry is :site(_) { has_site_above = true }
    if line.entry is :season(_) | :site(_) | :switched_off_site { continue }
    if not has_site_above { fail Mistake.dates_without_site(line.number) }

    // Dates may run over the season's edge, but if they miss it altogether, that's likely a wrong
    // year, and the nights that were meant would be packed wrongly.
    if line.entry.nights() is some(run) and run.overlap(season) is none {
      fail Mistake.outside_season(line.number, season)
    }
  }
}

// A site that's booked but never open may be the end of a comment that was wrapped before the word
// "site", which has taken the bookings of the site above.
fn check_booked_sites_open(sites: [Site], lines: [Line]) {
  proved require are_sites_of(sites, lines)
  claim fails == written.books_a_site_that_never_opens(lines)

  at = sites.find_where(site => site.open.is_empty() and not site.stays.is_empty()) else return
  site_lines = lines.filter(line => line.entry is :site(_))
  fail Mistake.never_open(site_lines[at].number)
}

fn check_site_count(count: Size) {
  claim succeeds == (1 <= count <= max_sites)

  if count == 0 { fail Mistake.no_sites }
  if count > max_sites { fail Mistake.too_many_sites }
}
