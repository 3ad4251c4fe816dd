// What staff can rely on, from a calendar's lines to the nights that are shown or offered. The
// claims in main.stet say that each command saves or prints just what its function here returns.
import ./calendar { read_index }
import ./convert { find, pack, unpack }
import ./entries { Line, read_lines }
import ./nights { Night, Nights, Stay, date_text }
import ./search
import ./site_index { digest_of, is_named, preferred_site }
import ./staleness
import ./written

pub proof fn a_file_unpacks_against_its_own_calendar(text: [u8]) {
  claim if pack(text) returns file { unpack(file, text) succeeds }
}

pub proof fn a_file_is_up_to_date_with_its_own_calendar(text: [u8]) {
  claim if pack(text) returns file and unpack(file, text) returns unpacked {
    read_index(text) returns index_file
      and staleness.check(unpacked.free, index_file.lines) succeeds
  }
}

// The index may have other dates, or none. Only its names and their order count.
pub proof fn a_file_unpacks_against_the_same_layout(text: [u8], index_text: [u8]) {
  claim if pack(text) returns file
      and read_lines(text) returns lines
      and read_lines(index_text) returns index_lines
      and written.is_index(index_lines)
      and written.names(index_lines) == written.names(lines) {
    unpack(file, index_text) succeeds
  }
}

pub proof fn a_file_is_refused_for_another_layout(text: [u8], index_text: [u8]) {
  claim if pack(text) returns file
      and read_lines(text) returns lines
      and read_lines(index_text) returns index_lines
      and digest_of(written.names(index_lines)) != digest_of(written.names(lines)) {
    unpack(file, index_text) fails
  }
}

// Whatever index it's unpacked against, the file gives the calendar's season and its sites' nights.
pub proof fn every_night_is_preserved(text: [u8], index_text: [u8], site: Size) {
  claim if read_lines(text) returns lines
      and pack(text) returns file
      and unpack(file, index_text) returns unpacked {
    written.seasons(lines) == [unpacked.free.season]
      and digest_of(unpacked.index) == digest_of(written.names(lines))
      and unpacked.index.size == written.site_count(lines)
      and if site < unpacked.index.size {
        are_free_nights(unpacked.free.free_runs(site), unpacked.free.season, lines, site)
      }
  }
}

// Nobody is offered a night that a line books, whatever the rule for free nights says.
pub proof fn no_booked_night_is_offered(text: [u8], index_text: [u8], at: Size) {
  claim if read_lines(text) returns lines
      and lines.get(at)?.entry is some(:booked(stay))
      and pack(text) returns file
      and unpack(file, index_text) returns unpacked {
    site_above = written.site_count(lines[..at]) - 1
    0 <= site_above < unpacked.index.size and every run in unpacked.free.free_runs(site_above) {
      run.last < stay.arrival or stay.departure <= run.first
    }
  }

  if read_lines(text) returns lines
      and at < lines.size
      and lines[at].entry is :booked(stay)
      and pack(text) returns file
      and unpack(file, index_text) returns unpacked {
    site = written.site_count(lines[..at]) - 1
    prove 0 <= site < written.site_count(lines)
    every_night_is_preserved(text, index_text, site)
    free_nights_miss_stay(unpacked.free.free_runs(site), unpacked.free.season, lines, at, stay)
  }
}

// No booking or closure is lost in a site's name, where its dates would count for nothing.
pub proof fn no_date_hides_in_a_name(text: [u8], at: Size, start: Size, night: Night) {
  claim if read_lines(text) returns lines
      and lines.get(at)?.entry is some(:site(name))
      and name.bytes.slice(start, start + 10) is some(piece)
      and piece == date_text(night) {
    pack(text) fails
  }

  if read_lines(text) returns lines and at < lines.size and lines[at].entry is :site(name) {
    written.a_date_has_that_shape(name.bytes, start, night)
  }
}

// No booking is lost to a site that's never open, such as the end of a wrapped comment.
pub proof fn no_booking_goes_to_a_site_that_never_opens(text: [u8], at: Size) {
  claim if read_lines(text) returns lines
      and lines.get(at)?.entry is some(:booked(_))
      and pack(text) succeeds {
    site_above = written.site_count(lines[..at]) - 1
    written.open(written.under(lines, site_above)).size > 0
  }

  if read_lines(text) returns lines and at < lines.size and lines[at].entry is :booked(stay) {
    written.stay_is_under_its_site(lines, at, stay)
  }
}

// `find` never offers a site for a night that the index shows as booked or closed there.
pub proof fn no_taken_night_is_offered(file: [u8], index_text: [u8], stay: Stay, prefer: Text?) {
  claim if find(file, index_text, stay, prefer) returns found {
    read_lines(index_text) returns lines and every site: Int {
      every night: Int {
        if found.answer.shows_free(site, night) { not written.is_taken(lines, site, night) }
      }
    }
  }

  if unpack(file, index_text) returns unpacked
      and preferred_site(unpacked.index, prefer) returns preferred {
    search.only_free_nights_are_offered(unpacked.free, stay, preferred)
  }
}

// In an index that was accepted, `--prefer` means the one site that has the name, and no other.
pub proof fn only_the_named_site_is_preferred(
  file: [u8],
  index_text: [u8],
  prefer: Text?,
  site: Size,
) {
  claim if unpack(file, index_text) returns unpacked
      and preferred_site(unpacked.index, prefer) returns preferred
      and site < unpacked.index.size {
    (site == preferred) == is_named(unpacked.index[site], prefer)
  }

  if unpack(file, index_text) returns unpacked
      and read_lines(index_text) returns lines
      and preferred_site(unpacked.index, prefer) returns some(found)
      and site < unpacked.index.size
      and site != found {
    written.sites_have_different_names(lines, min(site, found), max(site, found))
  }
}

// Whether the runs have just the nights of the season on which the lines leave that site free.
spec fn are_free_nights(runs: [Nights], season: Nights, lines: [Line], site: Int) -> Bool {
  every night: Int {
    runs.any(run => run.has(night)) == (season.has(night) and written.is_free(lines, site, night))
  }
}

proof fn free_nights_miss_stay(
  runs: [Nights],
  season: Nights,
  lines: [Line],
  at: Size,
  stay: Stay,
) {
  require at < lines.size, lines[at].entry == :booked(stay)
  require are_free_nights(runs, season, lines, written.site_count(lines[..at]) - 1)

  claim every run in runs { run.last < stay.arrival or stay.departure <= run.first }

  site = written.site_count(lines[..at]) - 1
  written.stay_is_under_its_site(lines, at, stay)

  // If a run met the stay, they would share the night on which the later one begins.
  prove every run in runs {
    night = max(run.first, stay.arrival)
    if run.has(night) { written.is_free(lines, site, night) }
  }
}
