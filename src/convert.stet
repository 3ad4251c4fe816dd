// All that the three commands work out, from the bytes that were read. guarantees.stet says what
// staff can rely on in the results.
import ./availability { Availability }
import ./calendar { Calendar, IndexFile }
import ./entries { Line, read_lines }
import ./nights { Stay }
import ./packed_file { holds, is_sound, was_made_with }
import ./search { Answer }
import ./site_index
import ./staleness
import ./written

// The sites' names, and their nights in the same order.
pub data Unpacked { index: List<Text>, free: Availability } where free.site_count == index.size

// An answer, and the names of the sites that it gives by position.
pub data Found { index: List<Text>, answer: Answer }

// Turns a calendar's text into a packed file.
pub fn pack(text: [u8]) -> List<u8> {
  claim succeeds == (read_lines(text) returns lines and written.is_calendar(lines))
  claim if succeeds {
    read_lines(text) returns lines and is_packing_of(result, lines)
  }

  source = calendar.read(text)
  free = availability.of(source)
  prove read_lines(text) returns lines and shows(free, lines) by {
    if read_lines(text) returns lines { bitmap_follows_lines(source, lines) }
  }

  packed_file.encode(free, source.index())
}

// Reads a packed file against the site index that's in the text.
pub fn unpack(file: [u8], index_text: [u8]) -> Unpacked {
  claim succeeds
    == (read_lines(index_text) returns lines
      and written.is_index(lines)
      and is_sound(file)
      and was_made_with(file, written.names(lines)))
  claim if succeeds {
    holds(file, result.free)
      and read_lines(index_text) returns lines
      and result.index == written.names(lines)
  }

  decode(file, calendar.read_index(index_text))
}

// Looks for room in a packed file. `prefer` is the name of a site that the party has asked for.
pub fn find(take file: List<u8>, take index_text: List<u8>, stay: Stay, prefer: Text?) -> Found {
  // It searches just what `unpack` gives. It only refuses what can't be unpacked, a file that's out
  // of date, a name that no site has, or a stay outside the season.
  claim if unpack(file, index_text) returns unpacked
      and read_lines(index_text) returns lines
      and staleness.is_up_to_date(unpacked.free, lines)
      and site_index.preferred_site(unpacked.index, prefer) returns preferred
      and search.find_room(unpacked.free, stay, preferred) returns answer {
    succeeds and result.index == unpacked.index and result.answer == answer
  } else {
    fails
  }

  claim if succeeds { result.answer.is_within(result.index.size) }

  index_file = calendar.read_index(index_text)
  unpacked = decode(file, index_file)

  // The rest takes the most memory, and needs neither file's bytes.
  drop(file)
  drop(index_text)

  staleness.check(unpacked.free, index_file.lines)
  preferred = site_index.preferred_site(unpacked.index, prefer)
  answer = search.find_room(unpacked.free, stay, preferred)
  Found { index: unpacked.index, answer }
}

fn decode(file: [u8], index_file: IndexFile) -> Unpacked {
  index = index_file.names()
  free = packed_file.decode(file, index)
  Unpacked { index, free }
}

pub spec fn is_packing_of(file: [u8], lines: [Line]) -> Bool {
  is_sound(file) and was_made_with(file, written.names(lines)) and every free: Availability {
    if holds(file, free) { shows(free, lines) }
  }
}

// Whether the bitmap has the season and the sites of these lines, and their free nights.
pub spec fn shows(free: Availability, lines: [Line]) -> Bool {
  opaque

  written.seasons(lines) == [free.season]
    and free.site_count == written.site_count(lines)
    and every site in 0..free.site_count {
      every night: Int {
        free.is_free(site, night)
          == (free.season.has(night) and written.is_free(lines, site, night))
      }
    }
}

proof fn bitmap_follows_lines(source: Calendar, lines: [Line]) {
  require written.seasons(lines) == [source.season], calendar.are_sites_of(source.sites, lines)

  claim shows(availability.of(source), lines)

  prove every at, site in source.sites {
    every night: Int {
      availability.is_free_in_calendar(site, night) == written.is_free(lines, at, night)
    }
  }
}
