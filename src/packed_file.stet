// The packed file. Numbers are unsigned and big-endian, and nights count days from 0000-01-01.
//
//    4 bytes  "CAMP"
//    1 byte   the format's version, which is 1
//    4 bytes  the season's first night
//    4 bytes  the season's last night
//    4 bytes  the number of sites
//   32 bytes  the site index's fingerprint
//    n bytes  the bitmap, padded with zeros to a whole byte
//    4 bytes  the CRC-32 of everything before it
import crc
import ./availability { Availability, bitmap_size }
import ./calendar { SiteCount }
import ./nights { Night, Nights }
import ./site_index { fingerprint, fingerprint_size }

const magic = "CAMP"
const version = 1

// What every packed file begins with.
pub const signature: List<u8> = concat([magic, [u8(version)]])

const version_at = 4
const first_night_at = 5
const last_night_at = 9
const site_count_at = 13
const fingerprint_at = 17
const bitmap_at = fingerprint_at + fingerprint_size
const checksum_size = 4

const days_before_1970 = 719_528

pub type Unreadable =
  | not_packed_file
  | unknown_version(u8)
  | no_header
  | impossible_header
  | wrong_size(found: Size, expected: Size)
  | wrong_checksum

Unreadable is Shown {
  fn text(self) -> Text {
    match self {
      :not_packed_file => "this isn't a packed calendar, or its start is damaged"
      :unknown_version(found) =>
        "this file is damaged or from a newer campbits: its format is {found}, and not {version}"
      :no_header => "this file is damaged: it ends before its header does"
      :impossible_header => "this file is damaged: its season or its number of sites is impossible"
      :wrong_size(found, expected) =>
        "this file is damaged: it has {found} bytes, but its header calls for {expected}"
      :wrong_checksum => "this file is damaged: its checksum doesn't match its contents"
    }
  }
}

// The file is sound, but was made with another site index.
pub data OtherLayout { sites_in_file: SiteCount, sites_in_index: Size }

OtherLayout is Shown {
  fn text(self) -> Text {
    change = if @sites_in_file == @sites_in_index {
      "sites have been reordered, renamed or replaced"
    } else {
      "it has {@sites_in_file.with_noun("site", "sites")}, and the index has {@sites_in_index}"
    }

    "this file was made for a different site layout: {change}"
  }
}

pub fn encode(free: Availability, index: [Text]) -> List<u8> {
  require free.site_count == index.size
  claim is_sound(result) and holds(result, free) and was_made_with(result, index)

  var file = copy magic.bytes
  file.push(version)
  file.put_be32(u32(free.season.first + days_before_1970))
  file.put_be32(u32(free.season.last + days_before_1970))
  file.put_be32(u32(free.site_count))
  file.extend(fingerprint(index))
  file.extend(free.bitmap)
  file.put_be32(crc.crc32(0, file))
  file
}

pub fn decode(file: [u8], index: [Text]) -> Availability {
  claim succeeds == (is_sound(file) and was_made_with(file, index))
  claim if succeeds { holds(file, result) and result.site_count == index.size }
  claim (fails Unreadable(_)) == (not is_sound(file))

  // Damage is looked for first, so that a damaged fingerprint isn't blamed on the index.
  free = read_contents(file)
  if free.site_count != index.size or file[fingerprint_at..bitmap_at] != fingerprint(index) {
    fail OtherLayout { sites_in_file: free.site_count, sites_in_index: index.size }
  }

  free
}

fn read_contents(file: [u8]) -> Availability {
  claim succeeds == is_sound(file)
  claim if succeeds { holds(file, result) }

  if not file.starts_with(magic) { fail Unreadable.not_packed_file }
  if file.get(version_at) is some(found) and found != version {
    fail Unreadable.unknown_version(found)
  }

  if file.size < bitmap_at { fail Unreadable.no_header }
  first = Night.of(night_at(file, first_night_at)) else fail Unreadable.impossible_header
  last = Night.of(night_at(file, last_night_at)) else fail Unreadable.impossible_header
  site_count = SiteCount.of(file.load_be32(site_count_at)) else fail Unreadable.impossible_header
  if last < first { fail Unreadable.impossible_header }

  season = Nights { first, last }
  checksum_at = bitmap_at + bitmap_size(season, site_count)
  expected_size = checksum_at + checksum_size
  if file.size != expected_size { fail Unreadable.wrong_size(file.size, expected_size) }
  if file.load_be32(checksum_at) != crc.crc32(0, file[..checksum_at]) {
    fail Unreadable.wrong_checksum
  }

  Availability { season, site_count, bitmap: file[bitmap_at..checksum_at] }
}

fn night_at(file: [u8], at: Size) -> Int {
  require at + 4 <= file.size

  Int(file.load_be32(at)) - days_before_1970
}

// The spec functions below take their numbers from the layout at the top of this file, and not from
// the code's constants. Keep it that way: if they shared one, a slip in it would change the format,
// strand the files that are already packed, and still be proved.
//
//   5, 9, 13, 17  where the first night, the last, the number of sites and the fingerprint begin
//   49            the size of the header, and so where the bitmap begins
//   53            the size of the header and the checksum together
//   719_528       the days from 0000-01-01 to 1970-01-01, which is where a Night counts from
//   3_652_424     the days from 0000-01-01 to 9999-12-31, the last date that can be written

// Whether the file begins with "CAMP" and version 1. It's spelled apart from `signature` too.
pub spec fn begins_as_packed(file: [u8]) -> Bool { file.starts_with("CAMP\u{1}") }

// Whether the file has a possible header, the size that the header calls for, and its checksum.
pub spec fn is_sound(file: [u8]) -> Bool {
  if file.size < 53 { return false }
  first = Int(file.load_be32(5))
  last = Int(file.load_be32(9))
  sites = Int(file.load_be32(13))
  file[..4] == "CAMP".bytes
    and file[4] == 1
    and first <= last <= 3_652_424
    and sites > 0
    and file.size == 53 + (sites * (last - first + 1) + 7) / 8
    and file.load_be32(file.size - 4) == crc.crc32_of(0, file[..file.size - 4])
}

// Whether the file has this season, this number of sites and this bitmap.
pub spec fn holds(file: [u8], free: Availability) -> Bool {
  file.size >= 53
    and file.load_be32(5) == free.season.first + 719_528
    and file.load_be32(9) == free.season.last + 719_528
    and file.load_be32(13) == free.site_count
    and file[49..file.size - 4] == free.bitmap
}

// Whether the file has this index's number of sites and its fingerprint.
pub spec fn was_made_with(file: [u8], index: [Text]) -> Bool {
  file.size >= 53
    and file.load_be32(13) == index.size
    and file[17..49] == site_index.digest_of(index)
}

pub proof fn unpacking_undoes_packing(free: Availability, index: [Text]) {
  require free.site_count == index.size

  claim decode(encode(free, index), index) == free
}

// A changed byte is always noticed, wherever it is and however large the file.
pub proof fn one_changed_byte_is_damage(file: [u8], at: Size, byte: u8) {
  require is_sound(file), at < file.size, byte != file[at]

  claim not is_sound(file.with_item_at(at, byte))

  // Either the stored checksum has changed, or the bytes that it covers have.
  end = file.size - 4
  if at < end { crc.crc32_shows_change(0, file[..end], at, byte) }
}

// A file that has been cut short, or added to, is never taken for a sound one.
pub proof fn a_changed_length_is_damage(shorter: [u8], longer: [u8]) {
  require shorter.size < longer.size, shorter.is_prefix_of(longer)

  claim not (is_sound(shorter) and is_sound(longer))
}
