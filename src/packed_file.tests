import codec
import ./helpers { through }

const index: List<Text> = ["A", "Oak 2"]

fn sample() -> Availability {
  Availability { season: through("2028-02-26", "2028-03-02"), site_count: 2, bitmap: [0x39, 0x0b] }
}

// Returns the sample with one number in its header changed, and a checksum to match.
fn forged(at: Size, number: u32) -> List<u8> {
  var file = encode(sample(), index)
  file.truncate(file.size - checksum_size)
  file.store_be32(at, number)
  file.put_be32(crc.crc32(0, file))
  file
}

// Files that are already packed depend on these bytes, which were worked out without this code.
test "the format, byte for byte" {
  expected = "43414d50"
    + "01"
    + "000b4da0"
    + "000b4da5"
    + "00000002"
    + "5c199314c3112510b467989973f368d40b7a6695d7ecbc277da2e5c5e8668087"
    + "390b"
    + "6222b144"
  expect codec.hex(encode(sample(), index)) == expected
  expect decode(encode(sample(), index), index) == sample()
}

test "a file is refused for an index with sites added, removed, reordered or renamed" {
  others: List<List<Text>> = [["A", "Oak 2", "B"], ["A"], ["Oak 2", "A"], ["A", "Oak 3"]]
  for other in others {
    expect decode(encode(sample(), index), other) fails OtherLayout {
      sites_in_file: 2,
      sites_in_index: other.size,
    }
  }
}

test "any change to one byte is reported as damage, and not as another layout" {
  file = encode(sample(), index)
  for at in 0..file.size {
    for flipped in 1..256 {
      var damaged = copy file
      damaged[at] ^= u8(flipped)
      expect decode(damaged, index) fails Unreadable(_)
    }
  }
}

test "a file that's cut short anywhere, or has more after its end, is refused" {
  file = encode(sample(), index)
  for size in 0..4 {
    expect decode(file[..size], index) fails Unreadable.not_packed_file
  }

  for size in 4..49 {
    expect decode(file[..size], index) fails Unreadable.no_header
  }

  for size in 49..55 {
    expect decode(file[..size], index) fails Unreadable.wrong_size(size, 55)
  }

  expect decode(file + [0], index) fails Unreadable.wrong_size(56, 55)
}

test "a wrong header is refused even if the checksum matches" {
  expect decode(
    forged(each(first_night_at, last_night_at), 3_652_425),
    index,
  ) fails Unreadable.impossible_header
  expect decode(
    forged(each(last_night_at, site_count_at), 0),
    index,
  ) fails Unreadable.impossible_header
  expect decode(forged(site_count_at, 0xffff_ffff), index) fails Unreadable.wrong_size(55, _)
  expect decode(forged(version_at, 0x0200_0000), index) fails Unreadable.unknown_version(2)
}
