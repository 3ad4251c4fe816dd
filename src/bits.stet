// A row of bits, kept in bytes. Each byte's lowest bit comes first.

pub fn bytes_for(bit_count: Size) -> Size { (bit_count + 7) / 8 }

pub fn get(bytes: [u8], at: Int) -> Bool {
  require 0 <= at < 8 * bytes.size

  has_bit(bytes[at / 8], at % 8)
}

// Sets the bits from `start` up to `end` to the value.
pub fn fill(edit bytes: [u8], start: Int, end: Int, value: Bool) {
  require 0 <= start <= end <= 8 * bytes.size
  claim every bit in 0..8 * bytes.size {
    get(bytes, bit) == if start <= bit < end { value } else { get(old bytes, bit) }
  }

  var at = start
  while at < end {
    if at % 8 == 0 and end - at >= 8 {
      bytes[at / 8] = byte_of(value)
      at += 8
    } else {
      bytes[at / 8] = with_bit(bytes[at / 8], at % 8, value)
      at += 1
    }
  }
}

// Returns the position of the first bit from `start` up to `end` that has the value, or else `end`.
pub fn find(bytes: [u8], start: Int, end: Int, value: Bool) -> Int {
  require 0 <= start <= end <= 8 * bytes.size
  claim start <= result <= end
  claim every bit in start..result { get(bytes, bit) != value }
  claim result == end or get(bytes, result) == value

  var at = start
  while at < end and get(bytes, at) != value {
    skips_byte = at % 8 == 0 and end - at >= 8 and bytes[at / 8] == byte_of(not value)
    at += if skips_byte { 8 } else { 1 }
  }

  at
}

// Searches back from `end` to `start`. Returns the position just after the last bit there that has
// the value, or else `start`.
pub fn find_back(bytes: [u8], start: Int, end: Int, value: Bool) -> Int {
  require 0 <= start <= end <= 8 * bytes.size
  claim start <= result <= end
  claim every bit in result..end { get(bytes, bit) != value }
  claim result == start or get(bytes, result - 1) == value

  var at = end
  while at > start and get(bytes, at - 1) != value {
    skips_byte = at % 8 == 0 and at - start >= 8 and bytes[at / 8 - 1] == byte_of(not value)
    at -= if skips_byte { 8 } else { 1 }
  }

  at
}

type Place = Int where 0 <= it < 8

fn has_bit(byte: u8, place: Place) -> Bool { (byte >> place) & 1 == 1 }

fn with_bit(byte: u8, place: Place, value: Bool) -> u8 {
  claim every other in 0..8 {
    has_bit(result, other) == if other == place { value } else { has_bit(byte, other) }
  }

  mask = u8(1) << place
  if value { byte | mask } else { byte & ~mask }
}

fn byte_of(value: Bool) -> u8 {
  claim every place in 0..8 { has_bit(result, place) == value }

  if value { 0xff } else { 0 }
}
