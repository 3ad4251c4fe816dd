// The site index is the sites' names, in order. A packed file's bits only make sense against the
// index that it was made with, so it records that index's fingerprint.
import sha256
import ./entries { name_key }

pub const fingerprint_size = 32

pub data NoSuchSite { name: Text }

NoSuchSite is Shown {
  fn text(self) -> Text { "no site is named \"{@name}\"" }
}

// Returns the position of the site that a party has asked for, or none if it hasn't asked for one.
pub fn preferred_site(index: [Text], prefer: Text?) -> Size? {
  claim succeeds == (prefer is none or any listed_name in index { is_named(listed_name, prefer) })
  claim if succeeds {
    if result is some(site) {
      site < index.size and is_named(index[site], prefer)
    } else {
      prefer is none
    }
  }

  name = try prefer
  site = position_of(index, name) else fail NoSuchSite { name }
  site
}

pub spec fn is_named(listed_name: Str, prefer: Text?) -> Bool {
  prefer is some(name) and name_key(listed_name) == name_key(name)
}

// Returns the position of the site with this name, by the rule that tells repeated sites.
fn position_of(index: [Text], name: Str) -> Size? {
  key = name_key(name)
  index.find_where(listed_name => name_key(listed_name) == key)
}

pub fn fingerprint(index: [Text]) -> [u8; fingerprint_size] {
  claim result == digest_of(index)

  sha256.sha256(listing(index))
}

pub spec fn digest_of(index: [Text]) -> [u8] { sha256.sha256_of(listed(index)) }

// Each name follows its length, so that "A1", "2" and "A", "12" come out differently.
fn listing(index: [Text]) -> List<u8> {
  claim result == listed(index)

  var bytes = List<u8>()
  for name in index {
    bytes.put_be64(u64(name.size))
    bytes.extend(name)
  }

  bytes
}

spec fn listed(index: [Text]) -> [u8] {
  name = index.first() else return []
  big_endian_bytes(name.size, 8) + name.bytes + listed(index[1..])
}

// Any change to the index changes what's hashed, so only a SHA-256 collision could hide one.
pub proof fn different_indexes_are_listed_differently(a: [Text], b: [Text]) {
  // A proof's texts may be of any length, but a real one is never this long.
  require a.all(name => name.size < 1 << 64), b.all(name => name.size < 1 << 64)

  claim if listed(a) == listed(b) { a == b }

  if a.size > 0 and b.size > 0 and listed(a) == listed(b) {
    different_indexes_are_listed_differently(a[1..], b[1..])
  }
}
