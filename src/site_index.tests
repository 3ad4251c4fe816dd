import codec

// Files that are already packed depend on this value, which another SHA-256 program worked out.
test "a known index has its known fingerprint" {
  expect codec.hex(fingerprint(["A", "Oak 2"]))
    == "5c199314c3112510b467989973f368d40b7a6695d7ecbc277da2e5c5e8668087"
}

test "adding, removing, reordering or renaming a site changes the fingerprint" {
  changed: List<List<Text>> = [["A1", "2", "B"], ["A1"], ["2", "A1"], ["a1", "2"], ["A", "12"]]
  for index in changed { expect fingerprint(index) != fingerprint(["A1", "2"]) }
}
