import codec
import random
import ./calendar

// Files that are already packed depend on this value, which another SHA-256 program worked out.
test "a known index has its known fingerprint" {
  expect codec.hex(fingerprint(["A", "Oak 2"]))
    == "5c199314c3112510b467989973f368d40b7a6695d7ecbc277da2e5c5e8668087"
}

test "adding, removing, reordering or renaming a site changes the fingerprint" {
  changed: List<List<Text>> = [["A1", "2", "B"], ["A1"], ["2", "A1"], ["a1", "2"], ["A", "12"]]
  for index in changed { expect fingerprint(index) != fingerprint(["A1", "2"]) }
}

test "a site is found by its whole name, whatever the case, the spacing or what can't be seen" {
  index: List<Text> = ["Cabin #20", "Cabin #2", "Cr\u{e8}te", "A\u{200d}B"]
  for name in ["Cabin #2", "cabin  #2", " CABIN\t#2 ", "Cabin\u{a0}#2", "Ca\u{200b}bin #2"] {
    expect position_of(index, name) == 1
  }

  expect position_of(index, "CRE\u{300}TE") == 2
  expect position_of(index, "ab") == 3
  for name in ["Cabin", "#2", "Cabin#2", "Cabin #200", "Crete", "\u{410}B", "", " ", "\u{200b}"] {
    expect position_of(index, name) is none
  }
}

test "a name finds a site just when a calendar would refuse it as a repeat of that site" {
  names: List<Text> = [
    "\u{e9} 1",
    "E\u{301}\u{2003}1",
    "e\u{200b}\u{301} 1",
    "\u{c9} \u{ad} 1",
    "e 1",
    "\u{e9}1",
    "\u{e9}\u{200b}1",
    "\u{e9} 1 # by the lake",
    "Stra\u{df}e",
    "STRASSE",
    "1",
    "\u{ff11}",
    "a\u{323}\u{307}",
    "a\u{307}\u{323}",
    "a\u{307}\u{34f}\u{323}",
  ]
  for name in names {
    index = calendar.read_index("site {name}").names()
    for other in names {
      both = "site {name}\nsite {other}"
      if position_of(index, other) is none {
        expect calendar.read_index(both).names().size == 2
      } else {
        expect calendar.read_index(both) fails calendar.Mistake.repeated_site(2, 1)
      }
    }
  }
}

// Each row has the ways to type what counts as one character.
const spellings: List<List<Text>> = [
  ["'", "\u{2018}", "\u{2019}", "\u{200b}\u{2019}"],
  ["o", "O"],
  ["\u{e9}", "\u{c9}", "e\u{301}"],
  ["`"],
  ["\u{2bc}"],
  ["\u{201d}"],
]

fn spell(rows: [Int], edit rng: random.Rng) -> Text {
  rows.map(row => spellings[row][rng.below(spellings[row].size)]).join("")
}

test "two names are one site exactly when they differ only in how they're typed" (seed: u32) {
  var rng = random.new(seed)
  rows = List.filled_by(1 + rng.below(12), _ => rng.below(spellings.size))
  other_rows = rows.map(row => if rng.below(8) == 0 { rng.below(spellings.size) } else { row })
  name = spell(rows, edit rng)
  other = spell(other_rows, edit rng)

  expect (position_of(calendar.read_index("site {name}").names(), other) == 0)
    == (rows == other_rows)
  both = "site {name}\nsite {other}"
  if rows == other_rows {
    expect calendar.read_index(both) fails calendar.Mistake.repeated_site(2, 1)
  } else {
    expect calendar.read_index(both).names().size == 2
  }
}
