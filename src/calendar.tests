import ./helpers { invisible_chars, stay, through }

const july = "season 2027-07-01 through 2027-07-31\n"

fn mistake_in(text: Str) -> Text {
  _ = read(text) catch e { return "{e}" }
  "nothing"
}

test "dates belong to the site above them, and sites keep their order" {
  text = """
    season 2027-07-01 through 2027-07-31
    site B
      booked 2027-07-02 departs 2027-07-05
      open 2027-07-01 through 2027-07-10
      open 2027-07-20 through 2027-07-31
    site C
    site A
      closed 2027-07-04
    """
  expect read(text) == Calendar {
    season: through("2027-07-01", "2027-07-31"),
    sites: [
      Site {
        name: "B",
        open: [through("2027-07-01", "2027-07-10"), through("2027-07-20", "2027-07-31")],
        stays: [stay("2027-07-02", "2027-07-05")],
      },
      Site { name: "C" },
      Site { name: "A", closed: [through("2027-07-04", "2027-07-04")] },
    ],
  }
}

test "a calendar has one season, and one site or more" {
  expect mistake_in(each("", "site A")) == "expected a line with \"season DATE through DATE\""
  expect mistake_in(july) == "expected at least one line with \"site NAME\""
  expect mistake_in("{july}site A\n{july}") == "line 3: the season was already given on line 1"
}

test "a site can't be listed twice, even in another case" {
  expect mistake_in("{july}site Oak\nsite Elm\nsite {each("Oak", "OAK")}")
    == "line 4: this site is already listed on line 2"
}

test "a site can't be listed twice with a zero-width space, to be offered while it's booked" {
  text = """
    {july}site Oak
      booked 2027-07-04 departs 2027-07-06
    site Oak\u{200b}
      open 2027-07-01 through 2027-07-31
    """
  expect mistake_in(text) == "line 4: this site is already listed on line 2"
}

test "no invisible character makes a name, or tells two sites apart" {
  chars = invisible_chars()
  expect chars.size > 4000
  for char in chars {
    // A mark that changes the direction of text is refused in any name.
    if char.is_unsafe_to_print() {
      expect read_index("site A{char}") fails entries.BadLine { problem: :unprintable_name, .. }
      continue
    }

    expect read_index("site {char} {char}") fails entries.BadLine { problem: :no_name, .. }
    expect read_index("site A{char}\nsite B{char}").names() == ["A{char}", "B{char}"]
    for twin in ["{char} \u{e9} 1", "e{char}\u{301} 1", "\u{c9} {char} 1", "\u{e9} 1{char}"] {
      expect read_index("site \u{e9} 1\nsite {twin}") fails Mistake.repeated_site(2, 1)
    }
  }
}

test "a name can't have the shape of a date anywhere in it, though an index may" {
  date = each("2027-07-03", "2027-02-30", "0000-00-00", "9999-99-99")
  name = "{each("", "B ", "Cr\u{e8}te", "B # since ", "1", "2027-")}{date}{each("", "1", " A")}"
  text = "{july}site A\nsite {name}"
  expect read(text) fails Mistake.date_in_name(3)
  expect read_index(text).names() == ["A", name]
}

test "a name may have a keyword, or something that's nearly a date" {
  name = each(
    "Lot 2027-07",
    "Open Meadow",
    "B booked",
    "2027-07-3",
    "027-07-03",
    "2027-7-03",
    "2027/07/03",
    "2027-07 -03",
    "2027-O7-03",
    "2027-007-03",
    "2027-07-0\u{663}",
    "2027\u{2013}07\u{2013}03",
  )
  expect read("{july}site {name}").index() == [name]
}

test "any line of dates that's joined on to a site's is refused for that" {
  line =
    each(july[..], "open 2027-07-04", "closed 2027-07-04", "booked 2027-07-03 departs 2027-07-06")
  expect read("site B{each("", " ", "\t")}{line}") fails Mistake.date_in_name(1)
}

test "dates below a switched-off site are refused, though an index may have them" {
  between = each("", "\n# Flooded\n", "# open 2027-07-04\n", july[..])
  line = each("open 2027-07-04", "closed 2027-07-04", "booked 2027-07-03 departs 2027-07-06")
  text = "{july}site A\n# site flooded\n{between}{line}\nsite C"
  expect read(text) fails Mistake.dates_left_behind(3)
  expect read_index(text).names() == ["A", "C"]
}

test "the nearest switched-off site is blamed, and not the mistakes that it causes" {
  booking = "booked 2027-07-04 departs 2027-07-06\n"
  expect read("{july}site A\n{booking}# site B\n{booking}") fails Mistake.dates_left_behind(4)
  expect read("\u{feff}# site B\r\n{july}{booking}") fails Mistake.dates_left_behind(1)
  expect read("{july}site A\n# site B\n# site C\n{booking}") fails Mistake.dates_left_behind(4)
}

test "a switched-off site with no dates left changes nothing" {
  site = "site A\nopen 2027-07-04\n"
  expect read("# site B\n{july}{site}# site C\n# open 2027-07-05") == read("{july}{site}")
}

test "dates above the first site are refused" {
  expect mistake_in("{july}closed 2027-07-04\nsite A")
    == "line 2: these dates need a site line above them"
}

test "dates may run over the season's edge" {
  line = each("booked 2027-06-28 departs 2027-07-02", "open 2027-07-31 through 2027-09-01")
  expect mistake_in("{july}site A\nopen 2027-07-04\n{line}") == "nothing"
}

test "dates that miss the season are refused" {
  line = each("booked 2027-06-28 departs 2027-07-01", "open 2027-08-01", "closed 2026-07-04")
  expect mistake_in("{july}site A\n{line}")
    == "line 3: none of these nights is in the season, 2027-07-01 through 2027-07-31"
}

test "one party can arrive on the day that another leaves, but no earlier" {
  later = "{july}site A\nopen 2027-07-04\nbooked 2027-07-04 departs 2027-07-06\n"
  expect mistake_in("{later}booked 2027-07-01 departs 2027-07-04") == "nothing"
  expect mistake_in("{later}booked 2027-07-{each("01", "04")} departs 2027-07-{each("05", "20")}")
    == "site A is booked twice on the night of 2027-07-04"
}

test "a double booking is refused at any site, with lines between, and outside the season" {
  text = """
    site A
    site B
      booked 2027-06-20 departs 2027-07-02
    {july}
      open 2027-07-01 through 2027-07-31
      booked 2027-07-10 departs 2027-07-12
      booked 2027-06-30 departs 2027-07-03
    site C
    """
  expect mistake_in(text) == "site B is booked twice on the night of 2027-06-30"
}

test "two sites can be booked for the same night" {
  dates = "open 2027-07-04\nbooked 2027-07-04 departs 2027-07-06\n"
  expect mistake_in("{july}site A\n{dates}site B\n{dates}") == "nothing"
}

const booked_site = "{july}site A\nbooked 2027-07-04 departs 2027-07-06\n"

test "a booked site needs an open line of its own, though not in an index" {
  text =
    "{booked_site}{each("", "closed 2027-07-09\n", "# open 2027-07-04\n")}site B\nopen 2027-07-04"
  expect mistake_in(text) == "line 2: this site is booked but never open"
  expect read_index(text).names() == ["A", "B"]
}

test "any open line will do for a booked site, and other sites need none" {
  expect mistake_in("{booked_site}closed 2027-07-04\nopen 2027-07-20") == "nothing"
  expect mistake_in("{july}site A\nsite B\nclosed 2027-07-04") == "nothing"
}

test "any other mistake is reported ahead of a site that's never open" {
  booking = "booked 2027-07-04 departs 2027-07-06\n"
  expect read("site A\n{booking}") fails Mistake.no_season
  expect read("{booked_site}{july}") fails Mistake.second_season(4, 1)
  expect read("{booked_site}site a") fails Mistake.repeated_site(4, 2)
  expect read("{booked_site}site B 2027-07-04") fails Mistake.date_in_name(4)
  expect read("{booked_site}# site B\nclosed 2027-07-04") fails Mistake.dates_left_behind(4)
  expect read("{booked_site}site B\nopen 2028-07-04") fails Mistake.outside_season(5, _)
  expect read("{booked_site}site B\n{booking}{booking}") fails Mistake.double_booking("B", _)
}

test "the index is the same from a calendar as from its site lines" {
  text = "{july}site B\nopen 2027-07-04\nsite A\n"
  expect read(text).index() == ["B", "A"]
  expect read_index(each(text[..], "site B\nsite A")).names() == ["B", "A"]
}

test "an index is refused if it's empty, repeats a site or may have a mistyped one" {
  expect read_index("") fails Mistake.no_sites
  expect read_index("site A\nsite A") fails Mistake.repeated_site(2, 1)
  expect read_index("site A\nstie B") fails entries.BadLine { number: 2, .. }
}
