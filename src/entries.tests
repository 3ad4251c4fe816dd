import ./helpers { invisible_chars, stay, through }

fn problem_with(line: [u8]) -> Text {
  _ = parse_line(line) catch problem { return "{problem}" }
  "nothing"
}

test "each kind of line is read" {
  winter = through("2027-12-20", "2028-03-05")
  expect parse_line("season 2027-12-20 through 2028-03-05") == :season(winter)
  expect parse_line("site Lakeside 1") == :site("Lakeside 1")
  expect parse_line("\topen  2027-12-20 through 2028-03-05 ") == :open(winter)
  expect parse_line("closed 2028-02-29") == :closed(through("2028-02-29", "2028-02-29"))
  expect parse_line("booked 2027-12-30 departs 2028-01-02  # Okafor")
    == :booked(stay("2027-12-30", "2028-01-02"))
}

test "a name keeps its #, but not its spacing or the way an accent was typed" {
  expect parse_line("  site  Cabin \u{a0}#3 ") == :site("Cabin #3")
  expect parse_line("site Cre\u{300}te") == :site("Cr\u{e8}te")
}

test "a long name keeps its last word, which may be all that tells it from another" {
  expect parse_line("site Upper Loop Tent Pad 12") == :site("Upper Loop Tent Pad 12")
}

test "comments, blank lines, CR LF and a byte order mark are passed over" {
  expect read_lines("\u{feff}site A\r\n\r\n  # Site B\r\n#loop C\r\nsite D")
    == [Line { number: 1, entry: :site("A") }, Line { number: 5, entry: :site("D") }]
}

test "a comment that would be a site line without its marks is a switched-off site" {
  marks = each("#", "# ", "  ##", "\t# # ", "\u{a0}#\u{3000}")
  rest =
    each("site B", "site\tB ", "site\u{a0}B", "site #3", "site flooded in July", "site 2027-07-04")
  expect parse_line("{marks}{rest}") == :switched_off_site
}

test "no other comment is a switched-off site" {
  comment = each(
    "#",
    "# site",
    "# site  ",
    "# Site flooded",
    "# SITE B",
    "# sites B and C",
    "# site: B",
    "# site#3 B",
    "# the site flooded",
    "#- site B",
    "# see # site B",
  )
  expect parse_line(comment) is none
  expect parse_line("closed 2027-07-04 # site flooded") is some(:closed(_))
}

test "a failure gives the first bad line's number" {
  expect read_lines("site A\n\nsite\nopen") fails BadLine { number: 3, problem: :no_name }
}

test "a bad date is explained" {
  expect problem_with("open 2027-02-29") == "there's no such date as 2027-02-29"
  expect problem_with("open 7/1/2027") == "expected a date as YYYY-MM-DD, but found \"7/1/2027\""
  expect problem_with("closed 2028-01-02 through 2027-12-30")
    == "the last night, 2027-12-30, is before the first, 2028-01-02"
  expect problem_with("booked 2027-07-01 departs 2027-07-01")
    == "the departure, 2027-07-01, has to be after the arrival, 2027-07-01"
}

test "a date that only looks right is shown with what's wrong with it" {
  expect problem_with("open 2027-07-01\u{200b}")
    == `expected a date as YYYY-MM-DD, but found "2027-07-01<U+200B>"`
}

test "a word that's quoted in a message has each invisible character spelled out" {
  for char in invisible_chars() {
    code = "<U+{Int(char).hex(4).upper_ascii()}>"
    expect problem_with("{char}site A").ends_with("found \"{code}site\"")
    expect problem_with("open 2027-{char}07-01{char}").ends_with("found \"2027-{code}07-01{code}\"")
  }
}

test "a stay and a run of nights can't be written in each other's way" {
  expect problem_with(each("booked 2027-07-01 through 2027-07-03", "booked 2027-07-01"))
    == "expected \"booked DATE departs DATE\""
  expect problem_with("closed 2027-07-01 departs 2027-07-03")
    == "expected \"closed DATE\" or \"closed DATE through DATE\""
}

test "a line that isn't understood is never skipped" {
  expect problem_with("boked 2027-07-01 departs 2027-07-03")
    == "expected season, site, open, closed or booked, but found \"boked\""
  expect parse_line("site#3") fails :unknown_keyword("site#3")
  expect parse_line("open 2027-07-01 2027-07-03") fails :not_nights(_)
  expect parse_line("# July\rbooked 2027-07-01 departs 2027-07-03") fails :stray_carriage_return
  expect parse_line("site A\u{1b}[2J") fails :unprintable_name
  expect parse_line([0xff]) fails :not_utf8
}

test "a break that an editor shows as a new line can't hide a booking or a site" {
  line_break = each("\u{b}", "\u{c}", "\u{85}", "\u{2028}", "\u{2029}")
  first = each("open 2027-07-04  # July", "# July", "site A")
  second = each("booked 2027-07-04 departs 2027-07-06", "site B")
  expect problem_with("{first}{line_break}{second}")
    == "this line is split by a break that isn't a line feed"
}

test "zeros that run on from a comment can't hide a booking" {
  var file = copy "site A\n# July\nbooked 2027-07-04 departs 2027-07-06\n".bytes
  for at in 12..file.size - 1 { file[at] = 0 }
  expect read_lines(file) fails BadLine { number: 2, .. }
}

const every_kind_of_line = """
  # Pine Hollow
  season 2027-07-01 through 2027-07-31

  site Cabin #2
  \topen 2027-07-04\t# July
  closed 2027-07-05#
  booked 2027-07-01 departs 2027-07-03 # Okafor
  """

test "a stretch of zeros is refused, wherever it begins and ends" {
  expect read_lines(every_kind_of_line).size == 5
  for start in 0..every_kind_of_line.size {
    var file = copy every_kind_of_line.bytes
    for at in start..file.size {
      file[at] = 0
      expect read_lines(file) fails BadLine { .. }
    }
  }
}

test "a control character that isn't spacing is refused, wherever it is" {
  for code in 0..0xa0 {
    char = Char(u8(code))
    if ' ' <= char <= '~' or char.is_space() { continue }
    for at in 0..=every_kind_of_line.size {
      var text = copy every_kind_of_line
      text.insert(at, "{char}")
      expect read_lines(text) fails BadLine { .. }
    }
  }
}

test "a comment may have the direction marks that come with a pasted phone number" {
  expect parse_line("# \u{202a}555 0100\u{202c}") is none
}

test "a page break before or after a line hides nothing, and is passed over" {
  expect parse_line("\u{c}") is none
  expect parse_line("\u{c}site A\u{2028}") == :site("A")
}

test "bytes that can't be shown are explained" {
  expect problem_with([0xff]) == "this line isn't UTF-8 text"
  expect problem_with("a\rb") == "this line has a carriage return with no line feed after it"
  expect problem_with("# \u{0}")
    == "this line has a control character in it, so the file may be damaged"
  expect problem_with("site \u{7}") == "this site's name has a control character in it"
}
