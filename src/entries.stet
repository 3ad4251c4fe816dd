// Reads each line of a calendar by itself. README.md describes the format.
import unicode
import ./nights { Night, Nights, Stay, date_of, date_text }

const byte_order_mark = "\u{feff}"

// What one line says.
pub type Entry =
  | season(Nights)
  | site(name: Text)
  | switched_off_site  // a comment such as "# site B"
  | open(Nights)
  | closed(Nights)
  | booked(Stay)

// Returns the nights that the line is about, if it has dates.
pub fn Entry.nights(self) -> Nights? {
  match self {
    :season(run) | :open(run) | :closed(run) => run
    :booked(stay) => stay.nights()
    :site(_) | :switched_off_site => none
  }
}

pub data Line { number: Int, entry: Entry }

// What can be wrong with a line, whatever the other lines say.
pub type Problem =
  | not_utf8
  | stray_carriage_return
  | stray_line_break
  | control_character
  | unknown_keyword(Text)
  | no_name
  | unprintable_name
  | not_nights(keyword: Text)
  | not_a_stay
  | not_a_date(Text)
  | no_such_date(Text)
  | ends_before_start(first: Night, last: Night)
  | no_nights(arrival: Night, departure: Night)

Problem is Shown {
  fn text(self) -> Text {
    match self {
      :not_utf8 => "this line isn't UTF-8 text"
      :stray_carriage_return => "this line has a carriage return with no line feed after it"
      :stray_line_break => "this line is split by a break that isn't a line feed"
      :control_character => "this line has a control character in it, so the file may be damaged"
      :unknown_keyword(word) =>
        "expected season, site, open, closed or booked, but found {quoted(word)}"
      :no_name => "this site has no name"
      :unprintable_name => "this site's name has a control character in it"
      :not_nights(keyword) => "expected \"{keyword} DATE\" or \"{keyword} DATE through DATE\""
      :not_a_stay => "expected \"booked DATE departs DATE\""
      :not_a_date(word) => "expected a date as YYYY-MM-DD, but found {quoted(word)}"
      :no_such_date(word) => "there's no such date as {word}"
      :ends_before_start(first, last) =>
        "the last night, {date_of(last)}, is before the first, {date_of(first)}"
      :no_nights(arrival, departure) =>
        "the departure, {date_of(departure)}, has to be after the arrival, {date_of(arrival)}"
    }
  }
}

// Spells out any invisible characters, without which the word may look just right.
fn quoted(word: Str) -> Text {
  var text = ""
  for char in word.chars {
    if unicode.is_default_ignorable(char) {
      text.add("<U+{Int(char).hex(4).upper_ascii()}>")
    } else {
      text.push_char(char)
    }
  }

  "\"{text}\""
}

pub data BadLine { number: Int, problem: Problem }

BadLine is Shown {
  fn text(self) -> Text { "line {@number}: {@problem}" }
}

// Returns the lines that say something, or fails at the first that can't be read.
pub fn read_lines(file: [u8]) -> List<Line> {
  claim if succeeds { are_in_order(result) }

  // Each line is read once, in order, and none that says something is left out.
  claim if succeeds { are_read_from(result, without_mark(file).line_list()) }

  // It only fails for a line that can't be read, and gives that line's number.
  claim if fails BadLine(bad) {
    texts = without_mark(file).line_list()
    1 <= bad.number <= texts.size and parse_line(texts[bad.number - 1]) fails
  }

  contents = file.strip_prefix(byte_order_mark) else file
  var lines = List<Line>()
  for at, bytes in contents.lines() {
    number = at + 1
    found = parse_line(bytes) catch problem { fail BadLine { number, problem } }
    if found is some(entry) { lines.push(Line { number, entry }) }
  }

  lines
}

spec fn without_mark(file: [u8]) -> [u8] {
  if file.starts_with([0xef, 0xbb, 0xbf]) { file[3..] } else { file }
}

spec fn are_read_from(lines: [Line], texts: [List<u8>]) -> Bool {
  (every line in lines {
    1 <= line.number <= texts.size and says(texts[line.number - 1], line.entry)
  })
    and every at, text in texts {
      says_nothing(text) or lines.any(line => line.number == at + 1)
    }
}

pub spec fn are_in_order(lines: [Line]) -> Bool {
  every later in 0..lines.size {
    every earlier in 0..later { lines[earlier].number < lines[later].number }
  }
}

// Returns none for a blank line or an ordinary comment.
fn parse_line(bytes: [u8]) -> Entry? {
  claim if succeeds {
    if result is some(entry) { says(bytes, entry) } else { says_nothing(bytes) }
  }

  // A line that says something, or nothing, is only ever refused for the characters that it has.
  claim if fails Problem(problem) and not is_about_characters(problem) {
    not says_nothing(bytes) and every entry: Entry { not says(bytes, entry) }
  }

  text = bytes.utf8() else fail Problem.not_utf8

  // An editor may show these as the end of a line, and then a comment could hide a booking.
  if text.has('\r') { fail Problem.stray_carriage_return }
  if has_inner_break(text) { fail Problem.stray_line_break }

  words = unicode.words(text)
  first_word = try words.first()
  if first_word == "site" { return :site(parse_name(words[1..])) }

  // Damage, such as a stretch of zeros, may have joined the lines after a comment on to it.
  if words.any(word => word.has_controls()) { fail Problem.control_character }

  // A name may have a # in it, as "Cabin #3" does, so only other lines can end with a comment.
  parts = unicode.words(text.cut('#').0)
  if parts.is_empty() and is_switched_off_site(text) { return :switched_off_site }

  keyword = try parts.first()
  match keyword {
    "season" => :season(parse_nights(keyword, parts[1..]))
    "open" => :open(parse_nights(keyword, parts[1..]))
    "closed" => :closed(parse_nights(keyword, parts[1..]))
    "booked" => :booked(parse_stay(parts[1..]))
    else => fail Problem.unknown_keyword(first_word)
  }
}

// Whether a comment would be a site line without the # marks and spaces that it begins with.
fn is_switched_off_site(comment: Str) -> Bool {
  (_, rest) = unicode.split_prefix_where(comment, char => char == '#' or char.is_space())
  rest.starts_with("site") and unicode.words(rest) is ["site", _, ..]
}

// Looks for Unicode's other line breaks, which text from a word processor may have: a vertical tab,
// a form feed, "next line", and the line and paragraph separators.
fn has_inner_break(text: Str) -> Bool {
  // Nearly every line is plain ASCII, and needs no decoding.
  if text.is_ascii() and not text.has('\u{b}') and not text.has('\u{c}') { return false }
  unicode.trim(text).chars
    .any(char => char is '\u{b}' | '\u{c}' | '\u{85}' | '\u{2028}' | '\u{2029}')
}

// Spacing, and how an accent was typed, can't be seen, so they don't make a different name.
fn parse_name(words: [Str]) -> Text {
  name = unicode.nfc(words.join(" "))
  if name.chars.any(char => char.is_unsafe_to_print()) { fail Problem.unprintable_name }
  if name_key(name).is_empty() { fail Problem.no_name }
  name
}

// Returns a key that's the same for names that differ only in case, in the curl of an apostrophe or
// in what can't be seen. The name itself keeps its invisible characters, since emoji and some
// scripts are drawn by them.
pub fn name_key(name: Str) -> Text {
  var visible = unicode.split_where(name, char => unicode.is_default_ignorable(char)).join("")
  if not visible.is_ascii() {
    visible = visible.replace("\u{2018}", "'").replace("\u{2019}", "'")
  }

  unicode.name_key(unicode.words(visible).join(" "))
}

fn parse_nights(keyword: Str, words: [Str]) -> Nights {
  claim if succeeds { spell_nights(words, result) }
  claim every run: Nights {
    if spell_nights(words, run) { succeeds }
  }

  (first, last) = match words {
    [date] => (parse_date(date), parse_date(date))
    [start, "through", end] => (parse_date(start), parse_date(end))
    else => fail Problem.not_nights(keyword)
  }

  if last < first { fail Problem.ends_before_start(first, last) }
  Nights { first, last }
}

// A stay has its own word in place of "through", since its second date isn't one of its nights.
fn parse_stay(words: [Str]) -> Stay {
  claim if succeeds { spell_stay(words, result) }
  claim every stay: Stay {
    if spell_stay(words, stay) { succeeds }
  }

  [start, "departs", end] = words else fail Problem.not_a_stay
  arrival = parse_date(start)
  departure = parse_date(end)
  if departure <= arrival { fail Problem.no_nights(arrival, departure) }
  Stay { arrival, departure }
}

pub fn parse_date(word: Str) -> Night {
  if nights.parse_night(word) is some(night) { return night }
  fail if looks_like_date(word) { Problem.no_such_date(word) } else { Problem.not_a_date(word) }
}

const date_shape = "0000-00-00"

fn looks_like_date(word: Str) -> Bool { shape_of(word) == date_shape.bytes }

// Whether any part of the text looks like a date, even if there's no such day.
pub fn has_date(text: Str) -> Bool { shape_of(text).contains(date_shape) }

fn shape_of(text: Str) -> List<u8> {
  text.bytes.map(byte => if byte.is_digit() { u8('0') } else { byte })
}

// Whether the line has the entry's keyword and dates, and nothing else but a comment. On a site
// line, every word after the keyword is part of the name.
spec fn says(line: [u8], entry: Entry) -> Bool {
  opaque

  text = line.utf8() else return false
  whole = unicode.words(text)
  words = unicode.words(text.cut('#').0)
  match entry {
    :site(name) => whole.first() == "site" and name == unicode.nfc_spec(whole[1..].join(" "))
    :switched_off_site => words.size == 0 and is_switched_off_site(text)
    :season(run) => words.first() == "season" and spell_nights(words[1..], run)
    :open(run) => words.first() == "open" and spell_nights(words[1..], run)
    :closed(run) => words.first() == "closed" and spell_nights(words[1..], run)
    :booked(stay) => words.first() == "booked" and spell_stay(words[1..], stay)
  }
}

spec fn says_nothing(line: [u8]) -> Bool {
  opaque

  line.utf8() is some(text)
    and (unicode.words(text).size == 0
      or (unicode.words(text.cut('#').0).size == 0 and not is_switched_off_site(text)))
}

spec fn is_about_characters(problem: Problem) -> Bool {
  problem is :stray_carriage_return | :stray_line_break | :control_character | :no_name
    | :unprintable_name
}

spec fn spell_nights(words: [Str], run: Nights) -> Bool {
  match words {
    [date] => date == date_text(run.first) and run.last == run.first
    [first, "through", last] => first == date_text(run.first) and last == date_text(run.last)
    else => false
  }
}

spec fn spell_stay(words: [Str], stay: Stay) -> Bool {
  words is [arrival, "departs", departure]
    and arrival == date_text(stay.arrival)
    and departure == date_text(stay.departure)
}
