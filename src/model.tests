// A slow model of the spec. It shares no code with the program, and does its own date arithmetic.

// Dates are counts of days from here, and each of these is shortly before an awkward date.
pub table Start | year: Int | month: Int | day: Int {
  new_year      | 2027      | 12         | 20
  leap_year     | 2028      | 2          | 17
  common_year   | 2027      | 2          | 17
  century       | 2100      | 2          | 17
  epoch         | 1969      | 12         | 20
  first_year    | 0         | 1          | 1
  last_year     | 9999      | 10         | 31
}

pub type Offset = Int where 0 <= it <= 30
pub type Kind = open | closed | booked

pub data Span { from: Offset, extra_nights: Offset }
pub data Dates { kind: Kind, span: Span }

pub type Sites = List<List<Dates>> where 1 <= it.size <= 6

fn Span.end(self) -> Int { @from + @extra_nights + 1 }

fn Span.has(self, night: Int) -> Bool { @from <= night < @end() }

fn Span.meets(self, other: Span) -> Bool { @from < other.end() and other.from < @end() }

pub fn date(start: Start, offset: Int) -> Text {
  var year = start.year, month = start.month, day = start.day
  for _ in 0..offset {
    is_leap = year % 4 == 0 and (year % 100 != 0 or year % 400 == 0)
    days = [31, if is_leap { 29 } else { 28 }, 31, 30, 31, 30, 31, 31, 30, 31, 30, 31][month - 1]
    day += 1
    if day > days { (month, day) = (month + 1, 1) }
    if month > 12 { (year, month) = (year + 1, 1) }
  }

  "{year.zero_pad(4)}-{month.zero_pad(2)}-{day.zero_pad(2)}"
}

fn nights_text(start: Start, from: Int, end: Int) -> Text {
  if end == from + 1 {
    date(start, from)
  } else {
    "{date(start, from)} through {date(start, end - 1)}"
  }
}

fn counted(count: Int, noun: Str) -> Text {
  if count == 1 { "1 {noun}" } else { "{count} {noun}s" }
}

fn free_line(start: Start, from: Int, end: Int) -> Text {
  "free {nights_text(start, from, end)} ({counted(end - from, "night")})\n"
}

fn stay_line(start: Start, from: Int, end: Int) -> Text {
  "stay {date(start, from)} departs {date(start, end)} ({counted(end - from, "night")})\n"
}

// Returns each longest run of nights between the two days that pass the test, as its first night
// and the day after its last.
fn runs_where(from: Int, end: Int, passes: fn(Int) -> Bool) -> List<(Int, Int)> {
  var runs = List<(Int, Int)>(), count = 0
  for night in from..=end {
    if night < end and passes(night) {
      count += 1
    } else if count > 0 {
      runs.push((night - count, night))
      count = 0
    }
  }

  runs
}

// Leaves out the lines that would be refused: dates that miss the season, and double bookings.
fn acceptable(lines: [Dates], season: Span) -> List<Dates> {
  var kept = List<Dates>()
  for line in lines {
    clashes = line.kind == :booked
      and kept.any(other => other.kind == :booked and other.span.meets(line.span))
    if line.span.meets(season) and not clashes { kept.push(line) }
  }

  kept
}

fn is_booked_but_never_open(lines: [Dates]) -> Bool {
  kinds = lines.map(line => line.kind)
  kinds.has(:booked) and not kinds.has(:open)
}

// If a site is booked but never open, opens it for just one of its stays, which frees no night.
pub fn opened(drawn: [Dates], season: Span) -> List<Dates> {
  var lines = acceptable(drawn, season)
  if is_booked_but_never_open(lines)
      and lines.first_where(line => line.kind == :booked) is some(stay) {
    lines.push(Dates { kind: :open, span: stay.span })
  }

  lines
}

fn line_text(start: Start, line: Dates) -> Text {
  span = line.span
  if line.kind == :booked {
    "booked {date(start, span.from)} departs {date(start, span.end())}\n"
  } else {
    "{line.kind.name} {nights_text(start, span.from, span.end())}\n"
  }
}

fn is_free_on(night: Int, lines: [Dates]) -> Bool {
  kinds = lines.filter(line => line.span.has(night)).map(line => line.kind)
  kinds.has(:open) and not kinds.has(:closed) and not kinds.has(:booked)
}

fn free_text(start: Start, season: Span, lines: [Dates]) -> Text {
  runs = runs_where(season.from, season.end(), night => is_free_on(night, lines))
  if runs.is_empty() { return "  no free nights\n" }
  runs.map(((from, end)) => "  {free_line(start, from, end)}").join("")
}

// Ways to comment out a line.
pub table Marks | text: Str {
  spaced        | "# "
  tight         | "#"
  indented      | "  ##"
  mixed         | "\u{a0}# #\t"
}

// A site that may be switched off, along with its dates, of which one line may have been missed.
pub data Listing { dates: List<Dates>, marks: Marks? = none, missed: Offset? = none }

pub type Listings = List<Listing> where it.size <= 6

// Either what unpacking should print, or the line that packing should blame.
pub type Outcome = report(Text) | left_behind(line: Int) | never_open(line: Int)

// Returns a calendar's text, and what should come of it. A site that's switched off has no effect
// on the others, or else the pack stops.
pub fn calendar_and_outcome(start: Start, season: Span, sites: [Listing]) -> (Text, Outcome) {
  heading = "season {nights_text(start, season.from, season.end())}\n"
  var calendar = copy heading, report = copy heading
  var left_behind = List<Int>(), never_open = List<Int>()
  for number, site in sites {
    lines = acceptable(site.dates, season)
    marks = site.marks?.text else ""
    calendar.add("{marks}site Lot {number}\n")
    site_line = calendar.count("\n")
    for place, line in lines {
      is_missed = site.marks is not none and site.missed is some(n) and n % lines.size == place
      if is_missed { left_behind.push(site_line) } else { calendar.add(marks) }
      calendar.add(line_text(start, line))
    }

    if site.marks is none {
      report.add("\nsite Lot {number}\n{free_text(start, season, lines)}")
      if is_booked_but_never_open(lines) { never_open.push(site_line) }
    }
  }

  if left_behind.first() is some(line) { return (calendar, :left_behind(line)) }
  if never_open.first() is some(line) { return (calendar, :never_open(line)) }
  (calendar, :report(report))
}

// For each site, whether it's free on each night of a season that begins at the start.
pub data Grid { start: Start, rows: List<List<Bool>> }

pub fn Grid.length(self) -> Int { @rows[0].size }

pub fn Grid.date(self, night: Int) -> Text { date(@start, night) }

pub fn Grid.calendar(self) -> Text {
  var text = "season {nights_text(@start, 0, @length())}\n"
  for site, row in @rows {
    text.add("site {site}\n")
    for night, is_free in row {
      if is_free { text.add("open {@date(night)}\n") }
    }
  }

  text
}

// A line of dates in an index. One for site -1 is above the first site.
pub data Remark { site: Int, dates: Dates }

// Returns an index of the grid's sites with these lines in it, and a season of its own.
pub fn Grid.index(self, remarks: [Remark]) -> Text {
  var text = "season {@date(0)}\n"
  for site in -1..@rows.size {
    if site >= 0 { text.add("site {site}\n") }
    for remark in remarks {
      if remark.site == site { text.add(line_text(@start, remark.dates)) }
    }
  }

  text
}

// Returns the first site that's free on a night which its lines book or close, and the first date.
pub fn Grid.first_stale_night(self, remarks: [Remark]) -> (Int, Text)? {
  for site, row in @rows {
    taken = remarks.filter(remark => remark.site == site and remark.dates.kind != :open)
    for night, is_free in row {
      if is_free and taken.any(remark => remark.dates.span.has(night)) {
        return (site, @date(night))
      }
    }
  }

  none
}

data Vacancy { site: Int, from: Int, end: Int }

// Returns the whole free ranges that have the night, from the shortest, and then by site.
fn Grid.vacancies(self, night: Int) -> List<Vacancy> {
  var found = List<Vacancy>()
  for site, row in @rows {
    var from = night, end = night
    while row.get(from - 1) == true { from -= 1 }
    while row.get(end) == true { end += 1 }
    if row[night] { found.push(Vacancy { site, from, end }) }
  }

  found.sorted_by(vacancy => vacancy.end - vacancy.from)
}

// Returns the exit code of `find`, and what it should print, for a stay that's in the season.
pub fn Grid.answer(self, arrival: Int, departure: Int, preferred: Int? = none) -> (u8, Text) {
  heading = stay_line(@start, arrival, departure)
  if @fits_text(arrival, departure, preferred) is some(text) { return (0, heading + text) }
  if @no_room_text(arrival, departure) is some(text) { return (5, heading + text) }
  (0, heading + @plan_text(arrival, departure, preferred))
}

// Returns none if no site is free for the whole stay.
fn Grid.fits_text(self, arrival: Int, departure: Int, preferred: Int?) -> Text? {
  fitting = @vacancies(arrival).filter(vacancy => vacancy.end >= departure)
  if fitting.is_empty() { return none }

  var text = "fits {counted(fitting.size, "site")}\n"
  favorite = fitting.filter(fit => fit.site == preferred)
  for fit in favorite + fitting.filter(fit => fit.site != preferred) {
    text.add("\nsite {fit.site}\n  {free_line(@start, fit.from, fit.end)}")
  }

  text
}

// Returns none if each night of the stay has a free site.
fn Grid.no_room_text(self, arrival: Int, departure: Int) -> Text? {
  full = runs_where(arrival, departure, night => @vacancies(night).is_empty())
  if full.is_empty() { return none }
  "no room\n" + full.map(((from, end)) => "  nothing {free_line(@start, from, end)}").join("")
}

// Takes the preferred site if that adds no move. Otherwise tries for the whole rest of the stay,
// and then for one night less each time.
fn Grid.plan_text(self, arrival: Int, departure: Int, preferred: Int?) -> Text {
  needed = @legs_needed(departure)
  var legs = List<Text>(), from = arrival, end = departure
  while from < departure {
    vacancies = @vacancies(from)
    wanted = vacancies.first_where(vacancy => {
      vacancy.site == preferred and 1 + needed[min(vacancy.end, departure)] == needed[from]
    })

    if (wanted else vacancies.first_where(vacancy => vacancy.end >= end)) is some(taken) {
      end = min(taken.end, departure)
      legs.push("\nsite {taken.site}\n  {stay_line(@start, from, end)}")
      (from, end) = (end, departure)
    } else {
      end -= 1
    }
  }

  "fits with {counted(legs.size - 1, "move")}\n{legs.join("")}"
}

// For each day up to the departure, returns the fewest legs in which the stay could be finished
// from then. It tries every site for every length of time.
fn Grid.legs_needed(self, departure: Int) -> List<Int> {
  var needed = List.filled_by(departure + 1, day => departure - day)
  for from in reverse 0..departure {
    for vacancy in @vacancies(from) {
      for end in from + 1..=min(vacancy.end, departure) {
        needed[from] = min(needed[from], 1 + needed[end])
      }
    }
  }

  needed
}
