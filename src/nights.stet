// Nights, runs of nights and stays.
//
// A night is known by the date on which it begins, and is held as a count of days. So leap days and
// the turn of the year only matter where a date is read or written.
import time

pub type Night = time.DayNumber

// One or more nights in a row, including both ends.
pub data Nights { first: Night, last: Night } where first <= last

// A party's visit, which lasts at least one night.
pub data Stay { arrival: Night, departure: Night } where arrival < departure

// Reads a date that's written as YYYY-MM-DD. Returns none if there's no such date.
pub fn parse_night(text: Str) -> Night? {
  claim every night: Night { (result == night) == (text.bytes == date_text(night)) }

  prove every night: Night {
    time.parsed_date(date_text(night)) == time.date_of_epoch_day(night)
  } by {
    time.date_text_round_trip(time.date_of_epoch_day(night), text)
  }

  date = try time.Date.parse(text)
  date.day_number()
}

// The night's date as YYYY-MM-DD. Claims about reading and about printing both use this, so a date
// is printed just as it was written.
pub spec fn date_text(night: Int) -> [u8] { time.date_text(time.date_of_epoch_day(night)) }

pub fn date_of(night: Night) -> time.Date { time.Date.from_day_number(night) }

pub fn Nights.has(self, night: Int) -> Bool { @first <= night <= @last }

pub fn Nights.count(self) -> Size { @last - @first + 1 }

// Returns the nights that are in both runs, or none if there aren't any.
pub fn Nights.overlap(self, other: Nights) -> Nights? {
  claim every night: Int {
    (result is some(both) and both.has(night)) == (@has(night) and other.has(night))
  }

  first = max(@first, other.first)
  last = min(@last, other.last)
  if first <= last { Nights { first, last } } else { none }
}

Nights is Shown {
  fn text(self) -> Text {
    claim result == text_of(self)

    if @first == @last { return "{date_of(@first)}" }
    "{date_of(@first)} through {date_of(@last)}"
  }
}

pub spec fn text_of(run: Nights) -> [u8] {
  first = date_text(run.first)
  if run.first == run.last { first } else { first + " through " + date_text(run.last) }
}

// Returns the nights that the party sleeps at the site.
pub fn Stay.nights(self) -> Nights {
  claim every night: Int { result.has(night) == (@arrival <= night < @departure) }

  Nights { first: @arrival, last: @departure - 1 }
}

// Returns a night that two of the stays both take up, if there is one.
pub fn find_double_booking(stays: [Stay]) -> Night? {
  claim if result is some(night) { parties_on(stays, night) > 1 }
  claim if result is none {
    every night: Int { parties_on(stays, night) <= 1 }
  }

  in_order = stays.sorted_by(stay => stay.arrival)
  for at, stay in in_order {
    invariant every night: Int { parties_on(in_order[..at], night) <= 1 }

    // The latest party to arrive is the last to leave, so only neighbors need comparing.
    invariant every night: Int {
      if at > 0 and night >= in_order[at - 1].departure { parties_on(in_order[..at], night) == 0 }
    }

    if at > 0 and stay.arrival < in_order[at - 1].departure { return stay.arrival }
  }

  none
}

pub spec fn parties_on(stays: [Stay], night: Int) -> Int {
  stays.count(stay => stay.arrival <= night < stay.departure)
}

// One party can arrive on the day that another leaves.
pub proof fn back_to_back_stays_share_no_night(leaving: Stay, arriving: Stay) {
  require leaving.departure == arriving.arrival

  claim leaving.nights().overlap(arriving.nights()) is none
}
