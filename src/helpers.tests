// Short ways to write dates in tests.
import ./nights { Night, Nights, Stay }

pub fn night(date: Str) -> Night { nights.parse_night(date) else panic("not a date") }

pub fn through(first: Str, last: Str) -> Nights {
  Nights { first: night(first), last: night(last) }
}

pub fn stay(arrival: Str, departure: Str) -> Stay {
  Stay { arrival: night(arrival), departure: night(departure) }
}
