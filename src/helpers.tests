// Short ways to write dates and odd text in tests.
import unicode
import ./nights { Night, Nights, Stay }

pub fn night(date: Str) -> Night { nights.parse_night(date) else panic("not a date") }

pub fn through(first: Str, last: Str) -> Nights {
  Nights { first: night(first), last: night(last) }
}

pub fn stay(arrival: Str, departure: Str) -> Stay {
  Stay { arrival: night(arrival), departure: night(departure) }
}

pub fn invisible_chars() -> List<Char> {
  var chars = List<Char>()
  for code in 0..0x11_0000 {
    if Char.of(u32(code)) is some(char) and unicode.is_default_ignorable(char) { chars.push(char) }
  }

  chars
}
