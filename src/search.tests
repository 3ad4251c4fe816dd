import ./bits

// Each row is a site, with an o for each night that it's free. Nights count from 0.
fn search(rows: [Str], arrival: Night, departure: Night, preferred: Size? = none) -> Answer {
  cells = rows.join("")
  var bitmap = List.filled(bits.bytes_for(cells.size), u8(0))
  for at, cell in cells.bytes { bits.fill(edit bitmap, at, at + 1, cell == 'o') }

  season = Nights { first: 0, last: rows[0].size - 1 }
  free = Availability { season, site_count: rows.size, bitmap }
  find_room(free, Stay { arrival, departure }, preferred)
}

fn offer(site: Size, first: Night, last: Night) -> Offer {
  Offer { site, range: Nights { first, last } }
}

fn leg(site: Size, arrival: Night, departure: Night) -> Leg {
  Leg { site, stay: Stay { arrival, departure } }
}

test "every site that fits is listed, by the length of its range and then by the index" {
  expect search(["oooooo", "..ooo.", "ooo.oo", ".ooo.o", "o.oo.."], 2, 4)
    == :fits([offer(4, 2, 3), offer(1, 2, 4), offer(3, 1, 3), offer(0, 0, 5)])
}

test "a plan takes the site where the party can stay longest, and may return to one" {
  expect search(["o.o.o.", "oo..oo", ".oooo."], 0, 6)
    == :moves([leg(1, 0, 2), leg(2, 2, 5), leg(1, 5, 6)])
}

test "a tie in a plan goes to the shortest whole range, which has nights outside the stay too" {
  expect search(["ooo...", ".oo...", "...ooo", "...oo."], 1, 4)
    == :moves([leg(1, 1, 3), leg(3, 3, 4)])
}

test "a tie between ranges of one length goes by the index, even if the other lasts longer" {
  expect search(["..oo.", "ooo..", "ooo..", "...oo"], 0, 4) == :moves([leg(1, 0, 3), leg(0, 3, 4)])
}

test "there's no room if any night is full, but the departure's own night doesn't count" {
  expect search(["o..", ".o."], 0, 3) == :no_room([Nights { first: 2, last: 2 }])
  expect search(["o..", ".o."], 0, 2) == :moves([leg(0, 0, 1), leg(1, 1, 2)])
}

test "a stay may have the whole season, but no night outside it" {
  expect search(["ooo"], 0, 3) == :fits([offer(0, 0, 2)])
  (arrival, departure) = each((-1, 1), (2, 4), (-1, 4), (-2, 0), (3, 4))
  expect search([each("ooo", "...")], arrival, departure) fails OutsideSeason { .. }
}

test "the preferred site is listed first if it fits, and the others keep their order" {
  rows = ["oooooo", "..ooo.", "ooo.oo", ".ooo.o", "o.oo.."]
  expect search(rows, 2, 4, preferred: 3)
    == :fits([offer(3, 1, 3), offer(4, 2, 3), offer(1, 2, 4), offer(0, 0, 5)])
  expect search(rows, 2, 4, preferred: 2) == search(rows, 2, 4)
}

test "a plan takes the preferred site on arrival and at each move, for as long as it's free" {
  rows = ["ooo......", "..oooo...", "......ooo", "oo....ooo"]
  expect search(rows, 0, 8) == :moves([leg(0, 0, 3), leg(1, 3, 6), leg(2, 6, 8)])
  expect search(rows, 0, 8, preferred: 3) == :moves([leg(3, 0, 2), leg(1, 2, 6), leg(3, 6, 8)])
}

test "a party doesn't leave a site early to reach the preferred one" {
  expect search(["ooo..", ".oooo"], 0, 5, preferred: 1) == :moves([leg(0, 0, 3), leg(1, 3, 5)])
}

test "the preferred site is passed over where it would add a move, and only there" {
  expect search(["o..", "oo.", "..o"], 0, 3, preferred: 0) == :moves([leg(1, 0, 2), leg(2, 2, 3)])
  expect search(["....o", "..oo.", "oo...", "o...o"], 0, 5, preferred: 3)
    == :moves([leg(2, 0, 2), leg(1, 2, 4), leg(3, 4, 5)])
}

test "a move that the preferred site would add counts even if it comes much later" {
  expect search(["o.....", "oo....", ".oo...", "..oo..", "...oo.", "....oo"], 0, 6, preferred: 0)
    == :moves([leg(1, 0, 2), leg(3, 2, 4), leg(5, 4, 6)])
}
