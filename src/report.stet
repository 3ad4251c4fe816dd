// Prints availability, and answers about a stay, as date ranges that a person can read.
import io
import ./availability { Availability }
import ./nights { Nights, Stay, date_of, date_text }
import ./search { Answer, Leg, Offer }

pub fn print(free: Availability, index: [Text]) fails io.Error {
  require free.site_count == index.size
  claim if succeeds { io.printed() == text_of(free, index) }

  io.with_stdout(add => add("season {free.season}\n"))
  print_sections(free, index)
}

// Prints a site at a time, since the whole report can be far larger than the bitmap. The loop has a
// `with_stdout` to itself, which lets the prover follow it.
fn print_sections(free: Availability, index: [Text]) fails io.Error {
  require free.site_count == index.size

  // Each name is followed by the free nights of the site in the same position, and no other's.
  claim if succeeds {
    io.printed()
      == range_list(0, index.size).flat_map(site => section_of(index[site], free.free_runs(site)))
  }

  io.with_stdout(add => for site, name in index { add(section(name, free.free_runs(site))) })
}

fn section(name: Str, runs: [Nights]) -> Text {
  claim result == section_of(name, runs)

  var text = "\nsite {name}\n"
  if runs.is_empty() { text.add("  no free nights\n") }
  for run in runs { text.add("  free {run} ({length(run)})\n") }

  text
}

fn length(run: Nights) -> Text { run.count().with_noun("night", "nights") }

pub fn print_answer(stay: Stay, answer: Answer, index: [Text]) fails io.Error {
  proved require answer.is_within(index.size)
  claim if succeeds { io.printed() == answer_text(stay, answer, index) }

  io.with_stdout(add => add("{stay_line(stay)}{verdict(answer)}\n"))
  match answer {
    :fits(offers) => print_offers(offers, index)
    :moves(legs) => print_legs(legs, index)
    :no_room(full) => print_full(full)
  }
}

fn stay_line(stay: Stay) -> Text {
  claim result == stay_text(stay)

  "stay {date_of(stay.arrival)} departs {date_of(stay.departure)} ({length(stay.nights())})\n"
}

fn verdict(answer: Answer) -> Text {
  match answer {
    :fits(offers) => "fits {offers.size.with_noun("site", "sites")}"
    :moves(legs) => "fits with {(legs.size - 1).with_noun("move", "moves")}"
    :no_room(_) => "no room"
  }
}

fn print_offers(offers: [Offer], index: [Text]) fails io.Error {
  proved require every offer in offers { offer.site < index.size }
  claim if succeeds { io.printed() == offers_text(offers, index) }

  io.with_stdout(add => for offer in offers { add(section(index[offer.site], [offer.range])) })
}

fn print_legs(legs: [Leg], index: [Text]) fails io.Error {
  proved require every leg in legs { leg.site < index.size }
  claim if succeeds { io.printed() == legs_text(legs, index) }

  io.with_stdout(
    add => for leg in legs { add("\nsite {index[leg.site]}\n  {stay_line(leg.stay)}") }
  )
}

fn print_full(runs: [Nights]) fails io.Error {
  claim if succeeds { io.printed() == full_text(runs) }

  io.with_stdout(add => for run in runs { add("  nothing free {run} ({length(run)})\n") })
}

// The whole report, byte for byte.
pub spec fn text_of(free: Availability, index: [Text]) -> [u8] {
  require free.site_count == index.size

  sections =
    range_list(0, index.size).flat_map(site => section_of(index[site], free.free_runs(site)))
  "season ".bytes + nights.text_of(free.season) + "\n" + sections
}

spec fn section_of(name: Str, runs: [Nights]) -> [u8] {
  ranges = if runs.size == 0 {
    "  no free nights\n".bytes
  } else {
    runs.flat_map(run => line_of(run))
  }

  "\nsite ".bytes + name.bytes + "\n" + ranges
}

spec fn line_of(run: Nights) -> [u8] { "  free ".bytes + range_text(run) }

spec fn range_text(run: Nights) -> [u8] {
  count = decimal_with_commas(run.last - run.first + 1)
  noun = if run.first == run.last { "night" } else { "nights" }
  nights.text_of(run) + " (" + count + " " + noun + ")\n"
}

// The whole answer, byte for byte.
pub spec fn answer_text(stay: Stay, answer: Answer, index: [Text]) -> [u8] {
  require answer.is_within(index.size)

  stay_text(stay) + match answer {
    :fits(offers) =>
      "fits ".bytes + counted(offers.size, "site") + "\n" + offers_text(offers, index)
    :moves(legs) =>
      "fits with ".bytes + counted(legs.size - 1, "move") + "\n" + legs_text(legs, index)
    :no_room(full) => "no room\n".bytes + full_text(full)
  }
}

spec fn offers_text(offers: [Offer], index: [Text]) -> [u8] {
  require every offer in offers { offer.site < index.size }

  offers.flat_map(offer => section_of(index[offer.site], [offer.range]))
}

spec fn legs_text(legs: [Leg], index: [Text]) -> [u8] {
  require every leg in legs { leg.site < index.size }

  legs.flat_map(leg => "\nsite ".bytes + index[leg.site].bytes + "\n  " + stay_text(leg.stay))
}

spec fn full_text(runs: [Nights]) -> [u8] {
  runs.flat_map(run => "  nothing free ".bytes + range_text(run))
}

spec fn stay_text(stay: Stay) -> [u8] {
  dates = date_text(stay.arrival) + " departs " + date_text(stay.departure)
  "stay ".bytes + dates + " (" + counted(stay.departure - stay.arrival, "night") + ")\n"
}

spec fn counted(count: Int, noun: Str) -> [u8] {
  decimal_with_commas(count) + " " + noun.bytes + if count == 1 { "".bytes } else { "s".bytes }
}
