// Prints availability, and answers about a stay, as date ranges that a person can read.
import io
import ./availability { Availability }
import ./nights { Nights, Stay, date_of }
import ./search { Answer, Leg, Offer }

pub fn print(free: Availability, index: [Text]) fails io.Error {
  require free.site_count == index.size
  claim if succeeds { io.printed() == text_of(free, index) }

  io.with_stdout(add => add("season {free.season}\n"))
  print_sections(free, index)
}

// Prints a site at a time, since the whole report can be far larger than the bitmap. The loop has a
// `with_stdout` to itself, which lets the prover follow it.
fn print_sections(free: Availability, index: [Text]) fails io.Error {
  require free.site_count == index.size

  // Each name is followed by the free nights of the site in the same position, and no other's.
  claim if succeeds {
    io.printed()
      == range_list(0, index.size).flat_map(site => section_of(index[site], free.free_runs(site)))
  }

  io.with_stdout(add => for site, name in index { add(section(name, free.free_runs(site))) })
}

fn section(name: Str, runs: [Nights]) -> Text {
  claim result == section_of(name, runs)

  var text = "\nsite {name}\n"
  if runs.is_empty() { text.add("  no free nights\n") }
  for run in runs { text.add("  free {run} ({length(run)})\n") }

  text
}

fn length(run: Nights) -> Text { run.count().with_noun("night", "nights") }

pub fn print_answer(stay: Stay, answer: Answer, index: [Text]) fails io.Error {
  proved require answer.is_within(index.size)

  io.with_stdout(add => add("{stay_line(stay)}{verdict(answer)}\n"))
  match answer {
    :fits(offers) => print_offers(offers, index)
    :moves(legs) => print_legs(legs, index)
    :no_room(full) => print_full(full)
  }
}

fn stay_line(stay: Stay) -> Text {
  "stay {date_of(stay.arrival)} departs {date_of(stay.departure)} ({length(stay.nights())})\n"
}

fn verdict(answer: Answer) -> Text {
  match answer {
    :fits(offers) => "fits {offers.size.with_noun("site", "sites")}"
    :moves(legs) => "fits with {(legs.size - 1).with_noun("move", "moves")}"
    :no_room(_) => "no room"
  }
}

fn print_offers(offers: [Offer], index: [Text]) fails io.Error {
  proved require every offer in offers { offer.site < index.size }

  io.with_stdout(add => for offer in offers { add(section(index[offer.site], [offer.range])) })
}

fn print_legs(legs: [Leg], index: [Text]) fails io.Error {
  proved require every leg in legs { leg.site < index.size }

  io.with_stdout(
    add => for leg in legs { add("\nsite {index[leg.site]}\n  {stay_line(leg.stay)}") }
  )
}

fn print_full(runs: [Nights]) fails io.Error {
  io.with_stdout(add => for run in runs { add("  nothing free {run} ({length(run)})\n") })
}

// The whole report, byte for byte.
pub spec fn text_of(free: Availability, index: [Text]) -> [u8] {
  require free.site_count == index.size

  sections =
    range_list(0, index.size).flat_map(site => section_of(index[site], free.free_runs(site)))
  "season ".bytes + nights.text_of(free.season) + "\n" + sections
}

spec fn section_of(name: Str, runs: [Nights]) -> [u8] {
  ranges = if runs.size == 0 {
    "  no free nights\n".bytes
  } else {
    runs.flat_map(run => line_of(run))
  }

  "\nsite ".bytes + name.bytes + "\n" + ranges
}

spec fn line_of(run: Nights) -> [u8] {
  count = decimal_with_commas(run.last - run.first + 1)
  noun = if run.first == run.last { "night" } else { "nights" }
  "  free ".bytes + nights.text_of(run) + " (" + count + " " + noun + ")\n"
}
