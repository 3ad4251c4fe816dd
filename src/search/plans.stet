// Plans a stay that fits no single site, though each of its nights has a free one.
part of search

// Each leg outlasts every range that was looked at when it began. So however many moves there are,
// the work grows no faster than the bitmap.
fn plan(free: Availability, stay: Stay) -> List<Leg> {
  require free.season.has(stay.arrival), free.season.has(stay.departure - 1)
  proved require every night in stay.arrival..stay.departure { not free.is_full(night) }
  claim is_chosen_plan(free, result, stay, none)

  var legs = List<Leg>(), arrival = stay.arrival
  while arrival < stay.departure {
    invariant stay.arrival <= arrival <= stay.departure

    // The legs so far bring the party to this day.
    invariant are_back_to_back(legs, stay.arrival, arrival)

    // Each of them follows the rule.
    invariant every leg in legs { is_chosen_leg(free, leg, stay.departure, none) }

    leg = first_leg(free, Stay { arrival, departure: stay.departure })
    legs.push(leg)
    arrival = leg.stay.departure
  }

  legs
}

// Takes the site where the party can stay longest, counting only the stay's own nights.
fn first_leg(free: Availability, stay: Stay) -> Leg {
  require free.season.has(stay.arrival)
  proved require not free.is_full(stay.arrival)
  claim result.stay.arrival == stay.arrival and is_longest_leg(free, result, stay.departure)

  offers = sites_free_on(free, stay.arrival)
  best = offers.min_by(offer => (-offer.departure(stay), offer.range.count(), offer.site))
    else panic("some site is free")

  // A site has only one whole range with this night, so none was left out of the choice.
  prove every other: Offer {
    if is_on_offer(free, other, stay.arrival) { not beats(other, best, stay.departure) }
  } by {
    prove every listed in offers {
      if is_on_offer(free, other, stay.arrival) and listed.site == other.site { listed == other }
    }
  }

  Leg { site: best.site, stay: Stay { arrival: stay.arrival, departure: best.departure(stay) } }
}

// Plans as few moves as `plan` does, but takes the preferred site wherever that adds none.
fn plan_preferring(free: Availability, stay: Stay, site: Size) -> List<Leg> {
  require site < free.site_count, free.season.has(stay.arrival), free.season.has(stay.departure - 1)
  proved require every night in stay.arrival..stay.departure { not free.is_full(night) }
  claim is_chosen_plan(free, result, stay, site)

  departures = earliest_departures(free, stay)
  var legs = List<Leg>(), arrival = stay.arrival
  for legs_left, earliest in reverse departures {
    // The legs so far bring the party to this day without adding a move.
    invariant stay.arrival <= arrival <= stay.departure
    invariant are_back_to_back(legs, stay.arrival, arrival)
    invariant legs_left == fewest_legs(free, arrival, stay.departure)

    // Each of them follows the rule.
    invariant every leg in legs { is_chosen_leg(free, leg, stay.departure, site) }

    leg = first_leg_preferring(free, Stay { arrival, departure: stay.departure }, site, earliest)
    proof a_chosen_leg_adds_no_move(free, leg, stay.departure, site)
    legs.push(leg)
    arrival = leg.stay.departure
  }

  legs
}

// For each leg of a plan with the fewest moves, returns the earliest day on which it could end
// without adding a move. It works back from the departure, so the last leg's day comes first.
fn earliest_departures(free: Availability, stay: Stay) -> List<Night> {
  require free.season.has(stay.arrival), free.season.has(stay.departure - 1)
  proved require every night in stay.arrival..stay.departure { not free.is_full(night) }
  claim result.size == fewest_legs(free, stay.arrival, stay.departure)
  claim every at, day in result { is_earliest_for(free, stay, day, at) }

  var days = List<Night>(), day = stay.departure
  while day > stay.arrival {
    // The legs that have been counted can finish the stay from this day, but from none before it.
    invariant day <= stay.departure and is_earliest_for(free, stay, day, days.size)

    days.push(day)
    offers = sites_free_on(free, day - 1)
    first_free = offers.min_by(offer => offer.range.first) else panic("some site is free")
    prove every site in 0..free.site_count {
      not is_free_between(free, site, first_free.range.first - 1, day)
    }

    proof one_more_leg_reaches_back(free, stay, day, days.size - 1, first_free)
    day = first_free.range.first
  }

  days
}

// Takes the preferred site if it's free, unless the party would have to leave it before `earliest`.
fn first_leg_preferring(free: Availability, stay: Stay, site: Size, earliest: Night) -> Leg {
  require site < free.site_count, free.season.has(stay.arrival)
  proved require not free.is_full(stay.arrival)
  proved require is_earliest_for(
    free,
    stay,
    earliest,
    fewest_legs(free, stay.arrival, stay.departure) - 1,
  )
  claim result.stay.arrival == stay.arrival and is_chosen_leg(free, result, stay.departure, site)

  range = free.free_run_at(site, stay.arrival) else return first_leg(free, stay)
  departure = Offer { site, range }.departure(stay)
  if departure < earliest { return first_leg(free, stay) }
  Leg { site, stay: Stay { arrival: stay.arrival, departure } }
}

// Returns the day on which the party would leave this site.
fn Offer.departure(self, stay: Stay) -> Night { min(@range.last + 1, stay.departure) }
