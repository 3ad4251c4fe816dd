// Lemmas about whole ranges, full nights and the legs of a plan.
part of search

proof fn runs_begin_on_a_full_night(free: Availability, runs: [Nights], stay: Stay) {
  require are_full_nights(free, runs, stay)

  claim if runs.size > 0 {
    stay.arrival <= runs[0].first < stay.departure and free.is_full(runs[0].first)
  }

  if runs.size > 0 {
    night = runs[0].first
    prove runs.any(run => run.has(night))
      == (stay.arrival <= night < stay.departure and free.is_full(night))
  }
}

proof fn back_to_back_legs_cover_once(legs: [Leg], arrival: Int, departure: Int, night: Int) {
  require are_back_to_back(legs, arrival, departure)

  claim arrival <= departure
  claim legs_on(legs, night) == if arrival <= night < departure { 1 } else { 0 }

  if legs.last() is some(last) {
    back_to_back_legs_cover_once(legs[..legs.size - 1], arrival, last.stay.arrival, night)
  }
}

spec fn begun_by(legs: [Leg], night: Int) -> Int { legs.count(leg => leg.stay.arrival <= night) }

// By the time that the plan begins a leg, the rival has begun at least as many.
proof fn rival_is_never_ahead(free: Availability, stay: Stay, legs: [Leg], rival: [Leg], at: Int) {
  require is_chosen_plan(free, legs, stay), houses_party(free, rival, stay), 0 <= at < legs.size

  claim stay.arrival <= legs[at].stay.arrival
  claim begun_by(rival, legs[at].stay.arrival) > at

  night = legs[at].stay.arrival
  if at == 0 {
    prove legs_on(rival, night) > 0
  } else {
    earlier = legs[at - 1]
    rival_is_never_ahead(free, stay, legs, rival, at - 1)
    prove legs_on(rival, night) > 0
    prove every other in rival {
      not (other.stay.arrival <= earlier.stay.arrival and night < other.stay.departure)
    } by {
      no_site_outlasts_a_leg(free, earlier, stay.departure, other)
    }

    // So whichever of the rival's legs has this night is one that hasn't been counted yet.
    prove begun_by(rival, night) >= begun_by(rival, earlier.stay.arrival) + legs_on(rival, night)
  }
}

proof fn no_site_outlasts_a_leg(free: Availability, leg: Leg, departure: Int, other: Leg) {
  require is_chosen_leg(free, leg, departure), leg.stay.departure < departure
  require has_room(free, other.site, other.stay)

  claim not (other.stay.arrival <= leg.stay.arrival and leg.stay.departure < other.stay.departure)

  if free.is_free(other.site, leg.stay.arrival)
      and free.free_run_at(other.site, leg.stay.arrival) is some(range) {
    prove is_on_offer(free, Offer { site: other.site, range }, leg.stay.arrival)
    prove range.last < leg.stay.departure
  }
}
