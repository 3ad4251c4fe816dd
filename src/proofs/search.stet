// Lemmas about whole ranges, full nights and the legs of a plan.
part of search

proof fn runs_begin_on_a_full_night(free: Availability, runs: [Nights], stay: Stay) {
  require are_full_nights(free, runs, stay)

  claim if runs.size > 0 {
    stay.arrival <= runs[0].first < stay.departure and free.is_full(runs[0].first)
  }

  if runs.size > 0 {
    night = runs[0].first
    prove runs.any(run => run.has(night))
      == (stay.arrival <= night < stay.departure and free.is_full(night))
  }
}

proof fn back_to_back_legs_cover_once(legs: [Leg], arrival: Int, departure: Int, night: Int) {
  require are_back_to_back(legs, arrival, departure)

  claim arrival <= departure
  claim legs_on(legs, night) == if arrival <= night < departure { 1 } else { 0 }

  if legs.last() is some(last) {
    back_to_back_legs_cover_once(legs[..legs.size - 1], arrival, last.stay.arrival, night)
  }
}

proof fn a_later_arrival_needs_no_more_legs(
  free: Availability,
  arrival: Int,
  later: Int,
  departure: Int,
) {
  require arrival <= later
  decreases departure - arrival

  claim fewest_legs(free, later, departure) <= fewest_legs(free, arrival, departure)

  if later < departure {
    one = latest_move(free, arrival, departure)
    other = latest_move(free, later, departure)
    a_later_arrival_needs_no_more_legs(free, one, other, departure)
  }
}

// `first_free` is the range that begins first, of those that have the night before `day`.
proof fn one_more_leg_reaches_back(
  free: Availability,
  stay: Stay,
  day: Int,
  leg_count: Int,
  first_free: Offer,
) {
  require stay.arrival < day <= stay.departure, is_earliest_for(free, stay, day, leg_count)
  require is_on_offer(free, first_free, day - 1),
    not needs_no_move(free, first_free.range.first - 1, day)

  claim is_earliest_for(free, stay, first_free.range.first, leg_count + 1)

  prove every from in stay.arrival..=stay.departure {
    (from >= first_free.range.first) == (fewest_legs(free, from, stay.departure) <= leg_count + 1)
  } by {
    if from < day {
      move = latest_move(free, from, stay.departure)
      prove if from >= first_free.range.first { is_free_between(free, first_free.site, from, day) }
      prove (from >= first_free.range.first) == needs_no_move(free, from, day)
      prove (from >= first_free.range.first) == (move >= day)
      prove (move >= day) == (fewest_legs(free, move, stay.departure) <= leg_count)
    }
  }
}

proof fn no_leg_outlasts_the_latest_move(free: Availability, leg: Leg, night: Int, departure: Int) {
  require is_free_between(free, leg.site, leg.stay.arrival, leg.stay.departure),
    leg.stay.arrival <= night < min(leg.stay.departure, departure)

  claim min(leg.stay.departure, departure) <= latest_move(free, night, departure)

  prove needs_no_move(free, night, min(leg.stay.departure, departure))
}

proof fn the_longest_leg_ends_at_the_latest_move(free: Availability, leg: Leg, departure: Int) {
  require is_longest_leg(free, leg, departure)

  claim leg.stay.departure == latest_move(free, leg.stay.arrival, departure)

  no_leg_outlasts_the_latest_move(free, leg, leg.stay.arrival, departure)
  if leg.stay.departure < departure {
    prove every site in 0..free.site_count {
      not is_free_between(free, site, leg.stay.arrival, leg.stay.departure + 1)
    } by {
      if free.is_free(site, leg.stay.arrival)
          and free.free_run_at(site, leg.stay.arrival) is some(range) {
        prove is_on_offer(free, Offer { site, range }, leg.stay.arrival)
        prove range.last < leg.stay.departure
      }
    }

    prove not needs_no_move(free, leg.stay.arrival, leg.stay.departure + 1)
  }
}

proof fn a_chosen_leg_adds_no_move(free: Availability, leg: Leg, departure: Int, preferred: Size?) {
  require is_chosen_leg(free, leg, departure, preferred)

  claim leg.stay.departure <= departure
  claim fewest_legs(free, leg.stay.arrival, departure)
    == 1 + fewest_legs(free, leg.stay.departure, departure)

  if is_longest_leg(free, leg, departure) {
    the_longest_leg_ends_at_the_latest_move(free, leg, departure)
  } else {
    no_leg_outlasts_the_latest_move(free, leg, leg.stay.arrival, departure)
    move = latest_move(free, leg.stay.arrival, departure)
    a_later_arrival_needs_no_more_legs(free, leg.stay.departure, move, departure)
  }
}

proof fn a_chosen_plan_has_the_fewest_legs(
  free: Availability,
  stay: Stay,
  preferred: Size?,
  legs: [Leg],
  at: Int,
) {
  require is_chosen_plan(free, legs, stay, preferred), 0 <= at < legs.size
  decreases legs.size - at

  claim legs.size - at == fewest_legs(free, legs[at].stay.arrival, stay.departure)

  a_chosen_leg_adds_no_move(free, legs[at], stay.departure, preferred)
  if at + 1 < legs.size {
    a_chosen_plan_has_the_fewest_legs(free, stay, preferred, legs, at + 1)
  }
}

spec fn ending_after(legs: [Leg], day: Int) -> Int { legs.count(leg => day < leg.stay.departure) }

proof fn a_rival_has_no_fewer_legs(free: Availability, stay: Stay, rival: [Leg], day: Int) {
  require houses_party(free, rival, stay), stay.arrival <= day < stay.departure
  decreases stay.departure - day

  claim ending_after(rival, day) >= fewest_legs(free, day, stay.departure)

  move = latest_move(free, day, stay.departure)
  if move < stay.departure {
    a_rival_has_no_fewer_legs(free, stay, rival, move)
    prove every leg in rival { not (leg.stay.arrival <= day and move < leg.stay.departure) } by {
      if leg.stay.arrival <= day < leg.stay.departure {
        no_leg_outlasts_the_latest_move(free, leg, day, stay.departure)
      }
    }

    // So whichever of the rival's legs has this night is one that hasn't been counted yet.
    prove ending_after(rival, day) >= ending_after(rival, move) + legs_on(rival, day)
  }
}
