// What a party can rely on in an answer, whatever the rule that chose its sites.
part of search

pub proof fn only_free_nights_are_offered(free: Availability, stay: Stay, preferred: Size?) {
  require if preferred is some(site) { site < free.site_count }

  claim if find_room(free, stay, preferred) returns answer {
    every site: Int {
      every night: Int {
        if answer.shows_free(site, night) { free.is_free(site, night) }
      }
    }
  }
}

pub proof fn a_plan_covers_each_night_once(
  free: Availability,
  stay: Stay,
  preferred: Size?,
  night: Int,
) {
  require if preferred is some(site) { site < free.site_count }

  claim if find_room(free, stay, preferred) returns answer and answer is :moves(legs) {
    legs_on(legs, night) == if stay.arrival <= night < stay.departure { 1 } else { 0 }
  }

  if find_room(free, stay, preferred) returns answer and answer is :moves(legs) {
    back_to_back_legs_cover_once(legs, stay.arrival, stay.departure, night)
  }
}

pub proof fn no_plan_has_fewer_moves(
  free: Availability,
  stay: Stay,
  preferred: Size?,
  rival: [Leg],
) {
  require if preferred is some(site) { site < free.site_count }
  require houses_party(free, rival, stay)

  claim if find_room(free, stay, preferred) returns answer and answer is :moves(legs) {
    legs.size <= rival.size
  }

  if find_room(free, stay, preferred) returns answer and answer is :moves(legs) {
    a_chosen_plan_has_the_fewest_legs(free, stay, preferred, legs, 0)
    a_rival_has_no_fewer_legs(free, stay, rival, stay.arrival)
  }
}

// If the plan passes the preferred site over, any way to go on from that site would take more
// moves.
pub proof fn a_site_is_only_passed_over_to_save_a_move(
  free: Availability,
  stay: Stay,
  site: Size,
  at: Size,
  rest: Stay,
  rival: [Leg],
) {
  require site < free.site_count, rest.departure == stay.departure, houses_party(free, rival, rest)
  require rival.size > 0, rival[0].site == site, rival[0].stay.arrival == rest.arrival

  claim if find_room(free, stay, site) returns answer
      and answer is :moves(legs)
      and at < legs.size
      and legs[at].stay.arrival == rest.arrival
      and legs[at].site != site {
    rival.size > legs.size - at
  }

  if find_room(free, stay, site) returns answer
      and answer is :moves(legs)
      and at < legs.size
      and legs[at].stay.arrival == rest.arrival
      and legs[at].site != site {
    a_chosen_plan_has_the_fewest_legs(free, stay, site, legs, at)
    prove free.is_free(site, rest.arrival)
    if free.free_run_at(site, rest.arrival) is some(range) {
      end = min(range.last + 1, rest.departure)
      taken = Leg { site, stay: Stay { arrival: rest.arrival, departure: end } }
      prove not is_preferred_leg(free, taken, rest.departure, site)
      prove fewest_legs(free, end, rest.departure) >= legs.size - at
      a_rival_has_no_fewer_legs(free, rest, rival, end)
    }
  }
}

// Whether the answer shows that site as free on that night, even one that's outside the stay.
pub spec fn Answer.shows_free(self, site: Int, night: Int) -> Bool {
  match self {
    :fits(offers) => any offer in offers { offer.site == site and offer.range.has(night) }
    :moves(legs) => any leg in legs {
      leg.site == site and leg.stay.arrival <= night < leg.stay.departure
    }
    :no_room(_) => false
  }
}

// Whether the legs, in any order, give the party a free site on each night of its stay.
spec fn houses_party(free: Availability, legs: [Leg], stay: Stay) -> Bool {
  (every leg in legs {
    is_free_between(free, leg.site, leg.stay.arrival, leg.stay.departure)
  }) and every night in stay.arrival..stay.departure { legs_on(legs, night) > 0 }
}

spec fn legs_on(legs: [Leg], night: Int) -> Int {
  legs.count(leg => leg.stay.arrival <= night < leg.stay.departure)
}
