// Finds room for a stay: at one site, or else at several in turn.
part proofs/search

import ./availability { Availability }
import ./nights { Night, Nights, Stay }

// A site, by its position in the index, and one of its whole free ranges.
pub data Offer { site: Size, range: Nights }

// The part of a stay that's spent at one site.
pub data Leg { site: Size, stay: Stay }

pub type Answer = fits(offers: List<Offer>) | moves(legs: List<Leg>) | no_room(full: List<Nights>)

// Whether an index of this size has a name for each of the answer's sites.
pub spec fn Answer.is_within(self, site_count: Int) -> Bool {
  match self {
    :fits(offers) => every offer in offers { offer.site < site_count }
    :moves(legs) => every leg in legs { leg.site < site_count }
    :no_room(_) => true
  }
}

// Whether the answer shows that site as free on that night, even one that's outside the stay.
pub spec fn Answer.shows_free(self, site: Int, night: Int) -> Bool {
  match self {
    :fits(offers) => any offer in offers { offer.site == site and offer.range.has(night) }
    :moves(legs) => any leg in legs {
      leg.site == site and leg.stay.arrival <= night < leg.stay.departure
    }
    :no_room(_) => false
  }
}

// The file knows nothing of a night outside its season, so any answer would be a guess.
pub data OutsideSeason { season: Nights }

OutsideSeason is Shown {
  fn text(self) -> Text {
    "the stay has a night outside this file's season, which is {@season}"
  }
}

// `preferred` is the position of the site that the party has asked for, if any.
pub fn find_room(free: Availability, stay: Stay, preferred: Size?) -> Answer {
  require if preferred is some(site) { site < free.site_count }
  claim succeeds == (free.season.first <= stay.arrival and stay.departure <= free.season.last + 1)

  // It gives the first kind of answer that applies.
  claim if succeeds {
    (result is :fits(_)) == any site in 0..free.site_count {
      is_free_between(free, site, stay.arrival, stay.departure)
    }
  }

  claim if succeeds {
    (result is :no_room(_)) == any night in stay.arrival..stay.departure { free.is_full(night) }
  }

  claim if succeeds and result is :fits(offers) { are_all_that_fit(free, offers, stay, preferred) }
  claim if succeeds and result is :moves(legs) { is_chosen_plan(free, legs, stay, preferred) }
  claim if succeeds and result is :no_room(runs) { are_full_nights(free, runs, stay) }
  claim if succeeds { result.is_within(free.site_count) }

  wanted = stay.nights()
  if not free.season.has(wanted.first) or not free.season.has(wanted.last) {
    fail OutsideSeason { season: free.season }
  }

  offers = sites_that_fit(free, stay, preferred)
  if not offers.is_empty() { return :fits(offers) }

  full = free.full_runs(wanted)
  proof runs_begin_on_a_full_night(free, full, stay)
  if not full.is_empty() { return :no_room(full) }

  :moves(if preferred is some(site) { plan_preferring(free, stay, site) } else { plan(free, stay) })
}

// Returns the sites that are free for the whole stay. After the preferred one, the shortest range
// comes first, so that small gaps are filled and long ones are kept to sell.
fn sites_that_fit(free: Availability, stay: Stay, preferred: Size?) -> List<Offer> {
  require free.season.has(stay.arrival)
  claim are_all_that_fit(free, result, stay, preferred)

  fitting = sites_free_on(free, stay.arrival).filter(offer => offer.range.has(stay.departure - 1))
  fitting.sorted_by(offer => (offer.site != preferred, offer.range.count(), offer.site))
}

// Returns the sites that are free on the night, in the index's order.
fn sites_free_on(free: Availability, night: Night) -> List<Offer> {
  require free.season.has(night)
  claim every offer in result { is_on_offer(free, offer, night) }
  claim every site in 0..free.site_count {
    if free.is_free(site, night) { result.any(offer => offer.site == site) }
  }

  claim every later in 0..result.size {
    every earlier in 0..later { result[earlier].site < result[later].site }
  }

  var offers = List<Offer>()
  for site in 0..free.site_count {
    if free.free_run_at(site, night) is some(range) { offers.push(Offer { site, range }) }
  }

  offers
}

// Each leg outlasts every range that was looked at when it began. So however many moves there are,
// the work grows no faster than the bitmap.
fn plan(free: Availability, stay: Stay) -> List<Leg> {
  require free.season.has(stay.arrival), free.season.has(stay.departure - 1)
  proved require every night in stay.arrival..stay.departure { not free.is_full(night) }
  claim is_chosen_plan(free, result, stay, none)

  var legs = List<Leg>(), arrival = stay.arrival
  while arrival < stay.departure {
    // The legs so far follow the rule, and bring the party to this day.
    invariant stay.arrival <= arrival <= stay.departure
    invariant are_back_to_back(legs, stay.arrival, arrival)
    invariant every leg in legs { is_chosen_leg(free, leg, stay.departure, none) }

    leg = first_leg(free, Stay { arrival, departure: stay.departure })
    legs.push(leg)
    arrival = leg.stay.departure
  }

  legs
}

// Takes the site where the party can stay longest, counting only the stay's own nights.
fn first_leg(free: Availability, stay: Stay) -> Leg {
  require free.season.has(stay.arrival)
  proved require not free.is_full(stay.arrival)
  claim result.stay.arrival == stay.arrival and is_longest_leg(free, result, stay.departure)

  offers = sites_free_on(free, stay.arrival)
  best = offers.min_by(offer => (-offer.departure(stay), offer.range.count(), offer.site))
    else panic("some site is free")

  // A site has only one whole range with this night, so none was left out of the choice.
  prove every other: Offer {
    if is_on_offer(free, other, stay.arrival) { not beats(other, best, stay.departure) }
  } by {
    prove every listed in offers {
      if is_on_offer(free, other, stay.arrival) and listed.site == other.site { listed == other }
    }
  }

  Leg { site: best.site, stay: Stay { arrival: stay.arrival, departure: best.departure(stay) } }
}

// Plans as few moves as `plan` does, but takes the preferred site wherever that adds none.
fn plan_preferring(free: Availability, stay: Stay, site: Size) -> List<Leg> {
  require site < free.site_count, free.season.has(stay.arrival), free.season.has(stay.departure - 1)
  proved require every night in stay.arrival..stay.departure { not free.is_full(night) }
  claim is_chosen_plan(free, result, stay, site)

  departures = earliest_departures(free, stay)
  var legs = List<Leg>(), arrival = stay.arrival
  for legs_left, earliest in reverse departures {
    // The legs so far follow the rule, and bring the party to this day without adding a move.
    invariant stay.arrival <= arrival <= stay.departure
    invariant are_back_to_back(legs, stay.arrival, arrival)
    invariant every leg in legs { is_chosen_leg(free, leg, stay.departure, site) }
    invariant legs_left == fewest_legs(free, arrival, stay.departure)

    leg = first_leg_preferring(free, Stay { arrival, departure: stay.departure }, site, earliest)
    proof a_chosen_leg_adds_no_move(free, leg, stay.departure, site)
    legs.push(leg)
    arrival = leg.stay.departure
  }

  legs
}

// For each leg of a plan with the fewest moves, returns the earliest day on which it could end
// without adding a move. It works back from the departure, so the last leg's day comes first.
fn earliest_departures(free: Availability, stay: Stay) -> List<Night> {
  require free.season.has(stay.arrival), free.season.has(stay.departure - 1)
  proved require every night in stay.arrival..stay.departure { not free.is_full(night) }
  claim result.size == fewest_legs(free, stay.arrival, stay.departure)
  claim every at, day in result { is_earliest_for(free, stay, day, at) }

  var days = List<Night>(), day = stay.departure
  while day > stay.arrival {
    // The legs that have been counted can finish the stay from this day, but from none before it.
    invariant day <= stay.departure and is_earliest_for(free, stay, day, days.size)

    days.push(day)
    offers = sites_free_on(free, day - 1)
    first_free = offers.min_by(offer => offer.range.first) else panic("some site is free")
    prove every site in 0..free.site_count {
      not is_free_between(free, site, first_free.range.first - 1, day)
    }

    proof one_more_leg_reaches_back(free, stay, day, days.size - 1, first_free)
    day = first_free.range.first
  }

  days
}

// Takes the preferred site if it's free, unless the party would have to leave it before `earliest`.
fn first_leg_preferring(free: Availability, stay: Stay, site: Size, earliest: Night) -> Leg {
  require site < free.site_count, free.season.has(stay.arrival)
  proved require not free.is_full(stay.arrival)
  proved require is_earliest_for(
    free,
    stay,
    earliest,
    fewest_legs(free, stay.arrival, stay.departure) - 1,
  )
  claim result.stay.arrival == stay.arrival and is_chosen_leg(free, result, stay.departure, site)

  range = free.free_run_at(site, stay.arrival) else return first_leg(free, stay)
  departure = Offer { site, range }.departure(stay)
  if departure < earliest { return first_leg(free, stay) }
  Leg { site, stay: Stay { arrival: stay.arrival, departure } }
}

// Returns the day on which the party would leave this site.
fn Offer.departure(self, stay: Stay) -> Night { min(@range.last + 1, stay.departure) }

pub proof fn only_free_nights_are_offered(free: Availability, stay: Stay, preferred: Size?) {
  require if preferred is some(site) { site < free.site_count }

  claim if find_room(free, stay, preferred) returns answer {
    every site: Int {
      every night: Int {
        if answer.shows_free(site, night) { free.is_free(site, night) }
      }
    }
  }
}

pub proof fn a_plan_covers_each_night_once(
  free: Availability,
  stay: Stay,
  preferred: Size?,
  night: Int,
) {
  require if preferred is some(site) { site < free.site_count }

  claim if find_room(free, stay, preferred) returns answer and answer is :moves(legs) {
    legs_on(legs, night) == if stay.arrival <= night < stay.departure { 1 } else { 0 }
  }

  if find_room(free, stay, preferred) returns answer and answer is :moves(legs) {
    back_to_back_legs_cover_once(legs, stay.arrival, stay.departure, night)
  }
}

pub proof fn no_plan_has_fewer_moves(
  free: Availability,
  stay: Stay,
  preferred: Size?,
  rival: [Leg],
) {
  require if preferred is some(site) { site < free.site_count }
  require houses_party(free, rival, stay)

  claim if find_room(free, stay, preferred) returns answer and answer is :moves(legs) {
    legs.size <= rival.size
  }

  if find_room(free, stay, preferred) returns answer and answer is :moves(legs) {
    a_chosen_plan_has_the_fewest_legs(free, stay, preferred, legs, 0)
    a_rival_has_no_fewer_legs(free, stay, rival, stay.arrival)
  }
}

// If the plan passes the preferred site over, any way to go on from that site would take more
// moves.
pub proof fn a_site_is_only_passed_over_to_save_a_move(
  free: Availability,
  stay: Stay,
  site: Size,
  at: Size,
  rest: Stay,
  rival: [Leg],
) {
  require site < free.site_count, rest.departure == stay.departure, houses_party(free, rival, rest)
  require rival.size > 0, rival[0].site == site, rival[0].stay.arrival == rest.arrival

  claim if find_room(free, stay, site) returns answer
      and answer is :moves(legs)
      and at < legs.size
      and legs[at].stay.arrival == rest.arrival
      and legs[at].site != site {
    rival.size > legs.size - at
  }

  if find_room(free, stay, site) returns answer
      and answer is :moves(legs)
      and at < legs.size
      and legs[at].stay.arrival == rest.arrival
      and legs[at].site != site {
    a_chosen_plan_has_the_fewest_legs(free, stay, site, legs, at)
    prove free.is_free(site, rest.arrival)
    if free.free_run_at(site, rest.arrival) is some(range) {
      end = min(range.last + 1, rest.departure)
      taken = Leg { site, stay: Stay { arrival: rest.arrival, departure: end } }
      prove not is_preferred_leg(free, taken, rest.departure, site)
      prove is_free_between(free, site, taken.stay.arrival, taken.stay.departure)
      prove fewest_legs(free, end, rest.departure) >= legs.size - at
      prove rival[0].stay.departure <= end
      a_rival_has_no_fewer_legs(free, rest, rival, end)
      prove ending_after(rival, end) < rival.size
    }
  }
}

// Whether the legs, in any order, give the party a free site on each night of its stay.
spec fn houses_party(free: Availability, legs: [Leg], stay: Stay) -> Bool {
  (every leg in legs {
    is_free_between(free, leg.site, leg.stay.arrival, leg.stay.departure)
  }) and every night in stay.arrival..stay.departure { legs_on(legs, night) > 0 }
}

spec fn legs_on(legs: [Leg], night: Int) -> Int {
  legs.count(leg => leg.stay.arrival <= night < leg.stay.departure)
}

// Whether the site is free on each night from the arrival up to, but not including, the departure.
spec fn is_free_between(free: Availability, site: Int, arrival: Int, departure: Int) -> Bool {
  every night in arrival..departure { free.is_free(site, night) }
}

spec fn is_on_offer(free: Availability, offer: Offer, night: Int) -> Bool {
  offer.site < free.site_count
    and offer.range.has(night)
    and free.is_whole_run(offer.site, offer.range)
}

// The shorter range comes first, and ties go in the index's order.
spec fn comes_before(one: Offer, other: Offer) -> Bool {
  longer_by = (one.range.last - one.range.first) - (other.range.last - other.range.first)
  longer_by < 0 or (longer_by == 0 and one.site < other.site)
}

spec fn is_listed_before(one: Offer, other: Offer, preferred: Size?) -> Bool {
  other.site != preferred and (one.site == preferred or comes_before(one, other))
}

spec fn are_all_that_fit(
  free: Availability,
  offers: [Offer],
  stay: Stay,
  preferred: Size?,
) -> Bool {
  (every offer in offers {
    is_on_offer(free, offer, stay.arrival)
      and is_free_between(free, offer.site, stay.arrival, stay.departure)
  })
    and (every site in 0..free.site_count {
      if is_free_between(free, site, stay.arrival, stay.departure) {
        offers.any(offer => offer.site == site)
      }
    })
    and every later in 0..offers.size {
      every earlier in 0..later { is_listed_before(offers[earlier], offers[later], preferred) }
    }
}

spec fn is_chosen_plan(free: Availability, legs: [Leg], stay: Stay, preferred: Size?) -> Bool {
  are_back_to_back(legs, stay.arrival, stay.departure)
    and every leg in legs { is_chosen_leg(free, leg, stay.departure, preferred) }
}

spec fn are_back_to_back(legs: [Leg], arrival: Int, departure: Int) -> Bool {
  if legs.size == 0 { return arrival == departure }
  legs[0].stay.arrival == arrival
    and legs[legs.size - 1].stay.departure == departure
    and every at in 1..legs.size { legs[at - 1].stay.departure == legs[at].stay.arrival }
}

// Whether the party takes the preferred site if it can, and otherwise the one that lasts longest.
spec fn is_chosen_leg(free: Availability, leg: Leg, departure: Int, preferred: Size?) -> Bool {
  is_preferred_leg(free, leg, departure, preferred)
    or (is_longest_leg(free, leg, departure) and every other: Leg {
      if other.stay.arrival == leg.stay.arrival {
        not is_preferred_leg(free, other, departure, preferred)
      }
    })
}

// Whether the party stays at the preferred site as long as it can, and that adds no move.
spec fn is_preferred_leg(free: Availability, leg: Leg, departure: Int, preferred: Size?) -> Bool {
  end = leg.stay.departure
  leg.site == preferred
    and is_free_between(free, leg.site, leg.stay.arrival, leg.stay.departure)
    and (end == departure or (end < departure and not free.is_free(leg.site, end)))
    and fewest_legs(free, end, departure) < fewest_legs(free, leg.stay.arrival, departure)
}

// Whether the party stays as long as it can, and no other site would last longer or win a tie.
spec fn is_longest_leg(free: Availability, leg: Leg, departure: Int) -> Bool {
  any taken: Offer {
    is_on_offer(free, taken, leg.stay.arrival)
      and leg.site == taken.site
      and leg.stay.departure == min(taken.range.last + 1, departure)
      and every other: Offer {
        if is_on_offer(free, other, leg.stay.arrival) { not beats(other, taken, departure) }
      }
  }
}

spec fn beats(one: Offer, other: Offer, departure: Int) -> Bool {
  extra_nights = min(one.range.last + 1, departure) - min(other.range.last + 1, departure)
  extra_nights > 0 or (extra_nights == 0 and comes_before(one, other))
}

// The fewest legs that could house a party between these days, if no night is full. The lemmas show
// that a plan has this many, and that none has fewer.
spec fn fewest_legs(free: Availability, arrival: Int, departure: Int) -> Int {
  decreases departure - arrival
  claim result >= 0 and (result == 0) == (arrival >= departure)

  if arrival >= departure { return 0 }
  1 + fewest_legs(free, latest_move(free, arrival, departure), departure)
}

// The last day, up to the departure, until which a party could stay at one site.
spec fn latest_move(free: Availability, arrival: Int, departure: Int) -> Int {
  decreases departure - arrival
  claim if arrival < departure { arrival < result <= departure }
  claim every day in arrival + 2..=departure {
    (day <= result) == needs_no_move(free, arrival, day)
  }

  if departure <= arrival + 1 or needs_no_move(free, arrival, departure) { return departure }
  latest_move(free, arrival, departure - 1)
}

spec fn needs_no_move(free: Availability, arrival: Int, departure: Int) -> Bool {
  any site in 0..free.site_count { is_free_between(free, site, arrival, departure) }
}

// Whether this many legs are enough to finish the stay from that day on, but not from any before.
spec fn is_earliest_for(free: Availability, stay: Stay, earliest: Int, leg_count: Int) -> Bool {
  every day in stay.arrival..=stay.departure {
    (day >= earliest) == (fewest_legs(free, day, stay.departure) <= leg_count)
  }
}

spec fn are_full_nights(free: Availability, runs: [Nights], stay: Stay) -> Bool {
  (every night: Int {
    runs.any(run => run.has(night))
      == (stay.arrival <= night < stay.departure and free.is_full(night))
  }) and every at in 1..runs.size { runs[at - 1].last + 1 < runs[at].first }
}
