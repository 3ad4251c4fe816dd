// The terms that the search's claims use. They're kept apart from the code that they judge, so that
// one slip can't change both.
part of search

// Whether an index of this size has a name for each of the answer's sites.
pub spec fn Answer.is_within(self, site_count: Int) -> Bool {
  match self {
    :fits(offers) => every offer in offers { offer.site < site_count }
    :moves(legs) => every leg in legs { leg.site < site_count }
    :no_room(_) => true
  }
}

// Whether the site is free on each night from the arrival up to, but not including, the departure.
spec fn is_free_between(free: Availability, site: Int, arrival: Int, departure: Int) -> Bool {
  every night in arrival..departure { free.is_free(site, night) }
}

spec fn is_on_offer(free: Availability, offer: Offer, night: Int) -> Bool {
  offer.site < free.site_count
    and offer.range.has(night)
    and free.is_whole_run(offer.site, offer.range)
}

// The shorter range comes first, and ties go in the index's order.
spec fn comes_before(one: Offer, other: Offer) -> Bool {
  longer_by = (one.range.last - one.range.first) - (other.range.last - other.range.first)
  longer_by < 0 or (longer_by == 0 and one.site < other.site)
}

spec fn is_listed_before(one: Offer, other: Offer, preferred: Size?) -> Bool {
  other.site != preferred and (one.site == preferred or comes_before(one, other))
}

spec fn are_all_that_fit(
  free: Availability,
  offers: [Offer],
  stay: Stay,
  preferred: Size?,
) -> Bool {
  (every offer in offers {
    is_on_offer(free, offer, stay.arrival)
      and is_free_between(free, offer.site, stay.arrival, stay.departure)
  })
    and (every site in 0..free.site_count {
      if is_free_between(free, site, stay.arrival, stay.departure) {
        offers.any(offer => offer.site == site)
      }
    })
    and every later in 0..offers.size {
      every earlier in 0..later { is_listed_before(offers[earlier], offers[later], preferred) }
    }
}

spec fn is_chosen_plan(free: Availability, legs: [Leg], stay: Stay, preferred: Size?) -> Bool {
  are_back_to_back(legs, stay.arrival, stay.departure)
    and every leg in legs { is_chosen_leg(free, leg, stay.departure, preferred) }
}

spec fn are_back_to_back(legs: [Leg], arrival: Int, departure: Int) -> Bool {
  if legs.size == 0 { return arrival == departure }
  legs[0].stay.arrival == arrival
    and legs[legs.size - 1].stay.departure == departure
    and every at in 1..legs.size { legs[at - 1].stay.departure == legs[at].stay.arrival }
}

// Whether the party takes the preferred site if it can, and otherwise the one that lasts longest.
spec fn is_chosen_leg(free: Availability, leg: Leg, departure: Int, preferred: Size?) -> Bool {
  is_preferred_leg(free, leg, departure, preferred)
    or (is_longest_leg(free, leg, departure) and every other: Leg {
      if other.stay.arrival == leg.stay.arrival {
        not is_preferred_leg(free, other, departure, preferred)
      }
    })
}

// Whether the party stays at the preferred site as long as it can, and that adds no move.
spec fn is_preferred_leg(free: Availability, leg: Leg, departure: Int, preferred: Size?) -> Bool {
  end = leg.stay.departure
  leg.site == preferred
    and is_free_between(free, leg.site, leg.stay.arrival, leg.stay.departure)
    and (end == departure or (end < departure and not free.is_free(leg.site, end)))
    and fewest_legs(free, end, departure) < fewest_legs(free, leg.stay.arrival, departure)
}

// Whether the party stays as long as it can, and no other site would last longer or win a tie.
spec fn is_longest_leg(free: Availability, leg: Leg, departure: Int) -> Bool {
  any taken: Offer {
    is_on_offer(free, taken, leg.stay.arrival)
      and leg.site == taken.site
      and leg.stay.departure == min(taken.range.last + 1, departure)
      and every other: Offer {
        if is_on_offer(free, other, leg.stay.arrival) { not beats(other, taken, departure) }
      }
  }
}

spec fn beats(one: Offer, other: Offer, departure: Int) -> Bool {
  extra_nights = min(one.range.last + 1, departure) - min(other.range.last + 1, departure)
  extra_nights > 0 or (extra_nights == 0 and comes_before(one, other))
}

// The fewest legs that could house a party between these days, if no night is full. The lemmas show
// that a plan has this many, and that none has fewer.
spec fn fewest_legs(free: Availability, arrival: Int, departure: Int) -> Int {
  decreases departure - arrival
  claim result >= 0 and (result == 0) == (arrival >= departure)

  if arrival >= departure { return 0 }
  1 + fewest_legs(free, latest_move(free, arrival, departure), departure)
}

// The last day, up to the departure, until which a party could stay at one site.
spec fn latest_move(free: Availability, arrival: Int, departure: Int) -> Int {
  decreases departure - arrival
  claim if arrival < departure { arrival < result <= departure }
  claim every day in arrival + 2..=departure {
    (day <= result) == needs_no_move(free, arrival, day)
  }

  if departure <= arrival + 1 or needs_no_move(free, arrival, departure) { return departure }
  latest_move(free, arrival, departure - 1)
}

spec fn needs_no_move(free: Availability, arrival: Int, departure: Int) -> Bool {
  any site in 0..free.site_count { is_free_between(free, site, arrival, departure) }
}

// Whether this many legs are enough to finish the stay from that day on, but not from any before.
spec fn is_earliest_for(free: Availability, stay: Stay, earliest: Int, leg_count: Int) -> Bool {
  every day in stay.arrival..=stay.departure {
    (day >= earliest) == (fewest_legs(free, day, stay.departure) <= leg_count)
  }
}

spec fn are_full_nights(free: Availability, runs: [Nights], stay: Stay) -> Bool {
  (every night: Int {
    runs.any(run => run.has(night))
      == (stay.arrival <= night < stay.departure and free.is_full(night))
  }) and every at in 1..runs.size { runs[at - 1].last + 1 < runs[at].first }
}
