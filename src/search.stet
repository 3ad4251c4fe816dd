// Finds room for a stay: at one site, or else at several in turn.
part search/plans, search/definitions, search/guarantees, proofs/search

import ./availability { Availability }
import ./nights { Night, Nights, Stay }

// A site, by its position in the index, and one of its whole free ranges.
pub data Offer { site: Size, range: Nights }

// The part of a stay that's spent at one site.
pub data Leg { site: Size, stay: Stay }

pub type Answer = fits(offers: List<Offer>) | moves(legs: List<Leg>) | no_room(full: List<Nights>)

// The file knows nothing of a night outside its season, so any answer would be a guess.
pub data OutsideSeason { season: Nights }

OutsideSeason is Shown {
  fn text(self) -> Text {
    "the stay has a night outside this file's season, which is {@season}"
  }
}

// `preferred` is the position of the site that the party has asked for, if any.
pub fn find_room(free: Availability, stay: Stay, preferred: Size?) -> Answer {
  require if preferred is some(site) { site < free.site_count }
  claim succeeds == (free.season.first <= stay.arrival and stay.departure <= free.season.last + 1)

  // It gives the first kind of answer that applies.
  claim if succeeds {
    (result is :fits(_)) == any site in 0..free.site_count {
      is_free_between(free, site, stay.arrival, stay.departure)
    }
  }

  claim if succeeds {
    (result is :no_room(_)) == any night in stay.arrival..stay.departure { free.is_full(night) }
  }

  claim if succeeds and result is :fits(offers) { are_all_that_fit(free, offers, stay, preferred) }
  claim if succeeds and result is :moves(legs) { is_chosen_plan(free, legs, stay, preferred) }
  claim if succeeds and result is :no_room(runs) { are_full_nights(free, runs, stay) }
  claim if succeeds { result.is_within(free.site_count) }

  wanted = stay.nights()
  if not free.season.has(wanted.first) or not free.season.has(wanted.last) {
    fail OutsideSeason { season: free.season }
  }

  offers = sites_that_fit(free, stay, preferred)
  if not offers.is_empty() { return :fits(offers) }

  full = free.full_runs(wanted)
  proof runs_begin_on_a_full_night(free, full, stay)
  if not full.is_empty() { return :no_room(full) }

  :moves(if preferred is some(site) { plan_preferring(free, stay, site) } else { plan(free, stay) })
}

// Returns the sites that are free for the whole stay. After the preferred one, the shortest range
// comes first, so that small gaps are filled and long ones are kept to sell.
fn sites_that_fit(free: Availability, stay: Stay, preferred: Size?) -> List<Offer> {
  require free.season.has(stay.arrival)
  claim are_all_that_fit(free, result, stay, preferred)

  fitting = sites_free_on(free, stay.arrival).filter(offer => offer.range.has(stay.departure - 1))
  fitting.sorted_by(offer => (offer.site != preferred, offer.range.count(), offer.site))
}

// Returns the sites that are free on the night, in the index's order.
fn sites_free_on(free: Availability, night: Night) -> List<Offer> {
  require free.season.has(night)
  claim every offer in result { is_on_offer(free, offer, night) }
  claim every site in 0..free.site_count {
    if free.is_free(site, night) { result.any(offer => offer.site == site) }
  }

  claim every later in 0..result.size {
    every earlier in 0..later { result[earlier].site < result[later].site }
  }

  var offers = List<Offer>()
  for site in 0..free.site_count {
    if free.free_run_at(site, night) is some(range) { offers.push(Offer { site, range }) }
  }

  offers
}
