// Finds room for a stay: at one site, or else at several in turn.
import ./availability { Availability }
import ./nights { Night, Nights, Stay }

// A site, by its position in the index, and one of its whole free ranges.
pub data Offer { site: Size, range: Nights }

// The part of a stay that's spent at one site.
pub data Leg { site: Size, stay: Stay }

pub type Answer = fits(offers: List<Offer>) | moves(legs: List<Leg>) | no_room(full: List<Nights>)

// The file knows nothing of a night outside its season, so any answer would be a guess.
pub data OutsideSeason { season: Nights }

OutsideSeason is Shown {
  fn text(self) -> Text {
    "the stay has a night outside this file's season, which is {@season}"
  }
}

pub fn find_room(free: Availability, stay: Stay) -> Answer {
  wanted = stay.nights()
  if not free.season.has(wanted.first) or not free.season.has(wanted.last) {
    fail OutsideSeason { season: free.season }
  }

  // Small gaps are filled first, which keeps the long ones to sell.
  fitting = offers_on(free, stay.arrival).filter(offer => offer.range.has(wanted.last))
  if not fitting.is_empty() {
    return :fits(fitting.sorted_by(offer => (offer.range.count(), offer.site)))
  }

  full = free.full_runs(wanted)
  if full.is_empty() { :moves(plan(free, stay)) } else { :no_room(full) }
}

// Returns the sites that are free on the night, in the index's order.
fn offers_on(free: Availability, night: Night) -> List<Offer> {
  require free.season.has(night)

  var offers = List<Offer>()
  for site in 0..free.site_count {
    if free.free_run_at(site, night) is some(range) { offers.push(Offer { site, range }) }
  }

  offers
}

// Each leg outlasts every range that was on offer when it began. So no range is looked at twice,
// and however many moves there are, the work grows no faster than the bitmap.
fn plan(free: Availability, stay: Stay) -> List<Leg> {
  require free.season.has(stay.arrival), free.season.has(stay.departure - 1)
  proved require every night in stay.arrival..stay.departure { not free.is_full(night) }

  var legs = List<Leg>(), arrival = stay.arrival
  while arrival < stay.departure {
    leg = first_leg(free, Stay { arrival, departure: stay.departure })
    legs.push(leg)
    arrival = leg.stay.departure
  }

  legs
}

// Takes the site where the party can stay longest, counting only the stay's own nights.
fn first_leg(free: Availability, stay: Stay) -> Leg {
  require free.season.has(stay.arrival)
  proved require not free.is_full(stay.arrival)

  offers = offers_on(free, stay.arrival)
  best = offers.min_by(offer => (-offer.departure(stay), offer.range.count(), offer.site))
    else panic("some site is free")
  Leg { site: best.site, stay: Stay { arrival: stay.arrival, departure: best.departure(stay) } }
}

// Returns the day on which the party would leave this site.
fn Offer.departure(self, stay: Stay) -> Night { min(@range.last + 1, stay.departure) }
