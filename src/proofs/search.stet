// Lemmas about whole ranges, full nights and the legs of a plan.
part of search

proof fn a_site_has_one_offer(free: Availability, one: Offer, other: Offer, night: Int) {
  claim if is_on_offer(free, one, night)
      and is_on_offer(free, other, night)
      and one.site == other.site {
    one == other
  }
}

proof fn runs_begin_on_a_full_night(free: Availability, runs: [Nights], stay: Stay) {
  require are_full_nights(free, runs, stay)

  claim if runs.size > 0 {
    stay.arrival <= runs[0].first < stay.departure and free.is_full(runs[0].first)
  }

  if runs.size > 0 {
    night = runs[0].first
    prove runs[0].has(night)
    prove runs.any(run => run.has(night))
      == (stay.arrival <= night < stay.departure and free.is_full(night))
  }
}
