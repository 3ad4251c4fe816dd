// What staff can rely on, from a calendar that has been read to the ranges that are unpacked. This
// takes the same steps as the two commands, so that claims can span both. Nothing calls it.
import ./availability { is_free_in_calendar }
import ./calendar { Calendar }
import ./nights { Nights }
import ./packed_file
import ./site_index { digest_of }

// Packs the calendar, unpacks it against an index, and returns one site's free nights.
pub fn round_trip(source: Calendar, index: [Text], site: Size) -> List<Nights> {
  require site < source.sites.size

  // The file unpacks against its own index, and against none that has another fingerprint.
  claim if index == source.index() { succeeds }
  claim if digest_of(index) != digest_of(source.index()) { fails }

  // Every night's availability is preserved.
  claim if succeeds {
    every night: Int {
      result.any(run => run.has(night))
        == (source.season.has(night) and is_free_in_calendar(source.sites[site], night))
    }
  }

  // Nobody is offered a night that somebody else has, whatever the rule for free nights says.
  claim if succeeds {
    every run in result {
      every stay in source.sites[site].stays {
        run.last < stay.arrival or stay.departure <= run.first
      }
    }
  }

  packed = packed_file.encode(availability.of(source), source.index())
  runs = packed_file.decode(packed, index).free_runs(site)

  // If a run met a stay, they would share the night on which the later one begins.
  prove every run in runs {
    every stay in source.sites[site].stays {
      spec night = max(run.first, stay.arrival)
      if run.has(night) { is_free_in_calendar(source.sites[site], night) }
    }
  }

  runs
}
