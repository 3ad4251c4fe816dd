// Writes out availability as date ranges that a person can read.
import ./availability { Availability }

// Passes the report to `add` a line at a time, since it can be far larger than the bitmap.
pub fn write<E>(free: Availability, index: [Text], add: fn([u8]) fails E) {
  require free.site_count == index.size

  add("season {free.season}\n")
  for site, name in index {
    add("\nsite {name}\n")
    runs = free.free_runs(site)
    if runs.is_empty() { add("  no free nights\n") }
    for run in runs {
      add("  free {run} ({run.count().with_noun("night", "nights")})\n")
    }
  }
}
