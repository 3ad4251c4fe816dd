// Which sites are free on which nights, as one bit per site per night.
import ./bits
import ./calendar { Calendar, Site, SiteCount, max_sites }
import ./nights { Night, Nights }

// The bitmap has the first site's nights in order, then the second's, and so on, with no gaps. A
// bit is set if the site is free. Sites have no names here, only positions in the site index.
pub data Availability { season: Nights, site_count: SiteCount, bitmap: List<u8> }
  where bitmap.size == bitmap_size(season, site_count)

pub fn bitmap_size(season: Nights, site_count: SiteCount) -> Size {
  bits.bytes_for(site_count * season.count())
}

pub spec fn Availability.is_free(self, site: Int, night: Int) -> Bool {
  0 <= site < @site_count
    and @season.has(night)
    and bits.get(@bitmap, site * @season.count() + night - @season.first)
}

// The rule, in the calendar's own terms.
pub spec fn is_free_in_calendar(site: Site, night: Int) -> Bool {
  site.open.any(run => run.first <= night <= run.last)
    and not site.closed.any(run => run.first <= night <= run.last)
    and not site.stays.any(stay => stay.arrival <= night < stay.departure)
}

pub fn of(calendar: Calendar) -> Availability {
  claim result.season == calendar.season and result.site_count == calendar.sites.size
  claim every at, site in calendar.sites {
    every night in calendar.season.first..=calendar.season.last {
      result.is_free(at, night) == is_free_in_calendar(site, night)
    }
  }

  season = calendar.season
  site_count = calendar.sites.size
  var bitmap = List.filled(bitmap_size(season, site_count), u8(0))
  for at, site in calendar.sites {
    invariant every bit in at * season.count()..8 * bitmap.size { not bits.get(bitmap, bit) }
    invariant every done in 0..at { row_of(season, done).shows(bitmap, calendar.sites[done]) }

    row_of(season, at).write(edit bitmap, site)
  }

  Availability { season, site_count, bitmap }
}

// Returns the site's free nights in order, as runs that are each as long as they can be.
pub fn Availability.free_runs(self, site: Size) -> List<Nights> {
  require site < @site_count
  claim every night: Int { result.any(run => run.has(night)) == @is_free(site, night) }
  claim every at in 1..result.size { result[at - 1].last + 1 < result[at].first }

  row = row_of(@season, site)
  var runs = List<Nights>()
  var start = bits.find(@bitmap, row.start, row.end(), true)
  while start < row.end() {
    invariant row.start <= start <= row.end()
    invariant start == row.end() or bits.get(@bitmap, start)
    invariant every night: Int {
      runs.any(run => run.has(night)) == (night < row.night_of(start) and @is_free(site, night))
    }

    invariant every at in 1..runs.size { runs[at - 1].last + 1 < runs[at].first }
    invariant if start < row.end() and runs.last() is some(run) {
      run.last + 1 < row.night_of(start)
    }

    end = bits.find(@bitmap, start, row.end(), false)
    runs.push(Nights { first: row.night_of(start), last: row.night_of(end - 1) })
    start = bits.find(@bitmap, end, row.end(), true)
  }

  runs
}

// Returns the site's whole run of free nights that has this night, or none if it isn't free then.
pub fn Availability.free_run_at(self, site: Size, night: Night) -> Nights? {
  require site < @site_count, @season.has(night)
  claim (result is not none) == @is_free(site, night)
  claim if result is some(run) { run.has(night) and @is_whole_run(site, run) }

  row = row_of(@season, site)
  bit = row.bit_of(night)
  if not bits.get(@bitmap, bit) { return none }

  start = bits.find_back(@bitmap, row.start, bit, false)
  end = bits.find(@bitmap, bit, row.end(), false)
  Nights { first: row.night_of(start), last: row.night_of(end - 1) }
}

// Whether the site is free on each night of the run, but not on the night before or the one after.
pub spec fn Availability.is_whole_run(self, site: Int, run: Nights) -> Bool {
  (every night in run.first..=run.last { @is_free(site, night) })
    and not @is_free(site, run.first - 1)
    and not @is_free(site, run.last + 1)
}

// Returns the earliest night of any of the runs on which the site is free, if there is one.
pub fn Availability.first_free_night(self, site: Size, runs: [Nights]) -> Night? {
  require site < @site_count
  claim if result is some(first) { @is_free(site, first) and runs.any(run => run.has(first)) }
  claim every night: Int {
    if @is_free(site, night) and runs.any(run => run.has(night)) {
      result is some(first) and first <= night
    }
  }

  // The search never goes back, so a night is looked at once, however many runs have it.
  row = row_of(@season, site)
  in_order = runs.sorted_by(run => run.first)
  var bit = row.start
  for at, run in in_order {
    invariant every night: Int {
      if in_order[..at].any(done => done.has(night)) { not @is_free(site, night) }
    }

    // Where a later run begins before this bit, those of its nights have been searched already.
    invariant every later in at..in_order.size {
      every night in in_order[later].first..row.night_of(bit) { not @is_free(site, night) }
    }

    part = run.overlap(@season) else continue
    end = row.bit_of(part.last) + 1
    if end <= bit { continue }

    bit = bits.find(@bitmap, max(bit, row.bit_of(part.first)), end, true)
    if bit < end { return row.night_of(bit) }
  }

  none
}

// Returns those of the nights on which no site is free, in order, as runs that don't touch.
pub fn Availability.full_runs(self, wanted: Nights) -> List<Nights> {
  claim every night: Int {
    result.any(run => run.has(night)) == (wanted.has(night) and @is_full(night))
  }

  claim every at in 1..result.size { result[at - 1].last + 1 < result[at].first }

  // This row starts with all of the nights, and each site takes its free ones away.
  row = row_of(wanted, 0)
  var bitmap = List.filled(bitmap_size(wanted, 1), u8(0))
  bits.fill(edit bitmap, row.start, row.end(), true)
  for site in 0..@site_count {
    invariant every bit in row.start..row.end() {
      bits.get(bitmap, bit) == every done in 0..site { not @is_free(done, row.night_of(bit)) }
    }

    row.mark(edit bitmap, @free_runs(site), false)
  }

  Availability { season: wanted, site_count: 1, bitmap }.free_runs(0)
}

pub spec fn Availability.is_full(self, night: Int) -> Bool {
  every site in 0..@site_count { not @is_free(site, night) }
}

// Where one site's nights are in the bitmap.
data Row { start: Size, season: Nights }

fn row_of(season: Nights, site: Size) -> Row {
  require site < max_sites

  Row { start: site * season.count(), season }
}

fn Row.end(self) -> Int { @start + @season.count() }

fn Row.bit_of(self, night: Night) -> Int { @start + night - @season.first }

fn Row.night_of(self, bit: Size) -> Int { @season.first + bit - @start }

// Writes a site's nights into a row that's blank.
fn Row.write(self, edit bitmap: [u8], site: Site) {
  require @end() <= 8 * bitmap.size
  proved require every bit in @start..@end() { not bits.get(bitmap, bit) }
  claim every bit in 0..8 * bitmap.size {
    bits.get(bitmap, bit)
      == if @start <= bit < @end() {
        is_free_in_calendar(site, @night_of(bit))
      } else {
        bits.get(old bitmap, bit)
      }
  }

  @mark(edit bitmap, site.open, true)
  @mark(edit bitmap, site.closed, false)
  @mark(edit bitmap, site.stays.map(stay => stay.nights()), false)
}

spec fn Row.shows(self, bitmap: [u8], site: Site) -> Bool {
  @end() <= 8 * bitmap.size and every bit in @start..@end() {
    bits.get(bitmap, bit) == is_free_in_calendar(site, @night_of(bit))
  }
}

// Marks the nights of each run as free or not, apart from any that are outside the season.
fn Row.mark(self, edit bitmap: [u8], runs: [Nights], is_free: Bool) {
  require @end() <= 8 * bitmap.size
  claim every bit in 0..8 * bitmap.size {
    bits.get(bitmap, bit) == if @covers(runs, bit) { is_free } else { bits.get(old bitmap, bit) }
  }

  for run in runs {
    if run.overlap(@season) is some(part) {
      bits.fill(edit bitmap, @bit_of(part.first), @bit_of(part.last) + 1, is_free)
    }
  }
}

spec fn Row.covers(self, runs: [Nights], bit: Int) -> Bool {
  @start <= bit < @end() and runs.any(run => run.has(@night_of(bit)))
}
