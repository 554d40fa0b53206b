// What the desks are given: the confirmed tallies, and each region's total. Only this module can
// edit them, and it always edits them together.
import server/store
import ./names { Name }
import ./tally { Tally }

pub data Confirmed { region: Name, tally: Tally } where tally.adds_up()

// The sum of `stations` tallies.
pub data Total { stations: Int, parts: List<Int>, total: Int }

pub type Results {
  pub readonly confirmed: store.Table<Name, Confirmed> = store.Table(),
  pub readonly totals: store.Table<Name, Total> = store.Table(),
}

pub Results is store.Tables

pub fn Results.new() -> Results { Results {} }

// ## The rule

// One of the numbers in a Total.
pub type Measure = stations | part(column: Int) | total

pub spec fn Total.measure(self, measure: Measure) -> Int {
  match measure {
    :stations => @stations
    :part(column) => @parts.get(column) else 0
    :total => @total
  }
}

// What one station with this tally adds to a Total.
pub spec fn share_of(tally: Tally, measure: Measure) -> Int {
  match measure {
    :stations => 1
    :part(column) => tally.parts.get(column) else 0
    :total => tally.total
  }
}

spec fn Confirmed.share(self, region: Name, measure: Measure) -> Int {
  if @region == region { share_of(@tally, measure) } else { 0 }
}

pub spec fn Results.measure(self, region: Name, measure: Measure) -> Int {
  @totals.row(region)?.measure(measure) else 0
}

// Each number in a region's total is the sum over that region's confirmed stations.
pub spec fn Results.add_up(self) -> Bool {
  every region: Name {
    every measure: Measure {
      @measure(region, measure) == @confirmed.sum(station => station.share(region, measure))
    }
  }
}

// The totals differ from `before`'s by just this station's tally, taken that many times.
spec fn Results.has_added(self, before: Results, station: Confirmed, times: Int) -> Bool {
  every region: Name {
    every measure: Measure {
      @measure(region, measure)
        == before.measure(region, measure) + times * station.share(region, measure)
    }
  }
}

// ## Changes

pub fn Results.open_region(edit self, region: Name, column_count: Size) {
  claim if (old self).add_up() { @add_up() }

  if @totals.has(region) { return }
  @totals.insert(region, Total.zero(column_count))
}

pub fn Results.confirm(edit self, code: Name, station: Confirmed) {
  proved require @confirmed.row(code) is none

  claim if (old self).add_up() { @add_up() }
  claim @has_added(old self, station, times: 1)

  @totals.put(station.region, @total(station.region).plus(1, station.tally))
  @confirmed.insert(code, station)
}

// Does nothing unless the station is confirmed.
pub fn Results.withdraw(edit self, code: Name) {
  claim if (old self).add_up() { @add_up() }
  claim if (old @confirmed).row(code) is some(station) { @has_added(old self, station, times: -1) }

  station = @confirmed.get(code) else return
  @totals.put(station.region, @total(station.region).plus(-1, station.tally))
  @confirmed.remove(code)
}

// Returns whether the region's total has these figures for the station.
pub fn Results.counts(self, code: Name, region: Name, tally: Tally) -> Bool {
  @confirmed.get(code) is some(station) and station.region == region and station.tally == tally
}

pub fn Results.total(self, region: Name) -> Total {
  @totals.get(region) else panic("every station's region has been opened")
}

pub fn Total.zero(column_count: Size) -> Total {
  Total { stations: 0, parts: List.filled(column_count, 0), total: 0 }
}

pub fn Total.plus(self, times: Int, figures: Tally) -> Total {
  require figures.parts.size == @parts.size

  Total {
    stations: @stations + times,
    parts: List.filled_by(@parts.size, column => @parts[column] + times * figures.parts[column]),
    total: @total + times * figures.total,
  }
}
