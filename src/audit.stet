// How each station's declared figures compare with its confirmed ones, and each region's sums of
// both. They're kept ready, so that a desk's request needn't go through its region's stations. Only
// this module can edit them, and it always edits them together.
import server/store
import ./names { Name }
import ./results { Measure, Total }
import ./tally { Tally }

const max_lines = 500

pub type Check = matches | differs | unverified | undeclared | waiting

// `version` is the number of the latest declaration, or 0 if there's none.
pub data Comparison { region: Name, confirmed: Tally?, version: Int, declared: Tally? }

pub fn Comparison.check(self) -> Check {
  spec has_both = @confirmed is not none and @declared is not none
  claim (result is :matches) == (has_both and @confirmed == @declared)
  claim (result is :differs) == (has_both and @confirmed != @declared)
  claim (result is :unverified) == (@declared is not none and @confirmed is none)
  claim (result is :undeclared) == (@confirmed is not none and @declared is none)

  match (@confirmed, @declared) {
    (some(confirmed), some(declared)) => if confirmed == declared { :matches } else { :differs }
    (none, some(_)) => :unverified
    (some(_), none) => :undeclared
    (none, none) => :waiting
  }
}

pub data ByCheck { check: store.Index<(Name, Text)> }

pub ByCheck is store.Indexes<Name, Comparison> {
  fn add_keys(edit self, _code: Name, station: Comparison) {
    @check.add((station.region, station.check().name))
  }
}

// Both cover just the stations that are confirmed and declared.
pub data Sums { confirmed: Total, declared: Total }

pub type Audit {
  pub readonly stations: store.Table<Name, Comparison, store.InMemory, ByCheck> = store.Table(),
  pub readonly sums: store.Table<Name, Sums> = store.Table(),
}

pub Audit is store.Tables

pub fn Audit.new() -> Audit { Audit {} }

// ## The rule

type Side = confirmed | declared

spec fn Comparison.share(self, region: Name, side: Side, measure: Measure) -> Int {
  figures = (if side is :confirmed { @confirmed } else { @declared }) else return 0
  is_covered = @region == region and @check() is :matches | :differs
  if is_covered { results.share_of(figures, measure) } else { 0 }
}

spec fn Audit.measure(self, region: Name, side: Side, measure: Measure) -> Int {
  sums = @sums.row(region) else return 0
  if side is :confirmed { sums.confirmed.measure(measure) } else { sums.declared.measure(measure) }
}

// Each number in a region's sums is the sum over its stations that match or differ.
pub spec fn Audit.adds_up(self) -> Bool {
  every region: Name {
    every side: Side {
      every measure: Measure {
        @measure(region, side, measure) == @stations.sum(row => row.share(region, side, measure))
      }
    }
  }
}

// ## Reading

// The stations that `count` counts and `page` lists.
spec fn Audit.with_check(self, region: Name, check: Check) -> SpecMap<Name, Comparison> {
  @stations.rows_with(it => it.check, (region, check.name))
}

// So no station is counted twice. The prover can't show that the store's index misses no row, so
// commands.tests checks that.
pub proof fn station_is_only_under_its_own_check(
  audit: Audit,
  code: Name,
  region: Name,
  check: Check,
) {
  claim if audit.with_check(region, check).has(code) {
    audit.stations.row(code) is some(row) and row.region == region and row.check() == check
  }
}

pub fn Audit.count(self, region: Name, check: Check) -> Int {
  claim result == min(@with_check(region, check).size(), 1 << 50)

  @stations.count_by(it => it.check, (region, check.name))
}

pub data Page { stations: List<(Name, Comparison)>, has_more: Bool }

// The first of a region's stations with this check, in the order of their names.
pub fn Audit.page(self, region: Name, check: Check, after: Name?) -> Page {
  claim result.stations.size <= 500 and every (code, station) in result.stations {
    @stations.row(code) == station and station.region == region and station.check() == check
  }

  rows = @stations.all_with_key(it => it.check, (region, check.name))
  var stations = rows.after(after).limit(max_lines + 1).to_list()
  has_more = stations.size > max_lines
  stations.truncate(max_lines)
  Page { stations, has_more }
}

// ## Changes

pub fn Audit.open_region(edit self, region: Name, column_count: Size) {
  claim if (old self).adds_up() { @adds_up() }

  if @sums.has(region) { return }
  zero = Total.zero(column_count)
  @sums.insert(region, Sums { confirmed: zero, declared: zero })
}

pub fn Audit.put(edit self, code: Name, station: Comparison) {
  claim if (old self).adds_up() { @adds_up() }

  if @stations.get(code) is some(was) { @add_to_sums(-1, was) }
  @add_to_sums(1, station)
  @stations.put(code, station)
}

fn Audit.add_to_sums(edit self, times: Int, station: Comparison) {
  (some(confirmed), some(declared)) = (station.confirmed, station.declared) else return
  sums = @sums.get(station.region) else panic("every station's region has been opened")
  @sums.put(station.region, Sums {
    confirmed: sums.confirmed.plus(times, confirmed),
    declared: sums.declared.plus(times, declared),
  })
}
