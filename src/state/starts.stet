// Taking up the election file at a start, which may add stations and move them.
part of state

pub data Move { station: Name, from: Name, to: Name }

// Takes up the election file at startup, and returns the moves that it made. A later start may add
// or move stations, but any other change would alter the meaning of what's been saved.
pub fn State.adopt(edit self, election: Election) -> List<Move> {
  // Each station is then where the file puts it, and there are no others.
  claim if succeeds {
    every code: Name { @stations.row(code)?.region == election.region_of.get(code) }
  }

  // Nothing is reported, declared or confirmed by a start, and nothing is lost.
  claim if succeeds {
    every code: Name {
      identical(@reports_at(code), (old self).reports_at(code))
        and @results.confirmed.row(code)?.tally == (old self).results.confirmed.row(code)?.tally
    }
  }

  claim identical(@declarations, old @declarations)
    and identical(@reports_by_team, old @reports_by_team)
    and identical(@checker_feed, old @checker_feed)

  // The moves that it returns are just those that it made.
  claim if succeeds {
    every move: Move { result.has(move) == (old self).calls_for(move, election) }
  }

  // Each of the file's regions is answered for, whether or not it has a station.
  claim if succeeds {
    every region: Name {
      if election.regions.has(region) { @answers_for(region) }
    }
  }

  claim if succeeds { @audit_is_complete() }
  claim if (old self).audit_is_current() { @audit_is_current() }

  is_first_start = @stations.size() == 0
  if is_first_start {
    @quorum = election.quorum
    @columns = election.columns
  } else if election.quorum != @quorum or election.columns != @columns {
    fail InvalidElection { reason: "the quorum and the columns can't change after the first start" }
  }

  @check_stations(election)
  @check_regions(election)
  @open_regions(election.regions)

  var moves = List<Move>()
  spec before = self
  for code, to in election.region_of {
    invariant @has_told_of_moves(before, election)
    invariant every other: Name {
      if election.region_of.get(other) is some(region) and not _rest.has(other) {
        @has_placed(before, other, region)
      } else {
        @is_unchanged_at(before, other)
      }
    }

    invariant every move: Move {
      moves.has(move) == (before.calls_for(move, election) and not _rest.has(move.station))
    }

    invariant @keeps_facts_of(before)

    from = @place(code, to)
    if from != to { moves.push(Move { station: code, from, to }) }
  }

  moves
}

fn State.check_stations(self, election: Election) {
  claim succeeds == every code: Name { @stations.row(code) is none or election.region_of.has(code) }

  for row in @stations.all() {
    if not election.region_of.has(row.key()) {
      region = row.value().region
      fail InvalidElection { reason: "station {row.key()} of region {region} can't be left out" }
    }
  }
}

// A region stays even if all its stations move away, but a new one has to have some.
fn State.check_regions(self, election: Election) {
  for region in @results.totals.all().keys() {
    if not election.regions.has(region) {
      fail InvalidElection {
        reason: "region {region} can't be left out, but its list may be empty",
      }
    }
  }

  with_stations = Set.of(election.region_of.values())
  for region in election.regions {
    if not with_stations.has(region) and not @results.totals.has(region) {
      fail InvalidElection { reason: "region {region} has no stations" }
    }
  }
}

// A new region lacks a total and an audit, and one from before there was an audit lacks that.
fn State.open_regions(edit self, regions: Set<Name>) {
  claim @keeps_regions_of(old self)
  claim every region: Name {
    if regions.has(region) { @answers_for(region) }
  }

  for region in regions {
    @results.open_region(region, @columns.size)
    @audit.open_region(region, @columns.size)
  }
}

// Adds a station to a region, or moves it there. Returns the region that it was in, which for a new
// station is that one.
fn State.place(edit self, code: Name, region: Name) -> Name {
  claim result == ((old @stations).row(code)?.region else region)
  claim @has_placed(old self, code, region)
  claim @has_told_of_move(old self, code, region)
  claim every other: Name {
    if other != code { @is_unchanged_at(old self, other) }
  }

  claim @keeps_facts_of(old self)

  from = @enroll(code, region)
  if from != region { @move(code, region) }
  from
}

// Adds a station to this region if it's new. Returns the region that it's in.
fn State.enroll(edit self, code: Name, region_if_new: Name) -> Name {
  claim @keeps_audit_of(old self)

  saved = @stations.get(code)?.region
  region = saved else region_if_new
  if saved is none { @stations.insert(code, Station { region }) }

  // The audit lacks a new station, and all those in a folder from before there was one.
  if not @audit.stations.has(code) { @audit.put(code, @compare(code, region)) }
  region
}

// Puts a station in another region, along with any tally and mismatch that it has. Both are taken
// back from its old desk. The checkers' mismatch is still true.
fn State.move(edit self, code: Name, region: Name) {
  proved require @would_move(code, region)

  claim @has_placed(old self, code, region)
  claim @has_told_of_move(old self, code, region)
  claim every other: Name {
    if other != code { @is_unchanged_at(old self, other) }
  }

  claim @keeps_feeds_in_step(old self)
  claim if (old self).audit_is_current() { @audit_is_current() }

  station = @stations.get(code) else panic("only a saved station is moved")
  @stations.put(code, Station { ..station, region })
  if @results.confirmed.get(code) is some(released) {
    @replace_result(code, Confirmed { ..released, region }, :withdrawn)
  }

  @move_in_audit(code, region)
}

fn State.move_in_audit(edit self, code: Name, region: Name) {
  claim @has_passed_on_mismatch(old self, code, region) and @keeps_feeds_in_step(old self)

  was = @comparison(code)
  @audit.put(code, Comparison { ..was, region })
  if findings.mismatch(code, was) is some(found) {
    append(edit @desk_feeds, was.region, :finding(:lapsed(found, :withdrawn)))
    append(edit @desk_feeds, region, :finding(:raised(found)))
  }
}
