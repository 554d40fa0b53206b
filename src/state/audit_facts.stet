// What's true of the audit and the findings in every saved State. `State.rules` has each change
// prove that it keeps these facts, and nothing tests them as the broker runs.
part of state

// This covers a new data folder, and one that was written before there were declarations.
pub proof fn state_without_an_audit_is_valid(state: State) {
  require state.audit.stations.size() == 0 and state.audit.sums.size() == 0
  require state.declarations.size() == 0
  require every found: Mismatch {
    open_for_checkers(state.checker_feed, found) == 0
      and every region: Name { held_by(state.desk_feeds, region, :mismatch(found)) == 0 }
  }

  claim state.audit.adds_up()
  claim state.audit_is_current()
  claim state.mismatches_are_up_to_date()
}

// The audit has each of its stations in its own region, with the tallies that it has now. A
// station that has yet to be added has no declaration.
spec fn State.audit_is_current(self) -> Bool {
  every code: Name { @is_current_at(code) }
}

spec fn State.is_current_at(self, code: Name) -> Bool {
  row = @audit.stations.row(code) else return @declarations.row(code) is none
  versions = @versions_at(code)
  @stations.row(code)?.region == row.region
    and row.confirmed == @results.confirmed.row(code)?.tally
    and row.version == versions.size
    and row.declared == if versions.is_empty() { none } else { versions[versions.size - 1].tally }
}

// An audit that was current still is, and then the mismatches that were sent still match it.
spec fn State.keeps_audit_of(self, before: State) -> Bool {
  if before.audit_is_current() {
    @audit_is_current() and if before.mismatches_are_up_to_date() { @mismatches_are_up_to_date() }
  }
}

spec fn State.versions_at(self, code: Name) -> [Declaration] {
  if @declarations.row(code) is some(history) { history.versions } else { [] }
}

// `State.adopt` makes this true before the broker listens.
spec fn State.audit_is_complete(self) -> Bool {
  every code: Name {
    if @stations.row(code) is not none { @audit.stations.row(code) is not none }
  }
}

// `TOTAL`, `AUDIT` and `LIST` have something to give for this region.
pub spec fn State.answers_for(self, region: Name) -> Bool {
  @results.totals.row(region) is not none and @audit.sums.row(region) is not none
}

spec fn State.keeps_regions_of(self, before: State) -> Bool {
  every region: Name {
    if before.answers_for(region) { @answers_for(region) }
  }
}

// Each mismatch that was raised has lapsed, except for one if the audit has it now. The checkers
// have that one, and so does just the desk of its station's region.
spec fn State.mismatches_are_up_to_date(self) -> Bool {
  every found: Mismatch {
    row = @audit.stations.row(found.station)
    is_open = row is some(station) and found.describes(station)
    open_for_checkers(@checker_feed, found) == Int(is_open) and every region: Name {
      held_by(@desk_feeds, region, :mismatch(found)) == Int(is_open and row?.region == region)
    }
  }
}

spec fn open_for_checkers(feed: CheckerFeed, found: Mismatch) -> Int {
  opaque
  feed.sum(notice => notice.news.opens(found))
}

spec fn CheckerNews.opens(self, found: Mismatch) -> Int {
  if self is :finding(finding) { finding.opens(found) } else { 0 }
}

// So nobody is left holding a mismatch whose figures were taken back or replaced, and none is
// missed. This is in terms of the reports and the versions, and not the audit's copies.
pub proof fn mismatch_is_open_just_while_it_is_true(state: State, found: Mismatch) {
  require state.confirms_as_judged() and state.audit_is_current()
  require state.mismatches_are_up_to_date()

  spec versions = state.versions_at(found.station)
  spec is_true = state.stations.row(found.station) is some(station)
    and verdict.confirms(station.evidence, found.confirmed, state.quorum)
    and versions.size == found.version
    and versions.last() is some(latest_version)
    and latest_version.tally == found.declared
    and found.declared != found.confirmed

  claim every region: Name {
    held_by(state.desk_feeds, region, :mismatch(found))
      == Int(is_true and state.stations.row(found.station)?.region == region)
  }

  claim open_for_checkers(state.checker_feed, found) == Int(is_true)
}
