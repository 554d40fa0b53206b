// The stored data. Only this module can change it, and its parts in state/ do so: a start's changes
// are in starts.stet and a request's in requests.stet, and both add to the feeds. rules.stet has
// what every change has to keep to, in terms of the files of facts.
part state/notices, state/starts, state/requests, state/desk_feeds, state/checker_feed
part state/rules
part state/facts
part state/audit_facts
part state/contest_facts
part state/move_facts
part state/revision_facts

import server/saved_state
import server/store
import ./alerts { Alert, Cause, Refusal }
import ./audit { Audit, Comparison }
import ./declarations { Declaration, History }
import ./election { Election, InvalidElection, Quorum }
import ./evidence { Evidence, Receipt, Report }
import ./findings { Finding, Lapse, Mismatch }
import ./independence
import ./names { Name }
import ./padding { Padding }
import ./rejection { Rejection }
import ./results { Confirmed, Measure, Results, Total }
import ./tally { Tally }
import ./verdict { Status, Verdict }

pub data Station { region: Name, evidence: Evidence = Evidence() }

pub type State {
  pub readonly quorum: Quorum = 2,
  pub readonly columns: List<Name> = [],
  pub readonly stations: store.Table<Name, Station> = store.Table(),
  pub readonly reports_by_team: store.Table<Name, Int> = store.Table(),
  pub readonly results: Results = Results(),
  pub readonly declarations: store.Table<Name, History> = store.Table(),
  pub readonly audit: Audit = Audit(),
  // Each region's notices are numbered from 1, and so are the checkers'.
  pub readonly desk_feeds: DeskFeeds = store.Table(),
  pub readonly checker_feed: CheckerFeed = store.Table(),
  pub padding: Padding = Padding(),
}

pub State is store.Tables {
  desk_feeds as "bulletins"
  checker_feed as "alerts"
}

pub const database = saved_state.Database<State>.new()

pub fn State.new() -> State { State {} }

pub fn State.station(self, code: Name) -> Station {
  @stations.get(code) else fail Rejection.no_such_station
}

pub fn State.verdict(self, code: Name) -> Verdict {
  @stations.read(code, station => verdict.judge(station.evidence, @quorum))
    else fail Rejection.no_such_station
}

pub fn State.history(self, code: Name) -> History {
  if not @stations.has(code) { fail Rejection.no_such_station }
  @declarations.get(code) else History()
}

pub fn State.comparison(self, code: Name) -> Comparison {
  @audit.stations.get(code) else panic("every station is in the audit")
}

// Works out what the audit should have for a station.
fn State.compare(self, code: Name, region: Name) -> Comparison {
  history = @declarations.get(code) else History()
  Comparison {
    region,
    confirmed: @results.confirmed.get(code)?.tally,
    version: history.versions.size,
    declared: history.declared(),
  }
}

pub spec fn State.reports_at(self, code: Name) -> Evidence {
  @stations.row(code)?.evidence else Evidence()
}
