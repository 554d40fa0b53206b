// The stored data, and the rules that every change to it has to follow.
import server/saved_state
import server/store
import ./election { Election, InvalidElection, Quorum }
import ./evidence { Evidence, Receipt, Report }
import ./names { Name }
import ./rejection { Rejection }
import ./results { Confirmed, Results }
import ./verdict { Verdict }

pub data Station { region: Name, evidence: Evidence = Evidence() }

pub type State {
  pub readonly quorum: Quorum = 2,
  pub readonly columns: List<Name> = [],
  stations: store.Table<Name, Station> = store.Table(),
  pub readonly results: Results = Results(),
}

pub State is store.Tables

pub const database = saved_state.Database<State>.new()

pub State is saved_state.Stored {
  // This runs after every change, and nothing is saved if a rule is broken.
  fn rules(before: State, after: State, edit tx: saved_state.Tx) {
    follow_verdicts = after.stations.all_changes(
      before.stations,
      (code, _, _) => after.follows_verdict(code),
    )
      and after.results.confirmed.all_changes(
        before.results.confirmed,
        (code, _, _) => after.follows_verdict(code),
      )
    tx.guard_rule("the results have just the tallies that the reports confirm", follow_verdicts)

    if not tx.skips_proof {
      proved require if before.results.add_up() { after.results.add_up() }
    }
  }
}

pub proof fn new_results_add_up() { claim State {}.results.add_up() }

fn State.follows_verdict(self, code: Name) -> Bool {
  station = @stations.get(code) else return false
  match verdict.judge(station.evidence, @quorum) {
    :confirmed(tally) => @results.confirmed.get(code) == Confirmed { region: station.region, tally }
    :pending | :disputed => not @results.confirmed.has(code)
  }
}

// Takes up the election file at startup. A later start may add stations, but any other change
// would alter the meaning of what's been saved.
pub fn State.adopt(edit self, election: Election) {
  is_first_start = @stations.size() == 0
  if is_first_start {
    @quorum = election.quorum
    @columns = election.columns
  } else if election.quorum != @quorum or election.columns != @columns {
    fail InvalidElection { reason: "the quorum and the columns can't change after the first start" }
  }

  for row in @stations.all() {
    region = row.value().region
    if election.regions.get(row.key()) != region {
      fail InvalidElection { reason: "station {row.key()} has to stay in {region}" }
    }
  }

  for code, region in election.regions {
    @results.open_region(region, @columns.size)
    if not @stations.has(code) { @stations.insert(code, Station { region }) }
  }
}

pub fn State.station(self, code: Name) -> Station {
  @stations.get(code) else fail Rejection.no_such_station
}

pub fn State.verdict(self, code: Name) -> Verdict {
  verdict.judge(@station(code).evidence, @quorum)
}

pub fn State.file(edit self, code: Name, report: Report) -> Receipt {
  var station = @station(code)
  receipt = station.evidence.file(report)
  if receipt.is_new { @revise(code, station) }
  receipt
}

pub fn State.retract(edit self, code: Name, number: Int) {
  var station = @station(code)
  if station.evidence.entry(number).is_retracted { return }
  station.evidence.retract(number)
  @revise(code, station)
}

// Saves a station whose reports have changed, and brings the results into line with it.
fn State.revise(edit self, code: Name, station: Station) {
  @stations.put(code, station)
  match verdict.judge(station.evidence, @quorum) {
    :confirmed(tally) => if @results.confirmed.get(code)?.tally != tally {
      @results.withdraw(code)
      @results.confirm(code, Confirmed { region: station.region, tally })
    }
    :pending | :disputed => @results.withdraw(code)
  }
}
