// The stored data, and the rules that every change to it has to follow.
import server/saved_state
import server/store
import ./election { Election, InvalidElection, Quorum }
import ./evidence { Evidence, Receipt, Report }
import ./names { Name }
import ./rejection { Rejection }
import ./verdict { Verdict }

pub data Station { region: Name, evidence: Evidence = Evidence() }

pub type State {
  pub readonly quorum: Quorum = 2,
  pub readonly columns: List<Name> = [],
  stations: store.Table<Name, Station> = store.Table(),
}

pub State is store.Tables

pub const database = saved_state.Database<State>.new()

pub State is saved_state.Stored {
  fn rules(_before: State, _after: State, edit _tx: saved_state.Tx) {}
}

// Takes up the election file at startup. A later start may add stations, but any other change
// would alter the meaning of what's been saved.
pub fn State.adopt(edit self, election: Election) {
  is_first_start = @stations.size() == 0
  if is_first_start {
    @quorum = election.quorum
    @columns = election.columns
  } else if election.quorum != @quorum or election.columns != @columns {
    fail InvalidElection { reason: "the quorum and the columns can't change after the first start" }
  }

  for row in @stations.all() {
    region = row.value().region
    if election.regions.get(row.key()) != region {
      fail InvalidElection { reason: "station {row.key()} has to stay in {region}" }
    }
  }

  for code, region in election.regions {
    if not @stations.has(code) { @stations.insert(code, Station { region }) }
  }
}

pub fn State.station(self, code: Name) -> Station {
  @stations.get(code) else fail Rejection.no_such_station
}

pub fn State.verdict(self, code: Name) -> Verdict {
  verdict.judge(@station(code).evidence, @quorum)
}

pub fn State.file(edit self, code: Name, report: Report) -> Receipt {
  var station = @station(code)
  receipt = station.evidence.file(report)
  if receipt.is_new { @stations.put(code, station) }
  receipt
}
