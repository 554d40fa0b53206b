// The election and the callers that every scene has, and how a scene starts the broker. A scene
// runs the real main on a simulated network, disk and clock.
import json
import server/scenarios { checkpoint, start, write_file }
import ../main
import ./client { reconnect, report, sign_in }

pub const arguments = "--listen 127.0.0.1:8090 --election election.json --tokens tokens --data data"

// ## Figures

pub const posted = "mensah=120 owusu=98 rejected=2 total=220"
pub const swapped = "mensah=98 owusu=120 rejected=2 total=220"
pub const inflated = "mensah=220 owusu=98 rejected=2 total=320"
pub const few = "mensah=5 owusu=7 rejected=0 total=12"
pub const zero = "mensah=0 owusu=0 rejected=0 total=0"

// These two don't add up.
pub const unbalanced = "mensah=102 owusu=98 rejected=2 total=220"
pub const wrong_total = "mensah=120 owusu=98 rejected=2 total=230"

// ## The files

pub const teams: List<Text> = ["eagles", "lions", "hawks", "owls", "snakes"]
const checkers: List<Text> = ["esi", "abena"]

// Each of these has a connection open, under its own name, as a scene begins.
pub const everyone: List<Text> = teams + ["volta", "oti"] + checkers

// A scene gives its regions as the election file has them, without the braces.
pub const usual_regions = `"volta": ["d1", "d2"], "oti": ["e1"]`

pub fn election_file(regions: Str = usual_regions) -> Text {
  `{"quorum": 2, "columns": ["mensah", "owusu", "rejected"], "regions": {` + regions + "}}"
}

// Each region has a desk, and eagles have a second token.
pub fn tokens_file(regions: Str = usual_regions) -> Text {
  stations = json.decode<Map<Text, List<Text>>>("\{{regions}}") catch e { panic("{e}") }
  desks = stations.map((region, _) => region.lower_ascii())
  var lines = "eagles 1 another-token-for-eagles\n"
  for (names, role) in [(teams, 1), (desks, 2), (checkers, 3)] {
    for name in names { lines.add("{name} {role} test-token-for-{name}\n") }
  }

  lines
}

// ## Starting the broker

// `saved` is an embedded folder, whose state files are put in the data folder first.
pub fn with_broker(regions: Str = usual_regions, saved: [(Str, [u8])] = [], scenario: fn()) {
  (election, tokens) = (election_file(regions), tokens_file(regions))
  var files: List<(Str, [u8])> = [("election.json", election), ("tokens", tokens)]
  for (name, contents) in saved {
    if name == "state.0" { files.push(("data/state.0", contents)) }
    if name == "state.1" { files.push(("data/state.1", contents)) }
  }

  scenarios.run(main.main, settings: arguments.words().list(), files: files, () => {
    for name in everyone { sign_in(name) }
    scenario()
  })
}

pub fn restart() {
  start([])
  for name in everyone { reconnect(name) }
}

pub fn write_files(regions: Str) {
  write_file("election.json", election_file(regions))
  write_file("tokens", tokens_file(regions))
}

// Starts the broker again with these regions, and returns what it logs about stations.
pub fn restart_with(regions: Str) -> List<Text> {
  write_files(regions)
  since = checkpoint()
  restart()
  since.log_lines().filter(line => line.contains("station"))
}

// ## Confirming a station

pub fn confirm(station: Str, figures: Str) {
  _ = report("{station} ama eagles p1 {figures}")
  expect report("{station} kofi lions p2 {figures}").ends_with("status=confirmed")
}

// What Volta's desk hears when d1 is its first station to be confirmed.
pub const d1_confirmed = "CONFIRMED station=d1 : {posted} | region=volta stations=1 : {posted}"
pub const empty_volta = "region=volta stations=0 : {zero}"
