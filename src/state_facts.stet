// What's true of every saved State. `State.rules` has each change prove that it keeps these facts,
// and nothing tests them as the broker runs.
part of state

pub proof fn new_state_is_valid() {
  claim State {}.results.add_up()
  claim State {}.confirms_as_judged()
}

// The confirmed stations are just those that their reports confirm, each with those figures and in
// its own region.
spec fn State.confirms_as_judged(self) -> Bool {
  every code: Name {
    match @stations.row(code) {
      none => @results.confirmed.row(code) is none
      some(station) => is_result_for(@results.confirmed.row(code), station, @quorum)
    }
  }
}

spec fn is_result_for(outcome: Confirmed?, station: Station, quorum: Quorum) -> Bool {
  match outcome {
    none => every figures: Tally { not verdict.confirms(station.evidence, figures, quorum) }
    some(released) => released.region == station.region
      and verdict.confirms(station.evidence, released.tally, quorum)
  }
}

// So whatever is in a region's total adds up, and has a quorum of separate voices at that moment.
pub proof fn confirmed_stations_are_corroborated(state: State, code: Name) {
  require state.confirms_as_judged()

  claim if state.results.confirmed.row(code) is some(released) {
    released.tally.parts.sum() == released.tally.total
      and state.stations.row(code) is some(station)
      and independence.has_voices(station.evidence.entries, released.tally, at_least: state.quorum)
  }
}
