// These tests break each rule in `State.rules` on purpose, which the commands never do.
import ./samples { posted, report_by, swapped }

// Returns whether the rules allow this edit, starting from a State in which v1 is confirmed.
fn is_allowed(make_edit: fn(edit State) fails Rejection) -> Bool {
  var before = State {}
  before.adopt(election.parse(`{"columns": ["red", "blue"], "regions": {"volta": ["v1", "v2"]}}`))
  _ = before.file("v1", report_by("ama", "a", "p1"))
  _ = before.file("v1", report_by("kofi", "b", "p2"))

  var after = copy before, tx = saved_state.fake_tx("", Moment.epoch())
  make_edit(edit after)
  saved_state.run_rules(before, after, edit tx)
  tx.broken_rule is none
}

const dissent = report_by("yaw", "c", "p3", swapped)

test "a disputed station can't stay in the results" {
  expect is_allowed(state => { _ = state.file("v1", dissent) })
  expect not is_allowed(state => {
    _ = state.stations.update("v1", station => { _ = station.evidence.file(dissent) })
  })
}

test "the results can't change unless the reports do" {
  expect not is_allowed(state => state.results.withdraw("v1"))
  expect not is_allowed(state => {
    state.results.confirm("v2", Confirmed { region: "volta", tally: posted })
  })
}

test "a tally can't leave the results without a word to the desk" {
  expect not is_allowed(state => {
    _ = state.stations.update("v1", station => { _ = station.evidence.file(dissent) })
    state.results.withdraw("v1")
  })
}

test "a bulletin can't be taken back" {
  expect not is_allowed(state => state.bulletins.remove(("volta", 1)))
}
