import ./samples { evidence_of, posted, report_by, swapped }

const dissent = report_by("yaw", "c", "p3", swapped)

fn with_v1_confirmed() -> State {
  var state = State()
  _ = state.adopt(
    election.parse(`{"columns": ["red", "blue"], "regions": {"volta": ["v1", "v2"]}}`)
  )
  _ = state.file("v1", report_by("ama", "a", "p1"))
  _ = state.file("v1", report_by("kofi", "b", "p2"))
  state
}

test "a team's quota covers all stations, and a repeat doesn't use it" {
  var state = with_v1_confirmed()
  state.reports_by_team.put("a", 199_999)
  expect not state.file("v1", report_by("ama", "a", "p1")).is_new
  expect state.file("v1", report_by("ama", "a", "p4")).is_new
  expect state.file("v2", report_by("ama", "a", "p5")) fails :over_quota
  expect state.file("v2", report_by("kofi", "b", "p6")).number == 1
}

test "a team that has used its whole quota can't test guesses at a retracted report" {
  var state = with_v1_confirmed()
  state.retract("v1", 1, "a")
  state.reports_by_team.put("c", 200_000)
  expect state.file("v1", report_by("yaw", "c", "a", each(posted, swapped))) fails :over_quota
}

test "a new region needs a station, at the first start or a later one" {
  var state = each(State(), with_v1_confirmed())
  file = `{"columns": ["red", "blue"], "regions": {"volta": ["v1", "v2"], "r": []}}`
  expect state.adopt(election.parse(file)) fails e and "{e.reason}" == "region r has no stations"
}

// ## Breaking each rule on purpose, which the commands never do

fn is_allowed(before: State, make_edit: fn(edit State) fails Rejection) -> Bool {
  var after = copy before, tx = saved_state.fake_tx("", Moment.epoch())
  make_edit(edit after)
  saved_state.run_rules(before, after, edit tx)
  tx.broken_rule is none
}

fn replace_reports(edit state: State, reports: [Report]) {
  state.stations.put("v1", Station { region: "volta", evidence: evidence_of(reports) })
}

test "a report can't be dropped, altered or renumbered, even if the verdict stays the same" {
  ama = report_by("ama", "a", "p1")
  kofi = report_by("kofi", "b", "p2")
  yaw = report_by("yaw", "c", "p3")
  var before = with_v1_confirmed()
  _ = before.file("v1", yaw)
  expect is_allowed(before, state => replace_reports(edit state, [
    ama,
    kofi,
    yaw,
    report_by("efua", "d", "p4"),
  ]))
  expect not is_allowed(before, state => replace_reports(edit state, [ama, kofi]))
  expect not is_allowed(before, state => replace_reports(edit state, [ama, yaw, kofi]))
  expect not is_allowed(before, state => replace_reports(edit state, [
    ama,
    kofi,
    report_by("yaw", "d", "p3"),
  ]))

  before.retract("v1", 3, "c")
  expect not is_allowed(before, state => replace_reports(edit state, [ama, kofi, yaw]))
}

test "a strike can't be turned back into a retraction" {
  var before = with_v1_confirmed(), retracted = with_v1_confirmed()
  before.strike("v1", 2, "esi")
  retracted.retract("v1", 2, "esi")
  expect is_allowed(retracted, state => state.strike("v1", 2, "esi"))
  expect not is_allowed(before, state => state.stations.put("v1", retracted.station("v1")))
}

test "a declared version can't be dropped or altered" {
  by_esi = Declaration { checker: "esi", tally: posted }
  var before = with_v1_confirmed(), other = History()
  _ = before.declare("v2", 1, by_esi)
  _ = other.add(
    1,
    each(Declaration { ..by_esi, checker: "abena" }, Declaration { ..by_esi, tally: swapped }),
  )
  expect is_allowed(before, state => { _ = state.declare("v2", 2, by_esi) })
  expect not is_allowed(before, state => state.declarations.put("v2", other))
  expect not is_allowed(before, state => state.declarations.put("v2", History()))
  expect not is_allowed(before, state => state.declarations.remove("v2"))
}

test "a station can't be dropped or only half moved, and the quorum and the columns can't change" {
  before = with_v1_confirmed()
  expect not is_allowed(before, state => state.stations.remove("v2"))
  expect not is_allowed(before, state => state.stations.put("v2", Station { region: "oti" }))
  expect not is_allowed(before, state => state.quorum = 3)
  expect not is_allowed(before, state => state.columns.reverse())
}

fn move_to_oti(edit state: State, code: Name) {
  state.open_regions(Set.of(["oti"]))
  state.move(code, "oti")
}

test "a station's reports can't change as it moves" {
  code: Name = each("v1", "v2")
  expect is_allowed(with_v1_confirmed(), state => move_to_oti(edit state, code))
  expect not is_allowed(with_v1_confirmed(), state => {
    move_to_oti(edit state, code)
    _ = state.file(code, report_by("yaw", "c", "p3"))
  })
}

test "as a station moves, its mismatch can't be raised at the old desk or lapse at the new one" {
  var before = with_v1_confirmed()
  _ = before.declare("v1", 1, Declaration { checker: "esi", tally: swapped })
  found = Mismatch { station: "v1", version: 1, confirmed: posted, declared: swapped }
  (region, finding): (Name, Finding) =
    each(("volta", Finding.raised(found)), ("oti", Finding.lapsed(found, :withdrawn)))
  expect is_allowed(before, state => move_to_oti(edit state, "v1"))
  expect not is_allowed(before, state => {
    move_to_oti(edit state, "v1")
    append(edit state.desk_feeds, region, :finding(finding))
  })
}

test "a disputed station can't stay in the results" {
  expect is_allowed(with_v1_confirmed(), state => { _ = state.file("v1", dissent) })
  expect not is_allowed(with_v1_confirmed(), state => {
    _ = state.stations.update("v1", station => { _ = station.evidence.file(dissent) })
  })
}

test "the results can't change unless the reports do" {
  expect not is_allowed(with_v1_confirmed(), state => state.results.withdraw("v1"))
  expect not is_allowed(with_v1_confirmed(), state => {
    state.results.confirm("v2", Confirmed { region: "volta", tally: posted })
  })
}

test "a tally can't leave the results without a word to the desk" {
  expect not is_allowed(with_v1_confirmed(), state => {
    _ = state.stations.update("v1", station => { _ = station.evidence.file(dissent) })
    state.results.withdraw("v1")
  })
}

test "a tally can't move to another region without a word to both desks" {
  before = with_v1_confirmed()
  (region, number): (Name, Int) = each(("volta", 2), ("oti", 1))
  expect not is_allowed(before, state => {
    move_to_oti(edit state, "v1")
    state.desk_feeds.remove((region, number))
  })
}

test "a desk can't be told that a tally has joined or left its total when it hasn't" {
  (station, headline) =
    each(("v2", Headline.confirmed), ("v1", :confirmed), ("v1", :disputed), ("v2", :withdrawn))
  expect not is_allowed(with_v1_confirmed(), state => {
    total = state.results.total("volta")
    append(edit state.desk_feeds, "volta", :bulletin(Bulletin {
      station,
      headline,
      tally: posted,
      total,
    }))
  })
}

test "a dispute can't be sent to another region's desk too" {
  expect not is_allowed(with_v1_confirmed(), state => {
    _ = state.file("v1", dissent)
    dispute = state.desk_feeds.get(("volta", 2)) else panic("the desk was told")
    append(edit state.desk_feeds, "oti", dispute.news)
  })
}

test "a bulletin can't be taken back" {
  expect not is_allowed(with_v1_confirmed(), state => state.desk_feeds.remove(("volta", 1)))
}

test "a checker's notice can't be taken back" {
  var before = with_v1_confirmed()
  _ = before.file("v1", dissent)
  expect not is_allowed(before, state => state.checker_feed.remove(1))
}

test "a mismatch can't be sent to another region's desk too" {
  expect not is_allowed(with_v1_confirmed(), state => {
    _ = state.declare("v1", 1, Declaration { checker: "esi", tally: swapped })
    mismatch = state.desk_feeds.get(("volta", 2)) else panic("the desk was told")
    append(edit state.desk_feeds, "oti", mismatch.news)
  })
}
