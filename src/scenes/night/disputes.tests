// The night's disputes, which go on from its moves.
import server/scenarios { power_loss }
import ../cast { posted, restart, restart_with, swapped, with_broker }
import ../client { feed_of, headlines, report, send }
import ../older_data { older_data }
import ./declarations { declare_all_night, first_regions, listed }
import ./moves { move_all_night }

with scenarios

pub fn feed_sizes() -> List<Int> {
  ["volta", "oti", "bono", "esi"].map(name => feed_of(name).size)
}

fn dispute_d3_twice(edit regions: Map<Text, Text>) {
  for station in ["d11", "d12", "d13"] { regions[station] = "volta" }
  expect restart_with(listed(regions)) == [] and feed_sizes() == [23, 1, 0, 27]

  expect report("d3 efua hawks efua-photo {swapped}")
    == "OK recorded report=5 adds_up=yes status=disputed"
  expect send("volta", "TOTAL volta")
    == "OK region=volta stations=2 : mensah=240 owusu=196 rejected=4 total=440"
  expect send("hawks", "RETRACT d3 5").ends_with("status=pending")
  expect report("d3 efua hawks efua-notes {swapped}").ends_with("status=disputed")
  expect feed_of("volta")[23..] == ["24 CONTESTED station=d3 : {posted}"]
}

fn correct_a_report_at_d11() {
  _ = report("d11 ama eagles ama-photo {posted}")
  _ = report("d11 kofi lions kofi-photo {posted}")
  _ = send("lions", "RETRACT d11 2")
  _ = report("d11 kofi lions kofi-photo {swapped}")
  expect feed_of("volta")[26..] == ["27 CONTESTED station=d11 : {posted}"]

  _ = send("lions", "RETRACT d11 3")
  _ = report("d11 kofi lions kofi-notes {posted}")
  _ = report("d11 efua hawks efua-photo {swapped}")
  expect headlines("volta")[24..]
    == ["CONFIRMED", "WITHDRAWN", "CONTESTED", "CONFIRMED", "DISPUTED"]
}

fn move_d12_and_dispute_it(edit regions: Map<Text, Text>) {
  _ = report("d12 ama eagles ama-photo {posted}")
  _ = report("d12 kofi lions kofi-photo {posted}")
  regions["d12"] = "oti"
  _ = restart_with(listed(regions))
  expect headlines("volta")[29..] == ["CONFIRMED", "WITHDRAWN"]

  _ = report("d12 efua hawks efua-photo {swapped}")
  _ = send("hawks", "RETRACT d12 3")
  expect feed_of("volta")[31..] == ["32 CONTESTED station=d12 : {posted}"]
  expect headlines("oti")[1..] == ["CONFIRMED", "DISPUTED", "CONFIRMED"]
  expect feed_of("bono") == []
}

fn refuse_kofi_at_d13_and_crash() {
  _ = report("d13 yaw hawks kofi-photo {swapped}")
  _ = send("hawks", "RETRACT d13 1")
  _ = report("d13 ama eagles ama-photo {posted}")
  _ = report("d13 kojo owls kojo-photo {posted}")
  expect report("d13 kofi lions kofi-photo {swapped}").starts_with("ERR retracted ")
  if each(true, false) { scenarios.kill() } else { power_loss() }
  restart()

  for names in ["kofi lions kofi-photo", "adjoa lions yaw", "yaw hawks kofi-photo"] {
    expect feed_of("esi")[37..] == [
      "38 REFUSED station=d13 status=confirmed blocked_by=1"
        + " | observer=kofi team=lions source=kofi-photo : {swapped}",
    ]
    expect report("d13 {names} {swapped}").starts_with("ERR retracted ")
  }

  expect feed_sizes() == [33, 4, 0, 38]
  expect send("esi", "SHOW d13").contains(" status=confirmed reports=3\n")
}

fn refuse_abla_and_hear_kofi() {
  _ = send("esi", "STRIKE d13 1")
  expect report("d13 abla snakes yaw {swapped}").starts_with("ERR retracted ")
  expect feed_of("esi")[39..] == [
    "40 REFUSED station=d13 status=confirmed blocked_by=1"
      + " | observer=abla team=snakes source=yaw : {swapped}",
  ]
  expect report("d13 kofi lions kofi-notes {swapped}")
    == "OK recorded report=4 adds_up=yes status=disputed"
  expect feed_of("volta")[33].starts_with("34 DISPUTED station=d13 ")
}

pub fn dispute_all_night(edit regions: Map<Text, Text>) {
  dispute_d3_twice(edit regions)
  correct_a_report_at_d11()
  move_d12_and_dispute_it(edit regions)
  refuse_kofi_at_d13_and_crash()
  refuse_abla_and_hear_kofi()
}

test "desks hear once of disputes after withdrawals, and checkers once of refused dissent" {
  with_broker(listed(first_regions()), older_data, () => {
    var regions = first_regions()
    declare_all_night()
    move_all_night(edit regions)
    dispute_all_night(edit regions)
  })
}
