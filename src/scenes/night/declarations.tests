// The tickets' cases make one long night, which begins on an older broker's data. These are its
// declarations. Its moves, its disputes and its ending follow, in that order.
import json
import server/scenarios { power_loss }
import ../cast { inflated, posted, restart, swapped, unbalanced, with_broker }
import ../client { declare, feed_of, headlines, rejection, report, send }
import ../older_data { older_checkers_feed, older_data, older_volta_feed }

with scenarios

// The region of each station: the older data's four and another in Volta, and 501 in Oti.
pub fn first_regions() -> Map<Text, Text> {
  var regions = Map<Text, Text>()
  for number in [1, 2, 3, 4, 10] { regions["d{number}"] = "volta" }
  for number in 1..=501 { regions["e{number.zero_pad(3)}"] = "oti" }
  regions
}

// Lists each region's stations, as the election file does.
pub fn listed(regions: Map<Text, Text>) -> Text {
  var stations = Map<Text, List<Text>>()
  for station, region in regions { stations.get_or_insert(region, []).push(station) }
  stations.map((region, codes) => "\"{region}\": {json.encode(codes)}").join(", ")
}

const d1_mismatch = "MISMATCH station=d1 version=1 slips=swapped_columns:mensah/owusu"
  + " | confirmed : {posted} | declared : {swapped}"

fn declare_three_stations() {
  before = [send("volta", "TOTAL volta"), send("esi", "SHOW d1")]
  expect declare("d1 1 {swapped}") == "OK declared version=1 check=differs"
  expect declare("d4 1 {posted}") == "OK declared version=1 check=matches"
  expect declare("d3 1 {unbalanced}") == "OK declared version=1 check=unverified"
  expect feed_of("volta")[10..] == ["11 {d1_mismatch}"]
  expect feed_of("esi")[15..] == ["16 {d1_mismatch}"]
  expect send("volta", "AUDIT volta")
    == "OK region=volta all=5 matches=1 differs=1 unverified=1 undeclared=0 waiting=2"
      + " | confirmed : mensah=240 owusu=196 rejected=4 total=440"
      + " | declared : mensah=218 owusu=218 rejected=4 total=440"
  expect [send("volta", "TOTAL volta"), send("esi", "SHOW d1")] == before
}

fn list_stations() {
  expect send("volta", "LIST volta differs") == """
    OK region=volta check=differs lines=1 more=no
    station=d1 version=1 | confirmed : {posted} | declared : {swapped}
    """
  expect send("volta", "LIST volta unverified").lines()[1..]
    == ["station=d3 version=1 | declared : {unbalanced}"]
  expect send("esi", "LIST volta unverified").lines()[1..]
    == ["station=d3 version=1 status=pending reports=3 | declared : {unbalanced}"]
  expect send("esi", "LIST volta waiting") == """
    OK region=volta check=waiting lines=2 more=no
    station=d10 version=0 status=pending reports=0
    station=d2 version=0 status=disputed reports=6
    """
  expect send("volta", "LIST volta waiting D10").lines()[1..] == ["station=d2 version=0"]

  for (after, first, more) in [("", 1, "yes"), ("e001", 2, "no")] {
    lines = List.filled_by(500, index => "station=e{(first + index).zero_pad(3)} version=0")
    expect send("oti", "LIST oti waiting {after}")
      == "OK region=oti check=waiting lines=500 more={more}\n{lines.join("\n")}"
  }

  expect send("oti", "LIST oti waiting z") == "OK region=oti check=waiting lines=0 more=no"
}

fn dispute_d1_and_settle_it() {
  expect report("d1 efua hawks efua-photo {swapped}")
    == "OK recorded report=5 adds_up=yes status=disputed"
  expect send("volta", "AUDIT volta")
    == "OK region=volta all=5 matches=1 differs=0 unverified=2 undeclared=0 waiting=2"
      + " | confirmed : {posted} | declared : {posted}"
  _ = send("hawks", "RETRACT d1 5")

  lapsed = "LAPSED station=d1 version=1 reason=disputed"
  expect headlines("volta")[11..] == ["DISPUTED", "LAPSED", "CONFIRMED", "MISMATCH"]
  expect headlines("esi")[16..] == ["DISAGREEMENT", "LAPSED", "RETRACTED", "MISMATCH"]
  expect feed_of("volta")[12] == "13 {lapsed}" and feed_of("volta")[14] == "15 {d1_mismatch}"
  expect feed_of("esi")[17] == "18 {lapsed}" and feed_of("esi")[19] == "20 {d1_mismatch}"
}

fn confirm_d3_and_withdraw_it() {
  expect report("d3 kojo owls kojo-photo {posted}").ends_with("status=confirmed")
  _ = send("esi", "STRIKE d3 4")
  expect headlines("volta")[15..] == ["CONFIRMED", "MISMATCH", "WITHDRAWN", "LAPSED"]
  expect headlines("esi")[20..] == ["MISMATCH", "STRUCK", "LAPSED"]
  expect feed_of("volta")[16]
    == "17 MISMATCH station=d3 version=1 slips=swapped_digits:mensah"
      + " | confirmed : {posted} | declared : {unbalanced}"
  expect feed_of("volta")[18] == "19 LAPSED station=d3 version=1 reason=withdrawn"
}

fn replace_the_figures_for_d1() {
  expect send("abena", "DECLARE d1 2 {inflated}") == "OK declared version=2 check=differs"
  expect declare("d1 1 {swapped}") == "OK repeat version=1 check=differs"
  expect declare("d1 2 {inflated}") == "OK repeat version=2 check=differs"
  for version in [2, 4, 0] {
    expect rejection("esi", "DECLARE d1 {version} {posted}") == "wrong_version"
  }

  expect declare("d1 3 none") == "OK declared version=3 check=undeclared"
  expect feed_of("volta")[19..] == [
    "20 LAPSED station=d1 version=1 reason=replaced",
    "21 MISMATCH station=d1 version=2 slips=wrong_digit:mensah,wrong_digit:total"
      + " | confirmed : {posted} | declared : {inflated}",
    "22 LAPSED station=d1 version=2 reason=replaced",
  ]
  expect send("esi", "HISTORY d1") == """
    OK station=d1 versions=3
    version=1 by=esi : {swapped}
    version=2 by=abena : {inflated}
    version=3 by=esi : none
    """
}

fn declare_before_any_reports() {
  expect declare("d10 1 {posted}") == "OK declared version=1 check=unverified"
  expect report("d10 ama eagles ama-photo {posted}")
    == "OK recorded report=1 adds_up=yes status=pending"
  for version in 1..=32 {
    expect declare("e001 {version} {posted}").starts_with("OK declared")
  }

  expect rejection("esi", "DECLARE e001 33 {posted}") == "station_full"
  expect declare("e001 32 {posted}") == "OK repeat version=32 check=unverified"
  expect ["volta", "oti", "esi"].map(name => feed_of(name).size) == [22, 0, 26]
}

fn send_what_is_refused() {
  for (caller, request, reason) in [
    ("eagles", "DECLARE d2 1 {posted}", "forbidden"),
    ("eagles", "DECLARE d9 1 {posted}", "forbidden"),
    ("eagles", "AUDIT volta", "forbidden"),
    ("eagles", "AUDIT eagles", "forbidden"),
    ("eagles", "LIST volta differs", "forbidden"),
    ("eagles", "HISTORY d1", "forbidden"),
    ("volta", "DECLARE d2 1 {posted}", "forbidden"),
    ("volta", "HISTORY d1", "forbidden"),
    ("volta", "HISTORY d9", "forbidden"),
    ("volta", "AUDIT oti", "forbidden"),
    ("volta", "LIST nowhere differs", "forbidden"),
    ("esi", "DECLARE d9 1 {posted}", "no_such_station"),
    ("esi", "HISTORY d9", "no_such_station"),
    ("esi", "AUDIT nowhere", "no_such_region"),
    ("esi", "LIST nowhere differs", "no_such_region"),
    ("esi", "LIST volta late", "bad_check"),
    ("esi", "DECLARE d2 1 mensah=120 total=220", "bad_figures"),
  ] {
    expect rejection(caller, request) == reason
  }

  expect send("esi", "HISTORY d2") == "OK station=d2 versions=0"
}

fn declare_d4_and_crash() {
  (volta_had, checkers_had) = (feed_of("volta"), feed_of("esi"))
  expect declare("d4 2 {inflated}") == "OK declared version=2 check=differs"
  if each(true, false) { scenarios.kill() } else { power_loss() }
  restart()

  mismatch = "MISMATCH station=d4 version=2 slips=wrong_digit:mensah,wrong_digit:total"
    + " | confirmed : {posted} | declared : {inflated}"
  expect feed_of("volta") == volta_had + ["23 {mismatch}"]
  expect feed_of("esi") == checkers_had + ["27 {mismatch}"]
  expect send("volta", "AUDIT volta")
    == "OK region=volta all=5 matches=0 differs=1 unverified=2 undeclared=1 waiting=1"
      + " | confirmed : {posted} | declared : {inflated}"
}

pub fn declare_all_night() {
  declare_three_stations()
  list_stations()
  dispute_d1_and_settle_it()
  confirm_d3_and_withdraw_it()
  replace_the_figures_for_d1()
  declare_before_any_reports()
  send_what_is_refused()
  declare_d4_and_crash()
}

test "declarations, disputes and corrections at several stations, and then a restart" {
  with_broker(listed(first_regions()), older_data, () => {
    declare_all_night()
    expect feed_of("volta")[..10].join("\n") == older_volta_feed.trim_end()
    expect feed_of("esi")[..15].join("\n") == older_checkers_feed.trim_end()
  })
}
