// The night's moves, which go on from its declarations.
import server/scenarios { run_command, send_sigterm }
import ../cast {
  arguments, inflated, posted, restart_with, unbalanced, with_broker, write_files, zero,
}
import ../client { feed_of, rejection, report, send, sign_in }
import ../older_data { older_data }
import ./declarations { declare_all_night, first_regions, listed }

with scenarios

const volta_without_d10 = "OK region=volta all=4 matches=0 differs=1 unverified=1 undeclared=1"
  + " waiting=1 | confirmed : {posted} | declared : {inflated}"

fn move_d10_to_oti(edit regions: Map<Text, Text>) {
  regions["d10"] = "oti"
  expect restart_with(listed(regions)) == ["moved station d10 from volta to oti"]
  expect send("esi", "SHOW d10") == """
    OK station=d10 region=oti status=pending reports=1
    report=1 stands=yes voice=1 observer=ama team=eagles source=ama-photo : {posted}
    """
  expect send("esi", "HISTORY d10") == "OK station=d10 versions=1\nversion=1 by=esi : {posted}"

  expect send("volta", "AUDIT volta") == volta_without_d10
  expect send("oti", "AUDIT oti")
    == "OK region=oti all=502 matches=0 differs=0 unverified=2 undeclared=0 waiting=500"
      + " | confirmed : {zero} | declared : {zero}"
  expect send("oti", "LIST oti unverified").lines()[1..] == [
    "station=d10 version=1 | declared : {posted}",
    "station=e001 version=32 | declared : {posted}",
  ]
  expect send("volta", "LIST volta unverified").lines()[1..]
    == ["station=d3 version=1 | declared : {unbalanced}"]
}

fn confirm_d10_in_oti() {
  expect report("d10 ama eagles ama-photo {posted}")
    == "OK repeat report=1 adds_up=yes status=pending"
  expect report("d10 kofi lions kofi-photo {posted}")
    == "OK recorded report=2 adds_up=yes status=confirmed"
  expect feed_of("oti") == ["1 CONFIRMED station=d10 : {posted} | region=oti stations=1 : {posted}"]
}

fn expect_e001_in_volta_and_e002_in_bono() {
  sign_in("bono")
  expect send("bono", "AUDIT bono")
    == "OK region=bono all=1 matches=0 differs=0 unverified=0 undeclared=0 waiting=1"
      + " | confirmed : {zero} | declared : {zero}"
  scenarios.close("bono")

  expect send("volta", "LIST volta unverified").lines()[1..] == [
    "station=d3 version=1 | declared : {unbalanced}",
    "station=e001 version=32 | declared : {posted}",
  ]
  expect rejection("esi", "DECLARE e001 33 {posted}") == "station_full"
}

fn move_two_stations_and_crash(edit regions: Map<Text, Text>) {
  regions["e001"] = "volta"
  regions["e002"] = "bono"
  expect restart_with(listed(regions))
    == ["moved station e001 from oti to volta", "moved station e002 from oti to bono"]
  expect_e001_in_volta_and_e002_in_bono()

  scenarios.kill()
  expect restart_with(listed(regions)) == []
  expect_e001_in_volta_and_e002_in_bono()
}

fn leave_out_a_station_and_a_region(regions: Map<Text, Text>) {
  var without_e501 = copy regions, without_bono = copy regions
  without_e501["e003"] = "volta"
  without_e501.swap_remove("e501")
  without_bono["e002"] = "oti"

  send_sigterm()
  for (refused, named) in [(without_e501, "station e501"), (without_bono, "region bono")] {
    write_files(listed(refused))
    outcome = run_command(arguments)
    expect outcome.exit_code == 2 and outcome.stderr.contains(named)
    expect not outcome.stderr.contains("moved")
  }

  expect restart_with(listed(regions)) == []
  expect_e001_in_volta_and_e002_in_bono()
}

fn move_e001_back(edit regions: Map<Text, Text>) {
  regions["e001"] = "oti"
  expect restart_with(listed(regions)) == ["moved station e001 from volta to oti"]
  expect send("oti", "AUDIT oti")
    == "OK region=oti all=501 matches=1 differs=0 unverified=1 undeclared=0 waiting=499"
      + " | confirmed : {posted} | declared : {posted}"
  expect send("volta", "AUDIT volta") == volta_without_d10
  expect send("esi", "HISTORY e001").starts_with("OK station=e001 versions=32\n")
}

pub fn move_all_night(edit regions: Map<Text, Text>) {
  move_d10_to_oti(edit regions)
  confirm_d10_in_oti()
  move_two_stations_and_crash(edit regions)
  leave_out_a_station_and_a_region(regions)
  move_e001_back(edit regions)
}

test "stations move to another region, to a new one and back, and two starts are refused" {
  with_broker(listed(first_regions()), older_data, () => {
    declare_all_night()
    volta_had = feed_of("volta")
    var regions = first_regions()
    move_all_night(edit regions)
    expect volta_had.size == 23 and feed_of("volta") == volta_had
  })
}
