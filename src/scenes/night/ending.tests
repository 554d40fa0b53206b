// The end of the night, which goes on from its disputes.
import server/scenarios { write_bytes }
import ../cast { posted, restart_with, swapped, with_broker, wrong_total, zero }
import ../client { feed_of, headlines, receive, reconnect, rejection, report, send }
import ../older_data { older_data }
import ./declarations { declare_all_night, first_regions, listed }
import ./moves { move_all_night }
import ./disputes { dispute_all_night, feed_sizes }

with scenarios

fn dispute_d4_with_figures_that_do_not_add_up() {
  expect feed_sizes() == [34, 4, 0, 41]
  _ = send("lions", "RETRACT d4 3")
  expect headlines("volta")[34..] == ["WITHDRAWN", "LAPSED"]
  expect feed_of("volta")[35] == "36 LAPSED station=d4 version=2 reason=withdrawn"

  expect report("d4 efua hawks efua-photo {wrong_total}")
    == "OK recorded report=4 adds_up=no status=pending"
  expect feed_of("volta").size == 36
  expect report("d4 kojo owls kojo-photo {wrong_total}")
    == "OK recorded report=5 adds_up=no status=disputed"
  expect feed_of("volta")[36..] == ["37 CONTESTED station=d4 : {posted}"]
}

// Each of its former desks hears of the dispute with the figures that it was given.
fn move_d10_twice_and_dispute_it(edit regions: Map<Text, Text>) {
  regions["d10"] = "volta"
  _ = restart_with(listed(regions))
  expect headlines("oti")[4..] == ["WITHDRAWN"]

  for number in [1, 2] { _ = send("esi", "RETRACT d10 {number}") }
  _ = report("d10 efua hawks efua-photo {swapped}")
  expect report("d10 kojo owls kojo-photo {swapped}").ends_with("status=confirmed")

  regions["d10"] = "bono"
  _ = restart_with(listed(regions))
  expect headlines("volta")[37..]
    == ["CONFIRMED", "WITHDRAWN", "CONFIRMED", "MISMATCH", "WITHDRAWN", "LAPSED"]
  expect headlines("bono") == ["CONFIRMED", "MISMATCH"]

  _ = report("d10 ama eagles ama-notes {posted}")
  expect feed_of("oti")[5..] == ["6 CONTESTED station=d10 : {posted}"]
  expect feed_of("volta")[43..] == ["44 CONTESTED station=d10 : {swapped}"]
  expect headlines("bono")[2..] == ["DISPUTED", "LAPSED"]
  expect feed_of("bono")[3] == "4 LAPSED station=d10 version=1 reason=disputed"
}

fn dispute_e003_by_a_strike() {
  _ = report("e003 ama eagles ama-photo {posted}")
  _ = report("e003 kofi lions kofi-photo {posted}")
  _ = send("lions", "RETRACT e003 2")
  expect headlines("oti")[6..] == ["CONFIRMED", "WITHDRAWN"]

  for names in ["efua hawks efua-photo", "efua snakes owls", "kojo owls kojo-photo"] {
    expect report("e003 {names} {wrong_total}").ends_with("status=pending")
  }

  expect feed_of("esi").size == 59
  expect send("esi", "STRIKE e003 4") == "OK struck report=4 status=disputed"
  expect feed_of("oti")[8..] == ["9 CONTESTED station=e003 : {posted}"]
  expect headlines("esi")[59..] == ["STRUCK"]
}

fn refuse_kofi_twice_at_e004() {
  _ = report("e004 yaw hawks kofi-photo {swapped}")
  _ = report("e004 kojo owls kofi-photo {swapped}")
  for (blocking, notice) in [(2, 62), (1, 64)] {
    _ = send("esi", "RETRACT e004 {blocking}")
    expect rejection("lions", "REPORT e004 kofi lions kofi-photo {swapped}") == "retracted"
    expect feed_of("esi")[notice - 1..] == [
      "{notice} REFUSED station=e004 status=pending blocked_by={blocking}"
        + " | observer=kofi team=lions source=kofi-photo : {swapped}",
    ]
  }

  expect report("e004 kofi lions kofi-photo {posted}")
    == "OK recorded report=3 adds_up=yes status=pending"
}

fn follow_three_times_on_one_connection() {
  feed = feed_of("oti")
  expect send("oti", "FOLLOW 8") == "OK following latest=9\n{feed[8]}"
  expect send("oti", "FOLLOW 7") == "OK following latest=9\n{feed[7]}\n{feed[8]}"
  expect rejection("oti", "FOLLOW 10") == "no_such_notice"

  _ = report("e004 ama eagles ama-photo {posted}")
  expect receive("oti")
    == "10 CONFIRMED station=e004 : {posted}"
      + " | region=oti stations=2 : mensah=240 owusu=196 rejected=4 total=440"
}

fn send_odd_lines() {
  total = "OK region=bono stations=0 : {zero}\n"
  for (line, expected, is_closed) in [
    ("TOTAL bono\r", total, false),
    ("TOTAL bono".pad_end(4_096), total, false),
    ("TOTAL bono".pad_end(4_097), "ERR too_long a line may have 4096 bytes\n", true),
    ("", "ERR unknown_command there's no such command\n", true),
  ] {
    reconnect("esi")
    reply = write_bytes("esi", "{line}\n", 1s)
    expect reply.bytes() == expected and reply.is_closed() == is_closed
  }
}

test "unusual disputes, two refusals of one report, a repeated FOLLOW and odd lines" {
  with_broker(listed(first_regions()), older_data, () => {
    var regions = first_regions()
    declare_all_night()
    move_all_night(edit regions)
    dispute_all_night(edit regions)
    dispute_d4_with_figures_that_do_not_add_up()
    move_d10_twice_and_dispute_it(edit regions)
    dispute_e003_by_a_strike()
    refuse_kofi_twice_at_e004()
    follow_three_times_on_one_connection()
    send_odd_lines()
  })
}
