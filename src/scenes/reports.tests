// Filing and retracting reports, and the totals that they make.
import tasks
import server/scenarios { power_loss, set_disk_fault, wait, write_bytes }
import ./cast {
  confirm, d1_confirmed, empty_volta, few, posted, restart, swapped, unbalanced, with_broker, zero,
}
import ./client { receive, reconnect, rejection, report, send }

with scenarios

test "a station is confirmed by a second voice, and not by a repeat, a teammate or a relay" {
  with_broker(() => {
    expect report("d1 ama eagles p1 {posted}").ends_with("status=pending")
    expect report("d1 ama eagles p1 {posted}").ends_with("status=pending")
    expect report("d1 yaw eagles p2 {posted}").ends_with("status=pending")
    expect report("d1 kofi lions P1 {posted}").ends_with("status=pending")
    expect report("d1 efua hawks p3 {posted}").ends_with("status=confirmed")
  })
}

// ## Totals

test "a region's total gains each confirmed station once, and loses a disputed one" {
  with_broker(() => {
    confirm("d1", posted)
    confirm("d2", few)
    _ = report("d2 efua hawks p3 {few}")
    expect send("volta", "TOTAL volta")
      == "OK region=volta stations=2 : mensah=125 owusu=105 rejected=2 total=232"
    expect send("oti", "TOTAL oti") == "OK region=oti stations=0 : {zero}"

    expect report("d1 efua hawks p3 {swapped}").ends_with("status=disputed")
    expect send("volta", "TOTAL volta") == "OK region=volta stations=1 : {few}"
  })
}

test "a total is for its region's desk and the checkers" {
  with_broker(() => {
    expect rejection(each("eagles", "oti"), "TOTAL volta") == "forbidden"
    expect send("esi", "TOTAL volta").starts_with("OK")
    expect rejection("esi", "TOTAL bono") == "no_such_region"
  })
}

// ## Retractions

test "a dispute ends when the report's team or a checker retracts it" {
  with_broker(() => {
    confirm("d1", posted)
    expect report("d1 efua hawks p3 {swapped}").ends_with("status=disputed")
    for caller in ["eagles", "volta"] { expect rejection(caller, "RETRACT d1 3") == "forbidden" }
    for number in [0, 4] {
      expect rejection("esi", "RETRACT d1 {number}") == "no_such_report"
    }

    expect send(each("hawks", "esi"), "RETRACT d1 3") == "OK retracted report=3 status=confirmed"
    expect send("hawks", "RETRACT d1 3") == "OK retracted report=3 status=confirmed"
    expect rejection("hawks", "REPORT d1 efua hawks p3 {swapped}") == "retracted"
    expect send("volta", "TOTAL volta") == "OK region=volta stations=1 : {posted}"
    expect send("esi", "SHOW d1").contains("report=3 stands=no")
  })
}

// ## Races and failures

test "acknowledged reports survive a power failure, and a repeat is still known for one" {
  with_broker(() => {
    expect report("d1 ama eagles p1 {posted}") == "OK recorded report=1 adds_up=yes status=pending"
    expect report("d1 kofi lions p2 {unbalanced}")
      == "OK recorded report=2 adds_up=no status=pending"

    power_loss()
    restart()
    expect report("d1 ama eagles p1 {posted}") == "OK repeat report=1 adds_up=yes status=pending"
    expect send("esi", "SHOW d1") == """
      OK station=d1 region=volta status=pending reports=2
      report=1 stands=yes voice=1 observer=ama team=eagles source=p1 : {posted}
      report=2 stands=yes voice=2 observer=kofi team=lions source=p2 : {unbalanced}
      """
  })
}

test "a report that can't be saved isn't acknowledged" {
  with_broker(() => {
    set_disk_fault(:full)
    expect rejection("eagles", "REPORT d1 ama eagles p1 {posted}") == "try_again"
    expect send("esi", "SHOW d1").ends_with("reports=0")

    set_disk_fault(:ok)
    expect report("d1 ama eagles p1 {posted}") == "OK recorded report=1 adds_up=yes status=pending"
  })
}

test "when three teams report at once, each report is kept and the station is counted once" {
  with_broker(() => {
    _ = send("volta", "FOLLOW 0")
    replies = simulate(only: [], () => {
      tasks.map(
        ["eagles", "lions", "hawks"],
        team => send(team, "REPORT d1 o-{team} {team} p-{team} {posted}"),
      )
    })

    expect replies.sorted() == [
      "OK recorded report=1 adds_up=yes status=pending",
      "OK recorded report=2 adds_up=yes status=confirmed",
      "OK recorded report=3 adds_up=yes status=confirmed",
    ]
    expect receive("volta") == "1 {d1_confirmed}"
  })
}

test "while a report is being saved, its repeat isn't acknowledged and its desk isn't told" {
  with_broker(() => {
    expect send("yaw", "AUTH another-token-for-eagles") == "OK team=eagles"
    _ = send("volta", "FOLLOW 0")
    _ = report("d1 kofi lions p2 {posted}")

    set_disk_fault(:slow(5s))
    for connection in ["eagles", "yaw"] {
      expect write_bytes(connection, "REPORT d1 ama eagles p1 {posted}\n", 500ms).bytes().is_empty()
    }

    expect receive("volta") == ""

    wait(20s)
    expect receive("eagles") == "OK recorded report=2 adds_up=yes status=confirmed"
    expect receive("yaw") == "OK repeat report=2 adds_up=yes status=confirmed"
    expect receive("volta") == "1 {d1_confirmed}"
  })
}

test "whatever fails, a dispute is saved whole or not at all, and it's safe to send again" {
  with_broker(() => {
    confirm("d1", posted)
    dissent = "REPORT d1 efua hawks p3 {swapped}"
    reply = simulate(() => send("hawks", dissent))

    for name in ["hawks", "volta", "esi"] { reconnect(name) }
    expect send("esi", "SHOW d1").contains("status=disputed reports=3")
      or not reply.starts_with("OK")

    wait(10s)  // A request whose connection broke may still be on its way to a slow disk.
    was_saved = send("esi", "SHOW d1").contains("status=disputed reports=3")
    expect was_saved or not reply.starts_with("OK")
    expect (send("volta", "TOTAL volta") == "OK {empty_volta}") == was_saved

    outcome = if was_saved { "repeat" } else { "recorded" }
    expect send("hawks", dissent) == "OK {outcome} report=3 adds_up=yes status=disputed"
    expect send("volta", "FOLLOW 1")
      == "OK following latest=2\n2 DISPUTED station=d1 : {posted} | {empty_volta}"
    expect send("esi", "FOLLOW 0").starts_with("OK following latest=1\n1 DISAGREEMENT")
  })
}
