// Moving a station to another region, by starting again with another election file.
import server/scenarios { power_loss, send_sigterm, wait }
import ./cast {
  arguments, confirm, d1_confirmed, empty_volta, posted, restart_with, swapped, unbalanced,
  usual_regions, with_broker, write_files, zero,
}
import ./client { declare, feed_of, headlines, report, send, shown }

with scenarios

const d1_in_oti = `"volta": ["d2"], "oti": ["e1", "d1"]`

test "a station that isn't confirmed moves with its reports and versions, and nobody gets a notice" {
  with_broker(() => {
    _ = send(
      "eagles",
      "REPORT d1 ama eagles p1 {posted}\nREPORT d1 yaw eagles p4 {swapped}\nRETRACT d1 2",
    )
    _ = send("lions", "REPORT d1 kofi lions eagles {posted}\nREPORT d1 kofi lions p2 {unbalanced}")
    _ = send("esi", "STRIKE d1 3\nDECLARE d1 1 none\nDECLARE d1 2 {posted}")
    if each(true, false) { _ = report("d1 efua hawks p3 {swapped}") }
    (had, notices) = (send("esi", "SHOW d1\nHISTORY d1"), feed_of("esi"))
    expect shown("d1", "stands")[..4] == ["yes", "no", "struck", "yes"]

    expect restart_with(d1_in_oti) == ["moved station d1 from volta to oti"]
    expect send("esi", "SHOW d1\nHISTORY d1") == had.replace("region=volta", "region=oti")
    expect feed_of("volta") == [] and feed_of("oti") == [] and feed_of("esi") == notices
  })
}

test "a confirmed station's tally and mismatch pass to its new desk, and both hear of a dispute" {
  mismatch = "MISMATCH station=d1 version=1 slips=swapped_columns:mensah/owusu"
    + " | confirmed : {posted} | declared : {swapped}"
  with_broker(() => {
    confirm("d1", posted)
    _ = declare("d1 1 {swapped}")
    _ = restart_with(d1_in_oti)
    expect shown("d1", "status") == ["confirmed"]
    expect send("volta", "TOTAL volta") == "OK {empty_volta}"
    expect send("oti", "TOTAL oti") == "OK region=oti stations=1 : {posted}"
    expect feed_of("esi") == ["1 {mismatch}"]

    _ = report("d1 efua hawks p3 {swapped}")
    expect feed_of("volta") == [
      "1 {d1_confirmed}",
      "2 {mismatch}",
      "3 WITHDRAWN station=d1 : {posted} | {empty_volta}",
      "4 LAPSED station=d1 version=1 reason=withdrawn",
      "5 CONTESTED station=d1 : {posted}",
    ]
    expect feed_of("oti") == [
      "1 CONFIRMED station=d1 : {posted} | region=oti stations=1 : {posted}",
      "2 {mismatch}",
      "3 DISPUTED station=d1 : {posted} | region=oti stations=0 : {zero}",
      "4 LAPSED station=d1 version=1 reason=disputed",
    ]
    expect headlines("esi") == ["MISMATCH", "DISAGREEMENT", "LAPSED"]
  })
}

test "a region's last station can move away and come back, and its desk is told meanwhile" {
  with_broker(() => {
    confirm("e1", posted)
    emptied = `"volta": ["d1", "d2", "e1"], "oti": []`
    expect restart_with(emptied) == ["moved station e1 from oti to volta"]
    expect restart_with(emptied) == []
    expect headlines("oti") == ["CONFIRMED", "WITHDRAWN"]
    expect send("oti", "TOTAL oti") == "OK region=oti stations=0 : {zero}"
    expect send("oti", "AUDIT oti")
      == "OK region=oti all=0 matches=0 differs=0 unverified=0 undeclared=0 waiting=0"
        + " | confirmed : {zero} | declared : {zero}"

    expect restart_with(usual_regions) == ["moved station e1 from volta to oti"]
    expect headlines("oti") == ["CONFIRMED", "WITHDRAWN", "CONFIRMED"]
    expect headlines("volta") == ["CONFIRMED", "WITHDRAWN"]
  })
}

test "a change of case or of order in the election file is no move" {
  with_broker(() => {
    confirm("d1", posted)
    expect restart_with(`"OTI": ["e1"], "Volta": ["d2", "D1"]`) == []
    expect feed_of("volta") == ["1 {d1_confirmed}"]
  })
}

// ## Failures

// A command isn't started again after a fault, as the scene's own broker would be.
test "whatever fails, a start makes all of its moves or none, and logs none that it didn't make" {
  set_time_limit(120s)
  with_broker(() => {
    confirm("d1", posted)
    _ = declare("d1 1 {swapped}")
    _ = report("e1 ama eagles p1 {posted}")
    had = send("esi", "SHOW d1\nHISTORY d1\nSHOW e1")
    send_sigterm()

    write_files(`"volta": ["e1", "d2"], "oti": ["d1"]`)
    broker = simulate(() => {
      process = scenarios.start_command(arguments)
      wait(1s)
      process
    })

    // The first file then undoes whichever moves were saved.
    power_loss()
    undone = restart_with(usual_regions)
    expect send("esi", "SHOW d1\nHISTORY d1\nSHOW e1") == had
    if undone.is_empty() {
      expect not broker.stderr().contains("moved") and not broker.stdout().contains("listening")
      expect headlines("volta") == ["CONFIRMED", "MISMATCH"] and headlines("oti") == []
    } else {
      there_and_back: List<Text> = ["CONFIRMED", "MISMATCH", "WITHDRAWN", "LAPSED"]
      expect undone == ["moved station d1 from oti to volta", "moved station e1 from volta to oti"]
      expect headlines("volta") == there_and_back + ["CONFIRMED", "MISMATCH"]
      expect headlines("oti") == there_and_back
    }
  })
}
