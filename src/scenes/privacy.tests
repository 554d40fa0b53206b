// What a team can learn of other teams' reports.
import server/scenarios { set_disk_fault, wait }
import ./cast { posted, swapped, unbalanced, with_broker }
import ./client { declare, headlines, receive, rejection, report, send }

with scenarios

// Hawks try every kind of request, at stations where other teams' reports are pending,
// confirmed, disputed and retracted. Returns all that they're sent.
fn replies_to_a_spy(observer: Str, figures: Str, rival: Str, declared: Str? = none) -> List<Text> {
  var replies = List<Text>()
  with_broker(() => {
    for station in ["d1", "d2", "e1"] {
      _ = report("{station} {observer} eagles {observer}-photo {figures}")
      if declared is some(official) { expect declare("{station} 1 {official}").starts_with("OK") }
    }

    expect report("d2 kofi lions p2 {figures}").ends_with("status=confirmed")
    expect report("e1 kofi lions p2 {rival}").ends_with("status=disputed")
    _ = send("lions", "REPORT d1 kofi lions p2 {rival}\nRETRACT d1 2")

    for station in ["d1", "d2", "e1"] {
      for request in [
        "REPORT {station} yaw hawks p3 {unbalanced}",
        "REPORT {station} yaw hawks lions {posted}",
        "REPORT {station} yaw hawks lions {posted}",
        "REPORT {station} yaw eagles eagles {posted}",
        "RETRACT {station} 1",
        "RETRACT {station} 4",
        "RETRACT {station} 5",
        "STRIKE {station} 1",
        "SHOW {station}",
        "TOTAL volta",
        "FOLLOW 0",
        "DECLARE {station} 1 {posted}",
        "HISTORY {station}",
        "AUDIT volta",
        "LIST volta undeclared",
      ] {
        replies.push(send("hawks", request))
      }
    }

    // This sends notices to a desk and the checkers.
    expect send("eagles", "RETRACT d2 1").ends_with("status=pending")
    replies.push(receive("hawks"))
  })

  replies
}

test "a team is sent the same bytes, whatever figures and names the other teams gave" {
  replies = replies_to_a_spy(
    "ama",
    "mensah=1 owusu=2 rejected=0 total=3",
    "mensah=2 owusu=1 rejected=0 total=3",
  )
  expect replies == replies_to_a_spy(
    "abena",
    "mensah=120 owusu=97 rejected=2 total=219",
    "mensah=4000 owusu=0 rejected=0 total=4000",
  )
  expect replies.count(reply => reply.starts_with("OK")) == 12
}

test "a team is sent the same bytes, whatever has been declared" {
  theirs = "mensah=1 owusu=2 rejected=0 total=3"
  declared = each(theirs, posted, swapped, "none")
  expect replies_to_a_spy("ama", theirs, swapped, declared)
    == replies_to_a_spy("ama", theirs, swapped)
}

// ## Guesses

test "a team that can't file a report can't test guesses at a retracted one" {
  with_broker(() => {
    _ = send("eagles", "REPORT d1 ama eagles p1 {posted}\nRETRACT d1 1")
    for number in 0..32 { _ = report("d1 kofi lions lions{number} {unbalanced}") }
    for guess in [swapped, posted] {
      expect rejection("lions", "REPORT d1 kofi lions eagles {guess}") == "over_quota"
    }

    expect not headlines("esi").has("REFUSED")
  })
}

// test/short_of_memory.py and test/run_of_guesses.py have the other reasons that a report can't
// be saved.
test "while the disk is failing, a right guess at a retracted report looks like a wrong one" {
  with_broker(() => {
    _ = send("eagles", "REPORT d1 ama eagles p1 {posted}\nRETRACT d1 1")
    set_disk_fault(each(scenarios.DiskFault.full, :error))
    pause = each(0s, 20s)
    for guess in [swapped, posted, swapped, posted] {
      expect rejection("lions", "REPORT d1 kofi lions eagles {guess}") == "try_again"
      wait(pause)
    }

    set_disk_fault(:ok)
    wait(1m)
    expect rejection("lions", "REPORT d1 kofi lions eagles {posted}") == "retracted"
  })
}
