// What the checkers hear of reports.
import tasks
import server/scenarios { power_loss }
import ./cast { confirm, posted, restart, swapped, unbalanced, with_broker }
import ./client { headlines, receive, rejection, report, send, sign_in_as }

with scenarios

test "checkers hear of each disagreement, with its likely slips, and of how it ends" {
  with_broker(() => {
    expect send("esi", "FOLLOW 0") == "OK following latest=0"
    confirm("d1", posted)
    expect receive("esi") == ""

    first = "report=1 observer=ama team=eagles source=p1 : {posted}"
    third = "report=3 observer=efua team=hawks source=p3 : {unbalanced}"
    for _ in 0..2 { _ = report("d1 efua hawks p3 {unbalanced}") }
    expect receive("esi") == """
      1 UNBALANCED station=d1 status=confirmed sum=202 | {third}
      2 DISAGREEMENT station=d1 status=confirmed slips=swapped_digits:mensah | {third} | {first}
      """

    fourth = "report=4 observer=yaw team=hawks source=p4 : {swapped}"
    _ = report("d1 yaw hawks p4 {swapped}")
    for _ in 0..2 { _ = send("hawks", "RETRACT d1 4") }
    expect receive("esi") == """
      3 DISAGREEMENT station=d1 status=disputed slips=swapped_columns:mensah/owusu | {fourth} | {first}
      4 RETRACTED station=d1 status=confirmed by=hawks | {fourth}
      """
  })
}

test "checkers hear of a report that merges two voices" {
  with_broker(() => {
    confirm("d1", posted)
    _ = report("d1 yaw eagles p2 {posted}")
    expect send("esi", "FOLLOW 0") == """
      OK following latest=1
      1 MERGED station=d1 status=pending | report=3 observer=yaw team=eagles source=p2 : {posted}
      """
  })
}

test "several slips are listed together" {
  with_broker(() => {
    confirm("d1", posted)
    _ = report("d1 efua hawks p3 mensah=12 owusu=41 rejected=2 total=270")
    expect send("esi", "FOLLOW 0")
      .contains(" slips=missing_digit:mensah,unexplained:owusu,wrong_digit:total ")
  })
}

// ## Races and failures

test "when a team's volunteers are refused at once, the checkers hear of just one" {
  with_broker(() => {
    _ = send("lions", "REPORT d1 kofi lions p1 {posted}\nRETRACT d1 1")
    sign_in_as("yaw", "eagles")
    replies = simulate(only: [], () => {
      tasks.map(
        ["eagles", "yaw"],
        volunteer => rejection(volunteer, "REPORT d1 {volunteer} eagles p1 {posted}"),
      )
    })

    expect replies.all(reply => reply == "retracted")
    expect headlines("esi") == ["RETRACTED", "REFUSED"]
  })
}

test "whatever fails, the checkers' notice is saved before a refusal, and it's safe to send again" {
  with_broker(() => {
    _ = send("lions", "REPORT d1 kofi lions p1 {posted}\nRETRACT d1 1")
    dissent = "REPORT d1 ama eagles p1 {posted}"
    reply = simulate(() => rejection("eagles", dissent))

    power_loss()
    restart()
    expect headlines("esi").has("REFUSED") or reply != "retracted"
    expect rejection("eagles", dissent) == "retracted"
    expect headlines("esi") == ["RETRACTED", "REFUSED"]
  })
}
