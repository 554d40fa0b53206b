// What a desk hears of its tallies.
import tasks
import server/scenarios { power_loss, wait }
import ./cast { confirm, d1_confirmed, empty_volta, posted, restart, swapped, with_broker }
import ./client { receive, reconnect, rejection, report, send }

with scenarios

test "every desk of a region hears of a confirmation once, and of a dispute hours later" {
  with_broker(() => {
    expect send("volta-2", "AUTH test-token-for-volta") == "OK desk=volta"
    for desk in ["volta", "volta-2", "oti"] {
      expect send(desk, "FOLLOW 0") == "OK following latest=0"
    }

    _ = report("d1 ama eagles p1 {posted}")
    expect receive("volta") == ""

    _ = report("d1 kofi lions p2 {posted}")
    _ = report("d1 yaw lions p2 {posted}")
    for desk in ["volta", "volta-2"] { expect receive(desk) == "1 {d1_confirmed}" }

    wait(2h)
    reconnect("hawks")
    _ = report("d1 efua hawks p3 {swapped}")
    for desk in ["volta", "volta-2"] {
      expect receive(desk) == "2 DISPUTED station=d1 : {posted} | {empty_volta}"
    }

    expect receive("oti") == ""
  })
}

test "a desk that was offline hears of the dispute when it's back, even after a restart" {
  with_broker(() => {
    confirm("d1", posted)
    expect send("volta", "FOLLOW 0") == "OK following latest=1\n1 {d1_confirmed}"
    reconnect("volta")
    _ = report("d1 efua hawks p3 {swapped}")

    power_loss()
    restart()
    expect rejection("volta", "FOLLOW 3") == "no_such_notice"
    expect send("volta", "FOLLOW 1")
      == "OK following latest=2\n2 DISPUTED station=d1 : {posted} | {empty_volta}"
    expect send("volta", "TOTAL volta") == "OK {empty_volta}"

    _ = send("esi", "RETRACT d1 3")
    expect receive("volta") == "3 {d1_confirmed}"
  })
}

test "a tally is withdrawn if it loses a voice, by a retraction or a merger" {
  with_broker(() => {
    confirm("d1", posted)
    _ = send("volta", "FOLLOW 1")
    _ = send("eagles", each("RETRACT d1 1", "REPORT d1 yaw eagles p2 {posted}"))
    expect receive("volta") == "2 WITHDRAWN station=d1 : {posted} | {empty_volta}"
  })
}

test "a desk hears nothing of figures that were never confirmed, and a team has no feed" {
  with_broker(() => {
    _ = report("d1 ama eagles p1 {posted}")
    _ = report("d1 efua hawks p3 {swapped}")
    expect send("volta", "FOLLOW 0") == "OK following latest=0"
    expect rejection("eagles", "FOLLOW 0") == "forbidden"
  })
}

test "a desk that's more than a batch behind gets every notice, in order" {
  with_broker(() => {
    confirm("d1", posted)
    for number in 3..23 {
      _ = send("hawks", "REPORT d1 efua hawks p{number} {swapped}\nRETRACT d1 {number}")
    }

    numbers = send("volta", "FOLLOW 0").lines()[1..].map(line => line.cut(' ').0.to_int())
    expect numbers == List.filled_by(41, i => some(i + 1))
  })
}

// ## Races

test "a desk that starts to follow just as a dispute arrives doesn't miss it" {
  with_broker(() => {
    confirm("d1", posted)
    (reply, _) = simulate(only: [], () => {
      tasks.all(() => send("volta", "FOLLOW 0"), () => report("d1 efua hawks p3 {swapped}"))
    })

    expect "{reply}\n{receive("volta")}".trim_end().lines()[1..]
      == ["1 {d1_confirmed}", "2 DISPUTED station=d1 : {posted} | {empty_volta}"]
  })
}
