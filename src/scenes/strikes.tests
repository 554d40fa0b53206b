// Striking a report whose names are false.
import random
import tasks
import server/scenarios { power_loss, start }
import ./cast { posted, restart, teams, with_broker, wrong_total }
import ./client { feed_of, headlines, reconnect, rejection, report, send, shown, sign_in_as }

with scenarios

fn spoil_d1() {
  _ = report("d1 ama eagles ama-photo {posted}")
  expect report("d1 kofi lions kofi-photo {posted}").ends_with("status=confirmed")
  _ = report("d1 yaw snakes eagles {posted}")
  expect report("d1 yaw snakes lions {posted}").ends_with("status=pending")
}

fn end_the_dispute_at_d2() {
  _ = report("d2 ama eagles ama-photo {posted}")
  _ = report("d2 kofi lions kofi-photo {posted}")
  _ = report("d2 efua hawks efua-photo {wrong_total}")
  expect report("d2 kojo owls kojo-photo {wrong_total}").ends_with("status=disputed")
  expect report("d2 efua snakes owls {wrong_total}").ends_with("status=confirmed")
  expect send("snakes", "RETRACT d2 5") == "OK retracted report=5 status=confirmed"
}

test "a checker can bring back a station that a false link withdrew" {
  with_broker(() => {
    spoil_d1()
    expect send("esi", "RETRACT d1 3") == "OK retracted report=3 status=pending"
    expect send("esi", "RETRACT d1 4") == "OK retracted report=4 status=pending"
    expect send("esi", "STRIKE d1 4") == "OK struck report=4 status=confirmed"
    expect headlines("volta") == ["CONFIRMED", "WITHDRAWN", "CONFIRMED"]
  })
}

test "a checker can bring back a dispute that a false link ended" {
  with_broker(() => {
    end_the_dispute_at_d2()
    expect send("esi", "STRIKE d2 5") == "OK struck report=5 status=disputed"
    expect headlines("volta") == ["CONFIRMED", "DISPUTED", "CONFIRMED", "DISPUTED"]
  })
}

const four_stations = `"volta": ["d1", "d2", "d3", "d4"], "oti": ["e1"]`

fn all_that_shows() -> List<Text> {
  List.filled_by(4, index => send("esi", "SHOW d{index + 1}")) + feed_of("volta") + feed_of("esi")
}

test "strikes and retractions at four stations, one after another, and then a restart" {
  with_broker(regions: four_stations, () => {
    spoil_d1()
    expect send("esi", "STRIKE d1 4") == "OK struck report=4 status=confirmed"
    expect headlines("volta") == ["CONFIRMED", "WITHDRAWN", "CONFIRMED"]
    fourth = "report=4 observer=yaw team=snakes source=lions : {posted}"
    expect feed_of("esi")[1..] == ["2 STRUCK station=d1 status=confirmed by=esi | {fourth}"]
    expect shown("d1", "voice") == ["1", "2", "1", "4"]
    expect shown("d1", "stands") == ["yes", "yes", "yes", "struck"]

    // A strike is final.
    after_strike = all_that_shows()
    expect send("esi", "STRIKE d1 4") == "OK struck report=4 status=confirmed"
    for caller in ["esi", "snakes"] {
      expect send(caller, "RETRACT d1 4") == "OK retracted report=4 status=confirmed"
    }

    expect rejection("snakes", "REPORT d1 yaw snakes lions {posted}") == "retracted"
    for caller in ["snakes", "volta"] { expect rejection(caller, "STRIKE d1 3") == "forbidden" }
    expect rejection("esi", "STRIKE d1 9") == "no_such_report"
    expect all_that_shows() == after_strike

    // A struck report doesn't link a later one.
    end_the_dispute_at_d2()
    expect send("esi", "STRIKE d2 5") == "OK struck report=5 status=disputed"
    expect feed_of("volta").last()
      == "7 DISPUTED station=d2 : {posted} | region=volta stations=1 : {posted}"
    expect report("d2 efua snakes efua-notes {wrong_total}").ends_with("status=disputed")
    expect shown("d2", "voice") == ["1", "2", "3", "4", "5", "3"]

    // A checker's retraction keeps a report's links.
    _ = report("d3 ama eagles ama-photo {posted}")
    _ = report("d3 kofi lions ama-photo {posted}")
    expect report("d3 kofi lions kofi-notes {posted}").ends_with("status=pending")
    expect send("esi", "RETRACT d3 2") == "OK retracted report=2 status=pending"
    expect shown("d3", "voice") == ["1", "1", "1"]

    // A struck report gives no support, and its team can report again.
    _ = report("d4 ama eagles ama-photo {posted}")
    expect report("d4 kofi lions kofi-photo {posted}").ends_with("status=confirmed")
    expect send("esi", "STRIKE d4 2") == "OK struck report=2 status=pending"
    expect headlines("volta").last() == "WITHDRAWN"
    expect report("d4 adjoa lions adjoa-photo {posted}")
      == "OK recorded report=3 adds_up=yes status=confirmed"
    expect shown("d4", "voice") == ["1", "2", "3"]

    before_restart = all_that_shows()
    if each(true, false) { scenarios.kill() } else { power_loss() }
    restart()
    expect all_that_shows() == before_restart
    expect send("volta", "TOTAL volta")
      == "OK region=volta stations=2 : mensah=240 owusu=196 rejected=4 total=440"
  })
}

test "only a checker learns whether there's such a report to strike" {
  (request, reason) = each(
    ("STRIKE d1 0", "no_such_report"),
    ("STRIKE d1 1", "no_such_report"),
    ("STRIKE d9 1", "no_such_station"),
  )
  with_broker(() => {
    for caller in ["eagles", "volta"] { expect rejection(caller, request) == "forbidden" }
    expect rejection("esi", request) == reason
  })
}

// Snakes may give any other team, observer or source as its own source, and any observer's name.
// The others overlap now and then. Each report is drawn anew until it differs from those before.
fn draw_reports(edit rng: random.Rng, count: Int) -> List<Text> {
  var drawn = List<Text>()
  while drawn.size < count {
    team = if rng.below(2) == 0 { "snakes" } else { teams[rng.below(4)] }
    kind = rng.below(if team == "snakes" { 3 } else { 8 })
    source = match kind {
      0 => copy teams[rng.below(5)]
      1 => "o{rng.below(12)}"
      else => "p{rng.below(12)}"
    }

    figures = if rng.below(3) == 0 { wrong_total } else { posted }
    drawn.push_unique("o{rng.below(12)} {team} {source} {figures}")
  }

  drawn
}

// D1 gets every report, and d2 all but those from snakes.
test "whatever one team sent, striking its reports leaves a station as if it had sent none" (
  seed: u64,
) {
  with_broker(() => {
    var rng = random.new(seed), false_numbers = List<Int>(), true_numbers = List<Int>()
    for index, words in draw_reports(edit rng, 10) {
      expect report("d1 {words}").starts_with("OK recorded report={index + 1} ")
      if words.words().get(1) == "snakes" {
        false_numbers.push(index + 1)
      } else {
        true_numbers.push(index + 1)
        _ = report("d2 {words}")
      }
    }

    rng.shuffle(edit false_numbers)
    for number in false_numbers {
      if rng.below(3) == 0 { _ = send("snakes", "RETRACT d1 {number}") }
      expect send("esi", "STRIKE d1 {number}").starts_with("OK struck report={number} ")
    }

    // A later report isn't joined to anything by a struck one, either.
    later = "o{rng.below(12)} {teams[rng.below(5)]} fresh-notes {posted}"
    for station in ["d1", "d2"] {
      expect report("{station} {later}").starts_with("OK recorded")
    }

    true_numbers.push(11)

    var voices = List.filled_by(11, index => "{index + 1}")
    for index, voice in shown("d2", "voice") {
      first = voice.to_int() else panic("a voice is a number")
      voices[true_numbers[index] - 1] = "{true_numbers[first - 1]}"
    }

    expect shown("d1", "voice") == voices
    expect shown("d1", "status") == shown("d2", "status")
    confirmed = if shown("d2", "status") == ["confirmed"] { 2 } else { 0 }
    expect send("volta", "TOTAL volta").contains(" stations={confirmed} ")
  })
}

// ## Races and failures

test "when a report is struck twice and retracted at once, it ends up struck, with one notice" {
  with_broker(() => {
    spoil_d1()
    sign_in_as("esi-2", "esi")
    requests = [("esi", "STRIKE d1 4"), ("esi-2", "STRIKE d1 4"), ("snakes", "RETRACT d1 4")]
    replies = simulate(only: [], () => {
      tasks.map(requests, ((connection, request)) => send(connection, request))
    })

    expect replies[..2].all(reply => reply == "OK struck report=4 status=confirmed")
    expect replies[2].starts_with("OK retracted report=4 ")
    expect shown("d1", "stands") == ["yes", "yes", "yes", "struck"]
    expect headlines("volta") == ["CONFIRMED", "WITHDRAWN", "CONFIRMED"]

    was_retracted_first = replies[2].ends_with("status=pending")
    expect headlines("esi").join(" ")
      == if was_retracted_first { "MERGED RETRACTED STRUCK" } else { "MERGED STRUCK" }
  })
}

test "whatever fails, a strike is saved whole or not at all, and it's safe to send again" {
  with_broker(() => {
    spoil_d1()
    reply = simulate(() => send("esi", "STRIKE d1 4"))

    power_loss()
    start([])
    reconnect("esi")
    was_saved = shown("d1", "stands").has("struck")
    expect was_saved or not reply.starts_with("OK")
    expect shown("d1", "status") == [if was_saved { "confirmed" } else { "pending" }]
    expect feed_of("volta").size == 2 + Int(was_saved)

    expect send("esi", "STRIKE d1 4") == "OK struck report=4 status=confirmed"
    expect headlines("volta") == ["CONFIRMED", "WITHDRAWN", "CONFIRMED"]
    expect headlines("esi") == ["MERGED", "STRUCK"]
  })
}
