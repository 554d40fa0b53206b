// These tests run the real main on a simulated network, disk and clock.
import random
import tasks
import server/scenarios {
  checkpoint, power_loss, set_disk_fault, run_command, send_sigterm, start, wait, write_bytes,
  write_file,
}
import ./scenes/client {
  declare, feed_of, headlines, receive, reconnect, rejection, report, send, shown, sign_in,
  sign_in_as,
}

with scenarios

const arguments = "--listen 127.0.0.1:8090 --election election.json --tokens tokens --data data"

const election_file =
  `{"quorum": 2, "columns": ["red", "blue"], "regions": {"volta": ["v1", "v2"], "oti": ["o1"]}}`

const tokens_file = """
  a 1 test-token-for-a
  a 1 another-token-for-a
  b 1 test-token-for-b
  c 1 test-token-for-c
  volta 2 test-token-for-volta
  oti 2 test-token-for-oti
  esi 3 test-token-for-esi
  """

const everyone: List<Text> = ["a", "b", "c", "volta", "oti", "esi"]

const posted = "red=120 blue=98 total=218"
const swapped = "red=98 blue=120 total=218"
const unbalanced = "red=102 blue=98 total=218"

fn with_server(scenario: fn()) {
  scenarios.run(
    main,
    settings: arguments.words().list(),
    files: [("election.json", election_file), ("tokens", tokens_file)],
    () => {
      for name in everyone { sign_in(name) }
      scenario()
    },
  )
}

fn restart() {
  start([])
  for name in everyone { reconnect(name) }
}

// ## Starting and stopping

test "the stations come from the election file" {
  with_server(() => {
    expect send("esi", "show V1") == "OK station=v1 region=volta status=pending reports=0"
    expect rejection("esi", "SHOW v3") == "no_such_station"
  })
}

test "a restart may add a station" {
  with_server(() => {
    write_file("election.json", election_file.replace(`"v2"`, `"v2", "v3"`))
    restart()
    expect send("esi", "SHOW v3").starts_with("OK station=v3 region=volta")
  })
}

test "a restart can't change the quorum or the columns, or drop a region or a station" {
  with_server(() => {
    (was, now) = each(
      (`"quorum": 2`, `"quorum": 3`),
      (`"red", "blue"`, `"blue", "red"`),
      (`"oti"`, `"bono"`),
      (`"v1", "v2"`, `"v1"`),
    )
    send_sigterm()
    write_file("election.json", election_file.replace(was, now))
    write_file("tokens", tokens_file.replace("oti 2", "volta 2"))  // No desk needs Oti to exist.
    outcome = run_command(arguments)
    expect outcome.exit_code == 2
    expect outcome.stderr.contains("--election")
  })
}

test "a region's misspelled name can be corrected once the broker has refused it" {
  with_server(() => {
    send_sigterm()
    write_file("tokens", "{tokens_file}\nbono 2 test-token-for-bono\n")
    write_file("election.json", election_file.replace(`"oti"`, `"bonno": ["b1"], "oti"`))
    expect run_command(arguments).stderr.contains("desk bono isn't named after a region")

    write_file("election.json", election_file.replace(`"oti"`, `"bono": ["b1"], "oti"`))
    since = checkpoint()
    start([])
    expect since.exit_codes() == []
    expect send("bono", "AUTH test-token-for-bono") == "OK desk=bono"
  })
}

test "a start that's refused for any of its files leaves the election as it was" {
  grown = election_file.replace(`"v2"`, `"v2", "v3"`)
  with_server(() => {
    send_sigterm()
    write_file("election.json", grown)
    var flags = copy arguments
    match each("no tokens", "bad line", "bad role", "dropped station", "no key", "bad key") {
      "no tokens" => scenarios.remove_file("tokens")
      "bad line" => write_file("tokens", "{tokens_file}\nd\n")
      "bad role" => write_file("tokens", "{tokens_file}\nd 4 one-more-test-token\n")
      "dropped station" => write_file("election.json", grown.replace(`"v1", `, ""))
      "no key" => flags.add(" --certificate tokens")
      else => flags.add(" --certificate tokens --key tokens")
    }

    expect run_command(flags).exit_code == 2

    write_file("election.json", election_file)
    write_file("tokens", tokens_file)
    since = checkpoint()
    start([])
    expect since.exit_codes() == []
    reconnect("esi")
    expect rejection("esi", "SHOW v3") == "no_such_station"
  })
}

test "a shutdown doesn't wait for an idle client or a follower" {
  with_server(() => {
    expect send("volta", "FOLLOW 0").starts_with("OK")
    expect send("esi", "SHOW v1").starts_with("OK")
    since = checkpoint()
    send_sigterm()
    expect since.exit_codes() == [0]
    expect checkpoint().at - since.at < 1000
  })
}

// ## Who may do what

test "a connection that doesn't begin with a good token is closed" {
  with_server(() => {
    (first_line, reason) =
      each(("AUTH test-token-for-z", "bad_token"), ("SHOW v1", "not_signed_in"))
    reply = write_bytes("stranger", "{first_line}\nAUTH test-token-for-esi\n", 1s)
    expect reply.bytes().starts_with("ERR {reason}") and not reply.bytes().contains("OK")
    expect reply.is_closed()
  })
}

test "a team may have several tokens" {
  with_server(() => {
    expect send("yaw", "AUTH another-token-for-a") == "OK team=a"
  })
}

test "only a team can report, and only as itself" {
  with_server(() => {
    expect rejection("a", "REPORT v1 kofi b p2 {posted}") == "forbidden"
    expect rejection("volta", "REPORT v1 kofi volta p2 {posted}") == "forbidden"
    expect rejection("esi", "REPORT v1 esi esi p2 {posted}") == "forbidden"
  })
}

test "only a checker can read reports" {
  with_server(() => {
    expect rejection(each("a", "volta"), "SHOW v1") == "forbidden"
  })
}

test "each request is granted to those whom README.md names, and forbidden to everyone else" {
  (request, allowed) = each(
    ("REPORT v1 yaw a p3 {posted}", "a"),
    ("REPORT v1 a b a {swapped}", "b"),
    ("REPORT v1 yaw volta p3 {posted}", ""),
    ("REPORT v1 yaw esi p3 {posted}", ""),
    ("RETRACT v1 1", "a esi"),
    ("RETRACT v1 2", "b esi"),
    ("STRIKE v1 1", "esi"),
    ("SHOW v1", "esi"),
    ("TOTAL volta", "volta esi"),
    ("TOTAL oti", "oti esi"),
    ("FOLLOW 0", "volta oti esi"),
    ("DECLARE v1 1 {swapped}", "esi"),
    ("HISTORY v1", "esi"),
    ("AUDIT volta", "volta esi"),
    ("AUDIT oti", "oti esi"),
    ("LIST volta undeclared", "volta esi"),
    ("LIST oti waiting o", "oti esi"),
  )
  with_server(() => {
    confirm("v1", posted)
    for caller in everyone {
      if not allowed.words().has(caller) { expect rejection(caller, request) == "forbidden" }
    }

    expect send("esi", "SHOW v1") == """
      OK station=v1 region=volta status=confirmed reports=2
      report=1 stands=yes voice=1 observer=ama team=a source=p1 : {posted}
      report=2 stands=yes voice=2 observer=kofi team=b source=p2 : {posted}
      """
    for caller in allowed.words() { expect send(caller, request).starts_with("OK") }
  })
}

test "a caller can't sign in again as someone else" {
  with_server(() => {
    reply = write_bytes("a", "AUTH test-token-for-b\nREPORT v1 kofi b p2 {posted}\n", 1s)
    expect reply.bytes() == "ERR unknown_command there's no such command\n"
    expect send("esi", "SHOW v1").ends_with("reports=0")
  })
}

test "the broker doesn't start if two teams have the same token" {
  with_server(() => {
    send_sigterm()
    write_file("tokens", "{tokens_file}\nd 1 test-token-for-a\n")
    expect run_command(arguments).exit_code == 2
  })
}

test "the broker doesn't start with a mistake in the tokens file" {
  with_server(() => {
    (owner, complaint) = each(
      ("a 3", "more than one role"),
      ("A 3", "more than one role"),
      ("bono 2", "isn't named after a region"),
      ("d 4", "has to be 1, 2 or 3"),
      ("esi 0", "has to be 1, 2 or 3"),
      ("d=e 1", "isn't a valid name"),
    )
    send_sigterm()
    write_file("tokens", "{tokens_file}\n{owner} one-more-test-token\n")
    outcome = run_command(arguments)
    expect outcome.exit_code == 2
    expect outcome.stderr.contains(complaint)
  })
}

test "a token has the role on its own line, or else the broker doesn't start" {
  owner = each("a", "A", "volta", "esi", "d")
  number = each("0", "1", "2", "3", "03", "4", "1073741824")
  role = match (owner, number) {
    ("a" | "A" | "d", "1") => some("team")
    ("volta", "2") => some("desk")
    ("esi" | "d", "3" | "03") => some("checker")
    else => none
  }

  // The line may come first or last, among a byte order mark, comments, tabs and CRs.
  tokens = each(
    "{tokens_file}\n{owner} {number} one-more-test-token\n",
    "\u{feff}# a 0 comment\r\n\r\n {owner}\t{number}  one-more-test-token \r\n{tokens_file}\n",
  )
  with_server(() => {
    send_sigterm()
    write_file("tokens", tokens)
    since = checkpoint()
    start([])
    if role is some(name) {
      expect send("new", "AUTH one-more-test-token") == "OK {name}={owner.lower_ascii()}"
    } else {
      expect since.exit_codes() == [2]
    }
  })
}

// ## Connections

// Signs in on a new connection, and returns whether that was allowed. If not, it has to be closed.
fn gets_in(connection: Str, token: Str) -> Bool {
  reply = write_bytes(connection, "AUTH {token}\n", 10s)
  if reply.bytes().starts_with("OK ") { return true }
  expect reply.bytes() == "ERR busy connect again later\n" and reply.is_closed()
  false
}

test "a team's 200th connection signs in, and its 201st doesn't" {
  with_server(() => {
    for number in 2..=200 { expect gets_in("a-{number}", "test-token-for-a") }
    expect not gets_in("a-201", "test-token-for-a")
    expect gets_in("volta-2", "test-token-for-volta")
  })
}

fn start_with_limit(limit: Int) {
  start("{arguments} --connections-per-name {limit}".words().map(word => copy word))
}

test "a name's tokens share its limit, and a connection that ends gives its place back" {
  with_server(() => {
    start_with_limit(2)
    expect gets_in("first", "test-token-for-a") and gets_in("second", "another-token-for-a")
    expect not gets_in("third", each("test-token-for-a", "another-token-for-a"))
    expect gets_in("lions", "test-token-for-b") and gets_in("desk", "test-token-for-volta")
    expect send("first", "REPORT v1 ama a p1 {posted}").starts_with("OK recorded")

    expect rejection("first", "HELLO") == "unknown_command"
    wait(6m)  // The second is closed for its silence.
    expect gets_in("fourth", "test-token-for-a") and gets_in("fifth", "test-token-for-a")
    expect not gets_in("sixth", "another-token-for-a")
  })
}

test "nothing that follows a refused sign-in is run" {
  with_server(() => {
    start_with_limit(1)
    for name in ["a", "esi"] { reconnect(name) }
    expect send("yaw", "AUTH another-token-for-a\nREPORT v1 yaw a p1 {posted}")
      == "ERR busy connect again later"
    expect send("esi", "SHOW v1").ends_with("reports=0")
  })
}

test "when several connections sign in at once, just as many get in as the limit allows" {
  with_server(() => {
    start_with_limit(2)
    admitted = simulate(only: [], () => {
      tasks.map_index(4, number => gets_in("client-{number}", "test-token-for-a"))
    })

    expect admitted.count(is_in => is_in) == 2
  })
}

test "whatever fails while a connection is open, its place comes back once" {
  with_server(() => {
    start_with_limit(1)
    _ = simulate(() => send("first", "AUTH test-token-for-a\nREPORT v1 ama a p1 {posted}"))
    scenarios.close("first")
    wait(1m)  // Its request may still be on its way to a slow disk.
    expect gets_in("second", "test-token-for-a") and not gets_in("third", "test-token-for-a")
  })
}

test "a limit that isn't a whole number of 1 or more stops the start, with nothing saved" {
  limit = each("0", "-1", "1.5", "2x", "many", "")
  with_server(() => {
    send_sigterm()
    elsewhere = arguments.replace("--data data", "--data fresh")
    write_file("election.json", election_file.replace(`"quorum": 2`, `"quorum": 3`))
    outcome = run_command("{elsewhere} --connections-per-name {limit}")
    expect outcome.exit_code == 2 and outcome.stderr.contains("--connections-per-name")

    // A saved election couldn't change its quorum.
    write_file("election.json", election_file)
    start(elsewhere.words().map(word => copy word))
    reconnect("esi")
  })
}

type Ending = hangs_up | hangs_up_mid_line | hangs_up_following | unknown_command | overlong_line

fn end_connection(connection: Str, how: Ending) {
  last_words = match how {
    :hangs_up => ""
    :hangs_up_mid_line => "TOTAL vol"
    :hangs_up_following => "FOLLOW 0\n"
    :unknown_command => "HELLO\n"
    :overlong_line => "{"v".repeat(5_000)}\n"
  }

  if not write_bytes(connection, last_words, 1s).is_closed() { scenarios.close(connection) }
  wait(100ms)
}

// Each token, with its name.
const owners: List<(Text, Text)> = [
  ("test-token-for-a", "a"),
  ("another-token-for-a", "a"),
  ("token-for-capital-a", "a"),
  ("test-token-for-volta", "volta"),
  ("test-token-for-esi", "esi"),
]

test "a sign-in is refused just when its name has as many connections as the limit" (seed: u64) {
  var rng = random.new(seed), open = List<(Text, Text)>()  // Each connection, with its name.
  limit = 1 + rng.below(3)
  with_server(() => {
    write_file("tokens", "{tokens_file}\nA 1 token-for-capital-a\n")
    start_with_limit(limit)
    for step in 0..30 {
      if rng.below(3) == 0 and not open.is_empty() {
        (connection, _) = open.remove(rng.below(open.size))
        end_connection(connection, Ending.all[rng.below(Ending.all.size)])
      } else {
        (token, name) = owners[rng.below(owners.size)]
        has_room = open.count(((_, holder)) => holder == name) < limit
        expect gets_in("client-{step}", token) == has_room
        if has_room { open.push(("client-{step}", name)) }
      }
    }

    for (connection, _) in open { expect rejection(connection, "SHOW") == "bad_arguments" }
  })
}

// ## Reports

test "a station is confirmed by a second voice, and not by a repeat, a teammate or a relay" {
  with_server(() => {
    expect send("a", "REPORT v1 ama a p1 {posted}").ends_with("status=pending")
    expect send("a", "REPORT v1 ama a p1 {posted}").ends_with("status=pending")
    expect send("a", "REPORT v1 yaw a p2 {posted}").ends_with("status=pending")
    expect send("b", "REPORT v1 kofi b P1 {posted}").ends_with("status=pending")
    expect send("c", "REPORT v1 abena c p3 {posted}").ends_with("status=confirmed")
  })
}

test "acknowledged reports survive a power failure, and a repeat is still known for one" {
  with_server(() => {
    expect send("a", "REPORT v1 ama a p1 {posted}")
      == "OK recorded report=1 adds_up=yes status=pending"
    expect send("b", "REPORT v1 kofi b p2 {unbalanced}")
      == "OK recorded report=2 adds_up=no status=pending"

    power_loss()
    restart()
    expect send("a", "REPORT v1 ama a p1 {posted}")
      == "OK repeat report=1 adds_up=yes status=pending"
    expect send("esi", "SHOW v1") == """
      OK station=v1 region=volta status=pending reports=2
      report=1 stands=yes voice=1 observer=ama team=a source=p1 : {posted}
      report=2 stands=yes voice=2 observer=kofi team=b source=p2 : {unbalanced}
      """
  })
}

test "a report that can't be saved isn't acknowledged" {
  with_server(() => {
    set_disk_fault(:full)
    expect rejection("a", "REPORT v1 ama a p1 {posted}") == "try_again"
    expect send("esi", "SHOW v1").ends_with("reports=0")

    set_disk_fault(:ok)
    expect send("a", "REPORT v1 ama a p1 {posted}")
      == "OK recorded report=1 adds_up=yes status=pending"
  })
}

// ## Totals

fn confirm(station: Str, figures: Str) {
  _ = send("a", "REPORT {station} ama a p1 {figures}")
  expect send("b", "REPORT {station} kofi b p2 {figures}").ends_with("status=confirmed")
}

test "a region's total gains each confirmed station once, and loses a disputed one" {
  with_server(() => {
    confirm("v1", posted)
    confirm("v2", "red=5 blue=7 total=12")
    _ = send("c", "REPORT v2 abena c p3 red=5 blue=7 total=12")
    expect send("volta", "TOTAL volta") == "OK region=volta stations=2 : red=125 blue=105 total=230"
    expect send("oti", "TOTAL oti") == "OK region=oti stations=0 : red=0 blue=0 total=0"

    expect send("c", "REPORT v1 abena c p3 {swapped}").ends_with("status=disputed")
    expect send("volta", "TOTAL volta") == "OK region=volta stations=1 : red=5 blue=7 total=12"
  })
}

test "a total is for its region's desk and the checkers" {
  with_server(() => {
    expect rejection(each("a", "oti"), "TOTAL volta") == "forbidden"
    expect send("esi", "TOTAL volta").starts_with("OK")
    expect rejection("esi", "TOTAL bono") == "no_such_region"
  })
}

// ## Retractions

test "a dispute ends when the report's team or a checker retracts it" {
  with_server(() => {
    confirm("v1", posted)
    expect send("c", "REPORT v1 abena c p3 {swapped}").ends_with("status=disputed")
    for caller in ["a", "volta"] { expect rejection(caller, "RETRACT v1 3") == "forbidden" }
    for number in [0, 4] {
      expect rejection("esi", "RETRACT v1 {number}") == "no_such_report"
    }

    expect send(each("c", "esi"), "RETRACT v1 3") == "OK retracted report=3 status=confirmed"
    expect send("c", "RETRACT v1 3") == "OK retracted report=3 status=confirmed"
    expect rejection("c", "REPORT v1 abena c p3 {swapped}") == "retracted"
    expect send("volta", "TOTAL volta") == "OK region=volta stations=1 : {posted}"
    expect send("esi", "SHOW v1").contains("report=3 stands=no")
  })
}

const zero = "red=0 blue=0 total=0"

// ## What a team can learn

// Team c tries every kind of request, at stations where other teams' reports are pending,
// confirmed, disputed and retracted. Returns all that it's sent.
fn replies_to_a_spy(observer: Str, figures: Str, rival: Str, declared: Str? = none) -> List<Text> {
  var replies = List<Text>()
  with_server(() => {
    for station in ["v1", "v2", "o1"] {
      _ = send("a", "REPORT {station} {observer} a {observer}-photo {figures}")
      if declared is some(official) { expect declare("{station} 1 {official}").starts_with("OK") }
    }

    expect send("b", "REPORT v2 kofi b p2 {figures}").ends_with("status=confirmed")
    expect send("b", "REPORT o1 kofi b p2 {rival}").ends_with("status=disputed")
    _ = send("b", "REPORT v1 kofi b p2 {rival}\nRETRACT v1 2")

    for station in ["v1", "v2", "o1"] {
      for request in [
        "REPORT {station} yaw c p3 {unbalanced}",
        "REPORT {station} yaw c b {posted}",
        "REPORT {station} yaw c b {posted}",
        "REPORT {station} yaw a a {posted}",
        "RETRACT {station} 1",
        "RETRACT {station} 4",
        "RETRACT {station} 5",
        "STRIKE {station} 1",
        "SHOW {station}",
        "TOTAL volta",
        "FOLLOW 0",
        "DECLARE {station} 1 {posted}",
        "HISTORY {station}",
        "AUDIT volta",
        "LIST volta undeclared",
      ] {
        replies.push(send("c", request))
      }
    }

    // This sends notices to a desk and the checkers.
    expect send("a", "RETRACT v2 1").ends_with("status=pending")
    replies.push(receive("c"))
  })

  replies
}

test "a team is sent the same bytes, whatever figures and names the other teams gave" {
  replies = replies_to_a_spy("ama", "red=1 blue=2 total=3", "red=2 blue=1 total=3")
  expect replies
    == replies_to_a_spy("abena", "red=120 blue=97 total=217", "red=4000 blue=0 total=4000")
  expect replies.count(reply => reply.starts_with("OK")) == 12
}

test "a team is sent the same bytes, whatever has been declared" {
  theirs = "red=1 blue=2 total=3"
  declared = each(theirs, posted, swapped, "none")
  expect replies_to_a_spy("ama", theirs, swapped, declared)
    == replies_to_a_spy("ama", theirs, swapped)
}

test "a team that can't file a report can't test guesses at a retracted one" {
  with_server(() => {
    _ = send("a", "REPORT v1 ama a p1 {posted}\nRETRACT v1 1")
    for number in 0..32 { _ = send("b", "REPORT v1 kofi b b{number} {unbalanced}") }
    for guess in [swapped, posted] {
      expect rejection("b", "REPORT v1 kofi b a {guess}") == "over_quota"
    }

    expect not headlines("esi").has("REFUSED")
  })
}

// test/short_of_memory.py and test/little_room.py have the other reasons that a report can't be
// saved.
test "while the disk is failing, a right guess at a retracted report looks like a wrong one" {
  with_server(() => {
    _ = send("a", "REPORT v1 ama a p1 {posted}\nRETRACT v1 1")
    set_disk_fault(each(scenarios.DiskFault.full, :error))
    pause = each(0s, 20s)
    for guess in [swapped, posted, swapped, posted] {
      expect rejection("b", "REPORT v1 kofi b a {guess}") == "try_again"
      wait(pause)
    }

    set_disk_fault(:ok)
    wait(1m)
    expect rejection("b", "REPORT v1 kofi b a {posted}") == "retracted"
  })
}

const v1_confirmed = "CONFIRMED station=v1 : {posted} | region=volta stations=1 : {posted}"
const empty_volta = "region=volta stations=0 : red=0 blue=0 total=0"

// ## Races and failures

test "when three teams report at once, each report is kept and the station is counted once" {
  with_server(() => {
    _ = send("volta", "FOLLOW 0")
    replies = simulate(only: [], () => {
      tasks.map(["a", "b", "c"], team => send(team, "REPORT v1 o-{team} {team} p-{team} {posted}"))
    })

    expect replies.sorted() == [
      "OK recorded report=1 adds_up=yes status=pending",
      "OK recorded report=2 adds_up=yes status=confirmed",
      "OK recorded report=3 adds_up=yes status=confirmed",
    ]
    expect receive("volta") == "1 {v1_confirmed}"
  })
}

test "while a report is being saved, its repeat isn't acknowledged and its desk isn't told" {
  with_server(() => {
    expect send("yaw", "AUTH another-token-for-a") == "OK team=a"
    _ = send("volta", "FOLLOW 0")
    _ = send("b", "REPORT v1 kofi b p2 {posted}")

    set_disk_fault(:slow(5s))
    for connection in ["a", "yaw"] {
      expect write_bytes(connection, "REPORT v1 ama a p1 {posted}\n", 500ms).bytes().is_empty()
    }

    expect receive("volta") == ""

    wait(20s)
    expect receive("a") == "OK recorded report=2 adds_up=yes status=confirmed"
    expect receive("yaw") == "OK repeat report=2 adds_up=yes status=confirmed"
    expect receive("volta") == "1 {v1_confirmed}"
  })
}

test "whatever fails, a dispute is saved whole or not at all, and it's safe to send again" {
  with_server(() => {
    confirm("v1", posted)
    dissent = "REPORT v1 abena c p3 {swapped}"
    reply = simulate(() => send("c", dissent))

    for name in ["c", "volta", "esi"] { reconnect(name) }
    expect send("esi", "SHOW v1").contains("status=disputed reports=3")
      or not reply.starts_with("OK")

    wait(10s)  // A request whose connection broke may still be on its way to a slow disk.
    was_saved = send("esi", "SHOW v1").contains("status=disputed reports=3")
    expect was_saved or not reply.starts_with("OK")
    expect (send("volta", "TOTAL volta") == "OK {empty_volta}") == was_saved

    outcome = if was_saved { "repeat" } else { "recorded" }
    expect send("c", dissent) == "OK {outcome} report=3 adds_up=yes status=disputed"
    expect send("volta", "FOLLOW 1")
      == "OK following latest=2\n2 DISPUTED station=v1 : {posted} | {empty_volta}"
    expect send("esi", "FOLLOW 0").starts_with("OK following latest=1\n1 DISAGREEMENT")
  })
}

// ## Bad input

test "a line that isn't a command closes the connection, and the lines after it aren't run" {
  with_server(() => {
    reply = write_bytes("esi", "HELLO\nSHOW v1\n", 1s)
    expect reply.bytes() == "ERR unknown_command there's no such command\n"
    expect reply.is_closed()
  })
}

test "a name that isn't ASCII is refused as such in any encoding, and the next report is filed" {
  letter: List<u8> = each([0xc3, 0xad], [0xed])  // í in UTF-8 and in Latin-1
  with_server(() => {
    requests = concat(["REPORT v1 kof", letter, " a p1 {posted}\nREPORT v2 ama a p2 {posted}\n"])
    replies = write_bytes("a", requests, 1s).bytes().utf8_lossy()
    expect replies.starts_with("ERR bad_name ")
    expect replies.ends_with("\nOK recorded report=1 adds_up=yes status=pending\n")
  })
}

test "a line that's too long closes the connection" {
  with_server(() => {
    reply = write_bytes("esi", "SHOW {"v".repeat(5_000)}\n", 1s)
    expect reply.bytes().starts_with("ERR too_long")
    expect reply.is_closed()
  })
}
