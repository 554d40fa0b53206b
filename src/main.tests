// These tests run the real main on a simulated network, disk and clock.
import json
import random
import tasks
import server/scenarios {
  checkpoint, power_loss, set_disk_fault, run_command, send_sigterm, start, wait, write_bytes,
  write_file,
}
import ./scenes/client {
  declare, feed_of, headlines, receive, reconnect, rejection, report, send, shown, sign_in,
  sign_in_as,
}

with scenarios

const arguments = "--listen 127.0.0.1:8090 --election election.json --tokens tokens --data data"

const election_file =
  `{"quorum": 2, "columns": ["red", "blue"], "regions": {"volta": ["v1", "v2"], "oti": ["o1"]}}`

const tokens_file = """
  a 1 test-token-for-a
  a 1 another-token-for-a
  b 1 test-token-for-b
  c 1 test-token-for-c
  volta 2 test-token-for-volta
  oti 2 test-token-for-oti
  esi 3 test-token-for-esi
  """

const everyone: List<Text> = ["a", "b", "c", "volta", "oti", "esi"]

const posted = "red=120 blue=98 total=218"
const swapped = "red=98 blue=120 total=218"
const unbalanced = "red=102 blue=98 total=218"

fn with_server(scenario: fn()) {
  scenarios.run(
    main,
    settings: arguments.words().list(),
    files: [("election.json", election_file), ("tokens", tokens_file)],
    () => {
      for name in everyone { sign_in(name) }
      scenario()
    },
  )
}

fn restart() {
  start([])
  for name in everyone { reconnect(name) }
}

// ## Starting and stopping

test "the stations come from the election file" {
  with_server(() => {
    expect send("esi", "show V1") == "OK station=v1 region=volta status=pending reports=0"
    expect rejection("esi", "SHOW v3") == "no_such_station"
  })
}

test "a restart may add a station" {
  with_server(() => {
    write_file("election.json", election_file.replace(`"v2"`, `"v2", "v3"`))
    restart()
    expect send("esi", "SHOW v3").starts_with("OK station=v3 region=volta")
  })
}

test "a restart can't change the quorum or the columns, or drop a region or a station" {
  with_server(() => {
    (was, now) = each(
      (`"quorum": 2`, `"quorum": 3`),
      (`"red", "blue"`, `"blue", "red"`),
      (`"oti"`, `"bono"`),
      (`"v1", "v2"`, `"v1"`),
    )
    send_sigterm()
    write_file("election.json", election_file.replace(was, now))
    write_file("tokens", tokens_file.replace("oti 2", "volta 2"))  // No desk needs Oti to exist.
    outcome = run_command(arguments)
    expect outcome.exit_code == 2
    expect outcome.stderr.contains("--election")
  })
}

test "a region's misspelled name can be corrected once the broker has refused it" {
  with_server(() => {
    send_sigterm()
    write_file("tokens", "{tokens_file}\nbono 2 test-token-for-bono\n")
    write_file("election.json", election_file.replace(`"oti"`, `"bonno": ["b1"], "oti"`))
    expect run_command(arguments).stderr.contains("desk bono isn't named after a region")

    write_file("election.json", election_file.replace(`"oti"`, `"bono": ["b1"], "oti"`))
    since = checkpoint()
    start([])
    expect since.exit_codes() == []
    expect send("bono", "AUTH test-token-for-bono") == "OK desk=bono"
  })
}

test "a start that's refused for any of its files leaves the election as it was" {
  grown = election_file.replace(`"v2"`, `"v2", "v3"`)
  with_server(() => {
    send_sigterm()
    write_file("election.json", grown)
    var flags = copy arguments
    match each("no tokens", "bad line", "bad role", "dropped station", "no key", "bad key") {
      "no tokens" => scenarios.remove_file("tokens")
      "bad line" => write_file("tokens", "{tokens_file}\nd\n")
      "bad role" => write_file("tokens", "{tokens_file}\nd 4 one-more-test-token\n")
      "dropped station" => write_file("election.json", grown.replace(`"v1", `, ""))
      "no key" => flags.add(" --certificate tokens")
      else => flags.add(" --certificate tokens --key tokens")
    }

    expect run_command(flags).exit_code == 2

    write_file("election.json", election_file)
    write_file("tokens", tokens_file)
    since = checkpoint()
    start([])
    expect since.exit_codes() == []
    reconnect("esi")
    expect rejection("esi", "SHOW v3") == "no_such_station"
  })
}

test "a shutdown doesn't wait for an idle client or a follower" {
  with_server(() => {
    expect send("volta", "FOLLOW 0").starts_with("OK")
    expect send("esi", "SHOW v1").starts_with("OK")
    since = checkpoint()
    send_sigterm()
    expect since.exit_codes() == [0]
    expect checkpoint().at - since.at < 1000
  })
}

// ## Who may do what

test "a connection that doesn't begin with a good token is closed" {
  with_server(() => {
    (first_line, reason) =
      each(("AUTH test-token-for-z", "bad_token"), ("SHOW v1", "not_signed_in"))
    reply = write_bytes("stranger", "{first_line}\nAUTH test-token-for-esi\n", 1s)
    expect reply.bytes().starts_with("ERR {reason}") and not reply.bytes().contains("OK")
    expect reply.is_closed()
  })
}

test "a team may have several tokens" {
  with_server(() => {
    expect send("yaw", "AUTH another-token-for-a") == "OK team=a"
  })
}

test "only a team can report, and only as itself" {
  with_server(() => {
    expect rejection("a", "REPORT v1 kofi b p2 {posted}") == "forbidden"
    expect rejection("volta", "REPORT v1 kofi volta p2 {posted}") == "forbidden"
    expect rejection("esi", "REPORT v1 esi esi p2 {posted}") == "forbidden"
  })
}

test "only a checker can read reports" {
  with_server(() => {
    expect rejection(each("a", "volta"), "SHOW v1") == "forbidden"
  })
}

test "each request is granted to those whom README.md names, and forbidden to everyone else" {
  (request, allowed) = each(
    ("REPORT v1 yaw a p3 {posted}", "a"),
    ("REPORT v1 a b a {swapped}", "b"),
    ("REPORT v1 yaw volta p3 {posted}", ""),
    ("REPORT v1 yaw esi p3 {posted}", ""),
    ("RETRACT v1 1", "a esi"),
    ("RETRACT v1 2", "b esi"),
    ("STRIKE v1 1", "esi"),
    ("SHOW v1", "esi"),
    ("TOTAL volta", "volta esi"),
    ("TOTAL oti", "oti esi"),
    ("FOLLOW 0", "volta oti esi"),
    ("DECLARE v1 1 {swapped}", "esi"),
    ("HISTORY v1", "esi"),
    ("AUDIT volta", "volta esi"),
    ("AUDIT oti", "oti esi"),
    ("LIST volta undeclared", "volta esi"),
    ("LIST oti waiting o", "oti esi"),
  )
  with_server(() => {
    confirm("v1", posted)
    for caller in everyone {
      if not allowed.words().has(caller) { expect rejection(caller, request) == "forbidden" }
    }

    expect send("esi", "SHOW v1") == """
      OK station=v1 region=volta status=confirmed reports=2
      report=1 stands=yes voice=1 observer=ama team=a source=p1 : {posted}
      report=2 stands=yes voice=2 observer=kofi team=b source=p2 : {posted}
      """
    for caller in allowed.words() { expect send(caller, request).starts_with("OK") }
  })
}

test "a caller can't sign in again as someone else" {
  with_server(() => {
    reply = write_bytes("a", "AUTH test-token-for-b\nREPORT v1 kofi b p2 {posted}\n", 1s)
    expect reply.bytes() == "ERR unknown_command there's no such command\n"
    expect send("esi", "SHOW v1").ends_with("reports=0")
  })
}

test "the broker doesn't start if two teams have the same token" {
  with_server(() => {
    send_sigterm()
    write_file("tokens", "{tokens_file}\nd 1 test-token-for-a\n")
    expect run_command(arguments).exit_code == 2
  })
}

test "the broker doesn't start with a mistake in the tokens file" {
  with_server(() => {
    (owner, complaint) = each(
      ("a 3", "more than one role"),
      ("A 3", "more than one role"),
      ("bono 2", "isn't named after a region"),
      ("d 4", "has to be 1, 2 or 3"),
      ("esi 0", "has to be 1, 2 or 3"),
      ("d=e 1", "isn't a valid name"),
    )
    send_sigterm()
    write_file("tokens", "{tokens_file}\n{owner} one-more-test-token\n")
    outcome = run_command(arguments)
    expect outcome.exit_code == 2
    expect outcome.stderr.contains(complaint)
  })
}

test "a token has the role on its own line, or else the broker doesn't start" {
  owner = each("a", "A", "volta", "esi", "d")
  number = each("0", "1", "2", "3", "03", "4", "1073741824")
  role = match (owner, number) {
    ("a" | "A" | "d", "1") => some("team")
    ("volta", "2") => some("desk")
    ("esi" | "d", "3" | "03") => some("checker")
    else => none
  }

  // The line may come first or last, among a byte order mark, comments, tabs and CRs.
  tokens = each(
    "{tokens_file}\n{owner} {number} one-more-test-token\n",
    "\u{feff}# a 0 comment\r\n\r\n {owner}\t{number}  one-more-test-token \r\n{tokens_file}\n",
  )
  with_server(() => {
    send_sigterm()
    write_file("tokens", tokens)
    since = checkpoint()
    start([])
    if role is some(name) {
      expect send("new", "AUTH one-more-test-token") == "OK {name}={owner.lower_ascii()}"
    } else {
      expect since.exit_codes() == [2]
    }
  })
}

// ## Connections

// Signs in on a new connection, and returns whether that was allowed. If not, it has to be closed.
fn gets_in(connection: Str, token: Str) -> Bool {
  reply = write_bytes(connection, "AUTH {token}\n", 10s)
  if reply.bytes().starts_with("OK ") { return true }
  expect reply.bytes() == "ERR busy connect again later\n" and reply.is_closed()
  false
}

test "a team's 200th connection signs in, and its 201st doesn't" {
  with_server(() => {
    for number in 2..=200 { expect gets_in("a-{number}", "test-token-for-a") }
    expect not gets_in("a-201", "test-token-for-a")
    expect gets_in("volta-2", "test-token-for-volta")
  })
}

fn start_with_limit(limit: Int) {
  start("{arguments} --connections-per-name {limit}".words().map(word => copy word))
}

test "a name's tokens share its limit, and a connection that ends gives its place back" {
  with_server(() => {
    start_with_limit(2)
    expect gets_in("first", "test-token-for-a") and gets_in("second", "another-token-for-a")
    expect not gets_in("third", each("test-token-for-a", "another-token-for-a"))
    expect gets_in("lions", "test-token-for-b") and gets_in("desk", "test-token-for-volta")
    expect send("first", "REPORT v1 ama a p1 {posted}").starts_with("OK recorded")

    expect rejection("first", "HELLO") == "unknown_command"
    wait(6m)  // The second is closed for its silence.
    expect gets_in("fourth", "test-token-for-a") and gets_in("fifth", "test-token-for-a")
    expect not gets_in("sixth", "another-token-for-a")
  })
}

test "nothing that follows a refused sign-in is run" {
  with_server(() => {
    start_with_limit(1)
    for name in ["a", "esi"] { reconnect(name) }
    expect send("yaw", "AUTH another-token-for-a\nREPORT v1 yaw a p1 {posted}")
      == "ERR busy connect again later"
    expect send("esi", "SHOW v1").ends_with("reports=0")
  })
}

test "when several connections sign in at once, just as many get in as the limit allows" {
  with_server(() => {
    start_with_limit(2)
    admitted = simulate(only: [], () => {
      tasks.map_index(4, number => gets_in("client-{number}", "test-token-for-a"))
    })

    expect admitted.count(is_in => is_in) == 2
  })
}

test "whatever fails while a connection is open, its place comes back once" {
  with_server(() => {
    start_with_limit(1)
    _ = simulate(() => send("first", "AUTH test-token-for-a\nREPORT v1 ama a p1 {posted}"))
    scenarios.close("first")
    wait(1m)  // Its request may still be on its way to a slow disk.
    expect gets_in("second", "test-token-for-a") and not gets_in("third", "test-token-for-a")
  })
}

test "a limit that isn't a whole number of 1 or more stops the start, with nothing saved" {
  limit = each("0", "-1", "1.5", "2x", "many", "")
  with_server(() => {
    send_sigterm()
    elsewhere = arguments.replace("--data data", "--data fresh")
    write_file("election.json", election_file.replace(`"quorum": 2`, `"quorum": 3`))
    outcome = run_command("{elsewhere} --connections-per-name {limit}")
    expect outcome.exit_code == 2 and outcome.stderr.contains("--connections-per-name")

    // A saved election couldn't change its quorum.
    write_file("election.json", election_file)
    start(elsewhere.words().map(word => copy word))
    reconnect("esi")
  })
}

type Ending = hangs_up | hangs_up_mid_line | hangs_up_following | unknown_command | overlong_line

fn end_connection(connection: Str, how: Ending) {
  last_words = match how {
    :hangs_up => ""
    :hangs_up_mid_line => "TOTAL vol"
    :hangs_up_following => "FOLLOW 0\n"
    :unknown_command => "HELLO\n"
    :overlong_line => "{"v".repeat(5_000)}\n"
  }

  if not write_bytes(connection, last_words, 1s).is_closed() { scenarios.close(connection) }
  wait(100ms)
}

// Each token, with its name.
const owners: List<(Text, Text)> = [
  ("test-token-for-a", "a"),
  ("another-token-for-a", "a"),
  ("token-for-capital-a", "a"),
  ("test-token-for-volta", "volta"),
  ("test-token-for-esi", "esi"),
]

test "a sign-in is refused just when its name has as many connections as the limit" (seed: u64) {
  var rng = random.new(seed), open = List<(Text, Text)>()  // Each connection, with its name.
  limit = 1 + rng.below(3)
  with_server(() => {
    write_file("tokens", "{tokens_file}\nA 1 token-for-capital-a\n")
    start_with_limit(limit)
    for step in 0..30 {
      if rng.below(3) == 0 and not open.is_empty() {
        (connection, _) = open.remove(rng.below(open.size))
        end_connection(connection, Ending.all[rng.below(Ending.all.size)])
      } else {
        (token, name) = owners[rng.below(owners.size)]
        has_room = open.count(((_, holder)) => holder == name) < limit
        expect gets_in("client-{step}", token) == has_room
        if has_room { open.push(("client-{step}", name)) }
      }
    }

    for (connection, _) in open { expect rejection(connection, "SHOW") == "bad_arguments" }
  })
}

// ## Reports

test "a station is confirmed by a second voice, and not by a repeat, a teammate or a relay" {
  with_server(() => {
    expect send("a", "REPORT v1 ama a p1 {posted}").ends_with("status=pending")
    expect send("a", "REPORT v1 ama a p1 {posted}").ends_with("status=pending")
    expect send("a", "REPORT v1 yaw a p2 {posted}").ends_with("status=pending")
    expect send("b", "REPORT v1 kofi b P1 {posted}").ends_with("status=pending")
    expect send("c", "REPORT v1 abena c p3 {posted}").ends_with("status=confirmed")
  })
}

test "acknowledged reports survive a power failure, and a repeat is still known for one" {
  with_server(() => {
    expect send("a", "REPORT v1 ama a p1 {posted}")
      == "OK recorded report=1 adds_up=yes status=pending"
    expect send("b", "REPORT v1 kofi b p2 {unbalanced}")
      == "OK recorded report=2 adds_up=no status=pending"

    power_loss()
    restart()
    expect send("a", "REPORT v1 ama a p1 {posted}")
      == "OK repeat report=1 adds_up=yes status=pending"
    expect send("esi", "SHOW v1") == """
      OK station=v1 region=volta status=pending reports=2
      report=1 stands=yes voice=1 observer=ama team=a source=p1 : {posted}
      report=2 stands=yes voice=2 observer=kofi team=b source=p2 : {unbalanced}
      """
  })
}

test "a report that can't be saved isn't acknowledged" {
  with_server(() => {
    set_disk_fault(:full)
    expect rejection("a", "REPORT v1 ama a p1 {posted}") == "try_again"
    expect send("esi", "SHOW v1").ends_with("reports=0")

    set_disk_fault(:ok)
    expect send("a", "REPORT v1 ama a p1 {posted}")
      == "OK recorded report=1 adds_up=yes status=pending"
  })
}

// ## Totals

fn confirm(station: Str, figures: Str) {
  _ = send("a", "REPORT {station} ama a p1 {figures}")
  expect send("b", "REPORT {station} kofi b p2 {figures}").ends_with("status=confirmed")
}

test "a region's total gains each confirmed station once, and loses a disputed one" {
  with_server(() => {
    confirm("v1", posted)
    confirm("v2", "red=5 blue=7 total=12")
    _ = send("c", "REPORT v2 abena c p3 red=5 blue=7 total=12")
    expect send("volta", "TOTAL volta") == "OK region=volta stations=2 : red=125 blue=105 total=230"
    expect send("oti", "TOTAL oti") == "OK region=oti stations=0 : red=0 blue=0 total=0"

    expect send("c", "REPORT v1 abena c p3 {swapped}").ends_with("status=disputed")
    expect send("volta", "TOTAL volta") == "OK region=volta stations=1 : red=5 blue=7 total=12"
  })
}

test "a total is for its region's desk and the checkers" {
  with_server(() => {
    expect rejection(each("a", "oti"), "TOTAL volta") == "forbidden"
    expect send("esi", "TOTAL volta").starts_with("OK")
    expect rejection("esi", "TOTAL bono") == "no_such_region"
  })
}

// ## Retractions

test "a dispute ends when the report's team or a checker retracts it" {
  with_server(() => {
    confirm("v1", posted)
    expect send("c", "REPORT v1 abena c p3 {swapped}").ends_with("status=disputed")
    for caller in ["a", "volta"] { expect rejection(caller, "RETRACT v1 3") == "forbidden" }
    for number in [0, 4] {
      expect rejection("esi", "RETRACT v1 {number}") == "no_such_report"
    }

    expect send(each("c", "esi"), "RETRACT v1 3") == "OK retracted report=3 status=confirmed"
    expect send("c", "RETRACT v1 3") == "OK retracted report=3 status=confirmed"
    expect rejection("c", "REPORT v1 abena c p3 {swapped}") == "retracted"
    expect send("volta", "TOTAL volta") == "OK region=volta stations=1 : {posted}"
    expect send("esi", "SHOW v1").contains("report=3 stands=no")
  })
}

const teams: List<Text> = ["eagles", "lions", "hawks", "owls", "snakes"]

const sheet = "mensah=120 owusu=98 rejected=2 total=220"

// ## Declared results

test "a declaration is checked against the confirmed figures, and needn't add up" {
  with_server(() => {
    confirm("v1", posted)
    for version, (figures, if_confirmed, if_not) in [
      ("none", "undeclared", "waiting"),
      (posted, "matches", "unverified"),
      (posted, "matches", "unverified"),
      (unbalanced, "differs", "unverified"),
      ("red=120 blue=98 total=219", "differs", "unverified"),
      ("none", "undeclared", "waiting"),
    ] {
      for (station, check) in [("v1", if_confirmed), ("v2", if_not)] {
        expect send("esi", "DECLARE {station} {version + 1} {figures}")
          == "OK declared version={version + 1} check={check}"
      }
    }
  })
}

test "a version is only taken in its turn, and a repeat is known for one after a power failure" {
  with_server(() => {
    _ = send("esi", "DECLARE v1 1 {posted}")
    _ = send("esi", "DECLARE v1 2 none")
    power_loss()
    restart()
    expect send("esi", "DECLARE v1 1 {posted}") == "OK repeat version=1 check=waiting"
    expect send("esi", "DECLARE v1 2 none") == "OK repeat version=2 check=waiting"
    for words in ["0 none", "1 none", "1 {swapped}", "2 {posted}", "4 none", "33 none"] {
      expect rejection("esi", "DECLARE v1 {words}") == "wrong_version"
    }

    expect send("esi", "HISTORY v1") == """
      OK station=v1 versions=2
      version=1 by=esi : {posted}
      version=2 by=esi : none
      """
  })
}

test "a station holds 32 versions" {
  with_server(() => {
    for version in 1..=32 {
      expect send("esi", "DECLARE v1 {version} {posted}").starts_with("OK declared")
    }

    expect send("esi", "DECLARE v1 33 none")
      == "ERR station_full that station has as many versions as it can hold"
    expect rejection("esi", "DECLARE v1 34 none") == "wrong_version"
    expect send("esi", "DECLARE v1 32 {posted}") == "OK repeat version=32 check=unverified"
    expect send("a", "REPORT v1 ama a p1 {posted}")
      == "OK recorded report=1 adds_up=yes status=pending"
  })
}

const zero = "red=0 blue=0 total=0"

test "an audit's sums gain a station once it has both tallies, and lose it with either" {
  with_server(() => {
    _ = send("esi", "DECLARE v1 1 {swapped}")
    confirm("v2", "red=5 blue=7 total=12")
    expect send("volta", "AUDIT volta")
      == "OK region=volta all=2 matches=0 differs=0 unverified=1 undeclared=1 waiting=0"
        + " | confirmed : {zero} | declared : {zero}"

    confirm("v1", posted)
    _ = send("esi", "DECLARE v2 1 red=5 blue=7 total=12")
    expect send("volta", "AUDIT volta")
      == "OK region=volta all=2 matches=1 differs=1 unverified=0 undeclared=0 waiting=0"
        + " | confirmed : red=125 blue=105 total=230 | declared : red=103 blue=127 total=230"

    (caller, request, counts) = each(
      ("c", "REPORT v1 abena c p3 {swapped}", "unverified=1 undeclared=0"),
      ("a", "RETRACT v1 1", "unverified=1 undeclared=0"),
      ("esi", "STRIKE v1 1", "unverified=1 undeclared=0"),
      ("esi", "DECLARE v1 2 none", "unverified=0 undeclared=1"),
    )
    _ = send(caller, request)
    expect send("volta", "AUDIT volta")
      == "OK region=volta all=2 matches=1 differs=0 {counts} waiting=0"
        + " | confirmed : red=5 blue=7 total=12 | declared : red=5 blue=7 total=12"
    expect send("oti", "AUDIT oti")
      == "OK region=oti all=1 matches=0 differs=0 unverified=0 undeclared=0 waiting=1"
        + " | confirmed : {zero} | declared : {zero}"
  })
}

test "a desk's list shows nothing of reports that aren't confirmed, and a checker's counts them" {
  with_server(() => {
    _ = send("esi", "DECLARE v1 1 {unbalanced}")
    _ = send("a", "REPORT v1 ama a p1 {posted}")
    heading = "OK region=volta check=unverified lines=1 more=no\nstation=v1 version=1"
    for (rival, progress) in [(unbalanced, "pending reports=2"), (swapped, "disputed reports=3")] {
      _ = send("c", "REPORT v1 abena c p3 {rival}")
      expect send("volta", "LIST volta unverified") == "{heading} | declared : {unbalanced}"
      expect send("esi", "LIST volta unverified")
        == "{heading} status={progress} | declared : {unbalanced}"
    }
  })
}

test "a list is in ASCII order of the lowercase names, and can start after any name" {
  in_order: List<Text> = ["-", "0", "_", "a", "v1", "v1-", "v1.", "v10", "v1_", "v1a", "v2", "z"]
  with_server(() => {
    added = `"Z", "v1A", "v1_", "v10", "v1.", "v1-", "a", "_", "0", "-"`
    write_file("election.json", election_file.replace(`"v2"`, `"v2", ` + added))
    restart()
    for (after, skipped) in [("", 0), ("-", 1), ("V1", 5), ("v100", 8), ("z", 12)] {
      expect send("volta", "LIST volta waiting {after}").lines()[1..].join("\n")
        == in_order[skipped..].map(code => "station={code} version=0").join("\n")
    }
  })
}

test "a follower hears of a mismatch as it's saved, and again for a new version of the same figures" {
  with_server(() => {
    confirm("v1", posted)
    for (name, latest) in [("volta", 1), ("oti", 0), ("esi", 0)] {
      _ = send(name, "FOLLOW {latest}")
    }

    sign_in_as("esi-2", "esi")
    for version in [1, 1, 2] { _ = send("esi-2", "DECLARE v1 {version} {swapped}") }

    found = "slips=swapped_columns:red/blue | confirmed : {posted} | declared : {swapped}"
    for (name, latest) in [("volta", 1), ("esi", 0)] {
      expect receive(name) == """
        {latest + 1} MISMATCH station=v1 version=1 {found}
        {latest + 2} LAPSED station=v1 version=1 reason=replaced
        {latest + 3} MISMATCH station=v1 version=2 {found}
        """
    }

    expect receive("oti") == ""
  })
}

// The broker from before there were declarations ran the test of strikes at four stations. These
// are the files that it saved, and the notices that it then gave.
const older_state_0: [u8] = embed "../test/older_broker/state.0"
const older_state_1: [u8] = embed "../test/older_broker/state.1"
const older_volta_feed: Str = embed "../test/older_broker/volta.txt"
const older_checkers_feed: Str = embed "../test/older_broker/esi.txt"

const others: List<Text> = ["volta", "oti", "esi", "abena"]

// The region of each station: that data's four and another in Volta, and 501 in Oti.
fn first_regions() -> Map<Text, Text> {
  var regions = Map<Text, Text>()
  for number in [1, 2, 3, 4, 10] { regions["d{number}"] = "volta" }
  for number in 1..=501 { regions["e{number.zero_pad(3)}"] = "oti" }
  regions
}

fn election_with(regions: Map<Text, Text>) -> Text {
  var stations = Map<Text, List<Text>>()
  for station, region in regions { stations.get_or_insert(region, []).push(station) }
  `{"columns": ["mensah", "owusu", "rejected"], "regions": ` + json.encode(stations) + "}"
}

fn tokens_with(desks: [Text]) -> Text {
  teams.map(team => "{team} 1 test-token-for-{team}\n").join("")
    + desks.map(desk => "{desk} 2 test-token-for-{desk}\n").join("")
    + ["esi", "abena"].map(checker => "{checker} 3 test-token-for-{checker}\n").join("")
}

// Starts on that data, with those stations and a second checker.
fn with_older_data(scenario: fn()) { with_older_data_in(first_regions(), scenario) }

fn with_older_data_in(regions: Map<Text, Text>, scenario: fn()) {
  with_data(older_state_0, older_state_1, election_with(regions), scenario)
}

fn with_data(state_0: [u8], state_1: [u8], stations: Str, scenario: fn()) {
  scenarios.run(
    main,
    settings: arguments.words().list(),
    files: [
      ("election.json", stations),
      ("tokens", tokens_with(["volta", "oti"])),
      ("data/state.0", state_0),
      ("data/state.1", state_1),
    ],
    () => {
      for name in teams + others { sign_in(name) }
      scenario()
    },
  )
}

const no_sums = "mensah=0 owusu=0 rejected=0 total=0"

test "an older broker's data opens with its notices as they were, and every station in the audit" {
  with_older_data(() => {
    expect feed_of("volta").join("\n") == older_volta_feed.trim_end()
    expect feed_of("esi").join("\n") == older_checkers_feed.trim_end()
    expect send("volta", "AUDIT volta")
      == "OK region=volta all=5 matches=0 differs=0 unverified=0 undeclared=2 waiting=3"
        + " | confirmed : {no_sums} | declared : {no_sums}"
  })
}

// ## A night's declarations, which go on from that data

const crossed = "mensah=98 owusu=120 rejected=2 total=220"
const miscopied = "mensah=102 owusu=98 rejected=2 total=220"
const padded = "mensah=220 owusu=98 rejected=2 total=320"

const d1_mismatch = "MISMATCH station=d1 version=1 slips=swapped_columns:mensah/owusu"
  + " | confirmed : {sheet} | declared : {crossed}"

fn declare_three_stations() {
  before = [send("volta", "TOTAL volta"), send("esi", "SHOW d1")]
  expect declare("d1 1 {crossed}") == "OK declared version=1 check=differs"
  expect declare("d4 1 {sheet}") == "OK declared version=1 check=matches"
  expect declare("d3 1 {miscopied}") == "OK declared version=1 check=unverified"
  expect feed_of("volta")[10..] == ["11 {d1_mismatch}"]
  expect feed_of("esi")[15..] == ["16 {d1_mismatch}"]
  expect send("volta", "AUDIT volta")
    == "OK region=volta all=5 matches=1 differs=1 unverified=1 undeclared=0 waiting=2"
      + " | confirmed : mensah=240 owusu=196 rejected=4 total=440"
      + " | declared : mensah=218 owusu=218 rejected=4 total=440"
  expect [send("volta", "TOTAL volta"), send("esi", "SHOW d1")] == before
}

fn list_stations() {
  expect send("volta", "LIST volta differs") == """
    OK region=volta check=differs lines=1 more=no
    station=d1 version=1 | confirmed : {sheet} | declared : {crossed}
    """
  expect send("volta", "LIST volta unverified").lines()[1..]
    == ["station=d3 version=1 | declared : {miscopied}"]
  expect send("esi", "LIST volta unverified").lines()[1..]
    == ["station=d3 version=1 status=pending reports=3 | declared : {miscopied}"]
  expect send("esi", "LIST volta waiting") == """
    OK region=volta check=waiting lines=2 more=no
    station=d10 version=0 status=pending reports=0
    station=d2 version=0 status=disputed reports=6
    """
  expect send("volta", "LIST volta waiting D10").lines()[1..] == ["station=d2 version=0"]

  for (after, first, more) in [("", 1, "yes"), ("e001", 2, "no")] {
    lines = List.filled_by(500, index => "station=e{(first + index).zero_pad(3)} version=0")
    expect send("oti", "LIST oti waiting {after}")
      == "OK region=oti check=waiting lines=500 more={more}\n{lines.join("\n")}"
  }

  expect send("oti", "LIST oti waiting z") == "OK region=oti check=waiting lines=0 more=no"
}

fn dispute_d1_and_settle_it() {
  expect report("d1 efua hawks efua-photo {crossed}")
    == "OK recorded report=5 adds_up=yes status=disputed"
  expect send("volta", "AUDIT volta")
    == "OK region=volta all=5 matches=1 differs=0 unverified=2 undeclared=0 waiting=2"
      + " | confirmed : {sheet} | declared : {sheet}"
  _ = send("hawks", "RETRACT d1 5")

  lapsed = "LAPSED station=d1 version=1 reason=disputed"
  expect headlines("volta")[11..] == ["DISPUTED", "LAPSED", "CONFIRMED", "MISMATCH"]
  expect headlines("esi")[16..] == ["DISAGREEMENT", "LAPSED", "RETRACTED", "MISMATCH"]
  expect feed_of("volta")[12] == "13 {lapsed}" and feed_of("volta")[14] == "15 {d1_mismatch}"
  expect feed_of("esi")[17] == "18 {lapsed}" and feed_of("esi")[19] == "20 {d1_mismatch}"
}

fn confirm_d3_and_withdraw_it() {
  expect report("d3 kojo owls kojo-photo {sheet}").ends_with("status=confirmed")
  _ = send("esi", "STRIKE d3 4")
  expect headlines("volta")[15..] == ["CONFIRMED", "MISMATCH", "WITHDRAWN", "LAPSED"]
  expect headlines("esi")[20..] == ["MISMATCH", "STRUCK", "LAPSED"]
  expect feed_of("volta")[16]
    == "17 MISMATCH station=d3 version=1 slips=swapped_digits:mensah"
      + " | confirmed : {sheet} | declared : {miscopied}"
  expect feed_of("volta")[18] == "19 LAPSED station=d3 version=1 reason=withdrawn"
}

fn replace_the_figures_for_d1() {
  expect send("abena", "DECLARE d1 2 {padded}") == "OK declared version=2 check=differs"
  expect declare("d1 1 {crossed}") == "OK repeat version=1 check=differs"
  expect declare("d1 2 {padded}") == "OK repeat version=2 check=differs"
  for version in [2, 4, 0] {
    expect rejection("esi", "DECLARE d1 {version} {sheet}") == "wrong_version"
  }

  expect declare("d1 3 none") == "OK declared version=3 check=undeclared"
  expect feed_of("volta")[19..] == [
    "20 LAPSED station=d1 version=1 reason=replaced",
    "21 MISMATCH station=d1 version=2 slips=wrong_digit:mensah,wrong_digit:total"
      + " | confirmed : {sheet} | declared : {padded}",
    "22 LAPSED station=d1 version=2 reason=replaced",
  ]
  expect send("esi", "HISTORY d1") == """
    OK station=d1 versions=3
    version=1 by=esi : {crossed}
    version=2 by=abena : {padded}
    version=3 by=esi : none
    """
}

fn declare_before_any_reports() {
  expect declare("d10 1 {sheet}") == "OK declared version=1 check=unverified"
  expect report("d10 ama eagles ama-photo {sheet}")
    == "OK recorded report=1 adds_up=yes status=pending"
  for version in 1..=32 {
    expect declare("e001 {version} {sheet}").starts_with("OK declared")
  }

  expect rejection("esi", "DECLARE e001 33 {sheet}") == "station_full"
  expect declare("e001 32 {sheet}") == "OK repeat version=32 check=unverified"
  expect ["volta", "oti", "esi"].map(name => feed_of(name).size) == [22, 0, 26]
}

fn send_what_is_refused() {
  for (caller, request, reason) in [
    ("eagles", "DECLARE d2 1 {sheet}", "forbidden"),
    ("eagles", "DECLARE d9 1 {sheet}", "forbidden"),
    ("eagles", "AUDIT volta", "forbidden"),
    ("eagles", "AUDIT eagles", "forbidden"),
    ("eagles", "LIST volta differs", "forbidden"),
    ("eagles", "HISTORY d1", "forbidden"),
    ("volta", "DECLARE d2 1 {sheet}", "forbidden"),
    ("volta", "HISTORY d1", "forbidden"),
    ("volta", "HISTORY d9", "forbidden"),
    ("volta", "AUDIT oti", "forbidden"),
    ("volta", "LIST nowhere differs", "forbidden"),
    ("esi", "DECLARE d9 1 {sheet}", "no_such_station"),
    ("esi", "HISTORY d9", "no_such_station"),
    ("esi", "AUDIT nowhere", "no_such_region"),
    ("esi", "LIST nowhere differs", "no_such_region"),
    ("esi", "LIST volta late", "bad_check"),
    ("esi", "DECLARE d2 1 mensah=120 total=220", "bad_figures"),
  ] {
    expect rejection(caller, request) == reason
  }

  expect send("esi", "HISTORY d2") == "OK station=d2 versions=0"
}

fn declare_d4_and_crash() {
  (volta_had, checkers_had) = (feed_of("volta"), feed_of("esi"))
  expect declare("d4 2 {padded}") == "OK declared version=2 check=differs"
  if each(true, false) { scenarios.kill() } else { power_loss() }
  start([])
  reconnect("volta")

  mismatch = "MISMATCH station=d4 version=2 slips=wrong_digit:mensah,wrong_digit:total"
    + " | confirmed : {sheet} | declared : {padded}"
  expect feed_of("volta") == volta_had + ["23 {mismatch}"]
  expect feed_of("esi") == checkers_had + ["27 {mismatch}"]
  expect send("volta", "AUDIT volta")
    == "OK region=volta all=5 matches=0 differs=1 unverified=2 undeclared=1 waiting=1"
      + " | confirmed : {sheet} | declared : {padded}"
}

fn declare_all_night() {
  declare_three_stations()
  list_stations()
  dispute_d1_and_settle_it()
  confirm_d3_and_withdraw_it()
  replace_the_figures_for_d1()
  declare_before_any_reports()
  send_what_is_refused()
  declare_d4_and_crash()
}

test "declarations, disputes and corrections at several stations, and then a restart" {
  with_older_data(() => {
    declare_all_night()
    expect feed_of("volta")[..10].join("\n") == older_volta_feed.trim_end()
    expect feed_of("esi")[..15].join("\n") == older_checkers_feed.trim_end()
  })
}

// ## Moving a station

fn write_regions(regions: Str) {
  write_file("election.json", `{"columns": ["red", "blue"], "regions": {` + regions + "}}")
}

// Starts the broker again with these regions, and returns what it logs about stations.
fn restart_with(regions: Str) -> List<Text> {
  write_regions(regions)
  since = checkpoint()
  restart()
  since.log_lines().filter(line => line.contains("station"))
}

const v1_in_oti = `"volta": ["v2"], "oti": ["o1", "v1"]`

test "a station that isn't confirmed moves with its reports and versions, and nobody gets a notice" {
  with_server(() => {
    _ = send("a", "REPORT v1 ama a p1 {posted}\nREPORT v1 yaw a p4 {swapped}\nRETRACT v1 2")
    _ = send("b", "REPORT v1 kofi b a {posted}\nREPORT v1 kofi b p2 {unbalanced}")
    _ = send("esi", "STRIKE v1 3\nDECLARE v1 1 none\nDECLARE v1 2 {posted}")
    if each(true, false) { _ = send("c", "REPORT v1 abena c p3 {swapped}") }
    (had, notices) = (send("esi", "SHOW v1\nHISTORY v1"), feed_of("esi"))
    expect shown("v1", "stands")[..4] == ["yes", "no", "struck", "yes"]

    expect restart_with(v1_in_oti) == ["moved station v1 from volta to oti"]
    expect send("esi", "SHOW v1\nHISTORY v1") == had.replace("region=volta", "region=oti")
    expect feed_of("volta") == [] and feed_of("oti") == [] and feed_of("esi") == notices
  })
}

test "a confirmed station's tally and mismatch pass to its new desk, and both hear of a dispute" {
  mismatch = "MISMATCH station=v1 version=1 slips=swapped_columns:red/blue"
    + " | confirmed : {posted} | declared : {swapped}"
  with_server(() => {
    confirm("v1", posted)
    _ = declare("v1 1 {swapped}")
    _ = restart_with(v1_in_oti)
    expect shown("v1", "status") == ["confirmed"]
    expect send("volta", "TOTAL volta") == "OK {empty_volta}"
    expect send("oti", "TOTAL oti") == "OK region=oti stations=1 : {posted}"
    expect feed_of("esi") == ["1 {mismatch}"]

    _ = send("c", "REPORT v1 abena c p3 {swapped}")
    expect feed_of("volta") == [
      "1 {v1_confirmed}",
      "2 {mismatch}",
      "3 WITHDRAWN station=v1 : {posted} | {empty_volta}",
      "4 LAPSED station=v1 version=1 reason=withdrawn",
      "5 CONTESTED station=v1 : {posted}",
    ]
    expect feed_of("oti") == [
      "1 CONFIRMED station=v1 : {posted} | region=oti stations=1 : {posted}",
      "2 {mismatch}",
      "3 DISPUTED station=v1 : {posted} | region=oti stations=0 : {zero}",
      "4 LAPSED station=v1 version=1 reason=disputed",
    ]
    expect headlines("esi") == ["MISMATCH", "DISAGREEMENT", "LAPSED"]
  })
}

test "a region's last station can move away and come back, and its desk is told meanwhile" {
  with_server(() => {
    confirm("o1", posted)
    emptied = `"volta": ["v1", "v2", "o1"], "oti": []`
    expect restart_with(emptied) == ["moved station o1 from oti to volta"]
    expect restart_with(emptied) == []
    expect headlines("oti") == ["CONFIRMED", "WITHDRAWN"]
    expect send("oti", "TOTAL oti") == "OK region=oti stations=0 : {zero}"
    expect send("oti", "AUDIT oti")
      == "OK region=oti all=0 matches=0 differs=0 unverified=0 undeclared=0 waiting=0"
        + " | confirmed : {zero} | declared : {zero}"

    expect restart_with(`"volta": ["v1", "v2"], "oti": ["o1"]`)
      == ["moved station o1 from volta to oti"]
    expect headlines("oti") == ["CONFIRMED", "WITHDRAWN", "CONFIRMED"]
    expect headlines("volta") == ["CONFIRMED", "WITHDRAWN"]
  })
}

test "a change of case or of order in the election file is no move" {
  with_server(() => {
    confirm("v1", posted)
    expect restart_with(`"OTI": ["o1"], "Volta": ["v2", "V1"]`) == []
    expect feed_of("volta") == ["1 {v1_confirmed}"]
  })
}

// ## A night's moves, which go on from its declarations

fn write_files(regions: Map<Text, Text>) {
  write_file("election.json", election_with(regions))
  write_file("tokens", tokens_with(Set.of(regions.values()).keys()))
}

// Returns what the broker logs about stations.
fn start_with(regions: Map<Text, Text>) -> List<Text> {
  write_files(regions)
  since = checkpoint()
  start([])
  for name in teams + others { reconnect(name) }
  since.log_lines().filter(line => line.contains("station"))
}

const volta_without_d10 = "OK region=volta all=4 matches=0 differs=1 unverified=1 undeclared=1"
  + " waiting=1 | confirmed : {sheet} | declared : {padded}"

fn move_d10_to_oti(edit regions: Map<Text, Text>) {
  regions["d10"] = "oti"
  expect start_with(regions) == ["moved station d10 from volta to oti"]
  expect send("esi", "SHOW d10") == """
    OK station=d10 region=oti status=pending reports=1
    report=1 stands=yes voice=1 observer=ama team=eagles source=ama-photo : {sheet}
    """
  expect send("esi", "HISTORY d10") == "OK station=d10 versions=1\nversion=1 by=esi : {sheet}"

  expect send("volta", "AUDIT volta") == volta_without_d10
  expect send("oti", "AUDIT oti")
    == "OK region=oti all=502 matches=0 differs=0 unverified=2 undeclared=0 waiting=500"
      + " | confirmed : {no_sums} | declared : {no_sums}"
  expect send("oti", "LIST oti unverified").lines()[1..] == [
    "station=d10 version=1 | declared : {sheet}",
    "station=e001 version=32 | declared : {sheet}",
  ]
  expect send("volta", "LIST volta unverified").lines()[1..]
    == ["station=d3 version=1 | declared : {miscopied}"]
}

fn confirm_d10_in_oti() {
  expect report("d10 ama eagles ama-photo {sheet}")
    == "OK repeat report=1 adds_up=yes status=pending"
  expect report("d10 kofi lions kofi-photo {sheet}")
    == "OK recorded report=2 adds_up=yes status=confirmed"
  expect feed_of("oti") == ["1 CONFIRMED station=d10 : {sheet} | region=oti stations=1 : {sheet}"]
}

fn expect_e001_in_volta_and_e002_in_bono() {
  sign_in("bono")
  expect send("bono", "AUDIT bono")
    == "OK region=bono all=1 matches=0 differs=0 unverified=0 undeclared=0 waiting=1"
      + " | confirmed : {no_sums} | declared : {no_sums}"
  scenarios.close("bono")

  expect send("volta", "LIST volta unverified").lines()[1..] == [
    "station=d3 version=1 | declared : {miscopied}",
    "station=e001 version=32 | declared : {sheet}",
  ]
  expect rejection("esi", "DECLARE e001 33 {sheet}") == "station_full"
}

fn move_two_stations_and_crash(edit regions: Map<Text, Text>) {
  regions["e001"] = "volta"
  regions["e002"] = "bono"
  expect start_with(regions)
    == ["moved station e001 from oti to volta", "moved station e002 from oti to bono"]
  expect_e001_in_volta_and_e002_in_bono()

  scenarios.kill()
  expect start_with(regions) == []
  expect_e001_in_volta_and_e002_in_bono()
}

fn leave_out_a_station_and_a_region(regions: Map<Text, Text>) {
  var without_e501 = copy regions, without_bono = copy regions
  without_e501["e003"] = "volta"
  without_e501.swap_remove("e501")
  without_bono["e002"] = "oti"

  send_sigterm()
  for (refused, named) in [(without_e501, "station e501"), (without_bono, "region bono")] {
    write_files(refused)
    outcome = run_command(arguments)
    expect outcome.exit_code == 2 and outcome.stderr.contains(named)
    expect not outcome.stderr.contains("moved")
  }

  expect start_with(regions) == []
  expect_e001_in_volta_and_e002_in_bono()
}

fn move_e001_back(edit regions: Map<Text, Text>) {
  regions["e001"] = "oti"
  expect start_with(regions) == ["moved station e001 from volta to oti"]
  expect send("oti", "AUDIT oti")
    == "OK region=oti all=501 matches=1 differs=0 unverified=1 undeclared=0 waiting=499"
      + " | confirmed : {sheet} | declared : {sheet}"
  expect send("volta", "AUDIT volta") == volta_without_d10
  expect send("esi", "HISTORY e001").starts_with("OK station=e001 versions=32\n")
}

fn move_all_night(edit regions: Map<Text, Text>) {
  move_d10_to_oti(edit regions)
  confirm_d10_in_oti()
  move_two_stations_and_crash(edit regions)
  leave_out_a_station_and_a_region(regions)
  move_e001_back(edit regions)
}

test "stations move to another region, to a new one and back, and two starts are refused" {
  with_older_data(() => {
    declare_all_night()
    volta_had = feed_of("volta")
    var regions = first_regions()
    move_all_night(edit regions)
    expect volta_had.size == 23 and feed_of("volta") == volta_had
  })
}

test "a station can move in the very start that gives an older broker's data its audit" {
  var regions = first_regions()
  regions["d1"] = "oti"
  with_older_data_in(regions, () => {
    expect send("esi", "LIST oti undeclared").lines()[1..]
      == ["station=d1 version=0 status=confirmed reports=4 | confirmed : {sheet}"]
    expect send("volta", "AUDIT volta").contains(" all=4 ")
    expect feed_of("oti") == ["1 CONFIRMED station=d1 : {sheet} | region=oti stations=1 : {sheet}"]
    expect feed_of("volta")[10..]
      == ["11 WITHDRAWN station=d1 : {sheet} | region=volta stations=1 : {sheet}"]
  })
}

// ## A night's disputes, which go on from its moves

fn feed_sizes() -> List<Int> {
  ["volta", "oti", "bono", "esi"].map(name => feed_of(name).size)
}

fn dispute_d3_twice(edit regions: Map<Text, Text>) {
  for station in ["d11", "d12", "d13"] { regions[station] = "volta" }
  expect start_with(regions) == [] and feed_sizes() == [23, 1, 0, 27]

  expect report("d3 efua hawks efua-photo {crossed}")
    == "OK recorded report=5 adds_up=yes status=disputed"
  expect send("volta", "TOTAL volta")
    == "OK region=volta stations=2 : mensah=240 owusu=196 rejected=4 total=440"
  expect send("hawks", "RETRACT d3 5").ends_with("status=pending")
  expect report("d3 efua hawks efua-notes {crossed}").ends_with("status=disputed")
  expect feed_of("volta")[23..] == ["24 CONTESTED station=d3 : {sheet}"]
}

fn correct_a_report_at_d11() {
  _ = report("d11 ama eagles ama-photo {sheet}")
  _ = report("d11 kofi lions kofi-photo {sheet}")
  _ = send("lions", "RETRACT d11 2")
  _ = report("d11 kofi lions kofi-photo {crossed}")
  expect feed_of("volta")[26..] == ["27 CONTESTED station=d11 : {sheet}"]

  _ = send("lions", "RETRACT d11 3")
  _ = report("d11 kofi lions kofi-notes {sheet}")
  _ = report("d11 efua hawks efua-photo {crossed}")
  expect headlines("volta")[24..]
    == ["CONFIRMED", "WITHDRAWN", "CONTESTED", "CONFIRMED", "DISPUTED"]
}

fn move_d12_and_dispute_it(edit regions: Map<Text, Text>) {
  _ = report("d12 ama eagles ama-photo {sheet}")
  _ = report("d12 kofi lions kofi-photo {sheet}")
  regions["d12"] = "oti"
  _ = start_with(regions)
  expect headlines("volta")[29..] == ["CONFIRMED", "WITHDRAWN"]

  _ = report("d12 efua hawks efua-photo {crossed}")
  _ = send("hawks", "RETRACT d12 3")
  expect feed_of("volta")[31..] == ["32 CONTESTED station=d12 : {sheet}"]
  expect headlines("oti")[1..] == ["CONFIRMED", "DISPUTED", "CONFIRMED"]
  expect feed_of("bono") == []
}

fn refuse_kofi_at_d13_and_crash() {
  _ = report("d13 yaw hawks kofi-photo {crossed}")
  _ = send("hawks", "RETRACT d13 1")
  _ = report("d13 ama eagles ama-photo {sheet}")
  _ = report("d13 kojo owls kojo-photo {sheet}")
  expect report("d13 kofi lions kofi-photo {crossed}").starts_with("ERR retracted ")
  if each(true, false) { scenarios.kill() } else { power_loss() }
  start([])
  for name in teams + others { reconnect(name) }

  for names in ["kofi lions kofi-photo", "adjoa lions yaw", "yaw hawks kofi-photo"] {
    expect feed_of("esi")[37..] == [
      "38 REFUSED station=d13 status=confirmed blocked_by=1"
        + " | observer=kofi team=lions source=kofi-photo : {crossed}",
    ]
    expect report("d13 {names} {crossed}").starts_with("ERR retracted ")
  }

  expect feed_sizes() == [33, 4, 0, 38]
  expect send("esi", "SHOW d13").contains(" status=confirmed reports=3\n")
}

fn refuse_abla_and_hear_kofi() {
  _ = send("esi", "STRIKE d13 1")
  expect report("d13 abla snakes yaw {crossed}").starts_with("ERR retracted ")
  expect feed_of("esi")[39..] == [
    "40 REFUSED station=d13 status=confirmed blocked_by=1"
      + " | observer=abla team=snakes source=yaw : {crossed}",
  ]
  expect report("d13 kofi lions kofi-notes {crossed}")
    == "OK recorded report=4 adds_up=yes status=disputed"
  expect feed_of("volta")[33].starts_with("34 DISPUTED station=d13 ")
}

test "desks hear once of disputes after withdrawals, and checkers once of refused dissent" {
  with_older_data(() => {
    var regions = first_regions()
    declare_all_night()
    move_all_night(edit regions)
    dispute_d3_twice(edit regions)
    correct_a_report_at_d11()
    move_d12_and_dispute_it(edit regions)
    refuse_kofi_at_d13_and_crash()
    refuse_abla_and_hear_kofi()
  })
}

// ## A region that was emptied by the first start on older data

// The broker from before there was CONTESTED made that start, with all four stations in Oti. Hawks
// then disputed d1, and owls confirmed d3 and retracted their report. It saved these files.
const emptied_state_0: [u8] = embed "../test/emptied_region/state.0"
const emptied_state_1: [u8] = embed "../test/emptied_region/state.1"

fn with_volta_emptied(state_0: [u8], state_1: [u8], scenario: fn()) {
  stations = `{"columns": ["mensah", "owusu", "rejected"],`
    + ` "regions": {"volta": [], "oti": ["d1", "d2", "d3", "d4"]}}`
  with_data(state_0, state_1, stations, scenario)
}

test "an emptied region has an audit and lists, whichever broker made that start" {
  (state_0, state_1) = each((older_state_0, older_state_1), (emptied_state_0, emptied_state_1))
  with_volta_emptied(state_0, state_1, () => {
    if each(false, true) { start([]) }
    for caller in ["volta", "esi"] {
      reconnect(caller)
      expect send(caller, "AUDIT volta")
        == "OK region=volta all=0 matches=0 differs=0 unverified=0 undeclared=0 waiting=0"
          + " | confirmed : {no_sums} | declared : {no_sums}"
      expect send(caller, "LIST volta differs") == "OK region=volta check=differs lines=0 more=no"
    }

    expect rejection("esi", "AUDIT nowhere") == "no_such_region"
  })
}

test "a withdrawal that an earlier broker saved is contested by the next dispute to begin" {
  with_volta_emptied(emptied_state_0, emptied_state_1, () => {
    // D1 was disputed already.
    expect report("d1 kojo owls kojo-photo {crossed}").ends_with("status=disputed")
    expect feed_of("volta").size == 12 and feed_of("oti").size == 5

    for station in ["d3", "d4"] { _ = report("{station} efua hawks efua-photo {crossed}") }
    _ = send("hawks", "RETRACT d1 5")
    expect send("owls", "RETRACT d1 6").ends_with("status=confirmed")
    _ = report("d1 efua hawks efua-notes {crossed}")
    expect feed_of("volta")[12..]
      == ["13 CONTESTED station=d4 : {sheet}", "14 CONTESTED station=d1 : {sheet}"]
    expect feed_of("oti")[5] == "6 CONTESTED station=d3 : {sheet}"
    expect headlines("oti")[6..] == ["DISPUTED", "CONFIRMED", "DISPUTED"]
  })
}

// ## What a team can learn

// Team c tries every kind of request, at stations where other teams' reports are pending,
// confirmed, disputed and retracted. Returns all that it's sent.
fn replies_to_a_spy(observer: Str, figures: Str, rival: Str, declared: Str? = none) -> List<Text> {
  var replies = List<Text>()
  with_server(() => {
    for station in ["v1", "v2", "o1"] {
      _ = send("a", "REPORT {station} {observer} a {observer}-photo {figures}")
      if declared is some(official) { expect declare("{station} 1 {official}").starts_with("OK") }
    }

    expect send("b", "REPORT v2 kofi b p2 {figures}").ends_with("status=confirmed")
    expect send("b", "REPORT o1 kofi b p2 {rival}").ends_with("status=disputed")
    _ = send("b", "REPORT v1 kofi b p2 {rival}\nRETRACT v1 2")

    for station in ["v1", "v2", "o1"] {
      for request in [
        "REPORT {station} yaw c p3 {unbalanced}",
        "REPORT {station} yaw c b {posted}",
        "REPORT {station} yaw c b {posted}",
        "REPORT {station} yaw a a {posted}",
        "RETRACT {station} 1",
        "RETRACT {station} 4",
        "RETRACT {station} 5",
        "STRIKE {station} 1",
        "SHOW {station}",
        "TOTAL volta",
        "FOLLOW 0",
        "DECLARE {station} 1 {posted}",
        "HISTORY {station}",
        "AUDIT volta",
        "LIST volta undeclared",
      ] {
        replies.push(send("c", request))
      }
    }

    // This sends notices to a desk and the checkers.
    expect send("a", "RETRACT v2 1").ends_with("status=pending")
    replies.push(receive("c"))
  })

  replies
}

test "a team is sent the same bytes, whatever figures and names the other teams gave" {
  replies = replies_to_a_spy("ama", "red=1 blue=2 total=3", "red=2 blue=1 total=3")
  expect replies
    == replies_to_a_spy("abena", "red=120 blue=97 total=217", "red=4000 blue=0 total=4000")
  expect replies.count(reply => reply.starts_with("OK")) == 12
}

test "a team is sent the same bytes, whatever has been declared" {
  theirs = "red=1 blue=2 total=3"
  declared = each(theirs, posted, swapped, "none")
  expect replies_to_a_spy("ama", theirs, swapped, declared)
    == replies_to_a_spy("ama", theirs, swapped)
}

test "a team that can't file a report can't test guesses at a retracted one" {
  with_server(() => {
    _ = send("a", "REPORT v1 ama a p1 {posted}\nRETRACT v1 1")
    for number in 0..32 { _ = send("b", "REPORT v1 kofi b b{number} {unbalanced}") }
    for guess in [swapped, posted] {
      expect rejection("b", "REPORT v1 kofi b a {guess}") == "over_quota"
    }

    expect not headlines("esi").has("REFUSED")
  })
}

// test/short_of_memory.py and test/little_room.py have the other reasons that a report can't be
// saved.
test "while the disk is failing, a right guess at a retracted report looks like a wrong one" {
  with_server(() => {
    _ = send("a", "REPORT v1 ama a p1 {posted}\nRETRACT v1 1")
    set_disk_fault(each(scenarios.DiskFault.full, :error))
    pause = each(0s, 20s)
    for guess in [swapped, posted, swapped, posted] {
      expect rejection("b", "REPORT v1 kofi b a {guess}") == "try_again"
      wait(pause)
    }

    set_disk_fault(:ok)
    wait(1m)
    expect rejection("b", "REPORT v1 kofi b a {posted}") == "retracted"
  })
}

// ## Desks

const v1_confirmed = "CONFIRMED station=v1 : {posted} | region=volta stations=1 : {posted}"
const empty_volta = "region=volta stations=0 : red=0 blue=0 total=0"

test "every desk of a region hears of a confirmation once, and of a dispute hours later" {
  with_server(() => {
    expect send("volta-2", "AUTH test-token-for-volta") == "OK desk=volta"
    for desk in ["volta", "volta-2", "oti"] {
      expect send(desk, "FOLLOW 0") == "OK following latest=0"
    }

    _ = send("a", "REPORT v1 ama a p1 {posted}")
    expect receive("volta") == ""

    _ = send("b", "REPORT v1 kofi b p2 {posted}")
    _ = send("b", "REPORT v1 yaw b p2 {posted}")
    for desk in ["volta", "volta-2"] { expect receive(desk) == "1 {v1_confirmed}" }

    wait(2h)
    reconnect("c")
    _ = send("c", "REPORT v1 abena c p3 {swapped}")
    for desk in ["volta", "volta-2"] {
      expect receive(desk) == "2 DISPUTED station=v1 : {posted} | {empty_volta}"
    }

    expect receive("oti") == ""
  })
}

test "a desk that was offline hears of the dispute when it's back, even after a restart" {
  with_server(() => {
    confirm("v1", posted)
    expect send("volta", "FOLLOW 0") == "OK following latest=1\n1 {v1_confirmed}"
    reconnect("volta")
    _ = send("c", "REPORT v1 abena c p3 {swapped}")

    power_loss()
    restart()
    expect rejection("volta", "FOLLOW 3") == "no_such_notice"
    expect send("volta", "FOLLOW 1")
      == "OK following latest=2\n2 DISPUTED station=v1 : {posted} | {empty_volta}"
    expect send("volta", "TOTAL volta") == "OK {empty_volta}"

    _ = send("esi", "RETRACT v1 3")
    expect receive("volta") == "3 {v1_confirmed}"
  })
}

test "a tally is withdrawn if it loses a voice, by a retraction or a merger" {
  with_server(() => {
    confirm("v1", posted)
    _ = send("volta", "FOLLOW 1")
    _ = send("a", each("RETRACT v1 1", "REPORT v1 yaw a p2 {posted}"))
    expect receive("volta") == "2 WITHDRAWN station=v1 : {posted} | {empty_volta}"
  })
}

test "a desk hears nothing of figures that were never confirmed, and a team has no feed" {
  with_server(() => {
    _ = send("a", "REPORT v1 ama a p1 {posted}")
    _ = send("c", "REPORT v1 abena c p3 {swapped}")
    expect send("volta", "FOLLOW 0") == "OK following latest=0"
    expect rejection("a", "FOLLOW 0") == "forbidden"
  })
}

test "a desk that's more than a batch behind gets every notice, in order" {
  with_server(() => {
    confirm("v1", posted)
    for number in 3..23 {
      _ = send("c", "REPORT v1 abena c p{number} {swapped}\nRETRACT v1 {number}")
    }

    numbers = send("volta", "FOLLOW 0").lines()[1..].map(line => line.cut(' ').0.to_int())
    expect numbers == List.filled_by(41, i => some(i + 1))
  })
}

// ## Checkers

test "checkers hear of each disagreement, with its likely slips, and of how it ends" {
  with_server(() => {
    expect send("esi", "FOLLOW 0") == "OK following latest=0"
    confirm("v1", posted)
    expect receive("esi") == ""

    first = "report=1 observer=ama team=a source=p1 : {posted}"
    third = "report=3 observer=abena team=c source=p3 : {unbalanced}"
    for _ in 0..2 { _ = send("c", "REPORT v1 abena c p3 {unbalanced}") }
    expect receive("esi") == """
      1 UNBALANCED station=v1 status=confirmed sum=200 | {third}
      2 DISAGREEMENT station=v1 status=confirmed slips=swapped_digits:red | {third} | {first}
      """

    fourth = "report=4 observer=yaw team=c source=p4 : {swapped}"
    _ = send("c", "REPORT v1 yaw c p4 {swapped}")
    for _ in 0..2 { _ = send("c", "RETRACT v1 4") }
    expect receive("esi") == """
      3 DISAGREEMENT station=v1 status=disputed slips=swapped_columns:red/blue | {fourth} | {first}
      4 RETRACTED station=v1 status=confirmed by=c | {fourth}
      """
  })
}

test "checkers hear of a report that merges two voices" {
  with_server(() => {
    confirm("v1", posted)
    _ = send("a", "REPORT v1 yaw a p2 {posted}")
    expect send("esi", "FOLLOW 0") == """
      OK following latest=1
      1 MERGED station=v1 status=pending | report=3 observer=yaw team=a source=p2 : {posted}
      """
  })
}

test "several slips are listed together" {
  with_server(() => {
    confirm("v1", posted)
    _ = send("c", "REPORT v1 abena c p3 red=12 blue=41 total=278")
    expect send("esi", "FOLLOW 0")
      .contains(" slips=missing_digit:red,unexplained:blue,wrong_digit:total ")
  })
}

// ## Races and failures

test "when three teams report at once, each report is kept and the station is counted once" {
  with_server(() => {
    _ = send("volta", "FOLLOW 0")
    replies = simulate(only: [], () => {
      tasks.map(["a", "b", "c"], team => send(team, "REPORT v1 o-{team} {team} p-{team} {posted}"))
    })

    expect replies.sorted() == [
      "OK recorded report=1 adds_up=yes status=pending",
      "OK recorded report=2 adds_up=yes status=confirmed",
      "OK recorded report=3 adds_up=yes status=confirmed",
    ]
    expect receive("volta") == "1 {v1_confirmed}"
  })
}

test "a desk that starts to follow just as a dispute arrives doesn't miss it" {
  with_server(() => {
    confirm("v1", posted)
    (reply, _) = simulate(only: [], () => {
      tasks.all(() => send("volta", "FOLLOW 0"), () => send("c", "REPORT v1 abena c p3 {swapped}"))
    })

    expect "{reply}\n{receive("volta")}".trim_end().lines()[1..]
      == ["1 {v1_confirmed}", "2 DISPUTED station=v1 : {posted} | {empty_volta}"]
  })
}

test "while a report is being saved, its repeat isn't acknowledged and its desk isn't told" {
  with_server(() => {
    expect send("yaw", "AUTH another-token-for-a") == "OK team=a"
    _ = send("volta", "FOLLOW 0")
    _ = send("b", "REPORT v1 kofi b p2 {posted}")

    set_disk_fault(:slow(5s))
    for connection in ["a", "yaw"] {
      expect write_bytes(connection, "REPORT v1 ama a p1 {posted}\n", 500ms).bytes().is_empty()
    }

    expect receive("volta") == ""

    wait(20s)
    expect receive("a") == "OK recorded report=2 adds_up=yes status=confirmed"
    expect receive("yaw") == "OK repeat report=2 adds_up=yes status=confirmed"
    expect receive("volta") == "1 {v1_confirmed}"
  })
}

test "whatever fails, a dispute is saved whole or not at all, and it's safe to send again" {
  with_server(() => {
    confirm("v1", posted)
    dissent = "REPORT v1 abena c p3 {swapped}"
    reply = simulate(() => send("c", dissent))

    for name in ["c", "volta", "esi"] { reconnect(name) }
    expect send("esi", "SHOW v1").contains("status=disputed reports=3")
      or not reply.starts_with("OK")

    wait(10s)  // A request whose connection broke may still be on its way to a slow disk.
    was_saved = send("esi", "SHOW v1").contains("status=disputed reports=3")
    expect was_saved or not reply.starts_with("OK")
    expect (send("volta", "TOTAL volta") == "OK {empty_volta}") == was_saved

    outcome = if was_saved { "repeat" } else { "recorded" }
    expect send("c", dissent) == "OK {outcome} report=3 adds_up=yes status=disputed"
    expect send("volta", "FOLLOW 1")
      == "OK following latest=2\n2 DISPUTED station=v1 : {posted} | {empty_volta}"
    expect send("esi", "FOLLOW 0").starts_with("OK following latest=1\n1 DISAGREEMENT")
  })
}

test "when a team's volunteers are refused at once, the checkers hear of just one" {
  with_server(() => {
    _ = send("b", "REPORT v1 kofi b p1 {posted}\nRETRACT v1 1")
    sign_in_as("yaw", "a")
    replies = simulate(only: [], () => {
      tasks.map(
        ["a", "yaw"],
        volunteer => rejection(volunteer, "REPORT v1 {volunteer} a p1 {posted}"),
      )
    })

    expect replies.all(reply => reply == "retracted")
    expect headlines("esi") == ["RETRACTED", "REFUSED"]
  })
}

test "whatever fails, the checkers' notice is saved before a refusal, and it's safe to send again" {
  with_server(() => {
    _ = send("b", "REPORT v1 kofi b p1 {posted}\nRETRACT v1 1")
    dissent = "REPORT v1 ama a p1 {posted}"
    reply = simulate(() => rejection("a", dissent))

    power_loss()
    restart()
    expect headlines("esi").has("REFUSED") or reply != "retracted"
    expect rejection("a", dissent) == "retracted"
    expect headlines("esi") == ["RETRACTED", "REFUSED"]
  })
}

test "when two checkers send the same version at once, neither overwrites the other" {
  with_older_data(() => {
    sent = [("esi", crossed), ("abena", each(crossed, padded))]
    replies = simulate(only: [], () => {
      tasks.map(sent, ((checker, figures)) => send(checker, "DECLARE d1 1 {figures}"))
    })

    first = replies.find("OK declared version=1 check=differs") else panic("one is taken")
    expect replies[1 - first].starts_with(
      if sent[0].1 == sent[1].1 {
        "OK repeat version=1 check=differs"
      } else {
        "ERR wrong_version "
      }
    )
    expect send("esi", "HISTORY d1")
      == "OK station=d1 versions=1\nversion=1 by={sent[first].0} : {sent[first].1}"
    expect headlines("volta")[10..] == ["MISMATCH"]
  })
}

test "when a declaration, a dispute and an audit come at once, no mismatch is left standing" {
  with_server(() => {
    confirm("v1", posted)
    requests = [
      ("esi", "DECLARE v1 1 {swapped}"),
      ("c", "REPORT v1 abena c p3 {swapped}"),
      ("volta", "AUDIT volta"),
    ]
    replies = simulate(only: [], () => {
      tasks.map(requests, ((connection, request)) => send(connection, request))
    })

    nothing = "waiting=1 | confirmed : {zero} | declared : {zero}"
    if replies[0].ends_with("check=differs") {
      expect headlines("volta") == ["CONFIRMED", "MISMATCH", "DISPUTED", "LAPSED"]
      expect headlines("esi") == ["MISMATCH", "DISAGREEMENT", "LAPSED"]
    } else {
      expect replies[0] == "OK declared version=1 check=unverified"
      expect headlines("volta") == ["CONFIRMED", "DISPUTED"]
      expect headlines("esi") == ["DISAGREEMENT"]
    }

    // The audit shows one moment: before both, between them or after both.
    expect [
      "differs=0 unverified=0 undeclared=1 {nothing}",
      if replies[0].ends_with("check=differs") {
        "differs=1 unverified=0 undeclared=0 waiting=1 | confirmed : {posted} | declared : {swapped}"
      } else {
        "differs=0 unverified=0 undeclared=0 waiting=2 | confirmed : {zero} | declared : {zero}"
      },
      "differs=0 unverified=1 undeclared=0 {nothing}",
    ].any(moment => replies[2] == "OK region=volta all=2 matches=0 {moment}")
  })
}

test "whatever fails, a version is saved with its notices or not at all, and it's safe to send again" {
  with_server(() => {
    confirm("v1", posted)
    _ = declare("v1 1 {swapped}")
    reply = simulate(() => declare("v1 2 {unbalanced}"))

    power_loss()
    restart()
    was_saved = send("esi", "HISTORY v1").starts_with("OK station=v1 versions=2\n")
    expect was_saved or not reply.starts_with("OK")
    expect send("volta", "AUDIT volta").ends_with(if was_saved { unbalanced } else { swapped })
    expect feed_of("esi").size == 1 + 2 * Int(was_saved)

    outcome = if was_saved { "repeat" } else { "declared" }
    expect declare("v1 2 {unbalanced}") == "OK {outcome} version=2 check=differs"
    expect headlines("volta") == ["CONFIRMED", "MISMATCH", "LAPSED", "MISMATCH"]
    expect headlines("esi") == ["MISMATCH", "LAPSED", "MISMATCH"]
  })
}

// A command isn't started again after a fault, as the scene's own broker would be.
test "whatever fails, a start makes all of its moves or none, and logs none that it didn't make" {
  set_time_limit(120s)
  with_server(() => {
    confirm("v1", posted)
    _ = declare("v1 1 {swapped}")
    _ = send("a", "REPORT o1 ama a p1 {posted}")
    had = send("esi", "SHOW v1\nHISTORY v1\nSHOW o1")
    send_sigterm()

    write_regions(`"volta": ["o1", "v2"], "oti": ["v1"]`)
    broker = simulate(() => {
      process = scenarios.start_command(arguments)
      wait(1s)
      process
    })

    // The first file then undoes whichever moves were saved.
    power_loss()
    undone = restart_with(`"volta": ["v1", "v2"], "oti": ["o1"]`)
    expect send("esi", "SHOW v1\nHISTORY v1\nSHOW o1") == had
    if undone.is_empty() {
      expect not broker.stderr().contains("moved") and not broker.stdout().contains("listening")
      expect headlines("volta") == ["CONFIRMED", "MISMATCH"] and headlines("oti") == []
    } else {
      there_and_back: List<Text> = ["CONFIRMED", "MISMATCH", "WITHDRAWN", "LAPSED"]
      expect undone == ["moved station v1 from oti to volta", "moved station o1 from volta to oti"]
      expect headlines("volta") == there_and_back + ["CONFIRMED", "MISMATCH"]
      expect headlines("oti") == there_and_back
    }
  })
}

// ## Bad input

test "a line that isn't a command closes the connection, and the lines after it aren't run" {
  with_server(() => {
    reply = write_bytes("esi", "HELLO\nSHOW v1\n", 1s)
    expect reply.bytes() == "ERR unknown_command there's no such command\n"
    expect reply.is_closed()
  })
}

test "a name that isn't ASCII is refused as such in any encoding, and the next report is filed" {
  letter: List<u8> = each([0xc3, 0xad], [0xed])  // í in UTF-8 and in Latin-1
  with_server(() => {
    requests = concat(["REPORT v1 kof", letter, " a p1 {posted}\nREPORT v2 ama a p2 {posted}\n"])
    replies = write_bytes("a", requests, 1s).bytes().utf8_lossy()
    expect replies.starts_with("ERR bad_name ")
    expect replies.ends_with("\nOK recorded report=1 adds_up=yes status=pending\n")
  })
}

test "a line that's too long closes the connection" {
  with_server(() => {
    reply = write_bytes("esi", "SHOW {"v".repeat(5_000)}\n", 1s)
    expect reply.bytes().starts_with("ERR too_long")
    expect reply.is_closed()
  })
}
