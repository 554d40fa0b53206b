// These tests run the real main on a simulated network, disk and clock.
import random
import tasks
import server/scenarios {
  checkpoint, power_loss, set_disk_fault, run_command, send_sigterm, start, wait, write_bytes,
  write_file,
}
import ./scenes/client {
  declare, feed_of, headlines, receive, reconnect, rejection, report, send, shown, sign_in,
  sign_in_as,
}

with scenarios

const arguments = "--listen 127.0.0.1:8090 --election election.json --tokens tokens --data data"

const election_file =
  `{"quorum": 2, "columns": ["red", "blue"], "regions": {"volta": ["v1", "v2"], "oti": ["o1"]}}`

const tokens_file = """
  a 1 test-token-for-a
  a 1 another-token-for-a
  b 1 test-token-for-b
  c 1 test-token-for-c
  volta 2 test-token-for-volta
  oti 2 test-token-for-oti
  esi 3 test-token-for-esi
  """

const everyone: List<Text> = ["a", "b", "c", "volta", "oti", "esi"]

const posted = "red=120 blue=98 total=218"
const swapped = "red=98 blue=120 total=218"
const unbalanced = "red=102 blue=98 total=218"

fn with_server(scenario: fn()) {
  scenarios.run(
    main,
    settings: arguments.words().list(),
    files: [("election.json", election_file), ("tokens", tokens_file)],
    () => {
      for name in everyone { sign_in(name) }
      scenario()
    },
  )
}

fn restart() {
  start([])
  for name in everyone { reconnect(name) }
}

// ## Starting and stopping

test "the stations come from the election file" {
  with_server(() => {
    expect send("esi", "show V1") == "OK station=v1 region=volta status=pending reports=0"
    expect rejection("esi", "SHOW v3") == "no_such_station"
  })
}

test "a restart may add a station" {
  with_server(() => {
    write_file("election.json", election_file.replace(`"v2"`, `"v2", "v3"`))
    restart()
    expect send("esi", "SHOW v3").starts_with("OK station=v3 region=volta")
  })
}

test "a restart can't change the quorum or the columns, or drop a region or a station" {
  with_server(() => {
    (was, now) = each(
      (`"quorum": 2`, `"quorum": 3`),
      (`"red", "blue"`, `"blue", "red"`),
      (`"oti"`, `"bono"`),
      (`"v1", "v2"`, `"v1"`),
    )
    send_sigterm()
    write_file("election.json", election_file.replace(was, now))
    write_file("tokens", tokens_file.replace("oti 2", "volta 2"))  // No desk needs Oti to exist.
    outcome = run_command(arguments)
    expect outcome.exit_code == 2
    expect outcome.stderr.contains("--election")
  })
}

test "a region's misspelled name can be corrected once the broker has refused it" {
  with_server(() => {
    send_sigterm()
    write_file("tokens", "{tokens_file}\nbono 2 test-token-for-bono\n")
    write_file("election.json", election_file.replace(`"oti"`, `"bonno": ["b1"], "oti"`))
    expect run_command(arguments).stderr.contains("desk bono isn't named after a region")

    write_file("election.json", election_file.replace(`"oti"`, `"bono": ["b1"], "oti"`))
    since = checkpoint()
    start([])
    expect since.exit_codes() == []
    expect send("bono", "AUTH test-token-for-bono") == "OK desk=bono"
  })
}

test "a start that's refused for any of its files leaves the election as it was" {
  grown = election_file.replace(`"v2"`, `"v2", "v3"`)
  with_server(() => {
    send_sigterm()
    write_file("election.json", grown)
    var flags = copy arguments
    match each("no tokens", "bad line", "bad role", "dropped station", "no key", "bad key") {
      "no tokens" => scenarios.remove_file("tokens")
      "bad line" => write_file("tokens", "{tokens_file}\nd\n")
      "bad role" => write_file("tokens", "{tokens_file}\nd 4 one-more-test-token\n")
      "dropped station" => write_file("election.json", grown.replace(`"v1", `, ""))
      "no key" => flags.add(" --certificate tokens")
      else => flags.add(" --certificate tokens --key tokens")
    }

    expect run_command(flags).exit_code == 2

    write_file("election.json", election_file)
    write_file("tokens", tokens_file)
    since = checkpoint()
    start([])
    expect since.exit_codes() == []
    reconnect("esi")
    expect rejection("esi", "SHOW v3") == "no_such_station"
  })
}

test "a shutdown doesn't wait for an idle client or a follower" {
  with_server(() => {
    expect send("volta", "FOLLOW 0").starts_with("OK")
    expect send("esi", "SHOW v1").starts_with("OK")
    since = checkpoint()
    send_sigterm()
    expect since.exit_codes() == [0]
    expect checkpoint().at - since.at < 1000
  })
}

// ## Who may do what

test "a connection that doesn't begin with a good token is closed" {
  with_server(() => {
    (first_line, reason) =
      each(("AUTH test-token-for-z", "bad_token"), ("SHOW v1", "not_signed_in"))
    reply = write_bytes("stranger", "{first_line}\nAUTH test-token-for-esi\n", 1s)
    expect reply.bytes().starts_with("ERR {reason}") and not reply.bytes().contains("OK")
    expect reply.is_closed()
  })
}

test "a team may have several tokens" {
  with_server(() => {
    expect send("yaw", "AUTH another-token-for-a") == "OK team=a"
  })
}

test "only a team can report, and only as itself" {
  with_server(() => {
    expect rejection("a", "REPORT v1 kofi b p2 {posted}") == "forbidden"
    expect rejection("volta", "REPORT v1 kofi volta p2 {posted}") == "forbidden"
    expect rejection("esi", "REPORT v1 esi esi p2 {posted}") == "forbidden"
  })
}

test "only a checker can read reports" {
  with_server(() => {
    expect rejection(each("a", "volta"), "SHOW v1") == "forbidden"
  })
}

test "each request is granted to those whom README.md names, and forbidden to everyone else" {
  (request, allowed) = each(
    ("REPORT v1 yaw a p3 {posted}", "a"),
    ("REPORT v1 a b a {swapped}", "b"),
    ("REPORT v1 yaw volta p3 {posted}", ""),
    ("REPORT v1 yaw esi p3 {posted}", ""),
    ("RETRACT v1 1", "a esi"),
    ("RETRACT v1 2", "b esi"),
    ("STRIKE v1 1", "esi"),
    ("SHOW v1", "esi"),
    ("TOTAL volta", "volta esi"),
    ("TOTAL oti", "oti esi"),
    ("FOLLOW 0", "volta oti esi"),
    ("DECLARE v1 1 {swapped}", "esi"),
    ("HISTORY v1", "esi"),
    ("AUDIT volta", "volta esi"),
    ("AUDIT oti", "oti esi"),
    ("LIST volta undeclared", "volta esi"),
    ("LIST oti waiting o", "oti esi"),
  )
  with_server(() => {
    confirm("v1", posted)
    for caller in everyone {
      if not allowed.words().has(caller) { expect rejection(caller, request) == "forbidden" }
    }

    expect send("esi", "SHOW v1") == """
      OK station=v1 region=volta status=confirmed reports=2
      report=1 stands=yes voice=1 observer=ama team=a source=p1 : {posted}
      report=2 stands=yes voice=2 observer=kofi team=b source=p2 : {posted}
      """
    for caller in allowed.words() { expect send(caller, request).starts_with("OK") }
  })
}

test "a caller can't sign in again as someone else" {
  with_server(() => {
    reply = write_bytes("a", "AUTH test-token-for-b\nREPORT v1 kofi b p2 {posted}\n", 1s)
    expect reply.bytes() == "ERR unknown_command there's no such command\n"
    expect send("esi", "SHOW v1").ends_with("reports=0")
  })
}

test "the broker doesn't start if two teams have the same token" {
  with_server(() => {
    send_sigterm()
    write_file("tokens", "{tokens_file}\nd 1 test-token-for-a\n")
    expect run_command(arguments).exit_code == 2
  })
}

test "the broker doesn't start with a mistake in the tokens file" {
  with_server(() => {
    (owner, complaint) = each(
      ("a 3", "more than one role"),
      ("A 3", "more than one role"),
      ("bono 2", "isn't named after a region"),
      ("d 4", "has to be 1, 2 or 3"),
      ("esi 0", "has to be 1, 2 or 3"),
      ("d=e 1", "isn't a valid name"),
    )
    send_sigterm()
    write_file("tokens", "{tokens_file}\n{owner} one-more-test-token\n")
    outcome = run_command(arguments)
    expect outcome.exit_code == 2
    expect outcome.stderr.contains(complaint)
  })
}

test "a token has the role on its own line, or else the broker doesn't start" {
  owner = each("a", "A", "volta", "esi", "d")
  number = each("0", "1", "2", "3", "03", "4", "1073741824")
  role = match (owner, number) {
    ("a" | "A" | "d", "1") => some("team")
    ("volta", "2") => some("desk")
    ("esi" | "d", "3" | "03") => some("checker")
    else => none
  }

  // The line may come first or last, among a byte order mark, comments, tabs and CRs.
  tokens = each(
    "{tokens_file}\n{owner} {number} one-more-test-token\n",
    "\u{feff}# a 0 comment\r\n\r\n {owner}\t{number}  one-more-test-token \r\n{tokens_file}\n",
  )
  with_server(() => {
    send_sigterm()
    write_file("tokens", tokens)
    since = checkpoint()
    start([])
    if role is some(name) {
      expect send("new", "AUTH one-more-test-token") == "OK {name}={owner.lower_ascii()}"
    } else {
      expect since.exit_codes() == [2]
    }
  })
}

// ## Connections

// Signs in on a new connection, and returns whether that was allowed. If not, it has to be closed.
fn gets_in(connection: Str, token: Str) -> Bool {
  reply = write_bytes(connection, "AUTH {token}\n", 10s)
  if reply.bytes().starts_with("OK ") { return true }
  expect reply.bytes() == "ERR busy connect again later\n" and reply.is_closed()
  false
}

test "a team's 200th connection signs in, and its 201st doesn't" {
  with_server(() => {
    for number in 2..=200 { expect gets_in("a-{number}", "test-token-for-a") }
    expect not gets_in("a-201", "test-token-for-a")
    expect gets_in("volta-2", "test-token-for-volta")
  })
}

fn start_with_limit(limit: Int) {
  start("{arguments} --connections-per-name {limit}".words().map(word => copy word))
}

test "a name's tokens share its limit, and a connection that ends gives its place back" {
  with_server(() => {
    start_with_limit(2)
    expect gets_in("first", "test-token-for-a") and gets_in("second", "another-token-for-a")
    expect not gets_in("third", each("test-token-for-a", "another-token-for-a"))
    expect gets_in("lions", "test-token-for-b") and gets_in("desk", "test-token-for-volta")
    expect send("first", "REPORT v1 ama a p1 {posted}").starts_with("OK recorded")

    expect rejection("first", "HELLO") == "unknown_command"
    wait(6m)  // The second is closed for its silence.
    expect gets_in("fourth", "test-token-for-a") and gets_in("fifth", "test-token-for-a")
    expect not gets_in("sixth", "another-token-for-a")
  })
}

test "nothing that follows a refused sign-in is run" {
  with_server(() => {
    start_with_limit(1)
    for name in ["a", "esi"] { reconnect(name) }
    expect send("yaw", "AUTH another-token-for-a\nREPORT v1 yaw a p1 {posted}")
      == "ERR busy connect again later"
    expect send("esi", "SHOW v1").ends_with("reports=0")
  })
}

test "when several connections sign in at once, just as many get in as the limit allows" {
  with_server(() => {
    start_with_limit(2)
    admitted = simulate(only: [], () => {
      tasks.map_index(4, number => gets_in("client-{number}", "test-token-for-a"))
    })

    expect admitted.count(is_in => is_in) == 2
  })
}

test "whatever fails while a connection is open, its place comes back once" {
  with_server(() => {
    start_with_limit(1)
    _ = simulate(() => send("first", "AUTH test-token-for-a\nREPORT v1 ama a p1 {posted}"))
    scenarios.close("first")
    wait(1m)  // Its request may still be on its way to a slow disk.
    expect gets_in("second", "test-token-for-a") and not gets_in("third", "test-token-for-a")
  })
}

test "a limit that isn't a whole number of 1 or more stops the start, with nothing saved" {
  limit = each("0", "-1", "1.5", "2x", "many", "")
  with_server(() => {
    send_sigterm()
    elsewhere = arguments.replace("--data data", "--data fresh")
    write_file("election.json", election_file.replace(`"quorum": 2`, `"quorum": 3`))
    outcome = run_command("{elsewhere} --connections-per-name {limit}")
    expect outcome.exit_code == 2 and outcome.stderr.contains("--connections-per-name")

    // A saved election couldn't change its quorum.
    write_file("election.json", election_file)
    start(elsewhere.words().map(word => copy word))
    reconnect("esi")
  })
}

type Ending = hangs_up | hangs_up_mid_line | hangs_up_following | unknown_command | overlong_line

fn end_connection(connection: Str, how: Ending) {
  last_words = match how {
    :hangs_up => ""
    :hangs_up_mid_line => "TOTAL vol"
    :hangs_up_following => "FOLLOW 0\n"
    :unknown_command => "HELLO\n"
    :overlong_line => "{"v".repeat(5_000)}\n"
  }

  if not write_bytes(connection, last_words, 1s).is_closed() { scenarios.close(connection) }
  wait(100ms)
}

// Each token, with its name.
const owners: List<(Text, Text)> = [
  ("test-token-for-a", "a"),
  ("another-token-for-a", "a"),
  ("token-for-capital-a", "a"),
  ("test-token-for-volta", "volta"),
  ("test-token-for-esi", "esi"),
]

test "a sign-in is refused just when its name has as many connections as the limit" (seed: u64) {
  var rng = random.new(seed), open = List<(Text, Text)>()  // Each connection, with its name.
  limit = 1 + rng.below(3)
  with_server(() => {
    write_file("tokens", "{tokens_file}\nA 1 token-for-capital-a\n")
    start_with_limit(limit)
    for step in 0..30 {
      if rng.below(3) == 0 and not open.is_empty() {
        (connection, _) = open.remove(rng.below(open.size))
        end_connection(connection, Ending.all[rng.below(Ending.all.size)])
      } else {
        (token, name) = owners[rng.below(owners.size)]
        has_room = open.count(((_, holder)) => holder == name) < limit
        expect gets_in("client-{step}", token) == has_room
        if has_room { open.push(("client-{step}", name)) }
      }
    }

    for (connection, _) in open { expect rejection(connection, "SHOW") == "bad_arguments" }
  })
}

fn confirm(station: Str, figures: Str) {
  _ = send("a", "REPORT {station} ama a p1 {figures}")
  expect send("b", "REPORT {station} kofi b p2 {figures}").ends_with("status=confirmed")
}

const zero = "red=0 blue=0 total=0"

const v1_confirmed = "CONFIRMED station=v1 : {posted} | region=volta stations=1 : {posted}"
const empty_volta = "region=volta stations=0 : red=0 blue=0 total=0"

// ## Bad input

test "a line that isn't a command closes the connection, and the lines after it aren't run" {
  with_server(() => {
    reply = write_bytes("esi", "HELLO\nSHOW v1\n", 1s)
    expect reply.bytes() == "ERR unknown_command there's no such command\n"
    expect reply.is_closed()
  })
}

test "a name that isn't ASCII is refused as such in any encoding, and the next report is filed" {
  letter: List<u8> = each([0xc3, 0xad], [0xed])  // í in UTF-8 and in Latin-1
  with_server(() => {
    requests = concat(["REPORT v1 kof", letter, " a p1 {posted}\nREPORT v2 ama a p2 {posted}\n"])
    replies = write_bytes("a", requests, 1s).bytes().utf8_lossy()
    expect replies.starts_with("ERR bad_name ")
    expect replies.ends_with("\nOK recorded report=1 adds_up=yes status=pending\n")
  })
}

test "a line that's too long closes the connection" {
  with_server(() => {
    reply = write_bytes("esi", "SHOW {"v".repeat(5_000)}\n", 1s)
    expect reply.bytes().starts_with("ERR too_long")
    expect reply.is_closed()
  })
}
