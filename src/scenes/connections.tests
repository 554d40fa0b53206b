// The limit on how many connections a name may have signed in.
import random
import tasks
import server/scenarios { run_command, send_sigterm, start, wait, write_bytes, write_file }
import ./cast { arguments, election_file, posted, tokens_file, with_broker }
import ./client { reconnect, rejection, send }

with scenarios

// Signs in on a new connection, and returns whether that was allowed. If not, it has to be closed.
fn gets_in(connection: Str, token: Str) -> Bool {
  reply = write_bytes(connection, "AUTH {token}\n", 10s)
  if reply.bytes().starts_with("OK ") { return true }
  expect reply.bytes() == "ERR busy connect again later\n" and reply.is_closed()
  false
}

test "a team's 200th connection signs in, and its 201st doesn't" {
  with_broker(() => {
    for number in 2..=200 { expect gets_in("eagles-{number}", "test-token-for-eagles") }
    expect not gets_in("eagles-201", "test-token-for-eagles")
    expect gets_in("volta-2", "test-token-for-volta")
  })
}

fn start_with_limit(limit: Int) {
  start("{arguments} --connections-per-name {limit}".words().map(word => copy word))
}

test "a name's tokens share its limit, and a connection that ends gives its place back" {
  with_broker(() => {
    start_with_limit(2)
    expect gets_in("first", "test-token-for-eagles")
      and gets_in("second", "another-token-for-eagles")
    expect not gets_in("third", each("test-token-for-eagles", "another-token-for-eagles"))
    expect gets_in("rival", "test-token-for-lions") and gets_in("desk", "test-token-for-volta")
    expect send("first", "REPORT d1 ama eagles p1 {posted}").starts_with("OK recorded")

    expect rejection("first", "HELLO") == "unknown_command"
    wait(6m)  // The second is closed for its silence.
    expect gets_in("fourth", "test-token-for-eagles") and gets_in("fifth", "test-token-for-eagles")
    expect not gets_in("sixth", "another-token-for-eagles")
  })
}

test "nothing that follows a refused sign-in is run" {
  with_broker(() => {
    start_with_limit(1)
    for name in ["eagles", "esi"] { reconnect(name) }
    expect send("yaw", "AUTH another-token-for-eagles\nREPORT d1 yaw eagles p1 {posted}")
      == "ERR busy connect again later"
    expect send("esi", "SHOW d1").ends_with("reports=0")
  })
}

test "when several connections sign in at once, just as many get in as the limit allows" {
  with_broker(() => {
    start_with_limit(2)
    admitted = simulate(only: [], () => {
      tasks.map_index(4, number => gets_in("client-{number}", "test-token-for-eagles"))
    })

    expect admitted.count(is_in => is_in) == 2
  })
}

test "whatever fails while a connection is open, its place comes back once" {
  with_broker(() => {
    start_with_limit(1)
    _ = simulate(
      () => send("first", "AUTH test-token-for-eagles\nREPORT d1 ama eagles p1 {posted}")
    )
    scenarios.close("first")
    wait(1m)  // Its request may still be on its way to a slow disk.
    expect gets_in("second", "test-token-for-eagles")
      and not gets_in("third", "test-token-for-eagles")
  })
}

test "a limit that isn't a whole number of 1 or more stops the start, with nothing saved" {
  limit = each("0", "-1", "1.5", "2x", "many", "")
  with_broker(() => {
    send_sigterm()
    elsewhere = arguments.replace("--data data", "--data fresh")
    write_file("election.json", election_file().replace(`"quorum": 2`, `"quorum": 3`))
    outcome = run_command("{elsewhere} --connections-per-name {limit}")
    expect outcome.exit_code == 2 and outcome.stderr.contains("--connections-per-name")

    // A saved election couldn't change its quorum.
    write_file("election.json", election_file())
    start(elsewhere.words().map(word => copy word))
    reconnect("esi")
  })
}

type Ending = hangs_up | hangs_up_mid_line | hangs_up_following | unknown_command | overlong_line

fn end_connection(connection: Str, how: Ending) {
  last_words = match how {
    :hangs_up => ""
    :hangs_up_mid_line => "TOTAL vol"
    :hangs_up_following => "FOLLOW 0\n"
    :unknown_command => "HELLO\n"
    :overlong_line => "{"v".repeat(5_000)}\n"
  }

  if not write_bytes(connection, last_words, 1s).is_closed() { scenarios.close(connection) }
  wait(100ms)
}

// Each token, with its name.
const owners: List<(Text, Text)> = [
  ("test-token-for-eagles", "eagles"),
  ("another-token-for-eagles", "eagles"),
  ("token-for-capital-eagles", "eagles"),
  ("test-token-for-volta", "volta"),
  ("test-token-for-esi", "esi"),
]

test "a sign-in is refused just when its name has as many connections as the limit" (seed: u64) {
  var rng = random.new(seed), open = List<(Text, Text)>()  // Each connection, with its name.
  limit = 1 + rng.below(3)
  with_broker(() => {
    write_file("tokens", "{tokens_file()}Eagles 1 token-for-capital-eagles\n")
    start_with_limit(limit)
    for step in 0..30 {
      if rng.below(3) == 0 and not open.is_empty() {
        (connection, _) = open.remove(rng.below(open.size))
        end_connection(connection, Ending.all[rng.below(Ending.all.size)])
      } else {
        (token, name) = owners[rng.below(owners.size)]
        has_room = open.count(((_, holder)) => holder == name) < limit
        expect gets_in("client-{step}", token) == has_room
        if has_room { open.push(("client-{step}", name)) }
      }
    }

    for (connection, _) in open { expect rejection(connection, "SHOW") == "bad_arguments" }
  })
}
