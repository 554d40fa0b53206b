// How a scene talks to the broker. Each connection has a name, which is usually its caller's.
import server/scenarios { write_bytes }

// Sends a request on the named connection, which stays open, and returns what comes back.
pub fn send(connection: Str, request: Str) -> Text {
  write_bytes(connection, "{request}\n", 10s).bytes().utf8_lossy().trim_end()
}

pub fn receive(connection: Str) -> Text {
  write_bytes(connection, "", 1s).bytes().utf8_lossy().trim_end()
}

// Returns the name of the error that a request gets.
pub fn rejection(connection: Str, request: Str) -> Text? {
  reply = send(connection, request)
  ["ERR", name, ..] = reply.words().list() else return none
  name
}

// ## Signing in

pub fn sign_in(name: Str) { sign_in_as(name, name) }

pub fn sign_in_as(connection: Str, name: Str) {
  expect send(connection, "AUTH test-token-for-{name}").starts_with("OK")
}

pub fn reconnect(name: Str) {
  scenarios.close(name)
  sign_in(name)
}

// ## Requests

// Has the team that a report names send it, and returns the reply.
pub fn report(words: Str) -> Text { send(words.words().list()[2], "REPORT {words}") }

pub fn declare(words: Str) -> Text { send("esi", "DECLARE {words}") }

// The values that follow a label in a checker's view of a station.
pub fn shown(station: Str, label: Str) -> List<Text> {
  send("esi", "SHOW {station}").words().filter_map(word => {
    value: Text = try word.strip_prefix("{label}=")
    value
  })
}

// All of the caller's notices so far.
pub fn feed_of(name: Str) -> List<Text> {
  sign_in_as("reader", name)
  lines = send("reader", "FOLLOW 0").lines()[1..].map(line => copy line)
  scenarios.close("reader")
  lines
}

pub fn headlines(name: Str) -> List<Text> { feed_of(name).map(line => copy line.words().list()[1]) }
