// Plays the sessions that README.md shows.
import server/scenarios
import ../main
import ./cast { arguments }
import ./client { send }

with scenarios

const readme: Str = embed "../../README.md"
const example_election: Str = embed "../../example/election.json"
const example_tokens: Str = embed "../../example/tokens"

// Each request that's shown after a prompt, with the lines that follow it in its block.
fn shown_exchanges() -> List<(Text, List<Text>)> {
  var exchanges = List<(Text, List<Text>)>(), is_in_session = false
  for line in readme.lines() {
    if line.strip_prefix("    > ") is some(request) {
      exchanges.push((request, []))
      is_in_session = true
    } else if is_in_session and line.strip_prefix("    ") is some(reply) {
      exchanges[exchanges.size - 1].1.push(reply)
    } else {
      is_in_session = false
    }
  }

  exchanges
}

test "README.md's examples get just the replies and notices that it shows" {
  exchanges = shown_exchanges()
  expect exchanges.count(((request, _)) => request.starts_with("REPORT ")) >= 3

  files: List<(Str, [u8])> = [("election.json", example_election), ("tokens", example_tokens)]
  scenarios.run(main.main, settings: arguments.words().list(), files: files, () => {
    var connection = 0
    for (request, replies) in exchanges {
      if request.starts_with("AUTH ") { connection += 1 }
      expect send("reader-{connection}", request) == replies.join("\n")
    }
  })
}
