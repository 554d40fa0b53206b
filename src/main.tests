// Scenes of starting and stopping. Each other subject has a file in scenes/.
import server/scenarios { checkpoint, run_command, send_sigterm, start, write_file }
import ./scenes/cast { arguments, election_file, restart, tokens_file, with_broker }
import ./scenes/client { reconnect, rejection, send }

with scenarios

test "the stations come from the election file" {
  with_broker(() => {
    expect send("esi", "show D1") == "OK station=d1 region=volta status=pending reports=0"
    expect rejection("esi", "SHOW d3") == "no_such_station"
  })
}

test "a restart may add a station" {
  with_broker(() => {
    write_file("election.json", election_file().replace(`"d2"`, `"d2", "d3"`))
    restart()
    expect send("esi", "SHOW d3").starts_with("OK station=d3 region=volta")
  })
}

test "a restart can't change the quorum or the columns, or drop a region or a station" {
  with_broker(() => {
    (was, now) = each(
      (`"quorum": 2`, `"quorum": 3`),
      (`"mensah", "owusu"`, `"owusu", "mensah"`),
      (`"oti"`, `"bono"`),
      (`"d1", "d2"`, `"d1"`),
    )
    send_sigterm()
    write_file("election.json", election_file().replace(was, now))
    write_file("tokens", tokens_file().replace("oti 2", "volta 2"))  // No desk needs Oti to exist.
    outcome = run_command(arguments)
    expect outcome.exit_code == 2
    expect outcome.stderr.contains("--election")
  })
}

test "a region's misspelled name can be corrected once the broker has refused it" {
  with_broker(() => {
    send_sigterm()
    write_file("tokens", "{tokens_file()}bono 2 test-token-for-bono\n")
    write_file("election.json", election_file().replace(`"oti"`, `"bonno": ["b1"], "oti"`))
    expect run_command(arguments).stderr.contains("desk bono isn't named after a region")

    write_file("election.json", election_file().replace(`"oti"`, `"bono": ["b1"], "oti"`))
    since = checkpoint()
    start([])
    expect since.exit_codes() == []
    expect send("bono", "AUTH test-token-for-bono") == "OK desk=bono"
  })
}

test "a start that's refused for any of its files leaves the election as it was" {
  grown = election_file().replace(`"d2"`, `"d2", "d3"`)
  with_broker(() => {
    send_sigterm()
    write_file("election.json", grown)
    var flags = copy arguments
    match each("no tokens", "bad line", "bad role", "dropped station", "no key", "bad key") {
      "no tokens" => scenarios.remove_file("tokens")
      "bad line" => write_file("tokens", "{tokens_file()}d\n")
      "bad role" => write_file("tokens", "{tokens_file()}d 4 one-more-test-token\n")
      "dropped station" => write_file("election.json", grown.replace(`"d1", `, ""))
      "no key" => flags.add(" --certificate tokens")
      else => flags.add(" --certificate tokens --key tokens")
    }

    expect run_command(flags).exit_code == 2

    write_file("election.json", election_file())
    write_file("tokens", tokens_file())
    since = checkpoint()
    start([])
    expect since.exit_codes() == []
    reconnect("esi")
    expect rejection("esi", "SHOW d3") == "no_such_station"
  })
}

test "a shutdown doesn't wait for an idle client or a follower" {
  with_broker(() => {
    expect send("volta", "FOLLOW 0").starts_with("OK")
    expect send("esi", "SHOW d1").starts_with("OK")
    since = checkpoint()
    send_sigterm()
    expect since.exit_codes() == [0]
    expect checkpoint().at - since.at < 1000
  })
}
