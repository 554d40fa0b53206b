// A broker that passes on a polling station's tally once independent observers agree on it.
// README.md describes its files and its protocol.
import cli
import io
import net
import system
import tasks
import server/config
import server/listener
import server/rules
import server/saved_state
import ./election { InvalidElection }
import ./state { database }
import ./talk

data Options is cli.Cli {
  listen: net.Address,  // where clients connect
  election: cli.File,   // the quorum, columns, regions and stations, as JSON
  data: cli.File,       // the folder where reports are saved
}

fn adopt_election(file: Path) {
  {
    described = election.parse(io.read(file))
    database.change(rules.no_caller(), (state, _) => state.adopt(described))
  } catch InvalidElection(invalid) {
    fail config.invalid("--election", invalid.reason)
  }
}

fn serve(address: net.Address) {
  has_listened = listener.serve(
    address.host,
    address.port,
    talk.options,
    port => Console.line("listening on {address.line_with_port(port)}"),
    connection => talk.handle_connection(edit connection),
    talk.send_goodbye,
  )
  if not has_listened { tasks.quit(1) }
}

fn main() {
  system.private_file_modes()  // The saved reports name the volunteers.
  options = cli.read<Options>("tally-wire")
  with saved_state.Store = database.open_in(options.data.path()) {
    adopt_election(options.election.path())
    database.upkeep().run(() => serve(options.listen))
  }
}
