// A broker that passes on a polling station's tally once independent observers agree on it.
// README.md describes its files and its protocol.
import cli
import io
import net
import system
import tasks
import tls
import server/config
import server/listener
import server/rules
import server/saved_state
import ./access { Roster }
import ./election { Election, InvalidElection }
import ./state { database }
import ./talk

data Options is cli.Cli {
  listen: net.Address,     // where clients connect
  election: cli.File,      // the quorum, columns, regions and stations, as JSON
  tokens: cli.File,        // who may connect, and in what role
  data: cli.File,          // the folder where reports are saved
  certificate: cli.File?,  // to require TLS, the certificate and its chain, as PEM
  key: cli.File?,          // the certificate's private key, as PEM
}

fn adopt_election(file: Path) -> Election {
  {
    described = election.parse(io.read(file))
    database.change(rules.no_caller(), (state, _) => state.adopt(described))
    described
  } catch InvalidElection(invalid) {
    fail config.invalid("--election", invalid.reason)
  }
}

fn load_identity(options: Options) -> tls.Identity? {
  match (options.certificate, options.key) {
    (none, none) => none
    (some(certificate), some(key)) => config.load_identity(certificate.path(), key.path())
    else => fail config.invalid("--certificate", "it and --key have to be given together")
  }
}

fn serve(address: net.Address, roster: Roster, identity: tls.Identity?) {
  has_listened = listener.serve(
    address.host,
    address.port,
    talk.options,
    port => Console.line("listening on {address.line_with_port(port)}"),
    connection => {
      if identity is some(ours) {
        connection.start_tls(socket => Tls.accept(socket, ours, [], none) is :secured)
      }

      talk.handle_connection(edit connection, roster)
    },
    talk.send_goodbye,
  )
  if not has_listened { tasks.quit(1) }
}

fn main() {
  system.private_file_modes()  // The saved reports name the volunteers.
  options = cli.read<Options>("tally-wire")
  identity = load_identity(options)
  with saved_state.Store = database.open_in(options.data.path()) {
    regions = adopt_election(options.election.path()).regions.values()
    roster = access.read_roster(options.tokens.path(), regions)
    database.upkeep().run(() => serve(options.listen, roster, identity))
  }
}
