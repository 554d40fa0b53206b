// A broker that passes on a polling station's tally once independent observers agree on it.
// README.md describes its files and its protocol.
import cli
import io
import net
import system
import tasks
import tls
import server/config
import server/listener
import server/rules
import server/saved_state
import ./access { Role, Roster }
import ./audit { Audit }
import ./commands
import ./declarations { History }
import ./election { Election, InvalidElection }
import ./evidence { Evidence }
import ./names { Name }
import ./places { Places, Register }
import ./privacy  // so that its proofs are checked
import ./protocol
import ./state { State, database }
import ./talk
import ./wording

data Options is cli.Cli {
  listen: net.Address,  // where clients connect
  election: cli.File,  // the quorum, columns, regions and stations, as JSON
  tokens: cli.File,  // who may connect, and in what role
  data: cli.File,  // the folder where reports are saved
  certificate: cli.File?,  // to require TLS, the certificate and its chain, as PEM
  key: cli.File?,  // the certificate's private key, as PEM
  connections_per_name: places.Limit = 200,  // the most that one name may have signed in at once
}

// ## Who may do what
// These hold on every path through the program, and don't rely on the checks in access.stet.

// The caller whose token opened this connection has this role and name.
spec fn is_caller(role: Role, name: Name) -> Bool {
  any Roster.identify returned caller { caller.role == role and caller.name == name }
}

spec fn has_role(role: Role) -> Bool {
  any Roster.identify returned caller { caller.role == role }
}

// A connection has one caller.
claim before Roster.identify inside talk.handle_connection { Roster.identify never called }

// It's only served once it has one of its caller's places.
claim before protocol.parse inside talk.handle_connection {
  any Roster.identify returned caller { Register.take_place(_, caller.name) returned some(_) }
}

// Only its own team files a report, and only that team or a checker retracts it.
claim before Evidence.file(_, report) inside talk.handle_connection {
  is_caller(:team, report.team)
}

claim before Evidence.retract(reports, number) inside talk.handle_connection {
  has_role(:checker)
    or (reports.entries.get(number - 1) is some(entry) and is_caller(:team, entry.report.team))
}

// Only a checker strikes a report.
claim before Evidence.strike inside talk.handle_connection { has_role(:checker) }

// The checkers are told truly who retracted or struck it.
claim before State.retract(_, _, _, name) inside talk.handle_connection {
  is_caller(:checker, name) or is_caller(:team, name)
}

claim before State.strike(_, _, _, name) inside talk.handle_connection { is_caller(:checker, name) }

// Only a checker declares a result, and it's filed under that checker's own name.
claim before History.add(_, _, declaration) inside talk.handle_connection {
  is_caller(:checker, declaration.checker)
}

// A report is only written out for a checker, and a region's figures for its desk or a checker.
claim before wording.report inside talk.handle_connection { has_role(:checker) }
claim before wording.bulletin(region) inside talk.handle_connection { is_caller(:desk, region) }

claim before wording.total(region) inside talk.handle_connection {
  has_role(:checker) or is_caller(:desk, region)
}

claim before wording.tally inside talk.handle_connection { has_role(:checker) or has_role(:desk) }

// A station's versions, and how its reports stand, are only written out for a checker. A region's
// audit and lists are for its desk or a checker.
claim before wording.declaration inside talk.handle_connection { has_role(:checker) }
claim before commands.progress inside talk.handle_connection { has_role(:checker) }

claim before wording.summary(region) inside talk.handle_connection {
  has_role(:checker) or is_caller(:desk, region)
}

claim before Audit.page(_, region) inside talk.handle_connection {
  has_role(:checker) or is_caller(:desk, region)
}

// ## Starting

// A start's moves are one change, so that it makes them all or none, however many there are. Any
// other change is to one station, whose size has its own limits.
const store_options = saved_state.Options { max_change_bytes: system.no_limit }

fn read_election(file: Path) -> Election {
  election.parse(io.read(file)) catch InvalidElection(invalid) {
    fail config.invalid("--election", invalid.reason)
  }
}

fn adopt_election(described: Election) {
  moves = database.change(
    rules.no_caller(),
    (state, _) => state.adopt(described),
  ) catch InvalidElection(invalid) {
    fail config.invalid("--election", invalid.reason)
  }

  for move in moves {
    Log.line("moved station {move.station} from {move.from} to {move.to}")
  }
}

fn load_identity(options: Options) -> tls.Identity? {
  match (options.certificate, options.key) {
    (none, none) => none
    (some(certificate), some(key)) => config.load_identity(certificate.path(), key.path())
    else => fail config.invalid("--certificate", "it and --key have to be given together")
  }
}

fn serve(address: net.Address, roster: Roster, identity: tls.Identity?) {
  has_listened = listener.serve(
    address.host,
    address.port,
    talk.options,
    port => Console.line("listening on {address.line_with_port(port)}"),
    connection => {
      if identity is some(ours) {
        connection.start_tls(socket => Tls.accept(socket, ours, [], none) is :secured)
      }

      talk.handle_connection(edit connection, roster)
    },
    talk.send_goodbye,
  )
  if not has_listened { tasks.quit(1) }
}

fn main() {
  system.private_file_modes()  // The saved reports name the volunteers.
  options = cli.read<Options>("tally-wire")
  identity = load_identity(options)
  described = read_election(options.election.path())
  roster = access.read_roster(options.tokens.path(), described.regions.keys())
  with saved_state.Store = database.open_in(options.data.path(), store_options) {
    adopt_election(described)  // This can't be undone, so every file is checked before it.
    with Places = Register(options.connections_per_name, roster.names()) {
      database.upkeep().run(() => serve(options.listen, roster, identity))
    }
  }
}
