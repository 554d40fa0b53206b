// Who a token belongs to, and what they may do.
import io
import net
import server/auth_throttle
import server/config
import ./evidence { Report }
import ./names { Name }
import ./protocol { Request }
import ./rejection { Rejection }

// `number` is how the tokens file writes the role.
pub table Role | number: Int {
  team         | 1
  desk         | 2
  checker      | 3
}

// A desk has its region's name.
pub data Caller { role: Role, name: Name }

// A token speaks for one team, so it's never worth more than one voice. Teams can't read reports,
// or they could copy each other's.
pub fn Caller.may(self, request: Request) -> Bool {
  match request {
    :report(_, report) => @role is :team and @name == report.team
    :retract(_, _) => @role is :team | :checker  // `may_retract` says which reports.
    :strike(_, _) | :show(_) | :declare(_, _, _) | :history(_) => @role is :checker
    :total(region) | :audit(region) | :list(region, _, _) =>
      @role is :checker or (@role is :desk and @name == region)
    :follow(_) => @role is :desk | :checker
  }
}

pub fn Caller.may_retract(self, report: Report) -> Bool {
  @role is :checker or (@role is :team and @name == report.team)
}

pub type Roster { tokens: config.Tokens, callers: Map<Text, Caller> }

pub fn read_roster(file: Path, regions: [Name]) -> Roster {
  tokens = config.tokens_from_file(file)
  var callers = Map<Text, Caller>(), roles = Map<Name, Role>()
  for role in Role.all {
    for owner in tokens.names_with(role.number) {
      name = names.parse(owner) else fail config.invalid("--tokens", "{owner} isn't a valid name")
      if roles.get_or_insert(name, role) != role {
        fail config.invalid("--tokens", "{owner} has more than one role")
      }

      if role is :desk and not regions.has(name) {
        fail config.invalid("--tokens", "desk {owner} isn't named after a region")
      }

      callers[owner] = Caller { role, name }
    }
  }

  check_role_numbers(file, tokens)
  Roster { tokens, callers }
}

// A token signs in by its owner's name, so a line with an unknown role would get the role of that
// owner's other lines. `config.Tokens` can't list the roles that it holds, so this reads the file.
fn check_role_numbers(file: Path, tokens: config.Tokens) {
  contents = io.read(file).utf8_lossy()
  var checked = Set<Text>()
  for line in contents.trim_prefix("\u{feff}").lines() {
    [owner, number, ..] = line.words().list() else continue
    if owner.starts_with("#") { continue }
    if not Role.all.any(role => number.to_int() == role.number) {
      fail config.invalid("--tokens", "the role of {owner} has to be 1, 2 or 3")
    }

    checked.add(owner)
  }

  if checked != Set.of(tokens.names()) {
    fail config.invalid("--tokens", "it's read twice, so it can't be a pipe or change meanwhile")
  }
}

pub fn Roster.names(self) -> List<Name> { @callers.map((_, caller) => copy caller.name) }

pub fn Roster.identify(self, socket: net.Conn, token: Str) -> Caller {
  match auth_throttle.verify_token_text(socket, token, @tokens) {
    :valid(owner) => @callers.get(owner) else panic("every token's owner has a role")
    :invalid => fail Rejection.bad_token
    :try_later => fail Rejection.busy
  }
}
