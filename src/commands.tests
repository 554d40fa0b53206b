// Compares the broker with a slow model, which is written from NOTES.md and shares none of its
// logic.
import json
import random
import ./election { Election }
import ./feeds { Feed }
import ./guesses
import ./protocol
import ./state { Move }
import ./tally { Tally }

// ## The model

data Heard {
  observer: Text,
  team: Text,
  source: Text,
  figures: [Int; 3],  // Red, blue and the total.
  stands: Bool = true,
  is_struck: Bool = false,
}

fn is_from(copied: Heard, original: Heard) -> Bool {
  [original.source, original.observer, original.team].has(copied.source)
}

fn voices_for(heard: [Heard], figures: [Int; 3]) -> Int {
  voices_with(heard, report => report.stands and report.figures == figures)
}

fn voices_with(heard: [Heard], is_wanted: fn(Heard) -> Bool) -> Int {
  var reached = Set<Int>(), voices = 0
  for start, report in heard {
    if report.is_struck or not is_wanted(report) or not reached.add(start) { continue }
    voices += 1
    var to_visit: List<Heard> = [report]
    while to_visit.pop() is some(a) {
      for index, b in heard {
        shares = a.team == b.team or a.observer == b.observer or is_from(a, b) or is_from(b, a)
        if shares and not b.is_struck and reached.add(index) { to_visit.push(b) }
      }
    }
  }

  voices
}

fn credible_figures(heard: [Heard], quorum: Int) -> List<[Int; 3]> {
  var credible = List<[Int; 3]>()
  for report in heard {
    [red, blue, sum] = report.figures
    if report.stands and (red + blue == sum or voices_for(heard, report.figures) >= quorum) {
      credible.push_unique(report.figures)
    }
  }

  credible
}

fn confirmed_figures(heard: [Heard], quorum: Int) -> [Int; 3]? {
  [only] = credible_figures(heard, quorum) else return none
  if only[0] + only[1] == only[2] and voices_for(heard, only) >= quorum { only } else { none }
}

fn blocks(earlier: Heard, report: Heard) -> Bool {
  not earlier.stands and earlier.figures == report.figures and is_from(report, earlier)
}

fn is_refused(heard: [Heard], report: Heard) -> Bool {
  not heard.has(report) and heard.any(earlier => blocks(earlier, report))
}

fn hear(edit heard: List<Heard>, report: Heard) {
  if not is_refused(heard, report) { heard.push_unique(report) }
}

// Returns whether that changed the report.
fn Heard.set_aside(edit self, is_strike: Bool) -> Bool {
  was = copy self
  @stands = false
  if is_strike { @is_struck = true }
  self != was
}

// Oti's name begins Oti-north's, so their notices are stored side by side.
const regions: List<Name> = ["oti", "oti-north"]

type Model {
  quorum: Int,
  region_of: List<Name> = ["oti", "oti", "oti-north"],
  stations: [List<Heard>; 3] = [[], [], []],
  versions: [List<[Int; 3]?>; 3] = [[], [], []],
  feeds: Map<Name, List<Text>> = Map(),
  // What the latest request gave rise to, which the checkers are owed as well as the desk.
  findings: List<Text> = [],
  // The station, team and blocking report of each refusal that the checkers have heard of.
  refusals: Set<(Int, Text, Int)> = Set(),
}

fn written(figures: [Int; 3]) -> Text { "red={figures[0]} blue={figures[1]} total={figures[2]}" }

fn Model.total(self, region: Name) -> Text {
  var sum = [0, 0, 0], count = 0
  for station, heard in @stations {
    if @region_of[station] == region and confirmed_figures(heard, @quorum) is some(figures) {
      count += 1
      for column, figure in figures { sum[column] += figure }
    }
  }

  "region={region} stations={count} : {written(sum)}"
}

// Edits a station's reports, and adds any notice that its desk is then owed.
fn Model.change(edit self, station: Int, make_edit: fn(edit List<Heard>)) {
  was = confirmed_figures(@stations[station], @quorum)
  was_disputed = credible_figures(@stations[station], @quorum).size > 1
  did_differ = @check(station) == "differs"
  @findings.clear()
  make_edit(edit @stations[station])
  now = confirmed_figures(@stations[station], @quorum)
  is_disputed = credible_figures(@stations[station], @quorum).size > 1
  if is_disputed and not was_disputed { @contest(station) }
  if was == now { return }

  if was is some(figures) {
    @announce(station, if is_disputed { "DISPUTED" } else { "WITHDRAWN" }, figures)
  }

  if now is some(figures) { @announce(station, "CONFIRMED", figures) }
  if did_differ {
    @lapse(station, if is_disputed { "disputed" } else { "withdrawn" })
  }

  @raise_any_mismatch(station)
}

// The headline and the figures of each notice of a station's tally.
fn tally_notices(feed: [Text], station: Int) -> List<(Text, Text)> {
  feed.filter_map(notice => {
    [_, headline, subject, ":", red, blue, sum, ..] = notice.words().list() else return none
    if subject != "station=v{station}" { return none }
    ("{headline}", "{red} {blue} {sum}")
  })
}

fn Model.contest(edit self, station: Int) {
  for region in regions {
    if tally_notices(@feeds.get(region) else [], station).last() is some(("WITHDRAWN", figures)) {
      @tell(region, "CONTESTED station=v{station} : {figures}")
    }
  }
}

fn Model.announce(edit self, station: Int, headline: Str, figures: [Int; 3]) {
  total = @total(@region_of[station])
  @tell(@region_of[station], "{headline} station=v{station} : {written(figures)} | {total}")
}

fn Model.tell(edit self, region: Name, notice: Str) {
  edit feed = @feeds.get_or_insert(region, [])
  feed.push("{feed.size + 1} {notice}")
}

// A station's confirmed figures, and its declared ones.
fn Model.figures(self, station: Int) -> ([Int; 3]?, [Int; 3]?) {
  versions = @versions[station]
  declared = if versions.is_empty() { none } else { versions[versions.size - 1] }
  (confirmed_figures(@stations[station], @quorum), declared)
}

fn Model.check(self, station: Int) -> Text {
  (confirmed, declared) = @figures(station)
  if declared is none {
    return if confirmed is none { "waiting" } else { "undeclared" }
  }

  if confirmed is none { return "unverified" }
  if confirmed == declared { "matches" } else { "differs" }
}

fn Model.subject(self, station: Int) -> Text {
  "station=v{station} version={@versions[station].size}"
}

fn Model.tallies(self, station: Int) -> Text {
  (confirmed, declared) = @figures(station)
  [("confirmed", confirmed), ("declared", declared)]
    .filter_map(((side, figures)) => " | {side} : {written(try figures)}")
    .join("")
}

fn Model.find(edit self, station: Int, notice: Str) {
  @tell(@region_of[station], notice)
  @findings.push(notice)
}

fn Model.lapse(edit self, station: Int, reason: Str) {
  @find(station, "LAPSED {@subject(station)} reason={reason}")
}

fn Model.raise_any_mismatch(edit self, station: Int) {
  if @check(station) != "differs" { return }
  @find(station, "MISMATCH {@subject(station)}{@tallies(station)}")
}

// Returns the reply, or the reason for refusing it.
fn Model.declare(edit self, station: Int, version: Int, figures: [Int; 3]?) -> Text {
  @findings.clear()
  for index, on_file in @versions[station] {
    if index + 1 == version and on_file == figures {
      return "OK repeat version={version} check={@check(station)}"
    }
  }

  if version != @versions[station].size + 1 { return "wrong_version" }
  if @check(station) == "differs" { @lapse(station, "replaced") }
  @versions[station].push(figures)
  @raise_any_mismatch(station)
  "OK declared version={version} check={@check(station)}"
}

// Only the two desks hear of a move, and only if the station is confirmed.
fn Model.move(edit self, station: Int, to: Name) {
  from = replace(edit @region_of[station], to)
  figures = confirmed_figures(@stations[station], @quorum) else return
  tally = "station=v{station} : {written(figures)}"
  @tell(from, "WITHDRAWN {tally} | {@total(from)}")
  @tell(to, "CONFIRMED {tally} | {@total(to)}")
  if @check(station) != "differs" { return }
  @tell(from, "LAPSED {@subject(station)} reason=withdrawn")
  @tell(to, "MISMATCH {@subject(station)}{@tallies(station)}")
}

const checks: List<Text> = ["matches", "differs", "unverified", "undeclared", "waiting"]

fn Model.stations_in(self, region: Name) -> List<Int> {
  [0, 1, 2].filter(n => @region_of[n] == region)
}

fn Model.audit(self, region: Name) -> Text {
  stations = @stations_in(region)
  var reply = "OK region={region} all={stations.size}"
  for check in checks {
    reply.add(" {check}={stations.count(n => @check(n) == check)}")
  }

  var ours = [0, 0, 0], theirs = [0, 0, 0]
  for station in stations {
    (some(confirmed), some(declared)) = @figures(station) else continue
    for column in 0..3 {
      ours[column] += confirmed[column]
      theirs[column] += declared[column]
    }
  }

  "{reply} | confirmed : {written(ours)} | declared : {written(theirs)}"
}

fn Model.list(self, region: Name, check: Str, is_for_checker: Bool) -> Text {
  stations = @stations_in(region).filter(n => @check(n) == check)
  var reply = "OK region={region} check={check} lines={stations.size} more=no"
  for station in stations {
    heard = @stations[station]
    progress = " status={status_word(heard, @quorum)} reports={heard.size}"
    reply.add(
      "\n{@subject(station)}{if is_for_checker { progress } else { "" }}{@tallies(station)}"
    )
  }

  reply
}

fn status_word(heard: [Heard], quorum: Int) -> Str {
  if credible_figures(heard, quorum).size > 1 { return "disputed" }
  if confirmed_figures(heard, quorum) is none { "pending" } else { "confirmed" }
}

fn quoted(heard: [Heard], index: Int) -> Text {
  Heard { observer, team, source, figures, .. } = heard[index]
  "report={index + 1} observer={observer} team={team} source={source} : {written(figures)}"
}

// Each of the other tallies that stand, by its first report, if none is likelier to be right.
fn likeliest_rivals(heard: [Heard], figures: [Int; 3]) -> List<Int> {
  var ranked = List<((Bool, Int), Int)>(), seen = Set.of([figures])
  for index, rival in heard {
    if rival.stands and seen.add(rival.figures) {
      [red, blue, sum] = rival.figures
      ranked.push(((red + blue == sum, voices_for(heard, rival.figures)), index))
    }
  }

  ranked.filter(one => ranked.all(other => other.0 <= one.0)).map(one => one.1)
}

// The notices that the checkers are owed for the newest report, less their numbers and slips. Each
// is a list of choices, since the slips decide between rivals that tie.
fn owed_to_checkers(heard: [Heard], quorum: Int) -> List<List<Text>> {
  newest = heard.size - 1
  [red, blue, sum] = heard[newest].figures
  station = "station=v0 status={status_word(heard, quorum)}"
  subject = quoted(heard, newest)
  var owed = List<List<Text>>()
  if red + blue != sum {
    owed.push(["UNBALANCED {station} sum={red + blue} | {subject}"])
  }

  rivals = likeliest_rivals(heard, heard[newest].figures)
  if not rivals.is_empty() {
    owed.push(rivals.map(rival => "DISAGREEMENT {station} | {subject} | {quoted(heard, rival)}"))
  }

  if voices_with(heard, _ => true) < voices_with(heard[..newest], _ => true) {
    owed.push(["MERGED {station} | {subject}"])
  }

  owed
}

// The notice that the checkers are owed, if any, should this report be refused.
fn Model.refuse(edit self, station: Int, report: Heard) -> Text? {
  heard = @stations[station]
  if not is_refused(heard, report) { return none }
  if heard.any(earlier => blocks(earlier, report) and earlier.team == report.team) { return none }
  number = 1 + try heard.find_where(earlier => blocks(earlier, report))
  if not @refusals.add((station, report.team, number)) { return none }

  Heard { observer, team, source, figures, .. } = report
  "REFUSED station=v{station} status={status_word(heard, @quorum)} blocked_by={number}"
    + " | observer={observer} team={team} source={source} : {written(figures)}"
}

// ## The comparison

// Most reports agree, and names overlap now and then, so that stations go in and out of the total.
// Each station has figures of its own, so that one can't pass for another in a sum.
fn draw_report(edit rng: random.Rng, station: Int) -> Heard {
  more = 1_000 * station
  Heard {
    observer: "o{rng.below(30)}",
    team: "t{rng.below(8)}",
    source: "{["p", "p", "o", "t"][rng.below(4)]}{rng.below(12)}",
    figures: match rng.below(10) {
      0 => [98, 120 + more, 218 + more]
      1 | 2 => [102 + more, 98, 218 + more]
      else => [120 + more, 98, 218 + more]
    },
  }
}

fn Heard.as_report(self) -> Report {
  line = "REPORT s {@observer} {@team} {@source} {written(@figures)}"
  :report(_, report) = protocol.parse(line, ["red", "blue"]) else panic("that's a report")
  report
}

fn set_aside(edit state: State, code: Name, number: Int, is_strike: Bool) {
  _ = if is_strike {
    strike(edit state, "esi", code, number)
  } else {
    retract(edit state, Caller { role: :checker, name: "esi" }, code, number)
  }
}

// Most declarations come in their turn. They give the figures that a report might, or none.
fn declare_at_random(edit rng: random.Rng, edit model: Model, edit state: State, station: Int) {
  next = model.versions[station].size + 1
  version = if rng.below(3) == 0 { rng.below(next + 2) } else { next }
  heard = draw_report(edit rng, station)
  (figures, tally): ([Int; 3]?, Tally?) = match rng.below(6) {
    0 => (none, none)
    1 | 2 => ([1, 2, 4], Tally { parts: [1, 2], total: 4 })
    else => (heard.figures, heard.as_report().tally)
  }

  declaration = Declaration { checker: "esi", tally }
  reply = declare(edit state, "v{station}", version, declaration) catch reason { copy reason.name }
  expect reply == model.declare(station, version, figures)
}

// Starts again with each station in either region, which may leave one of them empty.
fn move_at_random(edit rng: random.Rng, edit model: Model, edit state: State) {
  model.findings.clear()
  drawn = List.filled_by(3, _ => copy regions[rng.below(2)])
  var moves = List<Move>()
  for to in regions {
    for station in 0..3 {
      from = copy model.region_of[station]
      if drawn[station] != to or from == to { continue }
      model.move(station, to)
      moves.push(Move { station: "v{station}", from, to })
    }
  }

  had = reports_and_versions(state)
  expect state.adopt(election_for(model)) == moves
  expect reports_and_versions(state) == had
  for station, region in model.region_of {
    expect show(state, "v{station}").starts_with("OK station=v{station} region={region} ")
  }
}

fn reports_and_versions(state: State) -> List<Text> {
  [0, 1, 2].map(n => {
    words = show(state, "v{n}").words().filter(word => not word.starts_with("region="))
    "{words.join(" ")}\n{history(state, "v{n}")}"
  })
}

fn election_for(model: Model) -> Election {
  stations = Map.of(regions, region => ("{region}", model.stations_in(region).map(n => "v{n}")))
  rest = `"columns": ["red", "blue"], "regions": ` + json.encode(stations)
  election.parse("\{\"quorum\": {model.quorum}, {rest}}")
}

fn without_slips(notice: Str) -> Text {
  notice.words().filter(word => not word.starts_with("slips=")).join(" ")
}

fn notices_for(state: State, feed: Feed, after: Int = 0) -> List<Text> {
  var cursor = feed.follow_after(state, after), lines = ""
  while cursor.is_behind(state) { lines.add(cursor.advance(state)) }
  lines.lines().map(line => copy line)
}

// This goes by the desk's own feed, and not by the notices that the model gives.
fn expect_desk_is_not_misled(feed: [Text], station: Int, is_disputed: Bool) {
  told = tally_notices(feed, station)

  // If it was ever given a tally, it knows of the dispute.
  if is_disputed and told.last() is some((headline, _)) {
    expect headline is "DISPUTED" | "CONTESTED"
  }

  // No other notice shows it figures that it wasn't given.
  for index, (_, figures) in told { expect told[..index + 1].has(("CONFIRMED", figures)) }
}

test "each desk's notices, total, audit and lists always match the model" (
  seed: u64,
  needs_three: Bool,
) {
  quorum = if needs_three { 3 } else { 2 }
  var rng = random.new(seed), model = Model { quorum }, state = State()
  _ = state.adopt(election_for(model))

  for _ in 0..69 {
    station = rng.below(3)
    if rng.below(8) == 0 {
      move_at_random(edit rng, edit model, edit state)
    } else if rng.below(4) == 0 {
      declare_at_random(edit rng, edit model, edit state, station)
    } else if rng.below(4) == 0 and not model.stations[station].is_empty() {
      index = rng.below(model.stations[station].size)
      is_strike = rng.below(2) == 0
      model.change(station, heard => { _ = heard[index].set_aside(is_strike) })
      set_aside(edit state, "v{station}", index + 1, is_strike)
    } else {
      report = draw_report(edit rng, station)
      model.change(station, heard => hear(edit heard, report))
      _ = guesses.attempt(edit state, "v{station}", report.as_report())
    }

    for region in regions {
      notices = notices_for(state, :desk(region)).map(notice => without_slips(notice))
      for number, heard in model.stations {
        expect_desk_is_not_misled(notices, number, status_word(heard, quorum) == "disputed")
      }

      expect notices == (model.feeds.get(region) else [])
      expect total(state, region) == "OK {model.total(region)}"
      expect audit_region(state, region) == model.audit(region)
      for check in Check.all {
        for caller in [
          Caller { role: :desk, name: region },
          Caller { role: :checker, name: "esi" },
        ] {
          expect list(state, caller, region, check, none)
            == model.list(region, check.name, caller.role is :checker)
        }
      }
    }
  }
}

test "the checkers' notices always match the model" (seed: u64, needs_three: Bool) {
  quorum = if needs_three { 3 } else { 2 }
  var rng = random.new(seed), model = Model { quorum }, state = State()
  _ = state.adopt(election_for(model))

  for _ in 0..31 {
    latest = Feed.checkers.latest(state)
    var owed = List<List<Text>>()
    var heard = copy model.stations[0]
    if rng.below(8) == 0 {
      move_at_random(edit rng, edit model, edit state)
    } else if rng.below(4) == 0 {
      declare_at_random(edit rng, edit model, edit state, 0)
    } else if rng.below(4) == 0 and not heard.is_empty() {
      index = rng.below(heard.size)
      is_strike = rng.below(2) == 0
      if heard[index].set_aside(is_strike) {
        headline = if is_strike { "STRUCK" } else { "RETRACTED" }
        station = "station=v0 status={status_word(heard, quorum)}"
        owed.push(["{headline} {station} by=esi | {quoted(heard, index)}"])
      }

      model.change(0, reports => reports = copy heard)
      set_aside(edit state, "v0", index + 1, is_strike)
    } else {
      report = draw_report(edit rng, 0)
      had = heard.size
      hear(edit heard, report)
      if heard.size > had { owed = owed_to_checkers(heard, quorum) }
      if model.refuse(0, report) is some(notice) { owed.push([notice]) }
      model.change(0, reports => reports = copy heard)
      _ = guesses.attempt(edit state, "v0", report.as_report())
    }

    for finding in model.findings { owed.push([finding]) }
    notices = notices_for(state, :checkers, after: latest)
    expect notices.size == owed.size
    for index, notice in notices {
      expect owed[index].any(choice => without_slips(notice) == "{latest + index + 1} {choice}")
    }
  }
}

// All that the desks and the checkers can see, but for the checkers' feed, and the teams' quotas.
fn all_but_the_checkers_feed(state: State) -> List<Text> {
  reports_and_versions(state)
    + regions.flat_map(region => notices_for(state, :desk(region)) + [total(state, region)])
    + state.reports_by_team.all().to_list().map(((team, sent)) => "{team}={sent}")
}

// With so few names, most reports come to be blocked, often by several of different teams.
test "checkers hear of just the refusals that they're owed, and a refusal changes nothing else" (
  seed: u64,
) {
  var rng = random.new(seed), model = Model { quorum: 2 }, state = State()
  _ = state.adopt(election_for(model))

  for _ in 0..60 {
    station = rng.below(2)
    filed = model.stations[station].size
    if rng.below(4) == 0 and filed > 0 {
      (index, is_strike) = (rng.below(filed), rng.below(2) == 0)
      model.change(station, heard => { _ = heard[index].set_aside(is_strike) })
      set_aside(edit state, "v{station}", index + 1, is_strike)
      continue
    }

    report = Heard {
      ..draw_report(edit rng, station),
      observer: "o{rng.below(4)}",
      team: "t{rng.below(4)}",
      source: "{["p", "o", "t"][rng.below(3)]}{rng.below(3)}",
    }

    (had, latest) = (all_but_the_checkers_feed(state), Feed.checkers.latest(state))
    attempt = guesses.attempt(edit state, "v{station}", report.as_report())
    if is_refused(model.stations[station], report) {
      expect attempt == :blocked
      expect all_but_the_checkers_feed(state) == had
      owed = model.refuse(station, report).map(notice => "{latest + 1} {notice}")
      expect notices_for(state, :checkers, after: latest).join("\n") == (owed else "")
    } else {
      expect attempt is :filed(reply) and reply.starts_with("OK ")
      model.change(station, heard => hear(edit heard, report))
    }
  }
}
