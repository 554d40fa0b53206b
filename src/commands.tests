// Compares the broker with the slow model in model.tests, over random runs of steps.
import json
import random
import ./election { Election }
import ./feeds { Feed }
import ./guesses
import ./model { Heard, Model, regions, status_word, tally_notices, written }
import ./protocol
import ./state { Move }
import ./tally { Tally }

// ## Drawing a step

type Step =
  | report(station: Int, heard: Heard)
  | set_aside(station: Int, index: Int, is_strike: Bool)
  | declare(station: Int, version: Int, figures: [Int; 3]?)
  | restart(region_of: List<Name>)

// How long a run is, and what its steps are drawn from.
data Mix {
  steps: Int,
  stations: List<Int>,
  has_only_reports: Bool = false,  // They may still be retracted or struck.
  has_few_names: Bool = false,
}

fn draw_step(edit rng: random.Rng, model: Model, mix: Mix) -> Step {
  station = mix.stations[rng.below(mix.stations.size)]
  if not mix.has_only_reports {
    // Each station is put in either region, which may leave one of them empty.
    if rng.below(8) == 0 {
      return :restart(List.filled_by(3, _ => copy regions[rng.below(2)]))
    }

    if rng.below(4) == 0 { return draw_declaration(edit rng, model, station) }
  }

  filed = model.stations[station].size
  if rng.below(4) == 0 and filed > 0 {
    return :set_aside(station, rng.below(filed), rng.below(2) == 0)
  }

  var heard = draw_report(edit rng, station)
  if mix.has_few_names {
    heard.observer = "o{rng.below(4)}"
    heard.team = "t{rng.below(4)}"
    heard.source = "{["p", "o", "t"][rng.below(3)]}{rng.below(3)}"
  }

  :report(station, heard)
}

// Most reports agree, and names overlap now and then, so that stations go in and out of the total.
// Each station has figures of its own, so that one can't pass for another in a sum.
fn draw_report(edit rng: random.Rng, station: Int) -> Heard {
  more = 1_000 * station
  Heard {
    observer: "o{rng.below(30)}",
    team: "t{rng.below(8)}",
    source: "{["p", "p", "o", "t"][rng.below(4)]}{rng.below(12)}",
    figures: match rng.below(10) {
      0 => [98, 120 + more, 218 + more]
      1 | 2 => [102 + more, 98, 218 + more]
      else => [120 + more, 98, 218 + more]
    },
  }
}

// Most declarations come in their turn. They give the figures that a report might, or none.
fn draw_declaration(edit rng: random.Rng, model: Model, station: Int) -> Step {
  next = model.versions[station].size + 1
  version = if rng.below(3) == 0 { rng.below(next + 2) } else { next }
  figures: [Int; 3]? = match rng.below(6) {
    0 => none
    1 | 2 => [1, 2, 4]
    else => draw_report(edit rng, station).figures
  }

  :declare(station, version, figures)
}

// ## Taking a step in both

// After each step, `compare` is given the model, the State before the step, and the State now.
fn play(seed: u64, quorum: Int, mix: Mix, compare: fn(Model, State, State) fails Rejection) {
  var rng = random.new(seed), model = Model { quorum }, state = State()
  _ = state.adopt(election_for(model))
  for _ in 0..mix.steps {
    before = copy state
    take_step(edit model, edit state, draw_step(edit rng, model, mix))
    compare(model, before, state)
  }
}

fn take_step(edit model: Model, edit state: State, step: Step) {
  match step {
    :report(station, heard) => take_report(edit model, edit state, station, heard)
    :set_aside(station, index, is_strike) => {
      model.set_aside(station, index, is_strike)
      _ = if is_strike {
        strike(edit state, "esi", "v{station}", index + 1)
      } else {
        retract(edit state, esi, "v{station}", index + 1)
      }
    }
    :declare(station, version, figures) => {
      declaration = Declaration { checker: "esi", tally: figures.map(drawn => as_tally(drawn)) }
      reply = declare(edit state, "v{station}", version, declaration) catch reason {
        copy reason.name
      }

      expect reply == model.declare(station, version, figures)
    }
    :restart(region_of) => take_restart(edit model, edit state, region_of)
  }
}

fn take_report(edit model: Model, edit state: State, station: Int, heard: Heard) {
  before = copy state
  attempt = guesses.attempt(edit state, "v{station}", heard.as_report())
  if model.hear(station, heard) {
    expect attempt is :filed(reply) and reply.starts_with("OK ")
  } else {
    expect attempt == :blocked
    expect all_but_the_checkers_feed(state) == all_but_the_checkers_feed(before)
  }
}

fn take_restart(edit model: Model, edit state: State, region_of: [Name]) {
  var moves = List<Move>()
  for to in regions {
    for station in 0..3 {
      from = copy model.region_of[station]
      if region_of[station] != to or from == to { continue }
      model.move(station, to)
      moves.push(Move { station: "v{station}", from, to })
    }
  }

  had = reports_and_versions(state)
  expect state.adopt(election_for(model)) == moves
  expect reports_and_versions(state) == had
  for station, region in model.region_of {
    expect show(state, "v{station}").starts_with("OK station=v{station} region={region} ")
  }
}

const esi = Caller { role: :checker, name: "esi" }

fn Heard.as_report(self) -> Report {
  line = "REPORT s {@observer} {@team} {@source} {written(@figures)}"
  :report(_, report) = protocol.parse(line, ["red", "blue"]) else panic("that's a report")
  report
}

fn as_tally(figures: [Int; 3]) -> Tally {
  Heard { observer: "o", team: "t", source: "p", figures }.as_report().tally
}

fn election_for(model: Model) -> Election {
  stations = Map.of(regions, region => ("{region}", model.stations_in(region).map(n => "v{n}")))
  rest = `"columns": ["red", "blue"], "regions": ` + json.encode(stations)
  election.parse("\{\"quorum\": {model.quorum}, {rest}}")
}

// ## Comparing them

fn notices_for(state: State, feed: Feed, after: Int = 0) -> List<Text> {
  var cursor = feed.follow_after(state, after), lines = ""
  while cursor.is_behind(state) { lines.add(cursor.advance(state)) }
  lines.lines().map(line => copy line)
}

fn without_slips(notice: Str) -> Text {
  notice.split(' ').filter(word => not word.starts_with("slips=")).join(" ")
}

fn reports_and_versions(state: State) -> List<Text> {
  [0, 1, 2].map(n => {
    words = show(state, "v{n}").words().filter(word => not word.starts_with("region="))
    "{words.join(" ")}\n{history(state, "v{n}")}"
  })
}

// All that the desks and the checkers can see, but for the checkers' feed, and the teams' quotas.
fn all_but_the_checkers_feed(state: State) -> List<Text> {
  reports_and_versions(state)
    + regions.flat_map(region => notices_for(state, :desk(region)) + [total(state, region)])
    + state.reports_by_team.all().to_list().map(((team, sent)) => "{team}={sent}")
}

// This goes by the desk's own feed, and not by the notices that the model gives.
fn expect_desk_is_not_misled(feed: [Text], station: Int, is_disputed: Bool) {
  told = tally_notices(feed, station)

  // If it was ever given a tally, it knows of the dispute.
  if is_disputed and told.last() is some((headline, _)) {
    expect headline is "DISPUTED" | "CONTESTED"
  }

  // No other notice shows it figures that it wasn't given.
  for index, (_, figures) in told { expect told[..index + 1].has(("CONFIRMED", figures)) }
}

fn expect_desks_match(model: Model, state: State) {
  for region in regions {
    notices = notices_for(state, :desk(region)).map(notice => without_slips(notice))
    for number, heard in model.stations {
      expect_desk_is_not_misled(notices, number, status_word(heard, model.quorum) == "disputed")
    }

    expect notices == (model.feeds.get(region) else [])
    expect total(state, region) == "OK {model.total(region)}"
    expect audit_region(state, region) == model.audit(region)
    for check in Check.all {
      for caller in [Caller { role: :desk, name: region }, esi] {
        expect list(state, caller, region, check, none)
          == model.list(region, check.name, caller.role is :checker)
      }
    }
  }
}

// This compares the notices since `before`.
fn expect_checkers_match(model: Model, before: State, state: State) {
  had = Feed.checkers.latest(before)
  notices = notices_for(state, :checkers, after: had)
  expect had + notices.size == model.checkers_feed.size
  for index, notice in notices {
    choices = model.checkers_feed[had + index]
    expect choices.any(choice => without_slips(notice) == "{had + index + 1} {choice}")
  }
}

test "each desk's notices, total, audit and lists always match the model" (
  seed: u64,
  needs_three: Bool,
) {
  mix = Mix { steps: 69, stations: [0, 1, 2] }
  play(seed, 2 + Int(needs_three), mix, (model, _, state) => expect_desks_match(model, state))
}

// One station gets every step, so that it comes to have many rivals and voices.
test "the checkers' notices always match the model" (seed: u64, needs_three: Bool) {
  mix = Mix { steps: 31, stations: [Int(seed % 3)] }
  play(seed, 2 + Int(needs_three), mix, expect_checkers_match)
}

// With so few names, most reports come to be blocked, often by several of different teams.
// `take_report` checks that those change nothing else.
test "checkers hear of just the refusals that they're owed, and a refusal changes nothing else" (
  seed: u64,
) {
  mix = Mix { steps: 60, stations: [0, 1], has_only_reports: true, has_few_names: true }
  play(seed, 2, mix, expect_checkers_match)
}
