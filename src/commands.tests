// Compares the broker with the slow model in model.tests.
import json
import random
import ./election { Election }
import ./feeds { Feed }
import ./guesses
import ./model {
  Heard, Model, hear, is_refused, owed_to_checkers, quoted, regions, status_word, tally_notices,
  written,
}
import ./protocol
import ./state { Move }
import ./tally { Tally }

// Most reports agree, and names overlap now and then, so that stations go in and out of the total.
// Each station has figures of its own, so that one can't pass for another in a sum.
fn draw_report(edit rng: random.Rng, station: Int) -> Heard {
  more = 1_000 * station
  Heard {
    observer: "o{rng.below(30)}",
    team: "t{rng.below(8)}",
    source: "{["p", "p", "o", "t"][rng.below(4)]}{rng.below(12)}",
    figures: match rng.below(10) {
      0 => [98, 120 + more, 218 + more]
      1 | 2 => [102 + more, 98, 218 + more]
      else => [120 + more, 98, 218 + more]
    },
  }
}

fn Heard.as_report(self) -> Report {
  line = "REPORT s {@observer} {@team} {@source} {written(@figures)}"
  :report(_, report) = protocol.parse(line, ["red", "blue"]) else panic("that's a report")
  report
}

fn set_aside(edit state: State, code: Name, number: Int, is_strike: Bool) {
  _ = if is_strike {
    strike(edit state, "esi", code, number)
  } else {
    retract(edit state, Caller { role: :checker, name: "esi" }, code, number)
  }
}

// Most declarations come in their turn. They give the figures that a report might, or none.
fn declare_at_random(edit rng: random.Rng, edit model: Model, edit state: State, station: Int) {
  next = model.versions[station].size + 1
  version = if rng.below(3) == 0 { rng.below(next + 2) } else { next }
  heard = draw_report(edit rng, station)
  (figures, tally): ([Int; 3]?, Tally?) = match rng.below(6) {
    0 => (none, none)
    1 | 2 => ([1, 2, 4], Tally { parts: [1, 2], total: 4 })
    else => (heard.figures, heard.as_report().tally)
  }

  declaration = Declaration { checker: "esi", tally }
  reply = declare(edit state, "v{station}", version, declaration) catch reason { copy reason.name }
  expect reply == model.declare(station, version, figures)
}

// Starts again with each station in either region, which may leave one of them empty.
fn move_at_random(edit rng: random.Rng, edit model: Model, edit state: State) {
  model.findings.clear()
  drawn = List.filled_by(3, _ => copy regions[rng.below(2)])
  var moves = List<Move>()
  for to in regions {
    for station in 0..3 {
      from = copy model.region_of[station]
      if drawn[station] != to or from == to { continue }
      model.move(station, to)
      moves.push(Move { station: "v{station}", from, to })
    }
  }

  had = reports_and_versions(state)
  expect state.adopt(election_for(model)) == moves
  expect reports_and_versions(state) == had
  for station, region in model.region_of {
    expect show(state, "v{station}").starts_with("OK station=v{station} region={region} ")
  }
}

fn reports_and_versions(state: State) -> List<Text> {
  [0, 1, 2].map(n => {
    words = show(state, "v{n}").words().filter(word => not word.starts_with("region="))
    "{words.join(" ")}\n{history(state, "v{n}")}"
  })
}

fn election_for(model: Model) -> Election {
  stations = Map.of(regions, region => ("{region}", model.stations_in(region).map(n => "v{n}")))
  rest = `"columns": ["red", "blue"], "regions": ` + json.encode(stations)
  election.parse("\{\"quorum\": {model.quorum}, {rest}}")
}

fn without_slips(notice: Str) -> Text {
  notice.words().filter(word => not word.starts_with("slips=")).join(" ")
}

fn notices_for(state: State, feed: Feed, after: Int = 0) -> List<Text> {
  var cursor = feed.follow_after(state, after), lines = ""
  while cursor.is_behind(state) { lines.add(cursor.advance(state)) }
  lines.lines().map(line => copy line)
}

// This goes by the desk's own feed, and not by the notices that the model gives.
fn expect_desk_is_not_misled(feed: [Text], station: Int, is_disputed: Bool) {
  told = tally_notices(feed, station)

  // If it was ever given a tally, it knows of the dispute.
  if is_disputed and told.last() is some((headline, _)) {
    expect headline is "DISPUTED" | "CONTESTED"
  }

  // No other notice shows it figures that it wasn't given.
  for index, (_, figures) in told { expect told[..index + 1].has(("CONFIRMED", figures)) }
}

test "each desk's notices, total, audit and lists always match the model" (
  seed: u64,
  needs_three: Bool,
) {
  quorum = if needs_three { 3 } else { 2 }
  var rng = random.new(seed), model = Model { quorum }, state = State()
  _ = state.adopt(election_for(model))

  for _ in 0..69 {
    station = rng.below(3)
    if rng.below(8) == 0 {
      move_at_random(edit rng, edit model, edit state)
    } else if rng.below(4) == 0 {
      declare_at_random(edit rng, edit model, edit state, station)
    } else if rng.below(4) == 0 and not model.stations[station].is_empty() {
      index = rng.below(model.stations[station].size)
      is_strike = rng.below(2) == 0
      model.change(station, heard => { _ = heard[index].set_aside(is_strike) })
      set_aside(edit state, "v{station}", index + 1, is_strike)
    } else {
      report = draw_report(edit rng, station)
      model.change(station, heard => hear(edit heard, report))
      _ = guesses.attempt(edit state, "v{station}", report.as_report())
    }

    for region in regions {
      notices = notices_for(state, :desk(region)).map(notice => without_slips(notice))
      for number, heard in model.stations {
        expect_desk_is_not_misled(notices, number, status_word(heard, quorum) == "disputed")
      }

      expect notices == (model.feeds.get(region) else [])
      expect total(state, region) == "OK {model.total(region)}"
      expect audit_region(state, region) == model.audit(region)
      for check in Check.all {
        for caller in [
          Caller { role: :desk, name: region },
          Caller { role: :checker, name: "esi" },
        ] {
          expect list(state, caller, region, check, none)
            == model.list(region, check.name, caller.role is :checker)
        }
      }
    }
  }
}

test "the checkers' notices always match the model" (seed: u64, needs_three: Bool) {
  quorum = if needs_three { 3 } else { 2 }
  var rng = random.new(seed), model = Model { quorum }, state = State()
  _ = state.adopt(election_for(model))

  for _ in 0..31 {
    latest = Feed.checkers.latest(state)
    var owed = List<List<Text>>()
    var heard = copy model.stations[0]
    if rng.below(8) == 0 {
      move_at_random(edit rng, edit model, edit state)
    } else if rng.below(4) == 0 {
      declare_at_random(edit rng, edit model, edit state, 0)
    } else if rng.below(4) == 0 and not heard.is_empty() {
      index = rng.below(heard.size)
      is_strike = rng.below(2) == 0
      if heard[index].set_aside(is_strike) {
        headline = if is_strike { "STRUCK" } else { "RETRACTED" }
        station = "station=v0 status={status_word(heard, quorum)}"
        owed.push(["{headline} {station} by=esi | {quoted(heard, index)}"])
      }

      model.change(0, reports => reports = copy heard)
      set_aside(edit state, "v0", index + 1, is_strike)
    } else {
      report = draw_report(edit rng, 0)
      had = heard.size
      hear(edit heard, report)
      if heard.size > had { owed = owed_to_checkers(0, heard, quorum) }
      if model.refuse(0, report) is some(notice) { owed.push([notice]) }
      model.change(0, reports => reports = copy heard)
      _ = guesses.attempt(edit state, "v0", report.as_report())
    }

    for finding in model.findings { owed.push([finding]) }
    notices = notices_for(state, :checkers, after: latest)
    expect notices.size == owed.size
    for index, notice in notices {
      expect owed[index].any(choice => without_slips(notice) == "{latest + index + 1} {choice}")
    }
  }
}

// All that the desks and the checkers can see, but for the checkers' feed, and the teams' quotas.
fn all_but_the_checkers_feed(state: State) -> List<Text> {
  reports_and_versions(state)
    + regions.flat_map(region => notices_for(state, :desk(region)) + [total(state, region)])
    + state.reports_by_team.all().to_list().map(((team, sent)) => "{team}={sent}")
}

// With so few names, most reports come to be blocked, often by several of different teams.
test "checkers hear of just the refusals that they're owed, and a refusal changes nothing else" (
  seed: u64,
) {
  var rng = random.new(seed), model = Model { quorum: 2 }, state = State()
  _ = state.adopt(election_for(model))

  for _ in 0..60 {
    station = rng.below(2)
    filed = model.stations[station].size
    if rng.below(4) == 0 and filed > 0 {
      (index, is_strike) = (rng.below(filed), rng.below(2) == 0)
      model.change(station, heard => { _ = heard[index].set_aside(is_strike) })
      set_aside(edit state, "v{station}", index + 1, is_strike)
      continue
    }

    report = Heard {
      ..draw_report(edit rng, station),
      observer: "o{rng.below(4)}",
      team: "t{rng.below(4)}",
      source: "{["p", "o", "t"][rng.below(3)]}{rng.below(3)}",
    }

    (had, latest) = (all_but_the_checkers_feed(state), Feed.checkers.latest(state))
    attempt = guesses.attempt(edit state, "v{station}", report.as_report())
    if is_refused(model.stations[station], report) {
      expect attempt == :blocked
      expect all_but_the_checkers_feed(state) == had
      owed = model.refuse(station, report).map(notice => "{latest + 1} {notice}")
      expect notices_for(state, :checkers, after: latest).join("\n") == (owed else "")
    } else {
      expect attempt is :filed(reply) and reply.starts_with("OK ")
      model.change(station, heard => hear(edit heard, report))
    }
  }
}
