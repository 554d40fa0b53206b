// Compares the broker with a slow model, which is written from NOTES.md and shares none of its
// logic.
import random
import ./election
import ./feeds { Feed }
import ./protocol

// ## The model

data Heard {
  observer: Text,
  team: Text,
  source: Text,
  figures: [Int; 3],  // Red, blue and the total.
  stands: Bool = true,
}

fn is_from(copied: Heard, original: Heard) -> Bool {
  [original.source, original.observer, original.team].has(copied.source)
}

fn voices_for(heard: [Heard], figures: [Int; 3]) -> Int {
  var reached = Set<Int>(), voices = 0
  for start, report in heard {
    if not report.stands or report.figures != figures or not reached.add(start) { continue }
    voices += 1
    var to_visit: List<Heard> = [report]
    while to_visit.pop() is some(a) {
      for index, b in heard {
        shares = a.team == b.team or a.observer == b.observer or is_from(a, b) or is_from(b, a)
        if shares and reached.add(index) { to_visit.push(b) }
      }
    }
  }

  voices
}

fn confirmed_figures(heard: [Heard], quorum: Int) -> [Int; 3]? {
  var credible = List<[Int; 3]>()
  for report in heard {
    [red, blue, sum] = report.figures
    if report.stands and (red + blue == sum or voices_for(heard, report.figures) >= quorum) {
      credible.push_unique(report.figures)
    }
  }

  [only] = credible else return none
  if only[0] + only[1] == only[2] and voices_for(heard, only) >= quorum { only } else { none }
}

fn hear(edit heard: List<Heard>, report: Heard) {
  is_stale = heard.any(earlier => {
    not earlier.stands and earlier.figures == report.figures and is_from(report, earlier)
  })

  if not is_stale { heard.push_unique(report) }
}

// ## The comparison

fn written(figures: [Int; 3]) -> Text { "red={figures[0]} blue={figures[1]} total={figures[2]}" }

// Most reports agree, and names overlap now and then, so that stations go in and out of the total.
fn draw_report(edit rng: random.Rng) -> Heard {
  Heard {
    observer: "o{rng.below(30)}",
    team: "t{rng.below(8)}",
    source: "{["p", "p", "o", "t"][rng.below(4)]}{rng.below(12)}",
    figures: match rng.below(10) {
      0 => [98, 120, 218]
      1 | 2 => [102, 98, 218]
      else => [120, 98, 218]
    },
  }
}

fn Heard.as_report(self) -> Report {
  line = "REPORT s {@observer} {@team} {@source} {written(@figures)}"
  :report(_, report) = protocol.parse(line, ["red", "blue"]) else panic("that's a report")
  report
}

test "a desk's feed and its total always match the model" (seed: u64, needs_three: Bool) {
  quorum = if needs_three { 3 } else { 2 }
  var state = State()
  state.adopt(
    election.parse(
      "\{\"quorum\": {quorum}," + `"columns": ["red", "blue"], "regions": {"volta": ["v0", "v1"]}}`
    )
  )

  var rng = random.new(seed), model: [List<Heard>; 2] = [[], []]
  var cursor = Feed.desk("volta").follow_after(state, 0), at_desk = Map<Text, Text>()
  for _ in 0..30 {
    station = rng.below(2)
    if rng.below(4) == 0 and not model[station].is_empty() {
      index = rng.below(model[station].size)
      model[station][index].stands = false
      _ = retract(edit state, Caller { role: :checker, name: "esi" }, "v{station}", index + 1)
    } else {
      report = draw_report(edit rng)
      hear(edit model[station], report)
      _ = file_report(edit state, "v{station}", report.as_report()) catch :retracted {}
    }

    for line in cursor.advance(state).lines() {
      words = line.words().list()
      if words[1] == "CONFIRMED" {
        expect not at_desk.has(words[2])
        at_desk[words[2]] = words[4..7].join(" ")
      } else {
        expect at_desk.swap_remove(words[2]) == words[4..7].join(" ")
      }
    }

    var sum = [0, 0, 0]
    for index, heard in model {
      figures = confirmed_figures(heard, quorum)
      expect at_desk.get("station=v{index}") == figures.map(each => written(each))
      for column, count in figures else [0, 0, 0] { sum[column] += count }
    }

    expect total(state, "volta") == "OK region=volta stations={at_desk.size} : {written(sum)}"
  }
}
