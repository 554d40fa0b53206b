// What's true of every saved State. `State.rules` has each change prove that it keeps these facts,
// and nothing tests them as the broker runs.
part of state

pub proof fn new_state_is_valid() {
  claim State {}.results.add_up()
  claim State {}.confirms_as_judged()
  claim State {}.voices_have_chains()
  claim State {}.feeds_add_up()
  claim State {}.desks_are_up_to_date()
}

// The confirmed stations are just those that their reports confirm, each with those figures and in
// its own region.
spec fn State.confirms_as_judged(self) -> Bool {
  every code: Name {
    match @stations.row(code) {
      none => @results.confirmed.row(code) is none
      some(station) => is_result_for(@results.confirmed.row(code), station, @quorum)
    }
  }
}

spec fn is_result_for(outcome: Confirmed?, station: Station, quorum: Quorum) -> Bool {
  match outcome {
    none => every figures: Tally { not verdict.confirms(station.evidence, figures, quorum) }
    some(released) => released.region == station.region
      and verdict.confirms(station.evidence, released.tally, quorum)
  }
}

// So whatever is in a region's total adds up, and has a quorum of separate voices at that moment.
pub proof fn confirmed_stations_are_corroborated(state: State, code: Name) {
  require state.confirms_as_judged()

  claim if state.results.confirmed.row(code) is some(released) {
    released.tally.parts.sum() == released.tally.total
      and state.stations.row(code) is some(station)
      and independence.has_voices(station.evidence.entries, released.tally, at_least: state.quorum)
  }
}

// With `evidence.voices_are_exact`, this says that reports are one voice only if a chain of links
// joins them, and that no such chain has a struck report.
spec fn State.voices_have_chains(self) -> Bool {
  every code: Name {
    if @stations.row(code) is some(station) {
      independence.voices_have_chains(station.evidence.entries)
    }
  }
}

// Each of the facts about results, feeds and the audit still holds, if it did before.
spec fn State.keeps_facts_of(self, before: State) -> Bool {
  @keeps_regions_of(before)
    and @keeps_audit_of(before)
    and (if before.results.add_up() { @results.add_up() })
    and (if before.confirms_as_judged() { @confirms_as_judged() })
    and (if before.feeds_add_up() { @feeds_add_up() })
    and (if before.desks_are_up_to_date() { @desks_are_up_to_date() })
    and (if before.audit.adds_up() { @audit.adds_up() })
}

// The feeds still agree with the totals, the confirmed tallies and the mismatches, if they did
// before. The functions that send notices claim this, so that the rules can be proved from them.
spec fn State.keeps_feeds_in_step(self, before: State) -> Bool {
  (if before.feeds_add_up() { @feeds_add_up() })
    and (if before.desks_are_up_to_date() { @desks_are_up_to_date() })
    and (if before.mismatches_are_up_to_date() { @mismatches_are_up_to_date() })
}

// In each desk's feed, each bulletin that confirmed a tally has been matched by one that took it
// back, except for one if the station has that tally now, and is in that desk's region.
spec fn State.desks_are_up_to_date(self) -> Bool {
  every region: Name {
    every code: Name {
      every tally: Tally {
        held_by(@desk_feeds, region, :tally(code, tally)) == Int(
          @results.confirmed.row(code) is some(released)
            and released.region == region
            and released.tally == tally
        )
      }
    }
  }
}

// Something that a notice can give a desk, and a later one can take back.
type Holding = tally(station: Name, figures: Tally) | mismatch(Mismatch)

// How many times a region's desk has been given this, less the times that it was taken back.
spec fn held_by(feeds: DeskFeeds, region: Name, holding: Holding) -> Int {
  opaque
  held_after(feeds, region, holding, feeds.count_in(:under(region)))
}

spec fn held_after(feeds: DeskFeeds, region: Name, holding: Holding, count: Int) -> Int {
  if count <= 0 { return 0 }
  earlier = held_after(feeds, region, holding, count - 1)
  if Int.of(count) is some(number) and feeds.row((region, number)) is some(notice) {
    return earlier + notice.news.effect_on(holding)
  }

  earlier
}

spec fn DeskNews.effect_on(self, holding: Holding) -> Int {
  match (self, holding) {
    (:bulletin(news), :tally(code, tally))
      if news.station == code and news.tally == tally => if news.headline is :confirmed {
        1
      } else {
        -1
      }
    (:finding(finding), :mismatch(found)) => finding.opens(found)
    else => 0
  }
}

spec fn DeskNews.station(self) -> Name {
  match self {
    :bulletin(news) => news.station
    :finding(:raised(found) | :lapsed(found, _)) => found.station
    :contest(news) => news.station
  }
}

spec fn DeskNews.as_bulletin(self) -> Bulletin? {
  if self is :bulletin(news) { news } else { none }
}

// The running total in each desk's latest bulletin is its region's saved total, and each earlier
// one leads to the next.
spec fn State.feeds_add_up(self) -> Bool {
  have_no_gaps(@desk_feeds) and totals_follow_on(@desk_feeds) and every region: Name {
    every measure: Measure {
      latest_total(@desk_feeds, region, measure) == @results.measure(region, measure)
    }
  }
}

// The feeds have only grown: each earlier notice is as it was, and each new one is due to its desk.
spec fn have_only_gained(
  feeds: DeskFeeds,
  before: DeskFeeds,
  is_due: fn(Name, DeskNews) -> Bool,
) -> Bool {
  every desk: Name {
    every number: Int {
      if before.row((desk, number)) is some(earlier) {
        feeds.row((desk, number)) == earlier
      } else if feeds.row((desk, number)) is some(notice) {
        is_due(desk, notice.news)
      }
    }
  }
}

spec fn have_no_gaps(feeds: DeskFeeds) -> Bool {
  opaque
  every region: Name {
    every number: Int {
      (feeds.row((region, number)) is not none) == (1 <= number <= feeds.count_in(:under(region)))
    }
  }
}

spec fn totals_follow_on(feeds: DeskFeeds) -> Bool {
  opaque
  every region: Name {
    every number: Size {
      if feeds.row((region, number + 1)) is some(next) {
        next.news.follows(last_bulletin(feeds, region, number))
      }
    }
  }
}

// A bulletin has the total of the one before, plus the tally that it confirms or less the one that
// it takes back. A feed starts from 0.
spec fn DeskNews.follows(self, previous: Bulletin?) -> Bool {
  :bulletin(news) = self else return true
  every measure: Measure {
    share = results.share_of(news.tally, measure)
    change = if news.headline is :confirmed { share } else { -share }
    news.total.measure(measure) == (previous?.total.measure(measure) else 0) + change
  }
}

spec fn latest(feeds: DeskFeeds, region: Name) -> Bulletin? {
  last_bulletin(feeds, region, feeds.count_in(:under(region)))
}

// The last bulletin among the first `count` notices of a region's feed.
spec fn last_bulletin(feeds: DeskFeeds, region: Name, count: Int) -> Bulletin? {
  if count <= 0 { return none }
  if Int.of(count) is some(number) and feeds.row((region, number))?.news is some(:bulletin(news)) {
    return news
  }

  last_bulletin(feeds, region, count - 1)
}

spec fn latest_total(feeds: DeskFeeds, region: Name, measure: Measure) -> Int {
  latest(feeds, region)?.total.measure(measure) else 0
}
