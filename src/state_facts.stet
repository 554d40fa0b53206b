// What's true of every saved State. `State.rules` has each change prove that it keeps these facts,
// and nothing tests them as the broker runs.
part of state

pub proof fn new_state_is_valid() {
  claim State {}.results.add_up()
  claim State {}.confirms_as_judged()
  claim State {}.voices_have_chains()
  claim State {}.feeds_add_up()
  claim State {}.desks_are_up_to_date()
}

// The confirmed stations are just those that their reports confirm, each with those figures and in
// its own region.
spec fn State.confirms_as_judged(self) -> Bool {
  every code: Name {
    match @stations.row(code) {
      none => @results.confirmed.row(code) is none
      some(station) => is_result_for(@results.confirmed.row(code), station, @quorum)
    }
  }
}

spec fn is_result_for(outcome: Confirmed?, station: Station, quorum: Quorum) -> Bool {
  match outcome {
    none => every figures: Tally { not verdict.confirms(station.evidence, figures, quorum) }
    some(released) => released.region == station.region
      and verdict.confirms(station.evidence, released.tally, quorum)
  }
}

// So whatever is in a region's total adds up, and has a quorum of separate voices at that moment.
pub proof fn confirmed_stations_are_corroborated(state: State, code: Name) {
  require state.confirms_as_judged()

  claim if state.results.confirmed.row(code) is some(released) {
    released.tally.parts.sum() == released.tally.total
      and state.stations.row(code) is some(station)
      and independence.has_voices(station.evidence.entries, released.tally, at_least: state.quorum)
  }
}

// With `evidence.voices_are_exact`, this says that reports are one voice only if a chain of links
// joins them, and that no such chain has a struck report.
spec fn State.voices_have_chains(self) -> Bool {
  every code: Name {
    if @stations.row(code) is some(station) {
      independence.voices_have_chains(station.evidence.entries)
    }
  }
}

// Each bulletin that confirmed a tally has been matched by one that took it back, except for one
// if the station has that tally now.
spec fn State.desks_are_up_to_date(self) -> Bool {
  every code: Name {
    every tally: Tally {
      net_confirmations(@bulletins, code, tally)
        == Int(@results.confirmed.row(code)?.tally == tally)
    }
  }
}

spec fn net_confirmations(bulletins: Bulletins, code: Name, tally: Tally) -> Int {
  opaque
  bulletins.sum(bulletin => bulletin.effect_on(code, tally))
}

spec fn Bulletin.effect_on(self, code: Name, tally: Tally) -> Int {
  if @station != code or @tally != tally { 0 } else if @status is :confirmed { 1 } else { -1 }
}

// The running total in each desk's latest bulletin is its region's saved total, and each earlier
// one leads to the next.
spec fn State.feeds_add_up(self) -> Bool {
  have_no_gaps(@bulletins) and totals_follow_on(@bulletins) and every region: Name {
    every measure: Measure {
      latest_total(@bulletins, region, measure) == @results.measure(region, measure)
    }
  }
}

spec fn have_no_gaps(bulletins: Bulletins) -> Bool {
  opaque
  every region: Name {
    every number: Int {
      (bulletins.row((region, number)) is not none)
        == (1 <= number <= bulletins.count_in(:under(region)))
    }
  }
}

spec fn totals_follow_on(bulletins: Bulletins) -> Bool {
  opaque
  every region: Name {
    every number: Size {
      if bulletins.row((region, number + 1)) is some(next) {
        next.follows(bulletins.row((region, number)))
      }
    }
  }
}

// A bulletin has the total of the one before, plus the tally that it confirms or less the one that
// it takes back. A feed starts from 0.
spec fn Bulletin.follows(self, previous: Bulletin?) -> Bool {
  every measure: Measure {
    share = results.share_of(@tally, measure)
    change = if @status is :confirmed { share } else { -share }
    @total.measure(measure) == (previous?.total.measure(measure) else 0) + change
  }
}

spec fn latest(bulletins: Bulletins, region: Name) -> Bulletin? {
  bulletins.row((region, try Int.of(bulletins.count_in(:under(region)))))
}

spec fn latest_total(bulletins: Bulletins, region: Name, measure: Measure) -> Int {
  latest(bulletins, region)?.total.measure(measure) else 0
}
