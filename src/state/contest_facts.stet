// Which desks are told of a dispute over a tally that had been withdrawn from them.
part of state

// When a station becomes disputed, no desk is left with WITHDRAWN as its latest notice of the
// tally.
spec fn State.tells_of_disputes(self, before: State) -> Bool {
  every code: Name {
    if @has_become_disputed(before, code) {
      every desk: Name { is_not_left_withdrawn(@desk_feeds, desk, code) }
    }
  }
}

// CONTESTED is sent at no other time and to no other desk, and has the figures that were withdrawn.
spec fn State.contests_only_withdrawals(self, before: State) -> Bool {
  every desk: Name {
    every number: Int {
      if @desk_feeds.row((desk, number))?.news is some(:contest(news))
          and before.desk_feeds.row((desk, number)) is none {
        @has_become_disputed(before, news.station) and may_contest(before.desk_feeds, desk, news)
      }
    }
  }
}

spec fn State.has_become_disputed(self, before: State, code: Name) -> Bool {
  verdict.status_of(@reports_at(code), @quorum) is :disputed
    and verdict.status_of(before.reports_at(code), @quorum) is not :disputed
}

spec fn is_of_tally(feeds: DeskFeeds, desk: Name, number: Int, code: Name) -> Bool {
  match feeds.row((desk, number))?.news {
    some(:bulletin(news)) => news.station == code
    some(:contest(news)) => news.station == code
    else => false
  }
}

// The desk has had no notice of the station's tally since this one.
spec fn is_latest(feeds: DeskFeeds, desk: Name, number: Int, code: Name) -> Bool {
  is_of_tally(feeds, desk, number, code) and every later: Int {
    if is_of_tally(feeds, desk, later, code) { later <= number }
  }
}

// The tally that this notice withdrew, if that's what it did.
spec fn withdrawn_by(feeds: DeskFeeds, desk: Name, number: Int) -> Tally? {
  some(:bulletin(news)) = feeds.row((desk, number))?.news else return none
  if news.headline is :withdrawn { news.tally } else { none }
}

// This desk's latest notice of the station's tally, if it has had one, isn't WITHDRAWN.
spec fn is_not_left_withdrawn(feeds: DeskFeeds, desk: Name, code: Name) -> Bool {
  every number: Int {
    if is_latest(feeds, desk, number, code) { withdrawn_by(feeds, desk, number) is none }
  }
}

// The desk's latest notice of the station's tally withdrew just these figures.
spec fn may_contest(feeds: DeskFeeds, desk: Name, news: Contest) -> Bool {
  any number: Int {
    is_latest(feeds, desk, number, news.station) and withdrawn_by(feeds, desk, number) == news.tally
  }
}

// The only new notices are such contests of this station.
spec fn has_only_contested(feeds: DeskFeeds, before: DeskFeeds, code: Name) -> Bool {
  have_only_gained(feeds, before, (desk, news) => {
    news is :contest(contest) and contest.station == code and may_contest(before, desk, contest)
  })
}
