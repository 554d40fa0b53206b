// Adding to the desks' feeds.
part of state

// Why a tally leaves a region's total, and how that's put in the notices that say so.
table Departure | headline: Headline | lapse: Lapse {
  disputed      | :disputed          | :disputed
  withdrawn     | :withdrawn         | :withdrawn
}

// Makes `outcome` a station's result, and tells the desks of the tally that leaves a total, for
// this reason, and then of the one that joins a total.
fn State.replace_result(edit self, code: Name, outcome: Confirmed?, reason: Departure) {
  claim @has_new_result(old self, code, outcome) and @has_announced(old self, code, reason)
  claim @keeps_feeds_in_step(old self)

  was = @results.confirmed.get(code)
  if was == outcome { return }
  if was is some(left) { @announce(code, left, reason.headline) }
  if outcome is some(joined) { @announce(code, joined, :confirmed) }
}

// Adds a tally to its region's total or takes it out, as the headline says, and sends the bulletin.
fn State.announce(edit self, code: Name, outcome: Confirmed, headline: Headline) {
  proved require @results.confirmed.row(code) == if headline is :confirmed { none } else { outcome }

  claim @keeps_feeds_in_step(old self)

  if headline is :confirmed { @results.confirm(code, outcome) } else { @results.withdraw(code) }
  total = @results.total(outcome.region)
  bulletin = Bulletin { station: code, headline, tally: outcome.tally, total }
  append(edit @desk_feeds, outcome.region, :bulletin(bulletin))
}

// Tells of a new dispute each desk whose latest notice of the station's tally withdrew it.
fn State.contest(edit self, code: Name) {
  claim has_only_contested(@desk_feeds, old @desk_feeds, code)
  claim if have_no_gaps(old @desk_feeds) {
    every desk: Name { is_not_left_withdrawn(@desk_feeds, desk, code) }
  }

  claim @keeps_feeds_in_step(old self)

  numbers = latest_notices(@desk_feeds, code)
  for region, number in numbers {
    // Each desk that's done has had any notice that it's owed, and the others' feeds are untouched.
    invariant has_only_contested(@desk_feeds, old @desk_feeds, code)
    invariant if have_no_gaps(old @desk_feeds) { have_no_gaps(@desk_feeds) }
    invariant every desk: Name {
      if _rest.has(desk) {
        every n: Int {
          @desk_feeds.row((desk, n)) == (old @desk_feeds).row((desk, n))
        }
      } else if have_no_gaps(old @desk_feeds) {
        is_not_left_withdrawn(@desk_feeds, desk, code)
      }
    }

    notice = @desk_feeds.get((region, number)) else panic("the index has only saved rows")
    if notice.news is :bulletin(news) and news.headline is :withdrawn {
      append(edit @desk_feeds, region, :contest(Contest { station: code, tally: news.tally }))
    }
  }
}

// How many desks have had a notice of the station's tally.
pub fn count_desks_told(feeds: DeskFeeds, code: Name) -> Size { latest_notices(feeds, code).size }

// The number of each desk's latest notice of a station's tally, if it has had one.
fn latest_notices(feeds: DeskFeeds, code: Name) -> Map<Name, Int> {
  claim every desk: Name {
    every number: Int {
      (result.get(desk) == number) == is_latest(feeds, desk, number, code)
    }
  }

  var numbers = Map<Name, Int>()
  ids = feeds.all_with_key(it => it.station, code).keys()
  prove every desk: Name {
    every n: Int { ids.has((desk, n)) == is_of_tally(feeds, desk, n, code) }
  }

  for done, (region, number) in ids {
    invariant every desk: Name {
      if numbers.get(desk) is some(n) { is_of_tally(feeds, desk, n, code) }
    }

    invariant every i in 0..done { numbers.get(ids[i].0) is some(n) and ids[i].1 <= n }

    numbers[region] = max(number, numbers.get(region) else number)
  }

  numbers
}

// Adds a notice to the end of a region's feed.
fn append(edit feeds: DeskFeeds, region: Name, news: DeskNews) {
  claim if have_no_gaps(old feeds) { have_no_gaps(feeds) }
  claim if have_no_gaps(old feeds)
      and totals_follow_on(old feeds)
      and news.follows(latest(old feeds, region)) {
    totals_follow_on(feeds)
  }

  claim every desk: Name {
    every holding: Holding {
      change = if desk == region { news.effect_on(holding) } else { 0 }
      held_by(feeds, desk, holding) == held_by(old feeds, desk, holding) + change
    }
  }

  claim latest(feeds, region) == (news.as_bulletin() else latest(old feeds, region))
  claim every other: Name {
    if other != region { latest(feeds, other) == latest(old feeds, other) }
  }

  feeds.insert((region, feeds.count_under(region) + 1), DeskNotice { news })
}
