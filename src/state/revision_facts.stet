// What a change to a station's reports does to the saved State, step by step.
part of state

// What the rules need to know of a change to a station's reports.
pub spec fn State.is_sound_revision(self, before: State) -> Bool {
  @keeps_facts_of(before)
    and (if before.audit_is_complete() { @audit_is_complete() })
    and @keeps_checkers_notices(before)
    and @has_told_desks_truly(before)
    and (if before.feeds_add_up() { @tells_of_disputes(before) })
    and @contests_only_withdrawals(before)
}

// Each new bulletin is of a tally that has joined or left that desk's total, and each new finding
// is of one of its stations.
spec fn State.has_told_desks_truly(self, before: State) -> Bool {
  have_only_gained(@desk_feeds, before.desk_feeds, (desk, news) => match news {
    :bulletin(bulletin) => bulletin.is_true(desk, before.results, @results)
    :finding(_) => before.audit.stations.row(news.station())?.region == desk
      and @audit.stations.row(news.station())?.region == desk
    :contest(_) => true
  })
}

// This is now the station's result, and the others' are as they were.
spec fn State.has_new_result(self, before: State, code: Name, outcome: Confirmed?) -> Bool {
  @results.confirmed.row(code) == outcome
    and (every other: Name {
      if other != code {
        @results.confirmed.row(other) == before.results.confirmed.row(other)
      }
    })
    and (if before.results.add_up() { @results.add_up() })
    and @keeps_regions_of(before)
}

// The only new notices are true bulletins on this station, and any tally left for this reason.
spec fn State.has_announced(self, before: State, code: Name, reason: Departure) -> Bool {
  have_only_gained(@desk_feeds, before.desk_feeds, (desk, news) => {
    news is :bulletin(bulletin)
      and bulletin.station == code
      and bulletin.is_true(desk, before.results, @results)
      and (bulletin.headline is :confirmed or bulletin.headline == reason.headline)
  })
}

spec fn Bulletin.is_true(self, desk: Name, before: Results, after: Results) -> Bool {
  was_in =
    before.confirmed.row(@station) is some(was) and was.region == desk and was.tally == @tally
  is_in = after.confirmed.row(@station) is some(now) and now.region == desk and now.tally == @tally
  was_in != is_in and is_in == (@headline is :confirmed)
}

// The audit is now current for this station, in the same region, and is as it was for the others.
// The only new notices to desks are that region's findings on it.
spec fn State.has_rechecked(self, before: State, code: Name) -> Bool {
  region = before.audit.stations.row(code)?.region else return false
  @audit.stations.row(code)?.region == region
    and (if @stations.row(code)?.region == region { @is_current_at(code) })
    and (every other: Name {
      if other != code {
        @audit.stations.row(other) == before.audit.stations.row(other)
      }
    })
    and (if before.audit.adds_up() { @audit.adds_up() })
    and @keeps_regions_of(before)
    and have_only_gained(@desk_feeds, before.desk_feeds, (desk, news) => {
      news is :finding(_) and news.station() == code and desk == region
    })
}
