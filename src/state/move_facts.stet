// What a start does to the saved State, as it adds and moves stations.
part of state

// Placing a station keeps each of the facts that held before.
spec fn State.keeps_facts_of(self, before: State) -> Bool {
  @keeps_regions_of(before)
    and @keeps_audit_of(before)
    and (if before.results.add_up() { @results.add_up() })
    and (if before.confirms_as_judged() { @confirms_as_judged() })
    and (if before.feeds_add_up() { @feeds_add_up() })
    and (if before.desks_are_up_to_date() { @desks_are_up_to_date() })
    and (if before.audit.adds_up() { @audit.adds_up() })
}

// An audit that was current still is, and then the mismatches that were sent still match it.
spec fn State.keeps_audit_of(self, before: State) -> Bool {
  if before.audit_is_current() {
    @audit_is_current() and if before.mismatches_are_up_to_date() { @mismatches_are_up_to_date() }
  }
}

spec fn State.is_unchanged_at(self, before: State, code: Name) -> Bool {
  identical(@stations.row(code), before.stations.row(code))
    and @results.confirmed.row(code) == before.results.confirmed.row(code)
    and @audit.stations.row(code) == before.audit.stations.row(code)
}

// The station is in this region, with the reports and the confirmed figures that it had.
spec fn State.has_placed(self, before: State, code: Name, region: Name) -> Bool {
  station = @stations.row(code) else return false
  compared = @audit.stations.row(code) else return false
  confirmed = @results.confirmed.row(code)
  station.region == region
    and identical(station.evidence, before.reports_at(code))
    and confirmed?.tally == before.results.confirmed.row(code)?.tally
    and if before.would_move(code, region) {
      compared.region == region and (confirmed is none or confirmed?.region == region)
    } else {
      true
    }
}

spec fn State.would_move(self, code: Name, region: Name) -> Bool {
  @stations.row(code) is some(station) and station.region != region
}

spec fn State.calls_for(self, move: Move, election: Election) -> Bool {
  @stations.row(move.station)?.region == move.from
    and election.region_of.get(move.station) == move.to
    and move.from != move.to
}

spec fn DeskNews.station(self) -> Name {
  match self {
    :bulletin(news) => news.station
    :finding(:raised(found) | :lapsed(found, _)) => found.station
    :contest(news) => news.station
  }
}

// Whether a desk may be told this, if the station that it's about is then put in region `to`.
spec fn State.may_tell(self, desk: Name, news: DeskNews, to: Name) -> Bool {
  @would_move(news.station(), to) and match news {
    :bulletin(bulletin) => @results.confirmed.row(bulletin.station) is some(released)
      and released.tally == bulletin.tally
      and desk == if bulletin.headline is :confirmed { to } else { released.region }
    :finding(:raised(_)) => desk == to
    :finding(:lapsed(found, _)) => match @audit.stations.row(found.station) {
      some(compared) => desk == compared.region and compared.declared is not none
      none => @declarations.row(found.station) is not none
    }
    :contest(_) => false
  }
}

// The only new notices are about this station's move.
spec fn State.has_told_of_move(self, before: State, code: Name, to: Name) -> Bool {
  have_only_gained(@desk_feeds, before.desk_feeds, (desk, news) => {
    news.station() == code and before.may_tell(desk, news, to)
  })
}

// The same, for all of an election's moves.
spec fn State.has_told_of_moves(self, before: State, election: Election) -> Bool {
  have_only_gained(@desk_feeds, before.desk_feeds, (desk, news) => {
    election.region_of.get(news.station()) is some(to) and before.may_tell(desk, news, to)
  })
}
