// What a start does to the saved State, as it adds and moves stations.
part of state

spec fn State.is_unchanged_at(self, before: State, code: Name) -> Bool {
  identical(@stations.row(code), before.stations.row(code))
    and @results.confirmed.row(code) == before.results.confirmed.row(code)
    and @audit.stations.row(code) == before.audit.stations.row(code)
}

// The station is in this region, with the reports and the confirmed figures that it had.
spec fn State.has_placed(self, before: State, code: Name, region: Name) -> Bool {
  station = @stations.row(code) else return false
  compared = @audit.stations.row(code) else return false
  confirmed = @results.confirmed.row(code)
  station.region == region
    and identical(station.evidence, before.reports_at(code))
    and confirmed?.tally == before.results.confirmed.row(code)?.tally
    and if before.would_move(code, region) {
      compared.region == region and (confirmed is none or confirmed?.region == region)
    } else {
      true
    }
}

spec fn State.would_move(self, code: Name, region: Name) -> Bool {
  @stations.row(code) is some(station) and station.region != region
}

spec fn State.calls_for(self, move: Move, election: Election) -> Bool {
  @stations.row(move.station)?.region == move.from
    and election.region_of.get(move.station) == move.to
    and move.from != move.to
}

// Whether a desk may be told this, if the station that it's about is then put in region `to`.
spec fn State.may_tell(self, desk: Name, news: DeskNews, to: Name) -> Bool {
  @would_move(news.station(), to) and match news {
    :bulletin(bulletin) => @results.confirmed.row(bulletin.station) is some(released)
      and released.tally == bulletin.tally
      and desk == if bulletin.headline is :confirmed { to } else { released.region }
    :finding(:raised(_)) => desk == to
    :finding(:lapsed(found, _)) => match @audit.stations.row(found.station) {
      some(compared) => desk == compared.region and compared.declared is not none
      none => @declarations.row(found.station) is not none
    }
    :contest(_) => false
  }
}

// The only new notices lapse this station's mismatch at its old desk, and raise it at the new one.
spec fn State.has_passed_on_mismatch(self, before: State, code: Name, to: Name) -> Bool {
  was = before.audit.stations.row(code) else return false
  have_only_gained(@desk_feeds, before.desk_feeds, (desk, news) => {
    news.station() == code and match news {
      :finding(:raised(_)) => desk == to
      :finding(:lapsed(_, _)) => desk == was.region and was.declared is not none
      :bulletin(_) | :contest(_) => false
    }
  })
}

// The only new notices are about this station's move.
spec fn State.has_told_of_move(self, before: State, code: Name, to: Name) -> Bool {
  have_only_gained(@desk_feeds, before.desk_feeds, (desk, news) => {
    news.station() == code and before.may_tell(desk, news, to)
  })
}

// The same, for all of an election's moves.
spec fn State.has_told_of_moves(self, before: State, election: Election) -> Bool {
  have_only_gained(@desk_feeds, before.desk_feeds, (desk, news) => {
    election.region_of.get(news.station()) is some(to) and before.may_tell(desk, news, to)
  })
}
