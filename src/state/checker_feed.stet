// Adding to the checkers' feed.
part of state

spec fn State.keeps_checkers_notices(self, before: State) -> Bool {
  every number: Int {
    if before.checker_feed.row(number) is some(earlier) { @checker_feed.row(number) == earlier }
  }
}

fn State.alert_checkers(edit self, station: Name, report: Int, causes: [Cause], status: Status) {
  claim @keeps_feeds_in_step(old self) and @keeps_checkers_notices(old self)

  for cause in causes {
    @add_for_checkers(:alert(Alert { station, report, cause, status }))
  }
}

// Follows up a report that `file` has rejected as retracted. The broker can't tell whose its source
// really is, so if only other teams' reports block it, the checkers are told.
pub fn State.tell_of_refusal(edit self, code: Name, report: Report) {
  claim @differs_only_for_checkers(old self) and @keeps_checkers_notices(old self)
  claim @keeps_feeds_in_step(old self)

  blocked_by = @station(code).evidence.blocked_by_others(report) else return
  if @checker_feed.count_by(it => it.refusal, (code, report.team, blocked_by)) > 0 { return }

  status = @verdict(code).status()
  @add_for_checkers(:refusal(Refusal { station: code, status, blocked_by, report }))
}

fn State.add_for_checkers(edit self, news: CheckerNews) {
  claim @keeps_checkers_notices(old self)
  claim every found: Mismatch {
    open_for_checkers(@checker_feed, found)
      == open_for_checkers(old @checker_feed, found) + news.opens(found)
  }

  @checker_feed.insert(@checker_feed.size() + 1, CheckerNotice { news })
}
