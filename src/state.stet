// The stored data, and the changes that can be made to it.
part state_facts, audit_facts, move_facts, contest_facts, state_rules

import server/saved_state
import server/store
import ./alerts { Alert, Cause, Refusal }
import ./audit { Audit, Comparison }
import ./declarations { Declaration, History }
import ./election { Election, InvalidElection, Quorum }
import ./evidence { Evidence, Receipt, Report }
import ./findings { Finding, Lapse, Mismatch }
import ./independence
import ./names { Name }
import ./padding { Padding }
import ./rejection { Rejection }
import ./results { Confirmed, Measure, Results, Total }
import ./tally { Tally }
import ./verdict { Status, Verdict }

// The most reports that a team may send in all, so that it can't fill the broker's memory.
const team_quota = 200_000

pub data Station { region: Name, evidence: Evidence = Evidence() }

// Tells a desk that a tally has joined its region's total, if `status` is confirmed, or else has
// left it. `total` is the new total. A tally that leaves undisputed is given as pending, even if
// it's because its station has moved.
pub data Bulletin { station: Name, status: Status, tally: Tally, total: Total }

// Tells a desk that a station is disputed, when this tally had been withdrawn from it already.
pub data Contest { station: Name, tally: Tally }

pub type DeskNews = bulletin(Bulletin) | finding(Finding) | contest(Contest)
pub type CheckerNews = alert(Alert) | finding(Finding) | refusal(Refusal)

// A feed's rows used to be bare bulletins or alerts, and only a record can be upgraded from those.
pub data DeskNotice { news: DeskNews }
pub data CheckerNotice { news: CheckerNews }

pub DeskNotice is store.Row {
  version = 2
  fn upgrade(take old: Bulletin) -> DeskNotice { DeskNotice { news: :bulletin(old) } }
}

pub CheckerNotice is store.Row {
  version = 2
  fn upgrade(take old: Alert) -> CheckerNotice { CheckerNotice { news: :alert(old) } }
}

// Finds the notices of a station's tally, in every desk's feed.
pub data ByStation { station: store.Index<Name> }

pub ByStation is store.Indexes<(Name, Int), DeskNotice> {
  fn add_keys(edit self, _id: (Name, Int), notice: DeskNotice) {
    match notice.news {
      :bulletin(news) => @station.add(news.station)
      :contest(news) => @station.add(news.station)
      :finding(_) => {}
    }
  }
}

pub type DeskFeeds = store.Table<(Name, Int), DeskNotice, store.InMemory, ByStation>

// The checkers hear of a refusal once for each station, team and blocking report.
pub data ByRefusal { refusal: store.Index<(Name, Name, Int)> }

pub ByRefusal is store.Indexes<Int, CheckerNotice> {
  fn add_keys(edit self, _number: Int, notice: CheckerNotice) {
    if notice.news is :refusal(news) {
      @refusal.add_unique((news.station, news.report.team, news.blocked_by))
    }
  }
}

pub type CheckerFeed = store.Table<Int, CheckerNotice, store.InMemory, ByRefusal>

pub type State {
  pub readonly quorum: Quorum = 2,
  pub readonly columns: List<Name> = [],
  pub readonly stations: store.Table<Name, Station> = store.Table(),
  pub readonly reports_by_team: store.Table<Name, Int> = store.Table(),
  pub readonly results: Results = Results(),
  pub readonly declarations: store.Table<Name, History> = store.Table(),
  pub readonly audit: Audit = Audit(),
  // Each region's notices are numbered from 1, and so are the checkers'.
  pub readonly desk_feeds: DeskFeeds = store.Table(),
  pub readonly checker_feed: CheckerFeed = store.Table(),
  pub padding: Padding = Padding(),
}

pub State is store.Tables {
  desk_feeds as "bulletins"
  checker_feed as "alerts"
}

pub const database = saved_state.Database<State>.new()

pub fn State.new() -> State { State {} }

pub data Move { station: Name, from: Name, to: Name }

// Takes up the election file at startup, and returns the moves that it made. A later start may add
// or move stations, but any other change would alter the meaning of what's been saved.
pub fn State.adopt(edit self, election: Election) -> List<Move> {
  // Each station is then where the file puts it, and there are no others.
  claim if succeeds {
    every code: Name { @stations.row(code)?.region == election.regions.get(code) }
  }

  // Nothing is reported, declared or confirmed by a start, and nothing is lost.
  claim if succeeds {
    every code: Name {
      identical(@reports_at(code), (old self).reports_at(code))
        and @results.confirmed.row(code)?.tally == (old self).results.confirmed.row(code)?.tally
    }
  }

  claim identical(@declarations, old @declarations)
    and identical(@reports_by_team, old @reports_by_team)
    and identical(@checker_feed, old @checker_feed)

  // The moves that it returns are just those that it made.
  claim if succeeds {
    every move: Move { result.has(move) == (old self).calls_for(move, election) }
  }

  // Each of the file's regions is answered for, whether or not it has a station.
  claim if succeeds {
    every region: Name {
      if election.region_names.has(region) { @answers_for(region) }
    }
  }

  claim if succeeds { @audit_is_complete() }
  claim if (old self).audit_is_current() { @audit_is_current() }

  is_first_start = @stations.size() == 0
  if is_first_start {
    @quorum = election.quorum
    @columns = election.columns
  } else if election.quorum != @quorum or election.columns != @columns {
    fail InvalidElection { reason: "the quorum and the columns can't change after the first start" }
  }

  @check_stations(election)
  @check_regions(election)
  @open_regions(election.region_names)

  var moves = List<Move>()
  spec before = self
  for code, to in election.regions {
    invariant @has_told_of_moves(before, election)
    invariant every other: Name {
      if election.regions.get(other) is some(region) and not _rest.has(other) {
        @has_placed(before, other, region)
      } else {
        @is_unchanged_at(before, other)
      }
    }

    invariant every move: Move {
      moves.has(move) == (before.calls_for(move, election) and not _rest.has(move.station))
    }

    invariant @keeps_regions_of(before)
    invariant if before.results.add_up() { @results.add_up() }
    invariant if before.confirms_as_judged() { @confirms_as_judged() }
    invariant if before.feeds_add_up() { @feeds_add_up() }
    invariant if before.desks_are_up_to_date() { @desks_are_up_to_date() }
    invariant if before.audit.adds_up() { @audit.adds_up() }
    invariant if before.audit_is_current() { @audit_is_current() }
    invariant if before.audit_is_current() and before.mismatches_are_up_to_date() {
      @mismatches_are_up_to_date()
    }

    from = @place(code, to)
    if from != to { moves.push(Move { station: code, from, to }) }
  }

  moves
}

fn State.check_stations(self, election: Election) {
  claim succeeds == every code: Name { @stations.row(code) is none or election.regions.has(code) }

  for row in @stations.all() {
    if not election.regions.has(row.key()) {
      region = row.value().region
      fail InvalidElection { reason: "station {row.key()} of region {region} can't be left out" }
    }
  }
}

// A region stays even if all its stations move away, but a new one has to have some.
fn State.check_regions(self, election: Election) {
  for region in @results.totals.all().keys() {
    if not election.region_names.has(region) {
      fail InvalidElection {
        reason: "region {region} can't be left out, but its list may be empty",
      }
    }
  }

  with_stations = Set.of(election.regions.values())
  for region in election.region_names {
    if not with_stations.has(region) and not @results.totals.has(region) {
      fail InvalidElection { reason: "region {region} has no stations" }
    }
  }
}

// A new region lacks a total and an audit, and one from before there was an audit lacks that.
fn State.open_regions(edit self, regions: Set<Name>) {
  claim @keeps_regions_of(old self)
  claim every region: Name {
    if regions.has(region) { @answers_for(region) }
  }

  for region in regions {
    @results.open_region(region, @columns.size)
    @audit.open_region(region, @columns.size)
  }
}

// Adds a station to a region, or moves it there. Returns the region that it was in, which for a new
// station is that one.
fn State.place(edit self, code: Name, region: Name) -> Name {
  claim result == ((old @stations).row(code)?.region else region)
  claim @has_placed(old self, code, region)
  claim @has_told_of(old self, code, region)
  claim every other: Name {
    if other != code { @is_unchanged_at(old self, other) }
  }

  claim @keeps_regions_of(old self)
  claim if (old self).results.add_up() { @results.add_up() }
  claim if (old self).confirms_as_judged() { @confirms_as_judged() }
  claim if (old self).feeds_add_up() { @feeds_add_up() }
  claim if (old self).desks_are_up_to_date() { @desks_are_up_to_date() }
  claim if (old self).audit.adds_up() { @audit.adds_up() }
  claim if (old self).audit_is_current() { @audit_is_current() }
  claim if (old self).audit_is_current() and (old self).mismatches_are_up_to_date() {
    @mismatches_are_up_to_date()
  }

  from = @enroll(code, region)
  if from != region { @move(code, region) }
  from
}

// Adds a station to this region if it's new. Returns the region that it's in.
fn State.enroll(edit self, code: Name, region_if_new: Name) -> Name {
  claim if (old self).audit_is_current() { @audit_is_current() }
  claim if (old self).audit_is_current() and (old self).mismatches_are_up_to_date() {
    @mismatches_are_up_to_date()
  }

  saved = @stations.get(code)?.region
  region = saved else region_if_new
  if saved is none { @stations.insert(code, Station { region }) }

  // The audit lacks a new station, and all those in a folder from before there was one.
  if not @audit.stations.has(code) { @audit.put(code, @compare(code, region)) }
  region
}

// Puts a station in another region, along with any tally and mismatch that it has. Both are taken
// back from its old desk. The checkers' mismatch is still true.
fn State.move(edit self, code: Name, region: Name) {
  proved require @would_move(code, region)

  claim @has_placed(old self, code, region)
  claim @has_told_of(old self, code, region)
  claim every other: Name {
    if other != code { @is_unchanged_at(old self, other) }
  }

  claim if (old self).feeds_add_up() { @feeds_add_up() }
  claim if (old self).desks_are_up_to_date() { @desks_are_up_to_date() }
  claim if (old self).mismatches_are_up_to_date() { @mismatches_are_up_to_date() }
  claim if (old self).audit_is_current() { @audit_is_current() }

  station = @stations.get(code) else panic("only a saved station is moved")
  @stations.put(code, Station { ..station, region })
  if @results.confirmed.get(code) is some(released) {
    @take_back(code, released, :pending)
    @release(code, Confirmed { ..released, region })
  }

  @move_in_audit(code, region)
}

fn State.move_in_audit(edit self, code: Name, region: Name) {
  claim if (old self).feeds_add_up() { @feeds_add_up() }
  claim if (old self).desks_are_up_to_date() { @desks_are_up_to_date() }
  claim if (old self).mismatches_are_up_to_date() { @mismatches_are_up_to_date() }

  was = @comparison(code)
  @audit.put(code, Comparison { ..was, region })
  if findings.mismatch(code, was) is some(found) {
    append(edit @desk_feeds, was.region, :finding(:lapsed(found, :withdrawn)))
    append(edit @desk_feeds, region, :finding(:raised(found)))
  }
}

pub fn State.station(self, code: Name) -> Station {
  @stations.get(code) else fail Rejection.no_such_station
}

pub fn State.verdict(self, code: Name) -> Verdict {
  verdict.judge(@station(code).evidence, @quorum)
}

pub fn State.history(self, code: Name) -> History {
  if not @stations.has(code) { fail Rejection.no_such_station }
  @declarations.get(code) else History()
}

pub fn State.comparison(self, code: Name) -> Comparison {
  @audit.stations.get(code) else panic("every station is in the audit")
}

// Works out what the audit should have for a station.
fn State.compare(self, code: Name, region: Name) -> Comparison {
  history = @declarations.get(code) else History()
  Comparison {
    region,
    confirmed: @results.confirmed.get(code)?.tally,
    version: history.versions.size,
    declared: history.declared(),
  }
}

pub spec fn State.reports_at(self, code: Name) -> Evidence {
  @stations.row(code)?.evidence else Evidence()
}

spec fn State.sent_by(self, team: Name) -> Int { @reports_by_team.row(team) else 0 }

// Why a report is refused, if it is.
pub spec fn State.refusal(self, code: Name, report: Report) -> Rejection? {
  station = @stations.row(code) else return :no_such_station
  has_quota = @sent_by(report.team) < 200_000
  if has_quota or station.evidence.original(report) is not none {
    station.evidence.refusal(report)
  } else {
    :over_quota
  }
}

// No report, voice, result, quota, version or desk's feed has changed.
pub spec fn State.differs_only_for_checkers(self, before: State) -> Bool {
  identical(self, State {
    ..before,
    stations: @stations,
    checker_feed: @checker_feed,
    padding: @padding,
  }) and every code: Name { identical(@stations.row(code), before.stations.row(code)) }
}

spec fn State.keeps_checkers_notices(self, before: State) -> Bool {
  every number: Int {
    if before.checker_feed.row(number) is some(earlier) { @checker_feed.row(number) == earlier }
  }
}

pub fn State.file(edit self, code: Name, report: Report) -> Receipt {
  // A report that gets a receipt is among its station's, under that number.
  claim if succeeds { @reports_at(code).holds(result.number, report) }
  claim if succeeds {
    result.records((old self).reports_at(code), report, @reports_at(code))
  }

  claim if (old self).refusal(code, report) is some(reason) { fails reason } else { succeeds }
  claim if fails { identical(self, old self) }
  claim @keeps_checkers_notices(old self)
  claim if (old self).feeds_add_up() { @tells_of_disputes(old self) }
  claim @contests_only_withdrawals(old self)

  // A new report uses one of its own team's quota, and a repeat uses none.
  claim if succeeds {
    every team: Name {
      @sent_by(team) == (old self).sent_by(team) + Int(result.is_new and team == report.team)
    }
  }

  before = @station(code)

  // The quota comes first, so that a team which has used it learns nothing from why it's refused.
  sent = @reports_by_team.get(report.team) else 0
  if sent >= team_quota and before.evidence.number_of(report) is none { fail Rejection.over_quota }

  var station = copy before
  receipt = station.evidence.file(report)
  if not receipt.is_new { return receipt }

  is_right_guess = before.evidence.entries.any(entry => {
    entry.report.tally == report.tally and entry.report.team != report.team
  })

  if is_right_guess { @pad(code, report) }
  @reports_by_team.put(report.team, sent + 1)
  status = @revise(code, station)
  @tell_checkers_of_each(code, receipt.number, alerts.causes(before.evidence, station.evidence))
  @recheck(code, findings.lapse_for(status))
  receipt
}

// Follows up a report that `file` has refused as retracted. The broker can't tell whose its source
// really is, so if only other teams' reports block it, the checkers are told.
pub fn State.refuse(edit self, code: Name, report: Report) {
  claim @differs_only_for_checkers(old self) and @keeps_checkers_notices(old self)
  claim if (old self).mismatches_are_up_to_date() { @mismatches_are_up_to_date() }

  // Filing a wrong guess would have written the whole station again, so this does too.
  station = @station(code)
  @stations.put(code, station)
  @pad(code, report)

  blocked_by = station.evidence.blocked_by_others(report) else return
  if @checker_feed.count_by(it => it.refusal, (code, report.team, blocked_by)) > 0 { return }

  status = @verdict(code).status()
  @add_for_checkers(:refusal(Refusal { station: code, status, blocked_by, report }))
}

// Makes a report take at least as much room as it would have with other figures.
fn State.pad(edit self, code: Name, report: Report) {
  is_pending = @verdict(code) is :pending
  desks = latest_notices(@desk_feeds, code).size
  @padding.add(padding.size_for(code, report, is_pending, desks))
}

pub fn State.retract(edit self, code: Name, number: Int, caller: Name) {
  var station = @station(code)
  if station.evidence.entry(number).is_retracted { return }
  station.evidence.retract(number)
  status = @revise(code, station)
  @tell_checkers(code, number, :retracted(caller))
  @recheck(code, findings.lapse_for(status))
}

pub fn State.strike(edit self, code: Name, number: Int, checker: Name) {
  var station = @station(code)
  if station.evidence.entry(number).is_struck { return }
  station.evidence.strike(number)
  status = @revise(code, station)
  @tell_checkers(code, number, :struck(checker))
  @recheck(code, findings.lapse_for(status))
}

// Returns false if this version is already on file with the same figures.
pub fn State.declare(edit self, code: Name, version: Int, declaration: Declaration) -> Bool {
  // It's no voice: the reports, the results and the teams' quotas are just as they were.
  claim identical(self, State {
    ..old self,
    declarations: @declarations,
    audit: @audit,
    desk_feeds: @desk_feeds,
    checker_feed: @checker_feed,
  })

  var history = @history(code)
  if not history.add(version, declaration) { return false }
  @declarations.put(code, history)
  @recheck(code, :replaced)
  true
}

// Brings the audit into line with a station's confirmed and declared figures, and tells its desk
// and the checkers of any mismatch that begins or ends. A change calls this last, since its other
// notices have to come first. `reason` is given for a mismatch that ends.
fn State.recheck(edit self, code: Name, reason: Lapse) {
  claim has_only_added_findings(@desk_feeds, old @desk_feeds)
  claim if (old self).feeds_add_up() { @feeds_add_up() }
  claim if (old self).desks_are_up_to_date() { @desks_are_up_to_date() }
  claim if (old self).mismatches_are_up_to_date() { @mismatches_are_up_to_date() }

  was = @comparison(code)
  now = @compare(code, was.region)
  if now == was { return }

  @audit.put(code, now)
  if findings.mismatch(code, was) is some(stale) { @publish(now.region, :lapsed(stale, reason)) }
  if findings.mismatch(code, now) is some(fresh) { @publish(now.region, :raised(fresh)) }
}

fn State.publish(edit self, region: Name, finding: Finding) {
  append(edit @desk_feeds, region, :finding(finding))
  @add_for_checkers(:finding(finding))
}

// Saves a station whose reports have changed, brings the results into line with it, and tells its
// desks of any difference. Returns the station's new status.
fn State.revise(edit self, code: Name, station: Station) -> Status {
  proved require @stations.row(code)?.region == station.region

  claim if succeeds and (old self).feeds_add_up() { @tells_of_disputes(old self) }
  claim if succeeds { @contests_only_withdrawals(old self) }
  claim if (old self).confirms_as_judged() { @confirms_as_judged() }
  claim if (old self).feeds_add_up() { @feeds_add_up() }
  claim if (old self).desks_are_up_to_date() { @desks_are_up_to_date() }
  claim if (old self).mismatches_are_up_to_date() { @mismatches_are_up_to_date() }

  judged = verdict.judge(station.evidence, @quorum)
  if judged is :disputed and @verdict(code) is not :disputed { @contest(code) }

  @stations.put(code, station)
  if @results.confirmed.get(code) is some(released) {
    if judged == :confirmed(released.tally) { return :confirmed }
    @take_back(code, released, if judged is :pending { :pending } else { :disputed })
  }

  if judged is :confirmed(tally) {
    // allow(slow-guard): it adds up at most 32 numbers.
    @release(code, Confirmed { region: station.region, tally })
  }

  judged.status()
}

// Tells of a new dispute each desk whose latest notice of the station's tally withdrew it.
fn State.contest(edit self, code: Name) {
  claim has_only_contested(@desk_feeds, old @desk_feeds, code)
  claim if have_no_gaps(old @desk_feeds) {
    every desk: Name { is_not_left_withdrawn(@desk_feeds, desk, code) }
  }

  claim if (old self).feeds_add_up() { @feeds_add_up() }
  claim if (old self).desks_are_up_to_date() { @desks_are_up_to_date() }
  claim if (old self).mismatches_are_up_to_date() { @mismatches_are_up_to_date() }

  numbers = latest_notices(@desk_feeds, code)
  for region, number in numbers {
    invariant has_only_contested(@desk_feeds, old @desk_feeds, code)
    invariant if have_no_gaps(old @desk_feeds) { have_no_gaps(@desk_feeds) }
    invariant every desk: Name {
      if _rest.has(desk) {
        every n: Int {
          @desk_feeds.row((desk, n)) == (old @desk_feeds).row((desk, n))
        }
      } else if have_no_gaps(old @desk_feeds) {
        is_not_left_withdrawn(@desk_feeds, desk, code)
      }
    }

    notice = @desk_feeds.get((region, number)) else panic("the index has only saved rows")
    if notice.news is :bulletin(news) and news.status is :pending {
      append(edit @desk_feeds, region, :contest(Contest { station: code, tally: news.tally }))
    }
  }
}

// The number of each desk's latest notice of a station's tally, if it has had one.
fn latest_notices(feeds: DeskFeeds, code: Name) -> Map<Name, Int> {
  claim every desk: Name {
    every number: Int {
      (result.get(desk) == number) == is_latest(feeds, desk, number, code)
    }
  }

  var numbers = Map<Name, Int>()
  ids = feeds.all_with_key(it => it.station, code).keys()
  prove every desk: Name {
    every n: Int { ids.has((desk, n)) == is_of_tally(feeds, desk, n, code) }
  }

  for done, (region, number) in ids {
    invariant every desk: Name {
      if numbers.get(desk) is some(n) { is_of_tally(feeds, desk, n, code) }
    }

    invariant every i in 0..done { numbers.get(ids[i].0) is some(n) and ids[i].1 <= n }

    numbers[region] = max(number, numbers.get(region) else number)
  }

  numbers
}

fn State.release(edit self, code: Name, outcome: Confirmed) {
  claim if (old self).feeds_add_up() { @feeds_add_up() }
  claim if (old self).desks_are_up_to_date() { @desks_are_up_to_date() }
  claim if (old self).mismatches_are_up_to_date() { @mismatches_are_up_to_date() }

  @results.confirm(code, outcome)
  total = @results.total(outcome.region)
  append(edit @desk_feeds, outcome.region, :bulletin(Bulletin {
    station: code,
    status: :confirmed,
    tally: outcome.tally,
    total,
  }))
}

fn State.take_back(edit self, code: Name, outcome: Confirmed, status: Status) {
  proved require @results.confirmed.row(code) == outcome and status is not :confirmed

  claim if (old self).feeds_add_up() { @feeds_add_up() }
  claim if (old self).desks_are_up_to_date() { @desks_are_up_to_date() }
  claim if (old self).mismatches_are_up_to_date() { @mismatches_are_up_to_date() }

  @results.withdraw(code)
  total = @results.total(outcome.region)
  append(edit @desk_feeds, outcome.region, :bulletin(Bulletin {
    station: code,
    status,
    tally: outcome.tally,
    total,
  }))
}

// Adds a notice to the end of a region's feed.
fn append(edit feeds: DeskFeeds, region: Name, news: DeskNews) {
  claim if have_no_gaps(old feeds) { have_no_gaps(feeds) }
  claim if have_no_gaps(old feeds)
      and totals_follow_on(old feeds)
      and news.follows(latest(old feeds, region)) {
    totals_follow_on(feeds)
  }

  claim every desk: Name {
    every holding: Holding {
      change = if desk == region { news.effect_on(holding) } else { 0 }
      held_by(feeds, desk, holding) == held_by(old feeds, desk, holding) + change
    }
  }

  claim latest(feeds, region) == (news.as_bulletin() else latest(old feeds, region))
  claim every other: Name {
    if other != region { latest(feeds, other) == latest(old feeds, other) }
  }

  feeds.insert((region, feeds.count_under(region) + 1), DeskNotice { news })
}

fn State.tell_checkers_of_each(edit self, station: Name, report: Int, causes: [Cause]) {
  claim if @stations.row(station) is not none { succeeds }
  claim @keeps_checkers_notices(old self)
  claim if (old self).mismatches_are_up_to_date() { @mismatches_are_up_to_date() }

  for cause in causes { @tell_checkers(station, report, cause) }
}

fn State.tell_checkers(edit self, station: Name, report: Int, cause: Cause) {
  alert = Alert { station, report, cause, status: @verdict(station).status() }
  @add_for_checkers(:alert(alert))
}

fn State.add_for_checkers(edit self, news: CheckerNews) {
  claim @keeps_checkers_notices(old self)
  claim every found: Mismatch {
    open_for_checkers(@checker_feed, found)
      == open_for_checkers(old @checker_feed, found) + news.opens(found)
  }

  @checker_feed.insert(@checker_feed.size() + 1, CheckerNotice { news })
}
