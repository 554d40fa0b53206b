// The changes that teams and checkers ask for.
part of state

// The most reports that a team may send in all, so that it can't fill the broker's memory.
const team_quota = 200_000

spec fn State.sent_by(self, team: Name) -> Int { @reports_by_team.row(team) else 0 }

// Why a report is rejected, if it is.
pub spec fn State.rejection(self, code: Name, report: Report) -> Rejection? {
  station = @stations.row(code) else return :no_such_station
  has_quota = @sent_by(report.team) < 200_000
  if has_quota or station.evidence.original(report) is not none {
    station.evidence.rejection(report)
  } else {
    :over_quota
  }
}

// No report, voice, result, quota, version or desk's feed has changed.
pub spec fn State.differs_only_for_checkers(self, before: State) -> Bool {
  identical(self, State {
    ..before,
    stations: @stations,
    checker_feed: @checker_feed,
    padding: @padding,
  }) and every code: Name { identical(@stations.row(code), before.stations.row(code)) }
}

pub fn State.file(edit self, code: Name, report: Report) -> Receipt {
  // A report that gets a receipt is among its station's, under that number.
  claim if succeeds { @reports_at(code).holds(result.number, report) }
  claim if succeeds {
    result.records((old self).reports_at(code), report, @reports_at(code))
  }

  claim if (old self).rejection(code, report) is some(reason) { fails reason } else { succeeds }
  claim if fails { identical(self, old self) }
  claim @is_sound_revision(old self)

  // A new report uses one of its own team's quota, and a repeat uses none.
  claim if succeeds {
    every team: Name {
      @sent_by(team) == (old self).sent_by(team) + Int(result.is_new and team == report.team)
    }
  }

  before = @station(code)

  // The quota has to come first, as guesses.stet explains.
  sent = @reports_by_team.get(report.team) else 0
  if sent >= team_quota and before.evidence.number_of(report) is none { fail Rejection.over_quota }

  var station = copy before
  receipt = station.evidence.file(report)
  if not receipt.is_new { return receipt }

  @reports_by_team.put(report.team, sent + 1)
  @revise(code, station, receipt.number, alerts.causes(before.evidence, station.evidence))
  receipt
}

// Saves a station's row just as it is.
pub fn State.write_again(edit self, code: Name) {
  claim @differs_only_for_checkers(old self)

  @stations.put(code, @station(code))
}

pub fn State.retract(edit self, code: Name, number: Int, caller: Name) {
  var station = @station(code)
  if station.evidence.entry(number).is_retracted { return }
  station.evidence.retract(number)
  @revise(code, station, number, [:retracted(caller)])
}

pub fn State.strike(edit self, code: Name, number: Int, checker: Name) {
  var station = @station(code)
  if station.evidence.entry(number).is_struck { return }
  station.evidence.strike(number)
  @revise(code, station, number, [:struck(checker)])
}

// Returns false if this version is already on file with the same figures.
pub fn State.declare(edit self, code: Name, version: Int, declaration: Declaration) -> Bool {
  // It's no voice: the reports, the results and the teams' quotas are just as they were.
  claim identical(self, State {
    ..old self,
    declarations: @declarations,
    audit: @audit,
    desk_feeds: @desk_feeds,
    checker_feed: @checker_feed,
  })

  var history = @history(code)
  if not history.add(version, declaration) { return false }
  @declarations.put(code, history)
  @recheck(code, :replaced)
  true
}

// Saves a station whose report with this number is new or has changed, brings the results and the
// audit into line with it, and sends the notices. The checkers get an alert for each of `causes`.
fn State.revise(edit self, code: Name, station: Station, number: Int, causes: [Cause]) {
  proved require @stations.row(code)?.region == station.region

  claim succeeds and @is_sound_revision(old self)

  judged = verdict.judge(station.evidence, @quorum)
  if judged is :disputed and @verdict(code) is not :disputed { @contest(code) }

  @stations.put(code, station)
  departure: Departure = if judged is :pending { :withdrawn } else { :disputed }
  outcome: Confirmed? = match judged {
    // allow(slow-guard): it adds up at most 32 numbers.
    :confirmed(tally) => Confirmed { region: station.region, tally }
    :pending | :disputed => none
  }

  @replace_result(code, outcome, departure)
  @alert_checkers(code, number, causes, judged.status())
  @recheck(code, departure.lapse)

  // These are the hardest parts of the claim, so they're proved one at a time.
  prove @keeps_feeds_in_step(old self)
  prove if (old self).confirms_as_judged() { @confirms_as_judged() }
  prove if (old self).feeds_add_up() { @tells_of_disputes(old self) }
}

// Brings the audit into line with a station's confirmed and declared figures, and tells its desk
// and the checkers of any mismatch that begins or ends. A change calls this last, since its other
// notices have to come first. `reason` is given for a mismatch that ends.
fn State.recheck(edit self, code: Name, reason: Lapse) {
  claim @has_rechecked(old self, code)
  claim @keeps_feeds_in_step(old self) and @keeps_checkers_notices(old self)

  was = @comparison(code)
  now = @compare(code, was.region)
  if now == was { return }

  @audit.put(code, now)
  if findings.mismatch(code, was) is some(stale) { @publish(now.region, :lapsed(stale, reason)) }
  if findings.mismatch(code, now) is some(fresh) { @publish(now.region, :raised(fresh)) }
}

fn State.publish(edit self, region: Name, finding: Finding) {
  claim have_only_gained(
    @desk_feeds,
    old @desk_feeds,
    (desk, news) => desk == region and news == :finding(finding),
  )

  append(edit @desk_feeds, region, :finding(finding))
  @add_for_checkers(:finding(finding))
}
