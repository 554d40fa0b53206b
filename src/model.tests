// A slow model of the broker, for commands.tests to compare it with. It's written from README.md
// and NOTES.md, and shares none of the broker's logic.
import ./names { Name }

pub data Heard {
  observer: Text,
  team: Text,
  source: Text,
  figures: [Int; 3],  // Red, blue and the total.
  stands: Bool = true,
  is_struck: Bool = false,
}

fn is_from(copied: Heard, original: Heard) -> Bool {
  [original.source, original.observer, original.team].has(copied.source)
}

fn voices_for(heard: [Heard], figures: [Int; 3]) -> Int {
  voices_with(heard, report => report.stands and report.figures == figures)
}

fn voices_with(heard: [Heard], is_wanted: fn(Heard) -> Bool) -> Int {
  var reached = Set<Int>(), voices = 0
  for start, report in heard {
    if report.is_struck or not is_wanted(report) or not reached.add(start) { continue }
    voices += 1
    var to_visit: List<Heard> = [report]
    while to_visit.pop() is some(a) {
      for index, b in heard {
        shares = a.team == b.team or a.observer == b.observer or is_from(a, b) or is_from(b, a)
        if shares and not b.is_struck and reached.add(index) { to_visit.push(b) }
      }
    }
  }

  voices
}

fn credible_figures(heard: [Heard], quorum: Int) -> List<[Int; 3]> {
  var credible = List<[Int; 3]>()
  for report in heard {
    [red, blue, sum] = report.figures
    if report.stands and (red + blue == sum or voices_for(heard, report.figures) >= quorum) {
      credible.push_unique(report.figures)
    }
  }

  credible
}

fn confirmed_figures(heard: [Heard], quorum: Int) -> [Int; 3]? {
  [only] = credible_figures(heard, quorum) else return none
  if only[0] + only[1] == only[2] and voices_for(heard, only) >= quorum { only } else { none }
}

fn blocks(earlier: Heard, report: Heard) -> Bool {
  not earlier.stands and earlier.figures == report.figures and is_from(report, earlier)
}

// Oti's name begins Oti-north's, so their notices are stored side by side.
pub const regions: List<Name> = ["oti", "oti-north"]

pub data Model {
  quorum: Int,
  region_of: List<Name> = ["oti", "oti", "oti-north"],
  stations: [List<Heard>; 3] = [[], [], []],
  versions: [List<[Int; 3]?>; 3] = [[], [], []],
  feeds: Map<Name, List<Text>> = Map(),
  // The checkers' notices, less their numbers and slips. Each is a list of choices, since the slips
  // decide between rivals that tie.
  checkers_feed: List<List<Text>> = [],
  // The station, team and blocking report of each refusal that the checkers have heard of.
  refusals: Set<(Int, Text, Int)> = Set(),
}

pub fn written(figures: [Int; 3]) -> Text {
  "red={figures[0]} blue={figures[1]} total={figures[2]}"
}

pub fn Model.total(self, region: Name) -> Text {
  var sum = [0, 0, 0], count = 0
  for station, heard in @stations {
    if @region_of[station] == region and confirmed_figures(heard, @quorum) is some(figures) {
      count += 1
      for column, figure in figures { sum[column] += figure }
    }
  }

  "region={region} stations={count} : {written(sum)}"
}

// Returns false if the report is blocked.
pub fn Model.hear(edit self, station: Int, report: Heard) -> Bool {
  heard = copy @stations[station]
  if heard.has(report) { return true }
  if heard.any(earlier => blocks(earlier, report)) {
    if @refuse(station, report) is some(notice) { @checkers_feed.push([notice]) }
    return false
  }

  @checkers_feed.append(owed_to_checkers(station, heard + [report], @quorum))
  @change(station, heard + [report])
  true
}

// Esi retracts a report, or strikes it.
pub fn Model.set_aside(edit self, station: Int, index: Int, is_strike: Bool) {
  var heard = copy @stations[station]
  heard[index].stands = false
  if is_strike { heard[index].is_struck = true }
  if heard == @stations[station] { return }

  headline = if is_strike { "STRUCK" } else { "RETRACTED" }
  about = "station=v{station} status={status_word(heard, @quorum)}"
  @checkers_feed.push(["{headline} {about} by=esi | {quoted(heard, index)}"])
  @change(station, heard)
}

// Replaces a station's reports, and adds the notices of its tally and of any mismatch.
fn Model.change(edit self, station: Int, heard: List<Heard>) {
  was = confirmed_figures(@stations[station], @quorum)
  was_disputed = credible_figures(@stations[station], @quorum).size > 1
  did_differ = @check(station) == "differs"
  @stations[station] = heard
  now = confirmed_figures(@stations[station], @quorum)
  is_disputed = credible_figures(@stations[station], @quorum).size > 1
  if is_disputed and not was_disputed { @contest(station) }
  if was == now { return }

  if was is some(figures) {
    @announce(station, if is_disputed { "DISPUTED" } else { "WITHDRAWN" }, figures)
  }

  if now is some(figures) { @announce(station, "CONFIRMED", figures) }
  if did_differ {
    @lapse(station, if is_disputed { "disputed" } else { "withdrawn" })
  }

  @raise_any_mismatch(station)
}

// The headline and the figures of each notice of a station's tally.
pub fn tally_notices(feed: [Text], station: Int) -> List<(Text, Text)> {
  feed.filter_map(notice => {
    [_, headline, subject, ":", red, blue, sum, ..] = notice.words().list() else return none
    if subject != "station=v{station}" { return none }
    ("{headline}", "{red} {blue} {sum}")
  })
}

fn Model.contest(edit self, station: Int) {
  for region in regions {
    if tally_notices(@feeds.get(region) else [], station).last() is some(("WITHDRAWN", figures)) {
      @tell(region, "CONTESTED station=v{station} : {figures}")
    }
  }
}

fn Model.announce(edit self, station: Int, headline: Str, figures: [Int; 3]) {
  total = @total(@region_of[station])
  @tell(@region_of[station], "{headline} station=v{station} : {written(figures)} | {total}")
}

fn Model.tell(edit self, region: Name, notice: Str) {
  edit feed = @feeds.get_or_insert(region, [])
  feed.push("{feed.size + 1} {notice}")
}

// A station's confirmed figures, and its declared ones.
fn Model.figures(self, station: Int) -> ([Int; 3]?, [Int; 3]?) {
  versions = @versions[station]
  declared = if versions.is_empty() { none } else { versions[versions.size - 1] }
  (confirmed_figures(@stations[station], @quorum), declared)
}

fn Model.check(self, station: Int) -> Text {
  (confirmed, declared) = @figures(station)
  if declared is none {
    return if confirmed is none { "waiting" } else { "undeclared" }
  }

  if confirmed is none { return "unverified" }
  if confirmed == declared { "matches" } else { "differs" }
}

fn Model.subject(self, station: Int) -> Text {
  "station=v{station} version={@versions[station].size}"
}

fn Model.tallies(self, station: Int) -> Text {
  (confirmed, declared) = @figures(station)
  [("confirmed", confirmed), ("declared", declared)]
    .filter_map(((side, figures)) => " | {side} : {written(try figures)}")
    .join("")
}

fn Model.find(edit self, station: Int, notice: Str) {
  @tell(@region_of[station], notice)
  @checkers_feed.push([notice])
}

fn Model.lapse(edit self, station: Int, reason: Str) {
  @find(station, "LAPSED {@subject(station)} reason={reason}")
}

fn Model.raise_any_mismatch(edit self, station: Int) {
  if @check(station) != "differs" { return }
  @find(station, "MISMATCH {@subject(station)}{@tallies(station)}")
}

// Returns the reply, or the reason for refusing it.
pub fn Model.declare(edit self, station: Int, version: Int, figures: [Int; 3]?) -> Text {
  for index, on_file in @versions[station] {
    if index + 1 == version and on_file == figures {
      return "OK repeat version={version} check={@check(station)}"
    }
  }

  if version != @versions[station].size + 1 { return "wrong_version" }
  if @check(station) == "differs" { @lapse(station, "replaced") }
  @versions[station].push(figures)
  @raise_any_mismatch(station)
  "OK declared version={version} check={@check(station)}"
}

// Only the two desks hear of a move, and only if the station is confirmed.
pub fn Model.move(edit self, station: Int, to: Name) {
  from = replace(edit @region_of[station], to)
  figures = confirmed_figures(@stations[station], @quorum) else return
  tally = "station=v{station} : {written(figures)}"
  @tell(from, "WITHDRAWN {tally} | {@total(from)}")
  @tell(to, "CONFIRMED {tally} | {@total(to)}")
  if @check(station) != "differs" { return }
  @tell(from, "LAPSED {@subject(station)} reason=withdrawn")
  @tell(to, "MISMATCH {@subject(station)}{@tallies(station)}")
}

const checks: List<Text> = ["matches", "differs", "unverified", "undeclared", "waiting"]

pub fn Model.stations_in(self, region: Name) -> List<Int> {
  [0, 1, 2].filter(n => @region_of[n] == region)
}

pub fn Model.audit(self, region: Name) -> Text {
  stations = @stations_in(region)
  var reply = "OK region={region} all={stations.size}"
  for check in checks {
    reply.add(" {check}={stations.count(n => @check(n) == check)}")
  }

  var ours = [0, 0, 0], theirs = [0, 0, 0]
  for station in stations {
    (some(confirmed), some(declared)) = @figures(station) else continue
    for column in 0..3 {
      ours[column] += confirmed[column]
      theirs[column] += declared[column]
    }
  }

  "{reply} | confirmed : {written(ours)} | declared : {written(theirs)}"
}

pub fn Model.list(self, region: Name, check: Str, is_for_checker: Bool) -> Text {
  stations = @stations_in(region).filter(n => @check(n) == check)
  var reply = "OK region={region} check={check} lines={stations.size} more=no"
  for station in stations {
    heard = @stations[station]
    progress = " status={status_word(heard, @quorum)} reports={heard.size}"
    reply.add(
      "\n{@subject(station)}{if is_for_checker { progress } else { "" }}{@tallies(station)}"
    )
  }

  reply
}

pub fn status_word(heard: [Heard], quorum: Int) -> Str {
  if credible_figures(heard, quorum).size > 1 { return "disputed" }
  if confirmed_figures(heard, quorum) is none { "pending" } else { "confirmed" }
}

fn quoted(heard: [Heard], index: Int) -> Text {
  Heard { observer, team, source, figures, .. } = heard[index]
  "report={index + 1} observer={observer} team={team} source={source} : {written(figures)}"
}

// Each of the other tallies that stand, by its first report, if none is likelier to be right.
fn likeliest_rivals(heard: [Heard], figures: [Int; 3]) -> List<Int> {
  var ranked = List<((Bool, Int), Int)>(), seen = Set.of([figures])
  for index, rival in heard {
    if rival.stands and seen.add(rival.figures) {
      [red, blue, sum] = rival.figures
      ranked.push(((red + blue == sum, voices_for(heard, rival.figures)), index))
    }
  }

  ranked.filter(one => ranked.all(other => other.0 <= one.0)).map(one => one.1)
}

// The notices that the checkers are owed for the newest report.
fn owed_to_checkers(station: Int, heard: [Heard], quorum: Int) -> List<List<Text>> {
  newest = heard.size - 1
  [red, blue, sum] = heard[newest].figures
  about = "station=v{station} status={status_word(heard, quorum)}"
  subject = quoted(heard, newest)
  var owed = List<List<Text>>()
  if red + blue != sum {
    owed.push(["UNBALANCED {about} sum={red + blue} | {subject}"])
  }

  rivals = likeliest_rivals(heard, heard[newest].figures)
  if not rivals.is_empty() {
    owed.push(rivals.map(rival => "DISAGREEMENT {about} | {subject} | {quoted(heard, rival)}"))
  }

  if voices_with(heard, _ => true) < voices_with(heard[..newest], _ => true) {
    owed.push(["MERGED {about} | {subject}"])
  }

  owed
}

// The notice that the checkers are owed, if any, of a report that's blocked.
fn Model.refuse(edit self, station: Int, report: Heard) -> Text? {
  heard = @stations[station]
  if heard.any(earlier => blocks(earlier, report) and earlier.team == report.team) { return none }
  number = 1 + try heard.find_where(earlier => blocks(earlier, report))
  if not @refusals.add((station, report.team, number)) { return none }

  Heard { observer, team, source, figures, .. } = report
  "REFUSED station=v{station} status={status_word(heard, @quorum)} blocked_by={number}"
    + " | observer={observer} team={team} source={source} : {written(figures)}"
}
