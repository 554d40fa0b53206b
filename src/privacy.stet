// Proves how little the replies to a team give away. Nothing calls this code.
//
// Each proof makes one request of two States. They have the same quorum and the same count of the
// team's reports, and at the station that it names, their reports follow the same pattern. They may
// differ in anything else, including every figure and name in the other teams' reports, and the
// replies are still the same. NOTES.md says what a team can learn from the pattern.
part privacy_lemmas

import ./access { Caller }
import ./commands
import ./election { Quorum }
import ./evidence { Entry, Evidence, Report }
import ./guesses
import ./independence { came_from, ties }
import ./names { Name }
import ./rejection { Rejection }
import ./state { State }
import ./verdict

// A station's pattern is how many reports it has, and which of them stand, are one voice, add up,
// and agree.
spec fn have_same_pattern(one: [Entry], other: [Entry]) -> Bool {
  one.size == other.size and every i in 0..one.size {
    one[i].is_retracted == other[i].is_retracted
      and one[i].voice == other[i].voice
      and adds_up(one[i]) == adds_up(other[i])
      and every j in 0..one.size { agree(one[i], one[j]) == agree(other[i], other[j]) }
  }
}

spec fn adds_up(entry: Entry) -> Bool { entry.report.tally.parts.sum() == entry.report.tally.total }

spec fn agree(a: Entry, b: Entry) -> Bool { a.report.tally == b.report.tally }

// How a report that's on file compares with the one that a team is sending.
spec data Likeness {
  is_ours: Bool,
  is_repeated: Bool,
  agrees: Bool,
  is_linked: Bool,
  is_source: Bool,
}

spec fn likeness(entry: Entry, sent: Report) -> Likeness {
  filed = entry.report
  Likeness {
    is_ours: filed.team == sent.team,
    is_repeated: filed == sent,
    agrees: filed.tally == sent.tally,
    is_linked: ties(entry, sent),
    is_source: came_from(sent, filed),
  }
}

spec fn compare_alike(one: [Entry], other: [Entry], sent: Report) -> Bool {
  have_same_pattern(one, other)
    and every i in 0..one.size { likeness(one[i], sent) == likeness(other[i], sent) }
}

spec fn are_owned_alike(one: [Entry], other: [Entry], team: Name) -> Bool {
  have_same_pattern(one, other) and every i in 0..one.size {
    (one[i].report.team == team) == (other[i].report.team == team)
  }
}

type Outcome<T> = replied(T) | rejected(Rejection)

fn outcome<T>(command: fn() -> T fails Rejection) -> Outcome<T> {
  :replied(command() catch reason { return :rejected(reason) })
}

pub fn reporting_reveals_only_the_pattern(
  edit one: State,
  edit other: State,
  code: Name,
  sent: Report,
) -> Bool fails nothing {
  proved require one.quorum == other.quorum
    and one.reports_by_team.row(sent.team) == other.reports_by_team.row(sent.team)
  proved require one.stations.row(code) is some(a)
    and other.stations.row(code) is some(b)
    and compare_alike(a.evidence.entries, b.evidence.entries, sent)

  claim result

  spec a = one.reports_at(code)
  spec b = other.reports_at(code)
  first = outcome(() => guesses.attempt(edit one, code, sent))
  second = outcome(() => guesses.attempt(edit other, code, sent))
  proof filing_is_alike(a, b, one.reports_at(code), other.reports_at(code), sent)
  proof pattern_decides_status(one.reports_at(code), other.reports_at(code), one.quorum)
  first == second
}

pub fn retracting_reveals_only_the_pattern(
  edit one: State,
  edit other: State,
  team: Name,
  code: Name,
  number: Int,
) -> Bool fails nothing {
  proved require one.quorum == other.quorum
  proved require one.stations.row(code) is some(a)
    and other.stations.row(code) is some(b)
    and are_owned_alike(a.evidence.entries, b.evidence.entries, team)

  claim result

  caller = Caller { role: :team, name: team }
  first = outcome(() => commands.retract(edit one, caller, code, number))
  second = outcome(() => commands.retract(edit other, caller, code, number))
  proof pattern_decides_status(one.reports_at(code), other.reports_at(code), one.quorum)
  first == second
}
