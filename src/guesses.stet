// Saves a report in such a way that its team gets no free guesses at another's figures.
//
// A reply shows whether a team's figures match another's, by the station's status or by
// `ERR retracted`. That's tolerable because a wrong guess is filed under the team's name and uses
// its quota. But a report that can't be filed leaves no trace. So whenever a wrong guess couldn't
// be filed, a right one has to get the same reply, or the team could try any number of them:
//
// - If the team's quota or the station is full, `State.file` and `Evidence.file` say so before they
//   look for a retracted report that blocks this one.
// - If the disk is failing, a blocked report fails as any other does, since `attempt` saves it as a
//   change and it's only rejected afterward.
// - If there's little room on the disk or in memory, a right guess needs at least as much as any
//   wrong one, since `attempt` pads it.
// - If memory is at the very edge of its limit, `save_report` allows a margin.
import server/config
import server/rules
import server/saved_state
import ./alerts
import ./commands
import ./election { Quorum }
import ./evidence { Evidence, Report }
import ./names { Name, max_name_size }
import ./rejection { Rejection }
import ./state { DeskFeeds, State, count_desks_told, database }
import ./verdict

// Returns the reply once the report is on disk.
pub fn save_report(code: Name, report: Report) -> Text {
  // Neither reply that could show a right guess is given until the store has saved a change.
  claim if succeeds { was_saved(:filed(result)) }
  claim if fails :retracted and not has_failed_to_save() { was_saved(:blocked) }

  // A store that's full still takes a change that adds nothing on balance, so this can't be part of
  // the report's own.
  if database.state().padding.needs_clearing() {
    database.change(rules.no_caller(), (state, _) => state.padding.clear())
  }

  match database.change(rules.no_caller(), (state, _) => attempt(edit state, code, report)) {
    :filed(reply) => reply
    :blocked => {
      // The memory in use wavers, so near the store's limit a right guess might be saved just after
      // a wrong one wasn't. This limit is a little lower.
      if not config.has_memory_for_growth() { fail Rejection.try_again }
      fail Rejection.retracted
    }
  }
}

// A report that a retracted one blocks has something to save, and a failure would discard that.
pub type Attempt = filed(reply: Text) | blocked

pub spec fn was_saved(outcome: Attempt) -> Bool {
  any saved_state.Database<State>.change<Attempt> returned saved { saved == outcome }
}

// The store passes on `attempt`'s own failures, and `retracted` is never one of those.
spec fn has_failed_to_save() -> Bool { saved_state.Database<State>.change<Attempt> failed _ }

pub fn attempt(edit state: State, code: Name, report: Report) -> Attempt {
  // A report is on file afterward, unless it's rejected, and then only the checkers may hear of it.
  claim match (old state).rejection(code, report) {
    none => succeeds
      and result is :filed(_)
      and state.reports_at(code).entries
        .any(entry => entry.report == report and not entry.is_retracted)
    some(:retracted) =>
      succeeds and result is :blocked and state.differs_only_for_checkers(old state)
    some(reason) => fails reason and state.differs_only_for_checkers(old state)
  }

  claim never fails :retracted
  claim state.is_sound_revision(old state)

  before = Snapshot {
    reports: state.station(code).evidence,
    quorum: state.quorum,
    feeds: copy state.desk_feeds,
  }

  reply = commands.file_report(edit state, code, report) catch :retracted {
    state.write_again(code)  // Filing a wrong guess would have written the whole station.
    state.padding.add(room_for_any_figures(before, code, report))
    state.tell_of_refusal(code, report)
    return :blocked
  }

  if is_right_guess(before.reports, report) {
    state.padding.add(room_for_any_figures(before, code, report))
  }

  :filed(reply)
}

// The report is new, and gives figures that another team has.
fn is_right_guess(reports: Evidence, report: Report) -> Bool {
  reports.entries.any(
    entry => entry.report.tally == report.tally and entry.report.team != report.team
  ) and reports.number_of(report) is none
}

// ## How much padding
// These have to grow if a report comes to save more. test/padding_sizes.py measures them.

const row_bytes = 64    // The most that the store adds to the names and figures in a row.
const figure_bytes = 8  // The most that a figure takes, even in a region's total.

// If a tally joins or leaves a total, two rows of the results change and two of the audit. Its desk
// gets a bulletin and a finding, and the checkers get that finding too.
const rows_for_a_new_result = 2 + 2 + 3

// What the padding depends on, as it was before the report. It's only looked at once the report has
// passed its quota, so that a team without one can't time a guess.
data Snapshot { reports: Evidence, quorum: Quorum, feeds: DeskFeeds }

// The most that a report with these names could add to its station's row and to other tables,
// whatever its figures.
fn room_for_any_figures(before: Snapshot, code: Name, report: Report) -> Size {
  tally_bytes = figure_bytes * (report.tally.parts.size + 1)
  entry = row_bytes + report.observer.size + report.team.size + report.source.size + tally_bytes
  quota = row_bytes + report.team.size
  its_alerts = alerts.max_causes * (row_bytes + code.size)

  // Each desk that has had the station's tally may hear of a dispute. New figures can't confirm a
  // pending station, but at any other they may change the result.
  may_change_result = verdict.judge(before.reports, before.quorum) is not :pending
  other_rows = count_desks_told(before.feeds, code)
    + if may_change_result { rows_for_a_new_result } else { 0 }
  entry + quota + its_alerts + other_rows * (row_bytes + 2 * max_name_size + 2 * tally_bytes)
}
