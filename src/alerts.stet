// Decides what the checkers should hear about.
import ./evidence { Evidence, Report }
import ./names { Name }
import ./slips
import ./tally { Tally }
import ./verdict { Status }

// `report` is a report's number, and `status` is the station's just afterward.
pub data Alert { station: Name, report: Int, cause: Cause, status: Status }

pub type Cause =
  | unbalanced                // Its parts don't add up to its total.
  | disagreement(rival: Int)  // The report with this number has other figures.
  | merged                    // It showed that what had been separate voices are one.
  | retracted(caller: Name)
  | struck(checker: Name)

// The REFUSED notice, of a report that was rejected because it relays another team's that was
// retracted or struck. `blocked_by` is that one's number. No other Rejection has a notice.
pub data Refusal { station: Name, status: Status, blocked_by: Int, report: Report }

// One report may be unbalanced, disagree with a rival and merge voices.
pub const max_causes = 3

// Why the newest report needs a checker's attention. `before` is the evidence without it.
pub fn causes(before: Evidence, after: Evidence) -> List<Cause> {
  require after.entries.size == before.entries.size + 1

  claim result.size <= max_causes

  figures = after.entries[before.entries.size].report.tally
  var found = List<Cause>()
  if not figures.adds_up() { found.push(:unbalanced) }
  if best_rival(after, figures) is some(number) { found.push(:disagreement(number)) }

  has_merged = any index, entry in before.entries { entry.voice != after.entries[index].voice }
  if has_merged { found.push(:merged) }
  found
}

// Returns the first report of the other tally that's likeliest to be right: one that adds up, then
// the best supported, and then the one that slips explain best.
fn best_rival(reports: Evidence, figures: Tally) -> Int? {
  rivals = reports.tallies().filter(other => other != figures)
  best = try rivals.min_by(rival => {
    unexplained = slips.between(figures, rival).count(slip => slip is :miscopied(_, :unexplained))
    (not rival.adds_up(), -reports.support(rival), unexplained)
  })

  reports.entries.find_where(entry => entry.backs(best)).map(index => index + 1)
}
