// Figures and reports that several modules' tests share.
import ./evidence { Evidence, Report }
import ./names { Name }
import ./tally { Tally }

pub const posted = Tally { parts: [120, 98], total: 218 }
pub const swapped = Tally { parts: [98, 120], total: 218 }
pub const unbalanced = Tally { parts: [102, 98], total: 218 }

pub fn report_by(observer: Name, team: Name, source: Name, figures: Tally = posted) -> Report {
  Report { observer, team, source, tally: figures }
}

pub fn evidence_of(reports: [Report]) -> Evidence {
  var filed = Evidence()
  for report in reports { _ = filed.file(report) }
  filed
}
