// The reports about one station.
import server/store
import ./names { Name }
import ./rejection { Rejection }
import ./tally { Tally }

// A team has its own quota, so that it can't shut the others out of a station.
const max_reports = 256
const max_reports_per_team = 32

// `source` is where the figures first came from, such as a photo of the posted sheet.
pub data Report { observer: Name, team: Name, source: Name, tally: Tally }

pub data Entry { report: Report }

// Entries are never removed, and a report's number is its position, counting from 1.
pub type Evidence { pub readonly entries: List<Entry> = [] }

pub Evidence is store.Row

pub fn Evidence.new() -> Evidence { Evidence {} }

pub data Receipt { number: Int, is_new: Bool }

// Files a report, unless it's already on file.
pub fn Evidence.file(edit self, report: Report) -> Receipt {
  // Sending a report again changes nothing.
  claim if (old @entries).any(entry => entry.report == report) { self == old self }

  if @entries.find_where(entry => entry.report == report) is some(index) {
    return Receipt { number: index + 1, is_new: false }
  }

  @check_room_for(report.team)
  @entries.push(Entry { report })
  Receipt { number: @entries.size, is_new: true }
}

fn Evidence.check_room_for(self, team: Name) {
  if @entries.size >= max_reports { fail Rejection.station_full }
  if @entries.count(entry => entry.report.team == team) >= max_reports_per_team {
    fail Rejection.over_quota
  }
}
