// Bytes that are saved only to take up room. A report that there's no room for leaves no trace, so
// if a right guess at another team's figures took less than a wrong one, a team could try any
// number of them for free. A right one is therefore saved with padding.
import server/store
import ./evidence { Report }
import ./names { Name, max_name_size }

const row_bytes = 64    // The most that the store adds to the names and figures in a row.
const figure_bytes = 8  // The most that a figure takes, even in a region's total.
const clear_at_bytes = 1 << 20

// The most that a report with these names could add to its station's row and to other tables,
// whatever its figures. `desks` is how many have been given a tally for the station.
pub fn size_for(code: Name, report: Report, is_pending: Bool, desks: Size) -> Size {
  tally_bytes = figure_bytes * (report.tally.parts.size + 1)
  entry = row_bytes + report.observer.size + report.team.size + report.source.size + tally_bytes
  count = row_bytes + report.team.size
  alerts = 3 * (row_bytes + code.size)

  // Any of those desks may hear of a dispute. New figures can't confirm a pending station, but at
  // another they may change two rows of the results and two of the audit, and send three notices.
  other_rows = desks + if is_pending { 0 } else { 7 }
  entry + count + alerts + other_rows * (row_bytes + 2 * max_name_size + 2 * tally_bytes)
}

// A row's key is the size of all the padding up to its end.
pub type Padding { rows: store.Table<Int, Text> = store.Table() }

pub Padding is store.Tables

pub fn Padding.new() -> Padding { Padding {} }

fn Padding.size(self) -> Int { @rows.all().reversed().limit(1).keys().first() else 0 }

// It's a new row, since a store that's full still takes a change that adds nothing on balance. For
// the same reason, padding has to be cleared by a change of its own.
pub fn Padding.add(edit self, bytes: Size) { @rows.insert(@size() + bytes, ".".repeat(bytes)) }

pub fn Padding.needs_clearing(self) -> Bool { @size() >= clear_at_bytes }

pub fn Padding.clear(edit self) { @rows.clear() }
