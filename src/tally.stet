// The figures that are posted at one polling station.

pub const max_count = 999_999_999

pub type Count = Int where 0 <= it <= max_count

// `parts` has a count for each of the election's columns, in order. `total` is as it was reported,
// so it may be wrong.
pub data Tally { parts: List<Count>, total: Count }

pub fn Tally.sum_of_parts(self) -> Int { @parts.sum() }

pub fn Tally.adds_up(self) -> Bool { @sum_of_parts() == @total }

expect Tally { parts: [120, 98], total: 218 }.adds_up()
expect Tally { parts: [0, 0], total: 0 }.adds_up()
expect not Tally { parts: [120, 98], total: each(0, 217, 219) }.adds_up()
