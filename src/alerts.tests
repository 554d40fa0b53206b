import ./samples { evidence_of, posted, report_by, swapped, unbalanced }

// Each of the tallies comes from a voice of its own.
fn causes_for_last(tallies: [Tally]) -> List<Cause> {
  reports = List.filled_by(tallies.size, i => report_by("o{i}", "t{i}", "p{i}", tallies[i]))
  causes(evidence_of(reports[..reports.size - 1]), evidence_of(reports))
}

expect causes_for_last([posted, posted]) == []
expect causes_for_last([unbalanced]) == [:unbalanced]
expect causes_for_last([posted, unbalanced]) == [:unbalanced, :disagreement(1)]
expect causes_for_last([unbalanced, posted]) == [:disagreement(1)]

test "a report is compared with the rival that's likeliest to be right" {
  unrelated = Tally { parts: [3, 4], total: 7 }
  expect causes_for_last([unbalanced, unbalanced, unrelated, posted]) == [:disagreement(3)]
  expect causes_for_last([swapped, unrelated, unrelated, posted]) == [:disagreement(2)]
  expect causes_for_last([unrelated, swapped, posted]) == [:disagreement(2)]
}
