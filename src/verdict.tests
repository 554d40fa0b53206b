import ./samples { evidence_of, posted, report_by, swapped, unbalanced }

// Each of the tallies comes from a voice of its own.
fn verdict_on(tallies: [Tally], quorum: Quorum = 2) -> Verdict {
  reports = List.filled_by(tallies.size, i => report_by("o{i}", "t{i}", "p{i}", tallies[i]))
  judge(evidence_of(reports), quorum)
}

test "a tally is confirmed once it has a quorum" {
  expect verdict_on([]) == :pending
  expect verdict_on([posted]) == :pending
  expect verdict_on([posted, posted]) == :confirmed(posted)
  expect verdict_on([posted, posted], 3) == :pending
  expect verdict_on([posted, posted, posted], 3) == :confirmed(posted)
}

test "one rival that adds up disputes a station, whenever it comes" {
  expect verdict_on([posted, swapped]) == :disputed
  expect verdict_on([swapped, posted, posted, posted]) == :disputed
  expect verdict_on([posted, posted, posted, swapped]) == :disputed
}

test "a tally that doesn't add up isn't confirmed, however many agree" {
  expect verdict_on(List.filled(9, unbalanced)) == :pending
}

test "a rival that doesn't add up needs a quorum to dispute a station" {
  expect verdict_on([unbalanced, posted, posted]) == :confirmed(posted)
  expect verdict_on([unbalanced, posted, posted, unbalanced]) == :disputed
}

test "a rival that doesn't add up is taken for a slip again if its voices prove to be one" {
  var reports = evidence_of([
    report_by("ama", "a", "p1"),
    report_by("kofi", "b", "p2"),
    report_by("abena", "c", "p3", unbalanced),
    report_by("yaw", "d", "p4", unbalanced),
  ])
  _ = reports.file(report_by("yaw", "d", "p3", unbalanced))
  expect judge(reports, 2) == :confirmed(posted)
}

test "three reports with nothing in common aren't three voices if a chain joins two of them" {
  var reports = evidence_of([
    report_by("ama", "a", "p1"),
    report_by("kofi", "b", "p2"),
    report_by("abena", "c", "p3"),
    report_by("yaw", "d", "p1", unbalanced),
    report_by("kojo", "e", "p3", unbalanced),
  ])
  reports.retract(4)
  expect judge(reports, 3) == :confirmed(posted)

  _ = reports.file(report_by("efua", "d", "kojo", unbalanced))
  expect judge(reports, 3) == :pending
  expect judge(reports, 2) == :confirmed(posted)
}
