import ./samples { evidence_of, posted, report_by, swapped }

test "reports with nothing in common are separate voices" {
  evidence = evidence_of([
    report_by("ama", "a", "p1"),
    report_by("kofi", "b", "p2"),
    report_by("yaw", "c", "p3", swapped),
  ])
  expect evidence.support(posted) == 2
  expect evidence.support(swapped) == 1
}

test "linked reports are one voice, whichever comes first" {
  original = report_by("ama", "a", "p1")
  linked = each(
    report_by("kofi", "a", "p2"),
    report_by("kofi", "b", "p1"),
    report_by("ama", "b", "p2"),
    report_by("kofi", "b", "ama"),
    report_by("kofi", "b", "a"),
  )
  expect evidence_of([original, linked]).support(posted) == 1
  expect evidence_of([linked, original]).support(posted) == 1
}

test "a report that's linked to two voices merges all of both, whatever figures it gives" {
  var evidence = evidence_of([
    report_by("ama", "a", "p1"),
    report_by("kofi", "b", "p2"),
    report_by("abena", "b", "p3"),
    report_by("yaw", "c", "p4"),
  ])
  expect evidence.support(posted) == 3

  _ = evidence.file(report_by("kojo", "a", "p2", each(posted, swapped)))
  expect evidence.support(posted) == 2
  expect evidence.entries.map(entry => entry.voice) == [1, 1, 1, 4, 1]
}

test "a repeat gets the first report's number" {
  var evidence = evidence_of([report_by("ama", "a", "p1"), report_by("kofi", "b", "p2")])
  expect evidence.file(report_by("ama", "a", "p1")) == Receipt { number: 1, is_new: false }
  expect evidence.file(report_by("yaw", "a", "p1")) == Receipt { number: 3, is_new: true }
}

test "a team that has used its quota doesn't shut out another, and may still repeat itself" {
  var evidence = evidence_of(List.filled_by(32, i => report_by("ama", "a", "p{i}")))
  expect evidence.file(report_by("yaw", "a", "new")) fails :over_quota
  expect evidence.file(report_by("ama", "a", "p0")).number == 1
  expect evidence.file(report_by("kofi", "b", "new")).number == 33
}

test "a station holds 256 reports" {
  var evidence = evidence_of(List.filled_by(256, i => report_by("o{i}", "t{i}", "p{i}")))
  expect evidence.file(report_by("ama", "a", "new")) fails :station_full

  // The refusal doesn't give away that these figures were retracted.
  evidence.retract(1)
  expect evidence.file(report_by("ama", "a", "p0")) fails :station_full
}

test "a retracted report comes back by a fresh look, and not by a repeat or a relay" {
  var evidence = evidence_of([report_by("ama", "a", "p1")])
  evidence.retract(1)
  expect evidence.file(report_by("ama", "a", "p1")) fails :retracted
  expect evidence.file(report_by("kofi", "b", each("p1", "ama"))) fails :retracted
  expect evidence.support(posted) == 0 and evidence.tallies().is_empty()

  _ = evidence.file(report_by("ama", "a", "p2"))
  expect evidence.support(posted) == 1
}

test "a struck report counts toward its team's quota and its station's room" {
  var ours = evidence_of(List.filled_by(32, i => report_by("ama", "a", "p{i}")))
  ours.strike(1)
  expect ours.file(report_by("ama", "a", "new")) fails :over_quota

  var full = evidence_of(List.filled_by(256, i => report_by("o{i}", "t{i}", "p{i}")))
  full.strike(1)
  expect full.file(report_by("ama", "a", "new")) fails :station_full
}

test "a struck report's relays may become separate voices, unless they're retracted first" {
  var evidence = evidence_of([
    report_by("ama", "a", "p1"),
    report_by("kofi", "b", "ama"),
    report_by("yaw", "c", "p1"),
  ])
  are_retracted = each(false, true)
  if are_retracted {
    for number in [2, 3] { evidence.retract(number) }
  }

  evidence.strike(1)
  expect evidence.support(posted) == if are_retracted { 0 } else { 2 }
}

test "a relay can't become a voice by being retracted and sent under another source" {
  var evidence = evidence_of([report_by("ama", "a", "p1"), report_by("kofi", "b", "p1")])
  evidence.retract(2)
  _ = evidence.file(report_by("kofi", "b", "p2"))
  expect evidence.support(posted) == 1
}
