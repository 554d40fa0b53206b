import ./samples { evidence_of, report_by }

test "a repeat gets the first report's number" {
  var evidence = evidence_of([report_by("ama", "a", "p1"), report_by("kofi", "b", "p2")])
  expect evidence.file(report_by("ama", "a", "p1")) == Receipt { number: 1, is_new: false }
  expect evidence.file(report_by("yaw", "a", "p1")) == Receipt { number: 3, is_new: true }
}

test "a team that has used its quota doesn't shut out another, and may still repeat itself" {
  var evidence = evidence_of(List.filled_by(32, i => report_by("ama", "a", "p{i}")))
  expect evidence.file(report_by("yaw", "a", "new")) fails :over_quota
  expect evidence.file(report_by("ama", "a", "p0")).number == 1
  expect evidence.file(report_by("kofi", "b", "new")).number == 33
}

test "a station holds 256 reports" {
  var evidence = evidence_of(List.filled_by(256, i => report_by("o{i}", "t{i}", "p{i}")))
  expect evidence.file(report_by("ama", "a", "new")) fails :station_full
}
