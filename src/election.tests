fn problem(members: Str) -> Text? {
  _ = parse("\{{members}}") catch e { return "{e.reason}" }
  none
}

test "names are read without regard to case, and the quorum is two by default" {
  election = parse(`{"columns": ["Red", "blue"], "regions": {"Volta": ["V1", "v2"]}}`)
  expect election.quorum == 2
  expect election.columns == ["red", "blue"]
  expect election.region_of.keys() == ["v1", "v2"]
  expect election.region_of.values() == ["volta", "volta"]
}

test "one voice can't be a quorum" {
  expect problem(`"quorum": 1, "columns": ["a"], "regions": {"r": ["s"]}`) is some(reason)
    and reason.contains("quorum")
}

test "a station can't be counted in two regions" {
  expect problem(`"columns": ["a"], "regions": {"r": ["s1"], "q": ["S1"]}`)
    == "station S1 is listed twice"
}

test "each column needs a name of its own" {
  expect problem(`"columns": ["a", "A"], "regions": {}`) == "there's already a column called A"
  expect problem(`"columns": ["total"], "regions": {}`) == "there's already a column called total"
  expect problem(`"columns": ["a b"], "regions": {}`) == `"a b" isn't a valid name`
}

test "an election needs columns and stations" {
  expect problem(`"columns": [], "regions": {"r": ["s"]}`) == "there have to be 1 to 32 columns"
  expect problem(`"columns": ["a"], "regions": {}`) == "there have to be 1 to 100000 stations"
  expect problem(`"columns": ["a"], "regions": {"r": []}`)
    == "there have to be 1 to 100000 stations"
}

test "a region that's listed twice doesn't silently lose stations" {
  expect problem(`"columns": ["a"], "regions": {"r": ["s1"], "r": ["s2"]}`) is not none
}
