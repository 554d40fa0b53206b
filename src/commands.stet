// Carries out requests, and returns their replies. Nothing here waits. A command that writes edits
// a draft of the State, which is discarded if it fails.
import ./access { Caller }
import ./audit { Check }
import ./declarations { Declaration }
import ./evidence { Report }
import ./names { Name }
import ./rejection { Rejection }
import ./state { State }
import ./wording

pub fn file_report(edit state: State, code: Name, report: Report) -> Text {
  // A report is on file afterward, unless it's rejected, and then nothing changes.
  claim if (old state).rejection(code, report) is some(reason) {
    fails reason and identical(state, old state)
  } else {
    succeeds
      and state.reports_at(code).entries
        .any(entry => entry.report == report and not entry.is_retracted)
  }

  receipt = state.file(code, report)
  outcome = if receipt.is_new { "recorded" } else { "repeat" }
  adds_up = wording.yes_or_no(report.tally.adds_up())
  "OK {outcome} report={receipt.number} adds_up={adds_up} {status(state, code)}"
}

pub fn retract(edit state: State, caller: Caller, code: Name, number: Int) -> Text {
  claim if succeeds {
    state.reports_at(code).entries.get(number - 1)?.is_retracted == true
  }

  claim state.is_sound_revision(old state)

  station = state.station(code)
  if not caller.may_retract(station.evidence.entry(number).report) { fail Rejection.forbidden }
  state.retract(code, number, caller.name)
  "OK retracted report={number} {status(state, code)}"
}

pub fn strike(edit state: State, checker: Name, code: Name, number: Int) -> Text {
  claim if succeeds {
    state.reports_at(code).entries.get(number - 1)?.is_struck == true
  }

  claim state.is_sound_revision(old state)

  state.strike(code, number, checker)
  "OK struck report={number} {status(state, code)}"
}

pub fn show(state: State, code: Name) -> Text {
  station = state.station(code)
  entries = station.evidence.entries
  var reply = "OK station={code} region={station.region} {progress(state, code)}"
  for index, entry in entries {
    reply.add("\n{wording.entry(index + 1, entry, state.columns)}")
  }

  reply
}

pub fn total(state: State, region: Name) -> Text {
  // The figures that go out under a region's name are that region's.
  claim before wording.total(named, figures) { state.results.totals.row(named) == figures }
  claim if state.answers_for(region) { succeeds }

  sum = state.results.totals.get(region) else fail Rejection.no_such_region
  "OK {wording.total(region, sum, state.columns)}"
}

pub fn declare(edit state: State, code: Name, version: Int, declaration: Declaration) -> Text {
  claim if succeeds {
    state.declarations.row(code) is some(on_file)
      and on_file.versions.get(version - 1) is some(filed)
      and filed.tally == declaration.tally
  }

  outcome = if state.declare(code, version, declaration) { "declared" } else { "repeat" }
  "OK {outcome} version={version} check={state.comparison(code).check().name}"
}

pub fn history(state: State, code: Name) -> Text {
  versions = state.history(code).versions
  var reply = "OK station={code} versions={versions.size}"
  for index, declaration in versions {
    reply.add("\n{wording.declaration(index + 1, declaration, state.columns)}")
  }

  reply
}

pub fn audit_region(state: State, region: Name) -> Text {
  // The figures that go out under a region's name are that region's.
  claim before wording.summary(named, _, figures) { state.audit.sums.row(named) == figures }
  claim if state.answers_for(region) { succeeds }

  sums = state.audit.sums.get(region) else fail Rejection.no_such_region
  counts = Check.all.map(check => (check, state.audit.count(region, check)))
  "OK {wording.summary(region, counts, sums, state.columns)}"
}

pub fn list(state: State, caller: Caller, region: Name, check: Check, after: Name?) -> Text {
  claim if state.answers_for(region) { never fails :no_such_region }

  if not state.audit.sums.has(region) { fail Rejection.no_such_region }
  page = state.audit.page(region, check, after)
  more = wording.yes_or_no(page.has_more)
  var reply = "OK region={region} check={check.name} lines={page.stations.size} more={more}"
  for (code, station) in page.stations {
    reply.add("\nstation={code} version={station.version}")
    if caller.role is :checker { reply.add(" {progress(state, code)}") }
    reply.add(wording.tallies(station.confirmed, station.declared, state.columns))
  }

  reply
}

// Only a checker may know this of a station.
fn progress(state: State, code: Name) -> Text {
  "{status(state, code)} reports={state.station(code).evidence.entries.size}"
}

fn status(state: State, code: Name) -> Text { "status={state.verdict(code).status().name}" }
