// The reports about one station, grouped into voices.
part evidence_lemmas, chain_lemmas

import server/store
import ./independence {
  Picks, agree_separately, are_joined, came_from, has_voices, is_chain, leads, ties, are_tied,
  voices_have_chains,
}
import ./names { Name }
import ./rejection { Rejection }
import ./tally { Tally }

// A team has its own quota, so that it can't shut the others out of a station.
const max_reports = 256
const max_reports_per_team = 32

// `source` is where the figures first came from, such as a photo of the posted sheet.
pub data Report { observer: Name, team: Name, source: Name, tally: Tally }

// Linked reports aren't independent of each other.
pub fn Report.is_linked_to(self, other: Report) -> Bool {
  @team == other.team or @observer == other.observer or @passes_on(other) or other.passes_on(self)
}

// Someone who relays a report may name whoever they had it from, in place of its original source.
fn Report.passes_on(self, other: Report) -> Bool {
  @source == other.source or @source == other.observer or @source == other.team
}

fn Report.relays(self, other: Report) -> Bool { @tally == other.tally and @passes_on(other) }

// A voice is all the reports that a chain of links joins. It has the number of its first report.
// A struck report is one whose names a checker has found to be false.
pub data Entry { report: Report, voice: Int, is_retracted: Bool = false, is_struck: Bool = false }
  where is_retracted or not is_struck

fn Entry.links(self, other: Report) -> Bool { not @is_struck and @report.is_linked_to(other) }

// A copy that arrives late mustn't bring back what was retracted.
fn Entry.blocks(self, later: Report) -> Bool { @is_retracted and later.relays(@report) }

pub fn Entry.backs(self, tally: Tally) -> Bool { not @is_retracted and @report.tally == tally }

// Entries are never removed, and a report's number is its position, counting from 1.
pub type Evidence { pub readonly entries: List<Entry> = [] }
  claim links_are_kept(@entries)

// Linked reports are always one voice, unless either is struck.
fn links_are_kept(entries: [Entry]) -> Bool {
  entries.all(a => entries.all(b => a.voice == b.voice or b.is_struck or not a.links(b.report)))
}

pub Evidence is store.Row

pub fn Evidence.new() -> Evidence { Evidence {} }

// The different tallies that have any support, oldest first.
pub fn Evidence.tallies(self) -> List<Tally> {
  claim every tally: Tally {
    result.has(tally) == @entries.any(entry => entry.backs(tally))
  }

  var tallies = List<Tally>()
  for entry in @entries {
    if not entry.is_retracted { tallies.push_unique(entry.report.tally) }
  }

  tallies
}

// `support`, for a proof that can't call code.
pub spec fn Evidence.voices_for(self, tally: Tally) -> Int {
  claim has_voices(@entries, tally, at_least: result) by {
    counted_voices_are_separate(@entries, tally)
  }

  voices_among(@entries, @entries.size, tally)
}

// The number of separate voices that give exactly these figures.
pub fn Evidence.support(self, tally: Tally) -> Int {
  claim result == @voices_for(tally)

  count_voices(@entries, tally)
}

fn count_voices(entries: [Entry], tally: Tally) -> Int {
  claim result == voices_among(entries, entries.size, tally)

  var voices = 0
  for index in 0..entries.size {
    if speaks_for_voice(entries, index, tally) { voices += 1 }
  }

  voices
}

// Of a voice's reports that back a tally, only the first is counted.
fn speaks_for_voice(entries: [Entry], index: Int, tally: Tally) -> Bool {
  require 0 <= index < entries.size

  entries[index].backs(tally) and every earlier in 0..index {
    entries[earlier].voice != entries[index].voice or not entries[earlier].backs(tally)
  }
}

spec fn is_copy(report: Report, entries: [Entry]) -> Bool {
  any entry in entries {
    entry.backs(report.tally) and entry.report.is_linked_to(report)
  }
}

pub data Receipt { number: Int, is_new: Bool }

// The report is on file under this number, and stands.
pub spec fn Evidence.holds(self, number: Int, report: Report) -> Bool {
  @entries.get(number - 1) is some(entry) and entry.report == report and not entry.is_retracted
}

// Each of the earlier reports is in its place, and is retracted or struck only if it was.
spec fn begins_with(entries: [Entry], earlier: [Entry]) -> Bool {
  entries.size >= earlier.size and every index in 0..earlier.size {
    entries[index].report == earlier[index].report
      and entries[index].is_retracted == earlier[index].is_retracted
      and entries[index].is_struck == earlier[index].is_struck
  }
}

// `after` is `before` and one more report, which stands. The voices that it shares something with
// have become one, under the lowest of their numbers, and the others are as they were.
pub spec fn is_added(before: [Entry], report: Report, after: [Entry]) -> Bool {
  if after.size != before.size + 1 { return false }
  newest = after[before.size]
  begins_with(after, before)
    and newest.report == report
    and not newest.is_retracted
    and is_voice_for(before, report, newest.voice)
    and every index in 0..before.size {
      voice = before[index].voice
      after[index].voice == if reaches(before, report, voice) { newest.voice } else { voice }
    }
}

// A report that shares nothing starts a voice, with its own number.
pub spec fn is_voice_for(entries: [Entry], report: Report, voice: Int) -> Bool {
  if not entries.any(entry => ties(entry, report)) { return voice == entries.size + 1 }

  reaches(entries, report, voice) and every entry in entries {
    if ties(entry, report) { voice <= entry.voice }
  }
}

// The report shares something with one of this voice's.
pub spec fn reaches(entries: [Entry], report: Report, voice: Int) -> Bool {
  entries.any(entry => entry.voice == voice and ties(entry, report))
}

// The position of this very report, if it's on file and stands.
pub spec fn Evidence.original(self, report: Report) -> Int? {
  @entries.find_where(entry => entry.report == report and not entry.is_retracted)
}

// Why a report is rejected, if it is. The limits are NOTES.md's, so a slip in a constant shows.
pub spec fn Evidence.rejection(self, report: Report) -> Rejection? {
  opaque
  if @original(report) is not none { return none }
  if @entries.size >= 256 { return :station_full }
  if @entries.count(entry => entry.report.team == report.team) >= 32 { return :over_quota }
  is_stale = any entry in @entries {
    entry.is_retracted and entry.report.tally == report.tally and came_from(report, entry.report)
  }

  if is_stale { :retracted } else { none }
}

// The report was filed in `before`, or found there, to give `after`.
pub spec fn Receipt.records(self, before: Evidence, report: Report, after: Evidence) -> Bool {
  match before.original(report) {
    some(index) => not @is_new and @number == index + 1 and after == before
    none =>
      @is_new and @number == after.entries.size and is_added(before.entries, report, after.entries)
  }
}

// Files a report, unless it's already on file.
pub fn Evidence.file(edit self, report: Report) -> Receipt {
  // The receipt is for this very report, and nothing else is added, altered or retracted.
  claim if succeeds { @holds(result.number, report) }
  claim if succeeds { result.records(old self, report, self) } else { self == old self }

  // A report is accepted if there's room for it, unless it relays one that was retracted.
  claim if (old self).rejection(report) is some(reason) { fails reason } else { succeeds }

  claim if voices_have_chains(old @entries) { voices_have_chains(@entries) }

  // Retracted figures never come back from the same source.
  claim every earlier in old @entries {
    if earlier.is_retracted
        and earlier.report.tally == report.tally
        and earlier.report.source == report.source {
      self == old self
    }
  }

  // Sending a report again changes nothing.
  claim if (old @entries).any(entry => entry.report == report) { self == old self }

  // A report adds nothing to any tally's support if it copies a linked report that stands, or
  // relays any report at all.
  claim if is_copy(report, old @entries)
      or (old @entries).any(entry => report.relays(entry.report)) {
    every tally: Tally { @support(tally) <= (old self).support(tally) }
  }

  // The spec's own cases, in words that don't depend on how links and relays are defined.
  claim every earlier in old @entries {
    if earlier.report.tally == report.tally
        and (earlier.report.source == report.source
          or (earlier.report.team == report.team and not earlier.is_retracted)) {
      @support(report.tally) <= (old self).support(report.tally)
    }
  }

  if @number_of(report) is some(number) { return Receipt { number, is_new: false } }

  // This has to come before the next test, as guesses.stet explains.
  @check_room_for(report.team)

  if @entries.any(entry => entry.blocks(report)) { fail Rejection.retracted }

  @entries = with_report(@entries, report)
  Receipt { number: @entries.size, is_new: true }
}

// Returns none unless this very report is on file and stands.
pub fn Evidence.number_of(self, report: Report) -> Int? {
  1 + try @entries.find_where(entry => entry.report == report and not entry.is_retracted)
}

// The number of the first report that blocks this one, unless one of its own team's does too.
pub fn Evidence.blocked_by_others(self, report: Report) -> Int? {
  if @entries.any(entry => entry.blocks(report) and entry.report.team == report.team) {
    return none
  }

  1 + try @entries.find_where(entry => entry.blocks(report))
}

// Adds a report, and merges the voices that it's linked to.
fn with_report(entries: [Entry], report: Report) -> List<Entry> {
  claim is_added(entries, report, result)
  claim if links_are_kept(entries) { links_are_kept(result) }
  claim if voices_have_chains(entries) { voices_have_chains(result) } by {
    adding_keeps_chains(entries, report, result)
  }

  claim if is_copy(report, entries) {
    every tally: Tally {
      voices_among(result, result.size, tally) <= voices_among(entries, entries.size, tally)
    }
  }

  linked = entries.filter(entry => entry.links(report)).map(entry => entry.voice)
  voice = linked.min() else (entries.size + 1)
  var merged = entries.map(entry => {
    if linked.has(entry.voice) { Entry { ..entry, voice } } else { entry }
  })

  merged.push(Entry { report, voice })

  prove every tally: Tally {
    voices_among(merged, entries.size, tally) <= voices_among(entries, entries.size, tally)
  } by {
    merging_adds_no_voice(entries, merged, entries.size, tally)  // Voices only come together.
  }

  merged
}

fn Evidence.check_room_for(self, team: Name) {
  if @entries.size >= max_reports { fail Rejection.station_full }
  if @entries.count(entry => entry.report.team == team) >= max_reports_per_team {
    fail Rejection.over_quota
  }
}

pub fn Evidence.entry(self, number: Int) -> read Entry {
  if not (1 <= number <= @entries.size) { fail Rejection.no_such_report }
  @entries[number - 1]
}

// The report keeps its links. Otherwise a relay could be retracted and sent again under another
// source, and would then count as a new voice.
pub fn Evidence.retract(edit self, number: Int) {
  require 1 <= number <= @entries.size

  // It retracts that report, and changes nothing else.
  claim @entries == (old @entries).with_item_at(number - 1, Entry {
    ..(old @entries)[number - 1],
    is_retracted: true,
  })

  claim if voices_have_chains(old @entries) { voices_have_chains(@entries) } by {
    same_links_keep_chains(old @entries, @entries)
  }

  @entries[number - 1].is_retracted = true
}

// Retracts a report and drops its links, which may split its voice into several.
pub fn Evidence.strike(edit self, number: Int) {
  require 1 <= number <= @entries.size

  // It retracts and strikes that report, and changes nothing else but voices.
  claim @entries.size == (old @entries).size and every index, was in old @entries {
    @entries[index].report == was.report
      and @entries[index].is_retracted == (was.is_retracted or index == number - 1)
      and @entries[index].is_struck == (was.is_struck or index == number - 1)
  }

  claim voices_have_chains(@entries)

  var marked = copy @entries
  marked[number - 1].is_retracted = true
  marked[number - 1].is_struck = true
  @entries = regroup(marked)
}

// Works out the voices afresh, as if the struck reports had shared nothing when they came.
fn regroup(entries: [Entry]) -> List<Entry> {
  claim result.size == entries.size and begins_with(result, entries)
  claim links_are_kept(result) and voices_have_chains(result)

  var grouped = List<Entry>()
  for index, entry in entries {
    invariant grouped.size == index and begins_with(entries, grouped)

    if entry.is_struck {
      grouped.push(Entry { ..entry, voice: index + 1 })
    } else {
      grouped = with_report(grouped, entry.report)
      spec before = grouped
      grouped[index].is_retracted = entry.is_retracted
      proof same_links_keep_chains(before, grouped)
    }
  }

  grouped
}
