// What NOTES.md means by separate voices, for claims to use. It's written from the reports alone,
// and shares nothing with the code that links them, numbers their voices or counts those.
import ./evidence { Entry, Report }
import ./tally { Tally }

pub spec fn came_from(relay: Report, original: Report) -> Bool {
  relay.source == original.source
    or relay.source == original.observer
    or relay.source == original.team
}

pub spec fn share_something(a: Report, b: Report) -> Bool {
  a.team == b.team or a.observer == b.observer or came_from(a, b) or came_from(b, a)
}

// A struck report shares nothing with any other, whatever names it gives.
pub spec fn ties(entry: Entry, report: Report) -> Bool {
  not entry.is_struck and share_something(entry.report, report)
}

pub spec fn are_tied(a: Entry, b: Entry) -> Bool { ties(a, b.report) and not b.is_struck }

// Some positions in a station's reports.
pub spec data Picks { at: List<Int> }

// Each report in the chain shares something with the next. It may go through reports that were
// retracted, or that give other figures, but not through one that's struck.
pub spec fn is_chain(entries: [Entry], chain: [Int]) -> Bool {
  chain.all(index => 0 <= index < entries.size)
    and every step in 1..chain.size { are_tied(entries[chain[step - 1]], entries[chain[step]]) }
}

// A report is joined to itself, by a chain of one.
pub spec fn are_joined(entries: [Entry], from: Int, to: Int) -> Bool {
  any chain: Picks { leads(entries, chain, from, to) }
}

pub spec fn leads(entries: [Entry], chain: Picks, from: Int, to: Int) -> Bool {
  is_chain(entries, chain.at) and chain.at.first() == from and chain.at.last() == to
}

// A chain leads to each report from the one whose number its voice has, which is no later than it.
// So no reports are one voice without cause.
pub spec fn voices_have_chains(entries: [Entry]) -> Bool {
  opaque
  every index, entry in entries {
    1 <= entry.voice <= index + 1 and are_joined(entries, entry.voice - 1, index)
  }
}

// These reports all stand and give the tally, and no chain joins any two of them.
pub spec fn agree_separately(entries: [Entry], picked: [Int], tally: Tally) -> Bool {
  picked.all(index => {
    entries.get(index) is some(entry) and not entry.is_retracted and entry.report.tally == tally
  })
    and every later in 0..picked.size {
      every earlier in 0..later { not are_joined(entries, picked[earlier], picked[later]) }
    }
}

pub spec fn has_voices(entries: [Entry], tally: Tally, at_least: Int) -> Bool {
  any picked: Picks {
    picked.at.size >= at_least and agree_separately(entries, picked.at, tally)
  }
}
