// What the proofs need to know about chains of links, to show that each voice has one.
part of evidence

// Two reports are one voice just if a chain joins them, and a struck one is a voice by itself.
pub proof fn voices_are_exact(reports: Evidence, a: Int, b: Int) {
  require voices_have_chains(reports.entries)
  require 0 <= a < reports.entries.size, 0 <= b < reports.entries.size

  claim (reports.entries[a].voice == reports.entries[b].voice) == are_joined(reports.entries, a, b)
  claim if reports.entries[a].is_struck { (reports.entries[b].voice == a + 1) == (a == b) }

  entries = reports.entries
  joined_reports_are_one_voice(entries, a, b)
  chain_reverses(entries, entries[a].voice - 1, a)
  chains_connect(entries, a, entries[a].voice - 1, b)
}

proof fn short_chains_join(entries: [Entry], from: Int, to: Int) {
  require 0 <= from < entries.size, 0 <= to < entries.size

  claim if from == to or are_tied(entries[from], entries[to]) { are_joined(entries, from, to) }

  chain = Picks { at: if from == to { [from] } else { [from, to] } }
  prove if from == to or are_tied(entries[from], entries[to]) { leads(entries, chain, from, to) }
}

proof fn chain_reverses(entries: [Entry], from: Int, to: Int) {
  claim if are_joined(entries, from, to) { are_joined(entries, to, from) }

  prove every chain: Picks {
    if leads(entries, chain, from, to) {
      leads(entries, Picks { at: chain.at.reversed() }, to, from)
    }
  }
}

proof fn chains_connect(entries: [Entry], from: Int, through: Int, to: Int) {
  claim if are_joined(entries, from, through) and are_joined(entries, through, to) {
    are_joined(entries, from, to)
  }

  prove every first: Picks {
    every second: Picks {
      if leads(entries, first, from, through) and leads(entries, second, through, to) {
        leads(entries, Picks { at: first.at + second.at[1..] }, from, to)
      }
    }
  }
}

spec fn keeps_links(before: [Entry], after: [Entry]) -> Bool {
  after.size >= before.size and every index, was in before {
    after[index].report == was.report and after[index].is_struck == was.is_struck
  }
}

proof fn chains_last(before: [Entry], after: [Entry]) {
  require keeps_links(before, after)

  claim every from in 0..before.size {
    every to in 0..before.size {
      if are_joined(before, from, to) { are_joined(after, from, to) }
    }
  }
}

// `after` has the same voices as `before`, and any further report is a voice by itself.
proof fn same_links_keep_chains(before: [Entry], after: [Entry]) {
  require keeps_links(before, after), voices_have_chains(before)
  require every index, entry in after { entry.voice == (before.get(index)?.voice else (index + 1)) }

  claim voices_have_chains(after)

  chains_last(before, after)
  prove every index in 0..after.size { are_joined(after, index, index) } by {
    short_chains_join(after, index, index)
  }
}

proof fn adding_keeps_chains(before: [Entry], report: Report, after: [Entry]) {
  require is_added(before, report, after), voices_have_chains(before)

  claim voices_have_chains(after)

  newest = before.size
  first = after[newest].voice - 1
  chains_last(before, after)

  // The first report of each voice that the new one reaches has a chain to it.
  prove every index, entry in before {
    if ties(entry, report) { are_joined(after, entry.voice - 1, newest) }
  } by {
    short_chains_join(after, index, newest)
    chains_connect(after, entry.voice - 1, index, newest)  // It goes by the report that's tied.
  }

  prove every index, entry in before {
    if reaches(before, report, entry.voice) { are_joined(after, first, index) }
  } by {
    chain_reverses(after, entry.voice - 1, newest)
    chains_connect(after, first, newest, entry.voice - 1)
    chains_connect(after, first, entry.voice - 1, index)  // The rest is the chain that it had.
  }
}
