// What the proofs need to know about counting voices.
part of evidence

// A tally's support among the first `size` entries.
spec fn voices_among(entries: [Entry], size: Int, tally: Tally) -> Int {
  claim 0 <= result <= max(size, 0)

  if size <= 0 or size > entries.size { return 0 }
  voices_among(entries, size - 1, tally) + Int(speaks_for_voice(entries, size - 1, tally))
}

proof fn merging_adds_no_voice(before: [Entry], after: [Entry], size: Int, tally: Tally) {
  require 0 <= size <= before.size <= after.size
  require every i in 0..size { after[i].backs(tally) == before[i].backs(tally) }
  require every i in 0..size {
    every j in 0..size {
      if before[i].voice == before[j].voice { after[i].voice == after[j].voice }
    }
  }

  claim voices_among(after, size, tally) <= voices_among(before, size, tally)

  if size > 0 { merging_adds_no_voice(before, after, size - 1, tally) }
}

// The positions of the reports that `voices_among` counts.
spec fn speakers(entries: [Entry], size: Int, tally: Tally) -> [Int] {
  claim result.size == voices_among(entries, size, tally)
  claim every index in result {
    0 <= index < size <= entries.size and speaks_for_voice(entries, index, tally)
  }

  claim every later in 0..result.size {
    every earlier in 0..later { result[earlier] < result[later] }
  }

  if size <= 0 or size > entries.size { return [] }
  before = speakers(entries, size - 1, tally)
  if speaks_for_voice(entries, size - 1, tally) { before + [size - 1] } else { before }
}

proof fn chain_is_one_voice(entries: [Entry], chain: [Int], step: Int) {
  require links_are_kept(entries), is_chain(entries, chain), 0 <= step < chain.size

  claim entries[chain[step]].voice == entries[chain[0]].voice

  if step > 0 { chain_is_one_voice(entries, chain, step - 1) }
}

proof fn joined_reports_are_one_voice(entries: [Entry], from: Int, to: Int) {
  require links_are_kept(entries), 0 <= from < entries.size, 0 <= to < entries.size

  claim if are_joined(entries, from, to) { entries[from].voice == entries[to].voice }

  prove every chain: Picks {
    if is_chain(entries, chain.at) and chain.at.first() == from and chain.at.last() == to {
      entries[from].voice == entries[to].voice
    }
  } by {
    chain_is_one_voice(entries, chain.at, chain.at.size - 1)
  }
}

proof fn counted_voices_are_separate(entries: [Entry], tally: Tally) {
  require links_are_kept(entries)

  claim has_voices(entries, tally, at_least: voices_among(entries, entries.size, tally))

  picked = Picks { at: speakers(entries, entries.size, tally) }
  prove every a in picked.at {
    every b in picked.at {
      if a < b { not are_joined(entries, a, b) }
    }
  } by {
    joined_reports_are_one_voice(entries, a, b)
  }
}

pub proof fn same_backers_give_same_voices(
  one: [Entry],
  other: [Entry],
  size: Int,
  ours: Tally,
  theirs: Tally,
) {
  require 0 <= size <= one.size == other.size
  require every i in 0..size {
    one[i].voice == other[i].voice and one[i].backs(ours) == other[i].backs(theirs)
  }

  claim voices_among(one, size, ours) == voices_among(other, size, theirs)

  if size > 0 {
    same_backers_give_same_voices(one, other, size - 1, ours, theirs)
  }
}
