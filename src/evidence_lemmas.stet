// What the proofs need to know about counting voices.
part of evidence

// A tally's support among the first `size` entries.
spec fn voices_among(entries: [Entry], size: Int, tally: Tally) -> Int {
  claim 0 <= result <= max(size, 0)

  if size <= 0 or size > entries.size { return 0 }
  voices_among(entries, size - 1, tally) + Int(speaks_for_voice(entries, size - 1, tally))
}

proof fn merging_adds_no_voice(before: [Entry], after: [Entry], size: Int, tally: Tally) {
  require 0 <= size <= before.size <= after.size
  require every i in 0..size { after[i].backs(tally) == before[i].backs(tally) }
  require every i in 0..size {
    every j in 0..size {
      if before[i].voice == before[j].voice { after[i].voice == after[j].voice }
    }
  }

  claim voices_among(after, size, tally) <= voices_among(before, size, tally)

  if size > 0 { merging_adds_no_voice(before, after, size - 1, tally) }
}
