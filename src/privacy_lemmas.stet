// The steps of the proofs in privacy.stet.
part of privacy

proof fn pattern_decides_status(one: Evidence, other: Evidence, quorum: Quorum) {
  claim if have_same_pattern(one.entries, other.entries) {
    verdict.status_of(one, quorum) == verdict.status_of(other, quorum)
  }

  if have_same_pattern(one.entries, other.entries) {
    prove every i in 0..one.entries.size {
      one.voices_for(one.entries[i].report.tally) == other.voices_for(other.entries[i].report.tally)
    } by {
      evidence.same_backers_give_same_voices(
        one.entries,
        other.entries,
        one.entries.size,
        one.entries[i].report.tally,
        other.entries[i].report.tally,
      )
    }

    prove verdict.is_disputed(one, quorum) == verdict.is_disputed(other, quorum)
  }
}

proof fn filing_is_alike(
  one: Evidence,
  other: Evidence,
  one_after: Evidence,
  other_after: Evidence,
  sent: Report,
) {
  require compare_alike(one.entries, other.entries, sent)

  claim one.original(sent) == other.original(sent)
  claim one.rejection(sent) == other.rejection(sent)

  claim if evidence.is_added(one.entries, sent, one_after.entries)
      and evidence.is_added(other.entries, sent, other_after.entries) {
    have_same_pattern(one_after.entries, other_after.entries)
  }
}
