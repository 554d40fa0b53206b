// Decides what a station's reports amount to. The order that they came in makes no difference.
import ./election { Quorum }
import ./evidence { Entry, Evidence }
import ./independence
import ./tally { Tally }

pub type Verdict = pending | confirmed(Tally) | disputed

// NOTES.md's rules on confirming and disputing, for claims to use.
pub spec fn confirms(reports: Evidence, figures: Tally, quorum: Quorum) -> Bool {
  figures.parts.sum() == figures.total
    and reports.voices_for(figures) >= quorum
    and every entry in reports.entries {
      if can_dispute(entry, reports, quorum) { entry.report.tally == figures }
    }
}

pub spec fn is_disputed(reports: Evidence, quorum: Quorum) -> Bool {
  any a in reports.entries {
    any b in reports.entries {
      can_dispute(a, reports, quorum)
        and can_dispute(b, reports, quorum)
        and a.report.tally != b.report.tally
    }
  }
}

spec fn can_dispute(entry: Entry, reports: Evidence, quorum: Quorum) -> Bool {
  figures = entry.report.tally
  not entry.is_retracted
    and (figures.parts.sum() == figures.total or reports.voices_for(figures) >= quorum)
}

pub spec fn status_of(reports: Evidence, quorum: Quorum) -> Status {
  opaque
  if is_disputed(reports, quorum) { return :disputed }
  if reports.entries.any(entry => confirms(reports, entry.report.tally, quorum)) {
    :confirmed
  } else {
    :pending
  }
}

pub fn judge(reports: Evidence, quorum: Quorum) -> Verdict {
  claim every figures: Tally {
    (result == :confirmed(figures)) == confirms(reports, figures, quorum)
  }

  claim (result is :disputed) == is_disputed(reports, quorum)
  claim result.status() == status_of(reports, quorum)

  // The next three don't use `confirms`, on purpose, so that a slip in it would show.

  // A confirmed tally has as many reports as the quorum, and no chain of links joins any two.
  claim if result is :confirmed(figures) {
    independence.has_voices(reports.entries, figures, at_least: quorum)
  }

  // However voices are counted, no one observer, team or source can confirm a tally alone.
  claim if result is :confirmed(figures) {
    any a in reports.entries {
      any b in reports.entries {
        a.backs(figures)
          and b.backs(figures)
          and a.report.observer != b.report.observer
          and a.report.team != b.report.team
          and a.report.source != b.report.source
      }
    }
  }

  // Nobody whose figures add up is overruled.
  claim if result is :confirmed(figures) {
    every entry in reports.entries {
      entry.is_retracted
        or entry.report.tally == figures
        or entry.report.tally.parts.sum() != entry.report.tally.total
    }
  }

  tallies = reports.tallies()
  first = tallies.first_where(figures => is_credible(reports, figures, quorum)) else return :pending
  if tallies.any(other => other != first and is_credible(reports, other, quorum)) {
    return :disputed
  }

  if first.adds_up() and reports.support(first) >= quorum { :confirmed(first) } else { :pending }
}

// Figures that don't add up are taken for a slip, until so many voices give them that the posted
// sheet may really say so.
fn is_credible(reports: Evidence, figures: Tally, quorum: Quorum) -> Bool {
  figures.adds_up() or reports.support(figures) >= quorum
}

pub type Status = pending | confirmed | disputed

pub fn Verdict.status(self) -> Status {
  match self {
    :pending => :pending
    :confirmed(_) => :confirmed
    :disputed => :disputed
  }
}
