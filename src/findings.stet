// What a desk and the checkers hear about a station's declared figures.
import ./audit { Comparison }
import ./names { Name }
import ./tally { Tally }

// It has its own copy of the figures, so that a notice reads the same once they're replaced.
pub data Mismatch { station: Name, version: Int, confirmed: Tally, declared: Tally }

pub type Lapse = disputed | withdrawn | replaced

pub type Finding = raised(Mismatch) | lapsed(Mismatch, Lapse)

// The station differs now, with just this version and these figures.
pub spec fn Mismatch.describes(self, station: Comparison) -> Bool {
  @version == station.version
    and station.confirmed == @confirmed
    and station.declared == @declared
    and @confirmed != @declared
}

pub spec fn Finding.opens(self, found: Mismatch) -> Int {
  match self {
    :raised(subject) => Int(subject == found)
    :lapsed(subject, _) => -Int(subject == found)
  }
}

pub fn mismatch(code: Name, station: Comparison) -> Mismatch? {
  claim every found: Mismatch {
    (result == found) == (found.station == code and found.describes(station))
  }

  if station.check() is not :differs { return none }
  Mismatch {
    station: code,
    version: station.version,
    confirmed: try station.confirmed,
    declared: try station.declared,
  }
}
