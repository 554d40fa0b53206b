// Decides what a desk and the checkers should hear about a station's declared figures.
import ./audit { Comparison }
import ./names { Name }
import ./tally { Tally }
import ./verdict { Status }

// It has its own copy of the figures, so that a notice reads the same once they're replaced.
pub data Mismatch { station: Name, version: Int, confirmed: Tally, declared: Tally }

pub type Lapse = disputed | withdrawn | replaced

pub type Finding = raised(Mismatch) | lapsed(Mismatch, Lapse)

fn mismatch(code: Name, station: Comparison) -> Mismatch? {
  if station.check() is not :differs { return none }
  Mismatch {
    station: code,
    version: station.version,
    confirmed: try station.confirmed,
    declared: try station.declared,
  }
}

// The findings that one change to a station calls for, in order.
pub fn between(code: Name, was: Comparison, now: Comparison, reason: Lapse) -> List<Finding> {
  ended = mismatch(code, was)
  begun = mismatch(code, now)
  var found = List<Finding>()
  if ended == begun { return found }

  if ended is some(stale) { found.push(:lapsed(stale, reason)) }
  if begun is some(fresh) { found.push(:raised(fresh)) }
  found
}

// Why a mismatch lapses if its tally leaves the total, given the station's status afterward.
pub fn lapse_for(status: Status) -> Lapse {
  if status is :pending { :withdrawn } else { :disputed }
}
