// Compares a station's declared figures with its confirmed ones.
import ./names { Name }
import ./tally { Tally }

pub type Check = matches | differs | unverified | undeclared | waiting

// `version` is the number of the latest declaration, or 0 if there's none.
pub data Comparison { region: Name, confirmed: Tally?, version: Int, declared: Tally? }

pub fn Comparison.check(self) -> Check {
  match (@confirmed, @declared) {
    (some(confirmed), some(declared)) => if confirmed == declared { :matches } else { :differs }
    (none, some(_)) => :unverified
    (some(_), none) => :undeclared
    (none, none) => :waiting
  }
}
