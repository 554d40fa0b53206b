// Limits how many connections each name may have signed in.
import ./names { Name }

pub type Limit = Int where it >= 1

pub shared port Places = Register { take_place, give_back }

// A connection holds one of these while it's signed in. The cleanup runs however its task ends.
pub unique type Place { name: Name } cleanup Places.give_back(name)

pub type Register { limit: Limit, held: Map<Name, Int> }
  claim every _, count in @held { count <= @limit }

// Every name has its count from the start, so that callers can still sign in when memory is too
// short for shared data to grow.
pub fn Register.new(limit: Limit, callers: [Name]) -> Register {
  claim result.limit == limit and every name: Name { result.held_by(name) == 0 }

  Register { limit, held: Map.of(callers, name => (name, 0)) }
}

spec fn Register.held_by(self, name: Name) -> Int { @held.get(name) else 0 }

pub fn Register.take_place(edit self, name: Name) -> Place? {
  // A name gets a place just when it's under the limit, and no other name's count changes.
  claim (result is not none) == ((old self).held_by(name) < @limit)
  claim if result is some(place) { place.name == name }
  claim @limit == old @limit and every other: Name {
    @held_by(other) == (old self).held_by(other) + Int(other == name and result is not none)
  }

  edit count = @held.get_or_insert(name, 0)
  if count >= @limit { return none }
  count += 1
  Place { name }
}

fn Register.give_back(edit self, name: Name) {
  claim @limit == old @limit and every other: Name {
    @held_by(other) == (old self).held_by(other) - Int(other == name)
  }

  @held.get_or_insert(name, 0) -= 1
}
