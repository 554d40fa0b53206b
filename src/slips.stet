// Guesses how two tallies of one station came to differ. It's only advice for the checkers, and it
// doesn't say which tally is right.
import ./tally { Count, Tally }

// A figure is a position among the parts, and the total comes after those.
pub type Slip = swapped_columns(first: Size, second: Size) | miscopied(figure: Size, how: Miscopy)

pub type Miscopy = swapped_digits | wrong_digit | missing_digit | unexplained

// Each figure that differs is in exactly one of the slips.
pub fn between(one: Tally, other: Tally) -> List<Slip> {
  require one.parts.size == other.parts.size

  ours = one.parts + [one.total]
  theirs = other.parts + [other.total]
  var differing = List<Size>(), slips = List<Slip>()
  for figure, count in ours {
    if count != theirs[figure] { differing.push(figure) }
  }

  while not differing.is_empty() {
    first = differing.remove(0)
    partner = differing.find_where(
      second => ours[first] == theirs[second] and ours[second] == theirs[first]
    )
    slips.push(match partner {
      some(index) => :swapped_columns(first, differing.remove(index))
      none => :miscopied(first, miscopy(ours[first], theirs[first]))
    })
  }

  slips
}

fn miscopy(one: Count, other: Count) -> Miscopy {
  smaller = "{min(one, other)}"
  larger = "{max(one, other)}"
  if smaller.size != larger.size {
    lacks_one = any at in 0..larger.size { larger[..at] + larger[at + 1..] == smaller }
    return if lacks_one { :missing_digit } else { :unexplained }
  }

  var places = List<Size>()
  for at in 0..larger.size {
    if smaller[at] != larger[at] { places.push(at) }
  }

  match places {
    [_] => :wrong_digit
    [i, j] if smaller[i] == larger[j] and smaller[j] == larger[i] => :swapped_digits
    else => :unexplained
  }
}
