import ./samples { posted, swapped, unbalanced }

expect miscopy(123, each(132, 213, 321)) == :swapped_digits
expect miscopy(123, each(723, 173, 128)) == :wrong_digit
expect miscopy(123, each(23, 13, 12, 1230, 1223)) == :missing_digit
expect miscopy(123, each(231, 145, 1, 45, 12345)) == :unexplained

expect between(posted, posted) == []
expect between(posted, swapped) == [:swapped_columns(0, 1)]
expect between(posted, unbalanced) == [:miscopied(0, :swapped_digits)]

test "swapped columns are preferred to two slips of digits" {
  expect between(Tally { parts: [12, 21], total: 33 }, Tally { parts: [21, 12], total: 33 })
    == [:swapped_columns(0, 1)]
}

test "the total can be swapped with a part, and a report can have several slips" {
  expect between(posted, Tally { parts: [218, 89], total: 120 })
    == [:swapped_columns(0, 2), :miscopied(1, :swapped_digits)]
}

type Small = Int where 0 <= it <= 3  // With so few values, columns are often swapped.

test "each figure that differs is pointed out once" (pairs: List<(Small, Small)>) {
  one = Tally { parts: pairs.map(pair => Count(pair.0)), total: 0 }
  other = Tally { parts: pairs.map(pair => Count(pair.1)), total: 0 }
  slips = between(one, other)
  for figure, pair in pairs {
    mentions = slips.count(slip => match slip {
      :swapped_columns(first, second) => figure == first or figure == second
      :miscopied(only, _) => figure == only
    })

    expect mentions == Int(pair.0 != pair.1)
  }

  expect between(other, one) == slips
}
