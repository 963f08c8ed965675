const by_fours = Numbers { to_small: 4, to_middle: 3, to_large: 2 }

expect Rank.all.map(rank => by_fours.value(rank)) == [1, 4, 12, 24]
expect by_fours.numeral(3) == [:unit, :unit, :unit]
expect by_fours.numeral(41) == [:large, :middle, :small, :unit]

test "a numeral never has enough of one sign to make the next" (numbers: Numbers, amount: u8) {
  signs = numbers.numeral(amount)
  expect signs.count(rank => rank is :unit) < numbers.to_small
  expect signs.count(rank => rank is :small) < numbers.to_middle
  expect signs.count(rank => rank is :middle) < numbers.to_large
  expect signs.map(rank => -numbers.value(rank)).is_sorted()
}
