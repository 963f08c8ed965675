const needs = [
  Need { signs: 3, words: 0 },
  Need { signs: 6, words: 20 },
  Need { signs: 3, words: 8 },
]

fn widths_in(room: Int) -> List<Int> { Layout(needs, 0, room).slots.map(slot => slot.width) }

test "slots follow one another, two columns apart" {
  layout = Layout(needs, 3, 40)
  expect layout.slots.map(slot => slot.left) == [3, 8, 30] and layout.end == 40
}

test "the longest words are cut first, and signs never are" {
  expect widths_in(35) == [3, 20, 8] and widths_in(30) == [3, 15, 8]
  expect widths_in(21) == [3, 7, 7] and widths_in(5) == [3, 6, 3]
}
