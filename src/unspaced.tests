// These tests type into an unspaced game. In box 1, the first tablet says this, where a person, the
// oil and the total take two signs each:
//
//     to baker
//     1 oil from priest
//     1 1 oil from potter
//     total 1 1 1
import ./box { BoxNumber }
import ./harness { Sitting, sit_down, sit_unspaced }
import ./harness { right }
import ./view

// Returns how many groups each line of a tablet has.
fn Sitting.group_counts(self, index: Size) -> List<Int> {
  @state.game.readings()[index].lines.map(line => line.cells.size)
}

test "at first every sign is a group of its own" {
  var sitting = sit_unspaced()
  expect sitting.group_counts(0) == [3, 6, 7, 5] and sitting.state.game.vocabulary().size == 22
  expect view.side(sitting.after(right))
    == " Seen 33 times, on tablets 1, 2, 3, 4, 5, 6, 7, 8, 9, 10."
}

test "any box has its usual signs, evenly spaced" (number: BoxNumber) {
  var sitting = sit_unspaced(number)
  for whole in copy sitting.state.game.box.tablets() {
    screen = sitting.after("")
    for line in whole.lines {
      expect screen.contains(line.groups.flatten().map(sign => sign.bottom).join("  ").trim())
    }

    _ = sitting.after("\t")
  }
}

test "only an unspaced game's title bar says so, and it still has room for every tab" {
  var unspaced = sit_unspaced(box.max_number), ordinary = sit_down()
  title = unspaced.after("").lines()[0]
  expect title.contains("box 999999, unspaced")
    and title.ends_with(" 1  2  3  4  5  6  7  8  9  10  11")
  expect not ordinary.after("").contains("unspaced")
}
