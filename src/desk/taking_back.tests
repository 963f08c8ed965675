// These tests press Ctrl-O, in box 1.
import ../box_1 { answer_typed, bottom_line, first_spot, oil_spot, to_oil }
import ../harness {
  Press, Sitting, backspace, ctrl_e, ctrl_f, ctrl_g, ctrl_o, ctrl_q, ctrl_r, ctrl_t, ctrl_u, delete,
  down, escape, f1, left, page_down, right, shift_tab, sit_down, sit_unspaced,
}

const taken_back = "Taken back."
const nothing_left = "Nothing to take back."

// The word for oil is in lines 2 and 3 of tablet 1, and on tablet 3.
const oil_spots: List<Spot> = [
  oil_spot,
  Spot { tablet: 0, line: 2, position: 2 },
  Spot { tablet: 2, line: 1, position: 3 },
]

// This leaves the cursor on "oil".
const oil_and_honey = to_oil + "oil" + down + right + "honey" + left.repeat(5)

fn Sitting.oil_glosses(self) -> List<Gloss> { oil_spots.map(spot => @state.game.gloss_at(spot)) }

test "a slip is taken back from another tablet, and then the guess before it" {
  var sitting = sit_down()
  _ = sitting.after(to_oil + "oil\rx" + right + "\t\t\t")
  expect sitting.after(ctrl_o).contains(taken_back) and sitting.state.cursor == oil_spots[0]
  expect sitting.oil_glosses() == [:ink("oil"), :draft("oil"), :draft("oil")]
  expect sitting.after(ctrl_o).contains(taken_back)
  expect sitting.oil_glosses() == [:blank, :blank, :blank]
  expect sitting.after("\t" + ctrl_o).contains(nothing_left)
  expect sitting.state.cursor == Spot { ..first_spot, tablet: 1 }
}

test "an erased guess comes back in its old place among her guesses" {
  var sitting = sit_down()
  _ = sitting.after(oil_and_honey + delete + ctrl_o)
  expect sitting.oil_glosses() == [:ink("oil"), :ink("honey"), :draft("honey")]
  screen = sitting.after(right)
  expect screen.contains("“oil” here, but “honey”") and screen.contains("“honey” here, but “oil”")
}

test "a Ctrl-E is one change, with any half-typed guess that it keeps" {
  var sitting = sit_down()
  (typed, used) = each(("", "oil"), ("salt", "salt"))
  _ = sitting.after(oil_and_honey + typed + ctrl_e)
  expect sitting.words() == [used, used]
  _ = sitting.after("\t" + ctrl_o)
  expect sitting.state.cursor == oil_spots[0]
  expect sitting.oil_glosses() == [:ink("oil"), :ink("honey"), :draft("honey")]
}

test "a half-typed guess is only canceled, and keys that changed nothing are passed over" {
  var sitting = sit_down()
  _ = sitting.after("to\r" + ctrl_e + "\t" + delete + right + "pri")
  expect not sitting.after(ctrl_o).contains(taken_back) and sitting.state.is_browsing()
  expect sitting.state.cursor == Spot { tablet: 1, line: 0, position: 1 }
  expect sitting.words() == ["to"]
  expect sitting.after(ctrl_o).contains(taken_back)
  expect sitting.words() == [] and sitting.state.cursor == first_spot
}

test "a pressed sign is passed over, and stays in its gap" {
  var sitting = sit_down()
  _ = sitting.after("to\r" + shift_tab + "to\r" + ctrl_o)
  expect sitting.words() == [] and sitting.state.cursor == first_spot
  [cell] = sitting.state.game.readings()[10].lines[0].cells else panic("she pressed in one group")
  expect cell.group == sitting.state.group() and cell.gloss == :blank
}

test "a tie is passed over, and stays" {
  var sitting = sit_unspaced()
  _ = sitting.after(down + "1" + right + ctrl_t + "oil\r")
  expect sitting.after(ctrl_o).contains(taken_back) and sitting.words() == ["1"]
  expect sitting.after(ctrl_o).contains(taken_back) and sitting.words() == []
  expect sitting.after(ctrl_o).contains(nothing_left)
  expect sitting.state.game.tablets[0].lines[1].groups.size == 5
}

test "the ending ignores Ctrl-O, and a guess that's taken back after a win leaves it won" {
  var sitting = sit_down()
  opened = copy sitting.state.game.box
  cells = game.every_cell(sitting.state.game)
  for group in sitting.state.game.vocabulary()
      .sorted_by(word => box.meaning(opened, word) == "54") {
    sitting.state.cursor =
      (cells.first_where(cell => cell.group == group) else panic("it's there")).spot
    _ = sitting.after(box.meaning(opened, group) + "\r")
  }

  sitting.state.cursor = first_spot
  ending = sitting.after(answer_typed + ctrl_r)
  expect ending.contains("in 1 try") and ending.contains(bottom_line)
  expect sitting.after(ctrl_o) == ending and sitting.words().size == 18
  expect sitting.after("\r" + ctrl_o).contains(taken_back)
  expect sitting.words().size == 17 and not sitting.words().has("54")
  expect sitting.after(ctrl_r) == ending
}

test "the letter, Ctrl-G and the question about quitting ignore Ctrl-O" {
  var sitting = sit_down()
  screen = sitting.after("to\r" + each("?", ctrl_g, ctrl_q))
  before = copy sitting.state
  expect sitting.after(ctrl_o) == screen and sitting.state == before
}

test "Ctrl-O cancels any guess that's open just as Esc does, even a blank or unedited one" {
  var sitting = sit_down(), escaping = sit_down()
  typed = "to\r" + each("x", "\r", backspace.repeat(2), right + "\r")
  expect sitting.after(typed + ctrl_o) == escaping.after(typed + escape)
  expect sitting.state == escaping.state
}

test "a guess is one change whichever key kept it, and the cursor goes back to it" {
  var sitting = sit_down()
  keeping = each("\r", left, down, page_down, ctrl_e, ctrl_f, ctrl_r, ctrl_g + "\r", f1 + "\r")
  _ = sitting.after(to_oil + "oil" + keeping + ctrl_o)
  expect sitting.words() == [] and sitting.state.cursor == oil_spots[0]
  expect sitting.after(ctrl_o).contains(nothing_left)
}

test "inking the same words again is a change only if it alters the order" {
  var sitting = sit_down()
  _ = sitting.after(oil_and_honey + "\r\r" + "oil \r")
  expect sitting.words() == ["honey", "oil"]
  _ = sitting.after(ctrl_o)
  expect sitting.words() == ["oil", "honey"]
}

test "after a Ctrl-E on a draft, the cursor goes back to the draft" {
  var sitting = sit_down()
  _ = sitting.after(oil_and_honey + ctrl_f + ctrl_e + "\t" + ctrl_o)
  expect sitting.words() == ["oil", "honey"] and sitting.state.cursor == oil_spots[2]
}

test "text in a gap stays there when a change is taken back" {
  var sitting = sit_down()
  expect sitting.after("to\r" + shift_tab + "the old" + ctrl_o).contains(taken_back)
  expect sitting.words() == [] and sitting.state.cursor == first_spot
  _ = sitting.after(shift_tab + " ferry")
  expect sitting.state.gap_text(0) == "the old ferry"
}

test "with nothing to take back, the tray stays as it was" {
  var sitting = sit_down()
  _ = sitting.after(shift_tab + each("xyz", "\r" + right))
  before = copy sitting.state
  expect sitting.after(ctrl_o).contains(nothing_left)
  expect Desk { ..sitting.state, notice: "" } == before
}

test "the cursor finds a change's signs after a tie has moved them along the line" {
  var sitting = sit_unspaced()
  _ = sitting.after(down + right.repeat(3) + "by\rfrom" + left + left + ctrl_t + "\t" + ctrl_o)
  expect sitting.state.cursor == Spot { tablet: 0, line: 1, position: 2 }
  expect sitting.state.gloss() == :ink("by")
}

test "a change to a guess that's set aside waits until its signs are one group again" {
  var sitting = sit_unspaced()
  _ = sitting.after("to" + to_oil + "oil\r" + ctrl_t + left)
  before = Desk { ..sitting.state, notice: "" }
  for _ in 0..2 {
    screen = sitting.after(ctrl_o).words().list().join(" ")
    expect screen.contains(
      "That would change a guess that's set aside, in line 2 of tablet 1. "
        + "Make its signs one group again first."
    )

    expect Desk { ..sitting.state, notice: "" } == before
  }

  expect sitting.after(right + ctrl_u + ctrl_o).contains(taken_back) and sitting.words() == ["to"]
}

test "a Ctrl-E waits as a whole if one guess that it reworded is set aside, and names its line" {
  var sitting = sit_unspaced()

  // Oil and wool end in the same sign, and tying the oil leaves the wool's as it is.
  _ = sitting.after(to_oil + right + "jar\r")
  cells = sitting.state.game.readings()[3].cells()
  sitting.state.cursor =
    (cells.first_where(cell => cell.gloss == :draft("jar")) else panic("tablet 4 has wool")).spot
  screen = sitting.after("bale" + ctrl_e + shift_tab.repeat(3) + to_oil + ctrl_t + ctrl_o)
  expect screen.contains("in line 2 of tablet 1") and sitting.words() == ["bale", "bale"]
  expect sitting.after(ctrl_u + ctrl_o).contains(taken_back) and sitting.words() == ["jar"]
}

test "a change that only moved a guess in her order is taken back while it's set aside" {
  var sitting = sit_unspaced()
  _ = sitting.after(to_oil + "oil" + left + "1" + right + "oil\r" + ctrl_t)
  expect sitting.words() == ["1", "oil"]
  expect sitting.after(ctrl_o).contains(taken_back) and sitting.words() == ["oil", "1"]
}

test "a guess that's set aside doesn't hold up a change to another" {
  var sitting = sit_unspaced()
  _ = sitting.after(to_oil + "oil\r" + ctrl_t + "olive oil\r")
  expect sitting.after(ctrl_o).contains(taken_back) and sitting.words() == ["oil"]
}

test "an erased guess comes back set aside if its signs are no longer one group" {
  var sitting = sit_unspaced()
  expect sitting.after(to_oil + "oil\r" + delete + ctrl_t + ctrl_o).contains(taken_back)
  expect sitting.state.gloss() == :blank
  _ = sitting.after(ctrl_u)
  expect sitting.state.gloss() == :ink("oil")
}

// This knows nothing of which keys change the ink, and just watches the notebook.
test "whatever she typed, Ctrl-O retraces each notebook that she had, and changes nothing else" (
  presses: List<Press>,
) {
  var sitting = sit_down(), trail = List<(Notebook, Spot)>()
  _ = sitting.after(oil_and_honey)
  sitting.state = Desk { game: sitting.state.game, page: :tablets, cursor: oil_spots[0] }
  for press in presses.first_items(30).filter(press => press is not :take_back) {
    // Some presses are several keys, and each of those may be a change.
    for typed in if press is :fill_gap { List.filled(10, "\r") } else { [Text(press.keys)] } {
      before = (copy sitting.state.game.notebook, sitting.state.cursor)
      _ = sitting.after(typed)
      if sitting.state.game.notebook != before.0 { trail.push(before) }
    }
  }

  // She leaves any page or half-typed guess, but keeps any text in a gap.
  if sitting.state.page is not :tablets or sitting.state.open_guess is not none {
    _ = sitting.after(escape)
  }

  last = copy sitting.state
  for (book, spot) in trail.reversed() {
    expect sitting.after(ctrl_o).contains(taken_back)
    expect sitting.state.game.notebook == book and sitting.state.cursor == spot
  }

  expect sitting.after(ctrl_o).contains(nothing_left)
  expect sitting.state.game.restoration == last.game.restoration
  expect sitting.state.game.attempts == last.game.attempts
  for row in 0..3 { expect sitting.state.gap_text(row) == last.gap_text(row) }
}
