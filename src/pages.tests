// These tests open the letter and the list of signs.
import ./box_1 { sit_at_gap }
import ./game
import ./harness { ctrl_g, ctrl_r, f1, sit_down, sit_unspaced }

test "? shows the whole letter, unless it's part of a guess" {
  var sitting = sit_down()
  letter = sitting.after("?")
  expect letter.contains("Dear cataloger") and letter.contains("Ctrl-Q  quit")
  expect not letter.contains("…")
  expect sitting.after("\roil?\r").contains("You wrote “oil?”")
}

test "? shows the letter from a gap too, and keys pressed there aren't text in the gap" {
  var sitting = sit_at_gap()
  before = sitting.after("")
  expect sitting.after("?to").contains("Dear cataloger")
  expect sitting.after(" ") == before
}

test "F1 shows the letter, and keeps a half-typed guess" {
  var sitting = sit_down()
  expect sitting.after("to" + f1).contains("Dear cataloger")
  expect sitting.after("\r").contains("You wrote “to”")
}

test "? and F1 do nothing in the list of signs or the ending" {
  var sitting = sit_down()
  game.press_answer(edit sitting.state.game)
  screen = sitting.after(each(ctrl_g, ctrl_r))
  expect sitting.after(each("?", f1)) == screen
}

test "the letter lists Ctrl-O, and still fits, in both kinds of game" {
  var sitting = if each(false, true) { sit_unspaced() } else { sit_down() }
  letter = sitting.after("?")
  expect letter.contains("Ctrl-O  take back a slip    Ctrl-Q  quit\n") and not letter.contains("…")
}

test "only an unspaced game's letter explains ties, and the whole of it fits" {
  var unspaced = sit_unspaced(), ordinary = sit_down()
  (letter, usual) = (unspaced.after("?"), ordinary.after("?"))
  expect letter.contains("Ctrl-T") and letter.contains("Ctrl-U") and letter.contains("one group.")
  expect usual.words().all(word => letter.contains(word)) and not letter.contains("…")
  expect letter.contains("Ctrl-Q  quit") and not usual.contains("Ctrl-T")
}

test "the list of signs has her words, and no meanings before she has won" {
  var sitting = sit_down()
  list = sitting.after("hello" + ctrl_g)
  expect list.contains("hello") and list.count("···") == 17 and not list.contains("ferryman")
}
