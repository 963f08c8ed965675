// These tests find groups for the gaps of box 1, by typing her words or by choosing from the tray.
import ./box_1 { bottom_line, not_found, pressed_in, sit_at_gap }
import ./harness {
  Sitting, ctrl_f, ctrl_g, ctrl_q, ctrl_r, delete, down, escape, left, right, shift_tab, sit_down,
  sit_with_right_reading,
}
import ./on_screen { tray_words }
import ./game

test "a group that she hasn't read can be chosen from the tray" {
  var sitting = sit_down()
  expect sitting.after(shift_tab + "oil\r").contains("You haven't read any group that way")
  _ = sitting.after(escape)
  _ = sitting.after("\r" + right + "\r\r" + left + "\r")
  known = sitting.state.game.vocabulary()
  expect sitting.state.game.restoration[0] == [known[1], known[17]]
}

// Returns how many unread groups the tray shows, and whether it has a ‹ and a ›.
fn tray_page(screen: Str) -> (Int, Bool, Bool) {
  (tray_words(screen).count("···"), screen.contains("‹"), screen.contains("›"))
}

test "the tray shows seven groups at a time, wraps around, and is closed by another page" {
  var sitting = sit_down()
  closed = sitting.after(shift_tab)
  expect tray_page(sitting.after("\r")) == (7, false, true)
  expect tray_page(sitting.after(right.repeat(7))) == (7, true, true)
  expect tray_page(sitting.after(left.repeat(8))) == (4, true, false)
  expect sitting.after(ctrl_g + "\r") == closed
  _ = sitting.after(ctrl_q)
  expect sitting.session.has_quit()
}

test "no text finds a group that she hasn't read" {
  var sitting = sit_down()
  expect sitting.after(shift_tab + "\r?\r").contains(not_found)
  expect sitting.state.game.restoration[0].is_empty()
}

test "a number or a known word finds the guess that means the same" {
  var sitting = sit_at_gap()
  _ = sitting.after("fifty-four eighteen 18 fleece from Weaver?\r")
  expect pressed_in(sitting) == bottom_line
}

test "a phrase of hers is found by any part of it, but not by more than it" {
  var sitting = sit_at_gap()
  wool = game.every_cell(sitting.state.game).first_where(cell => cell.gloss == :ink("wool"))
    else panic("she has read wool")
  sitting.state.game.write(wool.spot, "bales of wool")

  _ = sitting.after(each("wool ", "bales of wool ", "bal\r", "Of wool?\r"))
  expect sitting.state.game.restoration[2] == [wool.group]
  expect sitting.after("2 bales of wool\r").contains("2 bales of wool")
  expect sitting.state.game.restoration[2] == [wool.group]
}

test "a number is found by its first digits, and not by its last" {
  var sitting = sit_at_gap()
  for digit in ["8", "4"] {
    expect sitting.after(digit + "\r").contains(not_found) and sitting.state.gap_text(2) == digit
    expect pressed_in(sitting) == ""
    _ = sitting.after(escape)
  }

  _ = sitting.after("5\reighteen ")
  expect pressed_in(sitting) == "54 18"
}

test "text finds a guess that has a question mark in the middle" {
  var sitting = sit_down()
  _ = sitting.after(down + right + "big? jar" + shift_tab + "big jar\r")
  expect sitting.state.game.restoration[0] == [sitting.state.game.vocabulary()[3]]
  expect sitting.state.gap_text(0) == ""
}

test "a space in a gap goes on with a phrase, if she has one" {
  var sitting = sit_down()
  _ = sitting.after("to" + right + "to be seen\r" + shift_tab + "to be\rto\r")
  known = sitting.state.game.vocabulary()
  expect sitting.state.game.restoration[0] == [known[1], known[0]]
}

// The first round sign is "one", and the baker has this guess. The cursor is in the top gap.
fn sit_with_one_and(guess: Str) -> Sitting {
  var sitting = sit_down()
  _ = sitting.after(right + guess + right + "one" + shift_tab)
  sitting
}

test "text isn't found in the middle of a word, so it doesn't hold up Space" {
  var sitting = sit_with_one_and("someone important")
  [_, baker, one, ..] = sitting.state.game.vocabulary() else panic("there are 18 groups")
  _ = sitting.after("one one ")
  expect sitting.state.game.restoration[0] == [one, one] and sitting.state.gap_text(0) == ""
  _ = sitting.after("imp\rport\r")
  expect sitting.state.game.restoration[0] == [one, one, baker]
  expect sitting.state.gap_text(0) == "port"
}

test "text in the middle of another guess's word doesn't hold up Ctrl-R" {
  var sitting = sit_with_one_and("someone important")
  expect sitting.after("one" + ctrl_r).contains("Every gap") and sitting.state.gap_text(0) == ""
}

test "Space still waits if a phrase goes on from that word" {
  var sitting = sit_with_one_and("lost one of them")
  _ = sitting.after("one ")
  expect sitting.state.game.restoration[0].is_empty()
  _ = sitting.after("\r")
  expect sitting.state.game.restoration[0] == [sitting.state.game.vocabulary()[2]]
}

test "the tray lists the very text, another spelling, guesses that mean it, and then parts" {
  var sitting = sit_down()
  guesses = ["oily rag", "jars of oil", "o?il", "Oil?", "OIL"]
  for guess in guesses { _ = sitting.after(guess + right) }
  expect tray_words(sitting.after(shift_tab + "oil")) == "OIL o?il jars of … Oil? oily rag"
  _ = sitting.after(" ")
  expect sitting.state.game.restoration[0] == [sitting.state.game.vocabulary()[4]]
  expect sitting.state.gap_text(0) == ""
}

test "a gap finds a group by an older guess that's still in ink" {
  var sitting = sit_with_right_reading()
  [from] = sitting.state.game.notebook.guesses.filter(guess => guess.words == "from")
    else panic("she has read from once")
  sitting.state.cursor = sitting.state.game.spot_of(from.anchor)
  expect sitting.after(ctrl_f + "via\r").contains("“from” on tablet 1")
  expect tray_words(sitting.after(shift_tab + shift_tab + "from")) == "via"
  _ = sitting.after(each(" ", "\r", ctrl_r))
  expect sitting.state.game.restoration[0] == [from.group]
}

test "an older guess comes before a part of another, until it's erased" {
  var sitting = sit_with_right_reading()
  expect tray_words(sitting.after("\tat" + shift_tab + shift_tab + "to")) == "at total"
  _ = sitting.after(" ")
  expect sitting.state.game.restoration[0] == [sitting.state.game.vocabulary()[0]]
  expect tray_words(sitting.after("\t" + delete + shift_tab + "to")) == "total"
}

test "a latest guess comes before an older one, and one that she typed over finds nothing" {
  var sitting = sit_with_right_reading()
  _ = sitting.after(down + right + "salt" + ctrl_f + "oil" + shift_tab.repeat(3) + down + down)
  expect tray_words(sitting.after("salt")) == "salt oil"
  _ = sitting.after(" ")
  expect pressed_in(sitting) == "salt"
  expect tray_words(sitting.after("\t" + down + right + "tar" + shift_tab + "salt")) == "salt"
}

test "Space waits for a phrase that goes on in an older guess" {
  var sitting = sit_with_right_reading()
  _ = sitting.after("to the\tto" + shift_tab + shift_tab + "to ")
  expect sitting.state.game.restoration[0].is_empty()
  _ = sitting.after("the ")
  expect sitting.state.game.restoration[0] == [sitting.state.game.vocabulary()[0]]
}
