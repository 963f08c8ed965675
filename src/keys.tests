// These tests press keys that have no job of their own, and any keys at all.
import ./box { BoxNumber }
import ./box_1 { to_oil }
import ./game { Game }
import ./harness {
  Press, any_keys, ctrl_h, ctrl_l, ctrl_t, ctrl_u, end_key, escape, shift_tab, sit_down,
}
import ./save

// End, Ctrl-U and Ctrl-L are keys that a player's hands bring from a shell.
test "a key that the game has no use for leaves a half-typed guess open" {
  var sitting = sit_down()
  stray = each(end_key, ctrl_u, ctrl_l)
  expect sitting.after("jars of" + stray + " oil\r").contains("You wrote “jars of oil”")
  expect sitting.after("x" + stray + escape).contains("You wrote “jars of oil”")
}

test "Ctrl-H is Backspace, under a group and in a gap" {
  var sitting = sit_down()
  expect sitting.after("oils\r" + ctrl_h + "\r").contains("You wrote “oil”")
  _ = sitting.after(shift_tab + "oil ")
  expect sitting.state.game.restoration[0] == [sitting.state.game.vocabulary()[0]]
  _ = sitting.after(ctrl_h)
  expect sitting.state.game.restoration[0].is_empty()
}

test "an ordinary game ignores the keys for ties" {
  var sitting = sit_down()
  before = sitting.after(each("", to_oil, to_oil + "oi", shift_tab + "xyz"))
  expect sitting.after(each(ctrl_t, ctrl_u)) == before and sitting.state.game.ties.is_empty()
}

test "no keys at any size lose the cursor, or a game that can be saved" (
  presses: List<Press>,
  columns: u8,
  rows: u8,
  starts_at_end: Bool,
) {
  var sitting = sit_down((60 + columns % 80, 20 + rows % 20))
  if starts_at_end { _ = sitting.after(shift_tab) }
  for press in presses.first_items(40) {
    _ = sitting.after(press.keys)
    cursor = sitting.state.cursor
    line = sitting.state.game.box.tablets()[cursor.tablet].lines[cursor.line]
    expect cursor.position < line.groups.size + if line.is_broken { 1 } else { 0 }
    if sitting.state.open_guess is not none { expect sitting.state.group() is not none }

    // Only the gap that she's in can have an empty tray, or a highlight that has moved.
    for row, open in sitting.state.trays {
      is_there = sitting.state.group() is none and cursor.line == row
      expect is_there or (not open.query.is_empty() and open.index == 0)
    }
  }

  expect save.decode(save.encode(sitting.state)).game == sitting.state.game
}

test "no keys at any size lose the cursor, or an unspaced game that can be saved" (
  number: BoxNumber,
  seed: Int,
  columns: u8,
  rows: u8,
) {
  var sitting = sit_down((80 + columns % 60, 24 + rows % 16))
  sitting.state.game = Game.new(number, is_unspaced: true)
  for typed in any_keys(seed) {
    _ = sitting.after(typed)
    cursor = sitting.state.cursor
    line = sitting.state.game.line_at(cursor)
    expect cursor.position < line.groups.size + if line.is_broken { 1 } else { 0 }
  }

  expect save.decode(save.encode(sitting.state)).game == sitting.state.game
}
