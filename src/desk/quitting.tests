// These tests press Ctrl-Q, and see whether it asks. stopping.tests checks what the file then has.
import ../box_1 { to_oil }
import ../harness {
  ctrl_g, ctrl_q, ctrl_r, ctrl_t, ctrl_u, delete, down, escape, shift_tab, sit_down, sit_unspaced,
  up,
}

test "she's asked before she quits a game that isn't kept" {
  var sitting = sit_down()
  expect sitting.after("oil" + ctrl_q).contains("lose your guesses?")
  _ = sitting.after(escape)
  expect sitting.after(" jars\r").contains("You wrote “oil jars”")
    and not sitting.session.has_quit()
  _ = sitting.after(ctrl_q + "y")
  expect sitting.session.has_quit()
}

test "text in a gap counts as work that quitting would lose" {
  var sitting = sit_down()
  expect sitting.after(shift_tab + "oil" + ctrl_q).contains("lose your guesses?")
}

// Each of these is the only work in a new game.
table Work     | keys: Text {
  guess        | "oil\r"
  half_typed   | "oil"
  pressed      | shift_tab + "\r\r"
  in_open_gap  | shift_tab + "oil"
  in_other_gap | shift_tab + "oil" + down
  left_behind  | shift_tab + "oil\t"
  just_a_space | shift_tab + "\r \t"
  under_a_page | shift_tab + "oil" + ctrl_g
}

test "with no file, Ctrl-Q asks before it drops any work, even once the window is too small" {
  var sitting = sit_down()
  _ = sitting.after(each(Work.all).keys)
  sitting.session.resize(each((80, 24), (60, 20)))
  expect sitting.after(ctrl_q).contains("lose your guesses?") and not sitting.session.has_quit()
}

test "with no file, Ctrl-Q asks before it drops a tie or a guess that's set aside" {
  var sitting = sit_unspaced()
  (typed, is_asked) =
    each((ctrl_t, true), (ctrl_t + "oil\r" + ctrl_u, true), (ctrl_t + ctrl_u, false))
  expect sitting.after(to_oil + typed + ctrl_q).contains("lose your guesses?") == is_asked
  expect sitting.session.has_quit() != is_asked
}

test "Ctrl-Q doesn't ask if there's no work left" {
  var sitting = sit_down()
  _ = sitting.after(
    each("", "oil" + escape, "oil\r" + delete, shift_tab + "oil" + down + up + delete)
  )
  _ = sitting.after(ctrl_q)
  expect sitting.session.has_quit()
}

test "once she has won she can still change a guess, and Ctrl-Q doesn't ask" {
  var sitting = sit_down()
  game.press_answer(edit sitting.state.game)
  expect sitting.after(ctrl_r + "\roil\r").contains("You wrote “oil”")
  _ = sitting.after(ctrl_q)
  expect sitting.state.game.key is not none and sitting.session.has_quit()
}

test "with a file, Ctrl-Q asks about a slip even after a win, a failed save or a resize" {
  var sitting = sit_down()
  sitting.state.storage = each(Storage.file, :failing("the disk is full"))
  game.press_answer(edit sitting.state.game)
  _ = sitting.after(each("", ctrl_r + "\r") + "to\r" + each("To", "to?"))
  sitting.session.resize(each((80, 24), (60, 20)))
  expect sitting.after(ctrl_q).contains("lose what you're typing?")
    and not sitting.session.has_quit()
}
