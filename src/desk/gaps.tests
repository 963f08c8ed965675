// These tests type into the gaps of box 1, and follow the text that stays there.
import ../box_1 { bottom_line, not_found, pressed_in, sit_at_gap, top_gap, will_wait }
import ../harness {
  backspace, ctrl_e, ctrl_f, ctrl_g, ctrl_q, ctrl_r, delete, down, escape, f1, home, left, pasted,
  right, shift_tab, sit_down, up,
}
import ../on_screen { highlighted }

test "a number that has no sign stays in the gap, with the words after it, until Esc" {
  var sitting = sit_at_gap()
  empty = sitting.after("")
  screen = sitting.after("90 wool from weaver\r")
  expect pressed_in(sitting) == ""
  expect screen.contains("90 wool from weaver") and screen.contains(not_found)
  expect sitting.after(escape) == empty
}

test "a slip stays in the gap, and Backspace mends it" {
  var sitting = sit_at_gap()
  screen = sitting.after("54 18 18 wool frm weaver\r")
  expect pressed_in(sitting) == "54 18 18 wool"
  expect screen.contains("frm weaver")
  _ = sitting.after(backspace.repeat(10) + "from weaver\r")
  expect pressed_in(sitting) == bottom_line
}

test "a paste of several words stays in the gap" {
  var sitting = sit_at_gap()
  text = each("54 18 18 wool", "- eighteen")
  screen = sitting.after(pasted(text) + "\r")
  expect pressed_in(sitting) == ""
  expect screen.contains(text) and screen.contains(not_found)
}

test "Space presses nothing in when she has typed nothing" {
  var sitting = sit_down()
  _ = sitting.after(each("", "\r?\r") + shift_tab + "\r  ")
  expect sitting.state.game.restoration[0].is_empty()
}

test "text waits in its gap while she looks elsewhere" {
  var sitting = sit_at_gap()
  before = sitting.after("54 frm weaver")
  (away, back) = each(
    (up, down),
    (down, left.repeat(4)),
    ("\t", shift_tab + down + down),
    (ctrl_g, "\r"),
    (f1, escape),
    (ctrl_q, escape),
    (ctrl_r, home),
  )

  _ = sitting.after(away)
  expect sitting.after(back) == before
}

test "leaving a gap keeps its text, but not the group that she had highlighted" {
  var sitting = sit_down()
  _ = sitting.after("to" + down.repeat(3) + "total" + shift_tab + "to" + right)
  expect highlighted(sitting.frame()) == ["total"]
  _ = sitting.after(down + up)
  expect sitting.state.gap_text(0) == "to" and highlighted(sitting.frame()) == ["to"]
  _ = sitting.after("\r")
  expect sitting.state.game.restoration[0] == [sitting.state.game.vocabulary()[0]]
}

test "in a gap, Ctrl-F and Ctrl-E leave the cursor and the text where they are" {
  var sitting = sit_down()
  screen = sitting.after("oil" + shift_tab + "xyz")
  expect sitting.after(ctrl_f) == screen
  expect sitting.after(ctrl_e).contains("There's no group of signs there.")
  expect sitting.state.cursor == top_gap and sitting.state.gap_text(0) == "xyz"
}

test "each gap shows its own text, and the curator's reply is seen over it" {
  var sitting = sit_at_gap()
  screen = sitting.after("90 wool" + up + "pottr" + up)
  expect screen.contains("90 wool") and screen.contains("pottr")
  expect sitting.after("to fery" + ctrl_r).contains(will_wait)
}

test "a word that there's no room for stays in the gap" {
  var sitting = sit_at_gap()
  expect sitting.after("1 ".repeat(9) + "54" + each(" ", "\r")).contains("no room")
  _ = sitting.after(up + up + down + down)
  expect sitting.state.tray() is some(open) and open.query.trim() == "54"
  expect sitting.state.game.restoration[2].size == 9
}

test "Delete clears the text in a gap before it takes a group out" {
  var sitting = sit_at_gap()
  expect not sitting.after("54 18 frm" + delete).contains("frm") and pressed_in(sitting) == "54 18"
  _ = sitting.after(delete)
  expect pressed_in(sitting) == "54"
}
