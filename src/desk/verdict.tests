// These tests show the curator a restoration of box 1.
import ../box_1 { answer_pressed, bottom_line, in_gaps, pressed_in, sit_at_gap, top_gap, will_wait }
import ../harness {
  Sitting, backspace, ctrl_g, ctrl_r, down, escape, right, shift_tab, sit_down,
  sit_with_right_reading,
}
import ../scholar

// Types the right word under each group that's still blank, and ends on the broken tablet.
fn Sitting.read_everything(edit self) {
  player = scholar.decipher(@state.game.box.intact)
  for whole in copy @state.game.box.intact {
    for group in whole.lines.flat_map(line => line.groups) {
      _ = @after((if @state.gloss() is :blank { player.words_for(group) } else { "" }) + right)
    }

    _ = @after("\t")
  }
}

test "a whole game, in which a wrong restoration is exposed and mended" {
  var sitting = sit_down()
  sitting.read_everything()
  expect sitting.after("").contains(" 1✓ 2✓ 3✓ 4✓ 5✓ 6✓ 7✓ 8✓ 9✓ 10✓ 11\n")
  expect sitting.after(ctrl_r).contains("Every gap")

  _ = sitting.after("to ferry\r" + down + "potter\r" + down)
  expect sitting.after("54 18 wool from weaver\r")
    .contains("79 + 72 - 36 = 115, but the total is 133")
  expect sitting.after(ctrl_r).contains("shakes her head") and sitting.state.game.key is none

  expect sitting.after(backspace.repeat(3) + "wool 18 from weaver\r")
    .contains("goods before a number")
  expect sitting.after(backspace.repeat(4) + "18 wool from weaver\r").contains(" 11✓")
  ending = sitting.after(ctrl_r)
  expect ending.contains(bottom_line) and ending.contains("in 2 tries")
  expect sitting.after(ctrl_g).count("ferryman") == 2
  expect sitting.after("\r" + backspace).contains("already restored")
  expect sitting.after(ctrl_r) == ending
}

test "Ctrl-R presses in the last word of each gap, from any tablet" {
  var sitting = sit_with_right_reading()
  middle = each("potter\r", "potter")
  screen = sitting.after(in_gaps("to ferryman", middle, bottom_line))
  expect not screen.contains("11✓")
  expect sitting.after(each("\t", "") + ctrl_r).contains("in 1 try")
}

test "the curator waits at the topmost gap whose text isn't a whole word" {
  var sitting = sit_with_right_reading()
  screen = sitting.after(in_gaps("to ferry", "potter", bottom_line) + "\t" + ctrl_r)
  expect screen.contains(will_wait) and sitting.state.game.attempts == 0
  expect sitting.state.game.restoration[1..] == box.missing_text(sitting.state.game.box)[1..]
  expect sitting.state.cursor == top_gap and sitting.state.gap_text(0) == "ferry"
  expect sitting.after("\r" + ctrl_r).contains("in 1 try")
}

test "stray text holds up the tick and the verdict, but a space doesn't, and a win stays won" {
  var sitting = sit_with_right_reading()
  _ = sitting.after(answer_pressed)
  expect not sitting.after("xyz").contains("11✓")
  screen = sitting.after(ctrl_r)
  expect screen.contains(will_wait) and screen.contains("xyz")
  expect sitting.after(escape).contains("11✓")
  expect sitting.after("\r" + each(" ", "\u{a0}", "\u{3000}")).contains("11✓")

  ending = sitting.after(ctrl_r)
  expect ending.contains("in 1 try")
  expect sitting.after("\r" + each("xyz", "wool")).contains("11✓")
  expect sitting.after(ctrl_r) == ending
}

test "the curator asks about text before she asks about an empty gap, and neither is a try" {
  var sitting = sit_with_right_reading()
  (typed, reply, count) = each(("to baker", "Every gap", 2), ("to xyz", will_wait, 1))
  expect sitting.after(shift_tab + typed + ctrl_r).contains(reply)
  expect sitting.state.game.restoration[0].size == count and sitting.state.game.attempts == 0
}

test "Ctrl-R goes by the group that she has highlighted, as Space does" {
  var sitting = sit_at_gap()
  expect sitting.after("to" + right + ctrl_r).contains(will_wait)
  _ = sitting.after("\r")
  expect pressed_in(sitting) == "total"
}

test "Ctrl-R leaves a word that there's no room for" {
  var sitting = sit_at_gap()
  expect sitting.after("1 ".repeat(9) + "54" + ctrl_r).contains(will_wait)
  expect sitting.state.gap_text(2) == "54" and sitting.state.game.restoration[2].size == 9
}

test "Ctrl-R inks a half-typed guess before it looks for the words in the gaps" {
  var sitting = sit_down()
  expect sitting.after(shift_tab + "dear\tdear" + ctrl_r).contains("Every gap")
  expect sitting.state.game.restoration[0] == [sitting.state.game.vocabulary()[0]]
}
