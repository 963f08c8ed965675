// These tests type guesses under the groups of box 1.
import ../harness { backspace, ctrl_e, delete, escape, pasted, shift_tab, sit_down }

test "typing replaces a guess, Backspace edits it, Esc cancels and Delete erases" {
  var sitting = sit_down()
  expect sitting.after("oil\rsalt\r").contains("You wrote “salt”")
  expect sitting.after(backspace.repeat(2) + "ge\r").contains("You wrote “sage”")
  expect sitting.after("\r tea e\u{301}" + backspace + "\r").contains("You wrote “sage tea”")
  expect sitting.after("wool" + escape).contains("You wrote “sage tea”")
  expect not sitting.after(delete).contains("sage")
}

test "a draft can't be erased, but it can be inked" {
  var sitting = sit_down()
  expect sitting.after("to\t" + delete).contains("only a draft")
  expect sitting.after("\r\r").contains("You wrote “to”")
}

test "a paste goes on one line" {
  var sitting = sit_down()
  expect sitting.after(pasted("olive\noil") + "\r").contains("“olive oil”")
}

test "Ctrl-E settles two readings of one group" {
  var sitting = sit_down()
  expect sitting.after("dear\tto\r").contains("“to” here, but “dear” on tablet 1")
  expect not sitting.after(ctrl_e).contains("!")
  expect sitting.after(shift_tab).contains("You wrote “to”")
}
