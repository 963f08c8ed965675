// These tests move the cursor, in box 1.
import ../box_1 { oil_spot }
import ../harness { ctrl_f, down, left, page_down, page_up, right, shift_tab, sit_down, up }

test "the arrows move through a tablet, and stop at its edges" {
  var sitting = sit_down()
  _ = sitting.after(left + up + right + right)
  expect sitting.state.cursor == Spot { tablet: 0, line: 1, position: 0 }
  _ = sitting.after(left + down.repeat(9) + right.repeat(9))
  expect sitting.state.cursor == Spot { tablet: 0, line: 3, position: 3 }
}

test "Tab goes round the tablets, and the last is broken" {
  var sitting = sit_down()
  expect sitting.after(shift_tab).contains("░░░")
  expect not sitting.after("\t\t").contains("░") and sitting.state.cursor.tablet == 1
}

test "Page Up goes to the previous tablet, and Page Down to the next" {
  var sitting = sit_down()
  expect sitting.after(page_up).contains("░░░") and sitting.state.cursor.tablet == 10
  expect not sitting.after(page_down + page_down).contains("░") and sitting.state.cursor.tablet == 1
}

test "Ctrl-F follows a group through the tablets that have it" {
  var sitting = sit_down()
  expect sitting.after(down + right).contains("1, 3, 7, 9.")
  _ = sitting.after(ctrl_f)
  expect sitting.state.cursor == Spot { tablet: 2, line: 1, position: 3 }
  _ = sitting.after(ctrl_f.repeat(3))
  expect sitting.state.cursor == oil_spot
}
