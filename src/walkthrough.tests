// This test follows README.md, so change the two together.
import ./harness { backspace, ctrl_o, down, right, shift_tab, sit_down }
import ./on_screen { tab_marks }

const picture = """
      ┌─  ═╤═┌─◄                                         The excavators' note
     ─┘   ◄┴►└─┐                                         Found in the baker's
     ···  ······                                         kitchen. Beside it, 3
     ╭─●  ◄┼►╥─╥  ►─◄  ═╤═▼ ▼                            jars of oil.
     ●─╯   │ ║ ║  ═══  ◄┴►│ │                        1
     1    oil     ···  ······                            This group
     ╭─●  ╭─●  ◄┼►╥─╥  ►─◄  ═╤═►──                       Seen 5 times, on tablets
     ●─╯  ●─╯   │ ║ ║  ═══  ◄┴►►──                   2   1, 3, 7, 9.
     1    1    oil     ···  ······                       Taken as “oil”.
    ─────────────────────────────────────────────────    You wrote “oil”.
     ┌─┐►┬─  ╭─●  ╭─●  ╭─●
     ┴─┴ │   ●─╯  ●─╯  ●─╯                           3✓
     ······  1    1    1
  """

test "the first guesses in README.md go as it shows" {
  var sitting = sit_down()
  sitting.state.page = :letter
  expect sitting.after("\r" + down + "1" + right + "oil\r").contains(picture)
  expect tab_marks(sitting.after("\t\t" + down + "10\r")).count(mark => mark == "!") == 3
  expect sitting.after(shift_tab).contains("As you read it, 3 + 4 = 7, but the total is 11.")
  expect not sitting.after(ctrl_o).contains("!")

  _ = sitting.after(shift_tab.repeat(3) + "oil ")
  expect sitting.state.game.restoration[0].size == 1
  _ = sitting.after(backspace)
  expect sitting.state.game.restoration[0].is_empty()
}
