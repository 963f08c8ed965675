// These tests type into the view, with no terminal. In box 1, the first tablet says:
//
//     to baker
//     1 oil from priest
//     1 1 oil from potter
//     total 1 1 1
import ./game { Game }
import ./notebook { Spot }

const up = "\x1b[A"
const down = "\x1b[B"
const right = "\x1b[C"
const left = "\x1b[D"
const shift_tab = "\x1b[Z"

type Sitting { state: Desk, session: ui.Session }

fn sit_down(size: (Int, Int) = (80, 24)) -> Sitting {
  Sitting { state: Desk { game: Game.new(1) }, session: ui.Session.new(size) }
}

fn Sitting.frame(edit self) -> tui.Frame {
  @session.render((edit provider) => with ui.View = edit provider { show(edit @state) })
}

// Returns the text on the screen after these keys.
fn Sitting.after(edit self, typed: Str) -> Text {
  @session.send_keys(typed, uses_alt: false)
  @frame().text()
}

test "a tablet is shown with its note" {
  var sitting = sit_down()
  screen = sitting.after("")
  expect screen.contains("Found in the baker's") and screen.contains("box 1")
  for line in sitting.state.game.box.intact[0].lines {
    expect screen.contains(
      line.groups.map(group => group.map(sign => sign.top).join("")).join("  ")
    )
  }
}

test "the arrows move through a tablet, and stop at its edges" {
  var sitting = sit_down()
  _ = sitting.after(left + up + right + right)
  expect sitting.state.cursor == Spot { tablet: 0, line: 1, position: 0 }
  _ = sitting.after(left + down.repeat(9) + right.repeat(9))
  expect sitting.state.cursor == Spot { tablet: 0, line: 3, position: 3 }
}

test "Tab goes round the tablets, and the last is broken" {
  var sitting = sit_down()
  expect sitting.after(shift_tab).contains("░░░")
  expect not sitting.after("\t\t").contains("░") and sitting.state.cursor.tablet == 1
}

test "a small window says what it needs" {
  var sitting = sit_down((79, 24))
  expect sitting.after("").contains("80 by 24")
}
