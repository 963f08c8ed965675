// Runs the real main on a simulated machine, where a sitting can be killed, or overlap another.
import tasks
import extra/tui
import server/scenarios { HostProcess, becomes_true, start_command }
import ./desk { Desk }
import ./harness { ctrl_c, ctrl_q, shift_tab, sit_down, sit_unspaced }
import ./save

pub fn start_box_1(is_unspaced: Bool) -> HostProcess {
  start_command(
    "game.json --box 1" + if is_unspaced { " --unspaced" } else { "" },
    has_terminal: true,
  )
}

pub fn screen_of(app: HostProcess) -> Text {
  var pane = tui.Pane.new(80, 24, 0)
  _ = pane.push(app.terminal_output().bytes)
  pane.frame(0).text()
}

// Types the keys, and waits for the screen to show the text.
pub fn press(app: HostProcess, keys: Str, expected: Str) {
  app.type_text(keys)
  expect becomes_true(2s, () => screen_of(app).contains(expected))
}

// The pause keeps Esc apart from the next key, and lets the screen catch up.
pub fn type_each(app: HostProcess, keys: [Text]) {
  for typed in keys {
    app.type_text(typed)
    _ = tasks.sleep(200ms)
  }
}

pub type Departure = quit | interrupt | hang_up | close | terminate

// Returns once the game has ended. If Ctrl-Q asks, she says yes.
pub fn depart(app: HostProcess, departure: Departure) {
  match departure {
    :quit => app.type_text(ctrl_q + "y")
    :interrupt => app.type_text(ctrl_c)
    :hang_up => app.signal(:hup)
    :close => app.close_input()
    :terminate => app.signal(:term)
  }

  expect app.wait_for_exit(2s) is not none
}

pub fn saved_file() -> Text {
  scenarios.read_file("game.json") else panic("there's no file")
}

pub fn saved_words() -> List<Text> { save.words_in(saved_file()) }

// The first group has the older of two guesses, so even inking it again would change the drafts.
pub const with_rival_ink = "\rto\tfor" + shift_tab

// Returns the desk that these keys lead to in box 1, with no file and no terminal.
pub fn desk_after(keys: [Text], is_unspaced: Bool) -> Desk {
  var sitting = if is_unspaced { sit_unspaced() } else { sit_down() }
  sitting.state.page = :letter
  for typed in keys { _ = sitting.after(typed) }
  sitting.state
}
