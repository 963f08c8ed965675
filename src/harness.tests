// Types into the view and reads its screen, with no terminal.
import random
import extra/term_ui as ui
import extra/tui
import ./box { BoxNumber }
import ./desk { Desk }
import ./game { Game }
import ./paints { Paints }
import ./scholar
import ./view

// What a terminal sends for each key. Enter is "\r", and Tab is "\t".
pub const up = "\x1b[A"
pub const down = "\x1b[B"
pub const right = "\x1b[C"
pub const left = "\x1b[D"
pub const shift_tab = "\x1b[Z"
pub const escape = "\x1b"
pub const backspace = "\x7f"
pub const delete = "\x1b[3~"
pub const home = "\x1b[H"
pub const end_key = "\x1b[F"
pub const page_up = "\x1b[5~"
pub const page_down = "\x1b[6~"
pub const f1 = "\x1bOP"
pub const ctrl_c = "\x03"
pub const ctrl_e = "\x05"
pub const ctrl_f = "\x06"
pub const ctrl_g = "\x07"
pub const ctrl_h = "\x08"
pub const ctrl_l = "\x0c"
pub const ctrl_o = "\x0f"
pub const ctrl_q = "\x11"
pub const ctrl_r = "\x12"
pub const ctrl_t = "\x14"
pub const ctrl_u = "\x15"
pub const ctrl_z = "\x1a"

pub fn pasted(text: Str) -> Text { "\x1b[200~{text}\x1b[201~" }

// What the game sends when it hands the terminal back.
pub const leave_full_screen = "\x1b[?1049l"

pub table Press | keys: Str {
  go_up         | up
  go_down       | down
  go_left       | left
  go_right      | right
  next_tablet   | "\t"
  last_tablet   | shift_tab
  enter         | "\r"
  backspace     | backspace
  erase         | delete
  escape        | escape
  everywhere    | ctrl_e
  follow        | ctrl_f
  list          | ctrl_g
  submit        | ctrl_r
  take_back     | ctrl_o
  space         | " "
  digit         | "1"
  word          | "oil"
  wide          | "漢e\u{301}"
  fill_gap      | "\r\r\r\r\r\r\r\r\r\r"
}

// Returns some keys for the whole program, of which about a third tie or untie.
pub fn any_keys(seed: Int) -> List<Text> {
  var rng = random.new(seed)
  choices =
    Press.all.map(press => "{press.keys}") + List.filled(6, Text(ctrl_t)) + [ctrl_u, ctrl_u, "?"]
  var typed: List<Text> = [if rng.below(2) == 0 { shift_tab } else { "" }]
  for _ in 0..30 { typed.push(choices[rng.below(choices.size)]) }
  typed
}

pub data Sitting { state: Desk, session: ui.Session }

pub fn sit_down(size: (Int, Int) = (80, 24)) -> Sitting {
  Sitting { state: Desk { game: Game.new(1), page: :tablets }, session: ui.Session.new(size) }
}

pub fn sit_unspaced(number: BoxNumber = 1) -> Sitting {
  var sitting = sit_down()
  sitting.state.game = Game.new(number, is_unspaced: true)
  sitting
}

pub fn Sitting.frame(edit self) -> tui.Frame {
  @session.render((edit provider) => with ui.View = edit provider {
    view.show(edit @state, Paints(:ansi256))
  })
}

// Returns the text on the screen after these keys.
pub fn Sitting.after(edit self, typed: Str) -> Text {
  @session.send_keys(typed, uses_alt: false)
  @frame().text()
}

pub fn sit_with_right_reading(number: BoxNumber = 1) -> Sitting {
  var sitting = sit_down()
  sitting.state.game = scholar.read_rightly(number)
  sitting
}

// Returns the words of all her guesses, with the oldest first.
pub fn Sitting.words(self) -> List<Text> { game.guessed_words(@state.game) }

// Returns how many groups each line of a tablet has.
pub fn Sitting.group_counts(self, index: Size) -> List<Int> {
  @state.game.readings()[index].lines.map(line => line.cells.size)
}
