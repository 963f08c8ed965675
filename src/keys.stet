// What each key does. A few are dealt with elsewhere:
// - Ctrl-Q is in `view.show`, since it has to work in a window that's too small to play in. The
//   answers to its question are in `view.quit_dialog`.
// - Ctrl-Z is in `main.autosave`, since it saves the file first.
// - Ctrl-C ends `ui.run`.
import unicode
import extra/tui { Event, Key, Mods }
import ./box { TabletBox }
import ./desk { Desk, Move }
import ./places { Spot }

// Returns false for an event that it has no use for.
pub fn handle(edit state: Desk, event: Event) -> Bool {
  // **The answer is consulted only when she asks for the verdict.**
  claim if event is not :key(:char('r'), :ctrl) { TabletBox.judge never called }

  spec before = old state
  spec is_ctrl_e = event is :key(:char('e'), :ctrl)
  spec is_on_group = before.page is :tablets and before.group() is not none

  // **No key changes the box,** or takes a win away.
  claim identical(state.game.box, before.game.box)
  claim before.game.key is none or state.game.key is not none

  // She never has a guess open in a gap, where it couldn't be kept.
  claim if before.open_guess is none or not before.is_in_gap() {
    state.open_guess is none or not state.is_in_gap()
  }

  // **Ctrl-R wins with the missing text and no other text in a gap,** and not otherwise.
  spec is_asked = before.page is :tablets and event is :key(:char('r'), :ctrl)
  claim if before.game.key is none {
    (state.game.key is not none)
      == (is_asked
        and state.game.box.is_mended_by(state.game.restoration, state.game.is_unspaced)
        and state.has_clear_gaps())
  }

  // If she left no text in a gap, the verdict is on just the groups that she had pressed in.
  claim if is_asked and before.has_clear_gaps() {
    state.has_clear_gaps() and state.game.restoration == before.game.restoration
  }

  // **There's no verdict, and no try is counted, while text waits in a gap.**
  claim if not state.has_clear_gaps() {
    TabletBox.judge never called and state.game.attempts == before.game.attempts
  }

  // **Enter, an arrow, Tab or Ctrl-E keeps what she typed, and spreads it.**
  spec is_keeping = is_ctrl_e or event is :key(:enter | :left | :right | :up | :down | :tab, _)
  claim if is_on_group and is_keeping and before.open_guess is some(words) {
    unicode.trim(words).is_empty() or state.game.has_spread(before.cursor, unicode.trim(words))
  }

  // **Ctrl-E puts the words at the cursor under every copy of its group.**
  claim if is_on_group and is_ctrl_e {
    state.cursor == before.cursor
      and (before.open_guess is not none or state.gloss() == before.gloss())
      and every spot: Spot {
        if before.game.group_at(spot) == before.group() {
          state.game.gloss_at(spot).words() == state.gloss().words()
        }
      }
  }

  // **Tying and untying lose no guess, pressed sign or text in a gap,** nor a half-typed guess.
  spec is_tying = before.game.is_unspaced and event is :key(:char('t' | 'u'), :ctrl)
  claim if is_tying { state.game.has_same_work(before.game) }
  claim if is_tying { state.has_same_gap_texts(before) }

  claim if is_tying and before.open_guess is some(words) {
    words.is_blank() or state.open_guess == before.open_guess
  }

  // **No other key changes her ties, or a guess that's set aside.**
  claim is_tying or identical(state.game.ties, before.game.ties)
  claim is_tying or state.game.notebook.has_kept_aside(before.game.notebook)

  // **Each key that changes her guesses or their order is noted as one change,** and no other is.
  spec is_ctrl_o = event is :key(:char('o'), :ctrl)
  claim if not is_ctrl_o {
    if is_tying or state.game.notebook == before.game.notebook {
      state.changes == before.changes
    } else {
      state.has_noted(before)
    }
  }

  // **Ctrl-O takes back the latest change,** unless that would change a guess that's set aside.
  spec is_taking_back = is_ctrl_o and before.page is :tablets and before.open_guess is none
  claim if is_ctrl_o {
    match before.changes.last() {
      some(change)
        if is_taking_back and before.game.notebook.has_all_aside_in(change.earlier.value) =>
          state.is_back_before(change)
            and state.changes == before.changes[..before.changes.size - 1]
      else => identical(state.game.notebook, before.game.notebook)
        and state.changes == before.changes
        and state.cursor == before.cursor
    }
  }

  claim if is_ctrl_o and before.page is :tablets { state.open_guess is none }

  // **It never changes a tie, a pressed sign, the count of tries or a win,** nor text in a gap.
  claim if is_ctrl_o {
    identical(state.game.ties, before.game.ties)
      and state.game.restoration == before.game.restoration
      and state.game.attempts == before.game.attempts
      and identical(state.game.key, before.game.key)
  }

  claim if is_ctrl_o { state.has_same_gap_texts(before) }

  // **No other key changes ink away from the cursor,** except Ctrl-E under copies of its group.
  claim every spot: Spot {
    is_tying
      or is_taking_back
      or spot == before.cursor
      or (is_ctrl_e and before.game.group_at(spot) == before.group())
      or state.game.ink_at(spot) == before.game.ink_at(spot)
  }

  spec is_erasing = event is :key(:backspace | :delete | :escape, _) | :key(:char('h'), :ctrl)
  spec is_command = is_keeping
    or is_tying
    or is_ctrl_o
    or event is :key(:page_up | :page_down | :function(1), _)
    or event is :key(:char('f' | 'g' | 'r'), :ctrl)

  // **Only the game's own keys change ink, or end the guess that she's typing.**
  claim if not is_command and event is not :key(:delete, _) {
    identical(state.game.notebook, before.game.notebook)
  }

  claim if not is_command and not is_erasing and is_on_group and before.open_guess is some(words) {
    state.cursor == before.cursor and state.open_guess is some(longer) and longer.starts_with(words)
  }

  // An unused key doesn't close the tray or move her choice in it either.
  claim if not result {
    state.open_guess == before.open_guess and state.trays == before.trays
  }

  // **Text stays in its gap,** unless she's there and erases it, or a group is pressed in for it.
  // Only Ctrl-R does that in a gap where she isn't.
  claim every row: Size {
    state.has_kept_text(before, row)
      or (is_erasing and before.is_in_gap_of(row))
      or (is_asked and state.has_pressed_one(before, row))
  }

  state.notice.clear()
  if state.page is not :tablets { return on_page(edit state, event) }

  on_tablet(edit state, event) catch refusal {
    state.notice = "{refusal}"
    true
  }
}

fn on_tablet(edit state: Desk, event: Event) -> Bool {
  match event {
    :key(:char('?'), :plain) if state.is_browsing() => state.page = :letter
    :key(:char(c), :plain) => state.type_text("{c}")
    :paste(text) => state.type_text(text)
    :key(:enter, _) => state.enter()
    :key(:backspace, _) | :key(:char('h'), :ctrl) => state.backspace()
    :key(:delete, _) => state.erase()
    :key(:escape, _) => state.cancel()
    :key(:char('e'), :ctrl) => state.use_everywhere()
    :key(:char('o'), :ctrl) => state.take_back()
    :key(:char('r'), :ctrl) => state.submit()
    :key(:char('t'), :ctrl) if state.game.is_unspaced => state.change_ties(:tie)
    :key(:char('u'), :ctrl) if state.game.is_unspaced => state.change_ties(:untie)
    :key(key, mods) => state.go(move_for(key, mods) else return false)
    else => return false
  }

  true
}

table move_for(key: Key, mods: Mods) -> Move? {
  :left              | _      => :sideways(-1)
  :right             | _      => :sideways(1)
  :up                | _      => :by_line(-1)
  :down              | _      => :by_line(1)
  :tab               | :shift => :by_tablet(-1)
  :page_up           | _      => :by_tablet(-1)
  :tab or :page_down | _      => :by_tablet(1)
  :char('f')         | :ctrl  => :to_next_copy
  :char('g')         | :ctrl  => :to_page(:signs(0))
  :function(1)       | _      => :to_page(:letter)
  _                  | _      => none
}

// The letter, the list of signs and the ending.
fn on_page(edit state: Desk, event: Event) -> Bool {
  match event {
    :key(:char('g'), :ctrl) if state.page is not :signs(_) => state.page = :signs(0)
    :key(:char('g'), :ctrl) | :key(:enter | :escape | :char(' '), _) => state.page = :tablets
    :key(key, mods) if state.game.is_unspaced => {
      :signs(turns) = state.page else return false
      step = sheet_step(key, mods) else return false
      state.page = :signs(turns + step)
    }
    else => return false
  }

  true
}

table sheet_step(key: Key, mods: Mods) -> Int? {
  :left or :up or :page_up              | _      => -1
  :tab                                  | :shift => -1
  :right or :down or :page_down or :tab | _      => 1
  _                                     | _      => none
}
