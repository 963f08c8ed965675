// What each key does. A few are dealt with elsewhere:
// - Ctrl-Q is in `view.show`, since it has to work in a window that's too small to play in. The
//   answers to its question are in `view.quit_dialog`.
// - Ctrl-Z is in `main.autosave`, since it saves the file first.
// - Ctrl-C ends `ui.run`.
import extra/tui { Event, Key, Mods }
import ./box { TabletBox }
import ./desk { Desk, Move }
import ./key_rules as rules

// Returns false for an event that it has no use for.
pub fn handle(edit state: Desk, event: Event) -> Bool {
  // **The answer is consulted only at Ctrl-R, and never while text waits in a gap.**
  claim if event is not :key(:char('r'), :ctrl) or not state.has_clear_gaps() {
    TabletBox.judge never called
  }

  // key_rules.stet spells these out.
  spec before = old state
  claim rules.keeps_box_and_win(before, state)
  claim rules.types_only_under_a_group(before, state)
  claim rules.spreads_kept_guess(before, event, state)
  claim rules.uses_words_everywhere(before, event, state)
  claim rules.leaves_other_ink(before, event, state)
  claim rules.types_without_inking(before, event, state)
  claim rules.keeps_text_in_gaps(before, event, state)
  claim rules.wins_with_missing_text(before, event, state)
  claim rules.counts_no_try_while_text_waits(before, state)
  claim rules.ties_without_loss(before, event, state)
  claim rules.notes_each_change(before, event, state)
  claim rules.takes_back_latest_change(before, event, state)
  claim rules.takes_back_only_ink(before, event, state)
  claim result or rules.leaves_typing_open(before, state)

  state.notice.clear()
  if state.page is not :tablets { return on_page(edit state, event) }

  on_tablet(edit state, event) catch refusal {
    state.notice = "{refusal}"
    true
  }
}

fn on_tablet(edit state: Desk, event: Event) -> Bool {
  match event {
    :key(:char('?'), :plain) if state.is_browsing() => state.page = :letter
    :key(:char(c), :plain) => state.type_text("{c}")
    :paste(text) => state.type_text(text)
    :key(:enter, _) => state.enter()
    :key(:backspace, _) | :key(:char('h'), :ctrl) => state.backspace()
    :key(:delete, _) => state.erase()
    :key(:escape, _) => state.cancel()
    :key(:char('e'), :ctrl) => state.use_everywhere()
    :key(:char('o'), :ctrl) => state.take_back()
    :key(:char('r'), :ctrl) => state.submit()
    :key(:char('t'), :ctrl) if state.game.is_unspaced => state.change_ties(:tie)
    :key(:char('u'), :ctrl) if state.game.is_unspaced => state.change_ties(:untie)
    :key(key, mods) => state.go(move_for(key, mods) else return false)
    else => return false
  }

  true
}

table move_for(key: Key, mods: Mods) -> Move? {
  :left              | _      => :sideways(-1)
  :right             | _      => :sideways(1)
  :up                | _      => :by_line(-1)
  :down              | _      => :by_line(1)
  :tab               | :shift => :by_tablet(-1)
  :page_up           | _      => :by_tablet(-1)
  :tab or :page_down | _      => :by_tablet(1)
  :char('f')         | :ctrl  => :to_next_copy
  :char('g')         | :ctrl  => :to_page(:signs(0))
  :function(1)       | _      => :to_page(:letter)
  _                  | _      => none
}

// The letter, the list of signs and the ending.
fn on_page(edit state: Desk, event: Event) -> Bool {
  match event {
    :key(:char('g'), :ctrl) if state.page is not :signs(_) => state.page = :signs(0)
    :key(:char('g'), :ctrl) | :key(:enter | :escape | :char(' '), _) => state.page = :tablets
    :key(key, mods) if state.game.is_unspaced => {
      :signs(turns) = state.page else return false
      step = sheet_step(key, mods) else return false
      state.page = :signs(turns + step)
    }
    else => return false
  }

  true
}

table sheet_step(key: Key, mods: Mods) -> Int? {
  :left or :up or :page_up              | _      => -1
  :tab                                  | :shift => -1
  :right or :down or :page_down or :tab | _      => 1
  _                                     | _      => none
}
