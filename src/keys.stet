// What each key does.
import extra/tui { Event, Key, Mods }
import ./box { TabletBox }
import ./desk { Desk }

// Returns false for an event that it has no use for.
pub fn handle(edit state: Desk, event: Event) -> Bool {
  // **The answer is consulted only when she asks for the verdict.**
  claim if event is not :key(:char('r'), :ctrl) { TabletBox.judge never called }

  state.notice.clear()
  if state.page is not :tablets { return on_page(edit state, event) }

  is_handled = on_tablet(edit state, event) catch refusal {
    state.notice = "{refusal}"
    true
  }

  state.resume()
  is_handled
}

fn on_page(edit state: Desk, event: Event) -> Bool {
  match event {
    :key(:char('g'), :ctrl) if state.page is not :signs => state.page = :signs
    :key(:char('g'), :ctrl) | :key(:enter | :escape | :char(' '), _) => state.page = :tablets
    else => return false
  }

  true
}

fn on_tablet(edit state: Desk, event: Event) -> Bool {
  match event {
    :paste(text) => state.type_text(text)
    :key(:char('?'), :plain) if state.mode is :browsing => state.page = :letter
    :key(:char(c), :plain) => state.type_text("{c}")
    :key(:backspace, _) | :key(:char('h'), :ctrl) => state.backspace()
    :key(:delete, _) => state.erase()
    :key(:escape, _) => state.mode = :browsing
    :key(:enter, _) => state.enter()
    :key(:left, _) => state.move_sideways(-1)
    :key(:right, _) => state.move_sideways(1)
    :key(key, mods) => {
      state.finish()
      return command(edit state, key, mods)
    }
    else => return false
  }

  true
}

fn command(edit state: Desk, key: Key, mods: Mods) -> Bool {
  match (key, mods) {
    (:up, _) => state.move_by_line(-1)
    (:down, _) => state.move_by_line(1)
    (:tab, :shift) | (:page_up, _) => state.turn(-1)
    (:tab, _) | (:page_down, _) => state.turn(1)
    (:char('f'), :ctrl) => state.follow()
    (:char('e'), :ctrl) => state.game.use_everywhere(state.cursor)
    (:char('r'), :ctrl) => state.submit()
    (:char('g'), :ctrl) => state.page = :signs
    (:function(1), _) => state.page = :letter
    else => return false
  }

  true
}
