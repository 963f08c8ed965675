// What each key does.
import extra/tui { Key, Mods }
import ./desk { Desk }

// Returns false for a key that it has no use for.
pub fn press(edit state: Desk, key: Key, mods: Mods) -> Bool {
  match (key, mods) {
    (:left, _) => state.move_by_group(-1)
    (:right, _) => state.move_by_group(1)
    (:up, _) => state.move_by_line(-1)
    (:down, _) => state.move_by_line(1)
    (:tab, :shift) | (:page_up, _) => state.turn(-1)
    (:tab, _) | (:page_down, _) => state.turn(1)
    else => return false
  }

  true
}
