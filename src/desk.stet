// The state of the interface, and what the player can do to it.
import ./game { Game }
import ./notebook { Spot }
import ./tablet { Line, Tablet }

// The cursor is on a group, or on a broken line's gap, which comes after its last group.
pub data Desk { game: Game, cursor: Spot = Spot { tablet: 0, line: 0, position: 0 } }

fn Desk.tablet(self) -> Tablet { @game.box.tablets()[@cursor.tablet] }

fn last_position(line: Line) -> Size {
  if line.is_broken { line.groups.size } else { line.groups.size - 1 }
}

// Goes forward or back through the tablets, and wraps around.
pub fn Desk.turn(edit self, step: Int) {
  count = @game.box.tablets().size
  @cursor = Spot { tablet: (@cursor.tablet + step).floor_mod(count), line: 0, position: 0 }
}

// Moves up or down, and stops at the tablet's edge.
pub fn Desk.move_by_line(edit self, step: Int) {
  row = @cursor.line + step
  line = @tablet().lines.get(row) else return
  @cursor = Spot { ..@cursor, line: row, position: min(@cursor.position, last_position(line)) }
}

// Moves through the groups in reading order, and stops at the tablet's first and last.
pub fn Desk.move_by_group(edit self, step: Int) {
  var stops = List<Spot>()
  for row, line in @tablet().lines {
    for position in 0..=last_position(line) { stops.push(Spot { ..@cursor, line: row, position }) }
  }

  here = stops.find(@cursor) else panic("the cursor is off the tablet")
  if stops.get(here + step) is some(next) { @cursor = next }
}
