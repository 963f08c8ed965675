// Moving the cursor among the groups, the gaps and the tablets.
part of desk

// Goes forward or back through the tablets, and wraps around.
pub fn Desk.turn(edit self, step: Int) {
  count = @game.tablets.size
  @cursor = Spot { tablet: (@cursor.tablet + step).floor_mod(count), line: 0, position: 0 }
}

// Moves up or down, and stops at the tablet's edge. From a gap, it goes to the end of the line.
pub fn Desk.move_by_line(edit self, step: Int) {
  row = @cursor.line + step
  line = @tablet().lines.get(row) else return
  end = last_position(line)
  position = if @is_in_gap() { end } else { min(@cursor.position, end) }
  @cursor = Spot { ..@cursor, line: row, position }
}

// Left and Right move through the tray while it's open.
pub fn Desk.move_sideways(edit self, step: Int) {
  if @is_in_gap() and edit @trays.get(@cursor.line) is some(open) { return open.move(@game, step) }
  @keep_typed_text()
  @move_by_group(step)
}

// Moves through the groups in reading order, and stops at the tablet's first and last.
fn Desk.move_by_group(edit self, step: Int) {
  var stops = List<Spot>()
  for row, line in @tablet().lines {
    for position in 0..=last_position(line) { stops.push(Spot { ..@cursor, line: row, position }) }
  }

  here = stops.find(@cursor) else panic("the cursor is off the tablet")
  if stops.get(here + step) is some(next) { @cursor = next }
}

fn Desk.tablet(self) -> Tablet { @game.tablets[@cursor.tablet] }

fn last_position(line: Line) -> Size {
  if line.is_broken { line.groups.size } else { line.groups.size - 1 }
}

// Returns every spot where the surviving signs make the group under the cursor.
pub fn Desk.copies(self) -> List<Spot> { places.spots_with(@game.tablets, @group() else return []) }

// Goes to the next tablet that has this group, and wraps around.
pub fn Desk.follow(edit self) {
  claim identical(self, Desk { ..old self, cursor: @cursor })

  copies = @copies()
  @cursor = copies.first_where(spot => spot.tablet > @cursor.tablet) else copies.first() else return
}
