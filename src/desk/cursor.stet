// Moving among the groups, the gaps, the tablets and the pages.
part of desk

// A step is 1 to go forward, or -1 to go back.
pub type Move = sideways(Int) | by_line(Int) | by_tablet(Int) | to_next_copy | to_page(Page)

// Keeps what she was typing, and then moves. While a tray is open, sideways is through the tray.
pub fn Desk.go(edit self, move: Move) {
  claim @has_inked_only_at_cursor(old self)
  claim @has_spread_guess(old self)
  claim (old self).is_in_gap() or @open_guess is none
  claim @has_same_gap_texts(old self)

  if move is :sideways(step) and @is_in_gap() and edit @trays.get(@cursor.line) is some(open) {
    return open.move(@game, step)
  }

  @keep_typed_text()
  match move {
    :sideways(step) => @cursor = @spot_beside(step)
    :by_line(step) => @cursor = @spot_on_next_line(step)
    :by_tablet(step) => @cursor = @top_of_next_tablet(step)
    :to_next_copy => @cursor = @next_copy()
    :to_page(page) => @page = page
  }
}

// Goes through the groups in reading order, and stops at the tablet's first and last.
fn Desk.spot_beside(self, step: Int) -> Spot {
  var stops = List<Spot>()
  for row, line in @tablet().lines {
    for position in 0..=last_position(line) { stops.push(Spot { ..@cursor, line: row, position }) }
  }

  here = stops.find(@cursor) else panic("the cursor is off the tablet")
  stops.get(here + step) else @cursor
}

// Stops at the tablet's edge. From a gap, it goes to the end of the line.
fn Desk.spot_on_next_line(self, step: Int) -> Spot {
  row = @cursor.line + step
  line = @tablet().lines.get(row) else return @cursor
  end = last_position(line)
  position = if @is_in_gap() { end } else { min(@cursor.position, end) }
  Spot { ..@cursor, line: row, position }
}

// Wraps around.
fn Desk.top_of_next_tablet(self, step: Int) -> Spot {
  Spot { tablet: (@cursor.tablet + step).floor_mod(@game.tablets.size), line: 0, position: 0 }
}

// Finds the group on the next tablet that has it, and wraps around. In a gap, the cursor stays.
fn Desk.next_copy(self) -> Spot {
  copies = @copies()
  copies.first_where(spot => spot.tablet > @cursor.tablet) else copies.first() else @cursor
}

fn Desk.tablet(self) -> Tablet { @game.tablets[@cursor.tablet] }

fn last_position(line: Line) -> Size {
  if line.is_broken { line.groups.size } else { line.groups.size - 1 }
}

// Returns every spot where the surviving signs make the group under the cursor.
pub fn Desk.copies(self) -> List<Spot> { places.spots_with(@game.tablets, @group() else return []) }
