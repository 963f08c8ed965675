// The state of the interface, and what the player can do to it.
import unicode
import ./game { Game }
import ./notebook { Gloss, Spot }
import ./script { Group }
import ./tablet { Line, Tablet }

// While she's writing, her words aren't in the notebook yet.
pub type Mode = browsing | writing(Text)

pub data Desk {
  game: Game,
  // This is on a group, or on a broken line's gap, which comes after its last group.
  cursor: Spot = Spot { tablet: 0, line: 0, position: 0 },
  mode: Mode = :browsing,
  // The reply to her last key, if it needed one.
  notice: Text = "",
}

// Returns none in a gap.
pub fn Desk.group(self) -> Group? { @game.group_at(@cursor) }

pub fn Desk.gloss(self) -> Gloss {
  if @group() is some(group) { @game.notebook.gloss(@cursor, group) } else { :blank }
}

fn Desk.tablet(self) -> Tablet { @game.box.tablets()[@cursor.tablet] }

fn last_position(line: Line) -> Size {
  if line.is_broken { line.groups.size } else { line.groups.size - 1 }
}

// Goes forward or back through the tablets, and wraps around.
pub fn Desk.turn(edit self, step: Int) {
  count = @game.box.tablets().size
  @cursor = Spot { tablet: (@cursor.tablet + step).floor_mod(count), line: 0, position: 0 }
}

// Moves up or down, and stops at the tablet's edge.
pub fn Desk.move_by_line(edit self, step: Int) {
  row = @cursor.line + step
  line = @tablet().lines.get(row) else return
  @cursor = Spot { ..@cursor, line: row, position: min(@cursor.position, last_position(line)) }
}

// Moves through the groups in reading order, and stops at the tablet's first and last.
pub fn Desk.move_by_group(edit self, step: Int) {
  var stops = List<Spot>()
  for row, line in @tablet().lines {
    for position in 0..=last_position(line) { stops.push(Spot { ..@cursor, line: row, position }) }
  }

  here = stops.find(@cursor) else panic("the cursor is off the tablet")
  if stops.get(here + step) is some(next) { @cursor = next }
}

// Returns every spot where the scribes wrote the group under the cursor.
pub fn Desk.copies(self) -> List<Spot> {
  cells = @game.readings().flat_map(read_as => read_as.cells())
  cells.filter(cell => cell.group == @group() and not cell.is_restored).map(cell => cell.spot)
}

// Goes to the next tablet that has this group, and wraps around.
pub fn Desk.follow(edit self) {
  copies = @copies()
  @cursor = copies.first_where(spot => spot.tablet > @cursor.tablet) else copies.first() else return
}

// Typing starts a new guess, as it would in a spreadsheet.
pub fn Desk.type_text(edit self, text: Str) {
  if @mode is :browsing and not text.is_blank() { @mode = :writing("") }
  if edit @mode is :writing(words) {
    for c in text.chars {
      words.push_char(if c.is_unsafe_to_print() { ' ' } else { c })
    }
  }
}

// Starts writing from the words that already show.
pub fn Desk.reopen(edit self) { @mode = :writing(@gloss().words()) }

pub fn Desk.backspace(edit self) {
  if @mode is :browsing { @reopen() }
  if edit @mode is :writing(words) {
    words = unicode.first_graphemes(words, unicode.grapheme_count(words) - 1)
  }
}

// Keeps whatever she was writing.
pub fn Desk.finish(edit self) {
  if replace(edit @mode, :browsing) is :writing(words) { @game.write(@cursor, words) }
}

pub fn Desk.erase(edit self) {
  @mode = :browsing
  if @gloss() is :draft(_) {
    @notice = "That's only a draft. Type over it, or erase it where it's in ink."
  }

  @game.write(@cursor, "")
}
