// Draws a tablet, or a chip with one group on it. A line has two rows of signs, and then a row for
// the player's words.
import unicode
import ./conflicts { Conflict }
import ./desk { Desk }
import ./line_layout { Layout, Need, Slot, sign_width, signs_width }
import ./notebook { Gloss }
import ./paints { Ground, Look }
import ./reading { Cell, ReadLine, Reading }
import ./script { Group }
import ./sketching { Sketch }

const sign_height = 2
const line_height = sign_height + 1

pub const chip_height = line_height

// Besides its lines, a tablet has two edges and the ruled line.
const other_rows = 3
const left_margin = 3
const right_margin = 6

// `warnings` has this tablet's conflicts.
pub fn draw(edit sketch: Sketch, state: Desk, read_as: Reading, warnings: [Conflict]) {
  // A tall window has a blank row under each line.
  is_tall = sketch.rows >= (line_height + 1) * read_as.lines.size + other_rows
  pitch = if is_tall { line_height + 1 } else { line_height }
  draw_slab(edit sketch, read_as.lines.size * pitch + other_rows)

  for row, line in read_as.lines {
    var top = 1 + row * pitch
    if row == read_as.total_row() {
      sketch.put(2, top, "─".repeat(sketch.columns - 4), :impressed(:clay))
      top += 1
    }

    draw_line(edit sketch, state, line, row, top)
    draw_amount(edit sketch, read_as, row, top + 1)
    if warnings.any(warning => warning.line == row) {
      sketch.put(1, top + sign_height, "!", :warning_mark)
    }
  }
}

fn draw_slab(edit sketch: Sketch, height: Size) {
  sketch.put(1, 0, "▄".repeat(sketch.columns - 2), :tablet_edge)
  for row in 1..height - 1 { sketch.put(0, row, " ".repeat(sketch.columns), :bare(:clay)) }
  sketch.put(1, height - 1, "▀".repeat(sketch.columns - 2), :tablet_edge)
}

// Does her arithmetic for her in the margin, and ticks a total that agrees with it.
fn draw_amount(edit sketch: Sketch, read_as: Reading, row: Size, top: Int) {
  is_total = row == read_as.total_row()
  amount = (if is_total { read_as.total() } else { read_as.lines[row].signed_amount() }) else return
  tick = if is_total and read_as.adds_up() == true { "✓" } else { " " }
  digits = unicode.truncate("{amount}", right_margin - 2).pad_start(right_margin - 2)
  ground: Ground = if read_as.lines[row].is_broken { :plaster } else { :clay }
  sketch.put(sketch.columns - right_margin + 1, top, digits + tick, :inked(ground))
}

fn draw_line(edit sketch: Sketch, state: Desk, line: ReadLine, row: Size, top: Int) {
  needs = line.cells.map(cell => need_of(state, cell))
  layout = Layout(needs, left_margin, sketch.columns - left_margin - right_margin)
  if line.is_broken {
    surviving = line.cells.count(cell => not cell.is_restored)
    draw_plaster(edit sketch, (layout.slots.get(surviving)?.left else layout.end) - 1, top)
    draw_gap(edit sketch, state, row, layout.end, top + sign_height)
  }

  selected = state.group()
  for index, cell in line.cells {
    slot = layout.slots[index]
    ground = if cell.group == selected { Ground.lit_clay } else { ground_of(cell) }
    draw_signs(edit sketch, slot.left, top, cell.group, ground)
    draw_words(edit sketch, state, cell, slot, top + sign_height)
  }
}

fn need_of(state: Desk, cell: Cell) -> Need {
  words = if has_cursor(state, cell) and state.open_guess is some(typed) {
    // The space is for the terminal's cursor.
    unicode.display_width("{typed} ")
  } else {
    unicode.display_width(cell.gloss.words())
  }

  Need { signs: signs_width(cell.group), words }
}

// A gap has the same spot as the first group that's pressed into it.
fn has_cursor(state: Desk, cell: Cell) -> Bool {
  cell.spot == state.cursor and not cell.is_restored
}

fn ground_of(cell: Cell) -> Ground {
  if cell.is_restored { :plaster } else { :clay }
}

// The museum has filled the break with plaster, out to the tablet's edge.
fn draw_plaster(edit sketch: Sketch, left: Int, top: Int) {
  for row in top..top + line_height {
    sketch.put(left, row, "░".repeat(sketch.columns - left), :plaster_grain)
  }
}

// Shows a gap's text, and the cursor if she's there.
fn draw_gap(edit sketch: Sketch, state: Desk, row: Size, left: Int, top: Int) {
  room = sketch.columns - left
  if state.cursor.line != row or not state.is_in_gap() {
    sketch.put(left, top, unicode.truncate(state.gap_text(row), room), :inked(:lit_clay))
  } else if state.tray() is some(open) {
    width = min(max(unicode.display_width(open.query) + 1, sign_width), room)
    draw_typing(edit sketch, Slot { left, width }, top, open.query)
  } else {
    sketch.put(left, top, " + ", :highlighted_faint)
  }
}

fn draw_signs(edit sketch: Sketch, left: Int, top: Int, group: Group, ground: Ground) {
  for index, sign in group {
    sketch.put(left + index * sign_width, top, sign.top, :impressed(ground))
    sketch.put(left + index * sign_width, top + 1, sign.bottom, :impressed(ground))
  }
}

// Shows what she's typing under a group, or else its ink, its draft or a row of dots.
fn draw_words(edit sketch: Sketch, state: Desk, cell: Cell, slot: Slot, top: Int) {
  is_at_cursor = has_cursor(state, cell)
  if is_at_cursor and state.open_guess is some(typed) {
    return draw_typing(edit sketch, slot, top, typed)
  }

  words = if cell.gloss is :blank {
    "·".repeat(slot.width)
  } else {
    unicode.fit(cell.gloss.words(), slot.width)
  }

  sketch.put(slot.left, top, words, look_of(cell, is_at_cursor))
}

fn look_of(cell: Cell, is_at_cursor: Bool) -> Look {
  match (cell.gloss is :ink(_), is_at_cursor) {
    (true, true) => :highlighted_ink
    (true, false) => :inked(ground_of(cell))
    (false, true) => :highlighted_faint
    (false, false) => :faint(ground_of(cell))
  }
}

// Shows the end of what she's typing, with the terminal's cursor after it.
fn draw_typing(edit sketch: Sketch, slot: Slot, top: Int, words: Str) {
  tail = unicode.truncate_start(words, slot.width - 1)
  sketch.put(slot.left, top, unicode.fit(tail, slot.width), :inked(:lit_clay))
  sketch.caret = (slot.left + unicode.display_width(tail), top)
}

// Returns how wide chips have to be to show each of these groups whole.
pub fn chip_width(groups: [Group], at_least: Int) -> Int {
  max(groups.map(group => signs_width(group)).max() else 0, at_least)
}

// Draws one group on a chip of clay, with her words under it.
pub fn draw_chip(
  edit sketch: Sketch,
  slot: Slot,
  top: Int,
  group: Group,
  gloss: Gloss,
  is_chosen: Bool = false,
) {
  Slot { left, width } = slot
  ground: Ground = if is_chosen { :lit_clay } else { :clay }
  for row in top..top + chip_height { sketch.put(left, row, " ".repeat(width), :bare(ground)) }
  draw_signs(edit sketch, left + (width - signs_width(group)) / 2, top, group, ground)

  words = unicode.truncate(if gloss is :blank { "···" } else { gloss.words() }, width)
  look: Look = if is_chosen { :highlighted_ink } else { :inked(:clay) }
  sketch.put(left, top + sign_height, unicode.center(words, width), look)
}
