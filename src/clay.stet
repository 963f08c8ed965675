// Draws a tablet. Each line has two rows of signs, and then a row for the player's words.
import unicode
import extra/tui { Color, Frame, Style }
import ./conflicts { Conflict }
import ./desk { Desk }
import ./notebook { Gloss }
import ./paints { Paints }
import ./reading { Cell, ReadLine, Reading }
import ./script { Group }

pub const chip_height = 3

const sign_width = 3
const space_width = 2
const left_margin = 3
const right_margin = 6

// `warnings` has this tablet's conflicts.
pub fn draw(
  edit frame: Frame,
  paints: Paints,
  state: Desk,
  read_as: Reading,
  warnings: [Conflict],
) {
  // Besides its lines, a tablet has two edges and the ruled line.
  line_height = if frame.rows >= 4 * read_as.lines.size + 3 { 4 } else { 3 }
  draw_slab(edit frame, paints, read_as.lines.size * line_height + 3)

  for row, line in read_as.lines {
    var top = 1 + row * line_height
    if row == read_as.total_row() {
      frame.put(2, top, "─".repeat(frame.columns - 4), on(paints.clay, paints.impressed))
      top += 1
    }

    draw_line(edit frame, paints, state, line, row, top)
    draw_amount(edit frame, paints, read_as, row, top + 1)
    if warnings.any(warning => warning.line == row) {
      frame.put(1, top + 2, "!", paints.warning_mark)
    }
  }
}

// Does her arithmetic for her in the margin, and ticks a total that agrees with it.
fn draw_amount(edit frame: Frame, paints: Paints, read_as: Reading, row: Size, top: Int) {
  is_total = row == read_as.total_row()
  amount = (if is_total { read_as.total() } else { read_as.lines[row].signed_amount() }) else return
  tick = if is_total and read_as.adds_up() == true { "✓" } else { " " }
  digits = unicode.truncate("{amount}", right_margin - 2).pad_start(right_margin - 2)
  ground = if read_as.lines[row].is_broken { paints.plaster } else { paints.clay }
  frame.put(frame.columns - right_margin + 1, top, digits + tick, on(ground, paints.inked))
}

fn draw_slab(edit frame: Frame, paints: Paints, height: Size) {
  edge = Style { color: paints.clay }
  frame.put(1, 0, "▄".repeat(frame.columns - 2), edge)
  for row in 1..height - 1 {
    frame.put(0, row, " ".repeat(frame.columns), on(paints.clay, Style {}))
  }

  frame.put(1, height - 1, "▀".repeat(frame.columns - 2), edge)
}

fn draw_line(edit frame: Frame, paints: Paints, state: Desk, line: ReadLine, row: Size, top: Int) {
  selected = state.group()
  var cells = copy line.cells
  if state.open_guess is some(words) and state.cursor.line == row {
    // The space is for the terminal's cursor.
    cells[state.cursor.position].gloss = :ink("{words} ")
  }

  widths = cell_widths(cells, frame.columns - left_margin - right_margin)
  lefts = List.filled_by(cells.size + 1, n => left_margin + widths[..n].sum() + n * space_width)
  if line.is_broken {
    draw_plaster(edit frame, paints, lefts[cells.count(cell => not cell.is_restored)] - 1, top)
    gap = lefts[cells.size]
    if state.cursor.line == row and selected is none {
      draw_gap_cursor(edit frame, paints, state, gap, top + 2)
    } else {
      frame.put(
        gap,
        top + 2,
        unicode.truncate(state.gap_text(row), frame.columns - gap),
        on(paints.lit_clay, paints.inked),
      )
    }
  }

  for index, cell in cells {
    (left, width) = (lefts[index], widths[index])
    ground = if cell.is_restored { paints.plaster } else { paints.clay }
    signs_ground = if cell.group == selected { paints.lit_clay } else { ground }
    draw_signs(edit frame, left, top, cell.group, on(signs_ground, paints.impressed))
    if cell.is_restored or cell.spot != state.cursor {
      frame.put(
        left,
        top + 2,
        fitted(cell.gloss, width),
        on(ground, gloss_style(paints, cell.gloss)),
      )
    } else if state.open_guess is some(words) {
      draw_typing(edit frame, paints, left, top + 2, words, width)
    } else {
      frame.put(left, top + 2, fitted(cell.gloss, width), highlighted(paints, cell.gloss))
    }
  }
}

// Shows the end of what she's typing, with the terminal's cursor after it.
fn draw_typing(edit frame: Frame, paints: Paints, left: Int, row: Int, words: Str, width: Int) {
  tail = unicode.truncate_start(words, width - 1)
  frame.put(left, row, unicode.fit(tail, width), on(paints.lit_clay, paints.inked))
  frame.cursor = (left + unicode.display_width(tail), row)
}

fn fitted(gloss: Gloss, width: Int) -> Text {
  if gloss is :blank { "·".repeat(width) } else { unicode.fit(gloss.words(), width) }
}

// A draft is still in italics under the cursor.
fn highlighted(paints: Paints, gloss: Gloss) -> Style {
  color = if gloss is :ink(_) { paints.inked.color } else { paints.lit_faint }
  on(paints.lit_clay, Style { ..gloss_style(paints, gloss), color, dim: false, reverse: true })
}

// The museum has filled the break with plaster, out to the tablet's edge.
fn draw_plaster(edit frame: Frame, paints: Paints, left: Int, top: Int) {
  filling = "░".repeat(frame.columns - left)
  for row in top..top + 3 {
    frame.put(left, row, filling, on(paints.plaster, Style { color: paints.clay }))
  }
}

fn draw_gap_cursor(edit frame: Frame, paints: Paints, state: Desk, left: Int, row: Int) {
  if state.tray() is some(open) {
    width = min(max(unicode.display_width(open.query) + 1, sign_width), frame.columns - left)
    draw_typing(edit frame, paints, left, row, open.query, width)
  } else {
    frame.put(left, row, " + ", highlighted(paints, :blank))
  }
}

// Returns how wide chips have to be to show each of these groups whole.
pub fn chip_width(groups: [Group], at_least: Int) -> Int {
  max(groups.map(group => signs_width(group)).max() else 0, at_least)
}

// Draws one group on a chip of clay, with her words under it.
pub fn draw_chip(
  edit frame: Frame,
  paints: Paints,
  at: (Int, Int),
  width: Int,
  group: Group,
  gloss: Gloss,
  is_chosen: Bool,
) {
  (left, top) = at
  ground = if is_chosen { paints.lit_clay } else { paints.clay }
  for row in top..top + chip_height {
    frame.put(left, row, " ".repeat(width), on(ground, Style {}))
  }

  draw_signs(
    edit frame,
    left + (width - signs_width(group)) / 2,
    top,
    group,
    on(ground, paints.impressed),
  )
  words = unicode.center(
    unicode.truncate(if gloss is :blank { "···" } else { gloss.words() }, width),
    width,
  )
  frame.put(left, top + 2, words, on(ground, Style { ..paints.inked, reverse: is_chosen }))
}

fn draw_signs(edit frame: Frame, left: Int, top: Int, group: Group, style: Style) {
  for index, sign in group {
    frame.put(left + index * sign_width, top, sign.top, style)
    frame.put(left + index * sign_width, top + 1, sign.bottom, style)
  }
}

fn gloss_style(paints: Paints, gloss: Gloss) -> Style {
  if gloss is :ink(_) { paints.inked } else { paints.faint }
}

fn on(background: Color, style: Style) -> Style { Style { ..style, background } }

fn signs_width(group: Group) -> Int { group.size * sign_width }

// Each cell is as wide as its words, if there's room. Otherwise the longest words are cut, but a
// cell is never narrower than its signs.
fn cell_widths(cells: [Cell], room: Int) -> List<Int> {
  var limit = room
  loop {
    widths = cells.map(cell => {
      max(signs_width(cell.group), min(unicode.display_width(cell.gloss.words()), limit))
    })

    if limit <= sign_width or widths.sum() + (cells.size - 1) * space_width <= room {
      return widths
    }

    limit -= 1
  }
}
