// The text in the broken tablet's gaps, and the groups that are pressed in for it.
part of desk

// Returns the tray that's open at the cursor.
pub fn Desk.tray(self) -> read Tray? {
  if @is_in_gap() { @trays.get(@cursor.line) } else { none }
}

// The text in a line's gap, whether she's there or not.
pub fn Desk.gap_text(self, row: Size) -> Str {
  if @trays.get(row) is some(open) { open.query } else { "" }
}

fn Desk.type_in_gap(edit self, text: Str) {
  // A space goes in first, so that it stays with its word if the group is refused.
  open = @trays.get(@cursor.line) else Tray {}
  @trays[@cursor.line] = Tray { query: open.query + on_one_line(text) }
  if text == " " and open.is_whole_word(@game) { @press_chosen(@cursor.line, open) }
}

fn Desk.enter_in_gap(edit self) {
  open = copy @tray() else {
    @trays[@cursor.line] = Tray {}
    return
  }

  // If the group is refused, the tray stays open only to keep her text.
  if open.query.is_empty() { @close_tray(@cursor.line) }
  @press_chosen(@cursor.line, open)
}

fn Desk.backspace_in_gap(edit self) {
  open = @tray() else return @game.smooth(@cursor.line)
  @leave_text(without_last(open.query))
}

// Clears the gap's text, or takes out its last group if it has none.
fn Desk.erase_in_gap(edit self) {
  had_text = not @gap_text(@cursor.line).is_empty()
  @close_tray(@cursor.line)
  if not had_text { @game.smooth(@cursor.line) }
}

// Leaves this text in the gap at the cursor, with its first match highlighted. With no text, the
// tray closes.
fn Desk.leave_text(edit self, take query: Text) {
  if query.is_empty() { @close_tray(@cursor.line) } else { @trays[@cursor.line] = Tray { query } }
}

// The group takes the place of the gap's text, unless it's refused.
fn Desk.press_chosen(edit self, row: Size, open: Tray) {
  group = open.chosen(@game) else return
  @game.press(row, group)
  @close_tray(row)
}

// The gap's text goes with it.
fn Desk.close_tray(edit self, row: Size) { _ = @trays.swap_remove(row) }

pub spec fn Desk.is_in_gap_of(self, row: Size) -> Bool { @is_in_gap() and @cursor.line == row }

pub spec fn Desk.has_same_gap_texts(self, before: Desk) -> Bool {
  every row: Size { @gap_text(row) == before.gap_text(row) }
}

// True if the gap has all the text that it had, or she was there and a group was pressed in for it.
pub spec fn Desk.has_kept_text(self, before: Desk, row: Size) -> Bool {
  @gap_text(row).starts_with(before.gap_text(row))
    or (before.is_in_gap_of(row) and @has_pressed_one(before, row))
}

// In an unspaced game a tie may join the new group to the last, so it's the signs that are counted.
pub spec fn Desk.has_pressed_one(self, before: Desk, row: Size) -> Bool {
  added = @pressed_count(row) - before.pressed_count(row)
  if @game.is_unspaced { added > 0 } else { added == 1 }
}

spec fn Desk.pressed_count(self, row: Size) -> Int {
  groups = @game.restoration.get(row) else return 0
  if @game.is_unspaced { script.signs_of(groups).size } else { groups.size }
}
