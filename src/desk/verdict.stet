// Showing the curator the restoration.
part of desk

// Asks for the verdict, unless there's text in a gap that Space wouldn't press in. After she has
// won, this shows the ending again.
pub fn Desk.submit(edit self) {
  claim @has_inked_only_at_cursor(old self)
  claim (old self).is_in_gap() or @open_guess is none
  claim if old @game.key is none {
    (@game.key is not none)
      == (@game.box.is_mended_by(@game.restoration, @game.is_unspaced) and @has_clear_gaps())
  }

  claim @has_clear_gaps() or @game.attempts == old @game.attempts
  claim every row: Size {
    @gap_text(row) == (old self).gap_text(row) or @has_pressed_one(old self, row)
  }

  claim if (old self).has_clear_gaps() {
    @has_clear_gaps() and @game.restoration == old @game.restoration
  }

  // A tray keeps the group that she has highlighted until its word has been pressed in.
  if not @is_in_gap() { @keep_guess() }
  @press_whole_words()

  if @unfinished_gap() is some(row) {
    @go_to_gap(row)
    @notice = "The curator will wait until you press this text in or clear it."
    return
  }

  @keep_typed_text()
  if @game.key is none { @game.submit() }
  if @game.key is some(key) {
    @page = :ending(key)
  } else {
    @notice = "The curator tries it against the imprint, and shakes her head. It doesn't fit yet."
  }
}

// Does what Space would in each gap. If a group is refused, its text stays.
fn Desk.press_whole_words(edit self) {
  claim identical(@game.notebook, old @game.notebook) and identical(@game.key, old @game.key)
  claim @game.attempts == old @game.attempts
  claim if (old self).has_clear_gaps() { identical(self, old self) }
  claim every row: Size {
    @trays.get(row) == (old @trays).get(row)
      or (not @trays.has(row) and @has_pressed_one(old self, row))
  }

  for at in 0..@game.box.broken.lines.size {
    invariant every row: Size {
      (@trays.get(row) == (old @trays).get(row)
          and @pressed_count(row) == (old self).pressed_count(row))
        or (row < at and not @trays.has(row) and @has_pressed_one(old self, row))
    }

    open = copy @trays.get(at) else continue
    if open.is_whole_word(@game) {
      @press_chosen(at, open) catch _ {}
    }
  }
}

// Returns the topmost gap whose text holds up the verdict. Once she has won, none does.
pub fn Desk.unfinished_gap(self) -> Size? {
  claim (result is none) == (@game.key is not none or @has_clear_gaps())
  claim if result is some(row) {
    row < @game.box.broken.lines.size and not @gap_text(row).is_blank()
  }

  if @game.key is not none { return none }
  for row in 0..@game.box.broken.lines.size {
    if not @gap_text(row).is_blank() { return row }
  }

  none
}

// True if no gap has any text but spaces.
pub spec fn Desk.has_clear_gaps(self) -> Bool {
  every row in 0..@game.box.broken.lines.size { @gap_text(row).is_blank() }
}

// If she's there already, her tray stays as it is.
fn Desk.go_to_gap(edit self, row: Size) {
  last = @game.box.intact.size
  gap = Spot { tablet: last, line: row, position: @game.tablets[last].lines[row].groups.size }
  if @cursor == gap { return }
  @keep_typed_text()
  @cursor = gap
}
