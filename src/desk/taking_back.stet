// The changes that she has made to the ink, and taking them back.
part of desk

// A change to the ink: the notebook as it was before, and where she was. Ties can move a group
// along its line, so her place is kept as the number of signs before it.
pub data Change { earlier: Frozen<Notebook>, tablet: Size, line: Size, first_sign: Size }

// Notes what a key did at this spot, unless it left the notebook as it was.
pub fn Desk.note_change(edit self, take earlier: Notebook, spot: Spot) {
  if @game.notebook == earlier { return }

  first_sign = @game.line_at(spot).first_sign(spot.position)
  @changes.push(Change {
    earlier: Frozen.of(earlier),
    tablet: spot.tablet,
    line: spot.line,
    first_sign,
  })
}

// Cancels the guess that she's typing, or else takes back her latest change to the ink.
pub fn Desk.take_back(edit self) {
  claim @has_same_gap_texts(old self)

  if @open_guess.take() is not none { return }

  change = @changes.last() else {
    @notice = "Nothing to take back."
    return
  }

  @game.put_back(change.earlier.value)

  // If she's in a gap, its text stays there.
  @keep_typed_text()
  position = @game.tablets[change.tablet].lines[change.line].position_of(change.first_sign)
  @cursor = Spot { tablet: change.tablet, line: change.line, position }
  _ = @changes.pop()
  @notice = "Taken back."
}

// True if the only new change has the notebook and the place of `before`.
pub spec fn Desk.has_noted(self, before: Desk) -> Bool {
  change = @changes.last() else return false
  @changes[..@changes.size - 1] == before.changes
    and change.earlier.value == before.game.notebook
    and change.tablet == before.cursor.tablet
    and change.line == before.cursor.line
    and before.line_of(change) is some(line)
    and change.first_sign == line.signs_before(before.cursor.position)
}

// True if her guesses are as they were before the change, and the cursor is where she made it.
pub spec fn Desk.is_back_before(self, change: Change) -> Bool {
  @game.notebook.has_same_guesses(change.earlier.value)
    and @cursor.tablet == change.tablet
    and @cursor.line == change.line
    and @line_of(change) is some(line)
    and line.has_sign_at(change.first_sign, @cursor.position)
}

spec fn Desk.line_of(self, change: Change) -> Line? {
  (try @game.tablets.get(change.tablet)).lines.get(change.line)
}
