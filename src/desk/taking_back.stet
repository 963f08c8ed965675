// The changes that she has made to the ink, and taking them back.
part of desk

// A change to the ink: the notebook as it was before, and where she made it.
pub data Change { earlier: Frozen<Notebook>, anchor: Anchor }

// Notes what she has just done at the cursor, unless it left the notebook as it was.
fn Desk.note_change(edit self, take earlier: Notebook) {
  if @game.notebook == earlier { return }

  anchor = @game.anchor_of(@cursor) else panic("no key changes the ink from a gap")
  @changes.push(Change { earlier: Frozen.of(earlier), anchor })
}

// Cancels the guess that she's typing, or else takes back her latest change to the ink.
pub fn Desk.take_back(edit self) {
  claim @has_same_gap_texts(old self)

  if @open_guess.take() is not none { return }

  change = @changes.last() else {
    @notice = "Nothing to take back."
    return
  }

  @game.put_back(change.earlier.value)

  // If she's in a gap, its text stays there.
  @keep_typed_text()
  @cursor = @game.spot_of(change.anchor)
  _ = @changes.pop()
  @notice = "Taken back."
}

// True if there's a new change just when the notebook differs, with the notebook and the place of
// `before`.
pub spec fn Desk.has_noted_any_change(self, before: Desk) -> Bool {
  if @game.notebook == before.game.notebook { return @changes == before.changes }

  change = @changes.last() else return false
  @changes[..@changes.size - 1] == before.changes
    and change.earlier.value == before.game.notebook
    and change.anchor.is_start_of(before.game.tablets, before.cursor)
}

// True if her guesses are as they were before the change, and the cursor is where she made it.
pub spec fn Desk.is_back_before(self, change: Change) -> Bool {
  @game.notebook.has_same_guesses(change.earlier.value)
    and change.anchor.is_within(@game.tablets, @cursor)
}
