// Typing at the cursor. Under a group that makes a guess, and in a gap it goes to gaps.stet.
part of desk

// Typing starts a new guess, as it would in a spreadsheet. In a gap, it searches the tray.
pub fn Desk.type_text(edit self, text: Str) {
  claim identical(@game.notebook, old @game.notebook) and @cursor == old @cursor
  claim if old @open_guess is some(words) {
    @open_guess is some(longer) and longer.starts_with(words)
  }

  // **Typing presses a group in only for a word that she had typed.**
  claim identical(@game.restoration, old @game.restoration)
    or ((old self).tray() is some(open) and not open.query.is_blank())

  claim every row: Size { @has_kept_text(old self, row) }

  if @is_browsing() and text.is_blank() { return }
  if @is_in_gap() { return @type_in_gap(text) }
  @open_guess = (@open_guess.take() else "") + on_one_line(text)
}

// Opens the words that already show, or the tray, or else accepts what's open.
pub fn Desk.enter(edit self) {
  claim @has_inked_only_at_cursor(old self)
  claim @has_spread_guess(old self)
  claim every row: Size { @has_kept_text(old self, row) }

  if @is_in_gap() { return @enter_in_gap() }
  if @open_guess is none { @open_guess = @gloss().words() } else { @keep_guess() }
}

pub fn Desk.backspace(edit self) {
  if @is_in_gap() { return @backspace_in_gap() }
  @open_guess = without_last(if @open_guess is some(words) { words } else { @gloss().words() })
}

pub fn Desk.erase(edit self) {
  claim @has_inked_only_at_cursor(old self)

  if @is_in_gap() { return @erase_in_gap() }

  @open_guess = none
  if @gloss() is :draft(_) {
    @notice = "That's only a draft. Type over it, or erase it where it's in ink."
  }

  @ink("")
}

// Drops whatever she was typing.
pub fn Desk.cancel(edit self) {
  if @is_in_gap() { @close_tray(@cursor.line) } else { @open_guess = none }
}

// Inks her open guess, or leaves her text in its gap, so that the cursor can move.
pub fn Desk.keep_typed_text(edit self) {
  claim @has_inked_only_at_cursor(old self)
  claim @has_spread_guess(old self)
  claim (old self).is_in_gap() or @open_guess is none
  claim @has_same_gap_texts(old self)

  if @is_in_gap() { @leave_text(@gap_text(@cursor.line)) } else { @keep_guess() }
}

fn Desk.keep_guess(edit self) {
  if @open_guess.take() is some(words) { @ink(words) }
}

fn Desk.ink(edit self, words: Str) {
  earlier = @game.notebook
  @game.write(@cursor, words)
  @note_change(earlier)
}

// Makes the words at the cursor her reading of its group everywhere. With any guess that this
// keeps, it's one change.
pub fn Desk.use_everywhere(edit self) {
  claim @has_spread_guess(old self)
  claim @has_same_gap_texts(old self) and @has_noted_any_change(old self)
  claim @game.notebook.has_kept_aside(old @game.notebook)

  if @is_in_gap() {
    @keep_typed_text()
    fail Refusal.no_group
  }

  earlier = @game.notebook
  if @open_guess.take() is some(words) { @game.write(@cursor, words) }
  @game.use_everywhere(@cursor)
  @note_change(earlier)
}

fn on_one_line(text: Str) -> Text {
  var line = ""
  for c in text.chars {
    line.push_char(if c.is_unsafe_to_print() { ' ' } else { c })
  }

  line
}

fn without_last(text: Str) -> Text {
  unicode.first_graphemes(text, unicode.grapheme_count(text) - 1)
}

// True if the only ink that differs is where the cursor was, and that's noted as a change.
pub spec fn Desk.has_inked_only_at_cursor(self, before: Desk) -> Bool {
  @game.notebook.has_kept_aside(before.game.notebook)
    and @has_noted_any_change(before)
    and every spot: Spot {
      spot == before.cursor or @game.ink_at(spot) == before.game.ink_at(spot)
    }
}

// True if the guess that was open under a group is in ink there, and has spread.
pub spec fn Desk.has_spread_guess(self, before: Desk) -> Bool {
  if not before.is_in_gap() and before.open_guess is some(words) {
    unicode.trim(words).is_empty() or @game.has_spread(before.cursor, unicode.trim(words))
  }
}
