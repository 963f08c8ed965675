// The state of the interface, and what the player can do to it.
import unicode
import ./box { Key }
import ./game { Game }
import ./notebook { Gloss, Notebook, Spot }
import ./script { Group }
import ./tablet { Line, Tablet }
import ./tray { Tray }

// The list of signs may have several sheets. `turns` is how many she has turned, less any turned
// back.
pub type Page = letter | tablets | signs(turns: Int) | ending(Key)

// Where her work is kept, or why it can't be.
pub type Storage = memory | file | failing(Text)

// A change to the ink: the notebook as it was before, and where she was. Ties can move a group
// along its line, so her place is kept as the number of signs before it.
pub data Change { earlier: Frozen<Notebook>, tablet: Size, line: Size, first_sign: Size }

pub data Desk {
  game: Game,
  storage: Storage = :memory,
  page: Page = :letter,
  // This is on a group, or on a broken line's gap, which comes after its last group.
  cursor: Spot = Spot { tablet: 0, line: 0, position: 0 },
  // The guess that she's typing at the cursor, which isn't in the notebook yet.
  open_guess: Text? = none,
  // The tray of each gap, by line, which holds the text there. A gap has one while she's choosing
  // in it, and for as long as it has text.
  trays: Map<Size, Tray> = Map(),
  // The changes of this sitting that she hasn't taken back, with the latest last.
  changes: List<Change> = [],
  // The reply to her last key, if it needed one.
  notice: Text = "",
  is_asked_to_quit: Bool = false,
}

// Returns the tray that's open at the cursor.
pub fn Desk.tray(self) -> read Tray? {
  if @is_in_gap() { @trays.get(@cursor.line) } else { none }
}

// True if she's neither typing a guess nor choosing from a tray.
pub fn Desk.is_browsing(self) -> Bool { @open_guess is none and @tray() is none }

// The text in a line's gap, whether she's there or not.
pub fn Desk.gap_text(self, row: Size) -> Str {
  if @trays.get(row) is some(open) { open.query } else { "" }
}

pub spec fn Desk.has_same_gap_texts(self, before: Desk) -> Bool {
  every row: Size { @gap_text(row) == before.gap_text(row) }
}

// Returns the topmost gap whose text holds up the verdict. Once she has won, none does.
pub fn Desk.unfinished_gap(self) -> Size? {
  claim (result is none) == (@game.key is not none or @has_clear_gaps())
  claim if result is some(row) {
    row < @game.box.broken.lines.size and not @gap_text(row).is_blank()
  }

  if @game.key is not none { return none }
  for row in 0..@game.box.broken.lines.size {
    if not @gap_text(row).is_blank() { return row }
  }

  none
}

// True if no gap has any text but spaces.
pub spec fn Desk.has_clear_gaps(self) -> Bool {
  every row in 0..@game.box.broken.lines.size { @gap_text(row).is_blank() }
}

// True if the gap has all the text that it had, or she was there and a group was pressed in for it.
pub spec fn Desk.has_kept_text(self, before: Desk, row: Size) -> Bool {
  @gap_text(row).starts_with(before.gap_text(row))
    or (before.is_in_gap_of(row) and @has_pressed_one(before, row))
}

// In an unspaced game a tie may join the new group to the last, so it's the signs that are counted.
pub spec fn Desk.has_pressed_one(self, before: Desk, row: Size) -> Bool {
  added = @pressed_count(row) - before.pressed_count(row)
  if @game.is_unspaced { added > 0 } else { added == 1 }
}

spec fn Desk.pressed_count(self, row: Size) -> Int {
  groups = @game.restoration.get(row) else return 0
  if @game.is_unspaced { script.signs_of(groups).size } else { groups.size }
}

pub spec fn Desk.is_in_gap_of(self, row: Size) -> Bool { @is_in_gap() and @cursor.line == row }

pub fn Desk.is_in_gap(self) -> Bool { @group() is none }

// Returns none in a gap.
pub fn Desk.group(self) -> Group? { @game.group_at(@cursor) }

pub fn Desk.gloss(self) -> Gloss { @game.gloss_at(@cursor) }

fn Desk.tablet(self) -> Tablet { @game.tablets[@cursor.tablet] }

fn last_position(line: Line) -> Size {
  if line.is_broken { line.groups.size } else { line.groups.size - 1 }
}

// Goes forward or back through the tablets, and wraps around.
pub fn Desk.turn(edit self, step: Int) {
  count = @game.tablets.size
  @cursor = Spot { tablet: (@cursor.tablet + step).floor_mod(count), line: 0, position: 0 }
}

// Moves up or down, and stops at the tablet's edge. From a gap, it goes to the end of the line.
pub fn Desk.move_by_line(edit self, step: Int) {
  row = @cursor.line + step
  line = @tablet().lines.get(row) else return
  end = last_position(line)
  position = if @is_in_gap() { end } else { min(@cursor.position, end) }
  @cursor = Spot { ..@cursor, line: row, position }
}

// Moves through the groups in reading order, and stops at the tablet's first and last.
fn Desk.move_by_group(edit self, step: Int) {
  var stops = List<Spot>()
  for row, line in @tablet().lines {
    for position in 0..=last_position(line) { stops.push(Spot { ..@cursor, line: row, position }) }
  }

  here = stops.find(@cursor) else panic("the cursor is off the tablet")
  if stops.get(here + step) is some(next) { @cursor = next }
}

// Returns every spot where the surviving signs make the group under the cursor.
pub fn Desk.copies(self) -> List<Spot> {
  cells = @game.readings().flat_map(read_as => read_as.cells())
  cells.filter(cell => cell.group == @group() and not cell.is_restored).map(cell => cell.spot)
}

// Goes to the next tablet that has this group, and wraps around.
pub fn Desk.follow(edit self) {
  copies = @copies()
  @cursor = copies.first_where(spot => spot.tablet > @cursor.tablet) else copies.first() else return
}

pub type TieChange = tie | untie

// The cursor stays with its group's first sign, and so does a half-typed guess.
pub fn Desk.change_ties(edit self, change: TieChange) {
  claim @game.has_same_work(old @game)
  claim if fails { identical(self, old self) }
  claim @has_same_gap_texts(old self)

  first_sign = @game.line_at(@cursor).first_sign(@cursor.position)
  count = match change {
    :tie => @game.tie(@cursor)
    :untie => @game.untie(@cursor)
  }

  @cursor.position = @game.line_at(@cursor).position_of(first_sign)
  if count > 0 {
    @notice = "{count.with_noun("guess is", "guesses are")} set aside. "
      + "A guess comes back when its signs are one group again."
  }

  // Keeping a blank guess would erase one that has just come back.
  if @open_guess is some(words) and words.is_blank() and @gloss() is :ink(_) { @open_guess = none }
}

// Typing starts a new guess, as it would in a spreadsheet. In a gap, it searches the tray.
pub fn Desk.type_text(edit self, text: Str) {
  claim identical(@game.notebook, old @game.notebook) and @cursor == old @cursor
  claim if old @open_guess is some(words) {
    @open_guess is some(longer) and longer.starts_with(words)
  }

  // **Typing presses a group in only for a word that she had typed.**
  claim identical(@game.restoration, old @game.restoration)
    or ((old self).tray() is some(open) and not open.query.is_blank())

  claim every row: Size { @has_kept_text(old self, row) }

  if @is_browsing() and text.is_blank() { return }
  if @is_in_gap() { return @type_in_gap(text) }
  @open_guess = (@open_guess.take() else "") + on_one_line(text)
}

fn Desk.type_in_gap(edit self, text: Str) {
  // A space goes in first, so that it stays with its word if the group is refused.
  open = @trays.get(@cursor.line) else Tray {}
  @trays[@cursor.line] = Tray { query: open.query + on_one_line(text) }
  if text == " " and open.is_whole_word(@game) { @press_chosen(@cursor.line, open) }
}

fn on_one_line(text: Str) -> Text {
  var line = ""
  for c in text.chars {
    line.push_char(if c.is_unsafe_to_print() { ' ' } else { c })
  }

  line
}

// Opens the words that already show, or the tray, or else accepts what's open.
pub fn Desk.enter(edit self) {
  claim every row: Size { @has_kept_text(old self, row) }

  if @is_in_gap() { return @enter_in_gap() }
  if @open_guess is none { @open_guess = @gloss().words() } else { @keep_guess() }
}

fn Desk.enter_in_gap(edit self) {
  open = copy @tray() else {
    @trays[@cursor.line] = Tray {}
    return
  }

  // If the group is refused, the tray stays open only to keep her text.
  if open.query.is_empty() { @close_tray(@cursor.line) }
  @press_chosen(@cursor.line, open)
}

// The group takes the place of the gap's text, unless it's refused.
fn Desk.press_chosen(edit self, row: Size, open: Tray) {
  group = open.chosen(@game) else return
  @game.press(row, group)
  @close_tray(row)
}

// The gap's text goes with it.
fn Desk.close_tray(edit self, row: Size) { _ = @trays.swap_remove(row) }

pub fn Desk.backspace(edit self) {
  if @is_in_gap() { return @backspace_in_gap() }
  @open_guess = without_last(if @open_guess is some(words) { words } else { @gloss().words() })
}

fn Desk.backspace_in_gap(edit self) {
  open = @tray() else return @game.smooth(@cursor.line)
  @leave_text(without_last(open.query))
}

// Leaves this text in the gap at the cursor, with its first match highlighted. With no text, the
// tray closes.
fn Desk.leave_text(edit self, take query: Text) {
  if query.is_empty() { @close_tray(@cursor.line) } else { @trays[@cursor.line] = Tray { query } }
}

fn without_last(text: Str) -> Text {
  unicode.first_graphemes(text, unicode.grapheme_count(text) - 1)
}

// Left and Right move through the tray while it's open.
pub fn Desk.move_sideways(edit self, step: Int) {
  if @is_in_gap() and edit @trays.get(@cursor.line) is some(open) { return open.move(@game, step) }
  @keep_typed_text()
  @move_by_group(step)
}

// Inks her open guess, or leaves her text in its gap, so that the cursor can move.
pub fn Desk.keep_typed_text(edit self) {
  claim @has_same_gap_texts(old self)

  if @is_in_gap() { @leave_text(@gap_text(@cursor.line)) } else { @keep_guess() }
}

fn Desk.keep_guess(edit self) {
  if @open_guess.take() is some(words) { @game.write(@cursor, words) }
}

// Drops whatever she was typing.
pub fn Desk.cancel(edit self) {
  if @is_in_gap() { @close_tray(@cursor.line) } else { @open_guess = none }
}

pub fn Desk.erase(edit self) {
  if @is_in_gap() { return @erase_in_gap() }

  @open_guess = none
  if @gloss() is :draft(_) {
    @notice = "That's only a draft. Type over it, or erase it where it's in ink."
  }

  @game.write(@cursor, "")
}

// Clears the gap's text, or takes out its last group if it has none.
fn Desk.erase_in_gap(edit self) {
  had_text = not @gap_text(@cursor.line).is_empty()
  @close_tray(@cursor.line)
  if not had_text { @game.smooth(@cursor.line) }
}

// True if the only new change has the notebook and the place of `before`.
pub spec fn Desk.has_noted(self, before: Desk) -> Bool {
  change = @changes.last() else return false
  @changes[..@changes.size - 1] == before.changes
    and change.earlier.value == before.game.notebook
    and change.tablet == before.cursor.tablet
    and change.line == before.cursor.line
    and before.line_of(change) is some(line)
    and change.first_sign == line.signs_before(before.cursor.position)
}

// True if her guesses are as they were before the change, and the cursor is where she made it.
pub spec fn Desk.is_back_before(self, change: Change) -> Bool {
  @game.notebook.has_same_guesses(change.earlier.value)
    and @cursor.tablet == change.tablet
    and @cursor.line == change.line
    and @line_of(change) is some(line)
    and line.has_sign_at(change.first_sign, @cursor.position)
}

spec fn Desk.line_of(self, change: Change) -> Line? {
  (try @game.tablets.get(change.tablet)).lines.get(change.line)
}

// Notes what a key did at this spot, unless it left the notebook as it was.
pub fn Desk.note_change(edit self, take earlier: Notebook, spot: Spot) {
  if @game.notebook == earlier { return }

  first_sign = @game.line_at(spot).first_sign(spot.position)
  @changes.push(Change {
    earlier: Frozen.of(earlier),
    tablet: spot.tablet,
    line: spot.line,
    first_sign,
  })
}

// Cancels the guess that she's typing, or else takes back her latest change to the ink.
pub fn Desk.take_back(edit self) {
  claim @has_same_gap_texts(old self)

  if @open_guess.take() is not none { return }

  change = @changes.last() else {
    @notice = "Nothing to take back."
    return
  }

  @game.put_back(change.earlier.value)

  // If she's in a gap, its text stays there.
  @keep_typed_text()
  position = @game.tablets[change.tablet].lines[change.line].position_of(change.first_sign)
  @cursor = Spot { tablet: change.tablet, line: change.line, position }
  _ = @changes.pop()
  @notice = "Taken back."
}

// Asks for the verdict, unless there's text in a gap that Space wouldn't press in. After she has
// won, this shows the ending again.
pub fn Desk.submit(edit self) {
  claim if old @game.key is none {
    (@game.key is not none)
      == (@game.box.is_mended_by(@game.restoration, @game.is_unspaced) and @has_clear_gaps())
  }

  claim @has_clear_gaps() or @game.attempts == old @game.attempts
  claim every row: Size {
    @gap_text(row) == (old self).gap_text(row) or @has_pressed_one(old self, row)
  }

  claim if (old self).has_clear_gaps() {
    @has_clear_gaps() and @game.restoration == old @game.restoration
  }

  // A tray keeps the group that she has highlighted until its word has been pressed in.
  if not @is_in_gap() { @keep_guess() }
  @press_whole_words()

  if @unfinished_gap() is some(row) {
    @go_to_gap(row)
    @notice = "The curator will wait until you press this text in or clear it."
    return
  }

  @keep_typed_text()
  if @game.key is none { @game.submit() }
  if @game.key is some(key) {
    @page = :ending(key)
  } else {
    @notice = "The curator tries it against the imprint, and shakes her head. It doesn't fit yet."
  }
}

// Does what Space would in each gap. If a group is refused, its text stays.
fn Desk.press_whole_words(edit self) {
  claim identical(@game.notebook, old @game.notebook) and identical(@game.key, old @game.key)
  claim @game.attempts == old @game.attempts
  claim if (old self).has_clear_gaps() { identical(self, old self) }
  claim every row: Size {
    @trays.get(row) == (old @trays).get(row)
      or (not @trays.has(row) and @has_pressed_one(old self, row))
  }

  for at in 0..@game.box.broken.lines.size {
    invariant every row: Size {
      (@trays.get(row) == (old @trays).get(row)
          and @pressed_count(row) == (old self).pressed_count(row))
        or (row < at and not @trays.has(row) and @has_pressed_one(old self, row))
    }

    open = copy @trays.get(at) else continue
    if open.is_whole_word(@game) {
      @press_chosen(at, open) catch _ {}
    }
  }
}

// If she's there already, her tray stays as it is.
fn Desk.go_to_gap(edit self, row: Size) {
  last = @game.box.intact.size
  gap = Spot { tablet: last, line: row, position: @game.tablets[last].lines[row].groups.size }
  if @cursor == gap { return }
  @keep_typed_text()
  @cursor = gap
}

// Asks her to confirm if quitting would lose some of her work. If she isn't asked, she may go.
pub fn Desk.ask_before_quitting(edit self) {
  // **With no file, she's asked before any work on an unfinished game is lost.**
  claim if not @is_asked_to_quit and @storage is :memory and @game.key is none {
    @game.notebook.guesses.is_empty()
      and @game.ties.is_empty()
      and @game.restoration.all(groups => groups.is_empty())
      and (if @open_guess is some(words) { words.is_blank() } else { true })
      and every row: Size { @gap_text(row).is_empty() }
  }

  // **With a file, she's asked just when she's typing other words over her ink.**
  claim if @storage is not :memory {
    @is_asked_to_quit == match (@open_guess, @gloss()) {
      (some(words), :ink(inked)) => unicode.trim(words) != inked
      else => false
    }
  }

  // Asking changes nothing else, so she can play on.
  claim identical(self, Desk { ..old self, is_asked_to_quit: @is_asked_to_quit })

  has_work = not @game.notebook.guesses.is_empty()
    or not @game.ties.is_empty()
    or @game.restoration.any(groups => groups.size > 0)
    or (@open_guess is some(words) and not words.is_blank())
    or @trays.any((_, open) => not open.query.is_empty())
  @is_asked_to_quit = if @storage is :memory {
    has_work and @game.key is none
  } else {
    @open_guess is some(words) and @gloss() is :ink(inked) and unicode.trim(words) != inked
  }
}

// A half-typed guess is kept only where there's no ink, since she'd have no way to take it back.
pub fn Desk.prepare_last_save(edit self) {
  // **Stopping leaves all her ink as it was,** and in its order.
  spec earlier = old @game.notebook.guesses
  claim earlier.size <= @game.notebook.guesses.size
    and @game.notebook.guesses[..earlier.size] == earlier

  // **Over a draft or nothing, what she was typing is kept.**
  claim if succeeds and old @open_guess is some(words) and (old self).gloss() is not :ink(_) {
    unicode.trim(words).is_empty() or @game.has_spread(@cursor, unicode.trim(words))
  }

  if @open_guess is some(words) and @gloss() is not :ink(_) { @game.write(@cursor, words) }
}
