// The state of the interface, and what the player can do to it.
import unicode
import ./box { Key }
import ./game { Game }
import ./notebook { Gloss, Notebook, Spot }
import ./script { Group }
import ./tablet { Line, Tablet }
import ./tray { Tray }

// While she's writing, her words aren't in the notebook yet. She writes only under a group, and
// chooses only in a gap.
pub type Mode = browsing | writing(Text) | choosing(Tray)

// The list of signs may have several sheets. `turns` is how many she has turned, less any turned
// back.
pub type Page = letter | tablets | signs(turns: Int) | ending(Key)

// Where her work is kept, or why it can't be.
pub type Storage = memory | file | failing(Text)

// A change to the ink: the notebook as it was before, and where she was. Ties can move a group
// along its line, so her place is kept as the number of signs before it.
pub data Change { earlier: Frozen<Notebook>, tablet: Size, line: Size, first_sign: Size }

pub data Desk {
  game: Game,
  storage: Storage = :memory,
  page: Page = :letter,
  // This is on a group, or on a broken line's gap, which comes after its last group.
  cursor: Spot = Spot { tablet: 0, line: 0, position: 0 },
  mode: Mode = :browsing,
  // The text in each gap that she has moved away from, by line. The open tray holds its own.
  waiting: Map<Size, Text> = Map(),
  // The changes of this sitting that she hasn't taken back, with the latest last.
  changes: List<Change> = [],
  // The reply to her last key, if it needed one.
  notice: Text = "",
  is_asked_to_quit: Bool = false,
}

// True if she writes only under a group and chooses only in a gap, and no text is left waiting in
// the gap that she's in. That's so of a new desk, and each key keeps it so.
pub spec fn Desk.is_settled(self) -> Bool {
  if @group() is none {
    @mode is not :writing(_) and not @waiting.has(@cursor.line)
  } else {
    @mode is not :choosing(_)
  }
}

pub proof fn new_desk_is_settled(game: Game, storage: Storage, page: Page) {
  claim Desk { game, storage, page }.is_settled()
}

// Opens a game from a file, with the text that she left in its gaps.
pub fn Desk.reopened(game: Game, waiting: Map<Size, Text>) -> Desk {
  claim result.is_settled()

  var state = Desk { game, storage: :file, page: :tablets, waiting }
  state.resume()
  state
}

// Returns the tray as it would be if she were in a line's gap.
fn Desk.tray_at(self, row: Size) -> Tray {
  if @mode is :choosing(open) and @cursor.line == row {
    open
  } else {
    Tray { query: @gap_text(row) }
  }
}

// The text in a line's gap, whether she's there or not.
pub fn Desk.gap_text(self, row: Size) -> Str {
  if @mode is :choosing(open) and @cursor.line == row {
    open.query
  } else {
    @waiting.get(row) else ""
  }
}

// Returns the topmost gap whose text holds up the verdict. Once she has won, none does.
pub fn Desk.unfinished_gap(self) -> Size? {
  claim (result is none) == (@game.key is not none or @has_clear_gaps())
  claim if result is some(row) {
    row < @game.box.broken.lines.size and not @gap_text(row).is_blank()
  }

  if @game.key is not none { return none }
  for row in 0..@game.box.broken.lines.size {
    if not @gap_text(row).is_blank() { return row }
  }

  none
}

// True if no gap has any text but spaces.
pub spec fn Desk.has_clear_gaps(self) -> Bool {
  every row in 0..@game.box.broken.lines.size { @gap_text(row).is_blank() }
}

// True if the gap has all the text that it had, or she was there and a group was pressed in for it.
pub spec fn Desk.has_kept_text(self, before: Desk, row: Size) -> Bool {
  @gap_text(row).starts_with(before.gap_text(row))
    or (before.is_in_gap(row) and @has_pressed_one(before, row))
}

// In an unspaced game a tie may join the new group to the last, so it's the signs that are counted.
pub spec fn Desk.has_pressed_one(self, before: Desk, row: Size) -> Bool {
  added = @pressed_count(row) - before.pressed_count(row)
  if @game.is_unspaced { added > 0 } else { added == 1 }
}

spec fn Desk.pressed_count(self, row: Size) -> Int {
  groups = @game.restoration.get(row) else return 0
  if @game.is_unspaced { script.signs_of(groups).size } else { groups.size }
}

pub spec fn Desk.is_in_gap(self, row: Size) -> Bool { @group() is none and @cursor.line == row }

// Returns none in a gap.
pub fn Desk.group(self) -> Group? { @game.group_at(@cursor) }

pub fn Desk.gloss(self) -> Gloss { @game.gloss_at(@cursor) }

fn Desk.tablet(self) -> Tablet { @game.tablets[@cursor.tablet] }

fn last_position(line: Line) -> Size {
  if line.is_broken { line.groups.size } else { line.groups.size - 1 }
}

// Goes forward or back through the tablets, and wraps around.
pub fn Desk.turn(edit self, step: Int) {
  count = @game.tablets.size
  @cursor = Spot { tablet: (@cursor.tablet + step).floor_mod(count), line: 0, position: 0 }
}

// Moves up or down, and stops at the tablet's edge. From a gap, it goes to the end of the line.
pub fn Desk.move_by_line(edit self, step: Int) {
  row = @cursor.line + step
  line = @tablet().lines.get(row) else return
  end = last_position(line)
  position = if @group() is none { end } else { min(@cursor.position, end) }
  @cursor = Spot { ..@cursor, line: row, position }
}

// Moves through the groups in reading order, and stops at the tablet's first and last.
fn Desk.move_by_group(edit self, step: Int) {
  var stops = List<Spot>()
  for row, line in @tablet().lines {
    for position in 0..=last_position(line) { stops.push(Spot { ..@cursor, line: row, position }) }
  }

  here = stops.find(@cursor) else panic("the cursor is off the tablet")
  if stops.get(here + step) is some(next) { @cursor = next }
}

// Returns every spot where the surviving signs make the group under the cursor.
pub fn Desk.copies(self) -> List<Spot> {
  cells = @game.readings().flat_map(read_as => read_as.cells())
  cells.filter(cell => cell.group == @group() and not cell.is_restored).map(cell => cell.spot)
}

// Goes to the next tablet that has this group, and wraps around.
pub fn Desk.follow(edit self) {
  copies = @copies()
  @cursor = copies.first_where(spot => spot.tablet > @cursor.tablet) else copies.first() else return
}

pub type TieChange = tie | untie

// The cursor stays with its group's first sign, and so does a half-typed guess.
pub fn Desk.change_ties(edit self, change: TieChange) {
  claim @game.has_same_work(old @game)
  claim if fails { identical(self, old self) }
  claim if (old self).is_settled() {
    @is_settled() and every row: Size { @gap_text(row) == (old self).gap_text(row) }
  }

  first_sign = @game.line_at(@cursor).first_sign(@cursor.position)
  count = match change {
    :tie => @game.tie(@cursor)
    :untie => @game.untie(@cursor)
  }

  @cursor.position = @game.line_at(@cursor).position_of(first_sign)
  if count > 0 {
    @notice = "{count.with_noun("guess is", "guesses are")} set aside. "
      + "A guess comes back when its signs are one group again."
  }

  // Keeping a blank guess would erase one that has just come back.
  if @mode is :writing(words) and words.is_blank() and @gloss() is :ink(_) { @mode = :browsing }
}

// Typing starts a new guess, as it would in a spreadsheet. In a gap, it searches the tray.
pub fn Desk.type_text(edit self, text: Str) {
  claim identical(@game.notebook, old @game.notebook) and @cursor == old @cursor
  claim if old @mode is :writing(words) { @mode is :writing(longer) and longer.starts_with(words) }

  // **Typing presses a group in only for a word that she had typed.**
  claim identical(@game.restoration, old @game.restoration)
    or (old @mode is :choosing(open) and not open.query.is_blank())

  claim if (old self).is_settled() {
    @is_settled() and every row: Size { @has_kept_text(old self, row) }
  }

  if @mode is :browsing {
    if text.is_blank() { return }
    @mode = if @group() is none { :choosing(Tray {}) } else { :writing("") }
  }

  if edit @mode is :writing(words) { words.add(on_one_line(text)) }
  if copy @mode is :choosing(open) {
    // A space goes in first, so that it stays with its word if the group is refused.
    @mode = :choosing(Tray { query: open.query + on_one_line(text) })
    if text == " " and open.is_whole_word(@game) { @press_chosen(open) }
  }
}

fn on_one_line(text: Str) -> Text {
  var line = ""
  for c in text.chars {
    line.push_char(if c.is_unsafe_to_print() { ' ' } else { c })
  }

  line
}

// Opens the words that already show, or the tray, or else accepts what's open.
pub fn Desk.enter(edit self) {
  claim if (old self).is_settled() {
    @is_settled() and every row: Size { @has_kept_text(old self, row) }
  }

  match copy @mode {
    :browsing => @mode = if @group() is none {
      :choosing(Tray {})
    } else {
      :writing(@gloss().words())
    }
    :writing(_) => @finish()
    :choosing(open) => {
      // If the group is refused, the tray stays open only to keep her text.
      if open.query.is_empty() { @mode = :browsing }
      @press_chosen(open)
    }
  }
}

fn Desk.press_chosen(edit self, open: Tray) {
  group = open.chosen(@game) else return
  @game.press(@cursor.line, group)
  @mode = :browsing
}

pub fn Desk.backspace(edit self) {
  match @mode {
    :browsing if @group() is none => @game.smooth(@cursor.line)
    :browsing => @mode = :writing(without_last(@gloss().words()))
    :writing(words) => @mode = :writing(without_last(words))
    :choosing(open) => {
      query = without_last(open.query)
      @mode = if query.is_empty() { :browsing } else { :choosing(Tray { query }) }
    }
  }
}

fn without_last(text: Str) -> Text {
  unicode.first_graphemes(text, unicode.grapheme_count(text) - 1)
}

// Left and Right move through the tray while it's open.
pub fn Desk.move_sideways(edit self, step: Int) {
  if edit @mode is :choosing(open) { return open.move(@game, step) }
  @finish()
  @move_by_group(step)
}

// Keeps whatever she was typing, so that the cursor can move.
pub fn Desk.finish(edit self) {
  claim @mode is :browsing
  claim if (old self).is_settled() {
    every row: Size { @gap_text(row) == (old self).gap_text(row) }
  }

  match replace(edit @mode, :browsing) {
    :browsing => {}
    :writing(words) => @game.write(@cursor, words)
    :choosing(open) => if not open.query.is_empty() { @waiting[@cursor.line] = open.query }
  }
}

// Opens the tray again if the cursor is in a gap where she left some text.
pub fn Desk.resume(edit self) {
  claim identical(@game, old @game) and @cursor == old @cursor
  claim if old @mode is :browsing or (old self).is_settled() {
    @is_settled() and every row: Size { @gap_text(row) == (old self).gap_text(row) }
  }

  if @group() is none and @waiting.swap_remove(@cursor.line) is some(query) {
    @mode = :choosing(Tray { query })
  }
}

fn Desk.has_query(self) -> Bool { @mode is :choosing(open) and not open.query.is_empty() }

pub fn Desk.erase(edit self) {
  had_query = @has_query()
  @mode = :browsing
  if had_query { return }
  if @group() is none { return @game.smooth(@cursor.line) }
  if @gloss() is :draft(_) {
    @notice = "That's only a draft. Type over it, or erase it where it's in ink."
  }

  @game.write(@cursor, "")
}

// True if the only new change has the notebook and the place of `before`.
pub spec fn Desk.has_noted(self, before: Desk) -> Bool {
  change = @changes.last() else return false
  @changes[..@changes.size - 1] == before.changes
    and change.earlier.value == before.game.notebook
    and change.tablet == before.cursor.tablet
    and change.line == before.cursor.line
    and before.line_of(change) is some(line)
    and change.first_sign == line.signs_before(before.cursor.position)
}

// True if her guesses are as they were before the change, and the cursor is where she made it.
pub spec fn Desk.is_back_before(self, change: Change) -> Bool {
  @game.notebook.has_same_guesses(change.earlier.value)
    and @cursor.tablet == change.tablet
    and @cursor.line == change.line
    and @line_of(change) is some(line)
    and line.has_sign_at(change.first_sign, @cursor.position)
}

spec fn Desk.line_of(self, change: Change) -> Line? {
  (try @game.tablets.get(change.tablet)).lines.get(change.line)
}

// Notes what a key did at this spot, unless it left the notebook as it was.
pub fn Desk.note_change(edit self, take earlier: Notebook, spot: Spot) {
  if @game.notebook == earlier { return }

  first_sign = @game.line_at(spot).first_sign(spot.position)
  @changes.push(Change {
    earlier: Frozen.of(earlier),
    tablet: spot.tablet,
    line: spot.line,
    first_sign,
  })
}

// Cancels the guess that she's typing, or else takes back her latest change to the ink.
pub fn Desk.take_back(edit self) {
  claim if (old self).is_settled() {
    (@mode is :browsing or @is_settled())
      and every row: Size { @gap_text(row) == (old self).gap_text(row) }
  }

  if @mode is :writing(_) {
    @mode = :browsing
    return
  }

  change = @changes.last() else {
    @notice = "Nothing to take back."
    return
  }

  @game.put_back(change.earlier.value)

  // If she's in a gap, its text stays there.
  @finish()
  position = @game.tablets[change.tablet].lines[change.line].position_of(change.first_sign)
  @cursor = Spot { tablet: change.tablet, line: change.line, position }
  _ = @changes.pop()
  @notice = "Taken back."
}

// Asks for the verdict, unless there's text in a gap that Space wouldn't press in. After she has
// won, this shows the ending again.
pub fn Desk.submit(edit self) {
  claim if (old self).is_settled() and old @game.key is none {
    (@game.key is not none)
      == (@game.box.is_mended_by(@game.restoration, @game.is_unspaced) and @has_clear_gaps())
  }

  claim if (old self).is_settled() { @mode is :browsing or @is_settled() }
  claim if (old self).is_settled() { @has_clear_gaps() or @game.attempts == old @game.attempts }
  claim if (old self).is_settled() {
    every row: Size {
      @gap_text(row) == (old self).gap_text(row) or @has_pressed_one(old self, row)
    }
  }

  claim if (old self).is_settled() and (old self).has_clear_gaps() {
    @has_clear_gaps() and @game.restoration == old @game.restoration
  }

  // These are taken first, since closing a tray forgets which group she had highlighted.
  trays = List.filled_by(@game.box.broken.lines.size, row => @tray_at(row))
  @finish()
  @press_whole_words(trays)

  if @unfinished_gap() is some(row) {
    @go_to_gap(row, trays[row])
    @notice = "The curator will wait until you press this text in or clear it."
    return
  }

  if @game.key is none { @game.submit() }
  if @game.key is some(key) {
    @page = :ending(key)
  } else {
    @notice = "The curator tries it against the imprint, and shakes her head. It doesn't fit yet."
  }
}

// Does what Space would in each gap, once she has left them. If a group is refused, its text stays.
fn Desk.press_whole_words(edit self, trays: [Tray]) {
  claim identical(@game.notebook, old @game.notebook) and identical(@game.key, old @game.key)
  claim @game.attempts == old @game.attempts
  claim if trays.all(open => open.query.is_blank()) { identical(self, old self) }
  claim every row: Size {
    @waiting.get(row) == (old @waiting).get(row)
      or (not @waiting.has(row) and @has_pressed_one(old self, row))
  }

  for at, open in trays {
    invariant every row: Size {
      (@waiting.get(row) == (old @waiting).get(row)
          and @pressed_count(row) == (old self).pressed_count(row))
        or (row < at and not @waiting.has(row) and @has_pressed_one(old self, row))
    }

    if not open.is_whole_word(@game) { continue }
    group = open.chosen(@game) else continue
    @game.press(at, group) catch _ { continue }
    _ = @waiting.swap_remove(at)
  }
}

fn Desk.go_to_gap(edit self, row: Size, open: Tray) {
  last = @game.box.intact.size
  @cursor = Spot { tablet: last, line: row, position: @game.tablets[last].lines[row].groups.size }
  _ = @waiting.swap_remove(row)
  @mode = :choosing(open)
}

// Returns true if she may go, and otherwise asks her to confirm that she wants to lose her work.
pub fn Desk.leave(edit self) -> Bool {
  // **With no file, she's asked before any work on an unfinished game is lost.**
  claim if result and @storage is :memory and @game.key is none {
    @game.notebook.guesses.is_empty()
      and @game.ties.is_empty()
      and @game.restoration.all(groups => groups.is_empty())
      and (if @mode is :writing(words) { words.is_blank() } else { true })
      and every row: Size { @gap_text(row).is_empty() }
  }

  // **With a file, she's asked just when she's typing other words over her ink.**
  claim if @storage is not :memory {
    result == match (@mode, @gloss()) {
      (:writing(words), :ink(inked)) => unicode.trim(words) == inked
      else => true
    }
  }

  // Asking changes nothing else, so she can play on.
  claim identical(self, Desk { ..old self, is_asked_to_quit: not result })

  has_work = not @game.notebook.guesses.is_empty()
    or not @game.ties.is_empty()
    or @game.restoration.any(groups => groups.size > 0)
    or (@mode is :writing(words) and not words.is_blank())
    or @has_query()
    or not @waiting.is_empty()
  @is_asked_to_quit = if @storage is :memory {
    has_work and @game.key is none
  } else {
    @mode is :writing(words) and @gloss() is :ink(inked) and unicode.trim(words) != inked
  }

  not @is_asked_to_quit
}

// Gets the desk ready for its last save. A half-typed guess is kept only where there's no ink,
// since she'd have no way to take it back.
pub fn Desk.close(edit self) {
  // **Stopping leaves all her ink as it was,** and in its order.
  spec earlier = old @game.notebook.guesses
  claim earlier.size <= @game.notebook.guesses.size
    and @game.notebook.guesses[..earlier.size] == earlier

  // **Over a draft or nothing, what she was typing is kept.**
  claim if succeeds and old @mode is :writing(words) and (old self).gloss() is not :ink(_) {
    unicode.trim(words).is_empty() or @game.has_spread(@cursor, unicode.trim(words))
  }

  if @mode is :writing(words) and @gloss() is not :ink(_) { @game.write(@cursor, words) }
}
