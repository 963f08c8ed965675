// These tests press any keys in the gaps of box 1, and follow the player's text in a plain model.
import unicode
import extra/tui { Event, Key, Mods }
import ./box
import ./desk { Desk }
import ./game { Game }
import ./keys { handle }
import ./places { Spot }
import ./scholar
import ./script { Group }
import ./tray { Tray }

// Every group is read rightly, some in a phrase, except that the baker is left unread. The group
// for "from" has a later guess as well.
fn deciphered() -> Game {
  var current = scholar.read_rightly(1)
  for guess in copy current.notebook.guesses {
    spot = current.spot_of(guess.anchor)
    match guess.words {
      "baker" => current.write(spot, "")
      "wool" => current.write(spot, "Bales of wool")
      "total" => current.write(spot, "in all")
      else => {}
    }
  }

  from = game.every_cell(current).first_where(cell => cell.gloss == :draft("from"))
    else panic("she has read from")
  current.write(from.spot, "via")
  current
}

table Word | text: Str {
  sign     | "18"
  signless | "90"
  spelled  | "fifty-four"
  goods    | "wool"
  synonym  | "Fleece"
  phrase   | "bales of"
  link     | "from"
  slip     | "frm"
  unread   | "baker"
  dash     | "-"
  doubt    | "?"
  wide     | "漢"
}

// Returns the guess that a number or a single known word means the same as.
table same_as(word: Str) -> Str? {
  "fifty-four" => "54"
  "fleece"     => "bales of wool"
  "-"          => "less"
  else         => none
}

// Returns true if a guess accounts for all of the text, so that its group can take the text's
// place.
fn covers(guess: Str, text: Str) -> Bool {
  (words, bare) = (guess.lower_ascii(), text.lower_ascii().trim_chars(ascii_set("? ")))
  if bare.is_empty() {
    words.contains(text)
  } else {
    is_whole = bare.replace("?", "").words().list().join(" ") == words
    is_whole or words.contains(bare) or same_as(bare) == words
  }
}

fn is_covered(state: Desk, group: Group, text: Str) -> Bool {
  state.game.notebook.guesses.any(guess => guess.group == group and covers(guess.words, text))
}

table Command | key: Key   | mods: Mods {
  up          | :up        | :plain
  down        | :down      | :plain
  left        | :left      | :plain
  right       | :right     | :plain
  home        | :home      | :plain
  list        | :char('g') | :ctrl
  submit      | :char('r') | :ctrl
  everywhere  | :char('e') | :ctrl
  take_back   | :char('o') | :ctrl
  quit        | :char('q') | :ctrl
}

type Step =
  | keyed(Word)
  | pasted(Word)
  | space
  | enter
  | backspace
  | escape
  | delete
  | fill_line
  | command(Command)
  | visit_tablet
  | read_letter

fn keystrokes(text: Str) -> List<Event> { text.char_list().map(c => Event.key(:char(c), :plain)) }

fn Step.events(self) -> List<Event> {
  match self {
    :keyed(word) => keystrokes(word.text)
    :pasted(word) => [:paste(" {word.text}")]
    :space => keystrokes(" ")
    :enter => [:key(:enter, :plain)]
    :backspace => [:key(:backspace, :plain)]
    :escape => [:key(:escape, :plain)]
    :delete => [:key(:delete, :plain)]
    :fill_line => keystrokes("1 ".repeat(9))
    :command(which) => [:key(which.key, which.mods)]
    :visit_tablet => [:key(:tab, :plain), :key(:tab, :shift)]
    :read_letter => [:key(:function(1), :plain), :key(:escape, :plain)]
  }
}

fn is_in_gap(state: Desk) -> Bool { state.page is :tablets and state.group() is none }

fn typed_in_gap(state: Desk) -> Text {
  if state.tray() is some(open) { open.query } else { "" }
}

// Returns what a gap should hold after an event that presses no group in.
fn edited(text: Str, event: Event) -> Text {
  match event {
    :key(:char(c), :plain) => "{text}{c}"
    :paste(more) => text + more
    :key(:backspace, _) => unicode.first_graphemes(text, text.char_count() - 1)
    :key(:escape | :delete, _) => ""
    else => text
  }
}

// Sends an event to the gap under the cursor, which should hold `text`, and brings that up to date.
fn handle_in_gap(edit state: Desk, event: Event, edit text: Text) {
  // The tray is opened first, since a closed one ignores a space and takes ? as a call for help.
  if state.is_browsing() { _ = handle(edit state, :key(:enter, :plain)) }
  row = state.cursor.line
  before = copy state.game.restoration[row]
  _ = handle(edit state, event)

  after = state.game.restoration[row]
  if after.size > before.size {
    expect after[..after.size - 1] == before
    expect text.is_empty() or is_covered(state, after[before.size], text)
    text = ""
  } else {
    expect after == before or (text.is_empty() and event is :key(:backspace | :delete, _))
    text = edited(text, event)
  }
}

fn go_to_gap(edit state: Desk, row: Size) {
  state.keep_typed_text()
  state.cursor = Spot {
    tablet: 10,
    line: row,
    position: state.game.box.broken.lines[row].groups.size,
  }
}

// Returns the groups that a gap would have if she went there and pressed Space.
fn after_space(take state: Desk, row: Size) -> List<Group> {
  if not is_in_gap(state) or state.cursor.line != row { go_to_gap(edit state, row) }
  _ = handle(edit state, :key(:char(' '), :plain))
  state.game.restoration[row]
}

// Presses Ctrl-R when the gaps hold `texts`, checks the reply, and brings those up to date.
fn ask_curator(edit state: Desk, edit texts: List<Text>) {
  before = copy state
  _ = handle(edit state, :key(:char('r'), :ctrl))
  restored = state.game.restoration
  for row, edit text in texts {
    expect restored[row] == after_space(before, row)
    if restored[row] != before.game.restoration[row] {
      expect is_covered(state, restored[row][restored[row].size - 1], text)
      text = ""
    }

    expect state.gap_text(row) == text
  }

  unfinished = texts.find_where(text => not text.is_blank())
  is_judged = unfinished is none and restored[..3].all(groups => not groups.is_empty())
  is_won = is_judged and restored == box.missing_text(state.game.box)
  expect state.game.attempts == before.game.attempts + if is_judged { 1 } else { 0 }
  expect (state.game.key is not none) == is_won
  expect state.notice.contains("doesn't fit") == (is_judged and not is_won)
  expect state.notice.contains("will wait") == (unfinished is not none)
  if unfinished is some(row) {
    expect is_in_gap(state) and state.cursor.line == row
  } else {
    expect state.cursor == before.cursor
  }
}

test "text leaves a gap only if she erases it, or for a guess that covers it" (steps: List<Step>) {
  var texts = List.filled(3, Text())
  var state = Desk {
    game: deciphered(),
    page: :tablets,
    cursor: Spot { tablet: 10, line: 2, position: 0 },
  }

  for step in steps.first_items(40) {
    // Anywhere else, typing would change her guesses.
    if not is_in_gap(state) and step is not :command(_) { continue }
    for event in step.events() {
      row = state.cursor.line
      if state.page is :tablets and event is :key(:char('r'), :ctrl) {
        ask_curator(edit state, edit texts)
      } else if is_in_gap(state) {
        handle_in_gap(edit state, event, edit texts[row])
      } else {
        _ = handle(edit state, event)
      }

      if is_in_gap(state) { expect typed_in_gap(state) == texts[state.cursor.line] }
    }
  }
}

// The ways in which she may leave a gap.
type Leftover = untouched | right | last_word | half_word | extra_word | slip | spaces | no_room

// Fills a gap, and returns the text that's left in it.
fn leave_gap(edit state: Desk, row: Size, leftover: Leftover) -> Text {
  missing = box.missing_text(state.game.box)[row]
  last_word = box.meaning(state.game.box, missing[missing.size - 1])
  (count, text) = match leftover {
    :untouched => (0, Text())
    :right => (missing.size, "")
    :last_word => (missing.size - 1, last_word)
    :half_word => (missing.size - 1, last_word.first_bytes(4))
    :extra_word | :no_room => (missing.size, "18")
    :slip => (missing.size, "frm")
    :spaces => (missing.size, "  ")
  }

  for group in missing[..count] { state.game.press(row, group) }
  while leftover is :no_room {
    state.game.press(row, state.game.vocabulary()[0]) catch :no_room { break }
  }

  go_to_gap(edit state, row)
  state.trays[row] = Tray { query: text }
  text
}

test "however she leaves the gaps, the curator judges all that's in them, or waits" {
  read = scholar.read_rightly(1)
  top = each(Leftover.all)
  for middle in Leftover.all {
    for bottom in Leftover.all {
      var state = Desk { game: read, page: :tablets }, texts = List<Text>()
      for row, leftover in [top, middle, bottom] {
        texts.push(leave_gap(edit state, row, leftover))
      }

      ask_curator(edit state, edit texts)
    }
  }
}
