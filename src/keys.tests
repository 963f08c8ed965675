// These tests press keys in the gaps of box 1, and follow what becomes of the player's text.
import unicode
import ./game { Game }
import ./notebook { Spot }
import ./scholar

// Every group is read rightly, some in a phrase, except that the baker is left unread.
fn deciphered() -> Game {
  var current = scholar.read_rightly(1)
  for guess in copy current.notebook.guesses {
    match guess.words {
      "baker" => current.write(guess.spot, "")
      "wool" => current.write(guess.spot, "Bales of wool")
      "total" => current.write(guess.spot, "in all")
      else => {}
    }
  }

  current
}

table Word | text: Str {
  sign     | "18"
  signless | "90"
  spelled  | "fifty-four"
  goods    | "wool"
  synonym  | "Fleece"
  phrase   | "bales of"
  link     | "from"
  slip     | "frm"
  unread   | "baker"
  dash     | "-"
  doubt    | "?"
  wide     | "漢"
}

// Returns the guess that a number or a single known word means the same as.
table same_as(word: Str) -> Str? {
  "fifty-four" => "54"
  "fleece"     => "bales of wool"
  "-"          => "less"
  else         => none
}

// Returns true if a guess accounts for all of the text, so that its group can take the text's
// place.
fn covers(guess: Str, text: Str) -> Bool {
  (words, bare) = (guess.lower_ascii(), text.lower_ascii().trim_chars(ascii_set("? ")))
  if bare.is_empty() {
    words.contains(text)
  } else {
    words.contains(bare) or same_as(bare) == words
  }
}

table Command | key: Key   | mods: Mods {
  up          | :up        | :plain
  down        | :down      | :plain
  left        | :left      | :plain
  right       | :right     | :plain
  home        | :home      | :plain
  list        | :char('g') | :ctrl
  submit      | :char('r') | :ctrl
  everywhere  | :char('e') | :ctrl
  quit        | :char('q') | :ctrl
}

type Step =
  | keyed(Word)
  | pasted(Word)
  | space
  | enter
  | backspace
  | escape
  | delete
  | fill_line
  | command(Command)
  | visit_tablet
  | read_letter

fn keystrokes(text: Str) -> List<Event> { text.char_list().map(c => Event.key(:char(c), :plain)) }

fn Step.events(self) -> List<Event> {
  match self {
    :keyed(word) => keystrokes(word.text)
    :pasted(word) => [:paste(" {word.text}")]
    :space => keystrokes(" ")
    :enter => [:key(:enter, :plain)]
    :backspace => [:key(:backspace, :plain)]
    :escape => [:key(:escape, :plain)]
    :delete => [:key(:delete, :plain)]
    :fill_line => keystrokes("1 ".repeat(9))
    :command(which) => [:key(which.key, which.mods)]
    :visit_tablet => [:key(:tab, :plain), :key(:tab, :shift)]
    :read_letter => [:key(:function(1), :plain), :key(:escape, :plain)]
  }
}

fn is_in_gap(state: Desk) -> Bool { state.page is :tablets and state.group() is none }

fn typed_in_gap(state: Desk) -> Text {
  if state.mode is :choosing(open) { open.query } else { "" }
}

// Returns what a gap should hold after an event that presses no group in.
fn edited(text: Str, event: Event) -> Text {
  match event {
    :key(:char(c), :plain) => "{text}{c}"
    :paste(more) => text + more
    :key(:backspace, _) => unicode.first_graphemes(text, text.char_count() - 1)
    :key(:escape | :delete, _) => ""
    else => text
  }
}

// Sends an event to the gap under the cursor, which should hold `text`, and brings that up to date.
fn handle_in_gap(edit state: Desk, event: Event, edit text: Text) {
  // The tray is opened first, since a closed one ignores a space and takes ? as a call for help.
  if state.mode is :browsing { _ = handle(edit state, :key(:enter, :plain)) }
  row = state.cursor.line
  before = copy state.game.restoration[row]
  _ = handle(edit state, event)

  after = state.game.restoration[row]
  if after.size > before.size {
    expect after[..after.size - 1] == before
    expect covers(state.game.notebook.draft(after[before.size]).words(), text)
    text = ""
  } else {
    expect after == before or (text.is_empty() and event is :key(:backspace | :delete, _))
    text = edited(text, event)
  }
}

test "text leaves a gap only if she erases it, or for a guess that covers it" (steps: List<Step>) {
  var texts = List.filled(3, Text())
  var state = Desk {
    game: deciphered(),
    page: :tablets,
    cursor: Spot { tablet: 10, line: 2, position: 0 },
  }

  for step in steps.first_items(40) {
    // Anywhere else, typing would change her guesses.
    if not is_in_gap(state) and step is not :command(_) { continue }
    for event in step.events() {
      row = state.cursor.line
      if is_in_gap(state) {
        handle_in_gap(edit state, event, edit texts[row])
      } else {
        _ = handle(edit state, event)
      }

      if is_in_gap(state) { expect typed_in_gap(state) == texts[state.cursor.line] }
    }
  }
}
