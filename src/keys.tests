// These tests press keys in the gaps of box 1, and follow what becomes of the player's text.
import ./game { Game }
import ./notebook { Spot }
import ./scholar

// Every group is read rightly, some in a phrase, except that the baker is left unread.
fn deciphered() -> Game {
  var current = Game.new(1)
  player = scholar.decipher(current.box.intact)
  for cell in current.readings().flat_map(read_as => read_as.cells()) {
    if current.notebook.latest_for(cell.group) is not none { continue }
    current.write(cell.spot, match player.words_for(cell.group) {
      "baker" => ""
      "wool" => "Bales of wool"
      "total" => "in all"
      else => player.words_for(cell.group)
    })
  }

  current
}

table Word | text: Str {
  sign     | "18"
  signless | "90"
  spelled  | "fifty-four"
  goods    | "wool"
  synonym  | "Fleece"
  phrase   | "bales of"
  link     | "from"
  slip     | "frm"
  unread   | "baker"
  dash     | "-"
  doubt    | "?"
  wide     | "漢"
}

// Returns the guess that a number or a single known word means the same as.
table same_as(word: Str) -> Str? {
  "fifty-four" => "54"
  "fleece"     => "bales of wool"
  "-"          => "less"
  else         => none
}

// Returns true if a guess accounts for all of the text, so that its group can take the text's
// place.
fn covers(guess: Str, text: Str) -> Bool {
  (words, bare) = (guess.lower_ascii(), text.lower_ascii().trim_chars(ascii_set("? ")))
  if bare.is_empty() {
    words.contains(text)
  } else {
    words.contains(bare) or same_as(bare) == words
  }
}

type Step = keyed(Word) | pasted(Word) | space | enter | next_match

fn Step.events(self) -> List<Event> {
  match self {
    :keyed(word) => word.text.char_list().map(c => Event.key(:char(c), :plain))
    :pasted(word) => [:paste(" {word.text}")]
    :space => [:key(:char(' '), :plain)]
    :enter => [:key(:enter, :plain)]
    :next_match => [:key(:right, :plain)]
  }
}

fn typed_in_gap(state: Desk) -> Text {
  if state.mode is :choosing(open) { open.query } else { "" }
}

test "text leaves a gap only for a group whose guess covers all of it" (steps: List<Step>) {
  var state = Desk {
    game: deciphered(),
    page: :tablets,
    cursor: Spot { tablet: 10, line: 2, position: 0 },
  }

  for event in steps.first_items(16).flat_map(step => step.events()) {
    // The tray is opened first, since a closed one ignores a space and takes ? as a call for help.
    if state.mode is :browsing { _ = handle(edit state, :key(:enter, :plain)) }
    text = typed_in_gap(state)
    before = copy state.game.restoration[2]
    _ = handle(edit state, event)

    after = state.game.restoration[2]
    if after == before {
      expect typed_in_gap(state) == match event {
        :key(:char(c), _) => "{text}{c}"
        :paste(more) => text + more
        else => text
      }
    } else {
      expect after[..after.size - 1] == before and typed_in_gap(state) == ""
      expect covers(state.game.notebook.draft(after[before.size]).words(), text)
    }
  }
}
