import ./conflicts
import ./harness { down, pasted, right, shift_tab, sit_down }
import ./save

test "a guess is taken as it's typed, even where it agrees with a known word" {
  (typed, known) = each(("o?il", "oil"), ("1?8", "18"), ("twenty? four", "twenty four"))
  expect agree(typed, known) and sense.of(typed) is none and sense.of(known) is not none
}

test "guesses agree if they read alike or mean the same" {
  expect agree("4", "Four?") and agree("Goat", "goat?") and agree("grain", "barley")
  expect not agree("4", "5") and not agree("goat", "sheep") and not agree("oil", "goat")
}

test "any text agrees with itself, whichever comes first" (a: Text, b: Text) {
  expect agree(a, a) and agree(a, b) == agree(b, a)
}

test "guesses that differ only in how they're typed don't disagree, and stay as they were typed" {
  var sitting = sit_down()
  (first, second, do_agree) = each(
    ("big? jar", "Big jar", true),
    ("big jar", "big  jar", true),
    ("caf\u{e9}", "cafe\u{301}", true),
    ("caf\u{e9}", "cafe", false),
    ("big jar", "bigjar", false),
  )

  screen = sitting.after(down + right + first + down + right + second + "\r")
  expect screen.contains("!") != do_agree
  expect screen.contains(" {first} ") and screen.contains(" {second} ")
  expect save.words_in(save.encode(sitting.state)) == [first, second]
}

// The next tests draw a guess, and type it in two ways. In box 1, the word for oil is in lines 2
// and 3 of the first tablet.

// The parts of a guess, each with the ways in which it can be typed.
table Piece | spellings: List<Text> {
  letter    | ["e", "E"]
  accented  | ["\u{e9}", "e\u{301}", "\u{c9}", "E\u{301}", "e?\u{301}"]
  two_marks | ["\u{1ec7}", "e\u{323}\u{302}", "E\u{302}\u{323}"]
  sigma     | ["σ", "ς", "Σ"]
  sharp_s   | ["ß", "SS"]
  oil       | ["oil", "OIL", "o?il"]
  digit     | ["1"]
  space     | [" ", "  ", " ? ", "\u{a0}"]
}

table Doubt | mark: Str {
  sure      | ""
  plain     | "?"
  doubled   | "??"
  inverted  | "¿"
  arabic    | "؟"
  wide      | "？"
}

data Way { choice: u8, doubt: Doubt }

data Part { piece: Piece, ways: (Way, Way) }

fn Piece.typed(self, way: Way) -> Text { @spellings[way.choice % @spellings.size] + way.doubt.mark }

// Returns the two ways of typing the guess, which begins and ends with a letter.
fn both_ways(parts: [Part]) -> (Text, Text) {
  var first = "x", second = "X"
  for part in parts.first_items(6) {
    first.add(part.piece.typed(part.ways.0))
    second.add(part.piece.typed(part.ways.1))
  }

  (first + "y", second + "y")
}

fn are_marked_as_rivals(first: Str, second: Str) -> Bool {
  var sitting = sit_down()
  _ = sitting.after(down + right + first + down + right + second + "\r")
  expect sitting.state.game.notebook.guesses.size == 2
  conflicts.find(sitting.state.game.readings()).any(warning => warning.ground is :rival)
}

test "two ways of typing one guess never draw a warning about each other" (parts: List<Part>) {
  (first, second) = both_ways(parts)
  expect not are_marked_as_rivals(first, second)
}

test "two guesses that differ by a letter, an accent or a space do draw a warning" (
  parts: List<Part>,
) {
  // With oil in them, they could agree by their meaning.
  (first, second) = both_ways(parts.filter(part => part.piece is not :oil))
  expect are_marked_as_rivals("az" + first, each("aze", "az\u{301}", "a z") + second)
}

test "in a gap, either way of typing a guess finds it, though its first word is a guess too" (
  parts: List<Part>,
) {
  (first, second) = both_ways(parts)
  var sitting = sit_down()
  _ = sitting.after("big" + right + each("big ", "Big? ") + first + shift_tab)

  _ = sitting.after(each("big ", pasted("big? ")) + pasted(second) + each("\r", " "))
  expect sitting.state.game.restoration[0] == [sitting.state.game.vocabulary()[1]]
  expect sitting.state.gap_text(0) == ""
}

test "a phrase is found with a space too many in it" {
  var sitting = sit_down()
  _ = sitting.after("Bales of wool" + shift_tab + "bales of  wool\r")
  expect sitting.state.game.restoration[0] == [sitting.state.game.vocabulary()[0]]
}

test "a second space or a question mark still ends a word that a phrase goes on from" {
  var sitting = sit_down()
  _ = sitting.after("big" + right + "big jar" + shift_tab + each("big  ", "big? "))
  expect sitting.state.game.restoration[0] == [sitting.state.game.vocabulary()[0]]
}

test "the same words, typed another way, come before a longer phrase that means the same" {
  var sitting = sit_down()
  _ = sitting.after("pure olive oil" + right + "olive? oil" + shift_tab + "olive oil\r")
  expect sitting.state.game.restoration[0] == [sitting.state.game.vocabulary()[1]]
}
