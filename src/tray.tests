// These tests compare the tray with a plain list of what she has in ink, in box 1.
import ./box_1 { first_spot }
import ./places { Spot }

table Wording | words: Str     | means: Str? {
  to          | "to"           | "to"
  capital     | "To"           | "to"
  doubted     | "to?"          | "to"
  synonym     | "for"          | "to"
  longer      | "to the"       | "to"
  total       | "total"        | "total"
  phrase      | "jars of oil"  | "oil"
  phrase_end  | "of oil"       | "oil"
  mixed       | "of oil, salt" | none
  oil         | "oil"          | "oil"
  strange     | "tot"          | none
  hidden_word | "potato soup"  | none
  hidden_twin | "potato for"   | "to"
  word_end    | "tal"          | none
  cut_phrase  | "s of oil"     | "oil"
}

// In those wordings, a word starts only after a space.
fn has_part(guessed: Str, typed: Str) -> Bool { " {guessed}".contains(" {typed}") }

// How some text fits a guess, from best to worst.
type ModelFit = same_words | same_meaning_within | same_meaning | part | no_fit

fn fit(guess: Wording, text: Wording) -> ModelFit {
  (guessed, typed) = (guess.words.lower_ascii(), text.words.lower_ascii())
  is_alike = text.means is not none and text.means == guess.means
  if guessed == typed { return :same_words }
  if has_part(guessed, typed) {
    return if is_alike { :same_meaning_within } else { :part }
  }

  if is_alike and not typed.contains(" ") { :same_meaning } else { :no_fit }
}

// There are few places, so that her guesses often share a group or a spot.
data Place { group: Int where 0 <= it < 3, occurrence: Int where 0 <= it < 3 }

type Move = write(Place, Wording) | erase(Place) | use_everywhere(Place)

data Ink { place: Place, wording: Wording }

// Returns the game after these moves, and the ink that's left, with the oldest first.
fn played(moves: [Move]) -> (Game, List<Ink>) {
  var current = Game.new(1), inks = List<Ink>()
  cells = game.every_cell(current)
  spots: List<List<Spot>> = current.vocabulary().map(group => {
    cells.filter(cell => cell.group == group).map(cell => cell.spot)
  })

  for move in moves {
    match move {
      :write(place, wording) => {
        current.write(spots[place.group][place.occurrence], wording.words)
        inks.retain(ink => ink.place != place)
        inks.push(Ink { place, wording })
      }
      :erase(place) => {
        current.write(spots[place.group][place.occurrence], "")
        inks.retain(ink => ink.place != place)
      }
      :use_everywhere(place) => if copy inks.first_where(ink => ink.place == place) is some(used) {
        current.use_everywhere(spots[place.group][place.occurrence])
        for edit ink in inks {
          if ink.place.group == place.group { ink.wording = used.wording }
        }
      }
    }
  }

  (current, inks)
}

// Whole fits of a latest guess come first, then those of an older one, and then parts.
fn rank(inks: [Ink], group: Int, text: Wording) -> (Int, Int)? {
  fits = inks.filter(ink => ink.place.group == group).map(ink => Int(fit(ink.wording, text)))
  (latest, best) = (try fits.last(), try fits.min())
  if latest < Int(ModelFit.part) { return (0, latest) }
  if best < Int(ModelFit.part) { return (1, best) }
  if best == Int(ModelFit.part) { (2, 0) } else { none }
}

fn expect_tray_follows_ink(moves: [Move]) {
  (current, inks) = played(moves)
  for text in Wording.all {
    ranked = [0, 1, 2].filter_map(group => rank(inks, group, text).map(order => (order, group)))
    listed = ranked.sorted()
    expect Tray { query: text.words }.matches(current)
      == listed.map(((_, group)) => current.vocabulary()[group])

    goes_on =
      inks.any(ink => has_part(ink.wording.words.lower_ascii(), "{text.words.lower_ascii()} "))
    for index, ((tier, _), _) in listed {
      expect Tray { query: text.words, index }.is_whole_word(current) == (tier < 2 and not goes_on)
    }
  }
}

test "the tray and Space go by all of her ink, and by nothing else" (moves: List<Move>) {
  expect_tray_follows_ink(moves)
}

test "the tray and Space go by any two guesses for one group, beside guesses for others" {
  first = each(Wording.all)
  for second in Wording.all {
    expect_tray_follows_ink([
      :write(Place { group: 0, occurrence: 0 }, :synonym),
      :write(Place { group: 0, occurrence: 1 }, :total),
      :write(Place { group: 1, occurrence: 0 }, first),
      :write(Place { group: 1, occurrence: 1 }, second),
      :write(Place { group: 2, occurrence: 0 }, :doubted),
    ])
  }
}

table Piece | text: Str  | ends_word: Bool {
  letter    | "a"        | false
  capital   | "B"        | false
  digit     | "8"        | false
  accented  | "e\u{301}" | false
  wide      | "漢"       | false
  space     | " "        | true
  no_break  | "\u{a0}"   | true
  hyphen    | "-"        | true
  quote     | "“"        | true
  slash     | "/"        | true
  plus      | "+"        | true
}

fn spelled(pieces: [Piece]) -> Text { pieces.map(piece => "{piece.text}").join("") }

// The x at each end keeps the guess from being trimmed, or taken as a number.
test "a stretch of a guess finds it just if it's there at the start of a word" (
  drawn: List<Piece>,
) {
  pieces = drawn.first_items(12)
  var current = Game.new(1)
  current.write(first_spot, "x{spelled(pieces)}x")
  var from_word_starts = List<Text>()
  for at, piece in pieces {
    if piece.ends_word {
      from_word_starts.push(spelled(pieces[at + 1..]).lower_ascii())
    }
  }

  for start in 0..pieces.size {
    for end in start + 1..=pieces.size {
      query = spelled(pieces[start..end]).lower_ascii()
      is_part = from_word_starts.any(rest => rest.starts_with(query))
      expect Tray { query }.matches(current).size == if is_part { 1 } else { 0 }
    }
  }
}
