// A game as it's kept in a file. The box is made again from its number, so the file has no answers
// in it but the player's own.
import json { Json }
import ./box { BoxNumber }
import ./desk { Desk }
import ./game { Game, Refusal }
import ./notebook { Guess }
import ./places { Spot }
import ./tablet { Restoration }
import ./ties { Tie }
import ./tray { Tray }

// `spot` is on the tablets as they were before any tie, and `signs` is how many of those groups
// have to be tied to make the guess's own.
data SavedGuess { spot: Spot, words: Text, signs: Int where it >= 1 = 1 }

data GapText { line: Size, text: Text }

data Saved {
  box: BoxNumber,
  guesses: List<SavedGuess>,
  restoration: Restoration,
  attempts: Size,
  is_won: Bool,
  gap_texts: List<GapText> = [],
  is_unspaced: Bool = false,
  ties: Set<Tie> = Set(),
}

// An ordinary game with no text in its gaps is written as it was in the first release.
Saved is Json {
  is_saved = true
  omits_defaults = true
}

SavedGuess is Json { omits_defaults = true }

pub data FalseWin {}

pub FalseWin is Shown {
  fn text(self) -> LogLine { "it says that the game is won, but it isn't" }
}

pub fn encode(state: Desk) -> Text {
  current = state.game
  gap_texts =
    List.filled_by(current.restoration.size, line => GapText { line, text: state.gap_text(line) })

  json.encode(Saved {
    box: current.box.number,
    guesses: current.notebook.guesses.map(guess => saved_guess(current, guess)),
    restoration: current.restoration,
    attempts: current.attempts,
    is_won: current.key is not none,
    gap_texts: gap_texts.filter(gap => not gap.text.is_empty()),
    is_unspaced: current.is_unspaced,
    ties: current.ties,
  })
}

fn saved_guess(current: Game, guess: Guess) -> SavedGuess {
  if current.is_unspaced {
    SavedGuess { spot: guess.anchor.untied_spot(), words: guess.words, signs: guess.group.size }
  } else {
    SavedGuess { spot: current.spot_of(guess.anchor), words: guess.words }
  }
}

// The file may have been edited, so each move in it is played again under the usual rules.
pub fn decode(contents: [u8]) -> Desk {
  saved = json.decode_saved<Saved>(contents)
  failed_attempts = Size.of(saved.attempts - if saved.is_won { 1 } else { 0 }) else fail FalseWin {}
  var resumed = Game.new(saved.box, failed_attempts, saved.is_unspaced)
  for guess in saved.guesses { write_again(edit resumed, guess) }

  // Her ties are made last, so until then each sign is a group of its own.
  for row, groups in saved.restoration {
    untied = if saved.is_unspaced { ties.divide(groups.flatten(), Set()) } else { groups }
    for group in untied { resumed.press(row, group) }
  }

  for tie in saved.ties {
    _ = resumed.tie(spot_for(resumed, tie) else fail Refusal.no_group)
  }

  if saved.is_won {
    resumed.submit()
    if resumed.key is none { fail FalseWin {} }
  }

  for gap in saved.gap_texts {
    if resumed.box.broken.lines.get(gap.line)?.is_broken != true { fail Refusal.no_gap }
  }

  trays = Map.of(saved.gap_texts, gap => (gap.line, Tray { query: gap.text }))
  Desk { game: resumed, storage: :file, page: :tablets, trays }
}

// Ties the guess's signs together for just long enough to write under them.
fn write_again(edit resumed: Game, guess: SavedGuess) {
  for _ in 1..guess.signs { _ = resumed.tie(guess.spot) }
  resumed.write(guess.spot, guess.words)
  if guess.signs > 1 { _ = resumed.untie(guess.spot) }
}

// Returns a spot where Ctrl-T would make this tie.
fn spot_for(current: Game, tie: Tie) -> Spot? {
  for index, whole in current.tablets {
    for row, line in whole.lines {
      for next in 1..line.groups.size {
        if line.groups[next - 1].last() == tie.first and line.groups[next].first() == tie.second {
          return Spot { tablet: index, line: row, position: next - 1 }
        }
      }
    }
  }

  none
}
