// A game as it's kept in a file. The box is made again from its number, so the file has no answers
// in it but the player's own.
import json { Json }
import ./box { BoxNumber }
import ./desk { Desk }
import ./game { Game, Refusal }
import ./notebook { Spot }
import ./tablet { Restoration }

data SavedGuess { spot: Spot, words: Text }

data GapText { line: Size, text: Text }

data Saved {
  box: BoxNumber,
  guesses: List<SavedGuess>,
  restoration: Restoration,
  attempts: Size,
  is_won: Bool,
  gap_texts: List<GapText> = [],
}

// A game with no text in its gaps is written as it was before they were saved.
Saved is Json {
  is_saved = true
  omits_defaults = true
}

pub data FalseWin {}

pub FalseWin is Shown {
  fn text(self) -> LogLine { "it says that the game is won, but it isn't" }
}

pub fn encode(state: Desk) -> Text {
  current = state.game
  gap_texts =
    List.filled_by(current.restoration.size, line => GapText { line, text: state.gap_text(line) })

  json.encode(Saved {
    box: current.box.number,
    guesses: current.notebook.guesses.map(guess => SavedGuess {
      spot: guess.spot,
      words: guess.words,
    }),
    restoration: current.restoration,
    attempts: current.attempts,
    is_won: current.key is not none,
    gap_texts: gap_texts.filter(gap => not gap.text.is_empty()),
  })
}

// The file may have been edited, so each move in it is played again under the usual rules.
pub fn decode(contents: [u8]) -> Desk {
  saved = json.decode_saved<Saved>(contents)
  failed_attempts = Size.of(saved.attempts - if saved.is_won { 1 } else { 0 }) else fail FalseWin {}
  var resumed = Game.new(saved.box, failed_attempts)
  for guess in saved.guesses { resumed.write(guess.spot, guess.words) }
  for row, groups in saved.restoration {
    for group in groups { resumed.press(row, group) }
  }

  if saved.is_won {
    resumed.submit()
    if resumed.key is none { fail FalseWin {} }
  }

  for gap in saved.gap_texts {
    if resumed.box.broken.lines.get(gap.line)?.is_broken != true { fail Refusal.no_gap }
  }

  Desk.reopened(resumed, Map.of(saved.gap_texts, gap => (gap.line, gap.text)))
}
