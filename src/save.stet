// A game as it's kept in a file. The box is made again from its number, so the file has no answers
// in it but the player's own.
import json { Json }
import ./box { BoxNumber }
import ./game { Game }
import ./notebook { Spot }
import ./tablet { Restoration }

data SavedGuess { spot: Spot, words: Text }

data Saved {
  box: BoxNumber,
  guesses: List<SavedGuess>,
  restoration: Restoration,
  attempts: Size,
  is_won: Bool,
}

Saved is Json { is_saved = true }

pub data FalseWin {}

pub FalseWin is Shown {
  fn text(self) -> LogLine { "it says that the game is won, but it isn't" }
}

pub fn encode(current: Game) -> Text {
  json.encode(Saved {
    box: current.box.number,
    guesses: current.notebook.guesses.map(guess => SavedGuess {
      spot: guess.spot,
      words: guess.words,
    }),
    restoration: current.restoration,
    attempts: current.attempts,
    is_won: current.key is not none,
  })
}

// The file may have been edited, so each move in it is played again under the usual rules.
pub fn decode(contents: [u8]) -> Game {
  saved = json.decode_saved<Saved>(contents)
  failed_attempts = Size.of(saved.attempts - if saved.is_won { 1 } else { 0 }) else fail FalseWin {}
  var resumed = Game.new(saved.box, failed_attempts)
  for guess in saved.guesses { resumed.write(guess.spot, guess.words) }
  for row, groups in saved.restoration {
    for group in groups { resumed.press(row, group) }
  }

  if saved.is_won {
    resumed.submit()
    if resumed.key is none { fail FalseWin {} }
  }

  resumed
}
