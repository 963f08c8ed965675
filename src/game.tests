import ./scholar

const first_spot = Spot { tablet: 0, line: 0, position: 0 }

fn Game.press_answer(edit self) {
  answer = scholar.decipher(@box.intact).restore(@box.intact, @box.broken)
  for row, groups in answer {
    for group in groups { @press(row, group) }
  }
}

pub fn with_other_answer(game: Game) -> Game {
  Game { ..game, box: box.with_other_answer(game.box) }
}

// The game has to be a new one, and unspaced.
pub fn with_other_words(game: Game) -> Game {
  other = box.with_other_words(game.box)
  Game { ..game, box: other, tablets: shown_tablets(other, true, Set()) }
}

test "a guess is ink in one place, and a draft under every other copy" (number: BoxNumber) {
  var game = Game.new(number)
  game.write(first_spot, "  my guess ")
  for cell in game.readings().flat_map(whole => whole.cells()) {
    is_copy = cell.group == game.group_at(first_spot)
    expect cell.gloss
      == if cell.spot == first_spot {
        :ink("my guess")
      } else if is_copy {
        :draft("my guess")
      } else {
        :blank
      }
  }

  game.write(first_spot, " ")
  expect game.notebook.guesses.is_empty()
}

test "the right restoration fits on the clay, wins, and then stays put" (number: BoxNumber) {
  var game = Game.new(number)
  game.press_answer()
  game.submit()
  expect game.key is not none and game.attempts == 1
  expect game.smooth(0) fails :already_won
  expect game.press(0, game.vocabulary()[0]) fails :already_won
  expect game.submit() fails :already_won
}

test "a wrong restoration loses nothing but the attempt" {
  var game = Game.new(1)
  expect game.submit() fails :unfinished

  game.press_answer()
  game.press(0, game.vocabulary()[0])
  game.submit()
  expect game.key is none

  game.smooth(0)
  game.submit()
  expect game.key is not none and game.attempts == 2
}

test "only known groups go in a gap, and only while there's room" {
  var game = Game.new(1)
  one_sign = game.vocabulary().first_where(group => group.size == 1) else panic("numbers have one")
  expect game.press(each(3, 4, 5), one_sign) fails :no_gap
  expect game.press(0, [:hut, :hut]) fails :unattested
  expect game.write(Spot { tablet: 10, line: 0, position: 0 }, "oil") fails :no_group

  for _ in 0..9 { game.press(0, one_sign) }
  expect game.press(0, one_sign) fails :no_room
}
