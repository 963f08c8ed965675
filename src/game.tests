import ./scholar

const first_spot = Spot { tablet: 0, line: 0, position: 0 }

fn Game.press_answer(edit self) {
  answer = scholar.decipher(@box.intact).restore(@box.intact, @box.broken)
  for row, groups in answer {
    for group in groups { @press(row, group) }
  }
}

pub fn with_other_answer(game: Game) -> Game {
  Game { ..game, box: box.with_other_answer(game.box) }
}

// The game has to be a new one, and unspaced.
pub fn with_other_words(game: Game) -> Game {
  other = box.with_other_words(game.box)
  Game { ..game, box: other, tablets: shown_tablets(other, true, Set()) }
}

test "a guess is ink in one place, and a draft under every other copy" (number: BoxNumber) {
  var game = Game.new(number)
  game.write(first_spot, "  my guess ")
  for cell in game.readings().flat_map(whole => whole.cells()) {
    is_copy = cell.group == game.group_at(first_spot)
    expect cell.gloss
      == if cell.spot == first_spot {
        :ink("my guess")
      } else if is_copy {
        :draft("my guess")
      } else {
        :blank
      }
  }

  game.write(first_spot, " ")
  expect game.notebook.guesses.is_empty()
}

test "the right restoration fits on the clay, wins, and then stays put" (number: BoxNumber) {
  var game = Game.new(number)
  game.press_answer()
  game.submit()
  expect game.key is not none and game.attempts == 1
  expect game.smooth(0) fails :already_won
  expect game.press(0, game.vocabulary()[0]) fails :already_won
  expect game.submit() fails :already_won
}

test "a wrong restoration loses nothing but the attempt" {
  var game = Game.new(1)
  expect game.submit() fails :unfinished

  game.press_answer()
  game.press(0, game.vocabulary()[0])
  game.submit()
  expect game.key is none

  game.smooth(0)
  game.submit()
  expect game.key is not none and game.attempts == 2
}

test "only known groups go in a gap, and only while there's room" {
  var game = Game.new(1)
  one_sign = game.vocabulary().first_where(group => group.size == 1) else panic("numbers have one")
  expect game.press(each(3, 4, 5), one_sign) fails :no_gap
  expect game.press(0, [:hut, :hut]) fails :unattested
  expect game.write(Spot { tablet: 10, line: 0, position: 0 }, "oil") fails :no_group

  for _ in 0..9 { game.press(0, one_sign) }
  expect game.press(0, one_sign) fails :no_room
}

test "an earlier notebook is put back as it was" {
  var game = Game.new(1)
  game.write(first_spot, "to")
  game.write(Spot { ..first_spot, tablet: 1 }, "for")
  before = copy game
  game.write(first_spot, each("", "to", "dear"))
  expect game != before
  game.put_back(before.notebook)
  expect game == before
}

// In box 1, oil is the second and third signs of this line, and "from" is the fourth.
const oil_sign = Spot { tablet: 0, line: 1, position: 1 }

test "an earlier notebook's guesses go under their own signs, or aside, by her ties as they are" {
  var game = Game.new(1, is_unspaced: true)
  written = [oil_sign, Spot { ..oil_sign, position: 3 }]
  for spot in written { game.write(spot, "mine") }
  var kept = copy game
  for spot in written { game.write(spot, "") }
  _ = game.tie(oil_sign)
  game.put_back(kept.notebook)

  expect kept.tie(oil_sign) == 1 and game == kept
  expect game.gloss_at(Spot { ..oil_sign, position: 2 }) == :ink("mine")
}

test "a notebook isn't put back if that would remove or reword a guess that's set aside" {
  var game = Game.new(1, is_unspaced: true)
  game.write(oil_sign, each("", "salt"))
  earlier = copy game.notebook
  game.write(oil_sign, "oil")
  _ = game.tie(oil_sign)
  before = copy game
  expect game.put_back(earlier) fails StillAside { tablet: 0, line: 1 }
  expect game == before
}
