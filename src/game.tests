import ./box_1 { first_spot, oil_spot, top_gap }

// Presses the missing text into each of the three gaps that's to be filled.
pub fn press_answer(edit game: Game, is_filled: [Bool; 3] = [true; 3]) {
  for row, groups in box.missing_text(game.box) {
    for group in groups {
      if is_filled[row] { game.press(row, group) }
    }
  }
}

// Returns every group on every tablet, as she reads it.
pub fn every_cell(game: Game) -> List<reading.Cell> { reading.all_cells(game.readings()) }

// Returns the words of all her guesses, with the oldest first.
pub fn guessed_words(game: Game) -> List<Text> { game.notebook.guesses.map(guess => guess.words) }

pub fn with_other_answer(game: Game) -> Game {
  Game { ..game, box: box.with_other_answer(game.box) }
}

// The game has to be a new one, and unspaced.
pub fn with_other_words(game: Game) -> Game {
  other = box.with_other_words(game.box)
  Game { ..game, box: other, tablets: shown_tablets(other, true, Set()) }
}

test "a guess is ink in one place, and a draft under every other copy" (number: BoxNumber) {
  var game = Game.new(number)
  game.write(first_spot, "  my guess ")
  for cell in every_cell(game) {
    is_copy = cell.group == game.group_at(first_spot)
    expect cell.gloss
      == if cell.spot == first_spot {
        :ink("my guess")
      } else if is_copy {
        :draft("my guess")
      } else {
        :blank
      }
  }

  game.write(first_spot, " ")
  expect game.notebook.guesses.is_empty()
}

test "the right restoration fits on the clay, wins, and then stays put" (number: BoxNumber) {
  var game = Game.new(number)
  press_answer(edit game)
  game.submit()
  expect game.key is not none and game.attempts == 1
  expect game.smooth(0) fails :already_won
  expect game.press(0, game.vocabulary()[0]) fails :already_won
  expect game.submit() fails :already_won
}

test "a wrong restoration loses nothing but the attempt" {
  var game = Game.new(1)
  expect game.submit() fails :unfinished

  press_answer(edit game)
  game.press(0, game.vocabulary()[0])
  game.submit()
  expect game.key is none

  game.smooth(0)
  game.submit()
  expect game.key is not none and game.attempts == 2
}

test "only known groups go in a gap, and only while there's room" {
  var game = Game.new(1)
  one_sign = game.vocabulary().first_where(group => group.size == 1) else panic("numbers have one")
  expect game.press(each(3, 4, 5), one_sign) fails :no_gap
  expect game.press(0, [:hut, :hut]) fails :unattested
  expect game.write(top_gap, "oil") fails :no_group

  for _ in 0..9 { game.press(0, one_sign) }
  expect game.press(0, one_sign) fails :no_room
}

test "an earlier notebook is put back as it was" {
  var game = Game.new(1)
  game.write(first_spot, "to")
  game.write(Spot { ..first_spot, tablet: 1 }, "for")
  before = copy game
  game.write(first_spot, each("", "to", "dear"))
  expect game != before
  game.put_back(before.notebook)
  expect game == before
}

// Oil is the second and third signs of its line, and "from" is the fourth.
test "an earlier notebook's guesses go under their own signs, or aside, by her ties as they are" {
  var game = Game.new(1, is_unspaced: true)
  written = [oil_spot, Spot { ..oil_spot, position: 3 }]
  for spot in written { game.write(spot, "mine") }
  var kept = copy game
  for spot in written { game.write(spot, "") }
  _ = game.tie(oil_spot)
  game.put_back(kept.notebook)

  expect kept.tie(oil_spot) == 1 and game == kept
  expect game.gloss_at(Spot { ..oil_spot, position: 2 }) == :ink("mine")
}

test "a notebook isn't put back if that would remove or reword a guess that's set aside" {
  var game = Game.new(1, is_unspaced: true)
  game.write(oil_spot, each("", "salt"))
  earlier = copy game.notebook
  game.write(oil_spot, "oil")
  _ = game.tie(oil_spot)
  before = copy game
  expect game.put_back(earlier) fails StillAside { anchor: Anchor { tablet: 0, line: 1, sign: 1 } }
  expect game == before
}
