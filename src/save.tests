import ./box_1 { oil_spot }
import ./script

fn reloaded(current: Game) -> Game { decode(encode(Desk { game: current })).game }

// Returns the words of the guesses in a file.
pub fn words_in(contents: [u8]) -> List<Text> { game.guessed_words(decode(contents).game) }

test "guesses come back as they were, and in order" (number: BoxNumber, guesses: List<(u8, Text)>) {
  var current = Game.new(number)
  spots = game.every_cell(current).map(cell => cell.spot)
  for (choice, words) in guesses { current.write(spots[choice % spots.size], words) }
  expect reloaded(current) == current
}

test "any text comes back to its gap" (line: u8, text: Text) {
  row = Size(line % 3)
  resumed =
    decode(encode(Desk { game: Game.new(1), trays: Map.of_pairs([(row, Tray { query: text })]) }))
  for other in 0..3 {
    expect resumed.gap_text(other) == if other == row { text } else { "" }
  }
}

test "a restoration comes back, and is won only if it was handed in" {
  var current = Game.new(7)
  game.press_answer(edit current)
  expect reloaded(current) == current and current.key is none
  current.submit()
  expect reloaded(current) == current and current.key is not none
}

test "wrong attempts are still counted when a game comes back" {
  var current = Game.new(7)
  game.press_answer(edit current)
  current.press(0, current.vocabulary()[0])
  current.submit()
  expect reloaded(current) == current and current.attempts == 1

  current.smooth(0)
  current.submit()
  expect reloaded(current) == current and current.attempts == 2
}

test "a file can't break the rules" {
  var current = Game.new(7)
  game.press_answer(edit current)
  current.write(Spot { tablet: 9, line: 0, position: 0 }, "to")
  current.smooth(0)
  current.submit()
  text = encode(Desk { game: current, trays: Map.of_pairs([(2, Tray { query: "90 wool" })]) })
  expect decode(text.replace(`"is_won":false`, `"is_won":true`)) fails FalseWin {}
  expect decode(won_earlier.replace(`"attempts":1`, `"attempts":0`)) fails FalseWin {}
  expect decode(text.replace(`"tablet":9`, `"tablet":11`)) fails game.Refusal.no_group
  expect decode(text.replace(`[],[]]`, `[],[],[["hut"]]]`)) fails game.Refusal.no_gap
  expect decode(text.replace(`"line":2`, each(`"line":3`, `"line":5`))) fails game.Refusal.no_gap
  expect decode(text.replace(`"box":7`, `"box":0`)) fails json.Error { .. }
}

// An earlier release wrote this file.
const won_earlier = `{"box":2,"guesses":[{"spot":{"tablet":0,"line":0,"position":0},"words":"to"}],`
  + `"restoration":[[["chest"],["darts","nails"]],[["darts","horns"]],[["hut","hourglass"],["pin"],`
  + `["knot"],["knot"],["knot"],["rain"],["darts","stair"]],[],[]],"attempts":1,"is_won":true}`

test "a game that was won in an earlier release is still won, and its guess still right" {
  resumed = decode(won_earlier)
  key = resumed.game.key else panic("it was won")
  expect resumed.game.notebook.guesses.map(guess => key.meanings.get(guess.group)) == ["to"]
  expect encode(resumed) == won_earlier
}

fn unspaced_game() -> Game {
  var current = Game.new(1, is_unspaced: true)
  current.write(oil_spot, "oil")
  _ = current.tie(oil_spot)
  current.write(oil_spot, "olive oil")
  current
}

test "pressed signs come back even if her groups have changed, and so does a win" {
  var current = Game.new(1, is_unspaced: true)
  for row, words in box.missing_text(current.box) {
    for sign in words.flatten() { current.press(row, [sign]) }
  }

  for _ in 0..4 {
    _ = current.tie(oil_spot)
    expect reloaded(current) == current
  }

  current.submit()
  expect reloaded(current) == current and current.key is not none
}

test "an unspaced game's file can't break the rules" {
  current = unspaced_game()
  expect reloaded(current) == current
  text = encode(Desk { game: current })
  some([oil, _]) = current.group_at(oil_spot) else panic("oil has two signs")
  some([one]) = current.group_at(Spot { ..oil_spot, position: 0 }) else panic("1 has one sign")
  expect decode(text.replace(`"signs":2`, `"signs":6`)) fails game.Refusal.end_of_line
  expect decode(text.replace(`"signs":2`, `"signs":0`)) fails json.Error { .. }
  expect decode(text.replace(`"position":1`, `"position":0`)) fails game.Refusal.round_sign
  expect decode(text.replace(`"is_unspaced":true,`, "")) fails game.Refusal.spaced

  tie = `"first":"` + oil.name
  expect decode(text.replace(tie, `"first":"` + one.name)) fails game.Refusal.no_group
}

// Loading ties a guess's signs for a moment, which would take in more of the line if a tie
// recurred.
test "no line has the same two signs side by side twice, unless one is round" (number: BoxNumber) {
  for line in Game.new(number).tablets.flat_map(whole => whole.lines) {
    signs = line.groups.flatten()
    pairs = List
      .filled_by(max(signs.size - 1, 0), at => copy signs[at..at + 2])
      .filter(pair => not script.is_numeral(pair))
    expect Set.of(pairs).size == pairs.size
  }
}
