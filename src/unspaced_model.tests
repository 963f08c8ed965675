// These tests play long unspaced games, and compare them with a plain model of the rules, in which
// a group is just a range of signs on a line.
import random { Rng }
import extra/tui { Event }
import ./box { BoxNumber }
import ./desk { Desk }
import ./game { Game }
import ./keys
import ./notebook { Gloss }
import ./places { Spot }
import ./save
import ./script { Group, Sign }
import ./tray { Tray }

data Span { tablet: Size, line: Size, start: Size, end: Size }

// `ink` has every guess, with the oldest first. `pressed` has the signs in each gap. `past` has
// where she made each change to the ink, and what the ink was before it.
data Model {
  lines: List<List<List<Sign>>>,
  pairs: Set<(Sign, Sign)> = Set(),
  ink: List<(Span, Text)> = [],
  pressed: List<List<Sign>> = [[], [], []],
  past: List<(Span, List<(Span, Text)>)> = [],
}

fn Model.ranges(self, signs: [Sign]) -> List<(Size, Size)> {
  edges = List.filled_by(signs.size + 1, at => Size(at)).filter(at => {
    at == 0 or at == signs.size or not @pairs.has((signs[at - 1], signs[at]))
  })

  List.filled_by(edges.size - 1, at => (edges[at], edges[at + 1]))
}

fn Model.spans_on(self, tablet: Size, line: Size) -> List<Span> {
  @ranges(@lines[tablet][line]).map(((start, end)) => Span { tablet, line, start, end })
}

fn Model.signs(self, span: Span) -> Group {
  copy @lines[span.tablet][span.line][span.start..span.end]
}

fn Model.is_group(self, span: Span) -> Bool { @spans_on(span.tablet, span.line).has(span) }

fn Model.showing(self) -> List<(Span, Text)> { @ink.filter(((span, _)) => @is_group(span)) }

fn Model.draft(self, showing: [(Span, Text)], signs: [Sign]) -> Gloss {
  latest = showing.last_where(((span, _)) => @signs(span) == signs) else return :blank
  :draft(latest.1)
}

fn Model.gloss(self, showing: [(Span, Text)], span: Span) -> Gloss {
  inked =
    showing.first_where(((other, _)) => other == span) else return @draft(showing, @signs(span))
  :ink(inked.1)
}

// Returns each group on a line, and what shows under it.
fn Model.cells(self, showing: [(Span, Text)], tablet: Size, line: Size) -> List<(Group, Gloss)> {
  var cells = @spans_on(tablet, line).map(span => (@signs(span), @gloss(showing, span)))
  if tablet == 10 and @pressed.get(line) is some(signs) {
    for (start, end) in @ranges(signs) {
      cells.push((copy signs[start..end], @draft(showing, signs[start..end])))
    }
  }

  cells
}

fn expect_same(model: Model, state: Desk) {
  showing = model.showing()
  for tablet, read_as in state.game.readings() {
    for row, line in read_as.lines {
      expect line.cells.map(cell => (cell.group, cell.gloss)) == model.cells(showing, tablet, row)
    }
  }

  // No guess is a part of another, so each finds just its own group, or none if it's set aside.
  for (span, words) in model.ink.last_items(3) {
    is_showing = showing.any(((_, other)) => other == words)
    found: List<Group> = if is_showing { [model.signs(span)] } else { [] }
    expect Tray { query: words }.matches(state.game) == found
  }
}

fn send(edit state: Desk, event: Event) { expect keys.handle(edit state, event) }

fn control(letter: Char) -> Event { :key(:char(letter), :ctrl) }

fn change_ties(edit model: Model, edit state: Desk, span: Span, is_tie: Bool) {
  signs = copy model.lines[span.tablet][span.line]
  before = model.showing()
  var is_possible = span.end - span.start > 1
  if is_tie {
    is_possible =
      span.end < signs.size and not signs[span.end - 1..=span.end].any(sign => sign.is_round)
    if is_possible { model.pairs.add((signs[span.end - 1], signs[span.end])) }
  } else {
    for at in span.start + 1..span.end { model.pairs.swap_remove((signs[at - 1], signs[at])) }
  }

  send(edit state, control(if is_tie { 't' } else { 'u' }))
  count = before.count(((other, _)) => not model.is_group(other))
  expect state.notice.is_empty() == (is_possible and count == 0)
  expect count == 0 or state.notice.starts_with("{count} guess")
  expect_cursor_on_first_sign(model, state, span)
}

fn expect_cursor_on_first_sign(model: Model, state: Desk, span: Span) {
  expect (state.cursor.tablet, state.cursor.line) == (span.tablet, span.line)
  now = model.spans_on(span.tablet, span.line)[state.cursor.position]
  expect now.start <= span.start < now.end
}

fn play_on_group(edit model: Model, edit state: Desk, edit rng: Rng, span: Span, words: Str) {
  before = copy model.ink
  match rng.below(10) {
    0..=2 => change_ties(edit model, edit state, span, true)
    3 | 4 => change_ties(edit model, edit state, span, false)
    5..=7 => {
      model.ink.retain(((other, _)) => other != span)
      model.ink.push((span, words))
      send(edit state, :paste(words))
      send(edit state, :key(:enter, :plain))
    }
    8 => {
      model.ink.retain(((other, _)) => other != span)
      send(edit state, :key(:delete, :plain))
    }
    else => {
      used = model.gloss(model.showing(), span)
      model.ink = model.ink.map(((other, kept)) => {
        is_copy = model.is_group(other) and model.signs(other) == model.signs(span)
        (other, if is_copy { Text(used.words()) } else { kept })
      })

      send(edit state, control('e'))
    }
  }

  if model.ink != before { model.past.push((span, before)) }
}

fn take_back(edit model: Model, edit state: Desk) {
  place = state.cursor
  send(edit state, control('o'))
  some((span, earlier)) = copy model.past.last() else {
    expect state.notice == "Nothing to take back." and state.cursor == place
    return
  }

  if model.ink.any(guess => not model.is_group(guess.0) and not earlier.has(guess)) {
    expect state.notice.contains("set aside") and state.cursor == place
    return
  }

  model.ink = earlier
  _ = model.past.pop()
  expect state.notice == "Taken back."
  expect_cursor_on_first_sign(model, state, span)
}

fn play_in_gap(edit model: Model, edit state: Desk, edit rng: Rng, row: Size) {
  if rng.below(3) == 0 {
    last = model.ranges(model.pressed[row]).last()
    model.pressed[row].truncate(last?.0 else 0)
    return send(edit state, :key(:backspace, :plain))
  }

  index = rng.below(12)
  group = state.game.vocabulary()[index]
  if model.lines[10][row].size + model.pressed[row].size + group.size <= 9 {
    model.pressed[row].extend(group)
  }

  state.trays[row] = Tray { index }
  send(edit state, :key(:enter, :plain))
}

// Makes sixty moves, with runs of Ctrl-O among them, and calls `check` after each.
fn played(number: BoxNumber, edit rng: Rng, check: fn(Model, Desk)) -> (Model, Desk) {
  var state = Desk { game: Game.new(number, is_unspaced: true), page: :tablets }
  var model = Model {
    lines: state.game.box.tablets().map(whole => whole.lines.map(line => line.groups.flatten())),
  }

  for step in 0..60 {
    // She keeps to a few lines, so that her moves often meet.
    (tablet, line) = (Size([0, 0, 2, 10][rng.below(4)]), Size(rng.below(3)))
    spans = model.spans_on(tablet, line)
    position = rng.below(spans.size + if tablet == 10 { 1 } else { 0 })
    state.cursor = Spot { tablet, line, position }
    if spans.get(position) is some(span) {
      play_on_group(edit model, edit state, edit rng, span, "<{step}>")
    } else {
      play_in_gap(edit model, edit state, edit rng, line)
    }

    check(model, state)
    while rng.below(5) == 0 {
      take_back(edit model, edit state)
      check(model, state)
    }
  }

  (model, state)
}

test "ties, guesses and pressed signs follow the model, and come back from a file" (
  number: BoxNumber,
  seed: Int,
) {
  var rng = random.new(seed)
  (model, state) = played(number, edit rng, expect_same)
  expect game.guessed_words(state.game) == model.ink.map(((_, words)) => words)
  expect save.decode(save.encode(state)).game == state.game
}

test "if she only changes her ties, and then changes them back, all is as it was" (
  number: BoxNumber,
  seed: Int,
) {
  var rng = random.new(seed)
  var before = played(number, edit rng, (_, _) => {}).1
  before.trays[1] = Tray { query: "left here" }
  var state = copy before
  for _ in 0..30 {
    spots = surviving_spots(state.game)
    state.cursor = spots[rng.below(spots.size)]
    send(edit state, control(if rng.below(3) == 0 { 'u' } else { 't' }))
  }

  // She undoes every tie, and then makes the old ones again.
  while surviving_spots(state.game).first_where(spot => state.game.group_at(spot)?.size != 1)
      is some(spot) {
    state.cursor = spot
    send(edit state, control('u'))
  }

  for spot in surviving_spots(before.game) {
    state.cursor = spot
    while state.group() != before.game.group_at(spot) { send(edit state, control('t')) }
  }

  expect state.game == before.game and state.trays == before.trays
}

fn surviving_spots(current: Game) -> List<Spot> {
  game.every_cell(current).filter(cell => not cell.is_restored).map(cell => cell.spot)
}
