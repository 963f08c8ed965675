// These tests read the tablets and the notes off the screen, as the player does. They know what
// each group means, and use none of the game's own wording or arithmetic.
import ./box { BoxNumber, TabletBox, amount }
import ./box_1 { bottom_line, in_gaps }
import ./conflicts
import ./game { Game }
import ./harness { Sitting, ctrl_g, ctrl_r, down, right, shift_tab }
import ./harness { sit_down, sit_with_right_reading }
import ./on_screen { highlighted, sign_at, tab_marks, text_of }
import ./script { Group }
import ./tray { Tray }

type English = List<List<Text>>

// The clay is on the left, and the side starts at the heading of the note.
data Screen { clay: List<List<Char>>, side: List<Text> }

fn Screen.new(text: Str) -> Screen {
  rows = text.lines()[3..]
  (before, some(_)) = rows[0].cut_text("The excavators' note") else panic("there's no note")
  edge = before.char_count()
  cells = rows[..rows.size - 4].map(row => row.pad_end(edge).char_list())
  Screen { clay: cells.map(row => copy row[..edge]), side: cells.map(row => text_of(row[edge..])) }
}

// A group that she hasn't read has a row of dots under it, which shows where it starts and ends.
fn Screen.translated(self, opened: TabletBox) -> English {
  var lines = English()
  for row, cells in @clay {
    if not cells.has('·') { continue }
    var words = List<Text>(), column = 0
    for run in cells.chunks_by(c => c == '·') {
      if run[0] == '·' {
        group = List.filled_by(run.size / 3, index => sign_at(@clay, column + 3 * index, row - 2))
        words.push(box.meaning(opened, group))
      }

      column += run.size
    }

    lines.push(words)
  }

  lines
}

// Returns the note's sentences, without their full stops.
fn Screen.note(self) -> List<Text> {
  end = @side.find_where(row => row.is_blank()) else panic("the note has no end")
  text = @side[1..end].join(" ").words().list().join(" ")
  "{text} ".split_text(". ").filter(part => not part.is_empty()).map(part => "{part}")
}

table home_of(word: Str) -> Str? {
  "potter"   => "yard"
  "weaver"   => "loft"
  "priest"   => "shrine"
  "baker"    => "kitchen"
  "ferryman" => "boat"
  else       => none
}

table measure_of(word: Str) -> Str? {
  "barley" => "sack"
  "oil"    => "jar"
  "wool"   => "bale"
  "salt"   => "cake"
  "honey"  => "pot"
  else     => none
}

fn person_on(line: [Text]) -> Text {
  line.first_where(word => home_of(word) is not none) else panic("{line} names nobody")
}

fn goods_on(line: [Text]) -> Text {
  line.first_where(word => measure_of(word) is not none) else panic("{line} has no goods")
}

fn counted(count: Int, goods: Str) -> Text {
  "{count} {measure_of(goods) else "?"}{if count == 1 { "" } else { "s" }} of {goods}"
}

// Returns everything that a note could truly say of this receipt.
fn truths(lines: English) -> List<Text> {
  keeper = person_on(lines[0])
  var found: List<Text> = ["Found in the {keeper}'s {home_of(keeper) else "?"}"]
  entries = lines[1..lines.size - 1]
  for line in entries {
    (goods, count) = (goods_on(line), amount(line))
    if count < 0 {
      found.push("{counted(-count, goods)}, spoiled on arrival, lay on the rubbish heap")
    } else {
      found.push("{counted(count, goods)} bore the {person_on(line)}'s seal")
      found.push("Some {goods}, ruined past counting, bore the {person_on(line)}'s seal")
    }

    if entries.all(other => goods_on(other) == goods) {
      found.push("Beside it, {counted(entries.sum(other => amount(other)), goods)}")
    }
  }

  found
}

table Window | size: (Int, Int) {
  smallest   | (80, 24)
  roomy      | (120, 40)
}

test "on the screen, every tablet is whole and adds up, and its note is true" (
  number: BoxNumber,
  window: Window,
) {
  opened = TabletBox.new(number)
  var sitting = sit_down(window.size)
  sitting.state.game = Game.new(number)
  game.press_answer(edit sitting.state.game)

  var noted = List<Int>()
  for index, written in box.in_english(opened) {
    screen = Screen(sitting.after(if index == 0 { "" } else { "\t" }))
    lines = screen.translated(opened)
    expect lines == written
    expect lines[..lines.size - 1].sum(line => amount(line)) == amount(lines[lines.size - 1])

    note = screen.note()
    if note == ["None came with this one"] { continue }
    noted.push(index + 1)
    expect note.size == opened.tablets()[index].clues.size
    for sentence in note { expect truths(lines).has(sentence) }
  }

  expect noted == [1, 2, 4, 5, 7, 9, 11]
}

// Returns what's in the margin beside a line, in the smallest window.
fn Screen.margin(self, line: Int, is_total: Bool) -> Text {
  row = @clay[3 * line + if is_total { 2 } else { 1 }]
  text_of(row.last_items(7)).replace("░", "").trim()
}

test "the margin shows a line that she reads as less with its minus sign" {
  var sitting = sit_with_right_reading()
  screen = Screen(sitting.after("\t".repeat(10)))
  expect screen.margin(3, false) == "-36" and screen.margin(4, true) == "133"
}

test "a tablet that adds up isn't ticked until all its groups are read" {
  var sitting = sit_down()
  screen = sitting.after(down + "1\r")
  expect Screen(screen).margin(3, true) == "3✓" and tab_marks(screen)[0] == " "
}

test "the broken tablet isn't ticked while its top line is still missing" {
  var sitting = sit_with_right_reading()
  screen = sitting.after(in_gaps("", "potter\r", bottom_line + "\r"))
  expect Screen(screen).margin(4, true) == "133✓" and tab_marks(screen)[10] == " "
}

table Slip | words: Str {
  unread   | ""
  strange  | "goat"
  one      | "1"
  seven    | "7"
  less     | "less"
}

// Returns what her numbers on a line come to, once she reads all its round signs as numbers.
fn her_amount(groups: [Group], her_words: Map<Group, Text>) -> Int? {
  round = groups.filter(group => group[0].is_round)
  if round.is_empty() or round.any(group => her_words[group].to_int() is none) { return none }
  amount(groups.map(group => her_words[group]))
}

// Returns a right reading with a few slips in it, and her words for each group.
fn sit_with_slips(number: BoxNumber, slips: [(u8, Slip)]) -> (Sitting, Map<Group, Text>) {
  var sitting = sit_with_right_reading(number)
  guesses = copy sitting.state.game.notebook.guesses
  var her_words = Map.of(guesses, guess => (guess.group, guess.words))
  for (choice, slip) in slips.first_items(3) {
    guess = guesses[choice % guesses.size]
    sitting.state.game.write(sitting.state.game.spot_of(guess.anchor), slip.words)
    her_words[guess.group] = slip.words
  }

  (sitting, her_words)
}

// `is_filled` says which of the three gaps she has restored, and `waiting` has the text in them.
fn expect_margins_and_tabs(
  number: BoxNumber,
  slips: [(u8, Slip)],
  is_filled: [Bool; 3],
  waiting: Map<Size, Text> = Map(),
) {
  (start, her_words) = sit_with_slips(number, slips)
  var sitting = start
  for row, query in waiting { sitting.state.trays[row] = Tray { query } }
  opened = TabletBox.new(number)
  missing = box.missing_text(opened)
  game.press_answer(edit sitting.state.game, is_filled)
  warnings = conflicts.find(sitting.state.game.readings())

  for index, whole in opened.tablets() {
    text = sitting.after(if index == 0 { "" } else { "\t" })
    screen = Screen(text)
    lines = List.filled_by(whole.lines.size, row => {
      if not whole.lines[row].is_broken { return whole.lines[row].groups }
      if is_filled[row] { whole.lines[row].groups + missing[row] } else { List<Group>() }
    })

    last = lines.size - 1
    amounts = lines.map(groups => her_amount(groups, her_words))
    for row in 0..last {
      expect screen.margin(row, false) == (amounts[row].map(value => "{value}") else "")
    }

    // The total is never taken off, even if she reads a word beside it as less.
    total = amounts[last].map(value => value.abs())
    addends = amounts[1..last].filter_map(value => value)
    adds_up = addends.size == last - 1 and total == addends.sum()
    tick = if adds_up { "✓" } else { "" }
    expect screen.margin(last, true) == (total.map(value => "{value}{tick}") else "")

    is_read = lines.all(groups => {
      not groups.is_empty() and groups.all(group => not her_words[group].is_empty())
    })

    has_text = index == 10 and waiting.any((_, left) => not left.is_blank())
    is_marked = warnings.any(warning => warning.tablet == index)
    expect tab_marks(text)[index]
      == if is_marked { "!" } else if is_read and adds_up and not has_text { "✓" } else { " " }
  }
}

test "the margins and the tabs follow her own reading, right or wrong" (
  number: BoxNumber,
  slips: List<(u8, Slip)>,
  is_filled: [Bool; 3],
) {
  expect_margins_and_tabs(number, slips, is_filled)
}

// A drawn reading is seldom right enough for a tick.
test "the margins and the tabs follow a right reading, whichever gaps are filled" {
  expect_margins_and_tabs(1, [], [each(false, true), each(false, true), each(false, true)])
}

test "the margins and the tabs follow a right reading, whichever gap has text left in it" {
  waiting = Map.of_pairs([(Size(each(0..3)), Text(each("x", " ", " 18")))])
  expect_margins_and_tabs(1, [], [true, true, true], waiting)
}

// Returns each word in a row of the clay, with its column. Plaster and the gap's cursor aren't
// words.
fn Screen.words_in(self, row: Int) -> List<(Int, Text)> {
  var found = List<(Int, Text)>(), column = 0
  for run in @clay[row].chunks_by(c => c is ' ' | '░' | '+' | '!') {
    if run[0] is not ' ' | '░' | '+' | '!' { found.push((column, text_of(run))) }
    column += run.size
  }

  found
}

fn shows(shown: Str, words: Str) -> Bool {
  if words.is_empty() { return shown.chars.all(c => c == '·') }
  shown == words or (shown.strip_suffix("…") is some(start) and words.starts_with(start))
}

test "her word is under every copy of its group, and a ! is beside each line that's warned of" (
  number: BoxNumber,
  slips: List<(u8, Slip)>,
) {
  (start, her_words) = sit_with_slips(number, slips)
  var sitting = start
  opened = TabletBox.new(number)
  missing = box.missing_text(opened)
  game.press_answer(edit sitting.state.game)
  warnings = conflicts.find(sitting.state.game.readings())

  for index, whole in opened.tablets() {
    screen = Screen(sitting.after(if index == 0 { "" } else { "\t" }))
    for row, line in whole.lines {
      groups = if line.is_broken { line.groups + missing[row] } else { line.groups }
      top = 3 * row + if row == whole.lines.size - 1 { 1 } else { 0 }
      shown = screen.words_in(top + 2)
      expect shown.size == groups.size
      for position, (column, words) in shown {
        expect sign_at(screen.clay, column, top) == groups[position][0]
        expect shows(words, her_words[groups[position]])
      }

      is_warned = warnings.any(warning => warning.tablet == index and warning.line == row)
      expect screen.clay[top + 2].has('!') == is_warned
    }
  }
}

test "a warning that can't tell which line is at fault is put down to the note" {
  var sitting = sit_with_right_reading()
  honey = sitting.state.game.notebook.guesses.first_where(guess => guess.words == "honey")
    else panic("she has read honey")
  sitting.state.game.write(sitting.state.game.spot_of(honey.anchor), "oil")

  // While the third line is empty, it could be the one that the note means.
  screen = sitting.after(shift_tab + down + down + "1\r")
  expect screen.contains("! The note: As you read it, no line can be the note's 79 pots of honey")
}

test "the list of signs has her word under each group, and its meaning once she has won" {
  var sitting = sit_with_right_reading()
  opened = TabletBox.new(1)
  game.press_answer(edit sitting.state.game)
  _ = sitting.after("mine" + ctrl_r)
  rows = sitting.after(ctrl_g).lines().map(row => row.pad_end(80).char_list())
  for index, group in sitting.state.game.vocabulary() {
    (left, top) = (1 + index % 6 * 13, 2 + index / 6 * 6)
    chip = rows[top..top + 4].map(row => "{text_of(row[left..left + 11]).trim()}")
    expect chip[0] == group.map(sign => sign.top).join("").trim()
    expect chip[2] == if index == 0 { "mine" } else { box.meaning(opened, group) }
    expect chip[3] == box.meaning(opened, group)
  }
}

test "the tray highlights her word for the group that Enter presses in" {
  var sitting = sit_with_right_reading()
  _ = sitting.after(shift_tab + "\r" + right.repeat(each(0..18)))
  chosen = highlighted(sitting.frame())
  _ = sitting.after("\r")
  [group] = sitting.state.game.restoration[0] else panic("she pressed one group in")
  expect chosen == [box.meaning(sitting.state.game.box, group)]
}
