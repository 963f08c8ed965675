import codec
import sha256
import ./conflicts
import ./notebook { Guess, Notebook }
import ./places
import ./reading
import ./scholar
import ./ties

pub fn meaning(box: TabletBox, group: Group) -> Text {
  box.key.meanings.get(group) else panic("that group isn't a word")
}

pub fn missing_text(box: TabletBox) -> Restoration { box.missing }

// Returns a box with the same tablets and notes, but another missing text and other meanings.
pub fn with_other_answer(box: TabletBox) -> TabletBox {
  groups = box.key.meanings.keys()
  meanings = Map.of_pairs(
    List.filled_by(groups.size, at => (groups[at], meaning(box, groups[(at + 7) % groups.size])))
  )

  var missing = copy box.missing
  missing.swap(0, 2)
  missing[1] = [groups[0], groups[0]]
  TabletBox { ..box, missing, key: Key { meanings } }
}

// Returns a box with the same signs on each line, but whose words end elsewhere and have no
// meanings.
pub fn with_other_words(box: TabletBox) -> TabletBox {
  TabletBox {
    ..box,
    intact: box.intact.map(whole => redivided(whole)),
    broken: redivided(box.broken),
    missing: box.missing.map(words => in_threes(words)),
    key: Key { meanings: Map() },
  }
}

fn redivided(whole: Tablet) -> Tablet {
  Tablet {
    ..whole,
    lines: whole.lines.map(line => Line { ..line, groups: in_threes(line.groups) }),
  }
}

fn in_threes(words: [Group]) -> List<Group> { words.flatten().chunks(3).map(signs => copy signs) }

// Returns each line of each tablet in English, with the broken one made whole.
pub fn in_english(box: TabletBox) -> List<List<List<Text>>> {
  var tablets = box.tablets()
  for index, lost in box.missing { tablets[box.intact.size].lines[index].groups.extend(lost) }
  tablets.map(whole => whole.lines.map(line => line.groups.map(group => meaning(box, group))))
}

// Returns what a line in English adds to its total.
pub fn amount(line: [Text]) -> Int {
  sum = line.filter_map(word => word.to_int()).sum()
  if line.has("less") { -sum } else { sum }
}

test "read sign by sign, every tablet adds up" (number: BoxNumber) {
  for lines in in_english(TabletBox.new(number)) {
    [_, .., total] = lines else panic("a tablet has a heading and a total")
    expect total.has("total") and amount(total) > 0
    expect lines[..lines.size - 1].sum(line => amount(line)) == amount(total)
  }
}

table part_of_speech(word: Str) -> Str {
  "from" or "to"    => "link"
  "total" or "less" => "marker"
  "barley" or "oil" or "wool" or "salt" or "honey" => "goods"
  "potter" or "weaver" or "priest" or "baker" or "ferryman" => "person"
  else              => "number"
}

// Two different numbers count as a smaller and a larger one.
fn kinds(first: Str, second: Str) -> (Text, Text) {
  if first.to_int() is some(a) and second.to_int() is some(b) {
    return if a < b { ("smaller", "larger") } else { ("larger", "smaller") }
  }

  (part_of_speech(first), part_of_speech(second))
}

test "no two kinds of word come in both orders, anywhere in a box" (number: BoxNumber) {
  var orders = Set<(Text, Text)>()
  for line in in_english(TabletBox.new(number)).flat_map(lines => lines) {
    for at, first in line {
      for second in line[at + 1..] {
        if first != second { orders.add(kinds(first, second)) }
      }
    }
  }

  for (first, second) in orders { expect not orders.has((second, first)) }
}

test "every group of the last tablet, lost or not, is on an intact one" (number: BoxNumber) {
  box = TabletBox.new(number)
  seen = Set.of(box.intact.flat_map(whole => whole.lines.flat_map(line => line.groups)))
  for index, line in box.broken.lines {
    expect line.is_broken == (index < 3) and line.is_broken != box.missing[index].is_empty()
    expect (line.groups + box.missing[index]).all(group => seen.has(group))
  }
}

test "the key reads any line as its scribe wrote it, without the spaces" (number: BoxNumber) {
  box = TabletBox.new(number)
  for words in box.tablets().flat_map(whole => whole.lines.map(line => line.groups)) + box.missing {
    expect box.key.read_out(words.flatten()) == words.map(word => meaning(box, word)).join(" ")
  }
}

test "the key comes out for the missing text, and not for a near miss" (number: BoxNumber) {
  box = TabletBox.new(number)
  expect box.judge(box.missing) == box.key

  var backward = copy box.missing
  backward[0].reverse()
  expect box.judge(backward) is none
  expect box.judge(List.filled(box.missing.size, List<Group>())) is none
}

// The one thing that right guesses can be warned of is a total whose `less` hasn't been read.
test "right guesses draw no warning, in whatever order they're made" (number: BoxNumber) {
  box = TabletBox.new(number)
  var book = Notebook.new(), rng = random.new(number)
  var cells = reading.all_cells(reading.read_all(box.tablets(), book, box.missing))
  rng.shuffle(edit cells)
  for cell in cells {
    if book.latest_for(cell.group) is not none { continue }
    anchor = places.anchor_of(box.tablets(), cell.spot) else continue
    book.write(Guess { anchor, group: cell.group, words: meaning(box, cell.group) })
    readings = reading.read_all(box.tablets(), book, box.missing)
    for conflict in conflicts.find(readings) {
      expect conflict.ground is :total
      expect readings[conflict.tablet].cells().any(unread => {
        unread.gloss is :blank and meaning(box, unread.group) == "less"
      })
    }
  }

  expect book.guesses.size == 18
}

fn is_won_by_deduction(number: BoxNumber) -> Bool {
  box = TabletBox.new(number)
  player = scholar.decipher(box.intact)
  box.key.meanings.all((group, words) => player.words_for(group) == words)
    and box.judge(player.restore(box.intact, box.broken)) is not none
}

test "the evidence is enough to work out every word, and the ending" (number: BoxNumber) {
  expect is_won_by_deduction(number)
}

test "the evidence is enough to win each of the first thousand boxes" {
  for number in 1..=1000 { expect is_won_by_deduction(number) }
}

test "the signs alone are enough to find where the words end" (number: BoxNumber) {
  box = TabletBox.new(number)
  unspaced = ties.regroup(box.tablets(), Set())
  expect ties.regroup(unspaced, scholar.find_ties(unspaced[..box.intact.size])) == box.tablets()
}

// A saved game holds only its box's number, so a change here would change the language under it.
test "box 1 never changes" {
  box = TabletBox.new(1)
  expect in_english(box)[10].map(line => line.join(" ")) == [
    "to ferryman",
    "54 18 6 1 honey from potter",
    "54 18 18 wool from weaver",
    "less 18 18 honey",
    "total 54 54 18 6 1",
  ]

  contents = "{box.tablets().map(whole => whole.lines)} {box.key.meanings}"
  expect codec.hex(sha256.sha256(contents)[..8]) == "9f0fa51934b1bcbb"
}

// Returns a short hash of all that's in these boxes: the signs, the notes, the missing text and the
// meanings.
fn fingerprint(numbers: [BoxNumber]) -> Text {
  var contents = ""
  for number in numbers {
    box = TabletBox.new(number)
    for whole in box.tablets() {
      contents.add("{whole.lines.map(line => (line.groups, line.is_broken))} {whole.clues}\n")
    }

    contents.add("{box.missing} {box.key.meanings}\n")
  }

  codec.hex(sha256.sha256(contents)[..8])
}

// One box can't show two choices being swapped, if it happens to make both the same way. If this
// fails, mend the code: a new hash would spoil the games that players have saved.
test "no box ever changes, and nor do its notes" {
  first_thousand = List.filled_by(1000, index => BoxNumber(index + 1))
  far_apart = List.filled_by(200, index => BoxNumber(max_number - 4999 * index))
  expect fingerprint(first_thousand + far_apart) == "f7a7e4bf020cb209"
}
