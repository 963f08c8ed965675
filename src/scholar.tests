// A careful player, who deciphers a box from nothing but its tablets and notes. She panics if the
// evidence ever leaves her a choice.
import ./box { BoxNumber }
import ./game { Game }
import ./script { Group }
import ./tablet { Line, Restoration, Tablet }
import ./ties { Tie }

pub data Scholar { values: Map<Group, Int> = Map(), names: Map<Group, Text> = Map() }

pub fn decipher(tablets: [Tablet]) -> Scholar {
  var scholar = Scholar {}
  scholar.names[only(shared_by(tablets.map(whole => whole.lines[0])))] = "to"
  scholar.names[only(shared_by(tablets.map(whole => total_of(whole))))] = "total"
  scholar.names[only(shared_by(entries(tablets[0]) + entries(tablets[1])))] = "from"
  for index, whole in tablets { scholar.learn_numbers(whole, tablets[..index]) }

  // Everyone is named at the top of some receipt, which tells the people from the goods.
  people =
    tablets.flat_map(whole => whole.lines[0].groups).filter(group => not scholar.knows(group))
  for whole in tablets { scholar.learn_from_note(whole, people) }
  scholar
}

pub fn Scholar.words_for(self, group: Group) -> Text {
  if @values.get(group) is some(value) { return "{value}" }
  @names.get(group) else panic("she never worked out {group}")
}

// Returns a game in which each group has its right word, in ink where it first appears.
pub fn read_rightly(number: BoxNumber) -> Game {
  var current = Game.new(number)
  player = decipher(current.box.intact)
  for cell in game.every_cell(current) {
    if current.notebook.latest_for(cell.group) is none {
      current.write(cell.spot, player.words_for(cell.group))
    }
  }

  current
}

// Finds where the words end from the signs alone, and returns the ties that make them.
pub fn find_ties(unspaced: [Tablet]) -> Set<Tie> {
  // A heading is a link and a person. Only the person's first sign is in the entries too.
  constant = shared_by(unspaced.map(whole => whole.lines[0]))
  in_entries = shared_by(entries(unspaced[0]) + entries(unspaced[1]))
  marker = only(constant.filter(sign => in_entries.has(sign)))
  to = only(constant.filter(sign => sign != marker))

  // An entry's link stands where a heading's does.
  (heading, entry) = (unspaced[0].lines[0].groups, unspaced[0].lines[1].groups)
  from = entry[place(entry, marker) + place(heading, to) - place(heading, marker)]

  // Links and numbers stand alone, and the signs between them always come in pairs.
  var found = Set<Tie>()
  for line in unspaced.flat_map(whole => whole.lines) {
    for run in line.groups.split_where(
      sign => sign == to or sign == from or script.is_numeral(sign)
    ) {
      for pair in run.chunks(2) { found.add(Tie { first: pair[0][0], second: pair[1][0] }) }
    }
  }

  found
}

fn place(groups: [Group], group: Group) -> Int {
  groups.find(group) else panic("it isn't on the line")
}

fn only<T: Copy>(choices: [T]) -> T {
  [choice] = choices else panic("the evidence leaves {choices.size} choices")
  choice
}

fn entries(whole: Tablet) -> [Line] { whole.lines[1..whole.lines.size - 1] }

fn total_of(whole: Tablet) -> Line { whole.lines[whole.lines.size - 1] }

fn shared_by(lines: [Line]) -> List<Group> {
  words_on(lines[0]).filter(group => lines.all(line => line.groups.has(group)))
}

fn words_on(line: Line) -> List<Group> { line.groups.filter(group => not script.is_numeral(group)) }

fn Scholar.knows(self, group: Group) -> Bool { @values.has(group) or @names.has(group) }

fn Scholar.group_for(self, name: Str) -> Group {
  only(@names.keys().filter(group => @names.get(group) == name))
}

fn Scholar.amount(self, line: Line) -> Int {
  sum = line.groups.filter_map(group => @values.get(group)).sum()
  if line.groups.any(group => @names.get(group) == "less") { -sum } else { sum }
}

fn Scholar.excess(self, whole: Tablet) -> Int {
  entries(whole).sum(line => @amount(line)) - @amount(total_of(whole))
}

fn Scholar.fits(self, whole: Tablet) -> Bool {
  @excess(whole) == 0 and whole.clues.all(clue => {
    if clue is :stock(_, count) { @amount(total_of(whole)) == count } else { true }
  })
}

fn Scholar.learn_numbers(edit self, whole: Tablet, earlier: [Tablet]) {
  groups = Set.of(whole.lines.flat_map(line => line.groups)).keys()
  unknown = groups.filter(group => script.is_numeral(group) and not @knows(group))
  if not unknown.is_empty() {
    sign = only(unknown)
    @values[sign] = only(List.filled_by(200, n => n + 1).filter(value => {
      var trial = copy self
      trial.values[sign] = value
      trial.fits(whole)
    }))
  } else if @excess(whole) != 0 {
    // One line must have been taken off, and its new word says so.
    taken_off = only(entries(whole).filter(line => 2 * @amount(line) == @excess(whole)))
    seen = earlier.flat_map(other => other.lines.flat_map(line => line.groups))
    @names[only(taken_off.groups.filter(group => not seen.has(group)))] = "less"
  }
}

fn Scholar.learn_from_note(edit self, whole: Tablet, people: [Group]) {
  for clue in whole.clues {
    match clue {
      :home(person) => @learn(whole.lines[0], people, person.name, "")
      :stock(goods, _) => @learn(whole.lines[1], people, "", goods.name)
      :spoiled(_, _) => {}
      :lot(goods, count, sender) => {
        line = only(entries(whole).filter(line => match count {
          some(known) => @amount(line) == known
          none => not words_on(line).any(group => people.has(group) and @knows(group))
        }))

        @learn(line, people, sender.name, goods.name)
      }
    }
  }
}

// Names the new words on a line. An empty name is one that the note doesn't give.
fn Scholar.learn(edit self, line: Line, people: [Group], person: Str, goods: Str) {
  for group in words_on(line) {
    name = if people.has(group) { person } else { goods }
    if not @knows(group) and not name.is_empty() { @names[group] = name }
  }
}

// Works out the broken tablet from its note and its total, and words it like the intact ones.
pub fn Scholar.restore(self, intact: [Tablet], broken: Tablet) -> Restoration {
  [:home(keeper), :lot(goods, some(count), sender), :lot(ruined, none, other)] =
    broken.clues else panic("the last note has a home and two lots")

  rest = @amount(total_of(broken)) - @amount(broken.lines[3]) - count
  lots = [
    @entry(intact, sender.name, count, goods.name),
    @entry(intact, other.name, rest, ruined.name),
  ]

  kept = broken.lines[1].groups
  first = only(lots.filter(groups => groups.first_items(kept.size) == kept))
  heading = intact[0].lines[0].groups.map(group => if @words_for(group) == "to" {
    group
  } else {
    @group_for(keeper.name)
  })

  [heading, copy first[kept.size..], only(lots.filter(groups => groups != first)), [], []]
}

// Copies the word order of the first tablet's first entry.
fn Scholar.entry(self, intact: [Tablet], sender: Str, amount: Int, goods: Str) -> List<Group> {
  var pattern = copy intact[0].lines[1].groups
  pattern.dedup()
  model_goods = shared_by(entries(intact[0]))
  pattern.flat_map(group => {
    if script.is_numeral(group) { return @numeral(intact, amount) }
    if @words_for(group) == "from" { return [group] }
    [@group_for(if model_goods.has(group) { goods } else { sender })]
  })
}

fn Scholar.numeral(self, intact: [Tablet], amount: Int) -> List<Group> {
  var signs = List<Group>(), left = amount
  for sign in @values.keys().sorted_by(sign => -(@values[sign])) {
    signs.grow_by(left / @values[sign], sign)
    left %= @values[sign]
  }

  lines = intact.flat_map(whole => whole.lines)
  if lines.all(line => line.groups.filter_map(group => @values.get(group)).is_sorted()) {
    signs.reverse()
  }

  signs
}
