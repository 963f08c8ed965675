// Finds where the player's reading contradicts itself or the evidence. It's given only what she can
// see, so a warning can't know whether a guess is right.
import ./agreement
import ./reading { Cell, ReadLine, Reading }
import ./tablet { Clue }
import ./terms { Goods, Person }
import ./word_order { Oddity }

pub type Ground = rival | total | note | order

// A conflict with a note has no line if it can't tell which one is at fault.
pub data Conflict { tablet: Size, line: Size?, ground: Ground, message: Text }

pub fn find(readings: [Reading]) -> List<Conflict> {
  var found = rivals(readings)
  for index, read_as in readings {
    if wrong_total(read_as) is some(message) {
      found.push(Conflict { tablet: index, line: read_as.total_row(), ground: :total, message })
    }

    for clue in read_as.clues {
      if against_note(read_as, clue) is some((line, message)) {
        found.push(Conflict { tablet: index, line, ground: :note, message })
      }
    }
  }

  found + word_order.oddities(readings).map(oddity => out_of_order(oddity))
}

fn out_of_order(oddity: Oddity) -> Conflict {
  Oddity { here, opposite } = oddity
  Conflict {
    tablet: here.tablet,
    line: here.line,
    ground: :order,
    message: "You read {here.order.first.label} before {here.order.second.label} here, but the "
      + "other way round on tablet {opposite.tablet + 1}, line {opposite.line + 1}.",
  }
}

// Finds each group that she has inked one way here, and another way elsewhere.
fn rivals(readings: [Reading]) -> List<Conflict> {
  inked = reading.all_cells(readings).filter(cell => cell.gloss is :ink(_))
  inked.filter_map(cell => {
    other = try inked.first_where(other => are_rivals(cell, other))
    Conflict {
      tablet: cell.spot.tablet,
      line: cell.spot.line,
      ground: :rival,
      message: "You read one group as “{cell.gloss.words()}” here, but “{other.gloss.words()}” on "
        + "tablet {other.spot.tablet + 1}. Ctrl-E on either uses it everywhere.",
    }
  })
}

fn are_rivals(a: Cell, b: Cell) -> Bool {
  a.group == b.group and not agreement.agree(a.gloss.words(), b.gloss.words())
}

fn wrong_total(read_as: Reading) -> Text? {
  addends = try read_as.addends()
  total = try read_as.total()
  if addends.sum() == total { return none }

  working = addends.map(addend => "{addend}").join(" + ").replace("+ -", "- ")
  "As you read it, {working} = {addends.sum()}, but the total is {total}."
}

// Returns the line at fault, if that's known, and a message. A word that she hasn't read could be
// anything, so it never contradicts a note.
fn against_note(read_as: Reading, clue: Clue) -> (Size?, Text)? {
  match clue {
    :home(person) => {
      other = try other_person(read_as.lines[0], person)
      (
        0,
        "It was found in the {person.name}'s {person.home}, but you read {other.name} at the top.",
      )
    }
    :stock(goods, count) => against_stock(read_as, goods, count)
    :lot(goods, count, sender) => {
      if read_as.entries().any(line => may_list(line, goods, count, sender)) { return none }
      what = if count is some(known) { goods.counted(known) } else { goods.name }
      (none, "As you read it, no line can be the note's {what} from the {sender.name}.")
    }
    :spoiled(goods, count) => {
      if read_as.entries().any(line => may_list(line, goods, count, none)) { return none }
      (none, "As you read it, no line can be the note's {goods.counted(count)}.")
    }
  }
}

fn against_stock(read_as: Reading, goods: Goods, count: Int) -> (Size?, Text)? {
  if read_as.total() is some(total) and total != count {
    return (read_as.total_row(), "The note counts {count}, but you read the total as {total}.")
  }

  for row, line in read_as.lines {
    if other_goods(line, goods) is some(other) {
      return (row, "Only {goods.name} was found with this tablet, but you read {other.name}.")
    }
  }

  none
}

fn may_list(line: ReadLine, goods: Goods, count: Int?, sender: Person?) -> Bool {
  if count is some(found) and line.amount() is some(amount) and amount != found { return false }
  if sender is some(person) and other_person(line, person) is not none { return false }
  other_goods(line, goods) is none
}

fn other_goods(line: ReadLine, expected: Goods) -> Goods? {
  for cell in line.cells {
    if cell.sense is some(:goods(goods)) and goods != expected { return goods }
  }

  none
}

fn other_person(line: ReadLine, expected: Person) -> Person? {
  for cell in line.cells {
    if cell.sense is some(:person(person)) and person != expected { return person }
  }

  none
}
