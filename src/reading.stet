// The tablets as the player reads them: the evidence, with her guesses laid under it.
import ./notebook { Gloss, Notebook }
import ./places { Spot }
import ./script { Group }
import ./sense { Sense }
import ./tablet { Clue, Restoration, Tablet }

// `is_restored` marks a group that the player has put in a gap.
pub data Cell { spot: Spot, group: Group, gloss: Gloss, sense: Sense?, is_restored: Bool }

pub data ReadLine { cells: List<Cell>, is_broken: Bool }

pub data Reading { lines: List<ReadLine>, clues: List<Clue> }

// True if the cell has the notebook's guess for its place, and the sense of those words alone.
pub spec fn is_faithful(cell: Cell, tablets: [Tablet], book: Notebook) -> Bool {
  cell.gloss == book.gloss(places.anchor_of(tablets, cell.spot), cell.group)
    and cell.sense == if cell.gloss is :blank { none } else { sense.of(cell.gloss.words()) }
}

// An intact tablet has no use for `restoration`.
pub fn read_all(tablets: [Tablet], book: Notebook, restoration: Restoration) -> List<Reading> {
  // **What a guess is taken to mean depends only on its words.**
  claim every read_as in result {
    every line in read_as.lines {
      every cell in line.cells { is_faithful(cell, tablets, book) }
    }
  }

  // A guess may show in dozens of places, so it's only made sense of once.
  senses = Map.of(book.guesses, guess => (guess.words, sense.of(guess.words)))
  List.filled_by(tablets.size, index => read_tablet(tablets, index, book, senses, restoration))
}

fn read_tablet(
  tablets: [Tablet],
  index: Size,
  book: Notebook,
  senses: Map<Text, Sense?>,
  restoration: Restoration,
) -> Reading {
  source = tablets[index]
  var lines = List<ReadLine>()
  for row, line in source.lines {
    groups = if line.is_broken { line.groups + restoration[row] } else { line.groups }
    var cells = List<Cell>()
    for position, group in groups {
      spot = Spot { tablet: index, line: row, position }
      gloss = book.gloss(places.anchor_of(tablets, spot), group)
      is_restored = position >= line.groups.size
      meant = if gloss is :blank { none } else { senses[gloss.words()] }
      cells.push(Cell { spot, group, gloss, sense: meant, is_restored })
    }

    lines.push(ReadLine { cells, is_broken: line.is_broken })
  }

  Reading { lines, clues: source.clues }
}

pub fn Reading.cells(self) -> List<Cell> { @lines.flat_map(line => line.cells) }

pub fn all_cells(readings: [Reading]) -> List<Cell> {
  readings.flat_map(read_as => read_as.cells())
}

pub fn Reading.total_row(self) -> Size { @lines.size - 1 }

pub fn Reading.entries(self) -> [ReadLine] { @lines[1..@total_row()] }

pub fn Reading.total(self) -> i128? { @lines[@total_row()].amount() }

// Returns what she reads each entry as adding to the total, once she can read all of them.
pub fn Reading.addends(self) -> List<i128>? {
  amounts = @entries().filter_map(line => line.signed_amount())
  if amounts.size == @entries().size { amounts } else { none }
}

// Returns none until she can read every amount on the tablet.
pub fn Reading.adds_up(self) -> Bool? { (try @addends()).sum() == try @total() }

pub fn ReadLine.has_empty_gap(self) -> Bool {
  @is_broken and not @cells.any(cell => cell.is_restored)
}

pub fn ReadLine.is_fully_read(self) -> Bool {
  not @has_empty_gap() and @cells.all(cell => cell.gloss is not :blank)
}

// Adds up the numbers that she reads on this line. It's none if there are no round signs, if she
// hasn't read them all as numbers, or if more may have been lost.
pub fn ReadLine.amount(self) -> i128? {
  if @has_empty_gap() or not @cells.any(cell => script.is_numeral(cell.group)) { return none }

  var sum: i128 = 0
  for cell in @cells {
    if cell.sense is some(:number(value)) {
      sum += value
    } else if script.is_numeral(cell.group) {
      return none
    }
  }

  sum
}

pub fn ReadLine.signed_amount(self) -> i128? {
  size = try @amount()
  if @cells.any(cell => cell.sense == :less) { -size } else { size }
}
