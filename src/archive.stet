// Makes up the town's receipts, and what was found with them. The people, goods and amounts vary,
// but every archive has the same plot, in which each tablet can be worked out from the ones before.
import random { Rng }
import ./numbers { Numbers }
import ./receipt { Loss, Lot, Receipt }
import ./tablet { Clue }
import ./terms { Goods, Person }

// These keep a line short enough to fit on the clay.
const max_lot_signs = 4
const max_total_signs = 5

pub data Record { receipt: Receipt, clues: List<Clue> }

pub data Archive { earlier: List<Record>, last: Record }

// Each lot is less than `lot_limit`, and the total is at least `min_total`. So a receipt can make
// its total carry into a sign that none of its lots has.
data Scale { lot_limit: Int, min_total: Int, has_loss: Bool = false }

pub fn Archive.invent(edit rng: Rng, numbers: Numbers) -> Archive {
  var people = Person.all.filter(person => person != :ferryman), goods = Goods.all.map(kind => kind)
  rng.shuffle(edit people)
  rng.shuffle(edit goods)
  [ann, bob, cat, dan] = people else panic("there are four people besides the ferryman")
  [first, second, third, fourth, fifth] = goods else panic("there are five kinds of goods")

  small = numbers.value(:small)
  middle = numbers.value(:middle)
  large = numbers.value(:large)
  to_three = Scale { lot_limit: 3, min_total: 3 }
  to_small = Scale { lot_limit: small, min_total: small }
  to_middle = Scale { lot_limit: middle, min_total: middle }
  to_large = Scale { lot_limit: large, min_total: large }
  beyond = Scale { lot_limit: 2 * large, min_total: 2 * large }

  var scribe = Scribe { rng: random.new(rng.next()), numbers }
  var earlier: List<Record> = [
    // The notes give the two lowest numbers, and then a total gives the third.
    with_stock(scribe.draw(ann, [(bob, first), (cat, first)], to_three)),
    with_stock(scribe.draw(bob, [(dan, second), (ann, second)], to_small)),
    unnoted(scribe.draw(cat, [(bob, third), (dan, first)], to_middle)),
    // Only its amount tells which line the note is about.
    with_count(scribe.draw(ann, [(cat, third), (bob, fourth), (dan, fifth)], to_middle)),
    // This one doesn't add up until `less` is understood.
    with_loss(scribe.draw(bob, [(cat, second), (:ferryman, second)], to_middle.with_loss())),
    // No intact tablet's note counts as high as the largest number, so it comes from a total.
    unnoted(scribe.draw(dan, [(ann, fourth), (:ferryman, fifth)], to_large)),
    with_count(scribe.draw(cat, [(:ferryman, fourth), (dan, third), (ann, first)], to_middle)),
    unnoted(scribe.draw(:ferryman, [(bob, fifth), (cat, third)], to_large.with_loss())),
    // The last person and the last goods are found by elimination.
    with_ruin(scribe.draw(ann, [(dan, fifth), (bob, first)], beyond)),
    unnoted(scribe.draw(dan, [(cat, fourth), (ann, second), (bob, third)], beyond)),
  ]

  last = scribe.draw(:ferryman, [(cat, fourth), (dan, fifth)], beyond.with_loss())
  for edit record in earlier { rng.shuffle(edit record.receipt.lots) }
  Archive { earlier, last: with_count_and_ruin(last) }
}

fn Scale.with_loss(self) -> Scale { Scale { ..self, has_loss: true } }

type Scribe { rng: Rng, numbers: Numbers }

// Draws amounts for these lots until they suit the scale. Any loss is part of the first lot.
fn Scribe.draw(edit self, keeper: Person, lots: [(Person, Goods)], scale: Scale) -> Receipt {
  loop {
    var drawn = Receipt { keeper, lots: [], loss: none }
    for (sender, goods) in lots {
      drawn.lots.push(Lot { sender, goods, amount: @rng.between(1, scale.lot_limit - 1) })
    }

    if scale.has_loss {
      spoiled = drawn.lots[0]
      drawn.loss = Loss {
        goods: spoiled.goods,
        amount: @rng.between(1, spoiled.amount.ceil_div(2)),
      }
    }

    if drawn.total() >= scale.min_total and @is_legible(drawn) { return drawn }
  }
}

// Every numeral has to fit, and no two may be equal, so that a count in a note picks out one line.
fn Scribe.is_legible(self, drawn: Receipt) -> Bool {
  var amounts = drawn.lots.map(lot => lot.amount)
  if drawn.loss is some(loss) { amounts.push(loss.amount) }

  amounts.all(amount => @numbers.numeral(amount).size <= max_lot_signs)
    and @numbers.numeral(drawn.total()).size <= max_total_signs
    and Set.of(amounts + [drawn.total()]).size == amounts.size + 1
}

fn unnoted(receipt: Receipt) -> Record { Record { receipt, clues: [] } }

fn with_stock(receipt: Receipt) -> Record {
  Record { receipt, clues: [:home(receipt.keeper), :stock(receipt.lots[0].goods, receipt.total())] }
}

fn with_count(receipt: Receipt) -> Record { Record { receipt, clues: [counted(receipt.lots[0])] } }

fn with_ruin(receipt: Receipt) -> Record { Record { receipt, clues: [ruined(receipt.lots[0])] } }

fn with_loss(receipt: Receipt) -> Record {
  loss = receipt.loss else panic("this receipt was drawn with a loss")
  Record { receipt, clues: [:spoiled(loss.goods, loss.amount)] }
}

fn with_count_and_ruin(receipt: Receipt) -> Record {
  Record {
    receipt,
    clues: [:home(receipt.keeper), counted(receipt.lots[0]), ruined(receipt.lots[1])],
  }
}

fn counted(lot: Lot) -> Clue { :lot(lot.goods, lot.amount, lot.sender) }

fn ruined(lot: Lot) -> Clue { :lot(lot.goods, none, lot.sender) }
