fn records(seed: Int) -> List<Record> {
  var rng = random.new(seed)
  drawn = Archive.invent(edit rng, Numbers.invent(edit rng))
  drawn.earlier + [drawn.last]
}

fn is_true_of(clue: Clue, receipt: Receipt) -> Bool {
  match clue {
    :home(person) => receipt.keeper == person
    :stock(goods, count) =>
      receipt.lots.all(lot => lot.goods == goods) and receipt.lots.sum(lot => lot.amount) == count
    :lot(goods, count, sender) => receipt.lots.any(lot => {
      lot.goods == goods and lot.sender == sender and (count is none or count == lot.amount)
    })
    :spoiled(goods, count) => receipt.loss == Loss { goods, amount: count }
  }
}

test "every note is true" (seed: Int) {
  for record in records(seed) {
    expect record.clues.all(clue => is_true_of(clue, record.receipt))
  }
}

test "nobody delivers to themselves, and less is lost than arrived" (seed: Int) {
  for record in records(seed) {
    drawn = record.receipt
    expect drawn.lots.all(lot => lot.sender != drawn.keeper and lot.amount > 0)
    if drawn.loss is some(loss) {
      expect drawn.lots.any(lot => lot.goods == loss.goods and lot.amount > loss.amount)
    }
  }
}

test "amounts can be found in every number system" {
  numbers = Numbers { to_small: each(4..=6), to_middle: each(2..=4), to_large: each(2..=3) }
  var rng = random.new(1)
  expect Archive.invent(edit rng, numbers).earlier.size == 10
}
