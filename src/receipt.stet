// What a receipt says, and how a scribe puts that into words.
import ./language { Language, Word }
import ./numbers { Numbers, Rank }
import ./terms { Goods, Person }

pub data Lot { sender: Person, goods: Goods, amount: Size }

// Goods that arrived spoiled, and are taken off the total.
pub data Loss { goods: Goods, amount: Size }

pub data Receipt { keeper: Person, lots: List<Lot>, loss: Loss? }

// The first line names the keeper, and the last has the total.
pub data Wording { heading: List<Word>, entries: List<List<Word>>, total: List<Word> }

pub fn Wording.lines(self) -> List<List<Word>> { [@heading] + @entries + [@total] }

pub fn Receipt.total(self) -> Int { @lots.sum(lot => lot.amount) - (@loss?.amount else 0) }

pub spec fn word_worth(numbers: Numbers, word: Word) -> Int {
  if word is :number(rank) { numbers.value(rank) } else { 0 }
}

// What the number signs on a line add up to.
pub spec fn worth(numbers: Numbers, line: [Word]) -> Int {
  line.sum(word => word_worth(numbers, word))
}

// What someone who knows the language would add to the total for this line.
pub spec fn contribution(numbers: Numbers, line: [Word]) -> Int {
  if line.has(:less) { -worth(numbers, line) } else { worth(numbers, line) }
}

pub fn Receipt.wording(self, language: Language) -> Wording {
  require @total() >= 0

  // **The total is right,** going only by the words that are written.
  claim worth(language.numbers, result.total)
    == result.entries.sum(line => contribution(language.numbers, line))
  claim worth(language.numbers, result.total) == @total()

  var entries = List<List<Word>>()
  for at, lot in @lots {
    invariant entries.sum(line => contribution(language.numbers, line))
      == @lots[..at].sum(done => done.amount)

    entries.push(lot_line(language, lot))
  }

  if @loss is some(loss) { entries.push(loss_line(language, loss)) }

  Wording {
    heading: party(language, :to, @keeper),
    entries,
    total: in_order(language.grammar.marker_first, [:total], numeral(language, @total())),
  }
}

fn lot_line(language: Language, lot: Lot) -> List<Word> {
  claim contribution(language.numbers, result) == lot.amount

  in_order(
    language.grammar.party_before_quantity,
    party(language, :from, lot.sender),
    quantity(language, lot.amount, lot.goods),
  )
}

fn loss_line(language: Language, loss: Loss) -> List<Word> {
  claim contribution(language.numbers, result) == -loss.amount

  in_order(language.grammar.marker_first, [:less], quantity(language, loss.amount, loss.goods))
}

fn party(language: Language, link: Word, person: Person) -> List<Word> {
  in_order(language.grammar.link_before_person, [link], [:person(person)])
}

fn quantity(language: Language, amount: Size, goods: Goods) -> List<Word> {
  in_order(language.grammar.numeral_before_goods, numeral(language, amount), [:goods(goods)])
}

fn numeral(language: Language, amount: Size) -> List<Word> {
  claim worth(language.numbers, result) == amount
  claim not result.has(:less)

  var ranks = language.numbers.numeral(amount)
  if not language.grammar.largest_sign_first { ranks.reverse() }
  ranks.map(rank => Word.number(rank))
}

fn in_order(is_forward: Bool, first: [Word], second: [Word]) -> List<Word> {
  if is_forward { first + second } else { second + first }
}
