// An invented language: what each group of signs means, and what order the words come in.
import random { Rng }
import ./numbers { Numbers, Rank }
import ./script { Group, Sign }
import ./terms { Goods, Person }

// `less` marks a line that's taken off the total.
pub type Word = number(Rank) | goods(Goods) | person(Person) | from | to | total | less

// A line has up to three phrases: a marker (`total` or `less`), a party (a link, which is `from` or
// `to`, and a person) and a quantity (a numeral and goods).
pub data Grammar {
  marker_first: Bool,
  party_before_quantity: Bool,
  link_before_person: Bool,
  numeral_before_goods: Bool,
  largest_sign_first: Bool,
}

pub type Language {
  pub readonly numbers: Numbers,
  pub readonly grammar: Grammar,
  pub readonly lexicon: Map<Word, Group>,
}

pub fn Language.invent(edit rng: Rng) -> Language {
  Language {
    numbers: Numbers.invent(edit rng),
    grammar: invent_grammar(edit rng),
    lexicon: invent_lexicon(edit rng),
  }
}

fn invent_grammar(edit rng: Rng) -> Grammar {
  Grammar {
    marker_first: flip(edit rng),
    party_before_quantity: flip(edit rng),
    link_before_person: flip(edit rng),
    numeral_before_goods: flip(edit rng),
    largest_sign_first: flip(edit rng),
  }
}

// Every word has a sign of its own, so no two are spelled alike. As in real cuneiform, all the
// people share a second sign, which a sharp eye may notice. The other long words share three.
fn invent_lexicon(edit rng: Rng) -> Map<Word, Group> {
  var round = Sign.all.filter(sign => sign.is_round)
  var wedges = Sign.all.filter(sign => not sign.is_round)
  rng.shuffle(edit round)
  rng.shuffle(edit wedges)

  var lexicon = Map<Word, Group>()
  for rank in Rank.all { lexicon[:number(rank)] = [deal(edit round)] }
  for link in [Word.from, Word.to] { lexicon[link] = [deal(edit wedges)] }

  person_sign = deal(edit wedges)
  for person in Person.all { lexicon[:person(person)] = [person_sign, deal(edit wedges)] }

  endings = List.filled_by(3, _ => deal(edit wedges))
  for word in Goods.all.map(goods => Word.goods(goods)) + [Word.total, Word.less] {
    lexicon[word] = [deal(edit wedges), endings[rng.below(endings.size)]]
  }

  lexicon
}

fn deal(edit signs: List<Sign>) -> Sign { signs.pop() else panic("the script has too few signs") }

fn flip(edit rng: Rng) -> Bool { rng.below(2) == 0 }

pub fn Language.spell(self, words: [Word]) -> List<Group> {
  words.map(word => @lexicon.get(word) else panic("every word has a spelling"))
}

// Returns the word in English.
pub fn Language.translate(self, word: Word) -> Text {
  match word {
    :number(rank) => "{@numbers.value(rank)}"
    :goods(goods) => goods.name
    :person(person) => person.name
    :from => "from"
    :to => "to"
    :total => "total"
    :less => "less"
  }
}
