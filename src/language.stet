// An invented language: what each group of signs means, and what order the words come in.
import random { Rng }
import ./numbers { Numbers, Rank }
import ./script { Group, Sign }
import ./terms { Goods, Person }

// `less` marks a line that's taken off the total.
pub type Word = number(Rank) | goods(Goods) | person(Person) | from | to | total | less

// A line has up to three phrases: a marker (`total` or `less`), a party (a link, which is `from` or
// `to`, and a person) and a quantity (a numeral and goods).
pub data Grammar {
  marker_first: Bool,
  party_before_quantity: Bool,
  link_before_person: Bool,
  numeral_before_goods: Bool,
  largest_sign_first: Bool,
}

pub type Language {
  pub readonly numbers: Numbers,
  pub readonly grammar: Grammar,
  pub readonly lexicon: Map<Word, Group>,
}
  // **A group has one meaning.**
  claim is_unambiguous(@lexicon)
  claim is_spelled(@lexicon)

spec fn is_spelled(lexicon: Map<Word, Group>) -> Bool {
  every _, group in lexicon { group.size > 0 }
}

spec fn is_unambiguous(lexicon: Map<Word, Group>) -> Bool {
  every word, group in lexicon {
    every other, other_group in lexicon { word == other or group != other_group }
  }
}

pub fn Language.invent(edit rng: Rng) -> Language {
  Language {
    numbers: Numbers.invent(edit rng),
    grammar: invent_grammar(edit rng),
    lexicon: invent_lexicon(edit rng),
  }
}

fn invent_grammar(edit rng: Rng) -> Grammar {
  Grammar {
    marker_first: flip(edit rng),
    party_before_quantity: flip(edit rng),
    link_before_person: flip(edit rng),
    numeral_before_goods: flip(edit rng),
    largest_sign_first: flip(edit rng),
  }
}

// Every word has a sign of its own, so no two are spelled alike. As in real cuneiform, all the
// people share a second sign, which a sharp eye may notice. The other long words share three.
fn invent_lexicon(edit rng: Rng) -> Map<Word, Group> {
  claim is_unambiguous(result) and is_spelled(result)

  var round = Deck.shuffled(edit rng, true), wedges = Deck.shuffled(edit rng, false)
  var lexicon = Map<Word, Group>()
  for rank in Rank.all {
    // A sign that's still in a deck is in no word yet, so each new spelling differs from the rest.
    invariant is_unambiguous(lexicon)
      and round.is_unused_in(lexicon)
      and wedges.is_unused_in(lexicon)
    invariant every sign in round.signs { sign.is_round }

    coin(edit lexicon, :number(rank), [], edit round, [])
  }

  for link in [Word.from, Word.to] { coin(edit lexicon, link, [], edit wedges, []) }

  person_sign = wedges.deal()
  for person in Person.all {
    coin(edit lexicon, :person(person), [person_sign], edit wedges, [])
  }

  endings = [wedges.deal(), wedges.deal(), wedges.deal()]
  for word in Goods.all.map(goods => Word.goods(goods)) + [Word.total, Word.less] {
    invariant every ending in endings { not wedges.signs.has(ending) }

    coin(edit lexicon, word, [], edit wedges, [endings[rng.below(endings.size)]])
  }

  lexicon
}

// Spells a word with a new sign from the deck, between any signs that it shares with other words.
fn coin(
  edit lexicon: Map<Word, Group>,
  word: Word,
  prefix: [Sign],
  edit deck: Deck,
  suffix: [Sign],
) {
  proved require is_unambiguous(lexicon) and deck.is_unused_in(lexicon)
  proved require every sign in prefix + suffix { not deck.signs.has(sign) }

  claim is_unambiguous(lexicon) and deck.is_unused_in(lexicon)
  claim every sign in deck.signs { (old deck).signs.has(sign) }
  claim lexicon.has(word)
  claim if is_spelled(old lexicon) { is_spelled(lexicon) }
  claim every sign in lexicon[word] {
    prefix.has(sign) or (old deck).signs.has(sign) or suffix.has(sign)
  }

  claim every other: Word {
    other == word or lexicon.get(other) == (old lexicon).get(other)
  }

  own = deck.deal()
  lexicon[word] = prefix + [own] + suffix
}

// The signs that haven't been dealt yet.
type Deck { signs: List<Sign> }
  claim @signs.all_distinct(sign => sign)

fn Deck.shuffled(edit rng: Rng, is_round: Bool) -> Deck {
  claim every sign in result.signs { sign.is_round == is_round }

  var signs = Sign.all.filter(sign => sign.is_round == is_round)
  prove signs.all_distinct(sign => sign)
  rng.shuffle(edit signs)
  Deck { signs }
}

fn Deck.deal(edit self) -> Sign {
  claim (old @signs).has(result) and not @signs.has(result)
  claim every sign in @signs { (old @signs).has(sign) }

  @signs.pop() else panic("the script has too few signs")
}

spec fn Deck.is_unused_in(self, lexicon: Map<Word, Group>) -> Bool {
  every _, group in lexicon {
    every sign in group { not @signs.has(sign) }
  }
}

fn flip(edit rng: Rng) -> Bool { rng.below(2) == 0 }

pub fn Language.spell(self, words: [Word]) -> List<Group> {
  claim result.size == words.size
  claim every at, word in words { @lexicon.get(word) == result[at] }

  words.map(word => @lexicon.get(word) else panic("every word has a spelling"))
}

// Returns the word in English.
pub fn Language.translate(self, word: Word) -> Text {
  claim match word {
    :number(rank) => parsed_int(result) == @numbers.value(rank)
    else => parsed_int(result) is none
  }

  claim (result == "less") == (word is :less)

  match word {
    :number(rank) => "{@numbers.value(rank)}"
    :goods(goods) => goods.name
    :person(person) => person.name
    :from => "from"
    :to => "to"
    :total => "total"
    :less => "less"
  }
}

// Returns what each group means in English.
pub fn Language.meanings(self) -> Map<Group, Text> {
  claim every word, group in @lexicon { result.get(group) == @translate(word) }

  Map.of(@lexicon.entry_list(), entry => (entry.value, @translate(entry.key)))
}
