import random
import ./language { Grammar }

const spoiled_oil = Receipt {
  keeper: :priest,
  lots: [
    Lot { sender: :potter, goods: :oil, amount: 5 },
    Lot { sender: :baker, goods: :salt, amount: 13 },
  ],
  loss: Loss { goods: :oil, amount: 1 },
}

// Finds a language that counts 1, 4, 12, and whose grammar has every choice one way.
fn language_with(choice: Bool) -> Language {
  grammar = Grammar {
    marker_first: choice,
    party_before_quantity: choice,
    link_before_person: choice,
    numeral_before_goods: choice,
    largest_sign_first: choice,
  }

  for seed in 0..10_000 {
    var rng = random.new(seed)
    found = Language.invent(edit rng)
    if found.grammar == grammar and found.numbers.to_small == 4 and found.numbers.to_middle == 3 {
      return found
    }
  }

  panic("no seed gives that language")
}

fn in_english(tongue: Language) -> List<Text> {
  spoiled_oil.wording(tongue)
    .lines()
    .map(line => line.map(word => tongue.translate(word)).join(" "))
}

expect in_english(language_with(true))
  == ["to priest", "from potter 4 1 oil", "from baker 12 1 salt", "less 1 oil", "total 12 4 1"]

expect in_english(language_with(false))
  == ["priest to", "oil 1 4 potter from", "salt 1 12 baker from", "oil 1 less", "1 4 12 total"]
