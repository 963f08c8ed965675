fn language_of(seed: Int) -> Language {
  var rng = random.new(seed)
  Language.invent(edit rng)
}

test "each of the 18 words has a spelling of its own" (seed: Int) {
  expect Set.of(language_of(seed).lexicon.values()).size == 18
}

test "the numbers, and nothing else, are written in round signs" (seed: Int) {
  for word, group in language_of(seed).lexicon {
    expect script.is_numeral(group) == (word is :number(_))
  }
}

test "the seeds give every grammar and every number system" {
  languages = List.filled_by(500, seed => language_of(seed))
  expect Set.of(languages.map(language => language.grammar)).size == 32
  expect Set.of(languages.map(language => language.numbers)).size == 18
}
