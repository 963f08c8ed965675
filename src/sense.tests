test "numbers are understood in digits or in words" {
  expect of(each("24", " 24? ", "twenty-four", "Twenty four")) == :number(24)
  expect of(each("12", "twelve", "a dozen")) == :number(12)
  expect of("sixty") == :number(60)
}

test "a known word is found in a phrase" {
  expect of(each("oil", "OIL?", "2 jars of oil")) == :goods(:oil)
  expect of("the potter's") == :person(:potter)
  expect of(each("less", "-", "spoiled goods")) == :less
}

// This is the table in README.md.
const known_words: List<(Sense, List<Text>)> = [
  (:goods(:barley), ["barley", "grain"]),
  (:goods(:oil), ["oil"]),
  (:goods(:wool), ["wool", "fleece"]),
  (:goods(:salt), ["salt"]),
  (:goods(:honey), ["honey"]),
  (:person(:potter), ["potter"]),
  (:person(:weaver), ["weaver"]),
  (:person(:priest), ["priest"]),
  (:person(:baker), ["baker"]),
  (:person(:ferryman), ["ferryman", "boatman"]),
  (:from, ["from", "by"]),
  (:to, ["to", "for"]),
  (:total, ["total", "sum", "altogether", "all"]),
  (:less, ["less", "minus", "subtract", "deduct", "spoiled", "spoilt", "lost", "loss", "rubbish"]),
]

test "every listed word is known, in any case, in doubt and in a phrase" {
  for (meant, words) in known_words {
    for word in words {
      for text in [word, word.upper_ascii(), "?{word}", "{word}?", "perhaps {word}, I think"] {
        expect of(text) == meant
      }
    }
  }
}

test "a phrase with two listed words is understood only if they mean the same" {
  for (meant, words) in known_words {
    for (other, others) in known_words {
      expected: Sense? = if other == meant { meant } else { none }
      for word in words {
        expect others.all(second => of("{word} {second}") == expected)
      }
    }
  }
}

test "every number from zero to ninety-nine is known in words" {
  units = "one two three four five six seven eight nine".words().list()
  teens = "ten eleven twelve thirteen fourteen fifteen sixteen seventeen eighteen nineteen"
  var names: List<Text> = ["zero"]
  for name in units + teens.words().list() { names.push(name) }
  for round in "twenty thirty forty fifty sixty seventy eighty ninety".words() {
    names.push(round)
    for unit in units { names.push("{round}-{unit}") }
  }

  expect names.size == 100 and of("dozen") == :number(12)
  for value, name in names {
    expect of(name) == :number(value) and of("{value}") == :number(value)
  }
}

test "anything unclear has no sense" {
  expect of(each("", "?", "toil", "oil or honey", "from the potter", "é", "1.5")) is none
  expect of(each("twenty twelve", "4 or 5", "99999999999999999999")) is none
}
