const here = Anchor { tablet: 0, line: 1, sign: 2 }
const there = Anchor { tablet: 3, line: 1, sign: 0 }
const yonder = Anchor { tablet: 5, line: 0, sign: 1 }
const hut: Group = [:hut]
const net: Group = [:net]

fn two_minds() -> Notebook {
  var book = Notebook.new()
  book.write(Guess { anchor: here, group: hut, words: "oil" })
  book.write(Guess { anchor: there, group: hut, words: "salt" })
  book
}

test "ink stays where it was written, and the latest guess is the draft" {
  book = two_minds()
  expect book.gloss(here, hut) == :ink("oil") and book.gloss(there, hut) == :ink("salt")
  expect book.gloss(yonder, hut) == :draft("salt") and book.gloss(yonder, net) == :blank
}

test "writing over an old guess makes it the latest" {
  var book = two_minds()
  book.write(Guess { anchor: here, group: hut, words: "wool" })
  expect book.gloss(yonder, hut) == :draft("wool") and book.guesses.size == 2
}

test "erasing a guess brings back the one before, and then nothing" {
  var book = two_minds()
  book.erase(there)
  expect book.gloss(there, hut) == :draft("oil")
  book.erase(here)
  expect book.gloss(there, hut) == :blank
}

test "revising a group leaves the others alone" {
  var book = two_minds()
  book.write(Guess { anchor: yonder, group: net, words: "from" })
  book.revise(hut, "honey")
  expect book.guesses.map(guess => guess.words).join(" ") == "honey honey from"
}
