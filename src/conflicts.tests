import ./notebook { Guess, Notebook, Spot }
import ./script { Group, Sign }
import ./tablet { Clue, Line, Tablet }

// Makes a tablet of one-sign groups from the signs' names, with a semicolon between lines. A line
// that ends in # is broken.
fn clay(names: Str, clues: List<Clue> = []) -> Tablet {
  lines = names.split(';').map(line => Line {
    groups: line.trim_suffix("#").words().map(name => group_named(name)),
    is_broken: line.ends_with("#"),
  })

  Tablet { lines, clues }
}

fn group_named(name: Str) -> Group { [Sign.from_name(name) else panic("there's no sign {name}")] }

// Writes each guess, such as pin=1, under the first of its signs that has no ink yet.
fn guessed(tablets: [Tablet], guesses: Str) -> List<Reading> {
  var book = Notebook.new()
  nothing_restored = List.filled(5, List<Group>())
  for guess in guesses.words() {
    (name, some(words)) = guess.cut('=') else panic("a guess needs an equals sign")
    cells = reading.read_all(tablets, book, nothing_restored).flat_map(each_one => each_one.cells())
    cell = cells.first_where(cell => cell.group == group_named(name) and cell.gloss is not :ink(_))
      else panic("there's no free {name}")
    book.write(Guess { spot: cell.spot, group: cell.group, words })
  }

  reading.read_all(tablets, book, nothing_restored)
}

// Returns each warning on these grounds, after its tablet and line, which count from 1.
fn warnings(tablets: [Tablet], guesses: Str, ground: Ground) -> List<Text> {
  find(guessed(tablets, guesses))
    .filter(conflict => conflict.ground == ground)
    .map(conflict => "{conflict.tablet + 1}.{conflict.line + 1} {conflict.message}")
}

const carry = clay("hut; pin pin pin net; pin pin net; ring pin")

test "a wrong number is exposed by a total, once all its numbers are read" {
  expect warnings([carry], each("", "pin=1", "pin=1 ring=goat", "pin=1 ring=four"), :total) == []
  expect warnings([carry], "pin=1 ring=5", :total)
    == ["1.4 As you read it, 3 + 2 = 5, but the total is 6."]
}

test "a draft is enough to expose a guess on another tablet" {
  expect warnings([clay("hut; ring; pin; ring pin"), carry], "pin=1 ring=10", :total)
    == ["2.4 As you read it, 3 + 2 = 5, but the total is 11."]
}

test "a line that she reads as less is subtracted" {
  spoiled = clay("hut; pin pin pin; flag pin; pin pin")
  expect warnings([spoiled], "pin=1", :total).size == 1
  expect warnings([spoiled], "pin=1 flag=minus", :total) == []
  expect warnings([clay("hut; pin pin; flag pin; pin pin")], "pin=1 flag=less", :total)
    == ["1.4 As you read it, 2 - 1 = 1, but the total is 2."]
}

test "a total isn't judged while a gap is empty" {
  expect warnings([clay("hut; pin#; pin; pin pin pin")], "pin=1", :total) == []
}

test "the largest numbers don't overflow" {
  expect warnings([carry], "pin=9223372036854775807 ring=-9223372036854775808", :total).size == 1
}
