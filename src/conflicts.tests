import ./notebook { Guess, Notebook }
import ./script { Group, Sign }
import ./tablet { Line, Tablet }
import ./places

// Makes a tablet of one-sign groups from the signs' names, with a semicolon between lines. A line
// that ends in # is broken.
fn clay(names: Str, clues: List<Clue> = []) -> Tablet {
  lines = names.split(';').map(line => Line {
    groups: line.trim_suffix("#").words().map(name => group_named(name)),
    is_broken: line.ends_with("#"),
  })

  Tablet { lines, clues }
}

fn group_named(name: Str) -> Group { [Sign.from_name(name) else panic("there's no sign {name}")] }

// Writes each guess, such as pin=1, under the first of its signs that has no ink yet.
fn guessed(tablets: [Tablet], guesses: Str) -> List<Reading> {
  var book = Notebook.new()
  nothing_restored = List.filled(5, List<Group>())
  for guess in guesses.words() {
    (name, some(words)) = guess.cut('=') else panic("a guess needs an equals sign")
    cells = reading.all_cells(reading.read_all(tablets, book, nothing_restored))
    cell = cells.first_where(cell => cell.group == group_named(name) and cell.gloss is not :ink(_))
      else panic("there's no free {name}")
    anchor = places.anchor_of(tablets, cell.spot) else panic("nothing is restored")
    book.write(Guess { anchor, group: cell.group, words })
  }

  reading.read_all(tablets, book, nothing_restored)
}

// Returns each warning on these grounds, after its tablet and line, which count from 1.
fn warnings(tablets: [Tablet], guesses: Str, ground: Ground) -> List<Text> {
  find(guessed(tablets, guesses))
    .filter(conflict => conflict.ground == ground)
    .map(conflict => "{place_of(conflict)} {conflict.message}")
}

fn place_of(conflict: Conflict) -> Text {
  "{conflict.tablet + 1}" + if conflict.line is some(row) { ".{row + 1}" } else { "" }
}

const carry = clay("hut; pin pin pin net; pin pin net; ring pin")

test "a wrong number is exposed by a total, once all its numbers are read" {
  expect warnings([carry], each("", "pin=1", "pin=1 ring=goat", "pin=1 ring=four"), :total) == []
  expect warnings([carry], "pin=1 ring=5", :total)
    == ["1.4 As you read it, 3 + 2 = 5, but the total is 6."]
}

test "a draft is enough to expose a guess on another tablet" {
  expect warnings([clay("hut; ring; pin; ring pin"), carry], "pin=1 ring=10", :total)
    == ["2.4 As you read it, 3 + 2 = 5, but the total is 11."]
}

test "a line that she reads as less is subtracted" {
  spoiled = clay("hut; pin pin pin; flag pin; pin pin")
  expect warnings([spoiled], "pin=1", :total).size == 1
  expect warnings([spoiled], "pin=1 flag=minus", :total) == []
  expect warnings([clay("hut; pin pin; flag pin; pin pin")], "pin=1 flag=less", :total)
    == ["1.4 As you read it, 2 - 1 = 1, but the total is 2."]
}

test "a total isn't judged while a gap is empty" {
  expect warnings([clay("hut; pin#; pin; pin pin pin")], "pin=1", :total) == []
}

test "the largest numbers don't overflow" {
  expect warnings([carry], "pin=9223372036854775807 ring=-9223372036854775808", :total).size == 1
}

test "two readings of one group are rivals, unless they agree" {
  expect warnings([carry], each("net=oil", "net=oil net=Oil?", "pin=1 pin=one"), :rival) == []
  expect warnings([carry], "net=oil net=goat", :rival).map(text => text.cut(',').0)
    == ["1.2 You read one group as “oil” here", "1.3 You read one group as “goat” here"]
}

test "a note about the whole receipt exposes its keeper, its goods and its total" {
  noted = [Tablet { ..carry, clues: [:home(:priest), :stock(:oil, 5)] }]
  expect warnings(noted, each("", "hut=priest net=oil pin=1 ring=4", "net=goat"), :note) == []
  expect warnings(noted, "hut=baker", :note)
    == ["1.1 It was found in the priest's shrine, but you read baker at the top."]
  expect warnings(noted, "net=salt", :note)
    == ["1.2 Only oil was found with this tablet, but you read salt."]
  expect warnings(noted, "pin=2 ring=8", :note)
    == ["1.4 The note counts 5, but you read the total as 10."]
}

test "a note about one lot is contradicted only when no line is left for it" {
  noted = [clay("hut; comb pin pin net; tree pin fork; pin pin pin", [:lot(:oil, 2, :baker)])]
  expect warnings(noted, each("net=salt", "pin=1 fork=oil", "pin=2 comb=potter"), :note) == []
  expect warnings(noted, each("pin=1 net=salt", "pin=1 comb=potter", "pin=3"), :note)
    == ["1 As you read it, no line can be the note's 2 jars of oil from the baker."]
}

test "a note about uncounted goods is contradicted only when no line is left for it" {
  noted = [clay("hut; comb pin pin net; tree pin fork; pin pin pin", [:lot(:oil, none, :baker)])]
  expect warnings(noted, each("pin=9", "net=salt", "net=salt tree=baker"), :note) == []
  expect warnings(noted, "net=salt tree=potter", :note)
    == ["1 As you read it, no line can be the note's oil from the baker."]
}

test "a note about spoiled goods is contradicted only when no line is left for it" {
  noted = [clay("hut; pin pin pin net; flag pin net; pin pin", [:spoiled(:oil, 1)])]
  expect warnings(noted, "pin=1 net=oil", :note) == []
  expect warnings(noted, "net=wool", :note)
    == ["1 As you read it, no line can be the note's 1 jar of oil."]
}

test "a guess in the wrong slot is exposed by word order" {
  tablets = [carry, clay("hut; comb pin net; tree pin net; pin pin")]
  expect warnings(tablets, "pin=1 net=oil comb=potter", :order) == []
  expect warnings(tablets, "pin=1 net=oil comb=salt", :order)
    == ["2.2 You read goods before a number here, but the other way round on tablet 1, line 2."]
}

test "when two orders are as common as each other, both are marked" {
  tablets = [clay("hut; ring pin; pin bowl; ring")]
  expect warnings(tablets, "pin=4 ring=12 bowl=1", :order) == []
  expect warnings(tablets, "pin=1 ring=12 bowl=4", :order).map(text => text.cut(' ').0)
    == ["1.2", "1.3"]
}

test "an order that's commoner by just one line isn't marked" {
  tablets = [clay("hut; ring pin; pin bowl; ring pin")]
  expect warnings(tablets, "pin=1 ring=12 bowl=4", :order).map(text => text.cut(' ').0) == ["1.3"]
}
