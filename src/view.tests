// These tests read what the view draws: the window, the guesses, the warnings and the side.
import ./box { BoxNumber }
import ./game { Game }
import ./harness { Sitting, delete, down, right, shift_tab, sit_down, sit_with_right_reading, up }
import ./on_screen { side, tab_marks }

test "a tablet is shown with its note" {
  var sitting = sit_down()
  screen = sitting.after("")
  expect screen.contains("Found in the baker's") and screen.contains("box 1")
  for line in sitting.state.game.box.intact[0].lines {
    expect screen.contains(
      line.groups.map(group => group.map(sign => sign.top).join("")).join("  ")
    )
  }
}

test "a wide window centers the tablets, and a tall one spreads their lines" {
  (size, margin, dotted) = each(((200, 60), 48, [6, 10, 14, 19]), ((80, 24), 0, [6, 9, 12, 16]))
  var sitting = sit_down(size)
  rows = sitting.after("").lines()
  expect rows[0].starts_with(" ".repeat(margin) + "Tablets From Nowhere")
  expect rows[size.1 - 1].contains("Type to guess")
  for index, row in rows { expect row.contains("···") == dotted.has(index + 1) }
}

test "a small window says what it needs, and takes no blind guesses" {
  var sitting = sit_down((79, 24))
  expect sitting.after("oil\r").contains("80 by 24")
  expect sitting.state.game.notebook.guesses.is_empty()
}

// Returns the style of the first run on the tablet that has this text.
fn Sitting.style_of(edit self, text: Str) -> Style {
  runs = @frame().runs().flat_map(row => row).filter(run => run.style.background is not :usual)
  (runs.first_where(run => run.text.contains(text)) else panic("{text} isn't on the clay")).style
}

test "a guess is in ink where it's typed, and faint on the next tablet" {
  var sitting = sit_down()
  _ = sitting.after("handed to" + down)
  expect sitting.style_of("handed to").bold and not sitting.style_of("handed to").dim

  expect sitting.after("\t" + down).contains("handed to")
  expect sitting.style_of("handed to").dim and not sitting.style_of("handed to").bold
  expect sitting.after(up).contains("from tablet 1")
}

test "long words are cut so that every sign stays on the clay" {
  var sitting = sit_down()
  screen = sitting.after(down + "a very long guess ".repeat(9) + right + "漢字".repeat(30) + right)
  last = sitting.state.game.box.intact[0].lines[1].groups[3]
  expect screen.contains("a very long g…") and screen.contains(last.map(sign => sign.top).join(""))
}

test "a wrong number is flagged on a tablet that she hasn't opened, until it's mended" {
  var sitting = sit_down()
  expect sitting.after(down + "1\r").contains("3✓")
  expect sitting.after("\t\t" + down + "10\r").contains(" 2! 3 ")
  expect sitting.after(shift_tab)
    .contains("! Line 4: As you read it, 3 + 4 = 7, but the total is 11.")

  expect sitting.after("").contains("! Line 4: The note counts 7, but you read the total as 11.")

  screen = sitting.after("\t" + down + "six\r")
  expect not screen.contains("!") and sitting.after(shift_tab).contains("7✓")
}

const unknown = "Not a word that the curator knows."

test "the side says which word of a phrase the warnings went by" {
  var sitting = sit_with_right_reading()
  misread = sitting.after(down.repeat(3) + "adds up to\r")
  expect side(misread).contains("Taken as “to”.") and tab_marks(misread).all(mark => mark == "!")
  mended = sitting.after("in all\r")
  expect side(mended).contains("Taken as “total”.") and not tab_marks(mended).has("!")
}

test "the side says that a word is unknown, in ink and as a draft" {
  var sitting = sit_with_right_reading()
  to_tablet_5 = "\t".repeat(4) + down.repeat(3)
  to_tablet_8 = "\t".repeat(3) + down.repeat(3)
  expect side(sitting.after(to_tablet_5 + "discarded\r")).contains(unknown)
  draft = side(sitting.after(to_tablet_8))
  expect draft.contains(unknown) and draft.contains("“discarded” is a draft from tablet 5.")

  ink = sitting.after("\t".repeat(4) + to_tablet_5 + "minus\r")
  expect side(ink).contains("Taken as “less”.") and not tab_marks(ink).has("!")
  expect side(sitting.after(to_tablet_8)).contains("Taken as “less”.")
}

test "a guess is taken by its words alone, and no guess is taken as nothing" {
  var sitting = sit_with_right_reading()
  expect side(sitting.after(right)).contains("Taken as “baker”.")
  expect side(sitting.after(down + "the baker\r")).contains("Taken as “baker”.")
  expect side(sitting.after("Twenty four?\r")).contains("Taken as 24.")
  expect side(sitting.after(delete)) == " Seen 5 times, on tablets 1, 3, 7, 9."
}

// `plainly` is the simplest guess that the sentence describes.
table Wording | words: Str             | sentence: Str                    | plainly: Str {
  goods       | "bales of Fleece"      | "Taken as “wool”."               | "wool"
  person      | "the boatman's"        | "Taken as “ferryman”."           | "ferryman"
  from        | "sent by"              | "Taken as “from”."               | "from"
  to          | "adds up to"           | "Taken as “to”."                 | "to"
  total       | "in all"               | "Taken as “total”."              | "total"
  less        | "-"                    | "Taken as “less”."               | "less"
  number      | "a dozen"              | "Taken as 12."                   | "12"
  widest      | "-9223372036854775808" | "Taken as -9223372036854775808." | "-9223372036854775808"
  strange     | "漢字 discarded"       | unknown                          | "x"
  mixed       | "oil or honey"         | unknown                          | "x"
}

fn warned_places(current: Game) -> List<(Size, Size?, conflicts.Ground)> {
  conflicts.find(current.readings()).map(warning => (warning.tablet, warning.line, warning.ground))
}

test "any guess is explained in full, wherever it shows, as the warnings take it" (
  number: BoxNumber,
  place: u16,
  wording: Wording,
  padding: u8,
) {
  var sitting = sit_with_right_reading(number)
  cells = game.every_cell(sitting.state.game)
  spot = cells[place % cells.size].spot
  sitting.state.game.write(spot, wording.words + "?".repeat(3 * Int(padding)))

  // The last copy is usually a draft, and is often beside the longest note.
  sitting.state.cursor = spot
  last = sitting.state.copies().last() else panic("the group is somewhere")
  for shown in [spot, last] {
    sitting.state.cursor = shown
    if shown != spot and sitting.state.gloss() is :ink(_) { continue }
    text = side(sitting.after(""))
    expect text.contains(wording.sentence) and text.count("Taken as") + text.count(unknown) == 1
  }

  warned = warned_places(sitting.state.game)
  sitting.state.game.write(spot, wording.plainly)
  expect warned_places(sitting.state.game) == warned
}

// The last tablet has the longest note, and its commonest group has the longest list of tablets.
test "the sentence fits on the fullest side, however long the guess is" (number: BoxNumber) {
  var sitting = sit_with_right_reading(number)
  cells = game.every_cell(sitting.state.game)
  commonest = cells
      .filter(cell => cell.spot.tablet == 10)
      .max_by(cell => cells.count(other => other.group == cell.group))
    else panic("the last tablet has groups")
  sitting.state.cursor = commonest.spot
  sitting.state.game.write(commonest.spot, "a very long guess ".repeat(20))
  expect side(sitting.after("")).contains("{unknown} You wrote “a very")
}
