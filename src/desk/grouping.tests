// These tests tie and untie signs, in an unspaced game of box 1.
import ../box_1 { to_oil }
import ../harness {
  Sitting, ctrl_e, ctrl_f, ctrl_t, ctrl_u, delete, down, escape, left, right, shift_tab,
  sit_unspaced,
}
import ../on_screen { side }

// Returns what shows under each group that isn't blank, after its tablet and line.
fn Sitting.glosses(self) -> List<Text> {
  game.every_cell(@state.game).filter(cell => cell.gloss is not :blank).map(cell => {
    kind = if cell.gloss is :ink(_) { "ink" } else { "draft" }
    "{cell.spot.tablet + 1}.{cell.spot.line + 1} {kind} {cell.gloss.words()}"
  })
}

fn Sitting.shows(self, start: Str, words: Str) -> Bool {
  @glosses().any(gloss => gloss.starts_with(start) and gloss.ends_with(words))
}

test "a tie spreads to every tablet, and a half-typed guess stays open" {
  var sitting = sit_unspaced()
  screen = sitting.after(to_oil + "oi" + ctrl_t + "l\r")
  expect sitting.group_counts(0) == [3, 5, 6, 5]
  expect side(screen).contains("Seen 5 times, on tablets 1, 3, 7, 9.")
  expect sitting.glosses().map(gloss => "{gloss.cut('.').0} {gloss.cut(' ').1 else ""}")
    == ["1 ink oil", "1 draft oil", "3 draft oil", "7 draft oil", "9 draft oil"]

  opened = sitting.state.game.box
  some([_, ending]) = sitting.state.group() else panic("oil has two signs")
  wool = opened.intact[3].lines
      .flat_map(line => line.groups)
      .first_where(word => box.meaning(opened, word) == "wool")
    else panic("tablet 4 has wool")
  expect wool[1] == ending
  expect sitting.state.game.tablets[3].lines.any(line => line.groups.has([wool[0]]))
}

test "a guess is set aside while its signs aren't one group, and then comes back" {
  var sitting = sit_unspaced()
  apart = sitting.after(to_oil + "oil" + right + "jar" + left)
  expect sitting.shows("4.", "draft jar")

  expect sitting.after(ctrl_t).contains("2 guesses are set aside") and sitting.glosses() == []
  joined = sitting.after("olive oil\r")
  expect sitting.after(ctrl_u).contains("1 guess is set aside")
  expect sitting.after(right + left) == apart and sitting.shows("4.", "draft jar")
  expect sitting.after(ctrl_t + right + left) == joined
}

test "the count leaves out guesses that were aside already, and isn't given if it's none" {
  var sitting = sit_unspaced()
  expect not sitting.after(to_oil + ctrl_t + ctrl_u).contains("aside")
  expect sitting.after("oil\r" + ctrl_t + "olive oil\r" + ctrl_t).contains("1 guess is set aside")
}

test "a guess stays under its own signs when a tie before it changes the line" {
  var sitting = sit_unspaced()
  _ = sitting.after(down + right.repeat(3) + "from" + left + left + ctrl_t + right)
  expect sitting.state.cursor == Spot { tablet: 0, line: 1, position: 2 }
  expect sitting.state.gloss() == :ink("from")
}

test "a guess that's set aside doesn't spread, warn or find a group, and no key changes it" {
  var sitting = sit_unspaced()
  _ = sitting.after(to_oil + right + "salt\r")
  expect sitting.after("").contains("Only oil was found")
  expect not sitting.after(left + ctrl_t + "x\r" + delete).contains("!")
  expect sitting.after(shift_tab + "salt").contains("You haven't read any group that way")

  // The same sign is still a group on tablet 4, at the end of the word for wool.
  _ = sitting.after(escape + "\t")
  ending = sitting.state.game.notebook.guesses[0].group
  cells = sitting.state.game.readings()[3].cells()
  sitting.state.cursor =
    (cells.first_where(cell => cell.group == ending) else panic("it's there")).spot
  _ = sitting.after("bale" + ctrl_e + shift_tab.repeat(3) + to_oil + ctrl_u)
  expect sitting.shows("1.2", "ink salt") and sitting.shows("1.3", "draft bale")
}

test "an empty guess that's open doesn't erase one that comes back" {
  var sitting = sit_unspaced()
  _ = sitting.after(to_oil + "oil\r" + ctrl_t + "\r" + ctrl_u + right + left)
  expect sitting.state.gloss() == :ink("oil")
}

table Futile      | keys: Text              | key: Str | reason: Str {
  round           | down                    | ctrl_t   | "Round signs can't be tied"
  before_round    | down.repeat(3) + right  | ctrl_t   | "Round signs can't be tied"
  last_on_line    | right + right           | ctrl_t   | "the end of a line"
  not_tied        | to_oil                  | ctrl_u   | "no ties to undo"
  half_typed      | to_oil + "oi"           | ctrl_u   | "no ties to undo"
  before_gap      | shift_tab + down + left | ctrl_t   | "the edge of the break"
  tie_in_gap      | shift_tab + "xyz"       | ctrl_t   | "in a gap"
  untie_in_gap    | shift_tab + "xyz"       | ctrl_u   | "in a gap"
  in_an_empty_gap | shift_tab + down        | ctrl_t   | "in a gap"
}

test "a key that can do nothing changes nothing, and says why" {
  var sitting = sit_unspaced()
  futile = each(Futile.all)
  _ = sitting.after(futile.keys)
  before = copy sitting.state
  expect sitting.after(futile.key).contains(futile.reason)
  expect Desk { ..sitting.state, notice: "" } == before
}

test "a group that's seen once says so, and Ctrl-F stays on it" {
  var sitting = sit_unspaced()

  // "from" is tied to the sign after it everywhere but at the edge of the break.
  screen = sitting.after(down + right.repeat(3) + ctrl_t + shift_tab + down + left)
  expect side(screen) == " Seen once, on tablet 11." and sitting.after(ctrl_f) == screen
}
