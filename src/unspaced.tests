// These tests play unspaced games through to the ending. desk/grouping.tests has the two keys for
// ties, and unspaced_model.tests has long random games.
import random
import extra/tui { Run }
import ./box { BoxNumber }
import ./box_1 { answer_pressed, answer_typed, bottom_line, to_oil, top_gap }
import ./game { Game }
import ./harness {
  Sitting, backspace, ctrl_g, ctrl_r, ctrl_t, ctrl_u, down, escape, left, page_down, page_up, right,
  shift_tab, sit_down, sit_unspaced, sit_with_right_reading, up,
}
import ./on_screen { side, sign_at }
import ./script { Group }

test "at first every sign is a group of its own" {
  var sitting = sit_unspaced()
  expect sitting.group_counts(0) == [3, 6, 7, 5] and sitting.state.game.vocabulary().size == 22
  expect side(sitting.after(right)) == " Seen 33 times, on tablets 1, 2, 3, 4, 5, 6, 7, 8, 9, 10."
}

test "any box has its usual signs, evenly spaced" (number: BoxNumber) {
  var sitting = sit_unspaced(number)
  for whole in copy sitting.state.game.box.tablets() {
    screen = sitting.after("")
    for line in whole.lines {
      expect screen.contains(line.groups.flatten().map(sign => sign.bottom).join("  ").trim())
    }

    _ = sitting.after("\t")
  }
}

test "only an unspaced game's title bar says so, and it still has room for every tab" {
  var unspaced = sit_unspaced(box.max_number), ordinary = sit_down()
  title = unspaced.after("").lines()[0]
  expect title.contains("box 999999, unspaced")
    and title.ends_with(" 1  2  3  4  5  6  7  8  9  10  11")
  expect not ordinary.after("").contains("unspaced")
}

// Ties each of the scribes' words and inks its meaning where it first appears, all by keys. It ends
// at the top of tablet 1.
fn sit_with_scribes_words(number: BoxNumber = 1) -> Sitting {
  var sitting = sit_unspaced(number)
  opened = copy sitting.state.game.box
  var seen = Set<Group>()
  for whole in opened.intact {
    var typed = ""
    for word in whole.lines.flat_map(line => line.groups) {
      if seen.add(word) {
        typed += ctrl_t.repeat(word.size - 1) + box.meaning(opened, word)
      }

      typed += right
    }

    _ = sitting.after(typed + "\t")
  }

  _ = sitting.after("\t")
  sitting
}

test "with the scribes' words tied, any box looks as it does in the ordinary game" (
  number: BoxNumber,
) {
  var unspaced = sit_with_scribes_words(number), ordinary = sit_with_right_reading(number)
  expect unspaced.state.game.ties.size == 12
  for _ in 0..11 {
    screen = unspaced.after("\t")
    expect screen.contains(" 1✓ 2✓ 3✓ 4✓ 5✓ 6✓ 7✓ 8✓ 9✓ 10✓ 11\n")
    _ = ordinary.after("\t")
    expect unspaced.frame().runs()[1..] == ordinary.frame().runs()[1..]
  }
}

test "she can restore the tablet by typing her words" {
  var sitting = sit_with_scribes_words()
  expect sitting.after(answer_typed + ctrl_r).contains("in 1 try")
}

// Presses signs into the gap at the cursor, one at a time, from the tray.
fn Sitting.press_signs(edit self, signs: Group) {
  for sign in signs {
    index = @state.game.vocabulary().find([sign]) else panic("that sign isn't in the tray")
    _ = @after("\r" + right.repeat(index) + "\r")
  }
}

test "the missing signs win with no ties or guesses, but not with two of them swapped" {
  var sitting = sit_unspaced()
  missing = box.missing_text(sitting.state.game.box).map(words => words.flatten())
  expect missing.map(signs => signs.size) == [3, 2, 8, 0, 0]
  var swapped = copy missing[2]
  swapped.swap(3, 4)
  for (keys, signs) in [(shift_tab, missing[0]), (down, missing[1]), (down, swapped)] {
    _ = sitting.after(keys)
    sitting.press_signs(signs)
  }

  expect sitting.after(ctrl_r).contains("doesn't fit")
  _ = sitting.after(backspace.repeat(5))
  sitting.press_signs(copy missing[2][3..])
  ending = sitting.after(ctrl_r)
  expect ending.contains("in 2 tries") and ending.contains(bottom_line)
}

// The tablet is restored, and then the oil is tied on to "from" and the person after it.
fn sit_with_long_groups() -> Sitting {
  var sitting = sit_with_scribes_words()
  _ = sitting.after(answer_pressed + "\t" + to_oil + ctrl_t + ctrl_t)
  sitting
}

fn sizes(groups: [Group]) -> List<Int> { groups.map(group => group.size) }

test "pressed signs are regrouped, but never across the break, and still win" {
  var sitting = sit_with_long_groups()
  expect sizes(sitting.state.game.tablets[0].lines[1].groups) == [1, 5]
  expect sitting.state.game.vocabulary().size == 31
  expect sizes(sitting.state.game.restoration[2]) == [1, 1, 1, 5]

  screen = sitting.after(shift_tab + down + left)
  expect side(screen).starts_with(" Seen once, on tablet 11.")
  expect sitting.state.game.readings()[10].lines[1].cells.last_items(2).map(cell => cell.group.size)
    == [1, 2]
  expect sitting.after(ctrl_r).contains(bottom_line)
}

test "Backspace takes out the last group as it's shown" {
  var sitting = sit_with_long_groups()
  _ = sitting.after(shift_tab + down + down + backspace)
  expect sitting.state.game.restoration[2] == box.missing_text(sitting.state.game.box)[2][..3]
}

test "a group that's pressed in joins the one before it, and the line has room for nine signs" {
  var sitting = sit_with_long_groups()

  // Her old guess for "from" is set aside, so she inks the copy at the edge of the break.
  _ = sitting.after(shift_tab + down + left + "from" + up + "from baker\r")
  expect sizes(sitting.state.game.restoration[0]) == [1, 2, 3]
  expect sitting.after("1 1 baker\r").contains("no room")
  expect not sitting.after(escape + "1\r").contains("no room")
  expect sitting.state.game.restoration[0].flatten().size == 9
}

test "after a win she can still tie and untie, and the ending stays the same" {
  var sitting = sit_with_scribes_words()
  ending = sitting.after(answer_pressed + ctrl_r)
  _ = sitting.after("\r\t" + to_oil + each(ctrl_t + ctrl_t, ctrl_t + ctrl_t + ctrl_u))
  expect sitting.group_counts(0)[1] != 4 and sitting.after(ctrl_r) == ending
}

// Reads the chips off a screen, from left to right and top to bottom. A chip is a run of clay whose
// first two rows have its signs, and whose third has her words.
fn Sitting.chips(edit self, first_row: Int) -> List<(Group, Text)> {
  rows = @frame().runs()[first_row..]
  text = @frame().text().lines()[first_row..].map(row => row.pad_end(80).char_list())
  var found = List<(Group, Text)>(), top = 0
  while top + 2 < rows.size {
    var column = 0, height = 1
    for run in rows[top] {
      width = run.text.char_count()
      if run.style.background is not :usual and not run.text.is_blank() {
        group = List.filled_by(width / 3, at => sign_at(text, column + 3 * at, top))
        expect width % 3 == 0
        found.push((group, words_under(rows[top + 2], column)))
        height = 3
      }

      column += width
    }

    top += height
  }

  found
}

fn words_under(runs: [Run], column: Int) -> Text {
  var end = 0
  for run in runs {
    end += run.text.char_count()
    if column < end { return run.text.trim() }
  }

  panic("the row is too short")
}

// Returns the groups on every sheet of Ctrl-G, which is open at its first.
fn Sitting.listed(edit self) -> List<Group> {
  first = @after("")
  var groups = List<Group>()
  loop {
    groups.append(@chips(2).map(((group, _)) => group))
    if @after(right) == first { return groups }
  }
}

// Returns the groups on every page of the tray, which is open at its first.
fn Sitting.offered(edit self) -> List<Group> {
  first = @after("")
  var groups = List<Group>()
  loop {
    shown = @chips(20)
    groups.append(shown.map(((group, _)) => group))
    if @after(right.repeat(shown.size)) == first { return groups }
  }
}

fn Sitting.expect_every_group_whole(edit self) {
  groups = Set.of(
    game.every_cell(@state.game).filter(cell => not cell.is_restored).map(cell => cell.group)
  ).keys()
  _ = @after(ctrl_g)
  expect @listed() == groups
  @state.cursor = top_gap
  _ = @after("\r\r")
  expect @offered() == groups
}

test "the tray and Ctrl-G have 22 groups at first, and 31 once the oil is tied on" {
  var first = sit_unspaced(), later = sit_with_long_groups()
  expect first.after(ctrl_g).contains("Your 22 groups") and first.chips(2).size == 22
  expect later.after(ctrl_g).contains("Your 31 groups") and later.listed().size == 31
  _ = first.after("\r")
  _ = later.after("\r")
  first.expect_every_group_whole()
  later.expect_every_group_whole()
}

test "the tray and Ctrl-G show every group whole, whatever she has tied" (
  number: BoxNumber,
  density: u8,
) {
  var sitting = sit_unspaced(number), rng = random.new(number)
  for _ in 0..2 * Int(density) {
    cells = game.every_cell(sitting.state.game)
    _ = sitting.state.game.tie(cells[rng.below(cells.size)].spot) catch _ { 0 }
  }

  sitting.expect_every_group_whole()
}

test "the arrows, Tab and the page keys turn Ctrl-G's pages, and it opens at the first" {
  var sitting = sit_with_long_groups()
  (forward, back) = each((right, left), (down, up), ("\t", shift_tab), (page_down, page_up))
  expect sitting.after(ctrl_g).contains("Page 1 of 2")
  expect sitting.after(forward).contains("Page 2 of 2")
  expect sitting.after(back).contains("Page 1 of 2")
  expect sitting.after(back + ctrl_g + ctrl_g).contains("Page 1 of 2")
}

test "after a win, Ctrl-G has the scribes' words, and her guess if it's for exactly those signs" {
  var sitting = sit_with_long_groups()
  opened = copy sitting.state.game.box
  rows = sitting.after(ctrl_r + ctrl_g).lines()
  chips = sitting.chips(2)
  expect chips.map(((group, _)) => group) == Game.new(1).vocabulary()
  for index, (group, words) in chips {
    meaning = box.meaning(opened, group)
    expect rows[5 + index / 6 * 6].words().get(index % 6) == meaning

    // These guesses are set aside, since each was inked where its word is now tied on to another.
    is_aside = sitting.state.game.notebook.guesses[index].is_set_aside
    expect words == if is_aside { "···" } else { meaning }
    if meaning is "oil" | "from" | "priest" { expect is_aside }
    if meaning is "to" | "baker" | "54" { expect not is_aside }
  }
}

test "only an ordinary game's ending mentions the option" {
  var unspaced = sit_with_scribes_words(), ordinary = sit_with_right_reading()
  (ending, usual) =
    (unspaced.after(answer_pressed + ctrl_r), ordinary.after(answer_pressed + ctrl_r))
  expect usual.contains("--unspaced") and not usual.contains("…")
  expect ending.lines()[..18] == usual.lines()[..18] and not ending.contains("--unspaced")
}
