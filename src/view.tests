// These tests type into the view, with no terminal, in box 1.
import ./box { BoxNumber }
import ./box_1 { answer_pressed, bottom_line, in_gaps, oil_spot, top_gap }
import ./game { Game }
import ./harness {
  Press, Sitting, backspace, ctrl_e, ctrl_f, ctrl_g, ctrl_h, ctrl_l, ctrl_q, ctrl_r, ctrl_u, delete,
  down, end_key, escape, f1, home, left, page_down, page_up, pasted, right, shift_tab, sit_down,
  sit_with_right_reading, up,
}
import ./notebook { Spot }
import ./on_screen { highlighted, side, tab_marks, tray_words }
import ./save
import ./scholar

test "a tablet is shown with its note" {
  var sitting = sit_down()
  screen = sitting.after("")
  expect screen.contains("Found in the baker's") and screen.contains("box 1")
  for line in sitting.state.game.box.intact[0].lines {
    expect screen.contains(
      line.groups.map(group => group.map(sign => sign.top).join("")).join("  ")
    )
  }
}

test "the arrows move through a tablet, and stop at its edges" {
  var sitting = sit_down()
  _ = sitting.after(left + up + right + right)
  expect sitting.state.cursor == Spot { tablet: 0, line: 1, position: 0 }
  _ = sitting.after(left + down.repeat(9) + right.repeat(9))
  expect sitting.state.cursor == Spot { tablet: 0, line: 3, position: 3 }
}

test "Tab goes round the tablets, and the last is broken" {
  var sitting = sit_down()
  expect sitting.after(shift_tab).contains("░░░")
  expect not sitting.after("\t\t").contains("░") and sitting.state.cursor.tablet == 1
}

test "Page Up goes to the previous tablet, and Page Down to the next" {
  var sitting = sit_down()
  expect sitting.after(page_up).contains("░░░") and sitting.state.cursor.tablet == 10
  expect not sitting.after(page_down + page_down).contains("░") and sitting.state.cursor.tablet == 1
}

test "a wide window centers the tablets, and a tall one spreads their lines" {
  (size, margin, dotted) = each(((200, 60), 48, [6, 10, 14, 19]), ((80, 24), 0, [6, 9, 12, 16]))
  var sitting = sit_down(size)
  rows = sitting.after("").lines()
  expect rows[0].starts_with(" ".repeat(margin) + "Tablets From Nowhere")
  expect rows[size.1 - 1].contains("Type to guess")
  for index, row in rows { expect row.contains("···") == dotted.has(index + 1) }
}

test "a small window says what it needs, and takes no blind guesses" {
  var sitting = sit_down((79, 24))
  expect sitting.after("oil\r").contains("80 by 24")
  expect sitting.state.game.notebook.guesses.is_empty()
}

// Returns the style of the first run on the tablet that has this text.
fn Sitting.style_of(edit self, text: Str) -> Style {
  runs = @frame().runs().flat_map(row => row).filter(run => run.style.background is not :usual)
  (runs.first_where(run => run.text.contains(text)) else panic("{text} isn't on the clay")).style
}

test "a guess is in ink where it's typed, and faint on the next tablet" {
  var sitting = sit_down()
  _ = sitting.after("handed to" + down)
  expect sitting.style_of("handed to").bold and not sitting.style_of("handed to").dim

  expect sitting.after("\t" + down).contains("handed to")
  expect sitting.style_of("handed to").dim and not sitting.style_of("handed to").bold
  expect sitting.after(up).contains("from tablet 1")
}

test "typing replaces a guess, Backspace edits it, Esc cancels and Delete erases" {
  var sitting = sit_down()
  expect sitting.after("oil\rsalt\r").contains("You wrote “salt”")
  expect sitting.after(backspace.repeat(2) + "ge\r").contains("You wrote “sage”")
  expect sitting.after("\r tea e\u{301}" + backspace + "\r").contains("You wrote “sage tea”")
  expect sitting.after("wool" + escape).contains("You wrote “sage tea”")
  expect not sitting.after(delete).contains("sage")
}

// End, Ctrl-U and Ctrl-L are keys that a player's hands bring from a shell.
test "a key that the game has no use for leaves a half-typed guess open" {
  var sitting = sit_down()
  stray = each(end_key, ctrl_u, ctrl_l)
  expect sitting.after("jars of" + stray + " oil\r").contains("You wrote “jars of oil”")
  expect sitting.after("x" + stray + escape).contains("You wrote “jars of oil”")
}

test "a draft can't be erased, but it can be inked" {
  var sitting = sit_down()
  expect sitting.after("to\t" + delete).contains("only a draft")
  expect sitting.after("\r\r").contains("You wrote “to”")
}

test "long words are cut so that every sign stays on the clay" {
  var sitting = sit_down()
  screen = sitting.after(down + "a very long guess ".repeat(9) + right + "漢字".repeat(30) + right)
  last = sitting.state.game.box.intact[0].lines[1].groups[3]
  expect screen.contains("a very long g…") and screen.contains(last.map(sign => sign.top).join(""))
}

test "a paste goes on one line" {
  var sitting = sit_down()
  expect sitting.after(pasted("olive\noil") + "\r").contains("“olive oil”")
}

test "Ctrl-F follows a group through the tablets that have it" {
  var sitting = sit_down()
  expect sitting.after(down + right).contains("1, 3, 7, 9.")
  _ = sitting.after(ctrl_f)
  expect sitting.state.cursor == Spot { tablet: 2, line: 1, position: 3 }
  _ = sitting.after(ctrl_f.repeat(3))
  expect sitting.state.cursor == oil_spot
}

test "a wrong number is flagged on a tablet that she hasn't opened, until it's mended" {
  var sitting = sit_down()
  expect sitting.after(down + "1\r").contains("3✓")
  expect sitting.after("\t\t" + down + "10\r").contains(" 2! 3 ")
  expect sitting.after(shift_tab)
    .contains("! Line 4: As you read it, 3 + 4 = 7, but the total is 11.")

  expect sitting.after("").contains("! Line 4: The note counts 7, but you read the total as 11.")

  screen = sitting.after("\t" + down + "six\r")
  expect not screen.contains("!") and sitting.after(shift_tab).contains("7✓")
}

test "Ctrl-E settles two readings of one group" {
  var sitting = sit_down()
  expect sitting.after("dear\tto\r").contains("“to” here, but “dear” on tablet 1")
  expect not sitting.after(ctrl_e).contains("!")
  expect sitting.after(shift_tab).contains("You wrote “to”")
}

test "guesses that differ only in how they're typed don't disagree, and stay as they were typed" {
  var sitting = sit_down()
  (first, second, do_agree) = each(
    ("big? jar", "Big jar", true),
    ("big jar", "big  jar", true),
    ("caf\u{e9}", "cafe\u{301}", true),
    ("caf\u{e9}", "cafe", false),
    ("big jar", "bigjar", false),
  )

  screen = sitting.after(down + right + first + down + right + second + "\r")
  expect screen.contains("!") != do_agree
  expect screen.contains(" {first} ") and screen.contains(" {second} ")
  expect save.words_in(save.encode(sitting.state)) == [first, second]
}

// Types the right word under each group that's still blank, and ends on the broken tablet.
fn Sitting.read_everything(edit self) {
  player = scholar.decipher(@state.game.box.intact)
  for whole in copy @state.game.box.intact {
    for group in whole.lines.flat_map(line => line.groups) {
      _ = @after((if @state.gloss() is :blank { player.words_for(group) } else { "" }) + right)
    }

    _ = @after("\t")
  }
}

test "a whole game, in which a wrong restoration is exposed and mended" {
  var sitting = sit_down()
  sitting.read_everything()
  expect sitting.after("").contains(" 1✓ 2✓ 3✓ 4✓ 5✓ 6✓ 7✓ 8✓ 9✓ 10✓ 11\n")
  expect sitting.after(ctrl_r).contains("Every gap")

  _ = sitting.after("to ferry\r" + down + "potter\r" + down)
  expect sitting.after("54 18 wool from weaver\r")
    .contains("79 + 72 - 36 = 115, but the total is 133")
  expect sitting.after(ctrl_r).contains("shakes her head") and sitting.state.game.key is none

  expect sitting.after(backspace.repeat(3) + "wool 18 from weaver\r")
    .contains("goods before a number")
  expect sitting.after(backspace.repeat(4) + "18 wool from weaver\r").contains(" 11✓")
  ending = sitting.after(ctrl_r)
  expect ending.contains(bottom_line) and ending.contains("in 2 tries")
  expect sitting.after(ctrl_g).count("ferryman") == 2
  expect sitting.after("\r" + backspace).contains("already restored")
  expect sitting.after(ctrl_r) == ending
}

test "a group that she hasn't read can be chosen from the tray" {
  var sitting = sit_down()
  expect sitting.after(shift_tab + "oil\r").contains("You haven't read any group that way")
  _ = sitting.after(escape)
  _ = sitting.after("\r" + right + "\r\r" + left + "\r")
  known = sitting.state.game.vocabulary()
  expect sitting.state.game.restoration[0] == [known[1], known[17]]
}

test "a space in a gap goes on with a phrase, if she has one" {
  var sitting = sit_down()
  _ = sitting.after("to" + right + "to be seen\r" + shift_tab + "to be\rto\r")
  known = sitting.state.game.vocabulary()
  expect sitting.state.game.restoration[0] == [known[1], known[0]]
}

// The cursor is in the last tablet's third line, which is all gap.
fn sit_at_gap() -> Sitting {
  var sitting = sit_with_right_reading()
  _ = sitting.after(shift_tab + down + down)
  sitting
}

// Returns her words for the groups that she has pressed into that line.
fn Sitting.pressed_in(self) -> Text {
  @state.game.restoration[2].map(group => "{@state.game.notebook.draft(group).words()}").join(" ")
}

const not_found = "You haven't read any group that way. A number goes in one sign at a time."

test "a number that has no sign stays in the gap, with the words after it, until Esc" {
  var sitting = sit_at_gap()
  empty = sitting.after("")
  screen = sitting.after("90 wool from weaver\r")
  expect sitting.pressed_in() == ""
  expect screen.contains("90 wool from weaver") and screen.contains(not_found)
  expect sitting.after(escape) == empty
}

test "a slip stays in the gap, and Backspace mends it" {
  var sitting = sit_at_gap()
  screen = sitting.after("54 18 18 wool frm weaver\r")
  expect sitting.pressed_in() == "54 18 18 wool"
  expect screen.contains("frm weaver")
  _ = sitting.after(backspace.repeat(10) + "from weaver\r")
  expect sitting.pressed_in() == bottom_line
}

test "a paste of several words stays in the gap" {
  var sitting = sit_at_gap()
  text = each("54 18 18 wool", "- eighteen")
  screen = sitting.after(pasted(text) + "\r")
  expect sitting.pressed_in() == ""
  expect screen.contains(text) and screen.contains(not_found)
}

test "a number or a known word finds the guess that means the same" {
  var sitting = sit_at_gap()
  _ = sitting.after("fifty-four eighteen 18 fleece from Weaver?\r")
  expect sitting.pressed_in() == bottom_line
}

test "a phrase of hers is found by any part of it, but not by more than it" {
  var sitting = sit_at_gap()
  wool = sitting.state.game.cells().first_where(cell => cell.gloss == :ink("wool"))
    else panic("she has read wool")
  sitting.state.game.write(wool.spot, "bales of wool")

  _ = sitting.after(each("wool ", "bales of wool ", "bal\r", "Of wool?\r"))
  expect sitting.state.game.restoration[2] == [wool.group]
  expect sitting.after("2 bales of wool\r").contains("2 bales of wool")
  expect sitting.state.game.restoration[2] == [wool.group]
}

// The first round sign is "one", and the baker has this guess. The cursor is in the top gap.
fn sit_with_one_and(guess: Str) -> Sitting {
  var sitting = sit_down()
  _ = sitting.after(right + guess + right + "one" + shift_tab)
  sitting
}

test "text isn't found in the middle of a word, so it doesn't hold up Space" {
  var sitting = sit_with_one_and("someone important")
  [_, baker, one, ..] = sitting.state.game.vocabulary() else panic("there are 18 groups")
  _ = sitting.after("one one ")
  expect sitting.state.game.restoration[0] == [one, one] and sitting.state.gap_text(0) == ""
  _ = sitting.after("imp\rport\r")
  expect sitting.state.game.restoration[0] == [one, one, baker]
  expect sitting.state.gap_text(0) == "port"
}

test "nor does it hold up Ctrl-R" {
  var sitting = sit_with_one_and("someone important")
  expect sitting.after("one" + ctrl_r).contains("Every gap") and sitting.state.gap_text(0) == ""
}

test "Space still waits if a phrase goes on from that word" {
  var sitting = sit_with_one_and("lost one of them")
  _ = sitting.after("one ")
  expect sitting.state.game.restoration[0].is_empty()
  _ = sitting.after("\r")
  expect sitting.state.game.restoration[0] == [sitting.state.game.vocabulary()[2]]
}

test "a number is found by its first digits, and not by its last" {
  var sitting = sit_at_gap()
  for digit in ["8", "4"] {
    expect sitting.after(digit + "\r").contains(not_found) and sitting.state.gap_text(2) == digit
    expect sitting.pressed_in() == ""
    _ = sitting.after(escape)
  }

  _ = sitting.after("5\reighteen ")
  expect sitting.pressed_in() == "54 18"
}

test "text finds a guess that has a question mark in the middle" {
  var sitting = sit_down()
  _ = sitting.after(down + right + "big? jar" + shift_tab + "big jar\r")
  expect sitting.state.game.restoration[0] == [sitting.state.game.vocabulary()[3]]
  expect sitting.state.gap_text(0) == ""
}

test "a gap finds a group by an older guess that's still in ink" {
  var sitting = sit_with_right_reading()
  [from] = sitting.state.game.notebook.guesses.filter(guess => guess.words == "from")
    else panic("she has read from once")
  sitting.state.cursor = from.spot
  expect sitting.after(ctrl_f + "via\r").contains("“from” on tablet 1")
  expect tray_words(sitting.after(shift_tab + shift_tab + "from")) == "via"
  _ = sitting.after(each(" ", "\r", ctrl_r))
  expect sitting.state.game.restoration[0] == [from.group]
}

test "an older guess comes before a part of another, until it's erased" {
  var sitting = sit_with_right_reading()
  expect tray_words(sitting.after("\tat" + shift_tab + shift_tab + "to")) == "at total"
  _ = sitting.after(" ")
  expect sitting.state.game.restoration[0] == [sitting.state.game.vocabulary()[0]]
  expect tray_words(sitting.after("\t" + delete + shift_tab + "to")) == "total"
}

test "a latest guess comes before an older one, and one that she typed over finds nothing" {
  var sitting = sit_with_right_reading()
  _ = sitting.after(down + right + "salt" + ctrl_f + "oil" + shift_tab.repeat(3) + down + down)
  expect tray_words(sitting.after("salt")) == "salt oil"
  _ = sitting.after(" ")
  expect sitting.pressed_in() == "salt"
  expect tray_words(sitting.after("\t" + down + right + "tar" + shift_tab + "salt")) == "salt"
}

test "Space waits for a phrase that goes on in an older guess" {
  var sitting = sit_with_right_reading()
  _ = sitting.after("to the\tto" + shift_tab + shift_tab + "to ")
  expect sitting.state.game.restoration[0].is_empty()
  _ = sitting.after("the ")
  expect sitting.state.game.restoration[0] == [sitting.state.game.vocabulary()[0]]
}

test "leaving a gap keeps its text, but not the group that she had highlighted" {
  var sitting = sit_down()
  _ = sitting.after("to" + down.repeat(3) + "total" + shift_tab + "to" + right)
  expect highlighted(sitting.frame()) == ["total"]
  _ = sitting.after(down + up)
  expect sitting.state.gap_text(0) == "to" and highlighted(sitting.frame()) == ["to"]
  _ = sitting.after("\r")
  expect sitting.state.game.restoration[0] == [sitting.state.game.vocabulary()[0]]
}

// Returns how many unread groups the tray shows, and whether it has a ‹ and a ›.
fn tray_page(screen: Str) -> (Int, Bool, Bool) {
  (tray_words(screen).count("···"), screen.contains("‹"), screen.contains("›"))
}

test "the tray shows seven groups at a time, wraps around, and is closed by another page" {
  var sitting = sit_down()
  closed = sitting.after(shift_tab)
  expect tray_page(sitting.after("\r")) == (7, false, true)
  expect tray_page(sitting.after(right.repeat(7))) == (7, true, true)
  expect tray_page(sitting.after(left.repeat(8))) == (4, true, false)
  expect sitting.after(ctrl_g + "\r") == closed
  _ = sitting.after(ctrl_q)
  expect sitting.session.has_quit()
}

test "the tray lists the very text, another spelling, guesses that mean it, and then parts" {
  var sitting = sit_down()
  guesses = ["oily rag", "jars of oil", "o?il", "Oil?", "OIL"]
  for guess in guesses { _ = sitting.after(guess + right) }
  expect tray_words(sitting.after(shift_tab + "oil")) == "OIL o?il jars of … Oil? oily rag"
  _ = sitting.after(" ")
  expect sitting.state.game.restoration[0] == [sitting.state.game.vocabulary()[4]]
  expect sitting.state.gap_text(0) == ""
}

test "Ctrl-H is Backspace, under a group and in a gap" {
  var sitting = sit_down()
  expect sitting.after("oils\r" + ctrl_h + "\r").contains("You wrote “oil”")
  _ = sitting.after(shift_tab + "oil ")
  expect sitting.state.game.restoration[0] == [sitting.state.game.vocabulary()[0]]
  _ = sitting.after(ctrl_h)
  expect sitting.state.game.restoration[0].is_empty()
}

test "in a gap, Ctrl-F and Ctrl-E leave the cursor and the text where they are" {
  var sitting = sit_down()
  screen = sitting.after("oil" + shift_tab + "xyz")
  expect sitting.after(ctrl_f) == screen
  expect sitting.after(ctrl_e).contains("There's no group of signs there.")
  expect sitting.state.cursor == top_gap and sitting.state.gap_text(0) == "xyz"
}

test "no text finds a group that she hasn't read" {
  var sitting = sit_down()
  expect sitting.after(shift_tab + "\r?\r").contains(not_found)
  expect sitting.state.game.restoration[0].is_empty()
}

test "Space presses nothing in when she has typed nothing" {
  var sitting = sit_down()
  _ = sitting.after(each("", "\r?\r") + shift_tab + "\r  ")
  expect sitting.state.game.restoration[0].is_empty()
}

test "text waits in its gap while she looks elsewhere" {
  var sitting = sit_at_gap()
  before = sitting.after("54 frm weaver")
  (away, back) = each(
    (up, down),
    (down, left.repeat(4)),
    ("\t", shift_tab + down + down),
    (ctrl_g, "\r"),
    (f1, escape),
    (ctrl_q, escape),
    (ctrl_r, home),
  )

  _ = sitting.after(away)
  expect sitting.after(back) == before
}

test "each gap shows its own text, and the curator's reply is seen over it" {
  var sitting = sit_at_gap()
  screen = sitting.after("90 wool" + up + "pottr" + up)
  expect screen.contains("90 wool") and screen.contains("pottr")
  expect sitting.after("to fery" + ctrl_r).contains(will_wait)
}

test "a word that there's no room for stays in the gap" {
  var sitting = sit_at_gap()
  expect sitting.after("1 ".repeat(9) + "54" + each(" ", "\r")).contains("no room")
  _ = sitting.after(up + up + down + down)
  expect sitting.state.tray() is some(open) and open.query.trim() == "54"
  expect sitting.state.game.restoration[2].size == 9
}

test "Delete clears the text in a gap before it takes a group out" {
  var sitting = sit_at_gap()
  expect not sitting.after("54 18 frm" + delete).contains("frm") and sitting.pressed_in() == "54 18"
  _ = sitting.after(delete)
  expect sitting.pressed_in() == "54"
}

const will_wait = "The curator will wait until you press this text in or clear it."

test "Ctrl-R presses in the last word of each gap, from any tablet" {
  var sitting = sit_with_right_reading()
  middle = each("potter\r", "potter")
  screen = sitting.after(in_gaps("to ferryman", middle, bottom_line))
  expect not screen.contains("11✓")
  expect sitting.after(each("\t", "") + ctrl_r).contains("in 1 try")
}

test "the curator waits at the topmost gap whose text isn't a whole word" {
  var sitting = sit_with_right_reading()
  screen = sitting.after(in_gaps("to ferry", "potter", bottom_line) + "\t" + ctrl_r)
  expect screen.contains(will_wait) and sitting.state.game.attempts == 0
  expect sitting.state.game.restoration[1..] == box.missing_text(sitting.state.game.box)[1..]
  expect sitting.state.cursor == top_gap and sitting.state.gap_text(0) == "ferry"
  expect sitting.after("\r" + ctrl_r).contains("in 1 try")
}

test "stray text holds up the tick and the verdict, but a space doesn't, and a win stays won" {
  var sitting = sit_with_right_reading()
  _ = sitting.after(answer_pressed)
  expect not sitting.after("xyz").contains("11✓")
  screen = sitting.after(ctrl_r)
  expect screen.contains(will_wait) and screen.contains("xyz")
  expect sitting.after(escape).contains("11✓")
  expect sitting.after("\r" + each(" ", "\u{a0}", "\u{3000}")).contains("11✓")

  ending = sitting.after(ctrl_r)
  expect ending.contains("in 1 try")
  expect sitting.after("\r" + each("xyz", "wool")).contains("11✓")
  expect sitting.after(ctrl_r) == ending
}

test "the curator asks about text before she asks about an empty gap, and neither is a try" {
  var sitting = sit_with_right_reading()
  (typed, reply, count) = each(("to baker", "Every gap", 2), ("to xyz", will_wait, 1))
  expect sitting.after(shift_tab + typed + ctrl_r).contains(reply)
  expect sitting.state.game.restoration[0].size == count and sitting.state.game.attempts == 0
}

test "Ctrl-R goes by the group that she has highlighted, as Space does" {
  var sitting = sit_at_gap()
  expect sitting.after("to" + right + ctrl_r).contains(will_wait)
  _ = sitting.after("\r")
  expect sitting.pressed_in() == "total"
}

test "Ctrl-R leaves a word that there's no room for" {
  var sitting = sit_at_gap()
  expect sitting.after("1 ".repeat(9) + "54" + ctrl_r).contains(will_wait)
  expect sitting.state.gap_text(2) == "54" and sitting.state.game.restoration[2].size == 9
}

test "Ctrl-R inks a half-typed guess before it looks for the words in the gaps" {
  var sitting = sit_down()
  expect sitting.after(shift_tab + "dear\tdear" + ctrl_r).contains("Every gap")
  expect sitting.state.game.restoration[0] == [sitting.state.game.vocabulary()[0]]
}

test "text in a gap counts as work that quitting would lose" {
  var sitting = sit_down()
  expect sitting.after(shift_tab + "oil" + ctrl_q).contains("lose your guesses?")
}

// Each of these is the only work in a new game.
table Work     | keys: Text {
  guess        | "oil\r"
  half_typed   | "oil"
  pressed      | shift_tab + "\r\r"
  in_open_gap  | shift_tab + "oil"
  in_other_gap | shift_tab + "oil" + down
  left_behind  | shift_tab + "oil\t"
  just_a_space | shift_tab + "\r \t"
  under_a_page | shift_tab + "oil" + ctrl_g
}

test "with no file, Ctrl-Q asks before it drops any work, even once the window is too small" {
  var sitting = sit_down()
  _ = sitting.after(each(Work.all).keys)
  sitting.session.resize(each((80, 24), (60, 20)))
  expect sitting.after(ctrl_q).contains("lose your guesses?") and not sitting.session.has_quit()
}

test "Ctrl-Q doesn't ask if there's no work left" {
  var sitting = sit_down()
  _ = sitting.after(
    each("", "oil" + escape, "oil\r" + delete, shift_tab + "oil" + down + up + delete)
  )
  _ = sitting.after(ctrl_q)
  expect sitting.session.has_quit()
}

test "once she has won she can still change a guess, and Ctrl-Q doesn't ask" {
  var sitting = sit_down()
  game.press_answer(edit sitting.state.game)
  expect sitting.after(ctrl_r + "\roil\r").contains("You wrote “oil”")
  _ = sitting.after(ctrl_q)
  expect sitting.state.game.key is not none and sitting.session.has_quit()
}

test "with a file, Ctrl-Q asks about a slip even after a win, a failed save or a resize" {
  var sitting = sit_down()
  sitting.state.storage = each(desk.Storage.file, :failing("the disk is full"))
  game.press_answer(edit sitting.state.game)
  _ = sitting.after(each("", ctrl_r + "\r") + "to\r" + each("To", "to?"))
  sitting.session.resize(each((80, 24), (60, 20)))
  expect sitting.after(ctrl_q).contains("lose what you're typing?")
    and not sitting.session.has_quit()
}

const unknown = "Not a word that the curator knows."

test "the side says which word of a phrase the warnings went by" {
  var sitting = sit_with_right_reading()
  misread = sitting.after(down.repeat(3) + "adds up to\r")
  expect side(misread).contains("Taken as “to”.") and tab_marks(misread).all(mark => mark == "!")
  mended = sitting.after("in all\r")
  expect side(mended).contains("Taken as “total”.") and not tab_marks(mended).has("!")
}

test "the side says that a word is unknown, in ink and as a draft" {
  var sitting = sit_with_right_reading()
  to_tablet_5 = "\t".repeat(4) + down.repeat(3)
  to_tablet_8 = "\t".repeat(3) + down.repeat(3)
  expect side(sitting.after(to_tablet_5 + "discarded\r")).contains(unknown)
  draft = side(sitting.after(to_tablet_8))
  expect draft.contains(unknown) and draft.contains("“discarded” is a draft from tablet 5.")

  ink = sitting.after("\t".repeat(4) + to_tablet_5 + "minus\r")
  expect side(ink).contains("Taken as “less”.") and not tab_marks(ink).has("!")
  expect side(sitting.after(to_tablet_8)).contains("Taken as “less”.")
}

test "a guess is taken by its words alone, and no guess is taken as nothing" {
  var sitting = sit_with_right_reading()
  expect side(sitting.after(right)).contains("Taken as “baker”.")
  expect side(sitting.after(down + "the baker\r")).contains("Taken as “baker”.")
  expect side(sitting.after("Twenty four?\r")).contains("Taken as 24.")
  expect side(sitting.after(delete)) == " Seen 5 times, on tablets 1, 3, 7, 9."
}

// `plainly` is the simplest guess that the sentence describes.
table Wording | words: Str             | sentence: Str                    | plainly: Str {
  goods       | "bales of Fleece"      | "Taken as “wool”."               | "wool"
  person      | "the boatman's"        | "Taken as “ferryman”."           | "ferryman"
  from        | "sent by"              | "Taken as “from”."               | "from"
  to          | "adds up to"           | "Taken as “to”."                 | "to"
  total       | "in all"               | "Taken as “total”."              | "total"
  less        | "-"                    | "Taken as “less”."               | "less"
  number      | "a dozen"              | "Taken as 12."                   | "12"
  widest      | "-9223372036854775808" | "Taken as -9223372036854775808." | "-9223372036854775808"
  strange     | "漢字 discarded"       | unknown                          | "x"
  mixed       | "oil or honey"         | unknown                          | "x"
}

fn warned_places(current: Game) -> List<(Size, Size?, conflicts.Ground)> {
  conflicts.find(current.readings()).map(warning => (warning.tablet, warning.line, warning.ground))
}

test "any guess is explained in full, wherever it shows, as the warnings take it" (
  number: BoxNumber,
  place: u16,
  wording: Wording,
  padding: u8,
) {
  var sitting = sit_with_right_reading(number)
  cells = sitting.state.game.cells()
  spot = cells[place % cells.size].spot
  sitting.state.game.write(spot, wording.words + "?".repeat(3 * Int(padding)))

  // The last copy is usually a draft, and is often beside the longest note.
  sitting.state.cursor = spot
  last = sitting.state.copies().last() else panic("the group is somewhere")
  for shown in [spot, last] {
    sitting.state.cursor = shown
    if shown != spot and sitting.state.gloss() is :ink(_) { continue }
    text = side(sitting.after(""))
    expect text.contains(wording.sentence) and text.count("Taken as") + text.count(unknown) == 1
  }

  warned = warned_places(sitting.state.game)
  sitting.state.game.write(spot, wording.plainly)
  expect warned_places(sitting.state.game) == warned
}

// The last tablet has the longest note, and its commonest group has the longest list of tablets.
test "the sentence fits on the fullest side, however long the guess is" (number: BoxNumber) {
  var sitting = sit_with_right_reading(number)
  cells = sitting.state.game.cells()
  commonest = cells
      .filter(cell => cell.spot.tablet == 10)
      .max_by(cell => cells.count(other => other.group == cell.group))
    else panic("the last tablet has groups")
  sitting.state.cursor = commonest.spot
  sitting.state.game.write(commonest.spot, "a very long guess ".repeat(20))
  expect side(sitting.after("")).contains("{unknown} You wrote “a very")
}

test "? shows the whole letter, unless it's part of a guess" {
  var sitting = sit_down()
  letter = sitting.after("?")
  expect letter.contains("Dear cataloger") and letter.contains("Ctrl-Q  quit")
  expect not letter.contains("…")
  expect sitting.after("\roil?\r").contains("You wrote “oil?”")
}

test "? shows the letter from a gap too, and keys pressed there aren't text in the gap" {
  var sitting = sit_at_gap()
  before = sitting.after("")
  expect sitting.after("?to").contains("Dear cataloger")
  expect sitting.after(" ") == before
}

test "F1 shows the letter, and keeps a half-typed guess" {
  var sitting = sit_down()
  expect sitting.after("to" + f1).contains("Dear cataloger")
  expect sitting.after("\r").contains("You wrote “to”")
}

test "? and F1 do nothing in the list of signs or the ending" {
  var sitting = sit_down()
  game.press_answer(edit sitting.state.game)
  screen = sitting.after(each(ctrl_g, ctrl_r))
  expect sitting.after(each("?", f1)) == screen
}

test "the list of signs has her words, and no meanings before she has won" {
  var sitting = sit_down()
  list = sitting.after("hello" + ctrl_g)
  expect list.contains("hello") and list.count("···") == 17 and not list.contains("ferryman")
}

test "she's asked before she quits a game that isn't kept" {
  var sitting = sit_down()
  expect sitting.after("oil" + ctrl_q).contains("lose your guesses?")
  _ = sitting.after(escape)
  expect sitting.after(" jars\r").contains("You wrote “oil jars”")
    and not sitting.session.has_quit()
  _ = sitting.after(ctrl_q + "y")
  expect sitting.session.has_quit()
}

test "no keys at any size lose the cursor, or a game that can be saved" (
  presses: List<Press>,
  columns: u8,
  rows: u8,
  starts_at_end: Bool,
) {
  var sitting = sit_down((60 + columns % 80, 20 + rows % 20))
  if starts_at_end { _ = sitting.after(shift_tab) }
  for press in presses.first_items(40) {
    _ = sitting.after(press.keys)
    cursor = sitting.state.cursor
    line = sitting.state.game.box.tablets()[cursor.tablet].lines[cursor.line]
    expect cursor.position < line.groups.size + if line.is_broken { 1 } else { 0 }
    if sitting.state.open_guess is not none { expect sitting.state.group() is not none }

    // Only the gap that she's in can have an empty tray, or a highlight that has moved.
    for row, open in sitting.state.trays {
      is_there = sitting.state.group() is none and cursor.line == row
      expect is_there or (not open.query.is_empty() and open.index == 0)
    }
  }

  expect save.decode(save.encode(sitting.state)).game == sitting.state.game
}

type Progress = untouched | read | restored_blind | restored | one_short

// Types the same keys in two games that differ only in their answers. The claims cover `judge`, but
// this also notices any other way in which the answer might get out.
fn expect_answer_hidden(number: BoxNumber, progress: Progress, keys_typed: [Text]) {
  var real = sit_with_right_reading(number), twin = sit_down()
  if progress is :untouched | :restored_blind { real.state.game = Game.new(number) }
  if progress is not :untouched | :read { game.press_answer(edit real.state.game) }
  if progress is :one_short { real.state.game.smooth(2) }
  twin.state.game = game.with_other_answer(real.state.game)

  for typed in keys_typed {
    real.session.send_keys(typed, uses_alt: false)
    twin.session.send_keys(typed, uses_alt: false)
    (seen, twin_seen) = (real.frame(), twin.frame())
    if real.state.game.key is not none {
      expect typed == ctrl_r
      return
    }

    expect seen.runs() == twin_seen.runs()
    expect save.encode(real.state) == save.encode(twin.state)
  }
}

test "until she wins, no page or tablet depends on the answer, and nor does a no" {
  pages_and_tray: List<Text> = [ctrl_g, "\r", f1, "\r", "\r", escape, down, down, down, ctrl_r]
  expect_answer_hidden(1, each(Progress.all), List.filled(10, "\t") + pages_and_tray)
}

test "that holds in any box, for any keys" (
  number: BoxNumber,
  progress: Progress,
  presses: List<Press>,
) {
  typed = presses.first_items(8).map(press => "{press.keys}")
  expect_answer_hidden(number, progress, [shift_tab] + typed)
}
