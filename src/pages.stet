// The pages that cover the tablets: the curator's letter, the list of signs, and the ending.
import unicode
import extra/term_ui as ui
import ./box { Key }
import ./clay
import ./game { Game }
import ./line_layout { Slot }
import ./paints { Paints }
import ./script { Group }
import ./sketching
import ./styles { heading, muted }
import ./tablet
import ./window

// The list of signs has the smallest window, less its title, the row after that and the hint.
const list_rows = window.min_rows - 3
const min_list_chip_width = 11
const chip_spacing = 2

// Her own groups may be many, so they have just one row between them. The scribes' 18 words fit on
// one sheet, with a row for each one's meaning and two to spare.
const tight_row_height = clay.chip_height + 1
const roomy_row_height = clay.chip_height + 3

// The warnings rely on what this says about receipts, so it's part of the evidence.
const letter_paragraphs: List<Text> = [
  "Here are eleven clay receipts from a town that's on no map, in a language that nobody can read. "
    + "The last is broken. Please restore it, just as its scribe wrote it. It left a faint imprint "
    + "in the mud, which I can try your copy against.",
  "A receipt's top line names whoever kept it, and its total, under the ruled line, is always "
    + "right. Round signs are numbers. Those on a line add together, and the scribes used as few "
    + "as they could. Start with tablet 1 and its note.",
  "Type any guess under a group of signs, and it will show faintly wherever else that group "
    + "appears. If you use plain words, such as 4, oil, potter, from, total or less, I'll put a ! "
    + "where your reading contradicts itself, a total or a note. That's all I can tell you, for I "
    + "can't read them either.",
]

const key_guide = """
  Arrows   move among the groups       Ctrl-F  find this group on other tablets
  Tab      next tablet (Shift: back)   Ctrl-E  use this reading everywhere
  Enter    edit or keep a guess        Ctrl-G  list all the groups
  Delete   erase a guess               Ctrl-R  show me your restoration
  ? or F1  read this letter again      Ctrl-O  take back a slip    Ctrl-Q  quit
  """

// These two fill the last rows of the smallest window.
const on_ties = " The scribes left no spaces, so you must tie signs into groups. A tie holds on "
  + "every tablet. A guess is set aside while its signs aren't one group."

const tie_keys = "Ctrl-T   tie to the next sign        Ctrl-U  undo this group's ties"

pub fn letter(is_unspaced: Bool) {
  ui.label("Dear cataloger,", style: heading)
  for index, paragraph in letter_paragraphs {
    ui.text(if is_unspaced and index == 0 { paragraph + on_ties } else { paragraph })
  }

  ui.text(if is_unspaced { "{tie_keys}\n{key_guide}" } else { key_guide })
}

// Lists her groups. Once she has won, it lists the scribes' words, with their true meanings below
// her guesses.
pub fn sign_list(current: Game, paints: Paints, turns: Int) {
  is_won = current.key is not none
  groups = if is_won { tablet.distinct_groups(current.box.intact) } else { current.vocabulary() }
  chip_width = clay.chip_width(groups, min_list_chip_width)
  per_row = window.min_columns / (chip_width + chip_spacing)
  row_height = if current.is_unspaced and not is_won { tight_row_height } else { roomy_row_height }
  per_sheet = per_row * (list_rows / row_height)
  sheet_count = groups.size.ceil_div(per_sheet)
  sheet = turns.floor_mod(sheet_count)

  ui.row(() => {
    ui.label(list_title(current, groups.size), style: heading)
    ui.spacer()
    if sheet_count > 1 {
      ui.label("Page {sheet + 1} of {sheet_count}   ← → turn", style: muted)
    }
  })

  sketching.canvas(paints, (edit sketch) => {
    for index, group in groups[sheet * per_sheet..].first_items(per_sheet) {
      slot = Slot { left: index % per_row * (chip_width + chip_spacing), width: chip_width }
      top = index / per_row * row_height
      clay.draw_chip(edit sketch, slot, top, group, current.notebook.draft(group))
      if current.key is some(key) {
        caption = unicode.center(meaning(key, group), chip_width)
        sketch.put(slot.left, top + clay.chip_height, caption, :caption)
      }
    }
  })
}

fn list_title(current: Game, count: Int) -> Text {
  if not current.is_unspaced { return "The groups on the intact tablets, as you read them" }
  if current.key is none {
    "Your {count} groups, as you read them"
  } else {
    "The scribes' {count} words, with your guesses and their meanings"
  }
}

pub fn ending(current: Game, key: Key) {
  ui.label("It fits.", style: heading)
  ui.text(
    "The curator lays your copy on the imprint, and every wedge settles into its hollow. "
      + "For the first time in four thousand years, somebody reads the last receipt aloud."
  )

  ui.column(padding: (4, 0), () => {
    for row, line in current.box.broken.lines {
      ui.label(key.read_out((line.groups + current.restoration[row]).flatten()), style: heading)
    }
  })

  ui.text(
    "“All of that to the ferryman,” she says, “and no tablet after it. We always thought the "
      + "town had burned. But they only paid their fare, and left.” She turns it over in her hand. "
      + "“And they got a receipt.”"
  )

  ui.text(
    "Box {current.box.number} is restored, in {current.attempts.with_noun("try", "tries")}. "
      + "Ctrl-G sets your words beside the scribes' meanings.",
    style: muted,
  )

  if not current.is_unspaced {
    ui.text("For a harder game, start with --unspaced, and find where the words end.", style: muted)
  }
}

fn meaning(key: Key, group: Group) -> Text {
  key.meanings.get(group) else panic("the key has every group")
}
