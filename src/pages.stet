// The pages that cover the tablets: the curator's letter, the list of signs, and the ending.
import unicode
import extra/term_ui as ui
import ./box { Key }
import ./clay
import ./game { Game }
import ./script { Group }
import ./styles { heading, muted }

const chips_per_row = 6
const chip_width = 11

// The warnings rely on what this says about receipts, so it's part of the evidence.
const letter_paragraphs: List<Text> = [
  "Here are eleven clay receipts from a town that's on no map, in a language that nobody can read. "
    + "The last is broken. Please restore it, just as its scribe wrote it. It left a faint imprint "
    + "in the mud, which I can try your copy against.",
  "A receipt's top line names whoever kept it, and its total, under the ruled line, is always "
    + "right. Round signs are numbers. Those on a line add together, and the scribes used as few "
    + "as they could. Start with tablet 1 and its note.",
  "Type any guess under a group of signs, and it will show faintly wherever else that group "
    + "appears. If you use plain words, such as 4, oil, potter, from, total or less, I'll put a ! "
    + "where your reading contradicts itself, a total or a note. That's all I can tell you, for I "
    + "can't read them either.",
]

const key_guide = """
  Arrows   move among the groups       Ctrl-F  find this group on other tablets
  Tab      next tablet (Shift: back)   Ctrl-E  use this reading everywhere
  Enter    edit or keep a guess        Ctrl-G  list all the groups
  Delete   erase a guess               Ctrl-R  show me your restoration
  ? or F1  read this letter again      Ctrl-Q  quit
  """

pub fn letter() {
  ui.label("Dear cataloger,", style: heading)
  for paragraph in letter_paragraphs { ui.text(paragraph) }
  ui.text(key_guide)
}

// Once she has won, each group has its true meaning below her words.
pub fn sign_list(current: Game) {
  ui.label("The groups on the intact tablets, as you read them", style: heading)
  ui.canvas((edit frame) => {
    for index, group in current.vocabulary() {
      left = index % chips_per_row * (chip_width + 2)
      top = index / chips_per_row * 6
      clay.draw_chip(
        edit frame,
        (left, top),
        chip_width,
        group,
        current.notebook.draft(group),
        false,
      )
      if current.key is some(key) {
        frame.put(left, top + 3, unicode.center(meaning(key, group), chip_width), heading)
      }
    }
  })
}

pub fn ending(current: Game, key: Key) {
  ui.label("It fits.", style: heading)
  ui.text(
    "The curator lays your copy on the imprint, and every wedge settles into its hollow. "
      + "For the first time in four thousand years, somebody reads the last receipt aloud."
  )

  ui.column(padding: (4, 0), () => {
    for row, line in current.box.broken.lines {
      ui.label(key.read_out((line.groups + current.restoration[row]).flatten()), style: heading)
    }
  })

  ui.text(
    "“All of that to the ferryman,” she says, “and no tablet after it. We always thought the "
      + "town had burned. But they only paid their fare, and left.” She turns it over in her hand. "
      + "“And they got a receipt.”"
  )

  ui.text(
    "Box {current.box.number} is restored, in {current.attempts.with_noun("try", "tries")}. "
      + "Ctrl-G sets your words beside the scribes' meanings.",
    style: muted,
  )
}

fn meaning(key: Key, group: Group) -> Text {
  key.meanings.get(group) else panic("the key has every group")
}
