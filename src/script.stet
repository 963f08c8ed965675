// The signs that a scribe can press into clay. They have no meaning until a language gives them
// one.

// Each sign is drawn in two rows of three cells. The round ones are kept for numbers.
pub table Sign | is_round: Bool | top: Str | bottom: Str {
  ring         | true           | "╭─╮"    | "╰●╯"
  pin          | true           | " ● "    | " ╵ "
  arch         | true           | "╭─╮"    | "○ ○"
  bowl         | true           | " ○ "    | "╰─╯"
  seeds        | true           | "● ●"    | " ● "
  knot         | true           | "╭─●"    | "●─╯"
  nails        | false          | "▼ ▼"    | "│ │"
  darts        | false          | "►──"    | "►──"
  fork         | false          | "▼▼▼"    | "└┼┘"
  flag         | false          | "►┬─"    | " │ "
  hut          | false          | "┌─┐"    | "┴─┴"
  horns        | false          | "└┬┘"    | " ▼ "
  walker       | false          | "─┼─"    | "┌┴┐"
  pennants     | false          | "├─►"    | "├─►"
  comb         | false          | "┬┬┬"    | "│││"
  net          | false          | "┼┼┼"    | "┼┼┼"
  tree         | false          | " ▲ "    | "─┴─"
  stair        | false          | " ┌─"    | "─┘ "
  gate         | false          | "╥─╥"    | "║ ║"
  hourglass    | false          | "►─◄"    | "═══"
  hook         | false          | "┌─◄"    | "└─┐"
  hills        | false          | "▲ ▲"    | "┴─┴"
  anvil        | false          | "═╤═"    | "◄┴►"
  reed         | false          | "◄┼►"    | " │ "
  chest        | false          | "┌┬┐"    | "└┴┘"
  rain         | false          | "═══"    | "▼▼▼"
}

// The signs of one word, as the scribes spaced it or as the player has tied it.
pub type Group = List<Sign>

pub spec fn signs_of(groups: [Group]) -> [Sign] { groups.flat_map(group => group) }

pub fn is_numeral(group: [Sign]) -> Bool { group.any(sign => sign.is_round) }

test "every sign is three cells wide, and no two look alike" (a: Sign, b: Sign) {
  expect a.top.char_count() == 3 and a.bottom.char_count() == 3
  expect a == b or a.top != b.top or a.bottom != b.bottom
}
