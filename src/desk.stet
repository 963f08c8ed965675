// The state of the interface. What the player can do to it is in the parts, one for each job.
part desk/cursor, desk/typing, desk/gaps, desk/grouping, desk/taking_back, desk/verdict
part desk/quitting

import unicode
import ./box { Key }
import ./game { Game, Refusal }
import ./notebook { Gloss, Notebook }
import ./places { Anchor, Spot }
import ./script { Group }
import ./tablet { Line, Tablet }
import ./tray { Tray }

// The list of signs may have several sheets. `turns` is how many she has turned, less any turned
// back.
pub type Page = letter | tablets | signs(turns: Int) | ending(Key)

// Where her work is kept, or why it can't be.
pub type Storage = memory | file | failing(Text)

pub data Desk {
  game: Game,
  storage: Storage = :memory,
  page: Page = :letter,
  // This is on a group, or on a broken line's gap, which comes after its last group.
  cursor: Spot = Spot { tablet: 0, line: 0, position: 0 },
  // The guess that she's typing at the cursor, which isn't in the notebook yet.
  open_guess: Text? = none,
  // The tray of each gap, by line, which holds the text there. A gap has one while she's choosing
  // in it, and for as long as it has text.
  trays: Map<Size, Tray> = Map(),
  // The changes of this sitting that she hasn't taken back, with the latest last.
  changes: List<Change> = [],
  // The reply to her last key, if it needed one.
  notice: Text = "",
  is_asked_to_quit: Bool = false,
}

// Returns none in a gap.
pub fn Desk.group(self) -> Group? { @game.group_at(@cursor) }

pub fn Desk.gloss(self) -> Gloss { @game.gloss_at(@cursor) }

pub fn Desk.is_in_gap(self) -> Bool { @group() is none }

// True if she's neither typing a guess nor choosing from a tray.
pub fn Desk.is_browsing(self) -> Bool { @open_guess is none and @tray() is none }
