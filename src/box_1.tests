// Places in box 1, and the keys that play it. Its first tablet says this, where a person, the oil
// and the total take two signs each:
//
//     to baker
//     1 oil from priest
//     1 1 oil from potter
//     total 1 1 1
import ./harness { Sitting, down, right, shift_tab, sit_with_right_reading }
import ./places { Spot }

pub const first_spot = Spot { tablet: 0, line: 0, position: 0 }

// The first copy of oil, or its first sign in an unspaced game.
pub const oil_spot = Spot { tablet: 0, line: 1, position: 1 }

pub const top_gap = Spot { tablet: 10, line: 0, position: 0 }

// These keys go from the first spot to the oil.
pub const to_oil = down + right

// Returns the keys that type into the three gaps, from the first tablet.
pub fn in_gaps(top: Str, middle: Str, bottom: Str) -> Text {
  shift_tab + top + down + middle + down + bottom
}

pub const bottom_line = "54 18 18 wool from weaver"

// With a right reading, these type the missing text. Each gap's last word is left for Ctrl-R.
pub const answer_typed = in_gaps("to ferryman", "potter", bottom_line)

// These press the last words in too.
pub const answer_pressed = in_gaps("to ferryman\r", "potter\r", bottom_line + "\r")

// The cursor is in the last tablet's third line, which is all gap.
pub fn sit_at_gap() -> Sitting {
  var sitting = sit_with_right_reading()
  _ = sitting.after(shift_tab + down + down)
  sitting
}

// Returns her words for the groups that she has pressed into that line.
pub fn pressed_in(sitting: Sitting) -> Text {
  sitting.state.game.restoration[2]
    .map(group => "{sitting.state.game.notebook.draft(group).words()}")
    .join(" ")
}

pub const will_wait = "The curator will wait until you press this text in or clear it."
pub const not_found = "You haven't read any group that way. A number goes in one sign at a time."
