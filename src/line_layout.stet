// Decides where the groups of one line go, across a tablet.
import ./script { Group }

pub const sign_width = 3

const space_width = 2

// The columns of one group and its words.
pub data Slot { left: Int, width: Int }

// What a slot would need to show its signs, and its words in full.
pub data Need { signs: Int, words: Int }

// `end` is where another group would go.
pub data Layout { slots: List<Slot>, end: Int }

pub fn signs_width(group: Group) -> Int { group.size * sign_width }

// Lays the slots out from the column `left`, in `room` columns if it can.
pub fn Layout.new(needs: [Need], left: Int, room: Int) -> Layout {
  var slots = List<Slot>(), end = left
  for width in widths(needs, room) {
    slots.push(Slot { left: end, width })
    end += width + space_width
  }

  Layout { slots, end }
}

// Each slot is as wide as its words, if there's room. Otherwise the longest words are cut, but a
// slot is never narrower than its signs.
fn widths(needs: [Need], room: Int) -> List<Int> {
  var limit = room
  loop {
    tried = needs.map(need => max(need.signs, min(need.words, limit)))
    if limit <= sign_width or tried.sum() + (needs.size - 1) * space_width <= room { return tried }
    limit -= 1
  }
}
