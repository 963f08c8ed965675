// A box of tablets. The tablets are public, but the language and the missing text are private to
// this module, and come out only in exchange for the right restoration.
import random
import ./archive { Archive, Record }
import ./language { Language }
import ./notebook { Spot }
import ./script { Group }
import ./tablet { Line, Restoration, Tablet }

pub const max_number = 999_999

pub type BoxNumber = Int where 1 <= it <= max_number

// What the player is told once she has won.
pub data Key { meanings: Map<Group, Text> }

pub type TabletBox {
  pub readonly number: BoxNumber,
  pub readonly intact: List<Tablet>,
  pub readonly broken: Tablet,
  missing: Restoration,
  key: Key,
}
  // **The ending can be written.** Each missing group can be copied from an intact tablet.
  claim every line in @missing {
    every group in line { is_attested(@intact, group) }
  }
  claim every whole in @intact { whole.is_intact() }

fn is_attested(tablets: [Tablet], group: Group) -> Bool {
  tablets.any(whole => whole.lines.any(line => line.groups.has(group)))
}

// The same number always gives the same box.
pub fn TabletBox.new(number: BoxNumber) -> TabletBox {
  var rng = random.new(number)
  tongue = Language.invent(edit rng)
  records = Archive.invent(edit rng, tongue.numbers)
  intact = records.earlier.map(record => inscribe(tongue, record))
  (broken, missing) = break_corner(inscribe(tongue, records.last))

  if not intact.all(whole => whole.is_intact()) { panic("an earlier tablet is broken") }
  if not missing.all(line => line.all(group => is_attested(intact, group))) {
    panic("the ending needs a sign that's on no intact tablet")
  }

  TabletBox { number, intact, broken, missing, key: Key { meanings: tongue.meanings() } }
}

fn inscribe(tongue: Language, record: Record) -> Tablet {
  lines = record.receipt.wording(tongue).lines().map(words => Line { groups: tongue.spell(words) })
  Tablet { lines, clues: record.clues }
}

// Breaks off the heading, the last group of the first entry and all of the second. The first entry
// keeps enough to show which of the note's two finds it is.
fn break_corner(take whole: Tablet) -> (Tablet, Restoration) {
  var missing = Restoration()
  for index, edit line in whole.lines {
    kept = match index {
      0 | 2 => 0
      1 => line.groups.size - 1
      else => line.groups.size
    }

    line.is_broken = kept < line.groups.size
    missing.push(line.groups.split_off(kept))
  }

  (whole, missing)
}

// Returns every tablet, with the broken one last.
pub fn TabletBox.tablets(self) -> List<Tablet> { @intact + [@broken] }

// Returns the group that the scribe wrote at a spot, which is none in a gap.
pub fn TabletBox.group_at(self, spot: Spot) -> Group? {
  tablets = @tablets()
  line = try (try tablets.get(spot.tablet)).lines.get(spot.line)
  line.groups.get(spot.position)
}

pub fn TabletBox.judge(self, restoration: Restoration) -> Key? {
  // **Only the missing text wins, and it always does.**
  claim (result is not none) == (restoration == @missing)

  if restoration == @missing { @key } else { none }
}
