// The evidence: all that the player can see on a tablet, and in the note that came with it.
import ./script { Group, signs_of }
import ./terms { Goods, Person }

// A broken line has lost its end, which may be all of it.
pub data Line { groups: List<Group>, is_broken: Bool = false }

// Something that the excavators found with a tablet.
pub type Clue =
  | home(Person)              // whose place it was in
  | stock(Goods, Int)         // all that the receipt lists
  | lot(Goods, Int?, Person)  // one line's goods, counted if possible, and whose seal they bore
  | spoiled(Goods, Int)       // one line's goods, which had been thrown out

// The first line is a heading. The last is below a ruled line, and the rest are entries.
pub data Tablet { lines: List<Line>, clues: List<Clue> }

// For each line of the broken tablet, the groups that go on its end.
pub type Restoration = List<List<Group>>

// True if each line has the same signs in the same order, however they're grouped.
pub spec fn has_same_signs(a: Restoration, b: Restoration) -> Bool {
  a.size == b.size and every row, groups in a { signs_of(groups) == signs_of(b[row]) }
}

pub spec fn Line.signs_before(self, position: Int) -> Int {
  if 0 <= position <= @groups.size { @groups[..position].sum(group => group.size) } else { 0 }
}

// True if the group at this position has the sign that comes after `sign` others.
pub spec fn Line.has_sign_at(self, sign: Int, position: Int) -> Bool {
  0 <= position < @groups.size
    and @signs_before(position) <= sign < @signs_before(position + 1)
    and every earlier in 0..position { @signs_before(earlier + 1) <= sign }
}

// Returns how many signs come before the group at this position.
pub fn Line.first_sign(self, position: Size) -> Size {
  claim position <= @groups.size and result == @signs_before(position)

  @groups[..position].sum(group => group.size)
}

// Returns the position of the group that a sign is in, given how many signs come before it.
pub fn Line.position_of(self, sign: Size) -> Size {
  claim @has_sign_at(sign, result)

  for position in 0..@groups.size {
    if sign < @first_sign(position + 1) { return position }
  }

  panic("the line doesn't have that many signs")
}

pub spec fn Tablet.has_no_empty_group(self) -> Bool {
  every line in @lines {
    every group in line.groups { group.size > 0 }
  }
}

pub fn Tablet.is_intact(self) -> Bool { not @lines.any(line => line.is_broken) }

// Returns each group once, in the order that they first appear.
pub fn distinct_groups(tablets: [Tablet]) -> List<Group> {
  claim every group in result {
    any whole in tablets {
      any line in whole.lines { line.groups.has(group) }
    }
  }

  Set.of(tablets.flat_map(whole => whole.lines.flat_map(line => line.groups))).keys()
}

// Returns the clue as a sentence of the excavators' note.
pub fn Clue.sentence(self) -> Text {
  match self {
    :home(person) => "Found in the {person.name}'s {person.home}."
    :stock(goods, count) => "Beside it, {goods.counted(count)}."
    :lot(goods, some(count), sender) => "{goods.counted(count)} bore the {sender.name}'s seal."
    :lot(goods, none, sender) =>
      "Some {goods.name}, ruined past counting, bore the {sender.name}'s seal."
    :spoiled(goods, count) => "{goods.counted(count)}, spoiled on arrival, lay on the rubbish heap."
  }
}

expect Clue.home(:ferryman).sentence() == "Found in the ferryman's boat."
expect Clue.stock(:oil, 3).sentence() == "Beside it, 3 jars of oil."
expect Clue.lot(:wool, 1, :baker).sentence() == "1 bale of wool bore the baker's seal."

expect Clue.lot(:salt, none, :potter).sentence()
  == "Some salt, ruined past counting, bore the potter's seal."

expect Clue.spoiled(:honey, 2).sentence()
  == "2 pots of honey, spoiled on arrival, lay on the rubbish heap."
