// The player's ties, which decide what a group is in an unspaced game.
import ./script { Group, Sign, signs_of }
import ./tablet { Line, Tablet }

// Wherever these two signs stand side by side in this order, they're in one group.
pub data Tie { first: Sign, second: Sign }

pub fn Tie.is_within(self, group: Group) -> Bool {
  claim result == any at in 1..group.size { group[at - 1] == @first and group[at] == @second }

  for at in 1..group.size {
    if group[at - 1] == @first and group[at] == @second { return true }
  }

  false
}

// True if two signs that stand side by side are in one group just when they're tied.
pub spec fn follow(groups: [Group], tied: Set<Tie>) -> Bool {
  every position, group in groups {
    group.size > 0
      and (every at in 1..group.size { tied.has(Tie { first: group[at - 1], second: group[at] }) })
      and (position == 0 or not joins(groups[position - 1], group, tied))
  }
}

spec fn joins(left: Group, right: Group, tied: Set<Tie>) -> Bool {
  left.last() is some(first) and right.first() is some(second) and tied.has(Tie { first, second })
}

// Returns the groups that the ties make of a run of signs.
pub fn divide(signs: [Sign], tied: Set<Tie>) -> List<Group> {
  // **No sign is lost, added or moved.**
  claim signs_of(result) == signs
  claim follow(result, tied)

  var groups = List<Group>()
  for at, sign in signs {
    invariant signs_of(groups) == signs[..at] and follow(groups, tied)
    invariant at == 0 or (groups.size > 0 and groups[groups.size - 1].last() == signs[at - 1])

    if at > 0 and tied.has(Tie { first: signs[at - 1], second: sign }) {
      groups[groups.size - 1].push(sign)
    } else {
      groups.push([sign])
    }
  }

  groups
}

// Forgets where the scribes' words end, and groups each line's signs by the ties.
pub fn regroup(tablets: [Tablet], tied: Set<Tie>) -> List<Tablet> {
  // **A tie holds on every tablet,** and nothing else about a tablet changes.
  claim result.size == tablets.size
  claim every index, whole in tablets {
    result[index].clues == whole.clues
      and result[index].lines.size == whole.lines.size
      and every row, line in result[index].lines {
        line.is_broken == whole.lines[row].is_broken
          and signs_of(line.groups) == signs_of(whole.lines[row].groups)
          and follow(line.groups, tied)
      }
  }

  tablets.map(whole => Tablet {
    ..whole,
    lines: whole.lines.map(line => Line { ..line, groups: divide(line.groups.flatten(), tied) }),
  })
}
