// The player's ties, which decide what a group is in an unspaced game.
import ./script { Group, Sign }
import ./tablet { Line, Tablet }

// Wherever these two signs stand side by side in this order, they're in one group.
pub data Tie { first: Sign, second: Sign }

// Returns the groups that the ties make of a run of signs.
pub fn divide(signs: [Sign], tied: Set<Tie>) -> List<Group> {
  // **No sign is lost, added or moved.**
  claim result.flatten() == signs

  var groups = List<Group>()
  for at, sign in signs {
    if at > 0 and tied.has(Tie { first: signs[at - 1], second: sign }) {
      groups[groups.size - 1].push(sign)
    } else {
      groups.push([sign])
    }
  }

  groups
}

// Forgets where the scribes' words end, and groups each line's signs by the ties.
pub fn regroup(tablets: [Tablet], tied: Set<Tie>) -> List<Tablet> {
  tablets.map(whole => Tablet {
    ..whole,
    lines: whole.lines.map(line => Line { ..line, groups: divide(line.groups.flatten(), tied) }),
  })
}
