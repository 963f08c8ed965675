// The two ways to say where something is on a tablet, and how to get from each to the other.
import ./script { Group }
import ./tablet { Line, Tablet }

// Where a group or a gap is, as she now sees the tablets. `position` is how many groups come before
// it on its line, so a tie can change it. Each part counts from 0.
pub data Spot { tablet: Size, line: Size, position: Size }

// Where a sign is on the clay. `sign` is how many others come before it on its line, so no tie can
// change it. Whatever has to outlast a tie keeps its place this way.
pub data Anchor { tablet: Size, line: Size, sign: Size }

// Returns none in a gap.
pub fn group_at(tablets: [Tablet], spot: Spot) -> Group? {
  // The claims about spreading rely on this to find every group.
  claim match tablets.get(spot.tablet) {
    some(whole) if spot.line < whole.lines.size =>
      result == whole.lines[spot.line].groups.get(spot.position)
    else => result is none
  }

  (try line_at(tablets, spot)).groups.get(spot.position)
}

fn line_at(tablets: [Tablet], spot: Spot) -> read Line? {
  (try tablets.get(spot.tablet)).lines.get(spot.line)
}

// Returns every spot that has this group, in reading order.
pub fn spots_with(tablets: [Tablet], group: Group) -> List<Spot> {
  var spots = List<Spot>()
  for index, whole in tablets {
    for row, line in whole.lines {
      for position, other in line.groups {
        if other == group { spots.push(Spot { tablet: index, line: row, position }) }
      }
    }
  }

  spots
}

// Returns where the group at a spot begins, or none in a gap.
pub fn anchor_of(tablets: [Tablet], spot: Spot) -> Anchor? {
  claim (result is none) == (group_at(tablets, spot) is none)
  claim if result is some(anchor) { anchor.is_start_of(tablets, spot) }

  line = try line_at(tablets, spot)
  if spot.position >= line.groups.size { return none }
  Anchor { tablet: spot.tablet, line: spot.line, sign: line.first_sign(spot.position) }
}

// Returns the spot of the group that has this sign.
pub fn spot_of(tablets: [Tablet], anchor: Anchor) -> Spot {
  claim anchor.is_within(tablets, result)

  position = tablets[anchor.tablet].lines[anchor.line].position_of(anchor.sign)
  Spot { tablet: anchor.tablet, line: anchor.line, position }
}

// Returns the sign's spot in an unspaced game with no ties, where each sign is a group.
pub fn Anchor.untied_spot(self) -> Spot { Spot { tablet: @tablet, line: @line, position: @sign } }

pub spec fn Anchor.is_start_of(self, tablets: [Tablet], spot: Spot) -> Bool {
  @tablet == spot.tablet
    and @line == spot.line
    and @line_on(tablets) is some(line)
    and @sign == line.signs_before(spot.position)
}

pub spec fn Anchor.is_within(self, tablets: [Tablet], spot: Spot) -> Bool {
  @tablet == spot.tablet
    and @line == spot.line
    and @line_on(tablets) is some(line)
    and line.has_sign_at(@sign, spot.position)
}

pub spec fn Anchor.line_on(self, tablets: [Tablet]) -> Line? {
  (try tablets.get(@tablet)).lines.get(@line)
}

// Two groups never begin at the same sign, so ink at one spot isn't at another.
pub proof fn anchors_differ(tablets: [Tablet], spot: Spot, anchor: Anchor) {
  require every whole in tablets { whole.has_no_empty_group() }
  require group_at(tablets, spot) is not none and anchor.is_start_of(tablets, spot)

  claim every other: Spot {
    other == spot or group_at(tablets, other) is none or not anchor.is_start_of(tablets, other)
  }
}
