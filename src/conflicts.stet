// Finds where the player's reading contradicts itself or the evidence. It's given only what she can
// see, so a warning can't know whether a guess is right.
import ./reading { Reading }

pub type Ground = total

pub data Conflict { tablet: Size, line: Size, ground: Ground, message: Text }

pub fn find(readings: [Reading]) -> List<Conflict> {
  var found = List<Conflict>()
  for index, read_as in readings {
    if wrong_total(read_as) is some(message) {
      found.push(Conflict { tablet: index, line: read_as.total_row(), ground: :total, message })
    }
  }

  found
}

fn wrong_total(read_as: Reading) -> Text? {
  addends = try read_as.addends()
  total = try read_as.total()
  if addends.sum() == total { return none }

  working = addends.map(addend => "{addend}").join(" + ").replace("+ -", "- ")
  "As you read it, {working} = {addends.sum()}, but the total is {total}."
}
