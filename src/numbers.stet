// The language's number system. It has four signs, each worth a few of the one below, and a numeral
// is worth the sum of its signs.
import random { Rng }

pub type Rank = unit | small | middle | large

type Step = Int where 2 <= it <= 6

// Each step is how many of one sign make the next.
pub data Numbers { to_small: Step, to_middle: Step, to_large: Step }

// The first step is at least 4, so that the first tablet can count to 3 with one sign.
pub fn Numbers.invent(edit rng: Rng) -> Numbers {
  Numbers { to_small: rng.between(4, 6), to_middle: rng.between(2, 4), to_large: rng.between(2, 3) }
}

pub fn Numbers.value(self, rank: Rank) -> Int {
  claim 1 <= result <= 216

  match rank {
    :unit => 1
    :small => @to_small
    :middle => @to_small * @to_middle
    :large => @to_small * @to_middle * @to_large
  }
}

// Writes an amount in as few signs as possible, with the largest first.
pub fn Numbers.numeral(self, amount: Size) -> List<Rank> {
  claim result.sum(rank => @value(rank)) == amount

  var signs = List<Rank>(), left = amount
  while left > 0 {
    invariant signs.sum(rank => @value(rank)) + left == amount

    rank = @largest_within(left)
    signs.push(rank)
    left -= @value(rank)
  }

  signs
}

fn Numbers.largest_within(self, amount: Size) -> Rank {
  if amount >= @value(:large) { return :large }
  if amount >= @value(:middle) { return :middle }
  if amount >= @value(:small) { :small } else { :unit }
}
