// The player's guesses. What she writes stays where she wrote it, in ink, and her latest guess for
// a group shows as a draft wherever that group has no ink.
import ./script { Group }
import ./tablet { Line, Tablet }

// A place under one group of signs. Each part counts from 0.
pub data Spot { tablet: Size, line: Size, position: Size }

// A guess belongs to its signs, which are `group`, and come after `first_sign` others on their
// line. Her ties can move its spot, which is that of the group with its first sign, and can set it
// aside.
pub data Guess {
  spot: Spot,
  group: Group,
  words: Text,
  first_sign: Size = 0,
  is_set_aside: Bool = false,
}

fn Guess.is_at(self, spot: Spot) -> Bool { not @is_set_aside and @spot == spot }

pub fn Guess.is_for(self, group: Group) -> Bool { not @is_set_aside and @group == group }

// True if both have the same words, for the same signs in the same place.
pub spec fn Guess.is_same_as(self, other: Guess) -> Bool {
  @words == other.words
    and @group == other.group
    and @first_sign == other.first_sign
    and @spot.tablet == other.spot.tablet
    and @spot.line == other.spot.line
}

// True if the guess is under the group that its signs make, or is set aside because they make none.
pub spec fn Guess.is_placed_on(self, tablets: [Tablet]) -> Bool {
  whole = tablets.get(@spot.tablet) else return false
  line = whole.lines.get(@spot.line) else return false
  if @is_set_aside {
    line.has_sign_at(@first_sign, @spot.position)
      and every position in 0..line.groups.size { not @is_exactly(line, position) }
  } else {
    @is_exactly(line, @spot.position)
  }
}

spec fn Guess.is_exactly(self, line: Line, position: Int) -> Bool {
  line.groups.get(position) == @group and line.signs_before(position) == @first_sign
}

pub type Gloss = blank | draft(Text) | ink(Text)

pub fn Gloss.words(self) -> Str {
  match self {
    :blank => ""
    :draft(words) | :ink(words) => words
  }
}

// The oldest guess is first.
pub type Notebook { pub readonly guesses: List<Guess> = [] }

pub spec fn Notebook.has_same_guesses(self, other: Notebook) -> Bool {
  @guesses.size == other.guesses.size
    and every at, guess in @guesses { guess.is_same_as(other.guesses[at]) }
}

// True if it still has each guess that was set aside.
pub spec fn Notebook.has_kept_aside(self, before: Notebook) -> Bool {
  every guess in before.guesses { not guess.is_set_aside or @guesses.has(guess) }
}

// True if the other notebook has each guess that's set aside here, wherever her ties then put it.
pub spec fn Notebook.has_all_aside_in(self, other: Notebook) -> Bool {
  every guess in @guesses {
    not guess.is_set_aside or any earlier in other.guesses { earlier.is_same_as(guess) }
  }
}

pub fn Notebook.new() -> Notebook { Notebook {} }

pub fn Notebook.ink_at(self, spot: Spot) -> Text? {
  @guesses.last_where(guess => guess.is_at(spot))?.words
}

pub fn Notebook.latest_for(self, group: Group) -> Guess? {
  @guesses.last_where(guess => guess.is_for(group))
}

// Returns a guess that's set aside here, and that the other notebook doesn't have.
pub fn Notebook.aside_missing_from(self, other: Notebook) -> Guess? {
  @guesses.first_where(guess => guess.is_set_aside and not other.guesses.has(guess))
}

// Returns what shows under a group at this spot.
pub fn Notebook.gloss(self, spot: Spot, group: Group) -> Gloss {
  if @ink_at(spot) is some(words) { :ink(words) } else { @draft(group) }
}

pub fn Notebook.draft(self, group: Group) -> Gloss {
  if @latest_for(group) is some(guess) { :draft(guess.words) } else { :blank }
}

pub fn Notebook.write(edit self, guess: Guess) {
  require not guess.is_set_aside

  claim @gloss(guess.spot, guess.group) == :ink(guess.words)

  // **It spreads** to every spot that has the same group and no ink.
  claim every spot: Spot {
    if @ink_at(spot) is none { @gloss(spot, guess.group) == :draft(guess.words) }
  }

  // **Nothing else is lost,** and nothing else is inked.
  claim every other in (old self).guesses { other.is_at(guess.spot) or @guesses.has(other) }
  claim every kept in @guesses { kept == guess or (old self).guesses.has(kept) }
  claim every spot: Spot {
    spot == guess.spot or @ink_at(spot) == (old self).ink_at(spot)
  }

  @erase(guess.spot)
  @guesses.push(guess)
}

pub fn Notebook.erase(edit self, spot: Spot) {
  claim @ink_at(spot) is none
  claim @guesses == (old self).guesses.filter(guess => not guess.is_at(spot))
  claim every other: Spot { other == spot or @ink_at(other) == (old self).ink_at(other) }

  @guesses.retain(guess => not guess.is_at(spot))
}

// Rewrites all the ink for a group, for when she has changed her mind.
pub fn Notebook.revise(edit self, group: Group, words: Str) {
  claim @guesses.size == (old self).guesses.size
  claim every at, guess in (old self).guesses {
    @guesses[at] == if guess.is_for(group) { Guess { ..guess, words } } else { guess }
  }

  for edit guess in @guesses {
    if guess.is_for(group) { guess.words = words }
  }
}

// Brings each guess up to date with a new grouping, and returns how many that set aside.
pub fn Notebook.lay_on(edit self, tablets: [Tablet]) -> Size {
  claim @has_same_guesses(old self)
  claim every guess in @guesses { guess.group.is_empty() or guess.is_placed_on(tablets) }

  var count: Size = 0
  for edit guess in @guesses {
    line = tablets[guess.spot.tablet].lines[guess.spot.line]
    position = line.position_of(guess.first_sign)
    is_one_group =
      line.first_sign(position) == guess.first_sign and line.groups[position] == guess.group
    if not is_one_group and not guess.is_set_aside { count += 1 }
    guess.spot.position = position
    guess.is_set_aside = not is_one_group
  }

  count
}
