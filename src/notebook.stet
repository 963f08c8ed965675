// The player's guesses. What she writes stays where she wrote it, in ink, and her latest guess for
// a group shows as a draft wherever that group has no ink.
import ./places { Anchor }
import ./script { Group }
import ./tablet { Line, Tablet }

// A guess belongs to its signs, which are `group`, and begin at `anchor`. It's set aside while her
// ties don't make exactly that group of them.
pub data Guess { anchor: Anchor, group: Group, words: Text, is_set_aside: Bool = false }

fn Guess.is_at(self, anchor: Anchor) -> Bool { not @is_set_aside and @anchor == anchor }

pub fn Guess.is_for(self, group: Group) -> Bool { not @is_set_aside and @group == group }

// True if both have the same words, for the same signs in the same place.
pub spec fn Guess.is_same_as(self, other: Guess) -> Bool {
  @words == other.words and @group == other.group and @anchor == other.anchor
}

// True if its signs are on their line, and it's set aside just when they aren't exactly one group.
pub spec fn Guess.is_placed_on(self, tablets: [Tablet]) -> Bool {
  line = @anchor.line_on(tablets) else return false
  if @is_set_aside {
    (any position in 0..line.groups.size { line.has_sign_at(@anchor.sign, position) })
      and every position in 0..line.groups.size { not @is_exactly(line, position) }
  } else {
    any position in 0..line.groups.size { @is_exactly(line, position) }
  }
}

spec fn Guess.is_exactly(self, line: Line, position: Int) -> Bool {
  line.groups.get(position) == @group and line.signs_before(position) == @anchor.sign
}

pub type Gloss = blank | draft(Text) | ink(Text)

pub fn Gloss.words(self) -> Str {
  match self {
    :blank => ""
    :draft(words) | :ink(words) => words
  }
}

// The oldest guess is first.
pub type Notebook { pub readonly guesses: List<Guess> = [] }

pub spec fn Notebook.has_same_guesses(self, other: Notebook) -> Bool {
  @guesses.size == other.guesses.size
    and every at, guess in @guesses { guess.is_same_as(other.guesses[at]) }
}

// True if it still has each guess that was set aside.
pub spec fn Notebook.has_kept_aside(self, before: Notebook) -> Bool {
  every guess in before.guesses { not guess.is_set_aside or @guesses.has(guess) }
}

// True if the other notebook has each guess that's set aside here, even if it isn't aside there.
pub spec fn Notebook.has_all_aside_in(self, other: Notebook) -> Bool {
  every guess in @guesses {
    not guess.is_set_aside or any earlier in other.guesses { earlier.is_same_as(guess) }
  }
}

pub fn Notebook.new() -> Notebook { Notebook {} }

pub fn Notebook.ink_at(self, anchor: Anchor) -> Text? {
  @guesses.last_where(guess => guess.is_at(anchor))?.words
}

pub fn Notebook.latest_for(self, group: Group) -> Guess? {
  @guesses.last_where(guess => guess.is_for(group))
}

// Returns a guess that's set aside here, and that the other notebook doesn't have.
pub fn Notebook.aside_missing_from(self, other: Notebook) -> Guess? {
  @guesses.first_where(guess => guess.is_set_aside and not other.guesses.has(guess))
}

// Returns what shows under a group. One that she has pressed into a gap has no anchor, and no ink.
pub fn Notebook.gloss(self, anchor: Anchor?, group: Group) -> Gloss {
  if anchor is some(start) and @ink_at(start) is some(words) { :ink(words) } else { @draft(group) }
}

pub fn Notebook.draft(self, group: Group) -> Gloss {
  if @latest_for(group) is some(guess) { :draft(guess.words) } else { :blank }
}

pub fn Notebook.write(edit self, guess: Guess) {
  require not guess.is_set_aside

  claim @gloss(guess.anchor, guess.group) == :ink(guess.words)

  // **It spreads** to every copy of its group that has no ink.
  claim every anchor: Anchor {
    if @ink_at(anchor) is none { @gloss(anchor, guess.group) == :draft(guess.words) }
  }

  // **Nothing else is lost,** and nothing else is inked.
  claim every other in (old self).guesses { other.is_at(guess.anchor) or @guesses.has(other) }
  claim every kept in @guesses { kept == guess or (old self).guesses.has(kept) }
  claim every anchor: Anchor {
    anchor == guess.anchor or @ink_at(anchor) == (old self).ink_at(anchor)
  }

  @erase(guess.anchor)
  @guesses.push(guess)
}

pub fn Notebook.erase(edit self, anchor: Anchor) {
  claim @ink_at(anchor) is none
  claim @guesses == (old self).guesses.filter(guess => not guess.is_at(anchor))
  claim every other: Anchor {
    other == anchor or @ink_at(other) == (old self).ink_at(other)
  }

  @guesses.retain(guess => not guess.is_at(anchor))
}

// Rewrites all the ink for a group, for when she has changed her mind.
pub fn Notebook.revise(edit self, group: Group, words: Str) {
  claim @guesses.size == (old self).guesses.size
  claim every at, guess in (old self).guesses {
    @guesses[at] == if guess.is_for(group) { Guess { ..guess, words } } else { guess }
  }

  for edit guess in @guesses {
    if guess.is_for(group) { guess.words = words }
  }
}

// Brings each guess up to date with a new grouping, and returns how many that set aside.
pub fn Notebook.lay_on(edit self, tablets: [Tablet]) -> Size {
  claim @has_same_guesses(old self)
  claim every guess in @guesses { guess.group.is_empty() or guess.is_placed_on(tablets) }

  var count: Size = 0
  for edit guess in @guesses {
    spot = places.spot_of(tablets, guess.anchor)
    is_one_group = places.anchor_of(tablets, spot) == guess.anchor
      and places.group_at(tablets, spot) == guess.group
    if not is_one_group and not guess.is_set_aside { count += 1 }
    guess.is_set_aside = not is_one_group
  }

  count
}
