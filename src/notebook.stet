// The player's guesses. What she writes stays where she wrote it, in ink, and her latest guess for
// a group shows as a draft wherever that group has no ink.
import ./script { Group }

// A place under one group of signs. Each part counts from 0.
pub data Spot { tablet: Size, line: Size, position: Size }

pub data Guess { spot: Spot, group: Group, words: Text }

pub type Gloss = blank | draft(Text) | ink(Text)

pub fn Gloss.words(self) -> Str {
  match self {
    :blank => ""
    :draft(words) | :ink(words) => words
  }
}

// The oldest guess is first.
pub type Notebook { pub readonly guesses: List<Guess> = [] }

pub fn Notebook.new() -> Notebook { Notebook {} }

pub fn Notebook.ink_at(self, spot: Spot) -> Text? {
  @guesses.last_where(guess => guess.spot == spot)?.words
}

pub fn Notebook.latest_for(self, group: Group) -> Guess? {
  @guesses.last_where(guess => guess.group == group)
}

// Returns what shows under a group at this spot.
pub fn Notebook.gloss(self, spot: Spot, group: Group) -> Gloss {
  if @ink_at(spot) is some(words) { :ink(words) } else { @draft(group) }
}

pub fn Notebook.draft(self, group: Group) -> Gloss {
  if @latest_for(group) is some(guess) { :draft(guess.words) } else { :blank }
}

pub fn Notebook.write(edit self, guess: Guess) {
  claim @gloss(guess.spot, guess.group) == :ink(guess.words)

  // **It spreads** to every spot that has the same group and no ink.
  claim every spot: Spot {
    if @ink_at(spot) is none { @gloss(spot, guess.group) == :draft(guess.words) }
  }

  // **Nothing else is lost,** and nothing else is inked.
  claim every other in (old self).guesses { other.spot == guess.spot or @guesses.has(other) }
  claim every kept in @guesses { kept == guess or (old self).guesses.has(kept) }
  claim every spot: Spot {
    spot == guess.spot or @ink_at(spot) == (old self).ink_at(spot)
  }

  @erase(guess.spot)
  @guesses.push(guess)
}

pub fn Notebook.erase(edit self, spot: Spot) {
  claim @ink_at(spot) is none
  claim @guesses == (old self).guesses.filter(guess => guess.spot != spot)
  claim every other: Spot { other == spot or @ink_at(other) == (old self).ink_at(other) }

  @guesses.retain(guess => guess.spot != spot)
}

// Rewrites all the ink for a group, for when she has changed her mind.
pub fn Notebook.revise(edit self, group: Group, words: Str) {
  claim @guesses.size == (old self).guesses.size
  claim every at, guess in (old self).guesses {
    @guesses[at].spot == guess.spot
      and @guesses[at].group == guess.group
      and @guesses[at].words == if guess.group == group { words } else { guess.words }
  }

  for edit guess in @guesses {
    if guess.group == group { guess.words = words }
  }
}
