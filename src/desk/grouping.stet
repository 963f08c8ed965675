// Tying and untying at the cursor, in an unspaced game.
part of desk

pub type TieChange = tie | untie

// The cursor stays with its group's first sign, and so does a half-typed guess.
pub fn Desk.change_ties(edit self, change: TieChange) {
  claim @game.has_same_work(old @game)
  claim if fails { identical(self, old self) }
  claim @has_same_gap_texts(old self)

  anchor = @game.anchor_of(@cursor) else fail Refusal.in_gap
  count = match change {
    :tie => @game.tie(@cursor)
    :untie => @game.untie(@cursor)
  }

  @cursor = @game.spot_of(anchor)
  if count > 0 {
    @notice = "{count.with_noun("guess is", "guesses are")} set aside. "
      + "A guess comes back when its signs are one group again."
  }

  // Keeping a blank guess would erase one that has just come back.
  if @open_guess is some(words) and words.is_blank() and @gloss() is :ink(_) { @open_guess = none }
}
