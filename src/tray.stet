// The tray of known groups, from which the player fills a gap. She finds one by her own word for
// it.
import unicode
import ./game { Game }
import ./notebook { Guess }
import ./script { Group }
import ./sense { Sought }

// `index` is the chosen one of the groups that match the query.
pub data Tray { query: Text = "", index: Size = 0 }

// Any guess that's in ink finds its group. Latest guesses that match as a whole come first, then
// older ones that do, and then guesses that only contain the query. A group takes the place of the
// whole query, so each match has to account for all of it.
pub fn Tray.matches(self, current: Game) -> List<Group> {
  if @query.is_empty() { return current.vocabulary() }

  inked = ink(current)
  sought = Sought(@query)
  alike = restating(inked, sought)
  exact = alike.filter(guess => unicode.equals_no_case(guess.words, @query))
  respelled = alike.filter(guess => sought.is_respelled_by(guess.words))
  whole = exact + respelled + containing(alike, @query) + alike
  latest = whole.filter(guess => current.notebook.latest_for(guess.group) == guess)
  Set.of((latest + whole + containing(inked, @query)).map(guess => guess.group)).keys()
}

pub fn Tray.chosen(self, current: Game) -> Group? { @matches(current).get(@index) }

// Wraps around.
pub fn Tray.move(edit self, current: Game, step: Int) {
  count = @matches(current).size
  if count > 0 { @index = (@index + step).floor_mod(count) }
}

// Returns true if a space would end the word, because none of her phrases goes on from there.
pub fn Tray.is_whole_word(self, current: Game) -> Bool {
  if @query.is_blank() { return false }

  group = @chosen(current) else return false
  inked = ink(current)
  sought = Sought(@query)
  if not restating(inked, sought).any(guess => guess.group == group) { return false }

  // Once she has closed the word with a space or a ?, only a phrase that has that too goes on.
  is_closed = @query.ends_with(" ") or @query.ends_with("?")
  is_begun = not is_closed and inked.any(guess => sought.is_continued_by(guess.words))
  not is_begun and containing(inked, "{@query} ").is_empty()
}

// Returns the guesses that aren't set aside, in the order of their groups in the tray.
fn ink(current: Game) -> List<Guess> {
  guesses = current.notebook.guesses
  current.vocabulary().flat_map(group => guesses.filter(guess => guess.is_for(group)))
}

fn restating(guesses: [Guess], sought: Sought) -> List<Guess> {
  guesses.filter(guess => sought.is_restated_by(guess.words))
}

fn containing(guesses: [Guess], text: Str) -> List<Guess> {
  wanted = unicode.lower(text)
  guesses.filter(guess => sense.has_part(unicode.lower(guess.words), wanted))
}
