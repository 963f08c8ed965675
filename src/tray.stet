// The tray of known groups, from which the player fills a gap. She finds one by her own word for
// it.
import ./game { Game }
import ./notebook { Notebook }
import ./script { Group }
import ./search { Fit, Sought }

// `query` is the text in the gap, and `index` is the highlighted one of the groups that match it.
pub data Tray { query: Text = "", index: Size = 0 }

// What found a group, from best to worst.
type Tier = latest_guess | older_guess | part_of_a_guess

data Match { group: Group, tier: Tier, fit: Fit }

// The tray goes by the tier, and within that by the fit.
fn Match.rank(self) -> (Int, Int) { (Int(@tier), Int(@fit)) }

// Groups of the same rank stay in the order that they first appear on the tablets.
fn ranked_matches(current: Game, sought: Sought) -> List<Match> {
  var matches =
    current.vocabulary().filter_map(group => best_match(current.notebook, group, sought))
  matches.sort_by(found => found.rank())
  matches
}

// Any guess that's in ink finds its group.
fn best_match(book: Notebook, group: Group, sought: Sought) -> Match? {
  guesses = book.guesses.filter(guess => guess.is_for(group))
  var matches = List<Match>()
  for at, guess in guesses {
    fit = sought.fit(guess.words) else continue
    matches.push(Match { group, tier: tier_of(fit, at == guesses.size - 1), fit })
  }

  matches.min_by(found => found.rank())
}

table tier_of(fit: Fit, is_latest: Bool) -> Tier {
  :part | _     => :part_of_a_guess
  _     | true  => :latest_guess
  _     | false => :older_guess
}

// Returns the groups in the order that the tray lists them.
pub fn Tray.matches(self, current: Game) -> List<Group> {
  if @query.is_empty() { return current.vocabulary() }
  ranked_matches(current, Sought(@query)).map(found => found.group)
}

pub fn Tray.chosen(self, current: Game) -> Group? { @matches(current).get(@index) }

// Wraps around.
pub fn Tray.move(edit self, current: Game, step: Int) {
  count = @matches(current).size
  if count > 0 { @index = (@index + step).floor_mod(count) }
}

// True if a space would press the highlighted group in. The text has to restate a guess for it, and
// none of her phrases may go on from there.
pub fn Tray.is_whole_word(self, current: Game) -> Bool {
  if @query.is_blank() { return false }

  sought = Sought(@query)
  chosen = ranked_matches(current, sought).get(@index) else return false
  chosen.tier is not :part_of_a_guess
    and current.notebook.guesses.all(
      guess => guess.is_set_aside or not sought.goes_on_in(guess.words)
    )
}
