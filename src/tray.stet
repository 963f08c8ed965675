// The tray of known groups, from which the player fills a gap. She finds one by her own word for
// it.
import unicode
import ./game { Game }
import ./script { Group }
import ./sense

// `index` is the chosen one of the groups that match the query.
pub data Tray { query: Text = "", index: Size = 0 }

// Her very words come first, then words that mean the same, and then words that contain the query.
// A group takes the place of the whole query, so each match has to account for all of it.
pub fn Tray.matches(self, current: Game) -> List<Group> {
  if @query.is_empty() { return current.vocabulary() }

  partial = containing(current, @query)
  alike = current.vocabulary().filter(group => sense.restates(words_for(current, group), @query))
  exact = alike.filter(group => unicode.equals_no_case(words_for(current, group), @query))
  Set.of(exact + alike.filter(group => partial.has(group)) + alike + partial).keys()
}

pub fn Tray.chosen(self, current: Game) -> Group? { @matches(current).get(@index) }

// Wraps around.
pub fn Tray.move(edit self, current: Game, step: Int) {
  count = @matches(current).size
  if count > 0 { @index = (@index + step).floor_mod(count) }
}

// Returns true if a space would end the word, because none of her phrases goes on from there.
pub fn Tray.is_whole_word(self, current: Game) -> Bool {
  if @query.is_blank() { return false }

  group = @chosen(current) else return false
  is_exact = sense.agree(words_for(current, group), @query)
  is_exact and containing(current, "{@query} ").is_empty()
}

fn containing(current: Game, text: Str) -> List<Group> {
  current.vocabulary().filter(group => {
    unicode.lower(words_for(current, group)).contains(unicode.lower(text))
  })
}

fn words_for(current: Game, group: Group) -> Text { current.notebook.draft(group).words() }
