// Compares the text in a gap with one of the player's guesses.
import unicode
import ./agreement { comparable }
import ./sense { Sense, bare }

// How a guess fits the text, from best to worst. The examples are for the text "oil". In all but
// the last, the guess restates the text as a whole.
pub type Fit =
  | same_text   // "OIL", which differs only in case
  | respelled   // "o?il", which has the same words, typed another way between its ends
  | containing  // "jars of oil" or "Oil?", which says the same and has the text in it
  | synonym     // any other that says the same, as "fleece" does for "wool"
  | part        // "oily rag", which only has the text in it

// The text, evened out as each rule needs it. There may be hundreds of guesses to compare it with,
// so that's done once.
pub type Sought {
  typed: Text,
  // A part of a guess has to be typed as it's written, apart from case.
  lowered: Text,
  // The same words may differ in all that's ignored when two guesses are compared.
  comparable: Text,
  // A meaning goes by what the curator reads.
  bare: Text,
  meant: Sense?,
  is_one_term: Bool,
}

pub fn Sought.new(typed: Str) -> Sought {
  text = bare(typed)
  Sought {
    typed,
    lowered: unicode.lower(typed),
    comparable: comparable(typed),
    bare: text,
    meant: sense.of(typed),
    is_one_term: sense.is_one_term(text),
  }
}

// A group takes the place of all the text, so a guess fits only if it accounts for all of it.
pub fn Sought.fit(self, guess: Str) -> Fit? {
  if guess.is_empty() { return none }

  has_same_words = comparable(guess) == @comparable
  if not has_same_words and not @has_same_meaning(guess) {
    return if @is_part_of(guess) { :part } else { none }
  }

  if unicode.equals_no_case(guess, @typed) { return :same_text }
  if has_same_words and bare(guess) != @bare { return :respelled }
  if @is_part_of(guess) { :containing } else { :synonym }
}

// A phrase also has to be in the guess, since the words around its known word count for nothing in
// its sense, and would be lost.
fn Sought.has_same_meaning(self, guess: Str) -> Bool {
  @meant is not none
    and (@is_one_term or has_part(bare(guess), @bare))
    and sense.of(guess) == @meant
}

fn Sought.is_part_of(self, guess: Str) -> Bool { has_part(unicode.lower(guess), @lowered) }

// True if the guess has the text and then more words. As with `fit`, the text may be a part of the
// guess as it's written, or else the same words as its first.
pub fn Sought.goes_on_in(self, guess: Str) -> Bool {
  has_part(unicode.lower(guess), "{@lowered} ") or @has_first_words_of(guess)
}

// A space or a ? after her last word says that she has finished. `comparable` would overlook it.
fn Sought.has_first_words_of(self, guess: Str) -> Bool {
  if @typed.ends_with(" ") or @typed.ends_with("?") { return false }
  comparable(guess).starts_with("{@comparable} ")
}

// Returns true if the text is in the guess from the start of a word, though it may stop partway
// through one.
fn has_part(guess: Str, text: Str) -> Bool {
  // This rules out most guesses quickly.
  if not guess.contains(text) { return false }

  var is_word_start = true
  for (at, c) in unicode.char_indices(guess) {
    if is_word_start and guess.bytes[at..].starts_with(text) { return true }
    is_word_start = c.is_space() or unicode.is_punctuation_or_symbol(c)
  }

  false
}
