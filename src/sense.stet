// Makes what sense it can of the player's free text. It knows a little English, which is the same
// for every box, and nothing of the tablets' language.
import unicode
import ./terms { Goods, Person }

pub type Sense = number(Int) | goods(Goods) | person(Person) | from | to | total | less

const below_twenty: List<Text> = [
  "zero", "one", "two", "three", "four", "five", "six", "seven", "eight", "nine", "ten", "eleven",
  "twelve", "thirteen", "fourteen", "fifteen", "sixteen", "seventeen", "eighteen", "nineteen",
]

const tens_from_twenty: List<Text> = [
  "twenty", "thirty", "forty", "fifty", "sixty", "seventy", "eighty", "ninety",
]

table synonym(word: Str) -> Sense? {
  "from" or "by"                              => :from
  "to" or "for"                               => :to
  "total" or "sum" or "altogether" or "all"   => :total
  "less" or "minus" or "subtract" or "deduct" => :less
  "spoiled" or "spoilt" or "lost" or "loss" or "rubbish" => :less
  "grain"                                     => :goods(:barley)
  "fleece"                                    => :goods(:wool)
  "boatman"                                   => :person(:ferryman)
  else                                        => none
}

// A number has to be the whole text, apart from a question mark. Any other sense can be part of a
// phrase, such as "jars of oil", as long as the phrase has only one.
pub fn of(words: Str) -> Sense? {
  text = plain(words)
  if text == "-" { return :less }
  if number(text) is some(value) { return :number(value) }

  senses = Set.of(unicode.split_where(text, c => not unicode.is_letter(c)).filter_map(keyword))
  if senses.size == 1 { senses.keys()[0] } else { none }
}

// Returns true if two guesses say the same thing, as "4" and "Four?" do.
pub fn agree(a: Str, b: Str) -> Bool {
  a == b or (of(a) is some(it) and of(b) == it) or comparable(a) == comparable(b)
}

// Leaves out all that doesn't count when guesses are compared: case, question marks, extra spaces
// and how an accent is encoded. `of` doesn't use this, so "o?il" isn't taken as oil.
fn comparable(words: Str) -> Text {
  sure = unicode.split_where(words, c => c is '?' | '¿' | '؟' | '？').join("")
  unicode.name_key(unicode.words(sure).join(" "))
}

// Text to look for among her guesses. There may be hundreds of those, so it's made sense of once.
pub type Sought { text: Text, key: Text, meant: Sense?, is_one_term: Bool }

pub fn Sought.new(words: Str) -> Sought {
  text = plain(words)
  Sought { text, key: comparable(words), meant: of(words), is_one_term: is_one_term(text) }
}

// Returns true if a guess can take the place of the text with no word lost. They have to agree, and
// a phrase has to be part of the guess, since the words around its known word count for nothing in
// its sense.
pub fn Sought.is_restated_by(self, guess: Str) -> Bool {
  if guess.is_empty() { return false }
  if comparable(guess) == @key { return true }
  (@is_one_term or has_part(plain(guess), @text)) and @meant is not none and of(guess) == @meant
}

// Returns true if the guess has the same words, but is typed another way between its ends.
pub fn Sought.is_respelled_by(self, guess: Str) -> Bool {
  plain(guess) != @text and comparable(guess) == @key
}

// Returns true if the guess begins with the same words, and has more.
pub fn Sought.is_continued_by(self, guess: Str) -> Bool { comparable(guess).starts_with("{@key} ") }

// Returns true if the text is in the guess from the start of a word, though it may stop partway
// through one.
pub fn has_part(guess: Str, text: Str) -> Bool {
  // This rules out most guesses quickly.
  if not guess.contains(text) { return false }

  var is_word_start = true
  for (at, c) in unicode.char_indices(guess) {
    if is_word_start and guess.bytes[at..].starts_with(text) { return true }
    is_word_start = c.is_space() or unicode.is_punctuation_or_symbol(c)
  }

  false
}

// `number` would overlook a dash at either end, which may be a word of its own.
fn is_one_term(text: Str) -> Bool {
  if text == "-" or text.to_int() is not none or keyword(text) is not none { return true }
  number(text) is not none and text.trim_chars("-") == text
}

fn plain(words: Str) -> Text { unicode.lower(unicode.trim(words)).trim_chars("?").trim() }

fn keyword(word: Str) -> Sense? {
  if Goods.from_name(word) is some(goods) { return :goods(goods) }
  if Person.from_name(word) is some(person) { return :person(person) }
  synonym(word)
}

fn number(text: Str) -> Int? {
  if text.to_int() is some(value) { return value }

  match text.replace("-", " ").words().list() {
    ["dozen"] | ["a", "dozen"] => 12
    [word] => below_twenty.find(word) else tens(word)
    [first, second] => {
      units = try below_twenty.find(second)
      if 1 <= units <= 9 { (try tens(first)) + units } else { none }
    }
    else => none
  }
}

fn tens(word: Str) -> Int? { tens_from_twenty.find(word).map(index => 20 + 10 * index) }
