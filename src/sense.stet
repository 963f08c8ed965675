// Makes what sense it can of the player's free text. It knows a little English, which is the same
// for every box, and nothing of the tablets' language.
import unicode
import ./terms { Goods, Person }

pub type Sense = number(Int) | goods(Goods) | person(Person) | from | to | total | less

const below_twenty: List<Text> = [
  "zero", "one", "two", "three", "four", "five", "six", "seven", "eight", "nine", "ten", "eleven",
  "twelve", "thirteen", "fourteen", "fifteen", "sixteen", "seventeen", "eighteen", "nineteen",
]

const tens_from_twenty: List<Text> = [
  "twenty", "thirty", "forty", "fifty", "sixty", "seventy", "eighty", "ninety",
]

table synonym(word: Str) -> Sense? {
  "from" or "by"                              => :from
  "to" or "for"                               => :to
  "total" or "sum" or "altogether" or "all"   => :total
  "less" or "minus" or "subtract" or "deduct" => :less
  "spoiled" or "spoilt" or "lost" or "loss" or "rubbish" => :less
  "grain"                                     => :goods(:barley)
  "fleece"                                    => :goods(:wool)
  "boatman"                                   => :person(:ferryman)
  else                                        => none
}

// A number has to be the whole text, apart from a question mark. Any other sense can be part of a
// phrase, such as "jars of oil", as long as the phrase has only one.
pub fn of(words: Str) -> Sense? {
  text = bare(words)
  if text == "-" { return :less }
  if number(text) is some(value) { return :number(value) }

  senses = Set.of(unicode.split_where(text, c => not unicode.is_letter(c)).filter_map(keyword))
  if senses.size == 1 { senses.keys()[0] } else { none }
}

// Leaves out what the curator overlooks: case, and spaces and question marks at the ends.
pub fn bare(words: Str) -> Text { unicode.lower(unicode.trim(words)).trim_chars("?").trim() }

// True if bare text is just a number or one known word, so that its sense leaves none of it out.
pub fn is_one_term(text: Str) -> Bool {
  if text == "-" or text.to_int() is not none or keyword(text) is not none { return true }

  // `number` would overlook a dash at either end, which may be a word of its own.
  number(text) is not none and text.trim_chars("-") == text
}

fn keyword(word: Str) -> Sense? {
  if Goods.from_name(word) is some(goods) { return :goods(goods) }
  if Person.from_name(word) is some(person) { return :person(person) }
  synonym(word)
}

fn number(text: Str) -> Int? {
  if text.to_int() is some(value) { return value }

  match text.replace("-", " ").words().list() {
    ["dozen"] | ["a", "dozen"] => 12
    [word] => below_twenty.find(word) else tens(word)
    [first, second] => {
      units = try below_twenty.find(second)
      if 1 <= units <= 9 { (try tens(first)) + units } else { none }
    }
    else => none
  }
}

fn tens(word: Str) -> Int? { tens_from_twenty.find(word).map(index => 20 + 10 * index) }
