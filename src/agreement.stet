// Decides whether two of the player's guesses say the same thing.
import unicode
import ./sense

// True if they mean the same, as "4" and "Four?" do, or have the same words.
pub fn agree(a: Str, b: Str) -> Bool {
  a == b or (sense.of(a) is some(it) and sense.of(b) == it) or comparable(a) == comparable(b)
}

// Leaves out all that doesn't count when guesses are compared: case, question marks, extra spaces
// and how an accent is encoded. `sense.of` doesn't use this, so "o?il" isn't taken as oil.
pub fn comparable(words: Str) -> Text {
  sure = unicode.split_where(words, c => c is '?' | '¿' | '؟' | '？').join("")
  unicode.name_key(unicode.words(sure).join(" "))
}
