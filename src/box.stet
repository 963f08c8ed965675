// A box of tablets. The tablets are public, but the language and the missing text are private to
// this module, and come out only in exchange for the right restoration.
import random
import ./archive { Archive, Record }
import ./language { Language, Word }
import ./receipt
import ./script { Group, Sign }
import ./tablet { Line, Restoration, Tablet }

pub const max_number = 999_999

pub type BoxNumber = Int where 1 <= it <= max_number

// What the player is told once she has won.
pub data Key { meanings: Map<Group, Text> }

pub type TabletBox {
  pub readonly number: BoxNumber,
  pub readonly intact: List<Tablet>,
  pub readonly broken: Tablet,
  missing: Restoration,
  key: Key,
}
  // **The ending can be written.** Each missing group can be copied from an intact tablet.
  claim every line in @missing {
    every group in line { is_attested(@intact, group) }
  }
  claim every whole in @intact { whole.is_intact() }

  // A line shows a gap just where something is missing.
  claim has_gaps_for(@broken, @missing)
  claim every line in @missing { has_signs(line) }
  claim @broken.has_no_empty_group() and every whole in @intact { whole.has_no_empty_group() }

  // **Every total is right,** when the signs on the clay are read with the one key to the box.
  claim every whole in @intact { @key.adds_up(text_of(whole)) }
  claim @key.adds_up(mended(@broken, @missing))

spec fn has_gaps_for(broken: Tablet, missing: Restoration) -> Bool {
  missing.size == broken.lines.size
    and every row, line in broken.lines { line.is_broken == (missing[row].size > 0) }
}

spec fn has_signs(groups: [Group]) -> Bool {
  every group in groups { group.size > 0 }
}

spec fn text_of(whole: Tablet) -> [[Group]] { whole.lines.map(line => line.groups) }

spec fn mended(broken: Tablet, missing: Restoration) -> [[Group]] {
  range_list(0, broken.lines.size).map(row => broken.lines[row].groups + (missing.get(row) else []))
}

// The number that a group means, or 0 if it's some other word.
spec fn Key.value(self, group: Group) -> Int {
  if @meanings.get(group) is some(text) { parsed_int(text) else 0 } else { 0 }
}

spec fn Key.worth(self, line: [Group]) -> Int { line.sum(group => @value(group)) }

spec fn Key.contribution(self, line: [Group]) -> Int {
  if line.any(group => @meanings.get(group) == "less") { -@worth(line) } else { @worth(line) }
}

// True if the key has every group, and the lines between the first and the last add up to the last.
spec fn Key.adds_up(self, lines: [[Group]]) -> Bool {
  lines.size >= 2
    and lines.all(line => line.all(group => @meanings.has(group)))
    and lines[1..lines.size - 1].sum(line => @contribution(line)) == @worth(lines[lines.size - 1])
}

fn is_attested(tablets: [Tablet], group: Group) -> Bool {
  tablets.any(whole => whole.lines.any(line => line.groups.has(group)))
}

// The same number always gives the same box.
pub fn TabletBox.new(number: BoxNumber) -> TabletBox {
  var rng = random.new(number)
  tongue = Language.invent(edit rng)
  records = Archive.invent(edit rng, tongue.numbers)
  intact = records.earlier.map(record => inscribe(tongue, record))
  (broken, missing) = break_corner(inscribe(tongue, records.last))

  if not intact.all(whole => whole.is_intact()) { panic("an earlier tablet is broken") }
  if not missing.all(line => line.all(group => is_attested(intact, group))) {
    panic("the ending needs a sign that's on no intact tablet")
  }

  TabletBox { number, intact, broken, missing, key: key_to(tongue) }
}

fn inscribe(tongue: Language, record: Record) -> Tablet {
  claim key_to(tongue).adds_up(text_of(result))
  claim every line in result.lines { has_signs(line.groups) }

  lines = record.receipt.wording(tongue).lines().map(words => spelled(tongue, words))
  Tablet { lines, clues: record.clues }
}

fn spelled(tongue: Language, words: [Word]) -> Line {
  spec key = key_to(tongue)
  claim every group in result.groups { key.meanings.has(group) }
  claim has_signs(result.groups)
  claim key.worth(result.groups) == receipt.worth(tongue.numbers, words)
  claim key.contribution(result.groups) == receipt.contribution(tongue.numbers, words)

  Line { groups: tongue.spell(words) }
}

fn key_to(tongue: Language) -> Key {
  claim every word, group in tongue.lexicon {
    result.meanings.has(group)
      and result.value(group) == receipt.word_worth(tongue.numbers, word)
      and (result.meanings.get(group) == "less") == (word is :less)
  }

  Key { meanings: tongue.meanings() }
}

// Breaks off the heading, the last group of the first entry and all of the second. The first entry
// keeps enough to show which of the note's two finds it is.
fn break_corner(take whole: Tablet) -> (Tablet, Restoration) {
  // **The missing text is just what broke off.**
  claim mended(result.0, result.1) == text_of(old whole)
  claim has_gaps_for(result.0, result.1)
  claim if every line in (old whole).lines { has_signs(line.groups) } {
    result.0.has_no_empty_group() and every line in result.1 { has_signs(line) }
  }

  var missing = Restoration()
  for index, edit line in whole.lines {
    kept = match index {
      0 | 2 => 0
      1 => line.groups.size - 1
      else => line.groups.size
    }

    line.is_broken = kept < line.groups.size
    missing.push(line.groups.split_off(kept))
  }

  (whole, missing)
}

// Returns every tablet, with the broken one last.
pub fn TabletBox.tablets(self) -> List<Tablet> { @intact + [@broken] }

// True of the missing text. In an unspaced game, it doesn't matter how its signs are grouped.
pub spec fn TabletBox.is_mended_by(self, restoration: Restoration, is_unspaced: Bool) -> Bool {
  if is_unspaced { tablet.has_same_signs(restoration, @missing) } else { restoration == @missing }
}

pub fn TabletBox.judge(self, restoration: Restoration, is_unspaced: Bool = false) -> Key? {
  // **Only the missing text wins, and it always does.**
  claim (result is not none) == @is_mended_by(restoration, is_unspaced)
  claim if result is some(key) { identical(key, @key) }

  is_right = if is_unspaced {
    restoration.map(groups => groups.flatten()) == @missing.map(groups => groups.flatten())
  } else {
    restoration == @missing
  }

  if is_right { @key } else { none }
}

// Reads a run of the scribes' words aloud. No word is the start of another, so it needs no spaces.
pub fn Key.read_out(self, signs: [Sign]) -> Text {
  var meanings = List<Text>(), at = 0
  while at < signs.size {
    word = @meanings.keys().first_where(known => signs[at..].starts_with(known))
      else panic("the key has every word")
    meanings.push(@meanings[word])
    at += word.size
  }

  meanings.join(" ")
}
