// One game: a box, and the player's work on it. This module knows nothing about the screen.
import unicode
import ./box { BoxNumber, Key, TabletBox }
import ./notebook { Gloss, Guess, Notebook }
import ./places { Anchor, Spot }
import ./reading { Reading }
import ./script { Group, signs_of }
import ./tablet { Line, Restoration, Tablet }
import ./ties { Tie }

// How many signs the clay has room for. No scribe's line is longer.
const max_line_signs = 9

pub type Game {
  pub readonly box: TabletBox,
  pub readonly is_unspaced: Bool,
  pub readonly ties: Set<Tie>,
  // Every tablet, in the groups that she sees. The box's own show where the scribes' words end.
  pub readonly tablets: List<Tablet>,
  pub readonly notebook: Notebook,
  pub readonly restoration: Restoration,
  pub readonly attempts: Size,
  // She has this once she has won.
  pub readonly key: Key? = none,
}
  // **The language stays fixed,** and so do the tablets, whatever she does.
  claim every method {
    identical(@box, old @box) and @is_unspaced == old @is_unspaced
  }
  claim @tablets == shown_tablets(@box, @is_unspaced, @ties)

  // No group is empty, so no two begin at the same sign.
  claim every whole in @tablets { whole.has_no_empty_group() }

  // **A game is won only by the missing text.**
  claim @key is none or @box.is_mended_by(@restoration, @is_unspaced)
  claim every method { old @key is none or @key is not none }

  // **Her ties alone make the groups,** on the clay and in the gaps, and no round sign is tied.
  claim every tie in @ties { not tie.first.is_round and not tie.second.is_round }
  claim if @is_unspaced {
    every whole in @tablets {
      every line in whole.lines { ties.follow(line.groups, @ties) }
    }
  }
  claim if @is_unspaced {
    every groups in @restoration { ties.follow(groups, @ties) }
  }

  // **A guess is set aside just when its signs aren't exactly one group.**
  claim every guess in @notebook.guesses { guess.is_placed_on(@tablets) }
  claim every guess in @notebook.guesses {
    if @is_unspaced { guess.group.size > 0 } else { not guess.is_set_aside }
  }

  // Any other guess is for the group that begins at its anchor.
  claim every guess in @notebook.guesses {
    guess.is_set_aside or every spot: Spot {
      if places.group_at(@tablets, spot) is some(group)
          and guess.anchor.is_start_of(@tablets, spot) {
        group == guess.group
      }
    }
  }

pub table Refusal | message: LogLine {
  no_group        | "There's no group of signs there."
  no_gap          | "Nothing is missing from that line."
  unattested      | "Those signs aren't on any intact tablet."
  no_room         | "There's no room on the clay for that."
  unfinished      | "Every gap in the last tablet needs some signs first."
  already_won     | "The tablet is already restored."
  spaced          | "Signs can be tied only in an unspaced game."
  in_gap          | "Signs can't be tied or untied in a gap."
  round_sign      | "Round signs can't be tied."
  end_of_line     | "A group can't cross the end of a line."
  edge_of_break   | "A group can't cross the edge of the break."
  no_ties         | "This group is only one sign, so it has no ties to undo."
}

pub Refusal is Shown {
  fn text(self) -> LogLine { "{@message}" }
}

// The refusal to change the guess that's set aside here.
pub data StillAside { anchor: Anchor }

pub StillAside is Shown {
  fn text(self) -> Text {
    "That would change a guess that's set aside, in line {@anchor.line + 1} of tablet "
      + "{@anchor.tablet + 1}. Make its signs one group again first."
  }
}

pub fn Game.new(number: BoxNumber, attempts: Size = 0, is_unspaced: Bool = false) -> Game {
  opened = TabletBox.new(number)
  Game {
    box: opened,
    is_unspaced,
    ties: Set(),
    tablets: shown_tablets(opened, is_unspaced, Set()),
    notebook: Notebook.new(),
    restoration: opened.broken.lines.map(_ => List<Group>()),
    attempts,
  }
}

fn shown_tablets(opened: TabletBox, is_unspaced: Bool, tied: Set<Tie>) -> List<Tablet> {
  // **She sees the scribes' signs,** and in an ordinary game their groups too.
  spec written = opened.tablets()
  claim is_unspaced or result == written
  claim result.size == written.size
  claim every index, whole in written {
    result[index].lines.size == whole.lines.size and every row, line in whole.lines {
      signs_of(result[index].lines[row].groups) == signs_of(line.groups)
    }
  }

  if is_unspaced { ties.regroup(opened.tablets(), tied) } else { opened.tablets() }
}

pub fn Game.readings(self) -> List<Reading> {
  // **The screen and the warnings get each group where it stands, with her guess.**
  claim every spot: Spot {
    if @group_at(spot) is some(group) {
      cell = result[spot.tablet].lines[spot.line].cells[spot.position]
      cell.spot == spot and cell.group == group and cell.gloss == @gloss_at(spot)
    }
  }

  claim every read_as in result {
    every line in read_as.lines {
      every cell in line.cells { reading.is_faithful(cell, @tablets, @notebook) }
    }
  }

  reading.read_all(@tablets, @notebook, @restoration)
}

// Returns each group that the surviving signs make.
pub fn Game.vocabulary(self) -> List<Group> {
  claim if @is_unspaced {
    every group in result { group.size > 0 }
  }

  tablet.distinct_groups(@tablets)
}

pub fn Game.line_at(self, spot: Spot) -> read Line { @tablets[spot.tablet].lines[spot.line] }

// Returns none in a gap.
pub fn Game.group_at(self, spot: Spot) -> Group? { places.group_at(@tablets, spot) }

pub fn Game.anchor_of(self, spot: Spot) -> Anchor? { places.anchor_of(@tablets, spot) }

pub fn Game.spot_of(self, anchor: Anchor) -> Spot { places.spot_of(@tablets, anchor) }

pub fn Game.ink_at(self, spot: Spot) -> Text? { @notebook.ink_at(try @anchor_of(spot)) }

// Returns what shows under the group at a spot.
pub fn Game.gloss_at(self, spot: Spot) -> Gloss {
  if @group_at(spot) is some(group) { @notebook.gloss(@anchor_of(spot), group) } else { :blank }
}

// True if these words are in ink at the spot, and a draft under each copy of its group without ink.
pub spec fn Game.has_spread(self, spot: Spot, words: Str) -> Bool {
  @gloss_at(spot) is :ink(inked) and inked == words and every other: Spot {
    if @group_at(other) == @group_at(spot) and @ink_at(other) is none {
      if @gloss_at(other) returns shown { shown is :draft(drafted) and drafted == words }
    }
  }
}

// Writing nothing erases what was there.
pub fn Game.write(edit self, spot: Spot, words: Str) {
  claim fails == (@group_at(spot) is none)
  claim if fails { identical(self, old self) }
  claim identical(self, Game { ..old self, notebook: @notebook })
  claim @notebook.has_kept_aside(old @notebook)

  // **Her guess spreads,** and all her other ink stays as it was.
  claim if succeeds and not unicode.trim(words).is_empty() {
    @has_spread(spot, unicode.trim(words))
  }

  claim if succeeds and unicode.trim(words).is_empty() { @ink_at(spot) is none }
  claim every other: Spot { other == spot or @ink_at(other) == (old self).ink_at(other) }

  (some(group), some(anchor)) = (@group_at(spot), @anchor_of(spot)) else fail Refusal.no_group
  proof places.anchors_differ(@tablets, spot, anchor)
  trimmed = unicode.trim(words)
  if trimmed.is_empty() { return @notebook.erase(anchor) }
  @notebook.write(Guess { anchor, group, words: trimmed })
}

// Makes what shows at this spot her reading of that group on every tablet.
pub fn Game.use_everywhere(edit self, spot: Spot) {
  claim fails == (@group_at(spot) is none)
  claim identical(self, Game { ..old self, notebook: @notebook })
  claim @notebook.has_kept_aside(old @notebook)

  // **Every copy shows those words,** and no other group changes.
  claim every other: Spot {
    if @gloss_at(other) returns shown and (old self).gloss_at(other) returns earlier {
      if @group_at(other) == @group_at(spot) {
        shown.words() == (old self).gloss_at(spot).words()
      } else {
        shown == earlier
      }
    }
  }

  // No ink is added or lost.
  claim every other: Spot {
    (@ink_at(other) is none) == ((old self).ink_at(other) is none)
  }

  group = @group_at(spot) else fail Refusal.no_group
  gloss = @gloss_at(spot)
  if gloss is not :blank { @notebook.revise(group, gloss.words()) }
}

// Goes back to a notebook that she had earlier in this game, whatever her ties were then.
pub fn Game.put_back(edit self, take earlier: Notebook) {
  claim identical(self, Game { ..old self, notebook: @notebook })
  claim if fails { identical(self, old self) } else { @notebook.has_same_guesses(old earlier) }

  // **It's refused just when a guess that's set aside would change.**
  claim succeeds == (old @notebook).has_all_aside_in(old earlier)
  claim @notebook.has_kept_aside(old @notebook)

  _ = earlier.lay_on(@tablets)
  if earlier.guesses.any(
    guess => guess.group.is_empty() or (guess.is_set_aside and not @is_unspaced)
  ) {
    panic("that notebook is from another game")
  }

  if @notebook.aside_missing_from(earlier) is some(guess) {
    fail StillAside { anchor: guess.anchor }
  }

  @notebook = earlier
}

spec fn Game.group_after(self, spot: Spot) -> Group? {
  whole = try @tablets.get(spot.tablet)
  (try whole.lines.get(spot.line)).groups.get(spot.position + 1)
}

// True if she has the same guesses and the same pressed signs, however they're grouped.
pub spec fn Game.has_same_work(self, before: Game) -> Bool {
  @notebook.has_same_guesses(before.notebook)
    and tablet.has_same_signs(@restoration, before.restoration)
    and @attempts == before.attempts
    and identical(@key, before.key)
}

// Ties the last sign of a group to the next on its line, and returns how many guesses that set
// aside.
pub fn Game.tie(edit self, spot: Spot) -> Size {
  claim @has_same_work(old self)
  claim if fails { identical(self, old self) }

  // **It adds just that tie,** whenever the line has a next sign and neither is round.
  claim match ((old self).group_at(spot), (old self).group_after(spot)) {
    (some(left), some(right))
      if @is_unspaced and not script.is_numeral(left) and not script.is_numeral(right) => succeeds
        and every tie: Tie {
          @ties.has(tie)
            == ((old @ties).has(tie) or (left.last() == tie.first and right.first() == tie.second))
        }
    else => fails
  }

  group = @group_at(spot) else fail Refusal.in_gap
  line = @line_at(spot)
  next = line.groups.get(spot.position + 1)
    else fail if line.is_broken { Refusal.edge_of_break } else { Refusal.end_of_line }
  if script.is_numeral(group) or script.is_numeral(next) { fail Refusal.round_sign }

  var tied = copy @ties
  tied.add(Tie { first: group[group.size - 1], second: next[0] })
  @regroup(tied)
}

// Undoes each tie within a group, and returns how many guesses that set aside.
pub fn Game.untie(edit self, spot: Spot) -> Size {
  claim @has_same_work(old self)
  claim if fails { identical(self, old self) }

  // **It undoes just the ties within that group,** whenever there are some.
  claim match (old self).group_at(spot) {
    some(joined) if @is_unspaced and joined.size > 1 => succeeds and every tie: Tie {
      @ties.has(tie) == ((old @ties).has(tie) and not tie.is_within(joined))
    }
    else => fails
  }

  group = @group_at(spot) else fail Refusal.in_gap
  if group.size == 1 { fail Refusal.no_ties }

  var tied = copy @ties
  tied.retain(tie => not tie.is_within(group))
  @regroup(tied)
}

fn Game.regroup(edit self, take tied: Set<Tie>) -> Size {
  proved require every tie in tied { not tie.first.is_round and not tie.second.is_round }

  claim @has_same_work(old self)
  claim fails == (not @is_unspaced)
  claim if fails { identical(self, old self) } else { identical(@ties, old tied) }

  if not @is_unspaced { fail Refusal.spaced }

  @ties = tied
  @tablets = shown_tablets(@box, @is_unspaced, @ties)
  @restoration = @restoration.map(groups => ties.divide(groups.flatten(), @ties))
  @notebook.lay_on(@tablets)
}

// Adds a group to the end of a broken line. Her ties may join it to the one that she pressed
// before.
pub fn Game.press(edit self, row: Size, group: Group) {
  claim identical(@notebook, old @notebook) and identical(@key, old @key)
  claim if succeeds and not @is_unspaced { @restoration[row] == (old @restoration)[row] + [group] }
  claim if succeeds and @is_unspaced {
    group.size > 0 and signs_of(@restoration[row]) == signs_of((old @restoration)[row]) + group
  }

  claim if fails { identical(self, old self) }
  claim every other: Size {
    other == row or @restoration.get(other) == (old @restoration).get(other)
  }

  if @key is not none { fail Refusal.already_won }
  line = @box.broken.lines.get(row) else fail Refusal.no_gap
  if not line.is_broken { fail Refusal.no_gap }
  if not @vocabulary().has(group) { fail Refusal.unattested }

  signs = (line.groups + @restoration[row]).sum(pressed => pressed.size)
  if signs + group.size > max_line_signs { fail Refusal.no_room }
  @restoration[row].push(group)
  if @is_unspaced {
    @restoration[row] = ties.divide(@restoration[row].flatten(), @ties)
  }
}

// Takes back the last group in a gap, if there's one.
pub fn Game.smooth(edit self, row: Size) {
  claim identical(@notebook, old @notebook) and identical(@key, old @key)

  if @key is not none { fail Refusal.already_won }
  edit groups = @restoration.get(row) else fail Refusal.no_gap
  _ = groups.pop()
}

fn Game.has_empty_gap(self) -> Bool {
  for row, line in @box.broken.lines {
    if line.is_broken and @restoration[row].is_empty() { return true }
  }

  false
}

// Asks for the verdict, which doesn't say what was wrong.
pub fn Game.submit(edit self) {
  claim identical(@restoration, old @restoration)
  claim succeeds == (old @key is none and not (old self).has_empty_gap())
  claim if succeeds {
    (@key is not none) == @box.is_mended_by(@restoration, @is_unspaced)
  }

  // **The missing text is never turned away.**
  claim if @box.is_mended_by(@restoration, @is_unspaced) { @key is not none }

  if @key is not none { fail Refusal.already_won }
  if @has_empty_gap() { fail Refusal.unfinished }

  @attempts += 1
  @key = @box.judge(@restoration, @is_unspaced)
}
