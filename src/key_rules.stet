// The rules that `keys.handle` is proved to keep. Each compares the desk before a key with the desk
// after it. They name the keys afresh, so that a slip in keys.stet can't change them too.
import extra/tui { Event }
import ./desk { Desk }
import ./places { Spot }

// The kinds of key

spec fn is_ctrl_e(event: Event) -> Bool { event is :key(:char('e'), :ctrl) }

spec fn is_ctrl_o(event: Event) -> Bool { event is :key(:char('o'), :ctrl) }

spec fn is_keeping(event: Event) -> Bool {
  is_ctrl_e(event) or event is :key(:enter | :left | :right | :up | :down | :tab, _)
}

spec fn is_erasing(event: Event) -> Bool {
  event is :key(:backspace | :delete | :escape, _) | :key(:char('h'), :ctrl)
}

spec fn is_tying(before: Desk, event: Event) -> Bool {
  before.game.is_unspaced and event is :key(:char('t' | 'u'), :ctrl)
}

spec fn is_taking_back(before: Desk, event: Event) -> Bool {
  is_ctrl_o(event) and before.page is :tablets and before.open_guess is none
}

spec fn is_asking(before: Desk, event: Event) -> Bool {
  before.page is :tablets and event is :key(:char('r'), :ctrl)
}

// Any of the game's own keys that neither types nor erases.
spec fn is_command(before: Desk, event: Event) -> Bool {
  is_keeping(event)
    or is_tying(before, event)
    or event is :key(:page_up | :page_down | :function(1), _)
    or event is :key(:char('f' | 'g' | 'o' | 'r'), :ctrl)
}

spec fn is_on_group(state: Desk) -> Bool { state.page is :tablets and state.group() is not none }

// The box

// **No key changes the box,** or takes a win away.
pub spec fn keeps_box_and_win(before: Desk, after: Desk) -> Bool {
  identical(after.game.box, before.game.box)
    and (before.game.key is none or after.game.key is not none)
}

// Guesses

// She never has a guess open in a gap, where it couldn't be kept. A new desk has none open.
pub spec fn types_only_under_a_group(before: Desk, after: Desk) -> Bool {
  if before.open_guess is none or not before.is_in_gap() {
    after.open_guess is none or not after.is_in_gap()
  }
}

// **Enter, an arrow, Tab or Ctrl-E keeps what she typed, and spreads it.**
pub spec fn spreads_kept_guess(before: Desk, event: Event, after: Desk) -> Bool {
  if before.page is :tablets and is_keeping(event) { after.has_spread_guess(before) }
}

// **Ctrl-E puts the words at the cursor under every copy of its group.**
pub spec fn uses_words_everywhere(before: Desk, event: Event, after: Desk) -> Bool {
  if is_on_group(before) and is_ctrl_e(event) {
    after.cursor == before.cursor
      and (before.open_guess is not none or after.gloss() == before.gloss())
      and every spot: Spot {
        if before.game.group_at(spot) == before.group()
            and after.game.gloss_at(spot) returns shown {
          shown.words() == after.gloss().words()
        }
      }
  }
}

// **Only Ctrl-O and the keys for ties change ink away from the cursor,** apart from Ctrl-E under
// copies of its group.
pub spec fn leaves_other_ink(before: Desk, event: Event, after: Desk) -> Bool {
  every spot: Spot {
    is_tying(before, event)
      or is_taking_back(before, event)
      or spot == before.cursor
      or (is_ctrl_e(event) and before.game.group_at(spot) == before.group())
      or after.game.ink_at(spot) == before.game.ink_at(spot)
  }
}

// **Only the game's own keys change ink, or end the guess that she's typing.**
pub spec fn types_without_inking(before: Desk, event: Event, after: Desk) -> Bool {
  if is_command(before, event) { return true }

  (event is :key(:delete, _) or identical(after.game.notebook, before.game.notebook))
    and if not is_erasing(event) and is_on_group(before) and before.open_guess is some(words) {
      after.cursor == before.cursor
        and after.open_guess is some(longer)
        and longer.starts_with(words)
    }
}

// An unused key doesn't close the tray or move her choice in it either.
pub spec fn leaves_typing_open(before: Desk, after: Desk) -> Bool {
  after.open_guess == before.open_guess and after.trays == before.trays
}

// Gaps and the verdict

// **Text stays in its gap,** unless she's there and erases it, or a group is pressed in for it.
// Only Ctrl-R does that in a gap where she isn't.
pub spec fn keeps_text_in_gaps(before: Desk, event: Event, after: Desk) -> Bool {
  every row: Size {
    after.has_kept_text(before, row)
      or (is_erasing(event) and before.is_in_gap_of(row))
      or (is_asking(before, event) and after.has_pressed_one(before, row))
  }
}

// **Ctrl-R wins with the missing text and no other text in a gap,** and not otherwise. If she left
// no text, the verdict is on just the groups that she had pressed in.
pub spec fn wins_with_missing_text(before: Desk, event: Event, after: Desk) -> Bool {
  is_right = after.game.box.is_mended_by(after.game.restoration, after.game.is_unspaced)
    and after.has_clear_gaps()
  is_asked = is_asking(before, event)
  (before.game.key is not none or (after.game.key is not none) == (is_asked and is_right))
    and if is_asked and before.has_clear_gaps() {
      after.has_clear_gaps() and after.game.restoration == before.game.restoration
    }
}

// **No try is counted while text waits in a gap.**
pub spec fn counts_no_try_while_text_waits(before: Desk, after: Desk) -> Bool {
  after.has_clear_gaps() or after.game.attempts == before.game.attempts
}

// Ties

// **Tying and untying lose no guess, pressed sign or text in a gap,** nor a half-typed guess. **No
// other key changes her ties, or a guess that's set aside.**
pub spec fn ties_without_loss(before: Desk, event: Event, after: Desk) -> Bool {
  if is_tying(before, event) {
    after.game.has_same_work(before.game)
      and after.has_same_gap_texts(before)
      and if before.open_guess is some(words) { words.is_blank() or after.open_guess == words }
  } else {
    identical(after.game.ties, before.game.ties)
      and after.game.notebook.has_kept_aside(before.game.notebook)
  }
}

// Taking back

// **Each key that changes her guesses or their order is noted as one change,** and no other is.
pub spec fn notes_each_change(before: Desk, event: Event, after: Desk) -> Bool {
  if is_ctrl_o(event) { return true }

  if is_tying(before, event) {
    after.changes == before.changes
  } else {
    after.has_noted_any_change(before)
  }
}

// **Ctrl-O takes back the latest change,** unless that would change a guess that's set aside.
pub spec fn takes_back_latest_change(before: Desk, event: Event, after: Desk) -> Bool {
  if not is_ctrl_o(event) { return true }

  if is_taking_back(before, event)
      and before.changes.last() is some(change)
      and before.game.notebook.has_all_aside_in(change.earlier.value) {
    after.is_back_before(change) and after.changes == before.changes[..before.changes.size - 1]
  } else {
    identical(after.game.notebook, before.game.notebook)
      and after.changes == before.changes
      and after.cursor == before.cursor
  }
}

// **Ctrl-O never changes a tie, a pressed sign, the count of tries or a win,** nor text in a gap.
// It does cancel a guess that's open.
pub spec fn takes_back_only_ink(before: Desk, event: Event, after: Desk) -> Bool {
  if is_ctrl_o(event) {
    identical(after.game.ties, before.game.ties)
      and after.game.restoration == before.game.restoration
      and after.game.attempts == before.game.attempts
      and identical(after.game.key, before.game.key)
      and after.has_same_gap_texts(before)
      and (before.page is not :tablets or after.open_guess is none)
  }
}
