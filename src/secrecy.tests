// These tests type the same keys into two games that differ only in what she mustn't be told.
import ./box { BoxNumber }
import ./game { Game }
import ./harness {
  Press, any_keys, ctrl_f, ctrl_g, ctrl_r, ctrl_t, ctrl_u, down, escape, f1, left, right, shift_tab,
  sit_down, sit_unspaced, sit_with_right_reading, up,
}
import ./save

type Progress = untouched | read | restored_blind | restored | one_short

// Types the same keys in two games that differ only in their answers. The claims cover `judge`, but
// this also notices any other way in which the answer might get out.
fn expect_answer_hidden(number: BoxNumber, progress: Progress, keys_typed: [Text]) {
  var real = sit_with_right_reading(number), twin = sit_down()
  if progress is :untouched | :restored_blind { real.state.game = Game.new(number) }
  if progress is not :untouched | :read { game.press_answer(edit real.state.game) }
  if progress is :one_short { real.state.game.smooth(2) }
  twin.state.game = game.with_other_answer(real.state.game)

  for typed in keys_typed {
    real.session.send_keys(typed, uses_alt: false)
    twin.session.send_keys(typed, uses_alt: false)
    (seen, twin_seen) = (real.frame(), twin.frame())
    if real.state.game.key is not none {
      expect typed == ctrl_r
      return
    }

    expect seen.runs() == twin_seen.runs()
    expect save.encode(real.state) == save.encode(twin.state)
  }
}

test "until she wins, no page or tablet depends on the answer, and nor does a no" {
  pages_and_tray: List<Text> = [ctrl_g, "\r", f1, "\r", "\r", escape, down, down, down, ctrl_r]
  expect_answer_hidden(1, each(Progress.all), List.filled(10, "\t") + pages_and_tray)
}

test "no keys in any box show anything that depends on the answer" (
  number: BoxNumber,
  progress: Progress,
  presses: List<Press>,
) {
  typed = presses.first_items(8).map(press => "{press.keys}")
  expect_answer_hidden(number, progress, [shift_tab] + typed)
}

// Types the same keys in two games that differ only in where the scribes' words end.
fn expect_word_ends_hidden(number: BoxNumber, keys_typed: [Text]) {
  var real = sit_unspaced(number), twin = sit_down()
  twin.state.game = game.with_other_words(real.state.game)
  for typed in keys_typed {
    _ = real.after(typed)
    _ = twin.after(typed)
    expect real.frame().runs() == twin.frame().runs()
    expect save.encode(real.state) == save.encode(twin.state)
  }
}

test "until she wins, no page, tablet or file depends on where the words end, and nor does a no" {
  tour = List.filled(10, down + right + ctrl_t + "x" + down + "\t")
  gaps: List<Text> = ["\r", "\r", down, "\r\r", down, "x ", ctrl_r, up, left, ctrl_t, ctrl_u]
  expect_word_ends_hidden(1, tour + gaps + [ctrl_f, ctrl_g, right, "\r", "?"])
}

test "no keys in any box show anything that depends on where the words end" (
  number: BoxNumber,
  seed: Int,
) {
  expect_word_ends_hidden(number, any_keys(seed).first_items(16))
}
