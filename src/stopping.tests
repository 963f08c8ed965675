// These tests stop a sitting in every way, and check what she's asked and what the file then has.
import server/scenarios { becomes_true, start_command }
import ./harness { Press, backspace, ctrl_c, ctrl_q, ctrl_t, escape }
import ./machine {
  Departure, depart, desk_after, press, saved_file, saved_words, screen_of, start_box_1, type_each,
  with_rival_ink,
}
import ./main
import ./save

test "a game with no file knows that it isn't kept" with scenarios {
  scenarios.run(main.main, autostart: false, () => {
    app = start_command("", has_terminal: true)
    press(app, "\roil" + ctrl_q, "lose your guesses?")
    app.type_text("y")
    expect app.wait_for_exit(2s) == 0
  })
}

test "Ctrl-C ends a game with no file, and doesn't ask" with scenarios {
  scenarios.run(main.main, autostart: false, () => {
    app = start_command("", has_terminal: true)
    press(app, "\roil\r", "You wrote “oil”")
    app.type_text(ctrl_c)
    expect app.wait_for_exit(2s) == 130
  })
}

const lose_typing = "Quit, and lose what you're typing?"

test "Ctrl-Q asks before it drops a slip over her ink, and the ink stays" with scenarios {
  (slip, mended) = each(("x", "xy"), (backspace.repeat(2), "y"))
  plays_on = each(false, true)
  scenarios.run(main.main, autostart: false, () => {
    app = start_command("game.json --box 1", has_terminal: true)
    press(app, "\rto\r" + slip + ctrl_q, lose_typing)
    press(app, escape, "Enter or an arrow keeps it")
    expect becomes_true(2s, () => not screen_of(app).contains(lose_typing))
    if plays_on {
      app.type_text("y\r" + ctrl_q)
    } else {
      press(app, ctrl_q, lose_typing)
      app.type_text("y")
    }

    expect app.wait_for_exit(2s) == 0
    expect saved_words() == [if plays_on { mended } else { "to" }]
  })
}

test "no other way of stopping asks, or lets the slip replace her ink" with scenarios {
  slip = each("x", backspace.repeat(2))
  departure = each(Departure.interrupt, :hang_up, :close, :terminate)
  scenarios.run(main.main, autostart: false, () => {
    app = start_command("game.json --box 1", has_terminal: true)
    press(app, "\rto\r" + slip, "Enter or an arrow keeps it")
    depart(app, departure)
    expect not app.terminal_output().contains(lose_typing) and saved_words() == ["to"]
  })
}

test "Ctrl-Q doesn't ask if the open guess is her ink, or is over a draft" with scenarios {
  scenarios.run(main.main, autostart: false, () => {
    first = start_command("game.json --box 1", has_terminal: true)
    first.type_text("\rto\r" + each("\r", "to ") + ctrl_q)
    expect first.wait_for_exit(2s) == 0 and saved_words() == ["to"]

    second = start_command("game.json", has_terminal: true)
    second.type_text("\tfor" + ctrl_q)
    expect second.wait_for_exit(2s) == 0 and saved_words() == ["to", "for"]
  })
}

// What she may have begun just before the game stops.
table Beginning | keys: Str {
  nothing       | ""
  opened        | "\r"
  typed_over    | "x"
  shortened     | backspace
  emptied       | backspace.repeat(3)
  retyped       | "to "
  tied          | "x" + ctrl_t
}

test "however the game stops, after any keys, the file has all her ink in its order" (
  presses: List<Press>,
  departure: Departure,
  is_unspaced: Bool,
) with scenarios {
  pressed = presses.first_items(8).map(press => "{press.keys}")
  scenarios.run(main.main, autostart: false, () => {
    for beginning in Beginning.all {
      expect_ink_kept([with_rival_ink] + pressed + [Text(beginning.keys)], is_unspaced, departure)
    }
  })
}

fn expect_ink_kept(keys: [Text], is_unspaced: Bool, departure: Departure) {
  last = desk_after(keys, is_unspaced)
  var expected = last.game.notebook.guesses.map(guess => (guess.anchor, guess.words))
  if last.open_guess is some(words) and not words.is_blank() and last.gloss() is not :ink(_) {
    anchor = last.game.anchor_of(last.cursor) else panic("she writes only under a group")
    expected.push((anchor, words.trim()))
  }

  app = start_box_1(is_unspaced)
  type_each(app, keys)
  depart(app, departure)
  expect save.decode(saved_file()).game.notebook.guesses.map(guess => (guess.anchor, guess.words))
    == expected
  scenarios.remove_file("game.json")
}
