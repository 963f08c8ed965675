// These tests run whole sittings on a simulated machine, where one can be killed, or overlap
// another.
import tasks
import extra/tui
import server/scenarios { HostProcess, becomes_true, start_command }
import ./box_1 { answer_typed }
import ./desk { Desk }
import ./game { Game }
import ./harness {
  Press, backspace, ctrl_c, ctrl_g, ctrl_o, ctrl_q, ctrl_r, ctrl_t, ctrl_u, ctrl_z, down, escape,
  f1, leave_full_screen, left, right, shift_tab,
}
import ./main
import ./save
import ./scholar

fn screen_of(app: HostProcess) -> Text {
  var pane = tui.Pane.new(80, 24, 0)
  _ = pane.push(app.terminal_output().bytes)
  pane.frame(0).text()
}

// Types the keys, and waits for the screen to show the text.
fn press(app: HostProcess, keys: Str, expected: Str) {
  app.type_text(keys)
  expect becomes_true(2s, () => screen_of(app).contains(expected))
}

test "a guess outlives a kill that comes a second later" with scenarios {
  scenarios.run(main.main, autostart: false, () => {
    first = start_command("game.json --box 12", has_terminal: true)
    press(first, "\r", "box 12")
    press(first, "mine\r", "You wrote “mine”")
    _ = tasks.sleep(1100ms)
    first.signal(:kill)

    second = start_command("game.json", has_terminal: true)
    press(second, "", "You wrote “mine”")
    expect screen_of(second).contains("box 12")
    second.type_text(ctrl_q)
    expect second.wait_for_exit(2s) == 0
  })
}

test "text in a gap is there again after Ctrl-Q, or a kill that comes a second later"
    with scenarios {
  is_killed = each(false, true)
  scenarios.run(main.main, autostart: false, () => {
    first = start_command("game.json --box 1", has_terminal: true)
    press(first, "\r" + shift_tab + "to the ferry" + down + down + "90 wool", "90 wool")
    if is_killed {
      _ = tasks.sleep(1100ms)
      first.signal(:kill)
    } else {
      first.type_text(ctrl_q)
      expect first.wait_for_exit(2s) == 0
    }

    second = start_command("game.json", has_terminal: true)
    press(second, shift_tab, "90 wool")
    press(second, "man", "to the ferryman")
  })
}

test "a game that's won is still won when it comes back with text in a gap" with scenarios {
  scenarios.run(main.main, autostart: false, () => {
    scenarios.write_file("game.json", save.encode(Desk { game: scholar.read_rightly(1) }))
    first = start_command("game.json", has_terminal: true)
    press(first, answer_typed + ctrl_r, "in 1 try")
    press(first, "\rxyz", "xyz")
    first.type_text(ctrl_q)
    expect first.wait_for_exit(2s) == 0

    second = start_command("game.json", has_terminal: true)
    press(second, shift_tab, "xyz")
    press(second, ctrl_r, "in 1 try")
  })
}

test "what Ctrl-O leaves is saved, and the file holds no history" with scenarios {
  is_killed = each(false, true)
  scenarios.run(main.main, autostart: false, () => {
    first = start_command("game.json --box 1", has_terminal: true)
    press(first, "\rto" + right + "baker\r", "You wrote “baker”")
    _ = tasks.sleep(1100ms)
    press(first, ctrl_o, "Taken back.")
    if is_killed {
      _ = tasks.sleep(1100ms)
      first.signal(:kill)
    } else {
      first.type_text(ctrl_q)
      expect first.wait_for_exit(2s) == 0
    }

    expect scenarios.read_file("game.json")
      == `{"box":1,"guesses":[{"spot":{"tablet":0,"line":0,"position":0},"words":"to"}],`
        + `"restoration":[[],[],[],[],[]],"attempts":0,"is_won":false}`

    second = start_command("game.json", has_terminal: true)
    press(second, "", "You wrote “to”")
    press(second, right + ctrl_o, "Nothing to take back.")
    expect not screen_of(second).contains("You wrote")
  })
}

// The pause keeps Esc apart from the next key, and lets the screen catch up.
fn type_each(app: HostProcess, keys: [Text]) {
  for typed in keys {
    app.type_text(typed)
    _ = tasks.sleep(200ms)
  }
}

// Returns every tablet as it shows, whichever page or tablet she was on.
fn look_round(app: HostProcess) -> Set<Text> {
  type_each(app, [f1, "\r"])
  var seen = Set<Text>()
  for _ in 0..11 {
    type_each(app, ["\t"])
    seen.add(screen_of(app))
  }

  seen
}

type Departure = quit | interrupt | hang_up | close | terminate

// Returns once the game has ended. If Ctrl-Q asks, she says yes.
fn depart(app: HostProcess, departure: Departure) {
  match departure {
    :quit => app.type_text(ctrl_q + "y")
    :interrupt => app.type_text(ctrl_c)
    :hang_up => app.signal(:hup)
    :close => app.close_input()
    :terminate => app.signal(:term)
  }

  expect app.wait_for_exit(2s) is not none
}

// This knows nothing of what a save holds, so it notices any kind of work that's left out.
test "whatever she typed, she comes back to the tablets that she'd have seen by staying" (
  presses: List<Press>,
  departure: Departure,
) with scenarios {
  opening: List<Text> = ["\r", shift_tab]
  keys = opening + presses.first_items(12).map(press => "{press.keys}")
  scenarios.run(main.main, autostart: false, () => {
    staying = start_command("--box 1", has_terminal: true)
    leaving = start_command("game.json --box 1", has_terminal: true)
    for app in [staying, leaving] { type_each(app, keys) }
    depart(leaving, departure)

    // Leaving drops a guess that's half-typed over ink, as Esc does.
    last = desk_after(keys, false)
    if last.open_guess is not none and last.gloss() is :ink(_) { type_each(staying, [escape]) }
    expected = look_round(staying)
    expect expected.size == 11
    expect look_round(start_command("game.json", has_terminal: true)) == expected
  })
}

test "a sitting never overwrites what another has saved since it began" with scenarios {
  scenarios.run(main.main, autostart: false, () => {
    scenarios.write_file("game.json", save.encode(Desk { game: Game.new(1) }))
    first = start_command("game.json", has_terminal: true)
    second = start_command("game.json", has_terminal: true)
    press(second, "", "box 1")
    press(first, "oil\r", "You wrote “oil”")
    first.type_text(ctrl_q)
    expect first.wait_for_exit(2s) == 0

    kept = scenarios.read_file("game.json") else ""
    press(second, "salt\r", "Not saved")
    second.type_text(ctrl_q)
    expect second.wait_for_exit(2s) == 1 and second.terminal_output().contains(`"words":"salt"`)
    expect kept.contains(`"words":"oil"`) and scenarios.read_file("game.json") == kept
  })
}

test "a save that failed is tried again, and then the warning goes" with scenarios {
  scenarios.run(main.main, autostart: false, () => {
    scenarios.main_host().edit_disk((edit disk) => disk.free_bytes = 0)
    app = start_command("game.json", has_terminal: true)
    press(app, "\roil\r", "Not saved")
    scenarios.main_host().edit_disk((edit disk) => disk.free_bytes = 1_000_000)
    expect becomes_true(2s, () => not screen_of(app).contains("Not saved"))
    expect saved_file().contains(`"words":"oil"`)
  })
}

test "a game whose file is removed or replaced after her last move isn't lost" with scenarios {
  is_replaced = each(false, true)
  scenarios.run(main.main, autostart: false, () => {
    app = start_command("game.json", has_terminal: true)
    press(app, "\roil\r", "You wrote “oil”")
    _ = tasks.sleep(1100ms)
    if is_replaced {
      scenarios.write_file("game.json", "shopping list")
    } else {
      scenarios.main_host().edit_disk((edit disk) => { _ = disk.files.swap_remove("game.json") })
    }

    app.type_text(ctrl_q)
    exit_code = app.wait_for_exit(2s)
    contents = scenarios.read_file("game.json") else ""
    if is_replaced {
      expect exit_code == 1 and app.terminal_output().contains(`"words":"oil"`)
      expect contents == "shopping list"
    } else {
      expect exit_code == 0 and contents.contains(`"words":"oil"`)
    }
  })
}

// The first sync is of the new file, and the second is of its folder, after the rename.
test "a save that failed at its last step isn't taken for another sitting's" with scenarios {
  scenarios.run(main.main, autostart: false, () => {
    scenarios.write_file("game.json", save.encode(Desk { game: Game.new(1) }))
    app = start_command("game.json", has_terminal: true)
    scenarios.main_host().edit_disk((edit disk) => disk.syncs_before_failure = 1)
    press(app, "oil\r", "Not saved")
    expect saved_file().contains(`"words":"oil"`)

    scenarios.main_host().edit_disk((edit disk) => disk.syncs_before_failure = none)
    app.type_text("salt\r" + ctrl_q)
    expect app.wait_for_exit(2s) == 0
    expect saved_file().contains(`"words":"salt"`)
  })
}

test "a game with no file knows that it isn't kept" with scenarios {
  scenarios.run(main.main, autostart: false, () => {
    app = start_command("", has_terminal: true)
    press(app, "\roil" + ctrl_q, "lose your guesses?")
    app.type_text("y")
    expect app.wait_for_exit(2s) == 0
  })
}

test "Ctrl-C ends a game with no file, and doesn't ask" with scenarios {
  scenarios.run(main.main, autostart: false, () => {
    app = start_command("", has_terminal: true)
    press(app, "\roil\r", "You wrote “oil”")
    app.type_text(ctrl_c)
    expect app.wait_for_exit(2s) == 130
  })
}

test "an unspaced game comes back without the option, with its ties and all its guesses"
    with scenarios {
  scenarios.run(main.main, autostart: false, () => {
    first = start_command("game.json --box 1 --unspaced", has_terminal: true)
    press(first, "\r" + down + right + "oil" + right + "jar" + left, "You wrote “oil”")
    press(first, ctrl_t, "2 guesses are set aside")
    press(first, "olive oil\r", "You wrote “olive oil”")
    first.type_text(ctrl_q)
    expect first.wait_for_exit(2s) == 0

    second = start_command(each("game.json", "game.json --unspaced"), has_terminal: true)
    press(second, down + right, "You wrote “olive oil”")
    expect screen_of(second).contains("unspaced") and not screen_of(second).contains(" jar ")
    press(second, ctrl_u, "1 guess is set aside")
    expect screen_of(second).contains("You wrote “oil”")
    press(second, right, "You wrote “jar”")
    press(second, "\t\t\t", "jar")
    press(second, shift_tab.repeat(3) + down + right + ctrl_t, "You wrote “olive oil”")
  })
}

test "an unspaced game's file has its guesses by their signs, its gap's text and its ties"
    with scenarios {
  scenarios.run(main.main, autostart: false, () => {
    app = start_command("game.json --box 1 --unspaced", has_terminal: true)
    app.type_text("\r" + down + right + "x\r" + ctrl_t + "oil" + right + "from")
    app.type_text(shift_tab + "xyz" + ctrl_q)
    expect app.wait_for_exit(2s) == 0
    expect scenarios.read_file("game.json")
      == `{"box":1,"guesses":[{"spot":{"tablet":0,"line":1,"position":1},"words":"x"},`
        + `{"spot":{"tablet":0,"line":1,"position":1},"words":"oil","signs":2},`
        + `{"spot":{"tablet":0,"line":1,"position":3},"words":"from"}],`
        + `"restoration":[[],[],[],[],[]],"attempts":0,"is_won":false,`
        + `"gap_texts":[{"line":0,"text":"xyz"}],"is_unspaced":true,`
        + `"ties":[{"first":"reed","second":"gate"}]}`
  })
}

test "--help lists the file and both options" with scenarios {
  scenarios.run(main.main, autostart: false, () => {
    help = scenarios.run_command("--help")
    expect help.exit_code == 0
    for listed in ["FILE", "--box NUMBER", "--unspaced"] { expect help.stdout.contains(listed) }
  })
}

test "--unspaced opens a random box too" with scenarios {
  scenarios.run(main.main, autostart: false, () => {
    press(start_command("--unspaced", has_terminal: true), "\r", ", unspaced")
  })
}

test "an ordinary game's file is refused with --unspaced, and left as it was" with scenarios {
  scenarios.run(main.main, autostart: false, () => {
    first = start_command("game.json --box 1", has_terminal: true)
    press(first, "\r" + down + right + "oi" + ctrl_t + ctrl_u + "l\r", "You wrote “oil”")
    first.type_text(ctrl_q)
    expect first.wait_for_exit(2s) == 0
    kept = `{"box":1,"guesses":[{"spot":{"tablet":0,"line":1,"position":1},"words":"oil"}],`
      + `"restoration":[[],[],[],[],[]],"attempts":0,"is_won":false}`
    expect scenarios.read_file("game.json") == kept

    second = start_command("game.json --unspaced", has_terminal: true)
    expect second.wait_for_exit(2s) == 1 and second.terminal_output().contains("an ordinary game")
    expect scenarios.read_file("game.json") == kept
  })
}

fn saved_file() -> Text {
  scenarios.read_file("game.json") else panic("there's no file")
}

fn saved_words() -> List<Text> { save.words_in(saved_file()) }

const lose_typing = "Quit, and lose what you're typing?"

test "Ctrl-Q asks before it drops a slip over her ink, and the ink stays" with scenarios {
  (slip, mended) = each(("x", "xy"), (backspace.repeat(2), "y"))
  plays_on = each(false, true)
  scenarios.run(main.main, autostart: false, () => {
    app = start_command("game.json --box 1", has_terminal: true)
    press(app, "\rto\r" + slip + ctrl_q, lose_typing)
    press(app, escape, "Enter or an arrow keeps it")
    expect becomes_true(2s, () => not screen_of(app).contains(lose_typing))
    if plays_on {
      app.type_text("y\r" + ctrl_q)
    } else {
      press(app, ctrl_q, lose_typing)
      app.type_text("y")
    }

    expect app.wait_for_exit(2s) == 0
    expect saved_words() == [if plays_on { mended } else { "to" }]
  })
}

test "no other way of stopping asks, or lets the slip replace her ink" with scenarios {
  slip = each("x", backspace.repeat(2))
  departure = each(Departure.interrupt, :hang_up, :close, :terminate)
  scenarios.run(main.main, autostart: false, () => {
    app = start_command("game.json --box 1", has_terminal: true)
    press(app, "\rto\r" + slip, "Enter or an arrow keeps it")
    depart(app, departure)
    expect not app.terminal_output().contains(lose_typing) and saved_words() == ["to"]
  })
}

test "Ctrl-Q doesn't ask if the open guess is her ink, or is over a draft" with scenarios {
  scenarios.run(main.main, autostart: false, () => {
    first = start_command("game.json --box 1", has_terminal: true)
    first.type_text("\rto\r" + each("\r", "to ") + ctrl_q)
    expect first.wait_for_exit(2s) == 0 and saved_words() == ["to"]

    second = start_command("game.json", has_terminal: true)
    second.type_text("\tfor" + ctrl_q)
    expect second.wait_for_exit(2s) == 0 and saved_words() == ["to", "for"]
  })
}

// The first group has the older of two guesses, so even inking it again would change the drafts.
const with_rival_ink = "\rto\tfor" + shift_tab

// Returns the desk that these keys lead to in box 1, with no file and no terminal.
fn desk_after(keys: [Text], is_unspaced: Bool) -> Desk {
  var sitting = if is_unspaced { harness.sit_unspaced() } else { harness.sit_down() }
  sitting.state.page = :letter
  for typed in keys { _ = sitting.after(typed) }
  sitting.state
}

fn start_box_1(is_unspaced: Bool) -> HostProcess {
  start_command(
    "game.json --box 1" + if is_unspaced { " --unspaced" } else { "" },
    has_terminal: true,
  )
}

// What she may have begun just before the game stops.
table Beginning | keys: Str {
  nothing       | ""
  opened        | "\r"
  typed_over    | "x"
  shortened     | backspace
  emptied       | backspace.repeat(3)
  retyped       | "to "
  tied          | "x" + ctrl_t
}

test "however the game stops, after any keys, the file has all her ink in its order" (
  presses: List<Press>,
  departure: Departure,
  is_unspaced: Bool,
) with scenarios {
  pressed = presses.first_items(8).map(press => "{press.keys}")
  scenarios.run(main.main, autostart: false, () => {
    for beginning in Beginning.all {
      expect_ink_kept([with_rival_ink] + pressed + [Text(beginning.keys)], is_unspaced, departure)
    }
  })
}

fn expect_ink_kept(keys: [Text], is_unspaced: Bool, departure: Departure) {
  last = desk_after(keys, is_unspaced)
  var expected = last.game.notebook.guesses.map(guess => (guess.spot, guess.words))
  if last.open_guess is some(words) and not words.is_blank() and last.gloss() is not :ink(_) {
    expected.push((last.cursor, words.trim()))
  }

  app = start_box_1(is_unspaced)
  type_each(app, keys)
  depart(app, departure)
  expect save.decode(saved_file()).game.notebook.guesses.map(guess => (guess.spot, guess.words))
    == expected
  scenarios.remove_file("game.json")
}

// Returns once the game has handed the terminal back. This machine doesn't keep it stopped for
// long, so test/suspend.py has a game that really is.
fn suspend(app: HostProcess, keys: Str) {
  app.type_text(keys + ctrl_z)
  expect becomes_true(100ms, () => app.terminal_output().contains(leave_full_screen))
}

test "Ctrl-Z saves her last change, and leaves a half-typed guess open" with scenarios {
  is_killed = each(false, true)
  scenarios.run(main.main, autostart: false, () => {
    app = start_command("game.json --box 1", has_terminal: true)
    suspend(app, "\rto\r" + right + "bak")
    expect saved_words() == ["to"]
    if is_killed {
      app.signal(:kill)
      press(start_command("game.json", has_terminal: true), "", "You wrote “to”")
    } else {
      app.signal(:cont)
      press(app, "er\r", "You wrote “baker”")
    }
  })
}

// Ctrl-Z has to work wherever she is.
table Place    | keys: Text | is_small: Bool = false {
  where_she_is | ""
  letter       | f1
  list         | ctrl_g
  question     | f1 + "\r" + down.repeat(4) + "to\rx" + ctrl_q
  small_window | ""         | true
}

// The keys come in one burst, so the save of each second can't be what keeps them.
test "after any keys, the file has the whole game by the time that Ctrl-Z suspends it" (
  presses: List<Press>,
  starts_in_gap: Bool,
  is_unspaced: Bool,
) with scenarios {
  opening = with_rival_ink + if starts_in_gap { shift_tab + "dear" } else { "" }
  pressed = presses.first_items(8).map(press => "{press.keys}").join("")
  scenarios.run(main.main, autostart: false, () => {
    for place in Place.all {
      keys = opening + pressed + place.keys
      app = start_box_1(is_unspaced)
      app.type_text(keys)
      if place.is_small {
        _ = tasks.sleep(100ms)
        app.resize(60, 20)
      }

      suspend(app, "")
      expect scenarios.read_file("game.json") == save.encode(desk_after([keys], is_unspaced))
      app.signal(:kill)
      scenarios.remove_file("game.json")
    }
  })
}

test "if that save fails, it still suspends, and says so on any page as soon as she's back"
    with scenarios {
  won = answer_typed + ctrl_r
  (keys, is_small) = each(Place.all.map(place => (place.keys, place.is_small)) + [(won, false)])
  scenarios.run(main.main, autostart: false, () => {
    scenarios.write_file("game.json", save.encode(Desk { game: scholar.read_rightly(1) }))
    app = start_command("game.json", has_terminal: true)
    scenarios.main_host().edit_disk((edit disk) => disk.free_bytes = 0)
    app.type_text("for\r" + keys)
    _ = tasks.sleep(100ms)
    if is_small { app.resize(60, 20) }
    suspend(app, "")
    app.signal(:cont)
    expect becomes_true(100ms, () => screen_of(app).contains("Not saved"))
  })
}
