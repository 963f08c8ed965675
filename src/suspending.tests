// These tests press Ctrl-Z, and check that the game was saved first.
import tasks
import server/scenarios { HostProcess, becomes_true, start_command }
import ./box_1 { answer_typed }
import ./desk { Desk }
import ./harness {
  Press, ctrl_g, ctrl_q, ctrl_r, ctrl_z, down, f1, leave_full_screen, right, shift_tab,
}
import ./machine { desk_after, press, saved_words, screen_of, start_box_1, with_rival_ink }
import ./main
import ./save
import ./scholar

// Returns once the game has handed the terminal back. This machine doesn't keep it stopped for
// long, so test/suspend.py has a game that really is.
fn suspend(app: HostProcess, keys: Str) {
  app.type_text(keys + ctrl_z)
  expect becomes_true(100ms, () => app.terminal_output().contains(leave_full_screen))
}

test "Ctrl-Z saves her last change, and leaves a half-typed guess open" with scenarios {
  is_killed = each(false, true)
  scenarios.run(main.main, autostart: false, () => {
    app = start_command("game.json --box 1", has_terminal: true)
    suspend(app, "\rto\r" + right + "bak")
    expect saved_words() == ["to"]
    if is_killed {
      app.signal(:kill)
      press(start_command("game.json", has_terminal: true), "", "You wrote “to”")
    } else {
      app.signal(:cont)
      press(app, "er\r", "You wrote “baker”")
    }
  })
}

// Ctrl-Z has to work wherever she is.
table Place    | keys: Text | is_small: Bool = false {
  where_she_is | ""
  letter       | f1
  list         | ctrl_g
  question     | f1 + "\r" + down.repeat(4) + "to\rx" + ctrl_q
  small_window | ""         | true
}

// The keys come in one burst, so the save of each second can't be what keeps them.
test "after any keys, the file has the whole game by the time that Ctrl-Z suspends it" (
  presses: List<Press>,
  starts_in_gap: Bool,
  is_unspaced: Bool,
) with scenarios {
  opening = with_rival_ink + if starts_in_gap { shift_tab + "dear" } else { "" }
  pressed = presses.first_items(8).map(press => "{press.keys}").join("")
  scenarios.run(main.main, autostart: false, () => {
    for place in Place.all {
      keys = opening + pressed + place.keys
      app = start_box_1(is_unspaced)
      app.type_text(keys)
      if place.is_small {
        _ = tasks.sleep(100ms)
        app.resize(60, 20)
      }

      suspend(app, "")
      expect scenarios.read_file("game.json") == save.encode(desk_after([keys], is_unspaced))
      app.signal(:kill)
      scenarios.remove_file("game.json")
    }
  })
}

test "if Ctrl-Z can't save, it still suspends, and says so on any page as soon as she's back"
    with scenarios {
  won = answer_typed + ctrl_r
  (keys, is_small) = each(Place.all.map(place => (place.keys, place.is_small)) + [(won, false)])
  scenarios.run(main.main, autostart: false, () => {
    scenarios.write_file("game.json", save.encode(Desk { game: scholar.read_rightly(1) }))
    app = start_command("game.json", has_terminal: true)
    scenarios.main_host().edit_disk((edit disk) => disk.free_bytes = 0)
    app.type_text("for\r" + keys)
    _ = tasks.sleep(100ms)
    if is_small { app.resize(60, 20) }
    suspend(app, "")
    app.signal(:cont)
    expect becomes_true(100ms, () => screen_of(app).contains("Not saved"))
  })
}
