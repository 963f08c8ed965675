// These tests get in the way of a game's saves, by another sitting, a bad disk or a changed file.
import tasks
import server/scenarios { becomes_true, start_command }
import ./desk { Desk }
import ./game { Game }
import ./harness { ctrl_q }
import ./machine { press, saved_file, screen_of }
import ./main
import ./save

test "a sitting never overwrites what another has saved since it began" with scenarios {
  scenarios.run(main.main, autostart: false, () => {
    scenarios.write_file("game.json", save.encode(Desk { game: Game.new(1) }))
    first = start_command("game.json", has_terminal: true)
    second = start_command("game.json", has_terminal: true)
    press(second, "", "box 1")
    press(first, "oil\r", "You wrote “oil”")
    first.type_text(ctrl_q)
    expect first.wait_for_exit(2s) == 0

    kept = scenarios.read_file("game.json") else ""
    press(second, "salt\r", "Not saved")
    second.type_text(ctrl_q)
    expect second.wait_for_exit(2s) == 1 and second.terminal_output().contains(`"words":"salt"`)
    expect kept.contains(`"words":"oil"`) and scenarios.read_file("game.json") == kept
  })
}

test "a save that failed is tried again, and then the warning goes" with scenarios {
  scenarios.run(main.main, autostart: false, () => {
    scenarios.main_host().edit_disk((edit disk) => disk.free_bytes = 0)
    app = start_command("game.json", has_terminal: true)
    press(app, "\roil\r", "Not saved")
    scenarios.main_host().edit_disk((edit disk) => disk.free_bytes = 1_000_000)
    expect becomes_true(2s, () => not screen_of(app).contains("Not saved"))
    expect saved_file().contains(`"words":"oil"`)
  })
}

test "a game whose file is removed or replaced after her last move isn't lost" with scenarios {
  is_replaced = each(false, true)
  scenarios.run(main.main, autostart: false, () => {
    app = start_command("game.json", has_terminal: true)
    press(app, "\roil\r", "You wrote “oil”")
    _ = tasks.sleep(1100ms)
    if is_replaced {
      scenarios.write_file("game.json", "shopping list")
    } else {
      scenarios.main_host().edit_disk((edit disk) => { _ = disk.files.swap_remove("game.json") })
    }

    app.type_text(ctrl_q)
    exit_code = app.wait_for_exit(2s)
    contents = scenarios.read_file("game.json") else ""
    if is_replaced {
      expect exit_code == 1 and app.terminal_output().contains(`"words":"oil"`)
      expect contents == "shopping list"
    } else {
      expect exit_code == 0 and contents.contains(`"words":"oil"`)
    }
  })
}

// The first sync is of the new file, and the second is of its folder, after the rename.
test "a save that failed at its last step isn't taken for another sitting's" with scenarios {
  scenarios.run(main.main, autostart: false, () => {
    scenarios.write_file("game.json", save.encode(Desk { game: Game.new(1) }))
    app = start_command("game.json", has_terminal: true)
    scenarios.main_host().edit_disk((edit disk) => disk.syncs_before_failure = 1)
    press(app, "oil\r", "Not saved")
    expect saved_file().contains(`"words":"oil"`)

    scenarios.main_host().edit_disk((edit disk) => disk.syncs_before_failure = none)
    app.type_text("salt\r" + ctrl_q)
    expect app.wait_for_exit(2s) == 0
    expect saved_file().contains(`"words":"salt"`)
  })
}
