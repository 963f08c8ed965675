// These tests end one sitting and open its file in another, to see that her work comes back.
import tasks
import server/scenarios { HostProcess, start_command }
import ./box_1 { answer_typed }
import ./desk { Desk }
import ./harness {
  Press, ctrl_o, ctrl_q, ctrl_r, ctrl_t, ctrl_u, down, escape, f1, left, right, shift_tab,
}
import ./machine { Departure, depart, desk_after, press, screen_of, type_each }
import ./main
import ./save
import ./scholar

test "a guess outlives a kill that comes a second later" with scenarios {
  scenarios.run(main.main, autostart: false, () => {
    first = start_command("game.json --box 12", has_terminal: true)
    press(first, "\r", "box 12")
    press(first, "mine\r", "You wrote “mine”")
    _ = tasks.sleep(1100ms)
    first.signal(:kill)

    second = start_command("game.json", has_terminal: true)
    press(second, "", "You wrote “mine”")
    expect screen_of(second).contains("box 12")
    second.type_text(ctrl_q)
    expect second.wait_for_exit(2s) == 0
  })
}

test "text in a gap is there again after Ctrl-Q, or a kill that comes a second later"
    with scenarios {
  is_killed = each(false, true)
  scenarios.run(main.main, autostart: false, () => {
    first = start_command("game.json --box 1", has_terminal: true)
    press(first, "\r" + shift_tab + "to the ferry" + down + down + "90 wool", "90 wool")
    if is_killed {
      _ = tasks.sleep(1100ms)
      first.signal(:kill)
    } else {
      first.type_text(ctrl_q)
      expect first.wait_for_exit(2s) == 0
    }

    second = start_command("game.json", has_terminal: true)
    press(second, shift_tab, "90 wool")
    press(second, "man", "to the ferryman")
  })
}

test "a game that's won is still won when it comes back with text in a gap" with scenarios {
  scenarios.run(main.main, autostart: false, () => {
    scenarios.write_file("game.json", save.encode(Desk { game: scholar.read_rightly(1) }))
    first = start_command("game.json", has_terminal: true)
    press(first, answer_typed + ctrl_r, "in 1 try")
    press(first, "\rxyz", "xyz")
    first.type_text(ctrl_q)
    expect first.wait_for_exit(2s) == 0

    second = start_command("game.json", has_terminal: true)
    press(second, shift_tab, "xyz")
    press(second, ctrl_r, "in 1 try")
  })
}

test "what Ctrl-O leaves is saved, and the file holds no history" with scenarios {
  is_killed = each(false, true)
  scenarios.run(main.main, autostart: false, () => {
    first = start_command("game.json --box 1", has_terminal: true)
    press(first, "\rto" + right + "baker\r", "You wrote “baker”")
    _ = tasks.sleep(1100ms)
    press(first, ctrl_o, "Taken back.")
    if is_killed {
      _ = tasks.sleep(1100ms)
      first.signal(:kill)
    } else {
      first.type_text(ctrl_q)
      expect first.wait_for_exit(2s) == 0
    }

    expect scenarios.read_file("game.json")
      == `{"box":1,"guesses":[{"spot":{"tablet":0,"line":0,"position":0},"words":"to"}],`
        + `"restoration":[[],[],[],[],[]],"attempts":0,"is_won":false}`

    second = start_command("game.json", has_terminal: true)
    press(second, "", "You wrote “to”")
    press(second, right + ctrl_o, "Nothing to take back.")
    expect not screen_of(second).contains("You wrote")
  })
}

// Returns every tablet as it shows, whichever page or tablet she was on.
fn look_round(app: HostProcess) -> Set<Text> {
  type_each(app, [f1, "\r"])
  var seen = Set<Text>()
  for _ in 0..11 {
    type_each(app, ["\t"])
    seen.add(screen_of(app))
  }

  seen
}

// This knows nothing of what a save holds, so it notices any kind of work that's left out.
test "whatever she typed, she comes back to the tablets that she'd have seen by staying" (
  presses: List<Press>,
  departure: Departure,
) with scenarios {
  opening: List<Text> = ["\r", shift_tab]
  keys = opening + presses.first_items(12).map(press => "{press.keys}")
  scenarios.run(main.main, autostart: false, () => {
    staying = start_command("--box 1", has_terminal: true)
    leaving = start_command("game.json --box 1", has_terminal: true)
    for app in [staying, leaving] { type_each(app, keys) }
    depart(leaving, departure)

    // Leaving drops a guess that's half-typed over ink, as Esc does.
    last = desk_after(keys, false)
    if last.open_guess is not none and last.gloss() is :ink(_) { type_each(staying, [escape]) }
    expected = look_round(staying)
    expect expected.size == 11
    expect look_round(start_command("game.json", has_terminal: true)) == expected
  })
}

test "an unspaced game comes back without the option, with its ties and all its guesses"
    with scenarios {
  scenarios.run(main.main, autostart: false, () => {
    first = start_command("game.json --box 1 --unspaced", has_terminal: true)
    press(first, "\r" + down + right + "oil" + right + "jar" + left, "You wrote “oil”")
    press(first, ctrl_t, "2 guesses are set aside")
    press(first, "olive oil\r", "You wrote “olive oil”")
    first.type_text(ctrl_q)
    expect first.wait_for_exit(2s) == 0

    second = start_command(each("game.json", "game.json --unspaced"), has_terminal: true)
    press(second, down + right, "You wrote “olive oil”")
    expect screen_of(second).contains("unspaced") and not screen_of(second).contains(" jar ")
    press(second, ctrl_u, "1 guess is set aside")
    expect screen_of(second).contains("You wrote “oil”")
    press(second, right, "You wrote “jar”")
    press(second, "\t\t\t", "jar")
    press(second, shift_tab.repeat(3) + down + right + ctrl_t, "You wrote “olive oil”")
  })
}

test "an unspaced game's file has its guesses by their signs, its gap's text and its ties"
    with scenarios {
  scenarios.run(main.main, autostart: false, () => {
    app = start_command("game.json --box 1 --unspaced", has_terminal: true)
    app.type_text("\r" + down + right + "x\r" + ctrl_t + "oil" + right + "from")
    app.type_text(shift_tab + "xyz" + ctrl_q)
    expect app.wait_for_exit(2s) == 0
    expect scenarios.read_file("game.json")
      == `{"box":1,"guesses":[{"spot":{"tablet":0,"line":1,"position":1},"words":"x"},`
        + `{"spot":{"tablet":0,"line":1,"position":1},"words":"oil","signs":2},`
        + `{"spot":{"tablet":0,"line":1,"position":3},"words":"from"}],`
        + `"restoration":[[],[],[],[],[]],"attempts":0,"is_won":false,`
        + `"gap_texts":[{"line":0,"text":"xyz"}],"is_unspaced":true,`
        + `"ties":[{"first":"reed","second":"gate"}]}`
  })
}
