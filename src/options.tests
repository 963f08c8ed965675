// These tests start the game with each of its options.
import server/scenarios { start_command }
import ./harness { ctrl_q, ctrl_t, ctrl_u, down, right }
import ./machine { press }
import ./main

test "--help lists the file and both options" with scenarios {
  scenarios.run(main.main, autostart: false, () => {
    help = scenarios.run_command("--help")
    expect help.exit_code == 0
    for listed in ["FILE", "--box NUMBER", "--unspaced"] { expect help.stdout.contains(listed) }
  })
}

test "a box's number has to be from 1 to 999999" with scenarios {
  scenarios.run(main.main, autostart: false, () => {
    refused = scenarios.run_command("--box {each(0, 1_000_000)}")
    expect refused.exit_code == 2 and refused.stderr.contains("--box must be 1 to 999999")
  })
}

test "--unspaced opens a random box too" with scenarios {
  scenarios.run(main.main, autostart: false, () => {
    press(start_command("--unspaced", has_terminal: true), "\r", ", unspaced")
  })
}

test "an ordinary game's file is refused with --unspaced, and left as it was" with scenarios {
  scenarios.run(main.main, autostart: false, () => {
    first = start_command("game.json --box 1", has_terminal: true)
    press(first, "\r" + down + right + "oi" + ctrl_t + ctrl_u + "l\r", "You wrote “oil”")
    first.type_text(ctrl_q)
    expect first.wait_for_exit(2s) == 0
    kept = `{"box":1,"guesses":[{"spot":{"tablet":0,"line":1,"position":1},"words":"oil"}],`
      + `"restoration":[[],[],[],[],[]],"attempts":0,"is_won":false}`
    expect scenarios.read_file("game.json") == kept

    second = start_command("game.json --unspaced", has_terminal: true)
    expect second.wait_for_exit(2s) == 1 and second.terminal_output().contains("an ordinary game")
    expect scenarios.read_file("game.json") == kept
  })
}
