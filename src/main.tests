// These tests run the real main on a fake terminal. Time is simulated, so waiting takes no time.
import sockets { FakeSignals }
import system { FakeDisk, FakeEnv, FakeLog, FakeStdin, FakeStdout }
import tasks
import unix { FakeTerminal }
import extra/tui
import ./box_1 { first_spot }
import ./harness { ctrl_c, ctrl_q, leave_full_screen, right }

with Env = FakeEnv.new(),
  Fs, Disk, FileInfo, FileControl = FakeDisk.new(),
  Log = FakeLog.new(),
  Signals = FakeSignals.new(),
  Stdin = FakeStdin { input: [], stays_open: true },
  Stdout, Console = FakeStdout.new(),
  Terminal = FakeTerminal.new()

test "Ctrl-Q quits, and the terminal is put back" {
  // If the key were lost, the program would rightly keep running.
  run_as_written()
  Stdin.after(1s, "\r")
  Stdin.after(2s, ctrl_q)
  expect main() == 0 and Terminal.mode is :normal
  expect Stdout.out.contains("Tablets From Nowhere")
}

test "Ctrl-C isn't a success" {
  run_as_written()
  Stdin.after(1s, ctrl_c)
  expect main() == 130
}

test "the terminal is put back after SIGTERM" {
  run_as_written()  // If the signal were lost, the program would rightly keep running.
  Signals.after(1s, :term)
  _ = main()
  expect Terminal.mode is :normal and Signals.exit_signal == :term
}

test "the game says so if there's no terminal" {
  Terminal.attached = false
  expect main() == 1 and Log.lines.any(line => line.contains("can't use the terminal"))
}

test "a game carries on from its file, even after SIGTERM in the middle of a word" {
  run_as_written()
  Env.arguments = ["game.json", "--box", "1"]
  Stdin.after(1s, "\rhanded")
  Signals.after(1100ms, :term)
  _ = main()
  expect save.words_in(Fs.files["game.json"]) == ["handed"]

  Env.arguments = ["game.json"]
  Stdin.after(1s, right + "baker" + ctrl_q)
  expect main() == 0 and save.words_in(Fs.files["game.json"]) == ["handed", "baker"]
}

test "a file that isn't a game, or has another box, is left alone" {
  run_as_written()
  contents = each("shopping list", save.encode(Desk { game: Game.new(2) }))
  Fs.files["game.json"] = copy contents.bytes
  Env.arguments = ["game.json", "--box", "1"]
  expect main() == 1 and Fs.files["game.json"] == contents
}

// Returns what the terminal showed just before the program left the full screen.
fn last_screen() -> Text {
  var screen = tui.Pane.new(80, 24, 0)
  _ = screen.push(Stdout.out.cut_bytes(leave_full_screen).0)
  screen.frame(0).text()
}

test "a game that can't be saved says so, and is printed at the end" {
  run_as_written()
  Fs.free_bytes = 0
  Env.arguments = ["game.json"]
  Stdin.after(1s, "\roil\r")
  Stdin.after(5s, ctrl_q)
  expect main() == 1
  expect last_screen().contains(`Not saved: "game.json": the disk is full`)
  expect Stdout.out.contains(`"words":"oil"`)
}

fn keep_guess(take file: SaveFile, words: Str) -> Bool {
  var current = Game.new(1)
  current.write(first_spot, words)
  file.keep(Desk { game: current }) catch io.Error { reason: :changed, .. } { return false }
  true
}

test "of two sittings that save at once, the second is refused" {
  run_as_written()
  file = SaveFile.open("game.json")
  guesses: List<Text> = ["oil", "salt"]
  kept = tasks.map(guesses, words => keep_guess(file, words))
  expect (kept == [true, false] and save.words_in(Fs.files["game.json"]) == ["oil"])
    or (kept == [false, true] and save.words_in(Fs.files["game.json"]) == ["salt"])
}
