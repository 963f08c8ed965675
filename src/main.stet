// tablets [FILE] [--box NUMBER] [--unspaced]
//
// Tablets From Nowhere, a game of decipherment.
import cli
import io
import screen_io { ScreenIo }
import terminal
import extra/term_ui as ui
import ./box { BoxNumber }
import ./desk { Desk }
import ./game { Game }
import ./paints { Paints }
import ./save
import ./save_file { SaveFile }
import ./view

// Decipher a box of clay receipts, and restore the broken one.
data Options {
  file: cli.File?,  // keep the game in this file, and carry on from it if it's there
  box: BoxNumber?,  // open this box, and not one at random
  unspaced: Bool,   // take away the spaces between the words, and find them yourself
}

Options is cli.Cli { file as "FILE", box as "--box NUMBER" }

// How long the program has to finish after a signal such as SIGTERM.
const time_to_stop = 5s
const save_interval = 1s

type Failure { message: LogLine }

type Sitting { desk: Desk, file: SaveFile? }

fn sit_down(options: Options) -> Sitting {
  var file: SaveFile? = none, saved: Desk? = none
  if options.file is some(named) {
    {
      opened = SaveFile.open(named.path())
      saved = opened.desk()
      file = opened
    } catch e {
      fail Failure { message: "can't read the saved game: {e}" }
    }
  }

  if saved is some(resumed) {
    if options.unspaced and not resumed.game.is_unspaced {
      fail Failure {
        message: "that file has an ordinary game, so name another for an unspaced one",
      }
    }

    if options.box is some(number) and number != resumed.game.box.number {
      fail Failure {
        message: "that file has box {resumed.game.box.number}, so name another for box {number}",
      }
    }

    return Sitting { desk: resumed, file }
  }

  number = options.box else (1 + Random.below(box.max_number))
  storage: desk.Storage = if file is none { :memory } else { :file }
  Sitting { desk: Desk { game: Game.new(number, is_unspaced: options.unspaced), storage }, file }
}

// She can play on after a failure, and the save is tried again.
fn Sitting.save(edit self) {
  edit file = @file else return
  @desk.storage = :file
  file.keep(@desk) catch e { @desk.storage = :failing("{e}") }
}

fn autosave(edit sitting: Sitting) {
  if sitting.file is not none and ui.every("save", save_interval) { sitting.save() }

  // No timer runs while the game is suspended. The key is passed on, for `ui.run` to suspend it.
  ui.intercept_keys(event => {
    if event is :key(:char('z'), :ctrl) { sitting.save() }
    false
  })
}

fn play(options: Options) -> ui.Ending {
  var sitting = sit_down(options)
  paints = Paints(terminal.palette(:output))
  (ending, received) = terminal.full_screen(time_to_stop, screen => with ScreenIo = screen.io() {
    ui.run(
      edit sitting,
      ui.Options { uses_mouse: false, uses_alt: false },
      (edit draft, edit provider) => with ui.View = edit provider {
        view.show(edit draft.desk, paints)
        autosave(edit draft)
      },
    )
  }) catch e {
    fail Failure { message: "can't use the terminal: {e}" }
  }

  // If a signal stopped the program, it exits by that signal once main has returned.
  if received is some(signal) { Signals.exit_with_signal(signal) }

  if edit sitting.file is some(file) {
    sitting.desk.prepare_last_save() catch _ { panic("she was writing where there's no group") }
    file.keep(sitting.desk) catch e {
      Console.print(save.encode(sitting.desk))
      fail Failure { message: "can't save the game, so it's printed above: {e}" }
    }
  }

  ending
}

fn main() -> u8 {
  options = cli.read<Options>("tablets") catch e { return cli.report(e) }
  ending = play(options) catch failure { return io.report(1, "tablets: {failure.message}") }
  match ending {
    :quit => 0
    :interrupted => 130  // as a shell reports Ctrl-C
  }
}
