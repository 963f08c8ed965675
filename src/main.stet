// tablets [--box NUMBER]
//
// Tablets From Nowhere, a game of decipherment.
import cli
import io
import screen_io { ScreenIo }
import terminal
import extra/term_ui as ui
import ./box { BoxNumber }
import ./desk { Desk }
import ./game { Game }
import ./view

// Decipher a box of clay receipts, and restore the broken one.
data Options {
  box: BoxNumber?,  // open this box, and not one at random
}

Options is cli.Cli { box as "--box NUMBER" }

// How long the program has to finish after a signal such as SIGTERM.
const time_to_stop = 5s

// Takes over the terminal, runs the view until it ends, and then puts the terminal back.
fn run_on_screen(edit state: Desk) -> ui.Ending {
  (ending, received) = terminal.full_screen(time_to_stop, screen => with ScreenIo = screen.io() {
    ui.run(
      edit state,
      ui.Options { uses_mouse: false, uses_alt: false },
      (edit draft, edit provider) => with ui.View = edit provider { view.show(edit draft) },
    )
  })

  // If a signal stopped the program, it exits by that signal once main has returned.
  if received is some(signal) { Signals.exit_with_signal(signal) }
  ending
}

fn main() -> u8 {
  options = cli.read<Options>("tablets") catch e { return cli.report(e) }
  var state = Desk { game: Game.new(options.box else (1 + Random.below(box.max_number))) }
  ending = run_on_screen(edit state) catch e {
    return io.report(1, "tablets: can't use the terminal: {e}")
  }

  match ending {
    :quit => 0
    :interrupted => 130  // as a shell reports Ctrl-C
  }
}
