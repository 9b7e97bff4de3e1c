// board [--class N]
//
// A classroom game about the order in which children share their solutions.
import cli
import io
import screen_io { ScreenIo }
import terminal
import extra/term_ui as ui
import ./app { App }
import ./view

// Choose the order in which children share their solutions, so that each idea is a step to the
// next.
data Options {
  class_number: u32?,  // teach this class, and not one chosen at random
}

Options is cli.Cli { class_number as "--class N" }

// A class that's chosen at random gets a number that's easy to pass on.
const random_classes = 9999

// How long the program has to finish after a signal such as SIGTERM.
const time_to_stop = 5s

// The game has no Alt keys, so Escape and a key that arrives right behind it count as two.
const screen_options = ui.Options { uses_alt: false }

// Takes over the terminal, runs the view until it ends, and then puts the terminal back.
fn run_on_screen(edit app: App) -> ui.Ending {
  (ending, received) = terminal.full_screen(time_to_stop, screen => with ScreenIo = screen.io() {
    ui.run(edit app, screen_options, (edit draft, edit provider) => with ui.View = edit provider {
      view.show(edit draft)
    })
  })

  // If a signal stopped the program, it exits by that signal once main has returned.
  if received is some(signal) { Signals.exit_with_signal(signal) }
  ending
}

fn main() -> u8 {
  options = cli.read<Options>("board") catch e { return cli.report(e) }
  var app = App.new(options.class_number else u32(1 + Random.below(random_classes)))
  ending = run_on_screen(edit app) catch e {
    return io.report(1, "board: can't use the terminal: {e}")
  }

  match ending {
    :quit => 0
    :interrupted => 130  // as a shell reports Ctrl-C
  }
}
