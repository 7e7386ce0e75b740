// it-fit
//
// Runs the game on the terminal until the player quits.
import cli
import io
import screen_io { ScreenIo }
import terminal
import extra/term_ui as ui
import ./app { App }
import ./view

// It Fit This Morning: a long hike with a backpack packed in layers.
data Options {
  seed: u32?,  // the number of a moor to walk again, with the same weather and pack
}

Options is cli.Cli { seed as "MOOR" }

// A moor that's picked at random has a number that's easy to note down.
const random_seeds = 100_000

// How long the program has to finish after a signal such as SIGTERM.
const time_to_stop = 5s

// Takes over the terminal, runs the view until it ends, and then puts the terminal back.
fn run_on_screen(edit app: App) -> ui.Ending {
  (ending, received) = terminal.full_screen(time_to_stop, screen => with ScreenIo = screen.io() {
    palette = ScreenIo.palette()
    options = ui.Options { uses_mouse: false, uses_alt: false }
    ui.run(edit app, options, (edit draft, edit provider) => with ui.View = edit provider {
      view.show(edit draft, palette)
    })
  })

  // If a signal stopped the program, it exits by that signal once main has returned.
  if received is some(signal) { Signals.exit_with_signal(signal) }
  ending
}

fn main() -> u8 {
  options = cli.read<Options>("it-fit") catch e { return cli.report(e) }
  var app = App.new(options.seed else u32(Random.below(random_seeds)))
  app.shows_help = true
  ending = run_on_screen(edit app) catch e {
    return io.report(1, "it-fit: can't use the terminal: {e}")
  }

  match ending {
    :quit => 0
    :interrupted => 130  // as a shell reports Ctrl-C
  }
}
