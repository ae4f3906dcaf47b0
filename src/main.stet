// stolen-egg
//
// Runs the game on the terminal until the player quits.
import cli
import io
import screen_io { ScreenIo }
import terminal
import extra/term_ui as ui
import ./app { App }
import ./view

// Relay a stolen egg through the treetops, ahead of its mother.
data Options {
  seed: Int?,  // grow the same forest each time
}

Options is cli.Cli { seed as "SEED" }

// How long the program has to finish after a signal such as SIGTERM.
const time_to_stop = 5s

// Takes over the terminal, runs the view until it ends, and then puts the terminal back.
fn run_on_screen(edit app: App) -> ui.Ending {
  (ending, received) = terminal.full_screen(time_to_stop, screen => with ScreenIo = screen.io() {
    has_color = ScreenIo.palette() is :ansi16 | :ansi256 | :true_color
    ui.run(
      edit app,
      ui.Options { uses_mouse: false },
      (edit draft, edit provider) => with ui.View = edit provider {
        view.show(edit draft, has_color)
      },
    )
  })

  // If a signal stopped the program, it exits by that signal once main has returned.
  if received is some(signal) { Signals.exit_with_signal(signal) }
  ending
}

fn main() -> u8 {
  options = cli.read<Options>("stolen-egg") catch e { return cli.report(e) }
  var app = App.new(options.seed else Random.below(1_000_000_000))
  ending = run_on_screen(edit app) catch e {
    return io.report(1, "stolen-egg: can't use the terminal: {e}")
  }

  match ending {
    :quit => 0
    :interrupted => 130  // as a shell reports Ctrl-C
  }
}
