// point-home
//
// Runs the game on the terminal, for one visitor after another, until someone quits.
import cli
import io
import screen_io { ScreenIo }
import terminal
import extra/term_ui as ui
import ./flash
import ./game { Game }
import ./maps
import ./summary
import ./view

// Nothing gets around the claims of `show_stage`, which say when each of these may be shown.
claim never uses flash.show except [view.show_stage]
claim never uses maps.show except [view.show_stage]
claim never uses summary.show except [view.show_stage]

// A game that tests your sense of direction.
data Options {
  pace: Pace = 2s,  // how long each turn or stride count is shown
  seed: Int?,       // get the same walks again, given the same answers
}

Options is cli.Cli

type Pace = Duration where it > 0s, "has to be more than 0s"

// How long the program has to finish after a signal such as SIGTERM.
const time_to_stop = 5s

// Takes over the terminal, runs the view until it ends, and then puts the terminal back.
fn run_on_screen(edit game: Game, pace: Duration) -> ui.Ending {
  options = ui.Options { uses_mouse: false }
  (ending, received) = terminal.full_screen(time_to_stop, screen => with ScreenIo = screen.io() {
    ui.run(edit game, options, (edit draft, edit provider) => with ui.View = edit provider {
      view.show(edit draft, pace)
    })
  })

  // If a signal stopped the program, it exits by that signal once main has returned.
  if received is some(signal) { Signals.exit_with_signal(signal) }
  ending
}

fn main() -> u8 {
  options = cli.read<Options>("point-home") catch e { return cli.report(e) }
  var game = Game.new(options.seed else Random.below(Int.max_value()))
  ending = run_on_screen(edit game, options.pace) catch e {
    return io.report(1, "point-home: can't use the terminal: {e}")
  }

  match ending {
    :quit if game.prompt != :interrupt => 0
    :quit | :interrupted => 130  // as a shell reports Ctrl-C
  }
}
