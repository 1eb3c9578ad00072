// radif SOUNDS POEMS...
//
// Loads a collection of ghazals, and shows its index on the terminal until the reader quits.
import cli
import io
import screen_io { ScreenIo }
import terminal
import extra/term_ui as ui
import ./browser { Browser }
import ./command_line { Options }
import ./index { Index }
import ./loading { load }

// How long the program has to finish after a signal such as SIGTERM.
const time_to_stop = 5s

// Takes over the terminal, runs the view until it ends, and then puts the terminal back.
fn browse(options: Options, take index: Index) -> ui.Ending {
  var browser = Browser.new(index)

  // The mouse is left to the terminal, so that a reader can select a couplet and copy it.
  ui_options = ui.Options { uses_mouse: false, uses_alt: false }
  (ending, received) = terminal.full_screen(time_to_stop, screen => with ScreenIo = screen.io() {
    ui.run(edit browser, ui_options, (edit draft, edit provider) => with ui.View = edit provider {
      draft.show(options)
    })
  })

  // If a signal stopped the program, it exits by that signal once main has returned.
  if received is some(signal) { Signals.exit_with_signal(signal) }
  ending
}

fn main() -> u8 {
  options = cli.read<Options>("radif") catch e { return cli.report(e) }
  index = load(options) catch refusal {
    for problem in refusal.problems { io.print_error(problem) }
    return 1
  }

  ending = browse(options, index) catch e {
    return io.report(1, "radif: can't use the terminal: {e}")
  }

  match ending {
    :quit => 0
    :interrupted => 130  // as a shell reports Ctrl-C
  }
}
