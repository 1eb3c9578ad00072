// radif SOUNDS POEMS...
//
// Loads a collection of ghazals, and shows its index on the terminal until the reader quits.
import cli
import io
import screen_io { ScreenIo }
import terminal
import extra/term_ui as ui
import ./app { App }
import ./command_line { Options }
import ./file_names { stream_kind, without_repeats }
import ./index { Index }
import ./loading { load }
import ./view

// How long the program has to finish after a signal such as SIGTERM.
const time_to_stop = 5s

// The index is frozen, since `ui.run` copies its state for each key.
type Browser { index: Frozen<Index>, app: App = App.new() }

fn Browser.show(edit self, options: Options) {
  if view.show(@index.value, edit @app) { @reload(options) }
}

// Files that would stop a fresh start leave the index as it is.
fn Browser.reload(edit self, options: Options) {
  // Unless one is a pipe or a terminal, the files are loaded as at the start. If that succeeds it
  // gives the new index, and otherwise the index stays as it was.
  claim any stream_problems(_) returned streams {
    if streams.is_empty() {
      (any load(given) returned fresh { given == options and identical(@index.value, fresh) })
        or any load(given) failed _ { given == options and identical(@index, old @index) }
    } else {
      identical(@index, old @index)
    }
  }

  streams = stream_problems(options)
  if not streams.is_empty() { return @app.show_problems(streams) }

  index = load(options) catch refusal { return @app.show_problems(refusal.problems) }
  @app.carry_over(@index.value, index)
  @app.notice = "Reloaded {index.ghazals.size.with_noun("poem", "poems")}"
  @index = Frozen.of(index)
}

// A second read of a pipe or a terminal would wait for ever, or find nothing and quietly lose its
// poems.
fn stream_problems(options: Options) -> List<Text> {
  files = [options.sounds] + without_repeats(options.sounds, options.poems)
  files.filter_map(file => "radif: {file.text()}: {try stream_kind(file)} can't be read again")
}

// Takes over the terminal, runs the view until it ends, and then puts the terminal back.
fn browse(options: Options, take index: Index) -> ui.Ending {
  var browser = Browser { index: Frozen.of(index) }

  // The mouse is left to the terminal, so that a reader can select a couplet and copy it.
  ui_options = ui.Options { uses_mouse: false, uses_alt: false }
  (ending, received) = terminal.full_screen(time_to_stop, screen => with ScreenIo = screen.io() {
    ui.run(edit browser, ui_options, (edit draft, edit provider) => with ui.View = edit provider {
      draft.show(options)
    })
  })

  // If a signal stopped the program, it exits by that signal once main has returned.
  if received is some(signal) { Signals.exit_with_signal(signal) }
  ending
}

fn main() -> u8 {
  options = cli.read<Options>("radif") catch e { return cli.report(e) }
  index = load(options) catch refusal {
    for problem in refusal.problems { io.print_error(problem) }
    return 1
  }

  ending = browse(options, index) catch e {
    return io.report(1, "radif: can't use the terminal: {e}")
  }

  match ending {
    :quit => 0
    :interrupted => 130  // as a shell reports Ctrl-C
  }
}
