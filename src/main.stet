// radif SOUNDS POEMS...
//
// Loads a collection of ghazals, and shows its index on the terminal until the reader quits.
import cli
import io
import screen_io { ScreenIo }
import terminal
import extra/term_ui as ui
import ./app { App }
import ./ghazal { Ghazal }
import ./index { Index }
import ./poems
import ./sounds { Table }
import ./source { Refused }
import ./view

// Finds the refrain and rhyme of each ghazal, and lets you browse the poems that share them.
data Options {
  sounds: cli.File,  // the table of equivalent sounds
  poems: Files,      // files of poems, each of which begins with "poet: NAME"
}

type Files = List<cli.File> where it.size > 0

Options is cli.Cli { sounds as "SOUNDS", poems as "POEMS" }

// How long the program has to finish after a signal such as SIGTERM.
const time_to_stop = 5s

// Reports every problem in every file, and returns none if there were any.
fn load(options: Options) -> Index? {
  sound_table = read_with(options.sounds, Table.parse)
  files = options.poems.map(file => read_with(file, contents => poems.parse(file.text(), contents)))
  known_sounds = try sound_table
  var ghazals = List<Ghazal>()
  for file in take files {
    for poem in try file { ghazals.push(Ghazal.of(poem, known_sounds)) }
  }

  Index.new(ghazals)
}

fn read_with<T: Owned>(file: cli.File, parse: fn(Str) -> T fails Refused) -> T? {
  contents = io.read_text(file.path()) catch e {
    io.print_error("radif: {e.unquoted()}")
    return none
  }

  parse(contents) catch refused {
    for problem in refused.problems {
      io.print_error("{file.text()}:{problem.line_number}: {problem.message}")
    }

    return none
  }
}

// Takes over the terminal, runs the view until it ends, and then puts the terminal back.
fn browse(index: Index) -> ui.Ending {
  var app = App.new()

  // The mouse is left to the terminal, so that a reader can select a couplet and copy it.
  options = ui.Options { uses_mouse: false, uses_alt: false }
  (ending, received) = terminal.full_screen(time_to_stop, screen => with ScreenIo = screen.io() {
    ui.run(edit app, options, (edit draft, edit provider) => with ui.View = edit provider {
      view.show(index, edit draft)
    })
  })

  // If a signal stopped the program, it exits by that signal once main has returned.
  if received is some(signal) { Signals.exit_with_signal(signal) }
  ending
}

fn main() -> u8 {
  options = cli.read<Options>("radif") catch e { return cli.report(e) }
  index = load(options) else return 1
  if index.ghazals.is_empty() {
    return io.report(1, "radif: there are no poems in those files")
  }

  ending = browse(index) catch e { return io.report(1, "radif: can't use the terminal: {e}") }
  match ending {
    :quit => 0
    :interrupted => 130  // as a shell reports Ctrl-C
  }
}
