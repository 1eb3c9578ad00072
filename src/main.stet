// radif SOUNDS POEMS...
//
// Loads a collection of ghazals, and shows its index on the terminal until the reader quits.
import cli
import io
import screen_io { ScreenIo }
import terminal
import extra/term_ui as ui
import ./app { App }
import ./ghazal { Ghazal }
import ./index { Index }
import ./poems { Poem }
import ./file_names { stream_kind, without_repeats }
import ./sounds { Table }
import ./source { Refused }
import ./view

// Finds the refrain and rhyme of each ghazal, and lets you browse the poems that share them.
data Options {
  sounds: cli.File,  // the table of equivalent sounds
  poems: Files,      // files of poems, each of which begins with "poet: NAME"
}

type Files = List<cli.File> where it.size > 0

Options is cli.Cli { sounds as "SOUNDS", poems as "POEMS" }

// How long the program has to finish after a signal such as SIGTERM.
const time_to_stop = 5s

const no_poems = "radif: there are no poems in those files"

fn load_or_report(options: Options) -> Index? {
  var problems = List<Text>()
  loaded = load(options, edit problems)
  for problem in problems { io.print_error(problem) }
  loaded
}

// Adds every problem in every file to `problems`, and returns none if there were any.
fn load(options: Options, edit problems: List<Text>) -> Index? {
  // Every poem of every file reaches the index.
  claim if result is some(index) {
    any Table.parse(_) returned sound_table {
      any without_repeats(sounds, given) returned distinct {
        sounds == options.sounds and given == options.poems and every file in distinct {
          any read_poems(named, checked_by, _) returned found {
            named == file
              and checked_by == sound_table
              and found is some(all)
              and has_all(index.ghazals, all, sound_table)
          }
        }
      }
    }
  }

  sound_table = read_with(options.sounds, edit problems, Table.parse)
  names = without_repeats(options.sounds, options.poems)
  var files = List<List<Poem>?>()
  for at, file in names {
    invariant files.size == at

    invariant every done in 0..at {
      any read_poems(named, checked_by, _) returned found {
        named == names[done] and checked_by == sound_table and found == files[done]
      }
    }

    files.push(read_poems(file, sound_table, edit problems))
  }

  index_all(files, try sound_table)
}

fn read_poems(file: cli.File, sound_table: Table?, edit problems: List<Text>) -> List<Poem>? {
  claim if result is some(found) {
    any io.read(path, _) returned contents {
      path == file.path()
        and found == poems.parse(file.text(), source.decode(contents), sound_table)
    }
  }

  read_with(file, edit problems, contents => poems.parse(file.text(), contents, sound_table))
}

spec fn has_all(ghazals: [Ghazal], found: [Poem], sound_table: Table) -> Bool {
  every poem in found { ghazals.has(Ghazal.of(poem, sound_table)) }
}

// Returns none if any of the files was refused.
fn index_all(take files: List<List<Poem>?>, sound_table: Table) -> Index? {
  claim (result is none) == (old files).any(file => file is none)
  claim if result is some(index) {
    index.ghazals.size == (old files).sum(file => file?.size else 0) and every file in old files {
      file is some(found) and has_all(index.ghazals, found, sound_table)
    }
  }

  var ghazals = List<Ghazal>()
  for at, file in take files {
    invariant ghazals.size == (old files)[..at].sum(done => done?.size else 0)
    invariant every done in (old files)[..at] {
      done is some(found) and has_all(ghazals, found, sound_table)
    }

    found = try take file
    spec earlier = ghazals
    spec given = found

    // Each poem is dropped once it's worked out, so that the collection isn't held twice.
    for position, poem in take found {
      invariant earlier.is_prefix_of(ghazals) and ghazals.size == earlier.size + position
      invariant has_all(ghazals, given[..position], sound_table)

      ghazals.push(Ghazal.of(poem, sound_table))
    }
  }

  Index.new(ghazals, sound_table)
}

fn read_with<T: Owned>(
  file: cli.File,
  edit problems: List<Text>,
  parse: fn(Str) -> T fails Refused,
) -> T? {
  contents = io.read(file.path()) catch e {
    problems.push("radif: {e.unquoted()}")
    return none
  }

  parse(source.decode(contents)) catch refused {
    for problem in refused.problems {
      problems.push("{file.text()}:{problem.line_number}: {problem.message}")
    }

    return none
  }
}

// The index is frozen, since `ui.run` copies its state for each key.
type Browser { index: Frozen<Index>, app: App = App.new() }

fn Browser.show(edit self, options: Options) {
  if view.show(@index.value, edit @app) { @reload(options) }
}

// Files that would stop a fresh start leave the index as it is.
fn Browser.reload(edit self, options: Options) {
  // Unless one is a pipe or a terminal, the files are loaded as at the start. If that gives poems,
  // they're the index, and otherwise it stays as it was.
  claim any stream_problems(_) returned streams {
    if streams.is_empty() {
      any load(given, _) returned loaded {
        given == options
          and if loaded is some(fresh) and not fresh.ghazals.is_empty() {
            identical(@index.value, fresh)
          } else {
            identical(@index, old @index)
          }
      }
    } else {
      identical(@index, old @index)
    }
  }

  var problems = stream_problems(options)
  if not problems.is_empty() { return @app.show_problems(problems) }

  index = load(options, edit problems) else return @app.show_problems(problems)
  if index.ghazals.is_empty() { return @app.show_problems([no_poems]) }
  @app.carry_over(@index.value, index)
  @app.notice = "Reloaded {index.ghazals.size.with_noun("poem", "poems")}"
  @index = Frozen.of(index)
}

// A second read of a pipe or a terminal would wait for ever, or find nothing and quietly lose its
// poems.
fn stream_problems(options: Options) -> List<Text> {
  files = [options.sounds] + without_repeats(options.sounds, options.poems)
  files.filter_map(file => "radif: {file.text()}: {try stream_kind(file)} can't be read again")
}

// Takes over the terminal, runs the view until it ends, and then puts the terminal back.
fn browse(options: Options, take index: Index) -> ui.Ending {
  var browser = Browser { index: Frozen.of(index) }

  // The mouse is left to the terminal, so that a reader can select a couplet and copy it.
  ui_options = ui.Options { uses_mouse: false, uses_alt: false }
  (ending, received) = terminal.full_screen(time_to_stop, screen => with ScreenIo = screen.io() {
    ui.run(edit browser, ui_options, (edit draft, edit provider) => with ui.View = edit provider {
      draft.show(options)
    })
  })

  // If a signal stopped the program, it exits by that signal once main has returned.
  if received is some(signal) { Signals.exit_with_signal(signal) }
  ending
}

fn main() -> u8 {
  options = cli.read<Options>("radif") catch e { return cli.report(e) }
  index = load_or_report(options) else return 1
  if index.ghazals.is_empty() { return io.report(1, no_poems) }

  ending = browse(options, index) catch e {
    return io.report(1, "radif: can't use the terminal: {e}")
  }

  match ending {
    :quit => 0
    :interrupted => 130  // as a shell reports Ctrl-C
  }
}
