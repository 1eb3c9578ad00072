// The running program: the collection, the reader's place in it, and reloading.
import ./app { App }
import ./command_line { Options }
import ./file_names { stream_kind, without_repeats }
import ./index { Index }
import ./loading { load }
import ./view

// The index is frozen, since `ui.run` copies its state for each key.
pub type Browser { index: Frozen<Index>, app: App }

pub fn Browser.new(take index: Index) -> Browser {
  Browser { index: Frozen.of(index), app: App.new() }
}

pub fn Browser.show(edit self, options: Options) {
  if view.show(@index.value, edit @app) { @reload(options) }
}

// Files that would stop a fresh start leave the index as it is.
fn Browser.reload(edit self, options: Options) {
  // Unless one is a pipe or a terminal, the files are loaded as at the start. If that succeeds it
  // gives the new index, and otherwise the index stays as it was.
  claim any stream_problems(_) returned streams {
    if streams.is_empty() {
      (any load(given) returned fresh { given == options and identical(@index.value, fresh) })
        or any load(given) failed _ { given == options and identical(@index, old @index) }
    } else {
      identical(@index, old @index)
    }
  }

  streams = stream_problems(options)
  if not streams.is_empty() { return @app.show_problems(streams) }

  index = load(options) catch refusal { return @app.show_problems(refusal.problems) }
  @app.carry_over(@index.value, index)
  @app.notice = "Reloaded {index.ghazals.size.with_noun("poem", "poems")}"
  @index = Frozen.of(index)
}

// A second read of a pipe or a terminal would wait for ever, or find nothing and quietly lose its
// poems.
fn stream_problems(options: Options) -> List<Text> {
  files = [options.sounds] + without_repeats(options.sounds, options.poems)
  files.filter_map(file => "radif: {file.text()}: {try stream_kind(file)} can't be read again")
}
