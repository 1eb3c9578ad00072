// Reads the table and the files of poems, and builds their index.
import cli
import io
import ./command_line { Options }
import ./file_names { without_repeats }
import ./ghazal { Ghazal }
import ./index { Index }
import ./poems { Poem }
import ./sounds { Table }
import ./source { Refused }

// Every problem in every file, each as it's shown to the editor.
pub data NotLoaded { problems: List<Text> }

// The start and each reload both come through here, so they refuse the same files.
pub fn load(options: Options) -> Index {
  // It succeeds just when all of the files are good, and there's a poem in them.
  claim any read_all(given, _) returned found {
    given == options
      and if found is some(index) and not index.ghazals.is_empty() {
        succeeds and identical(result, index)
      } else {
        fails
      }
  }

  var problems = List<Text>()
  index = read_all(options, edit problems) else fail NotLoaded { problems }
  if index.ghazals.is_empty() {
    fail NotLoaded { problems: ["radif: there are no poems in those files"] }
  }

  index
}

// Adds every problem in every file to `problems`, and returns none if there were any.
fn read_all(options: Options, edit problems: List<Text>) -> Index? {
  // Every poem of every file reaches the index.
  claim if result is some(index) {
    any Table.parse(_) returned sound_table {
      any without_repeats(sounds, given) returned distinct {
        sounds == options.sounds and given == options.poems and every file in distinct {
          any read_poems(named, checked_by, _) returned found {
            named == file
              and checked_by == sound_table
              and found is some(all)
              and has_all(index.ghazals, all, sound_table)
          }
        }
      }
    }
  }

  sound_table = read_with(options.sounds, edit problems, Table.parse)
  names = without_repeats(options.sounds, options.poems)
  var files = List<List<Poem>?>()
  for at, file in names {
    invariant files.size == at

    invariant every done in 0..at {
      any read_poems(named, checked_by, _) returned found {
        named == names[done] and checked_by == sound_table and found == files[done]
      }
    }

    files.push(read_poems(file, sound_table, edit problems))
  }

  index_all(files, try sound_table)
}

fn read_poems(file: cli.File, sound_table: Table?, edit problems: List<Text>) -> List<Poem>? {
  claim if result is some(found) {
    any io.read(path, _) returned contents {
      path == file.path()
        and found == poems.parse(file.text(), source.decode(contents), sound_table)
    }
  }

  read_with(file, edit problems, contents => poems.parse(file.text(), contents, sound_table))
}

spec fn has_all(ghazals: [Ghazal], found: [Poem], sound_table: Table) -> Bool {
  every poem in found { ghazals.has(Ghazal.of(poem, sound_table)) }
}

// Returns none if any of the files was refused.
fn index_all(take files: List<List<Poem>?>, sound_table: Table) -> Index? {
  claim (result is none) == (old files).any(file => file is none)
  claim if result is some(index) {
    index.ghazals.size == (old files).sum(file => file?.size else 0) and every file in old files {
      file is some(found) and has_all(index.ghazals, found, sound_table)
    }
  }

  var ghazals = List<Ghazal>()
  for at, file in take files {
    invariant ghazals.size == (old files)[..at].sum(done => done?.size else 0)
    invariant every done in (old files)[..at] {
      done is some(found) and has_all(ghazals, found, sound_table)
    }

    found = try take file
    spec earlier = ghazals
    spec given = found

    // Each poem is dropped once it's worked out, so that the collection isn't held twice.
    for position, poem in take found {
      invariant earlier.is_prefix_of(ghazals) and ghazals.size == earlier.size + position
      invariant has_all(ghazals, given[..position], sound_table)

      ghazals.push(Ghazal.of(poem, sound_table))
    }
  }

  Index.new(ghazals, sound_table)
}

fn read_with<T: Owned>(
  file: cli.File,
  edit problems: List<Text>,
  parse: fn(Str) -> T fails Refused,
) -> T? {
  contents = io.read(file.path()) catch e {
    problems.push("radif: {e.unquoted()}")
    return none
  }

  parse(source.decode(contents)) catch refused {
    for problem in refused.problems {
      problems.push("{file.text()}:{problem.line_number}: {problem.message}")
    }

    return none
  }
}
