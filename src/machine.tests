// A fake disk and command line, for the tests that load files.
import cli
import system { FakeDisk, FakeEnv }
import ./command_line { Options }
import ./index { Index }
import ./loading { load }

pub fn disk_with_poems() -> FakeDisk {
  var disk = FakeDisk.new()
  disk.files["sounds.txt"] = copy "ā aa".bytes
  disk.files["a.txt"] = copy "poet: Mīr\ndu'ā kar chale\nvafaa kar chale\n".bytes
  disk.files["b.txt"] = copy "poet: Dāġh\nyār kiyā\npār kiyā\n".bytes
  disk
}

pub fn options_for(arguments: List<Text>) -> Options {
  with Env = FakeEnv { arguments } {
    cli.read<Options>("radif") catch _ { panic("the command line is good") }
  }
}

pub fn load_named(arguments: List<Text>) -> Index { load(options_for(arguments)) }

pub fn problems_with(arguments: List<Text>) -> List<Text> {
  _ = load_named(arguments) catch refusal { return refusal.problems }
  []
}

// Loads a table and a file of poems from a disk that has only those.
pub fn load_written(poems: Str, rows: Str) -> Index {
  var disk = FakeDisk.new()
  disk.write_file("sounds.txt", rows)
  disk.write_file("ghazals.txt", poems)
  with Fs, Disk, FileInfo, FileControl = take disk { load_named(["sounds.txt", "ghazals.txt"]) }
}
