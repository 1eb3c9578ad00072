// These tests run the real main on a fake terminal. Time is simulated, so waiting takes no time.
import sockets { FakeSignals }
import system { FakeEnv, FakeLog, FakeStdin, FakeStdout }
import unix { FakeStderr, FakeTerminal }
import ./machine { disk_with_poems }
import ./samples

with Env = FakeEnv { arguments: ["sounds.txt", "a.txt", "b.txt"] },
  Fs, Disk, FileInfo, FileControl = disk_with_poems(),
  Log = FakeLog.new(),
  Signals = FakeSignals.new(),
  Stderr = FakeStderr {},
  Stdin = FakeStdin { input: [], stays_open: true },
  Stdout, Console = FakeStdout.new(),
  Terminal = FakeTerminal.new()

test "the poems of every file are shown, q quits, and the terminal is put back" {
  // If the q were lost, the program would rightly keep running.
  run_as_written()
  Stdin.after(1s, "q")
  expect main() == 0 and Terminal.mode is :normal and Stderr.bytes.is_empty()
  expect Stdout.out.contains("kar chale") and Stdout.out.contains("kiyā")
}

test "Ctrl-C isn't a success" {
  run_as_written()
  Stdin.after(1s, "\x03")
  expect main() == 130
}

test "the terminal is put back after SIGTERM" {
  run_as_written()  // If the signal were lost, the program would rightly keep running.
  Signals.after(1s, :term)
  _ = main()
  expect Terminal.mode is :normal and Signals.exit_signal == :term
}

test "it says so if there's no terminal" {
  Terminal.attached = false
  expect main() == 1 and Log.lines.any(line => line.contains("can't use the terminal"))
}

test "the table needs a file of poems after it" {
  Env.arguments = ["sounds.txt"]
  expect main() == 2 and Stdout.out.is_empty()
  expect Log.lines.any(line => line.contains("too few arguments"))
}

test "the problems of every file are reported, and nothing is shown" {
  Fs.files["sounds.txt"] = copy "s ṣ\nz ṣ".bytes
  Fs.files["a.txt"] = copy "poet: Mīr\nalone".bytes
  Fs.files["b.txt"] = [0xff]
  expect main() == 1 and Stdout.out.is_empty()
  expect Stderr.bytes.utf8_lossy().lines() == [
    "sounds.txt:2: \"ṣ\" is already a spelling of \"s\"",
    "a.txt:2: this line has no partner in its couplet",
    "b.txt:1: this line isn't UTF-8 text",
  ]
}

test "each bad note gets one message, and stops the load" {
  lines: List<Str> = [
    "poet: A", "rhyme: yār", "refrain: hai", "refrain: kā", "huā hai", "davā hai", "accept: vafā",
    "ham haiñ bezār", "accept: bezār", "burā hai", "accept:",
  ]
  Fs.write_file("sounds.txt", samples.sounds_file)
  Fs.write_file("a.txt", lines.join("\n"))
  expect main() == 1 and Stdout.out.is_empty()
  expect Stderr.bytes.utf8_lossy().lines() == [
    "a.txt:2: a rhyme has to begin at a vowel",
    "a.txt:4: this poem's refrain is already stated",
    "a.txt:7: the line above doesn't have this word",
    "a.txt:9: an accept has to be directly under a line that should rhyme",
    "a.txt:11: this note has nothing after its colon",
  ]
}

test "one missing file stops the load, so that its poems aren't quietly left out" {
  _ = Fs.files.swap_remove(each("sounds.txt", "a.txt", "b.txt"))
  expect main() == 1 and Stdout.out.is_empty()
  expect Stderr.bytes.contains("no such file")
}

test "it says so if there are no poems" {
  for name in ["a.txt", "b.txt"] { Fs.files[name] = [] }
  expect main() == 1 and Stderr.bytes.utf8_lossy() == "radif: there are no poems in those files\n"
}

test "the table alone has no poems, and a missing one is reported once" {
  Env.arguments = ["sounds.txt", "sounds.txt"]
  expect main() == 1
  _ = Fs.files.swap_remove("sounds.txt")
  expect main() == 1
  expect Stderr.bytes.utf8_lossy().lines()
    == ["radif: there are no poems in those files", "radif: sounds.txt: no such file or folder"]
}

test "a file with old Mac line endings isn't taken for one long comment, and left out" {
  Fs.files["b.txt"] = copy "# Dāġh\rpoet: Dāġh\ryār kiyā\rpār kiyā\r".bytes
  Terminal.attached = false
  expect main() == 1
  expect Stderr.bytes.utf8_lossy().lines() == ["b.txt:1: a poem has to begin with \"poet: NAME\""]
}

test "a file that isn't UTF-8 is reported once, at its first such line" {
  Fs.files["bad.txt"] = concat(["# Mīr\n\npoet: Mīr\nyār\npār\ndu", [0x92], "ā\nvaf", [0xe9], "\n"])
  Env.arguments = ["sounds.txt", "bad.txt", "bad.txt"]
  expect main() == 1 and Stdout.out.is_empty()
  expect Stderr.bytes.utf8_lossy().lines() == ["bad.txt:6: this line isn't UTF-8 text"]
}

test "a table that isn't UTF-8 is reported with its line, and so are the poems' mistakes" {
  Fs.files["sounds.txt"] = concat(["ā aa\ne ", [0xe9], "\n"])
  Fs.files["a.txt"] = copy "yār\npoet: Mīr\nyār\npār\n".bytes
  expect main() == 1 and Stdout.out.is_empty()
  expect Stderr.bytes.utf8_lossy().lines() == [
    "sounds.txt:2: this line isn't UTF-8 text",
    "a.txt:1: a poem has to begin with \"poet: NAME\"",
  ]
}

// Windows' quote and é, UTF-16's mark, a character that's cut off, one that's written too long, a
// surrogate, and one that's past the end of Unicode.
const bad_bytes: List<List<u8>> = [
  [0x92],
  [0xe9],
  [0xff, 0xfe],
  [0xe2, 0x80],
  [0xc0, 0x8a],
  [0xed, 0xa0, 0x80],
  [0xf4, 0x90, 0x80, 0x80],
]

test "the first line that isn't UTF-8 is reported, whatever is around it in either file" (
  earlier: List<(Text, Bool)>,
  start: Text,
  rest: List<u8>?,
) {
  name = each("sounds.txt", "a.txt")
  var contents = List<u8>()
  for (line, has_cr) in earlier {
    contents.extend("{line.replace("\n", "")}{if has_cr { "\r\n" } else { "\n" }}")
  }

  contents.extend(start.replace("\n", ""))
  contents.extend(each(bad_bytes))
  if rest is some(bytes) { contents.extend(concat([" ", bytes])) }
  Fs.files[name] = contents
  Fs.files["b.txt"] = copy "poet: Mīr\nalone".bytes
  expect main() == 1 and Stdout.out.is_empty()
  expect Stderr.bytes.utf8_lossy().lines() == [
    "{name}:{earlier.size + 1}: this line isn't UTF-8 text",
    "b.txt:2: this line has no partner in its couplet",
  ]
}
