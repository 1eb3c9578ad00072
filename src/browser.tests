import file_details
import system { FakeEnv }
import unix { FakeStderr }
import extra/term_ui as ui
import ./app { Level }
import ./keys { down, end, escape, right, up }
import ./machine { load_named, options_for }
import ./main
import ./samples { poems_under }
import ./screens { Program, Screen }

with Env = FakeEnv { arguments: ["sounds.txt", "ghazals.txt"] },
  Fs, Disk, FileInfo, FileControl = machine.disk_with_poems(),
  Stderr = FakeStderr {}

// The running program, as the editor who changes its files has it.
type Running { options: Options, browser: Browser }

Running is Program {
  fn show(edit self, edit provider: ui.ViewProvider) {
    with ui.View = edit provider { @browser.show(@options) }
  }
}

fn Running.index(self) -> read Index { @browser.index.value }

fn Running.names(self) -> List<Text> {
  Level.all.map(level => @browser.app.heading(@index(), level).name)
}

// Starts the program on the files as they are.
fn start_on(arguments: List<Text> = ["sounds.txt", "ghazals.txt"]) -> Screen<Running> {
  options = options_for(arguments)
  screens.start(Running { options, browser: Browser.new(load(options)) })
}

fn start_on_samples() -> Screen<Running> {
  Fs.write_file("sounds.txt", samples.sounds_file)
  Fs.write_file("ghazals.txt", samples.poems_file)
  start_on()
}

fn change(file: Str, from: Str, to: Str) {
  contents = Fs.files[file].utf8_lossy()
  expect contents.count(from) == 1
  Fs.write_file(file, contents.replace(from, to))
}

fn put_under(line_number: Size, added: Str) {
  contents = Fs.files["ghazals.txt"].utf8_lossy()
  var lines = contents.lines()
  lines.insert(line_number, added)
  Fs.write_file("ghazals.txt", lines.join("\n"))
}

test "r says how many poems there are until the next key, and keeps the selection" {
  var editor = start_on_samples()
  expect not editor.press("/kya\r{right}{down}{right}/lahu\r").contains("Reloaded")
  expect editor.press("r").contains("Reloaded 13 poems")
  expect editor.program.names() == ["kyā hai", "-ū", "lahū"] and editor.selected() == "lahū 1"
  expect not editor.press(down).contains("Reloaded") and editor.selected() == "tū 1"
}

test "the message outlasts a change of size, but not a key that does nothing or only scrolls" {
  Fs.write_file("ghazals.txt", "poet: A\nyār\n{"dil ".repeat(999)}\nek\npār")
  var editor = start_on()
  expect editor.press("fr").contains("Reloaded 1 poem\n")
  editor.resize((60, 20))
  expect editor.text().contains("Reloaded 1 poem\n")
  expect not editor.press(each("x", up, down)).contains("Reloaded")
}

test "r is in the key help, and works, on every screen" {
  var editor = start_on_samples()
  expect editor.press(each("", right, "\t", "\t\r", "\r\r\r", "f", "f\r", "a")).contains("r reload")
  Fs.write_file("ghazals.txt", "poet: A\nyār\npār")
  expect editor.press("r").contains("Reloaded 1 poem\n")
}

test "a new poem shows only after r, and doesn't move the selection" {
  var editor = start_on_samples()
  before = editor.press("/kya\r")
  put_under(144, "poet: A\nhuā ab\ndavā ab")
  expect editor.press("{down}{up}") == before
  screen = editor.press("r")
  expect screen.contains("Reloaded 14 poems") and screen.lines()[1].starts_with("│ ab ")
  expect editor.selected() == "kyā hai 3"
}

test "the table is read again too" {
  var editor = start_on_samples()
  change("sounds.txt", "ā aa -a", "ā aa")
  expect editor.press("rf").contains("3 flagged lines")
  for line_number in [30, 135, 141] {
    expect editor.selected().contains(" ghazals.txt:{line_number} ")
    _ = editor.press(down)
  }
}

test "accepting a line of the samples takes it from the flagged lines to the accepted ones" {
  var lines = samples.poems_file.lines()
  lines.insert(135, "accept: rāt")
  Fs.write_file("sounds.txt", samples.sounds_file)
  Fs.write_file("copy.txt", lines.join("\n"))
  index = load_named(["sounds.txt", "copy.txt", "sounds.txt"])
  expect index.flagged.map(place => index.line(place).number) == [142]
  expect index.accepted.map(place => index.line(place).number) == [135]
  gathering = index.gatherings["rāt"]
  expect gathering.couplets.size == 1 and gathering.poet_count == 1
}

test "accepting a flagged line and reloading brings up the next one" {
  var editor = start_on_samples()
  _ = editor.press("f")
  put_under(135, "accept: rāt")
  expect editor.press("r").contains("1 flagged line ")
  expect editor.selected().starts_with("Ġhālib ghazals.txt:142 ")
  expect editor.press(escape).contains("f 1 flagged  a 1 accepted")
}

test "a reload closes a poem, back to the list of flagged lines, until that's empty" {
  var editor = start_on_samples()
  _ = editor.press("f{down}\r")
  expect editor.selected().contains("aati")
  change("ghazals.txt", "aati", "ātī")
  expect editor.press("r").contains("1 flagged line ")
  expect editor.selected().starts_with("Ġhālib ghazals.txt:135 ")
  change("ghazals.txt", "sārī rāt", "rāt bhar")
  expect editor.press("r").contains("Every poem keeps its pattern.")
}

test "a reload closes a word and its poem, back to the index, and r is a letter while finding" {
  var editor = start_on_samples()
  expect editor.press("\r\r/etibar\r\r").contains("e'tibār: 2 couplets")
  expect editor.press("\r").contains("Rhyme -ār")
  expect editor.press("r").contains("1 poem: hotā › -ār › e'tibār")
  expect editor.selected() == "e'tibār 1"
  expect editor.press("\r").contains("e'tibār: 2 couplets")

  put_under(144, "poet: A\nhuā ab\ndavā ab")
  screen = editor.press("{escape}/r")
  expect screen.contains("Find a word: r") and not screen.contains("Reloaded")
  expect editor.program.index().ghazals.size == 13
}

test "the next refrain is selected if the selected one is gone" {
  var editor = start_on_samples()
  expect editor.selected() == "hotā 1"
  put_under(42, "refrain: -")
  expect editor.press("r").contains("f 6 flagged") and editor.selected() == "kar chale 1"
  expect poems_under(editor.program.index(), "hotā") is none
  expect editor.press(end).contains("3 poems: (no refrain)")
}

test "a selection that a reload moves far down its column is still on the screen" {
  var editor = start_on_samples()
  _ = editor.press("/kya\r")
  put_under(144, List.filled_by(50, number => "poet: A\nhuā a{number}\ndavā a{number}").join("\n"))
  expect editor.press("r").contains("Reloaded 63 poems")
    and editor.selected().starts_with("kyā hai 3")
}

table Move   | keys: Str {
  down       | down
  end        | end
  next_rhyme | "{right}{down}"
  last_word  | "{right}{right}{end}"
  back       | escape
  enter      | "\r"
  poems      | "\t{end}"
  flagged    | "f{down}"
  accepted   | "a{down}"
}

// Each round is some moves and then a reload, of the same file or of other poems.
data Round { moves: List<Move>, drafts: List<samples.Draft>?, accepted: u8 }
type Rounds = List<Round> where it.size <= 4

// Where README.md says that a selection goes, if it isn't kept by its name.
fn kept_position(position: Int, count: Int) -> Int {
  if position < count { position } else if count == 0 { 0 } else { count - 1 }
}

test "after any moves and changes, a reload gives a fresh start's index and keeps the place" (
  rounds: Rounds,
) {
  set_time_limit(120s)
  var editor = start_on_samples()
  for round in rounds {
    _ = editor.press(round.moves.map(move => move.keys).join(""))
    (earlier, names) = (copy editor.program.browser.app, editor.program.names())
    if round.drafts is some(drafts) {
      noted = "{samples.licensed_poem}\n".repeat(round.accepted % 3)
      Fs.write_file("ghazals.txt", "poet: A\nyār\npār\n{noted}{samples.write(drafts)}")
    }

    screen = editor.press("r")
    fresh = load(editor.program.options)
    expect editor.program.index() == fresh
    expect screen.contains("Reloaded {fresh.ghazals.size} poem")

    now = editor.program.browser.app
    expect now.level == earlier.level and now.is_in_poems == earlier.is_in_poems
    for at, level in Level.all {
      column = now.headings(fresh, level).map(heading => heading.name)
      if column.has(names[at]) {
        expect column[now.chosen(level)] == names[at]
      } else {
        expect now.chosen(level) == kept_position(earlier.chosen(level), column.size)
      }

      if round.drafts is none { expect now.chosen(level) == earlier.chosen(level) }
    }

    poem_count = now.heading(fresh, now.level).poems.size
    expect now.chosen_poem == kept_position(earlier.chosen_poem, poem_count)
    lists = earlier.pages.filter(page => page.subject is :lines(_))
    expect now.pages.map(page => page.subject) == lists.map(page => page.subject)
    if lists.first() is some(list) {
      count = if list.subject is :lines(:flagged) {
        fresh.flagged.size
      } else {
        fresh.accepted.size
      }

      expect now.pages[0].chosen == kept_position(list.chosen, count)
    } else {
      expect editor.session.focused_name() == if now.is_in_poems { "poems" } else { now.level.name }
    }
  }
}

test "a refused reload lists what a fresh start would print, and Esc goes back to the same screen" {
  var editor = start_on_samples()
  before = editor.press(each("", "/kya\r\t{down}", "\r\r\r", "\t\r{down}", "f{down}", "f\r", "a"))
  change("sounds.txt", "v w", "v w s")
  put_under(135, "accept:")
  put_under(144, "alone")
  screen = editor.press("r")
  expect screen.contains("Not reloaded: 3 problems") and not screen.contains("Reloaded")
  expect Stderr.bytes.is_empty() and not editor.session.has_quit()
  expect main.main() == 1
  printed = Stderr.bytes.utf8_lossy()
  expect printed.lines().size == 3 and printed.lines().all(line => screen.contains("│ {line} "))
  expect editor.press(escape) == before
}

type Damage = deleted | denied | not_utf8 | emptied

test "a file that can't be read, or has no poems left, doesn't cost the editor their place" {
  var editor = start_on_samples()
  _ = editor.press("f{down}\r")
  (damage, message) = each(
    (Damage.deleted, "radif: ghazals.txt: no such file or folder"),
    (Damage.denied, "radif: ghazals.txt: access is denied"),
    (Damage.not_utf8, "ghazals.txt:1: this line isn't UTF-8 text"),
    (Damage.emptied, "radif: there are no poems in those files"),
  )
  match damage {
    :deleted => _ = Fs.files.swap_remove("ghazals.txt")
    :denied => Fs.denied.push("ghazals.txt")
    :not_utf8 => Fs.files["ghazals.txt"] = [0xff]
    :emptied => Fs.files["ghazals.txt"] = []
  }

  expect editor.press("r").contains("Not reloaded: 1 problem ") and editor.selected() == message
  Fs.denied.clear()
  Fs.write_file("ghazals.txt", samples.poems_file)
  screen = editor.press("r")
  expect screen.contains("Reloaded 13 poems") and screen.contains("2 flagged lines")
  expect editor.selected().starts_with("Ġhālib ghazals.txt:141 ")
}

test "every problem can be read, and another try replaces the list and keeps its position" {
  var editor = start_on_samples()
  before = editor.text()
  Fs.write_file("ghazals.txt", "poet: A\nalone\n".repeat(100))
  expect editor.press("r{end}").contains("100 problems")
  expect editor.selected().starts_with("ghazals.txt:200: ")
  Fs.write_file("ghazals.txt", "poet: A\nalone\n".repeat(50))
  expect editor.press("r").contains("50 problems")
  expect editor.selected().starts_with("ghazals.txt:100: ")
  expect editor.press(escape) == before
}

test "a reload is refused if the table or a file of poems is a pipe" {
  var editor = start_on(["sounds.txt", "a.txt", "b.txt", "b.txt", "sounds.txt"])
  before = editor.press(down)
  name = each("sounds.txt", "b.txt")
  _ = Fs.files.swap_remove(name)
  file_details.make_pipe("./{name}", 0x180)
  expect editor.press("r").contains("Not reloaded: 1 problem ")
  expect editor.selected() == "radif: {name}: a pipe can't be read again"
  expect editor.press(escape) == before
}

test "a reload is refused if the table or some poems were typed at the terminal" {
  (name, is_table) = (each("/dev/stdin", "/dev/tty"), each(false, true))
  Fs.write_file(name, if is_table { "ā aa" } else { "poet: A\nhua ab\ndava ab\n" })
  var editor = start_on(if is_table { [name, "a.txt"] } else { ["sounds.txt", "a.txt", name] })
  before = editor.text()

  // A real terminal would keep a second read waiting.
  Fs.write_file(name, "")
  expect editor.press("r").contains("Not reloaded: 1 problem ")
  expect editor.selected().starts_with("radif: {name}: ")
  expect editor.selected().ends_with(" can't be read again")
  expect editor.press(escape) == before
}

// What a name may lead to by the time of a reload.
table Target | path: Text     | is_safe_to_read: Bool {
  regular    | "/tmp/regular" | true
  empty      | "/dev/null"    | true
  pipe       | "/tmp/pipe"    | false
  terminal   | "/dev/pts/7"   | false
  endless    | "/dev/zero"    | false
}

test "whatever the names lead to, r reads nothing that may not end, and a refusal loses no poem" {
  var editor = start_on(["sounds.txt", "a.txt", "b.txt", "a.txt"])
  (before, index) = (editor.press(down), copy editor.program.index())
  Fs.write_file("/tmp/regular", "")
  file_details.make_pipe("/tmp/pipe", 0x180)
  for device in [Target.terminal, :endless] { Fs.write_file(device.path, "") }

  var unsafe_names = List<Text>()
  for name in ["sounds.txt", "a.txt"] {
    target = each(Target.all)
    _ = Fs.files.swap_remove(name)
    file_details.make_symlink(system.any_path(target.path), "./{name}")
    if not target.is_safe_to_read { unsafe_names.push(name) }
  }

  reads = Fs.read.calls.size
  screen = editor.press("r")
  if unsafe_names.is_empty() {
    expect screen.contains("Reloaded 1 poem\n") and Fs.read.calls.size > reads
  } else {
    expect Fs.read.calls.size == reads
    expect editor.selected().starts_with("radif: {unsafe_names[0]}: ")
    expect editor.press(escape) == before and editor.program.index() == index
  }

  _ = editor.press("q")
  expect editor.session.has_quit()
}
