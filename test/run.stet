// Types into the built program, PROGRAM, on a terminal of its own, and checks what it draws.
//
// This covers starting with a large collection, a few keys, reloading and quitting, and poems that
// are typed at the terminal or piped in. The tests in src/ have the rest.
import exec
import io
import net
import settings
import tasks
import extra/tui

const sounds_file: Str = embed "../samples/sounds.txt"
const poems_file: Str = embed "../samples/ghazals.txt"

const noted_poem =
  "poet: Ġhālib\nrefrain: yād āyā\nrhyme: -ar\ntar yād āyā\nfariyād āyā\naccept: fariyād\n"

// It waits for Enter between the two runs, so that the first one's message can be read.
const piping_script = """
  cat samples.txt | "$PROGRAM" sounds.txt /dev/stdin 2>&1
  echo "exit code $?"
  read -r
  exec "$PROGRAM" sounds.txt <(cat samples.txt)
  """

// This makes 56,000 ghazals, as a large poetry site might have.
const copies = 4000

// Plays the program's output on `screen`, which is a terminal emulator, until that shows `text`.
fn wait_for(terminal: net.Conn, edit screen: tui.Pane, text: Str) {
  while not screen.frame(0).text().contains(text) {
    output = tasks.limit_waits(60s, () => terminal.next()) catch _ { none }
    _ = screen.push(output else panic("it didn't show {text}, but {screen.frame(0).text()}"))
  }
}

// Starts the program, lets `steps` type into it, and then quits it.
fn drive<E>(command: Command, steps: fn(net.Conn, edit tui.Pane) fails E) {
  options = exec.Start {
    input: :terminal,
    output: :terminal,
    rows: 24,
    columns: 80,
    input_permit: exec.any_input(),
  }

  :started(child) = exec.start(command, options) else panic("it didn't start")
  terminal = Exec.stream(child, :input) else panic("it has no terminal")
  var screen = tui.Pane.new(80, 24, 0)
  steps(terminal, edit screen)
  terminal.add("q".bytes)

  // Read to the end, since it can't end while the terminal's buffer is full.
  while tasks.limit_waits(10s, () => terminal.next()) is not none {}
  if not exec.wait_for_end(child) is :exited(0) { panic("it didn't end cleanly") }
}

fn main() {
  program = settings.program("PROGRAM") else panic("PROGRAM isn't set")
  io.save("sounds.txt", sounds_file)
  io.save("samples.txt", poems_file)
  io.save("ghazals.txt", poems_file.repeat(copies))
  io.save("noted.txt", noted_poem.repeat(copies))

  for device in ["/dev/stdin", "/dev/tty"] {
    drive(
      "{program} sounds.txt samples.txt {exec.any_argument(device)}",
      (terminal, edit screen) => { reload_typed_poem(device, terminal, edit screen) },
    )
  }

  io.save("piping.sh", piping_script)
  drive("bash piping.sh", pipe_poems)

  // The second name mustn't double the counts, and the table mustn't be read as poems.
  drive("{program} sounds.txt ghazals.txt ./ghazals.txt noted.txt ./sounds.txt", browse_and_reload)
}

fn reload_typed_poem(device: Str, terminal: net.Conn, edit screen: tui.Pane) {
  terminal.add("poet: A\nhua ab\ndava ab\n\x04".bytes)
  wait_for(terminal, edit screen, "1 poem: ab")
  terminal.add("r".bytes)
  wait_for(terminal, edit screen, "Not reloaded: 1 problem ")
  wait_for(terminal, edit screen, "radif: {device}: ")
  terminal.add("\x1b".bytes)
  wait_for(terminal, edit screen, "1 poem: ab")
}

fn pipe_poems(terminal: net.Conn, edit screen: tui.Pane) {
  wait_for(terminal, edit screen, "can't use the terminal")
  wait_for(terminal, edit screen, "exit code 1\n")
  terminal.add("\n".bytes)
  wait_for(terminal, edit screen, "f 2 flagged")
  terminal.add("r".bytes)
  wait_for(terminal, edit screen, "a pipe can't be read again")
}

fn browse_and_reload(terminal: net.Conn, edit screen: tui.Pane) {
  wait_for(terminal, edit screen, "4,000 poems: hotā")
  terminal.add("/kya\r\r\r/vafa\r\r".bytes)
  wait_for(terminal, edit screen, "vafā: 8,000 couplets by 2 poets")
  terminal.add("\x1b[Df".bytes)
  wait_for(terminal, edit screen, "8,000 flagged lines")
  terminal.add("\x1b[Da".bytes)
  wait_for(terminal, edit screen, "4,000 accepted lines")
  wait_for(terminal, edit screen, "Rhyme -ar (stated)   Refrain yād āyā (stated)")

  // A save puts a new file in the old one's place, as many editors do.
  io.save("noted.txt", "poet: A\nalone\n")
  terminal.add("r".bytes)
  wait_for(terminal, edit screen, "noted.txt:2: this line has no partner in its couplet")
  io.save("noted.txt", noted_poem)
  terminal.add("r".bytes)
  wait_for(terminal, edit screen, "Reloaded 52,001 poems")
  wait_for(terminal, edit screen, "1 accepted line ")

  // A key that's typed during a reload isn't lost.
  terminal.add("r\x1b[D".bytes)
  wait_for(terminal, edit screen, "4,000 poems: kyā hai › -ā › vafā")
}
