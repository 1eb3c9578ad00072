// A screen with no terminal, on which tests press keys and read what's drawn.
import extra/term_ui as ui
import extra/tui { Frame }
import ./app { App }
import ./index { Index }
import ./keys { down, end }
import ./machine
import ./samples
import ./view

// What a screen runs: a view, with the state that it keeps.
pub trait Program { show(edit self, edit provider: ui.ViewProvider) }

pub type Screen<P: Program> {
  pub program: P,
  pub readonly session: ui.Session,
  pub readonly frame: Frame,
}

pub fn start<P: Program>(take program: P, size: (Int, Int) = (80, 24)) -> Screen<P> {
  var session = ui.Session.new(size)
  frame = draw(edit session, edit program)
  Screen { program, session, frame }
}

fn draw<P: Program>(edit session: ui.Session, edit program: P) -> Frame {
  session.render((edit provider) => program.show(edit provider))
}

// Returns the screen's text afterward.
pub fn Screen.press(edit self, keys: Str) -> Text {
  @session.send_keys(keys, uses_alt: false)
  @frame = draw(edit @session, edit @program)
  @text()
}

pub fn Screen.resize(edit self, size: (Int, Int)) {
  @session.resize(size)
  @frame = draw(edit @session, edit @program)
}

pub fn Screen.text(self) -> Text { @frame.text() }

// Returns every word on the screen, without the panels' sides and the scroll bars.
pub fn Screen.words(self) -> List<Text> {
  @text().replace("│", " ").replace("┃", " ").words().map(word => "{word}")
}

// Returns the words of the item that the keys go to.
pub fn Screen.selected(self) -> Text { ui.highlighted_text(@frame).words().list().join(" ") }

// Leaves out the borders and spaces, which joins the rows of a line that wraps.
pub fn without_layout(screen: Str) -> Text { screen.replace("│", "").words().list().join("") }

// The program's screens, except that `r` does nothing. browser.tests has the whole program.
pub data Reader { index: Index, app: App = App.new() }

pub Reader is Program {
  fn show(edit self, edit provider: ui.ViewProvider) {
    with ui.View = edit provider { _ = view.show(@index, edit @app) }
  }
}

// Loads the poems as the program would at the start, so that it refuses the same ones.
pub fn reading(poems: Str = samples.poems_file, size: (Int, Int) = (80, 24)) -> Screen<Reader> {
  start(Reader { index: machine.load_written(poems, samples.sounds_file) }, size)
}

// The same, for a file that's written with a slash between its lines.
pub fn reading_slashed(file: Str, rows: Str = samples.sounds_file) -> Screen<Reader> {
  start(Reader { index: machine.load_written(samples.with_breaks(file), rows) })
}

// Each rhyme under the selected refrain, with how many poems it has, and its words.
pub fn Reader.rhymes(self) -> List<Text> {
  @app.headings(@index, :rhyme).map(rhyme => {
    "{rhyme.name} {rhyme.poems.size}: {rhyme.below.map(word => word.name).join(" ")}"
  })
}

// In the samples, these keys select the refrain "kyā hai", and then its word "vafā".
pub const kya_hai = down.repeat(5)
pub const vafa = "{kya_hai}\r\r{end}"

// Starts afresh, and returns the screen's text after these keys.
pub fn screen_after(
  keys: Str,
  poems: Str = samples.poems_file,
  size: (Int, Int) = (80, 24),
) -> Text {
  var screen = reading(poems, size)
  screen.press(keys)
}

pub fn selected_after(
  keys: Str,
  poems: Str = samples.poems_file,
  size: (Int, Int) = (80, 24),
) -> Text {
  var screen = reading(poems, size)
  _ = screen.press(keys)
  screen.selected()
}
