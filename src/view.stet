// What the screen shows, and what each key does.
import extra/term_ui as ui
import extra/tui { Style }
import ./alphabet
import ./app { App, Level }
import ./index { Heading, Index }
import ./pages
import ./scrolling
import ./shortcuts { Shortcuts }
import ./styles { bold, dim }
import ./verse_view

data Column { title: Str, no_name: Str, style: Style }

table column_of(level: Level) -> Column {
  :refrain => Column { title: "Refrain", no_name: "(no refrain)", style: styles.refrain }
  :rhyme   => Column { title: "Rhyme", no_name: "(no rhyme)", style: Style {} }
  :word    => Column { title: "Rhyming word", no_name: "(no word)", style: styles.word }
}

// This runs again after every key, so change the state only inside a handler.
// It returns true if the key asks for a reload.
pub fn show(index: Index, edit app: App) -> Bool {
  // This comes first, so that it sees the keys that a list or an input takes.
  ui.intercept_keys(event => {
    if event is :key(_, _) { app.notice = none }
    false
  })

  var keys = Shortcuts.new()
  if app.pages.last() is some(page) {
    pages.show(index, edit app, edit keys, page)
  } else {
    ui.row(height: :percent(45), () => {
      for level in Level.all { heading_list(index, edit app, level) }
    })

    poem_list(index, edit app)
    if app.query is some(query) {
      find_line(index, edit app, query)
      return false
    }

    index_keys(index, edit app, edit keys)
  }

  wants_reload = keys.is_pressed(:char('r'), "reload")
  if keys.is_pressed(:char('q'), "quit") { ui.quit() }
  if app.notice is some(notice) { ui.text(notice, style: bold) }
  keys.show()
  wants_reload
}

fn index_keys(index: Index, edit app: App, edit keys: Shortcuts) {
  if keys.is_pressed(:enter, "open") { app.enter(index) }
  if keys.is_pressed(:left, "back") or ui.is_pressed(:escape) { app.go_left() }
  if ui.is_pressed(:right) { app.go_right() }
  if keys.is_pressed(:tab, if app.is_in_poems { "index" } else { "poems" }) { app.toggle_poems() }

  if keys.is_pressed(:char('/'), "find") { app.start_finding() }
  if keys.is_pressed(:char('f'), "{index.flagged.size.with_commas()} flagged") {
    app.open(:lines(:flagged))
  }

  if keys.is_pressed(:char('a'), "{index.accepted.size.with_commas()} accepted") {
    app.open(:lines(:accepted))
  }

  keep_focus_on(if app.is_in_poems { "poems" } else { app.level.name })
}

fn find_line(index: Index, edit app: App, query: Str) {
  var typed: Text = query, is_done = false
  ui.row(gap: 1, () => {
    ui.label("Find a {app.level.name}:", style: bold)
    is_done = ui.text_input("find", edit typed, placeholder: "its first letters, then Enter")
    if alphabet.find(app.headings(index, app.level), typed) is none {
      ui.label("no match", style: styles.flag)
    }
  })

  keep_focus_on("find")
  if typed != query { app.look_for(index, typed) }
  if is_done or ui.is_pressed(:escape) { app.stop_finding() }
}

// The App says where the keys go, so that the reader comes back to the list that they left.
fn keep_focus_on(name: Str) {
  if not ui.has_focus(name) { ui.focus(name) }
}

fn heading_list(index: Index, edit app: App, level: Level) {
  column = column_of(level)
  headings = app.headings(index, level)
  ui.panel(column.title, width: :fill, padding: (1, 0), () => {
    chosen = ui.list(level.name, headings.size, app.chosen(level), at => {
      heading = headings[at]
      ui.row(gap: 1, () => {
        style = if heading.name.is_empty() { dim } else { column.style }
        ui.label(heading_name(heading, level), style: style, width: :fill)
        ui.label(heading.poems.size.with_commas(), style: dim)
      })
    })

    app.choose(level, chosen)
  })
}

fn heading_name(heading: Heading, level: Level) -> Text {
  if heading.name.is_empty() { column_of(level).no_name } else { heading.name }
}

fn poem_list(index: Index, edit app: App) {
  poems = app.heading(index, app.level).poems
  path =
    Level.all[..Int(app.level) + 1].map(level => heading_name(app.heading(index, level), level))
  ui.panel("{poems.size.with_noun("poem", "poems")}: {path.join(" › ")}", padding: (1, 0), () => {
    chosen = scrolling.list("poems", poems.size, app.chosen_poem, at => {
      place = poems[at]
      ui.label(index.ghazals[place.poem].poet, style: bold)
      verse_view.couplet(index, place)
    })

    app.choose_poem(chosen)
  })
}
