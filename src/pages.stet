// The pages that open from the index.
import unicode
import extra/term_ui as ui
import extra/tui { Run }
import ./app { App, Page }
import ./ghazal { Ghazal, Ruling }
import ./index { Index, Place }
import ./pattern_names { refrain_name }
import ./scrolling
import ./shortcuts { Shortcuts }
import ./styles { bold, dim }
import ./verse_view

pub fn show(index: Index, edit app: App, edit keys: Shortcuts, page: Page) {
  // Each page has a name of its own, so that it doesn't take over the last one's scrolling.
  name = "page {app.pages.size}"
  match page.subject {
    :word(spelling) => word_page(index, edit app, edit keys, name, spelling, page.chosen)
    :poem(poem) => poem_page(index, edit app, edit keys, name, Place { poem, line: page.chosen })
    :lines(ruling) => lines_page(index, edit app, edit keys, name, ruling, page.chosen)
    :problems(problems) => problems_page(edit app, name, problems.value, page.chosen)
  }

  if keys.is_pressed(:escape, "back") or ui.is_pressed(:left) { app.close_page() }
}

fn word_page(
  index: Index,
  edit app: App,
  edit keys: Shortcuts,
  name: Str,
  spelling: Str,
  chosen: Size,
) {
  gathering = index.gatherings.get(spelling) else panic("only rhyming words are opened")
  couplets = gathering.couplets
  count = couplets.size.with_noun("couplet", "couplets")
  title = "{spelling}: {count} by {gathering.poet_count.with_noun("poet", "poets")}"
  ui.panel(title, padding: (1, 0), () => {
    app.choose_on_page(scrolling.list(name, couplets.size, chosen, at => {
      place = couplets[at]
      ui.label(index.ghazals[place.poem].poet, style: bold)
      verse_view.couplet(index, place)
      ui.label("")
    }))
  })

  if keys.is_pressed(:enter, "read the poem") { app.open_poem(couplets[chosen]) }
}

fn poem_page(index: Index, edit app: App, edit keys: Shortcuts, name: Str, chosen: Place) {
  poem = index.ghazals[chosen.poem]
  ui.panel(poem.poet, padding: (1, 0), () => {
    pattern_line(index, poem)
    ui.separator()
    row = scrolling.list(name, row_of(poem.lines.size - 1) + 1, row_of(chosen.line), at => {
      if is_gap(at) { ui.label("") } else { verse_view.line(poem.lines[line_at(at)]) }
    })

    // The selection steps over a gap, the way that it was going.
    is_going_up = row < row_of(chosen.line)
    app.choose_on_page(line_at(if is_gap(row) and is_going_up { row - 1 } else { row }))
    source_line(index, chosen, :right)
  })

  if index.line(chosen).rhyming_word() is some(word)
      and keys.is_pressed(:enter, "open {word.spelling}") {
    app.open(:word(word.spelling))
  }
}

// The gap after a couplet is a row of its own, so that it isn't highlighted with the line above.
fn is_gap(row: Size) -> Bool { row % 3 == 2 }

fn row_of(line: Size) -> Size { line + line / 2 }

// For a gap, this is the line below it.
fn line_at(row: Size) -> Size { row - row / 3 }

fn lines_page(
  index: Index,
  edit app: App,
  edit keys: Shortcuts,
  name: Str,
  ruling: Ruling,
  chosen: Size,
) {
  places = index.ruled(ruling)
  title = places.size.with_noun("{ruling.name} line", "{ruling.name} lines")
  ui.panel(title, padding: (1, 0), () => {
    if index.flagged.is_empty() and index.accepted.is_empty() {
      ui.text("Every poem keeps its pattern.")
    } else if places.is_empty() {
      ui.text("No line is {ruling.name}.")
    }

    app.choose_on_page(scrolling.list(name, places.size, chosen, at => {
      place = places[at]
      poem = index.ghazals[place.poem]
      ui.label(poem.poet, style: bold)
      source_line(index, place, :left)
      pattern_line(index, poem)
      verse_view.line(index.line(place))
      ui.label("")
    }))
  })

  if not places.is_empty() and keys.is_pressed(:enter, "read the poem") {
    app.open_poem(places[chosen])
  }
}

fn problems_page(edit app: App, name: Str, problems: [Text], chosen: Size) {
  ui.panel(
    "Not reloaded: {problems.size.with_noun("problem", "problems")}",
    padding: (1, 0),
    () => {
      ui.text("Nothing has changed. Mend the files, and press r again.", style: dim)
      app.choose_on_page(scrolling.list(name, problems.size, chosen, at => ui.text(problems[at])))
    },
  )
}

// A path that's too long loses its start, so that the file's name and the line number are kept.
fn source_line(index: Index, place: Place, align: ui.Align) {
  source = "{index.ghazals[place.poem].file}:{index.line(place).number}"
  ui.with_size(height: :fixed(1), (columns, _) => {
    ui.label(unicode.truncate_start(source, columns), style: dim, align: align)
  })
}

fn pattern_line(index: Index, poem: Ghazal) {
  ui.styled_text([
    Run { text: "Rhyme ", style: dim },
    Run { text: or_none(index.rhyme_names.of(poem)), style: styles.word },
    stated_mark(poem.is_rhyme_stated),
    Run { text: "   Refrain ", style: dim },
    Run { text: or_none(refrain_name(poem.pattern.refrain)), style: styles.refrain },
    stated_mark(poem.is_refrain_stated),
  ])
}

fn stated_mark(is_stated: Bool) -> Run {
  Run { text: if is_stated { " (stated)" } else { "" }, style: dim }
}

fn or_none(name: Str) -> Text {
  if name.is_empty() { "(none)" } else { name }
}
