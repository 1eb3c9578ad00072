// The pages that open from the index.
import extra/term_ui as ui
import ./app { App, Page }
import ./index { Index }
import ./verse { bold }

pub fn show(index: Index, edit app: App, page: Page) {
  // Each page has a name of its own, so that it doesn't take over the last one's scrolling.
  name = "page {app.pages.size}"
  match page.subject {
    :word(spelling) => word_page(index, edit app, name, spelling, page.chosen)
  }

  if ui.is_pressed(:escape, help: "back") or ui.is_pressed(:left) { app.close_page() }
}

fn word_page(index: Index, edit app: App, name: Str, spelling: Str, chosen: Size) {
  gathering = index.gatherings.get(spelling) else panic("only rhyming words are opened")
  couplets = gathering.couplets
  count = couplets.size.with_noun("couplet", "couplets")
  title = "{spelling}: {count} by {gathering.poet_count.with_noun("poet", "poets")}"
  ui.panel(title, padding: (1, 0), () => {
    app.choose_on_page(ui.list(name, couplets.size, chosen, at => {
      place = couplets[at]
      ui.label(index.ghazals[place.poem].poet, style: bold)
      verse.couplet(index, place)
      ui.label("")
    }))
  })
}
