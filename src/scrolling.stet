// A list whose items can be read to their ends, even those that are taller than the list.
import bytes { Bytes, encode_to, try_decode }
import extra/term_ui as ui
import extra/tui { Key }

// How many of the selected item's rows are above the top of the list.
data Scrolled { rows: Int = 0 }

Scrolled is Bytes

// This is `ui.list`, except that the keys scroll through a tall item before they move on from it.
pub fn list(name: Str, count: Size, selected: Size, item: fn(Size)) -> Size {
  var chosen = selected
  ui.with_size((_, room) => {
    has_keys = ui.has_focus(name)
    chosen = ui.list(name, count, selected, at => {
      if has_keys and at == selected { scroll_through(room, () => item(at)) } else { item(at) }
    })
  })

  chosen
}

fn scroll_through(room: Size, item: fn()) {
  initial = Scrolled {}
  ui.with_state("scrolled", "", initial, try_decode<Scrolled>, encode_to<Scrolled>, (edit top) => {
    var height = 0
    ui.scroll("item", takes_focus: false, height: :at_most(room), () => {
      ui.with_size(height: :fit, (_, rows) => {
        height = rows
        item()
      })
    })

    // A new size of screen may have left less to scroll through.
    last_top = max(height - room, 0)
    top.rows = min(top.rows, last_top)
    ui.intercept_keys(event => {
      :key(key, :plain) = event else return false
      distance = rows_moved(key, room, height).clamp(-top.rows, last_top - top.rows)
      if distance == 0 { return false }
      ui.scroll_by("item", distance)
      top.rows += distance
      true
    })
  })
}

table rows_moved(key: Key, page: Int, whole: Int) -> Int {
  :up        | _ | _ => -1
  :down      | _ | _ => 1
  :page_up   | _ | _ => -page
  :page_down | _ | _ => page
  :home      | _ | _ => -whole
  :end       | _ | _ => whole
  _          | _ | _ => 0
}
