// A list whose items can be read to their ends, even those that are taller than the list.
import extra/term_ui as ui
import extra/tui { Key }

// This is `ui.list`, except that the keys scroll through a tall item before they move on from it.
pub fn list(name: Str, count: Size, selected: Size, item: fn(Size)) -> Size {
  var chosen = selected
  ui.with_size((_, room) => {
    has_keys = ui.has_focus(name)
    chosen = ui.list(name, count, selected, at => {
      if has_keys and at == selected { scroll_through(room, () => item(at)) } else { item(at) }
    })
  })

  chosen
}

fn scroll_through(room: Size, item: fn()) {
  // `top` is how many of the item's rows are above the top of the list.
  ui.with_state("scrolled", "", 0, read_top, write_top, (edit top) => {
    var height = 0
    ui.scroll("item", takes_focus: false, height: :at_most(room), () => {
      ui.with_size(height: :fit, (_, rows) => {
        height = rows
        item()
      })
    })

    // A new size of screen may have left less to scroll through.
    last_top = max(height - room, 0)
    top = min(top, last_top)
    ui.intercept_keys(event => {
      :key(key, :plain) = event else return false
      distance = rows_moved(key, room, height).clamp(-top, last_top - top)
      if distance == 0 { return false }
      ui.scroll_by("item", distance)
      top += distance
      true
    })
  })
}

fn read_top(state: [u8]) -> Int? { state.to_int() }

fn write_top(top: Int, edit state: List<u8>) { state.extend("{top}") }

table rows_moved(key: Key, page: Int, whole: Int) -> Int {
  :up        | _ | _ => -1
  :down      | _ | _ => 1
  :page_up   | _ | _ => -page
  :page_down | _ | _ => page
  :home      | _ | _ => -whole
  :end       | _ | _ => whole
  _          | _ | _ => 0
}
