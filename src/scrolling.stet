// A list whose items can be read to their ends, even those that are taller than the list.
import extra/term_ui as ui
import extra/tui { Key }

// This is `ui.list`, except that the keys scroll through a tall item before they move on from it,
// and that paging passes over nothing.
pub fn list(name: Str, count: Size, selected: Size, item: fn(Size)) -> Size {
  var chosen = selected

  // `paged` is the way that the last key turned the page, or 0 if it didn't.
  ui.with_state("paged", name, 0, read_number, write_number, (edit paged) => {
    ui.intercept_keys(_ => {
      paged = 0
      false
    })

    ui.with_size((_, room) => {
      has_keys = ui.has_focus(name)
      chosen = ui.list(name, count, selected, at => {
        if has_keys and at == selected {
          scroll_through(room, shows_end: paged < 0, () => item(at))
        } else {
          item(at)
        }
      })

      ui.intercept_keys(event => {
        :key(key, :plain) = event else return false
        if not has_keys or key is not :page_up | :page_down { return false }
        next = turn_page(name, count, selected, key)
        paged = (next - selected).sign()
        chosen = next
        true
      })
    })
  })

  chosen
}

// Returns the item to select. That's the one at the edge of the screen, which may be cut off, so
// only items that have been shown whole are passed. The new page begins with it.
fn turn_page(name: Str, count: Size, selected: Size, key: Key) -> Size {
  (first, end) = ui.visible_items(name)
  if key is :page_down {
    next = max(min(max(end - 1, selected + 1), count - 1), 0)
    ui.scroll_to(name, next)
    next
  } else {
    // The list scrolls back down just far enough to show its selection.
    ui.scroll_to(name, 0)
    max(min(first, selected - 1), 0)
  }
}

fn scroll_through(room: Size, shows_end: Bool, item: fn()) {
  // `top` is how many of the item's rows are above the top of the list.
  ui.with_state("scrolled", "", 0, read_number, write_number, (edit top) => {
    var height = 0
    ui.scroll("item", takes_focus: false, height: :at_most(room), () => {
      ui.with_size(height: :fit, (_, rows) => {
        height = rows
        item()
      })
    })

    // A new size of screen may have left less to scroll through.
    last_top = max(height - room, 0)
    top = min(top, last_top)
    if shows_end and top < last_top {
      ui.scroll_by("item", last_top - top)
      top = last_top
    }

    ui.intercept_keys(event => {
      :key(key, :plain) = event else return false
      distance = rows_moved(key, room, height).clamp(-top, last_top - top)
      if distance == 0 { return false }
      ui.scroll_by("item", distance)
      top += distance
      true
    })
  })
}

fn read_number(state: [u8]) -> Int? { state.to_int() }

fn write_number(number: Int, edit state: List<u8>) { state.extend("{number}") }

table rows_moved(key: Key, page: Int, whole: Int) -> Int {
  :up        | _ | _ => -1
  :down      | _ | _ => 1
  :page_up   | _ | _ => -page
  :page_down | _ | _ => page
  :home      | _ | _ => -whole
  :end       | _ | _ => whole
  _          | _ | _ => 0
}
