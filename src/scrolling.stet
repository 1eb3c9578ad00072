// A list whose items can be read to their ends, even those that are taller than the list.
import extra/term_ui as ui
import extra/tui { Key }

// How far the selected item has been scrolled within the list.
type Scroll {
  item: Size,
  top: Size = 0,  // How many of its rows are above the top of the list.
  // Page Up comes to an item at its end, which then stays in view until the next key.
  is_held_at_end: Bool = false,
}

// This is `ui.list`, except for two things. A key goes to the first of these that has a use for it:
// 1. The selected item, which scrolls if it's taller than the list and has more to show that way.
// 2. Paging, which passes over nothing.
// 3. `ui.list`, which moves the selection.
pub fn list(name: Str, count: Size, selected: Size, item: fn(Size)) -> Size {
  var chosen = selected
  ui.with_state("scroll", name, Scroll { item: selected }, decode, encode, (edit scroll) => {
    ui.with_size((_, room) => {
      has_keys = ui.has_focus(name)
      var height: Size = 0
      chosen = ui.list(name, count, selected, at => {
        if has_keys and at == selected {
          height = draw_scrolled(room, () => item(at))
        } else {
          item(at)
        }
      })

      // A new selection starts at its top, and a new size may have left less to scroll through.
      last_top = max(height - room, 0)
      scroll.top = if scroll.item == selected { min(scroll.top, last_top) } else { 0 }
      scroll.item = selected
      if scroll.is_held_at_end { _ = scroll.move(height, last_top) }

      ui.intercept_keys(event => {
        scroll.is_held_at_end = false
        :key(key, :plain) = event else return false
        if not has_keys { return false }
        if scroll.move(rows_moved(key, room, height), last_top) { return true }
        if key is not :page_up | :page_down { return false }
        chosen = turn_page(name, count, selected, key)
        scroll.is_held_at_end = chosen < selected
        true
      })
    })
  })

  chosen
}

// Draws an item in `room` rows at most, and returns how many rows the whole of it has.
fn draw_scrolled(room: Size, item: fn()) -> Size {
  var height: Size = 0
  ui.scroll("item", takes_focus: false, height: :at_most(room), () => {
    ui.with_size(height: :fit, (_, rows) => {
      height = rows
      item()
    })
  })

  height
}

// Scrolls down by this many rows, or as far as it can. Returns false if nothing moved.
fn Scroll.move(edit self, rows: Int, last_top: Size) -> Bool {
  distance = rows.clamp(-@top, last_top - @top)
  if distance == 0 { return false }
  ui.scroll_by("item", distance)
  @top += distance
  true
}

fn rows_moved(key: Key, page: Int, whole: Int) -> Int {
  match key {
    :up => -1
    :down => 1
    :page_up => -page
    :page_down => page
    :home => -whole
    :end => whole
    else => 0
  }
}

// Returns the item to select. That's the one at the edge of the screen, which may be cut off, so
// only items that have been shown whole are passed. The new page begins with it.
fn turn_page(name: Str, count: Size, selected: Size, key: Key) -> Size {
  (first, end) = ui.visible_items(name)
  if key is :page_down {
    next = max(min(max(end - 1, selected + 1), count - 1), 0)
    ui.scroll_to(name, next)
    next
  } else {
    // The list scrolls back down just far enough to show its selection.
    ui.scroll_to(name, 0)
    max(min(first, selected - 1), 0)
  }
}

// The widgets keep their state as bytes from one pass of the view to the next. These two are
// written out because `Scroll is Bytes` would have Stet treat it as saved data, which it isn't.
fn encode(scroll: Scroll, edit state: List<u8>) {
  state.extend("{scroll.item} {scroll.top} {scroll.is_held_at_end}")
}

fn decode(state: [u8]) -> Scroll? {
  [item, top, is_held] = state.words().list() else return none
  Scroll {
    item: try Size.of(try item.to_int()),
    top: try Size.of(try top.to_int()),
    is_held_at_end: is_held == "true",
  }
}
