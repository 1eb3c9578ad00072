const up = "\x1b[A"
const down = "\x1b[B"
const page_up = "\x1b[5~"
const page_down = "\x1b[6~"
const home = "\x1b[H"
const end = "\x1b[F"

// A list of three items, in which "a" and "c" have six words each, and "b" has one.
type Reader { session: ui.Session, selected: Size = 0 }

// The screen has room for three words, one on each row.
fn Reader.new() -> Reader {
  var reader = Reader { session: ui.Session.new((5, 3)) }
  _ = reader.press("")
  reader
}

// Returns the words that are on the screen afterward.
fn Reader.press(edit self, keys: Str) -> Text {
  items = ["a0 a1 a2 a3 a4 a5", "b0", "c0 c1 c2 c3 c4 c5"]
  var selected = @selected
  @session.send_keys(keys, uses_alt: false)
  frame = @session.render((edit provider) => with ui.View = edit provider {
    selected = list("items", items.size, selected, at => ui.text(items[at]))
  })

  @selected = selected
  frame.text().replace("┃", " ").words().list().join(" ")
}

test "Down and Up go through a tall item before they leave it" {
  var reader = Reader.new()
  expect reader.press(down) == "a1 a2 a3"
  expect reader.press(down.repeat(2)) == "a3 a4 a5" and reader.selected == 0
  expect reader.press(up) == "a2 a3 a4"
  expect reader.press(down.repeat(2)) == "a4 a5 b0" and reader.selected == 1
  expect reader.press(down) == "c0 c1 c2" and reader.selected == 2
  expect reader.press(down.repeat(9)) == "c3 c4 c5"
}

test "the page keys, Home and End do too" {
  var reader = Reader.new()
  expect reader.press(each(page_down, end)) == "a3 a4 a5"
  expect reader.press(each(page_up, home)) == "a0 a1 a2"
  expect reader.press(end.repeat(3)) == "c3 c4 c5"
}

test "Page Up comes to a tall item at its end, and Up goes on from there" {
  var reader = Reader.new()
  expect reader.press(page_down.repeat(3)) == "c0 c1 c2" and reader.selected == 2
  expect reader.press(page_up.repeat(2)) == "a3 a4 a5" and reader.selected == 0
  expect reader.press(up) == "a2 a3 a4"
}

test "a page key turns a whole page" {
  var session = ui.Session.new((5, 4)), selected: Size = 0
  for (key, shown) in [("", "0123"), (page_down, "3456"), (page_down, "6789"), (page_up, "2345")] {
    session.send_keys(key, uses_alt: false)
    frame = session.render((edit provider) => with ui.View = edit provider {
      selected = list("items", 20, selected, at => ui.label("{at}"))
    })

    expect frame.text().replace("┃", " ").words().list().join("") == shown
  }
}

type Step = press_up | press_down | press_page_down | press_end | resize(u8, u8)

test "both ends can be reached after any keys and changes of size" (steps: List<Step>) {
  var reader = Reader.new()
  for step in steps {
    _ = reader.press(match step {
      :press_up => up
      :press_down => down
      :press_page_down => page_down
      :press_end => end
      :resize(columns, rows) => {
        reader.session.resize((4 + Int(columns) % 12, 1 + Int(rows) % 7))
        ""
      }
    })
  }

  if each(true, false) {
    expect reader.press(up.repeat(15)).starts_with("a0")
  } else {
    expect reader.press(down.repeat(15)).ends_with("c5")
  }
}

type Items = List<u8> where 1 <= it.size <= 12

test "paging from either end shows every word, and shows whole each item that fits" (
  lengths: Items,
  size: (u8, u8),
  has_help: Bool,
) {
  set_time_limit(120s)
  (columns, rows) = (5 + Int(size.0) % 12, 2 + Int(size.1) % 10)
  var items = List<List<Text>>()
  for at, length in lengths {
    items.push(List.filled_by(1 + length % 10, word => "{"abcdefghijkl"[at..at + 1]}{word}"))
  }

  var session = ui.Session.new((columns, rows)), selected: Size = 0
  for (key, last) in [(page_down, items.size - 1), (page_up, 0)] {
    var screens = List<List<Text>>()
    for _ in 0..=items.sum(item => item.size) {
      frame = session.render((edit provider) => with ui.View = edit provider {
        selected = list("items", items.size, selected, at => ui.text(items[at].join(" ")))

        // A poem's key help changes with its selected line, and so may the list's room.
        if not has_help or selected % 2 == 0 { ui.label("") }
      })

      screens.push(frame.text().replace("┃", " ").words().map(word => "{word}"))
      session.send_keys(key, uses_alt: false)
    }

    expect selected == last
    for item in items {
      expect item.all(word => screens.any(screen => screen.has(word)))
      if item.size < rows {
        expect screens.any(screen => item.all(word => screen.has(word)))
      }
    }
  }
}
