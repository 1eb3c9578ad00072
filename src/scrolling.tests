const up = "\x1b[A"
const down = "\x1b[B"
const page_up = "\x1b[5~"
const page_down = "\x1b[6~"
const home = "\x1b[H"
const end = "\x1b[F"

// A list of three items, in which "a" and "c" have six words each, and "b" has one.
type Reader { session: ui.Session, selected: Size = 0 }

// The screen has room for three words, one on each row.
fn Reader.new() -> Reader {
  var reader = Reader { session: ui.Session.new((5, 3)) }
  _ = reader.press("")
  reader
}

// Returns the words that are on the screen afterward.
fn Reader.press(edit self, keys: Str) -> Text {
  items = ["a0 a1 a2 a3 a4 a5", "b0", "c0 c1 c2 c3 c4 c5"]
  var selected = @selected
  @session.send_keys(keys, uses_alt: false)
  frame = @session.render((edit provider) => with ui.View = edit provider {
    selected = list("items", items.size, selected, at => ui.text(items[at]))
  })

  @selected = selected
  frame.text().replace("┃", " ").words().list().join(" ")
}

test "Down and Up go through a tall item before they leave it" {
  var reader = Reader.new()
  expect reader.press(down) == "a1 a2 a3"
  expect reader.press(down.repeat(2)) == "a3 a4 a5" and reader.selected == 0
  expect reader.press(up) == "a2 a3 a4"
  expect reader.press(down.repeat(2)) == "a4 a5 b0" and reader.selected == 1
  expect reader.press(down) == "c0 c1 c2" and reader.selected == 2
  expect reader.press(down.repeat(9)) == "c3 c4 c5"
}

test "the page keys, Home and End do too" {
  var reader = Reader.new()
  expect reader.press(each(page_down, end)) == "a3 a4 a5"
  expect reader.press(each(page_up, home)) == "a0 a1 a2"
  expect reader.press(end.repeat(3)) == "c3 c4 c5"
}

type Step = press_up | press_down | press_page_down | press_end | resize(u8, u8)

test "both ends can be reached after any keys and changes of size" (steps: List<Step>) {
  var reader = Reader.new()
  for step in steps {
    _ = reader.press(match step {
      :press_up => up
      :press_down => down
      :press_page_down => page_down
      :press_end => end
      :resize(columns, rows) => {
        reader.session.resize((4 + Int(columns) % 12, 1 + Int(rows) % 7))
        ""
      }
    })
  }

  if each(true, false) {
    expect reader.press(up.repeat(15)).starts_with("a0")
  } else {
    expect reader.press(down.repeat(15)).ends_with("c5")
  }
}
