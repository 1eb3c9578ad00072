import ./keys { down, end, home, page_down, page_up, up }
import ./screens { Program, Reader, Screen, reading, without_layout }

// What's below the list. A poem's key help changes with its selected line, and so may its height.
type Footer = absent | steady | on_even_items

// A list by itself, with none of the program around it.
type BareList { items: List<Text>, footer: Footer = :absent, selected: Size = 0 }

BareList is Program {
  fn show(edit self, edit provider: ui.ViewProvider) {
    with ui.View = edit provider {
      @selected = list("items", @items.size, @selected, at => ui.text(@items[at]))
      if @footer is :steady or (@footer is :on_even_items and @selected % 2 == 0) { ui.label("") }
    }
  }
}

// The screen has room for three words, one on each row, so "a" and "c" are too tall for it.
fn three_items() -> Screen<BareList> {
  screens.start(BareList { items: ["a0 a1 a2 a3 a4 a5", "b0", "c0 c1 c2 c3 c4 c5"] }, (5, 3))
}

fn words_after(keys: Str, edit screen: Screen<BareList>) -> Text {
  _ = screen.press(keys)
  screen.words().join(" ")
}

test "Down and Up go through a tall item before they leave it" {
  var screen = three_items()
  expect words_after(down, edit screen) == "a1 a2 a3"
  expect words_after(down.repeat(2), edit screen) == "a3 a4 a5" and screen.program.selected == 0
  expect words_after(up, edit screen) == "a2 a3 a4"
  expect words_after(down.repeat(2), edit screen) == "a4 a5 b0" and screen.program.selected == 1
  expect words_after(down, edit screen) == "c0 c1 c2" and screen.program.selected == 2
  expect words_after(down.repeat(9), edit screen) == "c3 c4 c5"
}

test "the page keys, Home and End do too" {
  var screen = three_items()
  expect words_after(each(page_down, end), edit screen) == "a3 a4 a5"
  expect words_after(each(page_up, home), edit screen) == "a0 a1 a2"
  expect words_after(end.repeat(3), edit screen) == "c3 c4 c5"
}

test "Page Up comes to a tall item at its end, and Up goes on from there" {
  var screen = three_items()
  expect words_after(page_down.repeat(3), edit screen) == "c0 c1 c2"
    and screen.program.selected == 2
  expect words_after(page_up.repeat(2), edit screen) == "a3 a4 a5" and screen.program.selected == 0
  expect words_after(up, edit screen) == "a2 a3 a4"
}

test "after Page Up, the end of the item stays in view at any size, until the next key" {
  var screen = three_items()
  _ = screen.press("{page_down.repeat(3)}{page_up.repeat(2)}")
  screen.resize((5, 2))
  expect screen.words() == ["a4", "a5"]
  _ = screen.press("x")
  screen.resize((5, 1))
  expect screen.words() == ["a4"]
}

test "a tall item starts at its top, however far the one before it was scrolled" {
  var screen = screens.start(BareList { items: ["a0 a1 a2 a3", "b0 b1 b2 b3"] }, (5, 2))
  expect words_after(down.repeat(3), edit screen) == "b0 b1"
  expect words_after(down, edit screen) == "b1 b2"
}

test "a page key turns a whole page" {
  var screen = screens.start(BareList { items: List.filled_by(20, at => "{at}") }, (5, 4))
  expect words_after("", edit screen) == "0 1 2 3"
  expect words_after(page_down, edit screen) == "3 4 5 6"
  expect words_after(page_down, edit screen) == "6 7 8 9"
  expect words_after(page_up, edit screen) == "2 3 4 5"
}

type Step = press_up | press_down | press_page_down | press_end | resize(u8, u8)

test "both ends can be reached after any keys and changes of size" (steps: List<Step>) {
  var screen = three_items()
  for step in steps {
    match step {
      :press_up => _ = screen.press(up)
      :press_down => _ = screen.press(down)
      :press_page_down => _ = screen.press(page_down)
      :press_end => _ = screen.press(end)
      :resize(columns, rows) => screen.resize((4 + Int(columns) % 12, 1 + Int(rows) % 7))
    }
  }

  if each(true, false) {
    expect words_after(up.repeat(15), edit screen).starts_with("a0")
  } else {
    expect words_after(down.repeat(15), edit screen).ends_with("c5")
  }
}

type Items = List<u8> where 1 <= it.size <= 12

test "paging from either end shows every word, and shows whole each item that fits" (
  lengths: Items,
  size: (u8, u8),
  has_help: Bool,
) {
  set_time_limit(120s)
  (columns, rows) = (5 + Int(size.0) % 12, 2 + Int(size.1) % 10)
  var items = List<List<Text>>()
  for at, length in lengths {
    items.push(List.filled_by(1 + length % 10, word => "{"abcdefghijkl"[at..at + 1]}{word}"))
  }

  footer: Footer = if has_help { :on_even_items } else { :steady }
  bare = BareList { items: items.map(item => item.join(" ")), footer }
  var screen = screens.start(bare, (columns, rows))
  for (key, last) in [(page_down, items.size - 1), (page_up, 0)] {
    var seen: List<List<Text>> = [screen.words()]
    for _ in 0..items.sum(item => item.size) {
      _ = screen.press(key)
      seen.push(screen.words())
    }

    expect screen.program.selected == last
    for item in items {
      expect item.all(word => seen.any(page => page.has(word)))
      if item.size < rows { expect seen.any(page => item.all(word => page.has(word))) }
    }
  }
}

// Presses a key until nothing moves, and returns the words of each screen on the way.
fn pages_along(key: Str, edit screen: Screen<Reader>) -> List<List<Text>> {
  var seen: List<List<Text>> = [screen.words()]
  loop {
    earlier = copy screen.program.app
    _ = screen.press(key)
    if screen.program.app == earlier and seen.last() == screen.words() { return seen }
    seen.push(screen.words())
  }
}

test "paging through a poem in a narrow window shows every line in full, down and up" {
  couplet = ["ye na thī hamārī qismat ki visāl-e-yār hotā", "agar aur jīte rahte yahī intizār hotā"]
  lines = List.filled_by(20, at => "({at + 1}) {couplet[at % 2]}")
  var screen = reading("poet: Ġhālib\n{lines.join("\n")}", (40, each(20, 15, 10)))
  _ = screen.press("\t\r")
  for key in [page_down, page_up] {
    seen = pages_along(key, edit screen).map(page => page.join(""))
    expect lines.filter(line => not seen.any(page => page.contains(without_layout(line)))) == []
  }
}

// The keys that go to each list, in a collection whose poems all have the word "yār".
table Listing | keys: Str {
  poems       | "\t"
  one_poem    | "\t\r"
  one_word    | "\r\r/yar\r\r"
  flagged     | "f"
  accepted    | "a"
  problems    | ""
  headings    | "\r\r"
}

type Lengths = List<u8> where 1 <= it.size <= 8

test "paging through any list, down or up, shows all of its text" (
  lengths: Lengths,
  size: (u8, u8),
) {
  set_time_limit(120s)
  listing = each(Listing.all)
  var texts = List<Text>()
  for at, length in lengths {
    texts.push(List.filled_by(1 + length % 32, word => "w{at}x{word}").join(" "))
  }

  top = "poet: A\nrefrain: -\nrhyme: ār\n"
  file = match listing {
    :one_poem => "{top}{texts.map(text => "{text} yār\npār\n").join("")}"
    :flagged => texts.map(text => "{top}yār\n{text}\n").join("")
    :accepted => texts.map(text => "{top}yār\n{text} dil\naccept: dil\n").join("")
    :headings => texts.join(" ").words().map(word => "{top}yār\n{word}ār\n").join("")
    :poems | :one_word | :problems => texts.map(text => "{top}pār\n{text} yār\n").join("")
  }

  // A heading needs room for its whole name, and a list of verse for the key help below it.
  (columns, rows) = if listing is :headings { (54, 7) } else { (24, 16) }
  var screen = reading(file, (columns + Int(size.0) % 40, rows + Int(size.1) % 12))
  if listing is :problems { screen.program.app.show_problems(texts) }
  _ = screen.press(listing.keys)
  for key in [page_down, page_up] {
    seen = Set.of(pages_along(key, edit screen).join([]).map(word => word.replace("ār", "")))
    expect texts.join(" ").words().filter(word => not seen.has(word)) == []
  }
}
