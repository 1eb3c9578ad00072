import ./keys { down }
import ./screens { reading, screen_after, without_layout }

// The rows below the last panel.
fn help_rows(screen: Str) -> List<Text> {
  rows = screen.lines()
  last_border = rows.find_last_where(row => row.starts_with("╰")) else panic("there's a panel")
  rows[last_border + 1..].map(row => "{row}")
}

test "the key help keeps q with quit at 80 columns" {
  expect help_rows(screen_after(""))
    == ["enter open  left back  tab poems  / find  f 2 flagged  a 0 accepted  r reload", "q quit"]
}

test "at any width, the key help has every key, on one row with its label if the pair fits" {
  set_time_limit(120s)
  counts = "/ find, f 2 flagged, a 0 accepted"
  (keys, listed) = each(
    ("", "enter open, left back, tab poems, {counts}"),
    ("\t", "enter open, left back, tab index, {counts}"),
    ("\t\r", "enter open yār, escape back"),
    ("\t\r{down}{down}", "escape back"),
    ("\r\r\r", "enter read the poem, escape back"),
    ("f", "enter read the poem, escape back"),
    ("a", "escape back"),
  )
  pairs = listed.split_text(", ").list() + ["r reload", "q quit"]
  var screen = reading(size: (100, 60))
  _ = screen.press(keys)
  for columns in reverse 6..=100 {
    screen.resize((columns, 60))
    rows = help_rows(screen.text())
    expect without_layout(rows.join(" ")) == without_layout(pairs.join(" "))
    for pair in pairs {
      if pair.char_count() <= columns { expect rows.any(row => row.contains(pair)) }
    }
  }
}
