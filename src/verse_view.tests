import ./keys { down, page_down }
import ./samples
import ./screens { kya_hai, reading, screen_after, selected_after, without_layout }

test "a line that breaks the pattern is flagged, and shown exactly as written" {
  poem =
    "poet: A\nYār,  hai!\npār hai\nek\n  'Ghar'   HAI… \ndo\ndār hai\ntīn\nbār thā\nchār\nhār hai"
  screen = screen_after("\t\r", poem)
  expect screen.contains("│   Yār,  hai! ")
  expect screen.contains("│ !   'Ghar'   HAI… ") and screen.contains("└ doesn't rhyme")
  expect screen.contains("│ ! bār thā ") and screen.contains("└ doesn't end with the refrain")
  expect screen.count("│ !") == 2
}

test "an accepted line has ~ beside it and says so, wherever it's shown" {
  screen = screen_after(each("", "\t\r", "\r\r\r"), samples.licensed_poem)
  expect screen.contains("│   phir mujhe dīda-e-tar yād āyā ")
  expect screen.contains("│ ~ dil jigar tishna-e-fariyād āyā ")
  expect screen.count("└ accepted by the editor") == 1
  expect not screen.contains("!") and not screen.contains("accept:")
}

test "a line with a footnote mark is gathered, and shown with its mark" {
  poem = "poet: A\ntujhe huā kyā hai\ndard kī davā kyā hai (1)\nek\nye mājrā kyā hai"
  screen = screen_after("\r\r/dava\r\r", poem)
  expect screen.contains("davā: 1 couplet by 1 poet")
  expect screen.contains("│   dard kī davā kyā hai (1) ")
}

test "a tab is drawn as spaces, and a control character doesn't break the row" {
  code = each("\r", "\x0b", "\x0c", "\u{85}", "\x07")
  screen = screen_after("\t\r", "poet: A\nik\tab{code}yār{code}hai\npār hai")
  expect screen.contains("│   ik      ab?yār?hai ")
}

test "a line that's too long for the screen wraps, and loses nothing" {
  expect selected_after("{kya_hai}\t{down}\r", size: (24, 24))
    == "ḳhirad-mandoñ se kyā pūchhūñ ki merī ibtidā kyā hai"
}

// The keys that go to the first poem's flagged second line, in each place where a line is drawn.
table Showing | keys: Str {
  in_index    | "\t"
  in_poem     | "\t\r{down}"
  under_word  | "\r\r/yar\r\r"
  as_flagged  | "f"
}

test "a line that's taller than the screen can be read to its end, wherever it's shown" {
  showing = each(Showing.all)
  step = each(down, page_down)
  written = List.filled_by(120, number => "w{number}")
  var screen = reading("poet: A\nyār\n{written.join(" ")}\nek\npār", (30, 16)), seen = List<Text>()
  _ = screen.press(showing.keys)
  for _ in 0..30 {
    for word in screen.words() {
      if written.has(word) { seen.push_unique(word) }
    }

    _ = screen.press(step)
  }

  expect seen == written
}

// What a line may have in it that could be lost or tidied away in drawing it.
table Piece    | written: Str | drawn: Str {
  word         | "dil"        | "dil"
  capitals     | "ḲHudā"      | "ḲHudā"
  loose_accent | "ya\u{304}r" | "ya\u{304}r"
  space        | " "          | " "
  hard_space   | "\u{a0}"     | "\u{a0}"
  apostrophe   | "’"          | "’"
  punctuation  | "-“…!#"      | "-“…!#"
  number       | " (۳) 1."    | " (۳) 1."
  urdu         | "غزل"        | "غزل"
  wide         | "詩"         | "詩"
  escape_code  | "\x1b[2J"    | "?[2J"
  return_code  | "\r\x0c"     | "??"
}

type Pieces = List<Piece> where it.size <= 12

fn spell(pieces: [Piece], form: fn(Piece) -> Text) -> Text { pieces.map(form).join("") }

test "a line is drawn as it was written, wherever it's shown" (before: Pieces, after: Pieces) {
  set_time_limit(120s)
  showing = each(Showing.all)
  columns = each(200, 24)

  (start, refrain) = (spell(before, piece => piece.written), spell(after, piece => piece.written))
  ends = ["Yār", "ghar", "dil", "pār", "dil", "dār"]
  poem = ends.map(word => "{start} {word} {refrain}.").join("\n")
  screen = screen_after(showing.keys, "poet: A\n{poem}", (columns, 80))

  // The first line rhymes, so it's drawn in three parts. The second is flagged.
  for (margin, word) in [(" ", "Yār"), ("!", "ghar")] {
    if showing is :as_flagged and margin != "!" { continue }
    drawn = "{margin} {spell(before, p => p.drawn)} {word} {spell(after, p => p.drawn)}."
    if columns == 200 { expect screen.contains("│ {drawn} ") }
    expect without_layout(screen).contains(without_layout(drawn))
  }
}

test "an accepted line is drawn as it was written too" (before: Pieces, after: Pieces) {
  set_time_limit(120s)
  keys = each("\t", "\t\r", "\r\r/ghar\r\r", "a")
  line = "{spell(before, piece => piece.written)} Ghar {spell(after, piece => piece.written)}."

  // No line has this refrain, so the note always applies.
  screen = screen_after(keys, "poet: A\nrefrain: hai\n{line}\naccept: ghar\nyār", (200, 24))
  expect screen.contains("│ ~ {spell(before, p => p.drawn)} Ghar {spell(after, p => p.drawn)}. ")
}
