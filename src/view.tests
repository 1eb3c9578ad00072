import ./ghazal { Ghazal }
import ./keys { back_tab, backspace, down, end, escape, left, page_down, page_up, right, up }
import ./samples
import ./screens { Reader, Screen, reading, screen_after, selected_after, without_layout }
import ./sounds { Table }

// Selects the refrain "kyā hai" in the samples.
const kya_hai = down.repeat(5)

test "a refrain shows every poem that shares it" {
  screen = screen_after(kya_hai)
  expect screen.contains("3 poems: kyā hai") and selected_after(kya_hai) == "kyā hai 3"
  expect screen.contains("dil-e-nādāñ tujhe huā kyā hai") and screen.contains("Iqbāl")
}

test "Right narrows the poems to a rhyme and then a word, and Left widens them" {
  expect screen_after("{kya_hai}{right}").contains("2 poems: kyā hai › -ā")
  screen = screen_after("{kya_hai}{right}{right}{down}")
  expect screen.contains("1 poem: kyā hai › -ā › davā")
  expect screen.contains("āḳhir is dard kī davā kyā hai")
  expect selected_after("{kya_hai}{right}{right}{left}{down}") == "-ū 1"
}

test "choosing another refrain starts its rhymes and words from the top" {
  expect selected_after("{kya_hai}{right}{down}{right}{end}{left}{left}{down}{right}{right}")
    == "dār 1"
}

test "a poem with no refrain is found by its rhyme" {
  expect screen_after("{end}{right}{down}").contains("1 poem: (no refrain) › -āz")
}

test "Tab goes to the poems and back" {
  expect selected_after("{kya_hai}\t{down}").starts_with("Iqbāl ḳhirad-mandoñ")
  expect selected_after("{kya_hai}\t{down}\t") == "kyā hai 3"
}

// Selects the word "vafā", under "kyā hai".
const vafa = "{kya_hai}\r\r{end}"

test "opening a word gathers the couplets in which different poets rhyme on it" {
  screen = screen_after("{vafa}\r")
  expect screen.contains("vafā: 2 couplets by 2 poets")
  expect selected_after("{vafa}\r")
    == "Ġhālib ham ko un se vafā kī hai ummīd jo nahīñ jānte vafā kyā hai"
  expect selected_after("{vafa}\r{down}")
    == "Mīr jo tujh bin na jīne ko kahte the ham so is ahd ko ab vafā kar chale"
}

test "a line with a footnote mark is gathered, and shown with its mark" {
  poem = "poet: A\ntujhe huā kyā hai\ndard kī davā kyā hai (1)\nek\nye mājrā kyā hai"
  screen = screen_after("\r\r/dava\r\r", poem)
  expect screen.contains("davā: 1 couplet by 1 poet")
  expect screen.contains("│   dard kī davā kyā hai (1) ")
}

type Uses = List<(samples.Poet, samples.Refrain, Bool)> where it.size <= 5

test "a word's page shows each of its couplets once, under its own poet" (drawn: Uses) {
  var file = "", expected = List<Text>()
  for number, (poet, refrain, has_word) in [(samples.Poet.mir, samples.Refrain.short, true)]
      + drawn {
    word = if has_word { "yaar" } else { "daar" }
    (first, second) = ("n{number} paar {refrain.words}", "tu {word} {refrain.words}")
    file.add("poet: {poet.name}\n{first}\n{second}\n")
    if has_word {
      expected.push(without_layout("{poet.name} {first} {second}"))
    }
  }

  screen = screen_after("/hai\r\r\r/yaar\r\r", file, (80, 40))
  rows = screen.lines().filter(row => row.starts_with("│"))
  expect without_layout(rows.join(" ")) == expected.sorted().join("")
}

test "Esc and Left go back to where the reader was" {
  expect selected_after("{vafa}\r{down}{each(escape, left)}") == "vafā 1"
}

test "a poem opens from the list, with its pattern and its place in the file" {
  screen = screen_after("{kya_hai}\t{down}\r")
  expect screen.contains("Iqbāl") and screen.contains("Rhyme -ā   Refrain kyā hai")
  expect screen.contains("batā terī razā kyā hai") and screen.contains("ghazals.txt:113")
  expect selected_after("{kya_hai}\t{down}\r{escape}").starts_with("Iqbāl ḳhirad-mandoñ")
}

test "a reader can go from a word to a poem, on to another word, and all the way back" {
  there = "{vafa}\r{down}\r"
  expect selected_after(there) == "so is ahd ko ab vafā kar chale"
  expect screen_after("{there}{end}\r").contains("ḳhudā: 3 couplets by 3 poets")
  expect selected_after("{there}{end}\r{escape}") == "nazar meñ sabhoñ kī ḳhudā kar chale"
  expect selected_after("{there}{end}\r{escape}{escape}").starts_with("Mīr jo tujh bin")
  expect selected_after("{there}{end}\r{escape}{escape}{escape}") == "vafā 1"
}

test "the selection in a poem is one line, and steps over the gaps between couplets" {
  var screen = reading()
  _ = screen.press("\t\r{down}")
  expect ui.highlighted_text(screen.frame).lines().size == 1
  expect selected_after("\t\r{down}{down}") == "tire va'de par jiye ham to ye jān jhūṭ jānā"
  expect selected_after("\t\r{down}{down}{up}") == "agar aur jīte rahte yahī intizār hotā"
}

test "a line with no rhyming word has nothing to open" {
  expect screen_after("\t\r{down}{down}\r") == screen_after("\t\r{down}{down}")
}

test "a line that breaks the pattern is flagged, and shown exactly as written" {
  poem =
    "poet: A\nYār,  hai!\npār hai\nek\n  'Ghar'   HAI… \ndo\ndār hai\ntīn\nbār thā\nchār\nhār hai"
  screen = screen_after("\t\r", poem)
  expect screen.contains("│   Yār,  hai! ")
  expect screen.contains("│ !   'Ghar'   HAI… ") and screen.contains("└ doesn't rhyme")
  expect screen.contains("│ ! bār thā ") and screen.contains("└ doesn't end with the refrain")
  expect screen.count("│ !") == 2
}

test "a line that's too long for the screen wraps, and loses nothing" {
  expect selected_after("{kya_hai}\t{down}\r", size: (24, 24))
    == "ḳhirad-mandoñ se kyā pūchhūñ ki merī ibtidā kyā hai"
}

// The keys that go to the first poem's flagged second line, in each place where a line is drawn.
table Showing | keys: Str {
  in_index    | "\t"
  in_poem     | "\t\r{down}"
  under_word  | "\r\r/yar\r\r"
  as_flagged  | "f"
}

test "a line that's taller than the screen can be read to its end, wherever it's shown" {
  showing = each(Showing.all)
  step = each(down, page_down)
  written = List.filled_by(120, number => "w{number}")
  var screen = reading("poet: A\nyār\n{written.join(" ")}\nek\npār", (30, 16)), seen = List<Text>()
  _ = screen.press(showing.keys)
  for _ in 0..30 {
    for word in screen.words() {
      if written.has(word) { seen.push_unique(word) }
    }

    _ = screen.press(step)
  }

  expect seen == written
}

// Presses a key until nothing moves, and returns the words of each screen on the way.
fn pages_along(key: Str, edit screen: Screen<Reader>) -> List<List<Text>> {
  var seen: List<List<Text>> = [screen.words()]
  loop {
    earlier = copy screen.program.app
    _ = screen.press(key)
    if screen.program.app == earlier and seen.last() == screen.words() { return seen }
    seen.push(screen.words())
  }
}

test "paging through a poem in a narrow window shows every line in full, down and up" {
  couplet = ["ye na thī hamārī qismat ki visāl-e-yār hotā", "agar aur jīte rahte yahī intizār hotā"]
  lines = List.filled_by(20, at => "({at + 1}) {couplet[at % 2]}")
  var screen = reading("poet: Ġhālib\n{lines.join("\n")}", (40, each(20, 15, 10)))
  _ = screen.press("\t\r")
  for key in [page_down, page_up] {
    seen = pages_along(key, edit screen).map(page => page.join(""))
    expect lines.filter(line => not seen.any(page => page.contains(without_layout(line)))) == []
  }
}

// The keys that go to each list, in a collection whose poems all have the word "yār".
table Listing | keys: Str {
  poems       | "\t"
  one_poem    | "\t\r"
  one_word    | "\r\r/yar\r\r"
  flagged     | "f"
  accepted    | "a"
  problems    | ""
  headings    | "\r\r"
}

type Lengths = List<u8> where 1 <= it.size <= 8

test "paging through any list, down or up, shows all of its text" (
  lengths: Lengths,
  size: (u8, u8),
) {
  set_time_limit(120s)
  listing = each(Listing.all)
  var texts = List<Text>()
  for at, length in lengths {
    texts.push(List.filled_by(1 + length % 32, word => "w{at}x{word}").join(" "))
  }

  top = "poet: A\nrefrain: -\nrhyme: ār\n"
  file = match listing {
    :one_poem => "{top}{texts.map(text => "{text} yār\npār\n").join("")}"
    :flagged => texts.map(text => "{top}yār\n{text}\n").join("")
    :accepted => texts.map(text => "{top}yār\n{text} dil\naccept: dil\n").join("")
    :headings => texts.join(" ").words().map(word => "{top}yār\n{word}ār\n").join("")
    :poems | :one_word | :problems => texts.map(text => "{top}pār\n{text} yār\n").join("")
  }

  // A heading needs room for its whole name, and a list of verse for the key help below it.
  (columns, rows) = if listing is :headings { (54, 7) } else { (24, 16) }
  var screen = reading(file, (columns + Int(size.0) % 40, rows + Int(size.1) % 12))
  if listing is :problems { screen.program.app.show_problems(texts) }
  _ = screen.press(listing.keys)
  for key in [page_down, page_up] {
    seen = Set.of(pages_along(key, edit screen).join([]).map(word => word.replace("ār", "")))
    expect texts.join(" ").words().filter(word => not seen.has(word)) == []
  }
}

// What a line may have in it that could be lost or tidied away in drawing it.
table Piece    | written: Str | drawn: Str {
  word         | "dil"        | "dil"
  capitals     | "ḲHudā"      | "ḲHudā"
  loose_accent | "ya\u{304}r" | "ya\u{304}r"
  space        | " "          | " "
  hard_space   | "\u{a0}"     | "\u{a0}"
  apostrophe   | "’"          | "’"
  punctuation  | "-“…!#"      | "-“…!#"
  number       | " (۳) 1."    | " (۳) 1."
  urdu         | "غزل"        | "غزل"
  wide         | "詩"         | "詩"
  escape_code  | "\x1b[2J"    | "?[2J"
  return_code  | "\r\x0c"     | "??"
}

type Pieces = List<Piece> where it.size <= 12

test "a line is drawn as it was written, wherever it's shown" (before: Pieces, after: Pieces) {
  set_time_limit(120s)
  showing = each(Showing.all)
  columns = each(200, 24)

  (start, refrain) = (spell(before, piece => piece.written), spell(after, piece => piece.written))
  ends = ["Yār", "ghar", "dil", "pār", "dil", "dār"]
  poem = ends.map(word => "{start} {word} {refrain}.").join("\n")
  screen = screen_after(showing.keys, "poet: A\n{poem}", (columns, 80))

  // The first line rhymes, so it's drawn in three parts. The second is flagged.
  for (margin, word) in [(" ", "Yār"), ("!", "ghar")] {
    if showing is :as_flagged and margin != "!" { continue }
    drawn = "{margin} {spell(before, p => p.drawn)} {word} {spell(after, p => p.drawn)}."
    if columns == 200 { expect screen.contains("│ {drawn} ") }
    expect without_layout(screen).contains(without_layout(drawn))
  }
}

test "an accepted line is drawn as it was written too" (before: Pieces, after: Pieces) {
  set_time_limit(120s)
  keys = each("\t", "\t\r", "\r\r/ghar\r\r", "a")
  line = "{spell(before, piece => piece.written)} Ghar {spell(after, piece => piece.written)}."

  // No line has this refrain, so the note always applies.
  screen = screen_after(keys, "poet: A\nrefrain: hai\n{line}\naccept: ghar\nyār", (200, 24))
  expect screen.contains("│ ~ {spell(before, p => p.drawn)} Ghar {spell(after, p => p.drawn)}. ")
}

fn spell(pieces: [Piece], form: fn(Piece) -> Text) -> Text { pieces.map(form).join("") }

test "a tab is drawn as spaces, and a control character doesn't break the row" {
  code = each("\r", "\x0b", "\x0c", "\u{85}", "\x07")
  screen = screen_after("\t\r", "poet: A\nik\tab{code}yār{code}hai\npār hai")
  expect screen.contains("│   ik      ab?yār?hai ")
}

test "a poem with no pattern can be reached by Enter alone" {
  screen = screen_after("\r\r\r\r", "poet: A\ndil\nghar")
  expect screen.contains("Rhyme (none)   Refrain (none)") and screen.contains("no rhyme was found")
}

test "f lists every flagged line with its place in the file, and Enter shows it in its poem" {
  expect screen_after("").contains("f 2 flagged") and screen_after("f").contains("2 flagged lines")
  expect selected_after("f")
    == "Ġhālib ghazals.txt:135 Rhyme -ar Refrain nahīñ ātī ! nīñd kyūñ sārī rāt nahīñ ātī └ doesn't rhyme"
  expect selected_after("f{down}\r")
    == "! kuchh hamārī ḳhabar nahīñ aati └ doesn't end with the refrain"
}

test "f says so if a line is only the refrain" {
  var screen = reading(samples.with_breaks("poet: A / huā kyā hai / davā kyā hai / ek / kyā hai"))
  expect screen.press("f").contains("1 flagged line ")
  expect screen.selected()
    == "A ghazals.txt:5 Rhyme -ā Refrain kyā hai ! kyā hai └ has no word to carry the rhyme"
}

test "(stated) follows each part that was stated, and a note isn't shown as a line" {
  (stated, shown) = each(
    ("refrain: hai", "Rhyme -ī   Refrain hai (stated)"),
    ("Rhyme: aanii", "Rhyme -ānī (stated)   Refrain hai"),
    ("refrain: -\nrhyme: ai", "Rhyme -ai (stated)   Refrain (none) (stated)"),
    ("refrain: thā", "Rhyme (none)   Refrain thā (stated)"),
  )
  poem = "poet: A\n{stated}\nkahānī hai\nzabānī hai\nek\nkabhī hai\ndo\ndil"
  screen = screen_after(each("\t\r", "f"), poem)
  expect screen.contains("│ {shown}  ") and not screen.contains(stated.lines()[0])
}

test "a poem is listed under what's stated for it" {
  poem = "poet: A\nrefrain: -\nrhyme: il\nārzū-e-dil\njustujū-e-dil"
  screen = screen_after("\r\r", poem)
  expect screen.contains("1 poem: (no refrain) › -il › dil") and screen.contains("f 0 flagged")
  expect screen_after("\r\r\r", poem).contains("dil: 1 couplet by 1 poet")

  unkept = "poet: A\nrefrain: Kyā hai?\nhuā kyā hai\ndavā kyā thā\nek\nvafā kyā thā"
  listed = screen_after("\r", unkept)
  expect listed.contains("1 poem: kyā hai › (no rhyme)") and listed.contains("f 3 flagged")
}

// Opens the word "fariyād" in the licensed poem.
const fariyad = "\r\r\r"

test "an accepted line has ~ beside it and says so, wherever it's shown" {
  screen = screen_after(each("", "\t\r", fariyad), samples.licensed_poem)
  expect screen.contains("│   phir mujhe dīda-e-tar yād āyā ")
  expect screen.contains("│ ~ dil jigar tishna-e-fariyād āyā ")
  expect screen.count("└ accepted by the editor") == 1
  expect not screen.contains("!") and not screen.contains("accept:")
}

test "an accepted word opens from the index, and from its line" {
  screen = screen_after(each(fariyad, "\t\r{down}\r"), samples.licensed_poem)
  expect screen.contains("fariyād: 1 couplet by 1 poet")
}

test "a lists every accepted line as f lists the flagged ones, and Enter shows it in its poem" {
  poem =
    "poet: A\nrhyme: ā\nye dil kyā hai\naccept: Dil\ndavā kyā hai\nek\nvafā kyā hai\naccept: kyā"
  line = "~ ye dil kyā hai └ accepted by the editor"
  expect screen_after("", poem).contains("f 0 flagged  a 1 accepted")
  expect screen_after("a", poem).contains("1 accepted line ")
  expect selected_after("a", poem) == "A ghazals.txt:3 Rhyme -ā (stated) Refrain kyā hai {line}"
  expect selected_after("a\r", poem) == line
  expect selected_after("a", samples.licensed_poem)
    == "Ġhālib ghazals.txt:3 Rhyme -ar Refrain yād āyā ~ dil jigar tishna-e-fariyād āyā └ accepted by the editor"
}

test "an empty list doesn't say that every poem keeps its pattern if one doesn't" {
  expect screen_after("f\r", samples.licensed_poem).contains("No line is flagged.")
  expect screen_after("a\r").contains("No line is accepted.")
}

// The second line of this poem is flagged, and is line 3 of its file.
fn flagged_screen(keys: Str, poet: Str, file: Str, columns: Int) -> Text {
  poem = samples.read_one("poet: {poet}\nyār\nghar\nek\npār")
  index = Index.new([Ghazal { ..poem, file }], Table.parse(samples.sounds_file))
  var screen = screens.start(Reader { index }, (columns, 24))
  screen.press(keys)
}

test "a long path doesn't hide a flagged line's file and number" {
  file = "collections/urdu/nineteenth-century/mirza-asadullah-khan-ghalib/divan-e-ghalib.txt"
  expect flagged_screen(each("f", "f\r"), "Ġhālib", file, 80).contains("/divan-e-ghalib.txt:3 ")
}

test "a line's file and number are shown, however long the path and the poet's name" (
  depth: u8,
  names: u8,
  width: u8,
) {
  file = "{"ġhazal/".repeat(depth % 30)}divan.txt"
  (poet, columns) = ("Mīr ".repeat(1 + names % 20), 24 + Int(width))
  screen = flagged_screen(each("f", "f\r"), poet, file, columns)
  expect screen.contains("divan.txt:3 ")
  if file.char_count() + 10 <= columns { expect screen.contains(" {file}:3 ") }
}

test "it says so if nothing is flagged" {
  expect screen_after("f\r", "poet: A\nyār\npār").contains("Every poem keeps its pattern.")
}

test "/ finds a heading in the current column, with no need for accents or capitals" {
  expect selected_after("/Nahin h\r") == "nahīñ hotā 1"
  expect selected_after("/kya\r{right}/u{escape}") == "-ū 1"
  expect screen_after("/kya\r\r\r/dua\r\r").contains("du'ā: 2 couplets by 2 poets")
}

test "q and f are only letters while finding, and a miss leaves the selection" {
  screen = screen_after("/mqf")
  expect screen.contains("Find a refrain: mqf") and screen.contains("no match")
  expect selected_after("/mqf\r") == "meñ 1"
}

test "the selection follows each letter that's typed or deleted, and stays after Esc" {
  var screen = reading()
  expect screen.press("/kyz").contains("no match") and selected_refrain(screen) == "kyā hai"
  expect not screen.press("{backspace}{backspace}i").contains("no match")
  expect selected_refrain(screen) == "kī sī hai"
  expect screen.press("y").contains("1 poem: kiyā") and selected_refrain(screen) == "kiyā"
  expect not screen.press(escape).contains("Find a") and screen.selected() == "kiyā 1"
}

fn selected_refrain(screen: Screen<Reader>) -> Text {
  screen.program.app.heading(screen.program.index, :refrain).name
}

test "Left goes from the poems back to their heading" {
  expect selected_after("{kya_hai}{right}\t{left}") == "-ā 2"
}

table Press | keys: Str {
  up        | up
  down      | down
  right     | right
  left      | left
  end       | end
  page_down | page_down
  back_tab  | back_tab
  enter     | "\r"
  tab       | "\t"
  escape    | escape
  find      | "/"
  flagged   | "f"
  accepted  | "a"
  letter    | "d"
}

test "no keys can leave the reader lost, on a screen of any size" (
  drafts: List<samples.Draft>,
  presses: List<Press>,
  size: (u8, u8),
) {
  poems = "poet: A\nyār\npār\n{each("", samples.licensed_poem)}\n{samples.write(drafts)}"
  var screen = reading(poems, (Int(size.0) % 100, Int(size.1) % 40))
  for press in presses {
    _ = screen.press(press.keys)
    Reader { index, app } = screen.program
    expect app.chosen_poem < app.heading(index, app.level).poems.size
  }

  screen.resize((80, 24))
  for _ in 0..screen.program.app.pages.size + 4 { _ = screen.press(escape) }
  expect screen.session.focused_name() == "refrain"
}

// The rows below the last panel.
fn help_rows(screen: Str) -> List<Text> {
  rows = screen.lines()
  last_border = rows.find_last_where(row => row.starts_with("╰")) else panic("there's a panel")
  rows[last_border + 1..].map(row => "{row}")
}

test "the key help keeps q with quit at 80 columns" {
  expect help_rows(screen_after(""))
    == ["enter open  left back  tab poems  / find  f 2 flagged  a 0 accepted  r reload", "q quit"]
}

test "at any width, the key help has every key, on one row with its label if the pair fits" {
  set_time_limit(120s)
  counts = "/ find, f 2 flagged, a 0 accepted"
  (keys, listed) = each(
    ("", "enter open, left back, tab poems, {counts}"),
    ("\t", "enter open, left back, tab index, {counts}"),
    ("\t\r", "enter open yār, escape back"),
    ("\t\r{down}{down}", "escape back"),
    ("\r\r\r", "enter read the poem, escape back"),
    ("f", "enter read the poem, escape back"),
    ("a", "escape back"),
  )
  pairs = listed.split_text(", ").list() + ["r reload", "q quit"]
  var screen = reading(size: (100, 60))
  _ = screen.press(keys)
  for columns in reverse 6..=100 {
    screen.resize((columns, 60))
    rows = help_rows(screen.text())
    expect without_layout(rows.join(" ")) == without_layout(pairs.join(" "))
    for pair in pairs {
      if pair.char_count() <= columns { expect rows.any(row => row.contains(pair)) }
    }
  }
}
