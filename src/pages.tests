import ./keys { down, end, escape, left, up }
import ./samples
import ./screens {
  Reader, kya_hai, reading, reading_slashed, screen_after, selected_after, vafa, without_layout,
}
import ./sounds { Table }

test "opening a word gathers the couplets in which different poets rhyme on it" {
  screen = screen_after("{vafa}\r")
  expect screen.contains("vafā: 2 couplets by 2 poets")
  expect selected_after("{vafa}\r")
    == "Ġhālib ham ko un se vafā kī hai ummīd jo nahīñ jānte vafā kyā hai"
  expect selected_after("{vafa}\r{down}")
    == "Mīr jo tujh bin na jīne ko kahte the ham so is ahd ko ab vafā kar chale"
}

type Uses = List<(samples.Poet, samples.Refrain, Bool)> where it.size <= 5

test "a word's page shows each of its couplets once, under its own poet" (drawn: Uses) {
  var file = "", expected = List<Text>()
  for number, (poet, refrain, has_word) in [(samples.Poet.mir, samples.Refrain.short, true)]
      + drawn {
    word = if has_word { "yaar" } else { "daar" }
    (first, second) = ("n{number} paar {refrain.words}", "tu {word} {refrain.words}")
    file.add("poet: {poet.name}\n{first}\n{second}\n")
    if has_word {
      expected.push(without_layout("{poet.name} {first} {second}"))
    }
  }

  screen = screen_after("/hai\r\r\r/yaar\r\r", file, (80, 40))
  rows = screen.lines().filter(row => row.starts_with("│"))
  expect without_layout(rows.join(" ")) == expected.sorted().join("")
}

test "an accepted word opens from the index, and from its line" {
  screen = screen_after(each("\r\r\r", "\t\r{down}\r"), samples.licensed_poem)
  expect screen.contains("fariyād: 1 couplet by 1 poet")
}

test "a poem opens from the list, with its pattern and its place in the file" {
  screen = screen_after("{kya_hai}\t{down}\r")
  expect screen.contains("Iqbāl") and screen.contains("Rhyme -ā   Refrain kyā hai")
  expect screen.contains("batā terī razā kyā hai") and screen.contains("ghazals.txt:113")
  expect selected_after("{kya_hai}\t{down}\r{escape}").starts_with("Iqbāl ḳhirad-mandoñ")
}

test "(stated) follows each part that was stated, and a note isn't shown as a line" {
  (stated, shown) = each(
    ("refrain: hai", "Rhyme -ī   Refrain hai (stated)"),
    ("Rhyme: aanii", "Rhyme -ānī (stated)   Refrain hai"),
    ("refrain: -\nrhyme: ai", "Rhyme -ai (stated)   Refrain (none) (stated)"),
    ("refrain: thā", "Rhyme (none)   Refrain thā (stated)"),
  )
  poem = "poet: A\n{stated}\nkahānī hai\nzabānī hai\nek\nkabhī hai\ndo\ndil"
  screen = screen_after(each("\t\r", "f"), poem)
  expect screen.contains("│ {shown}  ") and not screen.contains(stated.lines()[0])
}

test "the selection in a poem is one line, and steps over the gaps between couplets" {
  var screen = reading()
  _ = screen.press("\t\r{down}")
  expect ui.highlighted_text(screen.frame).lines().size == 1
  expect selected_after("\t\r{down}{down}") == "tire va'de par jiye ham to ye jān jhūṭ jānā"
  expect selected_after("\t\r{down}{down}{up}") == "agar aur jīte rahte yahī intizār hotā"
}

test "a line with no rhyming word has nothing to open" {
  expect screen_after("\t\r{down}{down}\r") == screen_after("\t\r{down}{down}")
}

test "Esc and Left go back to where the reader was" {
  expect selected_after("{vafa}\r{down}{each(escape, left)}") == "vafā 1"
}

test "a reader can go from a word to a poem, on to another word, and all the way back" {
  there = "{vafa}\r{down}\r"
  expect selected_after(there) == "so is ahd ko ab vafā kar chale"
  expect screen_after("{there}{end}\r").contains("ḳhudā: 3 couplets by 3 poets")
  expect selected_after("{there}{end}\r{escape}") == "nazar meñ sabhoñ kī ḳhudā kar chale"
  expect selected_after("{there}{end}\r{escape}{escape}").starts_with("Mīr jo tujh bin")
  expect selected_after("{there}{end}\r{escape}{escape}{escape}") == "vafā 1"
}

test "f lists every flagged line with its place in the file, and Enter shows it in its poem" {
  expect screen_after("").contains("f 2 flagged") and screen_after("f").contains("2 flagged lines")
  expect selected_after("f")
    == "Ġhālib ghazals.txt:135 Rhyme -ar Refrain nahīñ ātī ! nīñd kyūñ sārī rāt nahīñ ātī └ doesn't rhyme"
  expect selected_after("f{down}\r")
    == "! kuchh hamārī ḳhabar nahīñ aati └ doesn't end with the refrain"
}

test "f says so if a line is only the refrain" {
  var screen = reading_slashed("poet: A / huā kyā hai / davā kyā hai / ek / kyā hai")
  expect screen.press("f").contains("1 flagged line ")
  expect screen.selected()
    == "A ghazals.txt:5 Rhyme -ā Refrain kyā hai ! kyā hai └ has no word to carry the rhyme"
}

test "a lists every accepted line as f lists the flagged ones, and Enter shows it in its poem" {
  poem =
    "poet: A\nrhyme: ā\nye dil kyā hai\naccept: Dil\ndavā kyā hai\nek\nvafā kyā hai\naccept: kyā"
  line = "~ ye dil kyā hai └ accepted by the editor"
  expect screen_after("", poem).contains("f 0 flagged  a 1 accepted")
  expect screen_after("a", poem).contains("1 accepted line ")
  expect selected_after("a", poem) == "A ghazals.txt:3 Rhyme -ā (stated) Refrain kyā hai {line}"
  expect selected_after("a\r", poem) == line
  expect selected_after("a", samples.licensed_poem)
    == "Ġhālib ghazals.txt:3 Rhyme -ar Refrain yād āyā ~ dil jigar tishna-e-fariyād āyā └ accepted by the editor"
}

test "it says so if nothing is flagged" {
  expect screen_after("f\r", "poet: A\nyār\npār").contains("Every poem keeps its pattern.")
}

test "an empty list doesn't say that every poem keeps its pattern if one doesn't" {
  expect screen_after("f\r", samples.licensed_poem).contains("No line is flagged.")
  expect screen_after("a\r").contains("No line is accepted.")
}

// The second line of this poem is flagged, and is line 3 of its file.
fn screen_with_file(keys: Str, poet: Str, file: Str, columns: Int) -> Text {
  poem = samples.read_one("poet: {poet}\nyār\nghar\nek\npār")
  index = Index.new([Ghazal { ..poem, file }], Table.parse(samples.sounds_file))
  var screen = screens.start(Reader { index }, (columns, 24))
  screen.press(keys)
}

test "a long path doesn't hide a flagged line's file and number" {
  file = "collections/urdu/nineteenth-century/mirza-asadullah-khan-ghalib/divan-e-ghalib.txt"
  expect screen_with_file(each("f", "f\r"), "Ġhālib", file, 80).contains("/divan-e-ghalib.txt:3 ")
}

test "a line's file and number are shown, however long the path and the poet's name" (
  depth: u8,
  names: u8,
  width: u8,
) {
  file = "{"ġhazal/".repeat(depth % 30)}divan.txt"
  (poet, columns) = ("Mīr ".repeat(1 + names % 20), 24 + Int(width))
  screen = screen_with_file(each("f", "f\r"), poet, file, columns)
  expect screen.contains("divan.txt:3 ")
  if file.char_count() + 10 <= columns { expect screen.contains(" {file}:3 ") }
}
