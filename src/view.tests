import ./keys { back_tab, backspace, down, end, escape, left, page_down, right, up }
import ./samples
import ./screens { Reader, Screen, kya_hai, reading, screen_after, selected_after }

test "the example in README.md goes as it's shown" {
  var screen = reading()
  expect screen.press("/kya\r").contains("3 poems: kyā hai ")
  expect screen.press("\r\r").contains("kyā hai › -ā › burā ")
  expect screen.press("/vafa\r\r").contains("vafā: 2 couplets by 2 poets")
  _ = screen.press(escape)
  expect screen.press("f").contains("2 flagged lines") and screen.selected().contains("sārī rāt")
  _ = screen.press("q")
  expect screen.session.has_quit()
}

test "a refrain shows every poem that shares it" {
  screen = screen_after(kya_hai)
  expect screen.contains("3 poems: kyā hai") and selected_after(kya_hai) == "kyā hai 3"
  expect screen.contains("dil-e-nādāñ tujhe huā kyā hai") and screen.contains("Iqbāl")
}

test "Right narrows the poems to a rhyme and then a word, and Left widens them" {
  expect screen_after("{kya_hai}{right}").contains("2 poems: kyā hai › -ā")
  screen = screen_after("{kya_hai}{right}{right}{down}")
  expect screen.contains("1 poem: kyā hai › -ā › davā")
  expect screen.contains("āḳhir is dard kī davā kyā hai")
  expect selected_after("{kya_hai}{right}{right}{left}{down}") == "-ū 1"
}

test "choosing another refrain starts its rhymes and words from the top" {
  expect selected_after("{kya_hai}{right}{down}{right}{end}{left}{left}{down}{right}{right}")
    == "dār 1"
}

test "a poem with no refrain is found by its rhyme" {
  expect screen_after("{end}{right}{down}").contains("1 poem: (no refrain) › -āz")
}

test "a poem is listed under what's stated for it" {
  poem = "poet: A\nrefrain: -\nrhyme: il\nārzū-e-dil\njustujū-e-dil"
  screen = screen_after("\r\r", poem)
  expect screen.contains("1 poem: (no refrain) › -il › dil") and screen.contains("f 0 flagged")
  expect screen_after("\r\r\r", poem).contains("dil: 1 couplet by 1 poet")

  unkept = "poet: A\nrefrain: Kyā hai?\nhuā kyā hai\ndavā kyā thā\nek\nvafā kyā thā"
  listed = screen_after("\r", unkept)
  expect listed.contains("1 poem: kyā hai › (no rhyme)") and listed.contains("f 3 flagged")
}

test "a poem with no pattern can be reached by Enter alone" {
  screen = screen_after("\r\r\r\r", "poet: A\ndil\nghar")
  expect screen.contains("Rhyme (none)   Refrain (none)") and screen.contains("no rhyme was found")
}

test "Tab goes to the poems and back" {
  expect selected_after("{kya_hai}\t{down}").starts_with("Iqbāl ḳhirad-mandoñ")
  expect selected_after("{kya_hai}\t{down}\t") == "kyā hai 3"
}

test "Left goes from the poems back to their heading" {
  expect selected_after("{kya_hai}{right}\t{left}") == "-ā 2"
}

test "/ finds a heading in the current column, with no need for accents or capitals" {
  expect selected_after("/Nahin h\r") == "nahīñ hotā 1"
  expect selected_after("/kya\r{right}/u{escape}") == "-ū 1"
  expect screen_after("/kya\r\r\r/dua\r\r").contains("du'ā: 2 couplets by 2 poets")
}

test "q and f are only letters while finding, and a miss leaves the selection" {
  screen = screen_after("/mqf")
  expect screen.contains("Find a refrain: mqf") and screen.contains("no match")
  expect selected_after("/mqf\r") == "meñ 1"
}

fn selected_refrain(screen: Screen<Reader>) -> Text {
  screen.program.app.heading(screen.program.index, :refrain).name
}

test "the selection follows each letter that's typed or deleted, and stays after Esc" {
  var screen = reading()
  expect screen.press("/kyz").contains("no match") and selected_refrain(screen) == "kyā hai"
  expect not screen.press("{backspace}{backspace}i").contains("no match")
  expect selected_refrain(screen) == "kī sī hai"
  expect screen.press("y").contains("1 poem: kiyā") and selected_refrain(screen) == "kiyā"
  expect not screen.press(escape).contains("Find a") and screen.selected() == "kiyā 1"
}

table Press | keys: Str {
  up        | up
  down      | down
  right     | right
  left      | left
  end       | end
  page_down | page_down
  back_tab  | back_tab
  enter     | "\r"
  tab       | "\t"
  escape    | escape
  find      | "/"
  flagged   | "f"
  accepted  | "a"
  letter    | "d"
}

test "no keys can leave the reader lost, on a screen of any size" (
  drafts: List<samples.Draft>,
  presses: List<Press>,
  size: (u8, u8),
) {
  set_time_limit(120s)
  poems = "poet: A\nyār\npār\n{each("", samples.licensed_poem)}\n{samples.write(drafts)}"
  var screen = reading(poems, (Int(size.0) % 100, Int(size.1) % 40))
  for press in presses {
    _ = screen.press(press.keys)
    Reader { index, app } = screen.program
    expect app.chosen_poem < app.heading(index, app.level).poems.size
  }

  screen.resize((80, 24))
  for _ in 0..screen.program.app.pages.size + 4 { _ = screen.press(escape) }
  expect screen.session.focused_name() == "refrain"
}
