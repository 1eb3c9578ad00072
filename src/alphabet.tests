import ./samples

test "a word with ʿ is listed and found by its letters" {
  index = samples.index_of("poet: A\nġham hai\nʿālam hai\nek\nsitam hai")
  words = index.refrains[0].below[0].below
  expect words.map(word => word.name) == ["ʿālam", "ġham", "sitam"] and find(words, "al") == 0
}

test "finding a heading agrees with reading down the list" (written: List<Text>, typed: Text) {
  headings = sorted(written.map(name => Heading { name, poems: [], below: [] }))
  wanted = each(typed, unicode.first_graphemes(written.first() else "", 2))
  expect find(headings, wanted)
    == headings.find_where(heading => plain(heading.name).starts_with(plain(wanted)))
}

// What Roman spellings of Urdu put in a word, and what a reader would type for it.
table Mark     | written: Str | typed: Str {
  plain_a      | "a"          | "a"
  plain_z      | "z"          | "z"
  macron       | "ā"          | "a"
  dot_below    | "ḳ"          | "k"
  tilde        | "ñ"          | "n"
  loose_accent | "t\u{324}"   | "t"
  capital      | "T"          | "t"
  apostrophe   | "'"          | ""
  dot          | "."          | ""
  ain          | "ʿ"          | ""
  hamza        | "ʾ"          | ""
  turned_comma | "ʻ"          | ""
  raised_comma | "ʼ"          | ""
}

test "headings are in the order of what a reader types, and that finds them" (
  drawn: List<List<Mark>>,
) {
  typed = Map.of(drawn, marks => {
    ("{marks.map(mark => mark.written).join("")}r", "{marks.map(mark => mark.typed).join("")}r")
  })

  headings = sorted(typed.keys().map(name => Heading { name, poems: [], below: [] }))
  listed = headings.map(heading => typed[heading.name])
  expect listed.is_sorted()
  for letters in listed { expect find(headings, letters) == listed.find(letters) }
}
