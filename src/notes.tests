import ./poems
import ./samples

// Takes a file with a slash between its lines, and returns its messages.
fn mistakes(file: Str, sound_table: Table? = Table.parse(samples.sounds_file)) -> List<Text> {
  _ = poems.parse("a.txt", samples.with_breaks(file), sound_table) catch refused {
    return refused.problems.map(found => "{found.line_number}: {found.message}")
  }

  []
}

test "each note before any poet gets one message, and doesn't hide a stray line" {
  expect mistakes("rhyme: yār / refrain: / stray / poet: A / a / b") == [
    "1: a note has to come after \"poet: NAME\"",
    "2: a note has to come after \"poet: NAME\"",
    "3: a poem has to begin with \"poet: NAME\"",
  ]
}

test "a note is no part of a couplet" {
  expect mistakes("poet: A / refrain: hai") == ["1: this poem has no couplets"]
  expect mistakes("poet: A / rhyme: b / a")
    == ["2: a rhyme has to begin at a vowel", "3: this line has no partner in its couplet"]
}

test "a refrain or a rhyme is stated once, before the first line" {
  kind = each("refrain", "rhyme")
  late = "a {kind} has to be stated before the poem's first line"
  expect mistakes("poet: A / a / {kind}: ā / b / {kind}: ā") == ["3: {late}", "5: {late}"]
  expect mistakes("poet: A / {kind}: \u{200e} / {kind}: ā / a / b")
    == ["2: this note has nothing after its colon", "3: this poem's {kind} is already stated"]
  expect mistakes("poet: A / {kind}: ā / a / b / poet: A / {kind}: ā / a / b").is_empty()
}

test "a refrain needs a word, unless it's a hyphen" {
  expect mistakes("poet: A / refrain: {each("--", "–", "?", "(1)", "- -")} / a / b")
    == ["2: a refrain needs a word, or else \"-\" for none"]
  expect mistakes("poet: A / refrain: {each("-", "\u{200e}- ", "-e-dil")} / a / b").is_empty()
}

test "a rhyme is one word, and begins at a vowel" {
  expect mistakes("poet: A / rhyme: {each("-", "1", "ā nī", "-ā-e", "ā,ī")} / a / b")
    == ["2: a rhyme has to be written as one word"]
  expect mistakes("poet: A / rhyme: {each("yār", "-nī", "3ā")} / a / b")
    == ["2: a rhyme has to begin at a vowel"]
  expect mistakes("poet: A / rhyme: {each("-Ār", "a.i", "ā'ī", "ānī?")} / a / b").is_empty()
}

test "the table says what a vowel is, so that waits if the table was refused" {
  expect mistakes("poet: A / rhyme: yā / a / b", Table.parse("ī y")).is_empty()
  expect mistakes("poet: A / rhyme: yā / refrain: ? / a / b", none)
    == ["3: a refrain needs a word, or else \"-\" for none"]
}

test "an accept has to be directly under a line that should rhyme" {
  (body, number) = each(
    ("accept: a / a / a", 2),
    ("rhyme: a / accept: a / a / a", 3),
    ("a / a /  / accept: a", 5),
    ("a / accept: a / accept: a / a", 4),
    ("a / a / a / accept: a / a", 5),
    ("a / a / poet: B / accept: a / a / a", 5),
  )
  expect mistakes("poet: A / {body}")
    == ["{number}: an accept has to be directly under a line that should rhyme"]
}

test "an accept gives one word of its line, as the index would spell it" {
  top = "poet: A / yār / kū-e-Du’ā 1 / accept:"
  expect mistakes("{top} {each("du'ā", "DU‘a\u{304}", "kū", "du'ā (1)")}").is_empty()
  expect mistakes("{top} {each("yār", "du'aa", "duā", "ā")}")
    == ["4: the line above doesn't have this word"]
  expect mistakes("{top} {each("kū-e", "e du'ā", "1", "-")}", each(Table.parse(""), none))
    == ["4: an accept has to give just one word"]
  expect mistakes("{top} yār", none).is_empty()
}

test "a line that's missing doesn't make a later accept look misplaced" {
  expect mistakes("poet: A / a / accept: a /  / b / c / accept: c")
    == ["2: this line has no partner in its couplet"]
}

test "a poem whose lines end in a lone CR isn't taken for a refrain" {
  expect mistakes("poet: A / refrain: hai\ra\rb / c / d") == ["2: lines have to end in LF or CR LF"]
}

// A line of a file. Only a note has a label, and a bad one is a mistake wherever it stands.
table Row      | text: Str         | label: Str | is_bad: Bool {
  heading      | "poet: A"         | ""         | false
  with_word    | "yār hai"         | ""         | false
  other_word   | "dil hai"         | ""         | false
  blank        | ""                | ""         | false
  comment      | "# accept: yār"   | ""         | false
  good_accept  | "accept: Yār"     | "accept"   | false
  good_refrain | "refrain: -"      | "refrain"  | false
  good_rhyme   | "rhyme: -ār"      | "rhyme"    | false
  bad_accept   | "accept: yār hai" | "accept"   | true
  bad_refrain  | "refrain:"        | "refrain"  | true
  bad_rhyme    | "rhyme: yār"      | "rhyme"    | true
}

// Whether the last row is a bad note, written from README.md's account of the rules.
fn ends_in_bad_note(rows: [Row]) -> Bool {
  note = rows[rows.size - 1]
  top = rows.find_last(:heading) else return true
  above = rows[top + 1..rows.size - 1].filter(row => row is not :comment)
  verse_count = above.count(row => row is :with_word | :other_word)
  if note.is_bad { return true }
  if note.label != "accept" {
    return verse_count > 0 or above.any(row => row.label == note.label)
  }

  stanza = above[(above.find_last(:blank) else 0)..]
  in_stanza = stanza.count(row => row is :with_word | :other_word)
  above.last() != :with_word or (verse_count > 1 and in_stanza % 2 == 1)
}

test "just the bad notes are reported, once each, in every short file" {
  set_time_limit(120s)
  opening: List<Row> = [:heading, :with_word]
  start = opening[..each(0..=2)]
  sound_table: Table? = Table.parse("")
  for number in 0..Row.all.size.pow(4) {
    rows =
      start + [0, 1, 2, 3].map(place => Row.all[number / Row.all.size.pow(place) % Row.all.size])
    found = mistakes(rows.map(row => row.text).join(" / "), sound_table)
    for at, row in rows {
      if row.label.is_empty() { continue }
      expect found.count(message => message.starts_with("{at + 1}:"))
        == if ends_in_bad_note(rows[..at + 1]) { 1 } else { 0 }
    }
  }
}
