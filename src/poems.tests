import ./samples
import ./screens { reading_slashed }

fn read(contents: Str) -> List<Poem> { parse("a.txt", contents, Table.parse(samples.sounds_file)) }

test "a heading begins each poem, and blank lines between couplets are optional" {
  found = read("# Two poems\n\npoet: Mīr\na\nb\n\n \nc\nd\n Poet:Dāġh \ne\nf\ng\nh")
  expect found.map(poem => poem.poet) == ["Mīr", "Dāġh"]
  expect found.map(poem => poem.lines.map(line => line.number)) == [[4, 5, 8, 9], [11, 12, 13, 14]]
  expect found.all(poem => poem.file == "a.txt")
}

test "a line keeps its spaces, capitals, accents and punctuation" {
  expect read("poet: Mīr\r\n  Ya\u{304}r,  hai! \r\n\t'b'\r\n")[0].lines == [
    WrittenLine { text: "  Ya\u{304}r,  hai! ", number: 2 },
    WrittenLine { text: "\t'b'", number: 3 },
  ]
}

test "a file may have no poems" { expect read(each("", "# Soon\n\n")).is_empty() }

test "every mistake in a file is reported with its line" {
  expect read("\nstray\npoet:\na\nb\npoet: A\npoet: B\na\nb\nc\n\nd\n") fails Refused {
    problems: [
      Problem { line_number: 2, message: "a poem has to begin with \"poet: NAME\"" },
      Problem { line_number: 3, message: "the poet's name is missing" },
      Problem { line_number: 6, message: "this poem has no couplets" },
      Problem { line_number: 10, message: "this line has no partner in its couplet" },
      Problem { line_number: 12, message: "this line has no partner in its couplet" },
    ],
  }
}

test "what's written is read back" (written: List<(Text, List<(Text, Text)>)>) {
  var contents = "", expected = List<(Text, List<Text>)>()
  for (name, couplets) in written {
    poet = "<{name.replace("\n", " ")}>"
    contents.add("poet: {poet}\n")
    var lines = List<Text>()
    for (first, second) in couplets + [("", "")] {
      pair = [first, second].map(text => "<{text.replace("\n", " ")}> ")
      contents.add("{pair.join("\n")}\n\n")
      lines.append(pair)
    }

    expected.push((poet, lines))
  }

  breaks = ["\r", "\x0b", "\x0c", "\u{85}", "\u{2028}", "\u{2029}"]
  if written.any(((name, _)) => breaks.any(mark => name.contains(mark))) {
    expect read(contents) fails Refused { .. }
    return
  }

  expect read(contents).map(poem => (poem.poet, poem.lines.map(line => line.text))) == expected
}

test "any file is refused, or gives whole couplets" (contents: Text) {
  found = read(each(contents, "poet: A\n{contents}")) catch _ { return }
  expect found.all(poem => poem.lines.size >= 2 and poem.lines.size % 2 == 0)
}

test "a poem whose lines end in a lone CR isn't taken for a poet's name" {
  joined = "poet: Mīr\rsadā kar chale\rvafā kar chale\r" + "poet: Dāġh\nyār kiyā\npār kiyā\n"
  expect read(joined) fails Refused {
    problems: [Problem { line_number: 1, message: "lines have to end in LF or CR LF" }],
  }
}

test "however its lines end, a file is refused or loses no verse" {
  lines: List<Str> = [
    "# Two poems", "poet: A", "v1", "v2", "# Next", "poet: B", "v3", "v4", "v5", "v6",
  ]
  ending = each(samples.Ending.all)
  file = samples.with_endings(lines, ending, each(0..lines.size), each(1..=lines.size))
  found = read(file) catch _ {
    expect ending is not :lf | :cr_lf
    return
  }

  shown = found.flat_map(poem => poem.lines).map(line => line.text).join(" ")
  expect lines.filter(line => line.starts_with("v")).all(verse => shown.contains(verse))
  expect found.all(poem => poem.poet == "A" or poem.poet == "B")
}

test "however a note's line ends, a file is refused or loses no verse" {
  lines: List<Str> = ["poet: A", "refrain: v", "v1", "accept: v1", "v2", "v3", "v4", "accept: v4"]
  ending = each(samples.Ending.all)
  file = samples.with_endings(lines, ending, each(1, 3, 7), each(2..=lines.size))
  found = read(file) catch _ {
    expect ending is not :lf | :cr_lf
    return
  }

  expect found[0].lines.map(line => line.text.trim_end().first_bytes(2)) == ["v1", "v2", "v3", "v4"]
}

test "files that were joined with their byte-order marks keep their poems apart" {
  joined = ["A", "B", "C"].map(poet => "\u{feff}poet: {poet}\nyār\npār\n").join("")
  expect read(joined).map(poem => poem.poet) == ["A", "B", "C"]
}

test "a refrain and a rhyme may be stated in either order, and aren't verse" {
  (refrain, rhyme) = (" Refrain:kyā hai ", "RHY\u{ad}ME: -ā")
  statements = each("{refrain}\n{rhyme}", "{rhyme}\n\n# Why\n{refrain}\n")
  poem = samples.only(read("poet: A\n{statements}\nhuā\nthe rhyme : davā"))
  expect poem.stated(:refrain) == "kyā hai" and poem.stated(:rhyme) == "-ā"
  expect poem.lines.map(line => line.text) == ["huā", "the rhyme : davā"]
}

test "an accept belongs to the line above it, even between the opening lines" {
  poem = samples.only(read("poet: A\nye dil\n# Why\n Accept:Dil\nghar\n\nek\nrāt hai\naccept: rāt"))
  expect poem.lines.map(line => (line.text, line.accept else "none"))
    == [("ye dil", "Dil"), ("ghar", "none"), ("ek", "none"), ("rāt hai", "rāt")]
}

// What a keyboard or a word processor may leave around a label or its colon.
table Gap     | text: Str {
  space       | " "
  tab         | "\t"
  hard_space  | "\u{a0}"
  thin_space  | "\u{202f}"
  unseen_mark | "\u{200e}"
}

// How a heading or a note is typed.
data Typing { indent: List<Gap>, has_capitals: Bool, before_colon: List<Gap>, after: List<Gap> }

fn Typing.line(self, label: Str, text: Str) -> Text {
  [indent, before, after] = [@indent[..], @before_colon[..], @after[..]].map(gaps => {
    gaps.map(gap => gap.text).join("")
  }) else panic("there are three")

  "{indent}{if @has_capitals { label.upper_ascii() } else { label }}{before}:{after}{text}"
}

test "however its headings and notes are typed, each poem has its own poet, notes and lines" (
  drawn: List<(Typing, Typing?, Typing?, Typing?)>,
) {
  var lines: List<Text> = ["poet: A", "yār", "pār"]
  var expected: List<Poem> = [Poem { poet: "A", file: "a.txt", lines: couplet_at_end(lines) }]
  for number, (heading, refrain, rhyme, accept) in drawn {
    var poem = Poem { poet: "P {number}", file: "a.txt", lines: [] }
    lines.push(heading.line("poet", poem.poet))
    for (kind, typing) in [(Kind.refrain, refrain), (Kind.rhyme, rhyme)] {
      some(typed) = typing else continue
      lines.push(typed.line(kind.name, "ār"))
      poem.statements.push(Note { kind, text: "ār" })
    }

    lines.append(["yār", "dil"])
    poem.lines = couplet_at_end(lines)
    if accept is some(typed) {
      lines.push(typed.line("accept", "dil"))
      poem.lines[1].accept = "dil"
    }

    expected.push(poem)
  }

  expect read(lines.join("\n")) == expected
}

// The last two of these lines, as a couplet.
fn couplet_at_end(lines: [Text]) -> List<WrittenLine> {
  [lines.size - 1, lines.size].map(number => WrittenLine { text: lines[number - 1], number })
}

test "any other line with a colon is verse, however it's typed" (typing: Typing) {
  label = each("", "kahā", "the poet", "poet B", "poets", "po et", "poet-", "re frain", "accept 1")
  line = typing.line(label, "davā")
  expect read("poet: A\n{line}\n{line}").map(poem => poem.lines.map(written => written.text))
    == [[line, line]]
}

test "a space before the colon doesn't put a poem under the poet above" {
  var screen =
    reading_slashed("poet: A / huā hai / davā hai / poet : B / refrain : hai / sadā hai / vafā hai")
  shown = screen.text()
  expect shown.contains("2 poems: hai") and shown.contains("f 0 flagged")
  expect screen.press("\r\r/sada\r\r").contains("sadā: 1 couplet by 1 poet")
  expect screen.selected() == "B sadā hai vafā hai"
  expect screen.press("\r").contains("Refrain hai (stated)")
}

test "any note may have a space before its colon, and any other line with a colon is verse" {
  lines: List<Str> = [
    "poet : Ġhālib",
    "refrain : yād āyā",
    "rhyme : -ar",
    "phir mujhe dīda-e-tar yād āyā",
    "dil jigar tishna-e-fariyād āyā",
    "accept : fariyād",
    "poet: A",
    "kahā : huā hai",
    "the poet : davā hai",
  ]
  var screen = reading_slashed(lines.join(" / "))
  expect screen.program.index.ghazals.size == 2
  expect screen.text().contains("f 0 flagged  a 1 accepted")
  shown = screen.press("\t\r")
  expect shown.contains("Rhyme -ā   Refrain hai ")
  expect shown.contains("│   kahā : huā hai ") and shown.contains("│   the poet : davā hai ")
}
