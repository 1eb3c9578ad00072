import ./samples

test "a heading begins each poem, and blank lines between couplets are optional" {
  found = parse("a.txt", "# Two poems\n\npoet: Mīr\na\nb\n\n \nc\nd\n Poet:Dāġh \ne\nf\ng\nh")
  expect found.map(poem => poem.poet) == ["Mīr", "Dāġh"]
  expect found.map(poem => poem.lines.map(line => line.number)) == [[4, 5, 8, 9], [11, 12, 13, 14]]
  expect found.all(poem => poem.file == "a.txt")
}

test "a line keeps its spaces, capitals, accents and punctuation" {
  expect parse("a.txt", "poet: Mīr\r\n  Ya\u{304}r,  hai! \r\n\t'b'\r\n")[0].lines
    == [Verse { text: "  Ya\u{304}r,  hai! ", number: 2 }, Verse { text: "\t'b'", number: 3 }]
}

test "a file may have no poems" { expect parse("a.txt", each("", "# Soon\n\n")).is_empty() }

test "every mistake in a file is reported with its line" {
  expect parse("a.txt", "\nstray\npoet:\na\nb\npoet: A\npoet: B\na\nb\nc\n\nd\n") fails Refused {
    problems: [
      Problem { line_number: 2, message: "a poem has to begin with \"poet: NAME\"" },
      Problem { line_number: 3, message: "the poet's name is missing" },
      Problem { line_number: 6, message: "this poem has no couplets" },
      Problem { line_number: 10, message: "this line has no partner in its couplet" },
      Problem { line_number: 12, message: "this line has no partner in its couplet" },
    ],
  }
}

test "what's written is read back" (written: List<(Text, List<(Text, Text)>)>) {
  var contents = "", expected = List<(Text, List<Text>)>()
  for (name, couplets) in written {
    poet = "<{name.replace("\n", " ")}>"
    contents.add("poet: {poet}\n")
    var lines = List<Text>()
    for (first, second) in couplets + [("", "")] {
      pair = [first, second].map(text => "<{text.replace("\n", " ")}> ")
      contents.add("{pair.join("\n")}\n\n")
      lines.append(pair)
    }

    expected.push((poet, lines))
  }

  breaks = ["\r", "\x0b", "\x0c", "\u{85}", "\u{2028}", "\u{2029}"]
  if written.any(((name, _)) => breaks.any(mark => name.contains(mark))) {
    expect parse("a.txt", contents) fails Refused { .. }
    return
  }

  expect parse("a.txt", contents).map(poem => (poem.poet, poem.lines.map(line => line.text)))
    == expected
}

test "any file is refused, or gives whole couplets" (contents: Text) {
  found = parse("a.txt", each(contents, "poet: A\n{contents}")) catch _ { return }
  expect found.all(poem => poem.lines.size >= 2 and poem.lines.size % 2 == 0)
}

test "a poem whose lines end in a lone CR isn't taken for a poet's name" {
  joined = "poet: Mīr\rsadā kar chale\rvafā kar chale\r" + "poet: Dāġh\nyār kiyā\npār kiyā\n"
  expect parse("a.txt", joined) fails Refused {
    problems: [Problem { line_number: 1, message: "lines have to end in LF or CR LF" }],
  }
}

test "however its lines end, a file is refused or loses no verse" {
  lines: List<Str> = [
    "# Two poems", "poet: A", "v1", "v2", "# Next", "poet: B", "v3", "v4", "v5", "v6",
  ]
  ending = each(samples.Ending.all)
  file = samples.with_endings(lines, ending, each(0..lines.size), each(1..=lines.size))
  found = parse("a.txt", file) catch _ {
    expect ending is not :lf | :cr_lf
    return
  }

  shown = found.flat_map(poem => poem.lines).map(line => line.text).join(" ")
  expect lines.filter(line => line.starts_with("v")).all(verse => shown.contains(verse))
  expect found.all(poem => poem.poet == "A" or poem.poet == "B")
}

test "files that were joined with their byte-order marks keep their poems apart" {
  joined = ["A", "B", "C"].map(poet => "\u{feff}poet: {poet}\nyār\npār\n").join("")
  expect parse("a.txt", joined).map(poem => poem.poet) == ["A", "B", "C"]
}
