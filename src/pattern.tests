import ./sounds { Table }

fn verdict(line: Str, refrain: List<Text>, rhyme: List<Sound>) -> Verdict {
  Pattern { refrain, rhyme }.judge(words.split(line, Table.parse("ā aa\nz ż")))
}

test "the first line and every second line should rhyme" {
  expect [0, 1, 2, 3, 4, 5].filter(position => should_rhyme(position)) == [0, 1, 3, 5]
}

test "a line keeps the pattern if the word before the refrain ends with the rhyme" {
  expect verdict("dard kī davā kyā hai?", ["kyā", "hai"], ["ā"]) == :keeps(2)
  expect verdict("shikast kī aavaaż", [], ["ā", "z"]) == :keeps(2)
}

test "a refrain is whole words" {
  expect verdict("dard kī davākyā hai", ["kyā", "hai"], ["ā"]) == :breaks(:refrain_missing)
  expect verdict(each("hai", "", "davā kyā hai jī"), ["kyā", "hai"], ["ā"])
    == :breaks(:refrain_missing)
}

test "a rhyme that's earlier in the line, or split between words, doesn't count" {
  expect verdict("davā dil kyā hai", ["kyā", "hai"], ["ā"]) == :breaks(:rhyme_differs)
  expect verdict("ā z", [], ["ā", "z"]) == :breaks(:rhyme_differs)
}

test "a line that's only the refrain has no rhyming word" {
  expect verdict("kyā hai", ["kyā", "hai"], ["ā"]) == :breaks(:word_missing)
  expect verdict("…", [], ["ā"]) == :breaks(:word_missing)
}

test "no line keeps a pattern that has no rhyme" {
  expect verdict("davā kyā hai", ["kyā", "hai"], []) == :breaks(:no_rhyme_found)
}
