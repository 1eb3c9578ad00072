fn spellings(line: Str) -> List<Text> { split(line, Table.parse("")).map(word => word.spelling) }

test "spaces, hyphens and punctuation come between words" {
  expect spellings("  Dil-e-nādāñ,\ttujhe huā\u{a0}kyā hai?! ")
    == ["dil", "e", "nādāñ", "tujhe", "huā", "kyā", "hai"]
}

test "an apostrophe or a dot belongs to a word only between two letters" {
  expect spellings("'Ġhālib' du’ā ko.ī hai...kyā.") == ["ġhālib", "du'ā", "ko.ī", "hai", "kyā"]
}

test "a word loses an apostrophe at its end, but keeps ʿ" {
  expect spellings("sham' shamʿ") == ["sham", "shamʿ"]
}

test "a line may have no words" { expect spellings(each("", " … ", "'", "--")).is_empty() }

test "a word knows where it was written" {
  line = "“Ya\u{304}r” hai"
  expect split(line, Table.parse("")).map(word => line[word.start..word.end])
    == ["Ya\u{304}r", "hai"]
}

test "words are in order, and every letter is in one" (line: Text) {
  var done = 0
  for word in split(line, Table.parse("")) {
    expect done <= word.start < word.end and not line[done..word.start].chars.any(is_letter)
    expect line[word.start..word.end].chars.any(is_letter)

    // No digit or accent that touches a word is left out of it.
    for neighbor in [line[..word.start].char_list().last(), line[word.end..].char_list().first()] {
      if neighbor is some(char) { expect not is_word_char(char) }
    }

    done = word.end
  }

  expect not line[done..].chars.any(is_letter)
}

test "every short line divides into whole words, as NOTES.md says" {
  marks = ["a", "b", "3", "'", ".", "-", " "]
  for number in 0..marks.size.pow(5) {
    line = [0, 1, 2, 3, 4].map(place => marks[number / marks.size.pow(place) % marks.size])
    is_letter_at = line.map(mark => mark == "a" or mark == "b" or mark == "3")
    var kept = ""
    for at, mark in line {
      joins = (mark == "'" or mark == ".")
        and is_letter_at.get(at - 1) == true
        and is_letter_at.get(at + 1) == true
      kept.add(if is_letter_at[at] or joins { mark } else { " " })
    }

    expected = kept.words().filter(word => word.has('a') or word.has('b'))
    expect spellings(line.join("")).join(" ") == expected.join(" ")
  }
}
