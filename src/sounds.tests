import ./samples

const rows = """
  # Vowels
  ā aa -a
  ai

  z = ż, ẓ
  kh
  chh
  ṭ T
  ñ .n
  """

fn heard(word: Str) -> Text { Table.parse(rows).read_word(word).sounds.join(" ") }

fn spelled(word: Str) -> Text { Table.parse(rows).read_word(word).spelling }

test "the longest spelling wins, and a letter on no row is its own sound" {
  expect heard("khaai") == "kh ā i"
  expect heard("achchhaa") == "a c h chh ā"
  expect heard("hai") == "h ai"
}

test "equivalent spellings sound the same, but make different words" {
  expect heard("naẓar") == heard("nażar") and spelled("naẓar") != spelled("nażar")
}

test "a spelling with a hyphen only counts at the end of a word" {
  expect heard("zamāna") == "z a m ā n ā"
}

test "a capital counts as a small letter, unless the table lists it" {
  expect heard("KHuDAA") == "kh u d ā" and spelled("KHuDAA") == "khudaa"
  expect heard("Taal") == "ṭ ā l" and spelled("Taal") == "Taal"
}

test "a capital that the table lists isn't made small to fit a longer spelling" {
  sound_table = Table.parse("ṭ T\nth")
  expect sound_table.read_word("sāTh") == Reading { spelling: "sāTh", sounds: ["s", "ā", "ṭ", "h"] }
  expect Table.parse("ḳh KH\nkhv").read_word("KHvāb").sounds == ["ḳh", "v", "ā", "b"]
}

test "a listed capital sounds as the table says, and any other reads as its small letter" {
  sound_table = Table.parse("ā A aa -a\nai\nṭ T\nṭh Th\nth\nḍ D\ndh")

  // Each is a letter as it's written, as it's spelled in the index, and with no capital.
  letters: List<(Str, Str, Str)> = [
    ("T", "T", "ṭ"),
    ("t", "t", "t"),
    ("D", "D", "ḍ"),
    ("d", "d", "d"),
    ("A", "A", "ā"),
    ("a", "a", "a"),
    ("H", "h", "h"),
    ("h", "h", "h"),
    ("I", "i", "i"),
    ("H\u{331}", "ẖ", "ẖ"),
  ]

  for number in 0..letters.size.pow(4) {
    word = [0, 1, 2, 3].map(place => letters[number / letters.size.pow(place) % letters.size])
    expect sound_table.read_word(word.map(letter => letter.0).join("")) == Reading {
      spelling: word.map(letter => letter.1).join(""),
      sounds: sound_table.read_word(word.map(letter => letter.2).join("")).sounds,
    }
  }
}

test "an apostrophe or a dot keeps sounds apart, and is silent unless the table lists it" {
  expect heard(each("ga'i", "ga’i", "ga.i")) == "g a i"
  expect heard("me.n") == "m e ñ"
  expect spelled("du’ā") == "du'ā"
}

test "it doesn't matter how an accent was typed, and an accent stays with its letter" {
  expect spelled("ya\u{304}r") == "yār" and heard("ya\u{304}r") == "y ā r"
  expect heard("kh\u{324}") == "k h\u{324}"
}

test "a vowel is a sound whose first letter is a, e, i, o or u, with any accent" {
  expect is_vowel(each("a", "ā", "ī", "ai", "U", "-e", "o"))
  expect not is_vowel(each("y", "ñ", "kh", "'", ""))
}

test "every mistake in a table is reported with its line" {
  expect Table.parse("s ṣ\n\nz ṣ\nk? -") fails Refused {
    problems: [
      Problem { line_number: 3, message: "\"ṣ\" is already a spelling of \"s\"" },
      Problem { line_number: 4, message: "\"k?\" can't be part of a word" },
      Problem { line_number: 4, message: "\"-\" can't be part of a word" },
    ],
  }
}

test "a very long spelling doesn't stall the reading of a long word" {
  expect Table.parse("a".repeat(5001)).read_word("a".repeat(4334)).sounds.size == 4334
}

test "any table that's accepted can read any word" (file: Text, word: Text) {
  parsed = Table.parse(file) catch _ { Table {} }
  expect parsed.read_word(word).spelling.is_empty() == word.chars.all(unicode.is_default_ignorable)
}

test "a table whose lines end in a lone CR isn't read as one sound" {
  expect Table.parse("ā,aa\rī,ii\rz,ż\r") fails Refused {
    problems: [Problem { line_number: 1, message: "lines have to end in LF or CR LF" }],
  }
}

test "however its lines end, a table is refused or has the rows that were written" {
  lines: List<Str> = ["# Vowels", "ā aa", "ī ii", "", "# Others", "z ż", "kh"]
  ending = each(samples.Ending.all)
  file = samples.with_endings(lines, ending, each(0..lines.size), each(1..=lines.size))
  parsed = Table.parse(file) catch _ {
    expect ending is not :lf | :cr_lf
    return
  }

  expect parsed == Table.parse(lines.join("\n"))
}

test "a rhyme's name keeps its vowels apart" {
  sound_table = Table.parse(each("ai\n-a", "-a"))
  expect sound_table.spell_rhyme(["a", "i"]) == "-a.i" and sound_table.spell_rhyme(["ai"]) == "-ai"
  expect sound_table.spell_rhyme(["ā", "n", "-a"]) == "-āna"
}

// Reads the end of a word, and spells it as a rhyme.
fn shown(table_rows: Str, ending: Str) -> Text {
  sound_table = Table.parse(table_rows)
  sound_table.spell_rhyme(sound_table.read_word(ending).sounds)
}

test shown {
  // A dot goes only where the sounds would be read as others.
  "th\nh ḥ", "atḥ"    => "-at.h"
  "th\nh ḥ", "ath"    => "-ath"
  "h ḥ", "at.ḥ"       => "-ath"
  "ch\nchh", "ac'h'h" => "-ac.hh"
  "ch\nchh", "ach'h"  => "-ach.h"
  "ch\nsch", "as'c'h" => "-asc.h"
  "ā -ah", "a'h"      => "-a.h"
  "ā -ah", "a'hr"     => "-ahr"
  // The first spelling with no hyphen shows a sound, but the very first says if it's a vowel.
  "-a ā aa", "aara"   => "-ārā"
  "-a -ah", "arah"    => "-ara"
  "-e y", "ay"        => "-a.y"
  "", ""              => ""
}
