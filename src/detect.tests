import ./sounds { Table }

fn split_all(lines: [Str]) -> List<List<Word>> {
  sound_table = Table.parse("ā aa -a\nai\nz ż\nkh\ngh\nbh")
  lines.map(line => words.split(line, sound_table))
}

// Takes the lines that should rhyme, with a slash between them. Returns "RHYME|REFRAIN|" and then
// a mark for each line, which is a dot if it keeps the pattern and a ! if it breaks it.
fn found(poem: Str) -> Text {
  lines = split_all(poem.split('/').list())
  pattern = find_pattern(lines)
  marks = lines.map(line => if pattern.judge(line) is :keeps(_) { "." } else { "!" })
  "{pattern.rhyme.join("")}|{pattern.refrain.join(" ")}|{marks.join("")}"
}

test "the refrain is the repeated words, and the rhyme comes just before it" {
  expect found("tujhe huā kyā hai / kī davā kyā hai / ye mājrā kyā hai") == "ā|kyā hai|..."
  expect found("pe dam nikle / phir bhī kam nikle") == "am|nikle|.."
}

test "a poem with no refrain still has a rhyme" {
  expect found("parda-e-sāz / kī āvāz / dūr-darāz") == "āz||..."
}

test "letters that are repeated in part of a word belong to the rhyme" {
  expect found("vo jalte / ham chalte / dil machalte") == "alte||..."
}

test "equivalent sounds rhyme" {
  expect found("davā kare / gila kare / buraa kare") == "ā|kare|..."
  expect found("sāz hai / kāghāż hai") == "āz|hai|.."
}

test "a stray line is left out of the pattern, even if it opens the poem" {
  expect found("huā kyā hai / davā kyā hai / burā kaisā hai / vafā kyā hai") == "ā|kyā hai|..!."
  expect found("huā kaisā hai / davā kyā hai / burā kyā hai / vafā kyā hai") == "ā|kyā hai|!..."
  expect found("yār meñ / ghar meñ / bahār meñ / dayār meñ") == "ār|meñ|.!.."
}

test "a slip in the refrain is flagged wherever it is, even with only two rhyming words" {
  slip = each("kya hai", "kyaa hai", "kaisā hai", "hai", "kyā thā", "kyā kyā ho")
  expect found("kī davā {slip} / tujhe huā kyā hai / ye mājrā kyā hai") == "ā|kyā hai|!.."
  expect found("tujhe huā kyā hai / kī davā {slip} / ye mājrā kyā hai") == "ā|kyā hai|.!."
  expect found("tujhe huā kyā hai / ye mājrā kyā hai / kī davā {slip}") == "ā|kyā hai|..!"
}

test "a slip is flagged even if it rhymes with the refrain at more length than the poem rhymes" {
  expect found("bar nahīñ ātī / nazar nahīñ {each("jātī", "aatī")} / par nahīñ ātī")
    == "ar|nahīñ ātī|.!."
}

test "an opening line from another poem is flagged, though it rhymes with the refrain" {
  expect found("ik yār kyā hai / dil meñ rahā hai / ye bahār kyā hai") == "ār|kyā hai|.!."
}

test "a rhyming word that's used in most lines isn't taken for the refrain" {
  expect found("pe e'tibār kiyā / kā intizār kiyā / ne e'tibār kiyā") == "ār|kiyā|..."
  expect found("mere yār / tū yār / ik bahār") == "ār||..."
}

test "a longer ending that two words share by chance doesn't flag the others" {
  expect found("zarā hai / bharā hai / davā hai") == "ā|hai|..."
  expect found("davā hai / zarā hai / bharā hai / harā hai") == "ā|hai|...."
}

test "a longer rhyme that the opening sets and three words keep is the poem's" {
  expect found("kahānī hai / zabānī hai / kabhī hai / javānī hai") == "ānī|hai|..!."
}

test "a refrain with no rhyme before it is still the refrain" {
  expect found("dil kyā hai / ghar kyā hai / tū kyā hai") == "|kyā hai|!!!"
  expect found("vahī bāt / vahī bāt") == "|vahī bāt|!!"
}

test "half of the lines aren't enough, and a shared consonant isn't a rhyme" {
  expect found("yār / bahār / dil / mushkil") == "||!!!!"
  expect found("yār / ghar") == "||!!"
  expect found(" / ") == "||!!"
  expect find_pattern([]) == Pattern { refrain: [], rhyme: [] }
}

test "the poems that the text can't settle are read as README.md warns" {
  expect found("bar nahīñ ātī / kahīñ ātī / nazar nahīñ ātī") == "ahīñ|ātī|..."
  expect found("kī vafā hai / ye du'ā hai / terī vafā hai") == "ī|vafā hai|.!."
  expect found("kahānī hai / zabānī hai / kabhī hai") == "ī|hai|..."
}

test "part of a hyphenated compound can be the refrain" {
  expect found("ārzū-e-dil / justujū-e-dil") == "ū|e dil|.."
}

// With so few words, generated lines often share refrains and rhymes. Each letter is a sound.
type Token = ka | ta | kata | pata | sata | tak | pak | a | k

data Reading { refrain: List<Text>, rhyme: Text, variety: Int, opens: Bool }

// A slow search of every ending of every line, written from NOTES.md's account of the rules.
fn model(lines: [List<Text>]) -> (List<Text>, Text) {
  var refrains = List<List<Text>>()
  for line in lines {
    for start in 0..=line.size {
      if 2 * lines.count(other => other.ends_with(line[start..])) > lines.size {
        refrains.push(line[start..])
      }
    }
  }

  refrains.sort_by(refrain => -refrain.size)
  var readings = List<Reading>()
  for refrain in refrains {
    before = lines.map(line => "{line.strip_suffix(refrain)?.last() else ""}")
    rhyme = model_rhyme(before) else continue
    variety = Set.of(before.filter(word => word.ends_with(rhyme))).size
    opens = before[0].ends_with(rhyme) and before[1].ends_with(rhyme) and before[0] != before[1]
    readings.push(Reading { refrain, rhyme, variety, opens })
  }

  most = readings.map(reading => reading.variety).max() else return (refrains.first() else [], "")
  tied = readings.filter(reading => reading.variety == most)
  longest = tied[0]
  lacks_rhyme = lines[..2].any(line => {
    not "{line.get(line.size - longest.refrain.size - 1) else ""}".ends_with(longest.rhyme)
  })

  richer = tied.first_where(other => other.opens and other.rhyme.size > longest.rhyme.size)
  best = if lacks_rhyme { richer else longest } else { longest }
  (best.refrain, best.rhyme)
}

fn model_rhyme(before: [Text]) -> Text? {
  var rhymes = List<Text>()
  for rhyme in ["a", "ak", "ata"] {  // All of the tokens' endings that begin at a vowel.
    keeping = before.filter(word => word.ends_with(rhyme))
    if 2 * keeping.size > before.size and Set.of(keeping).size >= 2 { rhymes.push(rhyme) }
  }

  shortest = try rhymes.first()
  rhymes.last_where(rhyme => {
    keeping = before.filter(word => word.ends_with(rhyme))
    keeping.size == before.count(word => word.ends_with(shortest))
      or (before[0].ends_with(rhyme) and before[1].ends_with(rhyme) and Set.of(keeping).size >= 3)
  })
}

fn expect_model(lines: [List<Text>]) {
  written = lines.map(line => line.join(" "))
  sound_table = Table.parse("")
  pattern = find_pattern(written.map(line => words.split(line, sound_table)))
  expect (pattern.refrain, pattern.rhyme.join("")) == model(lines)
}

test "it agrees with a slow search" (poem: List<(List<Token>, Bool)>, refrain: List<Token>) {
  expect_model(poem.map(((opening, has_refrain)) => {
    tokens = if has_refrain { opening + refrain } else { opening }
    tokens.map(token => "{token.name}")
  }))
}

test "it agrees with a slow search on every small poem" {
  endings: List<List<Text>> = [
    ["kata", "ta"],
    ["pata", "ta"],
    ["sata", "ta"],
    ["ka", "ta"],
    ["tak", "ta"],
    ["ta"],
    ["tak", "ka"],
    ["pak", "kata", "ta"],
  ]
  for number in 0..endings.size.pow(4) {
    expect_model(
      [0, 1, 2, 3].map(place => endings[number / endings.size.pow(place) % endings.size])
    )
  }
}

test "no stray line robs a poem of its pattern" (stray: Text, place: u8) {
  var lines: List<Str> = ["ik yār kyā hai", "ye bahār kyā hai", "vo qarār kyā hai"]
  lines.insert(place % 4, stray)
  expect find_pattern(split_all(lines)) == Pattern { refrain: ["kyā", "hai"], rhyme: ["ā", "r"] }
}

test "it agrees with a slow search on every poem of three lines, where ties are common" {
  var lines = List<List<Text>>()
  for first in ["ka", "ta", "tak"] {
    for second in ["ka", "kata", "pata", "pak"] { lines.push([first, second, "k"]) }
  }

  for first in lines {
    for second in lines {
      for third in lines { expect_model([first, second, third]) }
    }
  }
}

test "no stray line robs a poem that has just two rhyming words" (stray: Text, place: u8) {
  var lines: List<Str> = ["ik yār kyā hai", "ye bahār kyā hai"]
  line = each("{stray}", "{stray} hai", "{stray}ā hai")
  lines.insert(place % 3, line)
  intended = Pattern { refrain: ["kyā", "hai"], rhyme: ["ā", "r"] }
  pattern = find_pattern(split_all(lines))

  // A line that keeps the pattern, such as "hik yār kyā hai", is no stray. It may lengthen the
  // refrain, but not shorten it.
  is_stray = intended.judge(split_all([line])[0]) is :breaks(_)
  expect if is_stray { pattern == intended } else { pattern.refrain.ends_with(intended.refrain) }
}

test "a line that may or may not be a stray is flagged, unless it gives a longer rhyme" {
  expect found("tujhe huā kyā hai / dil meñ rahā hai / ye mājrā kyā hai") == "ā|kyā hai|.!."
  expect found("kī vafā hai / ye du'ā hai / terī vafā hai") == "ī|vafā hai|.!."
  expect found("hik yār kyā hai / ik yār kyā hai / ye bahār kyā hai") == "ik|yār kyā hai|..!"
}
