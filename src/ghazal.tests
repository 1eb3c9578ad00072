import ./poems { WrittenLine }
import ./samples

test "real ghazals get the refrains and rhymes that a reader would give them" {
  found = samples.read(samples.poems_file).map(poem => {
    "{poem.pattern.rhyme.join("")}|{poem.pattern.refrain.join(" ")}"
  })

  expect found == [
    "ā|kyā hai", "ā|kare ko'ī", "ū|kyā hai", "ār|hotā", "āz|", "ā|kar chale", "āb|kī sī hai",
    "ā|nahīñ hotā", "ār|meñ", "ār|kiyā", "ā|kyā hai", "āhī|", "ar|nahīñ ātī",
  ]
}

test "only the miscopied lines of the samples are flagged" {
  lines = samples.read(samples.poems_file).flat_map(poem => poem.lines)
  expect lines.filter(line => line.role is :flagged(_)).map(line => (line.text, line.role)) == [
    ("nīñd kyūñ sārī rāt nahīñ ātī", :flagged(:rhyme_differs)),
    ("kuchh hamārī ḳhabar nahīñ aati", :flagged(:refrain_missing)),
  ]
}

test "the first line of a later couplet is free, even if it keeps the pattern" {
  poem = samples.read_one("poet: A\nyār hai\npār hai\ndār hai\nbār hai")
  expect poem.lines.map(line => line.role is :free) == [false, false, true, false]
}

test "a line divides at its rhyming word" {
  poem = samples.read_one("poet: A\n kū-e-Yār, hai!\npār hai\nek\ndo")
  expect poem.lines[0].parts() == (" kū-e-", "Yār", ", hai!")
  expect poem.lines[3].parts() == ("do", "", "")
}

test "any lines come through as they were written" (texts: List<Text>, ending: Text) {
  set_time_limit(120s)
  var written = List<WrittenLine>()
  for number, text in texts {
    written.push(WrittenLine { text: "{text} {number}ār {ending}", number })
  }

  poem = Ghazal.of(Poem { poet: "A", file: "a.txt", lines: written }, Table.parse(""))
  expect poem.lines.map(line => {
    (before, word, after) = line.parts()
    WrittenLine { text: "{before}{word}{after}", number: line.number }
  }) == written
}

test "a soft hyphen doesn't make a refrain of half a word" {
  poem = samples.read_one("poet: A\nvo jal\u{ad}te\nham chal\u{ad}te")
  expect poem.pattern == Pattern { refrain: [], rhyme: ["a", "l", "t", "e"] }
}

// Takes the lines that should rhyme. Returns "RHYME|REFRAIN|" and then each one's rhyming word, or
// a ! if it's flagged. An accepted word has a ~ before it.
fn summary(rhyming: [Str], stated: Str = "") -> Text {
  file = "poet: A\n{stated}\n{rhyming[0]}\n{rhyming[1..].join("\nek\n")}"
  poem = samples.read_one(file)
  marks = poem.lines.filter(line => line.role is not :free).map(line => {
    match line.role {
      :rhymes(word) => word.spelling
      :accepted(word) => "~{word.spelling}"
      else => "!"
    }
  })

  "{poem.pattern.rhyme.join("")}|{poem.pattern.refrain.join(" ")}|{marks.join(" ")}"
}

test "a footnote mark or a couplet's number doesn't break the refrain" {
  expect summary(["tujhe huā kyā hai", "dard kī davā kyā hai (1)", "ye mājrā kyā hai"])
    == "ā|kyā hai|huā davā mājrā"
  expect summary(["huā kyā hai", "davā kyā hai [1]", "mājrā kyā hai 2.", "vafā (۳) kyā hai"])
    == "ā|kyā hai|huā davā mājrā vafā"
}

test "a digit that's joined to letters belongs to its word" {
  expect summary(["huā kyā hai", "du3ā kyā hai", "davā kyā hai1"]) == "ā|kyā hai|huā du3ā !"
}

test "a line that holds only a number is still a line of verse" {
  expect summary(["huā kyā hai", "davā kyā hai", "(2)"]) == "ā|kyā hai|huā davā !"
}

// The zeros of the Latin, Arabic, Urdu, Devanagari, full-width and bold digits.
const zeros: List<Char> = ['0', '٠', '۰', '०', '０', '𝟎']

// What may stand between two digits. Unicode calls the last a letter, but it can't be seen.
const separators: List<Text> = ["", ".", ",", "'", "-", " ", "\u{20e3}", "\u{ad}", "\u{3164}"]

// What sets a number apart from the words on each side of it.
const surrounds: List<(Text, Text)> = [(" ", " "), (" ", ". "), (" (", ") "), ("[", "]")]

// A number to generate, and the line and the gap between words that it goes in.
data Number { script: u8, digits: (u8, u8?), separator: u8, surround: u8, line: u8, gap: u8 }

fn Number.written(self) -> Text {
  zero = u32(zeros[@script % zeros.size])
  digits =
    [some(@digits.0), @digits.1].filter_map(value => { "{try Char.of(zero + (try value) % 10)}" })

  (before, after) = surrounds[@surround % surrounds.size]
  "{before}{digits.join(separators[@separator % separators.size])}{after}"
}

// What's made of a line, apart from where its rhyming word stands.
fn judgment(line: JudgedLine) -> Text {
  match line.role {
    :free => "free"
    :rhymes(word) => "{word.spelling}, written {line.parts().1}"
    :flagged(fault) => fault.message
    :accepted(word) => "{word.spelling}, accepted"
  }
}

test "numbers apart from the words change nothing in a poem, and stay in their lines" (
  draft: samples.Draft,
  numbers: List<Number>,
) {
  file = samples.write([draft])
  var lines: List<Text> = file.lines()[1..].map(line => "{line}")
  for number in numbers {
    edit line = lines[number.line % lines.size]
    var gaps: List<Int> = [0, line.size]
    for at, byte in line.bytes {
      if byte == ' ' { gaps.push(at) }
    }

    gap = gaps[number.gap % gaps.size]
    line.insert(gap, number.written())
  }

  plain = samples.read_one(file)
  numbered = samples.read_one("poet: A\n{lines.join("\n")}")
  expect numbered.pattern == plain.pattern
  expect numbered.lines.map(judgment) == plain.lines.map(judgment)
  expect numbered.lines.map(line => line.text) == lines
}

test "stating a pattern mends each of the poems that README.md warns of" {
  expect summary(["bar nahīñ ātī", "kahīñ ātī", "nazar nahīñ ātī"], "refrain: nahīñ ātī")
    == "ar|nahīñ ātī|bar ! nazar"
  expect summary(["kī vafā hai", "ye du'ā hai", "terī vafā hai"], "refrain: hai")
    == "ā|hai|vafā du'ā vafā"
  expect summary(["kahānī hai", "zabānī hai", "kabhī hai"], each("rhyme: -ānī", "Rhyme: aanii"))
    == "ānī|hai|kahānī zabānī !"
}

// The reason for each flag in a file that's written with a slash between its lines.
fn flags(file: Str) -> List<(Text, Text)> {
  samples.read_one(samples.with_breaks(file)).lines.filter_map(line => {
    if line.role is :flagged(fault) { (line.text, "{fault.message}") } else { none }
  })
}

test "a refrain that's spelled in two ways can be taken for the rhyme, until both are stated" {
  lines = ["pe e'tibār kiyā", "kā intizār kiyaa", "ne e'tibār kiyā"]
  expect summary(lines) == "iyā||kiyā kiyaa kiyā"
  expect flags("poet: A / refrain: kiyā / rhyme: -ār / {lines[0]} / {lines[1]} / ek / {lines[2]}")
    == [("kā intizār kiyaa", "doesn't end with the refrain")]
}

test "where two spellings of one length overlap, the first wins, unless a dot parts them" {
  expect summary(["kabhii hai", "abhii hai", "gaii hai"]) == "abhī|hai|kabhii abhii !"
  expect flags("poet: A / kabhii hai / abhii hai / ek / gaii hai")
    == [("gaii hai", "doesn't rhyme")]
  word = each("ga.ii", "gaī")
  expect summary(["kabhii hai", "abhii hai", "{word} hai"]) == "ī|hai|kabhii abhii {word}"
}

test "stating only the rhyme keeps a wrong refrain" {
  lines = ["dekhā yār", "pāyā yār", "ā'ī bahār"]
  expect summary(lines, "rhyme: -ār") == "ār|yār|! ! !"
  expect summary(lines, "rhyme: -ār\nrefrain: -") == "ār||yār yār bahār"
}

test "a curly apostrophe in a refrain is a straight one, but U+02BC is a letter" {
  expect flags("poet: A / huā kare ko'ī / davā kare ko’ī / ek / gila kare ko\u{2bc}ī")
    == [("gila kare ko\u{2bc}ī", "doesn't end with the refrain")]
}

test "what's stated stands, even if few lines or none keep it, or only one word has it" {
  lines = ["huā kyā hai", "davā kyā thā", "vafā kyā thā"]
  expect summary(lines, "rhyme: -ā\nrefrain: Kyā hai?") == "ā|kyā hai|huā ! !"
  expect summary(lines, "refrain: Kyā hai?") == "|kyā hai|! ! !"
  expect summary(lines, "refrain: meñ (1)\nrhyme: ār") == "ār|meñ|! ! !"
  expect summary(["ārzū-e-dil", "justujū-e-dil"], "refrain: -\nrhyme: il") == "il||dil dil"
}

test "a rhyme is read as the end of a word" {
  expect summary(["gila hai", "davā hai"], "rhyme: a") == "ā|hai|gila davā"
}

test "a stated rhyme doesn't move the refrain" {
  expect summary(["ārzū-e-dil", "justujū-e-dil"], "rhyme: il") == "il|e dil|! !"
}

test "stating what would be found changes nothing" (draft: samples.Draft) {
  (top, some(body)) = samples.write([draft]).cut('\n') else panic("it has lines")
  plain = samples.read_one("{top}\n{body}")
  (words_found, sounds_found) = (plain.pattern.refrain.join(" "), plain.pattern.rhyme.join("."))
  refrain = "refrain: {if words_found.is_empty() { "-" } else { words_found }}"
  rhyme = if sounds_found.is_empty() { "" } else { "rhyme: -{sounds_found}" }
  stated = samples.read_one("{top}\n{each(refrain, rhyme, "{rhyme}\n{refrain}")}\n{body}")
  expect stated.pattern == plain.pattern and stated.lines.map(judgment) == plain.lines.map(judgment)
}

test "a line that would be flagged is accepted, and one that wouldn't is left alone" {
  expect summary([
    "phir mujhe dīda-e-tar yād āyā",
    "dil jigar tishna-e-fariyād āyā\naccept: fariyād",
    "phir tirā vaqt-e-safar yād āyā",
  ]) == "ar|yād āyā|tar ~fariyād safar"
  expect summary(["ye dil kyā hai\naccept: Dil", "davā kyā hai", "vafā kyā hai\naccept: kyā"])
    == "ā|kyā hai|~dil davā vafā"
}

test "a line is accepted if it breaks what's stated, or its poem has no rhyme" {
  expect summary(["zabānī hai", "kabhī hai\naccept: kabhī"], "rhyme: ānī")
    == "ānī|hai|zabānī ~kabhī"
  expect summary(["dil hai\naccept: dil", "ghar hai"]) == "|hai|~dil !"
}

test "if a line has the accepted word twice, the last is meant" {
  poem = samples.read_one("poet: A\ndil hī to Dil, hai\naccept: dil\nghar")
  expect poem.lines[0].parts() == ("dil hī to ", "Dil", ", hai")
}

test "accepting any lines changes no pattern and no other line" (
  draft: samples.Draft,
  choices: List<u8?>,
) {
  stated = each("", "refrain: hai", "rhyme: ār")
  lines = samples.write([draft]).lines()[1..].map(line => "{line}")
  plain = samples.read_one("poet: A\n{stated}\n{lines.join("\n")}")
  var file = "poet: A\n{stated}\n", expected = plain.lines.map(judgment)
  for at, line in lines {
    file.add("{line}\n")
    if plain.lines[at].role is not :free and choices.get(at) is some(some(choice)) {
      spellings = line.words().list()
      word = spellings[choice % spellings.size]
      file.add("accept: {word}\n")
      if plain.lines[at].role is :flagged(_) { expected[at] = "{word}, accepted" }
    }
  }

  noted = samples.read_one(file)
  expect noted.pattern == plain.pattern and noted.lines.map(judgment) == expected
  expect noted.lines.map(line => line.text) == lines
}

test "whatever a note says, its file is refused or is shown as written" (text: Text) {
  said = text.replace("\n", " ")
  line = "<{said}>"
  file = each(
    "refrain: {said}\n{line}\ndil",
    "rhyme: {said}\n{line}\ndil",
    "rhyme: ā{said}\n{line}\ndil",
    "{line}\naccept: {said}\ndil",
  )
  found = samples.read("poet: A\n{file}") catch _ { return }
  expect found[0].lines.map(shown => shown.text) == [line, "dil"]
}

test "any word of a line can be accepted as the index would spell it" (text: Text) {
  line = "<{text.replace("\n", " ")}>"
  for word in words.split(line, Table.parse(samples.sounds_file)).first_items(5) {
    poem = samples.read_one("poet: A\nrefrain: kyā kyā kyā\n{line}\naccept: {word.spelling}\ndil")
    expect poem.lines[0].role is :accepted(found) and found.spelling == word.spelling
  }
}
