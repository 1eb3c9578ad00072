// The sample collection, and ways to write and read others, for other modules' tests.
import ./ghazal { Ghazal }
import ./index { Gathering, Index, Place }
import ./poems
import ./sounds { Table }

pub const sounds_file: Str = embed "../samples/sounds.txt"
pub const poems_file: Str = embed "../samples/ghazals.txt"

pub const licensed_poem = """
  poet: Ġhālib
  phir mujhe dīda-e-tar yād āyā
  dil jigar tishna-e-fariyād āyā
  accept: fariyād

  dam liyā thā na qayāmat ne hanūz
  phir tirā vaqt-e-safar yād āyā
  """

// Takes a file that's written on one line, with a slash between its lines.
pub fn with_breaks(file: Str) -> Text { file.replace(" / ", "\n") }

pub fn read(contents: Str, rows: Str = sounds_file) -> List<Ghazal> {
  sound_table = Table.parse(rows)
  poems.parse("ghazals.txt", contents, sound_table).map(poem => Ghazal.of(poem, sound_table))
}

pub fn read_one(contents: Str) -> Ghazal { only(read(contents)) }

pub fn only<T>(take found: List<T>) -> T {
  if found.size != 1 { panic("the file should have just one poem") }
  found.remove(0)
}

pub fn index_of(contents: Str, rows: Str = sounds_file) -> Index {
  Index.new(read(contents, rows), Table.parse(rows))
}

// A poem to generate. With so few choices, poets often share refrains, rhymes and words.
pub data Draft { poet: Poet, refrain: Refrain, opening: (End, End), later: List<(End, End)> }

pub type Poet = mir | dard | dagh
pub type End = yaar | paar | daar | davaa | vafaa | dil

pub table Refrain | words: Str {
  absent          | ""
  short           | "hai"
  long            | "kyā hai"
}

pub fn write(drafts: [Draft]) -> Text {
  var file = ""
  for draft in drafts {
    file.add("poet: {draft.poet.name}\n")
    for (first, second) in [draft.opening] + draft.later {
      for end in [first, second] { file.add("{end.name} {draft.refrain.words}\n") }
    }
  }

  file
}

// What programs put between lines. Only the first two end a line in the editor's files.
pub table Ending | text: Str {
  lf             | "\n"
  cr_lf          | "\r\n"
  cr             | "\r"
  vertical_tab   | "\x0b"
  form_feed      | "\x0c"
  next_line      | "\u{85}"
  line_mark      | "\u{2028}"
  paragraph_mark | "\u{2029}"
}

// The lines from `start` up to `end` have this ending, and the others have LF.
pub fn with_endings(lines: [Str], ending: Ending, start: Int, end: Int) -> Text {
  var file = ""
  for at, line in lines {
    file.add("{line}{if start <= at < end { ending.text } else { "\n" }}")
  }

  file
}

pub fn poems_under(index: Index, refrain: Str) -> Int? {
  index.refrains.first_where(heading => heading.name == refrain)?.poems.size
}

pub fn poets_of(index: Index, places: [Place]) -> List<Text> {
  places.map(place => index.ghazals[place.poem].poet)
}

pub fn gathered(index: Index, word: Str) -> Gathering {
  index.gatherings.get(word) else Gathering {}
}
