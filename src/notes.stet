// The editor's notes in a file of poems, such as "refrain: kyā hai", and what each one says.
import ./sounds { Sound, Table, is_vowel }
import ./source
import ./words { Word }

// These are also the notes' labels.
pub type Kind = refrain | rhyme | accept

// `text` is what follows the colon.
pub data Note { kind: Kind, text: Text }

pub fn on(line: source.Line) -> Note? {
  (label, text) = try source.labeled(line.text)
  Note { kind: try Kind.from_name(label), text }
}

// "-" has no words, so it gives no refrain.
pub fn refrain_in(text: Str, sound_table: Table) -> List<Text> {
  words.split(text, sound_table).map(word => word.spelling)
}

// A leading hyphen is punctuation, as it is in a line.
pub fn rhyme_in(text: Str, sound_table: Table) -> List<Sound> {
  [word] = words.split(text, sound_table) else panic("a rhyme was checked to be one word")
  word.sounds
}

// Returns the position of the word that an accept gives, if it gives just one and the line has it.
pub fn find_accepted(text: Str, line: [Word], sound_table: Table) -> Size? {
  claim if result is some(at) { is_accepted(text, line, at, sound_table) }
  claim if result is none {
    every at in 0..line.size { not is_accepted(text, line, at, sound_table) }
  }

  [given] = words.split(text, sound_table) else return none
  line.find_last_where(word => word.spelling == given.spelling)
}

// The note gives one word, and this is the last of the line's that's spelled as it is.
pub spec fn is_accepted(text: Str, line: [Word], at: Int, sound_table: Table) -> Bool {
  given = words.split(text, sound_table)
  given.size == 1
    and 0 <= at < line.size
    and line[at].spelling == given[0].spelling
    and every later in at + 1..line.size { line[later].spelling != given[0].spelling }
}

// These return what's wrong with a note's text. If the table was refused, they look only for what
// doesn't depend on it.
pub fn check_refrain(text: Str) -> Text? {
  if text == "-" or words.count(text) > 0 { return none }
  "a refrain needs a word, or else \"-\" for none"
}

pub fn check_rhyme(text: Str, sound_table: Table?) -> Text? {
  if words.count(text) != 1 { return "a rhyme has to be written as one word" }
  some(known) = sound_table else return none
  if rhyme_in(text, known).first() is some(sound) and is_vowel(sound) { return none }
  "a rhyme has to begin at a vowel"
}

pub fn check_accept(text: Str, line: Str, sound_table: Table?) -> Text? {
  if words.count(text) != 1 { return "an accept has to give just one word" }
  some(known) = sound_table else return none
  if find_accepted(text, words.split(line, known), known) is not none { return none }
  "the line above doesn't have this word"
}
