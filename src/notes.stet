// The editor's notes in a file of poems, such as "refrain: kyā hai", and what each one says.
import ./sounds { Sound, Table, is_vowel }
import ./source
import ./words

// These are also the notes' labels.
pub type Kind = refrain | rhyme

// `text` is what follows the colon.
pub data Note { kind: Kind, text: Text }

pub fn on(line: source.Line) -> Note? {
  (label, text) = try source.labeled(line.text)
  Note { kind: try Kind.from_name(label), text }
}

// "-" has no words, so it gives no refrain.
pub fn refrain_in(text: Str, sound_table: Table) -> List<Text> {
  words.split(text, sound_table).map(word => word.spelling)
}

// A leading hyphen is punctuation, as it is in a line.
pub fn rhyme_in(text: Str, sound_table: Table) -> List<Sound> {
  [word] = words.split(text, sound_table) else panic("a rhyme was checked to be one word")
  word.sounds
}

// These return what's wrong with a note's text. If the table was refused, they look only for what
// doesn't depend on it.
pub fn check_refrain(text: Str) -> Text? {
  if text == "-" or words.count(text) > 0 { return none }
  "a refrain needs a word, or else \"-\" for none"
}

pub fn check_rhyme(text: Str, sound_table: Table?) -> Text? {
  if words.count(text) != 1 { return "a rhyme has to be written as one word" }
  some(known) = sound_table else return none
  if rhyme_in(text, known).first() is some(sound) and is_vowel(sound) { return none }
  "a rhyme has to begin at a vowel"
}
