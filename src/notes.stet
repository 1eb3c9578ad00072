// The editor's notes in a file of poems, such as "refrain: kyā hai": where each one may stand, and
// what it says.
import ./sounds { Sound, Table, is_vowel }
import ./source
import ./words { Word }

// These are also the notes' labels.
pub type Kind = refrain | rhyme | accept

// `text` is what follows the colon.
pub data Note { kind: Kind, text: Text }

// What's above a line in its file, which decides the notes that may stand there.
pub type Context =
  | before_any_poem
  | before_verse(List<Kind>)  // It holds the kinds of note that the poem has had so far.
  | under_rhyming_line(Str)   // That's the line directly above, comments aside.
  | elsewhere_in_verse

// A blank line parts a line from its accept.
pub fn Context.pass_blank(edit self) {
  if self is :under_rhyming_line(_) { self = :elsewhere_in_verse }
}

// So does another note. A bad one counts too, so that a second of its kind is still reported.
pub fn Context.pass_note(edit self, kind: Kind) {
  if edit self is :before_verse(earlier) { earlier.push_unique(kind) } else { @pass_blank() }
}

// Returns the first thing that's wrong with the note on this line. If the table was refused, it
// looks only for what doesn't depend on it.
pub fn find_mistake(note: Note, line: Str, context: Context, sound_table: Table?) -> Text? {
  claim if result is none {
    if note.kind is :accept {
      context is :under_rhyming_line(_)
    } else {
      context is :before_verse(earlier) and not earlier.has(note.kind)
    }
  }

  if context is :before_any_poem { return "a note has to come after \"poet: NAME\"" }
  if source.has_line_break(line) { return source.line_break_message }
  if note.text.is_empty() { return "this note has nothing after its colon" }
  match (note.kind, context) {
    (:accept, :under_rhyming_line(above)) => check_accept(note.text, above, sound_table)
    (:accept, _) => "an accept has to be directly under a line that should rhyme"
    (kind, :before_verse(earlier)) if earlier.has(kind) =>
      "this poem's {kind.name} is already stated"
    (:refrain, :before_verse(_)) => check_refrain(note.text)
    (:rhyme, :before_verse(_)) => check_rhyme(note.text, sound_table)
    (kind, _) => "a {kind.name} has to be stated before the poem's first line"
  }
}

fn check_refrain(text: Str) -> Text? {
  if text == "-" or words.count(text) > 0 { return none }
  "a refrain needs a word, or else \"-\" for none"
}

fn check_rhyme(text: Str, sound_table: Table?) -> Text? {
  if words.count(text) != 1 { return "a rhyme has to be written as one word" }
  some(known) = sound_table else return none
  if rhyme_in(text, known).first() is some(sound) and is_vowel(sound) { return none }
  "a rhyme has to begin at a vowel"
}

fn check_accept(text: Str, line: Str, sound_table: Table?) -> Text? {
  if words.count(text) != 1 { return "an accept has to give just one word" }
  some(known) = sound_table else return none
  if find_accepted(text, words.split(line, known), known) is not none { return none }
  "the line above doesn't have this word"
}

// "-" has no words, so it gives no refrain.
pub fn refrain_in(text: Str, sound_table: Table) -> List<Text> {
  words.split(text, sound_table).map(word => word.spelling)
}

// A leading hyphen is punctuation, as it is in a line.
pub fn rhyme_in(text: Str, sound_table: Table) -> List<Sound> {
  [word] = words.split(text, sound_table) else panic("a rhyme was checked to be one word")
  word.sounds
}

// Returns the position of the word that an accept gives, if it gives just one and the line has it.
pub fn find_accepted(text: Str, line: [Word], sound_table: Table) -> Size? {
  claim if result is some(at) { is_accepted(text, line, at, sound_table) }
  claim if result is none {
    every at in 0..line.size { not is_accepted(text, line, at, sound_table) }
  }

  [given] = words.split(text, sound_table) else return none
  line.find_last_where(word => word.spelling == given.spelling)
}

// The note gives one word, and this is the last of the line's that's spelled as it is.
pub spec fn is_accepted(text: Str, line: [Word], at: Int, sound_table: Table) -> Bool {
  given = words.split(text, sound_table)
  given.size == 1
    and 0 <= at < line.size
    and line[at].spelling == given[0].spelling
    and every later in at + 1..line.size { line[later].spelling != given[0].spelling }
}
