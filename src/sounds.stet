// The editor's table of equivalent sounds, by which words are read and rhymes are spelled.
import unicode
import ./source { Problem, Refused }

// A sound is known by the first spelling on its row. A letter on no row is a sound by itself.
pub type Sound = Text

pub type Table {
  // The keys are spellings. One that begins with a hyphen only counts at the end of a word.
  sounds: Map<Text, Sound> = Map(),
  // How many letters the spellings have, from most to fewest. Only these lengths are looked up.
  lengths: List<Int> = [],
  // Each listed sound's first spelling that has no hyphen, if it has one.
  shown_as: Map<Sound, Text> = Map(),
}

pub data Reading {
  // Two words are the same word if this is equal. It leaves out the capitals that mean nothing.
  spelling: Text,
  sounds: List<Sound>,
}

pub fn is_letter(char: Char) -> Bool { unicode.is_letter(char) and not source.is_invisible(char) }

// Besides its letters, a word may have accents, and digits as in du3ā.
pub fn is_word_char(char: Char) -> Bool {
  if source.is_invisible(char) { return false }
  unicode.is_letter(char)
    or unicode.is_digit(char)
    or unicode.category(char) is :nonspacing_mark | :spacing_mark | :enclosing_mark
}

// These stand inside a word, as in du'ā and ko.ī. They're silent, unless the table lists them.
pub fn is_joiner(char: Char) -> Bool { char is '\'' | '’' | '‘' | '.' }

// Accents can be typed in two ways, and apostrophes in three.
fn normalized(written: Str) -> Text {
  unicode.nfc(source.visible(written)).replace("’", "'").replace("‘", "'")
}

pub fn is_vowel(sound: Str) -> Bool {
  letter = unicode.nfd(sound).chars.first_where(is_word_char) else return false
  letter.lower_ascii() is 'a' | 'e' | 'i' | 'o' | 'u'
}

// Reads a file with a row for each sound, such as `ā aa -a`.
pub fn Table.parse(file: Str) -> Table {
  var parsed = Table {}, problems = List<Problem>()
  for line in source.lines(file) {
    if source.has_line_break(line.text) {
      problems.push(Problem { line_number: line.number, message: source.line_break_message })
      continue
    }

    row = unicode.split_where(line.text, char => char.is_space() or char is '=' | ',')
    spellings = row.map(normalized).filter(spelling => not spelling.is_empty())
    for spelling in spellings {
      if parsed.add(spelling, spellings[0]) is some(message) {
        problems.push(Problem { line_number: line.number, message })
      }
    }
  }

  if not problems.is_empty() { fail Refused { problems } }
  parsed
}

// Returns the reason if the spelling can't be added.
fn Table.add(edit self, spelling: Str, sound: Str) -> Text? {
  letters = spelling.trim_prefix("-")
  if letters.is_empty() or not letters.chars.all(char => is_word_char(char) or is_joiner(char)) {
    return "\"{spelling}\" can't be part of a word"
  }

  if @sounds.get(spelling) is some(earlier) and earlier != sound {
    return "\"{spelling}\" is already a spelling of \"{earlier}\""
  }

  @sounds[spelling] = sound
  if spelling == letters and not @shown_as.has(sound) { @shown_as[sound] = spelling }
  length = unicode.grapheme_count(letters)
  if not @lengths.has(length) {
    @lengths.insert(@lengths.count(other => other > length), length)
  }

  none
}

pub fn Table.read_word(self, written: Str) -> Reading {
  word = normalized(written)
  reading = @divide(word)

  // Capitals that the table doesn't list are small now, so they may complete a longer spelling.
  if reading.spelling == word { reading } else { @divide(normalized(reading.spelling)) }
}

// Divides a word into sounds from the left, taking the longest spelling that fits each time.
fn Table.divide(self, word: Str) -> Reading {
  var reading = Reading { spelling: "", sounds: [] }, rest = word
  while not rest.is_empty() {
    (size, spelling, sound) = @first_sound(rest)
    reading.spelling.add(spelling)
    if sound is some(heard) { reading.sounds.push(heard) }
    rest = rest[size..]
  }

  reading
}

// Returns how many bytes of `rest` the first sound takes, how it's spelled, and the sound.
fn Table.first_sound(self, rest: Str) -> (Size, Text, Sound?) {
  for length in @lengths {
    letters = unicode.first_graphemes(rest, length)
    is_last = letters.size == rest.size
    if @look_up(letters, is_last) is some(sound) { return (letters.size, letters, sound) }
  }

  letter = unicode.first_graphemes(rest, 1)
  small = unicode.lower(letter)
  (letter.size, small, if letter.chars.all(is_joiner) { none } else { small })
}

fn Table.look_up(self, spelling: Str, is_last: Bool) -> Sound? {
  if is_last and @sounds.get("-{spelling}") is some(sound) { return sound }
  @sounds.get(spelling)
}

// Spells a rhyme out, as in "-ār". A dot goes between two vowels, and after a sound that would be
// read as part of a longer one, as in "-at.h".
pub fn Table.spell_rhyme(self, rhyme: [Sound]) -> Text {
  // How a sound is read depends on all that follows it, so this works from the end.
  var rest = ""
  for at, sound in reverse rhyme {
    spelling = @shown_as.get(sound) else sound.trim_prefix("-")
    joined = "{spelling}{rest}"
    needs_dot = rhyme.get(at + 1) is some(next)
      and ((is_vowel(sound) and is_vowel(next)) or @first_sound(joined).0 != spelling.size)
    rest = if needs_dot { "{spelling}.{rest}" } else { joined }
  }

  if rest.is_empty() { "" } else { "-{rest}" }
}
