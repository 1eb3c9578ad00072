// Finds the words in a line of verse.
import unicode
import ./sounds { Reading, Sound, Table, is_joiner, is_letter, is_word_char }
import ./source

// `start` and `end` are the word's byte offsets in the line as it was written.
pub data Word { spelling: Text, sounds: List<Sound>, start: Size, end: Size }

// A word is a run of letters and digits, which may have an apostrophe or a dot between two of them.
// It needs a letter, so a footnote's number isn't one. All else that can be seen comes between
// words, even a hyphen, so that "kū-e-yār" ends in the word "yār".
pub fn split(line: Str, sound_table: Table) -> List<Word> {
  // Each word is spelled and sounded as the text in its place is.
  claim every word in result {
    word.start <= word.end <= line.size
      and sound_table.read_word(line[word.start..word.end])
        == Reading { spelling: word.spelling, sounds: word.sounds }
  }

  spans(line).map(((start, end)) => {
    reading = sound_table.read_word(line[start..end])
    Word { spelling: reading.spelling, sounds: reading.sounds, start, end }
  })
}

// The table doesn't affect how many words there are.
pub fn count(line: Str) -> Size { spans(line).size }

fn spans(line: Str) -> List<(Size, Size)> {
  var found = List<(Size, Size)>()
  for (at, char) in unicode.char_indices(line) {
    if not is_word_char(char) { continue }
    end = at + char.utf8_size()
    if edit found.last() is some(span) and stays_in_word(line[span.1..at]) {
      span.1 = end
    } else {
      found.push((at, end))
    }
  }

  found.retain(((start, end)) => line[start..end].chars.any(is_letter))
  found
}

// `gap` is what stands between two letters or digits.
fn stays_in_word(gap: Str) -> Bool {
  seen = source.visible(gap)
  seen.char_count() <= 1 and seen.chars.all(is_joiner)
}
