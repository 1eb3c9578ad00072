// A poem with its pattern worked out, and what that makes of each line.
import ./detect { Stated }
import ./notes
import ./pattern { Fault, Pattern, is_kept_by, should_rhyme }
import ./poems { Poem }
import ./poets
import ./sounds { Table }
import ./words { Word }

pub data Ghazal {
  poet: Text,
  poet_key: Text,  // It's the same for all of one poet's poems, however the name is written.
  file: Text,
  pattern: Pattern,
  is_refrain_stated: Bool,
  is_rhyme_stated: Bool,
  lines: List<JudgedLine>,
}

// A `WrittenLine`, once it's been judged by its poem's pattern. Its text and number are the same.
pub data JudgedLine { text: Text, number: Int, role: Role }

pub type Role =
  | free  // The first line of a later couplet may end in any way.
  | rhymes(RhymingWord)
  | flagged(Fault)
  | accepted(RhymingWord)  // It would be flagged, but the editor has given it a word.

// `start` and `end` are byte offsets in the line.
pub data RhymingWord { spelling: Text, start: Size, end: Size }

// What becomes of a line that breaks its poem's pattern.
pub type Ruling = flagged | accepted

pub table has_ruling(role: Role, ruling: Ruling) -> Bool {
  :flagged(_)  | :flagged  => true
  :accepted(_) | :accepted => true
  _            | _         => false
}

pub fn JudgedLine.rhyming_word(self) -> read RhymingWord? {
  match @role {
    :rhymes(word) | :accepted(word) => word
    :free | :flagged(_) => none
  }
}

pub fn Ghazal.of(poem: Poem, sound_table: Table) -> Ghazal {
  // No line is dropped, moved or changed.
  claim result.poet == poem.poet
    and result.file == poem.file
    and result.lines.size == poem.lines.size
  claim every at, line in result.lines {
    line.text == poem.lines[at].text and line.number == poem.lines[at].number
  }

  // Just the first lines of later couplets are free. If any other breaks the pattern, it's accepted
  // if it has a note, and flagged if it hasn't.
  claim every at, line in result.lines { (line.role is :free) == (at >= 2 and at % 2 == 0) }
  claim every at, line in result.lines {
    if line.role is not :free {
      (line.role is :rhymes(_))
        == is_kept_by(result.pattern, words.split(poem.lines[at].text, sound_table))
    }
  }

  claim every at, line in result.lines {
    if line.role is :flagged(_) { poem.lines[at].accept is none }
  }

  claim every at, line in result.lines {
    if line.role is :accepted(word) {
      poem.lines[at].accept is some(text)
        and is_given(word, text, words.split(poem.lines[at].text, sound_table), sound_table)
    }
  }

  // In a line that keeps the pattern, the rhyming word is the one just before the refrain.
  claim every at, line in result.lines {
    if line.role is :rhymes(word) {
      is_before_refrain(word, words.split(poem.lines[at].text, sound_table), result.pattern)
    }
  }

  // A line's role depends on no other line's accept, and the pattern depends on none at all.
  claim every at, line in result.lines {
    if line.role is not :free {
      written = poem.lines[at]
      line.role == role_of(
        words.split(written.text, sound_table),
        result.pattern,
        written.accept,
        sound_table,
      )
    }
  }

  // If a rhyme was found for it, more lines keep the pattern than break it.
  claim if poem.stated(:rhyme) is none and not result.pattern.rhyme.is_empty() {
    result.lines.count(line => line.role is :rhymes(_))
      > result.lines.count(line => line.role is :flagged(_) | :accepted(_))
  }

  // What's stated stands, whatever the lines are.
  claim result.is_refrain_stated == (poem.stated(:refrain) is not none)
    and result.is_rhyme_stated == (poem.stated(:rhyme) is not none)
  claim if poem.stated(:refrain) is some(text) {
    result.pattern.refrain == notes.refrain_in(text, sound_table)
  }

  claim if poem.stated(:rhyme) is some(text) {
    result.pattern.rhyme == notes.rhyme_in(text, sound_table)
  }

  // So all that's claimed of the search holds of the poem.
  claim result.pattern
    == detect.settle(stated_for(poem, sound_table), rhyming_lines(poem, sound_table))
  claim if poem.statements.is_empty() {
    result.pattern == detect.find_pattern(rhyming_lines(poem, sound_table))
  }

  rhyming = rhyming_lines(poem, sound_table)
  stated = stated_for(poem, sound_table)
  found = detect.settle(stated, rhyming)
  var lines = List<JudgedLine>()
  for position, written in poem.lines {
    invariant lines.size == position
    invariant lines.count(line => line.role is :rhymes(_))
      == rhyming[..rhyming_among(position)].count(line => is_kept_by(found, line))
    invariant lines.count(line => line.role is :rhymes(_))
        + lines.count(line => line.role is :flagged(_) | :accepted(_))
      == rhyming_among(position)

    role: Role = if should_rhyme(position) {
      role_of(rhyming[(position + 1) / 2], found, written.accept, sound_table)
    } else {
      :free
    }

    lines.push(JudgedLine { text: written.text, number: written.number, role })
  }

  Ghazal {
    poet: poem.poet,
    poet_key: poets.identity(poem.poet),
    file: poem.file,
    pattern: found,
    is_refrain_stated: stated.refrain is not none,
    is_rhyme_stated: stated.rhyme is not none,
    lines,
  }
}

fn stated_for(poem: Poem, sound_table: Table) -> Stated {
  claim (result.refrain is none) == (poem.stated(:refrain) is none)
  claim (result.rhyme is none) == (poem.stated(:rhyme) is none)

  Stated {
    refrain: poem.stated(:refrain).map(text => notes.refrain_in(text, sound_table)),
    rhyme: poem.stated(:rhyme).map(text => notes.rhyme_in(text, sound_table)),
  }
}

// How many of a poem's first lines should rhyme.
spec fn rhyming_among(count: Int) -> Int {
  if count == 0 { 0 } else { count / 2 + 1 }
}

// Splitting is most of the work of loading, so the free lines are left alone.
fn rhyming_lines(poem: Poem, sound_table: Table) -> List<List<Word>> {
  // They're lines 0, 1, 3, 5 and so on.
  claim result.size == rhyming_among(poem.lines.size)
  claim every at, written in poem.lines {
    if at < 2 or at % 2 == 1 {
      result[(at + 1) / 2] == words.split(written.text, sound_table)
    }
  }

  var rhyming = List<List<Word>>()
  for position, written in poem.lines {
    if should_rhyme(position) { rhyming.push(words.split(written.text, sound_table)) }
  }

  rhyming
}

spec fn is_before_refrain(word: RhymingWord, line: [Word], found: Pattern) -> Bool {
  at = line.size - found.refrain.size - 1
  at >= 0
    and (word.spelling, word.start, word.end) == (line[at].spelling, line[at].start, line[at].end)
}

spec fn is_given(word: RhymingWord, text: Str, line: [Word], sound_table: Table) -> Bool {
  any at, other in line {
    notes.is_accepted(text, line, at, sound_table)
      and (word.spelling, word.start, word.end) == (other.spelling, other.start, other.end)
  }
}

fn role_of(line: [Word], found: Pattern, accept: Text?, sound_table: Table) -> Role {
  claim result is not :free and (result is :rhymes(_)) == is_kept_by(found, line)
  claim if result is :rhymes(word) { is_before_refrain(word, line, found) }
  claim if result is :flagged(_) { accept is none }
  claim if result is :accepted(word) {
    accept is some(text) and is_given(word, text, line, sound_table)
  }

  match found.judge(line) {
    :keeps(at) => :rhymes(RhymingWord.of(line[at]))
    :breaks(fault) => {
      text = accept else return :flagged(fault)
      at = notes.find_accepted(text, line, sound_table) else panic("the note was checked")
      :accepted(RhymingWord.of(line[at]))
    }
  }
}

fn RhymingWord.of(word: Word) -> RhymingWord {
  RhymingWord { spelling: word.spelling, start: word.start, end: word.end }
}

// Divides the line into what comes before the rhyming word, that word, and what follows. A line
// with no rhyming word is all in the first part.
pub fn JudgedLine.parts(self) -> (Str, Str, Str) {
  claim result.0.bytes + result.1.bytes + result.2.bytes == @text.bytes
  claim if @role is :rhymes(word) | :accepted(word) {
    result.0.size == word.start and result.1.size == word.end - word.start
  }

  word = @rhyming_word() else return (@text, "", "")
  (@text[..word.start], @text[word.start..word.end], @text[word.end..])
}
