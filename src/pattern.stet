// A ghazal's pattern: its refrain (radīf) and its rhyme (qāfiya), and whether a line keeps them.
import ./sounds { Sound }
import ./words { Word }

pub data Pattern {
  refrain: List<Text>,  // The spellings of its words. It's empty if the poem has no refrain.
  rhyme: List<Sound>,   // It's empty if no rhyme was found.
}

pub table Fault   | message: Str {
  refrain_missing | "doesn't end with the refrain"
  word_missing    | "has no word to carry the rhyme"
  rhyme_differs   | "doesn't rhyme"
  no_rhyme_found  | "no rhyme was found in this poem"
}

// `keeps` holds the position of the line's rhyming word.
pub type Verdict = keeps(Size) | breaks(Fault)

// Both opening lines should rhyme, and so should the second line of each later couplet.
pub fn should_rhyme(position: Size) -> Bool { position == 0 or position % 2 == 1 }

pub spec fn has_refrain(line: [Word], refrain: [Text]) -> Bool {
  refrain.size <= line.size
    and every i in 0..refrain.size { line[line.size - refrain.size + i].spelling == refrain[i] }
}

// The line ends with the refrain, word for word, and the word before that ends with the rhyme.
pub spec fn is_kept_by(pattern: Pattern, line: [Word]) -> Bool {
  at = line.size - pattern.refrain.size - 1
  at >= 0
    and pattern.rhyme.size > 0
    and line[at].sounds.ends_with(pattern.rhyme)
    and every i in 0..pattern.refrain.size { line[at + 1 + i].spelling == pattern.refrain[i] }
}

pub fn Pattern.judge(self, line: [Word]) -> Verdict {
  claim (result is :keeps(_)) == is_kept_by(self, line)
  claim if result is :keeps(at) { at == line.size - @refrain.size - 1 }

  if not ends_with_refrain(line, @refrain) { return :breaks(:refrain_missing) }
  if @rhyme.is_empty() { return :breaks(:no_rhyme_found) }
  at = Size.of(line.size - @refrain.size - 1) else return :breaks(:word_missing)
  if line[at].sounds.ends_with(@rhyme) { :keeps(at) } else { :breaks(:rhyme_differs) }
}

// Returns the sounds of the word just before the refrain, or no sounds if there's no such word.
pub fn sounds_before(line: [Word], refrain: [Text]) -> List<Sound> {
  at = Size.of(line.size - refrain.size - 1) else return []
  if ends_with_refrain(line, refrain) { line[at].sounds } else { [] }
}

fn ends_with_refrain(line: [Word], refrain: [Text]) -> Bool {
  start = Size.of(line.size - refrain.size) else return false
  for at, spelling in refrain {
    if line[start + at].spelling != spelling { return false }
  }

  true
}
