// Works out a poem's pattern from the lines that should rhyme.
part proofs/detect

import ./criteria {
  could_be_pattern, has_one_stray_at_most, has_three_words, has_two_words, is_ambiguous,
  is_common_refrain, is_kept_by_most, words_differ,
}
import ./endings { common_ending, has_ending, is_common, is_most }
import ./pattern { Pattern, has_refrain, is_kept_by }
import ./sounds { Sound, is_vowel }
import ./words { Word }

// Two words may share more than the rhyme by chance, as "zarā" and "bharā" do. Three seldom do.
const words_to_rule_out_chance = 3

// What the editor has stated of a poem's pattern. A refrain with no words says that there's none.
pub data Stated { refrain: List<Text>?, rhyme: List<Sound>? }

// What's stated stands, and the rest is worked out from `lines`, which are those that should rhyme.
pub fn settle(stated: Stated, lines: [List<Word>]) -> Pattern {
  claim if stated.refrain is some(refrain) { result.refrain == refrain }
  claim if stated.rhyme is some(rhyme) { result.rhyme == rhyme }
  claim if stated.refrain is none { result.refrain == find_pattern(lines).refrain }
  claim if stated.refrain is none and stated.rhyme is none { result == find_pattern(lines) }

  // Before a stated refrain too, a rhyme is found whenever there is one, and only then.
  claim if stated.rhyme is none and not result.rhyme.is_empty() { could_be_pattern(result, lines) }
  claim every other: Pattern {
    if stated.rhyme is none and other.refrain == result.refrain and could_be_pattern(other, lines) {
      not result.rhyme.is_empty()
    }
  }

  match (stated.refrain, stated.rhyme) {
    (some(refrain), some(rhyme)) => Pattern { refrain, rhyme }
    (some(refrain), none) => find_rhyme(lines, refrain) else Pattern { refrain, rhyme: [] }
    (none, some(rhyme)) => Pattern { refrain: find_pattern(lines).refrain, rhyme }
    (none, none) => find_pattern(lines)
  }
}

// `lines` holds just the lines that should rhyme, so the first two are the opening couplet.
pub fn find_pattern(lines: [List<Word>]) -> Pattern {
  // A rhyme is found whenever there is one, and only then.
  claim if not result.rhyme.is_empty() { could_be_pattern(result, lines) }
  claim every other: Pattern {
    if could_be_pattern(other, lines) { not result.rhyme.is_empty() }
  }

  // A stray line can't rob a poem of any word of its refrain.
  claim every meant: Pattern {
    if could_be_pattern(meant, lines) and has_one_stray_at_most(meant, lines) {
      has_ending(result.refrain, meant.refrain) or is_ambiguous(meant, result, lines)
    }
  }

  // Without a rhyme, the refrain is the longest that most lines have.
  claim if result.rhyme.is_empty() {
    (result.refrain.is_empty() or is_common_refrain(result.refrain, lines))
      and every other: List<Text> {
        if is_common_refrain(other, lines) { has_ending(result.refrain, other) }
      }
  }

  repeated = common_refrain(lines)

  // A poet may use one rhyming word in most lines, and then it looks like part of the refrain. So
  // each shorter refrain is tried too.
  var best: Pattern? = none
  for start in 0..repeated.size + 1 {
    invariant if best is some(found) { could_be_pattern(found, lines) }
    invariant if best is some(found) {
      found.refrain.size > repeated.size - start and has_ending(repeated, found.refrain)
    }

    invariant every meant: Pattern {
      if could_be_pattern(meant, lines) and meant.refrain.size > repeated.size - start {
        best is some(found) and does_justice(found, meant, lines)
      }
    }

    prove every other: Pattern {
      if could_be_pattern(other, lines) and other.refrain.size == repeated.size - start {
        other.refrain == repeated[start..]
      }
    } by {
      refrain_is_common(other, lines)
    }

    candidate = find_rhyme(lines, repeated[start..]) else continue
    if best is some(longer) and not is_likelier(candidate, longer, lines) { continue }
    prove every meant: Pattern {
      if could_be_pattern(meant, lines) and meant.refrain.size > candidate.refrain.size {
        does_justice(candidate, meant, lines)
      }
    } by {
      stray_adds_one_word(meant, candidate, lines)
    }

    best = candidate
  }

  prove every meant: Pattern {
    if could_be_pattern(meant, lines) { has_ending(repeated, meant.refrain) }
  }

  best else Pattern { refrain: repeated, rhyme: [] }
}

fn common_refrain(lines: [List<Word>]) -> List<Text> {
  claim result.is_empty() or is_common_refrain(result, lines)
  claim every other: List<Text> {
    if is_common_refrain(other, lines) { has_ending(result, other) }
  }

  spellings = lines.map(line => line.map(word => word.spelling))
  repeated = common_ending(spellings)
  proof common_spellings(lines, spellings, repeated)

  repeated
}

// Compares the patterns of two refrains. The rhyme is where the words vary most.
fn is_likelier(shorter: Pattern, longer: Pattern, lines: [List<Word>]) -> Bool {
  claim if has_three_words(shorter, lines) != has_three_words(longer, lines) {
    result == has_three_words(shorter, lines)
  }

  claim if result and has_two_words(longer, lines) and not has_three_words(shorter, lines) {
    lines.size >= 2
      and words_differ(shorter, lines[0], lines[1])
      and shorter.rhyme.size > longer.rhyme.size
  }

  lead = count_words(shorter, lines) - count_words(longer, lines)
  if lead != 0 { return lead > 0 }

  // One slip in the refrain is enough to make a tie, so the longer refrain wins it, unless the
  // opening couplet shows that its rhyme is only chance.
  opening = lines.first_items(2)
  count_words(shorter, opening) == 2
    and shorter.rhyme.size > longer.rhyme.size
    and not opening.all(line => has_rhyme_in_place(longer, line))
}

// A line has this even if a word of its refrain is miscopied.
fn has_rhyme_in_place(candidate: Pattern, line: [Word]) -> Bool {
  word = line.get(line.size - candidate.refrain.size - 1) else return false
  word.sounds.ends_with(candidate.rhyme)
}

fn find_rhyme(lines: [List<Word>], refrain: [Text]) -> Pattern? {
  claim if result is some(found) { found.refrain == refrain and could_be_pattern(found, lines) }
  claim every other: Pattern {
    if other.refrain == refrain and could_be_pattern(other, lines) {
      result is some(found) and is_as_varied(found, other, lines)
    }
  }

  ending = common_sounds(lines, refrain)
  var best: Pattern? = none
  for start in reverse 0..ending.size {
    invariant if best is some(found) { found.refrain == refrain and could_be_pattern(found, lines) }

    invariant every other: Pattern {
      if other.refrain == refrain
          and could_be_pattern(other, lines)
          and other.rhyme.size <= ending.size - start {
        best is some(found) and is_as_varied(found, other, lines)
      }
    }

    // A rhyme begins at a vowel, so "ghar" doesn't rhyme with "yār".
    if not is_vowel(ending[start]) { continue }
    candidate = Pattern { refrain, rhyme: ending[start..] }
    if not is_established(candidate, lines) { continue }
    proof if best is some(shorter) { longer_rhyme_is_rarer(candidate, shorter, lines) }
    if best is some(shorter) and not is_better(candidate, shorter, lines) { continue }
    best = candidate
  }

  best
}

// Returns the sounds that most lines have just before the refrain.
fn common_sounds(lines: [List<Word>], refrain: [Text]) -> List<Sound> {
  claim every other: Pattern {
    if other.refrain == refrain and is_kept_by_most(other, lines) {
      has_ending(result, other.rhyme)
    }
  }

  before = lines.map(line => pattern.sounds_before(line, refrain))

  common_ending(before)
}

// Most lines have to keep it, and one word that's repeated isn't a rhyme.
fn is_established(candidate: Pattern, lines: [List<Word>]) -> Bool {
  claim result == (is_kept_by_most(candidate, lines) and has_two_words(candidate, lines))

  is_most(count_keeping(candidate, lines), lines.size) and count_words(candidate, lines) >= 2
}

// A longer rhyme is better, unless it would flag more lines. Then it needs more evidence.
fn is_better(longer: Pattern, shorter: Pattern, lines: [List<Word>]) -> Bool {
  if count_keeping(longer, lines) == count_keeping(shorter, lines) { return true }
  opens_with(longer, lines) and count_words(longer, lines) >= words_to_rule_out_chance
}

fn opens_with(candidate: Pattern, lines: [List<Word>]) -> Bool {
  count_keeping(candidate, lines.first_items(2)) == 2
}

fn count_keeping(candidate: Pattern, lines: [List<Word>]) -> Int {
  claim result == lines.count(line => is_kept_by(candidate, line))

  lines.count(line => candidate.judge(line) is :keeps(_))
}

// Counts the different rhyming words.
fn count_words(candidate: Pattern, lines: [List<Word>]) -> Int {
  claim (result >= 2) == has_two_words(candidate, lines)
  claim (result >= 3) == has_three_words(candidate, lines)

  var seen = Set<Text>()
  for position, line in lines {
    invariant holds_words(seen.keys(), candidate, lines[..position])

    if candidate.judge(line) is :keeps(at) { seen.add(line[at].spelling) }
  }

  proof counts_words(seen.keys(), candidate, lines)
  seen.size
}
