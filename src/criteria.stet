// What a poem's pattern has to be, in terms that claims use. `lines` are those that should rhyme.
import ./pattern { Pattern, has_refrain, is_kept_by }
import ./sounds { is_vowel }
import ./words { Word }

pub spec fn is_kept_by_most(found: Pattern, lines: [List<Word>]) -> Bool {
  2 * lines.count(line => is_kept_by(found, line)) > lines.size
}

pub spec fn is_common_refrain(refrain: [Text], lines: [List<Word>]) -> Bool {
  2 * lines.count(line => has_refrain(line, refrain)) > lines.size
}

// All that a poem's pattern has to be.
pub spec fn could_be_pattern(candidate: Pattern, lines: [List<Word>]) -> Bool {
  candidate.rhyme.size > 0
    and is_vowel(candidate.rhyme[0])
    and is_kept_by_most(candidate, lines)
    and has_two_words(candidate, lines)
}

// Both lines keep the pattern, and have different rhyming words.
pub spec fn words_differ(candidate: Pattern, one: [Word], other: [Word]) -> Bool {
  back = candidate.refrain.size + 1
  is_kept_by(candidate, one)
    and is_kept_by(candidate, other)
    and one[one.size - back].spelling != other[other.size - back].spelling
}

pub spec fn has_two_words(candidate: Pattern, lines: [List<Word>]) -> Bool {
  any a in lines {
    any b in lines { words_differ(candidate, a, b) }
  }
}

pub spec fn has_three_words(candidate: Pattern, lines: [List<Word>]) -> Bool {
  any a in lines {
    any b in lines {
      any c in lines {
        words_differ(candidate, a, b)
          and words_differ(candidate, b, c)
          and words_differ(candidate, a, c)
      }
    }
  }
}

// No two lines break the pattern.
pub spec fn has_one_stray_at_most(candidate: Pattern, lines: [List<Word>]) -> Bool {
  every i in 0..lines.size {
    every j in 0..i {
      is_kept_by(candidate, lines[i]) or is_kept_by(candidate, lines[j])
    }
  }
}

// Only here can a stray line pass for one that rhymes. README.md has an example.
pub spec fn is_ambiguous(meant: Pattern, found: Pattern, lines: [List<Word>]) -> Bool {
  lines.size >= 2
    and not (is_kept_by(meant, lines[0]) and is_kept_by(meant, lines[1]))
    and not has_three_words(meant, lines)
    and words_differ(found, lines[0], lines[1])
    and found.rhyme.size >= 2
}
