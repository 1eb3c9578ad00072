// Why the search misses no pattern, and isn't misled by a stray line.
part of detect

spec fn is_kept_with_word(candidate: Pattern, line: [Word], spelling: Text) -> Bool {
  is_kept_by(candidate, line) and line[line.size - candidate.refrain.size - 1].spelling == spelling
}

// `seen` has each of the rhyming words once, and nothing else.
spec fn holds_words(seen: [Text], candidate: Pattern, lines: [List<Word>]) -> Bool {
  seen.all_distinct(spelling => spelling)
    and every spelling in seen {
      any line in lines { is_kept_with_word(candidate, line, spelling) }
    }
    and every line in lines {
      if is_kept_by(candidate, line) {
        seen.has(line[line.size - candidate.refrain.size - 1].spelling)
      }
    }
}

proof fn counts_words(seen: [Text], candidate: Pattern, lines: [List<Word>]) {
  require holds_words(seen, candidate, lines)
  claim (seen.size >= 2) == has_two_words(candidate, lines)
  claim (seen.size >= 3) == has_three_words(candidate, lines)
}

proof fn refrain_is_common(candidate: Pattern, lines: [List<Word>]) {
  claim if is_kept_by_most(candidate, lines) { is_common_refrain(candidate.refrain, lines) }
}

proof fn common_spellings(lines: [List<Word>], spellings: [List<Text>], refrain: [Text]) {
  require spellings == lines.map(line => line.map(word => word.spelling))
  claim is_common(refrain, spellings) == is_common_refrain(refrain, lines)

  prove every at, line in lines {
    has_ending(spellings[at], refrain) == has_refrain(line, refrain)
  }
}

spec fn is_as_varied(found: Pattern, other: Pattern, lines: [List<Word>]) -> Bool {
  if has_three_words(other, lines) { has_three_words(found, lines) }
}

// What stays true of the best pattern so far, once the refrain of `meant` has been tried.
spec fn does_justice(found: Pattern, meant: Pattern, lines: [List<Word>]) -> Bool {
  is_as_varied(found, meant, lines)
    and if has_one_stray_at_most(meant, lines) {
      found.refrain.size >= meant.refrain.size or is_ambiguous(meant, found, lines)
    }
}

// Before a shorter refrain, all of the lines that keep `meant` have the same word.
proof fn stray_adds_one_word(meant: Pattern, shorter: Pattern, lines: [List<Word>]) {
  require shorter.refrain.size < meant.refrain.size
  claim if has_one_stray_at_most(meant, lines) { not has_three_words(shorter, lines) }
  claim every a in lines {
    every b in lines {
      if words_differ(shorter, a, b) { not (is_kept_by(meant, a) and is_kept_by(meant, b)) }
    }
  }

  // That word is part of the longer refrain, so only the stray can add a second.
  prove every line in lines {
    if is_kept_by(meant, line) {
      line[line.size - shorter.refrain.size - 1].spelling
        == meant.refrain[meant.refrain.size - shorter.refrain.size - 1]
    }
  }
}

proof fn longer_rhyme_is_rarer(longer: Pattern, shorter: Pattern, lines: [List<Word>]) {
  require longer.refrain == shorter.refrain,
    shorter.rhyme.size > 0,
    has_ending(longer.rhyme, shorter.rhyme)
  claim is_as_varied(shorter, longer, lines)
  claim if lines.count(line => is_kept_by(longer, line))
      == lines.count(line => is_kept_by(shorter, line)) {
    is_as_varied(longer, shorter, lines)
  }
}
