// Why the search misses no pattern.
part of detect

spec fn rhymes_on(candidate: Pattern, line: [Word], spelling: Text) -> Bool {
  is_kept(candidate, line) and line[line.size - candidate.refrain.size - 1].spelling == spelling
}

// `seen` has each of the rhyming words once, and nothing else.
spec fn holds_words(seen: [Text], candidate: Pattern, lines: [List<Word>]) -> Bool {
  seen.all_distinct(spelling => spelling)
    and every spelling in seen {
      any line in lines { rhymes_on(candidate, line, spelling) }
    }
    and every line in lines {
      if is_kept(candidate, line) {
        seen.has(line[line.size - candidate.refrain.size - 1].spelling)
      }
    }
}

proof fn counts_words(seen: [Text], candidate: Pattern, lines: [List<Word>]) {
  require holds_words(seen, candidate, lines)
  claim (seen.size >= 2) == has_two_words(candidate, lines)

  if seen.size >= 2 { prove seen[0] != seen[1] }
}

proof fn refrain_is_common(candidate: Pattern, lines: [List<Word>]) {
  claim if is_kept_by_most(candidate, lines) { is_common_refrain(candidate.refrain, lines) }

  count_within(
    lines,
    line => is_kept(candidate, line),
    line => has_refrain(line, candidate.refrain),
  )
}

proof fn common_spellings(lines: [List<Word>], spellings: [List<Text>], refrain: [Text]) {
  require spellings == lines.map(line => line.map(word => word.spelling))
  claim is_common(refrain, spellings) == is_common_refrain(refrain, lines)

  prove every at, line in lines {
    has_ending(spellings[at], refrain) == has_refrain(line, refrain)
  }
}

proof fn rhyme_is_common(candidate: Pattern, lines: [List<Word>], before: [List<Sound>]) {
  require before.size == lines.size
  require every at, line in lines {
    if is_kept(candidate, line) { has_ending(before[at], candidate.rhyme) }
  }

  claim lines.count(line => is_kept(candidate, line))
    <= before.count(sounds => has_ending(sounds, candidate.rhyme))

  if lines.size > 0 {
    rhyme_is_common(candidate, lines[..lines.size - 1], before[..lines.size - 1])
  }
}
