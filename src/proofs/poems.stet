// What's true of a file's poems while they're being read.
part of poems

// A note that the context allows would go at the very end of what's been read.
spec fn has_room(poems: [Poem], context: Context) -> Bool {
  match context {
    :before_verse(_) => poems.last() is some(poem) and poem.lines.is_empty()
    :under_rhyming_line(_) =>
      poems.last() is some(poem) and poem.lines.last() is some(line) and line.accept is none
    :before_any_poem | :elsewhere_in_verse => true
  }
}

spec fn all_written_out(poems: [Poem]) -> [Entry] { poems.flat_map(poem => written_out(poem)) }

// Unless there's a problem, the poems have gained just these entries.
spec fn has_added(before: Parser, after: Parser, entries: [Entry]) -> Bool {
  after.file == before.file
    and if after.problems.is_empty() {
      before.problems.is_empty()
        and all_written_out(after.poems) == all_written_out(before.poems) + entries
    }
}

proof fn one_more_entry(lines: [FileLine], at: Size) {
  require at < lines.size
  claim entries_in(lines[..at + 1])
    == entries_in(lines[..at])
      + if source.trim(lines[at].text).is_empty() { [] } else { [entry_of(lines[at])] }
}
