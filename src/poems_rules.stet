// What reading a file has to keep, in terms that its claims use.
part of poems

// What a line that isn't blank says.
spec type Entry = poet(Text) | note(Kind, Text) | verse(Text, Int)

spec fn entry_of(line: FileLine) -> Entry {
  if source.labeled(line.text) is some((label, text)) {
    if label == "poet" { return :poet(text) }
    if Kind.from_name(label) is some(kind) { return :note(kind, text) }
  }

  :verse(line.text, line.number)
}

spec fn entries_in(lines: [FileLine]) -> [Entry] {
  lines.filter(line => not source.trim(line.text).is_empty()).map(line => entry_of(line))
}

spec fn written_out(poem: Poem) -> [Entry] {
  [Entry.poet(poem.poet)]
    + poem.statements.map(note => Entry.note(note.kind, note.text))
    + poem.lines.flat_map(written => with_its_note(written))
}

spec fn with_its_note(written: WrittenLine) -> [Entry] {
  line = Entry.verse(written.text, written.number)
  if written.accept is some(text) { [line, Entry.note(:accept, text)] } else { [line] }
}
