// Reads a file of poems. Each begins with a line such as "poet: Mīr", and its couplets follow.
import ./notes { Kind, Note }
import ./pattern { should_rhyme }
import ./sounds { Table }
import ./source { Line, Problem, Refused }

pub data Poem {
  poet: Text,
  file: Text,
  statements: List<Note> = [],  // Its refrain, its rhyme, both or neither.
  lines: List<Verse>,           // Two for each couplet.
}

// `text` is the line exactly as it's written, and `number` is where it is in the file.
pub data Verse {
  text: Text,
  number: Int,
  accept: Text? = none,  // What the note under it says.
}

pub fn Poem.stated(self, kind: Kind) -> Text? {
  @statements.first_where(note => note.kind == kind)?.text
}

// What a line that isn't blank says.
spec type Entry = poet(Text) | note(Kind, Text) | verse(Text, Int)

spec fn entry_of(line: Line) -> Entry {
  if poet_named(line) is some(poet) { return :poet(poet) }
  if notes.on(line) is some(note) { return :note(note.kind, note.text) }
  :verse(line.text, line.number)
}

spec fn entries_in(lines: [Line]) -> [Entry] {
  lines.filter(line => not is_blank(line)).map(line => entry_of(line))
}

spec fn written_out(poem: Poem) -> [Entry] {
  [Entry.poet(poem.poet)]
    + poem.statements.map(note => Entry.note(note.kind, note.text))
    + poem.lines.flat_map(verse => with_its_note(verse))
}

spec fn with_its_note(verse: Verse) -> [Entry] {
  line = Entry.verse(verse.text, verse.number)
  if verse.accept is some(text) { [line, Entry.note(:accept, text)] } else { [line] }
}

// `file` is the name by which the editor knows the file. `sound_table` is none if it was refused.
pub fn parse(file: Str, contents: Str, sound_table: Table?) -> List<Poem> {
  // Writing the poems out gives back the file, but for its comments and blank lines.
  claim if succeeds {
    result.flat_map(poem => written_out(poem)) == entries_in(source.lines(contents))
  }

  claim if succeeds {
    every poem in result { poem.file == file }
  }

  lines = source.lines(contents)
  var found = List<Poem>(), problems = List<Problem>()
  first = next_heading(lines, 0)
  if lines[..first].first_where(is_verse) is some(stray) {
    problems.push(problem(stray, "a poem has to begin with \"poet: NAME\""))
  }

  for line in lines[..first] {
    if notes.on(line) is not none {
      problems.push(problem(line, "a note has to come after \"poet: NAME\""))
    }
  }

  var start = first
  while start < lines.size {
    invariant if problems.is_empty() {
      found.flat_map(poem => written_out(poem)) == entries_in(lines[..start])
    }

    end = next_heading(lines, start + 1)
    proof entries_join(lines[..start], lines[start], lines[start + 1..end])
    found.push(parse_poem(file, lines[start], lines[start + 1..end], sound_table, edit problems))
    start = end
  }

  if not problems.is_empty() {
    fail Refused { problems: problems.sorted_by(mistake => mistake.line_number) }
  }

  found
}

fn parse_poem(
  file: Str,
  top: Line,
  body: [Line],
  sound_table: Table?,
  edit problems: List<Problem>,
) -> Poem {
  proved require every line in body { poet_named(line) is none }
  claim if problems.is_empty() { written_out(result) == [entry_of(top)] + entries_in(body) }
  claim result.file == file and problems.size >= (old problems).size

  poet = poet_named(top) else panic("a poem begins at a heading")
  if poet.is_empty() { problems.push(problem(top, "the poet's name is missing")) }
  if source.has_line_break(top.text) { problems.push(problem(top, source.line_break_message)) }
  if not body.any(is_verse) { problems.push(problem(top, "this poem has no couplets")) }

  // A line that's missing would pair up all of the later ones wrongly, so it isn't guessed at.
  for stanza in body.split_where(is_blank) {
    if stanza.count(is_verse) % 2 == 1 and stanza.last_where(is_verse) is some(last) {
      problems.push(problem(last, "this line has no partner in its couplet"))
    }
  }

  var poem = Poem { poet, file, lines: [] }, position = 0, is_under_rhyming = false
  for at, line in body {
    invariant if is_under_rhyming { poem.lines.last() is some(verse) and verse.accept is none }
    invariant if problems.is_empty() {
      written_out(poem) == [entry_of(top)] + entries_in(body[..at])
    }

    proof one_more_entry(body, at)
    if notes.on(line) is some(note) {
      if poem.check(line, note, is_under_rhyming, sound_table) is some(message) {
        problems.push(problem(line, message))
      }

      poem.add_note(note)
      is_under_rhyming = false
    } else if is_blank(line) {
      // A couplet begins here, so a line that's missing doesn't make later notes look misplaced.
      position += position % 2
      is_under_rhyming = false
    } else {
      poem.add_verse(line)
      is_under_rhyming = should_rhyme(position)
      position += 1
    }
  }

  poem
}

// Returns the first thing that's wrong with a note, if the poem has been read as far as its line.
fn Poem.check(self, line: Line, note: Note, is_under_rhyming: Bool, sound_table: Table?) -> Text? {
  claim if result is none {
    if note.kind is :accept {
      is_under_rhyming
    } else {
      @lines.is_empty() and @stated(note.kind) is none
    }
  }

  if source.has_line_break(line.text) { return source.line_break_message }
  if note.text.is_empty() { return "this note has nothing after its colon" }
  match note.kind {
    :accept if is_under_rhyming =>
      notes.check_accept(note.text, @lines[@lines.size - 1].text, sound_table)
    :accept => "an accept has to be directly under a line that should rhyme"
    _ if not @lines.is_empty() => "a {note.kind.name} has to be stated before the poem's first line"
    _ if @stated(note.kind) is not none => "this poem's {note.kind.name} is already stated"
    :refrain => notes.check_refrain(note.text)
    :rhyme => notes.check_rhyme(note.text, sound_table)
  }
}

fn Poem.add_verse(edit self, line: Line) {
  claim written_out(self) == written_out(old self) + [Entry.verse(line.text, line.number)]
  claim @file == old @file and @lines.last() is some(verse) and verse.accept is none

  @lines.push(Verse { text: line.text, number: line.number })
}

// A bad statement is kept too, so that a second of its kind is reported.
fn Poem.add_note(edit self, note: Note) {
  claim @file == old @file
  claim if has_room_for(old self, note.kind) {
    written_out(self) == written_out(old self) + [Entry.note(note.kind, note.text)]
  }

  if note.kind is :accept {
    if edit @lines.last() is some(verse) { verse.accept = note.text }
  } else if @stated(note.kind) is none {
    @statements.push(note)
  }
}

spec fn has_room_for(poem: Poem, kind: Kind) -> Bool {
  if kind is :accept {
    poem.lines.last() is some(verse) and verse.accept is none
  } else {
    poem.lines.is_empty() and poem.stated(kind) is none
  }
}

// Returns the position of the first heading from `start` on, or else the end.
fn next_heading(lines: [Line], start: Size) -> Size {
  claim start <= result <= lines.size
    and every line in lines[start..result] { poet_named(line) is none }
  claim if result < lines.size { poet_named(lines[result]) is not none }

  offset = lines[start..].find_where(line => poet_named(line) is not none) else return lines.size
  start + offset
}

fn poet_named(line: Line) -> Str? {
  (label, name) = try source.labeled(line.text)
  if label == "poet" { name } else { none }
}

// `line` isn't a heading.
fn is_verse(line: Line) -> Bool { not is_blank(line) and notes.on(line) is none }

fn is_blank(line: Line) -> Bool { source.trim(line.text).is_empty() }

fn problem(line: Line, message: Str) -> Problem { Problem { line_number: line.number, message } }

proof fn entries_join(earlier: [Line], top: Line, body: [Line]) {
  require poet_named(top) is not none
  claim entries_in(earlier + [top] + body)
    == entries_in(earlier) + [entry_of(top)] + entries_in(body)
}

proof fn one_more_entry(lines: [Line], at: Size) {
  require at < lines.size
  claim entries_in(lines[..at + 1])
    == entries_in(lines[..at]) + if is_blank(lines[at]) { [] } else { [entry_of(lines[at])] }
}
