// Reads a file of poems. Each begins with a line such as "poet: Mīr", and its couplets follow.
part poems_rules, proofs/poems

import ./notes { Context, Kind, Note }
import ./pattern { should_rhyme }
import ./sounds { Table }
import ./source { FileLine, Problem, Refused }

pub data Poem {
  poet: Text,
  file: Text,
  statements: List<Note> = [],  // Its refrain, its rhyme, both or neither.
  lines: List<WrittenLine>,     // Two for each couplet.
}

// A line of verse. `text` is exactly as it's written, and `number` is where it is in the file.
pub data WrittenLine {
  text: Text,
  number: Int,
  accept: Text? = none,  // What the note under it says.
}

pub fn Poem.stated(self, kind: Kind) -> Text? {
  @statements.first_where(note => note.kind == kind)?.text
}

// `file` is the name by which the editor knows the file. `sound_table` is none if it was refused.
pub fn parse(file: Str, contents: Str, sound_table: Table?) -> List<Poem> {
  // Writing the poems out gives back the file, but for its comments and blank lines.
  claim if succeeds {
    result.flat_map(poem => written_out(poem)) == entries_in(source.lines(contents))
  }

  claim if succeeds {
    every poem in result { poem.file == file }
  }

  lines = source.lines(contents)
  var parser = Parser { file }
  for at, line in lines {
    invariant if parser.problems.is_empty() {
      all_written_out(parser.poems) == entries_in(lines[..at])
    }

    proof one_more_entry(lines, at)
    match kind_of(line) {
      :heading(poet) => parser.begin_poem(line, poet)
      :verse => parser.add_verse(line)
      :note(note) => parser.add_note(line, note, sound_table)
      :blank => parser.end_stanza()
    }
  }

  parser.end_poem()
  if not parser.problems.is_empty() {
    fail Refused { problems: parser.problems.sorted_by(problem => problem.line_number) }
  }

  parser.poems
}

// A heading begins a poem, and a blank line ends a stanza of one or more couplets.
type LineKind = heading(poet: Str) | verse | note(Note) | blank

fn kind_of(line: FileLine) -> LineKind {
  if source.trim(line.text).is_empty() { return :blank }
  (label, text) = source.labeled(line.text) else return :verse
  if label == "poet" { return :heading(text) }
  if Kind.from_name(label) is some(kind) { :note(Note { kind, text }) } else { :verse }
}

// A file that has been read as far as some line.
type Parser {
  file: Str,
  poems: List<Poem> = [],  // The last is the one that's being read.
  problems: List<Problem> = [],
  heading_number: Int = 0,  // The line on which that poem begins.
  // Where the next line goes in that poem, counting any that are missing.
  position: Size = 0,
  context: Context = :before_any_poem,
  has_stray: Bool = false,  // Whether there's verse before the first heading.
}
  claim every poem in @poems { poem.file == @file }
  claim if @has_stray { not @problems.is_empty() }
  claim has_room(@poems, @context)

fn Parser.begin_poem(edit self, line: FileLine, poet: Str) {
  claim has_added(old self, self, [Entry.poet(poet)])

  @end_poem()
  if poet.is_empty() { @report(line.number, "the poet's name is missing") }
  if source.has_line_break(line.text) { @report(line.number, source.line_break_message) }
  @poems.push(Poem { poet, file: @file, lines: [] })
  @heading_number = line.number
  @position = 0
  @context = :before_verse([])
}

fn Parser.add_verse(edit self, line: FileLine) {
  from line

  claim has_added(old self, self, [Entry.verse(line.text, line.number)])

  if @poems.is_empty() {
    if not @has_stray {
      @report(line.number, "a poem has to begin with \"poet: NAME\"")
    }

    @has_stray = true
    return
  }

  @poems[@poems.size - 1].lines.push(WrittenLine { text: line.text, number: line.number })
  @context = if should_rhyme(@position) {
    :under_rhyming_line(line.text)
  } else {
    :elsewhere_in_verse
  }

  @position += 1
}

fn Parser.add_note(edit self, line: FileLine, note: Note, sound_table: Table?) {
  claim has_added(old self, self, [Entry.note(note.kind, note.text)])

  if notes.find_mistake(note, line.text, @context, sound_table) is some(message) {
    @report(line.number, message)
  } else {
    edit poem = @poems[@poems.size - 1]
    if note.kind is :accept {
      poem.lines[poem.lines.size - 1].accept = note.text
    } else {
      poem.statements.push(note)
    }
  }

  @context.pass_note(note.kind)
}

// A line that's missing would pair up all of the later ones wrongly, so it isn't guessed at.
fn Parser.end_stanza(edit self) {
  claim has_added(old self, self, [])

  if @position % 2 == 1 {
    last = @poems.last()?.lines.last() else panic("a line was counted")
    @report(last.number, "this line has no partner in its couplet")

    // The next line still begins a couplet, so that later accepts don't look misplaced.
    @position += 1
  }

  @context.pass_blank()
}

fn Parser.end_poem(edit self) {
  claim has_added(old self, self, [])

  @end_stanza()
  if @poems.last() is some(poem) and poem.lines.is_empty() {
    @report(@heading_number, "this poem has no couplets")
  }
}

fn Parser.report(edit self, line_number: Int, message: Str) {
  @problems.push(Problem { line_number, message })
}
