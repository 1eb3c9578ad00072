// Reads a file of poems. Each begins with a line such as "poet: Mīr", and its couplets follow.
import ./source { Line, Problem, Refused }

pub data Poem {
  poet: Text,
  file: Text,
  lines: List<Verse>,  // Two for each couplet.
}

// `text` is the line exactly as it's written, and `number` is where it is in the file.
pub data Verse { text: Text, number: Int }

// What a line that isn't blank says.
spec type Entry = poet(Text) | verse(Text, Int)

spec fn entry_of(line: Line) -> Entry {
  if poet_named(line) is some(poet) { :poet(poet) } else { :verse(line.text, line.number) }
}

spec fn entries_in(lines: [Line]) -> [Entry] {
  lines.filter(line => not is_blank(line)).map(line => entry_of(line))
}

spec fn written_out(poem: Poem) -> [Entry] {
  [Entry.poet(poem.poet)] + poem.lines.map(verse => Entry.verse(verse.text, verse.number))
}

// `file` is the name by which the editor knows the file.
pub fn parse(file: Str, contents: Str) -> List<Poem> {
  // Writing the poems out gives back the file, but for its comments and blank lines.
  claim if succeeds {
    result.flat_map(poem => written_out(poem)) == entries_in(source.lines(contents))
  }

  claim if succeeds {
    every poem in result { poem.file == file }
  }

  lines = source.lines(contents)
  var found = List<Poem>(), problems = List<Problem>()
  first = next_heading(lines, 0)
  if lines[..first].first_where(line => not is_blank(line)) is some(stray) {
    problems.push(problem(stray, "a poem has to begin with \"poet: NAME\""))
  }

  var start = first
  while start < lines.size {
    invariant if problems.is_empty() {
      found.flat_map(poem => written_out(poem)) == entries_in(lines[..start])
    }

    end = next_heading(lines, start + 1)
    proof entries_join(lines[..start], lines[start], lines[start + 1..end])
    found.push(parse_poem(file, lines[start], lines[start + 1..end], edit problems))
    start = end
  }

  if not problems.is_empty() { fail Refused { problems } }
  found
}

fn parse_poem(file: Str, top: Line, body: [Line], edit problems: List<Problem>) -> Poem {
  proved require every line in body { poet_named(line) is none }
  claim written_out(result) == [entry_of(top)] + entries_in(body) and result.file == file
  claim problems.size >= (old problems).size

  poet = poet_named(top) else panic("a poem begins at a heading")
  if poet.is_empty() { problems.push(problem(top, "the poet's name is missing")) }
  if source.has_line_break(top.text) { problems.push(problem(top, source.line_break_message)) }
  if body.all(is_blank) { problems.push(problem(top, "this poem has no couplets")) }

  // A line that's missing would pair up all of the later ones wrongly, so it isn't guessed at.
  for stanza in body.split_where(is_blank) {
    if stanza.size % 2 == 1 {
      problems.push(problem(stanza[stanza.size - 1], "this line has no partner in its couplet"))
    }
  }

  verses = body.filter(line => not is_blank(line))
  Poem { poet, file, lines: verses.map(line => Verse { text: line.text, number: line.number }) }
}

// Returns the position of the first heading from `start` on, or else the end.
fn next_heading(lines: [Line], start: Size) -> Size {
  claim start <= result <= lines.size
    and every line in lines[start..result] { poet_named(line) is none }
  claim if result < lines.size { poet_named(lines[result]) is not none }

  offset = lines[start..].find_where(line => poet_named(line) is not none) else return lines.size
  start + offset
}

fn poet_named(line: Line) -> Str? {
  (label, some(name)) = source.trim(line.text).cut(':') else return none
  if source.visible(label).equals_no_case_ascii("poet") { source.trim(name) } else { none }
}

fn is_blank(line: Line) -> Bool { source.trim(line.text).is_empty() }

fn problem(line: Line, message: Str) -> Problem { Problem { line_number: line.number, message } }

proof fn entries_join(earlier: [Line], top: Line, body: [Line]) {
  require poet_named(top) is not none
  claim entries_in(earlier + [top] + body)
    == entries_in(earlier) + [entry_of(top)] + entries_in(body)
}
