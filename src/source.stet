// What the editor's two kinds of file, poems and sounds, have in common.
import unicode

pub data Line { number: Int, text: Str }

pub data Problem { line_number: Int, message: Text }

// A file is refused with all of its problems, so that they can be mended in one go.
pub data Refused { problems: List<Problem> }

// Returns the lines that aren't comments, each with its number in the file and no line ending.
pub fn lines(file: Str) -> List<Line> {
  var found = List<Line>()
  for index, text in file.trim_prefix("\u{feff}").lines() {
    if not unicode.trim(text).starts_with("#") { found.push(Line { number: index + 1, text }) }
  }

  found
}

expect lines("\u{feff}a \r\n # note\n\nb # c") == [
  Line { number: 1, text: "a " },
  Line { number: 3, text: "" },
  Line { number: 4, text: "b # c" },
]
