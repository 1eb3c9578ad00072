// What the editor's two kinds of file, poems and sounds, have in common.
import unicode

// Any line of either file, before it's known what it says.
pub data FileLine { number: Int, text: Str }

pub data Problem { line_number: Int, message: Text }

// A file is refused with all of its problems, so that they can be mended in one go.
pub data Refused { problems: List<Problem> }

// Only the first bad line is reported, since a file in another encoding may have thousands.
pub fn decode(file: [u8]) -> Str {
  claim fails == (file.utf8() is none)
  claim if succeeds { result.bytes == file }

  if file.utf8() is some(text) { return text }
  at = file.find_invalid_utf8() else panic("it isn't UTF-8")
  line_number = file[..at].count(byte => byte == '\n') + 1
  fail Refused { problems: [Problem { line_number, message: "this line isn't UTF-8 text" }] }
}

// Returns the lines that aren't comments, each with its number in the file and no line ending.
pub fn lines(file: Str) -> List<FileLine> {
  claim every line in result {
    written = file.trim_prefix("\u{feff}").lines()
    1 <= line.number <= written.size
      and line.text == written[line.number - 1]
      and not is_comment(line.text)
  }

  claim every index, text in file.trim_prefix("\u{feff}").lines() {
    is_comment(text) or any line in result { line.number == index + 1 }
  }

  claim every i in 1..result.size { result[i - 1].number < result[i].number }

  var found = List<FileLine>()
  for index, text in file.trim_prefix("\u{feff}").lines() {
    if not is_comment(text) { found.push(FileLine { number: index + 1, text }) }
  }

  found
}

fn is_comment(line: Str) -> Bool { trim(line).starts_with("#") and not has_line_break(line) }

pub const line_break_message = "lines have to end in LF or CR LF"

// Lines that end in some other way, such as a lone CR, are read as one. If that were taken for a
// comment, a heading, a note or a row of sounds, all but the first would be lost.
pub fn has_line_break(line: Str) -> Bool {
  trim(line).chars.any(char => {
    char is '\r' | '\x0b' | '\x0c' | '\u{85}' | '\u{2028}' | '\u{2029}'
  })
}

// Soft hyphens, direction marks and the like come along with copied text. The editor can't see
// them, so they never change what a file says.
pub fn is_invisible(char: Char) -> Bool { unicode.is_default_ignorable(char) }

pub fn visible(text: Str) -> Text {
  if text.is_ascii() { text } else { unicode.split_where(text, is_invisible).join("") }
}

pub fn trim(text: Str) -> Str {
  unicode.trim_where(text, char => char.is_space() or is_invisible(char))
}

// Divides a line such as "Poet : Mīr" into its label, in small letters, and what follows the colon.
pub fn labeled(line: Str) -> (Text, Str)? {
  (label, some(rest)) = trim(line).cut(':') else return none
  (unicode.trim_where(visible(label), is_space_or_tab).lower_ascii(), trim(rest))
}

fn is_space_or_tab(char: Char) -> Bool {
  char == '\t' or unicode.category(char) is :space_separator
}

expect lines("\u{feff}a \r\n # note\n\nb # c") == [
  FileLine { number: 1, text: "a " },
  FileLine { number: 3, text: "" },
  FileLine { number: 4, text: "b # c" },
]
