// Alphabetical order, and finding a heading by its first letters. The two have to agree.
import unicode
import ./index { Heading, has_distinct_names }

// A heading with no name goes last.
pub fn sorted(take headings: List<Heading>) -> List<Heading> {
  claim every heading in result { (old headings).has(heading) }
  claim every heading in old headings { result.has(heading) }
  claim if has_distinct_names(old headings) { has_distinct_names(result) }

  keys = headings.map(heading => (heading.name.is_empty(), sort_key(heading.name)))
  keys.sorted_indexes((a, b) => a < b).map(at => headings[at])
}

// Returns the position of the first heading whose name begins with what a reader typed. The
// headings have to be `sorted`.
pub fn find(headings: [Heading], typed: Str) -> Size? {
  wanted = plain(typed)
  at = headings.partition_point(heading => {
    not heading.name.is_empty() and plain(heading.name) < wanted
  })

  if plain((try headings.get(at)).name).starts_with(wanted) { at } else { none }
}

pub fn sort_key(name: Str) -> (Text, Text) { (plain(name), name) }

// Leaves out accents, capitals and punctuation, as a reader does when looking something up.
fn plain(name: Str) -> Text {
  var letters = ""
  for char in unicode.nfd(name).chars {
    // Unicode counts ʿ and ʾ as letters, but they're written where others put an apostrophe.
    if unicode.category(char) is :modifier_letter { continue }
    if unicode.is_letter(char) or unicode.is_digit(char) or char == ' ' {
      letters.push_char(unicode.lower_char(char))
    }
  }

  letters
}
