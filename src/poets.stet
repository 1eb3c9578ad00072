// Says which names are one poet's, and where a poet comes in a list.
import unicode
import ./alphabet
import ./source

// Names that differ only in their capitals or spacing are one poet's, even if a space is left out.
pub fn identity(name: Str) -> Text {
  unicode.name_key(unicode.words(source.visible(name)).join(""))
}

// The order goes word by word, so "Mīr Taqī" comes before "Mīrā", though "MīrTaqī" comes after.
pub fn sort_key(name: Str) -> (Text, Text) {
  alphabet.sort_key(unicode.name_key(unicode.words(source.visible(name)).join(" ")))
}
