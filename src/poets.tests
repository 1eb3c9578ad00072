import ./keys { down }
import ./samples { gathered, poets_of }
import ./screens { reading_slashed }

test "a poet's name may differ in its capitals and spaces" {
  poems = ["Mīr Dard", "Mīr Taqī", "mīr  dard"].map(poet => "poet: {poet}\nyār\npār\n")
  index = samples.index_of(poems.join(""))
  expect poets_of(index, gathered(index, "yār").couplets) == ["Mīr Dard", "mīr  dard", "Mīr Taqī"]
  expect gathered(index, "yār").poet_count == 2
}

test "an invisible mark after a poet's name doesn't make another poet" {
  index = samples.index_of("poet: Mīr\nyār\npār\npoet: Mīr\u{200e}\nyār\npār")
  expect gathered(index, "yār").poet_count == 1
}

test "names that differ only by a space that's left out are one poet's, and stay together" {
  poems = [("N.M. Rāshid", "burā"), ("Nāsir", "sadā"), ("N. M. Rāshid", "huā")]
  var screen =
    reading_slashed(poems.map(((poet, word)) => "poet: {poet} / {word} hai / davā hai").join(" / "))
  expect screen.press("\r\r/dava\r\r").contains("davā: 3 couplets by 2 poets")
  expect screen.selected() == "Nāsir sadā hai davā hai"
  _ = screen.press(down)
  expect screen.selected() == "N.M. Rāshid burā hai davā hai"
  _ = screen.press(down)
  expect screen.selected() == "N. M. Rāshid huā hai davā hai"
}

test "a word's last apostrophe is dropped, and two kinds of apostrophe make two poets" {
  var screen =
    reading_slashed("poet: Ja'far / sham' hai / ġham hai / poet: Ja’far / sham hai / kam hai")
  expect screen.program.rhymes() == ["-am 2: ġham kam sham"]
  expect screen.press("\r\r/sham\r\r").contains("sham: 2 couplets by 2 poets")
  expect screen.selected() == "Ja'far sham' hai ġham hai"
}

// These are in alphabetical order, in which a space comes before any letter.
const poet_names: List<Text> = ["Mīr Taqī", "Mīrā", "Nāsir", "N.M. Rāshid"]

test "poets are in alphabetical order, word by word" {
  index = samples.index_of(poet_names.reversed().map(name => "poet: {name}\nyār\npār\n").join(""))
  expect index.ghazals.map(poem => poem.poet) == poet_names
}

test "a poet whose name is spaced in two ways is placed by the name that was loaded first" {
  (loaded, shown) = each(
    (["MīrTaqī", "Mīrā", "Mīr Taqī"], ["Mīrā", "MīrTaqī", "Mīr Taqī"]),
    (["Mīr Taqī", "Mīrā", "MīrTaqī"], ["Mīr Taqī", "MīrTaqī", "Mīrā"]),
  )
  var screen = reading_slashed(loaded.map(poet => "poet: {poet} / yār / pār").join(" / "))
  expect screen.press("\r\r/par\r\r").contains("pār: 3 couplets by 2 poets")
  for poet in shown {
    expect screen.selected() == "{poet} yār pār"
    _ = screen.press(down)
  }
}

table Spacing | text: Str {
  left_out    | ""
  single      | " "
  doubled     | "  "
  tab         | "\t"
  hard_space  | "\u{a0}"
}

// One of those names, with the spacing before each of its later letters, and which are capitals.
data Signature { poet: u8, letters: List<(Spacing, Bool)> }

fn Signature.written(self) -> Text {
  var name = ""
  for at, char in poet_names[@poet % poet_names.size].replace(" ", "").char_list() {
    (spacing, is_capital) = @letters.get(at) else (Spacing.left_out, false)
    if at > 0 { name.add(spacing.text) }
    name.push_char(if is_capital { unicode.upper_char(char) } else { char })
  }

  name
}

test "however names are spaced and capitalized, each poet counts once, with their poems together" (
  signatures: List<Signature>,
) {
  index = samples.index_of(signatures.map(name => "poet: {name.written()}\nyār\npār\n").join(""))
  by_poet = signatures.group_by(name => name.poet % poet_names.size)
  gathering = gathered(index, "yār")
  expect gathering.poet_count == by_poet.size and gathering.couplets.size == signatures.size

  // Each poem takes three lines, so this gives the signatures in the order that they're listed.
  loaded_at = gathering.couplets.map(place => index.line(place).number / 3)
  expect poets_of(index, gathering.couplets) == loaded_at.map(at => signatures[at].written())
  var runs = 0
  for run in loaded_at.chunks_by(at => signatures[at].poet % poet_names.size) {
    expect run.is_sorted()
    runs += 1
  }

  expect runs == by_poet.size
}
