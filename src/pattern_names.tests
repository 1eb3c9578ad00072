import ./index { Index }
import ./keys { down }
import ./samples
import ./screens { reading_slashed }

const fath_and_rath = "ye fatḥ hai / vo sat̤ḥ hai / poet: B / ye rath hai / vo path hai"

test "t and h have another heading than th, and it can be stated as it's shown" {
  var screen = reading_slashed("poet: A / {each("", "rhyme: -at.h")} / {fath_and_rath}")
  expect screen.program.rhymes() == ["-at.h 1: fatḥ sat̤ḥ", "-ath 1: path rath"]
  expect screen.text().contains("f 0 flagged")
  expect screen.press("\t\r").contains("Rhyme -at.h ")
}

test "a stated -ath is the one sound th" {
  var screen = reading_slashed("poet: A / rhyme: -ath / {fath_and_rath}")
  expect screen.program.rhymes() == ["-ath 2: path rath "]
  index = screen.program.index
  expect index.flagged.map(place => index.line(place).text) == ["ye fatḥ hai", "vo sat̤ḥ hai"]
}

test "a sound is shown by its first spelling that has no hyphen" {
  screen = reading_slashed(
    "poet: A / ye yār hai / vo pār hai / poet: B / ye ghar hai / vo sar hai",
    samples.sounds_file.replace("ā aa -a", "-a ā aa"),
  )
  expect screen.program.rhymes() == ["-ar 1: ghar sar", "-ār 1: pār yār"]
}

test "rhymes that an odd table spells alike are numbered, in their headings and on their pages" {
  (one, other) = ("poet: A / ga'i hai / na'i hai", "poet: B / ga.i hai / na.i hai")
  var screen = reading_slashed(each("{one} / {other}", "{other} / {one}"), ".")
  expect screen.program.rhymes() == ["-a.i 1: ga.i na.i", "-a.i (2) 1: ga'i na'i"]
  expect screen.press("\r{down}\t\r").contains("Rhyme -a.i (2) ")
}

// Lists a poem for "a" and for each word that adds up to `most` of these pieces to it, with the
// whole word as its stated rhyme.
fn index_of_rhymes(sounds_file: Str, pieces: [Str], most: Int) -> Index {
  var endings: List<Text> = [""], file = ""
  for _ in 0..most {
    endings = [""] + endings.flat_map(ending => pieces.map(piece => "{piece}{ending}"))
  }

  for ending in endings { file.add("poet: A\nrefrain: -\nrhyme: a{ending}\nek\ndo\n") }
  samples.index_of(file, sounds_file)
}

// Rows that make a rhyme hard to spell: sounds of several letters, sounds that come only at the end
// of a word or are spelled otherwise there, and spellings that have a dot.
const odd_rows: List<Text> = [
  "th", "ath", "ai", "-a ā", "ā -a", "-a", "a ā", "-th", "-h ā", "h -t", ".", "t.h", ".h ā", "a.i",
]

test "with any table, each heading has the poems of one rhyme, and each rhyme has one heading" {
  set_time_limit(120s)
  first = each(0..odd_rows.size)
  for second in odd_rows[first..] {
    // Two rows may disagree about a spelling, and then the table is refused.
    rows = "{odd_rows[first]}\n{second}"
    _ = Table.parse(rows) catch _ { continue }
    index = index_of_rhymes(rows, ["a", "ā", "i", "t", "h", "'h", ".h", "'i", ".i"], 2)
    headings = index.refrains[0].below
    expect Set.of(headings.map(heading => heading.name)).size == headings.size
    expect headings.size == Set.of(index.ghazals.map(poem => poem.pattern.rhyme)).size
    for heading in headings {
      expect Set.of(heading.poems.map(place => index.ghazals[place.poem].pattern.rhyme)).size == 1
    }
  }
}

test "with the sample table, stating any rhyme as it's shown gives that rhyme" {
  set_time_limit(120s)
  letters =
    each(["a", "i", "ā", "e"], ["c", "h", "ḥ", "t̤"], ["a", "ṭ", "ṣ", "h"], ["ḳ", "Ḥ", "u", "3"])
  index = index_of_rhymes(samples.sounds_file, letters + ["'{letters[1]}", ".{letters[3]}"], 3)
  for heading in index.refrains[0].below {
    stated = samples.read_one("poet: A\nrhyme: {heading.name}\nek\ndo")
    for place in heading.poems {
      expect stated.pattern.rhyme == index.ghazals[place.poem].pattern.rhyme
    }
  }
}
