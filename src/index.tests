import unicode
import ./samples { gathered, poets_of }

fn sample_index() -> Index { samples.index_of(samples.poems_file) }

fn names(headings: [Heading]) -> List<Text> { headings.map(heading => heading.name) }

test "refrains are in alphabetical order, and the poems with none come last" {
  expect names(sample_index().refrains) == [
    "hotā", "kar chale", "kare ko'ī", "kī sī hai", "kiyā", "kyā hai", "meñ", "nahīñ ātī",
    "nahīñ hotā", "",
  ]
}

test "a refrain has its rhymes below it, and a rhyme its words" {
  index = sample_index()
  refrain = index.refrains[5]
  expect names(refrain.below) == ["-ā", "-ū"]
  expect poets_of(index, refrain.poems) == ["Ġhālib", "Iqbāl", "Ġhālib"]
  expect names(refrain.below[0].below)
    == ["burā", "davā", "du'ā", "huā", "ibtidā", "intihā", "mājrā", "razā", "vafā"]
  expect refrain.below[0].below[1].poems.map(place => index.line(place).text)
    == ["āḳhir is dard kī davā kyā hai"]
}

test "a poem with no refrain is indexed by its rhyme" {
  refrain = sample_index().refrains[9]
  expect names(refrain.below) == ["-āhī", "-āz"]
  expect names(refrain.below[1].below) == ["āvāz", "darāz", "gudāz", "sāz"]
}

test "a poem with no pattern at all is still listed" {
  word = Heading { name: "", poems: [Place { poem: 0, line: 0 }], below: [] }
  expect samples.index_of("poet: A\ndil\nghar").refrains
    == [Heading { ..word, below: [Heading { ..word, below: [word] }] }]
}

test "each poem is under its own refrain, rhyme and words, and no others" (
  drafts: List<samples.Draft>,
) {
  ghazals = samples.read(samples.write(drafts))
  sound_table = Table.parse(samples.sounds_file)
  var expected = Set<(Int, Text, Text, Text)>()
  for poem in ghazals {
    var spellings = List<Text>()
    for line in poem.lines {
      if line.role is :rhymes(word) { spellings.push(word.spelling) }
    }

    if spellings.is_empty() { spellings.push("") }
    (refrain, rhyme) = (poem.pattern.refrain.join(" "), sound_table.spell_rhyme(poem.pattern.rhyme))
    for spelling in spellings {
      expected.add((poem.lines[0].number, refrain, rhyme, spelling))
    }
  }

  index = Index.new(ghazals, sound_table)
  var listed = List<(Int, Text, Text, Text)>()
  for refrain in index.refrains {
    for rhyme in refrain.below {
      for word in rhyme.below {
        for place in word.poems {
          opening = Place { poem: place.poem, line: 0 }
          expect refrain.poems.has(opening) and rhyme.poems.has(opening)
          listed.push((index.line(opening).number, refrain.name, rhyme.name, word.name))
        }
      }
    }
  }

  expect listed.sorted() == expected.keys().sorted()
  expect index.refrains.sum(refrain => refrain.poems.size) == drafts.size
}

test "a word gathers its couplets from every poet, whatever their refrains" {
  index = sample_index()
  expect poets_of(index, gathered(index, "ḳhudā").couplets) == ["Ġhālib", "Mīr", "Momin"]
  expect poets_of(index, gathered(index, "burā").couplets) == ["Ġhālib", "Ġhālib"]
  expect gathered(index, "burā").poet_count == 1

  // Dāġh also has it in the first line of a later couplet, which isn't a rhyming line.
  expect poets_of(index, gathered(index, "e'tibār").couplets) == ["Dāġh", "Ġhālib"]
}

test "a word gathers each couplet that rhymes on it, once" (
  drafts: List<samples.Draft>,
  end: samples.End,
) {
  ghazals = samples.read(samples.write(drafts))
  var expected = List<(Text, Int)>()
  for poem in ghazals {
    for couplet in poem.lines.chunks(2) {
      if couplet.any(line => line.role is :rhymes(word) and word.spelling == end.name) {
        expected.push((poem.poet, couplet[1].number))
      }
    }
  }

  index = Index.new(ghazals, Table.parse(samples.sounds_file))
  gathering = gathered(index, end.name)
  expect gathering.couplets.map(place => {
    (index.ghazals[place.poem].poet, index.line(Place { ..place, line: place.line | 1 }).number)
  }) == expected.sorted()

  expect gathering.poet_count == Set.of(expected.map(use => use.0)).size
}

// Where each word is listed, how many poets have it, and which lines are flagged.
fn outline(sounds_file: Str, poems_file: Str) -> List<Text> {
  index = samples.index_of(poems_file, sounds_file)
  var rows = index.flagged.map(place => "flagged {index.line(place).number}")
  for refrain in index.refrains {
    for rhyme in refrain.below {
      for word in rhyme.below {
        numbers = word.poems.map(place => index.line(place).number)
        poet_count = gathered(index, word.name).poet_count
        rows.push("{refrain.name}|{rhyme.name}|{word.name} at {numbers} by {poet_count}")
      }
    }
  }

  rows
}

test "a character that can't be seen changes nothing, wherever it is in either file" {
  mark = each("\u{ad}", "\u{200b}", "\u{200c}", "\u{200e}", "\u{2060}", "\u{fe0f}", "\u{feff}")
  sounds_file = "# Sounds\nā aa -a\n\nkh"
  poems_file = """
    # Two poems
    poet: Mīr Dard
    du'ā kyā hai!
    rakha\u{304} kyā hai

    ek
    dil kyā hai
    poet: mīr dard
    du'ā hai
    gila hai
    poet: A
    refrain: -
    rhyme: -aa
    gila
    ye dil
    accept: ye
    poet: B
    refrain: kyā hai
    huā kyā hai
    davā kyā thā
    """
  expected = outline(sounds_file, poems_file)
  for (at, _) in unicode.char_indices("{sounds_file}.") {
    expect outline("{sounds_file[..at]}{mark}{sounds_file[at..]}", poems_file) == expected
  }

  for (at, _) in unicode.char_indices("{poems_file}.") {
    expect outline(sounds_file, "{poems_file[..at]}{mark}{poems_file[at..]}") == expected
  }
}

test "a poem with a stated pattern shares the headings of those that have it anyway" {
  poem = "poet: A\nrhyme: -ā\nrefrain: Kyā hai?\nhuā kyā hai\ndavā kyā thā\nek\nvafā kyā thā"
  refrain = samples.index_of("{samples.poems_file}{poem}").refrains[5]
  expect (refrain.name, refrain.poems.size) == ("kyā hai", 4)
  expect refrain.below.map(rhyme => (rhyme.name, rhyme.poems.size)) == [("-ā", 3), ("-ū", 1)]
}

test "a poem is listed under an accepted word, which gathers the couplet" {
  index = samples.index_of("{samples.licensed_poem}\npoet: A\nfariyād\nshād")
  refrain = index.refrains[0]
  expect refrain.name == "yād āyā" and names(refrain.below) == ["-ar"]
  expect names(refrain.below[0].below) == ["fariyād", "safar", "tar"] and index.flagged.is_empty()
  expect poets_of(index, gathered(index, "fariyād").couplets) == ["A", "Ġhālib"]
}

test "a poem whose only words are accepted is under them, and its couplet is gathered once" {
  index = samples.index_of("poet: A\nye dil\naccept: dil\ndil hai\naccept: dil")
  expect names(index.refrains[0].below[0].below) == ["dil"]
  expect gathered(index, "dil").couplets.size == 1
}
