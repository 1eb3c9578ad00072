// Gives each refrain and rhyme the name that it's shown by.
import ./ghazal { Ghazal }
import ./sounds { Sound, Table }

// It's empty if the poem has no refrain.
pub fn refrain_name(refrain: [Text]) -> Text { refrain.join(" ") }

// A rhyme's name can depend on the others in its collection.
pub type RhymeNames { pub readonly by_rhyme: Map<List<Sound>, Text> }
  claim are_distinct(@by_rhyme)

// No two rhymes have the same name.
spec fn are_distinct(names: Map<List<Sound>, Text>) -> Bool {
  every rhyme, name in names {
    every other, other_name in names {
      if name == other_name { rhyme == other }
    }
  }
}

// An odd table may spell two rhymes alike, as one that has the dot as a sound does. The second then
// gets a number, as in "-a.i (2)".
pub fn RhymeNames.new(ghazals: [Ghazal], sound_table: Table) -> RhymeNames {
  claim every poem in ghazals { result.by_rhyme.has(poem.pattern.rhyme) }
  claim every rhyme, name in result.by_rhyme { name.starts_with(sound_table.spell_rhyme(rhyme)) }

  var rhymes = Set<List<Sound>>()
  for poem in ghazals { rhymes.add(poem.pattern.rhyme) }

  // They're sorted, so that a number doesn't depend on the order of the poems.
  var by_rhyme = Map<List<Sound>, Text>(), taken = Set<Text>()
  for rhyme in rhymes.keys().sorted() {
    invariant are_distinct(by_rhyme) and every _, name in by_rhyme { taken.has(name) }
    invariant every done, name in by_rhyme { name.starts_with(sound_table.spell_rhyme(done)) }

    spelled = sound_table.spell_rhyme(rhyme)
    var name = spelled, number = 1
    while taken.has(name) {
      invariant name.starts_with(spelled)

      number += 1
      name = "{spelled} ({number})"
    }

    taken.add(name)
    by_rhyme[rhyme] = name
  }

  RhymeNames { by_rhyme }
}

// It's empty if the poem has no rhyme.
pub fn RhymeNames.of(self, poem: Ghazal) -> Text {
  @by_rhyme.get(poem.pattern.rhyme) else panic("each poem's rhyme was named")
}
