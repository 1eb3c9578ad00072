// What the index has to hold, in terms that its claims use.
part of index

spec fn is_role_for(role: Role, ruling: Ruling) -> Bool {
  if ruling is :flagged { role is :flagged(_) } else { role is :accepted(_) }
}

spec fn is_ruled(ghazals: [Ghazal], place: Place, ruling: Ruling) -> Bool {
  place.poem < ghazals.size
    and place.line < ghazals[place.poem].lines.size
    and is_role_for(ghazals[place.poem].lines[place.line].role, ruling)
}

// It has every flagged line or every accepted one, and no others.
spec fn lists_ruled(places: [Place], ghazals: [Ghazal], ruling: Ruling) -> Bool {
  (every place in places { is_ruled(ghazals, place, ruling) }) and every poem, current in ghazals {
    every at, line in current.lines {
      if is_role_for(line.role, ruling) {
        places.any(place => place.poem == poem and place.line == at)
      }
    }
  }
}

spec fn has_rhyming_word(ghazals: [Ghazal], place: Place, spelling: Text) -> Bool {
  place.poem < ghazals.size
    and place.line < ghazals[place.poem].lines.size
    and ghazals[place.poem].lines[place.line].role is :rhymes(word) | :accepted(word)
    and word.spelling == spelling
}

spec fn has_only_its_couplets(gatherings: Map<Text, Gathering>, ghazals: [Ghazal]) -> Bool {
  every spelling, gathering in gatherings {
    every place in gathering.couplets { has_rhyming_word(ghazals, place, spelling) }
  }
}

// A word's couplets are in the index's order, so none is there twice.
spec fn has_each_once(gatherings: Map<Text, Gathering>) -> Bool {
  every _, gathering in gatherings { are_in_index_order(gathering.couplets) }
}

spec fn are_in_index_order(couplets: [Place]) -> Bool {
  every i, later in couplets {
    every j in 0..i {
      couplets[j].poem < later.poem
        or (couplets[j].poem == later.poem and couplets[j].line / 2 < later.line / 2)
    }
  }
}

// If this line has a rhyming word, then that word has its couplet.
spec fn is_gathered(
  gatherings: Map<Text, Gathering>,
  ghazals: [Ghazal],
  poem: Int,
  at: Int,
) -> Bool {
  if 0 <= poem < ghazals.size
      and 0 <= at < ghazals[poem].lines.size
      and ghazals[poem].lines[at].role is :rhymes(word) | :accepted(word) {
    gatherings.get(word.spelling) is some(gathering) and has_couplet(gathering.couplets, poem, at)
  }
}

spec fn has_couplet(couplets: [Place], poem: Int, at: Int) -> Bool {
  any place in couplets { place.poem == poem and place.line / 2 == at / 2 }
}

// So poems that share a refrain, a rhyme or a word are under one heading.
pub spec fn has_distinct_names(headings: [Heading]) -> Bool {
  headings.all_distinct(heading => heading.name)
}

spec fn has_poem(places: [Place], poem: Int) -> Bool {
  any place in places { place.poem == poem }
}

spec fn has_below(headings: [Heading], poem: Int) -> Bool {
  any heading in headings { has_poem(heading.poems, poem) }
}

spec fn is_refrain_heading(refrain: Heading, ghazals: [Ghazal], names: RhymeNames) -> Bool {
  refrain.poems == refrain.below.flat_map(rhyme => rhyme.poems)
    and has_distinct_names(refrain.below)
    and every rhyme in refrain.below {
      is_rhyme_heading(rhyme, ghazals, names) and every place in rhyme.poems {
        place.poem < ghazals.size
          and refrain_name(ghazals[place.poem].pattern.refrain) == refrain.name
      }
    }
}

spec fn is_rhyme_heading(rhyme: Heading, ghazals: [Ghazal], names: RhymeNames) -> Bool {
  lists_words(rhyme.below, rhyme.poems, ghazals) and every place in rhyme.poems {
    place.poem < ghazals.size
      and names.by_rhyme.get(ghazals[place.poem].pattern.rhyme) == rhyme.name
  }
}

spec fn have_one_rhyme(poems: [Place], ghazals: [Ghazal]) -> Bool {
  every one in poems {
    every other in poems {
      one.poem < ghazals.size
        and other.poem < ghazals.size
        and ghazals[one.poem].pattern.rhyme == ghazals[other.poem].pattern.rhyme
    }
  }
}

// Each of these poems is under each of its rhyming words, and nothing else is under any word.
spec fn lists_words(words: [Heading], poems: [Place], ghazals: [Ghazal]) -> Bool {
  has_distinct_names(words)
    and (every word in words {
      every place in word.poems {
        has_poem(poems, place.poem) and belongs_under(word.name, place, ghazals)
      }
    })
    and every opening in poems {
      opening.poem < ghazals.size
        and (if has_no_word(ghazals, opening.poem) { is_under("", words, opening.poem) })
        and every line in ghazals[opening.poem].lines {
          if line.role is :rhymes(word) | :accepted(word) {
            is_under(word.spelling, words, opening.poem)
          }
        }
    }
}

spec fn belongs_under(name: Text, place: Place, ghazals: [Ghazal]) -> Bool {
  has_rhyming_word(ghazals, place, name) or (name == "" and has_no_word(ghazals, place.poem))
}

spec fn is_under(name: Text, words: [Heading], poem: Int) -> Bool {
  any word in words { word.name == name and has_poem(word.poems, poem) }
}

spec fn has_no_word(ghazals: [Ghazal], poem: Int) -> Bool {
  0 <= poem < ghazals.size
    and every line in ghazals[poem].lines { line.role is :free | :flagged(_) }
}
