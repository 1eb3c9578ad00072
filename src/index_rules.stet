// What the index has to hold, in terms that its claims use.
part of index

spec fn is_flagged(ghazals: [Ghazal], place: Place) -> Bool {
  place.poem < ghazals.size
    and place.line < ghazals[place.poem].lines.size
    and ghazals[place.poem].lines[place.line].role is :flagged(_)
}

// It has every flagged line, and no others.
spec fn lists_flagged(places: [Place], ghazals: [Ghazal]) -> Bool {
  (every place in places { is_flagged(ghazals, place) }) and every poem, current in ghazals {
    every at, line in current.lines {
      if line.role is :flagged(_) { places.any(place => place.poem == poem and place.line == at) }
    }
  }
}

spec fn rhymes_on(ghazals: [Ghazal], place: Place, spelling: Text) -> Bool {
  place.poem < ghazals.size
    and place.line < ghazals[place.poem].lines.size
    and ghazals[place.poem].lines[place.line].role is :rhymes(word)
    and word.spelling == spelling
}

spec fn has_only_its_couplets(gatherings: Map<Text, Gathering>, ghazals: [Ghazal]) -> Bool {
  every spelling, gathering in gatherings {
    every place in gathering.couplets { rhymes_on(ghazals, place, spelling) }
  }
}

// A word's couplets are in the index's order, so none is there twice.
spec fn has_each_once(gatherings: Map<Text, Gathering>) -> Bool {
  every _, gathering in gatherings { are_in_order(gathering.couplets) }
}

spec fn are_in_order(couplets: [Place]) -> Bool {
  every i, later in couplets {
    every j in 0..i {
      couplets[j].poem < later.poem
        or (couplets[j].poem == later.poem and couplets[j].line / 2 < later.line / 2)
    }
  }
}

// If this line has a rhyming word, then that word has its couplet.
spec fn is_gathered(
  gatherings: Map<Text, Gathering>,
  ghazals: [Ghazal],
  poem: Int,
  at: Int,
) -> Bool {
  if 0 <= poem < ghazals.size
      and 0 <= at < ghazals[poem].lines.size
      and ghazals[poem].lines[at].role is :rhymes(word) {
    gatherings.get(word.spelling) is some(gathering) and has_couplet(gathering.couplets, poem, at)
  }
}

spec fn has_couplet(couplets: [Place], poem: Int, at: Int) -> Bool {
  any place in couplets { place.poem == poem and place.line / 2 == at / 2 }
}
