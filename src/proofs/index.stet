// What's true of the index while it's being built.
part of index

spec fn are_before(couplets: [Place], poem: Int, at: Int) -> Bool {
  every place in couplets {
    place.poem < poem or (place.poem == poem and place.line < at)
  }
}

spec fn is_gathered_up_to(
  gatherings: Map<Text, Gathering>,
  ghazals: [Ghazal],
  poem: Int,
  at: Int,
) -> Bool {
  has_only_its_couplets(gatherings, ghazals)
    and has_each_once(gatherings)
    and (every _, gathering in gatherings { are_before(gathering.couplets, poem, at) })
    and every earlier, current in ghazals {
      every line in 0..current.lines.size {
        if earlier < poem or (earlier == poem and line < at) {
          is_gathered(gatherings, ghazals, earlier, line)
        }
      }
    }
}

// How many times the poem is in its poet's group.
spec fn count_in(groups: Map<Text, List<Ghazal>>, poem: Ghazal) -> Int {
  if groups.get(poem.poet_key) is some(group) { group.count_of(poem) } else { 0 }
}

spec fn has_only_users(groups: Map<Text, List<Place>>, poems: [Place], ghazals: [Ghazal]) -> Bool {
  every name, users in groups {
    every place in users {
      has_poem(poems, place.poem) and belongs_under(name, place, ghazals)
    }
  }
}

spec fn has_user(groups: Map<Text, List<Place>>, name: Text, poem: Int) -> Bool {
  groups.get(name) is some(users) and has_poem(users, poem)
}

spec fn is_grouped(groups: Map<Text, List<Place>>, ghazals: [Ghazal], poem: Int) -> Bool {
  0 <= poem < ghazals.size
    and (if has_no_word(ghazals, poem) { has_user(groups, "", poem) })
    and every line in ghazals[poem].lines {
      if line.role is :rhymes(word) | :accepted(word) { has_user(groups, word.spelling, poem) }
    }
}
