// Lists the poems by refrain, then rhyme, then rhyming word.
part index_rules, proofs/index

import ./alphabet
import ./ghazal { Ghazal, JudgedLine, Role, Ruling, has_ruling }
import ./pattern_names { RhymeNames, refrain_name }
import ./poets
import ./sounds { Table }

// A line of a poem, by their positions in the index.
pub data Place { poem: Size, line: Size }

// A refrain with its rhymes below it, a rhyme with its words, or a word.
pub data Heading {
  name: Text,  // It's empty for the poems that have no refrain, no rhyme or no rhyming word.
  poems: List<Place>,  // One for each poem: its first line, or under a word, the word's first use.
  below: List<Heading>,
}

// Every couplet that rhymes on one word, in order of poet.
pub data Gathering { couplets: List<Place> = [], poet_count: Int = 0 }

pub type Index {
  pub readonly ghazals: List<Ghazal>,  // In order of poet.
  pub readonly refrains: List<Heading>,
  pub readonly rhyme_names: RhymeNames,
  pub readonly gatherings: Map<Text, Gathering>,  // The keys are the rhyming words' spellings.
  pub readonly flagged: List<Place>,
  pub readonly accepted: List<Place>,
}
  claim lists_ruled(@flagged, @ghazals, :flagged) and lists_ruled(@accepted, @ghazals, :accepted)

  // A word has every couplet that rhymes on it, once, and no others.
  claim has_only_its_couplets(@gatherings, @ghazals) and has_each_once(@gatherings)
  claim every poem, current in @ghazals {
    every at in 0..current.lines.size { is_gathered(@gatherings, @ghazals, poem, at) }
  }

pub fn Index.new(take ghazals: List<Ghazal>, sound_table: Table) -> Index {
  // No poem is lost, repeated or changed.
  claim is_permutation(result.ghazals, old ghazals)

  // Every poem is under its own refrain, rhyme and words, and no others.
  claim has_distinct_names(result.refrains)
  claim every poem in 0..result.ghazals.size {
    any refrain in result.refrains { has_below(refrain.below, poem) }
  }

  claim every refrain in result.refrains {
    is_refrain_heading(refrain, result.ghazals, result.rhyme_names)
  }

  // Two poems share a rhyme's heading only if their rhymes are the same sounds.
  claim every refrain in result.refrains {
    every rhyme in refrain.below { have_one_rhyme(rhyme.poems, result.ghazals) }
  }

  sorted = by_poet(ghazals)
  openings = List.filled_by(sorted.size, poem => Place { poem, line: 0 })
  rhyme_names = RhymeNames.new(sorted, sound_table)
  refrains = refrain_headings(sorted, openings, rhyme_names)
  gatherings = gather(sorted)
  flagged = ruled_lines(sorted, :flagged)
  accepted = ruled_lines(sorted, :accepted)
  Index { ghazals: sorted, refrains, rhyme_names, gatherings, flagged, accepted }
}

pub fn Index.line(self, place: Place) -> read JudgedLine { @ghazals[place.poem].lines[place.line] }

pub fn Index.ruled(self, ruling: Ruling) -> [Place] {
  if ruling is :flagged { @flagged[..] } else { @accepted[..] }
}

// This moves the poems, since a copy would double the memory that a collection takes.
fn by_poet(take ghazals: List<Ghazal>) -> List<Ghazal> {
  claim is_permutation(result, old ghazals)

  spec given = ghazals
  var groups = Map<Text, List<Ghazal>>(), sorted = List<Ghazal>()
  for at, poem in take ghazals {
    invariant every key, group in groups {
      every other in group { other.poet_key == key }
    }

    invariant every other in given { count_in(groups, other) == given[..at].count_of(other) }
    invariant every _, group in groups {
      every other in group { given.has(other) }
    }

    groups.get_or_insert(poem.poet_key, []).push(poem)
  }

  // Each poet is placed by the name on the first of their poems.
  poet_keys = groups.keys().sorted_by(key => poets.sort_key(groups[key][0].poet))
  for at, poet_key in poet_keys {
    invariant every key, group in groups {
      every other in group { other.poet_key == key and given.has(other) }
    }

    invariant every other in sorted { given.has(other) }
    invariant every other in given {
      sorted.count_of(other) + count_in(groups, other) == given.count_of(other)
    }

    invariant every key, _ in groups { poet_keys[at..].has(key) }

    sorted.append(groups.swap_remove(poet_key) else panic("each poet has a group"))
  }

  sorted
}

fn ruled_lines(ghazals: [Ghazal], ruling: Ruling) -> List<Place> {
  claim every place in result { is_ruled(ghazals, place, ruling) }
  claim every poem, current in ghazals {
    every at, line in current.lines {
      if has_ruling(line.role, ruling) { result.has(Place { poem, line: at }) }
    }
  }

  var found = List<Place>()
  for poem, current in ghazals {
    for at, line in current.lines {
      if has_ruling(line.role, ruling) { found.push(Place { poem, line: at }) }
    }
  }

  found
}

fn gather(ghazals: [Ghazal]) -> Map<Text, Gathering> {
  claim is_gathered_up_to(result, ghazals, ghazals.size, 0)

  var gatherings = Map<Text, Gathering>()
  for poem, current in ghazals {
    invariant is_gathered_up_to(gatherings, ghazals, poem, 0)

    for at, line in current.lines {
      invariant is_gathered_up_to(gatherings, ghazals, poem, at)

      word = line.rhyming_word() else continue
      edit gathering = gatherings.get_or_insert(word.spelling, Gathering {})
      gathering.add(Place { poem, line: at }, ghazals)
    }
  }

  gatherings
}

// Uses have to be added in the index's order.
fn Gathering.add(edit self, use: Place, ghazals: [Ghazal]) {
  proved require are_in_index_order(@couplets) and are_before(@couplets, use.poem, use.line)
  claim @couplets == old @couplets or @couplets == old @couplets + [use]
  claim are_in_index_order(@couplets) and has_couplet(@couplets, use.poem, use.line)

  if @couplets.last() is some(last) {
    // Both opening lines may have the same word.
    if last.poem == use.poem and last.line / 2 == use.line / 2 { return }
    if ghazals[last.poem].poet_key != ghazals[use.poem].poet_key { @poet_count += 1 }
  } else {
    @poet_count = 1
  }

  @couplets.push(use)
}

fn refrain_headings(ghazals: [Ghazal], poems: [Place], names: RhymeNames) -> List<Heading> {
  proved require every place in poems { place.poem < ghazals.size }
  proved require every poem in ghazals { names.by_rhyme.has(poem.pattern.rhyme) }
  claim has_distinct_names(result)
  claim every place in poems {
    any refrain in result { has_below(refrain.below, place.poem) }
  }

  claim every refrain in result { is_refrain_heading(refrain, ghazals, names) }

  groups = poems.group_by(place => refrain_name(ghazals[place.poem].pattern.refrain))
  var headings = List<Heading>()
  for name, sharing in groups {
    invariant every heading in headings { is_refrain_heading(heading, ghazals, names) }
    invariant every key, group in groups {
      _rest.has(key) or every place in group {
        any heading in headings { has_below(heading.below, place.poem) }
      }
    }

    prove every place in sharing {
      place.poem < ghazals.size and refrain_name(ghazals[place.poem].pattern.refrain) == name
    }

    below = rhyme_headings(ghazals, sharing, names)
    headings.push(Heading { name, poems: below.flat_map(rhyme => rhyme.poems), below })
  }

  prove every place in poems {
    groups[refrain_name(ghazals[place.poem].pattern.refrain)].has(place)
  }

  prove every place in poems {
    any heading in headings { has_below(heading.below, place.poem) }
  }

  alphabet.sorted(headings)
}

fn rhyme_headings(ghazals: [Ghazal], poems: [Place], names: RhymeNames) -> List<Heading> {
  proved require every place in poems { place.poem < ghazals.size }
  proved require every poem in ghazals { names.by_rhyme.has(poem.pattern.rhyme) }
  claim has_distinct_names(result)
  claim every place in poems { has_below(result, place.poem) }
  claim every rhyme in result {
    is_rhyme_heading(rhyme, ghazals, names) and every place in rhyme.poems { poems.has(place) }
  }

  groups = poems.group_by(place => names.of(ghazals[place.poem]))
  var headings = List<Heading>()
  for name, sharing in groups {
    invariant has_distinct_names(headings)
      and every heading in headings { not _rest.has(heading.name) }
    invariant every heading in headings {
      is_rhyme_heading(heading, ghazals, names)
        and every place in heading.poems { poems.has(place) }
    }

    invariant every key, group in groups {
      _rest.has(key) or every place in group { has_below(headings, place.poem) }
    }

    prove every place in sharing { poems.has(place) and names.of(ghazals[place.poem]) == name }

    headings.push(Heading { name, poems: sharing, below: word_headings(ghazals, sharing) })
  }

  prove every place in poems { groups[names.of(ghazals[place.poem])].has(place) }

  prove every place in poems { has_below(headings, place.poem) }
  alphabet.sorted(headings)
}

fn word_headings(ghazals: [Ghazal], poems: [Place]) -> List<Heading> {
  proved require every place in poems { place.poem < ghazals.size }
  claim lists_words(result, poems, ghazals)

  alphabet.sorted(group_by_word(ghazals, poems)
    .map((name, users) => Heading { name, poems: users, below: [] }))
}

fn group_by_word(ghazals: [Ghazal], poems: [Place]) -> Map<Text, List<Place>> {
  proved require every place in poems { place.poem < ghazals.size }
  claim has_only_users(result, poems, ghazals)
  claim every opening in poems { is_grouped(result, ghazals, opening.poem) }

  var groups = Map<Text, List<Place>>()
  for done, opening in poems {
    invariant has_only_users(groups, poems, ghazals)
    invariant every earlier in poems[..done] { is_grouped(groups, ghazals, earlier.poem) }

    lines = ghazals[opening.poem].lines
    if not lines.any(line => line.rhyming_word() is not none) {
      groups.get_or_insert("", []).push(opening)
    }

    for at, line in lines {
      invariant has_only_users(groups, poems, ghazals)
      invariant every earlier in poems[..done] { is_grouped(groups, ghazals, earlier.poem) }
      invariant if has_no_word(ghazals, opening.poem) { has_user(groups, "", opening.poem) }
      invariant every before in lines[..at] {
        if before.role is :rhymes(word) | :accepted(word) {
          has_user(groups, word.spelling, opening.poem)
        }
      }

      word = line.rhyming_word() else continue
      edit users = groups.get_or_insert(word.spelling, [])
      if users.last()?.poem != opening.poem { users.push(Place { poem: opening.poem, line: at }) }
    }
  }

  groups
}
