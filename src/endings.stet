// Finds what most of some sequences end with. Their items may be words or sounds.
part proofs/endings

pub spec fn has_ending(sequence: [Text], ending: [Text]) -> Bool {
  ending.size <= sequence.size
    and every at in 0..ending.size { sequence[sequence.size - ending.size + at] == ending[at] }
}

pub spec fn is_common(ending: [Text], sequences: [List<Text>]) -> Bool {
  2 * sequences.count(sequence => has_ending(sequence, ending)) > sequences.size
}

pub fn is_most(count: Int, total: Size) -> Bool { count > total / 2 }

// Returns the longest ending that more than half of the sequences have.
pub fn common_ending(sequences: [List<Text>]) -> List<Text> {
  claim result.is_empty() or is_common(result, sequences)
  claim every other: List<Text> {
    if is_common(other, sequences) { has_ending(result, other) }
  }

  var backward = List<Text>(), sharing = sequences.map(sequence => sequence[..])
  loop {
    invariant sharing == sequences.filter(sequence => has_ending(sequence, backward.reversed()))
    invariant backward.is_empty() or is_common(backward.reversed(), sequences)

    depth = backward.size
    next = common_item(sharing, depth, sequences.size) else break
    proof narrowed(sequences, backward.reversed(), next)
    prove (backward + [next]).reversed() == [next] + backward.reversed()
    sharing.retain(sequence => has_item(sequence, depth, next))
    backward.push(next)
  }

  prove every other: List<Text> {
    if is_common(other, sequences) { has_ending(backward.reversed(), other) }
  } by {
    is_longest(sequences, backward.reversed(), other)
  }

  backward.reversed()
}

// Returns the item that more than half of `total` sequences have, with `depth` items after it.
fn common_item(sharing: [[Text]], depth: Size, total: Size) -> Text? {
  claim if result is some(item) { 2 * count_item(sharing, depth, item) > total }
  claim if result is none { has_no_common_item(sharing, depth, total) }

  var tally = Map<Text, Int>()
  for at, sequence in sharing {
    invariant every item: Text {
      (tally.get(item) else 0) == count_item(sharing[..at], depth, item)
    }

    if sequence.get(sequence.size - 1 - depth) is some(item) { tally.increment(item) }
  }

  for item, count in tally {
    if is_most(count, total) { return item }
  }

  none
}

fn has_item(sequence: [Text], depth: Size, item: Str) -> Bool {
  claim result == is_item(sequence, depth, item)

  depth < sequence.size and sequence[sequence.size - 1 - depth] == item
}
