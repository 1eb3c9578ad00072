// Why common_ending finds the longest ending that most sequences have.
part of endings

spec fn count_item(sharing: [[Text]], depth: Int, item: Text) -> Int {
  sharing.count(sequence => is_item(sequence, depth, item))
}

spec fn has_no_common_item(sharing: [[Text]], depth: Int, total: Int) -> Bool {
  every sequence in sharing {
    if 0 <= depth < sequence.size {
      2 * count_item(sharing, depth, sequence[sequence.size - 1 - depth]) <= total
    }
  }
}

spec fn is_item(sequence: [Text], depth: Int, item: Str) -> Bool {
  0 <= depth < sequence.size and sequence[sequence.size - 1 - depth] == item
}

// Looking one item further back leaves the sequences that have the longer ending.
proof fn narrowed(sequences: [List<Text>], ending: [Text], item: Text) {
  claim sequences.filter(s => has_ending(s, ending)).filter(s => is_item(s, ending.size, item))
    == sequences.filter(s => has_ending(s, [item] + ending))
  claim sequences.filter(s => has_ending(s, ending)).count(s => is_item(s, ending.size, item))
    == sequences.count(s => has_ending(s, [item] + ending))
}

// Two majorities overlap, so an ending that can't be extended has every other common one.
proof fn is_longest(sequences: [List<Text>], ending: [Text], other: [Text]) {
  require ending.is_empty() or is_common(ending, sequences), is_common(other, sequences)
  require has_no_common_item(
    sequences.filter(s => has_ending(s, ending)),
    ending.size,
    sequences.size,
  )
  claim has_ending(ending, other)

  counts_overlap(sequences, s => has_ending(s, ending), s => has_ending(s, other))
  if other.size > ending.size {
    item = other[other.size - 1 - ending.size]
    sharing = sequences.filter(s => has_ending(s, ending))
    prove 2 * count_item(sharing, ending.size, item) <= sequences.size

    // So the ending with that item isn't common, though every sequence that has `other` has it.
    narrowed(sequences, ending, item)

    count_within(sequences, s => has_ending(s, other), s => has_ending(s, [item] + ending))
  }
}

proof fn count_within<T: Exact>(items: [T], some_of: fn(T) -> Bool, all_of: fn(T) -> Bool) {
  require every item in items {
    if some_of(item) { all_of(item) }
  }

  claim items.count(some_of) <= items.count(all_of)
  claim if items.count(some_of) == items.count(all_of) {
    every item in items {
      if all_of(item) { some_of(item) }
    }
  }
}
