// Questions about nodes, in terms of the searches. A node is given by the position of its open.

part of index

// Returns the position after the node's close.
pub simd fn Index.end(self, words: [u64], start: Size) -> Size {
  if not word.is_open(words, start + 1) { return start + 2 }
  @next_at_most(words, start + 1, @depth(words, start))
}

// Returns the start of the innermost node that's open at a position.
pub simd fn Index.enclosing(self, words: [u64], position: Size) -> Size {
  if word.is_open(words, position - 1) { return position - 1 }
  @previous_at_most(words, position, @depth(words, position) - 1)
}

pub simd fn Index.common_ancestor(self, words: [u64], left: Size, right: Size) -> Size {
  require left < right

  // On its way from one to the other, a walk climbs no higher than the ancestor's children.
  @previous_at_most(words, left, @lowest(words, left + 1, right + 1) - 1)
}

pub simd fn Index.clade_size(self, words: [u64], leaves: Leaves, start: Size) -> Size {
  leaves.before(words, word.Place.at(@end(words, start)))
    - leaves.before(words, word.Place.at(start))
}

pub simd fn Index.height(self, words: [u64], start: Size) -> Size {
  @highest(words, start, @end(words, start)) - @depth(words, start) - 1
}

pub simd fn Index.child_count(self, words: [u64], start: Size) -> Size {
  @count_at(words, start + 1, @end(words, start) - 1, @depth(words, start) + 1)
}

pub simd fn Index.child(self, words: [u64], start: Size, number: Size) -> Size? {
  @nth_at(words, start + 1, @end(words, start) - 1, @depth(words, start) + 1, number)
}
