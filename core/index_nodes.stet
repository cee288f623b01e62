// Questions about nodes, in terms of the searches. A node is given by the position of its open.

part of index

// Returns the position after the node's close.
pub fn Index.end(self, words: [u64], start: Size) -> Size {
  if not word.is_open(words, start + 1) { return start + 2 }
  @next_at_most(words, start + 1, @depth(words, start))
}

pub fn Index.common_ancestor(self, words: [u64], left: Size, right: Size) -> Size {
  require left < right

  // On its way from one to the other, a walk climbs no higher than the ancestor's children.
  @previous_at_most(words, left, @lowest(words, left + 1, right + 1) - 1)
}

pub fn Index.height(self, words: [u64], start: Size) -> Size {
  @highest(words, start, @end(words, start)) - @depth(words, start) - 1
}

pub fn Index.child_count(self, words: [u64], start: Size) -> Size {
  @count_at(words, start + 1, @end(words, start) - 1, @depth(words, start) + 1)
}

pub fn Index.child(self, words: [u64], start: Size, number: Size) -> Size? {
  @nth_at(words, start + 1, @end(words, start) - 1, @depth(words, start) + 1, number)
}
