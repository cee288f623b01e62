// Questions about nodes, in terms of the searches. A node is given by the position of its open.

part of general

// Returns the position after the node's close.
pub simd fn GeneralIndex.end(self, words: [u64], start: Size) -> Size {
  proved require @describes(words) and model.is_open(words, start)
  claim result == model.end_of(words, start)

  if not parens.is_open_at(words, start + 1) { return start + 2 }
  end = @next_at_most(words, start + 1, @depth(words, start))
  proof model.end_is(words, start, end)
  end
}

// Returns the start of the innermost node that's open at a position.
pub simd fn GeneralIndex.enclosing(self, words: [u64], position: Size) -> Size {
  proved require @describes(words) and 0 < position < @size
  claim result == model.enclosing(words, position)

  spec level = model.depth(words, position) - 1

  start = if parens.is_open_at(words, position - 1) {
    position - 1
  } else {
    @previous_at_most(words, position, @depth(words, position) - 1)
  }

  proof model.previous_low_is(words, position, level, start)
  start
}

pub simd fn GeneralIndex.common_ancestor(self, words: [u64], left: Size, right: Size) -> Size {
  require left < right
  proved require @describes(words) and model.is_open(words, left) and model.is_open(words, right)
  claim result == model.meeting(words, left, right)

  proof {
    model.node(words, right)
    model.meeting_has_both(words, left, right)
  }

  // On its way from one to the other, a walk climbs no higher than the ancestor's children.
  level = @lowest(words, left + 1, right + 1) - 1
  start = @previous_at_most(words, left, level)
  proof model.previous_low_is(words, left, level, start)
  start
}

pub simd fn GeneralIndex.clade_size(self, words: [u64], leaves: Leaves, start: Size) -> Size {
  proved require @describes(words) and leaves.describes(words) and model.is_open(words, start)
  claim result == model.clade_size(words, start)

  proof model.node(words, start)

  leaves.before(words, word.Place.at(@end(words, start)))
    - leaves.before(words, word.Place.at(start))
}

pub simd fn GeneralIndex.height(self, words: [u64], start: Size) -> Size {
  proved require @describes(words) and model.is_open(words, start)
  claim result == model.height(words, start)

  proof {
    model.node(words, start)
    model.node_peak(words, start)
  }

  @highest(words, start, @end(words, start)) - @depth(words, start) - 1
}

pub simd fn GeneralIndex.child_count(self, words: [u64], start: Size) -> Size {
  proved require @describes(words) and model.is_open(words, start)
  claim result == model.child_count(words, start)

  @count_at(words, start + 1, @end(words, start) - 1, @depth(words, start) + 1)
}

pub simd fn GeneralIndex.child(self, words: [u64], start: Size, number: Size) -> Size? {
  proved require @describes(words) and model.is_open(words, start)
  claim model.is_nth_child(words, start, number, result)

  @nth_at(words, start + 1, @end(words, start) - 1, @depth(words, start) + 1, number)
}
