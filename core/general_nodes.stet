// Questions about nodes, in terms of the searches.

part of general

pub inline fn GeneralIndex.depth(self, words: [u64], place: Place) -> Size {
  proved require @describes(words) and place.position() <= @size
  claim result == model.depth(words, place.position())

  @depth_at(words, place.position())
}

// Returns the place after the node's close.
pub inline fn GeneralIndex.end(self, words: [u64], start: Place) -> Place {
  proved require @describes(words) and model.is_open(words, start.position())
  claim result.position() == model.end_of(words, start.position())

  Place.at(@search_for_end(words, start.position()))
}

simd fn GeneralIndex.search_for_end(self, words: [u64], start: Size) -> Size {
  proved require @describes(words) and model.is_open(words, start)
  claim result == model.end_of(words, start)

  if not parens.is_open_at(words, start + 1) { return start + 2 }
  end = @next_at_most(words, start + 1, @depth_at(words, start))
  proof model.end_is(words, start, end)
  end
}

// Returns the start of the innermost node that's open at a place.
pub simd fn GeneralIndex.enclosing(self, words: [u64], place: Place) -> Place {
  proved require @describes(words) and 0 < place.position() < @size
  claim result.position() == model.enclosing(words, place.position())

  position = place.position()
  spec level = model.depth(words, position) - 1

  start = if parens.is_open_at(words, position - 1) {
    position - 1
  } else {
    @previous_at_most(words, position, @depth_at(words, position) - 1)
  }

  proof model.previous_low_is(words, position, level, start)
  Place.at(start)
}

// The two nodes are different, and may come in either order.
pub simd fn GeneralIndex.common_ancestor(self, words: [u64], a: Place, b: Place) -> Place {
  spec from = min(a.position(), b.position())
  spec to = max(a.position(), b.position())

  proved require @describes(words)
    and model.is_open(words, from)
    and model.is_open(words, to)
    and from < to
  claim result.position() == model.meeting(words, from, to)

  (left, right) = (min(a.position(), b.position()), max(a.position(), b.position()))
  proof {
    model.node(words, right)
    model.meeting_has_both(words, left, right)
  }

  // On its way from one to the other, a walk climbs no higher than the ancestor's children.
  level = @lowest(words, left + 1, right + 1) - 1
  start = @previous_at_most(words, left, level)
  proof model.previous_low_is(words, left, level, start)
  Place.at(start)
}

pub simd fn GeneralIndex.clade_size(self, words: [u64], leaves: Leaves, start: Place) -> Size {
  proved require @describes(words) and model.is_open(words, start.position())
  proved require leaves.describes(words)
  claim result == model.clade_size(words, start.position())

  proof model.node(words, start.position())

  leaves.before(words, @end(words, start)) - leaves.before(words, start)
}

pub simd fn GeneralIndex.height(self, words: [u64], start: Place) -> Size {
  proved require @describes(words) and model.is_open(words, start.position())
  claim result == model.height(words, start.position())

  open = start.position()
  proof {
    model.node(words, open)
    model.node_peak(words, open)
  }

  @highest(words, open, @search_for_end(words, open)) - @depth_at(words, open) - 1
}

pub simd fn GeneralIndex.child_count(self, words: [u64], start: Place) -> Size {
  proved require @describes(words) and model.is_open(words, start.position())
  claim result == model.child_count(words, start.position())

  open = start.position()
  @count_at(words, open + 1, @search_for_end(words, open) - 1, @depth_at(words, open) + 1)
}

pub simd fn GeneralIndex.child(self, words: [u64], start: Place, number: Size) -> Place? {
  proved require @describes(words) and model.is_open(words, start.position())
  claim model.is_nth_child(words, start.position(), number, word.position_of(result))

  open = start.position()
  close = @search_for_end(words, open) - 1
  Place.at(try @nth_at(words, open + 1, close, @depth_at(words, open) + 1, number))
}
