// Lemmas about where nodes start and end, and how they nest.

part of model

proof fn next_low_is(words: [u64], start: Int, limit: Int, found: Int) {
  require is_next(words, start, limit, found), found <= 64 * words.size
  decreases found - start
  claim next_low(words, start, limit) == found

  lowest_below(words, start, found, start)
  lowest_within(words, start, found, start + 1, found)
  if start < found { next_low_is(words, start + 1, limit, found) }
}

proof fn next_low_is_next(words: [u64], start: Int, limit: Int, low: Int) {
  require 0 <= start <= low <= 64 * words.size <= Int.max_value(),
    depth(words, low) <= limit < Int.max_value()
  decreases low - start
  claim is_next(words, start, limit, next_low(words, start, limit))
    and next_low(words, start, limit) <= low

  if depth(words, start) > limit {
    next_low_is_next(words, start + 1, limit, low)
    lowest_join(words, start, start + 1, next_low(words, start, limit))
  }
}

pub proof fn previous_low_is(words: [u64], last: Int, limit: Int, found: Int) {
  require is_previous(words, last, limit, found)
  decreases last
  claim previous_low(words, last, limit) == found

  if found < last { previous_low_is(words, last - 1, limit, found) }
}

pub proof fn previous_low_is_previous(words: [u64], last: Int, limit: Int) {
  spec found = previous_low(words, last, limit)

  require last >= 0, 0 <= limit < Int.max_value()
  decreases last

  claim is_previous(words, last, limit, found)

  if last > 0 { previous_low_is_previous(words, last - 1, limit) }
}

// Going back from either of two positions finds the same one, if there's nothing low between them.
pub proof fn same_previous_low(words: [u64], early: Int, late: Int, limit: Int) {
  require early <= late, early >= 0, lowest(words, early + 1, late + 1) > limit
  decreases late
  claim previous_low(words, late, limit) == previous_low(words, early, limit)

  if early < late { same_previous_low(words, early, late - 1, limit) }
}

pub proof fn node(words: [u64], start: Int) {
  spec (end, level) = (end_of(words, start), depth(words, start))

  require is_node(words, start)

  claim 0 <= start
    and start + 2 <= end <= size_of(words)
    and (level == 0) == (start == 0)
    and level >= 0
  claim is_next(words, start + 1, level, end) and depth(words, end) == level
  claim depth(words, start + 1) == level + 1
    and depth(words, end - 1) == level + 1
    and not is_open(words, end - 1)
  claim (end == start + 2) == not is_open(words, start + 1)

  in_tree(words, size_of(words), start)
  next_low_is_next(words, start + 1, level, size_of(words))
}

pub proof fn end_is(words: [u64], start: Int, found: Int) {
  require is_next(words, start + 1, depth(words, start), found), found <= 64 * words.size
  claim end_of(words, start) == found

  next_low_is(words, start + 1, depth(words, start), found)
}

// The node of this depth that's open at a position.
pub proof fn ancestor(words: [u64], position: Int, level: Int) {
  spec start = previous_low(words, position, level)

  require is_tree_in(words), 0 <= position <= size_of(words), 0 <= level < depth(words, position)

  claim 0 <= start < position < end_of(words, start)
  claim is_open(words, start)
    and depth(words, start) == level
    and lowest(words, start + 1, position + 1) > level
  claim level == 0 or enclosing(words, start) == previous_low(words, position, level - 1)

  previous_low_is_previous(words, position, level)
  lowest_below(words, start + 1, position + 1, start + 1)
  node(words, start)
}

// A position that's inside a node is deeper, and the innermost node there is no further out.
pub proof fn inside(words: [u64], outer: Int, position: Int) {
  require is_node(words, outer), outer < position < end_of(words, outer)
  claim depth(words, outer) < depth(words, position)
    and outer <= enclosing(words, position) < position
  claim previous_low(words, position, depth(words, outer)) == outer
  claim if is_open(words, position) { end_of(words, position) < end_of(words, outer) }

  spec (end, level) = (end_of(words, outer), depth(words, position))
  node(words, outer)
  lowest_below(words, outer + 1, end, position)
  lowest_within(words, outer + 1, end, outer + 1, position + 1)
  previous_low_is(words, position, depth(words, outer), outer)
  if is_open(words, position) {
    node(words, position)
    lowest_below(words, position + 1, end_of(words, position), end - 1)
  }
}

// Both nodes are in the one where they meet.
pub proof fn meeting_has_both(words: [u64], left: Int, right: Int) {
  spec (start, low) = (meeting(words, left, right), lowest(words, left + 1, right + 1))

  require is_node(words, left), is_node(words, right), left < right

  claim 1 <= low <= depth(words, left) + 1
    and is_open(words, start)
    and depth(words, start) == low - 1
  claim start <= left and right < end_of(words, start)

  spec spot = low_spot(words, left + 1, right + 1)
  in_tree(words, size_of(words), spot)
  same_previous_low(words, left, right, low - 1)
  ancestor(words, right, low - 1)
  previous_low_is_previous(words, left, low - 1)
}

// Any other node that has them both starts no later, and so is that one or its ancestor.
pub proof fn meeting_is_innermost(words: [u64], left: Int, right: Int, other: Int) {
  spec (start, low) = (meeting(words, left, right), lowest(words, left + 1, right + 1))

  require is_node(words, left), is_node(words, right), left < right

  claim if is_open(words, other) and other <= left and right < end_of(words, other) {
    other <= start
  }

  if is_open(words, other) and other <= left and right < end_of(words, other) {
    node(words, other)
    lowest_within(words, other + 1, end_of(words, other), left + 1, right + 1)
    previous_low_is_previous(words, left, low - 1)
    lowest_below(words, start + 1, left + 1, other)
  }
}

// Where the walk is one step below a node, either a child opens or the node closes.
pub proof fn child_step(words: [u64], start: Int, position: Int) {
  spec (end, level) = (end_of(words, start), depth(words, start) + 1)
  spec next = end_of(words, position)

  require is_node(words, start), start < position < end, depth(words, position) <= level

  claim depth(words, position) == level and is_open(words, position) == (position < end - 1)
  claim if is_open(words, position) {
    position < next < end
      and depth(words, next) == level
      and low_count(words, start + 1, next, level)
        == low_count(words, start + 1, position, level) + 1
  }

  node(words, start)
  lowest_below(words, start + 1, end, position + 1)
  if is_open(words, position) {
    node(words, position)
    low_count_is_zero(words, position + 1, next, level)
    low_count_join(words, start + 1, position + 1, next, level)
  }
}

// The indexes count a node's children by their depth alone.
pub proof fn children_by_depth(words: [u64], start: Int, position: Int) {
  spec (close, level) = (end_of(words, start) - 1, depth(words, start) + 1)

  require is_node(words, start)
  decreases position

  claim children_before(words, start, position)
    == low_count(words, start + 1, min(position, close), level)

  if position > 0 {
    children_by_depth(words, start, position - 1)
    if start < position - 1 <= close and depth(words, position - 1) <= level {
      child_step(words, start, position - 1)
    }
  }
}

pub proof fn child_is_counted(words: [u64], parent: Int, child: Int, position: Int) {
  decreases position
  claim if is_parent(words, parent, child) and child < position {
    children_before(words, parent, child) < children_before(words, parent, position)
  }

  if position > 0 { child_is_counted(words, parent, child, position - 1) }
}

// Each node but the root has one parent, which is the innermost node that's open where it starts.
pub proof fn parent_of(words: [u64], start: Int) {
  spec parent = enclosing(words, start)

  require is_node(words, start)

  claim start == 0 or is_parent(words, parent, start)
  claim every other in 0..start + 1 {
    if is_parent(words, other, start) { start > 0 and other == parent }
  }

  node(words, start)
  if start > 0 { ancestor(words, start, depth(words, start) - 1) }
  prove every other in 0..start + 1 {
    if is_parent(words, other, start) { start > 0 and other == parent }
  } by {
    if is_parent(words, other, start) { inside(words, other, start) }
  }
}

// What comes just before a place where the walk is one step below a node: the node's own open, or
// the close of one of its children.
pub proof fn child_before(words: [u64], start: Int, position: Int) {
  spec child = enclosing(words, position - 1)

  require is_node(words, start), start < position < end_of(words, start)
  require depth(words, position) == depth(words, start) + 1

  claim is_open(words, position - 1) == (position == start + 1)
  claim if position == start + 1 {
    children_before(words, start, position) == 0
  } else {
    is_parent(words, start, child)
      and children_before(words, start, child) + 1 == children_before(words, start, position)
  }

  node(words, start)
  children_by_depth(words, start, position)
  if position > start + 1 {
    inside(words, start, position - 1)
    ancestor(words, position - 1, depth(words, position))
    end_is(words, child, position)
    child_step(words, start, child)
  }
}

// A node's close is followed by its next sibling, if its parent has another child.
pub proof fn child_after(words: [u64], start: Int) {
  spec (parent, end) = (enclosing(words, start), end_of(words, start))

  require is_node(words, start)

  claim if start == 0 {
    not is_open(words, end)
  } else {
    children_before(words, parent, end) == children_before(words, parent, start) + 1
      and if is_open(words, end) {
        is_parent(words, parent, end)
      } else {
        children_before(words, parent, end) == children_before(words, parent, size_of(words))
      }
  }

  node(words, start)
  in_tree(words, size_of(words), end)
  if start > 0 {
    parent_of(words, start)
    child_step(words, parent, start)
    child_step(words, parent, end)
    children_by_depth(words, parent, start)
  }
}

// Neither end of a node is its highest point.
pub proof fn node_peak(words: [u64], start: Int) {
  spec end = end_of(words, start)

  require is_node(words, start)

  claim highest(words, start, end) == highest(words, start + 1, end + 1)
  claim depth(words, start) < highest(words, start, end) <= end

  node(words, start)
  highest_join(words, start, start + 1, end)
}
