// What the words mean, for claims: a walk that reads one parenthesis at a time, and goes down at an
// open and up at a close. Nothing here is built into a program, and none of it uses an index.

part proofs/model, proofs/nodes

import ./word

// The walk reads closes after the last word.
pub spec fn is_open(words: [u64], position: Int) -> Bool {
  opaque

  claim if result { 0 <= position < 64 * words.size }

  0 <= position < 64 * words.size and word.is_set(words[position / 64], position % 64)
}

// The first `size` parentheses, as text.
pub spec fn text(words: [u64], size: Int) -> [u8] {
  opaque

  claim result.size == max(size, 0)
  claim every at in 0..size {
    result[at] == if is_open(words, at) { '(' } else { ')' }
  }

  if size <= 0 { return [] }
  text(words, size - 1) + [if is_open(words, size - 1) { '(' } else { ')' }]
}

// The opens minus the closes before a position.
pub spec fn depth(words: [u64], position: Int) -> Int {
  opaque

  claim -max(position, 0) <= result <= max(position, 0)

  if position <= 0 { return 0 }
  depth(words, position - 1) + if is_open(words, position - 1) { 1 } else { -1 }
}

// The lowest depth at the positions `start..end`.
pub spec fn lowest(words: [u64], start: Int, end: Int) -> Int {
  opaque

  decreases end - start
  claim result <= Int.max_value() and if end <= start { result == Int.max_value() }

  if end <= start { return Int.max_value() }
  min(lowest(words, start, end - 1), depth(words, end - 1))
}

// The highest depth at the positions `start..end`.
pub spec fn highest(words: [u64], start: Int, end: Int) -> Int {
  opaque

  decreases end - start
  claim result >= Int.min_value() and if end <= start { result == Int.min_value() }

  if end <= start { return Int.min_value() }
  max(highest(words, start, end - 1), depth(words, end - 1))
}

// How many of the positions `start..end` have a depth of at most `limit`.
pub spec fn low_count(words: [u64], start: Int, end: Int, limit: Int) -> Int {
  opaque

  decreases end - start
  claim 0 <= result <= max(end - start, 0)

  if end <= start { return 0 }
  low_count(words, start, end - 1, limit) + Int(depth(words, end - 1) <= limit)
}

// Of those positions, `found` has `number` before it. It's none if there aren't that many.
pub spec fn is_nth_low(
  words: [u64],
  start: Int,
  end: Int,
  limit: Int,
  number: Int,
  found: Int?,
) -> Bool {
  position = found else return low_count(words, start, end, limit) <= number
  start <= position < end
    and depth(words, position) <= limit
    and low_count(words, start, position, limit) == number
}

// The first position from `start` on whose depth is at most `limit` is `found`.
pub spec fn is_next(words: [u64], start: Int, limit: Int, found: Int) -> Bool {
  start <= found and depth(words, found) <= limit and lowest(words, start, found) > limit
}

// The last position up to and including `last` whose depth is at most `limit` is `found`.
pub spec fn is_previous(words: [u64], last: Int, limit: Int, found: Int) -> Bool {
  0 <= found <= last and depth(words, found) <= limit and lowest(words, found + 1, last + 1) > limit
}

// The number of opens before a position.
pub spec fn opens(words: [u64], position: Int) -> Int {
  opaque

  claim 0 <= result <= max(position, 0)

  if position <= 0 {
    0
  } else {
    opens(words, position - 1) + Int(is_open(words, position - 1))
  }
}

pub spec fn is_nth_open(words: [u64], number: Int, position: Int) -> Bool {
  position >= 0 and is_open(words, position) and opens(words, position) == number
}

// A leaf is an open that's followed at once by a close.
pub spec fn is_leaf(words: [u64], position: Int) -> Bool {
  is_open(words, position) and not is_open(words, position + 1)
}

// The number of leaves before a position.
pub spec fn leaves(words: [u64], position: Int) -> Int {
  opaque

  claim 0 <= result <= max(position, 0)

  if position <= 0 {
    0
  } else {
    leaves(words, position - 1) + Int(is_leaf(words, position - 1))
  }
}

pub spec fn is_nth_leaf(words: [u64], number: Int, position: Int) -> Bool {
  position >= 0 and leaves(words, position) == number and leaves(words, position + 1) == number + 1
}

// The first parenthesis opens a root, and the last of `size` closes it.
pub spec fn is_tree(words: [u64], size: Int) -> Bool {
  size > 0 and depth(words, size) == 0 and lowest(words, 1, size) > 0
}

// The same, of text that has only parentheses.
pub spec fn is_balanced(shape: [u8]) -> Bool {
  shape.size > 0
    and 2 * shape.count_of('(') == shape.size
    and every end in 1..shape.size { 2 * shape[..end].count_of('(') > end }
}

// No bit is set from `size` on.
pub spec fn ends_at(words: [u64], size: Int) -> Bool {
  opaque

  every position in size..64 * words.size { not is_open(words, position) }
}

// The words are a tree of `size` parentheses, and then closes. Those fill the pair of words that
// has the position after the tree, and one word more.
pub spec fn holds_tree(words: [u64], size: Int) -> Bool {
  opaque

  claim if result { size >= 2 and words.size == 2 * (size / 128 + 1) + 1 } by { step(words, 0) }

  is_tree(words, size) and ends_at(words, size) and words.size == 2 * (size / 128 + 1) + 1
}

// The number of parentheses in the tree that the words hold.
pub spec fn size_of(words: [u64]) -> Int {
  opaque

  claim result >= 0

  2 * opens(words, 64 * words.size)
}

pub spec fn is_tree_in(words: [u64]) -> Bool {
  holds_tree(words, size_of(words)) and words.size <= 1 << 48
}

// A node is given by the position of its open.
pub spec fn is_node(words: [u64], start: Int) -> Bool {
  is_tree_in(words) and is_open(words, start)
}

// Walks on to the first position from `start` whose depth is at most `limit`.
spec fn next_low(words: [u64], start: Int, limit: Int) -> Int {
  opaque

  decreases 64 * words.size - start

  if start >= 64 * words.size or depth(words, start) <= limit { return start }
  next_low(words, start + 1, limit)
}

// Walks back to the last position up to and including `last` whose depth is at most `limit`.
pub spec fn previous_low(words: [u64], last: Int, limit: Int) -> Int {
  opaque

  decreases last

  if last <= 0 or depth(words, last) <= limit { return max(last, 0) }
  previous_low(words, last - 1, limit)
}

// The position after a node's close, where the walk is first back at the depth that it started
// from.
pub spec fn end_of(words: [u64], start: Int) -> Int {
  opaque

  next_low(words, start + 1, depth(words, start))
}

// The innermost node that's open at a position.
pub spec fn enclosing(words: [u64], position: Int) -> Int {
  previous_low(words, position, depth(words, position) - 1)
}

// On its way from one node to a later one, a walk climbs no higher than this node's children.
pub spec fn meeting(words: [u64], left: Int, right: Int) -> Int {
  previous_low(words, left, lowest(words, left + 1, right + 1) - 1)
}

pub spec fn clade_size(words: [u64], start: Int) -> Int {
  leaves(words, end_of(words, start)) - leaves(words, start)
}

pub spec fn clade_text(words: [u64], start: Int) -> [u8] {
  end = end_of(words, start)
  if 0 <= start <= end { text(words, end)[start..] } else { [] }
}

pub spec fn height(words: [u64], start: Int) -> Int {
  highest(words, start, end_of(words, start)) - depth(words, start) - 1
}

// Before a node's close, the walk is one step below it just where a child opens.
pub spec fn child_count(words: [u64], start: Int) -> Int {
  low_count(words, start + 1, end_of(words, start) - 1, depth(words, start) + 1)
}

pub spec fn is_nth_child(words: [u64], start: Int, number: Int, found: Int?) -> Bool {
  is_nth_low(words, start + 1, end_of(words, start) - 1, depth(words, start) + 1, number, found)
}

// The node at `outer` is the one at `inner`, or is still open there.
pub spec fn contains(words: [u64], outer: Int, inner: Int) -> Bool {
  is_open(words, outer) and is_open(words, inner) and outer <= inner < end_of(words, outer)
}

pub spec fn is_parent(words: [u64], parent: Int, child: Int) -> Bool {
  contains(words, parent, child) and depth(words, child) == depth(words, parent) + 1
}

// How many of a node's children open before a position.
pub spec fn children_before(words: [u64], parent: Int, position: Int) -> Int {
  opaque

  claim result >= 0

  if position <= 0 { return 0 }
  children_before(words, parent, position - 1) + Int(is_parent(words, parent, position - 1))
}
