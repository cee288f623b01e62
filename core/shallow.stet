// The index of a tree that's under about 190 deep, as trees of life are. It keeps the lowest depth
// in each word and block, and the highest in each large clade. A small clade is searched in the
// words' depths, and a large one is looked up.
//
// Each method takes the words that the index was made from. A node is given by the place of its
// open.

part proofs/shallow

must only panic explicitly

import ./byte_depths { ByteDepths, window_words }
import ./heap { Footprint }
import ./large_clades { LargeClades, block_bits, block_of }
import ./leaves { Leaves }
import ./model
import ./parens
import ./word { Place }

// More large clades than this for each block can't fit in three bits per node, so they aren't
// listed.
const max_clades_per_block = 3
const spare_clades = 16

// A clade has a milestone at each block that it owns, unless fewer children than this have opened
// since its last. So a search reads at most that many words, and then two blocks.
const min_children_per_milestone = 16

// Stepping over this many children is quicker than counting them.
const max_steps = 3

pub type ShallowIndex {
  depths: ByteDepths,
  large: LargeClades,
  milestones: List<Milestone>,  // Sorted by `start`, and then by `position`.
}

// The clade at `start` has this many `children` that open before `position`.
type Milestone { start: u32, position: u32, children: u32 }

Milestone is heap.Item { bytes = 3 * 4 }

// Returns none if the tree isn't of a shape that this index can hold.
pub fn ShallowIndex.of(words: [u64], size: Size, leaves: Leaves) -> ShallowIndex? {
  proved require model.holds_tree(words, size) and leaves.describes(words)
  claim if result is some(index) { index.describes(words) }

  proof model.padded_tree(words, size)
  depths = try ByteDepths.of(words, size)
  max_clades = size / block_bits * max_clades_per_block + spare_clades
  large = try LargeClades.of(words, size, depths, leaves, max_clades)
  var index = ShallowIndex { depths, large, milestones: [] }
  index.milestones = index.find_milestones(words)
  index
}

fn ShallowIndex.find_milestones(self, words: [u64]) -> List<Milestone> {
  proved require @describes(words)
  claim are_right(words, result)

  prove every number, clade in @large.clades {
    clade.start + 1 < model.end_of(words, clade.start) < 1 << 32
  } by {
    large_clades.listed(@large, words, number)
  }

  var latest = List<Milestone>()
  latest.reserve_exact(@large.clades.size)
  for number, clade in @large.clades {
    invariant latest.size == number

    latest.push(Milestone.at_start(clade.start))
  }

  var milestones = List<Milestone>()
  for block, owner in @large.owners {
    invariant every number, milestone in latest {
      milestone.is_right(words)
        and milestone.start == @large.clades[number].start
        and milestone.position <= max(milestone.start + 1, block * block_bits)
    }

    invariant every milestone in milestones { milestone.is_right(words) }

    if @large.lows[block] == 0 { continue }
    proof owner_of_block(self, words, block)
    last = latest[owner]
    edge = block * block_bits
    children = last.children + @count_children(words, last.position, edge, @large.lows[block])
    if children - last.children < min_children_per_milestone { continue }

    next = Milestone { start: last.start, position: u32(edge), children: u32(children) }
    latest[owner] = next
    milestones.push(next)
  }

  milestones.sort_by_int(milestone => milestone.start)
  milestones.shrink_to_fit()
  milestones
}

fn Milestone.at_start(start: Size) -> Milestone {
  require start < u32.max_value()

  Milestone { start: u32(start), position: u32(start + 1), children: 0 }
}

pub inline fn ShallowIndex.footprint(self) -> Footprint {
  @depths.footprint().plus(@large.footprint()).plus(heap.footprint(@milestones))
}

pub fn ShallowIndex.pad_short_lists(edit self) {
  claim identical(self, old self)

  @depths.pad_short_lists()
  @large.pad_short_lists()
  heap.pad(edit @milestones)
}

pub inline fn ShallowIndex.depth(self, words: [u64], place: Place) -> u8 {
  proved require @describes(words) and place.position() <= model.size_of(words)
  claim result == model.depth(words, place.position()) and result < 255

  @depths.at(words, place)
}

pub simd fn ShallowIndex.nth_open(self, words: [u64], number: Size) -> Place {
  proved require @describes(words) and number < model.size_of(words) / 2
  claim model.is_nth_open(words, number, result.position())

  @depths.nth_open(words, number)
}

// Returns the place after the node's close.
pub simd fn ShallowIndex.end(self, words: [u64], start: Place) -> Place {
  proved require @describes(words) and model.is_open(words, start.position())
  claim result.position() == model.end_of(words, start.position())

  depth = @depth(words, start)
  if @large.find(words, start, depth) is some(number) { return Place.at(@large.clades[number].end) }
  @search_for_end(words, start, depth)
}

inline fn ShallowIndex.search_for_end(self, words: [u64], start: Place, depth: u8) -> Place {
  proved require @describes(words) and model.is_open(words, start.position())
  proved require depth == model.depth(words, start.position()) and depth < 255
  claim result.position() == model.end_of(words, start.position())

  proof model.node(words, start.position())
  end = @depths.next_at_most(words, start, depth)
  proof model.end_is(words, start.position(), end.position())
  end
}

pub simd fn ShallowIndex.clade_size(self, words: [u64], leaves: Leaves, start: Place) -> Size {
  proved require @describes(words) and model.is_open(words, start.position())
  proved require leaves.describes(words)
  claim result == model.clade_size(words, start.position())

  depth = @depth(words, start)
  if @large.find(words, start, depth) is some(number) { return @large.clades[number].species }
  leaves.between_nearby(words, start, @search_for_end(words, start, depth))
}

// Returns the start of the innermost node that's open at a place.
pub simd fn ShallowIndex.enclosing(self, words: [u64], place: Place) -> Place {
  proved require @describes(words) and 0 < place.position() < model.size_of(words)
  claim result.position() == model.enclosing(words, place.position())

  proof model.in_tree(words, model.size_of(words), place.position())
  @ancestor(words, place, @depth(words, place) - 1)
}

// Returns the start of the node of this depth that starts at a place, or is open there.
inline fn ShallowIndex.ancestor(self, words: [u64], place: Place, depth: u8) -> Place {
  spec position = place.position()

  proved require @describes(words) and position <= model.size_of(words) and depth < 255
  claim result.position() == model.previous_low(words, position, depth)

  if @depths.recent_at_most(words, place, depth) is some(start) {
    proof model.previous_low_is(words, position, depth, start.position())
    return start
  }

  // It starts before this block. So it's over the block before, or it starts in that one.
  block = block_of(place) - 1
  reach = Place { word: place.word - window_words, offset: 0 }
  proof {
    model.lowest_within(words, reach.position(), position + 1, reach.position() + 1, position + 1)
    model.same_previous_low(words, reach.position(), position, depth)
    large_clades.low_of_block(@large, words, block)
    large_clades.in_block(words, block, reach.position(), depth)
  }

  if depth < @large.lows[block] { return Place.at(@large.over(words, block, depth).start) }

  proof {
    model.lowest_join(words, reach.position() - block_bits, reach.position() + 1, position + 1)
    model.lowest_within(
      words,
      reach.position() - block_bits,
      position + 1,
      block * block_bits,
      (block + 1) * block_bits,
    )
  }

  start = @depths.recent_at_most(words, reach, depth) else never
  proof model.previous_low_is(words, reach.position(), depth, start.position())
  start
}

// The two nodes are different, and may come in either order.
pub inline fn ShallowIndex.common_ancestor(self, words: [u64], a: Place, b: Place) -> Place {
  spec from = min(a.position(), b.position())
  spec to = max(a.position(), b.position())

  proved require @describes(words)
    and model.is_open(words, from)
    and model.is_open(words, to)
    and from < to
  claim result.position() == model.meeting(words, from, to)

  is_in_order = a.position() < b.position()
  left = Place { word: min(a.word, b.word), offset: if is_in_order { a.offset } else { b.offset } }
  right = Place { word: max(a.word, b.word), offset: if is_in_order { b.offset } else { a.offset } }
  if block_of(right) - block_of(left) >= 2 { return @large.common_ancestor(words, left, right) }
  @nearby_common_ancestor(words, left, right)
}

// On its way from one node to the other, a walk climbs no higher than the ancestor's children.
simd fn ShallowIndex.nearby_common_ancestor(
  self,
  words: [u64],
  left: Place,
  right: Place,
) -> Place {
  spec from = left.position()
  spec to = right.position()

  proved require @describes(words) and model.is_open(words, from) and model.is_open(words, to)
  proved require from < to and block_of(right) - block_of(left) < 2
  claim result.position() == model.meeting(words, from, to)

  proof {
    model.node(words, to)
    model.meeting_has_both(words, from, to)
  }

  @ancestor(words, left, @depths.lowest(words, left, right) - 1)
}

pub simd fn ShallowIndex.height(self, words: [u64], start: Place) -> Size {
  proved require @describes(words) and model.is_open(words, start.position())
  claim result == model.height(words, start.position())

  proof model.node_peak(words, start.position())

  depth = @depth(words, start)
  if @large.find(words, start, depth) is some(number) { return @large.heights[number] }
  @depths.highest(words, start, @search_for_end(words, start, depth)) - depth - 1
}

pub simd fn ShallowIndex.child_count(self, words: [u64], start: Place) -> Size {
  proved require @describes(words) and model.is_open(words, start.position())
  claim result == model.child_count(words, start.position())

  proof model.node(words, start.position())
  from = @last_milestone(words, start.position(), u32.max_value())
  close = @end(words, start).position() - 1
  depth = @depth(words, start) + 1
  from.children + @count_children(words, from.position, close, depth)
}

pub simd fn ShallowIndex.child(self, words: [u64], start: Place, number: Size) -> Place? {
  proved require @describes(words) and model.is_open(words, start.position())
  claim model.is_nth_child(words, start.position(), number, word.position_of(result))

  proof model.node(words, start.position())
  if number <= max_steps {
    return Place.at(try @step_to_child(words, start.position(), number))
  }

  from = @last_milestone(words, start.position(), number)
  close = @end(words, start).position() - 1
  depth = @depth(words, start) + 1
  var left: Size = number - from.children
  child = @skip_children(words, from.position, close, depth, edit left)
  Place.at(try child)
}

inline fn ShallowIndex.step_to_child(self, words: [u64], start: Size, number: Size) -> Size? {
  proved require @describes(words) and model.is_open(words, start)
  claim model.is_nth_child(words, start, number, result)

  spec depth = model.depth(words, start) + 1
  proof model.node(words, start)
  var position = start + 1
  for passed in 0..number {
    invariant model.low_count(words, start + 1, position, depth) == passed

    proof model.child_step(words, start, position)
    if not parens.is_open_at(words, position) { return none }
    position = @end(words, Place.at(position)).position()
  }

  proof model.child_step(words, start, position)
  if parens.is_open_at(words, position) { position } else { none }
}

// Returns a node's last milestone that has at most this many children before it.
fn ShallowIndex.last_milestone(self, words: [u64], start: Size, children: Size) -> Milestone {
  proved require @describes(words) and model.is_open(words, start)
  claim result.is_right(words) and result.start == start and result.children <= children

  after = @milestones.partition_point(
    milestone => (milestone.start < start)
      | ((milestone.start == start) & (milestone.children <= children))
  )
  if after > 0 and @milestones[after - 1].start == start { return @milestones[after - 1] }
  Milestone.at_start(start)
}

// Returns how many children of a node open at the positions `from..end`. They have this depth.
fn ShallowIndex.count_children(self, words: [u64], from: Size, end: Size, depth: u8) -> Size {
  proved require @describes(words) and from <= end <= model.size_of(words)
  claim result == model.low_count(words, from, end, depth)

  var left: Size = end
  _ = @skip_children(words, from, end, depth, edit left)
  end - left
}

// Of those children, returns the one that has `left` others before it. If there aren't that many,
// it takes their count off `left`.
simd fn ShallowIndex.skip_children(
  self,
  words: [u64],
  from: Size,
  end: Size,
  depth: u8,
  edit left: Size,
) -> Size? {
  proved require @describes(words) and from <= end <= model.size_of(words)
  claim model.is_nth_low(words, from, end, depth, old left, result)
  claim if result is none { left == old left - model.low_count(words, from, end, depth) }

  var first = from
  while first < end {
    invariant from <= first
      and left == old left - model.low_count(words, from, min(first, end), depth)
    decreases end - first

    block = first / block_bits
    if depth < @large.lows[block] {
      proof over_block(words, from, first, end, depth)
      skipped: word.Distance = @large.over(words, block, depth).end - first
      first += skipped
      continue
    }

    last = min(end, (block + 1) * block_bits) - 1
    child = @depths.skip_at_most(words, first, last, depth, edit left)
    proof model.low_count_join(words, from, first, child else last + 1, depth)
    if child is not none { return child }
    first = last + 1
  }

  none
}
