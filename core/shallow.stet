// The index of a tree that's under about 190 deep, as trees of life are. It keeps the lowest depth
// in each word and block, and the highest in each large clade. A small clade is searched in the
// words' depths, and a large one is looked up.
//
// Each method takes the words that the index was made from. A node is given by the place of its
// open.

import ./byte_depths { ByteDepths, window_words }
import ./large_clades { LargeClades, block_bits, block_of }
import ./leaves { Leaves }
import ./parens
import ./word { Place }

// More large clades than this for each block can't fit in three bits per node, so they aren't
// listed.
const max_clades_per_block = 3
const spare_clades = 16

// A clade that owns more blocks than this has a milestone in each of the rest.
const blocks_without_milestones = 4

// Stepping over this many children is quicker than counting them.
const max_steps = 3

pub type ShallowIndex {
  depths: ByteDepths,
  large: LargeClades,
  milestones: List<Milestone>,  // Sorted by `start`, and then by `position`.
}

// The clade at `start` has this many `children` that open before `position`.
type Milestone { start: u32, position: u32, children: u32 }

// Returns none if the tree isn't of a shape that this index can hold.
pub fn ShallowIndex.of(words: [u64], size: Size, leaves: Leaves) -> ShallowIndex? {
  depths = try ByteDepths.of(words, size)
  max_clades = size / block_bits * max_clades_per_block + spare_clades
  large = try LargeClades.of(words, size, depths, leaves, max_clades)
  var index = ShallowIndex { depths, large, milestones: [] }
  index.milestones = index.find_milestones(words)
  index
}

fn ShallowIndex.find_milestones(self, words: [u64]) -> List<Milestone> {
  var latest = @large.clades.map(clade => Milestone.at_start(clade.start))
  var owned = List.filled(latest.size, 0), milestones = List<Milestone>()
  for block, owner in @large.owners {
    if @large.lows[block] == 0 { continue }
    owned[owner] += 1
    if owned[owner] <= blocks_without_milestones { continue }

    edit milestone = latest[owner]
    edge = block * block_bits
    milestone.children += u32(@count_children(words, milestone.position, edge, @large.lows[block]))
    milestone.position = u32(edge)
    milestones.push(milestone)
  }

  milestones.sort_by_int(milestone => milestone.start)
  milestones.shrink_to_fit()
  milestones
}

fn Milestone.at_start(start: Size) -> Milestone {
  Milestone { start: u32(start), position: u32(start + 1), children: 0 }
}

// Returns the bytes that the index has on the heap.
pub fn ShallowIndex.memory_size(self) -> Size {
  @depths.memory_size() + @large.memory_size() + 12 * @milestones.size
}

pub inline fn ShallowIndex.depth(self, words: [u64], place: Place) -> u8 {
  @depths.at(words, place)
}

pub simd fn ShallowIndex.nth_open(self, words: [u64], number: Size) -> Place {
  @depths.nth_open(words, number)
}

// Returns the place after the node's close.
pub simd fn ShallowIndex.end(self, words: [u64], start: Place) -> Place {
  depth = @depth(words, start)
  if @large.find(words, start, depth) is some(number) { return Place.at(@large.clades[number].end) }
  @depths.next_at_most(words, start, depth)
}

pub simd fn ShallowIndex.clade_size(self, words: [u64], leaves: Leaves, start: Place) -> Size {
  depth = @depth(words, start)
  if @large.find(words, start, depth) is some(number) { return @large.clades[number].species }
  leaves.between_nearby(words, start, @depths.next_at_most(words, start, depth))
}

// Returns the start of the innermost node that's open at a place.
pub simd fn ShallowIndex.enclosing(self, words: [u64], place: Place) -> Place {
  @ancestor(words, place, @depth(words, place) - 1)
}

// Returns the start of the node of this depth that starts at a place, or is open there.
inline fn ShallowIndex.ancestor(self, words: [u64], place: Place, depth: u8) -> Place {
  if @depths.recent_at_most(words, place, depth) is some(start) { return start }

  // It starts before this block. So it's over the block before, or it starts in that one.
  block = block_of(place) - 1
  if depth < @large.lows[block] { return Place.at(@large.over(words, block, depth).start) }
  @depths.recent_at_most(words, Place { word: place.word - window_words, offset: 0 }, depth)
    else panic("the block before is that low")
}

// The two nodes are different, and may come in either order.
pub inline fn ShallowIndex.common_ancestor(self, words: [u64], a: Place, b: Place) -> Place {
  is_in_order = a.position() < b.position()
  left = Place { word: min(a.word, b.word), offset: if is_in_order { a.offset } else { b.offset } }
  right = Place { word: max(a.word, b.word), offset: if is_in_order { b.offset } else { a.offset } }
  if block_of(right) - block_of(left) >= 2 { return @large.common_ancestor(words, left, right) }
  @nearby_common_ancestor(words, left, right)
}

// On its way from one node to the other, a walk climbs no higher than the ancestor's children.
simd fn ShallowIndex.nearby_common_ancestor(
  self,
  words: [u64],
  left: Place,
  right: Place,
) -> Place {
  @ancestor(words, left, @depths.lowest(words, left, right) - 1)
}

pub simd fn ShallowIndex.height(self, words: [u64], start: Place) -> Size {
  depth = @depth(words, start)
  if @large.find(words, start, depth) is some(number) { return @large.heights[number] }
  @depths.highest(words, start, @depths.next_at_most(words, start, depth)) - depth - 1
}

pub simd fn ShallowIndex.child_count(self, words: [u64], start: Place) -> Size {
  from = @last_milestone(start.position(), u32.max_value())
  close = @end(words, start).position() - 1
  from.children + @count_children(words, from.position, close, @depth(words, start) + 1)
}

pub simd fn ShallowIndex.child(self, words: [u64], start: Place, number: Size) -> Size? {
  if number <= max_steps {
    var position = start.position() + 1
    for _ in 0..number {
      if not parens.is_open_at(words, position) { return none }
      position = @end(words, Place.at(position)).position()
    }

    return if parens.is_open_at(words, position) { position } else { none }
  }

  from = @last_milestone(start.position(), number)
  close = @end(words, start).position() - 1
  var left: Size = number - from.children
  @skip_children(words, from.position, close, @depth(words, start) + 1, edit left)
}

// Returns a node's last milestone that has at most this many children before it.
fn ShallowIndex.last_milestone(self, start: Size, children: Size) -> Milestone {
  after = @milestones.partition_point(
    milestone => (milestone.start < start)
      | ((milestone.start == start) & (milestone.children <= children))
  )
  if after > 0 and @milestones[after - 1].start == start { return @milestones[after - 1] }
  Milestone.at_start(start)
}

// Returns how many children of a node open at the positions `from..end`. They have this depth.
fn ShallowIndex.count_children(self, words: [u64], from: Size, end: Size, depth: u8) -> Size {
  var left: Size = end
  _ = @skip_children(words, from, end, depth, edit left)
  end - left
}

// Of those children, returns the one that has `left` others before it. If there aren't that many,
// it takes their count off `left`.
simd fn ShallowIndex.skip_children(
  self,
  words: [u64],
  from: Size,
  end: Size,
  depth: u8,
  edit left: Size,
) -> Size? {
  var first = from
  while first < end {
    block = first / block_bits
    if depth < @large.lows[block] {
      first = @large.over(words, block, depth).end
      continue
    }

    last = min(end, (block + 1) * block_bits) - 1
    if @depths.skip_at_most(words, first, last, depth, edit left) is some(child) { return child }
    first = last + 1
  }

  none
}
