// The upper level of a shallow tree's index: the lowest depth in each *block* of 4,096 positions,
// and what a long search through those would find.
//
// A clade is *large* if a whole block is inside it. The clades over a block are those that are less
// deep than the block's lowest depth, so the blocks alone say where large clades start and end.
// They're numbered in preorder, which makes an ancestor's number less than its descendants'.

part proofs/large_clades

must only panic explicitly

import ./byte_depths { ByteDepths, window_words }
import ./heap { Footprint }
import ./leaves { Leaves }
import ./model
import ./word { Place }

pub const block_bits = 64 * window_words

// The table of ancestors is over *groups* of blocks, which makes it that many times smaller.
const group_blocks = 4

const no_clade = u32.max_value()

pub inline fn block_of(place: Place) -> Size { place.word / window_words }

// `end` is the position after the clade's close.
pub data Clade { start: u32, end: u32, parent: u32, species: u32 }

pub Clade is heap.Item { bytes = 4 * 4 }

// Returns the parent of the clade that has this number. It comes earlier, so a climb always ends.
inline fn Clade.parent_before(self, number: u32) -> u32 {
  require @parent < number

  @parent
}

// Tests both ends with one branch.
inline fn Clade.covers(self, left: Place, right: Place) -> Bool {
  claim result == (@start <= left.position() and right.position() < @end)

  ((left.position() - @start) | (Int(@end) - 1 - right.position())) >= 0
}

pub type LargeClades {
  pub readonly lows: List<u8>,     // For each block, and then a 0.
  pub readonly owners: List<u32>,  // The deepest clade over each block.
  pub readonly clades: List<Clade>,
  pub readonly heights: List<u8>,
  group_count: u32,

  // Row k has, for each group, the deepest clade over the 2^(k - 1) groups that start with it. Row
  // 0 is for no groups at all.
  ancestors: List<u32>,
} where owners.size == lows.size, heights.size == clades.size

// Returns none if there are more large clades than `max_count`.
pub simd fn LargeClades.of(
  words: [u64],
  size: Size,
  depths: ByteDepths,
  leaves: Leaves,
  max_count: Size,
) -> LargeClades? {
  proved require depths.describes(words)
    and leaves.describes(words)
    and size == model.size_of(words)
  claim if result is some(large) { large.describes(words) }

  proof outer_blocks(words)
  block_count = size / block_bits + 1
  var lows = List.filled(block_count + 1, u8(0)), count = 0
  for block in 0..block_count {
    lows[block] = depths.lowest_in_window(words, block * window_words)
  }

  for block in 0..block_count { count += lows[block + 1].saturating_sub(lows[block]) }
  if count > max_count { return none }

  var walk = Walk {}, owners = List.filled(lows.size, no_clade)
  walk.clades.reserve_exact(count)
  walk.heights.reserve_exact(count)

  for block in 1..block_count {
    invariant walk.is_past(words, block - 1) and are_owners(words, walk.clades, owners, block)

    if lows[block] < lows[block - 1] {
      walk.leave_clades(words, depths, leaves, block, lows[block - 1], lows[block])
    } else {
      walk.enter_clades(words, depths, block, lows[block - 1], lows[block])
    }

    owners[block] = walk.current
  }

  group_count = u32(block_count / group_blocks + 1)
  ancestors = ancestor_table(owners, group_count)
  large = LargeClades {
    lows,
    owners,
    clades: walk.clades,
    heights: walk.heights,
    group_count,
    ancestors,
  }

  large
}

// Goes from each start or end of a large clade to the next. Until it leaves a clade, that clade's
// height is the highest depth that it has seen there.
type Walk {
  place: Place = Place.at(0),
  current: u32 = no_clade,
  clades: List<Clade> = [],
  heights: List<u8> = [],
}

// Leaves the clades that are over the block before this one, and not over this one.
inline fn Walk.leave_clades(
  edit self,
  words: [u64],
  depths: ByteDepths,
  leaves: Leaves,
  block: Size,
  low_before: u8,
  low: u8,
) {
  spec first = block * block_bits

  proved require depths.describes(words) and leaves.describes(words)
  proved require 0 < first <= model.size_of(words) and @is_past(words, block - 1)
  proved require low == block_low(words, block) < low_before == block_low(words, block - 1)
  claim @is_past(words, block) and keeps_starts(old @clades, @clades)

  proof in_block(words, block - 1, first - 1, low_before - 1)

  edge = Place.at(block * block_bits - 1)
  for depth in reverse Int(low)..Int(low_before) {
    invariant is_deepest(words, @clades, @current, first - 1, depth)
    invariant @place.position() < first + block_bits
      and model.depth(words, @place.position()) <= depth

    end = depths.next_at_most(words, edge, u8(depth))
    proof ends_in_block(words, block, depth, end.position())

    @leave(words, depths, leaves, end, u8(depth))
  }

  proof across_edge(words, block, low)
}

// Enters the clades that are over this block, and not over the one before.
inline fn Walk.enter_clades(
  edit self,
  words: [u64],
  depths: ByteDepths,
  block: Size,
  low_before: u8,
  low: u8,
) {
  spec first = block * block_bits

  proved require depths.describes(words)
    and 0 < first <= model.size_of(words)
    and @is_past(words, block - 1)
  proved require low == block_low(words, block) >= low_before == block_low(words, block - 1)
  claim @is_past(words, block) and keeps_starts(old @clades, @clades)

  proof {
    in_block(words, block - 1, first - 1, low_before - 1)
    across_edge(words, block, low_before)
  }

  edge = Place.at(block * block_bits - 1)
  for depth in Int(low_before)..Int(low) {
    invariant is_deepest(words, @clades, @current, first, depth)
    invariant depth == low_before or @current == @clades.size - 1

    proof starts_before_block(words, block, depth, @place.position())
    start = depths.recent_at_most(words, edge, u8(depth)) else never
    proof model.previous_low_is(words, first - 1, depth, start.position())
    @enter(words, depths, start)
  }
}

fn Walk.enter(edit self, words: [u64], depths: ByteDepths, start: Place) {
  proved require depths.describes(words)
    and @is_sound(words)
    and model.is_open(words, start.position())
  proved require @place.position() <= start.position() and @can_enter(words, start.position())
  claim @is_sound(words) and keeps_starts(old @clades, @clades) and @place == start
  claim @current == @clades.size - 1 and @clades[@current].start == start.position()

  highest = depths.highest(words, @place, start)
  if @current != no_clade { @heights[@current] = max(@heights[@current], highest) }
  @clades.push(Clade { start: u32(start.position()), end: 0, parent: @current, species: 0 })
  @heights.push(0)
  (@place, @current) = (start, u32(@clades.size - 1))
  proof entering(old self, self, words)
}

fn Walk.leave(edit self, words: [u64], depths: ByteDepths, leaves: Leaves, end: Place, depth: u8) {
  proved require depths.describes(words) and leaves.describes(words) and @is_sound(words)
  proved require @current < @clades.size and depth == model.depth(words, @clades[@current].start)
  proved require end.position() == model.end_of(words, @clades[@current].start)
  claim @is_sound(words) and keeps_starts(old @clades, @clades) and @place == end
  claim @current == (old @clades)[old @current].parent

  spec start = @clades[@current].start
  proof {
    model.node(words, start)
    model.node_peak(words, start)
    model.highest_join(words, start + 1, @place.position() + 1, end.position() + 1)
  }

  highest = max(@heights[@current], depths.highest(words, @place, end))
  @heights[@current] = highest - depth - 1

  edit clade = @clades[@current]
  clade.end = u32(end.position())
  clade.species = u32(leaves.before(words, end) - leaves.before(words, Place.at(clade.start)))

  (@place, @current) = (end, clade.parent)
  if @current != no_clade { @heights[@current] = max(@heights[@current], highest) }
  proof leaving(old self, self, words)
}

// Of the owners of neighboring blocks, the one with the least number is over them all.
fn ancestor_table(owners: [u32], group_count: u32) -> List<u32> {
  require 0 < group_count < 1 << 20, (group_count - 1) * group_blocks <= owners.size
  claim is_ancestor_table(owners, group_count, result)

  rows = u64(group_count).bit_width() + 1
  var table = List.filled(rows * group_count, no_clade)
  for group in 0..Int(group_count) - 1 {
    entry = owners.chunk(group, group_blocks).min() else no_clade
    table[group_count + group] = entry
  }

  for row in 2..rows {
    (below, half) = ((row - 1) * group_count, 1 << (row - 2))
    for group in 0..group_count - half {
      (early, late) = (table[below + group], table[below + group + half])
      proof {
        table_entry(owners, group_count, rows, row - 1, group, early)
        table_entry(owners, group_count, rows, row - 1, group + half, late)
        table_entry(owners, group_count, rows, row, group, min(early, late))
      }

      table[row * group_count + group] = min(early, late)
    }
  }

  table
}

pub inline fn LargeClades.footprint(self) -> Footprint {
  heap.footprint(@lows)
    .plus(heap.footprint(@owners))
    .plus(heap.footprint(@clades))
    .plus(heap.footprint(@heights))
    .plus(heap.footprint(@ancestors))
}

pub fn LargeClades.pad_short_lists(edit self) {
  claim identical(self, old self)

  heap.pad(edit @lows)
  heap.pad(edit @owners)
  heap.pad(edit @clades)
  heap.pad(edit @heights)
  heap.pad(edit @ancestors)
}

// Returns the number of the clade that starts at this place and depth, if it's a large one.
pub inline fn LargeClades.find(self, words: [u64], start: Place, depth: u8) -> Int? {
  spec position = start.position()

  proved require @describes(words)
    and model.is_open(words, position)
    and depth == model.depth(words, position)
  claim if result is some(number) {
    0 <= number < @clades.size
      and @clades[number].start == position
      and is_finished(words, @clades[number], @heights[number])
  } else {
    model.end_of(words, position) < position + 2 * block_bits
  }

  next = block_of(start) + 1
  proof ends_soon(words, position)

  if depth >= @lows[next] { return none }

  number = @started_before(next, depth)
  proof {
    in_block(words, next - 1, position, 0)
    numbered_in_turn(self, words, next, depth)
  }

  if @clades[number].start == start.position() { number } else { none }
}

// Returns the number of the clade of this depth that's over a block, and starts in the one before.
// The large clades that start there are each inside the last, and end with this block's owner.
inline fn LargeClades.started_before(self, block: Int, depth: u8) -> Int {
  proved require 0 <= block < @lows.size

  Int(@owners[block]) - (Int(@lows[block]) - 1 - depth)
}

// Returns the clade of this depth that's over a block.
pub inline fn LargeClades.over(self, words: [u64], block: Int, depth: u8) -> Clade {
  require depth < @lows[block]
  proved require @describes(words)
  claim result.start == start_over(words, block, depth)
    and result.end == model.end_of(words, result.start)

  spec first = block * block_bits
  proof {
    low_of_block(self, words, block)
    in_block(words, block, first, 0)
  }

  // A search of a node's children skips each large one at its first block, so that mustn't climb.
  if @lows[block - 1] <= depth {
    proof numbered_in_turn(self, words, block, depth)
    return @clades[@started_before(block, depth)]
  }

  var number = @owners[block]
  for level in reverse Int(depth) + 1..Int(@lows[block]) {
    invariant number < @clades.size and @clades[number].start == start_over(words, block, level - 1)

    proof model.ancestor(words, first, level)

    number = @clades[number].parent
  }

  @clades[number]
}

// Returns the start of the deepest clade that has both places, which have a block between them.
pub inline fn LargeClades.common_ancestor(self, words: [u64], left: Place, right: Place) -> Place {
  spec from = left.position()
  spec to = right.position()
  spec meeting = model.meeting(words, from, to)

  proved require @describes(words) and model.is_open(words, from) and model.is_open(words, to)
  proved require block_of(right) - block_of(left) >= 2
  claim result.position() == meeting

  // This clade is over most of the way. The rest seldom goes lower, unless the way is short.
  var number = @owner_between(words, left, right)
  var clade = @clades[number]
  proof {
    model.meeting_has_both(words, from, to)
    listed(self, words, number)
  }

  while not clade.covers(left, right) {
    invariant number < @clades.size
      and clade == @clades[number]
      and clade.end == model.end_of(words, clade.start)
    invariant meeting <= clade.start < model.end_of(words, meeting)
    decreases number

    proof model.inside(words, meeting, clade.start)

    number = clade.parent_before(number)
    clade = @clades[number]
  }

  proof model.meeting_is_innermost(words, from, to, clade.start)

  Place.at(clade.start)
}

// Returns the least of the owners of most of the blocks that are between two places.
inline fn LargeClades.owner_between(self, words: [u64], left: Place, right: Place) -> u32 {
  spec from = left.position()
  spec to = right.position()
  spec meeting = model.meeting(words, from, to)

  proved require @describes(words) and model.is_open(words, from) and model.is_open(words, to)
  proved require block_of(right) - block_of(left) >= 2
  claim result < @clades.size and meeting <= @clades[result].start < model.end_of(words, meeting)

  end_group = block_of(right) / group_blocks
  first_group = min(block_of(left) / group_blocks + 1, end_group)
  row = u64(end_group - first_group).bit_width()
  proof {
    has_table(self, words, row, first_group)
    has_table(self, words, row, end_group - row_groups(row))
  }

  from_first = @ancestors[row * @group_count + first_group]
  to_last = @ancestors[row * @group_count + end_group - ((1 << row) >> 1)]
  beside_ends = min(@owners[block_of(left) + 1], @owners[block_of(right) - 1])
  prove every block in block_of(left) + 1..block_of(right) {
    @owners[block] < min(@clades.size, no_clade)
      and meeting <= @clades[@owners[block]].start < model.end_of(words, meeting)
  } by {
    owner_is_inside(self, words, from, to, block)
  }

  min(beside_ends, min(from_first, to_last))
}
