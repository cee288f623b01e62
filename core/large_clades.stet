// The upper level of a shallow tree's index: the lowest depth in each *block* of 4,096 positions,
// and what a long search through those would find.
//
// A clade is *large* if a whole block is inside it. The clades over a block are those that are less
// deep than the block's lowest depth, so the blocks alone say where large clades start and end.
// They're numbered in preorder, which makes an ancestor's number less than its descendants'.

import ./byte_depths { ByteDepths, window_words }
import ./leaves { Leaves }
import ./word { Place }

pub const block_bits = 64 * window_words

// The table of ancestors is over *groups* of blocks, which makes it that many times smaller.
const group_blocks = 4

const no_clade = u32.max_value()

pub inline fn block_of(place: Place) -> Size { place.word / window_words }

// `end` is the position after the clade's close.
pub data Clade { start: u32, end: u32, parent: u32, species: u32 }

pub type LargeClades {
  pub readonly lows: List<u8>,     // For each block, and then a 0.
  pub readonly owners: List<u32>,  // The deepest clade over each block.
  pub readonly clades: List<Clade>,
  pub readonly heights: List<u8>,
  group_count: u32,

  // Row k has, for each group, the deepest clade over the 2^(k - 1) groups that start with it. Row
  // 0 is for no groups at all.
  ancestors: List<u32>,
} where owners.size == lows.size, heights.size == clades.size

// Returns none if there are more large clades than `max_count`.
pub simd fn LargeClades.of(
  words: [u64],
  size: Size,
  depths: ByteDepths,
  leaves: Leaves,
  max_count: Size,
) -> LargeClades? {
  block_count = size / block_bits + 1
  var lows = List.filled(block_count + 1, u8(0)), count = 0
  for block in 0..block_count {
    lows[block] = depths.lowest_in_window(words, block * window_words)
  }

  for block in 0..block_count { count += lows[block + 1].saturating_sub(lows[block]) }
  if count > max_count { return none }

  var walk = Walk {}, owners = List.filled(lows.size, no_clade)
  walk.clades.reserve_exact(count)
  walk.heights.reserve_exact(count)
  for block in 1..block_count {
    edge = Place.at(block * block_bits - 1)
    for depth in reverse lows[block]..lows[block - 1] {
      walk.move_to(words, depths, depths.next_at_most(words, edge, u8(depth)))
      walk.leave(words, leaves, u8(depth))
    }

    for depth in lows[block - 1]..lows[block] {
      start =
        depths.recent_at_most(words, edge, u8(depth)) else panic("the block before is that low")
      walk.move_to(words, depths, start)
      walk.enter()
    }

    owners[block] = walk.current
  }

  group_count = block_count / group_blocks + 1
  ancestors = ancestor_table(owners, group_count)
  LargeClades {
    lows,
    owners,
    clades: walk.clades,
    heights: walk.heights,
    group_count: u32(group_count),
    ancestors,
  }
}

// Goes from each start or end of a large clade to the next. Until it leaves a clade, that clade's
// height is the highest depth that it has seen there.
type Walk {
  place: Place = Place.at(0),
  current: u32 = no_clade,
  clades: List<Clade> = [],
  heights: List<u8> = [],
}

fn Walk.move_to(edit self, words: [u64], depths: ByteDepths, place: Place) {
  @include_depth(depths.highest(words, @place, place))
  @place = place
}

fn Walk.include_depth(edit self, depth: u8) {
  if @current != no_clade { @heights[@current] = max(@heights[@current], depth) }
}

fn Walk.enter(edit self) {
  @clades.push(Clade { start: u32(@place.position()), end: 0, parent: @current, species: 0 })
  @heights.push(0)
  @current = u32(@clades.size - 1)
}

fn Walk.leave(edit self, words: [u64], leaves: Leaves, depth: u8) {
  edit clade = @clades[@current]
  clade.end = u32(@place.position())
  clade.species = u32(leaves.before(words, @place) - leaves.before(words, Place.at(clade.start)))

  highest = @heights[@current]
  @heights[@current] = highest - depth - 1
  @current = clade.parent
  @include_depth(highest)
}

// Of the owners of neighboring blocks, the one with the least number is over them all.
fn ancestor_table(owners: [u32], group_count: Size) -> List<u32> {
  rows = u64(group_count).bit_width() + 1
  var table = List.filled(rows * group_count, no_clade)
  for group in 0..group_count - 1 {
    table[group_count + group] = owners.chunk(group, group_blocks).min() else no_clade
  }

  for row in 2..rows {
    (below, half) = ((row - 1) * group_count, 1 << (row - 2))
    for group in 0..group_count - half {
      table[row * group_count + group] = min(table[below + group], table[below + group + half])
    }
  }

  table
}

pub fn LargeClades.memory_size(self) -> Size {
  (1 + 4) * @lows.size + (16 + 1) * @clades.size + 4 * @ancestors.size
}

// Returns the number of the clade that starts at this position and depth, if it's a large one.
pub inline fn LargeClades.find(self, start: Place, depth: u8) -> Int? {
  next = block_of(start) + 1
  if depth >= @lows[next] { return none }

  // The large clades that start in a block are each inside the last, and end with the next's owner.
  number = Int(@owners[next]) - (Int(@lows[next]) - 1 - depth)
  if @clades[number].start == start.position() { number } else { none }
}

// Returns the clade of this depth that's over a block.
pub inline fn LargeClades.over(self, block: Int, depth: u8) -> Clade {
  require depth < @lows[block]

  var number = @owners[block]
  for _ in depth + 1..@lows[block] { number = @clades[number].parent }
  @clades[number]
}

// Returns the start of the deepest clade that has both places, which have a block between them.
pub inline fn LargeClades.common_ancestor(self, left: Place, right: Place) -> Place {
  end_group = block_of(right) / group_blocks
  first_group = min(block_of(left) / group_blocks + 1, end_group)
  row = u64(end_group - first_group).bit_width()
  from_first = @ancestors[row * @group_count + first_group]
  to_last = @ancestors[row * @group_count + end_group - ((1 << row) >> 1)]
  beside_ends = min(@owners[block_of(left) + 1], @owners[block_of(right) - 1])

  // This clade is over most of the way. The rest seldom goes lower, unless the way is short.
  var clade = @clades[min(beside_ends, min(from_first, to_last))]
  while ((left.position() - clade.start) | (Int(clade.end) - 1 - right.position())) < 0 {
    clade = @clades[clade.parent]
  }

  Place.at(clade.start)
}
