// A range min-max index over the parentheses of a tree.
//
// The depth at a position is the opens minus the closes before it. The index cuts the positions
// into *spans*, and keeps the range of depths in each. Sixteen spans make a *row*, which is one
// span of the level above, and is compared with a depth all at once by vector instructions.
//
//   level 0   a word of 64 positions       16 bits, relative to the start of its block
//   level 1   a block of 1,024 positions   16-bit numbers, relative to the start of its group
//   level 2   a group of 16,384 positions  Ints, as are all the levels above
//
// The parentheses are padded with closes to a whole group. There's always at least one, so that the
// position after the root's close is covered too.

part index_ranges

import masks

import ./parens { Parens }
import ./search
import ./word

const fanout_log = 4
const fanout = 1 << fanout_log
const block_bits = 64 * fanout
pub const group_bits = block_bits * fanout

// A span's place in its row.
type Lane = Int where 0 <= it < fanout

pub type Index {
  pub readonly size: Size,  // The number of parentheses, without the padding.
  pub readonly words: List<u64>,
  blocks: List<Block>,
  groups: List<Group>,
  upper_levels: List<List<UpperRow>>,  // From level 2 up. The last has a single row.
}

// A row of words. The high ten bits of each summary count the block's opens before the word, and
// the low six say how far the word dips below the depth at its start.
type Block { summaries: [u16; fanout] }

// A row of blocks, whose depths are relative to the group's own.
type Group { depth: Int, depths: [i16; fanout], lows: [i16; fanout] }

// A row of groups or larger spans. A lane that has no span is never the lowest.
type UpperRow { lows: [Int; fanout] = [Int.max_value(); fanout] }

pub fn Index.new(parens: Parens) -> Index {
  group_count = parens.size / group_bits + 1
  var words = List.filled(group_count * group_bits / 64, u64(0))
  words[..parens.words.size].copy_from(parens.words)
  blocks = List.filled_by(group_count * fanout, block => Block.of(row_of(words, block)))

  var depth = 0
  groups = List.filled_by(group_count, number => {
    var group = Group { depth, depths: [0; fanout], lows: [0; fanout] }
    for lane in 0..fanout {
      block = number * fanout + lane
      group.set(lane, depth, blocks[block])
      depth += row_of(words, block).sum(bits => word.depth_after(bits))
    }

    group
  })

  Index { size: parens.size, words, blocks, upper_levels: upper_levels_over(groups), groups }
}

fn row_of(words: [u64], block: Size) -> [u64] { words[block * fanout..(block + 1) * fanout] }

simd fn Block.of(words: [u64]) -> Block {
  var summaries = [u16(0); fanout], opens = 0
  for lane, bits in words {
    summaries[lane] = u16(opens * 64 - word.lowest(bits, 0, 63))
    opens += bits.count_ones()
  }

  Block { summaries }
}

inline fn Block.opens_before(self, lane: Lane) -> u16 { @summaries[lane] >> 6 }

// Returns the depth at the start of a word, relative to the start of the block.
inline fn Block.depth(self, lane: Lane) -> i16 { 2 * i16(@opens_before(lane)) - i16(64 * lane) }

// Returns the lowest depth in a word, relative to the start of the block.
inline fn Block.low(self, lane: Lane) -> i16 { @depth(lane) - i16(@summaries[lane] & 63) }

// Records a block that starts at this depth.
fn Group.set(edit self, lane: Lane, depth: Int, block: Block) {
  var low = i16(0)
  for word_lane in 0..fanout { low = min(low, block.low(word_lane)) }
  @depths[lane] = i16(depth - @depth)
  @lows[lane] = @depths[lane] + low
}

fn upper_levels_over(groups: [Group]) -> List<List<UpperRow>> {
  var levels = List<List<UpperRow>>()
  var lows = groups.map(group => group.depth + (group.lows.min() else panic("a row has lanes")))
  loop {
    var rows = List.filled(lows.size.ceil_div(fanout), UpperRow {})
    for span, low in lows { rows[span / fanout].lows[span % fanout] = low }
    lows = rows.map(row => row.lows.min() else panic("a row has lanes"))
    levels.push(rows)
    if lows.size == 1 { return levels }
  }
}

pub inline fn Index.is_open(self, position: Size) -> Bool {
  (@words[position / 64] >> (position % 64)) & 1 == 1
}

pub inline fn Index.depth(self, position: Size) -> Int {
  @word_depth(position / 64) + word.depth_at(@words[position / 64], position % 64)
}

inline fn Index.word_depth(self, number: Size) -> Int {
  @block_depth(number / fanout) + @blocks[number / fanout].depth(number % fanout)
}

inline fn Index.block_depth(self, number: Size) -> Int {
  group = @groups[number / fanout]
  group.depth + group.depths[number % fanout]
}

pub inline fn Index.opens_before(self, position: Size) -> Size { (position + @depth(position)) / 2 }

// Returns the position of the open that has `number` opens before it.
pub simd fn Index.nth_open(self, number: Size) -> Size {
  require number < @size / 2

  // A span has at most `number` opens before it if its position plus its depth is at most this.
  limit = 2 * number
  group = search.last_where(@groups.size, at => at * group_bits + @groups[at].depth <= limit)

  block_depths = @groups[group].depths
  group_limit = i32(limit - group * group_bits - @groups[group].depth)
  blocks = masks.bitmask_x16(lane => i32(lane * block_bits) + block_depths[lane] <= group_limit)
  block = group * fanout + last_set_bit(blocks)

  row = @blocks[block]
  in_block = u16(number - (block * block_bits + @block_depth(block)) / 2)
  lane = last_set_bit(masks.bitmask_x16(each_lane => row.opens_before(each_lane) <= in_block))
  span = block * fanout + lane
  span * 64 + word.nth_set_bit(@words[span], in_block - row.opens_before(lane))
}

// Returns the first position from `start` on whose depth is at most `limit`. There always is one,
// since the depth is 0 after the root's close.
pub simd fn Index.next_at_most(self, start: Size, limit: Size) -> Size {
  require start <= @size

  nearby = @offsets_at_most(start / 64, limit) >> (start % 64)
  if nearby != 0 { return start + nearby.trailing_zeros() }

  var level = 0, span = start / 64
  loop {
    later = @lanes_at_most(level, span / fanout, limit) >> (span % fanout + 1)
    if later != 0 {
      span += 1 + later.trailing_zeros()
      break
    }

    (level, span) = (level + 1, span / fanout)
  }

  for below in reverse 0..level {
    span = span * fanout + @lanes_at_most(below, span, limit).trailing_zeros()
  }

  span * 64 + @offsets_at_most(span, limit).trailing_zeros()
}

// Returns the last position up to and including `start` whose depth is at most `limit`. There
// always is one, since the depth is 0 at the root's open.
pub simd fn Index.previous_at_most(self, start: Size, limit: Size) -> Size {
  require start <= @size

  nearby = @offsets_at_most(start / 64, limit) <<% (63 - start % 64)
  if nearby != 0 { return start - nearby.leading_zeros() }

  var level = 0, span = start / 64
  loop {
    earlier = @lanes_at_most(level, span / fanout, limit) & word.bits_before(span % fanout)
    if earlier != 0 {
      span = span - span % fanout + last_set_bit(earlier)
      break
    }

    (level, span) = (level + 1, span / fanout)
  }

  for below in reverse 0..level {
    span = span * fanout + last_set_bit(@lanes_at_most(below, span, limit))
  }

  span * 64 + last_set_bit(@offsets_at_most(span, limit))
}

inline fn last_set_bit(mask: u64) -> Int { 63 - mask.leading_zeros() }

// Returns a mask of the positions in a word whose depth is at most `limit`.
inline fn Index.offsets_at_most(self, number: Size, limit: Int) -> u64 {
  word.offsets_at_most(@words[number], limit - @word_depth(number))
}

// Returns a mask of the spans in a row that have a depth of at most `limit`.
inline fn Index.lanes_at_most(self, level: Size, row: Size, limit: Int) -> u64 {
  if level == 0 {
    block = @blocks[row]
    relative_limit = narrow_limit(limit - @block_depth(row))
    masks.bitmask_x16(lane => block.low(lane) <= relative_limit)
  } else if level == 1 {
    group = @groups[row]
    relative_limit = narrow_limit(limit - group.depth)
    masks.bitmask_x16(lane => group.lows[lane] <= relative_limit)
  } else {
    upper = @upper_levels[level - 2][row]
    masks.bitmask_x16(lane => upper.lows[lane] <= limit)
  }
}

// No depth is a whole group away from the start of its group, so a limit that's further than that
// compares with them all in the same way as one that's just that far.
inline fn narrow_limit(limit: Int) -> i16 { i16(limit.clamp(-group_bits, group_bits)) }
