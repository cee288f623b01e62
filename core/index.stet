// The general range min-max index, which can hold a tree of any shape and size.
//
// The depth at a position is the opens minus the closes before it. The index cuts the positions
// into *spans*, and keeps the range of depths in each. Sixteen spans make a *row*, which is one
// span of the level above, and is compared with a depth all at once by vector instructions.
//
//   level 0   a word of 64 positions       16 bits, relative to the start of its block
//   level 1   a block of 1,024 positions   16-bit numbers, relative to the start of its group
//   level 2   a group of 16,384 positions  Ints, as are all the levels above
//
// Each method takes the words that the index was made from. The index reads them as if closes
// followed, up to a whole group, so the position after the root's close is covered too.

part index_nodes, index_ranges, proofs/index

import masks

import ./leaves { Leaves }
import ./model
import ./search
import ./word { SetBits }

const fanout_log = 4
const fanout = 1 << fanout_log
const block_bits = 64 * fanout
const group_bits = block_bits * fanout

// A span's place in its row.
type Lane = Int where 0 <= it < fanout

pub type Index {
  size: Size,  // The number of parentheses, without the padding.
  blocks: List<Block>,
  groups: List<Group>,
  upper_levels: List<List<UpperRow>>,  // From level 2 up. The last has a single row.
  open_samples: List<Size>,            // The group of every 16,384th open, and then the last group.
}
  claim @groups.size <= 1 << 41
    and @upper_levels.sum(rows => 24 + 3 * 8 * fanout * rows.size) <= 1 << 50

// A row of words. The high ten bits of each summary count the block's opens before the word, and
// the low six say how far the word dips below the depth at its start. There's no room for the rest
// of a word's Summary, which is read from its bits when it's needed.
type Block { summaries: [u16; fanout] }

// A row of blocks, whose depths are relative to the group's own.
type Group {
  depth: Int,
  depths: [i16; fanout] = [0; fanout],
  lows: [i16; fanout] = [0; fanout],
  low_counts: [u16; fanout] = [0; fanout],
  highs: [i16; fanout] = [0; fanout],
}

// A row of groups or larger spans. A lane that has no span keeps the values of an empty Summary.
type UpperRow {
  lows: [Int; fanout] = [Int.max_value(); fanout],
  low_counts: [Int; fanout] = [0; fanout],
  highs: [Int; fanout] = [Int.min_value(); fanout],
}

// The lowest depth in a span, how many of its positions are that low, and the highest depth.
type Summary { low: Int = Int.max_value(), low_count: Int = 0, high: Int = Int.min_value() }

inline fn Summary.of_word(words: [u64], number: Size, bits: u64, depth: Int) -> Summary {
  proved require bits == model.word_at(words, number) and depth == model.depth(words, 64 * number)
  claim result.is_of(words, 64 * number, 64 * number + 64) and 0 <= depth - result.low < 64

  low = word.lowest(bits, 0, 63)
  lowest_offsets = word.offsets_at_most(bits, low)
  proof {
    model.lowest_in_word(words, number, 0, 63)
    model.highest_in_word(words, number, 0, 63)
    model.lowest_is_near(words, 64 * number, 64 * number + 64)
    model.relative_marks(words, number, lowest_offsets, depth + low)
    model.count_marks(words, number, lowest_offsets, depth + low, 0, 63)
  }

  Summary {
    low: depth + low,
    low_count: lowest_offsets.count_ones(),
    high: depth + word.highest(bits, 0, 63),
  }
}

inline fn Summary.include(edit self, other: Summary) {
  low = min(@low, other.low)
  @low_count = @low_count * Int(@low == low) + other.low_count * Int(other.low == low)
  @low = low
  @high = max(@high, other.high)
}

pub simd fn Index.new(words: [u64], size: Size) -> Index {
  proved require model.holds_tree(words, size)
  claim result.describes(words)

  proof model.padded_tree(words, size)
  group_count = size / group_bits + 1
  var blocks = List.filled(group_count * fanout, Block { summaries: [0; fanout] })
  var groups = List.filled(group_count, Group { depth: 0 })
  var summaries = List.filled(group_count, Summary {}), depth = 0
  for number in 0..group_count {
    invariant depth == model.depth(words, number * group_bits)
    invariant every done in 0..number * fanout { blocks[done].is_of(words, done) }
    invariant every done in 0..number { groups[done].is_of(words, done) }
    invariant every done in 0..number { summaries[done].is_of_span(words, 2, done) }

    spec first = number * group_bits
    var group = Group { depth }, whole = Summary {}
    for lane in 0..fanout {
      invariant depth == model.depth(words, first + lane * block_bits)
        and group.depth == model.depth(words, first)
      invariant every done in 0..number * fanout + lane { blocks[done].is_of(words, done) }
      invariant every done in 0..lane { group.has_block(words, done, first + done * block_bits) }
      invariant whole.is_of(words, first, first + lane * block_bits)

      (block, block_depth) = (number * fanout + lane, depth)
      summary = blocks[block].fill(words, block, edit depth)
      proof {
        model.moves(words, first, block * block_bits)
        model.lowest_is_near(words, block * block_bits, (block + 1) * block_bits)
        model.highest_is_near(words, block * block_bits, (block + 1) * block_bits)
        summaries_join(words, first, block * block_bits, (block + 1) * block_bits)
      }

      group.set(lane, block_depth, summary)
      whole.include(summary)
    }

    prove group.is_of(words, number) by { unfold group.is_of(words, number) }
    prove whole.is_of_span(words, 2, number) by { unfold whole.is_of_span(words, 2, number) }
    (groups[number], summaries[number]) = (group, whole)
  }

  upper_levels = upper_levels_over(words, summaries)
  open_samples = sample_opens(words, groups, size / 2)
  index = Index { size, blocks, groups, upper_levels, open_samples }
  proof unfold index.describes(words)
  index
}

fn sample_opens(words: [u64], groups: [Group], opens: Size) -> List<Size> {
  proved require groups.size * group_bits == covered(words)
  proved require every number, group in groups { group.is_of(words, number) }
  claim result.size == opens / group_bits + 2
  claim every sample, group in result { is_group_of(words, sample * group_bits, group) }

  proof groups_count_opens(words, groups)
  var samples = List<Size>.filled(opens / group_bits + 2, 0)
  for sample in 0..samples.size {
    invariant every done in 0..sample { is_group_of(words, done * group_bits, samples[done]) }

    limit = 2 * sample * group_bits
    group = search.last_where(groups.size, at => at * group_bits + groups[at].depth <= limit)
    prove is_group_of(words, sample * group_bits, group)
    samples[sample] = group
  }

  samples
}

// Records a block's words, and returns its summary. It moves `depth` from the block's start to its
// end.
inline fn Block.fill(edit self, words: [u64], number: Size, edit depth: Int) -> Summary {
  spec first = number * block_bits

  proved require number < 1 << 46 and depth == model.depth(words, first)
  claim @is_of(words, number) and result.is_of(words, first, first + block_bits)
  claim depth == model.depth(words, first + block_bits)

  var whole = Summary {}, opens = 0
  for lane in 0..fanout {
    invariant depth == model.depth(words, first + 64 * lane)
      and whole.is_of(words, first, first + 64 * lane)
    invariant opens == model.opens(words, first + 64 * lane) - model.opens(words, first)
      and 0 <= opens <= 64 * lane
    invariant every done in 0..lane { @summaries[done] == word_summary(words, number, done) }

    at = number * fanout + lane
    bits = if at < words.size { words[at] } else { 0 }
    summary = Summary.of_word(words, at, bits, depth)
    proof {
      summaries_join(words, first, 64 * at, 64 * at + 64)
      model.depth_in_word(words, at, 64)
      model.opens_in_word(words, at, 64)
      word.whole_count(bits)
    }

    @summaries[lane] = u16(opens * 64 + (depth - summary.low))
    whole.include(summary)
    opens += bits.count_ones()
    depth += word.depth_after(bits)
  }

  proof unfold @is_of(words, number)
  whole
}

inline fn Block.opens_before(self, lane: Lane) -> u16 { @summaries[lane] >> 6 }

// Returns the depth at the start of a word, relative to the start of the block.
inline fn Block.depth(self, lane: Lane) -> i16 { 2 * i16(@opens_before(lane)) - i16(64 * lane) }

// Returns the lowest depth in a word, relative to the start of the block.
inline fn Block.low(self, lane: Lane) -> i16 { @depth(lane) - i16(@summaries[lane] & 63) }

// Records a block that starts at this depth.
inline fn Group.set(edit self, lane: Lane, depth: Int, summary: Summary) {
  @depths[lane] = i16(depth - @depth)
  @lows[lane] = i16(summary.low - @depth)
  @low_counts[lane] = u16(summary.low_count)
  @highs[lane] = i16(summary.high - @depth)
}

// Returns a row of a level that has these spans, and the whole row's summary.
fn UpperRow.over(words: [u64], spans: [Summary], level: Size, row: Size) -> (UpperRow, Summary) {
  proved require is_span_count(words, level, spans.size) and covered(words) <= 1 << 55
  proved require every span, summary in spans { summary.is_of_span(words, level, span) }
  claim result.0.is_of(words, level, row) and result.1.is_of_span(words, level + 1, row)

  spec first = edge(words, level, row * fanout)
  var upper = UpperRow {}, whole = Summary {}
  for lane in 0..fanout {
    invariant every done in 0..lane { upper.has_span(words, done, level, row * fanout + done) }
    invariant whole.is_of(words, first, edge(words, level, row * fanout + lane))

    span = row * fanout + lane
    summary = if span < spans.size { spans[span] } else { Summary {} }
    prove summary.is_of(words, edge(words, level, span), edge(words, level, span + 1)) by {
      unfold summary.is_of_span(words, level, span)
    }

    proof summaries_join(words, first, edge(words, level, span), edge(words, level, span + 1))
    upper.lows[lane] = summary.low
    upper.low_counts[lane] = summary.low_count
    upper.highs[lane] = summary.high
    whole.include(summary)
  }

  proof {
    row_is_a_span(level, row)
    unfold upper.is_of(words, level, row)
    unfold whole.is_of_span(words, level + 1, row)
  }

  (upper, whole)
}

fn upper_levels_over(words: [u64], take group_summaries: List<Summary>) -> List<List<UpperRow>> {
  spec group_count = (old group_summaries).size

  proved require group_count * group_bits == covered(words) <= 1 << 55
  proved require every span, summary in group_summaries { summary.is_of_span(words, 2, span) }
  claim are_upper_levels(words, result)
    and result.sum(rows => 24 + 3 * 8 * fanout * rows.size) <= 1 << 50

  var levels = List<List<UpperRow>>(), spans = group_summaries
  loop {
    invariant is_span_count(words, levels.size + 2, spans.size)
    invariant every span, summary in spans { summary.is_of_span(words, levels.size + 2, span) }
    invariant every number, rows in levels { is_level(words, number + 2, rows) }
    invariant levels.sum(rows => 24 + 3 * 8 * fanout * rows.size) + 408 * spans.size
      <= 408 * group_count
    decreases spans.size

    level = levels.size + 2
    var rows = List.filled(spans.size.ceil_div(fanout), UpperRow {})
    var row_summaries = List.filled(rows.size, Summary {})
    for row in 0..rows.size {
      invariant every done in 0..row { rows[done].is_of(words, level, done) }
      invariant every done in 0..row { row_summaries[done].is_of_span(words, level + 1, done) }

      (rows[row], row_summaries[row]) = UpperRow.over(words, spans, level, row)
    }

    proof {
      row_is_a_span(level, rows.size - 1)
      unfold is_level(words, level, rows)
    }

    prove is_level(words, level, rows)
    levels.push(rows)
    if row_summaries.size == 1 { return levels }
    spans = row_summaries
  }
}

// Returns the bytes that the index has on the heap.
pub fn Index.memory_size(self) -> Size {
  claim result <= 1 << 55

  block_bytes = 2 * fanout * @blocks.size
  group_bytes = (8 + 4 * 2 * fanout) * @groups.size
  upper_bytes = @upper_levels.sum(rows => 24 + 3 * 8 * fanout * rows.size)
  block_bytes + group_bytes + upper_bytes + 8 * @open_samples.size
}

pub inline fn Index.depth(self, words: [u64], position: Size) -> Int {
  @word_depth(position / 64) + word.depth_at(words[position / 64], position % 64)
}

inline fn Index.word_depth(self, number: Size) -> Int {
  @block_depth(number / fanout) + @blocks[number / fanout].depth(number % fanout)
}

inline fn Index.block_depth(self, number: Size) -> Int {
  group = @groups[number / fanout]
  group.depth + group.depths[number % fanout]
}

// Returns the position of the open that has `number` opens before it.
pub simd fn Index.nth_open(self, words: [u64], number: Size) -> Size {
  require number < @size / 2

  // A span has at most `number` opens before it if its position plus its depth is at most this.
  limit = 2 * number
  (last, first) = (@open_samples[number / group_bits + 1], @open_samples[number / group_bits])

  // There are seldom more than four groups to choose from, so the search nearly always has the same
  // number of steps, which the processor can predict.
  steps = search.last_where(max(last - first + 1, 4), step => {
    at = min(first + step, last)
    at * group_bits + @groups[at].depth <= limit
  })

  group = min(first + steps, last)

  block_depths = @groups[group].depths
  group_limit = i32(limit - group * group_bits - @groups[group].depth)
  blocks = masks.bitmask_x16(lane => i32(lane * block_bits) + block_depths[lane] <= group_limit)
  block = group * fanout + last_set_bit(blocks)

  words.prefetch(block * fanout)
  words.prefetch(block * fanout + fanout / 2)
  row = @blocks[block]
  in_block = u16(number - (block * block_bits + @block_depth(block)) / 2)
  lane = last_set_bit(masks.bitmask_x16(each_lane => row.opens_before(each_lane) <= in_block))
  span = block * fanout + lane
  span * 64 + word.nth_set_bit(words[span], in_block - row.opens_before(lane))
}

// Returns the first position from `start` on whose depth is at most `limit`. There always is one,
// since the depth is 0 after the root's close.
pub simd fn Index.next_at_most(self, words: [u64], start: Size, limit: Size) -> Size {
  require start <= @size

  nearby = @offsets_at_most(words, start / 64, limit) >> (start % 64)
  if nearby != 0 { return start + nearby.trailing_zeros() }

  number = @find_word(start / 64, limit, word.bits_after, mask => mask.trailing_zeros())
  number * 64 + @offsets_at_most(words, number, limit).trailing_zeros()
}

// Returns the last position up to and including `start` whose depth is at most `limit`. There
// always is one, since the depth is 0 at the root's open.
pub simd fn Index.previous_at_most(self, words: [u64], start: Size, limit: Size) -> Size {
  require start <= @size

  nearby = @offsets_at_most(words, start / 64, limit) <<% (63 - start % 64)
  if nearby != 0 { return start - nearby.leading_zeros() }

  number = @find_word(start / 64, limit, word.bits_before, last_set_bit)
  number * 64 + last_set_bit(@offsets_at_most(words, number, limit))
}

// Returns the nearest word on one side of this one that has a depth of at most `limit`. `beside`
// masks the lanes on that side of a lane, and `nearest` picks one from a mask. The two lowest
// levels are written out, since a loop would branch on the level at every step.
inline fn Index.find_word(
  self,
  from: Size,
  limit: Size,
  beside: fn(word.Offset) -> u64,
  nearest: fn(u64) -> Int,
) -> Size {
  var block: Size = from / fanout
  var lanes = @lanes_at_most(0, block, limit) & beside(from % fanout)
  if lanes != 0 { return block * fanout + nearest(lanes) }

  var group: Size = block / fanout
  lanes = @lanes_at_most(1, group, limit) & beside(block % fanout)
  if lanes == 0 {
    group = @find_group(group, limit, beside, nearest)
    lanes = @lanes_at_most(1, group, limit)
  }

  block = group * fanout + nearest(lanes)
  block * fanout + nearest(@lanes_at_most(0, block, limit))
}

inline fn Index.find_group(
  self,
  from: Size,
  limit: Size,
  beside: fn(word.Offset) -> u64,
  nearest: fn(u64) -> Int,
) -> Size {
  var level = 0, span: Size = from
  loop {
    lanes = @upper_levels[level][span / fanout].lanes_at_most(limit) & beside(span % fanout)
    if lanes != 0 {
      span = span / fanout * fanout + nearest(lanes)
      break
    }

    (level, span) = (level + 1, span / fanout)
  }

  for below in reverse 0..level {
    span = span * fanout + nearest(@upper_levels[below][span].lanes_at_most(limit))
  }

  span
}

inline fn UpperRow.lanes_at_most(self, limit: Int) -> u64 {
  masks.bitmask_x16(lane => @lows[lane] <= limit)
}

inline fn last_set_bit(mask: u64) -> Int { 63 - mask.leading_zeros() }

// Returns a mask of the positions in a word whose depth is at most `limit`.
inline fn Index.offsets_at_most(self, words: [u64], number: Size, limit: Int) -> u64 {
  word.offsets_at_most(words[number], limit - @word_depth(number))
}

// Returns a mask of the spans in a row that have a depth of at most `limit`.
inline fn Index.lanes_at_most(self, level: Size, row: Size, limit: Int) -> u64 {
  if level == 0 {
    block = @blocks[row]
    relative_limit = narrow_limit(limit - @block_depth(row))
    masks.bitmask_x16(lane => block.low(lane) <= relative_limit)
  } else if level == 1 {
    group = @groups[row]
    relative_limit = narrow_limit(limit - group.depth)
    masks.bitmask_x16(lane => group.lows[lane] <= relative_limit)
  } else {
    @upper_levels[level - 2][row].lanes_at_most(limit)
  }
}

// No depth is a whole group away from the start of its group, so a limit that's further than that
// compares with them all in the same way as one that's just that far.
inline fn narrow_limit(limit: Int) -> i16 { i16(limit.clamp(-group_bits, group_bits)) }
