// The general range min-max index, which can hold a tree of any shape and size.
//
// The depth at a position is the opens minus the closes before it. The index cuts the positions
// into *spans*, and keeps the range of depths in each. Sixteen spans make a *row*, which is one
// span of the level above, and is compared with a depth all at once by vector instructions.
//
//   level 0   a word of 64 positions         16 bits, relative to the start of its segment
//   level 1   a segment of 1,024 positions   16-bit numbers, relative to the start of its group
//   level 2   a group of 16,384 positions    Ints, as are all the levels above
//
// Each method takes the words that the index was made from. The index reads them as if closes
// followed, up to a whole group, so the position after the root's close is covered too.
//
// A node is given by the place of its open, as in the shallow index. The searches that are behind
// those calls work on plain positions.

part general_memory
part general_nodes
part general_ranges
part proofs/general
part proofs/general_ranges
part proofs/general_searches

must only panic explicitly

import masks

import ./heap { Footprint }
import ./leaves { Leaves }
import ./model
import ./parens
import ./search
import ./word { Place, SetBits }

const fanout_log = 4
const fanout = 1 << fanout_log
const segment_bits = 64 * fanout
const group_bits = segment_bits * fanout

// A span's place in its row.
type Lane = Int where 0 <= it < fanout

// The closes that fill the last group take a depth below 0.
type Depth = Int where -(1 << 56) <= it <= 1 << 56

pub type GeneralIndex {
  size: Size,  // The number of parentheses, without the padding.
  segments: List<Segment>,
  groups: List<Group>,
  upper_levels: List<List<UpperRow>>,  // From level 2 up. The last has a single row.
  open_samples: List<Size>,            // The group of every 16,384th open, and then the last group.
}
  claim @size <= 1 << 54 and @groups.size == @size / group_bits + 1
  claim @segments.size == fanout * @groups.size and @open_samples.size == @size / 2 / group_bits + 2
  claim @upper_levels.sum(rows => level_bytes(rows)) <= upper_limit(@groups.size)

// A row of words. The high ten bits of each summary count the segment's opens before the word, and
// the low six say how far the word dips below the depth at its start. There's no room for the rest
// of a word's Summary, which is read from its bits when it's needed.
type Segment { summaries: [u16; fanout] }

const segment_bytes = 2 * fanout
Segment is heap.Item { bytes = segment_bytes }

// A row of segments, whose depths are relative to the group's own.
type Group {
  depth: Depth,
  depths: [i16; fanout] = [0; fanout],
  lows: [i16; fanout] = [0; fanout],
  low_counts: [u16; fanout] = [0; fanout],
  highs: [i16; fanout] = [0; fanout],
}

const group_bytes = heap.int_bytes + 4 * 2 * fanout
Group is heap.Item { bytes = group_bytes }

// A row of groups or larger spans. A lane that has no span keeps the values of an empty Summary.
type UpperRow {
  lows: [Int; fanout] = [Int.max_value(); fanout],
  low_counts: [Int; fanout] = [0; fanout],
  highs: [Int; fanout] = [Int.min_value(); fanout],
}

const upper_row_bytes = 3 * heap.int_bytes * fanout
UpperRow is heap.Item { bytes = upper_row_bytes }

// The lowest depth in a span, how many of its positions are that low, and the highest depth.
type Summary { low: Int = Int.max_value(), low_count: Size = 0, high: Int = Int.min_value() }

inline fn Summary.of_word(words: [u64], number: Size, bits: u64, depth: Int) -> Summary {
  proved require bits == model.word_at(words, number) and depth == model.depth(words, 64 * number)
  claim result.is_of(words, 64 * number, 64 * number + 64) and 0 <= depth - result.low < 64

  low = word.lowest(bits, 0, 63)
  lowest_offsets = word.offsets_at_most(bits, low)
  proof {
    model.lowest_in_word(words, number, 0, 63)
    model.highest_in_word(words, number, 0, 63)
    model.relative_marks(words, number, lowest_offsets, depth + low)
    model.count_marks(words, number, lowest_offsets, depth + low, 0, 63)
  }

  Summary {
    low: depth + low,
    low_count: lowest_offsets.count_ones(),
    high: depth + word.highest(bits, 0, 63),
  }
}

inline fn Summary.include(edit self, other: Summary) {
  proved require @low_count + other.low_count <= 1 << 56

  low = min(@low, other.low)
  @low_count = @low_count * Int(@low == low) + other.low_count * Int(other.low == low)
  @low = low
  @high = max(@high, other.high)
}

pub simd fn GeneralIndex.new(words: [u64], size: Size) -> GeneralIndex {
  proved require model.holds_tree(words, size)
  claim result.describes(words)
  claim result.footprint().bytes <= memory_limit(size / group_bits + 1)

  proof model.padded_tree(words, size)
  group_count = size / group_bits + 1
  var segments = List.filled(group_count * fanout, Segment { summaries: [0; fanout] })
  var groups = List.filled(group_count, Group { depth: 0 })
  var summaries = List.filled(group_count, Summary {}), depth = 0
  for number in 0..group_count {
    invariant depth == model.depth(words, number * group_bits)

    spec first = number * group_bits
    var group = Group { depth }, whole = Summary {}
    for lane in 0..fanout {
      invariant depth == model.depth(words, first + lane * segment_bits)
        and group.depth == model.depth(words, first)
      invariant every done in 0..number * fanout + lane { segments[done].is_of(words, done) }
      invariant every done in 0..lane {
        group.has_segment(words, done, first + done * segment_bits)
      }

      invariant whole.is_of(words, first, first + lane * segment_bits)

      (segment, segment_depth) = (number * fanout + lane, depth)
      summary = segments[segment].fill(words, segment, edit depth)
      proof {
        model.moves(words, first, segment * segment_bits)
        model.lowest_is_near(words, segment * segment_bits, (segment + 1) * segment_bits)
        model.highest_is_near(words, segment * segment_bits, (segment + 1) * segment_bits)
        summaries_join(words, first, segment * segment_bits, (segment + 1) * segment_bits)
      }

      group.set(lane, segment_depth, summary)
      whole.include(summary)
    }

    (groups[number], summaries[number]) = (group, whole)
  }

  upper_levels = upper_levels_over(words, summaries)
  open_samples = sample_opens(words, groups, size / 2)
  GeneralIndex { size, segments, groups, upper_levels, open_samples }
}

fn sample_opens(words: [u64], groups: [Group], opens: Size) -> List<Size> {
  proved require groups.size * group_bits == covered(words)
  proved require every number, group in groups { group.is_of(words, number) }
  claim result.size == opens / group_bits + 2
  claim every sample, group in result { is_group_of(words, sample * group_bits, group) }

  proof groups_count_opens(words, groups)
  var samples = List<Size>.filled(opens / group_bits + 2, 0)
  for sample in 0..samples.size {
    limit = 2 * sample * group_bits
    group =
      search.last_where(groups, (at, each_group) => at * group_bits + each_group.depth <= limit)
    samples[sample] = group
  }

  samples
}

// Records a segment's words, and returns its summary. It moves `depth` from the segment's start to
// its end.
inline fn Segment.fill(edit self, words: [u64], number: Size, edit depth: Int) -> Summary {
  spec first = number * segment_bits

  proved require number < 1 << 46 and depth == model.depth(words, first)
  claim @is_of(words, number) and result.is_of(words, first, first + segment_bits)
  claim depth == model.depth(words, first + segment_bits)

  var whole = Summary {}, opens = 0
  for lane in 0..fanout {
    invariant depth == model.depth(words, first + 64 * lane)
      and whole.is_of(words, first, first + 64 * lane)
    invariant opens == model.opens(words, first + 64 * lane) - model.opens(words, first)
      and 0 <= opens <= 64 * lane
    invariant every done in 0..lane { @summaries[done] == word_summary(words, number, done) }

    at = number * fanout + lane
    bits = if at < words.size { words[at] } else { 0 }
    summary = Summary.of_word(words, at, bits, depth)
    proof {
      summaries_join(words, first, 64 * at, 64 * at + 64)
      model.depth_in_word(words, at, 64)
      model.opens_in_word(words, at, 64)
      word.whole_count(bits)
    }

    @summaries[lane] = u16(opens * 64 + (depth - summary.low))
    whole.include(summary)
    opens += bits.count_ones()
    depth += word.depth_after(bits)
  }

  whole
}

inline fn Segment.opens_before(self, lane: Lane) -> u16 { @summaries[lane] >> 6 }

// Returns the depth at the start of a word, relative to the start of the segment.
inline fn Segment.depth(self, lane: Lane) -> i16 { 2 * i16(@opens_before(lane)) - i16(64 * lane) }

// Returns the lowest depth in a word, relative to the start of the segment.
inline fn Segment.low(self, lane: Lane) -> i16 { @depth(lane) - i16(@summaries[lane] & 63) }

// Records a segment that starts at this depth.
inline fn Group.set(edit self, lane: Lane, depth: Int, summary: Summary) {
  @depths[lane] = i16(depth - @depth)
  @lows[lane] = i16(summary.low - @depth)
  @low_counts[lane] = u16(summary.low_count)
  @highs[lane] = i16(summary.high - @depth)
}

// Returns a row of a level that has these spans, and the whole row's summary.
fn UpperRow.over(words: [u64], spans: [Summary], level: Size, row: Size) -> (UpperRow, Summary) {
  proved require is_span_count(words, level, spans.size) and covered(words) <= 1 << 55
  proved require every span, summary in spans { summary.is_of_span(words, level, span) }
  claim result.0.is_of(words, level, row) and result.1.is_of_span(words, level + 1, row)

  spec first = edge(words, level, row * fanout)
  var upper = UpperRow {}, whole = Summary {}
  for lane in 0..fanout {
    invariant every done in 0..lane { upper.has_span(words, done, level, row * fanout + done) }
    invariant whole.is_of(words, first, edge(words, level, row * fanout + lane))

    span = row * fanout + lane
    summary = if span < spans.size { spans[span] } else { Summary {} }
    prove summary.is_of(words, edge(words, level, span), edge(words, level, span + 1))

    proof summaries_join(words, first, edge(words, level, span), edge(words, level, span + 1))
    upper.lows[lane] = summary.low
    upper.low_counts[lane] = summary.low_count
    upper.highs[lane] = summary.high
    whole.include(summary)
  }

  proof row_is_a_span(level, row)

  (upper, whole)
}

fn upper_levels_over(words: [u64], take group_summaries: List<Summary>) -> List<List<UpperRow>> {
  spec group_count = (old group_summaries).size

  proved require group_count * group_bits == covered(words) <= 1 << 55
  proved require every span, summary in group_summaries { summary.is_of_span(words, 2, span) }
  claim are_upper_levels(words, result)
    and result.sum(rows => level_bytes(rows)) <= upper_limit(group_count)

  var levels = List<List<UpperRow>>(), spans = group_summaries
  loop {
    invariant is_span_count(words, levels.size + 2, spans.size)
    invariant every number, rows in levels { is_level(words, number + 2, rows) }
    invariant levels.sum(rows => level_bytes(rows)) + span_share * spans.size
      <= span_share * group_count
        + if spans.size <= fanout < group_count { below_top_excess } else { 0 }
    decreases spans.size

    level = levels.size + 2
    var rows = List.filled(spans.size.ceil_div(fanout), UpperRow {})
    var row_summaries = List.filled(rows.size, Summary {})
    for row in 0..rows.size {
      invariant every done in 0..row { rows[done].is_of(words, level, done) }
      invariant every done in 0..row { row_summaries[done].is_of_span(words, level + 1, done) }

      (rows[row], row_summaries[row]) = UpperRow.over(words, spans, level, row)
    }

    proof row_is_a_span(level, rows.size - 1)

    levels.push(rows)
    if row_summaries.size <= 1 { return levels }
    spans = row_summaries
  }
}

inline fn GeneralIndex.depth_at(self, words: [u64], position: Size) -> Int {
  proved require @describes(words) and position <= @size
  claim result == model.depth(words, position) and 0 <= result <= position

  proof {
    model.depth_in_word(words, position / 64, position % 64)
    model.in_tree(words, @size, position)
  }

  @word_depth(words, position / 64) + word.depth_at(words[position / 64], position % 64)
}

inline fn GeneralIndex.word_depth(self, words: [u64], number: Size) -> Int {
  proved require @describes(words) and 64 * number < covered(words)
  claim result == model.depth(words, 64 * number)

  proof word_in_segment(self, words, number / fanout, number % fanout)
  @segment_depth(words, number / fanout) + @segments[number / fanout].depth(number % fanout)
}

inline fn GeneralIndex.segment_depth(self, words: [u64], number: Size) -> Int {
  proved require @describes(words) and number < @segments.size
  claim result == model.depth(words, number * segment_bits)

  group = @groups[number / fanout]
  group.depth + group.depths[number % fanout]
}

// Returns the place of the open that has `number` opens before it.
pub simd fn GeneralIndex.nth_open(self, words: [u64], number: Size) -> Place {
  require number < @size / 2
  proved require @describes(words)
  claim model.is_nth_open(words, number, result.position())

  // A span has at most `number` opens before it if its position plus its depth is at most this.
  limit = 2 * number
  group = @group_of_open(words, number)
  spec first = group * group_bits
  proof {
    segment_in_group(self, words, group, 0)
    model.opens_and_depth(words, first)
  }

  segment_depths = @groups[group].depths
  group_limit = i32(limit - group * group_bits - @groups[group].depth)
  segments =
    masks.bitmask_x16(lane => i32(lane * segment_bits) + segment_depths[lane] <= group_limit)

  // The mask has the segments with at most `number` opens before them. The open is in the last.
  prove every at in 0..64 {
    word.is_set(segments, at)
      == (at < fanout and model.opens(words, first + at * segment_bits) <= number)
  } by {
    if at < fanout {
      segment_in_group(self, words, group, at)
      model.opens_and_depth(words, first + at * segment_bits)
    }
  }

  proof last_lane(words, first, segment_bits, number, segments)
  @nth_open_in_segment(words, group * fanout + last_set_bit(segments), number)
}

inline fn GeneralIndex.group_of_open(self, words: [u64], number: Size) -> Size {
  proved require @describes(words) and number < @size / 2
  claim result < @groups.size
  claim model.opens(words, result * group_bits)
    <= number
    < model.opens(words, (result + 1) * group_bits)

  proof {
    between_samples(self, words, number)
    groups_count_opens(words, @groups)
  }

  (last, first) = (@open_samples[number / group_bits + 1], @open_samples[number / group_bits])

  // There are seldom more than four groups to choose from, so the search nearly always has the same
  // number of steps, which the processor can predict.
  limit = 2 * number - first * group_bits
  first + search.last_where(
    @groups[first..last + 1],
    (step, group) => step * group_bits + group.depth <= limit,
    min_count: 4,
  )
}

inline fn GeneralIndex.nth_open_in_segment(
  self,
  words: [u64],
  segment: Size,
  number: Size,
) -> Place {
  spec first = segment * segment_bits

  proved require @describes(words) and segment < @segments.size
  proved require model.opens(words, first) <= number < model.opens(words, first + segment_bits)
  claim model.is_nth_open(words, number, result.position())

  words.prefetch(segment * fanout)
  words.prefetch(segment * fanout + fanout / 2)
  row = @segments[segment]
  proof {
    model.opens_and_depth(words, first)
    model.opens_grow(words, first, first + segment_bits)
  }

  in_segment = u16(number - (segment * segment_bits + @segment_depth(words, segment)) / 2)
  lanes = masks.bitmask_x16(each_lane => row.opens_before(each_lane) <= in_segment)
  prove every at in 0..64 {
    word.is_set(lanes, at) == (at < fanout and model.opens(words, first + at * 64) <= number)
  } by {
    if at < fanout { word_in_segment(self, words, segment, at) }
  }

  proof last_lane(words, first, 64, number, lanes)
  lane = last_set_bit(lanes)
  span = segment * fanout + lane
  proof {
    word_in_segment(self, words, segment, lane)
    model.opens_in_word(words, span, 64)
    word.whole_count(model.word_at(words, span))
  }

  offset = word.nth_set_bit(words[span], in_segment - row.opens_before(lane))
  proof {
    model.opens_in_word(words, span, offset)
    model.open_in_word(words, span, offset)
  }

  Place { word: span, offset }
}

// Returns the first position from `start` on whose depth is at most `limit`. There always is one,
// since the depth is 0 after the root's close.
simd fn GeneralIndex.next_at_most(self, words: [u64], start: Size, limit: Size) -> Size {
  require start <= @size
  proved require @describes(words)
  claim model.is_next(words, start, limit, result) and result <= @size

  spec word_end = start / 64 * 64 + 64
  offsets = @offsets_at_most(words, start / 64, limit)
  nearby = offsets >> (start % 64)
  proof {
    model.in_tree(words, @size, @size)
    word.shifted_down(offsets, start % 64)
    model.first_mark(
      words,
      start / 64,
      offsets & word.bits_between(start % 64, 63),
      limit,
      start % 64,
      63,
    )
    model.lowest_below(words, start, min(start + nearby.trailing_zeros(), word_end), @size)
  }

  if nearby != 0 { return start + nearby.trailing_zeros() }

  proof model.lowest_below(words, word_end, covered(words), @size)
  number = @find_word(words, start / 64, limit, :after)
  proof {
    model.lowest_join(words, start, word_end, 64 * number)
    model.lowest_below(words, start, 64 * number, @size)
  }

  in_found = @offsets_at_most(words, number, limit)
  spec found = number * 64 + in_found.trailing_zeros()
  proof {
    model.first_mark(words, number, in_found, limit, 0, 63)
    model.lowest_join(words, start, 64 * number, found)
    model.lowest_below(words, start, found, @size)
  }

  number * 64 + in_found.trailing_zeros()
}

// Returns the last position up to and including `start` whose depth is at most `limit`. There
// always is one, since the depth is 0 at the root's open.
simd fn GeneralIndex.previous_at_most(self, words: [u64], start: Size, limit: Size) -> Size {
  require start <= @size
  proved require @describes(words)
  claim model.is_previous(words, start, limit, result)

  spec word_start = start / 64 * 64
  offsets = @offsets_at_most(words, start / 64, limit)
  nearby = offsets <<% (63 - start % 64)
  proof {
    word.shifted_up(offsets, start % 64)
    model.last_mark(
      words,
      start / 64,
      offsets & word.bits_between(0, start % 64),
      limit,
      0,
      start % 64,
    )
  }

  if nearby != 0 { return start - nearby.leading_zeros() }

  proof {
    model.lowest_below(words, 0, start + 1, 0)
    model.lowest_join(words, 0, word_start, start + 1)
  }

  number = @find_word(words, start / 64, limit, :before)
  in_found = @offsets_at_most(words, number, limit)
  proof {
    model.last_mark(words, number, in_found, limit, 0, 63)
    model.lowest_join(words, 64 * number + 64, word_start, start + 1)
    model.lowest_join(words, 64 * number + last_set_bit(in_found) + 1, 64 * number + 64, start + 1)
  }

  number * 64 + last_set_bit(in_found)
}

// Which way a search goes. Each call names one, so it's settled when the search is inlined.
type Side = before | after

// Returns a mask of the lanes on this side of a lane.
inline fn Side.beside(self, lane: Lane) -> u64 {
  match self {
    :before => word.bits_before(lane)
    :after => word.bits_after(lane)
  }
}

// Returns the lane of a mask that a search on this side meets first.
inline fn Side.nearest(self, mask: u64) -> Int {
  match self {
    :before => last_set_bit(mask)
    :after => mask.trailing_zeros()
  }
}

// Returns the nearest word on one side of this one that has a depth of at most `limit`. The two
// lowest levels are written out, since a loop would branch on the level at every step.
inline fn GeneralIndex.find_word(self, words: [u64], from: Size, limit: Size, side: Side) -> Size {
  spec goal = Search { side, from, limit }

  proved require @describes(words) and goal.can_succeed(words)
  claim goal.has_found(words, 0, result)

  var segment: Size = from / fanout
  low_words = @lanes_at_most(words, 0, segment, limit)
  var lanes = low_words & side.beside(from % fanout)
  proof climb(words, goal, 0, from, low_words)
  if lanes != 0 { return segment * fanout + side.nearest(lanes) }

  var group: Size = segment / fanout
  low_segments = @lanes_at_most(words, 1, group, limit)
  lanes = low_segments & side.beside(segment % fanout)
  proof climb(words, goal, 1, segment, low_segments)
  if lanes == 0 {
    group = @find_group(words, from, group, limit, side)
    lanes = @lanes_at_most(words, 1, group, limit)
    proof descend(words, goal, 1, group, lanes)
  }

  segment = group * fanout + side.nearest(lanes)
  lanes = @lanes_at_most(words, 0, segment, limit)
  proof descend(words, goal, 0, segment, lanes)
  segment * fanout + side.nearest(lanes)
}

inline fn GeneralIndex.find_group(
  self,
  words: [u64],
  from: Size,
  group: Size,
  limit: Size,
  side: Side,
) -> Size {
  spec goal = Search { side, from, limit }

  proved require @describes(words) and goal.can_succeed(words) and goal.has_passed(words, 2, group)
  claim goal.has_found(words, 2, result)

  var level: Size = 0, span: Size = group
  loop {
    // The search has ruled out the rest of the span that it climbs from.
    invariant level <= @upper_levels.size and goal.has_passed(words, level + 2, span)
    decreases @upper_levels.size - level

    proof row_to_climb(self, words, goal, level + 2, span)
    low_spans = @upper_lanes_at_most(words, level, span / fanout, limit)
    lanes = low_spans & side.beside(span % fanout)
    proof climb(words, goal, level + 2, span, low_spans)
    if lanes != 0 {
      span = span / fanout * fanout + side.nearest(lanes)
      break
    }

    (level, span) = (level + 1, span / fanout)
  }

  for below in reverse 0..level {
    invariant goal.has_found(words, below + 2, span)

    lanes = @upper_lanes_at_most(words, below, span, limit)
    proof descend(words, goal, below + 2, span, lanes)
    span = span * fanout + side.nearest(lanes)
  }

  span
}

inline fn last_set_bit(mask: u64) -> Int { 63 - mask.leading_zeros() }

// Returns a mask of the positions in a word whose depth is at most `limit`.
inline fn GeneralIndex.offsets_at_most(self, words: [u64], number: Size, limit: Size) -> u64 {
  proved require @describes(words) and 64 * number <= @size
  claim model.marks(words, number, result, limit, 0, 63) by {
    model.relative_marks(words, number, result, limit)
  }

  word.offsets_at_most(words[number], limit - @word_depth(words, number))
}

// Returns a mask of the spans in a row that have a depth of at most `limit`.
inline fn GeneralIndex.lanes_at_most(
  self,
  words: [u64],
  level: Size,
  row: Size,
  limit: Size,
) -> u64 {
  proved require @describes(words) and @has_row(words, level, row)
  claim marks_spans(words, level, row, result, limit)

  if level >= 2 { return @upper_lanes_at_most(words, level - 2, row, limit) }
  lanes: u64 = if level == 0 {
    segment = @segments[row]
    relative_limit = narrow_limit(limit - @segment_depth(words, row))
    masks.bitmask_x16(lane => segment.low(lane) <= relative_limit)
  } else {
    group = @groups[row]
    relative_limit = narrow_limit(limit - group.depth)
    masks.bitmask_x16(lane => group.lows[lane] <= relative_limit)
  }

  prove every lane in 0..64 {
    word.is_set(lanes, lane)
      == (lane < fanout and span_low(words, level, row * fanout + lane) <= limit)
  } by {
    if lane < fanout and level == 0 { word_in_segment(self, words, row, lane) }
    if lane < fanout and level == 1 { segment_in_group(self, words, row, lane) }
  }

  lanes
}

// The same for a row of the upper levels, which are numbered from 0.
inline fn GeneralIndex.upper_lanes_at_most(
  self,
  words: [u64],
  level: Size,
  row: Size,
  limit: Size,
) -> u64 {
  proved require @describes(words) and @has_row(words, level + 2, row)
  claim marks_spans(words, level + 2, row, result, limit)

  upper = @upper_levels[level][row]
  lanes: u64 = masks.bitmask_x16(lane => upper.lows[lane] <= limit)
  prove every lane in 0..64 {
    word.is_set(lanes, lane)
      == (lane < fanout and span_low(words, level + 2, row * fanout + lane) <= limit)
  }

  lanes
}

// No depth is a whole group away from the start of its group, so a limit that's further than that
// compares with them all in the same way as one that's just that far.
inline fn narrow_limit(limit: Int) -> i16 { i16(limit.clamp(-group_bits, group_bits)) }
