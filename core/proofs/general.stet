// What the general index holds, and how its levels fit together.

part of general

// The first position of a span.
spec fn span_start(level: Int, span: Int) -> Int {
  opaque

  decreases level
  claim if level == 0 { result == 64 * span }
  claim if level == 1 { result == segment_bits * span }
  claim if level == 2 { result == group_bits * span }
  claim if span == 0 { result == 0 }
  claim if span >= 0 { result >= 64 * span }

  if level <= 0 { 64 * span } else { span_start(level - 1, fanout * span) }
}

proof fn spans_in_order(level: Int, a: Int, b: Int) {
  about span_start(level, a), span_start(level, b)

  decreases level

  claim if a < b { span_start(level, a) < span_start(level, b) }

  if level > 0 { spans_in_order(level - 1, fanout * a, fanout * b) }
}

proof fn row_is_a_span(level: Int, row: Int) {
  require level >= 0
  claim span_start(level + 1, row) == span_start(level, fanout * row)
  claim span_start(level + 1, row + 1) == span_start(level, fanout * row + fanout)
}

// The index covers the positions before this one.
spec fn covered(words: [u64]) -> Int { (model.size_of(words) / group_bits + 1) * group_bits }

// Where a span starts, and the one before it ends. Those that are past the last group are empty.
spec fn edge(words: [u64], level: Int, span: Int) -> Int {
  min(span_start(level, span), covered(words))
}

spec fn span_low(words: [u64], level: Int, span: Int) -> Int {
  model.lowest(words, edge(words, level, span), edge(words, level, span + 1))
}

// Just this many of a level's spans aren't empty.
spec fn is_span_count(words: [u64], level: Int, count: Int) -> Bool {
  count > 0 and span_start(level, count - 1) < covered(words) <= span_start(level, count)
}

spec fn summarizes(
  words: [u64],
  start: Int,
  end: Int,
  low: Int,
  low_count: Int,
  high: Int,
) -> Bool {
  low == model.lowest(words, start, end)
    and low_count == model.low_count(words, start, end, low)
    and high == model.highest(words, start, end)
}

spec fn Summary.is_of(self, words: [u64], start: Int, end: Int) -> Bool {
  summarizes(words, start, end, @low, @low_count, @high)
}

spec fn Summary.is_of_span(self, words: [u64], level: Int, span: Int) -> Bool {
  opaque

  @is_of(words, edge(words, level, span), edge(words, level, span + 1))
}

proof fn summaries_join(words: [u64], start: Int, middle: Int, end: Int) {
  spec (left, right) = (model.lowest(words, start, middle), model.lowest(words, middle, end))
  spec low = min(left, right)

  require start <= middle <= end

  claim model.lowest(words, start, end) == low
  claim model.highest(words, start, end)
    == max(model.highest(words, start, middle), model.highest(words, middle, end))
  claim model.low_count(words, start, end, low)
    == (if left == low { model.low_count(words, start, middle, left) } else { 0 })
      + (if right == low { model.low_count(words, middle, end, right) } else { 0 })

  if low < left { model.low_count_is_zero(words, start, middle, low) }
}

spec fn word_summary(words: [u64], segment: Int, lane: Int) -> Int {
  start = segment * segment_bits + 64 * lane
  64 * (model.opens(words, start) - model.opens(words, segment * segment_bits))
    + model.depth(words, start)
    - model.lowest(words, start, start + 64)
}

spec fn Segment.is_of(self, words: [u64], number: Int) -> Bool {
  opaque

  every lane in 0..fanout { @summaries[lane] == word_summary(words, number, lane) }
}

spec fn Group.has_segment(self, words: [u64], lane: Lane, start: Int) -> Bool {
  @depth + @depths[lane] == model.depth(words, start)
    and summarizes(
      words,
      start,
      start + segment_bits,
      @depth + @lows[lane],
      @low_counts[lane],
      @depth + @highs[lane],
    )
}

spec fn Group.is_of(self, words: [u64], number: Int) -> Bool {
  opaque

  claim if result { @depth == model.depth(words, number * group_bits) }

  @depth == model.depth(words, number * group_bits) and every lane in 0..fanout {
    @has_segment(words, lane, number * group_bits + lane * segment_bits)
  }
}

spec fn UpperRow.has_span(self, words: [u64], lane: Lane, level: Int, span: Int) -> Bool {
  summarizes(
    words,
    edge(words, level, span),
    edge(words, level, span + 1),
    @lows[lane],
    @low_counts[lane],
    @highs[lane],
  )
}

spec fn UpperRow.is_of(self, words: [u64], level: Int, row: Int) -> Bool {
  opaque

  every lane in 0..fanout { @has_span(words, lane, level, row * fanout + lane) }
}

spec fn is_level(words: [u64], level: Int, rows: [UpperRow]) -> Bool {
  opaque

  claim if result { is_span_count(words, level + 1, rows.size) }

  is_span_count(words, level + 1, rows.size)
    and every number, row in rows { row.is_of(words, level, number) }
}

spec fn are_upper_levels(words: [u64], levels: [List<UpperRow>]) -> Bool {
  levels.size > 0
    and levels[levels.size - 1].size == 1
    and every number, rows in levels { is_level(words, number + 2, rows) }
}

// It's the last group that has at most `number` opens before it.
spec fn is_group_of(words: [u64], number: Int, group: Int) -> Bool {
  0 <= group * group_bits < covered(words)
    and model.opens(words, group * group_bits) <= number
    and ((group + 1) * group_bits == covered(words)
      or number < model.opens(words, (group + 1) * group_bits))
}

pub spec fn GeneralIndex.describes(self, words: [u64]) -> Bool {
  opaque

  claim if result {
    model.holds_tree(words, @size) and @size == model.size_of(words)
  }

  claim if result {
    @groups.size == @size / group_bits + 1 and @segments.size == fanout * @groups.size
  }

  model.holds_tree(words, @size)
    and @size == model.size_of(words)
    and @groups.size == @size / group_bits + 1
    and @segments.size == fanout * @groups.size
    and (every number, segment in @segments { segment.is_of(words, number) })
    and (every number, group in @groups { group.is_of(words, number) })
    and are_upper_levels(words, @upper_levels)
    and @open_samples.size == @size / 2 / group_bits + 2
    and every sample, group in @open_samples { is_group_of(words, sample * group_bits, group) }
}

proof fn word_in_segment(index: GeneralIndex, words: [u64], number: Int, lane: Lane) {
  spec (segment, first) = (index.segments[number], number * segment_bits)
  spec start = first + 64 * lane

  require index.describes(words), 0 <= number < index.segments.size

  claim segment.summaries[lane] >> 6
    == model.opens(words, start) - model.opens(words, first)
    <= 64 * lane
  claim segment.summaries[lane] & 63
    == model.depth(words, start) - model.lowest(words, start, start + 64)
  claim 2 * (segment.summaries[lane] >> 6) - 64 * lane
    == model.depth(words, start) - model.depth(words, first)

  unfold index.describes(words)
  model.lowest_is_near(words, start, start + 64)
  model.opens_and_depth(words, first)
}

proof fn segment_in_group(index: GeneralIndex, words: [u64], number: Int, lane: Lane) {
  spec (group, first) = (index.groups[number], number * group_bits)
  spec start = first + lane * segment_bits

  require index.describes(words), 0 <= number < index.groups.size

  claim group.depth == model.depth(words, first) and group.has_segment(words, lane, start)
  claim -group_bits < group.lows[lane] < group_bits

  model.lowest_is_near(words, start, start + segment_bits)
  model.moves(words, first, start)
}

// The index has this row, and some span of it isn't empty.
spec fn GeneralIndex.has_row(self, words: [u64], level: Int, row: Int) -> Bool {
  0 <= level <= @upper_levels.size + 1 and row >= 0 and span_start(level + 1, row) < covered(words)
}

proof fn span_in_row(index: GeneralIndex, words: [u64], level: Int, row: Int, lane: Lane) {
  require index.describes(words), level >= 2, index.has_row(words, level, row)
  claim row < index.upper_levels[level - 2].size
  claim index.upper_levels[level - 2][row].has_span(words, lane, level, row * fanout + lane)
}

// A group's position plus its depth is twice the opens before it, so that never falls.
proof fn groups_count_opens(words: [u64], groups: [Group]) {
  require every number, group in groups { group.is_of(words, number) }
  claim every at in 0..groups.size {
    at * group_bits + groups[at].depth == 2 * model.opens(words, at * group_bits)
  }

  claim every later in 0..groups.size {
    every earlier in 0..later {
      earlier * group_bits + groups[earlier].depth <= later * group_bits + groups[later].depth
    }
  }

  prove every at in 0..groups.size {
    at * group_bits + groups[at].depth == 2 * model.opens(words, at * group_bits)
  } by {
    model.opens_and_depth(words, at * group_bits)
  }
}
