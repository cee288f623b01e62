// Why a search that climbs the levels and comes down again finds the nearest low position.

part of general

// The mask has the spans of a row that go as low as `limit`.
spec fn marks_spans(words: [u64], level: Int, row: Int, mask: u64, limit: Int) -> Bool {
  opaque

  every lane in 0..64 {
    word.is_set(mask, lane)
      == (lane < fanout and span_low(words, level, row * fanout + lane) <= limit)
  }
}

proof fn clear_spans(
  words: [u64],
  level: Int,
  row: Int,
  mask: u64,
  limit: Size,
  from: Int,
  to: Int,
) {
  spec first = row * fanout

  require marks_spans(words, level, row, mask, limit), 0 <= from <= to <= fanout
  require every lane in from..to { not word.is_set(mask, lane) }
  decreases to

  claim model.lowest(words, edge(words, level, first + from), edge(words, level, first + to))
    > limit

  if from < to {
    clear_spans(words, level, row, mask, limit, from, to - 1)
    model.lowest_join(
      words,
      edge(words, level, first + from),
      edge(words, level, first + to - 1),
      edge(words, level, first + to),
    )
  }
}

// A search looks on one side of a word, for a depth of at most `limit`.
spec data Search { side: Side, from: Int, limit: Int }

// There's something to find.
spec fn Search.can_succeed(self, words: [u64]) -> Bool {
  0 <= @limit <= 1 << 56 and 0 <= 64 * @from < covered(words) and match @side {
    :after => model.lowest(words, 64 * @from + 64, covered(words)) <= @limit
    :before => model.lowest(words, 0, 64 * @from) <= @limit
  }
}

// The span has the word that the search is from, and nothing to find.
spec fn Search.has_passed(self, words: [u64], level: Int, span: Int) -> Bool {
  (start, end) = (edge(words, level, span), edge(words, level, span + 1))
  span >= 0 and start <= 64 * @from and 64 * @from + 64 <= end and match @side {
    :after => model.lowest(words, 64 * @from + 64, end) > @limit
    :before => model.lowest(words, start, 64 * @from) > @limit
  }
}

// The span has something to find, and there's nothing nearer.
spec fn Search.has_found(self, words: [u64], level: Int, span: Int) -> Bool {
  (start, end) = (edge(words, level, span), edge(words, level, span + 1))
  span >= 0 and start < end and span_low(words, level, span) <= @limit and match @side {
    :after => 64 * @from + 64 <= start and model.lowest(words, 64 * @from + 64, start) > @limit
    :before => end <= 64 * @from and model.lowest(words, end, 64 * @from) > @limit
  }
}

// Of the lanes `from..to` of a row, `lanes` has those that are low enough.
proof fn nearest_span(
  words: [u64],
  side: Side,
  level: Int,
  row: Int,
  mask: u64,
  limit: Size,
  lanes: u64,
  from: Int,
  to: Int,
) {
  spec (first, lane) = (row * fanout, side.nearest(lanes))
  spec (start, end) = (edge(words, level, first + from), edge(words, level, first + to))

  require marks_spans(words, level, row, mask, limit), 0 <= from <= to <= fanout
  require every at in 0..64 {
    word.is_set(lanes, at) == (word.is_set(mask, at) and from <= at < to)
  }

  claim if lanes == 0 {
    model.lowest(words, start, end) > limit
  } else {
    from <= lane < to and span_low(words, level, first + lane) <= limit and match side {
      :after => model.lowest(words, start, edge(words, level, first + lane)) > limit
      :before => model.lowest(words, edge(words, level, first + lane + 1), end) > limit
    }
  }

  word.last_bit(lanes)
  spec (clear_from, clear_to) = if lanes == 0 {
    (from, to)
  } else if side is :after {
    (from, lane)
  } else {
    (lane + 1, to)
  }

  clear_spans(words, level, row, mask, limit, clear_from, clear_to)
}

proof fn climb(words: [u64], search: Search, level: Int, span: Int, mask: u64) {
  spec (row, lane) = (span / fanout, span % fanout)

  require level >= 0, 0 <= search.limit <= 1 << 56, search.has_passed(words, level, span)
  require marks_spans(words, level, row, mask, search.limit)

  spec lanes = mask & search.side.beside(lane)
  spec found = row * fanout + search.side.nearest(lanes)
  claim if lanes == 0 {
    search.has_passed(words, level + 1, row)
  } else {
    found / fanout == row and search.has_found(words, level, found)
  }

  spec (from, to) = if search.side is :after { (lane + 1, fanout) } else { (0, lane) }
  prove every at in 0..64 {
    word.is_set(lanes, at) == (word.is_set(mask, at) and from <= at < to)
  } by {
    word.bit_after(lane, at)
  }

  nearest_span(words, search.side, level, row, mask, search.limit, lanes, from, to)
  if search.side is :after {
    spec stop = if lanes == 0 { row * fanout + fanout } else { found }
    model.lowest_join(
      words,
      64 * search.from + 64,
      edge(words, level, span + 1),
      edge(words, level, stop),
    )
  } else {
    spec stop = if lanes == 0 { row * fanout } else { found + 1 }
    model.lowest_join(words, edge(words, level, stop), edge(words, level, span), 64 * search.from)
  }
}

proof fn descend(words: [u64], search: Search, level: Int, row: Int, mask: u64) {
  spec found = row * fanout + search.side.nearest(mask)

  require level >= 0, 0 <= search.limit <= 1 << 56, search.has_found(words, level + 1, row)
  require marks_spans(words, level, row, mask, search.limit)

  claim found / fanout == row and search.has_found(words, level, found)

  nearest_span(words, search.side, level, row, mask, search.limit, mask, 0, fanout)
  if search.side is :after {
    model.lowest_join(
      words,
      64 * search.from + 64,
      edge(words, level + 1, row),
      edge(words, level, found),
    )
  } else {
    model.lowest_join(
      words,
      edge(words, level, found + 1),
      edge(words, level + 1, row + 1),
      64 * search.from,
    )
  }
}

// A search that can succeed never climbs past the top row.
proof fn row_to_climb(index: GeneralIndex, words: [u64], search: Search, level: Int, span: Int) {
  require index.describes(words),
    search.can_succeed(words),
    0 <= level <= index.upper_levels.size + 2
  require search.has_passed(words, level, span)
  claim index.has_row(words, level, span / fanout)
}

// The lanes of a mask are spans of `width` positions from `start`, and it has those with at most
// `number` opens before them.
proof fn last_lane(words: [u64], start: Int, width: Int, number: Int, mask: u64) {
  spec lane = last_set_bit(mask)

  require width == 64 or width == segment_bits
  require model.opens(words, start) <= number < model.opens(words, start + fanout * width)
  require every at in 0..64 {
    word.is_set(mask, at) == (at < fanout and model.opens(words, start + at * width) <= number)
  }

  claim 0 <= lane < fanout
  claim model.opens(words, start + lane * width)
    <= number
    < model.opens(words, start + (lane + 1) * width)

  word.last_bit(mask)
}

proof fn between_samples(index: GeneralIndex, words: [u64], number: Int) {
  spec sample = number / group_bits

  require index.describes(words), 0 <= number < index.size / 2

  claim sample + 1 < index.open_samples.size
  spec (first, last) = (index.open_samples[sample], index.open_samples[sample + 1])
  claim first <= last < index.groups.size
  claim model.opens(words, first * group_bits)
    <= number
    < model.opens(words, (last + 1) * group_bits)
  claim every at, group in index.groups { group.is_of(words, at) }

  model.opens_grow(words, (last + 1) * group_bits, first * group_bits)
  model.opens_and_depth(words, covered(words))
  model.in_tree(words, index.size, covered(words))
}
