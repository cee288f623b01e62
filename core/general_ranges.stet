// Questions about a range of positions. Each cuts the range into a few pieces that the index has
// summaries for, so its time grows only with the logarithm of the range's length.

part of general

// A range has at most one piece of a word at each end, and two runs of each level between them.
type Piece = bits(WordPart) | spans(Run)

// The offsets `first..=last` of a word.
type WordPart { number: Size, first: word.Offset, last: word.Offset }

// The spans in the lanes `first..=last` of a row.
type Run { level: Size, row: Size, first: Lane, last: Lane }

// Returns the first piece of the positions `start..end`, and how many of them it has.
inline fn first_piece(start: Size, end: Size) -> (Piece, word.Distance) {
  require start < end
  claim result.1 <= end - start and result.0.covers(start, start + result.1)

  if start % 64 != 0 or end - start < 64 {
    first = start % 64
    last = min(first + end - start, 64) - 1
    return (:bits(WordPart { number: start / 64, first, last }), last - first + 1)
  }

  // Use the highest level that has a span which starts here and fits in the range.
  largest = min(start.trailing_zeros(), last_set_bit(u64(end - start)))
  level = (largest - 6) / fanout_log
  proof run_fits(start, end - start, level, 1)

  span_log = 6 + level * fanout_log
  span = start >> span_log
  first = span % fanout
  last = min(first + ((end - start) >> span_log), fanout) - 1
  (:spans(Run { level, row: span / fanout, first, last }), (last - first + 1) << span_log)
}

inline fn Run.has(self, lane: Lane) -> Bool {
  (i16(@first) <= i16(lane)) & (i16(lane) <= i16(@last))
}

// Returns the lowest depth at the positions `start..end`.
simd fn GeneralIndex.lowest(self, words: [u64], start: Size, end: Size) -> Int {
  require start < end <= @size
  proved require @describes(words)
  claim result == model.lowest(words, start, end)

  var low = Int.max_value(), done = start
  while done < end {
    // The answer is right for the pieces so far.
    invariant start <= done <= end and low == model.lowest(words, start, done)
    decreases end - done

    (piece, length) = first_piece(done, end)
    low = min(low, match piece {
      :bits(part) => @lowest_in_word(words, part)
      :spans(run) => @lowest_in_run(words, run)
    })

    proof model.lowest_join(words, start, done, done + length)
    done += length
  }

  low
}

inline fn GeneralIndex.lowest_in_word(self, words: [u64], part: WordPart) -> Int {
  proved require @describes(words) and part.first <= part.last and part.end() <= @size
  claim result == model.lowest(words, part.start(), part.end())

  proof model.lowest_in_word(words, part.number, part.first, part.last)
  @word_depth(words, part.number) + word.lowest(words[part.number], part.first, part.last)
}

inline fn GeneralIndex.lowest_in_run(self, words: [u64], run: Run) -> Int {
  proved require @describes(words) and run.is_within(@size)
  claim result == model.lowest(words, run.edge(run.first), run.edge(run.last + 1))

  proof run_has_row(self, words, run)
  var low = Int.max_value()
  if run.level == 0 {
    segment = @segments[run.row]
    base = @segment_depth(words, run.row)
    prove every lane in run.first..=run.last {
      base + segment.low(lane) == run.low(words, lane)
    } by {
      word_in_segment(self, words, run.row, lane)
    }

    low = base + run.narrow_minimum(lane => segment.low(lane))
    prove any lane in run.first..=run.last { low == run.low(words, lane) }
    prove every lane in run.first..=run.last { low <= run.low(words, lane) }
  } else if run.level == 1 {
    group = @groups[run.row]
    prove every lane in run.first..=run.last {
      group.depth + group.lows[lane] == run.low(words, lane)
    } by {
      segment_in_group(self, words, run.row, lane)
    }

    proof segment_in_group(self, words, run.row, run.first)
    low = group.depth + run.narrow_minimum(lane => group.lows[lane])
    prove any lane in run.first..=run.last { low == run.low(words, lane) }
    prove every lane in run.first..=run.last { low <= run.low(words, lane) }
  } else {
    proof span_in_row(self, words, run.level, run.row, 0)
    upper = @upper_levels[run.level - 2][run.row]
    for lane in 0..fanout {
      invariant low == model.lowest(words, run.edge(run.first), run.edge(min(lane, run.last + 1)))

      proof {
        span_in_row(self, words, run.level, run.row, lane)
        if run.first <= lane {
          model.lowest_join(words, run.edge(run.first), run.edge(lane), run.edge(lane + 1))
        }
      }

      low = min(low, if run.first <= lane <= run.last { upper.lows[lane] } else { Int.max_value() })
    }
  }

  proof lowest_of_spans(words, run, run.last + 1, low)
  low
}

// Every lane is read, so that the loop is a few vector instructions with no branch.
inline fn Run.narrow_minimum(self, value_in: fn(Lane) -> i16) -> i16 {
  claim every lane in @first..=@last { result <= value_in(lane) }
  claim @first > @last or any lane in @first..=@last { result == value_in(lane) }

  var low = i16.max_value()
  for lane in 0..fanout {
    value = value_in(lane)
    low = min(low, if @has(lane) { value } else { i16.max_value() })
  }

  low
}

// Returns the highest depth at the positions `start..end`.
simd fn GeneralIndex.highest(self, words: [u64], start: Size, end: Size) -> Int {
  require start < end <= @size
  proved require @describes(words)
  claim result == model.highest(words, start, end)

  var high = Int.min_value(), done = start
  while done < end {
    // The answer is right for the pieces so far.
    invariant start <= done <= end and high == model.highest(words, start, done)
    decreases end - done

    (piece, length) = first_piece(done, end)
    high = max(high, match piece {
      :bits(part) => @highest_in_word(words, part)
      :spans(run) => @highest_in_run(words, run)
    })

    proof model.highest_join(words, start, done, done + length)
    done += length
  }

  high
}

inline fn GeneralIndex.highest_in_word(self, words: [u64], part: WordPart) -> Int {
  proved require @describes(words) and part.first <= part.last and part.end() <= @size
  claim result == model.highest(words, part.start(), part.end())

  proof model.highest_in_word(words, part.number, part.first, part.last)
  @word_depth(words, part.number) + word.highest(words[part.number], part.first, part.last)
}

inline fn GeneralIndex.highest_in_run(self, words: [u64], run: Run) -> Int {
  proved require @describes(words) and run.is_within(@size)
  claim result == model.highest(words, run.edge(run.first), run.edge(run.last + 1))

  proof run_has_row(self, words, run)
  var high = Int.min_value()
  for lane in run.first..run.last + 1 {
    invariant high == model.highest(words, run.edge(run.first), run.edge(lane))

    proof {
      model.highest_join(words, run.edge(run.first), run.edge(lane), run.edge(lane + 1))
      if run.level == 1 { segment_in_group(self, words, run.row, lane) }
      if run.level >= 2 { span_in_row(self, words, run.level, run.row, lane) }
    }

    high = max(high, match run.level {
      0 => @highest_in_word(words, WordPart.whole(run.row * fanout + lane))
      1 => @groups[run.row].depth + @groups[run.row].highs[lane]
      else => @upper_levels[run.level - 2][run.row].highs[lane]
    })
  }

  high
}

// Returns how many of the positions `start..end` are at this depth. None of them may be lower.
simd fn GeneralIndex.count_at(self, words: [u64], start: Size, end: Size, depth: Size) -> Size {
  require start <= end <= @size
  proved require @describes(words) and model.lowest(words, start, end) >= depth
  claim result == model.low_count(words, start, end, depth)

  var count = 0, done = start
  while done < end {
    // The answer is right for the pieces so far.
    invariant start <= done <= end and count == model.low_count(words, start, done, depth)
    decreases end - done

    (piece, length) = first_piece(done, end)
    proof {
      model.lowest_within(words, start, end, done, done + length)
      model.low_count_join(words, start, done, done + length, depth)
    }

    count += match piece {
      :bits(part) => @offsets_in_part(words, part, depth).count_ones()
      :spans(run) => @count_in_run(words, run, depth)
    }

    done += length
  }

  count
}

// Returns a mask of the part's offsets whose depth is at most `limit`.
inline fn GeneralIndex.offsets_in_part(self, words: [u64], part: WordPart, limit: Size) -> u64 {
  proved require @describes(words) and part.first <= part.last and part.end() <= @size
  claim model.marks(words, part.number, result, limit, part.first, part.last)
  claim result.count_ones() == model.low_count(words, part.start(), part.end(), limit)

  offsets = @offsets_at_most(words, part.number, limit)
  proof model.count_marks(words, part.number, offsets & part.mask(), limit, part.first, part.last)

  offsets & part.mask()
}

inline fn GeneralIndex.count_in_run(self, words: [u64], run: Run, depth: Size) -> Size {
  spec start = run.edge(run.first)
  spec end = run.edge(run.last + 1)

  proved require @describes(words)
    and run.is_within(@size)
    and model.lowest(words, start, end) >= depth
  claim result == model.low_count(words, start, end, depth)

  proof run_has_row(self, words, run)
  low_spans = @lanes_at_most(words, run.level, run.row, depth)
  var count = 0
  spec var done = 0
  for lane in SetBits { mask: low_spans & run.mask() } {
    invariant 0 <= done <= 64 and _rest.mask == word.bits_from(low_spans & run.mask(), done)
    invariant count == run.count_before(words, done, depth)

    proof {
      word.next_bit(low_spans & run.mask(), done)
      next_marked_span(words, @size, run, low_spans, depth, done)
    }

    spec done = lane + 1
    count += @low_count(words, run, lane, depth)
  }

  proof next_marked_span(words, @size, run, low_spans, depth, done)
  count
}

// Of the positions that `count_at` counts, returns the one that has `number` others before it.
simd fn GeneralIndex.nth_at(
  self,
  words: [u64],
  start: Size,
  end: Size,
  depth: Size,
  number: Size,
) -> Size? {
  require start <= end <= @size
  proved require @describes(words) and model.lowest(words, start, end) >= depth
  claim model.is_nth_low(words, start, end, depth, number, result)

  var left = number, done = start
  while done < end {
    invariant start <= done <= end
    invariant left == number - model.low_count(words, start, done, depth)
    decreases end - done

    (piece, length) = first_piece(done, end)
    proof model.lowest_within(words, start, end, done, done + length)

    found = match piece {
      :bits(part) => @skip_in_word(words, part, depth, edit left)
      :spans(run) => @skip_in_run(words, run, depth, edit left)
    }

    if found is some(position) { return position }

    done += length
  }

  none
}

// Returns the position at this depth that has `left` others before it in the part. If there aren't
// that many, it takes their count off `left`.
inline fn GeneralIndex.skip_in_word(
  self,
  words: [u64],
  part: WordPart,
  depth: Size,
  edit left: Size,
) -> Size? {
  proved require @describes(words) and part.first <= part.last and part.end() <= @size
  claim model.is_nth_low(words, part.start(), part.end(), depth, old left, result)
  claim if result is none {
    left == old left - model.low_count(words, part.start(), part.end(), depth)
  }

  offsets = @offsets_in_part(words, part, depth)
  if left < offsets.count_ones() {
    offset = word.nth_set_bit(offsets, left)
    proof model.nth_mark(words, part.number, offsets, depth, part.first, part.last, offset)
    return part.number * 64 + offset
  }

  left -= offsets.count_ones()
  none
}

// The same for a run, where it goes down a level at a time to the word that has the position.
inline fn GeneralIndex.skip_in_run(
  self,
  words: [u64],
  run: Run,
  depth: Size,
  edit left: Size,
) -> Size? {
  spec start = run.edge(run.first)
  spec end = run.edge(run.last + 1)

  proved require @describes(words)
    and run.is_within(@size)
    and model.lowest(words, start, end) >= depth
  claim model.is_nth_low(words, start, end, depth, old left, result)
  claim if result is none { left == old left - model.low_count(words, start, end, depth) }

  var span = try @skip_lows(words, run, depth, edit left)
  for level in reverse 0..run.level {
    invariant start <= span_start(level, span) and span_start(level, span + 1) <= end
    invariant left == old left - model.low_count(words, start, span_start(level, span), depth)
    invariant has_lows(words, level, span, depth, left + 1)

    proof row_is_a_span(level, span)
    row = Run { level, row: span, first: 0, last: fanout - 1 }
    span = @skip_lows(words, row, depth, edit left) else never
    proof model.low_count_join(words, start, row.edge(0), span_start(level, span), depth)
  }

  position = @skip_in_word(words, WordPart.whole(span), depth, edit left) else never
  proof model.low_count_join(words, start, 64 * span, position, depth)
  position
}

// Skips spans for as long as that skips at most `left` positions at this depth, and takes those
// off `left`. Returns the span where it stopped, or none if it skipped them all.
inline fn GeneralIndex.skip_lows(
  self,
  words: [u64],
  run: Run,
  depth: Size,
  edit left: Size,
) -> Size? {
  spec start = run.edge(run.first)
  spec end = run.edge(run.last + 1)

  proved require @describes(words)
    and run.is_within(@size)
    and model.lowest(words, start, end) >= depth
  claim if result is some(span) {
    start <= span_start(run.level, span)
      and span_start(run.level, span + 1) <= end
      and left == old left - model.low_count(words, start, span_start(run.level, span), depth)
      and has_lows(words, run.level, span, depth, left + 1)
  } else {
    left == old left - model.low_count(words, start, end, depth)
  }

  proof run_has_row(self, words, run)
  low_spans = @lanes_at_most(words, run.level, run.row, depth)
  spec var done = 0
  for lane in SetBits { mask: low_spans & run.mask() } {
    invariant 0 <= done <= 64 and _rest.mask == word.bits_from(low_spans & run.mask(), done)
    invariant left == old left - run.count_before(words, done, depth)

    proof {
      word.next_bit(low_spans & run.mask(), done)
      next_marked_span(words, @size, run, low_spans, depth, done)
    }

    spec done = lane + 1
    count = @low_count(words, run, lane, depth)
    if left < count { return run.row * fanout + lane }
    left -= count
  }

  proof next_marked_span(words, @size, run, low_spans, depth, done)
  none
}

// Returns how many positions of a span are at its lowest depth, which is `low`.
inline fn GeneralIndex.low_count(self, words: [u64], run: Run, lane: Lane, low: Size) -> Size {
  proved require @describes(words) and run.is_within(@size) and run.first <= lane <= run.last
  proved require run.low(words, lane) == low
  claim result == model.low_count(words, run.edge(lane), run.edge(lane + 1), low)

  proof {
    run_has_row(self, words, run)
    if run.level >= 2 { span_in_row(self, words, run.level, run.row, lane) }
  }

  match run.level {
    0 => @offsets_in_part(words, WordPart.whole(run.row * fanout + lane), low).count_ones()
    1 => @groups[run.row].low_counts[lane]
    else => @upper_levels[run.level - 2][run.row].low_counts[lane]
  }
}

inline fn WordPart.whole(number: Size) -> WordPart { WordPart { number, first: 0, last: 63 } }

inline fn WordPart.mask(self) -> u64 { word.bits_between(@first, @last) }

inline fn Run.mask(self) -> u64 { word.bits_between(@first, @last) }
