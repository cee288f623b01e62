// Why the pieces of a range cover it exactly, and what the index holds for each.

part of general

spec fn WordPart.start(self) -> Int { 64 * @number + @first }

spec fn WordPart.end(self) -> Int { 64 * @number + @last + 1 }

// Where the span in one of the row's lanes starts.
spec fn Run.edge(self, lane: Int) -> Int { span_start(@level, @row * fanout + lane) }

spec fn Piece.covers(self, start: Int, end: Int) -> Bool {
  match self {
    :bits(part) => part.first <= part.last and part.start() == start and part.end() == end
    :spans(run) =>
      run.first <= run.last and run.edge(run.first) == start and run.edge(run.last + 1) == end
  }
}

// The span goes no lower than `depth`, and has at least `count` positions there.
spec fn has_lows(words: [u64], level: Int, span: Int, depth: Int, count: Int) -> Bool {
  (start, end) = (span_start(level, span), span_start(level, span + 1))
  model.lowest(words, start, end) >= depth and model.low_count(words, start, end, depth) >= count
}

// The run isn't empty, and is all inside the tree.
spec fn Run.is_within(self, size: Int) -> Bool { @first <= @last and @edge(@last + 1) <= size }

proof fn span_start_by_shifting(level: Int, span: Int) {
  require 0 <= level <= 12
  decreases level
  claim span_start(level, span) == span * (1 << (6 + level * fanout_log))

  if level > 0 { span_start_by_shifting(level - 1, fanout * span) }
}

proof fn run_fits(start: Size, length: Size, level: Int, count: Int) {
  spec span_log = 6 + level * fanout_log

  require 0 <= level <= 12, start % (1 << span_log) == 0, length >= 1 << span_log

  claim length >> span_log >= 1
  claim if 1 <= count <= length >> span_log {
    1 <= count << span_log <= length
      and span_start(level, start >> span_log) == start
      and span_start(level, (start >> span_log) + count) == start + (count << span_log)
  }

  span_start_by_shifting(level, start >> span_log)
}

proof fn higher_spans_are_longer(level: Int, higher: Int) {
  require 0 <= level <= higher
  decreases higher
  claim span_start(level, 1) <= span_start(higher, 1)

  if level < higher { higher_spans_are_longer(level, higher - 1) }
}

proof fn run_has_row(index: GeneralIndex, words: [u64], run: Run) {
  require index.describes(words), run.is_within(index.size)
  claim index.has_row(words, run.level, run.row) and 0 <= run.edge(0) <= run.edge(run.first)

  if run.level > index.upper_levels.size + 1 {
    higher_spans_are_longer(index.upper_levels.size + 2, run.level)
  }
}

// `low` is at most the lowest depth of each span before the lane `end`, and is one of those.
proof fn lowest_of_spans(words: [u64], run: Run, end: Int, low: Int) {
  spec lowest = model.lowest(words, run.edge(run.first), run.edge(end))

  require run.first <= end
  decreases end

  claim if low <= Int.max_value() and every lane in run.first..end { low <= run.low(words, lane) } {
    low <= lowest
  }

  claim every lane in run.first..end { lowest <= run.low(words, lane) }

  if run.first < end {
    lowest_of_spans(words, run, end - 1, low)
    model.lowest_join(words, run.edge(run.first), run.edge(end - 1), run.edge(end))
  }
}

spec fn Run.low(self, words: [u64], lane: Int) -> Int {
  model.lowest(words, @edge(lane), @edge(lane + 1))
}

// The number of positions at this depth in the run's lanes before `end`.
spec fn Run.count_before(self, words: [u64], end: Int, depth: Int) -> Int {
  model.low_count(words, @edge(@first), @edge(end.clamp(@first, @last + 1)), depth)
}

// What a loop over a run's marked spans knows when it goes from the lane `done` to the next.
proof fn next_marked_span(words: [u64], size: Int, run: Run, mask: u64, depth: Size, done: Int) {
  spec marked = mask & run.mask()
  spec lane = word.bits_from(marked, done).trailing_zeros()

  require run.is_within(size), size < covered(words), 0 <= done <= 64
  require marks_spans(words, run.level, run.row, mask, depth)
  require model.lowest(words, run.edge(run.first), run.edge(run.last + 1)) >= depth

  claim run.count_before(words, lane, depth) == run.count_before(words, done, depth)
  claim lane == 64
    or (run.first <= lane <= run.last
      and run.low(words, lane) == depth
      and run.count_before(words, lane + 1, depth)
        == run.count_before(words, lane, depth)
          + model.low_count(words, run.edge(lane), run.edge(lane + 1), depth))

  prove every at in 0..64 {
    word.is_set(marked, at) == (word.is_set(mask, at) and run.first <= at <= run.last)
  }

  spec (from, to) = (done.clamp(run.first, run.last + 1), lane.clamp(run.first, run.last + 1))
  clear_spans(words, run.level, run.row, mask, depth, from, to)
  model.low_count_is_zero(words, run.edge(from), run.edge(to), depth)
  model.low_count_join(words, run.edge(run.first), run.edge(from), run.edge(to), depth)
  if lane < 64 {
    prove word.is_set(marked, lane) and word.is_set(mask, lane)
    unfold marks_spans(words, run.level, run.row, mask, depth)
    model.lowest_within(
      words,
      run.edge(run.first),
      run.edge(run.last + 1),
      run.edge(lane),
      run.edge(lane + 1),
    )
    model.low_count_join(words, run.edge(run.first), run.edge(lane), run.edge(lane + 1), depth)
  }
}
