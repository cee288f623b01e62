// Questions about a range of positions. Each cuts the range into a few pieces that the index has
// summaries for, so its time grows only with the logarithm of the range's length.

part of index

// Goes through the pieces of the positions `start..end`, from left to right. There's at most one
// piece of a word at each end, and two runs of each level between them.
type Pieces { start: Size, end: Size }

type Piece = bits(WordPart) | spans(Run)

// The offsets `first..=last` of a word.
type WordPart { number: Size, first: word.Offset, last: word.Offset }

// The spans in the lanes `first..=last` of a row.
type Run { level: Size, row: Size, first: Lane, last: Lane }

Pieces is Iterator {
  inline fn next(edit self) -> Piece? {
    if @start >= @end { return none }
    if @start % 64 != 0 or @end - @start < 64 {
      first = @start % 64
      last = min(first + @end - @start, 64) - 1
      number = @start / 64
      @start += last - first + 1
      return :bits(WordPart { number, first, last })
    }

    // Use the highest level that has a span which starts here and fits in the range.
    largest = min(@start.trailing_zeros(), last_set_bit(u64(@end - @start)))
    level = (largest - 6) / fanout_log
    span_log = 6 + level * fanout_log
    span = @start >> span_log
    first = span % fanout
    last = min(first + ((@end - @start) >> span_log), fanout) - 1
    @start += (last - first + 1) << span_log
    :spans(Run { level, row: span / fanout, first, last })
  }
}

inline fn Run.has(self, lane: Lane) -> Bool {
  (i16(@first) <= i16(lane)) & (i16(lane) <= i16(@last))
}

// Returns the lowest depth at the positions `start..end`.
pub simd fn Index.lowest(self, words: [u64], start: Size, end: Size) -> Int {
  require start < end <= @size

  var low = Int.max_value()
  for piece in Pieces { start, end } {
    low = min(low, match piece {
      :bits(part) =>
        @word_depth(words, part.number) + word.lowest(words[part.number], part.first, part.last)
      :spans(run) => @lowest_in_run(words, run)
    })
  }

  low
}

inline fn Index.lowest_in_run(self, words: [u64], run: Run) -> Int {
  if run.level == 0 {
    block = @blocks[run.row]
    @block_depth(words, run.row) + run.narrow_minimum(lane => block.low(lane))
  } else if run.level == 1 {
    group = @groups[run.row]
    group.depth + run.narrow_minimum(lane => group.lows[lane])
  } else {
    upper = @upper_levels[run.level - 2][run.row]
    var low = Int.max_value()
    for lane in 0..fanout {
      low = min(low, if run.first <= lane <= run.last { upper.lows[lane] } else { Int.max_value() })
    }

    low
  }
}

// Every lane is read, so that the loop is a few vector instructions with no branch.
inline fn Run.narrow_minimum(self, value_in: fn(Lane) -> i16) -> i16 {
  var low = i16.max_value()
  for lane in 0..fanout {
    value = value_in(lane)
    low = min(low, if @has(lane) { value } else { i16.max_value() })
  }

  low
}

// Returns the highest depth at the positions `start..end`.
pub simd fn Index.highest(self, words: [u64], start: Size, end: Size) -> Int {
  require start < end <= @size

  var high = Int.min_value()
  for piece in Pieces { start, end } {
    high = max(high, match piece {
      :bits(part) => @highest_in_word(words, part)
      :spans(run) => @highest_in_run(words, run)
    })
  }

  high
}

inline fn Index.highest_in_word(self, words: [u64], part: WordPart) -> Int {
  @word_depth(words, part.number) + word.highest(words[part.number], part.first, part.last)
}

inline fn Index.highest_in_run(self, words: [u64], run: Run) -> Int {
  var high = Int.min_value()
  for lane in run.first..=run.last {
    high = max(high, match run.level {
      0 => @highest_in_word(words, WordPart { number: run.row * fanout + lane, first: 0, last: 63 })
      1 => @groups[run.row].depth + @groups[run.row].highs[lane]
      else => @upper_levels[run.level - 2][run.row].highs[lane]
    })
  }

  high
}

// Returns how many of the positions `start..end` are at this depth. None of them may be lower.
pub simd fn Index.count_at(self, words: [u64], start: Size, end: Size, depth: Size) -> Size {
  require start <= end <= @size

  var count = 0
  for piece in Pieces { start, end } {
    match piece {
      :bits(part) =>
        count += (@offsets_at_most(words, part.number, depth) & part.mask()).count_ones()
      :spans(run) => {
        for lane in SetBits {
          mask: @lanes_at_most(words, run.level, run.row, depth) & run.mask(),
        } {
          count += @low_count(words, run.level, run.row * fanout + lane, depth)
        }
      }
    }
  }

  count
}

// Of the positions that `count_at` counts, returns the one that has `number` others before it.
pub simd fn Index.nth_at(
  self,
  words: [u64],
  start: Size,
  end: Size,
  depth: Size,
  number: Size,
) -> Size? {
  require start <= end <= @size

  var left = number
  for piece in Pieces { start, end } {
    match piece {
      :bits(part) => {
        offsets = @offsets_at_most(words, part.number, depth) & part.mask()
        if left < offsets.count_ones() { return part.number * 64 + word.nth_set_bit(offsets, left) }
        left -= offsets.count_ones()
      }
      :spans(run) => {
        var span = @skip_lows(words, run, depth, edit left) else continue
        for level in reverse 0..run.level {
          span = @skip_lows(
            words,
            Run { level, row: span, first: 0, last: fanout - 1 },
            depth,
            edit left,
          ) else panic("a span's count is the sum of its row's")
        }

        return span * 64 + word.nth_set_bit(@offsets_at_most(words, span, depth), left)
      }
    }
  }

  none
}

// Skips spans for as long as that skips at most `left` positions at this depth, and takes those
// off `left`. Returns the span where it stopped, or none if it skipped them all.
inline fn Index.skip_lows(self, words: [u64], run: Run, depth: Size, edit left: Size) -> Size? {
  for lane in SetBits { mask: @lanes_at_most(words, run.level, run.row, depth) & run.mask() } {
    span = run.row * fanout + lane
    count = @low_count(words, run.level, span, depth)
    if left < count { return span }
    left -= count
  }

  none
}

// Returns how many positions of a span are at its lowest depth, which is `low`.
inline fn Index.low_count(self, words: [u64], level: Size, span: Size, low: Size) -> Size {
  match level {
    0 => @offsets_at_most(words, span, low).count_ones()
    1 => @groups[span / fanout].low_counts[span % fanout]
    else => @upper_levels[level - 2][span / fanout].low_counts[span % fanout]
  }
}

inline fn WordPart.mask(self) -> u64 { word.bits_between(@first, @last) }

inline fn Run.mask(self) -> u64 { word.bits_between(@first, @last) }
