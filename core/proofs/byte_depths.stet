// What the byte depths hold, and why nothing is lost by keeping them in bytes.

part of byte_depths

pub spec fn ByteDepths.describes(self, words: [u64]) -> Bool {
  opaque

  claim if result {
    model.holds_tree(words, model.size_of(words)) and 64 * words.size < 1 << 32
  }

  size = model.size_of(words)
  model.holds_tree(words, size)
    and 64 * words.size < 1 << 32
    and @starts.size == max_lag + size / 64 + 1
    and (every at, start in @starts {
      start == model.depth(words, 64 * (at - max_lag)) and start <= max_start_depth
    })
    and every at, low in @lows { low == word_low(words, size, at - window_words) }
}

// A word's lowest depth. One that's outside the tree is higher than any search's limit.
spec fn word_low(words: [u64], size: Int, number: Int) -> Int {
  if 0 <= number <= size / 64 {
    max(model.lowest(words, 64 * number, 64 * number + 64), 0)
  } else {
    255
  }
}

proof fn start_at(depths: ByteDepths, words: [u64], number: Int) {
  spec size = model.size_of(words)

  require depths.describes(words)

  claim depths.starts.size == max_lag + size / 64 + 1
  claim if -max_lag <= number <= size / 64 {
    depths.starts[max_lag + number] == model.depth(words, 64 * number) <= max_start_depth
  }
}

// Every depth fits in a byte, and leaves 255 free for the padding.
pub proof fn fits_a_byte(depths: ByteDepths, words: [u64], position: Int) {
  spec size = model.size_of(words)

  require depths.describes(words), 0 <= position <= size

  claim 0 <= model.depth(words, position) < 255

  model.moves(words, position / 64 * 64, position)
  model.in_tree(words, size, position)
}

// How many of the `lag` words up to `number / 32` start after the open that has that number.
spec fn words_too_late(words: [u64], number: Int, lag: Int) -> Int {
  latest = number / 32
  Int(lag > 0 and model.opens(words, 64 * latest) > number)
    + Int(lag > 1 and model.opens(words, 64 * (latest - 1)) > number)
    + Int(lag > 2 and model.opens(words, 64 * (latest - 2)) > number)
}

// The open that has `number` opens before it is in the last word that starts with at most that
// many, which is within `max_lag` words of `number / 32`.
proof fn open_is_near(depths: ByteDepths, words: [u64], number: Int, found: Int) {
  spec latest = number / 32
  spec size = model.size_of(words)

  require depths.describes(words), 0 <= number < size / 2
  require found == latest - words_too_late(words, number, max_lag)

  claim found >= 0
    and model.opens(words, 64 * found) <= number < model.opens(words, 64 * found + 64)

  start_at(depths, words, latest - 3)
  model.opens_grow(words, 64 * (latest - 2), 64 * (latest - 1))
  model.opens_and_depth(words, 64 * latest + 64)
}

// From `first` on, the mask has the offsets of a word whose depth is at most `limit`. Past the end
// of the tree it may have any.
spec fn marks(words: [u64], size: Int, number: Int, mask: u64, limit: Int, first: Int) -> Bool {
  opaque

  every offset in 0..64 {
    64 * number + offset > size
      or word.is_set(mask, offset)
        == (offset >= first and model.depth(words, 64 * number + offset) <= limit)
  }
}

proof fn marks_after(
  words: [u64],
  size: Int,
  number: Int,
  mask: u64,
  limit: Int,
  start: word.Offset,
) {
  require marks(words, size, number, mask, limit, 0)
  claim marks(words, size, number, mask & word.bits_after(start), limit, start + 1)
}

// The tree ends at depth 0, so a search stops before it reaches any depth that has wrapped around.
proof fn next_in_word(words: [u64], size: Size, number: Int, mask: u64, limit: u8, first: Int) {
  spec (start, found) = (64 * number + first, 64 * number + mask.trailing_zeros())

  require model.holds_tree(words, size), number >= 0, 0 <= first <= 64, start <= size
  require marks(words, size, number, mask, limit, first)

  claim (mask == 0) == (model.lowest(words, start, 64 * number + 64) > limit)
  claim found <= size and (mask == 0 or model.is_next(words, start, limit, found))

  word.first_bit(mask)
  model.lowest_below(words, start, 64 * number + 64, found)
  if start < found {
    prove not word.is_set(mask, model.low_spot(words, start, found) - 64 * number)
  }
}

// The mask has the words of a window that go as low as `limit`.
spec fn marks_words(words: [u64], size: Int, first: Int, mask: u64, limit: Int) -> Bool {
  opaque

  every lane in 0..64 {
    word.is_set(mask, lane) == (word_low(words, size, first + lane) <= limit)
  }
}

proof fn clear_lanes(
  words: [u64],
  size: Size,
  first: Int,
  mask: u64,
  limit: u8,
  from: Int,
  to: Int,
) {
  require marks_words(words, size, first, mask, limit), 0 <= from, to <= 64
  require first + from >= 0, first + to <= size / 64 + 1
  require every lane in from..to { not word.is_set(mask, lane) }
  claim model.lowest(words, 64 * (first + from), 64 * (first + to)) > limit

  if from < to {
    spec spot = model.low_spot(words, 64 * (first + from), 64 * (first + to))
    model.lowest_below(words, spot / 64 * 64, spot / 64 * 64 + 64, spot)
  }
}

proof fn next_in_window(words: [u64], size: Size, first: Int, mask: u64, limit: u8) {
  spec found = first + mask.trailing_zeros()

  require model.holds_tree(words, size), 0 <= first <= size / 64, limit < 255
  require marks_words(words, size, first, mask, limit)

  claim found <= size / 64 and model.lowest(words, 64 * first, 64 * found) > limit
  claim mask == 0 or model.lowest(words, 64 * found, 64 * found + 64) <= limit

  model.lowest_below(words, size / 64 * 64, size / 64 * 64 + 64, size)
  clear_lanes(words, size, first, mask, limit, 0, mask.trailing_zeros())
}

proof fn last_in_window(words: [u64], size: Size, end: Int, mask: u64, limit: u8) {
  spec found = end - 1 - mask.leading_zeros()

  require 0 <= end <= size / 64, limit < 255
  require marks_words(words, size, end - 64, mask, limit)

  claim model.lowest(words, 64 * found + 64, 64 * end) > limit or end == 0
  claim if mask == 0 {
    end == 0 or end > 64
  } else {
    0 <= found < end and model.lowest(words, 64 * found, 64 * found + 64) <= limit
  }

  model.lowest_below(words, 0, 64, 0)
  if end > 0 {
    clear_lanes(words, size, end - 64, mask, limit, 64 - mask.leading_zeros(), 64)
  }
}

proof fn last_in_word(
  words: [u64],
  size: Size,
  number: Int,
  mask: u64,
  limit: u8,
  last: word.Offset,
) {
  spec kept = mask & ~word.bits_after(last)

  require marks(words, size, number, mask, limit, 0), 0 <= number, 64 * number + last <= size

  claim (kept == 0) == (model.lowest(words, 64 * number, 64 * number + last + 1) > limit)
  claim kept == 0
    or model.is_previous(words, 64 * number + last, limit, 64 * number + 63 - kept.leading_zeros())
  claim last < 63 or kept == mask

  model.last_mark(words, number, kept, limit, 0, last)
}

// Whether a position is in the range of `lowest` or `highest`.
spec fn is_between(after: Place, last: Place, position: Int) -> Bool {
  after.position() < position <= last.position()
}

spec fn lowered(low: Int, depth: Int, is_in_range: Bool) -> Int {
  if is_in_range { min(low, depth) } else { low }
}

// The lowest depth that one lane of `lowest` sees.
spec fn lane_low(words: [u64], after: Place, last: Place, lane: Int) -> Int {
  opaque

  (size, apart) = (model.size_of(words), last.word - after.word)
  (in_first, in_last) = (64 * after.word + lane, 64 * last.word + lane)
  min(
    min(
      if is_between(after, last, in_first) { model.depth(words, in_first) } else { 255 },
      if apart > 0 and is_between(after, last, in_last) {
        model.depth(words, in_last)
      } else {
        255
      },
    ),
    min(
      if lane + 1 < apart { word_low(words, size, after.word + 1 + lane) } else { 255 },
      if 64 - lane < apart { word_low(words, size, last.word - 64 + lane) } else { 255 },
    ),
  )
}

proof fn lanes_cover_range(
  depths: ByteDepths,
  words: [u64],
  after: Place,
  last: Place,
  lows: [u8; 64],
) {
  spec (start, end) = (after.position() + 1, last.position() + 1)
  spec low = model.lowest(words, start, end)

  require depths.describes(words), after.position() < last.position() <= model.size_of(words)
  require last.word < after.word + 2 * window_words
  require every lane in 0..64 { lows[lane] == lane_low(words, after, last, lane) }

  claim 0 <= low < 255
  claim every lane in 0..64 { lows[lane] >= low }
  claim any lane in 0..64 { lows[lane] <= low }

  spec spot = model.low_spot(words, start, end)
  fits_a_byte(depths, words, spot)
  prove every lane in 0..64 { lows[lane] >= low } by {
    spec (early, late) = (after.word + 1 + lane, last.word - 64 + lane)
    model.lowest_below(words, start, end, 64 * after.word + lane)
    model.lowest_below(words, start, end, 64 * last.word + lane)
    model.lowest_within(words, start, end, 64 * early, 64 * early + 64)
    model.lowest_within(words, start, end, 64 * late, 64 * late + 64)
  }

  spec number = spot / 64
  spec seen_in = if number == after.word or number == last.word {
    spot % 64
  } else if number <= after.word + 64 {
    number - after.word - 1
  } else {
    number - last.word + 64
  }

  model.lowest_below(words, 64 * number, 64 * number + 64, spot)
  prove lows[seen_in] <= low
}

proof fn window_covers_range(words: [u64], size: Size, first: Int, window: [u8]) {
  spec low = max(model.lowest(words, 64 * first, 64 * first + 4096), 0)

  require model.holds_tree(words, size), 0 <= first <= size / 64, window.size == 64
  require every lane in 0..64 { window[lane] == word_low(words, size, first + lane) }

  claim every lane in 0..64 { window[lane] >= low }
  claim any lane in 0..64 { window[lane] <= low }

  spec spot = min(model.low_spot(words, 64 * first, 64 * first + 4096), size)
  model.lowest_below(words, spot / 64 * 64, spot / 64 * 64 + 64, spot)
  prove every lane in 0..64 { window[lane] >= low } by {
    model.lowest_within(
      words,
      64 * first,
      64 * first + 4096,
      64 * (first + lane),
      64 * (first + lane) + 64,
    )
  }
}

// The positions of `start..end` that are in some words that the window has no mark for.
proof fn none_in_clear_lanes(
  words: [u64],
  size: Size,
  start: Int,
  end: Int,
  mask: u64,
  limit: u8,
  from: Int,
  to: Int,
) {
  spec first = start / 64

  require 0 <= start < end <= size + 1, (end - 1) / 64 - first < 64, 0 <= from <= to <= 64
  require marks_words(words, size, first, mask, limit)
  require every lane in from..to {
    not word.is_set(mask & word.bits_between(0, (end - 1) / 64 - first), lane)
  }

  claim model.low_count(words, start, min(64 * (first + to), end), limit)
    == model.low_count(words, start, min(64 * (first + from), end), limit)

  spec stop = min(to, (end - 1) / 64 - first + 1)
  if from < stop {
    clear_lanes(words, size, first, mask, limit, from, stop)
    spec (low, high) = (max(64 * (first + from), start), min(64 * (first + to), end))
    model.lowest_within(words, 64 * (first + from), 64 * (first + stop), low, high)
    model.low_count_is_zero(words, low, high, limit)
    model.low_count_join(words, start, low, high, limit)
  }
}
