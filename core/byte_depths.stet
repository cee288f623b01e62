// The depths in a shallow tree, where each fits in a byte: every word's depth at its start, and its
// lowest. Nothing is relative, so a search compares a *window* of any 64 words in one instruction.
//
// A search takes a step for each window that it crosses, so it's only for short distances. Each
// method takes the words that the depths were made from.

part proofs/byte_depths

must only panic explicitly

import masks

import ./heap { Footprint }
import ./model
import ./word { Place, SetBits, WordNumber }

pub const window_words = 64

// A word that starts this deep still ends within a byte's range.
const max_start_depth = 255 - 64

// An open is at most this many words from where its number alone would put it.
const max_lag = 3

pub type ByteDepths {
  starts: List<u8>,  // After `max_lag` items of padding.
  lows: List<u8>,    // With a window of padding at each end.
} where lows.size - 2 * window_words == starts.size - max_lag

// Returns none if the tree is too deep or too large.
pub simd fn ByteDepths.of(words: [u64], size: Size) -> ByteDepths? {
  proved require model.holds_tree(words, size)
  claim if result is some(depths) { depths.describes(words) }

  if 64 * words.size >= 1 << 32 { return none }
  used = words[..size / 64 + 1]
  var starts = List.filled(max_lag + used.size, u8(0))
  var lows = List.filled(used.size + 2 * window_words, u8.max_value())
  word.find_dips(used, edit lows[window_words..window_words + used.size])
  var depth = 0
  for number, bits in used {
    invariant depth == model.depth(words, 64 * number)

    // No word starts so deep that a depth inside it could overflow a byte.
    invariant every at in 0..max_lag + number {
      starts[at] == model.depth(words, 64 * (at - max_lag)) and starts[at] <= max_start_depth
    }

    invariant every at, low in lows {
      low
        == if window_words + number <= at < window_words + used.size {
          -word.low_point(words[at - window_words], 0, 63)
        } else {
          word_low(words, size, at - window_words)
        }
    }

    if depth > max_start_depth { return none }
    proof {
      model.in_tree(words, size, 64 * number)
      model.lowest_in_word(words, number, 0, 63)
      model.depth_in_word(words, number, 64)
    }

    starts[max_lag + number] = u8(depth)

    // The closes that pad the last word aren't part of the tree, so they can't take it below 0.
    lows[window_words + number] = u8(depth).saturating_sub(lows[window_words + number])
    depth += word.depth_after(bits)
  }

  depths = ByteDepths { starts, lows }
  proof model.padded_tree(words, size)

  depths
}

pub inline fn ByteDepths.footprint(self) -> Footprint {
  heap.footprint(@starts).plus(heap.footprint(@lows))
}

pub fn ByteDepths.pad_short_lists(edit self) {
  claim identical(self, old self)

  heap.pad(edit @starts)
  heap.pad(edit @lows)
}

pub inline fn ByteDepths.at(self, words: [u64], place: Place) -> u8 {
  proved require @describes(words) and place.position() <= model.size_of(words)
  claim result == model.depth(words, place.position()) and result < 255

  proof {
    fits_a_byte(self, words, place.position())
    model.depth_in_word(words, place.word, place.offset)
  }

  @starts[max_lag + place.word] +% u8.wrap(word.depth_at(words[place.word], place.offset))
}

// Returns the place of the open that has `number` opens before it. Its position is twice the number
// less its depth, so there are only four words that it can be in.
pub inline fn ByteDepths.nth_open(self, words: [u64], number: Size) -> Place {
  proved require @describes(words) and number < model.size_of(words) / 2
  claim model.is_nth_open(words, number, result.position())

  (latest, offset) = (number / 32, number % 32 * 2)
  words.prefetch(latest - 1)
  words.prefetch(latest + 1)
  @lows.prefetch(latest + window_words)  // A search from the node is likely to come next.

  var found = latest
  for lag in 0..max_lag {
    invariant found == latest - words_too_late(words, number, lag)

    proof {
      start_at(self, words, latest - lag)
      model.opens_and_depth(words, 64 * (latest - lag))
    }

    found -= Int(@starts[max_lag + latest - lag] > offset + 64 * lag)
  }

  proof {
    open_is_near(self, words, number, found)
    start_at(self, words, found)
    model.opens_and_depth(words, 64 * found)
  }

  proof {
    model.opens_in_word(words, found, 64)
    word.whole_count(words[found])
  }

  opens_before = 32 * found + @starts[max_lag + found] / 2
  place = Place { offset: word.nth_set_bit(words[found], number - opens_before), word: found }
  proof {
    model.opens_in_word(words, found, place.offset)
    model.open_in_word(words, found, place.offset)
  }

  place
}

// Returns the first place after `start` whose depth is at most `limit`.
pub inline fn ByteDepths.next_at_most(self, words: [u64], start: Place, limit: u8) -> Place {
  spec size = model.size_of(words)
  spec from = start.position() + 1

  proved require @describes(words) and from <= size and limit < 255
  claim model.is_next(words, from, limit, result.position()) and result.position() <= size

  var first = start.word + 1, later = @words_at_most(words, start.word + 1, limit)
  offsets = @offsets_at_most(words, start.word, limit)
  nearby = offsets & word.bits_after(start.offset)
  proof {
    marks_after(words, size, start.word, offsets, limit, start.offset)
    next_in_word(words, size, start.word, nearby, limit, start.offset + 1)
  }

  if nearby != 0 {
    return Place { word: start.word, offset: nearby.trailing_zeros() }
  }

  while later == 0 {
    invariant start.word < first <= size / 64 and model.lowest(words, from, 64 * first) > limit
    decreases size / 64 - first

    proof {
      next_in_window(words, size, first, later, limit)
      model.lowest_join(words, from, 64 * first, 64 * (first + window_words))
    }

    first += window_words
    later = @words_at_most(words, first, limit)
  }

  proof next_in_window(words, size, first, later, limit)
  found = first + later.trailing_zeros()
  in_found = @offsets_at_most(words, found, limit)
  proof {
    next_in_word(words, size, found, in_found, limit, 0)
    model.lowest_join(words, from, 64 * first, 64 * found)
    model.lowest_join(words, from, 64 * found, 64 * found + in_found.trailing_zeros())
  }

  Place { offset: in_found.trailing_zeros(), word: found }
}

// Returns the last place up to and including `start` whose depth is at most `limit`, if it's in
// the same word or in the window before that.
pub inline fn ByteDepths.recent_at_most(self, words: [u64], start: Place, limit: u8) -> Place? {
  spec size = model.size_of(words)
  spec last = start.position()
  spec reach = 64 * (start.word - window_words)

  proved require @describes(words) and last <= size and limit < 255
  claim if result is some(place) {
    model.is_previous(words, last, limit, place.position()) and place.position() >= reach
  } else {
    reach > 0 and model.lowest(words, reach, last + 1) > limit
  }

  earlier = @words_at_most(words, start.word - window_words, limit)
  offsets = @offsets_at_most(words, start.word, limit)
  nearby = offsets & ~word.bits_after(start.offset)
  proof last_in_word(words, size, start.word, offsets, limit, start.offset)
  if nearby != 0 {
    return Place { word: start.word, offset: 63 - nearby.leading_zeros() }
  }

  proof {
    last_in_window(words, size, start.word, earlier, limit)
    model.lowest_join(words, 64 * (start.word - earlier.leading_zeros()), 64 * start.word, last + 1)
  }

  if earlier == 0 { return none }

  found = start.word - 1 - earlier.leading_zeros()
  in_found = @offsets_at_most(words, found, limit)
  proof {
    last_in_word(words, size, found, in_found, limit, 63)
    model.lowest_join(words, 64 * found + 64 - in_found.leading_zeros(), 64 * found + 64, last + 1)
  }

  Place { offset: 63 - in_found.leading_zeros(), word: found }
}

// Returns the lowest depth after one place, up to and including another within two windows of it.
pub inline fn ByteDepths.lowest(self, words: [u64], after: Place, last: Place) -> u8 {
  require after.word <= last.word, last.word < after.word + 2 * window_words
  proved require @describes(words) and after.position() < last.position() <= model.size_of(words)
  claim result == model.lowest(words, after.position() + 1, last.position() + 1) and result < 255

  (first_mask, last_mask) = end_masks(after, last)
  (first_row, last_row) = (@row(words, after.word), @row(words, last.word))

  // The words between are covered by a window from each end.
  (first_window, last_window) =
    (@window(words, after.word + 1), @window(words, last.word - window_words))
  apart = u8(last.word - after.word)
  var lows = [u8(0); 64]
  for lane in 0..64 {
    lows[lane] = if (first_mask >> lane) & 1 == 1 { first_row[lane] } else { 255 }
  }

  spec in_first = lows
  for lane in 0..64 {
    lower(edit lows[lane], last_row[lane], (last_mask >> lane) & 1 == 1)
  }

  for lane in 0..64 {
    lower(edit lows[lane], first_window[lane], u8(lane + 1) < apart)
  }

  for lane in 0..64 {
    lower(edit lows[lane], last_window[lane], u8(64 - lane) < apart)
  }

  prove every lane in 0..64 { lows[lane] == lane_low(words, after, last, lane) } by {
    prove in_first[lane] == lowered(255, first_row[lane], word.is_set(first_mask, lane))
  }

  proof lanes_cover_range(self, words, after, last, lows)
  least(lows)
}

// Returns the lowest depth in the window that starts at a word.
pub inline fn ByteDepths.lowest_in_window(self, words: [u64], first: WordNumber) -> u8 {
  proved require @describes(words) and first <= model.size_of(words) / 64
  claim result == max(model.lowest(words, 64 * first, 64 * (first + window_words)), 0)

  window = @window(words, first)
  proof window_covers_range(words, model.size_of(words), first, window)
  least(window)
}

// Returns the highest depth after one place, up to and including another. It reads every word.
pub simd fn ByteDepths.highest(self, words: [u64], after: Place, last: Place) -> u8 {
  spec start = after.position() + 1
  spec end = last.position() + 1
  spec top = max(model.highest(words, start, end), 0)

  proved require @describes(words) and after.position() <= last.position() <= model.size_of(words)
  claim result == top

  spec spot = if start < end { model.high_spot(words, start, end) } else { 0 }
  prove every position in start..end { model.depth(words, position) <= top } by {
    model.highest_above(words, start, end, position)
  }

  (first_mask, last_mask) = end_masks(after, last)
  var highs = [u8(0); 64]
  raise(edit highs, @row(words, after.word), first_mask)
  raise(edit highs, @row(words, last.word), last_mask)
  for number in after.word + 1..last.word {
    invariant every lane in 0..64 { highs[lane] <= top }
    invariant number <= spot / 64 < last.word or highs[spot % 64] >= top

    raise(edit highs, @row(words, number), u64.max_value())
  }

  var high = u8(0)
  for lane in 0..64 {
    invariant high <= top and (lane <= spot % 64 or high >= top)

    high = max(high, highs[lane])
  }

  high
}

// Among the positions `first..=last` whose depth is at most `limit`, returns the one that has
// `left` others before it. If there aren't that many, it takes their count off `left`.
pub inline fn ByteDepths.skip_at_most(
  self,
  words: [u64],
  first: Size,
  last: Size,
  limit: u8,
  edit left: Size,
) -> Size? {
  require first <= last, last / 64 - first / 64 < window_words
  proved require @describes(words) and last <= model.size_of(words)
  claim model.is_nth_low(words, first, last + 1, limit, old left, result)
  claim if result is none {
    left == old left - model.low_count(words, first, last + 1, limit)
  }

  spec size = model.size_of(words)
  in_range = word.bits_between(0, last / 64 - first / 64)
  low_words = @words_at_most(words, first / 64, limit)
  spec var done = 0
  for lane in SetBits { mask: low_words & in_range } {
    invariant 0 <= done <= 64 and _rest.mask == word.bits_from(low_words & in_range, done)
    invariant left
      == old left - model.low_count(words, first, min(64 * (first / 64 + done), last + 1), limit)

    proof {
      word.next_bit(low_words & in_range, done)
      none_in_clear_lanes(words, size, first, last + 1, low_words, limit, done, lane)
    }

    spec done = lane + 1
    number = first / 64 + lane
    offsets = @offsets_between(words, number, first, last, limit)
    spec (from, to) = (max(first - 64 * number, 0), min(last - 64 * number, 63))
    proof {
      model.count_marks(words, number, offsets, limit, from, to)
      model.low_count_join(words, first, 64 * number + from, 64 * number + to + 1, limit)
    }

    if left < offsets.count_ones() {
      offset = word.nth_set_bit(offsets, left)
      proof {
        model.nth_mark(words, number, offsets, limit, from, to, offset)
        model.low_count_join(words, first, 64 * number + from, 64 * number + offset, limit)
      }

      return 64 * number + offset
    }

    left -= offsets.count_ones()
  }

  proof none_in_clear_lanes(words, size, first, last + 1, low_words, limit, done, 64)

  none
}

// Returns a mask of a word's positions in `first..=last` whose depth is at most `limit`.
inline fn ByteDepths.offsets_between(
  self,
  words: [u64],
  number: Size,
  first: Size,
  last: Size,
  limit: u8,
) -> u64 {
  spec from = max(first - 64 * number, 0)
  spec to = min(last - 64 * number, 63)

  proved require @describes(words)
    and first / 64 <= number <= last / 64
    and last <= model.size_of(words)
  claim model.marks(words, number, result, limit, from, to)

  var offsets = @offsets_at_most(words, number, limit)
  spec all = offsets
  if number == first / 64 { offsets &= word.bits_between(first % 64, 63) }
  if number == last / 64 { offsets &= word.bits_between(0, last % 64) }
  prove every offset in 0..64 {
    word.is_set(offsets, offset) == (word.is_set(all, offset) and from <= offset <= to)
  } by {
    word.bit_between(first % 64, 63, offset)
  }

  offsets
}

// Of the range after one place, up to and including another, returns masks of the offsets that are
// in its first word and in its last. If those are the same word, the second mask is empty.
inline fn end_masks(after: Place, last: Place) -> (u64, u64) {
  proved require after.position() <= last.position()
  claim every lane in 0..64 {
    word.is_set(result.0, lane) == is_between(after, last, 64 * after.word + lane)
      and word.is_set(result.1, lane) == (after.word < last.word and lane <= last.offset)
  }

  to_last = ~word.bits_after(last.offset)
  apart = if after.word == last.word { 0 } else { u64.max_value() }

  (word.bits_after(after.offset) & (to_last | apart), to_last & apart)
}

inline fn lower(edit low: u8, depth: u8, is_in_range: Bool) {
  low = if is_in_range { min(low, depth) } else { low }
}

inline fn least(row: [u8]) -> u8 {
  require row.size == 64
  claim every lane in 0..64 { result <= row[lane] }
  claim result == 255 or any lane in 0..64 { result == row[lane] }

  var low = u8.max_value()
  for lane in 0..64 { low = min(low, row[lane]) }
  low
}

inline fn raise(edit highs: [u8; 64], row: [u8; 64], mask: u64) {
  claim every lane in 0..64 {
    highs[lane]
      == if word.is_set(mask, lane) { max(old highs[lane], row[lane]) } else { old highs[lane] }
  }

  for lane in 0..64 {
    highs[lane] = max(highs[lane], if (mask >> lane) & 1 == 1 { row[lane] } else { 0 })
  }
}

// Returns the depth at each offset of a word. Past the end of the tree they wrap around.
inline fn ByteDepths.row(self, words: [u64], number: Int) -> [u8; 64] {
  spec size = model.size_of(words)

  proved require @describes(words) and 0 <= number <= size / 64
  claim every offset in 0..64 {
    64 * number + offset > size or result[offset] == model.depth(words, 64 * number + offset)
  }

  relative = word.depths(words[number])
  start = @starts[max_lag + number]
  var row = [u8(0); 64]
  for offset in 0..64 { row[offset] = start +% u8.wrap(relative[offset]) }
  prove every offset in 0..64 {
    64 * number + offset > size or row[offset] == model.depth(words, 64 * number + offset)
  } by {
    fits_a_byte(self, words, 64 * number + offset)
    model.depth_in_word(words, number, offset)
  }

  row
}

inline fn ByteDepths.offsets_at_most(self, words: [u64], number: Int, limit: u8) -> u64 {
  proved require @describes(words) and 0 <= number <= model.size_of(words) / 64
  claim marks(words, model.size_of(words), number, result, limit, 0)

  row = @row(words, number)
  masks.bitmask_x64(offset => row[offset] <= limit)
}

// Returns the lowest depth in each of the 64 words from `first` on.
inline fn ByteDepths.window(self, words: [u64], first: Int) -> [u8] {
  from self
  spec size = model.size_of(words)

  proved require @describes(words) and -window_words <= first <= size / 64 + 1
  claim result.size == 64
    and every lane in 0..64 { result[lane] == word_low(words, size, first + lane) }

  @lows[window_words + first..2 * window_words + first]
}

inline fn ByteDepths.words_at_most(self, words: [u64], first: Int, limit: u8) -> u64 {
  spec size = model.size_of(words)

  proved require @describes(words) and -window_words <= first <= size / 64 + 1
  claim marks_words(words, size, first, result, limit)

  window = @window(words, first)
  masks.bitmask_x64(lane => window[lane] <= limit)
}
