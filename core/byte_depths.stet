// The depths in a shallow tree, where each fits in a byte: every word's depth at its start, and its
// lowest. Nothing is relative, so a search compares a *window* of any 64 words in one instruction.
//
// A search takes a step for each window that it crosses, so it's only for short distances. Each
// method takes the words that the depths were made from.

import masks

import ./word { Place, SetBits, WordNumber }

pub const window_words = 64

// A word that starts this deep still ends within a byte's range.
const max_start_depth = 255 - 64

// An open is at most this many words from where its number alone would put it.
const max_lag = 3

pub type ByteDepths {
  starts: List<u8>,  // After `max_lag` items of padding.
  lows: List<u8>,    // With a window of padding at each end.
} where lows.size - 2 * window_words == starts.size - max_lag

// The words have to be a balanced tree. Returns none if it's too deep or too large.
pub simd fn ByteDepths.of(words: [u64], size: Size) -> ByteDepths? {
  if 64 * words.size >= 1 << 32 { return none }
  used = words[..size / 64 + 1]
  var starts = List.filled(max_lag + used.size, u8(0))
  var lows = List.filled(used.size + 2 * window_words, u8.max_value())
  word.find_dips(used, edit lows[window_words..window_words + used.size])
  var depth = 0
  for number, bits in used {
    if depth > max_start_depth { return none }
    starts[max_lag + number] = u8(depth)

    // The closes that pad the last word aren't part of the tree, so they can't take it below 0.
    lows[window_words + number] = u8(depth).saturating_sub(lows[window_words + number])
    depth += word.depth_after(bits)
  }

  ByteDepths { starts, lows }
}

pub fn ByteDepths.memory_size(self) -> Size { @starts.size + @lows.size }

pub inline fn ByteDepths.at(self, words: [u64], place: Place) -> u8 {
  @starts[max_lag + place.word] +% u8.wrap(word.depth_at(words[place.word], place.offset))
}

// Returns the position of the open that has `number` opens before it. That's twice the number less
// its depth, so there are only four words that it can be in.
pub inline fn ByteDepths.nth_open(self, words: [u64], number: Size) -> Place {
  (latest, offset) = (number / 32, number % 32 * 2)
  words.prefetch(latest - 1)
  words.prefetch(latest + 1)
  @lows.prefetch(latest + window_words)  // A search from the node is likely to come next.

  var found = latest
  for lag in 0..max_lag {
    found -= Int(@starts[max_lag + latest - lag] > offset + 64 * lag)
  }

  opens_before = 32 * found + @starts[max_lag + found] / 2
  Place { offset: word.nth_set_bit(words[found], number - opens_before), word: found }
}

// Returns the first place after `start` whose depth is at most `limit`.
pub inline fn ByteDepths.next_at_most(self, words: [u64], start: Place, limit: u8) -> Place {
  var first = start.word + 1, later = @words_at_most(start.word + 1, limit)
  nearby = @offsets_at_most(words, start.word, limit) & word.bits_after(start.offset)
  if nearby != 0 {
    return Place { word: start.word, offset: nearby.trailing_zeros() }
  }

  while later == 0 {
    first += window_words
    later = @words_at_most(first, limit)
  }

  found = first + later.trailing_zeros()
  Place { offset: @offsets_at_most(words, found, limit).trailing_zeros(), word: found }
}

// Returns the last position up to and including `start` whose depth is at most `limit`, if it's in
// the same word or in the window before that.
pub inline fn ByteDepths.recent_at_most(self, words: [u64], start: Place, limit: u8) -> Place? {
  earlier = @words_at_most(start.word - window_words, limit)
  nearby = @offsets_at_most(words, start.word, limit) & ~word.bits_after(start.offset)
  if nearby != 0 {
    return Place { word: start.word, offset: 63 - nearby.leading_zeros() }
  }

  if earlier == 0 { return none }

  found = start.word - 1 - earlier.leading_zeros()
  Place { offset: 63 - @offsets_at_most(words, found, limit).leading_zeros(), word: found }
}

// Returns the lowest depth after one place, up to and including another within two windows of it.
pub inline fn ByteDepths.lowest(self, words: [u64], after: Place, last: Place) -> u8 {
  require after.word <= last.word, last.word < after.word + 2 * window_words

  (first_mask, last_mask) = end_masks(after, last)
  (first_row, last_row) = (@row(words, after.word), @row(words, last.word))

  // The words between are covered by a window from each end.
  (first_window, last_window) = (@window(after.word + 1), @window(last.word - window_words))
  apart = u8(last.word - after.word)
  var lows = [u8(0); 64]
  for lane in 0..64 {
    lows[lane] = if (first_mask >> lane) & 1 == 1 { first_row[lane] } else { 255 }
  }

  for lane in 0..64 {
    lower(edit lows[lane], last_row[lane], (last_mask >> lane) & 1 == 1)
  }

  for lane in 0..64 {
    lower(edit lows[lane], first_window[lane], u8(lane + 1) < apart)
  }

  for lane in 0..64 {
    lower(edit lows[lane], last_window[lane], u8(64 - lane) < apart)
  }

  var low = u8.max_value()
  for lane in 0..64 { low = min(low, lows[lane]) }
  low
}

// Returns the lowest depth in the window that starts at a word.
pub inline fn ByteDepths.lowest_in_window(self, first: WordNumber) -> u8 {
  window = @window(first)
  var low = u8.max_value()
  for lane in 0..64 { low = min(low, window[lane]) }
  low
}

// Returns the highest depth after one place, up to and including another. It reads every word.
pub simd fn ByteDepths.highest(self, words: [u64], after: Place, last: Place) -> u8 {
  (first_mask, last_mask) = end_masks(after, last)
  var highs = [u8(0); 64]
  raise(edit highs, @row(words, after.word), first_mask)
  raise(edit highs, @row(words, last.word), last_mask)
  for number in after.word + 1..last.word {
    raise(edit highs, @row(words, number), u64.max_value())
  }

  var high = u8(0)
  for lane in 0..64 { high = max(high, highs[lane]) }
  high
}

// Among the positions `first..=last` whose depth is at most `limit`, returns the one that has
// `left` others before it. If there aren't that many, it takes their count off `left`.
pub inline fn ByteDepths.skip_at_most(
  self,
  words: [u64],
  first: Size,
  last: Size,
  limit: u8,
  edit left: Size,
) -> Size? {
  require first <= last, last / 64 - first / 64 < window_words

  in_range = word.bits_between(0, last / 64 - first / 64)
  for lane in SetBits { mask: @words_at_most(first / 64, limit) & in_range } {
    number = first / 64 + lane
    var offsets = @offsets_at_most(words, number, limit)
    if number == first / 64 { offsets &= word.bits_between(first % 64, 63) }
    if number == last / 64 { offsets &= word.bits_between(0, last % 64) }
    if left < offsets.count_ones() { return 64 * number + word.nth_set_bit(offsets, left) }
    left -= offsets.count_ones()
  }

  none
}

// Returns masks of the offsets that such a range has in its first word and in its last.
inline fn end_masks(after: Place, last: Place) -> (u64, u64) {
  to_last = ~word.bits_after(last.offset)
  apart = if after.word == last.word { 0 } else { u64.max_value() }
  (word.bits_after(after.offset) & (to_last | apart), to_last & apart)
}

inline fn lower(edit low: u8, depth: u8, is_in_range: Bool) {
  low = if is_in_range { min(low, depth) } else { low }
}

inline fn raise(edit highs: [u8; 64], row: [u8; 64], mask: u64) {
  for lane in 0..64 {
    highs[lane] = max(highs[lane], if (mask >> lane) & 1 == 1 { row[lane] } else { 0 })
  }
}

// Returns the depth at each offset of a word. Past the end of the tree they wrap around.
inline fn ByteDepths.row(self, words: [u64], number: Int) -> [u8; 64] {
  relative = word.depths(words[number])
  start = @starts[max_lag + number]
  var row = [u8(0); 64]
  for offset in 0..64 { row[offset] = start +% u8.wrap(relative[offset]) }
  row
}

inline fn ByteDepths.offsets_at_most(self, words: [u64], number: Int, limit: u8) -> u64 {
  row = @row(words, number)
  masks.bitmask_x64(offset => row[offset] <= limit)
}

// Returns the lowest depth in each of the 64 words from `first` on.
inline fn ByteDepths.window(self, first: Int) -> [u8] {
  @lows[window_words + first..2 * window_words + first]
}

inline fn ByteDepths.words_at_most(self, first: Int, limit: u8) -> u64 {
  window = @window(first)
  masks.bitmask_x64(lane => window[lane] <= limit)
}
