// Lemmas about the walk, and how it goes through one word.

part of model

pub proof fn step(words: [u64], position: Int) {
  require position >= 0
  claim depth(words, position + 1)
    == depth(words, position) + if is_open(words, position) { 1 } else { -1 }
}

pub proof fn moves(words: [u64], start: Int, end: Int) {
  require 0 <= start <= end
  decreases end
  claim start - end <= depth(words, end) - depth(words, start) <= end - start

  if start < end { moves(words, start, end - 1) }
}

pub proof fn parity(words: [u64], position: Int) {
  require position >= 0
  decreases position
  claim (position + depth(words, position)) % 2 == 0

  if position > 0 { parity(words, position - 1) }
}

pub proof fn lowest_join(words: [u64], start: Int, middle: Int, end: Int) {
  require start <= middle <= end
  decreases end - middle
  claim lowest(words, start, end) == min(lowest(words, start, middle), lowest(words, middle, end))

  if middle < end { lowest_join(words, start, middle, end - 1) }
}

pub proof fn lowest_below(words: [u64], start: Int, end: Int, position: Int) {
  claim if start <= position < end { lowest(words, start, end) <= depth(words, position) }
}

// A range goes at least as low as any range inside it.
pub proof fn lowest_within(words: [u64], start: Int, end: Int, inner_start: Int, inner_end: Int) {
  claim if start <= inner_start and inner_end <= end {
    lowest(words, start, end) <= lowest(words, inner_start, inner_end)
  }
}

// A position where a range is at its lowest.
pub spec fn low_spot(words: [u64], start: Int, end: Int) -> Int {
  opaque

  require 0 <= start < end <= Int.max_value()
  decreases end - start
  claim start <= result < end and depth(words, result) == lowest(words, start, end) by {
    unfold lowest(words, start, end)
  }

  if start == end - 1 or depth(words, end - 1) <= lowest(words, start, end - 1) { return end - 1 }
  low_spot(words, start, end - 1)
}

pub proof fn lowest_is_near(words: [u64], start: Int, end: Int) {
  require 0 <= start < end <= Int.max_value()
  claim depth(words, start) - (end - 1 - start) <= lowest(words, start, end) <= depth(words, start)
}

pub proof fn highest_join(words: [u64], start: Int, middle: Int, end: Int) {
  require start <= middle <= end
  decreases end - middle
  claim highest(words, start, end)
    == max(highest(words, start, middle), highest(words, middle, end))

  if middle < end { highest_join(words, start, middle, end - 1) }
}

pub proof fn highest_above(words: [u64], start: Int, end: Int, position: Int) {
  claim if start <= position < end { highest(words, start, end) >= depth(words, position) }
}

// A position where a range is at its highest.
pub spec fn high_spot(words: [u64], start: Int, end: Int) -> Int {
  opaque

  require 0 <= start < end <= Int.max_value()
  decreases end - start
  claim start <= result < end and depth(words, result) == highest(words, start, end) by {
    unfold highest(words, start, end)
  }

  if start == end - 1 or depth(words, end - 1) >= highest(words, start, end - 1) { return end - 1 }
  high_spot(words, start, end - 1)
}

pub proof fn highest_is_near(words: [u64], start: Int, end: Int) {
  require 0 <= start < end <= Int.max_value()
  claim depth(words, start) <= highest(words, start, end) <= depth(words, start) + (end - 1 - start)
}

pub proof fn low_count_join(words: [u64], start: Int, middle: Int, end: Int, limit: Int) {
  require start <= middle <= end
  decreases end - middle
  claim low_count(words, start, end, limit)
    == low_count(words, start, middle, limit) + low_count(words, middle, end, limit)

  if middle < end { low_count_join(words, start, middle, end - 1, limit) }
}

pub proof fn low_count_is_zero(words: [u64], start: Int, end: Int, limit: Int) {
  require limit < Int.max_value()
  decreases end - start
  claim (low_count(words, start, end, limit) == 0) == (lowest(words, start, end) > limit)

  if start < end { low_count_is_zero(words, start, end - 1, limit) }
}

pub proof fn opens_and_depth(words: [u64], position: Int) {
  decreases position
  claim 2 * opens(words, position) == max(position, 0) + depth(words, position)

  if position > 0 { opens_and_depth(words, position - 1) }
}

pub proof fn opens_grow(words: [u64], start: Int, end: Int) {
  claim if start <= end { 0 <= opens(words, end) - opens(words, start) <= end - start }
}

pub proof fn open_is_counted(words: [u64], open: Int, position: Int) {
  claim if is_open(words, open) and open < position { opens(words, open) < opens(words, position) }
}

pub proof fn leaf_step(words: [u64], position: Int) {
  require position >= 0
  claim leaves(words, position + 1) == leaves(words, position) + Int(is_leaf(words, position))
}

pub proof fn leaves_grow(words: [u64], start: Int, end: Int) {
  decreases end
  claim if start <= end {
    0 <= leaves(words, end) - leaves(words, start) <= end - start
  }

  if start < end and end > 0 { leaves_grow(words, start, end - 1) }
}

pub proof fn leaves_are_opens(words: [u64], position: Int) {
  decreases position
  claim leaves(words, position) <= opens(words, position)

  if position > 0 { leaves_are_opens(words, position - 1) }
}

pub proof fn leaf_before_close(words: [u64], open: Int, close: Int) {
  require 0 <= open <= close, is_open(words, open), not is_open(words, close)
  decreases close - open
  claim leaves(words, close) > leaves(words, open)

  if is_open(words, open + 1) { leaf_before_close(words, open + 1, close) }
}

// The word that the walk reads at a number, which may be past the last.
pub spec fn word_at(words: [u64], number: Int) -> u64 {
  if 0 <= number < words.size { words[number] } else { 0 }
}

pub proof fn open_in_word(words: [u64], number: Int, offset: Int) {
  require number >= 0, 0 <= offset < 64
  claim is_open(words, 64 * number + offset) == word.is_set(word_at(words, number), offset)
}

pub proof fn depth_in_word(words: [u64], number: Int, offset: Int) {
  require number >= 0, 0 <= offset <= 64
  decreases offset
  claim depth(words, 64 * number + offset)
    == depth(words, 64 * number) + word.rise(word_at(words, number), offset)

  if offset > 0 { depth_in_word(words, number, offset - 1) }
}

pub proof fn opens_in_word(words: [u64], number: Int, offset: Int) {
  require number >= 0, 0 <= offset <= 64
  claim opens(words, 64 * number + offset)
    == opens(words, 64 * number) + word.ones_before(word_at(words, number), offset)
}

pub proof fn lowest_in_word(words: [u64], number: Int, first: Int, last: Int) {
  require 0 <= number <= 1 << 56, 0 <= first <= last < 64
  decreases last
  claim lowest(words, 64 * number + first, 64 * number + last + 1)
    == depth(words, 64 * number) + word.low_point(word_at(words, number), first, last)

  depth_in_word(words, number, last)
  if first < last { lowest_in_word(words, number, first, last - 1) }
}

pub proof fn highest_in_word(words: [u64], number: Int, first: Int, last: Int) {
  require 0 <= number <= 1 << 56, 0 <= first <= last < 64
  decreases last
  claim highest(words, 64 * number + first, 64 * number + last + 1)
    == depth(words, 64 * number) - word.low_point(~word_at(words, number), first, last)

  depth_in_word(words, number, last)
  word.flipped_rises(word_at(words, number), last)
  if first < last { highest_in_word(words, number, first, last - 1) }
}

// Of a word's offsets `first..=last`, the mask has just those whose depth is at most `limit`.
pub spec fn marks(words: [u64], number: Int, mask: u64, limit: Int, first: Int, last: Int) -> Bool {
  opaque

  every offset in 0..64 {
    word.is_set(mask, offset)
      == (first <= offset <= last and depth(words, 64 * number + offset) <= limit)
  }
}

pub proof fn relative_marks(words: [u64], number: Int, mask: u64, limit: Int) {
  require number >= 0
  require every offset in 0..64 {
    word.is_set(mask, offset)
      == (word.rise(word_at(words, number), offset) <= limit - depth(words, 64 * number))
  }

  claim marks(words, number, mask, limit, 0, 63)

  prove every offset in 0..64 {
    word.is_set(mask, offset) == (depth(words, 64 * number + offset) <= limit)
  } by {
    depth_in_word(words, number, offset)
  }
}

pub proof fn first_mark(words: [u64], number: Int, mask: u64, limit: Int, first: Int, last: Int) {
  require 0 <= number <= 1 << 56, 0 <= first, last < 64, limit < Int.max_value()
  require marks(words, number, mask, limit, first, last)

  spec (start, end) = (64 * number + first, 64 * number + last + 1)
  spec found = 64 * number + mask.trailing_zeros()
  claim (mask == 0) == (lowest(words, start, end) > limit)
  claim if mask != 0 {
    start <= found < end and depth(words, found) <= limit and lowest(words, start, found) > limit
  }

  unfold marks(words, number, mask, limit, first, last)
  word.first_bit(mask)
  lowest_below(words, start, end, found)
  spec stop = if mask == 0 { end } else { found }
  if start < stop {
    spec offset = low_spot(words, start, stop) - 64 * number
    prove not word.is_set(mask, offset)
  }
}

pub proof fn last_mark(words: [u64], number: Int, mask: u64, limit: Int, first: Int, last: Int) {
  require 0 <= number <= 1 << 56, 0 <= first, last < 64, limit < Int.max_value()
  require marks(words, number, mask, limit, first, last)

  spec (start, end) = (64 * number + first, 64 * number + last + 1)
  spec found = 64 * number + 63 - mask.leading_zeros()
  claim (mask == 0) == (lowest(words, start, end) > limit)
  claim if mask != 0 { start <= found and is_previous(words, end - 1, limit, found) }

  word.last_bit(mask)
  first_mark(words, number, mask, limit, first, last)
  if mask != 0 and found + 1 < end {
    prove not word.is_set(mask, low_spot(words, found + 1, end) - 64 * number)
  }
}

proof fn marks_before(
  words: [u64],
  number: Int,
  mask: u64,
  limit: Int,
  first: Int,
  last: Int,
  offset: Int,
) {
  require marks(words, number, mask, limit, first, last), 0 <= first, 0 <= offset <= 64
  decreases offset
  claim word.ones_before(mask, offset)
    == low_count(words, 64 * number + first, 64 * number + min(offset, last + 1), limit)

  if offset > 0 {
    marks_before(words, number, mask, limit, first, last, offset - 1)
  }
}

// Counting a mask's marks counts its positions, up to any one of them.
pub proof fn count_marks(words: [u64], number: Int, mask: u64, limit: Int, first: Int, last: Int) {
  spec (start, end) = (64 * number + first, 64 * number + last + 1)

  require marks(words, number, mask, limit, first, last), 0 <= first, last < 64

  claim mask.count_ones() == low_count(words, start, end, limit)

  word.whole_count(mask)
  marks_before(words, number, mask, limit, first, last, 64)
}

pub proof fn nth_mark(
  words: [u64],
  number: Int,
  mask: u64,
  limit: Int,
  first: Int,
  last: Int,
  offset: Int,
) {
  spec (start, end) = (64 * number + first, 64 * number + last + 1)

  require marks(words, number, mask, limit, first, last), 0 <= first, word.is_set(mask, offset)

  claim is_nth_low(words, start, end, limit, word.ones_before(mask, offset), 64 * number + offset)

  marks_before(words, number, mask, limit, first, last, offset)
}

pub proof fn closes_after(words: [u64], size: Int, position: Int) {
  require ends_at(words, size), 0 <= size <= position
  decreases position
  claim not is_open(words, position)
  claim depth(words, position) == depth(words, size) - (position - size)

  if position > size { closes_after(words, size, position - 1) }
}

pub proof fn no_leaves_after(words: [u64], size: Int, position: Int) {
  require holds_tree(words, size), position >= size
  decreases position
  claim leaves(words, position) == leaves(words, size)

  if position > size { no_leaves_after(words, size, position - 1) }
}

pub proof fn without_padding(padded: [u64], words: [u64], size: Int) {
  require 0 <= size <= 64 * words.size, words.size <= padded.size, words == padded[..words.size]
  require ends_at(padded, size)
  claim ends_at(words, size) and text(words, size) == text(padded, size)
}

pub proof fn in_tree(words: [u64], size: Int, position: Int) {
  require holds_tree(words, size), position >= 0
  claim size % 2 == 0 and depth(words, size) == 0 and ends_at(words, size)
  claim if 0 < position < size { depth(words, position) > 0 }
  claim if position >= size {
    not is_open(words, position) and depth(words, position) == size - position
  }

  parity(words, size)
  lowest_below(words, 1, size, position)
}

pub proof fn padded_tree(words: [u64], size: Int) {
  require holds_tree(words, size)
  claim is_open(words, 0) and ends_at(words, 64 * (words.size - 1)) and size_of(words) == size

  in_tree(words, size, 1)
  in_tree(words, size, 64 * words.size)
  opens_and_depth(words, 64 * words.size)
}

pub proof fn depth_counts_text(words: [u64], size: Int, end: Int) {
  require 0 <= end <= size
  decreases end
  claim depth(words, end) == 2 * text(words, size)[..end].count_of('(') - end

  if end > 0 { depth_counts_text(words, size, end - 1) }
}

pub proof fn tree_is_balanced_text(words: [u64], size: Size) {
  claim is_tree(words, size) == is_balanced(text(words, size))

  spec shape = text(words, size)
  depth_counts_text(words, size, size)
  if is_tree(words, size) {
    prove every end in 1..size { 2 * shape[..end].count_of('(') > end } by {
      lowest_below(words, 1, size, end)
    }
  } else if size > 1 {
    depth_counts_text(words, size, low_spot(words, 1, size))
  }
}
