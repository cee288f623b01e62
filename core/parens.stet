// A sequence of parentheses at one bit each, and the test of whether it spells a tree.

import ./refusal { Refusal }
import ./word

pub type Parens { pub readonly words: List<u64> = [], pub readonly size: Size = 0 }
  claim @words.size == (@size + 63) / 64
  // The last word's unused bits are 0.
  claim @size % 64 == 0 or @words[@size / 64] >> (@size % 64) == 0

pub fn Parens.new() -> Parens { Parens {} }

// Returns none if a bit past `size` is set.
pub fn Parens.of_words(take words: List<u64>, size: Size) -> Parens? {
  require words.size == (size + 63) / 64

  if size % 64 != 0 and words[size / 64] >> (size % 64) != 0 { return none }
  Parens { words, size }
}

// Reads text such as "(()())", ignoring whitespace. It needn't be balanced.
pub fn Parens.parse(text: [u8]) -> Parens fails Refusal {
  var parens = Parens.new()
  for offset, byte in text {
    if byte is '(' | ')' {
      parens.push(byte == '(')
    } else if not byte.is_space() {
      fail :bad_character(offset)
    }
  }

  parens
}

pub inline fn Parens.push(edit self, is_open: Bool) {
  if @size % 64 == 0 { @words.push(0) }
  @words[@size / 64] |= u64(is_open) << (@size % 64)
  @size += 1
}

pub fn Parens.is_open(self, position: Size) -> Bool {
  require position < @size

  (@words[position / 64] >> (position % 64)) & 1 == 1
}

// Returns the words with closes after them. Those fill the pair of words that has the position
// after the last parenthesis, and one word more, so that a query can always read ahead.
pub fn Parens.into_padded_words(take self) -> List<u64> {
  padded_size = 2 * (@size / 128 + 1) + 1
  var words = take @words
  words.reserve_exact(padded_size - words.size)
  words.grow_to(padded_size, 0)
  words.shrink_to_fit()
  words
}

// Fails unless the first parenthesis opens a root and the last one closes it.
pub fn Parens.check_is_tree(self) fails Refusal {
  tested claim succeeds == @is_tree()

  if @size == 0 { fail :empty }
  if not @is_open(0) { fail :unmatched_close(0) }
  if @root_end() is some(end) and end < @size {
    fail if @is_open(end) { :second_root(end) } else { :unmatched_close(end) }
  }

  unclosed = 2 * @words.sum(bits => bits.count_ones()) - @size
  if unclosed > 0 { fail :unclosed(unclosed) }
}

// Returns the first position after 0 where the depth is 0 or less, reading the unused bits of the
// last word as closes.
fn Parens.root_end(self) -> Size? {
  var depth = 0
  for index, bits in @words {
    var outside = word.offsets_at_most(bits, -depth)
    if index == 0 { outside &= ~u64(1) }
    if outside != 0 { return 64 * index + outside.trailing_zeros() }
    depth += word.depth_after(bits)
  }

  none
}

spec fn Parens.is_tree(self) -> Bool {
  @size > 0 and @depth_at(@size) == 0 and every position in 1..@size { @depth_at(position) > 0 }
}

spec fn Parens.depth_at(self, position: Size) -> Int {
  range_list(0, position).sum(earlier => if @is_open(earlier) { 1 } else { -1 })
}
