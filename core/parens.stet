// A sequence of parentheses at one bit each, and the test of whether it spells a tree.

part proofs/parens

import masks

import ./model
import ./refusal { Refusal }
import ./word

pub type Parens { pub readonly words: List<u64>, pub readonly size: Size }
  claim @words.size == (@size + 63) / 64
  // The last word's unused bits are 0.
  claim @size % 64 == 0 or @words[@size / 64] >> (@size % 64) == 0

pub spec fn Parens.text(self) -> [u8] { model.text(@words, @size) }

pub spec fn without_spaces(text: [u8]) -> [u8] { text.filter(byte => not byte.is_space()) }

pub spec fn is_allowed(byte: u8) -> Bool { byte is '(' | ')' or byte.is_space() }

// Returns none if a bit past `size` is set.
pub fn Parens.of_words(take words: List<u64>, size: Size) -> Parens? {
  require words.size == (size + 63) / 64
  claim (result is not none) == model.ends_at(words, size)
  claim if result is some(shape) { shape.words == words and shape.size == size }

  if size % 64 != 0 and words[size / 64] >> (size % 64) != 0 { return none }
  Parens { words, size }
}

// Reads text such as "(()())", ignoring whitespace. It needn't be balanced.
pub simd fn Parens.parse(text: [u8]) -> Parens fails Refusal {
  claim succeeds == every byte in text { is_allowed(byte) }
  claim if succeeds { result.text() == without_spaces(text) }

  var writer = Writer.new()
  writer.words.reserve_exact(padded_word_count(text.size))
  for chunk in 0..text.size / 64 {
    invariant writer.text() == without_spaces(text[..64 * chunk])

    bytes = text[64 * chunk..64 * chunk + 64]
    opens = masks.bitmask_x64(offset => bytes[offset] == '(')
    closes = masks.bitmask_x64(offset => bytes[offset] == ')')
    if opens == ~closes {
      prove every at in 64 * chunk..64 * chunk + 64 {
        text[at] == model.text([opens], 64)[at - 64 * chunk]
      } by {
        model.open_in_word([opens], 0, at - 64 * chunk)
      }

      proof run_of_parentheses(text, 64 * chunk, 64 * chunk + 64)
      writer.push_word(opens)
    } else {
      writer.push_text(text, 64 * chunk, 64 * chunk + 64)
    }
  }

  writer.push_text(text, text.size / 64 * 64, text.size)
  writer.finish()
}

// Returns the first `size` parentheses in the words as text.
pub simd fn text_of(words: [u64], size: Size) -> Text {
  require size <= 64 * words.size
  claim result.bytes == model.text(words, size)

  var bytes = List<u8>()
  bytes.reserve_exact(size.round_up(64))
  for number, bits in words[..size.ceil_div(64)] {
    invariant bytes == model.text(words, 64 * number)

    var row = [u8(0); 64]
    for offset in 0..64 {
      row[offset] = if (bits >> offset) & 1 == 1 { '(' } else { ')' }
    }

    bytes.extend(row)
  }

  bytes.truncate(size)
  bytes.into_text() else never
}

// Collects parentheses. The word that's being filled stays out of the list, so it can be a
// register.
pub type Writer { words: List<u64> = [], partial: u64 = 0, partial_size: word.Offset = 0 }
  claim @partial >> @partial_size == 0

spec fn Writer.size(self) -> Int { 64 * @words.size + @partial_size }

spec fn Writer.all_words(self) -> [u64] { @words + [@partial] }

// What has been written so far.
pub spec fn Writer.text(self) -> [u8] { model.text(@all_words(), @size()) }

pub fn Writer.new() -> Writer {
  claim result.text() == []

  Writer {}
}

pub inline fn Writer.push(edit self, is_open: Bool) {
  claim @text() == (old self).text() + [if is_open { '(' } else { ')' }]

  @partial |= u64(is_open) << @partial_size
  @partial_size = (@partial_size + 1) % 64
  if @partial_size == 0 { @words.push(replace(edit @partial, 0)) }
  proof appended((old self).all_words(), (old self).size(), @all_words(), u64(is_open), 1)
}

// Adds 64 parentheses.
inline fn Writer.push_word(edit self, bits: u64) {
  claim @text() == (old self).text() + model.text([bits], 64)

  @words.push(@partial | (bits <<% @partial_size))
  @partial = bits.rotate_left(@partial_size) & word.bits_before(@partial_size)
  proof appended((old self).all_words(), (old self).size(), @all_words(), bits, 64)
}

inline fn Writer.push_text(edit self, text: [u8], start: Size, end: Size) fails Refusal {
  require start <= end <= text.size
  proved require @text() == without_spaces(text[..start])
  claim succeeds == every at in start..end { is_allowed(text[at]) }
  claim if succeeds { @text() == without_spaces(text[..end]) }

  for offset in start..end {
    if text[offset] is '(' | ')' {
      @push(text[offset] == '(')
    } else if not text[offset].is_space() {
      fail :bad_character(offset)
    }
  }
}

pub fn Writer.finish(take self) -> Parens {
  claim result.text() == @text()

  Writer { words, partial, partial_size } = take self
  size = 64 * words.size + partial_size
  var all_words = words
  if partial_size > 0 { all_words.push(partial) }

  Parens { words: all_words, size }
}

pub inline fn is_open_at(words: [u64], position: Size) -> Bool {
  proved require position < 64 * words.size
  claim result == model.is_open(words, position)

  (words[position / 64] >> (position % 64)) & 1 == 1
}

// Returns the words with closes after them. Those fill the pair of words that has the position
// after the last parenthesis, and one word more, so that a query can always read ahead.
pub fn Parens.into_padded_words(take self) -> List<u64> {
  claim result.size == padded_word_count(@size) and model.ends_at(result, @size)
  claim model.text(result, @size) == @text()

  padded_size = padded_word_count(@size)
  var words = take @words
  words.reserve_exact(padded_size - words.size)
  words.grow_to(padded_size, 0)
  words.shrink_to_fit()
  words
}

pub fn padded_word_count(size: Size) -> Size { 2 * (size / 128 + 1) + 1 }

// Fails unless the first parenthesis opens a root and the last one closes it.
pub fn Parens.check_is_tree(self) fails Refusal {
  claim succeeds == model.is_balanced(@text())
  claim never panics
  claim terminates

  proof model.tree_is_balanced_text(@words, @size)
  if @size == 0 { fail :empty }
  proof model.lowest_below(@words, 1, @size, 1)

  if not is_open_at(@words, 0) { fail :unmatched_close(0) }
  if @root_end() is some(end) and end < @size {
    proof model.lowest_below(@words, 1, @size, end)
    fail if is_open_at(@words, end) { :second_root(end) } else { :unmatched_close(end) }
  }

  proof depth_at_end(self)

  unclosed = 2 * @words.sum(bits => bits.count_ones()) - @size
  if unclosed > 0 { fail :unclosed(unclosed) }
}

// Returns the first position after 0 where the depth is 0 or less, reading the unused bits of the
// last word as closes.
simd fn Parens.root_end(self) -> Size? {
  claim model.lowest(@words, 1, min(result else @size, @size)) > 0
  claim if result is some(end) { end > 0 and model.depth(@words, end) <= 0 }

  var dips = List.filled(@words.size, u8(0)), depth = 0
  word.find_dips(@words, edit dips)
  for index, bits in @words {
    invariant depth == model.depth(@words, 64 * index)
    invariant model.lowest(@words, 1, 64 * index) > 0

    spec start = max(64 * index, 1)
    proof model.lowest_in_word(@words, index, 0, 63)
    if depth <= dips[index] {
      var outside = word.offsets_at_most(bits, -depth)
      proof model.relative_marks(@words, index, outside, 0)
      if index == 0 { outside &= ~u64(1) }
      proof model.first_mark(@words, index, outside, 0, start - 64 * index, 63)
      if outside != 0 {
        spec end = 64 * index + outside.trailing_zeros()
        proof {
          model.lowest_join(@words, 1, start, end)
          model.lowest_within(@words, 1, end, 1, min(end, @size))
        }

        return 64 * index + outside.trailing_zeros()
      }
    }

    proof {
      model.lowest_join(@words, 1, start, 64 * index + 64)
      model.depth_in_word(@words, index, 64)
    }

    depth += word.depth_after(bits)
  }

  proof model.lowest_within(@words, 1, 64 * @words.size, 1, @size)
  none
}
