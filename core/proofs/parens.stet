// Lemmas about writing parentheses into words.

part of parens

proof fn last_word_decides(words: [u64], size: Int) {
  require size >= 0, words.size == (size + 63) / 64
  claim model.ends_at(words, size) == (size % 64 == 0 or words[size / 64] >> (size % 64) == 0)
}

proof fn depth_by_words(words: [u64], count: Int) {
  require 0 <= count <= words.size
  decreases count
  claim model.depth(words, 64 * count)
    == 2 * words[..count].sum(bits => bits.count_ones()) - 64 * count

  if count > 0 {
    depth_by_words(words, count - 1)
    model.depth_in_word(words, count - 1, 64)
  }
}

proof fn depth_at_end(shape: Parens) {
  claim model.depth(shape.words, shape.size)
    == 2 * shape.words.sum(bits => bits.count_ones()) - shape.size

  last_word_decides(shape.words, shape.size)
  depth_by_words(shape.words, shape.words.size)
  model.closes_after(shape.words, shape.size, 64 * shape.words.size)
}

// `after` has what `before` has, and then the first `count` of `bits`.
proof fn appended(before: [u64], size: Int, after: [u64], bits: u64, count: Int) {
  require size >= 0, before.size == size / 64 + 1, 0 <= count <= 64
  require before[size / 64] >> (size % 64) == 0
  require before.size <= after.size, after[..size / 64] == before[..size / 64]
  require after[size / 64] == before[size / 64] | (bits <<% (size % 64))
  require size % 64 + count <= 64
    or (after.size > before.size
      and after[before.size] == bits.rotate_left(size % 64) & word.bits_before(size % 64))
  claim model.text(after, size + count) == model.text(before, size) + model.text([bits], count)

  prove every position in 0..size + count {
    model.is_open(after, position)
      == if position < size {
        model.is_open(before, position)
      } else {
        model.is_open([bits], position - size)
      }
  } by {
    spec offset = position % 64
    if position / 64 > size / 64 { carried_bit(bits, size % 64, offset) }
  }
}

proof fn carried_bit(bits: u64, size: word.Offset, offset: word.Offset) {
  require offset < size
  claim word.is_set(bits.rotate_left(size) & word.bits_before(size), offset)
    == word.is_set(bits, 64 - size + offset) by bits
}

proof fn run_of_parentheses(text: [u8], start: Int, end: Int) {
  require 0 <= start <= end <= text.size, every at in start..end { text[at] is '(' | ')' }
  decreases end
  claim without_spaces(text[..end]) == without_spaces(text[..start]) + text[start..end]

  if start < end { run_of_parentheses(text, start, end - 1) }
}
