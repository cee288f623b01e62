// Lemmas about the bits of one word.

part of word

// Each offset adds its own bit to the count.
pub proof fn count_step(word: u64, offset: Int) {
  require 0 <= offset < 64
  claim ones_before(word, offset + 1) == ones_before(word, offset) + Int(is_set(word, offset))
}

pub proof fn count_grows(word: u64, first: Int, last: Int) {
  require 0 <= first <= last <= 64
  decreases last
  claim 0 <= ones_before(word, last) - ones_before(word, first) <= last - first

  if first < last { count_grows(word, first, last - 1) }
}

proof fn mask_step(word: u64, offset: Offset) {
  require offset < 63
  claim (word & bits_before(offset + 1)).count_ones()
    == (word & bits_before(offset)).count_ones() + Int(is_set(word, offset)) by bits
}

pub proof fn masked_count(word: u64, offset: Offset) {
  decreases offset
  claim (word & bits_before(offset)).count_ones() == ones_before(word, offset)

  if offset > 0 {
    masked_count(word, offset - 1)
    mask_step(word, offset - 1)
  }
}

pub proof fn whole_count(word: u64) { claim word.count_ones() == ones_before(word, 64) }

proof fn count_by_bytes(word: u64, offset: Offset) {
  claim (word & bits_before(offset)).count_ones()
      == (word & bytes_before[offset / 8]).count_ones()
        + (u8.wrap(word >> (8 * (offset / 8))) & bits_before_in_byte[offset]).count_ones() by {
    cases offset
  }
}

// The lowest depth at the offsets `first..=last`.
pub spec fn low_point(word: u64, first: Int, last: Int) -> Int {
  opaque

  decreases last - first

  if last <= first { return rise(word, first) }
  min(low_point(word, first, last - 1), rise(word, last))
}

pub proof fn low_point_is_lowest(word: u64, first: Int, last: Int) {
  require first <= last
  decreases last - first
  claim every offset in first..=last { low_point(word, first, last) <= rise(word, offset) }
  claim any offset in first..=last { low_point(word, first, last) == rise(word, offset) }

  if first < last { low_point_is_lowest(word, first, last - 1) }
}

// `part` has the word's bits from `first` up to `last`, and then opens.
proof fn part_rises(word: u64, part: u64, first: Offset, last: Offset, offset: Int) {
  require first <= last, 0 <= offset < 64
  require part == (word >> first) | ~bits_before(last - first)
  decreases offset
  claim rise(word, first) + rise(part, offset)
    == rise(word, min(first + offset, last)) + max(first + offset - last, 0)
  claim rise(word, first) + low_point(part, 0, offset)
    == low_point(word, first, min(first + offset, last))

  if offset > 0 { part_rises(word, part, first, last, offset - 1) }
}

pub proof fn flipped_rises(word: u64, offset: Int) {
  require 0 <= offset <= 64
  decreases offset
  claim rise(~word, offset) == -rise(word, offset)

  if offset > 0 {
    flipped_rises(word, offset - 1)
    flipped_bit(word, offset - 1)
  }
}

pub proof fn flipped_bit(word: u64, offset: Offset) {
  claim is_set(~word, offset) == not is_set(word, offset) by bits
}

pub proof fn bit_after(start: Offset, offset: Offset) {
  claim is_set(bits_after(start), offset) == (offset > start) by bits
}

pub proof fn bit_between(first: Offset, last: Offset, offset: Offset) {
  claim is_set(bits_between(first, last), offset) == (first <= offset <= last) by bits
}

pub proof fn first_bit(mask: u64) {
  claim mask == 0 or is_set(mask, mask.trailing_zeros()) by bits
  claim every offset in 0..64 {
    if is_set(mask, offset) { mask != 0 and mask.trailing_zeros() <= offset }
  } by bits
}

pub proof fn last_bit(mask: u64) {
  claim mask == 0 or is_set(mask, 63 - mask.leading_zeros()) by bits
  claim every offset in 0..64 {
    if is_set(mask, offset) { mask != 0 and offset <= 63 - mask.leading_zeros() }
  } by bits
}

// Shifting a mask's other bits out finds the same bit as clearing them does.
pub proof fn shifted_down(mask: u64, first: Offset) {
  spec kept = mask & bits_between(first, 63)
  claim (mask >> first == 0) == (kept == 0) by bits
  claim kept == 0 or kept.trailing_zeros() == first + (mask >> first).trailing_zeros() by {
    cases first
  }
}

pub proof fn shifted_up(mask: u64, last: Offset) {
  spec kept = mask & bits_between(0, last)
  claim (mask <<% (63 - last) == 0) == (kept == 0) by bits
  claim kept == 0 or kept.leading_zeros() == 63 - last + (mask <<% (63 - last)).leading_zeros()
}

// What `SetBits` has left of a mask once it has passed the offsets before `done`.
pub spec fn bits_from(mask: u64, done: Int) -> u64 {
  opaque

  claim if done == 0 { result == mask }

  if 0 <= done < 64 { mask & (u64.max_value() <<% done) } else { 0 }
}

pub proof fn next_bit(mask: u64, done: Int) {
  spec rest = bits_from(mask, done)
  spec next = rest.trailing_zeros()

  require 0 <= done <= 64

  claim done <= next and every offset in done..next { not is_set(mask, offset) }
  claim if rest != 0 {
    is_set(mask, next) and rest & (rest - 1) == bits_from(mask, next + 1)
  }

  first_bit(rest)

  if rest != 0 { clearing_first_bit(mask, done) }
}

proof fn clearing_first_bit(mask: u64, done: Offset) {
  spec rest = mask & (u64.max_value() <<% done)

  require rest != 0

  claim rest & (rest - 1)
      == if rest.trailing_zeros() < 63 {
        mask & (u64.max_value() <<% (rest.trailing_zeros() + 1))
      } else {
        0
      } by {
    cases done
  }
}

// Each bit of a mask says whether at most `number` of the word's bits are set before it.
proof fn prefix_count(word: u64, mask: u64, number: Int, offset: Int) {
  require 0 <= number, 0 <= offset < 64
  require every at in 0..64 { is_set(mask, at) == (ones_before(word, at) <= number) }
  decreases offset

  spec found = ones_before(mask >> 1, offset)
  claim if ones_before(word, offset) <= number {
    found == offset
  } else {
    found < offset and is_set(word, found) and ones_before(word, found) == number
  }

  if offset > 0 { prefix_count(word, mask, number, offset - 1) }
}

proof fn nth_by_prefix(word: u64, mask: u64, number: Int) {
  require 0 <= number < word.count_ones()
  require every at in 0..64 { is_set(mask, at) == (ones_before(word, at) <= number) }
  claim is_set(word, (mask >> 1).count_ones())
  claim ones_before(word, (mask >> 1).count_ones()) == number

  prefix_count(word, mask, number, 63)
  whole_count(word)
  whole_count(mask >> 1)
}

spec fn byte_of(word: u64, number: Int) -> u8 {
  require 0 <= number < 8

  u8.wrap(word >> (8 * number))
}

proof fn byte_count(word: u64, number: Int) {
  require 0 <= number < 8
  claim ones_before(word, 8 * number + 8)
    == ones_before(word, 8 * number) + byte_of(word, number).count_ones()

  masked_count(word, 8 * number)
  if number < 7 { masked_count(word, 8 * number + 8) }
}

// The tables are right for a nibble that has a word's four bits from `at` on.
proof fn nibble_tables(word: u64, at: Int, nibble: u8) {
  require 0 <= at <= 60, nibble < 16
  require is_set(word, at) == (nibble & 1 != 0), is_set(word, at + 1) == (nibble & 2 != 0)
  require is_set(word, at + 2) == (nibble & 4 != 0), is_set(word, at + 3) == (nibble & 8 != 0)
  claim low_point(word, at, at + 3) == rise(word, at) - nibble_dips[nibble]
  claim rise(word, at + 4) == rise(word, at) - i8.wrap(nibble_falls[nibble])
  claim nibble_dips[nibble] <= 3 and -4 <= i8.wrap(nibble_falls[nibble]) <= 4

  count_step(word, at)
  count_step(word, at + 1)
  count_step(word, at + 2)
  count_step(word, at + 3)
}

spec fn byte_fall(word: u64, number: Int) -> Int {
  64 - low_point(word, 8 * number, 8 * number + 7)
}

// `fall` is how far the word has fallen before this byte, plus 64.
proof fn byte_dip(word: u64, number: Int, byte: u8, fall: u8) {
  require 0 <= number < 8, byte == byte_of(word, number), fall == 64 - rise(word, 8 * number)
  claim max(
    fall +% nibble_dips[byte & 15],
    fall +% nibble_falls[byte & 15] +% nibble_dips[byte >> 4],
  ) == byte_fall(word, number)

  prove every bit in 0..8 { is_set(word, 8 * number + bit) == ((byte >> bit) & 1 == 1) } by bits

  nibble_tables(word, 8 * number, byte & 15)
  nibble_tables(word, 8 * number + 4, byte >> 4)
}

proof fn dip_by_falls(word: u64, falls: [u8; 64], at: Int) {
  require 0 <= at <= 56, every byte in 0..8 { falls[at + byte] == byte_fall(word, byte) }
  claim 64 - low_point(word, 0, 63) == max(
    max(max(falls[at], falls[at + 4]), max(falls[at + 2], falls[at + 6])),
    max(max(falls[at + 1], falls[at + 5]), max(falls[at + 3], falls[at + 7])),
  )
  claim low_point(word, 0, 63) <= 0

  prove every byte in 1..8 {
    64 - low_point(word, 0, 8 * byte + 7)
      == max(64 - low_point(word, 0, 8 * byte - 1), falls[at + byte])
  }
}
