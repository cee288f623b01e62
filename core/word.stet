// Works on 64 parentheses at a time, held in a word with the first in its lowest bit. A 1 opens and
// a 0 closes.
//
// The depth at an offset is the opens minus the closes *before* it, so it's 0 at offset 0.

pub type Offset = Int where 0 <= it < 64

// Returns a mask of the bits before an offset.
pub inline fn bits_before(offset: Offset) -> u64 { (u64(1) << offset) - 1 }

// Returns a mask of the bits from `first` to `last`.
pub inline fn bits_between(first: Offset, last: Offset) -> u64 {
  (u64.max_value() >> (63 - last)) & ~bits_before(first)
}

pub inline fn depth_at(word: u64, offset: Offset) -> Int {
  2 * (word & bits_before(offset)).count_ones() - offset
}

// Returns the depth after the word's last bit.
pub inline fn depth_after(word: u64) -> Int { 2 * word.count_ones() - 64 }

// Returns a mask of the offsets where the depth is at most `limit`. Every search in a word is a
// scan of this mask, so none of them has a branch that depends on the bits.
pub inline fn offsets_at_most(word: u64, limit: Int) -> u64 {
  tested claim every offset in 0..64 { is_set(result, offset) == (depth_at(word, offset) <= limit) }

  var mask = u64(0), relative_limit = limit.clamp(-64, 64)
  for index in 0..8 {
    byte = u8.wrap(word >> (8 * index))
    mask |= u64(byte_offsets_at_most[byte][relative_limit.clamp(-8, 7) + 8]) << (8 * index)
    relative_limit -= 2 * byte.count_ones() - 8
  }

  mask
}

// Returns the lowest depth at any offset from `first` to `last`.
pub inline fn lowest(word: u64, first: Offset, last: Offset) -> Int {
  require first <= last
  tested claim every offset in first..=last { result <= depth_at(word, offset) }
  tested claim any offset in first..=last { result == depth_at(word, offset) }

  // What follows the range is replaced by opens, which can't go any lower.
  range = (word >> first) | ~bits_before(last - first)
  var low = 0, depth = 0
  for index in 0..8 {
    byte = u8.wrap(range >> (8 * index))
    low = min(low, depth + byte_lowest[byte])
    depth += 2 * byte.count_ones() - 8
  }

  depth_at(word, first) + low
}

// Returns the highest depth at any offset from `first` to `last`.
pub inline fn highest(word: u64, first: Offset, last: Offset) -> Int {
  require first <= last

  -lowest(~word, first, last)
}

// Returns the offset of the set bit that has `number` set bits before it.
pub inline fn nth_set_bit(mask: u64, number: Size) -> Offset {
  require number < mask.count_ones()
  tested claim is_set(mask, result) and (mask & bits_before(result)).count_ones() == number

  var offset = 0
  for step in [32, 16, 8, 4, 2, 1] {
    offset += step * Int((mask & bits_before(offset + step)).count_ones() <= number)
  }

  offset
}

// Goes through the offsets of a mask's set bits, lowest first.
pub data SetBits { mask: u64 }

pub SetBits is Iterator {
  inline fn next(edit self) -> Offset? {
    if @mask == 0 { return none }
    offset = @mask.trailing_zeros()
    @mask &= @mask - 1
    offset
  }
}

spec fn is_set(word: u64, offset: Offset) -> Bool { (word >> offset) & 1 == 1 }

// For each byte, and each limit from -8 to 7. No limit outside those gives a different mask.
const byte_offsets_at_most: [[u8; 16]; 256] = tabulate_offsets_at_most()
const byte_lowest: [i8; 256] = tabulate_lowest()

fn tabulate_offsets_at_most() -> [[u8; 16]; 256] {
  var masks = [[u8(0); 16]; 256]
  for byte in 0..256 {
    for limit in -8..8 {
      for offset in 0..8 {
        if depth_at(u64(byte), offset) <= limit { masks[byte][limit + 8] |= u8(1) << offset }
      }
    }
  }

  masks
}

fn tabulate_lowest() -> [i8; 256] {
  var lows = [i8(0); 256]
  for byte in 0..256 {
    for offset in 0..8 {
      lows[byte] = min(lows[byte], i8(depth_at(u64(byte), offset)))
    }
  }

  lows
}
