// Works on 64 parentheses at a time, held in a word with the first in its lowest bit. A 1 opens and
// a 0 closes.
//
// The depth at an offset is the opens minus the closes *before* it, so it's 0 at offset 0.
//
// The searches work on a row with a byte for each offset, which is one AVX-512 register. They only
// become vector instructions where they're inlined into a `simd fn`.

part proofs/word

import masks

pub type Offset = Int where 0 <= it < 64

pub type WordNumber = Int where 0 <= it <= 1 << 50

// How far a loop moves on. It's never 0, so the loop ends.
pub type Distance = Size where it > 0

// A position, as a word and an offset in it. A search knows the word well before the offset, and
// with the two apart, the processor can start on the next step's reads without waiting for both.
pub data Place { word: WordNumber, offset: Offset }

pub Place is Ordered

pub inline fn Place.at(position: Size) -> Place {
  Place { word: position / 64, offset: position % 64 }
}

pub inline fn Place.position(self) -> Int { 64 * @word + @offset }

pub spec fn position_of(place: Place?) -> Int? { (try place).position() }

pub spec fn is_set(word: u64, offset: Int) -> Bool {
  0 <= offset < 64 and (word >> offset) & 1 == 1
}

// Counts the set bits before an offset, one at a time.
pub spec fn ones_before(word: u64, offset: Int) -> Int {
  opaque

  decreases offset
  claim 0 <= result <= max(offset, 0)

  if offset <= 0 {
    0
  } else {
    ones_before(word, offset - 1) + Int(is_set(word, offset - 1))
  }
}

// The depth that a walk from the start of the word has at an offset.
pub spec fn rise(word: u64, offset: Int) -> Int { 2 * ones_before(word, offset) - offset }

// Returns a mask of the bits before an offset.
pub inline fn bits_before(offset: Offset) -> u64 { (u64(1) << offset) - 1 }

pub inline fn bits_after(offset: Offset) -> u64 { ~u64(1) <<% offset }

// Returns a mask of the bits from `first` to `last`.
pub inline fn bits_between(first: Offset, last: Offset) -> u64 {
  (u64.max_value() >> (63 - last)) & ~bits_before(first)
}

pub inline fn depth_at(word: u64, offset: Offset) -> Int {
  claim result == rise(word, offset) by { masked_count(word, offset) }

  2 * (word & bits_before(offset)).count_ones() - offset
}

// Returns the depth after the word's last bit.
pub inline fn depth_after(word: u64) -> Int {
  claim result == rise(word, 64)

  2 * word.count_ones() - 64
}

// Returns a mask of the offsets where the depth is at most `limit`. Every search in a word is a
// scan of this mask, so none of them has a branch that depends on the bits.
pub inline fn offsets_at_most(word: u64, limit: Int) -> u64 {
  claim every offset in 0..64 { is_set(result, offset) == (rise(word, offset) <= limit) }

  row = depths(word)
  relative_limit = i8(limit.clamp(-64, 64))
  masks.bitmask_x64(offset => row[offset] <= relative_limit)
}

// Returns the lowest depth at any offset from `first` to `last`.
pub inline fn lowest(word: u64, first: Offset, last: Offset) -> Int {
  require first <= last
  claim result == low_point(word, first, last)
  claim every offset in first..=last { result <= rise(word, offset) }
  claim any offset in first..=last { result == rise(word, offset) }
  claim -63 <= result <= 63

  // What follows the range is replaced by opens, which can't go any lower.
  part = (word >> first) | ~bits_before(last - first)
  row = depths(part)
  var low = i8(0)
  for offset in 0..64 {
    invariant low == low_point(part, 0, offset - 1)

    low = min(low, row[offset])
  }

  proof {
    part_rises(word, part, first, last, 63)
    low_point_is_lowest(word, first, last)
  }

  depth_at(word, first) + low
}

// Writes each word's *dip*, which is how far its lowest depth is below 0.
pub simd fn find_dips(words: [u64], edit dips: [u8]) {
  require dips.size == words.size
  claim every number in 0..words.size { dips[number] == -low_point(words[number], 0, 63) }

  for eighth in 0..words.size / 8 {
    invariant every done in 0..8 * eighth { dips[done] == -low_point(words[done], 0, 63) }

    (part, first) = (words.chunk(eighth, 8), 8 * eighth)
    var row = [u64(0); 8]
    for lane in 0..8 { row[lane] = part[lane] }
    found = dips_of_eight(row)
    for lane in 0..8 { dips[first + lane] = found[8 * lane] }
  }

  for number in words.size / 8 * 8..words.size { dips[number] = u8(-lowest(words[number], 0, 63)) }
}

const nibble_dips: [u8; 16] = tabulate<16>(nibble => u8(-lowest(u64(nibble), 0, 3)))
const nibble_falls: [u8; 16] = tabulate<16>(nibble => u8.wrap(-depth_at(u64(nibble), 4)))

// Returns each word's dip in the first of its eight bytes.
inline fn dips_of_eight(words: [u64; 8]) -> [u8; 64] {
  claim every lane in 0..8 { result[8 * lane] == -low_point(words[lane], 0, 63) }

  falls = lowest_falls(words)
  var halves = [u8(0); 64], quarters = [u8(0); 64], dips = [u8(0); 64]
  for index in 0..64 { halves[index] = max(falls[index], falls[index ^ 4]) }
  for index in 0..64 { quarters[index] = max(halves[index], halves[index ^ 2]) }
  for index in 0..64 {
    dips[index] = max(quarters[index], quarters[index ^ 1]) -% 64
  }

  prove every lane in 0..8 { dips[8 * lane] == -low_point(words[lane], 0, 63) } by {
    spec at = 8 * lane
    prove at ^ 1 == at + 1 and at ^ 2 == at + 2 and at ^ 4 == at + 4
    prove (at + 1) ^ 2 == at + 3 and (at + 1) ^ 4 == at + 5
    prove (at + 2) ^ 4 == at + 6 and (at + 3) ^ 4 == at + 7
    dip_by_falls(words[lane], falls, at)
  }

  dips
}

// Returns, for each byte of eight words, the furthest that its word has fallen at any of its bits.
// A *fall* is closes minus opens. It's kept 64 too high here, so that it fits an unsigned byte.
inline fn lowest_falls(words: [u64; 8]) -> [u8; 64] {
  claim every index in 0..64 { result[index] == byte_fall(words[index / 8], index % 8) }

  bytes = bytes_of(words)
  opens = set_bits_before_bytes(bytes)
  prove every index in 0..64 { opens[index] == ones_before(words[index / 8], index % 8 * 8) } by {
    if index % 8 > 0 { byte_count(words[index / 8], index % 8 - 1) }
  }

  var falls = [u8(0); 64]
  for index in 0..64 {
    (first, second) = (bytes[index] & 15, bytes[index] >> 4)
    fall = u8(64 + index % 8 * 8) -% opens[index] -% opens[index]
    proof byte_dip(words[index / 8], index % 8, bytes[index], fall)
    falls[index] =
      max(fall +% nibble_dips[first], fall +% nibble_falls[first] +% nibble_dips[second])
  }

  falls
}

// Returns, for each byte of eight words, the number of set bits before it in its own word.
inline fn set_bits_before_bytes(bytes: [u8; 64]) -> [u8; 64] {
  claim every at in 0..64 {
    result[at] == if at % 8 == 0 { 0 } else { result[at - 1] + bytes[at - 1].count_ones() }
  }

  var own = [u8(0); 64], twos = [u8(0); 64], fours = [u8(0); 64], sums = [u8(0); 64]
  for at in 0..64 { own[at] = u8.wrap(bytes[at].count_ones()) }
  prove every at in 0..64 { own[at] == bytes[at].count_ones() and own[at] <= 8 }
  for at in 0..64 {
    twos[at] = own[at] +% if at % 8 >= 1 { own[at - 1] } else { 0 }
  }

  prove every at in 0..64 {
    twos[at] == own[at] + if at % 8 >= 1 { own[at - 1] } else { 0 }
  }

  for at in 0..64 {
    fours[at] = twos[at] +% if at % 8 >= 2 { twos[at - 2] } else { 0 }
  }

  prove every at in 0..64 {
    fours[at] == twos[at] + if at % 8 >= 2 { twos[at - 2] } else { 0 }
  }

  for at in 0..64 {
    sums[at] = fours[at] -% own[at] +% if at % 8 >= 4 { fours[at - 4] } else { 0 }
  }

  prove every at in 0..64 {
    sums[at] == fours[at] - own[at] + if at % 8 >= 4 { fours[at - 4] } else { 0 }
  }

  prove every at in 0..64 {
    sums[at] == if at % 8 == 0 { 0 } else { sums[at - 1] + own[at - 1] }
  }

  sums
}

// Returns the highest depth at any offset from `first` to `last`.
pub inline fn highest(word: u64, first: Offset, last: Offset) -> Int {
  require first <= last
  claim result == -low_point(~word, first, last) and -63 <= result <= 63

  -lowest(~word, first, last)
}

// Returns the offset of the set bit that has `number` set bits before it.
pub inline fn nth_set_bit(mask: u64, number: Int) -> Offset {
  require 0 <= number < mask.count_ones()
  claim is_set(mask, result) and ones_before(mask, result) == number

  row = set_bits_before(mask)
  narrow_number = u8(number)
  reached = masks.bitmask_x64(offset => row[offset] <= narrow_number)
  proof nth_by_prefix(mask, reached, number)
  (reached >> 1).count_ones()
}

// Goes through the offsets of a mask's set bits, lowest first.
pub data SetBits { mask: u64 }

pub SetBits is Iterator {
  inline fn next(edit self) -> Offset? {
    if @mask == 0 { return none }
    offset = @mask.trailing_zeros()
    @mask &= @mask - 1
    offset
  }
}

// Returns the depth at each offset.
pub inline fn depths(word: u64) -> [i8; 64] {
  claim every offset in 0..64 { result[offset] == rise(word, offset) }

  opens = set_bits_before(word)
  var row = [i8(0); 64]
  for offset in 0..64 {
    row[offset] = i8.wrap(opens[offset] +% opens[offset] -% u8(offset))
  }

  row
}

const bytes_before: [u64; 8] = [
  0, 0xff, 0xffff, 0xff_ffff, 0xffff_ffff, 0xff_ffff_ffff, 0xffff_ffff_ffff, 0xff_ffff_ffff_ffff,
]

const bits_before_in_byte: [u8; 64] = tabulate<64>(offset => u8(bits_before(offset % 8)))

// Returns the number of set bits before each offset: those in earlier bytes, and those in its own.
inline fn set_bits_before(word: u64) -> [u8; 64] {
  claim every offset in 0..64 { result[offset] == ones_before(word, offset) }

  var copies = [u64(0); 8], earlier = [u64(0); 8]
  for byte in 0..8 { copies[byte] = word }
  for byte in 0..8 {
    earlier[byte] = u64((word & bytes_before[byte]).count_ones())
  }

  // Each offset reads from its own eighth of a row, since a shuffle across the row is slower.
  copy_bytes = bytes_of(copies)
  earlier_bytes = bytes_of(earlier)
  var row = [u8(0); 64]
  for offset in 0..64 {
    proof {
      count_by_bytes(word, offset)
      masked_count(word, offset)
    }

    prove copy_bytes[offset / 8 * 9] == u8.wrap(word >> (8 * (offset / 8)))
    prove earlier_bytes[offset / 8 * 8] == (word & bytes_before[offset / 8]).count_ones()
    own = copy_bytes[offset / 8 * 9] & bits_before_in_byte[offset]
    row[offset] = u8.wrap(own.count_ones()) +% earlier_bytes[offset / 8 * 8]
  }

  row
}

// This takes no instructions, since both are the same register.
inline fn bytes_of(words: [u64; 8]) -> [u8; 64] {
  claim every index in 0..64 {
    result[index] == u8.wrap(words[index / 8] >> (8 * (index % 8)))
  }

  var bytes = [u8(0); 64]
  for index in 0..64 {
    bytes[index] = u8.wrap(words[index / 8] >> (8 * (index % 8)))
  }

  bytes
}

fn tabulate<n>(value_at: fn(Int) -> u8) -> [u8; n] {
  var values = [u8(0); n]
  for index in 0..n { values[index] = value_at(index) }
  values
}
