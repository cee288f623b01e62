import random

// Returns the depth at each offset and after the last, by reading one bit at a time.
fn plain_depths(word: u64) -> List<Int> {
  var depths: List<Int> = [0]
  for offset in 0..64 {
    depths.push(depths[offset] + if (word >> offset) & 1 == 1 { 1 } else { -1 })
  }

  depths
}

fn expect_plain_answers(word: u64, limit: Int, first: Offset, last: Offset) {
  depths = plain_depths(word)
  mask = offsets_at_most(word, limit)
  for offset in 0..64 {
    expect depth_at(word, offset) == depths[offset]
    expect ((mask >> offset) & 1 == 1) == (depths[offset] <= limit)
  }

  expect depth_after(word) == depths[64]
  expect lowest(word, first, last) == depths[first..last + 1].min()
  expect highest(word, first, last) == depths[first..last + 1].max()
}

test "the depths of (()()) and then closes" {
  word = u64(0b001011)
  expect depth_at(word, 2) == 2 and depth_at(word, 6) == 0
  expect offsets_at_most(word, 1) & 0xff == 0b1110_1011
  expect lowest(word, 1, 5) == 1 and lowest(word, 0, 63) == -57
}

test "any word agrees with reading its bits" (word: u64, limit: i8, a: Offset, b: Offset) {
  expect_plain_answers(word, limit, min(a, b), max(a, b))
}

// Generated words are mostly small numbers, which leave most of their bytes empty.
test "every byte agrees with reading its bits, at every limit" {
  for byte in 0..256 {
    for limit in -9..=9 {
      expect_plain_answers(u64(byte) * 0x0101_0101_0101_0101, limit, 0, 63)
    }
  }
}

test "the steepest words, at limits far outside them" {
  limit = each(Int.min_value(), -64, -63, 62, 63, Int.max_value())
  expect_plain_answers(each(0, u64.max_value()), limit, 0, 63)
}

test "every set bit is found by its number" (bits: u64) {
  for mask in [bits, ~bits] {
    var number = 0
    for offset in 0..64 {
      if (mask >> offset) & 1 == 0 { continue }
      expect nth_set_bit(mask, number) == offset
      number += 1
    }
  }
}

test "the dips of many words agree with reading their bits" (seed: Int, count: u8) {
  var rng = random.new(seed)
  words = List.filled_by(count, _ => {
    (a, b) = (rng.next(), rng.next())
    [a, a & b, a | b, 0, u64.max_value()][rng.below(5)]
  })

  var dips = List.filled(words.size, u8(0))
  find_dips(words, edit dips)
  for number, word in words { expect -Int(dips[number]) == plain_depths(word)[..64].min() }
}
