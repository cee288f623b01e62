// The part of the index that counts leaves. A leaf is an open that's followed at once by a close,
// and is at the position of that open.
//
// It keeps a count for each *stretch* of four words, relative to the start of its group. Each
// method takes the words that the counts were made from, padded to a whole group.

import ./index { group_bits }
import ./search
import ./word

const stretch_words = 4
const stretch_bits = 64 * stretch_words
const group_stretches = group_bits / stretch_bits

pub type Leaves { pub readonly count: Size, groups: List<Group> }

type Group { before: Size, before_stretch: [u16; group_stretches] }

pub fn Leaves.new(words: [u64]) -> Leaves {
  var count = 0
  groups = List.filled_by(words.size * 64 / group_bits, number => {
    var group = Group { before: count, before_stretch: [0; group_stretches] }
    for lane in 0..group_stretches {
      group.before_stretch[lane] = u16(count - group.before)
      for bits in leaf_masks(words, number * group_stretches + lane) { count += bits.count_ones() }
    }

    group
  })

  Leaves { count, groups }
}

// Returns the bytes that the counts have on the heap.
pub fn Leaves.memory_size(self) -> Size { (8 + 2 * group_stretches) * @groups.size }

pub inline fn Leaves.before(self, words: [u64], position: Size) -> Size {
  stretch = position / stretch_bits
  group = @groups[stretch / group_stretches]
  leaves = leaf_masks(words, stretch)
  last = position / 64 % stretch_words

  var count = group.before + group.before_stretch[stretch % group_stretches]
  for index in 0..stretch_words - 1 { count += leaves[index].count_ones() * Int(index < last) }
  count + (leaves[last] & word.bits_before(position % 64)).count_ones()
}

// Returns the position of the leaf that has `number` leaves before it.
pub simd fn Leaves.nth(self, words: [u64], number: Size) -> Size {
  require number < @count

  group_number = search.last_where(@groups.size, at => @groups[at].before <= number)
  group = @groups[group_number]
  in_group = u16(number - group.before)
  lane = group.before_stretch.count(before => before <= in_group) - 1
  stretch = group_number * group_stretches + lane

  leaves = leaf_masks(words, stretch)
  var index = 0, left = Int(in_group - group.before_stretch[lane])
  for _ in 0..stretch_words - 1 {
    is_later = Int(leaves[index].count_ones() <= left)
    left -= is_later * leaves[index].count_ones()
    index += is_later
  }

  stretch * stretch_bits + index * 64 + word.nth_set_bit(leaves[index], left)
}

// Returns a mask of the leaves in each word of a stretch.
inline fn leaf_masks(words: [u64], stretch: Size) -> [u64; stretch_words] {
  first = stretch * stretch_words
  var leaves = [u64(0); stretch_words]
  var next = words.get(first + stretch_words) else 0  // Past the padding there are only closes.
  for index in reverse 0..stretch_words {
    bits = words[first + index]
    leaves[index] = bits & ~((bits >> 1) | (next <<% 63))
    next = bits
  }

  leaves
}
