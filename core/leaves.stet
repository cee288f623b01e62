// The part of the index that counts leaves. A leaf is an open that's followed at once by a close,
// and is at the position of that open.
//
// It counts the leaves before each *pair* of words, modulo 2^16, and in full before each *stretch*
// of 512 pairs. Each method takes the words that the counts were made from, which are padded to
// whole pairs and one word more.

import hint
import masks

import ./search
import ./word

const stretch_pairs = 512
const sample_spacing_log = 12
const sample_spacing = 1 << sample_spacing_log
const window_pairs = 32

// The number of a pair of words.
type Pair = Int where 0 <= it <= 1 << 50

pub type Leaves {
  pub readonly count: Size,
  before_pair: List<u16>,  // It ends with a window of padding, which repeats the total.
  before_stretch: List<Size>,
  samples: List<Pair>,  // Where every 4,096th leaf is.
}

pub simd fn Leaves.new(words: [u64]) -> Leaves {
  pair_count = (words.size - 1) / 2
  var before_pair = List.filled(pair_count + window_pairs, u16(0))
  var before_stretch = List<Size>.filled(pair_count.ceil_div(stretch_pairs), 0)
  var samples = List<Pair>(), count = 0, last_pair = 0
  for pair in 0..pair_count {
    if pair % stretch_pairs == 0 { before_stretch[pair / stretch_pairs] = count }
    before_pair[pair] = u16.wrap(count)
    found = leaves_in(words, 2 * pair).count_ones() + leaves_in(words, 2 * pair + 1).count_ones()
    count += found
    if found > 0 { last_pair = pair }
    if count > samples.size * sample_spacing { samples.push(pair) }
  }

  before_pair[pair_count..].fill(u16.wrap(count))

  // One more sample says where the next would be, if the leaves went on at the rate of the last
  // few.
  last_sample = samples.last() else panic("a tree has a leaf")
  leaves_left = (count - 1) % sample_spacing + 1
  samples.push(last_sample + (last_pair - last_sample) * sample_spacing / leaves_left)
  samples.shrink_to_fit()
  Leaves { count, before_pair, before_stretch, samples }
}

// Returns the bytes that the counts have on the heap.
pub fn Leaves.memory_size(self) -> Size {
  2 * @before_pair.size + 8 * @before_stretch.size + 8 * @samples.size
}

pub inline fn Leaves.before(self, words: [u64], position: Size) -> Size {
  base = @before_stretch[position / 128 / stretch_pairs]
  base + (@wrapped_before(words, position) -% u16.wrap(base))
}

// Returns the number of leaves at the positions `start..end`, which has to be under 2^16.
pub inline fn Leaves.between_nearby(self, words: [u64], start: Size, end: Size) -> Size {
  @wrapped_before(words, end) -% @wrapped_before(words, start)
}

// Counts from the nearer end of the pair, so that it only has to look at one word.
inline fn Leaves.wrapped_before(self, words: [u64], position: Size) -> u16 {
  number = position / 64
  leaves = leaves_in(words, number)
  earlier = (leaves & word.bits_before(position % 64)).count_ones()
  @before_pair[(number + 1) / 2] +% u16.wrap(earlier - number % 2 * leaves.count_ones())
}

// Returns the position of the leaf that has `number` leaves before it.
pub inline fn Leaves.nth(self, words: [u64], number: Size) -> Size {
  require number < @count

  pair = @pair_with(words, number)
  (second, first) = (leaves_in(words, 2 * pair + 1), leaves_in(words, 2 * pair))
  in_pair = Int(u16.wrap(number) -% @before_pair[pair])
  in_second = in_pair - first.count_ones()
  leaves = if in_second >= 0 { second } else { first }
  in_word = if in_second >= 0 { in_second } else { in_pair }
  128 * pair + 64 * Int(in_second >= 0) + word.nth_set_bit(leaves, in_word)
}

// Guesses that the leaves between two samples are evenly spread, and looks in a window around that.
// Only nodes that have a single child, or a steep change of depth, can put the guess further out.
inline fn Leaves.pair_with(self, words: [u64], number: Size) -> Pair {
  (high, low) = (@samples[number / sample_spacing + 1], @samples[number / sample_spacing])
  guess = low + (((high - low) * (number % sample_spacing)) >> sample_spacing_log)
  words.prefetch(2 * guess)

  first = max(guess - window_pairs / 2, 0)
  window = @before_pair[first..first + window_pairs]
  reached = masks.bitmask_x32(lane => is_at_most(window[lane], number)).count_ones()
  if 0 < reached < window_pairs { first + reached - 1 } else { @search_for_pair(number) }
}

fn Leaves.search_for_pair(self, number: Size) -> Pair {
  hint.no_inline()
  low = @samples[number / sample_spacing]
  end = min(@samples[number / sample_spacing + 1] + 1, @before_pair.size)
  low + search.last_where(end - low, step => is_at_most(@before_pair[low + step], number))
}

// The true count has to be within 2^15 of `number`, as it is anywhere near its two samples.
inline fn is_at_most(wrapped_count: u16, number: Size) -> Bool {
  i16.wrap(u16.wrap(number) -% wrapped_count) >= 0
}

// Returns a mask of the leaves in a word.
inline fn leaves_in(words: [u64], number: Size) -> u64 {
  (next, bits) = (words[number + 1], words[number])
  bits & ~((bits >> 1) | (next <<% 63))
}
