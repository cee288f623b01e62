// The part of the index that counts leaves. A leaf is an open that's followed at once by a close,
// and is at the position of that open.
//
// It counts the leaves before each *pair* of words, modulo 2^16, and in full before each *stretch*
// of 512 pairs. Each method takes the words that the counts were made from, which are padded to
// whole pairs and one word more.

import masks

import ./search
import ./word { Place }

const stretch_pairs = 512
const sample_spacing_log = 12
const sample_spacing = 1 << sample_spacing_log
const window_pairs = 32

pub type Leaves {
  pub readonly count: Size,
  before_pair: List<u16>,  // It ends with a window of padding, which repeats the total.
  before_stretch: List<Size>,
  samples: List<Size>,  // The position of every 4,096th leaf.
}

pub simd fn Leaves.new(words: [u64]) -> Leaves {
  pair_count = (words.size - 1) / 2
  var before_pair = List.filled(pair_count + window_pairs, u16(0))
  var before_stretch = List<Size>.filled(pair_count.ceil_div(stretch_pairs), 0)
  var samples = List<Size>(), count = 0, last_pair = 0
  for pair in 0..pair_count {
    if pair % stretch_pairs == 0 { before_stretch[pair / stretch_pairs] = count }
    before_pair[pair] = u16.wrap(count)
    found = leaves_in(words, 2 * pair).count_ones() + leaves_in(words, 2 * pair + 1).count_ones()
    count += found
    if found > 0 { last_pair = pair }
    wanted = samples.size * sample_spacing
    if wanted < count {
      samples.push(nth_in_pair(words, pair, u16(wanted - (count - found))).position())
    }
  }

  before_pair[pair_count..].fill(u16.wrap(count))

  // One more sample says where the next would be, if the leaves went on at the same rate.
  last_sample = samples.last() else panic("a tree has a leaf")
  leaves_left = (count - 1) % sample_spacing + 1
  samples.push(last_sample + (128 * last_pair + 127 - last_sample) * sample_spacing / leaves_left)
  samples.shrink_to_fit()
  Leaves { count, before_pair, before_stretch, samples }
}

// Returns the bytes that the counts have on the heap.
pub fn Leaves.memory_size(self) -> Size {
  2 * @before_pair.size + 8 * @before_stretch.size + 8 * @samples.size
}

pub inline fn Leaves.before(self, words: [u64], place: Place) -> Size {
  base = @before_stretch[place.word / 2 / stretch_pairs]
  base + (@wrapped_before(words, place) -% u16.wrap(base))
}

// Returns the number of leaves at the positions `start..end`, which has to be under 2^16.
pub inline fn Leaves.between_nearby(self, words: [u64], start: Place, end: Place) -> Size {
  @wrapped_before(words, end) -% @wrapped_before(words, start)
}

// Counts from the nearer end of the pair, so that it only has to look at one word.
inline fn Leaves.wrapped_before(self, words: [u64], place: Place) -> u16 {
  leaves = leaves_in(words, place.word)
  before_word = @before_pair[(place.word + 1) / 2] -% u16(place.word % 2 * leaves.count_ones())
  before_word +% u16((leaves & word.bits_before(place.offset)).count_ones())
}

// Returns the place of the leaf that has `number` leaves before it.
pub simd fn Leaves.nth(self, words: [u64], number: Size) -> Place {
  require number < @count

  // The leaf is usually in one of the two pairs that meet nearest to the guess.
  guess = @guess(number)
  words.prefetch((guess >> 6) - 2)
  words.prefetch((guess >> 6) + 2)
  middle = (guess + 64) >> 7
  if 0 < middle < @before_pair.size - 1 {
    wanted = u16.wrap(number)
    (low, high) = (@before_pair[middle - 1], @before_pair[middle + 1])
    if wanted -% low < high -% low {
      (past_low, past_middle) = (wanted -% low, wanted -% @before_pair[middle])
      return nth_in_pair(words, middle - Int(past_low < past_middle), min(past_low, past_middle))
    }
  }

  @search_for(words, number)
}

// Guesses a leaf's position, as if those between two samples were evenly spread.
inline fn Leaves.guess(self, number: Size) -> Int {
  (high, low) = (@samples[number / sample_spacing + 1], @samples[number / sample_spacing])
  low + (((high - low) * (number % sample_spacing)) >> sample_spacing_log)
}

// Looks in a window around the guess, and failing that, everywhere between the two samples.
simd fn Leaves.search_for(self, words: [u64], number: Size) -> Place {
  first = max(@guess(number) / 128 - window_pairs / 2, 0)
  window = @before_pair[first..first + window_pairs]
  reached = masks.bitmask_x32(lane => is_at_most(window[lane], number)).count_ones()
  var pair = first + reached - 1
  if reached == 0 or reached == window_pairs {
    low = @samples[number / sample_spacing] / 128
    end = min(@samples[number / sample_spacing + 1] / 128 + 1, @before_pair.size)
    pair = low + search.last_where(end - low, step => is_at_most(@before_pair[low + step], number))
  }

  nth_in_pair(words, pair, u16.wrap(number) -% @before_pair[pair])
}

// Returns the place of the leaf that has `number` of the pair's leaves before it.
inline fn nth_in_pair(words: [u64], pair: Int, number: u16) -> Place {
  // An open that ends the pair is taken for a leaf. If it isn't one, it's never asked for.
  second = words[2 * pair + 1] & ~(words[2 * pair + 1] >> 1)
  first = leaves_in(words, 2 * pair)
  in_second = number - first.count_ones()
  leaves = if in_second >= 0 { second } else { first }
  in_word = if in_second >= 0 { in_second } else { Int(number) }
  Place { word: 2 * pair + Int(in_second >= 0), offset: word.nth_set_bit(leaves, in_word) }
}

// The true count has to be within 2^15 of `number`, as it is anywhere near its two samples.
inline fn is_at_most(wrapped_count: u16, number: Size) -> Bool {
  i16.wrap(u16.wrap(number) -% wrapped_count) >= 0
}

// Returns a mask of the leaves in a word.
inline fn leaves_in(words: [u64], number: Size) -> u64 {
  (next, bits) = (words[number + 1], words[number])
  bits & ~((bits >> 1) | (next <<% 63))
}
