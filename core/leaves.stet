// The part of the index that counts leaves. A leaf is an open that's followed at once by a close,
// and is at the position of that open.
//
// It counts the leaves before each *pair* of words, modulo 2^16, and in full before each *stretch*
// of 512 pairs. Each method takes the words that the counts were made from, which are padded to
// whole pairs and one word more.

part proofs/leaves

must only panic explicitly

import masks

import ./heap { Footprint }
import ./model
import ./search
import ./word { Place }

const stretch_pairs = 512
const sample_spacing_log = 12
const sample_spacing = 1 << sample_spacing_log
const window_pairs = 32

// A guess takes two samples to be at most this far apart, so that its product can't overflow.
const max_gap = 1 << 40

pub type Leaves {
  pub readonly count: Size,
  before_pair: List<u16>,  // It ends with a window of padding, which repeats the total.
  before_stretch: List<Size>,
  samples: List<Size>,  // The position of every 4,096th leaf.
}

pub simd fn Leaves.new(words: [u64]) -> Leaves {
  proved require is_padded(words)
  claim result.describes(words)

  pair_count = (words.size - 1) / 2
  var before_pair = List.filled(pair_count + window_pairs, u16(0))
  var before_stretch = List<Size>.filled(pair_count.ceil_div(stretch_pairs), 0)
  var samples = List<Size>(), count = 0, last_pair = 0
  for pair in 0..pair_count {
    invariant count == model.leaves(words, 128 * pair)
    invariant has_pair_counts(words, before_pair, pair)
    invariant 0 <= last_pair
      and (count == 0 or (last_pair < pair and model.leaves(words, 128 * last_pair + 128) == count))
    invariant samples.size == (count + sample_spacing - 1) / sample_spacing
    invariant every sample, position in samples {
      position < 128 * last_pair + 128
        and model.is_nth_leaf(words, sample * sample_spacing, position)
    }

    if pair % stretch_pairs == 0 { before_stretch[pair / stretch_pairs] = count }
    before_pair[pair] = u16.wrap(count)
    found = leaves_in(words, 2 * pair).count_ones() + leaves_in(words, 2 * pair + 1).count_ones()
    count += found
    if found > 0 { last_pair = pair }
    wanted = samples.size * sample_spacing
    if wanted < count {
      samples.push(nth_in_pair(words, pair, u16(wanted - (count - found))).position())
    }
  }

  before_pair[pair_count..].fill(u16.wrap(count))
  prove every pair in 0..before_pair.size {
    before_pair[pair] == model.leaves(words, 128 * pair) % 65_536
  }

  // One more sample says where the next would be, if the leaves went on at the same rate.
  proof {
    model.closes_after(words, 128 * pair_count, 128 * pair_count)
    model.leaf_before_close(words, 0, 128 * pair_count)
  }

  last_sample = samples[samples.size - 1]
  (span, leaves_left) = (128 * last_pair + 127 - last_sample, (count - 1) % sample_spacing + 1)
  gap = max(span, min(span, max_gap) * sample_spacing / leaves_left)
  proof last_sample_surrounds(words, count, last_sample, span, gap)
  samples.push(last_sample + gap)
  prove every sample in 0..samples.size - 1 {
    surrounds(words, count, sample, samples[sample], samples[sample + 1])
  } by {
    if sample < samples.size - 2 {
      whole_sample_surrounds(words, count, sample, samples[sample], samples[sample + 1])
    }
  }

  samples.shrink_to_fit()
  Leaves { count, before_pair, before_stretch, samples }
}

pub inline fn Leaves.footprint(self) -> Footprint {
  heap.footprint(@before_pair).plus(heap.footprint(@before_stretch)).plus(heap.footprint(@samples))
}

pub fn Leaves.pad_short_lists(edit self) {
  claim identical(self, old self)

  heap.pad(edit @before_pair)
  heap.pad(edit @before_stretch)
  heap.pad(edit @samples)
}

pub inline fn Leaves.before(self, words: [u64], place: Place) -> Size {
  proved require @describes(words) and place.word < words.size - 1
  claim result == model.leaves(words, place.position())

  proof model.leaves_grow(
    words,
    128 * stretch_pairs * (place.word / 2 / stretch_pairs),
    place.position(),
  )
  base = @before_stretch[place.word / 2 / stretch_pairs]
  base + (@wrapped_before(words, place) -% u16.wrap(base))
}

// Returns the number of leaves at the positions `start..end`, which has to be under 2^16.
pub inline fn Leaves.between_nearby(self, words: [u64], start: Place, end: Place) -> Size {
  proved require @describes(words) and end.word < words.size - 1
  proved require 0 <= end.position() - start.position() < 1 << 16
  claim result == model.leaves(words, end.position()) - model.leaves(words, start.position())

  proof model.leaves_grow(words, start.position(), end.position())
  @wrapped_before(words, end) -% @wrapped_before(words, start)
}

// Counts from the nearer end of the pair, so that it only has to look at one word.
inline fn Leaves.wrapped_before(self, words: [u64], place: Place) -> u16 {
  proved require @describes(words) and place.word < words.size - 1
  claim result == model.leaves(words, place.position()) % 65_536

  proof pair_count_at(self, words, (place.word + 1) / 2)
  leaves = leaves_in(words, place.word)
  before_word = @before_pair[(place.word + 1) / 2] -% u16(place.word % 2 * leaves.count_ones())
  prove before_word == model.leaves(words, 64 * place.word) % 65_536 by { cases place.word % 2 }
  proof {
    leaves_in_word(words, place.word, leaves, place.offset)
    word.masked_count(leaves, place.offset)
  }

  before_word +% u16((leaves & word.bits_before(place.offset)).count_ones())
}

// Returns the place of the leaf that has `number` leaves before it.
pub simd fn Leaves.nth(self, words: [u64], number: Size) -> Place {
  require number < @count
  proved require @describes(words)
  claim model.is_nth_leaf(words, number, result.position())

  // The leaf is usually in one of the two pairs that meet nearest to the guess.
  guess = @guess(words, number)
  words.prefetch((guess >> 6) - 2)
  words.prefetch((guess >> 6) + 2)
  middle = (guess + 64) >> 7
  if 0 < middle < @before_pair.size - 1 {
    wanted = u16.wrap(number)
    (low, high) = (@before_pair[middle - 1], @before_pair[middle + 1])
    if wanted -% low < high -% low {
      proof around_guess(self, words, number, guess, middle)
      (past_low, past_middle) = (wanted -% low, wanted -% @before_pair[middle])
      return nth_in_pair(words, middle - Int(past_low < past_middle), min(past_low, past_middle))
    }
  }

  @search_for(words, number)
}

// Guesses a leaf's position, as if those between two samples were evenly spread.
inline fn Leaves.guess(self, words: [u64], number: Size) -> Int {
  proved require @describes(words) and number < @count
  claim is_good_guess(words, number, result)

  proof samples_around(self, words, number)
  (high, low) = (@samples[number / sample_spacing + 1], @samples[number / sample_spacing])
  guess = low + ((min(high - low, max_gap) * (number % sample_spacing)) >> sample_spacing_log)
  proof model.leaves_grow(words, low, guess)

  guess
}

// Looks in a window around the guess, and failing that, everywhere between the two samples.
simd fn Leaves.search_for(self, words: [u64], number: Size) -> Place {
  proved require @describes(words) and number < @count
  claim model.is_nth_leaf(words, number, result.position())

  proof samples_around(self, words, number)
  guess = @guess(words, number)
  first = max(guess / 128 - window_pairs / 2, 0)
  window = @before_pair[first..first + window_pairs]
  passed = masks.bitmask_x32(lane => is_at_most(window[lane], number))
  prove every lane in 0..64 {
    word.is_set(passed, lane)
      == (lane < window_pairs and model.leaves(words, 128 * (first + lane)) <= number)
  } by {
    if lane < window_pairs { near_guess(self, words, number, guess, first + lane) }
  }

  proof window_count(words, number, first, passed)
  reached = passed.count_ones()
  var pair = first + reached - 1
  if reached == 0 or reached == window_pairs {
    low = @samples[number / sample_spacing] / 128
    end = min(@samples[number / sample_spacing + 1] / 128 + 1, @before_pair.size)
    proof between_samples(self, words, number, low, end)
    pair = low + search.last_where(@before_pair[low..end], (_, count) => is_at_most(count, number))
    prove model.leaves(words, 128 * pair) <= number < model.leaves(words, 128 * pair + 128)
  }

  proof {
    pair_count_at(self, words, pair)
    model.leaves_grow(words, 128 * pair, 128 * pair + 128)
    all_counted(words, 128 * pair)
  }

  nth_in_pair(words, pair, u16.wrap(number) -% @before_pair[pair])
}

// Returns the place of the leaf that has `number` of the pair's leaves before it.
inline fn nth_in_pair(words: [u64], pair: Int, number: u16) -> Place {
  spec wanted = model.leaves(words, 128 * pair) + number

  proved require 0 <= pair and 2 * pair + 1 < words.size
  proved require wanted < model.leaves(words, 128 * pair + 128)
  claim model.is_nth_leaf(words, wanted, result.position()) and result.word / 2 == pair

  // An open that ends the pair is taken for a leaf. If it isn't one, it's never asked for.
  second = words[2 * pair + 1] & ~(words[2 * pair + 1] >> 1)
  first = leaves_in(words, 2 * pair)
  in_second = number - first.count_ones()
  proof if in_second >= 0 { second_word(words, 2 * pair + 1, second, in_second) }
  leaves = if in_second >= 0 { second } else { first }
  in_word = if in_second >= 0 { in_second } else { Int(number) }
  offset = word.nth_set_bit(leaves, in_word)
  proof {
    leaves_in_word(words, 2 * pair, first, offset)
    model.leaf_step(words, 128 * pair + offset)
  }

  Place { word: 2 * pair + Int(in_second >= 0), offset }
}

// The true count has to be within 2^15 of `number`. `near_guess` and `between_samples` show that it
// is.
inline fn is_at_most(wrapped_count: u16, number: Size) -> Bool {
  i16.wrap(u16.wrap(number) -% wrapped_count) >= 0
}

// Returns a mask of the leaves in a word.
inline fn leaves_in(words: [u64], number: Size) -> u64 {
  proved require number + 1 < words.size
  claim is_leaf_mask(words, number, result)
  claim model.leaves(words, 64 * number + 64)
    == model.leaves(words, 64 * number) + result.count_ones()

  (next, bits) = (words[number + 1], words[number])
  leaves = bits & ~((bits >> 1) | (next <<% 63))
  proof {
    leaves_in_word(words, number, leaves, 64)
    word.whole_count(leaves)
  }

  leaves
}
