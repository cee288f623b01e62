// What the leaf counts hold, and why a count modulo 2^16 is enough.

part of leaves

// The words start with an open, and are whole pairs and then a word of closes.
pub spec fn is_padded(words: [u64]) -> Bool {
  words.size % 2 == 1 and model.is_open(words, 0) and model.ends_at(words, 64 * (words.size - 1))
}

pub spec fn Leaves.describes(self, words: [u64]) -> Bool {
  opaque

  claim if result {
    is_padded(words) and @count == model.leaves(words, 64 * (words.size - 1))
  }

  pair_count = (words.size - 1) / 2
  is_padded(words)
    and @count == model.leaves(words, 128 * pair_count)
    and @before_pair.size == pair_count + window_pairs
    and has_pair_counts(words, @before_pair, @before_pair.size)
    and @before_stretch.size == (pair_count + stretch_pairs - 1) / stretch_pairs
    and has_stretch_counts(words, @before_stretch, @before_stretch.size)
    and @samples.size == (@count + sample_spacing - 1) / sample_spacing + 1
    and every sample in 0..@samples.size - 1 {
      surrounds(words, @count, sample, @samples[sample], @samples[sample + 1])
    }
}

spec fn has_pair_counts(words: [u64], counts: [u16], end: Int) -> Bool {
  end <= counts.size
    and every pair in 0..end { counts[pair] == model.leaves(words, 128 * pair) % 65_536 }
}

spec fn has_stretch_counts(words: [u64], counts: [Size], end: Int) -> Bool {
  end <= counts.size and every stretch in 0..end {
    counts[stretch] == model.leaves(words, 128 * stretch_pairs * stretch)
  }
}

// A sample's leaves are in the pairs from `low`'s to `high`'s, and so is any guess at one of them.
spec fn surrounds(words: [u64], count: Int, sample: Int, low: Int, high: Int) -> Bool {
  opaque

  (first, end) = (sample * sample_spacing, min((sample + 1) * sample_spacing, count))
  0 <= low <= high
    and model.leaves(words, low) == first
    and model.leaves(words, high) <= end
    and model.leaves(words, high / 128 * 128 + 128) >= end
    and (high - low) * (end - first) <= (64 * (words.size - 1) - low) * sample_spacing
}

proof fn whole_sample_surrounds(words: [u64], count: Int, sample: Int, low: Int, high: Int) {
  require 0 <= sample, (sample + 1) * sample_spacing < count, high < 64 * (words.size - 1)
  require model.is_nth_leaf(words, sample * sample_spacing, low)
  require model.is_nth_leaf(words, (sample + 1) * sample_spacing, high)
  claim surrounds(words, count, sample, low, high)
}

proof fn last_sample_surrounds(words: [u64], count: Int, low: Int, span: Int, gap: Int) {
  spec sample = (count - 1) / sample_spacing
  spec left = (count - 1) % sample_spacing + 1

  require is_padded(words), count > 0, count == model.leaves(words, 64 * (words.size - 1))
  require model.is_nth_leaf(words, sample * sample_spacing, low)
  require 0 <= span, low + span < 64 * (words.size - 1), (low + span) % 128 == 127
  require model.leaves(words, low + span + 1) == count
  require gap == max(span, min(span, max_gap) * sample_spacing / left)

  claim surrounds(words, count, sample, low, low + gap)

  all_counted(words, low + gap)
  model.leaves_grow(words, low + span + 1, (low + gap) / 128 * 128 + 128)
}

proof fn all_counted(words: [u64], position: Int) {
  spec end = 64 * (words.size - 1)

  require is_padded(words)
  decreases position

  claim model.leaves(words, position) <= model.leaves(words, end)
  claim if position >= end { model.leaves(words, position) == model.leaves(words, end) }

  if position > end { all_counted(words, position - 1) }
}

// Every pair within a window of the guess has a count that's within 2^15 of `number`.
spec fn is_good_guess(words: [u64], number: Int, guess: Int) -> Bool {
  0 <= guess <= 64 * (words.size - 1)
    and number - sample_spacing <= model.leaves(words, guess) <= number + sample_spacing
}

pub proof fn Leaves.memory_limit(self, words: [u64]) {
  require @describes(words), @count <= 32 * words.size
  claim @footprint().bytes <= words.size + words.size / 14 + 100
}

proof fn pair_count_at(leaves: Leaves, words: [u64], pair: Int) {
  require leaves.describes(words)
  claim leaves.before_pair.size == (words.size - 1) / 2 + window_pairs
  claim if 0 <= pair < leaves.before_pair.size {
    leaves.before_pair[pair] == model.leaves(words, 128 * pair) % 65_536
  }
}

proof fn samples_around(leaves: Leaves, words: [u64], number: Int) {
  spec sample = number / sample_spacing

  require leaves.describes(words), 0 <= number < leaves.count

  claim sample + 1 < leaves.samples.size
  spec (low, high) = (leaves.samples[sample], leaves.samples[sample + 1])
  claim low <= high and model.leaves(words, low) == sample * sample_spacing
  claim model.leaves(words, high) <= (sample + 1) * sample_spacing
  claim model.leaves(words, high / 128 * 128 + 128) > number
  claim 0
    <= min(high - low, max_gap) * (number % sample_spacing) / sample_spacing
    <= min(high, 64 * (words.size - 1)) - low

  prove surrounds(words, leaves.count, sample, low, high)
}

proof fn near_guess(leaves: Leaves, words: [u64], number: Size, guess: Int, pair: Int) {
  require leaves.describes(words), is_good_guess(words, number, guess)
  require 0 <= pair < leaves.before_pair.size, -window_pairs <= pair - guess / 128 <= window_pairs
  claim -16_384 < number - model.leaves(words, 128 * pair) < 16_384
  claim is_at_most(leaves.before_pair[pair], number) == (model.leaves(words, 128 * pair) <= number)

  model.leaves_grow(words, guess, 128 * pair)
  model.leaves_grow(words, 128 * pair, guess)
}

proof fn around_guess(leaves: Leaves, words: [u64], number: Size, guess: Int, middle: Int) {
  require leaves.describes(words), is_good_guess(words, number, guess), number < leaves.count
  require 0 < middle < leaves.before_pair.size - 1, middle == (guess + 64) / 128

  spec past_low = u16.wrap(number) -% leaves.before_pair[middle - 1]
  spec past_middle = u16.wrap(number) -% leaves.before_pair[middle]
  spec pair = middle - Int(past_low < past_middle)

  require past_low < leaves.before_pair[middle + 1] -% leaves.before_pair[middle - 1]

  claim model.leaves(words, 128 * pair) + min(past_low, past_middle) == number
  claim number < model.leaves(words, 128 * pair + 128) and 2 * pair + 1 < words.size

  near_guess(leaves, words, number, guess, middle)
  model.leaves_grow(words, 128 * middle - 128, 128 * middle)
  model.leaves_grow(words, 128 * middle, 128 * middle + 128)
}

proof fn window_count(words: [u64], number: Int, first: Int, passed: u32) {
  spec reached = passed.count_ones()

  require every lane in 0..64 {
    word.is_set(passed, lane)
      == (lane < window_pairs and model.leaves(words, 128 * (first + lane)) <= number)
  }

  claim reached <= window_pairs
  claim if 0 < reached < window_pairs {
    model.leaves(words, 128 * (first + reached - 1))
      <= number
      < model.leaves(words, 128 * (first + reached))
  }

  prove every lane in 1..64 {
    if word.is_set(passed, lane) { word.is_set(passed, lane - 1) }
  }
}

proof fn between_samples(leaves: Leaves, words: [u64], number: Size, low: Int, end: Int) {
  spec sample = number / sample_spacing

  require leaves.describes(words), number < leaves.count, sample + 1 < leaves.samples.size
  require low == leaves.samples[sample] / 128
  require end == min(leaves.samples[sample + 1] / 128 + 1, leaves.before_pair.size)

  claim low < end and model.leaves(words, 128 * low) <= number < model.leaves(words, 128 * end)
  claim every pair in low..end {
    is_at_most(leaves.before_pair[pair], number) == (model.leaves(words, 128 * pair) <= number)
  }

  claim every later in low..end {
    every earlier in low..later {
      if is_at_most(leaves.before_pair[later], number) {
        is_at_most(leaves.before_pair[earlier], number)
      }
    }
  }

  samples_around(leaves, words, number)
  model.leaves_grow(words, 128 * low, leaves.samples[sample])
  prove every pair in low..end {
    is_at_most(leaves.before_pair[pair], number) == (model.leaves(words, 128 * pair) <= number)
  } by {
    model.leaves_grow(words, 128 * low, 128 * pair)
    model.leaves_grow(words, 128 * pair, leaves.samples[sample + 1])
  }

  prove every later in low..end {
    every earlier in low..later {
      model.leaves(words, 128 * earlier) <= model.leaves(words, 128 * later)
    }
  }
}

spec fn is_leaf_mask(words: [u64], number: Int, mask: u64) -> Bool {
  opaque

  every offset in 0..64 {
    word.is_set(mask, offset) == model.is_leaf(words, 64 * number + offset)
  }
}

proof fn leaves_in_word(words: [u64], number: Int, mask: u64, offset: Int) {
  require number >= 0, is_leaf_mask(words, number, mask), 0 <= offset <= 64
  decreases offset
  claim model.leaves(words, 64 * number + offset)
    == model.leaves(words, 64 * number) + word.ones_before(mask, offset)
  claim offset == 64 or word.is_set(mask, offset) == model.is_leaf(words, 64 * number + offset)

  if offset > 0 { leaves_in_word(words, number, mask, offset - 1) }
}

// A mask that ignores the next word can only have one bit too many, which is its last.
proof fn nearly_leaves(bits: u64, next: u64, offset: Int) {
  spec (exact, rough) = (bits & ~((bits >> 1) | (next <<% 63)), bits & ~(bits >> 1))

  require 0 <= offset < 64
  decreases offset

  claim word.ones_before(exact, offset) == word.ones_before(rough, offset)
  claim offset == 63 or word.is_set(exact, offset) == word.is_set(rough, offset)
  claim if word.is_set(exact, offset) { word.is_set(rough, offset) }

  if offset > 0 { nearly_leaves(bits, next, offset - 1) }
}

proof fn second_word(words: [u64], number: Int, rough: u64, wanted: Int) {
  spec before = model.leaves(words, 64 * number)

  require 0 <= number < words.size, rough == words[number] & ~(words[number] >> 1)
  require 0 <= wanted < model.leaves(words, 64 * number + 64) - before

  claim wanted < rough.count_ones()
  claim every offset in 0..64 {
    if word.is_set(rough, offset) and word.ones_before(rough, offset) == wanted {
      model.is_nth_leaf(words, before + wanted, 64 * number + offset)
    }
  }

  spec next = model.word_at(words, number + 1)
  spec exact = words[number] & ~((words[number] >> 1) | (next <<% 63))
  leaves_in_word(words, number, exact, 64)
  nearly_leaves(words[number], next, 63)
  word.count_step(exact, 63)
  word.whole_count(rough)
  prove every offset in 0..64 {
    if word.is_set(rough, offset) and word.ones_before(rough, offset) == wanted {
      model.is_nth_leaf(words, before + wanted, 64 * number + offset)
    }
  } by {
    nearly_leaves(words[number], next, offset)
    leaves_in_word(words, number, exact, offset)
  }
}
