import random

import /tests/plain
import /tests/shapes { Shape }

import ./helpers { tree_words }

fn indexed(text: Str) -> (List<u64>, GeneralIndex) {
  words = tree_words(text)
  (words, GeneralIndex(words, text.size))
}

// The sizes end a tree just before, at and after the edge of a word, a segment and a group.
test "searches agree with scanning the depths" {
  text = shapes.text_of(each(Shape.all), each(1, 31, 32, 33, 511, 512, 513, 8191, 8192, 20_000))
  depths = plain.depths(text)
  (words, index) = indexed(text)
  var rng = random.new(1)
  for start in [0, text.size] + List.filled_by(20, _ => rng.below(text.size)) {
    expect index.depth_at(words, start) == depths[start]
    for limit in [0, rng.below(depths[start] + 1), max(depths[start] - 1, 0), 100_000] {
      expect index.next_at_most(words, start, limit) - start
        == depths[start..].find_where(depth => depth <= limit)
      expect index.previous_at_most(words, start, limit)
        == depths[..start + 1].find_last_where(depth => depth <= limit)
    }
  }
}

test "a search crosses the rows of an upper level" {
  (words, index) = indexed(shapes.text_of(:chain, 300_000))
  expect index.upper_levels.map(rows => rows.size) == [3, 1]
  for depth in 0..300_000 by 997 {
    expect index.next_at_most(words, depth + 1, depth) == 600_000 - depth
    expect index.previous_at_most(words, 599_999 - depth, depth) == depth
  }
}

test "the lowest and highest depths in a range agree with scanning it" {
  text = shapes.text_of(each(Shape.all), 20_000)
  depths = plain.depths(text)
  (words, index) = indexed(text)
  for (start, end) in ranges_in(text.size) {
    expect index.lowest(words, start, end) == depths[start..end].min()
    expect index.highest(words, start, end) == depths[start..end].max()
  }
}

// Returns the ranges between positions that are on or beside the edges of spans.
fn ranges_in(size: Size) -> List<(Int, Int)> {
  edges = [0, 1, 63, 64, 65, 1023, 1024, 1088, 16_383, 16_384, 17_409, 32_768, size]
  edges.flat_map(start => edges.filter(end => end > start).map(end => (start, end)))
}

// Such a group has the lowest and highest depths that can be stored relative to a group's start.
test "a search passes over a group that's all closes or all opens" {
  (words, index) = indexed(shapes.text_of(:chain, 3 * group_bits))
  expect index.next_at_most(words, 3 * group_bits, 0) == 6 * group_bits
  expect index.previous_at_most(words, 3 * group_bits - 1, 0) == 0
}
