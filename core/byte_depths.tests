import lifetree
import random

import /tests/plain
import /tests/shapes

import ./helpers { tree_words }

fn indexed(text: Str) -> (List<u64>, ByteDepths?) {
  words = tree_words(text)
  (words, ByteDepths.of(words, text.size))
}

// The last is as deep as any that's accepted, with its peak in the middle of a word.
fn shallow_texts() -> List<Text> {
  [
    "()",
    shapes.text_of(:star, 4096),
    shapes.text_of(:shallow, 5000),
    lifetree.sample(5000).parentheses(),
    "(()" + shapes.text_of(:chain, 221) + ")",
  ]
}

test "a tree with a word that starts too deep has no byte depths" {
  expect indexed(shapes.text_of(:chain, 191)).1 is not none
  expect indexed(shapes.text_of(:chain, 192)).1 is none
}

test "every depth and every open agree with reading the text" {
  for text in shallow_texts() {
    (words, found) = indexed(text)
    index = found else panic("the tree is shallow")
    var opens = 0
    for position, depth in plain.depths(text) {
      expect index.at(words, Place.at(position)) == depth
      if text.get(position) != '(' { continue }
      expect index.nth_open(words, opens) == Place.at(position)
      opens += 1
    }
  }
}

test "searches and ranges agree with scanning the depths" {
  var rng = random.new(1)
  for text in shallow_texts() {
    (words, found) = indexed(text)
    index = found else panic("the tree is shallow")
    depths = plain.depths(text)
    for _ in 0..300 {
      position = rng.below(text.size)
      last = min(position + 1 + rng.below(1 << rng.below(15)), text.size)
      (start, end) = (Place.at(position), Place.at(last))
      if end.word - start.word < 2 * window_words {
        expect Int(index.lowest(words, start, end)) == depths[position + 1..last + 1].min()
      }

      expect Int(index.highest(words, start, end)) == depths[position + 1..last + 1].max()

      limit = u8(rng.below(depths[position] + 1))
      expect index.next_at_most(words, start, limit).position() - (position + 1)
        == depths[position + 1..].find_where(depth => depth <= limit)
      reach = max(64 * (start.word - window_words), 0)
      expect index.recent_at_most(words, start, limit).map(place => place.position() - reach)
        == depths[reach..position + 1].find_last_where(depth => depth <= limit)
    }
  }
}

test "skipping finds a position by its number, or counts them all" {
  (words, found) = indexed(shapes.text_of(:star, 1000))
  index = found else panic("the tree is shallow")
  var left: Size = 99
  expect index.skip_at_most(words, 11, 209, 1, edit left) == 209
  left = 107
  expect index.skip_at_most(words, 11, 209, 1, edit left) is none and left == 7
}
