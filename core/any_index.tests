// Either index gives the right answers, so no proof would notice if the fast one were never chosen.

import lifetree

import /tests/shapes

import ./helpers { tree_words }

fn is_shallow(text: Str) -> Bool {
  words = tree_words(text)
  AnyIndex.of(words, text.size, Leaves(words)) is :shallow(_)
}

test "a made-up tree, a star and nested stars get the shallow index" {
  expect is_shallow(lifetree.sample(each(100_000, 2_000_000)).parentheses())
  expect is_shallow(shapes.text_of(:star, 100_000))
  expect is_shallow(shapes.text_of(:nested_stars, 400_000))
}

// This is where they have the least to spare for the allocator.
test "a made-up tree and a star of just over a million nodes get the shallow index" {
  expect is_shallow(lifetree.sample(535_000, each(0..20)).parentheses())
  expect is_shallow(shapes.text_of(:star, 1_000_000))
}

test "a deep tree gets the general index" { expect not is_shallow(shapes.text_of(:chain, 1000)) }
