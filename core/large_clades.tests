import lifetree
import random

import /tests/plain { PlainTree }

import ./helpers { tree_words }

fn large_clades_of(text: Str, max_count: Size = 10_000) -> LargeClades? {
  words = tree_words(text)
  LargeClades.of(words, text.size, try ByteDepths.of(words, text.size), Leaves(words), max_count)
}

// Returns the start and the end of each node, in preorder.
fn plain_spans(text: Str) -> List<(Int, Int)> {
  var spans = List<(Int, Int)>(), path = List<Int>()
  for position, byte in text.bytes {
    if byte == '(' {
      path.push(spans.size)
      spans.push((position, 0))
    } else if path.pop() is some(node) {
      spans[node].1 = position + 1
    }
  }

  spans
}

test "a clade is found just if a whole block is inside it, with an ordinary tree's facts" {
  text = lifetree.sample(30_000, each(1, 2)).parentheses()
  (tree, spans) = (PlainTree(text), plain_spans(text))
  words = tree_words(text)
  large = large_clades_of(text) else panic("a made-up tree is shallow")
  for number, node in tree.nodes {
    (start, end) = spans[number]
    found = large.find(words, Place.at(start), u8(node.depth))
    expect (found is not none) == (start / block_bits + 1 < end / block_bits)

    clade_number = found else continue
    clade = large.clades[clade_number]
    expect clade.end == end and clade.species == node.clade_size
    expect large.heights[clade_number] == node.height
    expect large.over(words, end / block_bits - 1, u8(node.depth)) == clade
    if node.parent is some(parent) { expect large.clades[clade.parent].start == spans[parent].0 }
  }
}

test "the common ancestor of distant nodes is an ordinary tree's" {
  text = lifetree.sample(each(3000, 60_000)).parentheses()
  (tree, spans) = (PlainTree(text), plain_spans(text))
  words = tree_words(text)
  large = large_clades_of(text) else panic("a made-up tree is shallow")
  var rng = random.new(1)
  for _ in 0..5000 {
    (a, b) = (rng.below(spans.size), rng.below(spans.size))
    (left, right) = (Place.at(spans[a].0), Place.at(spans[b].0))
    if block_of(right) - block_of(left) < 2 { continue }
    expect large.common_ancestor(words, left, right).position()
      == spans[tree.common_ancestor(a, b)].0
  }
}

test "too many large clades aren't listed" {
  text = "(".repeat(100) + "()".repeat(5000) + ")".repeat(100)
  expect large_clades_of(text, 100) is not none and large_clades_of(text, 99) is none
}
