import sim

import ./any_index { AnyIndex }
import ./general { GeneralIndex }
import ./helpers { tree_words }

// Returns a tree of roughly this many nodes, which mixes chains and wide nodes at every size.
fn any_tree(nodes: Size, levels: Size) -> Text {
  if nodes <= 1 { return "()" }
  var inside = "", left = nodes - 1
  while left > 0 {
    share = 1 + Sim.below(left)
    copies = 1 + Sim.below(sim.one_of([1, 3, share]))
    inside.add(
      if levels == 0 {
        "()".repeat(share)
      } else {
        any_tree(share / copies, Sim.below(levels)).repeat(copies)
      }
    )
    left -= share
  }

  stem = sim.one_of([1, 1, 1, 4])
  "(".repeat(stem) + inside + ")".repeat(stem)
}

// Returns false if the tree has no shallow index.
fn expect_general_answers(text: Str, stride: Size) -> Bool {
  words = tree_words(text)
  (leaves, expected) = (Leaves(words), AnyIndex.general(GeneralIndex(words, text.size)))
  built = ShallowIndex.of(words, text.size, leaves) else return false
  index = AnyIndex.shallow(built)

  nodes = text.size / 2
  some_starts = List.filled_by(nodes.ceil_div(stride), step => index.nth_open(words, step * stride))
  for turn, start in built.large.clades.map(clade => Place.at(clade.start)) + some_starts {
    end = expected.end(words, start)
    expect index.end(words, start) == end
    expect index.enclosing(words, Place.at(end.position() - 1)) == start
    expect start.position() == 0
      or index.enclosing(words, start) == expected.enclosing(words, start)
    expect index.height(words, start) == expected.height(words, start)
    expect index.clade_size(words, leaves, start) == expected.clade_size(words, leaves, start)

    children = expected.child_count(words, start)
    expect index.child_count(words, start) == children
    for number in [0, 3, 4, children / 2, max(children - 1, 0), children, 1 << 56] {
      expect index.child(words, start, number) == expected.child(words, start, number)
    }

    other = expected.nth_open(words, (start.position() / 2 + (1 << (turn % 17))) % nodes)
    expect start == other
      or index.common_ancestor(words, start, other) == expected.common_ancestor(words, start, other)
  }

  true
}

test "a generated tree gets the general index's answers" (scale: u8) {
  _ = expect_general_answers(any_tree(Sim.below(400 * Int(scale) + 1), 5), stride: 499)
}

test "wide nodes, one inside another, have their own milestones" {
  row = "()".repeat(15_000)
  expect expect_general_answers("({row}({row}({row}){row})(){row})", stride: 97)
}

test "each child of a wide node is found by its number" {
  text = "(" + "(()())".repeat(6000) + ")"
  words = tree_words(text)
  index = ShallowIndex.of(words, text.size, Leaves(words)) else panic("the tree is shallow")
  expect not index.milestones.is_empty()
  for number in 0..6000 {
    expect index.child(words, Place.at(0), number) == Place.at(1 + 6 * number)
  }
}

// Answers would still be right without this, but a wide node's children would be counted from its
// start.
test "each of several wide nodes finds its last milestone, in its last block or the one before" {
  row = "()".repeat(15_000)
  text = "({row}({row}({row}){row}){row})"
  words = tree_words(text)
  index = ShallowIndex.of(words, text.size, Leaves(words)) else panic("the tree is shallow")
  expect index.large.clades.size == 3
  for clade in index.large.clades {
    milestone = index.last_milestone(words, clade.start, u32.max_value())
    expect clade.end - milestone.position <= 2 * block_bits
  }
}

// Returns the most words that any count or search of a large clade's children has to read. It reads
// each word where a child opens, from a milestone on.
fn most_words_read(index: ShallowIndex, words: [u64]) -> Size {
  var most = 0
  for clade in index.large.clades {
    var child = Place.at(clade.start + 1), number = 0, child_words = List<Int>()
    while parens.is_open_at(words, child.position()) {
      if child_words.last() != child.word {
        child_words.push(child.word)
        from = index.last_milestone(words, clade.start, number).position / 64
        most = max(most, child_words.size - child_words.partition_point(passed => passed < from))
      }

      is_species = not parens.is_open_at(words, child.position() + 1)
      child = if is_species { Place.at(child.position() + 2) } else { index.end(words, child) }
      number += 1
    }
  }

  most
}

// A small clade can have children in 128 words.
test "a large clade's children take little more reading than a small one's" (scale: u8) {
  text = any_tree(Sim.below(400 * Int(scale) + 1), 5)
  words = tree_words(text)
  if ShallowIndex.of(words, text.size, Leaves(words)) is some(index) {
    expect most_words_read(index, words) <= 150
  }
}
