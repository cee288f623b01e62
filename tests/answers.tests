// Every answer has to agree with walking an ordinary tree.

import lifetree

import ./compare
import ./plain { PlainTree }
import ./shapes { Shape }

fn difference_in(text: Str, stride: Size = 1) -> Text? {
  (tree, plain) = (lifetree.parse(text), PlainTree(text))
  nodes = plain.nodes.size
  pairs = if nodes <= 40 {
    List.filled_by(nodes * nodes, pair => (pair / nodes, pair % nodes))
  } else {
    compare.random_pairs(nodes, if stride == 1 { 500 } else { 50 })
  }

  compare.first_difference(tree, plain, stride)
    else compare.first_wrong_ancestor(tree, plain, pairs)
}

// Returns every way to write this many nodes as a row of trees.
fn forests(nodes: Size) -> List<Text> {
  if nodes == 0 { return [""] }
  var all = List<Text>()
  for inside in 0..nodes {
    for children in forests(inside) {
      for siblings in forests(nodes - 1 - inside) { all.push("({children}){siblings}") }
    }
  }

  all
}

test "every tree of up to eight nodes gives the right answers" {
  for children in forests(each(0..8)) { expect difference_in("({children})") is none }
}

test "each shape gives the right answers, ending around the edge of a word, a segment and a group" {
  set_time_limit(120s)
  nodes = each(31, 32, 33, 511, 512, 513, 8191, 8192, 8193)
  expect difference_in(shapes.text_of(each(Shape.all), nodes)) is none
}

test "each shape gives the right answers, with several rows of groups" {
  expect difference_in(shapes.text_of(each(Shape.all), 300_000), stride: 1009) is none
}

// A shallow tree gets an index of its own, so the general one only sees these shapes further down.
fn deepened(text: Str) -> Text { "(".repeat(200) + text + ")".repeat(200) }

test "every tree of up to eight nodes gives the right answers, deep down" {
  trees = forests(each(0..8)).map(children => "({children})")
  expect difference_in(deepened(trees.join(""))) is none
}

test "the shallow shapes give the right answers, deep down" {
  (nodes, stride) = each((511, 1), (8191, 1), (8192, 1), (8193, 1), (300_000, 1009))
  text = shapes.text_of(each(Shape.star, Shape.shallow), nodes - 200)
  expect difference_in(deepened(text), stride) is none
}

test "a tree around the depth where the index changes gives the right answers" {
  expect difference_in(
    "(" + "()".repeat(each(0, 1, 31)) + shapes.text_of(:chain, each(189..224)) + ")"
  ) is none
}

test "a made-up tree with many large clades gives the right answers" {
  expect difference_in(lifetree.sample(40_000).parentheses(), stride: 7) is none
}

test "a tree that's too crowded with large clades for the shallow index gives the right answers" {
  tree = lifetree.parse(shapes.brooms(10, 188, 200_000))
  genus = tree.common_ancestor(tree.species(0), tree.species(199_999))
  expect tree.height(tree.root()) == 189
  expect tree.node_number(genus) == 188 and tree.child_count(genus) == 200_000
  expect tree.common_ancestor(tree.species(199_999), tree.species(200_000)) == tree.root()
}

test "any runs of opens and closes give the right answers" (runs: List<(u8, u8)>) {
  set_time_limit(120s)
  var text = "(", depth = 0
  for (opens, wanted_closes) in runs {
    closes = min(Int(wanted_closes), depth + opens)
    text.add("(".repeat(opens) + ")".repeat(closes))
    depth += opens - closes
  }

  expect difference_in(text + ")".repeat(depth + 1)) is none
}

test "a caller can sort nodes, and use them as keys" {
  tree = lifetree.parse("((())())")
  nodes = [3, 1, 2, 1].map(number => tree.node(number))
  expect nodes.sorted().map(node => tree.node_number(node)) == [1, 1, 2, 3]
  expect Set.of(nodes).size == 3
}

test "nodes compare in preorder, across words too" {
  tree = lifetree.sample(200)
  for number in 1..tree.node_count() { expect tree.node(number - 1) < tree.node(number) }
}

test "a made-up tree has the species that were asked for" (extra_species: u8, seed: Int) {
  species = Int(extra_species) + 1
  tree = lifetree.sample(species, seed)
  expect PlainTree(tree.parentheses()).species.size == species
  expect difference_in(tree.parentheses()) is none
}
