// Checks the rules at the size that SPEC.md speaks of: on a made-up tree of two million species,
// on each awkward shape with four million nodes, and on trees that only just miss the shallow
// index.

import lifetree { Node, Tree }
import random

import /tests/checks { Broken, check_time, timed }
import /tests/compare
import /tests/plain { PlainTree }
import /tests/shapes { Shape }

const query_count = 1_000_000

type Query =
  | parent
  | next_sibling
  | previous_sibling
  | last_child
  | child
  | child_count
  | common_ancestor
  | height
  | species_range

fn main() {
  check("made up", lifetree.sample(2_000_000).parentheses(), ancestor_pairs: 200_000)

  // The plain tree takes millions of steps to find one ancestor in the deepest of these.
  for shape in Shape.all {
    check(shape.name, shapes.text_of(shape, 4_000_000), ancestor_pairs: 200)
  }

  for (count, length, width) in shapes.crowded_brooms {
    check("{count} brooms", shapes.brooms(count, length, width), ancestor_pairs: 20_000)
  }
}

fn check(name: Str, text: Str, ancestor_pairs: Size) {
  tree = lifetree.load(lifetree.parse(text).save())
  bits_per_node = F64(8 * tree.memory_size()) / F64(tree.node_count())
  (total, elapsed) = timed(() => run_mixed_queries(tree))
  Console.print("{name}: {bits_per_node.to_fixed(2)} bits per node, queries in {elapsed} ({total})")

  if tree.parentheses() != text { fail Broken { why: "saving and loading changed the shape" } }
  if bits_per_node >= 3.0 { fail Broken { why: "the tree takes too much memory" } }
  check_time("the mixed queries", elapsed)
  time_each_query(tree)

  plain = PlainTree(text)
  if compare.first_difference(tree, plain, stride: 13) is some(why) { fail Broken { why } }
  pairs = compare.random_pairs(plain.nodes.size, ancestor_pairs)
  if compare.first_wrong_ancestor(tree, plain, pairs) is some(why) { fail Broken { why } }
}

// Returns a total of the answers, so that none of the work can be optimized away.
fn run_mixed_queries(tree: Tree) -> Int {
  var rng = random.new(1), total = 0
  for query in 0..query_count {
    // Most nodes are species or close to it, so a large clade has to be asked for on purpose.
    node = if rng.chance(0.2) { tree.root() } else { tree.node(rng.below(tree.node_count())) }
    species = tree.species(rng.below(tree.species_count()))
    total += tree.height(node)
    answer = match query % 6 {
      0 => tree.parent(node)
      1 => tree.next_sibling(node)
      2 => tree.previous_sibling(node)
      3 => tree.child(node, rng.below(tree.child_count(node) + 1))
      4 => tree.last_child(node)
      else => some(tree.common_ancestor(node, species))
    }

    if answer is some(found) { total += tree.clade_size(found) }
  }

  total
}

// A mix can hide one slow kind of query, and a caller may ask only that kind. So each kind gets a
// million of its own, about clades of every size.
fn time_each_query(tree: Tree) {
  var rng = random.new(2)
  var slowest: (Duration, Text) = (0s, "")
  clades = List.filled_by(10_000, _ => any_clade(tree, edit rng))
  child_counts = clades.map(clade => tree.child_count(clade))
  for query in Query.all {
    var total = 0
    (_, elapsed) = timed(() => {
      for _ in 0..query_count {
        pick = rng.below(clades.size)
        other = clades[rng.below(clades.size)]
        total += ask(tree, query, clades[pick], other, rng.below(child_counts[pick] + 1))
      }
    })

    check_time(query.name, elapsed)
    if elapsed > slowest.0 { slowest = (elapsed, "{query.name} ({total})") }
  }

  Console.print("  the slowest million: {slowest.0}, for {slowest.1}")
}

// Returns where two nodes meet that are any distance apart, with each scale equally likely.
fn any_clade(tree: Tree, edit rng: random.Rng) -> Node {
  nodes = tree.node_count()
  first = rng.below(nodes)
  second = (first + rng.below(1 << rng.below(u64(nodes).bit_width()))) % nodes
  tree.common_ancestor(tree.node(first), tree.node(second))
}

fn ask(tree: Tree, query: Query, node: Node, other: Node, child_number: Size) -> Int {
  found = match query {
    :parent => tree.parent(node)
    :next_sibling => tree.next_sibling(node)
    :previous_sibling => tree.previous_sibling(node)
    :last_child => tree.last_child(node)
    :child => tree.child(node, child_number)
    :common_ancestor => some(tree.common_ancestor(node, other))
    :child_count => return tree.child_count(node)
    :height => return tree.height(node)
    :species_range => return tree.species_range(node).1
  }

  tree.node_number(found else node)
}
