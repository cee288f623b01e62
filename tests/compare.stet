// Compares the package's answers with those of an ordinary tree.

import lifetree { Node, Tree }
import random

import ./plain { Facts, PlainTree }

// Asks everything about every `stride`th node, and describes the first answer that's wrong.
pub fn first_difference(tree: Tree, plain: PlainTree, stride: Size = 1) -> Text? {
  if tree.node_count() != plain.nodes.size { return "there are {tree.node_count()} nodes" }
  if tree.root() != tree.node(0) { return "the root isn't node 0" }
  for number in 0..plain.nodes.size by stride {
    node = tree.node(number)
    if tree.node_number(node) != number { return "node {number} has another number" }
    (found, expected) = (facts(tree, node), plain.facts(number))
    if found != expected { return "node {number} has {found}, and not {expected}" }
    if tree.child(node, expected.child_count) is not none {
      return "node {number} has an extra child"
    }

    if tree.parent(node) is some(parent) and tree.child(parent, plain.nodes[number].place) != node {
      return "node {number} isn't in its place among its parent's children"
    }
  }

  if tree.species_count() != plain.species.size {
    return "there are {tree.species_count()} species"
  }

  for number in 0..plain.species.size by stride {
    if tree.species(number) != tree.node(plain.species[number]) {
      return "species {number} is wrong"
    }
  }

  none
}

// Describes the first of these pairs of nodes whose common ancestor is wrong.
pub fn first_wrong_ancestor(tree: Tree, plain: PlainTree, pairs: [(Int, Int)]) -> Text? {
  for (a, b) in pairs {
    found = tree.node_number(tree.common_ancestor(tree.node(a), tree.node(b)))
    expected = plain.common_ancestor(a, b)
    if found != expected {
      return "nodes {a} and {b} meet at {found}, and not {expected}"
    }
  }

  none
}

// Returns pairs of node numbers. Half are at distances of every scale, since two that are chosen
// freely are nearly always far apart.
pub fn random_pairs(nodes: Size, count: Size) -> List<(Int, Int)> {
  var rng = random.new(nodes)
  List.filled_by(count, index => {
    a = rng.below(nodes)
    reach = if index % 2 == 0 { nodes } else { 1 << rng.below(u64(nodes).bit_width()) }
    (a, (a + rng.below(reach)) % nodes)
  })
}

fn facts(tree: Tree, node: Node) -> Facts {
  Facts {
    depth: tree.depth(node),
    height: tree.height(node),
    parent: number_of(tree, tree.parent(node)),
    child_count: tree.child_count(node),
    first_child: number_of(tree, tree.first_child(node)),
    last_child: number_of(tree, tree.last_child(node)),
    previous_sibling: number_of(tree, tree.previous_sibling(node)),
    next_sibling: number_of(tree, tree.next_sibling(node)),
    is_species: tree.is_species(node),
    species_number: tree.species_number(node),
    clade_size: tree.clade_size(node),
    species_range: tree.species_range(node),
  }
}

fn number_of(tree: Tree, node: Node?) -> Int? { tree.node_number(try node) }
