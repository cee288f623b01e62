// Trees that strain the index in different ways, written as text.

import random

pub type Shape =
  | chain         // Each node has one child.
  | star          // Every other node is a child of the root.
  | left_comb     // Each fork has the rest of the tree and then a species.
  | right_comb    // Each fork has a species and then the rest of the tree.
  | broom         // A chain that ends in a star.
  | long_spikes   // A root whose children are long chains.
  | nested_stars  // Up to 150 wide nodes, each in the middle of the last one's children.
  | shallow       // A random walk that stays close to the root.
  | wandering     // A random walk with no pull in either direction.

// Returns a tree of roughly `nodes` nodes, and exactly that many for a chain or a star.
pub fn text_of(shape: Shape, nodes: Size, seed: Int = 1) -> Text {
  half = nodes / 2
  match shape {
    :chain => chain_of(nodes)
    :star => "(" + "()".repeat(nodes - 1) + ")"
    :left_comb => "(".repeat(half) + "()" + "())".repeat(half)
    :right_comb => "(()".repeat(half) + "()" + ")".repeat(half)
    :broom => "(".repeat(half + 1) + "()".repeat(half) + ")".repeat(half + 1)
    :long_spikes => "(" + chain_of(nodes / 7 + 1).repeat(7) + ")"
    :nested_stars => nested_stars(nodes)
    :shallow => random_walk(nodes, 0.4, seed)
    :wandering => random_walk(nodes, 0.5, seed)
  }
}

fn chain_of(nodes: Size) -> Text { "(".repeat(nodes) + ")".repeat(nodes) }

// Returns a root with `count` children, each a chain of `length` nodes whose last has `width`
// species.
pub fn brooms(count: Size, length: Size, width: Size) -> Text {
  "(" + ("(".repeat(length) + "()".repeat(width) + ")".repeat(length)).repeat(count) + ")"
}

// With the shallow index, these would report just under three bits per node, and hold more.
pub const crowded_brooms: List<(Int, Int, Int)> = [
  (10, 188, 200_000),
  (20, 96, 100_000),
  (250, 8, 8000),
  (5, 188, 200_000),
]

// At full size it still gets the shallow index, and each node is wide enough to have milestones.
fn nested_stars(nodes: Size) -> Text {
  levels = min(nodes.isqrt(), 150)
  row = "()".repeat(nodes / levels / 2)
  "({row}".repeat(levels) + "{row})".repeat(levels)
}

fn random_walk(nodes: Size, chance_to_open: F64, seed: Int) -> Text {
  var rng = random.new(seed), text = "(", depth = 1
  for _ in 1..nodes {
    while depth > 1 and not rng.chance(chance_to_open) {
      text.push(')')
      depth -= 1
    }

    text.push('(')
    depth += 1
  }

  text + ")".repeat(depth)
}
