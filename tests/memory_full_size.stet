// Checks that a tree of a million nodes or more holds under three bits for each, whatever its
// shape, however it was made, and whatever else its task was holding at the time.

import lifetree { Tree }
import random { Rng }

import /tests/checks { Broken }
import /tests/holding { Source, fits_three_bits, remade }
import /tests/shapes { Shape }

const drawn_trees = 300

fn main() {
  var rng = random.new(1), too_large = 0

  // The general index leaves the least to spare on one deep broom of a million nodes.
  for (count, length, width) in shapes.crowded_brooms + [(1, 300, 999_699)] {
    tree = lifetree.parse(shapes.brooms(count, length, width))
    for source in Source.all {
      too_large += Int(not check("{count} brooms of {length} and {width}", tree, source, 0))
    }
  }

  for _ in 0..drawn_trees {
    (name, tree) = draw_tree(edit rng)
    source = Source.all[rng.below(Source.all.size)]
    too_large += Int(not check(name, tree, source, rng.below(3) * rng.below(3000)))
  }

  if too_large > 0 {
    fail Broken { why: "{too_large} trees held over three bits per node" }
  }
}

// It has from one to eight million nodes, and most often just over one million.
fn draw_tree(edit rng: Rng) -> (Text, Tree) {
  nodes = 1_000_200 + rng.below([10_000, 300_000, 2_000_000, 7_000_000][rng.below(4)])
  (kind, seed) = (rng.below(4), rng.below(1000))
  if kind == 0 {
    return ("made up from seed {seed}", lifetree.sample(nodes * 54 / 100, seed))
  }

  if kind == 1 {
    shape = Shape.all[rng.below(Shape.all.size)]
    return (shape.name, lifetree.parse(shapes.text_of(shape, nodes, seed)))
  }

  // These have up to twice as many large clades as three bits per node have room for.
  count = 5 + rng.below(nodes / 8192)
  (length, width) = (1 + rng.below(nodes / 500 / count), nodes / count + 1)
  ("{count} brooms of {length} and {width}", lifetree.parse(shapes.brooms(count, length, width)))
}

// Returns whether the tree fits when it's made again, and a copy of it does too.
fn check(name: Str, tree: Tree, source: Source, clutter: Size) -> Bool {
  nodes = tree.node_count()
  if nodes < 1_000_000 { panic("the rule is for a million nodes or more") }
  fits = fits_three_bits(nodes, () => remade_amid(clutter, tree, source))
    and fits_three_bits(nodes, () => copy tree)
  if not fits {
    Console.print("{name}, {nodes} nodes, from {source.name} amid {clutter} lists")
  }

  fits
}

// Makes a tree while the task holds this many short lists with gaps between them, as it would in
// walking a tree of its own, and then drops those.
fn remade_amid(clutter: Size, original: Tree, source: Source) -> Tree {
  var rng = random.new(clutter)
  var lists = List.filled_by(clutter, _ => List.filled(rng.below(1100), u8(1)))
  for edit list in lists {
    if rng.chance(0.5) { list = [] }
  }

  tree = remade(original, source)
  if lists.any(list => list.has(0)) { panic("the lists are still held here") }
  tree
}
