// What a tree reports of its memory, what it really holds, and what reading Newick spends.

import lifetree { Tree }
import sim

import ./holding { Source, fits_three_bits, remade }
import ./shapes

// `memory_size` is worked out from the types' layouts, so this notices if one of those changes.
test "the memory that's reported is what a copy asks the heap for" {
  shape = lifetree.sample(each(1, 100_000)).parentheses()
  (stem, width) = each((0, 0), (200, 0), (1, 20_000))
  tree = lifetree.parse("(".repeat(stem) + shape + "()".repeat(width) + ")".repeat(stem))
  var copies = List<Tree>()
  copies.reserve(1)
  expect sim.bytes_allocated(() => copies.push(copy tree)) == tree.memory_size()
  expect copies[0].node_count() == tree.node_count()
}

fn expect_reports_under_three_bits(tree: Tree) {
  expect 8 * tree.memory_size() < 3 * tree.node_count()
}

test "a made-up tree reports under three bits per node" {
  expect_reports_under_three_bits(lifetree.sample(100_000))
}

// Each unit is two blocks long. Its stem makes more and more large clades, until there are too
// many.
test "a tree with as many large clades as are ever listed reports under three bits per node" {
  stem = each(1..=6)
  unit = "(".repeat(stem) + "()".repeat(4096 - stem) + ")".repeat(stem)
  tree = lifetree.parse("(" + unit.repeat(100) + ")")
  expect_reports_under_three_bits(tree)
}

test "a tree with the most large clades and milestones reports under three bits per node" {
  stem = each(List.filled_by(16, step => 30 + step) + [180])
  nodes = if stem == 180 { 184_320 } else { 40_960 }
  unit = "(".repeat(stem) + "()".repeat(nodes - stem) + ")".repeat(stem)
  tree = lifetree.parse("(" + unit.repeat(20) + ")")
  expect_reports_under_three_bits(tree)
}

test "a made-up tree holds under three bits per node, however it was made" {
  (original, source) = (lifetree.sample(200_000), each(Source.all))
  expect fits_three_bits(original.node_count(), () => lifetree.sample(200_000))
  expect fits_three_bits(original.node_count(), () => remade(original, source))
}

test "a tree crowded with large clades holds under three bits per node, however it was made" {
  (count, length, width) = each(shapes.crowded_brooms)
  (original, source) = (lifetree.parse(shapes.brooms(count, length, width)), each(Source.all))
  expect fits_three_bits(1 + count * (length + width), () => remade(original, source))
}

test "reading Newick's shape alone spends no memory on labels and lengths" {
  tree = lifetree.sample(10_000)
  labels = List.filled_by(tree.node_count(), number => "Taxon {number}".into_bytes())
  lengths = List<Text?>.filled(tree.node_count(), "1.5")
  (bare, labelled) = (tree.newick(tree.root()), tree.newick(tree.root(), labels, lengths))
  expect sim.bytes_allocated(() => { _ = lifetree.parse_newick_shape(labelled) })
    == sim.bytes_allocated(() => { _ = lifetree.parse_newick_shape(bare) })
}

test "a byte order mark costs neither Newick reader any memory" {
  tree = lifetree.sample(10_000)
  labels = List.filled_by(tree.node_count(), number => "Taxon {number}".into_bytes())
  text = tree.newick(tree.root(), labels, List<Text?>.filled(tree.node_count(), "1.5"))
  marked = concat(["\u{feff}", text])
  expect sim.bytes_allocated(() => { _ = lifetree.parse_newick(marked) })
    == sim.bytes_allocated(() => { _ = lifetree.parse_newick(text) })
  expect sim.bytes_allocated(() => { _ = lifetree.parse_newick_shape(marked) })
    == sim.bytes_allocated(() => { _ = lifetree.parse_newick_shape(text) })
}
