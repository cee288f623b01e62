import lifetree

import ./holding { Source, fits_three_bits, remade }
import ./shapes

test "a made-up tree holds under three bits per node, however it was made" {
  (original, source) = (lifetree.sample(200_000), each(Source.all))
  expect fits_three_bits(original.node_count(), () => lifetree.sample(200_000))
  expect fits_three_bits(original.node_count(), () => remade(original, source))
}

test "so does one that has nearly as many large clades as could be listed in three bits" {
  (count, length, width, nodes) = each(
    (10, 188, 200_000, 2_001_881),
    (20, 96, 100_000, 2_001_921),
    (250, 8, 8000, 2_002_001),
    (5, 188, 200_000, 1_000_941),
  )

  (original, source) = (lifetree.parse(shapes.brooms(count, length, width)), each(Source.all))
  expect fits_three_bits(nodes, () => remade(original, source))
}

test "such a tree still gives the right answers" {
  tree = lifetree.parse(shapes.brooms(10, 188, 200_000))
  genus = tree.common_ancestor(tree.species(0), tree.species(199_999))
  expect tree.height(tree.root()) == 189
  expect tree.node_number(genus) == 188 and tree.child_count(genus) == 200_000
  expect tree.common_ancestor(tree.species(199_999), tree.species(200_000)) == tree.root()
}
