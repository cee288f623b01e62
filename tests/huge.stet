// Tries a tree on each side of 2^32 parentheses, where positions no longer fit the shallow index.
// No ordinary tree of that size fits in memory, so the answers are worked out from its shape: a
// root with a row of species, and then one more child that has a row of its own.

import lifetree { Builder, Tree }

import /tests/checks { Broken }

const inner_width = 30_000

// The shallow index also has to hold the padding, so it stops a little short of 2^32.
const most_shallow_nodes = (1 << 31) - 65

fn main() {
  shallow = check(most_shallow_nodes)
  general = check(most_shallow_nodes + 1)
  _ = check((1 << 31) + inner_width / 2)

  // The general index is megabytes larger, which shows that the change was between those two.
  confirm(general - shallow > 1_000_000, "where the index changes")
}

// Returns the memory that the tree takes.
fn check(nodes: Size) -> Size {
  width = nodes - 2 - inner_width
  tree = build(width)
  (root, inner) = (tree.root(), tree.node(width + 1))
  species = width + inner_width
  confirm(tree.node_count() == nodes and tree.species_count() == species, "the counts")
  confirm(8 * tree.memory_size() < 3 * nodes, "the memory")
  confirm(tree.clade_size(root) == species and tree.height(root) == 2, "the root's clade")
  confirm(
    tree.child_count(root) == width + 1 and tree.last_child(root) == inner,
    "the root's children",
  )
  confirm(
    tree.species_range(inner) == (width, species) and tree.height(inner) == 1,
    "the inner clade",
  )
  confirm(
    tree.child_count(inner) == inner_width and tree.next_sibling(inner) is none,
    "the inner node",
  )

  for number in 0..width by 1_000_003 { check_species(tree, width, number) }
  for number in width - 5000..species { check_species(tree, width, number) }
  Console.print("{nodes.with_commas()} nodes in {tree.memory_size().with_commas()} bytes")
  tree.memory_size()
}

fn check_species(tree: Tree, width: Size, number: Size) {
  node = tree.species(number)
  is_inner = number >= width
  parent = if is_inner { tree.node(width + 1) } else { tree.root() }
  place = if is_inner { number - width } else { number }
  last = tree.species(tree.species_count() - 1)
  confirm(
    tree.node_number(node) == number + 1 + Int(is_inner)
      and tree.species_number(node) == number
      and tree.depth(node) == 1 + Int(is_inner)
      and tree.parent(node) == parent
      and tree.child(parent, place) == node
      and tree.next_sibling(node) == tree.child(parent, place + 1)
      and (node == last or tree.common_ancestor(node, last) == parent),
    "species {number}",
  )
}

fn build(width: Size) -> Tree {
  var builder = Builder.new()
  for row in [width, inner_width] {
    builder.enter()
    for _ in 0..row {
      builder.enter()
      builder.leave()
    }
  }

  builder.leave()
  builder.leave()
  builder.finish()
}

fn confirm(is_right: Bool, what: Str) {
  if not is_right { fail Broken { why: "wrong answer: {what}" } }
}
