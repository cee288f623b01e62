// Claims that no query, builder's step or writing of Newick panics or hangs. It makes the calls as
// a user would, so that one claim can cover many. Nothing imports this file, but `stet prove` and
// `stet release` both prove it.
//
// Keep this name, and keep the file out of lifetree. `stet add` copies a proved.stet without
// proving it, but under any other name would leave it out. As a part of lifetree, its
// `never panics` claims would be proved at each user's first `stet add`, which would then take a
// third to a half longer.
//
// laws.stet has the rules that tie the calls' answers together, and core/proofs/ has the lemmas.

import ./lifetree { Node, Tree }

// Each call that returns a node claims that the tree has it, so these are the nodes that a caller
// gets.
pub fn no_query_panics_or_hangs(tree: Tree, node: Node, other: Node, number: Size) {
  proved require tree.has(node) and tree.has(other)
  claim never panics
  claim terminates

  _ = (tree.root(), tree.memory_size())
  if number < tree.node_count() { _ = tree.node(number) }
  if number < tree.species_count() { _ = tree.species(number) }
  _ = (tree.node_number(node), tree.species_number(node), tree.is_species(node))
  _ = (tree.clade_size(node), tree.species_range(node), tree.depth(node), tree.height(node))
  _ = (tree.parent(node), tree.next_sibling(node), tree.previous_sibling(node))
  _ = (tree.first_child(node), tree.last_child(node))
  _ = (tree.child_count(node), tree.child(node, number))
  _ = tree.common_ancestor(node, other)
}

pub fn no_step_panics(edit builder: lifetree.Builder, is_entering: Bool) {
  claim never panics

  if is_entering { builder.enter() } else { builder.leave() }
}

pub fn writing_newick_never_panics_or_hangs(
  tree: Tree,
  node: Node,
  labels: [List<u8>]?,
  lengths: [Text?]?,
) {
  proved require tree.has(node)
  claim never panics
  claim terminates

  _ = tree.newick(node, labels, lengths) catch _ {}
}
