// Claims that no query, builder's step or writing of Newick panics or hangs. These functions make
// the calls as a user would, so that one claim can cover many, and nothing runs them. They're a
// part of lifetree because `stet add` leaves out a file that nothing imports.
//
// laws.stet has the rules that tie the calls' answers together, and core/proofs/ has the lemmas.

part of lifetree

// Each call that returns a node claims that the tree has it, so these are the nodes that a caller
// gets.
internal fn no_query_panics_or_hangs(tree: Tree, node: Node, other: Node, number: Size) {
  proved require tree.has(node) and tree.has(other)
  claim never panics
  claim terminates

  _ = (tree.root(), tree.memory_size())
  if number < tree.node_count() { _ = tree.node(number) }
  if number < tree.species_count() { _ = tree.species(number) }
  _ = (tree.node_number(node), tree.species_number(node), tree.is_species(node))
  _ = (tree.clade_size(node), tree.species_range(node), tree.depth(node), tree.height(node))
  _ = (tree.parent(node), tree.next_sibling(node), tree.previous_sibling(node))
  _ = (tree.first_child(node), tree.last_child(node))
  _ = (tree.child_count(node), tree.child(node, number))
  _ = tree.common_ancestor(node, other)
}

internal fn no_step_panics(edit builder: Builder, is_entering: Bool) {
  claim never panics

  if is_entering { builder.enter() } else { builder.leave() }
}

internal fn writing_newick_never_panics_or_hangs(
  tree: Tree,
  node: Node,
  labels: [List<u8>]?,
  lengths: [Text?]?,
) {
  proved require tree.has(node)
  claim never panics
  claim terminates

  _ = tree.newick(node, labels, lengths) catch _ {}
}
