// Finds what a program holds for a finished tree. Neither `memory_size` nor a copy shows a list's
// spare room or the allocator's rounding, but a limit on the heap does.

import lifetree { Tree }
import tasks

import ./building

// It's more than it takes to make any tree here, so the limit is only reached by what's kept.
const ballast_bytes = 1 << 29

// Returns whether `make` gives a tree of this many nodes, which holds at most three bits for each.
pub fn fits_three_bits<E: Copy>(nodes: Size, make: fn() -> Tree fails E) -> Bool {
  limits = tasks.Limits { memory: ballast_bytes + 3 * nodes / 8 }
  sizes = tasks.isolated(limits: limits, () => {
    tree = make()
    ballast = List.filled(ballast_bytes, u8(0))
    (ballast.size, tree.node_count())
  }) catch tasks.StopReport { reason: :memory, .. } {
    return false
  }

  sizes == (ballast_bytes, nodes)
}

pub type Source = text | spaced_text | saved_bytes | builder | newick_shape | newick

pub fn remade(original: Tree, source: Source) -> Tree {
  match source {
    :text => lifetree.parse(original.parentheses())
    :spaced_text => lifetree.parse(original.parentheses().replace("()", "() "))
    :saved_bytes => lifetree.load(original.save())
    :builder => building.by_steps(original.parentheses())
    :newick_shape => lifetree.parse_newick_shape(original.newick(original.root()))
    :newick => lifetree.parse_newick(original.newick(original.root())).tree
  }
}
