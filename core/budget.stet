// How a tree of a million nodes or more stays under three bits for each.
//
// The parentheses take two bits per node, and the leaf counts at most 0.27. That leaves 0.73 for
// the index and the allocator's rounding. `is_compact` promises the allocator 6,000 bytes of it,
// whichever way the index is chosen:
// - The general index takes 0.67 bits per node and a fixed part. At a million nodes that leaves a
//   little over 6,000 bytes, which is where the figure comes from. A larger tree leaves more.
// - A shallow index is kept if it leaves the `allowance`, which is at least 10,000 bytes.
// - It's also kept if it's within `small_index_bytes`, which is under 0.1 bits for a million nodes.
//
// The rounding could still take more than is left, and then the tree's short lists are padded.

must only panic explicitly

import ./any_index { AnyIndex }
import ./heap { Footprint }
import ./leaves { Leaves }

// It has its own sum and its own numbers, so that a slip in the code below can't change it too.
pub spec fn is_compact(words: [u64], size: Int, leaves: Leaves, index: AnyIndex) -> Bool {
  size / 2 < 1_000_000
    or 8 * (8 * words.size + leaves.footprint().bytes + index.footprint().bytes + 6000)
      < 3 * (size / 2)
}

const bits_per_node = 3

// A smaller tree needn't fit.
const min_nodes = 1_000_000

// Neither index keeps a small tree under three bits per node, so one of this size is always kept.
const small_index_bytes = 12_000

pub inline fn tree_footprint(words: [u64], leaves: Leaves, index: AnyIndex) -> Footprint {
  heap.footprint(words).plus(leaves.footprint()).plus(index.footprint())
}

// Returns whether a tree can afford its shallow index. The tree's footprint includes the index's.
pub fn can_afford(nodes: Size, tree: Footprint, index: Footprint) -> Bool {
  8 * (tree.bytes + allowance(nodes)) < bits_per_node * nodes or index.bytes <= small_index_bytes
}

// Returns the bytes that a tree should leave for the allocator. That's enough for its padding, or
// for the one chunk that a copy starts in a new task. A made-up tree has only a little more than a
// hundredth of a byte per node to spare.
fn allowance(nodes: Size) -> Size {
  if nodes < min_nodes { 0 } else { min(nodes / 100, 16_000) }
}

// Returns whether a tree could go over three bits per node, if each short list kept its own chunk.
// Padding isn't free, so the other trees go without it.
pub fn needs_padding(nodes: Size, tree: Footprint) -> Bool {
  spare = bits_per_node * nodes / 8 - tree.bytes - heap.header_bytes
  nodes >= min_nodes and spare / heap.max_chunk_bytes < tree.short_lists
}
