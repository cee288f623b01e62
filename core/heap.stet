// What Stet's allocator holds for a tree, beyond the items of its lists. The sizes here are
// measured, and not promised by Stet, so test/memory.sh checks them against the real allocator.

must only panic explicitly

// A smaller tree needn't fit in three bits per node.
const min_nodes = 1_000_000

// Returns the bytes that a tree should leave for the allocator, out of its three bits per node. A
// made-up tree has only a little more than a hundredth of a byte per node to spare.
pub fn allowance(nodes: Size) -> Size {
  if nodes < min_nodes { 0 } else { min(nodes / 100, 16_000) }
}
