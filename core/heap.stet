// What Stet's allocator holds for a tree, beyond the items of its lists. The sizes here are
// measured, and not promised by Stet, so test/memory.sh checks them against the real allocator.
//
// Under a task's memory limit, a list of over a kilobyte costs a few dozen bytes more than its
// items. A *short* list is cut from a chunk that the task's other small values share, and may be
// all that keeps that whole chunk from being given back.

must only panic explicitly

// A smaller tree needn't fit in three bits per node.
const min_nodes = 1_000_000

const max_short_bytes = 1024
const max_chunk_bytes = 12_288

// The headers of all of a tree's lists come to less than this.
const header_bytes = 1024

type ItemBytes = Int where 1 <= it <= max_short_bytes

// Returns the bytes that a tree should leave for the allocator, out of its three bits per node.
// That's enough for its padding, or for the one chunk that a copy starts in a new task. A made-up
// tree has only a little more than a hundredth of a byte per node to spare.
pub fn allowance(nodes: Size) -> Size {
  if nodes < min_nodes { 0 } else { min(nodes / 100, 16_000) }
}

// Returns whether a tree could go over three bits per node, if each short list kept its own chunk.
// Padding isn't free, so the other trees go without it.
pub fn needs_padding(nodes: Size, tree_bytes: Size, short_lists: Size) -> Bool {
  spare = 3 * nodes / 8 - tree_bytes - header_bytes
  nodes >= min_nodes and spare / max_chunk_bytes < short_lists
}

// An empty list has nothing on the heap.
pub fn is_short<T: Any>(list: [T], item_bytes: ItemBytes) -> Bool {
  0 < list.size <= max_short_bytes / item_bytes
}

// Gives a short list just enough spare room to take it out of its chunk.
pub fn pad<T: Any>(edit list: List<T>, item_bytes: ItemBytes) {
  claim identical(list, old list)

  if is_short(list, item_bytes) {
    list.reserve_exact(max_short_bytes / item_bytes + 1 - list.size)
  }
}
