// What a tree's lists take on the heap. The sizes here are measured, and not promised by Stet, so
// tests/memory.tests and test/memory.sh check them against the real allocator.
//
// Under a task's memory limit, a list of over a kilobyte costs a few dozen bytes more than its
// items. A *short* list is cut from a chunk that the task's other small values share, and may be
// all that keeps that whole chunk from being given back.
//
// A type that has lists names every one of them in its `footprint`, and in its `pad_short_lists`.

must only panic explicitly

const max_short_bytes = 1024
pub const max_chunk_bytes = 12_288

// The headers of all of a tree's lists come to less than this.
pub const header_bytes = 1024

pub const int_bytes = 8

// What a list takes as an item of another, without its own items.
pub const list_bytes = 24

type ItemBytes = Int where 1 <= it <= max_short_bytes

// What a tree's lists hold. A record says how large it is beside its fields.
pub trait Item { const bytes: ItemBytes }

u8 is Item { bytes = 1 }
u16 is Item { bytes = 2 }
u32 is Item { bytes = 4 }
u64 is Item { bytes = 8 }
Size is Item { bytes = int_bytes }
List<T> is Item { bytes = list_bytes }

// The bytes of some lists' items, and how many of those lists are short. What returns one is
// inline, so that a caller who only wants the bytes doesn't pay for the count.
pub data Footprint { bytes: Size, short_lists: Size } where short_lists <= bytes

pub inline fn footprint<T: Item>(list: [T]) -> Footprint {
  proved require T.bytes * list.size <= 1 << 56

  Footprint { bytes: T.bytes * list.size, short_lists: Int(is_short(list)) }
}

pub inline fn Footprint.plus(self, other: Footprint) -> Footprint {
  proved require @bytes + other.bytes <= 1 << 56

  Footprint { bytes: @bytes + other.bytes, short_lists: @short_lists + other.short_lists }
}

// An empty list has nothing on the heap.
fn is_short<T: Item>(list: [T]) -> Bool { 0 < list.size <= max_short_bytes / T.bytes }

// Gives a short list just enough spare room to take it out of its chunk.
pub fn pad<T: Item>(edit list: List<T>) {
  claim identical(list, old list)

  if is_short(list) {
    list.reserve_exact(max_short_bytes / T.bytes + 1 - list.size)
  }
}
