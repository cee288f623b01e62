// What the table of large clades holds, and what's true while it's being made.

part of large_clades

pub spec fn block_low(words: [u64], block: Int) -> Int {
  max(model.lowest(words, block * block_bits, (block + 1) * block_bits), 0)
}

// The start of the clade of this depth that's over a block.
pub spec fn start_over(words: [u64], block: Int, depth: Int) -> Int {
  model.previous_low(words, block * block_bits, depth)
}

// The clade's `parent` is the number of its parent. If they start in one block, they're neighbors.
spec fn is_linked(words: [u64], clades: [Clade], number: Int) -> Bool {
  require 0 <= number < clades.size

  (start, parent) = (clades[number].start, clades[number].parent)
  model.is_open(words, start)
    and number <= start
    and if start == 0 {
      parent == no_clade
    } else {
      parent < number
        and clades[parent].start == model.enclosing(words, start)
        and (parent == number - 1 or clades[parent].start / block_bits != start / block_bits)
    }
}

spec fn is_finished(words: [u64], clade: Clade, height: Int) -> Bool {
  clade.end == model.end_of(words, clade.start)
    and clade.species == model.clade_size(words, clade.start)
    and height == model.height(words, clade.start)
}

// `number` is the deepest of the `count` outermost clades that are open at a position.
spec fn is_deepest(words: [u64], clades: [Clade], number: Int, position: Int, count: Int) -> Bool {
  if count == 0 { return number == no_clade }
  0 <= number < clades.size
    and clades[number].start == model.previous_low(words, position, count - 1)
}

spec fn are_owners(words: [u64], clades: [Clade], owners: [u32], end: Int) -> Bool {
  end <= owners.size and every block in 0..end {
    is_deepest(words, clades, owners[block], block * block_bits, block_low(words, block))
  }
}

pub spec fn LargeClades.describes(self, words: [u64]) -> Bool {
  opaque

  claim if result {
    model.is_tree_in(words) and @lows.size == model.size_of(words) / block_bits + 2
  }

  claim if result {
    @group_count == (@lows.size - 1) / group_blocks + 1 and 64 * words.size < 1 << 32
  }

  block_count = model.size_of(words) / block_bits + 1
  model.is_tree_in(words)
    and 64 * words.size < 1 << 32
    and @lows.size == block_count + 1
    and (every block, low in @lows { low == block_low(words, block) })
    and are_owners(words, @clades, @owners, block_count)
    and (every number in 0..@clades.size { is_linked(words, @clades, number) })
    and (every number, clade in @clades { is_finished(words, clade, @heights[number]) })
    and @group_count == block_count / group_blocks + 1
    and is_ancestor_table(@owners, @group_count, @ancestors)
}

// The highest depth after one position, up to and including another.
spec fn peak(words: [u64], after: Int, last: Int) -> Int {
  max(model.highest(words, after + 1, last + 1), 0)
}

// A clade that has ended is finished. The others are the current one and its ancestors, and each of
// those has the peak up to the next one's start.
spec fn Walk.has_clade(self, words: [u64], number: Int) -> Bool {
  require 0 <= number < @clades.size == @heights.size

  (clade, here) = (@clades[number], @place.position())
  is_linked(words, @clades, number)
    and (clade.start < here or (clade.start == here and number == @current))
    and if model.end_of(words, clade.start) <= here {
      is_finished(words, clade, @heights[number])
    } else {
      number <= @current < @clades.size
        and (clade.start == 0
          or @heights[clade.parent] == peak(words, @clades[clade.parent].start, clade.start))
    }
}

spec fn is_in_preorder(clades: [Clade]) -> Bool {
  opaque

  every later in 0..clades.size {
    every earlier in 0..later { clades[earlier].start < clades[later].start }
  }
}

spec fn Walk.is_sound(self, words: [u64]) -> Bool {
  opaque

  claim if result {
    @heights.size == @clades.size < 1 << 32 and @place.position() <= model.size_of(words)
  }

  here = @place.position()
  @heights.size == @clades.size < 1 << 32
    and here <= model.size_of(words)
    and is_in_preorder(@clades)
    and (every number in 0..@clades.size { @has_clade(words, number) })
    and (@current == no_clade
      or (@current < @clades.size
        and model.end_of(words, @clades[@current].start) > here
        and @heights[@current] == peak(words, @clades[@current].start, here)))
}

// The walk is in just the clades that are over this block.
spec fn Walk.is_past(self, words: [u64], block: Int) -> Bool {
  @is_sound(words)
    and is_deepest(words, @clades, @current, block * block_bits, block_low(words, block))
    and @place.position() < (block + 1) * block_bits
    and model.depth(words, @place.position()) <= block_low(words, block)
}

// The walk's clades still start where they did, though there may be more.
spec fn keeps_starts(before: [Clade], after: [Clade]) -> Bool {
  before.size <= after.size and every number, clade in before { after[number].start == clade.start }
}

proof fn current_clade(walk: Walk, words: [u64]) {
  spec here = walk.place.position()

  require walk.is_sound(words), walk.current != no_clade

  claim walk.current < walk.clades.size and walk.has_clade(words, walk.current)
  claim model.end_of(words, walk.clades[walk.current].start) > here
  claim walk.heights[walk.current] == peak(words, walk.clades[walk.current].start, here)
}

// Any clade that the walk is in is the current one, or has that inside it.
proof fn earlier_clade(walk: Walk, words: [u64], number: Int) {
  require model.is_tree_in(words), walk.is_sound(words), 0 <= number < walk.clades.size

  spec start = walk.clades[number].start
  claim walk.has_clade(words, number) and is_in_preorder(walk.clades)
  claim if model.end_of(words, start) > walk.place.position() and number != walk.current {
    number <= walk.clades[walk.current].parent < walk.current
      and model.end_of(words, start) > model.end_of(words, walk.clades[walk.current].start)
  }

  if model.end_of(words, start) > walk.place.position() and number != walk.current {
    spec current = walk.clades[walk.current]
    model.inside(words, start, current.start)
  }
}

// The parent of a clade that the walk is in hasn't ended either.
proof fn parent_is_open(walk: Walk, words: [u64], number: Int) {
  require model.is_tree_in(words), walk.is_sound(words), 0 <= number < walk.clades.size

  spec start = walk.clades[number].start
  claim start == 0
    or model.end_of(words, model.enclosing(words, start)) > model.end_of(words, start)

  model.node(words, start)
  if start > 0 {
    model.ancestor(words, start, model.depth(words, start) - 1)
    model.inside(words, model.enclosing(words, start), start)
  }
}

proof fn entering(before: Walk, after: Walk, words: [u64]) {
  spec (start, count) = (after.place.position(), before.clades.size)

  require model.is_node(words, start),
    start < no_clade,
    before.is_sound(words),
    before.place.position() <= start
  require before.can_enter(words, start)
  require after.current == count, after.clades.size == count + 1, after.heights.size == count + 1
  require after.clades[count].start == start,
    after.clades[count].parent == before.current,
    after.heights[count] == 0
  require every number in 0..count {
    after.clades[number] == before.clades[number]
      and after.heights[number]
        == if number == before.current {
          max(before.heights[number], peak(words, before.place.position(), start))
        } else {
          before.heights[number]
        }
  }

  claim after.is_sound(words)

  model.node(words, start)
  if start > 0 {
    model.ancestor(words, start, model.depth(words, start) - 1)
    model.highest_join(
      words,
      before.clades[before.current].start + 1,
      before.place.position() + 1,
      start + 1,
    )
  }

  prove every number in 0..count {
    before.clades[number].start < start and after.has_clade(words, number)
  } by {
    earlier_clade(before, words, number)
  }

  if count > 0 { earlier_clade(before, words, count - 1) }
  prove is_in_preorder(after.clades)
}

// The walk is in the parent of the node that starts here, which is the last clade if it starts in
// the same block.
spec fn Walk.can_enter(self, words: [u64], start: Int) -> Bool {
  if start == 0 { return @current == no_clade }
  @current < @clades.size
    and @clades[@current].start == model.enclosing(words, start)
    and (@current == @clades.size - 1
      or model.enclosing(words, start) / block_bits != start / block_bits)
}

proof fn leaving(before: Walk, after: Walk, words: [u64]) {
  require model.is_tree_in(words), before.is_sound(words), before.current < before.clades.size

  spec (left, count) = (before.clades[before.current], before.clades.size)
  spec end = model.end_of(words, left.start)

  require after.place.position() == end, after.current == left.parent
  require after.clades.size == count, after.heights.size == count
  require is_finished(words, after.clades[before.current], after.heights[before.current])
  require every number in 0..count {
    after.clades[number].start == before.clades[number].start
      and after.clades[number].parent == before.clades[number].parent
  }

  require every number in 0..count {
    number == before.current
      or (after.clades[number] == before.clades[number]
        and after.heights[number]
          == if number == left.parent {
            max(before.heights[number], peak(words, left.start, end))
          } else {
            before.heights[number]
          })
  }

  claim after.is_sound(words)

  current_clade(before, words)
  model.node(words, left.start)
  parent_is_open(before, words, before.current)
  if left.start > 0 {
    model.highest_join(words, before.clades[left.parent].start + 1, left.start + 1, end + 1)
  }

  prove every number in 0..count { after.has_clade(words, number) } by {
    earlier_clade(before, words, number)
  }
}

pub proof fn in_block(words: [u64], block: Int, position: Int, depth: Int) {
  spec (first, end) = (block * block_bits, (block + 1) * block_bits)

  require model.is_tree_in(words), 0 <= first <= position < end, position <= model.size_of(words)

  claim block_low(words, block) <= model.depth(words, position)
  claim if 0 <= depth < block_low(words, block) {
    model.previous_low(words, position, depth) == start_over(words, block, depth)
      and end <= model.size_of(words)
  }

  model.in_tree(words, model.size_of(words), position)
  model.lowest_below(words, first, end, position)
  model.lowest_below(words, first, end, model.size_of(words))
}

// The first block has the tree's start, and the last has its end.
proof fn outer_blocks(words: [u64]) {
  spec size = model.size_of(words)

  require model.is_tree_in(words)

  claim block_low(words, 0) == 0 and block_low(words, size / block_bits) == 0
  claim block_low(words, size / block_bits + 1) == 0

  spec after = (size / block_bits + 1) * block_bits
  in_block(words, 0, 0, 0)
  model.in_tree(words, size, after)
  model.lowest_below(words, after, after + block_bits, after)
}

// The `count` outermost clades over a block are open just before it too.
proof fn across_edge(words: [u64], block: Int, count: Int) {
  spec first = block * block_bits

  require model.is_tree_in(words),
    0 < first <= model.size_of(words),
    count <= block_low(words, block)

  claim count <= 0
    or model.previous_low(words, first - 1, count - 1)
      == model.previous_low(words, first, count - 1)

  in_block(words, block, first, 0)
}

// A clade that's over the block before, and not over this one, ends at this one's first low
// position.
proof fn ends_in_block(words: [u64], block: Int, depth: Int, end: Int) {
  spec edge = block * block_bits - 1
  spec start = model.previous_low(words, edge, depth)

  require model.is_tree_in(words),
    block > 0,
    edge < model.size_of(words),
    end <= model.size_of(words)
  require block_low(words, block) <= depth < block_low(words, block - 1),
    model.is_next(words, edge + 1, depth, end)

  claim end == model.end_of(words, start) and end <= edge + block_bits
  claim model.depth(words, start) == depth and (start == 0) == (depth == 0)
  claim depth == 0 or model.enclosing(words, start) == model.previous_low(words, edge, depth - 1)

  model.ancestor(words, edge, depth)
  model.node(words, start)
  model.lowest_join(words, start + 1, edge + 1, end)
  model.end_is(words, start, end)
  model.lowest_within(words, edge + 1, end, edge + 1, edge + 1 + block_bits)
}

// A clade that's over this block, and not over the one before, starts in that one.
proof fn starts_before_block(words: [u64], block: Int, depth: Int, from: Int) {
  spec edge = block * block_bits - 1
  spec start = start_over(words, block, depth)

  require model.is_tree_in(words), block > 0, edge < model.size_of(words)
  require block_low(words, block - 1) <= depth < block_low(words, block)
  require 0 <= from <= edge, model.depth(words, from) <= depth

  claim start == model.previous_low(words, edge, depth)
    and from <= start <= edge
    and start > edge - block_bits
  claim model.is_open(words, start)
    and model.depth(words, start) == depth
    and (start == 0) == (depth == 0)
  claim depth == 0 or model.enclosing(words, start) == start_over(words, block, depth - 1)
  claim depth == 0
    or depth > block_low(words, block - 1)
    or model.enclosing(words, start) <= edge - block_bits
  claim model.lowest(words, edge - 63 - block_bits, edge + 1) <= depth

  in_block(words, block, edge + 1, 0)
  model.ancestor(words, edge + 1, depth)
  model.node(words, start)
  model.lowest_below(words, start + 1, edge + 2, from)
  model.lowest_within(words, start + 1, edge + 2, edge + 1 - block_bits, edge + 1)
  model.lowest_within(words, edge - 63 - block_bits, edge + 1, edge + 1 - block_bits, edge + 1)
  if depth > 0 {
    model.lowest_below(words, edge + 1 - block_bits, edge + 1, model.enclosing(words, start))
  }
}

// The entry is none, or the owner of one of the blocks `first..end`.
spec fn is_an_owner(owners: [u32], entry: u32, first: Int, end: Int) -> Bool {
  entry == no_clade or any block in max(first, 0)..min(end, owners.size) { owners[block] == entry }
}

spec fn is_entry(owners: [u32], group_count: Int, at: Int, entry: u32) -> Bool {
  opaque

  claim if entry == no_clade { result }

  if group_count <= 0 or at < 0 { return true }
  group = at % group_count
  is_an_owner(
    owners,
    entry,
    group * group_blocks,
    (group + row_groups(at / group_count)) * group_blocks,
  )
}

// How many groups each entry of a row is for.
spec fn row_groups(row: Int) -> Int {
  if row <= 0 { 0 } else { 1 << (row - 1) }
}

spec fn is_ancestor_table(owners: [u32], group_count: u32, table: [u32]) -> Bool {
  table.size == (u64(group_count).bit_width() + 1) * group_count
    and every at, entry in table { is_entry(owners, group_count, at, entry) }
}

proof fn table_entry(owners: [u32], group_count: Int, rows: Int, row: Int, group: Int, entry: u32) {
  spec at = row * group_count + group

  require 0 <= row < rows, 0 <= group < group_count

  claim 0 <= at < rows * group_count
  claim is_entry(owners, group_count, at, entry)
    == is_an_owner(owners, entry, group * group_blocks, (group + row_groups(row)) * group_blocks)
}

pub proof fn low_of_block(large: LargeClades, words: [u64], block: Int) {
  require large.describes(words), 0 <= block < large.lows.size
  claim large.lows[block] == block_low(words, block)
  claim large.lows[block] == 0
    or ((block + 1) * block_bits <= model.size_of(words)
      and large.owners[block] < large.clades.size
      and large.clades[large.owners[block]].start
        == start_over(words, block, large.lows[block] - 1))

  outer_blocks(words)
}

pub proof fn listed(large: LargeClades, words: [u64], number: Int) {
  require large.describes(words), 0 <= number < large.clades.size
  claim is_linked(words, large.clades, number)
    and is_finished(words, large.clades[number], large.heights[number])
  claim number < no_clade
}

// The large clades that start in a block are numbered one after another, up to the next's owner.
proof fn numbered_in_turn(large: LargeClades, words: [u64], block: Int, depth: Int) {
  require large.describes(words), 0 < block < large.lows.size
  require block_low(words, block - 1) <= depth < block_low(words, block)

  spec number = large.owners[block] - (block_low(words, block) - 1 - depth)

  decreases block_low(words, block) - depth

  claim 0 <= number < large.clades.size
    and large.clades[number].start == start_over(words, block, depth)

  low_of_block(large, words, block)
  if depth + 1 < block_low(words, block) {
    spec first = (block - 1) * block_bits
    numbered_in_turn(large, words, block, depth + 1)
    spec spot = model.low_spot(words, first, first + block_bits)
    starts_before_block(words, block, depth, spot)
    starts_before_block(words, block, depth + 1, spot)
  }
}

// A node has ended by the end of the next block, unless it's over that one.
proof fn ends_soon(words: [u64], start: Int) {
  spec (next, depth) = (start / block_bits + 1, model.depth(words, start))
  spec (first, end) = (next * block_bits, model.end_of(words, start))

  require model.is_node(words, start)

  claim end < first + block_bits
    or (depth < block_low(words, next) and start_over(words, next, depth) == start)

  model.node(words, start)
  if end >= first + block_bits {
    model.lowest_within(words, start + 1, end, first, first + block_bits)
    model.inside(words, start, first)
  }
}

// The owner of a block that's between two nodes is the node where they meet, or is inside that.
proof fn owner_is_inside(large: LargeClades, words: [u64], left: Int, right: Int, block: Int) {
  spec meeting = model.meeting(words, left, right)

  require large.describes(words), model.is_open(words, left), model.is_open(words, right)
  require 0 <= left / block_bits < block < right / block_bits < large.owners.size

  claim large.owners[block] < min(large.clades.size, no_clade)
  claim meeting <= large.clades[large.owners[block]].start < model.end_of(words, meeting)

  spec (first, low) = (block * block_bits, block_low(words, block))
  model.meeting_has_both(words, left, right)
  model.lowest_within(words, left + 1, right + 1, first, first + block_bits)
  model.previous_low_is_previous(words, first, low - 1)
  model.lowest_below(words, start_over(words, block, low - 1) + 1, first + 1, meeting)
}

proof fn has_table(large: LargeClades, words: [u64], row: Int, group: Int) {
  spec at = row * large.group_count + group

  require large.describes(words),
    0 <= row <= u64(large.group_count).bit_width(),
    0 <= group < large.group_count

  claim 0 <= at < large.ancestors.size
  claim is_an_owner(
    large.owners,
    large.ancestors[at],
    group * group_blocks,
    (group + row_groups(row)) * group_blocks,
  )
}
