// What the shallow index holds.

part of shallow

pub spec fn ShallowIndex.describes(self, words: [u64]) -> Bool {
  @depths.describes(words) and @large.describes(words) and are_right(words, @milestones)
}

// Only a milestone's count matters to an answer. Where they are, and their order, decide the speed.
spec fn Milestone.is_right(self, words: [u64]) -> Bool {
  @start < @position < model.end_of(words, @start)
    and @children == model.low_count(words, @start + 1, @position, model.depth(words, @start) + 1)
}

spec fn are_right(words: [u64], milestones: [Milestone]) -> Bool {
  opaque

  claim if milestones.size == 0 { result }

  every milestone in milestones { milestone.is_right(words) }
}

// The owner of a block is one step above the block's lowest depth, and is open all through it.
proof fn owner_of_block(index: ShallowIndex, words: [u64], block: Int) {
  require index.describes(words), 0 <= block < index.large.lows.size, index.large.lows[block] > 0
  claim index.large.owners[block] < index.large.clades.size
    and block * block_bits < model.size_of(words)

  spec start = index.large.clades[index.large.owners[block]].start
  claim start < block * block_bits < model.end_of(words, start)
  claim model.depth(words, start) + 1 == index.large.lows[block]

  large_clades.low_of_block(index.large, words, block)
  large_clades.in_block(words, block, block * block_bits, 0)
  model.ancestor(words, block * block_bits, index.large.lows[block] - 1)
}

// Nothing is as low as `depth` from here to the end of the clade of that depth over this block.
proof fn over_block(words: [u64], from: Int, first: Int, end: Int, depth: u8) {
  spec start = large_clades.start_over(words, first / block_bits, depth)
  spec stop = model.end_of(words, start)

  require model.is_tree_in(words), 0 <= from <= first < end <= model.size_of(words)
  require depth < large_clades.block_low(words, first / block_bits)

  claim stop > first
    and model.low_count(words, from, min(stop, end), depth)
      == model.low_count(words, from, first, depth)

  large_clades.in_block(words, first / block_bits, first, depth)
  model.ancestor(words, first, depth)
  model.node(words, start)
  model.lowest_within(words, start + 1, stop, first, min(stop, end))
  model.low_count_is_zero(words, first, min(stop, end), depth)
}
