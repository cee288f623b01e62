// The memory that the general index takes, and the most that it can take. core/budget.stet needs
// that limit to show that any tree fits.

part of general

pub inline fn GeneralIndex.footprint(self) -> Footprint {
  claim result.bytes <= memory_limit(@groups.size)

  var upper = heap.footprint(@upper_levels)
  for level, rows in @upper_levels {
    invariant upper.bytes
      == @upper_levels[..level].sum(done => level_bytes(done))
        + heap.list_bytes * (@upper_levels.size - level)

    upper = upper.plus(heap.footprint(rows))
  }

  heap.footprint(@segments)
    .plus(heap.footprint(@groups))
    .plus(upper)
    .plus(heap.footprint(@open_samples))
}

pub fn GeneralIndex.pad_short_lists(edit self) {
  claim identical(self, old self)

  heap.pad(edit @segments)
  heap.pad(edit @groups)
  for edit rows in @upper_levels { heap.pad(edit rows) }
  heap.pad(edit @upper_levels)
  heap.pad(edit @open_samples)
}

// Each group has a row of segments. There's a sample for every two groups, and up to two more.
pub spec fn memory_limit(groups: Int) -> Int {
  (group_bytes + fanout * segment_bytes + heap.int_bytes / 2) * groups
    + 2 * heap.int_bytes
    + upper_limit(groups)
}

spec fn level_bytes(rows: [UpperRow]) -> Int { heap.list_bytes + upper_row_bytes * rows.size }

// The most bytes that the upper levels take. Over one row of groups there's only the top level.
spec fn upper_limit(groups: Int) -> Int {
  span_share * groups + top_excess + if groups <= fanout { 0 } else { below_top_excess }
}

// Each span brings this many bytes toward the levels above it. A level's spans pay for its rows,
// and for the share that each row brings in turn. That's enough for any level of over sixteen rows.
const span_share = 32

// The top level has one row, and may have only one span to pay for it.
const top_excess = heap.list_bytes + upper_row_bytes - span_share

// The level below it falls furthest short when it has two rows, and only one span in the second.
const below_top_excess =
  heap.list_bytes + 2 * (upper_row_bytes + span_share) - (fanout + 1) * span_share
