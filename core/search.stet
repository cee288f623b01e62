// An item's place in a list, which never has more than this many.
pub type ItemNumber = Int where 0 <= it <= 1 << 48

// Returns the number of the last item that passes a test, given that the first passes and that none
// passes after one has failed. It's a binary search with no branch on the test's result.
//
// It takes as many steps as `min_count` items would need, so that the processor can predict how
// many there are.
pub inline fn last_where<T: Any>(
  items: [T],
  passes: fn(ItemNumber, T) -> Bool,
  min_count: ItemNumber = 1,
) -> Size {
  require items.size > 0
  claim result < items.size
  claim result == 0 or passes(result, items[result])
  claim result + 1 == items.size
    or any failed in 1..result + 2 { not passes(failed, items[failed]) }

  last = items.size - 1
  var found = 0, left = max(items.size, min_count)
  spec var failed = items.size
  while left > 1 {
    invariant found >= 0 and left > 0 and found + left <= 1 << 48

    // The answer is between an item that passes, or the first, and one that fails, or the end.
    invariant found == 0 or last == 0 or passes(min(found, last), items[min(found, last)])
    invariant 0 <= failed <= min(found + left, items.size)
    invariant failed == items.size or (failed > 0 and not passes(failed, items[failed]))

    half = left / 2
    at = min(found + half, last)
    passed = passes(at, items[at])
    spec failed = if passed or last == 0 { failed } else { at }
    found += half * Int(passed)
    left -= half
  }

  min(found, last)
}

test "the last item that passes is found" {
  min_count = each(1, 4)
  for count in 1..40 {
    items = List.filled_by(count, number => 10 * number)
    for last in 0..count {
      expect last_where(items, (number, _) => number <= last, min_count) == last
      expect last_where(items, (_, item) => item <= 10 * last, min_count) == last
    }
  }
}
