// Returns the last number below `count` that passes a test, given that 0 passes and that no number
// passes after one has failed. It's a binary search with no branch on the test's result.
pub inline fn last_where(count: Size, passes: fn(Size) -> Bool) -> Size {
  require count > 0
  claim result < count
  claim result == 0 or passes(result)
  claim result + 1 == count or not passes(result + 1) or has_gap(count, passes)

  var found = 0, left = count
  while left > 1 {
    invariant found >= 0 and left > 0 and found + left <= count and (found == 0 or passes(found))
    invariant found + left == count or not passes(found + left) or has_gap(count, passes)

    half = left / 2
    found += half * Int(passes(found + half))
    left -= half
  }

  found
}

// Some number passes after one has failed.
pub spec fn has_gap(count: Size, passes: fn(Size) -> Bool) -> Bool {
  any later in 1..count {
    passes(later) and any earlier in 1..later { not passes(earlier) }
  }
}

test "the last number that passes is found" {
  for count in 1..40 {
    for last in 0..count { expect last_where(count, number => number <= last) == last }
  }
}
