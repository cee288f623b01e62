// Returns the last number below `count` that passes a test, given that 0 passes and that no number
// passes after one has failed. It's a binary search with no branch on the test's result.
pub inline fn last_where(count: Size, passes: fn(Size) -> Bool) -> Size {
  require count > 0
  claim result < count
  claim result == 0 or passes(result)
  claim result + 1 == count or any failed in 1..result + 2 { not passes(failed) }

  var found = 0, left = count
  spec var failed = count
  while left > 1 {
    invariant found >= 0 and left > 0 and found + left <= count and (found == 0 or passes(found))
    invariant failed > 0
      and if failed == count {
        found + left == count
      } else {
        failed <= found + left and failed < count and not passes(failed)
      }

    half = left / 2
    passed = passes(found + half)
    spec failed = if passed { failed } else { min(failed, found + half) }
    found += half * Int(passed)
    left -= half
  }

  found
}

test "the last number that passes is found" {
  for count in 1..40 {
    for last in 0..count { expect last_where(count, number => number <= last) == last }
  }
}
