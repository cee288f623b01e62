// Returns the last number below `count` that passes a test, given that 0 passes and that no number
// passes after one has failed. It's a binary search with no branch on the test's result.
pub inline fn last_where(count: Size, passes: fn(Size) -> Bool) -> Size {
  require count > 0

  var found = 0, left = count
  while left > 1 {
    half = left / 2
    found += half * Int(passes(found + half))
    left -= half
  }

  found
}

test "the last number that passes is found" {
  for count in 1..40 {
    for last in 0..count { expect last_where(count, number => number <= last) == last }
  }
}
