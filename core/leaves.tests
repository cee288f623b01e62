import ./helpers { tree_words }

fn expect_plain_leaves(text: Str) {
  words = tree_words(text)
  leaves = Leaves(words)
  var count = 0
  for position, byte in text.bytes {
    expect leaves.before(words, Place.at(position)) == count
    if byte == '(' and text[position + 1] == ')' {
      expect leaves.nth(words, count) == Place.at(position)
      count += 1
    }
  }

  expect leaves.count == count and leaves.before(words, Place.at(text.size)) == count
}

test "leaves are counted and found in stars that end around a sample, or whose counts wrap" {
  expect_plain_leaves("(" + "()".repeat(each(1, 4095, 4096, 4097, 4098, 70_000)) + ")")
}

test "leaves are found even far from where they're guessed to be" {
  chain = "(".repeat(20_000) + ")".repeat(20_000)
  (before, after) = (each(0, 100, 4096), each(0, 1, 5000))
  expect_plain_leaves("(" + "()".repeat(before) + chain + "()".repeat(after) + ")")
}
