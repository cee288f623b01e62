import lifetree

import /tests/shapes { Shape }

// Returns a saved form with a valid checksum, whatever else is wrong with it.
fn forged(size: u64, words: [u64]) -> List<u8> {
  var bytes = concat(["lifetree", u32(1).le_bytes(), size.le_bytes()])
  for bits in words { bytes.put_le64(bits) }
  bytes.put_le32(crc.crc32c(0, bytes))
  bytes
}

fn saved_example() -> List<u8> { lifetree.parse(shapes.text_of(:wandering, 100)).save() }

// Files that are already saved have to stay readable, so these bytes mustn't change.
test "the format, byte by byte" {
  bytes = concat([
    "lifetree",
    [1, 0, 0, 0],
    [6, 0, 0, 0, 0, 0, 0, 0],
    [0b001011, 0, 0, 0, 0, 0, 0, 0],
    [0x51, 0xb, 0x21, 0xdb],
  ])
  expect lifetree.parse("(()())").save() == bytes
  expect lifetree.load(bytes).parentheses() == "(()())"
}

test "a tree that's saved and loaded has the same shape" {
  text = shapes.text_of(each(Shape.all), each(1, 31, 32, 33, 8192, 20_000))
  expect lifetree.load(lifetree.parse(text).save()).parentheses() == text
}

test "a random tree that's saved and loaded has the same shape" (nodes: u8, seed: Int) {
  text = shapes.text_of(:wandering, Int(nodes) + 1, seed)
  expect lifetree.load(lifetree.parse(text).save()).parentheses() == text
}

test "a saved tree that's cut short anywhere is refused" {
  bytes = saved_example()
  for size in 0..bytes.size { expect lifetree.load(bytes[..size]) fails :truncated }
}

test "a saved tree with any bit flipped is refused" {
  original = saved_example()
  for bit in 0..8 * original.size {
    var bytes = copy original
    bytes[bit / 8] ^= u8(1) << (bit % 8)
    expect lifetree.load(bytes) fails _
  }
}

test "a refusal says what's wrong with the file" {
  var bytes = saved_example()
  expect lifetree.load("(()())") fails :not_a_saved_tree
  expect lifetree.load(concat([bytes, [0]])) fails :trailing_bytes
  bytes[words_at] ^= 0b110
  expect lifetree.load(bytes) fails :damaged
  bytes[version_at] = 2
  expect lifetree.load(bytes) fails :unknown_version(2)
}

fn why_refused(bytes: [u8]) -> Text {
  _ = lifetree.load(bytes) catch why { return "{why}" }
  "it isn't"
}

test "a second saved tree after the first is refused" {
  bytes = lifetree.parse("(()())").save()
  expect bytes.size == 32
  expect why_refused(concat([bytes, bytes])) == "there's more data after the saved tree"
}

test "an unknown version is reported once all of its bytes are there" {
  var bytes = lifetree.parse("(()())").save()
  bytes[8] = 2
  expect why_refused(bytes[..11]) == "the saved tree is cut short"
  expect why_refused(bytes[..12]) == "the saved tree has the unknown format version 2"
}

test "a few bytes are cut short only if a saved tree could begin with them" {
  expect why_refused("life") == "the saved tree is cut short"
  expect why_refused("lift") == "this isn't a saved tree"
}

test "a valid checksum doesn't get anything but a tree accepted" {
  expect lifetree.load(forged(2, [0b01])).parentheses() == "()"
  expect lifetree.load(forged(0, [])) fails :empty
  expect lifetree.load(forged(2, [0b10])) fails :unmatched_close(0)
  expect lifetree.load(forged(3, [0b011])) fails :unclosed(1)
  expect lifetree.load(forged(4, [0b0101])) fails :second_root(2)
  expect lifetree.load(forged(2, [0b101])) fails :damaged
  expect lifetree.load(forged(each(65, 1 << 40, u64.max_value()), [0b01])) fails :truncated
}
