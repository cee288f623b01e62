// Newick has to be read as an ordinary recursive reader reads it, and written as an ordinary
// recursive writer writes it.

import lifetree { NewickRefusal }

import ./plain { PlainTree }
import ./plain_newick { Contents }
import ./shapes { Shape }

const mark: [u8] = [0xEF, 0xBB, 0xBF]

type Outcome = accepted(Contents) | refused(NewickRefusal)

fn plain_outcome(text: [u8]) -> Outcome {
  contents = plain_newick.contents_of(text) catch stuck {
    if stuck.offset == text.size { return :refused(:cut_short) }
    return :refused(:unexpected_byte(stuck.offset))
  }

  :accepted(contents)
}

fn outcome(text: [u8]) -> Outcome {
  found = lifetree.parse_newick(text) catch why { return :refused(why) }
  shape = found.tree.parentheses()
  :accepted(Contents { shape, labels: found.labels, lengths: found.lengths })
}

fn is_read_rightly(text: [u8]) -> Bool {
  expected = plain_outcome(text)
  tree = lifetree.parse_newick_shape(text) catch why {
    return expected == :refused(why) and outcome(text) == expected
  }

  expected is :accepted(contents)
    and contents.shape == tree.parentheses()
    and outcome(text) == expected
}

// Tries every way to go on from `text` with up to `room` of these bytes, as far as a wrong byte.
fn first_misread(text: [u8], bytes: [u8], room: Size) -> Text? {
  if not is_read_rightly(text) { return text.utf8_lossy() }
  if room == 0 or plain_outcome(text) is :refused(:unexpected_byte(_)) { return none }
  for byte in bytes {
    if first_misread(concat([text, [byte]]), bytes, room - 1) is some(misread) { return misread }
  }

  none
}

test "every text of up to five bytes, with one byte of each kind, is read rightly" {
  expect first_misread("", "(),;:'[] e1.-", 5) is none
}

test "every arrangement of nodes in up to nine bytes is read rightly" {
  expect first_misread("", "(),;a", 9) is none
}

test "every length of up to seven bytes is read rightly" {
  expect first_misread("A:", "+-.eE07 ;", 8) is none
}

test "a text that has every part of the form is read rightly with any byte put anywhere" {
  text = "[c] (a [c] ,'b''c' [c] : [c] -1.5e+10 [c] ,(:.5,:2E3) [c] d) ; [c] ".bytes
  at = each(0..text.size)
  for byte in 0..256 {
    expect is_read_rightly(concat([text[..at], [u8(byte)], text[at..]]))
    expect is_read_rightly(concat([text[..at], [u8(byte)], text[at + 1..]]))
  }
}

test "any bytes are read rightly" (text: List<u8>) { expect is_read_rightly(text) }

test "every short text with a byte order mark's bytes, or after a mark, is read rightly" {
  expect first_misread(mark[..each(0, 3)], concat([mark, "(); "]), 5) is none
}

test "a mark in front of any bytes only moves a refusal's offset" (text: List<u8>) {
  if text.starts_with(mark) { return }
  expect outcome(concat([mark, text])) == match outcome(text) {
    :refused(:unexpected_byte(offset)) => :refused(:unexpected_byte(offset + 3))
    same => same
  }
}

type Length = Int where 0 <= it < 6

const sample_lengths: List<Text?> = [none, "0", "-.5", "+2.", "1.50E-3", "007e+1"]

test "every clade is written rightly, and reads back" (
  shape: Shape,
  seed: Int,
  nodes: List<(List<u8>, Length)>,
) {
  if nodes.is_empty() { return }
  parentheses = shapes.text_of(shape, nodes.size, seed)
  (tree, ordinary) = (lifetree.parse(parentheses), PlainTree(parentheses))
  labels = List.filled_by(tree.node_count(), number => nodes[number % nodes.size].0)
  lengths =
    List.filled_by(tree.node_count(), number => sample_lengths[nodes[number % nodes.size].1])
  for number in 0..tree.node_count() {
    text = tree.newick(tree.node(number), labels, lengths)
    expect text == plain_newick.clade_text(ordinary, number, labels, lengths)

    found = lifetree.parse_newick(text)
    after = number + found.tree.node_count()
    expect found.labels == labels[number..after] and found.lengths == lengths[number..after]
    expect found.tree.newick(found.tree.root(), found.labels, found.lengths) == text
    if number == 0 { expect found.tree.save() == tree.save() }
  }
}

test "a label is quoted just when it can't be bare" {
  tree = lifetree.parse("()")
  for byte in 0..256 {
    labels: List<List<u8>> = [[u8(byte)]]
    text = tree.newick(tree.root(), labels)
    expect text == plain_newick.clade_text(PlainTree("()"), 0, labels, [none])
    expect lifetree.parse_newick(text).labels == labels
  }
}

test "a label with all or part of a byte order mark is written rightly, and reads back" {
  parentheses = each("()", "(())", "((()())())")
  (tree, ordinary) = (lifetree.parse(parentheses), PlainTree(parentheses))
  label = concat([each("", "A"), mark[..each(1..=3)], each("", "A", " ", "'", "\u{feff}")])
  labels = List.filled(tree.node_count(), label)
  lengths = List<Text?>.filled(tree.node_count(), sample_lengths[each(0, 1)])
  for number in 0..tree.node_count() {
    text = tree.newick(tree.node(number), labels, lengths)
    expect text == plain_newick.clade_text(ordinary, number, labels, lengths)
    expect lifetree.parse_newick(text).labels.all(found => found == label)
  }
}

test "just the lengths that can be read can be written" {
  tree = lifetree.parse("()")
  var lengths: List<Text> = [""]
  for _ in 0..5 {
    lengths =
      lengths.flat_map(start => ["", "+", "-", ".", "e", "E", "1", " "].map(end => start + end))
  }

  for length in lengths {
    if plain_outcome(":{length};") is :accepted(contents) and contents.lengths[0] == length {
      expect tree.newick(tree.root(), lengths: [length]) == ":{length};"
    } else {
      expect tree.newick(tree.root(), lengths: [length]) fails :bad_length(0)
    }
  }
}
