// What the Newick examples share.

import lifetree { NewickRefusal }

pub const mammals = "((human:6,chimp:6)apes:84,whale:90)mammals;"

pub fn shape_of(text: Str) -> Text { lifetree.parse_newick_shape(text).parentheses() }

pub fn labels_of(text: Str) -> List<Text> {
  lifetree.parse_newick(text).labels.map(label => label.utf8_lossy())
}

pub fn lengths_of(text: Str) -> List<Text?> { lifetree.parse_newick(text).lengths }

pub fn written_back(text: Str) -> Text {
  found = lifetree.parse_newick(text)
  found.tree.newick(found.tree.root(), found.labels, found.lengths).utf8_lossy()
}

pub fn expect_both_readers_refuse(text: [u8], expected: NewickRefusal) {
  expect lifetree.parse_newick(text) fails NewickRefusal(why) and why == expected
  expect lifetree.parse_newick_shape(text) fails NewickRefusal(why) and why == expected
}
