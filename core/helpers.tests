import ./parens { Parens }

// Returns the words that an index is made from. Like the package, it first refuses unbalanced text.
pub fn tree_words(text: Str) -> List<u64> {
  shape = Parens.parse(text)
  shape.check_is_tree()
  shape.into_padded_words()
}
