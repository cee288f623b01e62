// Why some input isn't a tree. A position counts parentheses from 0.
pub type Refusal =
  | empty
  | unmatched_close(Size)  // The position of a close that has no open.
  | second_root(Size)      // The position of an open that comes after the root has closed.
  | unclosed(Size)         // How many nodes are still open at the end.
  | bad_character(Size)    // Its offset in the text, in bytes.
  | not_a_saved_tree
  | unknown_version(u32)
  | truncated
  | trailing_bytes
  | damaged  // The checksum or the padding is wrong.

pub Refusal is Shown {
  fn text(self) -> Text {
    match self {
      :empty => "there are no parentheses, and a tree needs a root"
      :unmatched_close(position) => "parenthesis {position} has nothing to close"
      :second_root(position) => "parenthesis {position} opens a second root"
      :unclosed(count) => "the input ends with {count.with_noun("node", "nodes")} still open"
      :bad_character(offset) => "byte {offset} isn't a parenthesis or whitespace"
      :not_a_saved_tree => "this isn't a saved tree"
      :unknown_version(version) => "the saved tree has the unknown format version {version}"
      :truncated => "the saved tree is cut short"
      :trailing_bytes => "there's more data after the saved tree"
      :damaged => "the saved tree is damaged"
    }
  }
}

// Why some text isn't Newick.
pub type NewickRefusal =
  | unexpected_byte(Size)  // The offset of the first byte that no valid text could have there.
  | cut_short              // There's no such byte, but the text ends too soon.

pub NewickRefusal is Shown {
  fn text(self) -> Text {
    match self {
      :unexpected_byte(offset) => "the text stops being Newick at byte {offset}"
      :cut_short => "the Newick text is cut short"
    }
  }
}

// Why a tree can't be written with these labels and lengths.
pub type WriteRefusal =
  | wrong_label_count  // There isn't one for each node of the whole tree.
  | wrong_length_count
  | bad_length(Size)  // The number of the first node whose length isn't of Newick's form.

pub WriteRefusal is Shown {
  fn text(self) -> Text {
    match self {
      :wrong_label_count => "the labels aren't one for each node of the tree"
      :wrong_length_count => "the lengths aren't one for each node of the tree"
      :bad_length(number) => "the length of node {number} isn't a decimal number"
    }
  }
}
