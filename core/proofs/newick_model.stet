// Lemmas about reading Newick.

part of newick_model

// More bytes never undo a node or a refusal.
pub proof fn beginning(text: [u8], end: Int) {
  require 0 <= end <= text.size
  decreases text.size
  claim reading(text[..end]).labels.size <= reading(text).labels.size
  claim if has_wrong_byte(text[..end]) { has_wrong_byte(text) }

  if end < text.size {
    beginning(text[..text.size - 1], end)
    prove text[..text.size - 1][..end] == text[..end]
  }
}

// The shape is a tree's beginning, with this many nodes still open.
spec fn is_unfinished(shape: [u8], depth: Int) -> Bool {
  opaque

  depth > 0
    and 2 * shape.count_of('(') == shape.size + depth
    and every end in 1..shape.size { 2 * shape[..end].count_of('(') > end }
}

proof fn one_more_parenthesis(shape: [u8], depth: Int) {
  require is_unfinished(shape, depth)
  claim is_unfinished(shape + ['('], depth + 1)
  claim if depth > 1 {
    is_unfinished(shape + [')'], depth - 1)
  } else {
    model.is_balanced(shape + [')'])
  }
}

pub proof fn shape_so_far(text: [u8]) {
  spec found = reading(text)

  decreases text.size

  claim found.shape.count_of('(') == found.labels.size
  claim match found.state {
    :refused => true
    :before(:end) | :comment(:end) => model.is_balanced(found.shape)
    else => is_unfinished(found.shape, found.ancestors.size + 1)
  }

  if text.size > 0 {
    spec before = reading(text[..text.size - 1])
    spec depth = before.ancestors.size + 1
    shape_so_far(text[..text.size - 1])
    if is_unfinished(before.shape, depth) {
      one_more_parenthesis(before.shape, depth)
      if depth > 1 { one_more_parenthesis(before.shape + [')'], depth - 1) }
    }
  }
}
