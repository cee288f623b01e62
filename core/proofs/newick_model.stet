// Lemmas about reading Newick.

part of newick_model

// More bytes never undo a node or a refusal.
pub proof fn beginning(text: [u8], end: Int) {
  require 0 <= end <= text.size
  decreases text.size
  claim reading(text[..end]).labels.size <= reading(text).labels.size
  claim if has_wrong_byte(text[..end]) { has_wrong_byte(text) }

  if end < text.size { beginning(text[..text.size - 1], end) }
}

// The shape is a tree's beginning, with this many nodes still open.
spec fn is_unfinished(shape: [u8], depth: Int) -> Bool {
  opaque

  depth > 0
    and 2 * shape.count_of('(') == shape.size + depth
    and every end in 1..shape.size { 2 * shape[..end].count_of('(') > end }
}

proof fn one_more_parenthesis(shape: [u8], depth: Int) {
  require is_unfinished(shape, depth)
  claim is_unfinished(shape + ['('], depth + 1)
  claim if depth > 1 {
    is_unfinished(shape + [')'], depth - 1)
  } else {
    model.is_balanced(shape + [')'])
  }
}

pub proof fn shape_so_far(text: [u8]) {
  spec found = reading(text)

  decreases text.size

  claim found.shape.count_of('(') == found.labels.size
  claim match found.state {
    :refused => true
    :before(:end) | :comment(:end) => model.is_balanced(found.shape)
    else => is_unfinished(found.shape, found.ancestors.size + 1)
  }

  if text.size > 0 {
    spec before = reading(text[..text.size - 1])
    spec depth = before.ancestors.size + 1
    shape_so_far(text[..text.size - 1])
    if is_unfinished(before.shape, depth) {
      one_more_parenthesis(before.shape, depth)
      if depth > 1 { one_more_parenthesis(before.shape + [')'], depth - 1) }
    }
  }
}

pub proof fn one_more_byte(text: [u8], byte: u8) {
  claim reading(text + [byte]) == reading(text).after(byte)
}

pub proof fn bare_label(text: [u8], label: [u8]) {
  spec before = reading(text)

  require before.awaits_label(), label.size > 0, every byte in label { is_bare(byte) }
  decreases label.size

  claim reading(text + label) == Reading { ..before, state: :bare_label, label }

  spec (most, last) = (label[..label.size - 1], label[label.size - 1])
  if most.size > 0 { bare_label(text, most) }
  one_more_byte(text + most, last)
  prove text + most + [last] == text + label
}

pub proof fn length_so_far(text: [u8], length: [u8]) {
  spec (before, state) = (reading(text), length_state(length))

  require before.state is :before(:length), before.length == []
  require length.size > 0, state is not :invalid
  decreases length.size

  claim reading(text + length) == Reading { ..before, state: :length(state), length }

  spec (most, last) = (length[..length.size - 1], length[length.size - 1])
  if most.size > 0 { length_so_far(text, most) }
  one_more_byte(text + most, last)
  prove text + most + [last] == text + length
}

pub proof fn punctuation(text: [u8]) {
  spec found = reading(text)

  decreases text.size

  claim match found.state {
    :refused => true
    :quoted_label => context_after(text) is :quoted
    :comment(_) => context_after(text) is :comment
    else => context_after(text) is :plain
  }

  claim has_wrong_byte(text) or unclosed(text) == found.ancestors.size
  claim if found.state is :before(:end) | :comment(:end) {
    unclosed(text) == 0 and plain_count(text, ';') == 1
  } else {
    has_wrong_byte(text) or plain_count(text, ';') == 0
  }

  if text.size > 0 { punctuation(text[..text.size - 1]) }
}

// A cut inside the mark leaves the beginning of a bare label.
pub proof fn unmarked_beginning(text: [u8], end: Int) {
  require 0 <= end <= text.size
  claim if has_wrong_byte(unmarked(text[..end])) { has_wrong_byte(unmarked(text)) }

  if not is_marked(text) { beginning(text, end) } else if end >= 3 { beginning(text[3..], end - 3) }
}

// To `reading`, a mark is the beginning of the root's label, and no list can come after that.
pub proof fn marked_text_has_no_children(text: [u8]) {
  spec found = reading(text)

  decreases text.size

  claim if text.size > 0 and text[0] == 0xEF {
    found.ancestors == []
      and found.state is not (:before(:children) | :comment(:children))
      and found.shape.size
        <= if found.state is :before(:end) | :comment(:end) | :refused { 2 } else { 1 }
  }

  if text.size > 0 { marked_text_has_no_children(text[..text.size - 1]) }
}

// The mark has no punctuation in it.
pub proof fn unmarked_counts(text: [u8]) {
  spec body = unmarked(text)

  decreases text.size

  claim context_after(body) == context_after(text)
  claim unclosed(body) == unclosed(text) and plain_count(body, ';') == plain_count(text, ';')

  if is_marked(text) and text.size > 3 { unmarked_counts(text[..text.size - 1]) }
}

pub proof fn goes_wrong_once(text: [u8], offset: Int, other: Int) {
  require not is_marked(text), goes_wrong_at(text, offset), goes_wrong_at(text, other)
  claim offset == other

  if offset != other {
    beginning(text[..max(offset, other)], min(offset, other) + 1)
  }
}
