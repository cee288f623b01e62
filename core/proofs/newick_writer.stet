// Lemmas that follow a reader through the text as it's written.

part of newick_writer

// Each node that has ended has its own label and length.
spec fn has_ended_nodes(
  found: Reading,
  labels: [List<u8>]?,
  lengths: [Text?]?,
  first: Int,
) -> Bool {
  opaque

  every number in 0..found.labels.size {
    number == found.current
      or found.ancestors.has(number)
      or found.has_node(number, labels, lengths, first)
  }
}

// What a reader has found once these parentheses are written, of which the last is an open if
// `follows_open`. After a close it's one step behind, since it hasn't seen the node's delimiter.
spec fn is_written(
  found: Reading,
  shape: [u8],
  follows_open: Bool,
  labels: [List<u8>]?,
  lengths: [Text?]?,
  first: Int,
) -> Bool {
  opaque

  found.has_valid_numbers()
    and has_ended_nodes(found, labels, lengths, first)
    and if follows_open {
      found.shape == shape and found.state is :before(:children) and found.awaits_label()
    } else {
      found.shape + [')'] == shape and is_named(found, labels, lengths, first)
    }
}

spec fn is_named(found: Reading, labels: [List<u8>]?, lengths: [Text?]?, first: Int) -> Bool {
  found.awaits_delimiter()
    and found.label == label_at(labels, first + found.current)
    and spells(length_at(lengths, first + found.current), found.length)
}

// A clade has two parentheses for each of its nodes, whose numbers are all in the tree.
proof fn clade_bounds(words: [u64], start: Int) {
  spec end = model.end_of(words, start)

  require model.is_node(words, start)

  claim start + 2 <= end
    and end - start == 2 * (model.opens(words, end) - model.opens(words, start))
  claim model.opens(words, end) <= model.size_of(words) / 2
  claim if end == start + 2 { model.clade_text(words, start) == ['(', ')'] }

  spec size = model.size_of(words)
  model.node(words, start)
  model.opens_and_depth(words, start)
  model.opens_grow(words, end, size)
}

proof fn next_position(words: [u64], start: Int, position: Int) {
  spec end = model.end_of(words, start)
  spec is_open = model.is_open(words, position)

  require model.is_node(words, start), 0 <= start <= position < end

  claim model.text(words, position + 1)[start..]
    == model.text(words, position)[start..] + [if is_open { '(' } else { ')' }]
  claim model.opens(words, position + 1) == model.opens(words, position) + Int(is_open)
  claim model.opens(words, position + 1) <= model.opens(words, end)
  claim model.depth(words, position + 1)
    == model.depth(words, position) + if is_open { 1 } else { -1 }
  claim position == start or model.depth(words, position) > model.depth(words, start)

  if start < position { model.inside(words, start, position) }
}

proof fn entering(
  found: Reading,
  shape: [u8],
  follows_open: Bool,
  labels: [List<u8>]?,
  lengths: [Text?]?,
  first: Int,
) {
  spec next = found.after(if follows_open { '(' } else { ',' })

  require found.has_valid_numbers(), is_written(found, shape, follows_open, labels, lengths, first)
  require follows_open or found.ancestors.size > 0

  claim is_written(next, shape + ['('], true, labels, lengths, first)
  claim next.ancestors
    == if follows_open { found.ancestors + [found.current] } else { found.ancestors }
  claim next.current == found.labels.size and next.labels.size == found.labels.size + 1
}

proof fn leaving(
  found: Reading,
  shape: [u8],
  follows_open: Bool,
  labels: [List<u8>]?,
  lengths: [Text?]?,
  first: Int,
) {
  spec next = if follows_open { found } else { found.after(')') }

  require found.has_valid_numbers(), is_written(found, shape, follows_open, labels, lengths, first)
  require follows_open or found.ancestors.size > 0

  claim has_ended_nodes(next, labels, lengths, first)
  claim next.shape == shape and next.awaits_label() and next.labels.size == found.labels.size
  claim follows_open or next.ancestors + [next.current] == found.ancestors
}

proof fn naming(
  found: Reading,
  next: Reading,
  shape: [u8],
  labels: [List<u8>]?,
  lengths: [Text?]?,
  first: Int,
) {
  require found.has_valid_numbers(),
    found.shape == shape,
    has_ended_nodes(found, labels, lengths, first)
  require next == Reading { ..found, state: next.state, label: next.label, length: next.length }
  require is_named(next, labels, lengths, first)
  claim is_written(next, shape + [')'], false, labels, lengths, first)
}

proof fn ending(found: Reading, shape: [u8], labels: [List<u8>]?, lengths: [Text?]?, first: Int) {
  spec next = found.after(';')

  require found.has_valid_numbers(), is_written(found, shape, false, labels, lengths, first)
  require found.ancestors.size == 0

  claim next.state is :before(:end) and next.shape == shape
  claim every number in 0..next.labels.size { next.has_node(number, labels, lengths, first) }
}
