// Writes Newick.

part proofs/newick_writer

import ./model
import ./newick_model { Reading, is_marked, label_at, length_at, one_more_byte, reading, spells }
import ./newick_syntax { byte_order_mark, is_bare, is_length, length_state }
import ./parens
import ./refusal { WriteRefusal }
import ./word { Place }

// Fails unless each list that's given has an item for every node of the tree.
pub fn check_counts(labels: [List<u8>]?, lengths: [Text?]?, node_count: Size) fails WriteRefusal {
  claim succeeds
    == (newick_model.has_size(labels, node_count) and newick_model.has_size(lengths, node_count))

  if labels is some(all) and all.size != node_count { fail :wrong_label_count }
  if lengths is some(all) and all.size != node_count { fail :wrong_length_count }
}

// Returns the text of the clade whose parentheses are at `start..end`, and whose top node has the
// number `first`. The labels and lengths are the whole tree's.
pub fn text_of(
  words: [u64],
  start: Place,
  end: Place,
  first: Size,
  labels: [List<u8>]?,
  lengths: [Text?]?,
) -> List<u8> fails WriteRefusal {
  spec from = start.position()
  spec to = end.position()
  spec node_count = model.size_of(words) / 2

  proved require model.is_node(words, from) and to == model.end_of(words, from)
  proved require first == model.opens(words, from)
  proved require newick_model.has_size(labels, node_count)
    and newick_model.has_size(lengths, node_count)

  claim succeeds == newick_model.are_lengths(lengths, first, model.opens(words, to))
  claim if succeeds {
    newick_model.reads_as(result, model.clade_text(words, from), labels, lengths, first)
  }

  proof clade_bounds(words, from)
  clade_nodes = (end.position() - start.position()) / 2
  check_lengths(lengths, first, first + clade_nodes)
  if clade_nodes == 1 { return species_text(first, labels, lengths) }
  nested_text(words, start.position(), end.position(), first, labels, lengths)
}

// Fails at the first of the nodes `first..after` whose length isn't of Newick's form.
fn check_lengths(lengths: [Text?]?, first: Size, after: Size) fails WriteRefusal {
  proved require if lengths is some(all) { after <= all.size }
  claim succeeds == newick_model.are_lengths(lengths, first, after)

  all = lengths else return
  for number in first..after {
    if all[number] is some(length) and not is_length(length) { fail :bad_length(number) }
  }
}

// Returns the text of a species alone, which is the only text that begins with a label.
fn species_text(number: Size, labels: [List<u8>]?, lengths: [Text?]?) -> List<u8> {
  proved require if labels is some(all) { number < all.size }
  proved require if lengths is some(all) { number < all.size }
  proved require newick_model.are_lengths(lengths, number, number + 1)
  claim newick_model.reads_as(result, ['(', ')'], labels, lengths, number)

  var text = List<u8>()
  if labels is some(all) {
    // A reader would skip a byte order mark here, unless a quote came first.
    label = all[number]
    if label.starts_with(byte_order_mark) {
      add_quoted_label(edit text, label)
    } else {
      add_label(edit text, label)
    }
  }

  prove not is_marked(text)
  prove if length_at(lengths, number) is some(length) { length_state(length.bytes).is_whole }
  if lengths is some(all) and all[number] is some(length) { add_length(edit text, length) }
  proof one_more_byte(text, ';')
  text.push(';')
  text
}

// Returns the text of a clade whose top node has children.
fn nested_text(
  words: [u64],
  start: Size,
  end: Size,
  first: Size,
  labels: [List<u8>]?,
  lengths: [Text?]?,
) -> List<u8> {
  spec after = model.opens(words, end)

  proved require model.is_node(words, start) and end == model.end_of(words, start) > start + 2
  proved require first == model.opens(words, start)
  proved require if labels is some(all) { after <= all.size }
  proved require if lengths is some(all) { after <= all.size }
  proved require newick_model.are_lengths(lengths, first, after)

  claim newick_model.reads_as(result, model.clade_text(words, start), labels, lengths, first)

  proof model.node(words, start)
  proof next_position(words, start, start)

  // These numbers count from the clade's top node, as a reader of the text will.
  var text = List<u8>(), ancestors = List<Int>(), current = 0, entered = 1
  for position in start + 1..end {
    spec so_far = reading(text)
    spec shape = model.text(words, position)[start..]

    invariant ancestors == so_far.ancestors and current == so_far.current
    invariant entered == so_far.labels.size and first + entered == model.opens(words, position)
    invariant ancestors.size + Int(model.is_open(words, position - 1))
      == model.depth(words, position) - model.depth(words, start)
    invariant is_written(so_far, shape, model.is_open(words, position - 1), labels, lengths, first)

    proof next_position(words, start, position)

    follows_open = parens.is_open_at(words, position - 1)
    if parens.is_open_at(words, position) {
      proof one_more_byte(text, if follows_open { '(' } else { ',' })
      proof entering(so_far, shape, follows_open, labels, lengths, first)
      text.push(if follows_open { '(' } else { ',' })
      if follows_open { ancestors.push(current) }
      current = entered
      entered += 1
    } else {
      proof leaving(so_far, shape, follows_open, labels, lengths, first)
      if not follows_open {
        proof one_more_byte(text, ')')
        text.push(')')
        current = ancestors.pop() else never
      }

      spec unnamed = reading(text)
      number = first + current
      prove first <= number < after
      if labels is some(all) { add_label(edit text, all[number]) }
      prove if length_at(lengths, number) is some(length) { length_state(length.bytes).is_whole }
      if lengths is some(all) and all[number] is some(length) { add_length(edit text, length) }
      proof naming(unnamed, reading(text), shape, labels, lengths, first)
    }
  }

  proof ending(reading(text), model.text(words, end)[start..], labels, lengths, first)
  proof one_more_byte(text, ';')
  text.push(';')
  proof newick_model.marked_text_has_no_children(text)
  text
}

inline fn add_label(edit text: List<u8>, label: [u8]) {
  proved require reading(text).awaits_label()
  claim reading(text) == Reading { ..reading(old text), state: reading(text).state, label }
  claim reading(text).awaits_length()
  claim text == old text + label or text.get((old text).size) == '\''

  if label.all(byte => is_bare(byte)) {
    proof if label.size > 0 { newick_model.bare_label(text, label) }
    text.extend(label)
  } else {
    add_quoted_label(edit text, label)
  }
}

inline fn add_quoted_label(edit text: List<u8>, label: [u8]) {
  proved require reading(text).awaits_label()
  claim reading(text) == Reading { ..reading(old text), state: :after_quote, label }
  claim text.get((old text).size) == '\''

  proof one_more_byte(text, '\'')
  text.push('\'')
  for offset, byte in label {
    invariant reading(text)
      == Reading { ..reading(old text), state: :quoted_label, label: label[..offset] }

    proof one_more_byte(text, '\'')
    if byte == '\'' { text.push('\'') }
    proof one_more_byte(text, byte)
    text.push(byte)
  }

  proof one_more_byte(text, '\'')
  text.push('\'')
}

fn add_length(edit text: List<u8>, length: [u8]) {
  proved require reading(text).awaits_length() and length_state(length).is_whole
  claim reading(text) == Reading { ..reading(old text), state: reading(text).state, length }
  claim reading(text).awaits_delimiter() and length.size > 0
  claim text == old text + [':'] + length

  proof one_more_byte(text, ':')
  text.push(':')
  proof newick_model.length_so_far(text, length)
  text.extend(length)
}
