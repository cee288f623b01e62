// Writes Newick.

part proofs/newick_writer

import ./model
import ./newick_model { Reading, is_marked, label_at, length_at, one_more_byte, reading, spells }
import ./newick_syntax { byte_order_mark, is_bare, length_state }
import ./parens

// Returns the text of the clade whose parentheses are at `start..end`, and whose top node has the
// number `first`. The labels and lengths are the whole tree's.
pub fn text_of(
  words: [u64],
  start: Size,
  end: Size,
  labels: [List<u8>]?,
  lengths: [Text?]?,
  first: Size,
) -> List<u8> {
  spec after = model.opens(words, end)

  proved require model.is_node(words, start) and end == model.end_of(words, start)
  proved require first == model.opens(words, start)
  proved require if labels is some(all) { after <= all.size }
  proved require if lengths is some(all) { after <= all.size }
  proved require newick_model.are_lengths(lengths, first, after)

  claim newick_model.reads_as(result, model.clade_text(words, start), labels, lengths, first)

  proof model.node(words, start)
  proof next_position(words, start, start)

  // These numbers count from the clade's top node, as a reader of the text will.
  var text = List<u8>(), ancestors = List<Int>(), current = 0, entered = 1
  for position in start + 1..end {
    spec so_far = reading(text)
    spec is_inside = model.is_open(words, position - 1)

    // Only a lone node's label can come first, since any other text begins with an open.
    invariant not is_marked(text)
    invariant if position == start + 1 {
      text == []
    } else {
      position == end or (text.size > 0 and text[0] == '(')
    }

    invariant ancestors == so_far.ancestors and current == so_far.current
    invariant entered == so_far.labels.size and first + entered == model.opens(words, position)
    invariant ancestors.size + Int(is_inside)
      == model.depth(words, position) - model.depth(words, start)
    invariant is_written(
      so_far,
      model.text(words, position)[start..],
      is_inside,
      labels,
      lengths,
      first,
    )

    spec before = reading(text)
    spec shape = model.text(words, position)[start..]
    proof next_position(words, start, position)

    follows_open = parens.is_open_at(words, position - 1)
    if parens.is_open_at(words, position) {
      proof one_more_byte(text, if follows_open { '(' } else { ',' })
      proof entering(before, shape, follows_open, labels, lengths, first)
      text.push(if follows_open { '(' } else { ',' })
      if follows_open { ancestors.push(current) }
      current = entered
      entered += 1
    } else {
      proof leaving(before, shape, follows_open, labels, lengths, first)
      if not follows_open {
        proof one_more_byte(text, ')')
        text.push(')')
        current = ancestors.pop() else never
      }

      spec unnamed = reading(text)
      number = first + current
      prove first <= number < after
      if labels is some(all) { add_label(edit text, all[number]) }
      prove if length_at(lengths, number) is some(length) { length_state(length.bytes).is_whole }
      if lengths is some(all) and all[number] is some(length) { add_length(edit text, length) }
      proof naming(unnamed, reading(text), shape, labels, lengths, first)
    }
  }

  proof ending(reading(text), model.text(words, end)[start..], labels, lengths, first)
  proof one_more_byte(text, ';')
  text.push(';')
  text
}

fn add_label(edit text: List<u8>, label: [u8]) {
  proved require reading(text).awaits_label()
  claim reading(text) == Reading { ..reading(old text), state: reading(text).state, label }
  claim reading(text).awaits_length()
  claim if (old text).size == 0 {
    not is_marked(text)
  } else {
    text.size > 0 and text[0] == (old text)[0]
  }

  // A reader would skip these bytes of the label, unless a quote came first.
  looks_like_mark = text.is_empty() and label.starts_with(byte_order_mark)
  if not looks_like_mark and label.all(byte => is_bare(byte)) {
    proof {
      if label.size > 0 { newick_model.bare_label(text, label) }
    }

    text.extend(label)
    return
  }

  proof one_more_byte(text, '\'')
  text.push('\'')
  for offset, byte in label {
    invariant reading(text)
      == Reading { ..reading(old text), state: :quoted_label, label: label[..offset] }

    proof one_more_byte(text, '\'')
    if byte == '\'' { text.push('\'') }
    proof one_more_byte(text, byte)
    text.push(byte)
  }

  proof one_more_byte(text, '\'')
  text.push('\'')
}

fn add_length(edit text: List<u8>, length: [u8]) {
  proved require reading(text).awaits_length() and length_state(length).is_whole
  claim reading(text) == Reading { ..reading(old text), state: reading(text).state, length }
  claim reading(text).awaits_delimiter() and length.size > 0
  claim text == old text + [':'] + length

  proof one_more_byte(text, ':')
  text.push(':')
  proof newick_model.length_so_far(text, length)
  text.extend(length)
}
