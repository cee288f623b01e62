// Reads Newick.

import ./model
import ./newick_model { reading, spells, unmarked }
import ./newick_syntax { State, byte_order_mark, step }
import ./parens { Parens, Writer }
import ./refusal { NewickRefusal }

// Checks the whole text, and returns its tree's parentheses.
pub fn shape_of(text: [u8]) -> Parens fails NewickRefusal {
  claim succeeds == newick_model.is_valid(unmarked(text))
  claim (fails :unexpected_byte(_)) == newick_model.has_wrong_byte(unmarked(text))
  claim if fails :unexpected_byte(offset) { newick_model.goes_wrong_at(text, offset) }
  claim if succeeds { result.text() == reading(unmarked(text)).shape }

  body = without_mark(text)
  mark_size = text.size - body.size
  var state = State.before(:children), depth = 0, writer = Writer.new()
  writer.push(true)
  for offset, byte in body {
    spec so_far = reading(body[..offset])

    invariant state == so_far.state and state is not :refused
    invariant depth == so_far.ancestors.size and writer.text() == so_far.shape

    proof newick_model.beginning(body, offset + 1)
    prove reading(body[..offset + 1]) == reading(body[..offset]).after(byte)
    (next, role) = step(state, byte, depth > 0)
    if next is :refused { fail :unexpected_byte(mark_size + offset) }
    state = next

    // A node is left at the delimiter after it, and entered at the one before it.
    if role is :comma | :close | :semicolon { writer.push(false) }
    if role is :open | :comma { writer.push(true) }
    if role is :open { depth += 1 }
    if role is :close { depth -= 1 }
  }

  if state is not :before(:end) { fail :cut_short }
  writer.finish()
}

// Returns each node's label and length, by its number, from a text that `shape_of` accepted.
pub fn labels_and_lengths(text: [u8], node_count: Size) -> (List<List<u8>>, List<Text?>) {
  proved require node_count == reading(unmarked(text)).labels.size
  claim newick_model.gives(unmarked(text), result.0, result.1)

  body = without_mark(text)
  var labels = List.filled(node_count, List<u8>())
  var lengths = List<Text?>.filled(node_count, none)

  // A node's label comes after its children, so its number waits among the ancestors until then.
  var ancestors = List<Int>(), current = 0, entered = 1
  var state = State.before(:children), label = List<u8>(), length = ""
  for offset, byte in body {
    spec so_far = reading(body[..offset])

    invariant state == so_far.state and label == so_far.label and length.bytes == so_far.length
    invariant ancestors == so_far.ancestors and current == so_far.current
    invariant entered == so_far.labels.size and entered <= node_count
    invariant labels.size == node_count and lengths.size == node_count
    invariant every number in 0..node_count {
      labels[number] == (so_far.labels.get(number) else [])
    }

    invariant every number in 0..node_count {
      spells(lengths[number], so_far.lengths.get(number) else [])
    }

    proof newick_model.beginning(body, offset + 1)
    prove reading(body[..offset + 1]) == reading(body[..offset]).after(byte)
    (next, role) = step(state, byte, not ancestors.is_empty())
    state = next
    if role is :label { label.push(byte) }
    if role is :length { length.push(byte) }
    if role is :comma | :close | :semicolon {
      labels[current] = copy label
      lengths[current] = if length.is_empty() { none } else { copy length }
      label.clear()
      length.clear()
    }

    if role is :open { ancestors.push(current) }
    if role is :close { current = ancestors.pop() else never }
    if role is :open | :comma {
      current = entered
      entered += 1
    }
  }

  (labels, lengths)
}

fn without_mark(text: [u8]) -> [u8] {
  claim result == unmarked(text)

  text.strip_prefix(byte_order_mark) else text
}
