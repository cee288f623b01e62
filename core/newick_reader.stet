// Reads Newick.

import ./newick_syntax { State, step }
import ./parens { Parens, Writer }
import ./refusal { NewickRefusal }

// Checks the whole text, and returns its tree's parentheses.
pub fn shape_of(text: [u8]) -> Parens fails NewickRefusal {
  var state = State.before(:children), depth = 0, writer = Writer.new()
  writer.push(true)
  for offset, byte in text {
    (next, role) = step(state, byte, depth > 0)
    if next is :refused { fail :unexpected_byte(offset) }
    state = next

    // A node is left at the delimiter after it, and entered at the one before it.
    if role is :comma | :close | :semicolon { writer.push(false) }
    if role is :open | :comma { writer.push(true) }
    if role is :open { depth += 1 }
    if role is :close { depth -= 1 }
  }

  if state is not :before(:end) { fail :cut_short }
  writer.finish()
}

// Returns each node's label and length, by its number, from a text that `shape_of` accepted.
pub fn labels_and_lengths(text: [u8], node_count: Size) -> (List<List<u8>>, List<Text?>) {
  var labels = List.filled(node_count, List<u8>())
  var lengths = List<Text?>.filled(node_count, none)

  // A node's label comes after its children, so its number waits among the ancestors until then.
  var ancestors = List<Int>(), current = 0, entered = 1
  var state = State.before(:children), label = List<u8>(), length = ""
  for byte in text {
    (next, role) = step(state, byte, not ancestors.is_empty())
    state = next
    if role is :label { label.push(byte) }
    if role is :length { length.push(byte) }
    if role is :comma | :close | :semicolon {
      labels[current] = copy label
      lengths[current] = if length.is_empty() { none } else { copy length }
      label.clear()
      length.clear()
    }

    if role is :open { ancestors.push(current) }
    if role is :close { current = ancestors.pop() else never }
    if role is :open | :comma {
      current = entered
      entered += 1
    }
  }

  (labels, lengths)
}
