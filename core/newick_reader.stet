// Reads Newick.

import ./newick_syntax { State, step }
import ./parens { Parens, Writer }
import ./refusal { NewickRefusal }

// Checks the whole text, and returns its tree's parentheses.
pub fn shape_of(text: [u8]) -> Parens fails NewickRefusal {
  var state = State.before(:children), depth = 0, writer = Writer.new()
  writer.push(true)
  for offset, byte in text {
    (next, role) = step(state, byte, depth > 0)
    if next is :refused { fail :unexpected_byte(offset) }
    state = next

    // A node is left at the delimiter after it, and entered at the one before it.
    if role is :comma | :close | :semicolon { writer.push(false) }
    if role is :open | :comma { writer.push(true) }
    if role is :open { depth += 1 }
    if role is :close { depth -= 1 }
  }

  if state is not :before(:end) { fail :cut_short }
  writer.finish()
}
