// Writes Newick.

import ./newick_syntax { is_bare }
import ./parens

// Returns the text of the clade whose parentheses are at `start..end`. The labels and lengths are
// just that clade's, in preorder.
pub fn text_of(
  words: [u64],
  start: Size,
  end: Size,
  labels: [List<u8>]?,
  lengths: [Text?]?,
) -> List<u8> {
  var text = List<u8>(), ancestors = List<Int>(), current = 0, entered = 1
  for position in start + 1..end {
    follows_open = parens.is_open_at(words, position - 1)
    if parens.is_open_at(words, position) {
      text.push(if follows_open { '(' } else { ',' })
      if follows_open { ancestors.push(current) }
      current = entered
      entered += 1
    } else {
      if not follows_open {
        text.push(')')
        current = ancestors.pop() else never
      }

      if labels is some(all) { add_label(edit text, all[current]) }
      if lengths is some(all) and all[current] is some(length) { add_length(edit text, length) }
    }
  }

  text.push(';')
  text
}

fn add_label(edit text: List<u8>, label: [u8]) {
  if label.all(byte => is_bare(byte)) {
    text.extend(label)
    return
  }

  text.push('\'')
  for byte in label {
    if byte == '\'' { text.push('\'') }
    text.push(byte)
  }

  text.push('\'')
}

fn add_length(edit text: List<u8>, length: [u8]) {
  text.push(':')
  text.extend(length)
}
