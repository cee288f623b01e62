// What a Newick text means, for claims. Nothing here is built into a program. It takes each byte's
// role from the same `step` as the reader does, so it's the laws and the tests that check that.

part proofs/newick_model

import ./model
import ./newick_syntax { State, is_bare, length_state, step }

pub spec fn is_marked(text: [u8]) -> Bool {
  text.size >= 3 and text[0] == 0xEF and text[1] == 0xBB and text[2] == 0xBF
}

// What's left to read once a byte order mark is skipped. `reading` itself skips none.
pub spec fn unmarked(text: [u8]) -> [u8] {
  if is_marked(text) { text[3..] } else { text }
}

// What's known after some bytes. A missing label or length is an empty one.
pub spec data Reading {
  state: State,
  shape: List<u8>,
  ancestors: List<Int>,  // The nodes whose lists are open.
  current: Int,
  label: List<u8>,  // The current node's, so far.
  length: List<u8>,
  labels: List<List<u8>>,  // One for each node that has begun, which is filled in when it ends.
  lengths: List<List<u8>>,
}

pub spec fn reading(text: [u8]) -> Reading {
  opaque

  claim result.has_valid_numbers()

  if text.size > 0 {
    return reading(text[..text.size - 1]).after(text[text.size - 1])
  }

  Reading {
    state: :before(:children),
    shape: ['('],
    ancestors: [],
    current: 0,
    label: [],
    length: [],
    labels: [[]],
    lengths: [[]],
  }
}

pub spec fn is_valid(text: [u8]) -> Bool { reading(text).state is :before(:end) }

pub spec fn has_wrong_byte(text: [u8]) -> Bool { reading(text).state is :refused }

// Reading first goes wrong at this offset, which counts any mark too.
pub spec fn goes_wrong_at(text: [u8], offset: Int) -> Bool {
  body = unmarked(text)
  at = offset - (text.size - body.size)
  0 <= at < body.size and not has_wrong_byte(body[..at]) and has_wrong_byte(body[..at + 1])
}

pub spec fn Reading.has_valid_numbers(self) -> Bool {
  0 <= @current < @labels.size
    and @lengths.size == @labels.size
    and every number in @ancestors { 0 <= number < @labels.size }
}

pub spec fn Reading.awaits_label(self) -> Bool {
  @state is :before(:children | :label) and @label == [] and @length == []
}

pub spec fn Reading.awaits_length(self) -> Bool {
  @state is :before(:children | :label) | :bare_label | :after_quote and @length == []
}

pub spec fn Reading.awaits_delimiter(self) -> Bool {
  @awaits_length() or (@state is :length(so_far) and so_far.is_whole)
}

pub spec fn Reading.after(self, byte: u8) -> Reading {
  opaque

  require @has_valid_numbers()
  claim result.has_valid_numbers()

  (state, role) = step(@state, byte, @ancestors.size > 0)
  next = Reading { ..self, state }
  match role {
    :skipped => next
    :label => Reading { ..next, label: @label + [byte] }
    :length => Reading { ..next, length: @length + [byte] }
    :open => Reading { ..next, ancestors: @ancestors + [@current] }.entered()
    :comma => next.left().entered()
    :close => {
      last = @ancestors.size - 1
      Reading { ..next.left(), ancestors: @ancestors[..last], current: @ancestors[last] }
    }
    :semicolon => next.left()
  }
}

spec fn Reading.entered(self) -> Reading {
  Reading {
    ..self,
    shape: @shape + ['('],
    current: @labels.size,
    labels: @labels + [[]],
    lengths: @lengths + [[]],
  }
}

spec fn Reading.left(self) -> Reading {
  require @has_valid_numbers()

  Reading {
    ..self,
    shape: @shape + [')'],
    label: [],
    length: [],
    labels: @labels.with_item_at(@current, @label),
    lengths: @lengths.with_item_at(@current, @length),
  }
}

// Whether a length, as callers have it, is these bytes of a `Reading`.
pub spec fn spells(length: Text?, bytes: [u8]) -> Bool {
  written = length else return bytes.size == 0
  bytes.size > 0 and written.bytes == bytes
}

// The lists have just the labels and lengths that the text gives.
pub spec fn gives(text: [u8], labels: [List<u8>], lengths: [Text?]) -> Bool {
  found = reading(text)
  labels.size == found.labels.size
    and lengths.size == labels.size
    and every number in 0..labels.size {
      labels[number] == found.labels[number] and spells(lengths[number], found.lengths[number])
    }
}

// The label that a caller gives a node, if it gives labels at all.
pub spec fn label_at(labels: [List<u8>]?, number: Int) -> [u8] {
  all = labels else return []
  all.get(number) else []
}

pub spec fn length_at(lengths: [Text?]?, number: Int) -> Text? {
  all = try lengths
  if 0 <= number < all.size { all[number] } else { none }
}

// Either there's no list, or it has this many items.
pub spec fn has_size<T: Exact>(items: [T]?, size: Int) -> Bool {
  all = items else return true
  all.size == size
}

// Each length that's given to the nodes `first..after` is of Newick's form.
pub spec fn are_lengths(lengths: [Text?]?, first: Int, after: Int) -> Bool {
  every number in first..after {
    if length_at(lengths, number) is some(length) { length_state(length.bytes).is_whole }
  }
}

// The text is valid, with no mark to skip, and has this shape, with the labels and lengths from the
// number `first` on.
pub spec fn reads_as(
  text: [u8],
  shape: [u8],
  labels: [List<u8>]?,
  lengths: [Text?]?,
  first: Int,
) -> Bool {
  found = reading(text)
  is_valid(text)
    and not is_marked(text)
    and found.shape == shape
    and every number in 0..found.labels.size { found.has_node(number, labels, lengths, first) }
}

pub spec fn Reading.has_node(
  self,
  number: Int,
  labels: [List<u8>]?,
  lengths: [Text?]?,
  first: Int,
) -> Bool {
  0 <= number < min(@labels.size, @lengths.size)
    and @labels[number] == label_at(labels, first + number)
    and spells(length_at(lengths, first + number), @lengths[number])
}

// The rest is for the laws about refusals, and makes no use of `step`.

spec type Context = plain | quoted | comment

spec fn context_after(text: [u8]) -> Context {
  last = text.last() else return :plain
  match context_after(text[..text.size - 1]) {
    :plain if last == '\'' => :quoted
    :plain if last == '[' => :comment
    :quoted if last == '\'' => :plain
    :comment if last == ']' => :plain
    same => same
  }
}

// How often a byte comes outside quotes and comments.
pub spec fn plain_count(text: [u8], byte: u8) -> Int {
  last = text.last() else return 0
  most = text[..text.size - 1]
  plain_count(most, byte) + Int(last == byte and context_after(most) is :plain)
}

pub spec fn unclosed(text: [u8]) -> Int { plain_count(text, '(') - plain_count(text, ')') }
