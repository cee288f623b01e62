// Newick's form, as a machine that takes one byte at a time. It has no stack, so a tree's depth
// costs it nothing. Every state but `refused` can still lead to a valid text, which makes the byte
// that's refused the first that no valid text could have.

// UTF-8's. One at the very start of a text is no part of the form, and is never given to `step`.
pub const byte_order_mark: [u8] = [0xEF, 0xBB, 0xBF]

pub type State =
  | before(Part)  // Where whitespace and comments are skipped.
  | comment(Part)
  | bare_label
  | quoted_label
  | after_quote  // That quote ended the label, unless another follows.
  | length(LengthState)
  | refused

// The earliest thing that may come next. A node's parts are optional, so a later one often may too.
pub type Part =
  | children
  | label
  | colon
  | length
  | delimiter  // The comma, close or semicolon that ends a node.
  | end        // Of the text.

// What a byte does to the tree.
pub type Role = open | comma | close | semicolon | label | length | skipped

// Returns the state after a byte, and that byte's role. `is_nested` says whether a list is open.
pub inline fn step(state: State, byte: u8, is_nested: Bool) -> (State, Role) {
  match state {
    :before(part) => begin(part, byte, is_nested)
    :comment(part) => (if byte == ']' { :before(part) } else { state }, :skipped)
    :bare_label if is_bare(byte) => (state, :label)
    :quoted_label if byte == '\'' => (:after_quote, :skipped)
    :quoted_label => (state, :label)
    :after_quote if byte == '\'' => (:quoted_label, :label)
    :bare_label | :after_quote => begin(:colon, byte, is_nested)
    :length(so_far) => match length_step(so_far, byte) {
      :invalid if so_far.is_whole => begin(:delimiter, byte, is_nested)
      :invalid => (:refused, :skipped)
      next => (:length(next), :length)
    }
    :refused => (:refused, :skipped)
  }
}

// Takes a byte that isn't inside a label, a length or a comment.
inline fn begin(part: Part, byte: u8, is_nested: Bool) -> (State, Role) {
  may_label = part is :children | :label
  may_end_node = part is not (:length | :end)
  match byte {
    _ if byte.is_space() => (:before(part), :skipped)
    '[' => (:comment(part), :skipped)
    '(' if part is :children => (:before(:children), :open)
    ',' if may_end_node and is_nested => (:before(:children), :comma)
    ')' if may_end_node and is_nested => (:before(:label), :close)
    ';' if may_end_node and not is_nested => (:before(:end), :semicolon)
    ':' if may_label or part is :colon => (:before(:length), :skipped)
    '\'' if may_label => (:quoted_label, :skipped)
    _ if may_label and is_bare(byte) => (:bare_label, :label)
    _ if part is :length and length_step(:empty, byte) is not :invalid => {
      (:length(length_step(:empty, byte)), :length)
    }
    else => (:refused, :skipped)
  }
}

// Whether a label can have this byte without being quoted.
pub inline fn is_bare(byte: u8) -> Bool {
  not (byte.is_space() or byte is '(' | ')' | '[' | ']' | '\'' | ':' | ';' | ',')
}

pub fn is_length(text: [u8]) -> Bool {
  claim result == length_state(text).is_whole

  var state = LengthState.empty
  for byte in text { state = length_step(state, byte) }
  state.is_whole
}

pub spec fn length_state(text: [u8]) -> LengthState {
  last = text.last() else return :empty
  length_step(length_state(text[..text.size - 1]), last)
}

// The last thing that was read of a length, and whether the length may end there.
pub table LengthState | is_whole: Bool {
  empty               | false
  sign                | false
  integer             | true
  leading_point       | false
  fraction            | true
  exponent_mark       | false
  exponent_sign       | false
  exponent            | true
  invalid             | false
}

pub table length_step(state: LengthState, byte: u8) -> LengthState {
  :empty                      | '+' or '-'                  => :sign
  :empty or :sign or :integer | '0'..='9'                   => :integer
  :empty or :sign             | '.'                         => :leading_point
  :integer                    | '.'                         => :fraction
  :leading_point or :fraction | '0'..='9'                   => :fraction
  :integer or :fraction       | 'e' or 'E'                  => :exponent_mark
  :exponent_mark              | '+' or '-'                  => :exponent_sign
  :exponent_mark or :exponent_sign or :exponent | '0'..='9' => :exponent
  _                           | _                           => :invalid
}
