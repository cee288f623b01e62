// An ordinary recursive reader and writer of Newick, written from the rules in NOTES.md, which say
// what the right answers are. They use nothing of the package's.

import ./plain { PlainTree }

const special_bytes: [u8] = " \t\n\r\u{c}()[]':;,"
const mark: [u8] = "\u{feff}"

pub data Contents { shape: Text = "", labels: List<List<u8>> = [], lengths: List<Text?> = [] }

// Where reading couldn't go on. That's the text's size if it's cut short.
pub data Stuck { offset: Int }

type Reader { text: [u8], at: Int = 0, contents: Contents = Contents {} }

pub fn contents_of(text: [u8]) -> Contents fails Stuck {
  var reader = Reader { text, at: if text.starts_with(mark) { mark.size } else { 0 } }
  reader.node()
  reader.demand(reader.accept(";"))
  reader.skip_gaps()
  reader.demand(reader.at == text.size)
  reader.contents
}

fn Reader.node(edit self) fails Stuck {
  number = @contents.labels.size
  @contents.shape.push('(')
  @contents.labels.push([])
  @contents.lengths.push(none)

  @skip_gaps()
  if @accept("(") {
    // allow(may-not-terminate): each level has read one more byte of a test's short text
    @node()
    while @accept(",") { @node() }
    @demand(@accept(")"))
  }

  @skip_gaps()
  label = if @accept("'") { @quoted_label() } else { @bare_label() }
  @contents.labels[number] = label
  @skip_gaps()
  if @accept(":") {
    @skip_gaps()
    length = @length()
    @contents.lengths[number] = length
    @skip_gaps()
  }

  @contents.shape.push(')')
}

fn Reader.bare_label(edit self) -> List<u8> {
  start = @at
  while @at < @text.size and not special_bytes.has(@text[@at]) { @at += 1 }
  copy @text[start..@at]
}

fn Reader.quoted_label(edit self) -> List<u8> fails Stuck {
  var label = List<u8>()
  loop {
    if @accept("'") {
      if not @accept("'") { return label }
      label.push('\'')
    } else {
      label.push(@any_byte())
    }
  }
}

fn Reader.length(edit self) -> Text fails Stuck {
  start = @at
  _ = @accept("+-")
  var digits = @count_digits()
  if @accept(".") { digits += @count_digits() }
  @demand(digits > 0)
  if @accept("eE") {
    _ = @accept("+-")
    @demand(@count_digits() > 0)
  }

  @text[start..@at].utf8_lossy()
}

fn Reader.count_digits(edit self) -> Int {
  var count = 0
  while @accept("0123456789") { count += 1 }
  count
}

fn Reader.skip_gaps(edit self) fails Stuck {
  loop {
    if @accept("[") {
      while @any_byte() != ']' {}
    } else if not @accept(" \t\n\r\u{c}") {
      return
    }
  }
}

// Moves past the next byte if it's one of these.
fn Reader.accept(edit self, choices: [u8]) -> Bool {
  if @at == @text.size or not choices.has(@text[@at]) { return false }
  @at += 1
  true
}

fn Reader.any_byte(edit self) -> u8 fails Stuck {
  @demand(@at < @text.size)
  @at += 1
  @text[@at - 1]
}

fn Reader.demand(self, holds: Bool) fails Stuck {
  if not holds { fail Stuck { offset: @at } }
}

pub fn clade_text(tree: PlainTree, number: Int, labels: [List<u8>], lengths: [Text?]) -> List<u8> {
  text = node_text(tree, number, labels, lengths)
  if not text.starts_with(mark) { return concat([text, ";"]) }

  // Only a bare label can have put it there.
  label = labels[number]
  concat(["'", label, "'", text[label.size..], ";"])
}

fn node_text(tree: PlainTree, number: Int, labels: [List<u8>], lengths: [Text?]) -> List<u8> {
  // allow(may-not-terminate): it goes down a test's small tree
  children = tree.nodes[number].children.map(child => node_text(tree, child, labels, lengths))
  var text = if children.is_empty() { List<u8>() } else { concat(["(", children.join(","), ")"]) }
  label = labels[number]
  if label.any(byte => special_bytes.has(byte)) {
    text.extend(concat(["'", label.replace("'", "''"), "'"]))
  } else {
    text.extend(label)
  }

  if lengths[number] is some(length) { text.extend(":{length}") }
  text
}
