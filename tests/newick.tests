// Reading Newick has to agree with an ordinary recursive reader.

import lifetree { NewickRefusal }

import ./plain_newick { Contents }

type Outcome = accepted(Contents) | refused(NewickRefusal)

fn plain_outcome(text: [u8]) -> Outcome {
  contents = plain_newick.contents_of(text) catch stuck {
    if stuck.offset == text.size { return :refused(:cut_short) }
    return :refused(:unexpected_byte(stuck.offset))
  }

  :accepted(contents)
}

fn outcome(text: [u8]) -> Outcome {
  found = lifetree.parse_newick(text) catch why { return :refused(why) }
  shape = found.tree.parentheses()
  :accepted(Contents { shape, labels: found.labels, lengths: found.lengths })
}

fn is_read_rightly(text: [u8]) -> Bool {
  expected = plain_outcome(text)
  tree = lifetree.parse_newick_shape(text) catch why {
    return expected == :refused(why) and outcome(text) == expected
  }

  expected is :accepted(contents)
    and contents.shape == tree.parentheses()
    and outcome(text) == expected
}

// Tries every way to go on from `text` with up to `room` of these bytes, as far as a wrong byte.
fn first_misread(text: [u8], bytes: [u8], room: Size) -> Text? {
  if not is_read_rightly(text) { return text.utf8_lossy() }
  if room == 0 or plain_outcome(text) is :refused(:unexpected_byte(_)) { return none }
  for byte in bytes {
    if first_misread(concat([text, [byte]]), bytes, room - 1) is some(misread) { return misread }
  }

  none
}

test "every text of up to five bytes, with one byte of each kind" {
  expect first_misread("", "(),;:'[] e1.-", 5) is none
}

test "every longer arrangement of nodes" { expect first_misread("", "(),;a", 9) is none }

test "every length of up to seven bytes" { expect first_misread("A:", "+-.eE07 ;", 8) is none }

test "any byte, put anywhere in a text that has every part of the form" {
  text = "[c] (a [c] ,'b''c' [c] : [c] -1.5e+10 [c] ,(:.5,:2E3) [c] d) ; [c] ".bytes
  at = each(0..text.size)
  for byte in 0..256 {
    expect is_read_rightly(concat([text[..at], [u8(byte)], text[at..]]))
    expect is_read_rightly(concat([text[..at], [u8(byte)], text[at + 1..]]))
  }
}

test "any bytes" (text: List<u8>) { expect is_read_rightly(text) }
