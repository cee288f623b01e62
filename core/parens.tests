fn refusal_of(text: Str) -> Refusal? {
  Parens.parse(text).check_is_tree() catch refusal { return refusal }
  none
}

// Finds the first fault by reading one parenthesis at a time.
fn plain_refusal_of(text: Str) -> Refusal? {
  var depth = 0
  for position, byte in text.bytes {
    if byte == ')' and depth == 0 { return :unmatched_close(position) }
    if byte == '(' and depth == 0 and position > 0 { return :second_root(position) }
    depth += if byte == '(' { 1 } else { -1 }
  }

  if text.is_empty() { :empty } else if depth > 0 { :unclosed(depth) } else { none }
}

test refusal_of {
  "(()())"     => none
  " (() ())\n" => none
  ""           => :empty
  " \n"        => :empty
  ")("         => :unmatched_close(0)
  "(()))"      => :unmatched_close(4)
  "()()"       => :second_root(2)
  "((()"       => :unclosed(2)
  "( (a))"     => :bad_character(3)
}

test "every sequence of up to 12 parentheses gets the plain verdict" {
  for size in 0..=12 {
    for bits in 0..1 << size {
      var text = ""
      for position in 0..size {
        text.push(if (bits >> position) & 1 == 1 { '(' } else { ')' })
      }

      expect refusal_of(text) == plain_refusal_of(text)
    }
  }
}

test "a root that closes at the edge of a word gets the plain verdict" {
  opens = each(31, 32, 33, 63, 64, 65)
  text = "(".repeat(opens) + ")".repeat(opens + each(-1, 0, 1)) + each("", "(", "()")
  expect refusal_of(text) == plain_refusal_of(text)
}

test "any runs of opens and closes get the plain verdict" (runs: List<(u8, u8)>) {
  var text = ""
  for (opens, closes) in runs { text.add("(".repeat(opens % 50) + ")".repeat(closes % 50)) }
  expect refusal_of(text) == plain_refusal_of(text)
}

test "a refusal says what's wrong and where" {
  expect "{Refusal.second_root(2)}" == "parenthesis 2 opens a second root"
  expect "{Refusal.unclosed(1)}" == "the input ends with 1 node still open"
}

test "a space or a bad character can be anywhere among whole words of text" {
  text = "(()(()))()(".repeat(20)
  for offset in 0..=text.size {
    spaced = Parens.parse(text[..offset] + " \n".repeat(offset) + "\t" + text[offset..])
    expect text_of(spaced.words, spaced.size) == text
    expect refusal_of(text[..offset] + "*" + text[offset..]) == :bad_character(offset)
  }
}
