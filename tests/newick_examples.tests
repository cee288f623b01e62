// Newick texts whose answers were worked by hand.

import lifetree

const mammals = "((human:6,chimp:6)apes:84,whale:90)mammals;"
const birds = "('Swainson''s thrush','a,b);[c]','Homo_sapiens',Rhéa)95/100;"
const commented = "[&R] ( A [it's (odd);] : [x] 1.50E-3 , B:-.5 , A:+2. ) : 0 ; [end]\r\n"

fn shape_of(text: Str) -> Text { lifetree.parse_newick_shape(text).parentheses() }

test shape_of {
  mammals     => "((()())())"
  birds       => "(()()()())"
  commented   => "(()()())"
  ";"         => "()"
  "A;"        => "()"
  "();"       => "(())"
  "(,);"      => "(()())"
  "(A,(B),);" => "(()(())())"
}

fn labels_of(text: Str) -> List<Text> {
  lifetree.parse_newick(text).labels.map(label => label.utf8_lossy())
}

test labels_of {
  mammals     => ["mammals", "apes", "human", "chimp", "whale"]
  birds       => ["95/100", "Swainson's thrush", "a,b);[c]", "Homo_sapiens", "Rhéa"]
  commented   => ["", "A", "B", "A"]
  "(A,(B),);" => ["", "A", "", "B", ""]
}

fn lengths_of(text: Str) -> List<Text?> { lifetree.parse_newick(text).lengths }

test lengths_of {
  mammals     => [none, "84", "6", "6", "90"]
  commented   => ["0", "1.50E-3", "-.5", "+2."]
  "('',A:0);" => [none, none, "0"]
}

test "a refusal names the first byte that no valid text could have" {
  (text, offset) = each(
    ("(A,B));", 5),
    ("((A,B);", 6),
    ("A,B;", 1),
    ("(A,B);(C,D);", 6),
    ("(Homo sapiens,B);", 6),
    ("(A[x]B);", 5),
    ("(A'x');", 2),
    ("(A)(B);", 3),
    ("(A:,B);", 3),
    ("(A:1e,B);", 5),
    ("(A:1.2.3);", 6),
    ("(A:nan);", 3),
    ("(A:1:2);", 4),
    ("(é]);", 3),
  )

  expect lifetree.parse_newick(text) fails :unexpected_byte(found) and found == offset
  expect lifetree.parse_newick_shape(text) fails :unexpected_byte(found) and found == offset
}

test "a text with no wrong byte is refused as cut short" {
  text = each("", "(A,B)", "(A,B)roo", "(A:1e", "('A);", "(A,B)[;", "(A,B);[end")
  expect lifetree.parse_newick(text) fails :cut_short
  expect lifetree.parse_newick_shape(text) fails :cut_short
}

test "so is every shorter beginning of a valid one" {
  whole = each(mammals, birds)
  text = whole.bytes[..each(0..whole.size)]
  expect lifetree.parse_newick(text) fails :cut_short
  expect lifetree.parse_newick_shape(text) fails :cut_short
}

test "a refusal's message" {
  expect "{lifetree.NewickRefusal.unexpected_byte(5)}" == "the text stops being Newick at byte 5"
  expect "{lifetree.NewickRefusal.cut_short}" == "the Newick text is cut short"
}
