// Newick texts whose answers were worked by hand. newick_mark.tests has the byte order mark's.

import lifetree
import sim
import tasks

import ./newick_helpers {
  expect_both_readers_refuse, labels_of, lengths_of, mammals, shape_of, written_back,
}

const birds = "('Swainson''s thrush','a,b);[c]','Homo_sapiens',Rhéa)95/100;"
const commented = "[&R] ( A [it's (odd);] : [x] 1.50E-3 , B:-.5 , A:+2. ) : 0 ; [end]\r\n"

test shape_of {
  mammals     => "((()())())"
  birds       => "(()()()())"
  commented   => "(()()())"
  ";"         => "()"
  "A;"        => "()"
  "();"       => "(())"
  "(,);"      => "(()())"
  "(A,(B),);" => "(()(())())"
}

test labels_of {
  mammals     => ["mammals", "apes", "human", "chimp", "whale"]
  birds       => ["95/100", "Swainson's thrush", "a,b);[c]", "Homo_sapiens", "Rhéa"]
  commented   => ["", "A", "B", "A"]
  "(A,(B),);" => ["", "A", "", "B", ""]
}

test lengths_of {
  mammals     => [none, "84", "6", "6", "90"]
  commented   => ["0", "1.50E-3", "-.5", "+2."]
  "('',A:0);" => [none, none, "0"]
}

test "a refusal names the first byte that no valid text could have" {
  (text, offset) = each(
    ("(A,B));", 5),
    ("((A,B);", 6),
    ("A,B;", 1),
    ("(A,B);(C,D);", 6),
    ("(Homo sapiens,B);", 6),
    ("(A[x]B);", 5),
    ("(A'x');", 2),
    ("(A)(B);", 3),
    ("(A:,B);", 3),
    ("(A:1e,B);", 5),
    ("(A:1.2.3);", 6),
    ("(A:nan);", 3),
    ("(A:1:2);", 4),
    ("(é]);", 3),
  )

  expect_both_readers_refuse(text, :unexpected_byte(offset))
}

test "a text with no wrong byte is refused as cut short" {
  text = each("", "(A,B)", "(A,B)roo", "(A:1e", "('A);", "(A,B)[;", "(A,B);[end")
  expect_both_readers_refuse(text, :cut_short)
}

test "every shorter beginning of a valid text is refused as cut short" {
  whole = each(mammals, birds)
  text = whole.bytes[..each(0..whole.size)]
  expect_both_readers_refuse(text, :cut_short)
}

test "a refusal's message" {
  expect "{lifetree.NewickRefusal.unexpected_byte(5)}" == "the text stops being Newick at byte 5"
  expect "{lifetree.NewickRefusal.cut_short}" == "the Newick text is cut short"
}

test written_back {
  mammals     => mammals
  birds       => "('Swainson''s thrush','a,b);[c]',Homo_sapiens,Rhéa)95/100;"
  commented   => "(A:1.50E-3,B:-.5,A:+2.):0;"
  ";"         => ";"
  "A;"        => "A;"
  "();"       => "();"
  "(,);"      => "(,);"
  "(A,(B),);" => "(A,(B),);"
  "('',A:0);" => "(,A:0);"
}

test "an underscore is kept as it is, and needs no quotes" {
  expect labels_of("('a_b','a b');") == ["", "a_b", "a b"]
  expect written_back("('a_b','a b');") == "(a_b,'a b');"
  expect labels_of("(Homo_sapiens,Pan);") == ["", "Homo_sapiens", "Pan"]
  expect written_back("(Homo_sapiens,Pan);") == "(Homo_sapiens,Pan);"
}

test "a double quote is an ordinary byte" {
  double_quoted = `("Homo_sapiens,Linnaeus",Pan);`
  expect shape_of(double_quoted) == "(()()())"
  expect labels_of(double_quoted) == ["", `"Homo_sapiens`, `Linnaeus"`, "Pan"]
  expect shape_of("('Homo_sapiens,Linnaeus',Pan);") == "(()())"
  expect lifetree.parse_newick(`("Homo sapiens",Pan);`) fails :unexpected_byte(7)
}

test "a clade is written with its own label and length" {
  lifetree.Newick { tree, labels, lengths } = lifetree.parse_newick(mammals)
  apes = tree.common_ancestor(tree.species(0), tree.species(1))
  expect tree.node_number(apes) == 1
  expect tree.newick(apes, labels, lengths) == "(human:6,chimp:6)apes:84;"
  expect tree.newick(tree.node(4), labels, lengths) == "whale:90;"
}

test "labels and lengths can each be left out" {
  lifetree.Newick { tree, labels, lengths } = lifetree.parse_newick(mammals)
  expect tree.newick(tree.root(), labels) == "((human,chimp)apes,whale)mammals;"
  expect tree.newick(tree.root(), lengths: lengths) == "((:6,:6):84,:90);"
  expect tree.newick(tree.root()) == "((,),);"
}

test "what was read can be edited, and then written" {
  var found = lifetree.parse_newick(mammals)
  found.labels[4] = copy "blue whale".bytes
  found.lengths[0] = "1e2"
  found.lengths[1] = none
  expect found.tree.newick(found.tree.root(), found.labels, found.lengths)
    == "((human:6,chimp:6)apes,'blue whale':90)mammals:1e2;"
}

test "a loaded tree is written with the caller's labels" {
  tree = lifetree.load(lifetree.parse("(()())").save())
  expect tree.newick(tree.root(), ["", "x y", "'"]) == "('x y','''');"
}

test "labels or lengths that aren't one for each node of the whole tree are refused" {
  tree = lifetree.load(lifetree.parse("(()())").save())
  (node, count) = (tree.node(each(0, 1)), each(0, 1, 2, 4))
  expect tree.newick(node, List.filled(count, copy "a".bytes)) fails :wrong_label_count
  expect tree.newick(node, lengths: List<Text?>.filled(count, "1")) fails :wrong_length_count
}

test "a bad length is refused, if it's in the clade" {
  tree = lifetree.load(lifetree.parse("(()())").save())
  lengths: List<Text?> = [none, each("1,5", "1 ", " 1", "", "1[x]", "1e", "nan"), "2"]
  expect tree.newick(tree.node(each(0, 1)), lengths: lengths) fails :bad_length(1)
  expect tree.newick(tree.node(2), lengths: lengths) == ":2;"
}

// Returns why a clade of a root with two species can't be written.
fn why_unwritten(number: Size, labels: [List<u8>]?, lengths: [Text?]) -> Text {
  tree = lifetree.parse("(()())")
  _ = tree.newick(tree.node(number), labels, lengths) catch why { return "{why}" }
  "it can"
}

test "the number of labels is checked first, and then the number of lengths" {
  expect why_unwritten(0, ["a"], ["1"]) == "the labels aren't one for each node of the tree"
  expect why_unwritten(0, ["a", "b", "c"], ["x"])
    == "the lengths aren't one for each node of the tree"
}

test "the clade's first bad length is named, by its number in the whole tree" {
  expect why_unwritten(0, none, ["x", "y", "z"]) == "the length of node 0 isn't a decimal number"
  expect why_unwritten(2, none, ["x", "y", "z"]) == "the length of node 2 isn't a decimal number"
  expect why_unwritten(0, none, [none, "y", "z"]) == "the length of node 1 isn't a decimal number"
}

test "a node that can't be in this tree is a panic, once the lists have the right sizes" {
  sim.allow_panics(1)
  (tree, stranger) = (lifetree.parse("()"), lifetree.parse("(())").node(1))
  expect tree.newick(stranger, ["a", "b"]) fails :wrong_label_count
  expect tasks.isolated(() => tree.newick(stranger, ["a"])) fails tasks.StopReport { .. }
}
