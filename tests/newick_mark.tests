// Newick texts with a byte order mark, whose answers were worked by hand.

import lifetree

import ./newick_helpers {
  expect_both_readers_refuse, labels_of, lengths_of, mammals, shape_of, written_back,
}

const mark = "\u{feff}"  // EF BB BF.
const marked = mark + mammals

test "a mark at the start is skipped, and isn't written back" {
  expect shape_of(marked) == "((()())())"
  expect labels_of(marked) == ["mammals", "apes", "human", "chimp", "whale"]
  expect lengths_of(marked) == [none, "84", "6", "6", "90"]
  expect written_back(marked) == mammals
}

test "what follows a byte order mark is read by the usual rules" {
  expect lifetree.parse_newick(marked).tree.parentheses() == "((()())())"
  expect written_back("{mark}[&R] (A:1,B:2);\r\n") == "(A:1,B:2);"
  expect labels_of("{mark}\n(A,B);") == ["", "A", "B"]
  expect written_back("{mark}\n(A,B);") == "(A,B);"
}

test "a refusal's offset counts the mark" {
  (text, offset) = each(("(A,B));", 8), ("(Homo sapiens,B);", 9), (");", 3))
  expect_both_readers_refuse(mark + text, :unexpected_byte(offset))
}

test "every shorter beginning of a valid text with a mark is refused as cut short" {
  expect_both_readers_refuse(marked.bytes[..each(0..marked.size)], :cut_short)
}

test "a mark with no whole tree after it is cut short, and so is a part of one" {
  text = "{mark}{each(" ", "(A,B)")}"
  end = each(1, 2, 3, text.size)
  expect_both_readers_refuse(text.bytes[..end], :cut_short)
}

test "only one whole UTF-8 mark is skipped, and only at the very start" {
  (text, offset) = each(
    (concat([mark, mark, "(A,B);"]), 6),
    (concat([" ", mark, "(A,B);"]), 4),
    (concat(["(A,B);", mark]), 6),
    (concat([[0xEF, 0xBB], "(A,B);"]), 2),
    (concat([[0xFF, 0xFE], "(A,B);"]), 2),
  )

  expect_both_readers_refuse(text, :unexpected_byte(offset))
}

test "a mark anywhere else is part of a label" {
  expect lifetree.parse_newick("(A{mark}B,C);").labels[1] == [0x41, 0xEF, 0xBB, 0xBF, 0x42]
  expect written_back("(A{mark}B,C);") == "(A{mark}B,C);"
  expect labels_of("{each(mark, " ")}{mark}A;") == ["{mark}A"]
}

test "a label that begins with the mark is quoted only where it would begin the text" {
  lifetree.Newick { tree, labels, lengths } = lifetree.parse_newick("({mark}A:1,B{mark}){mark};")
  expect tree.newick(tree.root(), labels, lengths) == "({mark}A:1,B{mark}){mark};"
  expect tree.newick(tree.node(1), labels, lengths) == "'{mark}A':1;"
  expect tree.newick(tree.node(2), labels, lengths) == "B{mark};"
}

test "plain parentheses and the saved form can't begin with a mark" {
  expect lifetree.parse("{mark}(()())") fails :bad_character(0)
  expect lifetree.load(concat([mark, lifetree.parse("(()())").save()])) fails :not_a_saved_tree
}
