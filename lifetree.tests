import sim
import tasks

import /tests/building

// Examples worked by hand. tests/ compares every answer with an ordinary tree.
//
//             0
//       1     4    5
//      2 3       6 7 8
const example = "((()())()(()()()))"

test "moving to a parent, a child and a sibling" {
  tree = parse(example)
  expect tree.node_count() == 9 and tree.depth(tree.node(7)) == 2
  expect tree.parent(tree.node(7)) == tree.node(5) and tree.parent(tree.root()) is none
  expect tree.first_child(tree.root()) == tree.node(1) and tree.first_child(tree.node(4)) is none
  expect tree.last_child(tree.root()) == tree.node(5) and tree.last_child(tree.node(4)) is none
  expect tree.next_sibling(tree.node(1)) == tree.node(4)
  expect tree.previous_sibling(tree.node(4)) == tree.node(1)
  expect tree.next_sibling(tree.node(3)) is none and tree.previous_sibling(tree.node(6)) is none
}

test "a node's height is the distance to its furthest species" {
  tree = parse(example)
  expect [0, 1, 4].map(number => tree.height(tree.node(number))) == [2, 1, 0]
}

test "children by their numbers" {
  tree = parse(example)
  expect tree.child_count(tree.root()) == 3 and tree.child_count(tree.node(4)) == 0
  expect tree.child(tree.root(), 2) == tree.node(5) and tree.child(tree.root(), 3) is none
  expect tree.child(tree.node(4), 0) is none and tree.child(tree.root(), 1 << 56) is none
}

test "counting and numbering species" {
  tree = parse(example)
  expect tree.species_count() == 6 and tree.clade_size(tree.root()) == 6
  expect tree.clade_size(tree.node(5)) == 3 and tree.species_range(tree.node(5)) == (3, 6)
  expect tree.species(2) == tree.node(4) and tree.clade_size(tree.node(4)) == 1
  expect tree.species_number(tree.node(4)) == 2 and tree.species_number(tree.node(5)) is none
}

test "the most recent common ancestor" {
  tree = parse(example)
  expect tree.common_ancestor(tree.species(3), tree.species(5)) == tree.node(5)
  expect tree.common_ancestor(tree.species(3), tree.species(1)) == tree.root()
  expect tree.common_ancestor(tree.node(1), tree.node(3)) == tree.node(1)
  expect tree.common_ancestor(tree.node(4), tree.node(4)) == tree.node(4)
}

test "a root with no children is a species" {
  tree = parse("()")
  expect tree.species_count() == 1 and tree.species(0) == tree.root()
}

test "a builder writes a parenthesis for each step" {
  expect building.by_steps(example).parentheses() == example
}

test "a builder goes on apart from its copy" {
  var builder = Builder.new()
  builder.enter()
  builder.enter()
  var other = copy builder
  builder.leave()
  other.leave()
  other.enter()
  builder.leave()
  other.leave()
  other.leave()
  expect builder.finish().parentheses() == "(())" and other.finish().parentheses() == "(()())"
}

test "an unbalanced walk or text is refused" {
  var builder = Builder.new()
  expect builder.finish() fails :empty
  builder.enter()
  expect builder.finish() fails :unclosed(1)
  builder.leave()
  builder.leave()
  expect builder.finish() fails :unmatched_close(2)
  expect parse("()()") fails :second_root(2)
}

test "line ends, form feeds and tabs are whitespace, but a vertical tab isn't" {
  expect parse("(\r\n(\u{c})\t)").parentheses() == "(())"
  expect parse("(\u{b})") fails :bad_character(1)
}

fn why_refused(text: Str) -> Text {
  _ = parse(text) catch why { return "{why}" }
  "it isn't"
}

test "a bad character is reported ahead of an earlier imbalance" {
  expect why_refused(")x") == "byte 1 isn't a parenthesis or whitespace"
}

test "an imbalance's position counts only parentheses" {
  expect why_refused("( ) )") == "parenthesis 2 has nothing to close"
  expect why_refused("( ) (") == "parenthesis 2 opens a second root"
}

test "text that's cut short anywhere is refused" {
  expect parse(example[..each(1..example.size)]) fails :unclosed(_)
}

test "a node that can't be in this tree is a panic, and not an answer" {
  sim.allow_panics(2)
  (tree, other) = (parse("(())"), parse(example))

  // One is at a close in the small tree, and one is past its end.
  stranger = other.node(each(2, 8))
  expect tasks.isolated(() => tree.clade_size(stranger)) fails _
  expect tasks.isolated(() => tree.common_ancestor(tree.root(), stranger)) fails _
}

test "a node can be used with a copy of its tree" {
  tree = parse_newick("((human:6,chimp:6)apes:84,whale:90)mammals;").tree
  (apes, copies) = (tree.node(1), List.filled(2, tree))
  expect copies.all(other => other.clade_size(apes) == 2 and other.species_range(apes) == (0, 2))
}

test "a number that's out of range is a panic, except for a child that's past the last" {
  sim.allow_panics(3)
  tree = parse("(()())")
  expect tree.node(2) == tree.species(1) and tree.child(tree.root(), 2) is none
  expect tasks.isolated(() => tree.node(tree.node_count())) fails _
  expect tasks.isolated(() => tree.species(tree.species_count())) fails _
  expect tasks.isolated(() => tree.child(tree.root(), tree.species_count() - 3)) fails _
}

test "a made-up tree of no species, or of over 2^52, is a panic" {
  sim.allow_panics(1)
  species = each(0, (1 << 52) + 1)
  expect tasks.isolated(() => sample(species)) fails _
}

test "the smallest made-up trees" {
  seed = each(0, -1, 7)
  expect sample(1, seed).parentheses() == "()" and sample(2, seed).parentheses() == "(()())"
  expect sample(6, -1).parentheses() == "(((()())())(()(()())))"
}

test "a seed decides the made-up tree" {
  expect sample(100, 7).save() == sample(100, 7).save()
  expect sample(100, 7).save() != sample(100, 8).save()
}
