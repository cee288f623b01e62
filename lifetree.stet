// Stores a huge tree's shape as balanced parentheses, and answers queries directly on the bits.
//
//     tree = lifetree.parse("((()())())")
//     tree.parent(tree.node(2)) == tree.node(1)
//
// Nodes are numbered from 0 in preorder, which is the order in which they open. A species is a
// node with no children, and the species have a numbering of their own, in the same order.

pub module

part laws

must only panic explicitly

import ./core/any_index { AnyIndex }
import ./core/budget
import ./core/heap { Footprint }
import ./core/leaves { Leaves }
import ./core/model
import ./core/newick_model
import ./core/newick_reader
import ./core/newick_writer
import ./core/parens { Parens, Writer }
import ./core/refusal
import ./core/sampling
import ./core/saved
import ./core/word { Place }

pub type Refusal = refusal.Refusal
pub type NewickRefusal = refusal.NewickRefusal
pub type WriteRefusal = refusal.WriteRefusal

// An ordered tree with one root, which can't be changed.
pub type Tree {
  size: Size,  // The number of parentheses.
  words: List<u64>,
  leaves: Leaves,
  index: AnyIndex,
}
  claim model.holds_tree(@words, @size)
  claim @leaves.describes(@words)
  claim @index.describes(@words) and model.size_of(@words) == @size
  claim budget.is_compact(@words, @size, @leaves, @index)

// The tree's parentheses, as text.
pub spec fn Tree.shape(self) -> [u8] { model.text(@words, @size) }

// Refers to a node of the tree that it came from, or of a copy of that tree. Given to another tree,
// it panics or refers to some other node. Nodes compare in preorder.
pub type Node { place: Place }

pub Node is Equal, Ordered

// The position of the node's open in the tree's shape.
pub spec fn Node.start(self) -> Int { @place.position() }

pub spec fn Tree.has(self, node: Node) -> Bool { model.is_open(@words, node.start()) }

// The part of the tree's shape from the node's open to its close.
pub spec fn Tree.clade_shape(self, node: Node) -> [u8] { model.clade_text(@words, node.start()) }

pub spec fn Tree.is_parent(self, parent: Node, child: Node) -> Bool {
  model.is_parent(@words, parent.start(), child.start())
}

pub spec fn Tree.is_at_or_below(self, node: Node, ancestor: Node) -> Bool {
  model.contains(@words, ancestor.start(), node.start())
}

spec fn Tree.children(self, parent: Node) -> Int {
  model.children_before(@words, parent.start(), @size)
}

spec fn Tree.elder_siblings(self, parent: Node, child: Node) -> Int {
  model.children_before(@words, parent.start(), child.start())
}

// `found` is the child that has this number, or none if the node has no such child.
spec fn Tree.is_child(self, parent: Node, number: Int, found: Node?) -> Bool {
  child = found else return number < 0 or number >= @children(parent)
  @is_parent(parent, child) and @elder_siblings(parent, child) == number
}

// `found` is the child of the node's parent that's `step` further on. The root has no siblings.
spec fn Tree.is_sibling(self, node: Node, step: Int, found: Node?) -> Bool {
  (node.start() > 0 or found is none) and every parent: Node {
    if @is_parent(parent, node) {
      @is_child(parent, @elder_siblings(parent, node) + step, found)
    }
  }
}

// Takes a tree one step at a time, as a depth-first walk of it enters and leaves each node.
pub type Builder { writer: Writer }

// The steps so far, with "(" for each `enter` and ")" for each `leave`.
pub spec fn Builder.steps(self) -> [u8] { @writer.text() }

pub fn Builder.new() -> Builder {
  claim result.steps() == []

  Builder { writer: Writer.new() }
}

pub fn Builder.enter(edit self) {
  claim @steps() == (old self).steps() + ['(']

  @writer.push(true)
}

pub fn Builder.leave(edit self) {
  claim @steps() == (old self).steps() + [')']

  @writer.push(false)
}

// Fails unless the walk entered one root, and ended by leaving it.
pub fn Builder.finish(take self) -> Tree fails Refusal {
  claim succeeds == model.is_balanced(@steps())
  claim if succeeds { result.shape() == @steps() }
  claim never panics
  claim terminates

  Tree.of(@writer.finish())
}

// Reads text such as "(()())", which is a root with two children. Whitespace is ignored.
pub fn parse(text: [u8]) -> Tree fails Refusal {
  spec shape = parens.without_spaces(text)

  claim succeeds == ((every byte in text { parens.is_allowed(byte) }) and model.is_balanced(shape))
  claim if succeeds { result.shape() == shape }
  claim never panics
  claim terminates

  Tree.of(Parens.parse(text))
}

// What a Newick text holds. The lists have an item for each node, at the node's number.
pub data Newick {
  tree: Tree,
  labels: List<List<u8>>,  // Any bytes. A node with no label has an empty one.
  lengths: List<Text?>,    // As they were written.
}

// Reads text such as "((human:6,chimp:6)apes:84,whale:90)mammals;". A UTF-8 byte order mark
// at its very start is skipped, though a refusal's offset counts it.
pub fn parse_newick(text: [u8]) -> Newick fails NewickRefusal {
  spec body = newick_model.unmarked(text)

  claim succeeds == newick_model.is_valid(body)
  claim (fails :unexpected_byte(_)) == newick_model.has_wrong_byte(body)
  claim if fails :unexpected_byte(offset) { newick_model.goes_wrong_at(text, offset) }
  claim if succeeds { result.tree.shape() == newick_model.reading(body).shape }
  claim if succeeds { newick_model.gives(body, result.labels, result.lengths) }
  claim never panics
  claim terminates

  tree = parse_newick_shape(text)
  proof newick_model.shape_so_far(body)
  (labels, lengths) = newick_reader.labels_and_lengths(text, tree.node_count())
  Newick { tree, labels, lengths }
}

// Reads just the tree from the same texts, and spends no memory on their labels and lengths.
pub fn parse_newick_shape(text: [u8]) -> Tree fails NewickRefusal {
  spec body = newick_model.unmarked(text)

  claim succeeds == newick_model.is_valid(body)
  claim (fails :unexpected_byte(_)) == newick_model.has_wrong_byte(body)
  claim if fails :unexpected_byte(offset) { newick_model.goes_wrong_at(text, offset) }
  claim if succeeds { result.shape() == newick_model.reading(body).shape }
  claim never panics
  claim terminates

  shape = newick_reader.shape_of(text)
  proof newick_model.shape_so_far(body)
  Tree.of(shape) catch _ { panic("the shape of valid Newick is balanced") }
}

// Reads what `save` wrote, and fails if it has been cut short or damaged.
pub fn load(bytes: [u8]) -> Tree fails Refusal {
  claim succeeds == (saved.is_intact(bytes) and model.is_balanced(saved.saved_text(bytes)))
  claim if succeeds { result.shape() == saved.saved_text(bytes) }
  claim never panics
  claim terminates

  Tree.of(saved.decode(bytes))
}

// Makes up a tree with exactly this many species. The same seed gives the same tree.
pub fn sample(species: Size, seed: Int = 0) -> Tree {
  require 0 < species <= sampling.max_species

  Tree.of(sampling.made_up_tree(species, seed)) catch _ { panic("a made-up tree is balanced") }
}

fn Tree.of(take shape: Parens) -> Tree fails Refusal {
  claim succeeds == model.is_balanced(shape.text())
  claim if succeeds { result.shape() == shape.text() }

  shape.check_is_tree()
  size = shape.size
  words = shape.into_padded_words()
  proof model.tree_is_balanced_text(words, size)

  proof model.padded_tree(words, size)
  leaves = Leaves(words)
  var tree = Tree { index: AnyIndex.of(words, size, leaves), size, words, leaves }
  if budget.needs_padding(tree.node_count(), tree.footprint()) { tree.pad_short_lists() }
  tree
}

inline fn Tree.footprint(self) -> Footprint { budget.tree_footprint(@words, @leaves, @index) }

fn Tree.pad_short_lists(edit self) {
  claim identical(self, old self)

  heap.pad(edit @words)
  @leaves.pad_short_lists()
  @index.pad_short_lists()
}

// Returns the shape at two bits per node, with a header and a checksum.
pub fn Tree.save(self) -> List<u8> {
  claim saved.is_intact(result) and saved.saved_text(result) == @shape()
  claim never panics
  claim terminates

  saved.encode(@words, @size)
}

// Returns the text that `parse` reads.
pub fn Tree.parentheses(self) -> Text {
  claim result.bytes == @shape()
  claim never panics
  claim terminates

  parens.text_of(@words, @size)
}

// Returns the Newick of the clade at a node, which is the whole tree at the root. The labels and
// lengths are the whole tree's, by node number, but only the clade's are looked at.
pub fn Tree.newick(
  self,
  node: Node,
  labels: [List<u8>]? = none,
  lengths: [Text?]? = none,
) -> List<u8> fails WriteRefusal {
  spec top = model.opens(@words, node.start())
  spec next = model.opens(@words, model.end_of(@words, node.start()))

  claim succeeds
    == (newick_model.has_size(labels, @node_count())
      and newick_model.has_size(lengths, @node_count())
      and newick_model.are_lengths(lengths, top, next))
  claim if succeeds {
    newick_model.reads_as(result, @clade_shape(node), labels, lengths, top)
  }

  newick_writer.check_counts(labels, lengths, @node_count())
  newick_writer.text_of(@words, @start(node), @end(node), @node_number(node), labels, lengths)
}

// Returns the bytes that the parentheses and their index take, before the allocator's rounding.
pub fn Tree.memory_size(self) -> Size {
  claim @node_count() < 1_000_000 or 8 * (result + 6000) < 3 * @node_count()

  @footprint().bytes
}

pub fn Tree.node_count(self) -> Size {
  claim result == @shape().count_of('(')

  proof model.depth_counts_text(@words, @size, @size)

  @size / 2
}

pub fn Tree.root(self) -> Node {
  claim @has(result) and result.start() == 0

  Node { place: Place.at(0) }
}

// Returns the node that has this number in preorder.
pub inline fn Tree.node(self, number: Size) -> Node {
  require number < @node_count()
  claim @has(result) and model.opens(@words, result.start()) == number

  Node { place: @index.nth_open(@words, number) }
}

pub inline fn Tree.node_number(self, node: Node) -> Size {
  claim result == model.opens(@words, node.start())

  proof model.opens_and_depth(@words, node.start())
  (node.place.position() + @depth(node)) >> 1
}

pub fn Tree.species_count(self) -> Size {
  claim result == model.leaves(@words, @size)

  @leaves.count
}

// Returns the species that has this number, counting from 0 at the left.
pub inline fn Tree.species(self, number: Size) -> Node {
  require number < @species_count()
  claim model.is_leaf(@words, result.start()) and model.leaves(@words, result.start()) == number

  Node { place: @leaves.nth(@words, number) }
}

// Returns none if the node has children.
pub inline fn Tree.species_number(self, node: Node) -> Size? {
  claim (result is not none) == model.is_leaf(@words, node.start())
  claim if result is some(number) { number == model.leaves(@words, node.start()) }

  if @is_species(node) { @leaves.before(@words, node.place) } else { none }
}

pub fn Tree.is_species(self, node: Node) -> Bool {
  claim @has(node) and node.start() + 2 <= @size
  claim result == model.is_leaf(@words, node.start())

  not parens.is_open_at(@words, @start(node).position() + 1)
}

// Returns how many species are at or below the node.
pub inline fn Tree.clade_size(self, node: Node) -> Size {
  claim result == model.clade_size(@words, node.start())

  @index.clade_size(@words, @leaves, @start(node))
}

// Returns `(first, end)`, where the species at or below the node have the numbers `first..end`.
pub inline fn Tree.species_range(self, node: Node) -> (Size, Size) {
  claim result.0 == model.leaves(@words, node.start())
  claim result.1 == model.leaves(@words, model.end_of(@words, node.start()))

  (@leaves.before(@words, @start(node)), @leaves.before(@words, @end(node)))
}

// Returns the number of steps from the root down to the node.
pub inline fn Tree.depth(self, node: Node) -> Size {
  claim result == model.depth(@words, node.start())

  @index.depth(@words, @start(node))
}

// Returns the number of steps from the node down to its furthest species.
pub fn Tree.height(self, node: Node) -> Size {
  claim result == model.height(@words, node.start())

  @index.height(@words, @start(node))
}

pub inline fn Tree.parent(self, node: Node) -> Node? {
  claim (result is none) == (node.start() == 0)
  claim if result is some(parent) { @is_parent(parent, node) }

  start = @start(node)
  if start.position() == 0 { return none }
  proof model.parent_of(@words, node.start())
  Node { place: @index.enclosing(@words, start) }
}

pub fn Tree.first_child(self, node: Node) -> Node? {
  claim @is_child(node, 0, result)

  inside = @start(node).position() + 1
  proof {
    model.node(@words, node.start())
    model.children_by_depth(@words, node.start(), inside)
  }

  @opened_at(inside)
}

pub inline fn Tree.last_child(self, node: Node) -> Node? {
  claim @is_child(node, @children(node) - 1, result)

  spec close = model.end_of(@words, node.start()) - 1
  is_species = @is_species(node)
  proof {
    model.node(@words, node.start())
    model.child_before(@words, node.start(), close)
    model.children_by_depth(@words, node.start(), close)
  }

  if is_species { return none }
  @closed_at(@end(node).position() - 2)
}

pub fn Tree.child_count(self, node: Node) -> Size {
  claim result == @children(node)

  start = @start(node)
  proof model.children_by_depth(@words, node.start(), @size)

  @index.child_count(@words, start)
}

// Returns the child that has this number, counting from 0, or none if there aren't that many. It
// doesn't step through the earlier ones, so it's quick even if there are millions.
pub fn Tree.child(self, node: Node, number: Size) -> Node? {
  claim @is_child(node, number, result)

  found = @index.child(@words, @start(node), number)
  proof model.children_by_depth(@words, node.start(), word.position_of(found) else @size)

  place = try found
  proof model.child_step(@words, node.start(), place.position())
  Node { place }
}

pub inline fn Tree.next_sibling(self, node: Node) -> Node? {
  claim @is_sibling(node, 1, result)

  end = @end(node).position()
  proof {
    model.parent_of(@words, node.start())
    model.child_after(@words, node.start())
  }

  @opened_at(end)
}

pub inline fn Tree.previous_sibling(self, node: Node) -> Node? {
  claim @is_sibling(node, -1, result)

  start = @start(node)
  proof model.parent_of(@words, node.start())
  if start.position() == 0 { return none }
  proof model.child_before(@words, model.enclosing(@words, node.start()), node.start())
  @closed_at(start.position() - 1)
}

// Returns the most recent common ancestor: the deepest node that has both of these at or below it.
pub inline fn Tree.common_ancestor(self, a: Node, b: Node) -> Node {
  claim @is_at_or_below(a, result) and @is_at_or_below(b, result)
  claim every other: Node {
    if @is_at_or_below(a, other) and @is_at_or_below(b, other) { @is_at_or_below(result, other) }
  }

  if @start(a).position() == @start(b).position() { return a }

  spec (left, right) = (min(a.start(), b.start()), max(a.start(), b.start()))
  ancestor = Node { place: @index.common_ancestor(@words, a.place, b.place) }
  proof model.meeting_has_both(@words, left, right)
  prove every other: Node {
    if @is_at_or_below(a, other) and @is_at_or_below(b, other) { @is_at_or_below(ancestor, other) }
  } by {
    model.meeting_is_innermost(@words, left, right, other.start())
  }

  ancestor
}

// Returns the place of the node's open. The padding has no opens, so the size needs no test.
inline fn Tree.start(self, node: Node) -> Place {
  claim @has(node) and result == node.place
  claim node.start() + 2 <= model.end_of(@words, node.start()) <= @size

  place = node.place
  if place.word >= @words.size or (@words[place.word] >> place.offset) & 1 == 0 {
    panic("this node is from another tree")
  }

  proof model.node(@words, node.start())
  place
}

// Returns the place after the node's close.
inline fn Tree.end(self, node: Node) -> Place {
  claim @has(node) and result.position() == model.end_of(@words, node.start()) <= @size

  @index.end(@words, @start(node))
}

inline fn Tree.opened_at(self, position: Size) -> Node? {
  proved require position <= @size

  if parens.is_open_at(@words, position) { Node { place: Place.at(position) } } else { none }
}

inline fn Tree.closed_at(self, position: Size) -> Node? {
  proved require position < @size

  if parens.is_open_at(@words, position) { return none }
  Node { place: @index.enclosing(@words, Place.at(position)) }
}
