// Rules that tie the calls to each other. Each query's own claim is in terms of core/model.stet, so
// these are what would notice a slip in that model.

part of lifetree

pub proof fn every_tree_is_balanced(tree: Tree) {
  claim model.is_balanced(tree.shape())

  model.tree_is_balanced_text(tree.words, tree.size)
}

pub proof fn saving_and_loading_keeps_the_shape(tree: Tree) {
  claim load(tree.save()) succeeds
  claim load(tree.save()).shape() == tree.shape()

  every_tree_is_balanced(tree)
}

pub proof fn writing_and_parsing_keeps_the_shape(tree: Tree) {
  spec text = tree.parentheses().bytes

  claim parse(text) succeeds
  claim parse(text).shape() == tree.shape()

  every_tree_is_balanced(tree)
  prove parens.without_spaces(text) == text
}

pub proof fn text_that_is_cut_short_is_refused(tree: Tree, end: Size) {
  spec text = tree.parentheses().bytes

  claim if end < text.size { parse(text[..end]) fails _ }

  every_tree_is_balanced(tree)
}

pub proof fn a_saved_tree_that_is_cut_short_is_refused(tree: Tree, end: Size) {
  spec bytes = tree.save()

  claim if end < bytes.size { load(bytes[..end]) fails _ }

  if end < bytes.size { saved.no_part_is_intact(bytes, end) }
}

pub proof fn a_node_is_found_by_its_number(tree: Tree, node: Node) {
  require tree.has(node)
  claim tree.node_number(node) < tree.node_count()
  claim tree.node(tree.node_number(node)) == node

  model.node(tree.words, node.start())
  model.in_tree(tree.words, tree.size, 0)
  model.opens_and_depth(tree.words, tree.size)
  model.open_is_counted(tree.words, node.start(), tree.size)
  spec found = tree.node(tree.node_number(node))
  model.open_is_counted(tree.words, node.start(), found.start())
  model.open_is_counted(tree.words, found.start(), node.start())
}

pub proof fn each_species_has_a_number_of_its_own(tree: Tree, node: Node, other: Node) {
  require tree.has(node), tree.has(other)
  claim if tree.species_number(node) is some(number) {
    number < tree.species_count() and (tree.species_number(other) == number) == (other == node)
  }

  model.node(tree.words, node.start())
  model.leaf_step(tree.words, node.start())
  model.leaf_step(tree.words, other.start())
  model.leaves_grow(tree.words, node.start() + 1, tree.size)
  model.leaves_grow(tree.words, other.start() + 1, node.start())
}

pub proof fn a_child_is_one_step_below_its_parent(tree: Tree, node: Node, number: Size) {
  require tree.has(node)
  claim (tree.child(node, number) is not none) == (number < tree.child_count(node))
  claim if tree.child(node, number) is some(child) {
    tree.parent(child) == node and tree.depth(child) == tree.depth(node) + 1
  }

  if tree.child(node, number) is some(child) {
    model.node(tree.words, child.start())
    model.parent_of(tree.words, child.start())
    model.child_is_counted(tree.words, node.start(), child.start(), tree.size)
  }
}

// So a node is at or below just the ones that following its parents leads to.
pub proof fn ancestors_are_parents_of_parents(tree: Tree, node: Node, other: Node) {
  require tree.has(node)
  claim tree.is_at_or_below(node, other)
    == (node == other or (tree.parent(node) is some(parent) and tree.is_at_or_below(parent, other)))

  model.node(tree.words, node.start())
  model.parent_of(tree.words, node.start())
  if tree.is_at_or_below(node, other) and node != other {
    model.inside(tree.words, other.start(), node.start())
  }

  if tree.parent(node) is some(parent) and parent != other and tree.is_at_or_below(parent, other) {
    model.inside(tree.words, other.start(), parent.start())
  }
}

pub proof fn a_species_is_a_node_with_no_children(tree: Tree, node: Node) {
  require tree.has(node)
  claim tree.is_species(node) == (tree.child_count(node) == 0)

  model.node(tree.words, node.start())
  model.children_by_depth(tree.words, node.start(), tree.size)
  model.child_is_counted(tree.words, node.start(), node.start() + 1, tree.size)
}

pub proof fn a_clade_has_just_the_species_below_it(tree: Tree, node: Node, species: Node) {
  spec (first, end) = (tree.species_range(node).0, tree.species_range(node).1)

  require tree.has(node), tree.has(species)

  claim if tree.species_number(species) is some(number) {
    tree.is_at_or_below(species, node) == (first <= number < end)
  }

  claim tree.clade_size(node) == end - first

  spec leaf = species.start()
  spec after = model.end_of(tree.words, node.start())
  model.leaves_grow(tree.words, leaf + 1, node.start())
  model.leaves_grow(tree.words, leaf + 1, after)
}

pub proof fn a_height_reaches_the_deepest_node_below(tree: Tree, node: Node, other: Node) {
  spec furthest = tree.depth(node) + tree.height(node)

  require tree.has(node)

  claim if tree.is_at_or_below(other, node) { tree.depth(other) <= furthest }
  claim any start in 0..tree.size {
    model.contains(tree.words, node.start(), start) and model.depth(tree.words, start) == furthest
  }

  spec end = model.end_of(tree.words, node.start())
  model.node(tree.words, node.start())
  spec deepest = model.high_spot(tree.words, node.start(), end) - 1
  model.highest_above(tree.words, node.start(), end, deepest)
  if tree.is_at_or_below(other, node) {
    model.highest_above(tree.words, node.start(), end, other.start() + 1)
  }
}

pub proof fn written_newick_reads_back(
  tree: Tree,
  node: Node,
  labels: [List<u8>]?,
  lengths: [Text?]?,
  text: [u8],
) {
  spec first = model.opens(tree.words, node.start())

  require tree.newick(node, labels, lengths) returns written and written == text

  claim parse_newick(text) succeeds
  claim if parse_newick(text) returns found {
    found.tree.shape() == tree.clade_shape(node)
      and found.labels.size == found.tree.shape().count_of('(')
      and found.lengths.size == found.labels.size
      and every number in 0..found.labels.size {
        found.labels[number] == newick_model.label_at(labels, first + number)
          and found.lengths[number] == newick_model.length_at(lengths, first + number)
      }
  }

  newick_model.shape_so_far(text)
}

pub proof fn the_clade_at_the_root_is_the_whole_tree(tree: Tree) {
  claim tree.clade_shape(tree.root()) == tree.shape()

  model.node(tree.words, 0)
  model.in_tree(tree.words, tree.size, model.end_of(tree.words, 0))
}

pub proof fn unbalanced_newick_is_refused(text: [u8], end: Size) {
  require end <= text.size
  require newick_model.unclosed(text) != 0 or newick_model.unclosed(text[..end]) < 0
  claim parse_newick(text) fails _
  claim parse_newick_shape(text) fails _

  newick_model.unmarked_beginning(text, end)
  newick_model.unmarked_counts(text)
  newick_model.unmarked_counts(text[..end])
  newick_model.punctuation(newick_model.unmarked(text))
  newick_model.punctuation(newick_model.unmarked(text[..end]))
}

pub proof fn newick_that_is_cut_short_is_refused(text: [u8], end: Size) {
  require parse_newick_shape(text) returns _
  require end <= text.size and newick_model.plain_count(text[..end], ';') == 0
  claim parse_newick(text[..end]) fails :cut_short
  claim parse_newick_shape(text[..end]) fails :cut_short

  newick_model.unmarked_beginning(text, end)
  newick_model.unmarked_counts(text[..end])
  newick_model.punctuation(newick_model.unmarked(text[..end]))
}

pub proof fn a_mark_changes_nothing_that_is_read(text: [u8], marked: [u8]) {
  require not newick_model.is_marked(text), marked == [0xEF, 0xBB, 0xBF] + text

  claim if parse_newick(text) returns plain {
    parse_newick(marked) returns found
      and found.tree.shape() == plain.tree.shape()
      and found.labels == plain.labels
      and found.lengths == plain.lengths
  }

  claim if parse_newick_shape(text) returns plain {
    parse_newick_shape(marked) returns found and found.shape() == plain.shape()
  }

  prove newick_model.unmarked(marked) == text
}

pub proof fn a_mark_only_moves_a_refusal_by_three(text: [u8], marked: [u8]) {
  require not newick_model.is_marked(text), marked == [0xEF, 0xBB, 0xBF] + text

  claim if parse_newick(text) fails :cut_short { parse_newick(marked) fails :cut_short }
  claim if parse_newick(text) fails :unexpected_byte(offset) {
    parse_newick(marked) fails :unexpected_byte(moved) and moved == offset + 3
  }

  claim if parse_newick_shape(text) fails :cut_short { parse_newick_shape(marked) fails :cut_short }
  claim if parse_newick_shape(text) fails :unexpected_byte(offset) {
    parse_newick_shape(marked) fails :unexpected_byte(moved) and moved == offset + 3
  }

  if parse_newick(text) fails :unexpected_byte(offset)
      and parse_newick(marked) fails :unexpected_byte(moved) {
    newick_model.goes_wrong_once(text, offset, moved - 3)
  }
}
