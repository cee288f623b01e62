// An ordinary tree of records, which says what the right answers are. It uses nothing of the
// package's, and refers to nodes by their numbers in preorder.

// All that can be asked about one node.
pub data Facts {
  depth: Int,
  height: Int,
  parent: Int?,
  child_count: Int,
  first_child: Int?,
  last_child: Int?,
  previous_sibling: Int?,
  next_sibling: Int?,
  is_species: Bool,
  species_number: Int?,
  clade_size: Int,
  species_range: (Int, Int),
}

pub data PlainNode {
  parent: Int?,
  place: Int,  // Among its parent's children.
  depth: Int,
  children: List<Int> = [],
  clade_size: Int = 0,
  height: Int = 0,
}

pub data PlainTree { nodes: List<PlainNode>, species: List<Int> }

// The text has to be a tree.
pub fn PlainTree.new(text: Str) -> PlainTree {
  var nodes = List<PlainNode>(), path = List<Int>()
  for byte in text.bytes {
    if byte == ')' {
      _ = path.pop()
      continue
    }

    number = nodes.size
    var node = PlainNode { parent: path.last(), place: 0, depth: path.size }
    if node.parent is some(parent) {
      node.place = nodes[parent].children.size
      nodes[parent].children.push(number)
    }

    nodes.push(node)
    path.push(number)
  }

  // A child comes after its parent, so going backward finishes each child first.
  var species = List<Int>()
  for number in reverse 0..nodes.size {
    if nodes[number].children.is_empty() {
      nodes[number].clade_size = 1
      species.push(number)
    }

    if nodes[number].parent is some(parent) {
      nodes[parent].clade_size += nodes[number].clade_size
      nodes[parent].height = max(nodes[parent].height, nodes[number].height + 1)
    }
  }

  PlainTree { nodes, species: species.reversed() }
}

pub fn PlainTree.facts(self, number: Int) -> Facts {
  node = @nodes[number]
  earlier_species = @species.partition_point(species => species < number)
  Facts {
    depth: node.depth,
    height: node.height,
    parent: node.parent,
    child_count: node.children.size,
    first_child: node.children.first(),
    last_child: node.children.last(),
    previous_sibling: @sibling(node, -1),
    next_sibling: @sibling(node, 1),
    is_species: node.children.is_empty(),
    species_number: if node.children.is_empty() { earlier_species } else { none },
    clade_size: node.clade_size,
    species_range: (earlier_species, earlier_species + node.clade_size),
  }
}

fn PlainTree.sibling(self, node: PlainNode, step: Int) -> Int? {
  @nodes[try node.parent].children.get(node.place + step)
}

pub fn PlainTree.common_ancestor(self, a: Int, b: Int) -> Int {
  var deeper = a, other = b
  while deeper != other {
    if @nodes[deeper].depth < @nodes[other].depth { (deeper, other) = (other, deeper) }
    deeper = @nodes[deeper].parent else panic("of two nodes, the root is never the deeper")
  }

  deeper
}

// Returns the depth at each position of the text, and at its end.
pub fn depths(text: Str) -> List<Int> {
  var all: List<Int> = [0]
  for position, byte in text.bytes {
    all.push(all[position] + if byte == '(' { 1 } else { -1 })
  }

  all
}
