// An ordinary tree of records, which says what the right answers are. It uses nothing of the
// package's, and refers to nodes by their numbers in preorder.

// All that can be asked about one node.
pub data Facts {
  depth: Int,
  parent: Int?,
  first_child: Int?,
  last_child: Int?,
  previous_sibling: Int?,
  next_sibling: Int?,
}

pub data PlainNode { parent: Int?, place: Int, depth: Int, children: List<Int> = [] }
pub data PlainTree { nodes: List<PlainNode> }

// The text has to be a tree.
pub fn PlainTree.new(text: Str) -> PlainTree {
  var nodes = List<PlainNode>(), path = List<Int>()
  for byte in text.bytes {
    if byte == ')' {
      _ = path.pop()
      continue
    }

    number = nodes.size
    var node = PlainNode { parent: path.last(), place: 0, depth: path.size }
    if node.parent is some(parent) {
      node.place = nodes[parent].children.size
      nodes[parent].children.push(number)
    }

    nodes.push(node)
    path.push(number)
  }

  PlainTree { nodes }
}

pub fn PlainTree.facts(self, number: Int) -> Facts {
  node = @nodes[number]
  Facts {
    depth: node.depth,
    parent: node.parent,
    first_child: node.children.first(),
    last_child: node.children.last(),
    previous_sibling: @sibling(node, -1),
    next_sibling: @sibling(node, 1),
  }
}

fn PlainTree.sibling(self, node: PlainNode, step: Int) -> Int? {
  @nodes[try node.parent].children.get(node.place + step)
}
