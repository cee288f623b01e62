// Asks how some familiar species are related, and then tries a tree of two million.

import lifetree { Tree }

// The package keeps only the shape. Names stay in the caller's lists, at each node's number.
const shape = "((((()())())(()()))(()()))"

const names: List<Text> = [
  "jawed vertebrates", "amniotes", "mammals", "apes", "human", "chimpanzee", "blue whale",
  "reptiles", "crocodile", "robin", "ray-finned fishes", "salmon", "seahorse",
]

fn main() {
  tree = lifetree.parse(shape)
  for number, name in names {
    Console.print("  ".repeat(tree.depth(tree.node(number))) + name)
  }

  Console.print("")
  describe_relation(tree, "human", "blue whale")
  describe_relation(tree, "robin", "crocodile")
  describe_relation(tree, "chimpanzee", "seahorse")

  saved = lifetree.sample(2_000_000).save()
  large = lifetree.load(saved)
  bits_per_node = F64(8 * large.memory_size()) / F64(large.node_count())
  Console.print("\nA made-up tree of {large.species_count().with_commas()} species:")
  Console.print("  {large.node_count().with_commas()} nodes, {large.height(large.root())} deep")
  Console.print(
    "  {large.memory_size().with_commas()} bytes in memory, or {bits_per_node.to_fixed(2)} bits per node"
  )
  Console.print("  {saved.size.with_commas()} bytes when saved")

  ancestor = large.common_ancestor(large.species(1_000_000), large.species(1_001_000))
  clade_size = large.clade_size(ancestor).with_commas()
  Console.print("  species 1,000,000 and 1,001,000 meet in a clade of {clade_size}")
}

fn describe_relation(tree: Tree, a: Str, b: Str) {
  ancestor = tree.common_ancestor(tree.node(number_of(a)), tree.node(number_of(b)))
  clade = names[tree.node_number(ancestor)]
  Console.print("{a} and {b} meet at the {clade}, with {tree.clade_size(ancestor)} species here")
}

fn number_of(name: Str) -> Size {
  names.find_where(each_name => each_name == name) else panic("{name} isn't in the demo's tree")
}
