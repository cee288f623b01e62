// Times each kind of query on a made-up tree of two million species, at random places in it.

import lifetree
import random

const query_count = 1_000_000

fn main() {
  tree = timed("sample", () => lifetree.sample(2_000_000))
  bytes = timed("save", () => tree.save())
  _ = timed("load", () => lifetree.load(bytes))

  var rng = random.new(1)
  node_numbers = List.filled_by(query_count, _ => rng.below(tree.node_count()))
  species_numbers = List.filled_by(query_count + 1, _ => rng.below(tree.species_count()))
  nodes = node_numbers.map(number => tree.node(number))
  species = species_numbers.map(number => tree.species(number))

  // Most nodes are small. The ancestors of species that are near each other come in all sizes.
  clades = List.filled_by(query_count, i => {
    other = (species_numbers[i] + (1 << rng.below(21))) % tree.species_count()
    tree.common_ancestor(species[i], tree.species(other))
  })

  time_query("node", i => tree.node(node_numbers[i]) == tree.root())
  time_query("species", i => tree.species(species_numbers[i]) == tree.root())
  time_query("parent", i => tree.parent(nodes[i]) == tree.root())
  time_query("next_sibling", i => tree.next_sibling(nodes[i]) is none)
  time_query(
    "common_ancestor",
    i => tree.common_ancestor(species[i], species[i + 1]) == tree.root(),
  )
  time_query("clade_size", i => tree.clade_size(clades[i]) > 1000)
  time_query("child_count", i => tree.child_count(clades[i]) > 2)
  time_query("child", i => tree.child(clades[i], 2) is none)
  time_query("height", i => tree.height(clades[i]) > 20)
}

fn timed<T: Owned, E>(name: Str, work: fn() -> T fails E) -> T fails E {
  start = Clock.monotonic()
  answer = work()
  Console.print("{name.pad_end(16)} {Clock.monotonic() - start}")
  answer
}

// Printing how many answers passed a test keeps the work from being optimized away.
inline fn time_query(name: Str, passes: fn(Int) -> Bool) {
  start = Clock.monotonic()
  var passed = 0
  for i in 0..query_count { passed += Int(passes(i)) }
  nanoseconds = 1000 * (Clock.monotonic() - start).micros() / query_count
  Console.print("{name.pad_end(16)} {nanoseconds} ns ({passed})")
}
