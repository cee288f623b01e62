// Writes and reads Newick at full size: on a made-up tree of two million species, a chain of four
// million nodes and a star of two million species.

import lifetree { Tree }
import random

import /tests/checks { Broken, check_time, timed }
import /tests/shapes

const clade_count = 100_000

fn main() {
  check("made up", lifetree.sample(2_000_000))
  check("chain", lifetree.parse(shapes.text_of(:chain, 4_000_000)))
  check("star", lifetree.parse(shapes.text_of(:star, 2_000_001)))
}

fn check(name: Str, tree: Tree) {
  Console.print("{name}:")
  labels = List.filled_by(tree.node_count(), number => "Taxon {number}".into_bytes())
  lengths = List<Text?>.filled_by(tree.node_count(), number => "{number}.5")

  text = in_time("writing", () => tree.newick(tree.root(), labels, lengths))
  check_reading(text, tree, labels, lengths)
  in_time("writing {clade_count.with_commas()} species", () => write_species(tree, labels, lengths))

  Console.print("{name}, after a byte order mark:")
  check_reading(concat(["\u{feff}", text]), tree, labels, lengths)
}

fn check_reading(text: [u8], tree: Tree, labels: [List<u8>], lengths: [Text?]) {
  found = in_time("reading {text.size.with_commas()} bytes", () => lifetree.parse_newick(text))
  if found.labels != labels { fail Broken { why: "the labels changed" } }
  if found.lengths != lengths { fail Broken { why: "the lengths changed" } }
  check_is_same(found.tree, tree)
  check_is_same(in_time("reading the shape", () => lifetree.parse_newick_shape(text)), tree)
}

fn check_is_same(found: Tree, original: Tree) {
  if found.save() != original.save() { fail Broken { why: "the shape changed" } }
  memory = found.memory_size()
  if memory != original.memory_size() or 8 * memory >= 3 * found.node_count() {
    fail Broken { why: "the tree takes too much memory" }
  }
}

fn write_species(tree: Tree, labels: [List<u8>], lengths: [Text?]) {
  var rng = random.new(1)
  for _ in 0..clade_count {
    species = tree.species(rng.below(tree.species_count()))
    number = tree.node_number(species)
    if tree.newick(species, labels, lengths) != "'Taxon {number}':{number}.5;" {
      fail Broken { why: "node {number} is written wrongly" }
    }
  }
}

fn in_time<T, E>(job: Str, work: fn() -> T fails E) -> T {
  (answer, elapsed) = timed(work)
  Console.print("  {job}: {elapsed}")
  check_time(job, elapsed)
  answer
}
