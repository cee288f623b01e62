// Times a caller's whole job: it makes a tree of two million species in each of three ways, saves
// it, and then again and again loads it and asks a million mixed queries. Two more rounds ask the
// same of a chain and a star.
//
// Totals of the answers go to standard output, so that two builds can be compared. The times go to
// standard error, and leave out the drawing of the queries.

import lifetree { Builder, Node, Tree }
import random { Rng }

import /tests/building

const species_count = 2_000_000
const extreme_node_count = 4_000_000
const rounds = 20
const query_count = 1_000_000

type Kind =
  | relate
  | parent
  | first_child
  | last_child
  | child
  | next_sibling
  | previous_sibling
  | clade_size
  | species_range
  | depth
  | height
  | child_count

const moves: [Kind; 6] = [
  :parent,
  :first_child,
  :last_child,
  :child,
  :next_sibling,
  :previous_sibling,
]

const counts: [Kind; 2] = [:clade_size, :species_range]
const measures: [Kind; 3] = [:depth, :height, :child_count]

// For `relate` both numbers are species. Otherwise `subject` is a node, and `other` a child's
// number.
type Query { kind: Kind, subject: u32, other: u32 }

type Stopwatch { totals: Map<Text, Duration> = Map() }

fn main() {
  var watch = Stopwatch {}, rng = random.new(1)
  made_up = watch.time("sample", () => lifetree.sample(species_count))
  text = watch.time("parentheses", () => made_up.parentheses())
  parsed = watch.time("parse", () => lifetree.parse(text))
  built = watch.time("builder", () => building.by_steps(text))
  saved = watch.time("save", () => built.save())
  Console.print("{parsed.node_count()} nodes, saved in {saved.size} bytes")

  for _ in 0..rounds {
    tree = watch.time("load", () => lifetree.load(saved))
    run_round("queries", tree, edit rng, edit watch)
  }

  chain = watch.time("builder", () => build_broom(extreme_node_count, 0))
  run_round("on a chain", chain, edit rng, edit watch)
  star = watch.time("builder", () => build_broom(1, extreme_node_count - 1))
  run_round("on a star", star, edit rng, edit watch)

  watch.report()
  Log.line("{(F64(8 * built.memory_size()) / F64(built.node_count())).to_fixed(3)} bits per node")
}

// Makes a chain of `length` nodes, whose last has `width` children.
fn build_broom(length: Size, width: Size) -> Tree {
  var builder = Builder.new()
  for _ in 0..length { builder.enter() }
  for _ in 0..width {
    builder.enter()
    builder.leave()
  }

  for _ in 0..length { builder.leave() }
  builder.finish()
}

fn run_round(name: Str, tree: Tree, edit rng: Rng, edit watch: Stopwatch) {
  queries = List.filled_by(query_count, _ => draw_query(tree, edit rng))
  total = watch.time(name, () => queries.sum(query => answer(tree, query)))
  Console.print("{name}: {total}")
}

fn draw_query(tree: Tree, edit rng: Rng) -> Query {
  kind = match rng.below(100) {
    0..=49 => return draw_pair(tree.species_count(), edit rng)
    50..=79 => moves[rng.below(moves.size)]
    80..=94 => counts[rng.below(counts.size)]
    else => measures[rng.below(measures.size)]
  }

  node = if rng.chance(0.5) { rng.below(tree.node_count()) } else { draw_clade(tree, edit rng) }
  children = if kind is :child { tree.child_count(tree.node(node)) } else { 0 }
  Query { kind, subject: u32(node), other: u32(rng.below(max(children, 1))) }
}

// Half of the pairs are from anywhere, and half are from 1 to 65,536 species apart.
fn draw_pair(species: Size, edit rng: Rng) -> Query {
  a = rng.below(species)
  distance = if rng.chance(0.5) { rng.below(species) } else { draw_distance(16, edit rng) }
  Query { kind: :relate, subject: u32(a), other: u32((a + distance) % species) }
}

// Most nodes are small. The ancestors of species at every distance come in all sizes.
fn draw_clade(tree: Tree, edit rng: Rng) -> Size {
  a = rng.below(tree.species_count())
  b = (a + draw_distance(21, edit rng)) % tree.species_count()
  tree.node_number(tree.common_ancestor(tree.species(a), tree.species(b)))
}

// Returns a number of up to `bits` bits, where each width is equally likely.
fn draw_distance(bits: Size, edit rng: Rng) -> Size {
  scale = 1 << rng.below(bits)
  scale + rng.below(scale)
}

fn answer(tree: Tree, query: Query) -> Int {
  if query.kind is :relate {
    ancestor = tree.common_ancestor(tree.species(query.subject), tree.species(query.other))
    return tree.node_number(ancestor) + tree.clade_size(ancestor)
  }

  node = tree.node(query.subject)
  match query.kind {
    :parent => number_of(tree, tree.parent(node))
    :first_child => number_of(tree, tree.first_child(node))
    :last_child => number_of(tree, tree.last_child(node))
    :child => number_of(tree, tree.child(node, query.other))
    :next_sibling => number_of(tree, tree.next_sibling(node))
    :previous_sibling => number_of(tree, tree.previous_sibling(node))
    :relate | :clade_size => tree.clade_size(node)
    :species_range => {
      (first, end) = tree.species_range(node)
      first + 2 * end
    }
    :depth => tree.depth(node)
    :height => tree.height(node)
    :child_count => tree.child_count(node)
  }
}

fn number_of(tree: Tree, node: Node?) -> Int {
  if node is some(found) { tree.node_number(found) } else { -1 }
}

fn Stopwatch.time<T: Owned, E>(edit self, name: Str, work: fn() -> T fails E) -> T fails E {
  start = Clock.monotonic()
  made = work()
  @totals.get_or_insert(name, 0s) += Clock.monotonic() - start
  made
}

fn Stopwatch.report(self) {
  var all = 0s
  for name, total in @totals {
    Log.line("{name} {total}")
    all += total
  }

  Log.line("in all {all}")
}
