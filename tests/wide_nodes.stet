// Times the children of one node that's a few blocks wide, in a tree of two million species. Such a
// node is the slowest to ask about, and queries at random places would seldom meet it.

import lifetree

import /tests/checks { Broken, check_time, timed }

const query_count = 1_000_000
const batch_size = 5000

fn main() {
  for width in [4000, 8000, 12_000, 16_000] { check("{width} species", "()".repeat(width)) }

  mixed = "()".repeat(1950) + (deep_clade(2048) + "()".repeat(1868)).repeat(5)
  check("species and deep clades", mixed)
  check("deep clades", deep_clade(4096).repeat(16))
}

// It's about as deep as the shallow index allows.
fn deep_clade(species: Size) -> Text { "(".repeat(180) + "()".repeat(species) + ")".repeat(180) }

// The node opens just after a block's edge, so it has nearly all of its first block.
fn check(name: Str, children: Str) {
  tree = lifetree.parse("(" + "()".repeat(2048) + "({children})" + "()".repeat(2_000_000) + ")")
  nodes = List.filled(batch_size, tree.node(2049))
  (count, last) = (tree.child_count(nodes[0]), tree.last_child(nodes[0]))
  time("{name}, child_count", () => nodes.all(node => tree.child_count(node) == count))
  time("{name}, child", () => nodes.all(node => tree.child(node, count - 1) == last))
}

// It goes by the quickest batch, since the other tests may be using the processor.
fn time(name: Str, is_batch_right: fn() -> Bool) {
  var quickest = forever
  for _ in 0..20 {
    (is_right, elapsed) = timed(is_batch_right)
    if not is_right { fail Broken { why: "{name} gave a wrong answer" } }
    quickest = min(quickest, elapsed)
  }

  total = quickest * (query_count / batch_size)
  Console.print("{name}: {total} for a million")
  check_time(name, total)
}
