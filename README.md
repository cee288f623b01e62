# lifetree
Stores the shape of a huge tree, such as the tree of life, in 2.8 bits per node, and answers questions about it without unpacking anything. Two million species take 1.3 MB, and a query takes about a fifth of a microsecond or less.

Add it with `stet add PATH/TO/THIS/FOLDER trees/lifetree`, and then:

```stet
import trees/lifetree

fn main() {
  // The package keeps only the shape. Names go in your own list, at each species' number.
  names = ["human", "chimpanzee", "blue whale", "robin"]
  tree = lifetree.parse("(((()())())())")

  mammals = tree.common_ancestor(tree.species(0), tree.species(2))
  Console.print("{tree.clade_size(mammals)} species")  // 3 species

  (first, end) = tree.species_range(mammals)
  Console.print(names[first..end].join(", "))  // human, chimpanzee, blue whale

  loaded = lifetree.load(tree.save())
  Console.print(loaded.parentheses())  // (((()())())())
}
```

demo/main.stet is a longer example. Build and run it with `stet build demo/main.stet -o tmp/demo && tmp/demo`.

## Calls
A *species* is a node with no children. Nodes are numbered from 0 in the order that they open, and species have a numbering of their own in the same order. Both survive saving and loading.

| To | Call |
|-|-|
| Make a tree from your own | `Builder.new()`, then `enter()` and `leave()` as you walk it depth first, then `finish()` |
| Read or write text | `parse(text)`, `tree.parentheses()` |
| Save or load bytes | `tree.save()`, `load(bytes)` |
| Make one up | `sample(species, seed)` |
| Measure it | `node_count()`, `species_count()`, `memory_size()` |
| Get a `Node` | `root()`, `node(number)`, `species(number)` |
| Get its number | `node_number(node)`, `species_number(node)` |
| Move | `parent(node)`, `first_child(node)`, `last_child(node)`, `child(node, number)`, `next_sibling(node)`, `previous_sibling(node)` |
| Find the most recent common ancestor | `common_ancestor(a, b)` |
| Count or list a clade's species | `clade_size(node)`, `species_range(node)` |
| Describe a node | `is_species(node)`, `child_count(node)`, `depth(node)`, `height(node)` |

A move returns none if there's nowhere to go. `finish`, `parse` and `load` fail with a `Refusal` that says what's wrong. Asking `node` or `species` for a number that the tree doesn't have is a panic. Use a `Node` only with its own tree, or a copy of that: with another tree it panics or means some other node.

## How it works
Each node is a 1 bit on entering it and a 0 bit on leaving, which makes two bits per node. The other 0.8 is a range min-max index, which keeps the lowest and highest depths (core/index.stet) and the number of leaves (core/leaves.stet) over blocks of bits. It branches sixteen ways, so a query takes time in the logarithm of the tree's size, however deep or wide the tree is. The saved form is described at the top of core/saved.stet.

These times are from bench/main.stet, on two million species and one core of a server with AVX-512.

| Call | Time |
|-|-|
| `parent`, `next_sibling` | 20 ns |
| `node`, `species` | 50 ns |
| `clade_size` | 90 ns |
| `common_ancestor`, `child`, `child_count` | 160 ns |
| `height` | 200 ns |
| `load` | 4 ms |

## What's proved, and what's tested
**Proved:** unpacking the bits from a saved form can't panic, whatever the bytes are, and accepts only input that's exactly as long as its header says. That doesn't cover the rest of `load`, which checks the balance and builds the index. The bits that reach the balance check, from text, a builder or a file, never have stray ones after their end.

**Only tested:**
- Every query agrees with an ordinary tree. That's tried on all trees of up to eight nodes, on random ones, and on chains, stars, combs and other shapes of up to four million nodes, where it's a sample of the nodes.
- Saving and loading keeps the shape. Unbalanced input is refused, and so is a saved tree that's cut short or has a flipped bit.
- Two million species take under three bits per node, and a million mixed queries take under five seconds. So do those other shapes (test/full_size.stet). The queries take about 0.3 s.

**Checked at run time:** the indexes and sums that the compiler couldn't prove safe, which panic instead of reading out of range or wrapping.
