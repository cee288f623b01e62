# lifetree
This package is for programs that need a whole tree of life, or any other huge tree, in very little memory. It stores the tree's shape in about 2.9 bits per node. Without unpacking anything, you can move to a parent, a child or a sibling, find the most recent common ancestor of two species, and count the species in a clade. Two million species take 1.4 MB, and a query takes some tens of nanoseconds.

## A first program
Make a project, and add this folder to it:

```sh
stet new relatives tool empty
cd relatives
stet add PATH/TO/THIS/FOLDER trees/lifetree
```

Then replace src/main.stet with this program. Its tree is written as parentheses, in which each pair is a node, and holds that node's children.

```stet
import trees/lifetree

fn main() {
  // The package keeps only the shape. Names go in your own list, at each species' number.
  names = ["human", "chimpanzee", "blue whale", "robin"]
  tree = lifetree.parse("(((()())())())")

  mammals = tree.common_ancestor(tree.species(0), tree.species(2))
  Console.print("{tree.clade_size(mammals)} species")  // 3 species

  (first, end) = tree.species_range(mammals)
  Console.print(names[first..end].join(", "))  // human, chimpanzee, blue whale

  loaded = lifetree.load(tree.save())
  Console.print(loaded.parentheses())  // (((()())())())
}
```

Run it with `stet build && tmp/main`, and it prints the three lines that are in its comments. Adding the package and building with it for the first time takes about two minutes on four cores, and later builds are quicker.

demo/main.stet is a longer example. In this folder, build and run it with `stet build demo/main.stet -o tmp/demo && tmp/demo`.

## Newick
Newick is the usual text format for trees of species. Reading it gives you the tree, and apart from that, each node's label and length by node number.

```stet
import trees/lifetree

fn main() {
  text = "((human:6,chimp:6)apes:84,whale:90)mammals;"
  lifetree.Newick { tree, labels, lengths } = lifetree.parse_newick(text)

  human = labels.find_where(label => label == "human") else panic("no human")
  chimp = labels.find_where(label => label == "chimp") else panic("no chimp")
  apes = tree.common_ancestor(tree.node(human), tree.node(chimp))
  Console.print(labels[tree.node_number(apes)].utf8_lossy())  // apes

  clade = tree.newick(apes, labels, lengths)
  Console.print(clade.utf8_lossy())  // (human:6,chimp:6)apes:84;
}
```

Finding a species by name, as `find_where` does here, scans the labels, so it takes far longer than a query on a large tree. If you have many names to find, put them in a `Map` from label to node number first.

Reading `clade` back makes a new tree, with its own nodes and numbers. Don't ask that tree about `apes`, or any other node of the first one: it may answer about some other node, with no warning.

- **A label** is a `List<u8>`, since it may hold any bytes, and is empty if the node has none. Make your own from texts with `names.map(name => copy name.bytes)`.
- **A length** is a `Text?`, as it was written.
- **`parse_newick_shape`** reads the same texts, and spends no memory on labels and lengths. Both readers fail with a `NewickRefusal`, which is `:unexpected_byte(offset)` or `:cut_short`.
- **A byte order mark** (EF BB BF) at the very start of a text is skipped by both readers, though a refusal's offset still counts it. Writing adds none, and quotes a label that would begin the text with those bytes, so that it reads back whole. Anywhere else, such a label needs no quotes.
- **`tree.newick(node, labels, lengths)`** writes a clade, or at `tree.root()` the whole tree. Either list can be left out, as in `tree.newick(node, lengths: lengths)`. It fails with a `WriteRefusal` unless each list has an item for every node of the whole tree, and the clade's lengths are decimal numbers.

Two limits matter when you exchange Newick with other programs:
- **An underscore is only an underscore.** A label is kept as it is, and quoted just when it can't be bare, so `('a_b','a b');` is written as `(a_b,'a b');`. By Newick's usual convention a bare underscore means a space, so a tool that follows it sees two species named `a b`. Likewise a bare `Homo_sapiens` keeps its underscore when it's read, so looking for `Homo sapiens` won't find it.
- **Double quotes don't protect a label.** Only single quotes quote, and a double quote is an ordinary byte. So `("Homo_sapiens,Linnaeus",Pan);` is read as three species: `"Homo_sapiens`, `Linnaeus"` and `Pan`. For two, write `('Homo_sapiens,Linnaeus',Pan);`.

NOTES.md has the exact form.

## Calls
A *species* is a node with no children. Nodes are numbered from 0 in the order that they open, and species have a numbering of their own in the same order. Both survive saving and loading.

| To | Call |
|-|-|
| Make a tree from your own | `Builder.new()`, then `enter()` and `leave()` as you walk it depth first, then `finish()` |
| Read or write text | `parse(text)`, `tree.parentheses()` |
| Read or write Newick | `parse_newick(text)`, `parse_newick_shape(text)`, `tree.newick(node, labels, lengths)` |
| Save or load bytes | `tree.save()`, `load(bytes)` |
| Make one up | `sample(species, seed)` |
| Measure it | `node_count()`, `species_count()`, `memory_size()` |
| Get a `Node` | `root()`, `node(number)`, `species(number)` |
| Get its number | `node_number(node)`, `species_number(node)` |
| Move | `parent(node)`, `first_child(node)`, `last_child(node)`, `child(node, number)`, `next_sibling(node)`, `previous_sibling(node)` |
| Find the most recent common ancestor | `common_ancestor(a, b)` |
| Count or list a clade's species | `clade_size(node)`, `species_range(node)` |
| Describe a node | `is_species(node)`, `child_count(node)`, `depth(node)`, `height(node)` |

A move returns none if there's nowhere to go. `finish`, `parse` and `load` fail with a `Refusal` that says what's wrong. Asking `node` or `species` for a number that the tree doesn't have is a panic, and so is asking `child` for a negative one. Use a `Node` only with its own tree, or a copy of that: with another tree it panics or means some other node.

## How it works
Each node is a 1 bit on entering it and a 0 bit on leaving, which makes two bits per node. The other 0.9 is a range min-max index, which summarizes the depths and the number of leaves (core/leaves.stet) over blocks of bits. The saved form is described at the top of core/saved.stet.

The depths are kept in one of two ways, which give the same answers. core/any_index.stet chooses.
- **The shallow index** (core/shallow.stet) is for a tree that's under about 190 deep, where a depth fits in a byte. A small clade is found by comparing the lowest depths of 64 words at once. A clade that has a whole block of 4,096 bits inside it is listed, with its end, parent, size and height. Only `height` needs the highest depth, so this index keeps that for each listed clade, and not for each block.
- **The general index** (core/general.stet) is for a deeper tree, one of over two billion nodes, or one with too many large clades to list in three bits per node and leave room for the allocator. It branches sixteen ways, so a query takes time in the logarithm of the tree's size, however deep or wide the tree is. It's about three times slower.

## Memory
From a million nodes up, you can budget three bits per node of a task's memory limit for a finished tree, the allocator's rounding included. A tree may get a few kilobytes of padding to keep that rounding small (core/budget.stet), and `memory_size` counts neither the rounding nor the padding. The budget has two limits:
- **The size of the whole process isn't promised,** with or without tasks. A process that held about a thousand chains of one to two million nodes took up to 3.14 bits per node of resident memory without tasks, and 3.25 with them. The made-up tree of two million species took 2.93 and 2.96. With tasks, `STET_MEMORY` counts more still: about 3.7 for a chain, and 3.4 for the made-up tree.
- **A copy is covered only when it's made in a new task.** It loses the padding, so in a task that has many small values it can hold tens of kilobytes more. Saving and loading, as in `lifetree.load(tree.save())`, gives a copy that always fits.

## Speed
These times are for two million species, on one core of a shared 2.4 GHz server with AVX-512. With only AVX2, queries take half as long again, and a wide node's children three or four times as long. Time what `stet build` makes, since a development build runs the vector code a lane at a time.

| Call (bench/main.stet) | Time |
|-|-|
| `node`, `species` | 10 to 15 ns |
| `parent`, `next_sibling` | 15 ns |
| `common_ancestor` of any two species | 15 ns |
| `clade_size` | 20 ns |
| `height`, `child`, `child_count` | 40 to 70 ns |
| `load`, `parse` | 2 ms |

bench/workload.stet times a caller's whole job. There a million mixed queries, each from numbers to an answer in numbers, take about 65 ms. They take 85 ms on a chain of four million nodes, and 60 ms on a star.

With a label and a length on every node, two million species make 97 MB of Newick. Writing that takes about 0.3 s, reading it 0.8 s, and reading its shape alone 0.3 s (test/newick_full_size.sh).

**Don't build it as a script if speed matters.** JavaScript, from `stet build --js` or `--lib js`, gives the same answers up to a few hundred times more slowly, and the figures for time and memory don't hold there. Use a native build, or Wasm (`--target wasm32-wasip1` or `--lib wasm`), which takes a few times as long as native.

## What's proved, and what's tested
### Proved
These hold for every input, and for trees of any size and shape, as long as each `Node` is used with its own tree.
- **Every query gives the answer of a plain walk** that reads one parenthesis at a time, whichever index the tree has. That covers the vector code too. The claims are on each call in lifetree.stet, and the walk is core/model.stet.
- **The queries agree with each other** (laws.stet). For example, a child's parent is the node that it came from, a node's ancestors are the ones that its parents lead to, and a clade's range has just the species below it.
- **Just the trees are accepted.** `finish` and `parse` succeed exactly when they're given one balanced tree. So does `load`, which also needs the saved form to be whole, with the right checksum. The tree has the shape that was given. A tree's text or saved form is refused if it's cut short anywhere.
- **A saved tree always loads, with the same shape.** So does one that's written as text and parsed.
- **No input makes `parse`, `finish` or `load` panic or hang.** Nor can `save` or `parentheses`, or any query, unless it's given a number that's out of range (proved.stet).
- **This package always reads back the Newick that it writes,** with the clade's shape, and every label and length unchanged and on its own node (laws.stet). Writing is refused just when a list isn't one for each node, or the clade has a length that the reader wouldn't accept.
- **Newick is refused if its parentheses outside quotes and comments are unbalanced.** A valid text that's cut anywhere before its closing `;` is refused as cut short.
- **Both Newick readers accept the same texts, and give the same shape.** What's proved about queries and memory holds for a tree that either made.
- **A Newick refusal's offset is that of the first byte that the package's grammar rejects,** counted from the very start of the text. If the grammar rejects no byte but the text is unfinished, it's refused as cut short. The readers and their claims share that grammar (core/newick_syntax.stet), so it's only tested that it follows Newick's form.
- **One byte order mark at the very start of Newick changes nothing that's read.** The text gives the same shape, labels and lengths, or the same refusal with an offset that's three more (laws.stet). Any text that doesn't begin with the mark is read from its first byte, and written Newick never begins with one.
- **No text makes either Newick reader panic or hang.** Nor can writing, whatever the labels and lengths.
- **`memory_size` is under three bits per node** for every tree of a million nodes or more, with at least 6,000 bytes to spare. That it matches the items that the tree has on the heap, and that the allocator's rounding fits in what's left, are only tested.

The proofs take it that memory doesn't run out, and that Stet's own libraries meet their claims.

### Only tested
- The plain walk means the same as an ordinary tree of linked nodes. Every query is compared with one on all trees of up to eight nodes, on random ones, and on chains, stars, combs, nested stars and other shapes of up to four million nodes, where it's a sample of the nodes. test/huge.sh checks one shape on each side of 2^32 parentheses, where the index changes.
- `finish`, `parse` and `load` give the right `Refusal` for a bad input, with the right position.
- The Newick grammar is just the form in NOTES.md. So the readers make the right tree of a text that this package wouldn't write, and the byte that they refuse is the first that no valid text could have. They're compared with an ordinary recursive reader (tests/newick.tests).
- Written Newick has no needless quotes, whitespace or comments, and a refusal to write gives the right `WriteRefusal`.
- A tree read from Newick takes the same memory as one from parentheses. Reading the shape alone spends none on labels and lengths, and skipping a byte order mark takes none either.
- Reading or writing Newick takes under five seconds on two million species, a chain and a star. So does reading them after a mark, or writing 100,000 single species.
- A tree fits in three bits per node of a task's memory limit, rounding included. test/memory.sh tries hundreds of shapes of one to eight million nodes, made in each way, in tasks that hold other values too.
- Nodes compare in preorder.
- The checksum notices a flipped bit.
- `sample` has the species that were asked for, and gives the same tree as a plain generator does.
- Queries are fast, and a shallow tree gets the faster index. On two million species and on each of those shapes, a million mixed queries have to take under five seconds, and so do a million of each query that searches, such as `height` or `child` (test/full_size.sh). So do a million about the children of one wide node, without AVX-512 (test/wide_nodes.sh). The slowest take about a second, or two without AVX-512.
- Adding the package brings its claims and laws with it, the two programs above print what they show, and a first build is as quick as NOTES.md asks (slow/first_build.sh, which is run by hand).

### Checked on every call
The call panics if one of these is false.
- The number that's given to `node`, `species` or `sample` is in range, and the one for `child` isn't negative.
- The tree has a node at the position of the `Node` that it's given. A `Node` from another tree can pass that check, and then the answer is about some other node.
- What `sample` made up is one balanced tree.
