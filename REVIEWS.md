# Reviews

## 2027-01-07, at 6b5f850
**No bug found.**

### What I tried
All of it was from a separate project that added the package with `stet add`. The first three, and the query times, ran both with and without AVX-512.
- **Queries,** against an ordinary tree, on 692 new trees: random ones capped around depths 190 and 256, clades that end around a block's edge, and 22 of two to four million nodes. Each was saved and loaded first.
- **Newick,** against a reader and writer made from NOTES.md alone, on 180,000 valid, damaged and cut texts, with byte order marks, quotes, comments and odd bytes. Shapes, labels, lengths, offsets and every written clade agreed.
- **`parse` and `load`,** on 60,000 texts and 30,000 saved forms, including ones that were cut, doubled, damaged or forged with a right checksum. Each was rightly accepted or refused, and `parse`'s positions were right.
- **Time,** by searching those 22 large trees for the slowest single query. It took under 1 µs, or 3 µs without AVX-512. Newick with two million nested forks, a 60 MB label or a 50 MB comment read in under a second.
- **Memory,** as the process's size while it held hundreds of large trees, made in each of the five ways.
- README.md's examples, the demo, and `stet release` of both the package and its caller.

### For the owner to decide
1. **A `Node` from another tree can give a wrong answer with no warning,** as README.md and NOTES.md say. Newick makes that easy to do. In README.md's Newick example, read the written `clade` back as `sub`, and ask `sub.tree` about `apes`. Its `clade_size` is 1 and its label is `human`, where the apes have 2 species. Should a tree notice a stranger's node?
2. **The heap can go just over three bits per node, though `memory_size` doesn't.** Take a root with ten children, each a chain of 188 nodes whose last has 200,000 species. That's two million species and 2,001,881 nodes. `memory_size` gives 2.997 bits per node, but a process that holds a thousand of them grows by 3.01. The tree also goes over the limit that lifetree.tests' heap test sets, by about 3 KB in 750. I don't count it as a bug, since `memory_size` leaves out the allocator's rounding on purpose, and the made-up tree that SPEC.md asks about takes 2.91 either way. Should rule 4 in NOTES.md count that rounding?
