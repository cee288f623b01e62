# Reviews
The owner has settled questions 1 to 5 below. NOTES.md has the rules that came of them.

## 2027-01-07, at 6b5f850
**No bug found.**

### What I tried
All of it was from a separate project that added the package with `stet add`. The first three, and the query times, ran both with and without AVX-512.
- **Queries,** against an ordinary tree, on 692 new trees: random ones capped around depths 190 and 256, clades that end around a block's edge, and 22 of two to four million nodes. Each was saved and loaded first.
- **Newick,** against a reader and writer made from NOTES.md alone, on 180,000 valid, damaged and cut texts, with byte order marks, quotes, comments and odd bytes. Shapes, labels, lengths, offsets and every written clade agreed.
- **`parse` and `load`,** on 60,000 texts and 30,000 saved forms, including ones that were cut, doubled, damaged or forged with a right checksum. Each was rightly accepted or refused, and `parse`'s positions were right.
- **Time,** by searching those 22 large trees for the slowest single query. It took under 1 µs, or 3 µs without AVX-512. Newick with two million nested forks, a 60 MB label or a 50 MB comment read in under a second.
- **Memory,** as the process's size while it held hundreds of large trees, made in each of the five ways.
- README.md's examples, the demo, and `stet release` of both the package and its caller.

### For the owner to decide
1. **A `Node` from another tree can give a wrong answer with no warning,** as README.md and NOTES.md say. Newick makes that easy to do. In README.md's Newick example, read the written `clade` back as `sub`, and ask `sub.tree` about `apes`. Its `clade_size` is 1 and its label is `human`, where the apes have 2 species. Should a tree notice a stranger's node?
2. **The heap can go just over three bits per node, though `memory_size` doesn't.** Take a root with ten children, each a chain of 188 nodes whose last has 200,000 species. That's two million species and 2,001,881 nodes. `memory_size` gives 2.997 bits per node, but a process that holds a thousand of them grows by 3.01. The tree also goes over the limit that lifetree.tests' heap test sets, by about 3 KB in 750. I don't count it as a bug, since `memory_size` leaves out the allocator's rounding on purpose, and the made-up tree that SPEC.md asks about takes 2.91 either way. Should rule 4 in NOTES.md count that rounding?

## 2027-01-07, at 69d6a8f
**No bug found.** This review looked where the one above didn't.

### What I tried
All of it was from a separate project that added the package.
- **Other builds:** JavaScript, Wasm, `--min`, `--dev`, and x86-64 with the runtime made to find no AVX2. On 143 trees of up to 190,000 nodes, each agreed with an ordinary tree, and gave the same samples, saved bytes and Newick as the usual build. Each refused saved forms whose sizes were forged, up to 2^64 - 1. An arm64 build compiles, but I couldn't run it.
- **Huge trees with known answers:** eight of 150 million to 4.3 billion nodes, saved and loaded first. They include a chain over 2^32 deep, combs over 2^31 deep, and a node with over 2^32 children. In 300,000 rounds of queries on each, the answers were right, and `memory_size` was at most 2.93 bits per node.
- **Texts of over 4 GB,** as Newick and as parentheses. Each was read rightly, and a refusal's offset past 2^32 was right.
- **`sample`,** with 600 seeds at two million species, with every size under 3,000, and with the least and greatest seeds. The 600 trees all differed, and took at most 2.92 bits per node.
- **Other ways to call it:** a tree in a `const`, one tree queried from several threads, sorted nodes, and a builder that was copied halfway.
- **About 40 Newick texts in the styles of other programs,** such as NHX and BEAST comments, support values, NEXUS, several trees in a file, and UTF-16. Each was read or refused as NOTES.md says.

### For the owner to decide
3. **Built as JavaScript, it misses rule 5, and a wide node's children can take minutes.** Take a root with 500 genera of 4,000 species each. The first row below is ten kinds of query in turn, about random species and their genera. I don't count it as a bug, since Stet's guide says to build such code as Wasm, which is fast enough. But neither README.md nor NOTES.md warns of it. Should the rules about time cover JavaScript, or should README.md say to use Wasm?

   | Job | Native | Wasm | `stet build --js` |
   |-|-|-|-|
   | A million mixed queries | 0.2 s | 0.5 s | 27 s |
   | Listing every genus's species by `child(genus, number)` | 0.5 s | 2.1 s | 115 s |
   | The same by `next_sibling` | 0.04 s | 0.09 s | 3.4 s |

4. **A label in double quotes can change the shape, with no warning.** `("Homo_sapiens,Linnaeus",Pan);` is read as three species, `"Homo_sapiens`, `Linnaeus"` and `Pan`, where its author meant two. That follows NOTES.md, in which only single quotes quote. Should a bare label that begins with `"` be refused?
5. **Writing drops the quotes that protect an underscore.** `('a_b','a b');` is written as `(a_b,'a b');`, as NOTES.md says, and this package reads that back unchanged. But in Newick's usual convention a bare underscore means a space, so a program that follows it would see two species named `a b`. Quoting every underscore would change a bare `Homo_sapiens` for that program instead. Is it enough for README.md to mention this?
