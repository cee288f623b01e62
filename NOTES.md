# Notes

## Open questions about the spec
- **Is every leaf a species, and nothing else?** The spec doesn't say. We take it so: a node with children is never counted, and a root with no children is one species.
- **Is a node its own ancestor?** For `common_ancestor` we take it so: the answer for a node and one of its descendants is that node.
- **Does "three bits per node" hold for small trees?** The spec asks it of two million species, and we keep it from a million nodes up. The index has a fixed part, from a few hundred bytes to a few kilobytes, so a small tree takes more.
- **Must the range min-max index keep a maximum for every block?** We take it not. A shallow tree's index keeps the lowest depth for each word and block, but the highest only for each large clade, since only `height` reads it. The general index keeps both for each block.
- **Must a node from another tree always be noticed?** We take it not. A `Node` is only a position, so if the other tree has a node there too, the answer is about that one. To notice it, each node would have to carry its tree's fingerprint.

## Rules that must always hold
1. Every answer is the one that I'd get by walking an ordinary tree, however deep or wide mine is.
2. A tree that I save and load has exactly the same shape.
3. Unbalanced or truncated input is refused, and never crashes my program.
4. A tree of two million species takes under three bits per node, index included.
5. A million mixed queries take seconds at most, whatever the tree's shape.

## Other rules
- A tree has exactly one root, so empty input and several trees in a row are refused.
- `parse` ignores spaces, tabs, line feeds, carriage returns and form feeds, and refuses any other character that isn't a parenthesis. A refusal's position counts parentheses from 0, except for a bad character's, which counts bytes.
- A builder accepts any steps, and only `finish` refuses an unbalanced walk.
- `load` refuses bytes after the saved tree, a wrong checksum, and a format version that it doesn't know.
- `sample` needs from 1 to 2^52 species. Each of its forks has two or more branches, and the same seed gives the same tree.
