# Notes

## Rules that must always hold
1. Every answer is the one that I'd get by walking an ordinary tree, however deep or wide mine is, and however it was made.
2. A tree that I save and load has exactly the same shape.
3. Unbalanced or truncated input is refused, and no input crashes or hangs my program. Newick is truncated if it's cut anywhere before its closing `;`.
4. A tree of a million nodes or more takes under three bits per node, as a task's memory limit counts it, whatever its shape and however it was made. That includes its index and the allocator's rounding. A copy is covered only when it's made in a new task.
5. A million mixed queries take seconds at most, whatever the tree's shape.
6. Whatever is written as Newick reads back with the same shape, and with every label and length unchanged and on its own node.
7. One byte order mark (EF BB BF) at the very start of a Newick text is skipped, at no cost in time or memory. It changes nothing that I read, except that a refusal's offset is three more. Anywhere else, even after whitespace or another mark, those are ordinary bytes, and so are a part of the mark and the marks of other encodings.
8. The package's claims and laws come with it when I add it. With an empty cache, adding it and building a first program takes at most a tenth longer than with the package at 1e2fb12, timed side by side.

README.md says which builds the rules about time and memory cover.

## Other rules
- For `common_ancestor`, a node is its own ancestor: the answer for a node and one of its descendants is that node.
- The index has a fixed part, from a few hundred bytes to a few kilobytes, so a small tree takes more than three bits per node.
- A tree has exactly one root, so empty input and several trees in a row are refused.
- `parse` ignores spaces, tabs, line feeds, carriage returns and form feeds. It refuses any other character that isn't a parenthesis, and reports that ahead of any imbalance. A refusal's position counts parentheses from 0, except for a bad character's, which counts bytes.
- A builder accepts any steps, and only `finish` refuses an unbalanced walk.
- `load` refuses bytes after the saved tree, and a format version that it doesn't know.
- `sample` needs from 1 to 2^52 species. Each of its forks has two or more branches, and the same seed gives the same tree.

### Newick
- A text is one node and then `;`. A node has three parts, in this order, each optional: a parenthesized list of one or more nodes separated by commas; a label; a colon and a length.
- A bare label is a run of any bytes except whitespace and `()[]':;,`. A quoted label stands between single quotes and holds any bytes, with `''` for one quote. Labels may repeat, and an empty label is the same as none.
- A length is an optional sign, digits with at most one decimal point (at least one digit), and an optional exponent: `e` or `E`, an optional sign, and digits. No length is different from `0`, and an empty text isn't a length.
- Whitespace is what `parse` ignores. A comment runs from `[` to the next `]`. Both are skipped anywhere except inside a label or a length, and only they may follow the `;`.
- Any other text is refused, with the offset of the first byte that no valid text could have there, or as cut short if there's no such byte.
- Reading keeps children in the order written, and keeps nodes that have one child.
- A written clade has its top node's own label and length. The text ends at `;`, and has no comments or added whitespace.
- A refusal to write reports the wrong number of labels first, then the wrong number of lengths, and then the clade's first bad length. Lengths outside the clade aren't looked at.
- Reading or writing two million labelled species takes seconds at most, whatever the shape. Writing a clade takes time by its own size, not the tree's.
