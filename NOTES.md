# Notes

## Open questions about the spec
1. **Does rule 4 cover the whole process of a program that uses tasks?** It's met as a task's memory limit counts, and in the size of a program that has no tasks. But with tasks, Stet's runtime rounds each large list of the process up by as much as a quarter. There a chain of 1,048,577 nodes takes about 3.2 bits per node of resident memory, and 3.7 toward `STET_MEMORY`. The made-up tree of two million species takes 2.96 and 3.4. Mending that means keeping the parentheses in pieces, which would slow every query.
2. **Does it cover a copy?** A copy loses its original's padding (core/heap.stet). It fits when it's made in a new task. In a task that has many small values, it can keep tens of kilobytes more after those are dropped. `load(tree.save())` gives a copy that fits.
3. **Is that padding acceptable on a made-up tree, a chain and a star?** They were to take no more memory, but without it they can break rule 4, so I kept the rule. It's given to a chain of up to about four million nodes, and to smaller stars and made-up trees. It costs up to 6 KB in a program with no tasks, and under a task's limit it usually saves more than it costs. The made-up tree of two million species with seed 0 has none.

## Rules that must always hold
1. Every answer is the one that I'd get by walking an ordinary tree, however deep or wide mine is.
2. A tree that I save and load has exactly the same shape.
3. Unbalanced or truncated input is refused, and never crashes my program.
4. A tree of a million nodes or more takes under three bits per node of my program's memory, with its index and the allocator's rounding, whatever its shape and however it was made.
5. A million mixed queries take seconds at most, whatever the tree's shape.
6. Whatever is written as Newick reads back with the same shape, and with every label and length unchanged and on its own node.
7. Newick that's unbalanced, or cut short anywhere before its closing `;`, is refused, and no text crashes or hangs my program.
8. A tree read from Newick answers every query as the same shape does from plain parentheses, in as little memory.
9. Putting a byte order mark in front of a Newick text that doesn't begin with one changes nothing that I read from it, except that a refusal's offset is three more.
10. A Newick text that doesn't begin with the mark is read or refused by the usual rules alone, from its first byte.

## Other rules
- Every leaf is a species, and nothing else is. A root with no children is one species.
- For `common_ancestor`, a node is its own ancestor: the answer for a node and one of its descendants is that node.
- The rules about time and memory don't cover a script build (`stet build --js`), which only has to give the same answers.
- The index has a fixed part, from a few hundred bytes to a few kilobytes, so a small tree takes more than three bits per node.
- `memory_size` leaves out the allocator's rounding, and the few kilobytes of padding that a tree may get to limit it.
- A shallow tree that would come close to three bits per node gets the slower index, to leave room for the rounding.
- The index needn't keep a maximum for every block. A shallow tree's keeps the highest depth only for each large clade, since only `height` reads it.
- A node from another tree needn't be noticed. A `Node` is only a position, so if the other tree has a node there too, the answer is about that one.
- A tree has exactly one root, so empty input and several trees in a row are refused.
- `parse` ignores spaces, tabs, line feeds, carriage returns and form feeds, and refuses any other character that isn't a parenthesis. A refusal's position counts parentheses from 0, except for a bad character's, which counts bytes.
- A builder accepts any steps, and only `finish` refuses an unbalanced walk.
- `load` refuses bytes after the saved tree, a wrong checksum, and a format version that it doesn't know.
- `sample` needs from 1 to 2^52 species. Each of its forks has two or more branches, and the same seed gives the same tree.

### Newick
- A text is one node and then `;`. A node has three parts, in this order, each optional: a parenthesized list of one or more nodes separated by commas; a label; a colon and a length.
- If a text's first three bytes are UTF-8's byte order mark, EF BB BF, both readers skip them, at no cost in time or memory. Anywhere else, even after whitespace or another mark, they're ordinary bytes. So are a part of the mark and the marks of other encodings.
- A bare label is a run of any bytes except whitespace and `()[]':;,`. A quoted label stands between single quotes and holds any bytes, with `''` for one quote. A double quote is an ordinary byte. Labels are kept byte for byte, underscores too, and may repeat. An empty label is the same as none.
- A length is an optional sign, digits with at most one decimal point (at least one digit), and an optional exponent: `e` or `E`, an optional sign, and digits. It's kept as written. No length is different from `0`, and an empty text isn't a length.
- Whitespace is what `parse` ignores. A comment runs from `[` to the next `]`. Both are skipped anywhere except inside a label or a length, and only they may follow the `;`.
- Reading keeps children in the order written, and keeps nodes that have one child. Labels and lengths come apart from the tree, by node number. Reading the shape alone spends no memory on them, and accepts and refuses the same texts.
- Any other text is refused, with the offset of the first byte that no valid text could have there, or as cut short if there's no such byte. The offset counts a skipped mark too, and the mark alone is cut short.
- Writing gives a whole tree or any clade, with its top node's own label and length. The text ends at `;`, and has no comments, added whitespace or added mark. A label is quoted just when it can't be bare.
- A label that begins with the mark can't be bare at the very start of a text, where a reader would skip those bytes (rule 6). So it's quoted when its node is written alone, and needn't be anywhere else.
- Writing is refused if the labels or lengths aren't one for each node of the whole tree, or if a length in the clade isn't of the form above. Lengths outside the clade aren't looked at.
- Reading or writing two million labelled species takes seconds at most, whatever the shape. Writing a clade takes time by its own size, not the tree's.
