# lifetree
A package that stores a huge tree's shape as balanced parentheses, in under three bits per node. SPEC.md says what it's to do.
