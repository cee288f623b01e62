// Stores a huge tree's shape as balanced parentheses, and answers queries directly on the bits.

pub module
