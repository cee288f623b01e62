// Makes a tree as a caller would who walks one of their own.

import lifetree { Builder, Tree }

// Takes a step for each parenthesis of the text.
pub fn by_steps(text: Str) -> Tree {
  var builder = Builder.new()
  for byte in text.bytes {
    if byte == '(' { builder.enter() } else { builder.leave() }
  }

  builder.finish()
}
