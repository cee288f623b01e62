// Makes up trees that look like the tree of life. Most forks have two branches and some have more,
// and one branch often has far more species than the other.

import random

import ./parens { Parens, Writer }

const chance_of_another_branch = 0.2

type Step = enter_clade(Size) | leave

pub fn made_up_tree(species: Size, seed: Int) -> Parens {
  require species > 0

  var rng = random.new(seed), writer = Writer.new()
  var steps: List<Step> = [:enter_clade(species)]
  while steps.pop() is some(step) {
    writer.push(step is not :leave)
    :enter_clade(size) = step else continue
    steps.push(:leave)
    if size > 1 { push_branches(edit steps, size, edit rng) }
  }

  writer.finish()
}

// Shares out a clade's species among two or more branches, in a random order.
fn push_branches(edit steps: List<Step>, species: Size, edit rng: random.Rng) {
  first = steps.size
  var left = species
  loop {
    // Drawing twice favors a small share.
    share = 1 + rng.below(1 + rng.below(left - 1))
    steps.push(:enter_clade(share))
    left -= share
    if left == 1 or not rng.chance(chance_of_another_branch) { break }
  }

  steps.push(:enter_clade(left))
  rng.shuffle(edit steps[first..])
}
