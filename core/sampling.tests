import lifetree

// The plain generator, which takes a step for each parenthesis. A seed has to keep its tree, so the
// fast one makes the same draws in the same order.

type Step = enter_clade(Size) | leave

fn plain_made_up_tree(species: Size, seed: Int) -> Parens {
  require species > 0

  var rng = random.new(seed), writer = parens.Writer.new()
  var steps: List<Step> = [:enter_clade(species)]
  while steps.pop() is some(step) {
    writer.push(step is not :leave)
    :enter_clade(size) = step else continue
    steps.push(:leave)
    if size > 1 { plain_push_branches(edit steps, size, edit rng) }
  }

  writer.finish()
}

// Shares out a clade's species among two or more branches, in a random order.
fn plain_push_branches(edit steps: List<Step>, species: Size, edit rng: random.Rng) {
  first = steps.size
  var left = species
  loop {
    // Drawing twice favors a small share.
    share = 1 + rng.below(1 + rng.below(left - 1))
    steps.push(:enter_clade(share))
    left -= share
    if left == 1 or not rng.chance(0.2) { break }
  }

  steps.push(:enter_clade(left))
  rng.shuffle(edit steps[first..])
}

fn expect_plain_tree(species: Size, seed: Int) {
  (found, expected) = (made_up_tree(species, seed), plain_made_up_tree(species, seed))
  expect found.size == expected.size and found.words == expected.words
}

test "a seed gives the plain generator's tree" (extra_species: u8, seed: Int) {
  expect_plain_tree(Int(extra_species) + 1, seed)
}

test "a seed gives the plain generator's tree of 100,000 species" {
  expect_plain_tree(100_000, each(0, 1))
}

test "the made-up tree of two million species keeps its saved bytes and its size" {
  tree = lifetree.sample(2_000_000)
  bytes = tree.save()
  expect tree.node_count() == 3_749_584 and tree.memory_size() <= 1_363_668
  expect bytes.size == 937_424 and bytes.le32(bytes.size - 4) == 1_900_019_158  // The checksum.
}
