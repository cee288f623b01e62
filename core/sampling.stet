// Makes up trees that look like the tree of life. Most forks have two branches and some have more,
// and one branch often has far more species than the other.

import random

import ./parens { Parens }

const chance_of_another_branch = 0.2

// No list has room for the words of a larger tree.
pub const max_species = 1 << 52

// A clade that's still to be written, and how many of its ancestors end with it.
type Branch { species: Size, closes: Size } where species > 0

// The most parentheses that are still to be written for a branch.
spec fn room_for(branch: Branch) -> Int { 4 * branch.species - 2 + branch.closes }

pub simd fn made_up_tree(species: Size, seed: Int) -> Parens {
  require 0 < species <= max_species

  // There are fewer than two nodes for each species. A close is a 0, so only opens are written.
  var words = List.filled(parens.padded_word_count(4 * species), u64(0)), size: Size = 0
  var rng = random.new(seed), waiting = List<Branch>(), branch = Branch { species, closes: 0 }
  loop {
    invariant size + room_for(branch) + waiting.sum(room_for) <= 4 * species
      and waiting.sum(room_for) >= 0
    decreases 4 * species - size

    words[size / 64] |= u64(1) << (size % 64)
    if branch.species > 1 {
      size += 1
      branch = fork(branch, edit waiting, edit rng)
    } else {
      size += 2 + branch.closes
      branch = waiting.pop() else break
    }
  }

  words.truncate(size.ceil_div(64))
  Parens.of_words(words, size) else panic("no open is written past the end")
}

// Shares out a clade's species among two or more branches, in a random order. It returns the first,
// and leaves the others waiting, with the second on top.
inline fn fork(clade: Branch, edit waiting: List<Branch>, edit rng: random.Rng) -> Branch {
  proved require clade.species > 1 and room_for(clade) <= 1 << 55
  claim 1 + room_for(result) + waiting.sum(room_for)
    <= room_for(clade) + (old waiting).sum(room_for)

  var share = draw_share(clade.species, edit rng), left = clade.species - share
  if left == 1 or not rng.chance(chance_of_another_branch) {
    // This is the draw that would shuffle two items.
    first = if rng.below(2) == 0 { share } else { left }
    waiting.push(Branch { species: clade.species - first, closes: clade.closes + 1 })
    return Branch { species: first, closes: 0 }
  }

  last = waiting.size
  waiting.push(Branch { species: share, closes: 0 })
  loop {
    invariant waiting.sum(room_for) + 4 * left
      <= (old waiting).sum(room_for) + 4 * clade.species - 2
    decreases left

    share = draw_share(left, edit rng)
    waiting.push(Branch { species: share, closes: 0 })
    left -= share
    if left == 1 or not rng.chance(chance_of_another_branch) { break }
  }

  waiting.push(Branch { species: left, closes: 0 })
  spec drawn = waiting
  rng.shuffle(edit waiting[last..])
  proof {
    permutation_sum(waiting[last..], drawn[last..], room_for)
    sum_join(drawn[..last], drawn[last..], room_for)
    prove waiting[..last] == drawn[..last]
    prove waiting.sum(room_for) == drawn.sum(room_for)
  }

  waiting[last].closes = clade.closes + 1
  prove waiting.sum(room_for) <= drawn.sum(room_for) + clade.closes + 1
  waiting.pop() else never
}

// Drawing twice favors a small share.
inline fn draw_share(species: Size, edit rng: random.Rng) -> Size {
  require species > 1
  claim 0 < result < species

  1 + rng.below(1 + rng.below(species - 1))
}
