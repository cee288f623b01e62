// Chooses between the two indexes, which give the same answers. The shallow one is several times
// faster, and the general one can hold any tree.

import ./budget
import ./heap { Footprint }
import ./general { GeneralIndex }
import ./leaves { Leaves }
import ./model
import ./shallow { ShallowIndex }
import ./word { Place }

pub type AnyIndex = shallow(ShallowIndex) | general(GeneralIndex)

pub spec fn AnyIndex.describes(self, words: [u64]) -> Bool {
  match self {
    :shallow(index) => index.describes(words)
    :general(index) => index.describes(words)
  }
}

pub fn AnyIndex.of(words: [u64], size: Size, leaves: Leaves) -> AnyIndex {
  proved require model.holds_tree(words, size) and leaves.describes(words)
  claim result.describes(words)
  claim budget.is_compact(words, size, leaves, result)

  // The leaf counts grow with the species, but there are no more of those than nodes. So the
  // general index always fits beside them.
  proof {
    model.leaves_are_opens(words, size)
    model.opens_and_depth(words, size)
    model.in_tree(words, size, 0)
    model.no_leaves_after(words, size, 64 * (words.size - 1))
    leaves.memory_limit(words)
  }

  if ShallowIndex.of(words, size, leaves) is some(shallow_index) {
    index = AnyIndex.shallow(shallow_index)
    tree = budget.tree_footprint(words, leaves, index)
    if budget.can_afford(size / 2, tree, index.footprint()) { return index }
  }

  :general(GeneralIndex(words, size))
}

pub inline fn AnyIndex.footprint(self) -> Footprint {
  match self {
    :shallow(index) => index.footprint()
    :general(index) => index.footprint()
  }
}

pub fn AnyIndex.pad_short_lists(edit self) {
  claim identical(self, old self)

  match edit self {
    :shallow(index) => index.pad_short_lists()
    :general(index) => index.pad_short_lists()
  }
}

pub inline fn AnyIndex.nth_open(self, words: [u64], number: Size) -> Place {
  proved require @describes(words) and number < model.size_of(words) / 2
  claim model.is_nth_open(words, number, result.position())

  match self {
    :shallow(index) => index.nth_open(words, number)
    :general(index) => index.nth_open(words, number)
  }
}

pub inline fn AnyIndex.depth(self, words: [u64], place: Place) -> Size {
  proved require @describes(words) and place.position() <= model.size_of(words)
  claim result == model.depth(words, place.position())

  match self {
    :shallow(index) => index.depth(words, place)
    :general(index) => index.depth(words, place)
  }
}

pub inline fn AnyIndex.end(self, words: [u64], start: Place) -> Place {
  proved require @describes(words) and model.is_open(words, start.position())
  claim result.position() == model.end_of(words, start.position())

  match self {
    :shallow(index) => index.end(words, start)
    :general(index) => index.end(words, start)
  }
}

pub inline fn AnyIndex.enclosing(self, words: [u64], place: Place) -> Place {
  proved require @describes(words) and 0 < place.position() < model.size_of(words)
  claim result.position() == model.enclosing(words, place.position())

  match self {
    :shallow(index) => index.enclosing(words, place)
    :general(index) => index.enclosing(words, place)
  }
}

pub inline fn AnyIndex.common_ancestor(self, words: [u64], a: Place, b: Place) -> Place {
  spec from = min(a.position(), b.position())
  spec to = max(a.position(), b.position())

  proved require @describes(words)
    and model.is_open(words, from)
    and model.is_open(words, to)
    and from < to
  claim result.position() == model.meeting(words, from, to)

  match self {
    :shallow(index) => index.common_ancestor(words, a, b)
    :general(index) => index.common_ancestor(words, a, b)
  }
}

pub inline fn AnyIndex.clade_size(self, words: [u64], leaves: Leaves, start: Place) -> Size {
  proved require @describes(words) and model.is_open(words, start.position())
  proved require leaves.describes(words)
  claim result == model.clade_size(words, start.position())

  match self {
    :shallow(index) => index.clade_size(words, leaves, start)
    :general(index) => index.clade_size(words, leaves, start)
  }
}

pub inline fn AnyIndex.height(self, words: [u64], start: Place) -> Size {
  proved require @describes(words) and model.is_open(words, start.position())
  claim result == model.height(words, start.position())

  match self {
    :shallow(index) => index.height(words, start)
    :general(index) => index.height(words, start)
  }
}

pub inline fn AnyIndex.child_count(self, words: [u64], start: Place) -> Size {
  proved require @describes(words) and model.is_open(words, start.position())
  claim result == model.child_count(words, start.position())

  match self {
    :shallow(index) => index.child_count(words, start)
    :general(index) => index.child_count(words, start)
  }
}

pub inline fn AnyIndex.child(self, words: [u64], start: Place, number: Size) -> Place? {
  proved require @describes(words) and model.is_open(words, start.position())
  claim model.is_nth_child(words, start.position(), number, word.position_of(result))

  match self {
    :shallow(index) => index.child(words, start, number)
    :general(index) => index.child(words, start, number)
  }
}
