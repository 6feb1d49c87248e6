// A derivation as a tree, for finding and replacing its subtrees.
part proofs/tree

import ./skeleton { Skeleton, a_misfit_is_final, is_subtree, left_after, start }

// A valid derivation's rules. The subtree that starts at a position is rules[at..ends[at]].
pub type Tree { pub readonly rules: [Size], pub readonly ends: List<Size> }

pub fn Tree.new(skeleton: Skeleton, rules: [Size]) -> Tree {
  proved require skeleton.derives(rules)
  claim result.rules == rules and result.is_of(skeleton)

  var ends = List.filled(rules.size, Size(0))
  for at in reverse 0..rules.size {
    invariant ends.size == rules.size
    invariant every later in at..rules.size { ends_subtree(skeleton, rules, later, ends[later]) }

    proof each_rule_fits(skeleton, rules, at)
    children = skeleton.shapes[rules[at]].children
    spec name = skeleton.name_of(rules[at])
    var end = at + 1
    for child in reverse 0..children.size {
      invariant at < end <= rules.size
      invariant left_after(skeleton, [name], rules[at..end]) == children[..child]

      spec left = children[..child + 1]
      proof the_next_child_follows(skeleton, rules, at, end, left)
      prove ends_subtree(skeleton, rules, end, ends[end])
      proof a_subtree_takes_one_name(skeleton, [name], rules[at..end], left, rules[end..ends[end]])
      prove rules[at..end] + rules[end..ends[end]] == rules[at..ends[end]]
      end = ends[end]
    }

    ends[at] = end
  }

  Tree { rules, ends }
}

pub fn Tree.rule_at(self, at: Size) -> Size {
  proved require at < @rules.size

  @rules[at]
}

pub fn Tree.subtree(self, at: Size) -> [Size] {
  proved require at < @ends.size and at <= @ends[at] <= @rules.size

  @rules[at..@ends[at]]
}

// Returns all of the rules, with these in place of one subtree.
pub fn Tree.replaced(self, at: Size, replacement: [Size]) -> List<Size> {
  proved require at < @ends.size and at <= @ends[at] <= @rules.size

  @rules[..at] + replacement + @rules[@ends[at]..]
}

// The terms that the claims use.

pub spec fn Tree.is_of(self, skeleton: Skeleton) -> Bool {
  skeleton.derives(@rules)
    and @ends.size == @rules.size
    and every at, end in @ends { ends_subtree(skeleton, @rules, at, end) }
}

spec fn ends_subtree(skeleton: Skeleton, rules: [Size], at: Int, end: Int) -> Bool {
  0 <= at < end <= rules.size and is_subtree(skeleton, skeleton.name_of(rules[at]), rules[at..end])
}
