// The shrinking moves. Each proposes another derivation of the same name in place of a subtree.
part proofs/moves

import ./quotas { Quotas }
import ./skeleton { Skeleton, a_misfit_is_final, is_subtree, left_after, start }
import ./spares { Spares, are_subtrees }

// A valid derivation's rules. The subtree that starts at a position is rules[at..ends[at]].
pub type Tree { pub readonly rules: [Size], pub readonly ends: List<Size> }

pub fn Tree.new(skeleton: Skeleton, rules: [Size]) -> Tree {
  proved require skeleton.derives(rules)
  claim result.rules == rules and result.is_of(skeleton)

  var ends = List.filled(rules.size, Size(0))
  for at in reverse 0..rules.size {
    invariant ends.size == rules.size
    invariant every later in at..rules.size { ends_subtree(skeleton, rules, later, ends[later]) }

    proof each_rule_fits(skeleton, rules, at)
    children = skeleton.shapes[rules[at]].children
    spec name = skeleton.name_of(rules[at])
    var end = at + 1
    for child in reverse 0..children.size {
      invariant at < end <= rules.size
      invariant left_after(skeleton, [name], rules[at..end]) == children[..child]

      spec left = children[..child + 1]
      proof the_next_child_follows(skeleton, rules, at, end, left)
      prove ends_subtree(skeleton, rules, end, ends[end])
      proof a_subtree_takes_one_name(skeleton, [name], rules[at..end], left, rules[end..ends[end]])
      prove rules[at..end] + rules[end..ends[end]] == rules[at..ends[end]]
      end = ends[end]
    }

    ends[at] = end
  }

  Tree { rules, ends }
}

pub fn Tree.rule_at(self, at: Size) -> Size {
  proved require at < @rules.size

  @rules[at]
}

pub fn Tree.subtree(self, at: Size) -> [Size] {
  proved require at < @ends.size and at <= @ends[at] <= @rules.size

  @rules[at..@ends[at]]
}

// Returns all of the rules, with these in place of one subtree.
pub fn Tree.replaced(self, at: Size, replacement: [Size]) -> List<Size> {
  proved require at < @ends.size and at <= @ends[at] <= @rules.size

  @rules[..at] + replacement + @rules[@ends[at]..]
}

// smallest has a smallest derivation of each name that uses no banned rule, unless that would be
// too large to be of use.
pub type Moves { pub readonly skeleton: read Skeleton, pub readonly smallest: List<List<Size>?> }
  claim @smallest.size == @skeleton.alternatives.size
  claim every name, known in @smallest {
    if known is some(rules) { is_subtree(@skeleton, name, rules) }
  }

// A name's smallest derivation can be exponentially large, so none above max_size is built.
pub fn Moves.new(skeleton: Skeleton, quotas: Quotas, max_size: Size) -> Moves {
  claim result.skeleton == skeleton

  var moves = Moves { skeleton, smallest: List.filled(skeleton.alternatives.size, none) }

  // No path down a smallest derivation repeats a name, so this many rounds find them all.
  for _ in 0..skeleton.alternatives.size {
    if not moves.improve_smallest(quotas, max_size) { break }
  }

  moves
}

// Tries each rule on the smallest children that are known. Returns whether any did better.
fn Moves.improve_smallest(edit self, quotas: Quotas, max_size: Size) -> Bool {
  claim @skeleton == old @skeleton

  var has_improved = false
  for rule in 0..@skeleton.shapes.size {
    if quotas.bans(rule) { continue }
    shape = @skeleton.shapes[rule]
    size = 1 + shape.children.sum(child => i128(@smallest[child]?.size else max_size))
    if size < (@smallest[shape.name]?.size else max_size + 1) {
      @smallest[shape.name] = @apply(rule, Spares.empty())
      has_improved = true
    }
  }

  has_improved
}

// Returns what to try first in place of a subtree: its name's smallest derivation, and then some
// subtrees from inside it.
pub fn Moves.shortcuts(self, tree: Tree, at: Size) -> List<[Size]> {
  proved require tree.is_of(@skeleton) and at < tree.rules.size

  spec name = @skeleton.name_of(tree.rules[at])
  claim every rules in result { is_subtree(@skeleton, name, rules) }

  var found = List<[Size]>()
  if @smallest[@name_of(tree.rules[at])] is some(smallest) { found.push(smallest) }
  for inner in @descendants(tree, at) { found.push(tree.subtree(inner)) }
  found
}

pub fn Moves.name_of(self, rule: Size) -> Size {
  proved require rule < @skeleton.shapes.size

  @skeleton.shapes[rule].name
}

pub fn Moves.child_count(self, rule: Size) -> Size {
  proved require rule < @skeleton.shapes.size

  @skeleton.shapes[rule].children.size
}

// Returns the subtrees directly below this one, leftmost first.
pub fn Moves.children(self, tree: Tree, at: Size) -> List<[Size]> {
  proved require tree.is_of(@skeleton) and at < tree.rules.size
  claim are_subtrees(@skeleton, result)

  var children = List<[Size]>(), next = at + 1
  for position in at + 1..tree.ends[at] {
    if position == next {
      children.push(tree.subtree(position))
      next = tree.ends[position]
    }
  }

  children
}

// Returns where the subtree's own name comes again inside it, 1, 2, 4, 8… repeats down. Trying
// every depth would make a list of n items cost n squared tests. Those nearest to half of the
// subtree's size come first, so that a long list is cut down by halves.
fn Moves.descendants(self, tree: Tree, at: Size) -> List<Size> {
  proved require tree.is_of(@skeleton) and at < tree.rules.size
  claim every inner in result {
    inner < tree.rules.size
      and @skeleton.name_of(tree.rules[inner]) == @skeleton.name_of(tree.rules[at])
  }

  name = @name_of(tree.rules[at])
  var found = List<Size>(), open_ends = List<Size>()
  for inner in at + 1..tree.ends[at] {
    if @name_of(tree.rules[inner]) != name { continue }
    while open_ends.last() is some(end) and end <= inner { _ = open_ends.pop() }
    open_ends.push(tree.ends[inner])
    if open_ends.size.is_power_of_two() { found.push(inner) }
  }

  found.sort_by(inner => (2 * tree.subtree(inner).size - tree.subtree(at).size).abs())
  found
}

// Returns a derivation that starts with this rule. Each child is the first spare subtree of its
// name that's left, or else the smallest. Returns none if a child has neither.
pub fn Moves.apply(self, rule: Size, spares: Spares) -> List<Size>? {
  proved require rule < @skeleton.shapes.size and spares.are_of(@skeleton)
  claim if result is some(rules) { is_subtree(@skeleton, @skeleton.name_of(rule), rules) }

  children = @skeleton.shapes[rule].children
  var rules: List<Size> = [rule]
  for child, name in reverse children {
    invariant rules.first() == rule

    // The rules so far leave just the children that are still to come.
    invariant left_after(@skeleton, [@skeleton.name_of(rule)], rules) == children[..child]

    spec before = rules
    rules.extend(spares.for_child(child, name) else try @smallest[name])
    spec added = rules[before.size..]
    proof a_subtree_takes_one_name(
      @skeleton,
      [@skeleton.name_of(rule)],
      before,
      children[..child + 1],
      added,
    )
  }

  rules
}

// The terms that the claims use.

pub spec fn Tree.is_of(self, skeleton: Skeleton) -> Bool {
  skeleton.derives(@rules)
    and @ends.size == @rules.size
    and every at, end in @ends { ends_subtree(skeleton, @rules, at, end) }
}

spec fn ends_subtree(skeleton: Skeleton, rules: [Size], at: Int, end: Int) -> Bool {
  0 <= at < end <= rules.size and is_subtree(skeleton, skeleton.name_of(rules[at]), rules[at..end])
}
