// The shrinking moves. Each proposes another derivation of the same name in place of a subtree.
import ./quotas { Quotas }
import ./skeleton { is_subtree, left_after }
import ./spares { Spares, are_subtrees }
import ./tree { Tree, a_subtree_takes_one_name }

// smallest has a smallest derivation of each name that uses no banned rule, unless that would be
// too large to be of use.
pub type Moves { pub readonly quotas: read Quotas, pub readonly smallest: List<List<Size>?> }
  claim @smallest.size == @quotas.skeleton.alternatives.size
  claim every name, known in @smallest {
    if known is some(rules) { is_subtree(@quotas.skeleton, name, rules) }
  }

// A name's smallest derivation can be exponentially large, so none above max_size is built.
pub fn Moves.new(quotas: Quotas, max_size: Size) -> Moves {
  claim result.quotas == quotas

  name_count = quotas.skeleton.alternatives.size
  var moves = Moves { quotas, smallest: List.filled(name_count, none) }

  // No path down a smallest derivation repeats a name, so this many rounds find them all.
  for _ in 0..name_count {
    if not moves.improve_smallest(max_size) { break }
  }

  moves
}

// Tries each rule on the smallest children that are known. Returns whether any did better.
fn Moves.improve_smallest(edit self, max_size: Size) -> Bool {
  claim @quotas == old @quotas

  var has_improved = false
  quotas = @quotas
  for rule, shape in quotas.skeleton.shapes {
    // Each child takes at least one rule, which rules out most of a name's many rules quickly.
    to_beat = @smallest[shape.name]?.size else max_size + 1
    if 1 + shape.children.size >= to_beat or quotas.bans(rule) { continue }
    size = 1 + shape.children.sum(child => i128(@smallest[child]?.size else max_size))
    if size < to_beat {
      @smallest[shape.name] = @apply(rule, Spares.empty())
      has_improved = true
    }
  }

  has_improved
}

// Returns what to try first in place of a subtree: its name's smallest derivation, and then some
// subtrees from inside it.
pub fn Moves.shortcuts(self, tree: Tree, at: Size) -> List<[Size]> {
  proved require tree.is_of(@quotas.skeleton) and at < tree.rules.size

  spec name = @quotas.skeleton.name_of(tree.rules[at])
  claim every rules in result { is_subtree(@quotas.skeleton, name, rules) }

  var found = List<[Size]>()
  if @smallest[@quotas.skeleton.shape(tree.rules[at]).name] is some(smallest) {
    found.push(smallest)
  }

  for inner in @descendants(tree, at) { found.push(tree.subtree(inner)) }
  found
}

// Returns the subtrees directly below this one, leftmost first.
pub fn Moves.children(self, tree: Tree, at: Size) -> List<[Size]> {
  proved require tree.is_of(@quotas.skeleton) and at < tree.rules.size
  claim are_subtrees(@quotas.skeleton, result)

  var children = List<[Size]>(), next = at + 1
  for position in at + 1..tree.ends[at] {
    if position == next {
      children.push(tree.subtree(position))
      next = tree.ends[position]
    }
  }

  children
}

// Returns where the subtree's own name comes again inside it, 1, 2, 4, 8… repeats down. Trying
// every depth would make a list of n items cost n squared tests. Those nearest to half of the
// subtree's size come first, so that a long list is cut down by halves.
fn Moves.descendants(self, tree: Tree, at: Size) -> List<Size> {
  proved require tree.is_of(@quotas.skeleton) and at < tree.rules.size
  claim every inner in result {
    inner < tree.rules.size
      and @quotas.skeleton.name_of(tree.rules[inner]) == @quotas.skeleton.name_of(tree.rules[at])
  }

  name = @quotas.skeleton.shape(tree.rules[at]).name
  var found = List<Size>(), open_ends = List<Size>()
  for inner in at + 1..tree.ends[at] {
    if @quotas.skeleton.shape(tree.rules[inner]).name != name { continue }
    while open_ends.last() is some(end) and end <= inner { _ = open_ends.pop() }
    open_ends.push(tree.ends[inner])
    if open_ends.size.is_power_of_two() { found.push(inner) }
  }

  found.sort_by(inner => (2 * tree.subtree(inner).size - tree.subtree(at).size).abs())
  found
}

// Returns a derivation that starts with this rule. Each child is the first spare subtree of its
// name that's left, or else the smallest. Returns none if a child has neither.
pub fn Moves.apply(self, rule: Size, spares: Spares) -> List<Size>? {
  proved require rule < @quotas.skeleton.shapes.size and spares.are_of(@quotas.skeleton)
  claim if result is some(rules) {
    is_subtree(@quotas.skeleton, @quotas.skeleton.name_of(rule), rules)
  }

  children = @quotas.skeleton.shapes[rule].children
  var rules: List<Size> = [rule]
  for child, name in reverse children {
    invariant rules.first() == rule

    // The rules so far leave just the children that are still to come.
    invariant left_after(@quotas.skeleton, [@quotas.skeleton.name_of(rule)], rules)
      == children[..child]

    spec before = rules
    rules.extend(spares.for_child(child, name) else try @smallest[name])
    spec added = rules[before.size..]
    proof a_subtree_takes_one_name(
      @quotas.skeleton,
      [@quotas.skeleton.name_of(rule)],
      before,
      children[..child + 1],
      added,
    )
  }

  rules
}
