// The shrinking moves. Each proposes another derivation of the same name in place of a subtree.
import ./skeleton { Skeleton }

// A valid derivation's rules. The subtree that starts at a position is rules[at..ends[at]].
pub type Tree { rules: [Size], ends: List<Size> }

pub fn Tree.new(skeleton: Skeleton, rules: [Size]) -> Tree {
  var ends = List.filled(rules.size, Size(0))
  for at in reverse 0..rules.size {
    var end = at + 1
    for _ in skeleton.shapes[rules[at]].children { end = ends[end] }
    ends[at] = end
  }

  Tree { rules, ends }
}

pub fn Tree.subtree(self, at: Size) -> [Size] { @rules[at..@ends[at]] }

// Returns all of the rules, with these in place of one subtree.
pub fn Tree.replaced(self, at: Size, replacement: [Size]) -> List<Size> {
  @rules[..at] + replacement + @rules[@ends[at]..]
}

// smallest has a smallest derivation of each name, unless that would be too large to be of use.
pub type Moves { skeleton: read Skeleton, smallest: List<List<Size>?> }

// A name's smallest derivation can be exponentially large, so none above max_size is built.
pub fn Moves.new(skeleton: Skeleton, max_size: Size) -> Moves {
  var moves = Moves { skeleton, smallest: List.filled(skeleton.alternatives.size, none) }

  // No path down a smallest derivation repeats a name, so this many rounds find them all.
  for _ in 0..skeleton.alternatives.size {
    if not moves.improve_smallest(max_size) { break }
  }

  moves
}

// Tries each rule on the smallest children that are known. Returns whether any did better.
fn Moves.improve_smallest(edit self, max_size: Size) -> Bool {
  var has_improved = false
  for rule in 0..@skeleton.shapes.size {
    shape = @skeleton.shapes[rule]
    size = 1 + shape.children.sum(child => @smallest[child]?.size else max_size)
    if size < (@smallest[shape.name]?.size else max_size + 1) {
      @smallest[shape.name] = @apply(rule, [])
      has_improved = true
    }
  }

  has_improved
}

// Returns what to try in place of a subtree, boldest first, with no repeats.
pub fn Moves.replacements(self, tree: Tree, at: Size) -> List<List<Size>> {
  var found = Set<List<Size>>()
  if @smallest[@name_of(tree.rules[at])] is some(smallest) { found.add(smallest) }
  for inner in @descendants(tree, at) { found.add(tree.subtree(inner)) }

  // Another rule may have room for only some of the children, so each has a turn at coming first.
  children = tree.children(at)
  for rule in @skeleton.alternatives[@name_of(tree.rules[at])] {
    if rule == tree.rules[at] { continue }
    for first in 0..=children.size {
      if @apply(rule, children[first..]) is some(rules) { found.add(rules) }
    }
  }

  found.keys()
}

fn Moves.name_of(self, rule: Size) -> Size { @skeleton.shapes[rule].name }

// Returns the subtrees directly below this one, leftmost first.
fn Tree.children(self, at: Size) -> List<[Size]> {
  var children = List<[Size]>(), next = at + 1
  for position in at + 1..@ends[at] {
    if position == next {
      children.push(@subtree(position))
      next = @ends[position]
    }
  }

  children
}

// Returns where the subtree's own name comes again inside it, 1, 2, 4, 8… repeats down. Trying
// every depth would make a list of n items cost n squared tests. Those nearest to half of the
// subtree's size come first, so that a long list is cut down by halves.
fn Moves.descendants(self, tree: Tree, at: Size) -> List<Size> {
  name = @name_of(tree.rules[at])
  var found = List<Size>(), open_ends = List<Size>()
  for inner in at + 1..tree.ends[at] {
    if @name_of(tree.rules[inner]) != name { continue }
    open_ends.truncate(open_ends.partition_point(end => end > inner))
    open_ends.push(tree.ends[inner])
    if open_ends.size.is_power_of_two() { found.push(inner) }
  }

  found.sort_by(inner => (2 * tree.subtree(inner).size - tree.subtree(at).size).abs())
  found
}

// Returns a derivation that starts with this rule. Each child is the first spare subtree of its
// name that's left, or else the smallest. Returns none if a child has neither.
fn Moves.apply(self, rule: Size, spares: [[Size]]) -> List<Size>? {
  var rules: List<Size> = [rule], left = copy spares
  for name in reverse @skeleton.shapes[rule].children {
    match left.find_where(spare => @name_of(spare[0]) == name) {
      some(at) => rules.extend(left.remove(at))
      none => rules.extend(try @smallest[name])
    }
  }

  rules
}
