// The order in which one name's derivations of one size are numbered, a rule at a time.
//
// They're ordered by their first rule, then by the size of its leftmost child, then by that child's
// number, and then in the same way by the other children.
part proofs/order

import ./counts {
  Counts, ends_are_runs, is_run, nth_share, parts_are_runs, share_in, ways, ways_by_rules,
  ways_by_turns,
}
import ./natural { Natural }
import ./skeleton { Skeleton }

// Stands for the derivation of this name that has this size and number.
pub data Subtree { name: Size, size: Size, number: Natural }

// Returns a subtree's first rule, and its children, last first.
pub fn split(counts: Counts, subtree: Subtree) -> (Size, List<Subtree>) {
  proved require is_in_range(counts.skeleton, label_of(subtree))
  proved require counts.covers(subtree.size)
  claim never panics
  claim counts.skeleton.rules_for(subtree.name).has(result.0)
  claim fits(counts.skeleton, counts.skeleton.children_of(result.0), labels_of(result.1))
  claim parent_of(counts.skeleton, result.0, labels_of(result.1)) == label_of(subtree)

  size = subtree.size - 1
  alternatives = counts.skeleton.alternatives[subtree.name]
  var number = copy subtree.number
  for at, rule in alternatives {
    invariant number.value() + ways_by_rules(counts.skeleton, alternatives[..at], size)
      == subtree.number.value()

    run = counts.skeleton.shapes[rule].children
    count = counts.of_run(run)[size]
    if number.is_below(count) { return (rule, split_run(counts, run, size, number)) }
    number = number.minus(count) else never
  }

  never
}

fn split_run(counts: Counts, run: [Size], size: Size, take number: Natural) -> List<Subtree> {
  proved require number.value() < ways(counts.skeleton, run, size)
  proved require is_run(counts.skeleton, run) and counts.covers(size)
  claim terminates
  claim never panics
  claim fits(counts.skeleton, run, labels_of(result)) and size_of(labels_of(result)) == size
  claim run_number(counts.skeleton, run, labels_of(result)) == (old number).value()

  rightmost = run.first() else return []

  // Each name takes its share, from the left, and the rightmost gets what remains.
  var subtrees = List<Subtree>(), rest_size = size, rest_number = number
  for at in reverse 1..run.size {
    invariant is_run(counts.skeleton, run[..at]) and rest_size <= size
    invariant rest_number.value() < ways(counts.skeleton, run[..at], rest_size)
    invariant fits(counts.skeleton, run[at..], labels_of(subtrees))
    invariant rest_size + size_of(labels_of(subtrees)) == size
    invariant joined_number(
      counts.skeleton,
      run,
      rest_size,
      rest_number.value(),
      labels_of(subtrees),
    ) == (old number).value()

    proof parts_are_runs(counts.skeleton, run[..at + 1])
    (share, within) = find_share(counts, run[..at + 1], rest_size, rest_number)
    rest_size -= share
    (quotient, remainder) = within.divided_by(counts.of_run(run[..at])[rest_size])
    spec before = labels_of(subtrees)
    subtrees.insert(0, Subtree { name: run[at], size: share, number: quotient })
    prove labels_of(subtrees) == [label_of(subtrees[0])] + before
    prove run[..at + 1][at..] == [run[at]] and run[..at + 1][..at] == run[..at]
    rest_number = remainder
  }

  spec others = labels_of(subtrees)
  subtrees.insert(0, Subtree { name: rightmost, size: rest_size, number: rest_number })
  prove labels_of(subtrees) == [label_of(subtrees[0])] + others
  prove run[..1] == [rightmost]
  proof joining_gives_the_run_number(counts.skeleton, run, labels_of(subtrees), 1)
  subtrees
}

// Returns the size of the leftmost name, and the number among the derivations that share it.
fn find_share(counts: Counts, run: [Size], size: Size, take number: Natural) -> (Size, Natural) {
  proved require run.size >= 2 and number.value() < ways(counts.skeleton, run, size)
  proved require is_run(counts.skeleton, run) and counts.covers(size)
  claim never panics
  claim 0 < result.0 < size
  claim result.1.value() < ways_with_share(counts.skeleton, run, size, result.0)
  claim ways_before_share(counts.skeleton, run, size, result.0) + result.1.value()
    == (old number).value()

  leftmost = counts.of_run(run[run.size - 1..])
  rest = counts.of_run(run[..run.size - 1])
  var within = number
  for turn in 0..size - 1 {
    invariant ways_by_turns(counts.skeleton, run, size, turn) + within.value()
      == (old number).value()

    share = share_in(turn, size)
    count = leftmost[share].times(rest[size - share])
    if within.is_below(count) { return (share, within) }
    within = within.minus(count) else never
  }

  never
}

// Undoes split.
pub fn join(counts: Counts, rule: Size, children: [Subtree]) -> Subtree {
  proved require fits(counts.skeleton, counts.skeleton.children_of(rule), labels_of(children))
  proved require rule < counts.skeleton.shapes.size
    and counts.covers(size_of(labels_of(children)) + 1)
  claim never panics
  claim label_of(result) == parent_of(counts.skeleton, rule, labels_of(children))

  shape = counts.skeleton.shapes[rule]
  (size, within) = join_run(counts, shape.children, children)
  alternatives = counts.skeleton.alternatives[shape.name]
  earlier = alternatives[..alternatives.find(rule) else never]
  Subtree { name: shape.name, size: size + 1, number: within.plus(counts.by_rules(earlier, size)) }
}

// Returns the subtrees' total size, and their number among the run's derivations of that size.
fn join_run(counts: Counts, run: [Size], subtrees: [Subtree]) -> (Size, Natural) {
  proved require fits(counts.skeleton, run, labels_of(subtrees))
  proved require is_run(counts.skeleton, run) and counts.covers(size_of(labels_of(subtrees)))
  claim terminates
  claim never panics
  claim result.0 == size_of(labels_of(subtrees))
  claim result.1.value() == run_number(counts.skeleton, run, labels_of(subtrees))

  rightmost = subtrees.first() else return (0, Natural(0))

  spec labels = labels_of(subtrees)
  var size = rightmost.size, number = copy rightmost.number
  for at in 1..run.size {
    invariant size == size_of(labels[..at])
    invariant number.value() == run_number(counts.skeleton, run[..at], labels[..at])

    proof ends_are_runs(counts.skeleton, run, at)
    proof run_number_is_in_range(counts.skeleton, run[..at], labels[..at])
    prove size_of(labels[at + 1..]) >= 0
    prove size_of(labels[..at + 1]) == size + subtrees[at].size
    prove size_of(labels[..at + 1]) <= size_of(labels)
    leftmost = subtrees[at]
    within = number.plus_product(leftmost.number, counts.of_run(run[..at])[size])
    size += leftmost.size
    number = within.plus(counts.by_turns(run[..at + 1], size, turn_of(leftmost.size, size)))
  }

  (size, number)
}

// Undoes share_in.
pub fn turn_of(share: Size, size: Size) -> Size {
  proved require 0 < share < size
  claim result == turn_for(share, size)

  if 2 * share <= size { 2 * (share - 1) } else { 2 * (size - 1 - share) + 1 }
}

// The same order in exact numbers, for the claims.

// A Subtree in exact numbers.
pub spec data Label { name: Size, size: Int, number: Int }

pub spec fn label_of(subtree: Subtree) -> Label {
  Label { name: subtree.name, size: subtree.size, number: subtree.number.value() }
}

pub spec fn labels_of(subtrees: [Subtree]) -> [Label] { subtrees.map(subtree => label_of(subtree)) }

pub spec fn is_in_range(skeleton: Skeleton, label: Label) -> Bool {
  label.size > 0 and 0 <= label.number < ways(skeleton, [label.name], label.size)
}

// Whether there's one label for each name, with a number that's in range.
pub spec fn fits(skeleton: Skeleton, names: [Size], labels: [Label]) -> Bool {
  labels.size == names.size
    and every at, label in labels { label.name == names[at] and is_in_range(skeleton, label) }
}

pub spec fn size_of(labels: [Label]) -> Int { labels.sum(label => label.size) }

pub spec fn parent_of(skeleton: Skeleton, rule: Size, children: [Label]) -> Label {
  Label {
    name: skeleton.name_of(rule),
    size: size_of(children) + 1,
    number: ways_by_rules(skeleton, earlier_rules(skeleton, rule), size_of(children))
      + run_number(skeleton, skeleton.children_of(rule), children),
  }
}

spec fn earlier_rules(skeleton: Skeleton, rule: Size) -> [Size] {
  alternatives = skeleton.rules_for(skeleton.name_of(rule))
  alternatives[..alternatives.find(rule) else 0]
}

spec fn run_number(skeleton: Skeleton, run: [Size], labels: [Label]) -> Int {
  if run.is_empty() or labels.size != run.size { return 0 }
  leftmost = labels[run.size - 1]
  if run.size == 1 { return leftmost.number }

  (rest, rest_labels) = (run[..run.size - 1], labels[..run.size - 1])
  ways_before_share(skeleton, run, size_of(labels), leftmost.size)
    + leftmost.number * ways(skeleton, rest, size_of(rest_labels))
    + run_number(skeleton, rest, rest_labels)
}

spec fn ways_before_share(skeleton: Skeleton, run: [Size], size: Int, share: Int) -> Int {
  ways_by_turns(skeleton, run, size, turn_for(share, size))
}

spec fn ways_with_share(skeleton: Skeleton, run: [Size], size: Int, share: Int) -> Int {
  name = run.last() else return 0
  ways(skeleton, [name], share) * ways(skeleton, run[..run.size - 1], size - share)
}

pub spec fn turn_for(share: Int, size: Int) -> Int {
  if 2 * share <= size { 2 * (share - 1) } else { 2 * (size - 1 - share) + 1 }
}
