// The order in which one name's derivations of one size are numbered, a rule at a time.
//
// They're ordered by their first rule, then by the size of its leftmost child, then by that child's
// number, and then in the same way by the other children.
import ./counts { Counts, share_in }
import ./natural { Natural }

// Stands for the derivation of this name that has this size and number.
pub data Subtree { name: Size, size: Size, number: Natural }

// Returns a subtree's first rule, and its children, last first.
pub fn split(counts: Counts, subtree: Subtree) -> (Size, List<Subtree>) {
  var number = copy subtree.number
  for rule in counts.skeleton.alternatives[subtree.name] {
    run = counts.skeleton.shapes[rule].children
    count = counts.of_run(run)[subtree.size - 1]
    if number.is_below(count) {
      return (rule, split_run(counts, run, subtree.size - 1, number))
    }

    number = number.minus(count) else panic("the number isn't below the count")
  }

  panic("the number is below the name's count")
}

fn split_run(counts: Counts, run: [Size], size: Size, take number: Natural) -> List<Subtree> {
  name = run.last() else return []
  if run.size == 1 { return [Subtree { name, size, number }] }

  rest = run[..run.size - 1]
  (share, within) = find_share(counts, run, size, number)
  (leftmost_number, rest_number) = within.divided_by(counts.of_run(rest)[size - share])
  var subtrees = split_run(counts, rest, size - share, rest_number)
  subtrees.push(Subtree { name, size: share, number: leftmost_number })
  subtrees
}

// Returns the size of the leftmost name, and the number among the derivations that share it.
fn find_share(counts: Counts, run: [Size], size: Size, take number: Natural) -> (Size, Natural) {
  leftmost = counts.of_run(run[run.size - 1..])
  rest = counts.of_run(run[..run.size - 1])
  var within = number
  for turn in 0..size - 1 {
    share = share_in(turn, size)
    count = leftmost[share].times(rest[size - share])
    if within.is_below(count) { return (share, within) }
    within = within.minus(count) else panic("the number isn't below the count")
  }

  panic("the number is below the run's count")
}

// Undoes split.
pub fn join(counts: Counts, rule: Size, children: [Subtree]) -> Subtree {
  shape = counts.skeleton.shapes[rule]
  size = children.sum(child => child.size)
  alternatives = counts.skeleton.alternatives[shape.name]
  earlier = alternatives[..alternatives.find(rule) else panic("a rule is listed under its name")]
  number = counts.by_rules(earlier, size).plus(join_run(counts, shape.children, size, children))
  Subtree { name: shape.name, size: size + 1, number }
}

fn join_run(counts: Counts, run: [Size], size: Size, subtrees: [Subtree]) -> Natural {
  leftmost = subtrees.last() else return Natural(0)
  if run.size == 1 { return leftmost.number }

  rest = run[..run.size - 1]
  rest_size = size - leftmost.size
  join_run(counts, rest, rest_size, subtrees[..rest.size])
    .plus_product(leftmost.number, counts.of_run(rest)[rest_size])
    .plus(counts.by_turns(run, size, turn_of(leftmost.size, size)))
}

// Undoes share_in.
fn turn_of(share: Size, size: Size) -> Size {
  if 2 * share <= size { 2 * (share - 1) } else { 2 * (size - 1 - share) + 1 }
}
