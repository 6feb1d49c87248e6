// How many ways there are to derive a run of names, at each size.
//
// A run is a rule's children, or the last few of them, or one name. Like the children, it's listed
// last first. Rules that end with the same names share those counts.
import ./natural { Natural }
import ./skeleton { Skeleton }

// Each run has a column, with a count for each size.
pub type Counts { pub readonly skeleton: Skeleton, columns: Map<List<Size>, List<Natural>> }
  claim every run, column in @columns {
    every size, count in column { count.value() == ways(@skeleton, run, size) }
  }

pub fn Counts.new(take skeleton: Skeleton, max_size: Size) -> Counts {
  claim result.skeleton == old skeleton

  runs = runs_of(skeleton)
  var counts = Counts { skeleton, columns: Map<List<Size>, List<Natural>>() }
  for run in runs { counts.columns[run] = [] }

  // A count depends only on those of smaller sizes, even if rules are empty or cyclic, since every
  // name takes at least one rule.
  for _ in 0..=max_size {
    for run in runs { counts.extend_column(run) }
  }

  counts
}

fn runs_of(skeleton: Skeleton) -> List<List<Size>> {
  var runs = Set<List<Size>>()
  for shape in skeleton.shapes {
    runs.add([shape.name])
    for end in 0..=shape.children.size { runs.add(shape.children[..end]) }
  }

  runs.keys()
}

fn Counts.extend_column(edit self, run: [Size]) {
  claim @skeleton == old @skeleton

  count = @work_out(run, @of_run(run).size)
  edit column = @columns.get(run) else panic("every run has a column")
  column.push(count)
}

// Returns a run's counts, by size.
pub fn Counts.of_run(self, run: [Size]) -> [Natural] {
  claim every size, count in result { count.value() == ways(@skeleton, run, size) }

  @columns.get(run) else panic("every run has a column")
}

fn Counts.work_out(self, run: [Size], size: Size) -> Natural {
  claim result.value() == ways(@skeleton, run, size)

  if run.is_empty() {
    return Natural(if size == 0 { 1 } else { 0 })
  }

  if size == 0 { return Natural(0) }
  if run.size == 1 { return @by_rules(@skeleton.alternatives[run[0]], size - 1) }
  @by_turns(run, size, size - 1)
}

// Counts the derivations that start with one of these rules, and then take this many more.
pub fn Counts.by_rules(self, rules: [Size], size: Size) -> Natural {
  claim result.value() == ways_by_rules(@skeleton, rules, size)

  var total = Natural(0)
  for rule in rules {
    total = total.plus(@of_run(@skeleton.shapes[rule].children)[size])
  }

  total
}

// Counts a run's derivations in the first few of the size - 1 turns. Each turn shares the size in
// another way between the leftmost name and the rest.
pub fn Counts.by_turns(self, run: [Size], size: Size, turns: Size) -> Natural {
  require run.size >= 2, turns < size
  claim result.value() == ways_by_turns(@skeleton, run, size, turns)

  // The turns take shares from both ends, but adding up each end in order is faster.
  proof turns_are_two_ranges(@skeleton, run, size, turns)
  @by_shares(run, size, 1, 1 + (turns + 1) / 2).plus(@by_shares(run, size, size - turns / 2, size))
}

// Counts a run's derivations whose leftmost name has a size in from..to.
fn Counts.by_shares(self, run: [Size], size: Size, from: Size, to: Size) -> Natural {
  require run.size >= 2, from <= to <= size
  claim result.value() == ways_by_shares(@skeleton, run, size, from, to)

  leftmost = @of_run(run[run.size - 1..])
  rest = @of_run(run[..run.size - 1])
  var total = Natural(0)
  for share in from..to {
    total = total.plus_product(leftmost[share], rest[size - share])
  }

  total
}

// Returns the size that the leftmost name gets in each turn: 1, size - 1, 2, size - 2 and so on.
// Working inward from both ends makes a search as short as the smaller side, so a whole derivation
// takes n log n turns, where counting upward could take n squared.
pub fn share_in(turn: Size, size: Size) -> Size {
  claim result == nth_share(turn, size)

  if turn % 2 == 0 { 1 + turn / 2 } else { size - 1 - turn / 2 }
}

// The same counts as exact numbers, for the claims.

pub spec fn ways(skeleton: Skeleton, run: [Size], size: Int) -> Int {
  decreases (max(size, 0), max(size, 0), 0)
  claim result >= 0

  if run.is_empty() {
    return if size == 0 { 1 } else { 0 }
  }

  if size <= 0 { return 0 }
  if run.size == 1 {
    return ways_by_rules(skeleton, skeleton.rules_for(run[0]), size - 1)
  }

  ways_by_turns(skeleton, run, size, size - 1)
}

pub spec fn ways_by_rules(skeleton: Skeleton, rules: [Size], size: Int) -> Int {
  decreases (max(size, 0), max(size, 0), rules.size)
  claim result >= 0

  rule = rules.last() else return 0
  ways_by_rules(skeleton, rules[..rules.size - 1], size)
    + ways(skeleton, skeleton.children_of(rule), size)
}

pub spec fn ways_by_turns(skeleton: Skeleton, run: [Size], size: Int, turns: Int) -> Int {
  decreases (max(size, 0), max(turns, 0), 0)
  claim result >= 0

  if run.is_empty() or not (0 < turns < size) { return 0 }
  share = nth_share(turns - 1, size)
  ways_by_turns(skeleton, run, size, turns - 1)
    + ways(skeleton, run[run.size - 1..], share) * ways(skeleton, run[..run.size - 1], size - share)
}

pub spec fn nth_share(turn: Int, size: Int) -> Int {
  if turn % 2 == 0 { 1 + turn / 2 } else { size - 1 - turn / 2 }
}

spec fn ways_by_shares(skeleton: Skeleton, run: [Size], size: Int, from: Int, to: Int) -> Int {
  decreases max(to - from, 0)

  if run.is_empty() or to <= from { return 0 }
  share = to - 1
  ways_by_shares(skeleton, run, size, from, share)
    + ways(skeleton, run[run.size - 1..], share) * ways(skeleton, run[..run.size - 1], size - share)
}

proof fn shares_add_up(skeleton: Skeleton, run: [Size], size: Int, from: Int, to: Int) {
  require from < to
  claim ways_by_shares(skeleton, run, size, from, to)
    == ways_by_shares(skeleton, run, size, from, from + 1)
      + ways_by_shares(skeleton, run, size, from + 1, to)
}

proof fn turns_are_two_ranges(skeleton: Skeleton, run: [Size], size: Int, turns: Int) {
  require run.size >= 2, 0 <= turns < size
  claim ways_by_turns(skeleton, run, size, turns)
    == ways_by_shares(skeleton, run, size, 1, 1 + (turns + 1) / 2)
      + ways_by_shares(skeleton, run, size, size - turns / 2, size)

  if turns > 0 {
    turns_are_two_ranges(skeleton, run, size, turns - 1)
    if turns % 2 == 0 { shares_add_up(skeleton, run, size, size - turns / 2, size) }
  }
}
