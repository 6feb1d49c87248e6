// How many ways there are to derive a run of names, at each size.
//
// A run is a rule's children, or the last few of them, or one name. Like the children, it's listed
// last first. Rules that end with the same names share those counts.
import ./natural { Natural }
import ./skeleton { Skeleton, start }

// Each run has a column, with a count for each size.
pub type Counts { pub readonly skeleton: Skeleton, columns: Map<List<Size>, List<Natural>> }
  claim every run: List<Size> { @columns.has(run) == is_run(@skeleton, run) }
  claim every run, column in @columns {
    every size, count in column { count.value() == ways(@skeleton, run, size) }
  }

pub fn Counts.new(take skeleton: Skeleton, max_size: Size) -> Counts {
  claim terminates
  claim never panics
  claim result.skeleton == old skeleton
  claim result.covers(max_size) and result.height([start]) == max_size + 1

  runs = runs_of(skeleton)
  var counts = Counts { skeleton, columns: Map<List<Size>, List<Natural>>() }
  for run in runs { counts.columns[run] = [] }

  // A count depends only on those of smaller sizes, even if rules are empty or cyclic, since every
  // name takes at least one rule.
  for size in 0..max_size + 1 {
    for done, run in runs {
      invariant every at, other in runs {
        counts.height(other) == if at < done { size + 1 } else { size }
      }

      counts.extend_column(run)
    }
  }

  counts
}

pub fn runs_of(skeleton: Skeleton) -> List<List<Size>> {
  claim every run: List<Size> { result.has(run) == is_run(skeleton, run) }
  claim every at, run in result { not result[..at].has(run) }

  var runs = Set<List<Size>>()
  for name in 0..skeleton.alternatives.size {
    invariant every run: List<Size> { runs.has(run) == (run.size == 1 and run[0] < name) }

    runs.add([name])
  }

  for shape in skeleton.shapes { add_ends(edit runs, shape.children) }
  runs.keys()
}

// Adds a rule's children, and each run that they end with.
fn add_ends(edit runs: Set<List<Size>>, children: [Size]) {
  claim every run: List<Size> {
    runs.has(run) == ((old runs).has(run) or run.is_prefix_of(children))
  }

  for end in 0..children.size + 1 {
    invariant every run: List<Size> {
      runs.has(run) == ((old runs).has(run) or (run.size < end and run.is_prefix_of(children)))
    }

    runs.add(children[..end])
  }
}

fn Counts.extend_column(edit self, run: [Size]) {
  proved require is_run(@skeleton, run) and @covers(@height(run) - 1)
  claim never panics
  claim @skeleton == old @skeleton
  claim every other: List<Size> {
    @height(other) == (old self).height(other) + if other == run { 1 } else { 0 }
  }

  count = @work_out(run, @of_run(run).size)
  edit column = @columns.get(run) else never
  column.push(count)
}

// Returns a run's counts, by size.
pub fn Counts.of_run(self, run: [Size]) -> [Natural] {
  proved require is_run(@skeleton, run)
  claim never panics
  claim result.size == @height(run)
  claim every size, count in result { count.value() == ways(@skeleton, run, size) }

  @columns.get(run) else never
}

fn Counts.work_out(self, run: [Size], size: Size) -> Natural {
  proved require is_run(@skeleton, run) and @covers(size - 1)
  claim never panics
  claim result.value() == ways(@skeleton, run, size)

  if run.is_empty() {
    return Natural(if size == 0 { 1 } else { 0 })
  }

  if size == 0 { return Natural(0) }
  if run.size == 1 { return @by_rules(@skeleton.alternatives[run[0]], size - 1) }
  @by_turns(run, size, size - 1)
}

// Counts the derivations that start with one of these rules, and then take this many more.
pub fn Counts.by_rules(self, rules: [Size], size: Size) -> Natural {
  proved require @covers(size) and every rule in rules { rule < @skeleton.shapes.size }
  claim never panics
  claim result.value() == ways_by_rules(@skeleton, rules, size)

  var total = Natural(0)
  for rule in rules {
    total = total.plus(@of_run(@skeleton.shapes[rule].children)[size])
  }

  total
}

// Counts a run's derivations in the first few of the size - 1 turns. Each turn shares the size in
// another way between the leftmost name and the rest.
pub fn Counts.by_turns(self, run: [Size], size: Size, turns: Size) -> Natural {
  require run.size >= 2, turns < size
  proved require is_run(@skeleton, run) and @covers(size - 1)
  claim never panics
  claim result.value() == ways_by_turns(@skeleton, run, size, turns)

  // The turns take shares from both ends, but adding up each end in order is faster.
  proof turns_are_two_ranges(@skeleton, run, size, turns)
  @by_shares(run, size, 1, 1 + (turns + 1) / 2).plus(@by_shares(run, size, size - turns / 2, size))
}

// Counts a run's derivations whose leftmost name has a size in from..to.
fn Counts.by_shares(self, run: [Size], size: Size, from: Size, to: Size) -> Natural {
  require run.size >= 2, 0 < from <= to <= size
  proved require is_run(@skeleton, run) and @covers(size - 1)
  claim never panics
  claim result.value() == ways_by_shares(@skeleton, run, size, from, to)

  leftmost = @of_run(run[run.size - 1..])
  rest = @of_run(run[..run.size - 1])
  var total = Natural(0)
  for share in from..to {
    total = total.plus_product(leftmost[share], rest[size - share])
  }

  total
}

// Returns the size that the leftmost name gets in each turn: 1, size - 1, 2, size - 2 and so on.
// Working inward from both ends makes a search as short as the smaller side, so a whole derivation
// takes n log n turns, where counting upward could take n squared.
pub fn share_in(turn: Size, size: Size) -> Size {
  proved require turn < size
  claim result == nth_share(turn, size)

  if turn % 2 == 0 { 1 + turn / 2 } else { size - 1 - turn / 2 }
}

// Which counts there are, for the claims.

pub spec fn is_run(skeleton: Skeleton, run: [Size]) -> Bool {
  (run.size == 1 and run[0] < skeleton.alternatives.size)
    or any shape in skeleton.shapes { run.is_prefix_of(shape.children) }
}

// How many sizes have been counted for a run.
pub spec fn Counts.height(self, run: [Size]) -> Int { @columns.get(run)?.size else 0 }

// Whether every run has been counted up to this size.
pub spec fn Counts.covers(self, size: Int) -> Bool {
  every _, column in @columns { size < column.size }
}

pub proof fn parts_are_runs(skeleton: Skeleton, run: [Size]) {
  require is_run(skeleton, run), run.size >= 2
  claim is_run(skeleton, run[run.size - 1..]) and is_run(skeleton, run[..run.size - 1])
}

pub proof fn ends_are_runs(skeleton: Skeleton, run: [Size], length: Int) {
  require is_run(skeleton, run), 0 < length <= run.size
  claim is_run(skeleton, run[..length])
}

// The same counts as exact numbers, for the claims.

pub spec fn ways(skeleton: Skeleton, run: [Size], size: Int) -> Int {
  decreases (max(size, 0), max(size, 0), 0)
  claim result >= 0

  if run.is_empty() {
    return if size == 0 { 1 } else { 0 }
  }

  if size <= 0 { return 0 }
  if run.size == 1 {
    return ways_by_rules(skeleton, skeleton.rules_for(run[0]), size - 1)
  }

  ways_by_turns(skeleton, run, size, size - 1)
}

pub spec fn ways_by_rules(skeleton: Skeleton, rules: [Size], size: Int) -> Int {
  decreases (max(size, 0), max(size, 0), rules.size)
  claim result >= 0

  rule = rules.last() else return 0
  ways_by_rules(skeleton, rules[..rules.size - 1], size)
    + ways(skeleton, skeleton.children_of(rule), size)
}

pub spec fn ways_by_turns(skeleton: Skeleton, run: [Size], size: Int, turns: Int) -> Int {
  decreases (max(size, 0), max(turns, 0), 0)
  claim result >= 0

  if run.is_empty() or not (0 < turns < size) { return 0 }
  share = nth_share(turns - 1, size)
  ways_by_turns(skeleton, run, size, turns - 1)
    + ways(skeleton, run[run.size - 1..], share) * ways(skeleton, run[..run.size - 1], size - share)
}

pub spec fn nth_share(turn: Int, size: Int) -> Int {
  if turn % 2 == 0 { 1 + turn / 2 } else { size - 1 - turn / 2 }
}

spec fn ways_by_shares(skeleton: Skeleton, run: [Size], size: Int, from: Int, to: Int) -> Int {
  decreases max(to - from, 0)

  if run.is_empty() or to <= from { return 0 }
  share = to - 1
  ways_by_shares(skeleton, run, size, from, share)
    + ways(skeleton, run[run.size - 1..], share) * ways(skeleton, run[..run.size - 1], size - share)
}

proof fn shares_add_up(skeleton: Skeleton, run: [Size], size: Int, from: Int, to: Int) {
  require from < to
  claim ways_by_shares(skeleton, run, size, from, to)
    == ways_by_shares(skeleton, run, size, from, from + 1)
      + ways_by_shares(skeleton, run, size, from + 1, to)
}

proof fn turns_are_two_ranges(skeleton: Skeleton, run: [Size], size: Int, turns: Int) {
  require run.size >= 2, 0 <= turns < size
  claim ways_by_turns(skeleton, run, size, turns)
    == ways_by_shares(skeleton, run, size, 1, 1 + (turns + 1) / 2)
      + ways_by_shares(skeleton, run, size, size - turns / 2, size)

  if turns > 0 {
    turns_are_two_ranges(skeleton, run, size, turns - 1)
    if turns % 2 == 0 { shares_add_up(skeleton, run, size, size - turns / 2, size) }
  }
}
