// How many ways there are to derive a run of names, at each size.
//
// A run is a rule's children, or the last few of them, or one name. Like the children, it's listed
// last first. Rules that end with the same names share those counts.
import ./natural { Natural }
import ./skeleton { Skeleton }

// Each run has a column, with a count for each size.
pub type Counts { pub readonly skeleton: Skeleton, columns: Map<List<Size>, List<Natural>> }

pub fn Counts.new(take skeleton: Skeleton, max_size: Size) -> Counts {
  runs = runs_of(skeleton)
  var counts = Counts { skeleton, columns: Map.of(runs, run => (run, List<Natural>())) }

  // A count depends only on those of smaller sizes, even if rules are empty or cyclic, since every
  // name takes at least one rule.
  for size in 0..=max_size {
    for run in runs {
      count = counts.work_out(run, size)
      edit column = counts.columns.get(run) else panic("every run has a column")
      column.push(count)
    }
  }

  counts
}

fn runs_of(skeleton: Skeleton) -> List<List<Size>> {
  var runs = Set<List<Size>>()
  for shape in skeleton.shapes {
    runs.add([shape.name])
    for end in 0..=shape.children.size { runs.add(shape.children[..end]) }
  }

  runs.keys()
}

// Returns a run's counts, by size.
pub fn Counts.of_run(self, run: [Size]) -> [Natural] {
  @columns.get(run) else panic("every run has a column")
}

fn Counts.work_out(self, run: [Size], size: Size) -> Natural {
  if run.is_empty() {
    return Natural(if size == 0 { 1 } else { 0 })
  }

  if size == 0 { return Natural(0) }
  if run.size == 1 { @sum_over_rules(run[0], size) } else { @sum_over_splits(run, size) }
}

fn Counts.sum_over_rules(self, name: Size, size: Size) -> Natural {
  var total = Natural(0)
  for rule in @skeleton.alternatives[name] {
    total = total.plus(@of_run(@skeleton.shapes[rule].children)[size - 1])
  }

  total
}

// Adds up the ways to share the size between the leftmost name and the rest.
fn Counts.sum_over_splits(self, run: [Size], size: Size) -> Natural {
  leftmost = @of_run(run[run.size - 1..])
  rest = @of_run(run[..run.size - 1])
  var total = Natural(0)
  for share in 1..size {
    total = total.plus_product(leftmost[share], rest[size - share])
  }

  total
}
