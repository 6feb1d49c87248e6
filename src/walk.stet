// Builds a derivation from the left, one choice at a time, and knows how many ways each option
// leaves to meet the quotas. The choices and their options come in the order that order.stet gives.
//
// order.stet numbers each child alone. That can't be done here, since how many derivations a child
// has to choose from depends on the quotas that those to its left have used.
import ./counts { share_in }
import ./moves { Tree }
import ./natural { Natural }
import ./order { turn_of }
import ./quota_counts { QuotaCounts }
import ./skeleton { start }

// Asks for a derivation of this run that has this size.
pub data Task { run: List<Size>, size: Size }

// The leftmost task is last. For each task, weights has how many ways there are to finish those
// to its right and meet the quotas, from each tally.
pub type Walk {
  counts: read QuotaCounts,
  tasks: List<Task>,
  weights: List<List<Natural>>,
  tally: Size?,
  pub readonly rules: List<Size>,
}

pub fn Walk.new(counts: QuotaCounts, size: Size) -> Walk {
  Walk {
    counts,
    tasks: [Task { run: [start], size }],
    weights: [counts.final_weights()],
    tally: 0,
    rules: [],
  }
}

pub fn Walk.is_done(self) -> Bool { @tasks.is_empty() }

// Returns how many derivations that meet the quotas go on from here with this option. One name has
// an option for each of its rules, and a longer run has one for each size of its leftmost name. An
// empty run has just one.
pub fn Walk.ways_after(self, option: Size) -> Natural {
  (run, size) = (@tasks[@tasks.size - 1].run[..], @tasks[@tasks.size - 1].size)
  weights = @weights[@tasks.size - 1]
  if run.is_empty() {
    return @counts.weigh(@counts.of_run(run)[0], @tally, weights)
  }

  if run.size == 1 {
    rule = @counts.quotas.skeleton.alternatives[run[0]][option]
    children = @counts.of_run(@counts.quotas.skeleton.shapes[rule].children)[size - 1]
    return @counts.weigh(children, @tally_with(rule), weights)
  }

  share = share_in(option, size)
  rest = @counts.of_run(run[..run.size - 1])[size - share]
  var total = Natural(0)
  for term in @counts.of_run(run[run.size - 1..])[share] {
    ways = @counts.weigh(rest, @counts.tallies.add(@tally, term.tally), weights)
    total = total.plus_product(term.count, ways)
  }

  total
}

fn Walk.tally_with(self, rule: Size) -> Size? {
  @counts.tallies.add(@tally, @counts.tallies.of_rule(rule))
}

pub fn Walk.choose(edit self, option: Size) {
  Task { run, size } = @tasks.pop() else never
  if run.is_empty() {
    _ = @weights.pop()
  } else if run.size == 1 {
    rule = @counts.quotas.skeleton.alternatives[run[0]][option]
    @tasks.push(Task { run: @counts.quotas.skeleton.shapes[rule].children, size: size - 1 })
    @tally = @tally_with(rule)
    @rules.push(rule)
  } else {
    share = share_in(option, size)
    rest = @counts.of_run(run[..run.size - 1])[size - share]
    weights = List.filled_by(@counts.tallies.count(), tally => {
      @counts.weigh(rest, tally, @weights[@weights.size - 1])
    })

    @weights.push(weights)
    @tasks.push(Task { run: run[..run.size - 1], size: size - share })
    @tasks.push(Task { run: run[run.size - 1..], size: share })
  }
}

// Returns the option that leads to this derivation, given that those so far have.
pub fn Walk.option_toward(self, tree: Tree) -> Size {
  (task, at) = (@tasks[@tasks.size - 1], @rules.size)
  match task.run {
    [] => 0
    [name] => @counts.quotas.skeleton.alternatives[name].find(tree.rules[at]) else never
    else => turn_of(tree.ends[at] - at, task.size)
  }
}
