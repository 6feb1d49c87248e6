// Makes the choices of choices.stet one at a time, and counts the ways on that each option leaves.
//
// order.stet numbers each child alone. That can't be done here, since how many derivations a child
// has to choose from depends on the quotas that those to its left have used.
part blocks, proofs/blocks

import ./choices {
  Place, Task, a_subtree_is_taken_whole, equal_blocks_go_together, first_place, rules_from,
  some_option_leads_on, ways_by_options, ways_on,
}
import ./counts { share_in }
import ./kinds { are_kinds, are_numbered_in_order, banned }
import ./natural { Natural }
import ./order { turn_of }
import ./quota_counts {
  QuotaCounts, a_term_adds_its_ways, are_weights, terms_give_the_ways, ways_through,
  weighing_gives_the_ways,
}
import ./quotas { Quotas }
import ./skeleton { start }
import ./tallies { is_tally }
import ./tree { Tree }

// The leftmost task is last. For each task, weights has how many ways there are to finish those
// to its right and meet the quotas, from each tally. block_sizes is where blocks.stet keeps
// a size for each kind of option. It's here so that each choice needn't allocate a list.
pub type Walk {
  pub readonly counts: read QuotaCounts,
  tasks: List<Task>,
  weights: List<List<Natural>>,
  tally: Size?,
  block_sizes: List<Natural>,
  pub readonly rules: List<Size>,
}
  claim is_tally(@counts.quotas().list, @tally) and @weights.size == @tasks.size
  claim @block_sizes.size > 0 and @block_sizes[banned].value() == 0
  claim every task in @tasks { @counts.has_counted(task) }
  claim every at, weights in @weights { are_weights(@counts.quotas(), weights, @tasks[..at]) }

pub fn Walk.new(counts: QuotaCounts, size: Size) -> Walk {
  proved require counts.covers(size)
  claim result.counts.quotas() == counts.quotas()
  claim result.place() == first_place(size) and result.rules.is_empty()

  Walk {
    counts,
    tasks: [Task { run: [start], size }],
    weights: [counts.final_weights()],
    tally: 0,
    block_sizes: [Natural(0)],
    rules: [],
  }
}

pub spec fn Walk.place(self) -> Place { Place { tasks: @tasks, tally: @tally } }

pub fn Walk.is_done(self) -> Bool {
  claim result == @place().tasks.is_empty()

  @tasks.is_empty()
}

fn Walk.option_count(self) -> Size {
  proved require @place().options(@counts.quotas()) > 0
  claim result == @place().options(@counts.quotas())

  task = @tasks[@tasks.size - 1]
  match task.run {
    [] => 1
    [name] => @counts.quotas().skeleton.alternatives[name].size
    else => task.size - 1
  }
}

// Returns how many derivations that meet the quotas go on from here with this option. No caller
// needs that for the last one, and so not for an empty run, which has no other.
fn Walk.ways_after(self, option: Size) -> Natural {
  spec quotas = @counts.quotas()
  proved require option + 1 < @place().options(quotas)
  claim result.value() == ways_on(quotas, @place().after(quotas, option))

  top = @tasks.size - 1
  (run, size) = (@tasks[top].run[..], @tasks[top].size)
  if run.size == 1 {
    rule = @counts.quotas().skeleton.alternatives[run[0]][option]
    children = @counts.quotas().skeleton.shapes[rule].children
    tally = @counts.tallies.add(@tally, @counts.tallies.of_rule(rule))
    spec next = Task { run: children, size: size - 1 }
    spec below = Place { tasks: @tasks[..top], tally }
    terms = @counts.of_run(children)[size - 1]
    proof weighing_gives_the_ways(quotas, terms, next, below, @weights[top])
    return @counts.weigh(terms, tally, @weights[top])
  }

  share = share_in(option, size)
  leftmost = @counts.of_run(run[run.size - 1..])[share]
  rest = @counts.of_run(run[..run.size - 1])[size - share]
  spec left_task = Task { run: run[run.size - 1..], size: share }
  spec rest_task = Task { run: run[..run.size - 1], size: size - share }
  spec below = Place { tasks: @tasks[..top], tally: @tally }
  prove @place().after(quotas, option) == below.and_first(rest_task).and_first(left_task)
  proof terms_give_the_ways(quotas, leftmost, left_task, below.and_first(rest_task))
  var total = Natural(0)
  for done, term in leftmost {
    invariant total.value() == ways_through(quotas, leftmost[..done], below.and_first(rest_task))

    proof weighing_gives_the_ways(
      quotas,
      rest,
      rest_task,
      below.plus(quotas, term.tally),
      @weights[top],
    )
    proof a_term_adds_its_ways(quotas, leftmost, done, below.and_first(rest_task))
    ways = @counts.weigh(rest, @counts.tallies.add(@tally, term.tally), @weights[top])
    total = total.plus_product(term.count, ways)
  }

  total
}

pub fn Walk.choose(edit self, option: Size) {
  spec quotas = (old self).counts.quotas()
  proved require option < @place().options(quotas)
  claim @counts.quotas() == quotas
  claim @place() == (old self).place().after(quotas, option)
  claim @rules == old @rules + (old self).place().applies(quotas, option)

  Task { run, size } = @tasks.pop() else never
  if run.is_empty() {
    _ = @weights.pop()
  } else if run.size == 1 {
    rule = @counts.quotas().skeleton.alternatives[run[0]][option]
    @tasks.push(Task { run: @counts.quotas().skeleton.shapes[rule].children, size: size - 1 })
    @tally = @counts.tallies.add(@tally, @counts.tallies.of_rule(rule))
    @rules.push(rule)
  } else {
    share = share_in(option, size)
    var rest = Task { run, size: size - share }
    leftmost = Task { run: rest.run.split_off(rest.run.size - 1), size: share }
    weights = @counts.weights_before(rest, @weights[@tasks.size], proof_only(@tasks))
    @weights.push(weights)
    @tasks.push(rest)
    @tasks.push(leftmost)
  }
}

// Returns the option that leads to this derivation, given that those so far have.
pub fn Walk.option_toward(self, tree: Tree) -> Size {
  spec quotas = @counts.quotas()
  proved require tree.is_of(quotas.skeleton) and @rules.size <= tree.rules.size

  spec rest = tree.rules[@rules.size..]
  proved require not @place().tasks.is_empty() and @place().is_finished_by(quotas, rest)
  claim result == @place().option_toward(quotas, rest)

  proof some_option_leads_on(quotas, @place(), rest)
  (run, at) = (@tasks[@tasks.size - 1].run[..], @rules.size)
  name = run.last() else return 0
  if run.size == 1 {
    return @counts.quotas().skeleton.alternatives[name].find(tree.rules[at]) else never
  }

  proof a_subtree_is_taken_whole(quotas.skeleton, name, rest, tree.ends[at] - at)
  turn_of(tree.ends[at] - at, @tasks[@tasks.size - 1].size)
}
