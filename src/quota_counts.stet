// Like counts.stet, but each count is split up by the tally of the derivations' rules.
part proofs/quota_counts

import ./choices { Place, Task, ways_by_options, ways_on }
import ./counts { is_run, nth_share, runs_of, share_in }
import ./kinds { are_kinds, kinds_of }
import ./natural { Natural }
import ./quota { cost_of }
import ./quotas { Quotas }
import ./skeleton { start }
import ./tallies { Tallies, is_tally, sum_of, sums_regroup, tally_of, zero_adds_nothing }

// Says that this many derivations have this tally.
pub data Term { tally: Size, count: Natural }

// Each run has a column, with a list of terms for each size. Most tallies never occur, and those
// are left out. For each name, kinds has the kind of each of its rules.
pub type QuotaCounts {
  pub readonly tallies: Tallies,
  pub readonly kinds: List<List<Size>>,
  columns: Map<List<Size>, List<List<Term>>>,
}
  claim @kinds.size == @tallies.quotas.skeleton.alternatives.size
  claim every name, kinds in @kinds {
    are_kinds(@tallies.quotas, @tallies.quotas.skeleton.alternatives[name], kinds)
  }

  claim every run: List<Size> { @columns.has(run) == is_run(@tallies.quotas.skeleton, run) }
  claim every run, column in @columns {
    every size, terms in column { stand_for(@tallies.quotas, terms, Task { run, size }) }
  }

pub fn QuotaCounts.new(quotas: Quotas, max_size: Size) -> QuotaCounts {
  claim result.quotas() == quotas
  claim result.covers(max_size) and result.height([start]) == max_size + 1

  tallies = Tallies(quotas)
  runs = runs_of(tallies.quotas.skeleton)
  kinds = List.filled_by(
    tallies.quotas.skeleton.alternatives.size,
    name => kinds_of(tallies.quotas, name),
  )
  var counts = QuotaCounts { tallies, kinds, columns: Map<List<Size>, List<List<Term>>>() }

  for run in runs { counts.columns[run] = [] }
  prove every run: List<Size> { counts.columns.has(run) == runs.has(run) }
  for size in 0..max_size + 1 {
    for done, run in runs {
      invariant every at, other in runs {
        counts.height(other) == if at < done { size + 1 } else { size }
      }

      counts.extend_column(run)
    }
  }

  counts
}

pub fn QuotaCounts.quotas(self) -> read Quotas { @tallies.quotas }

fn QuotaCounts.extend_column(edit self, run: [Size]) {
  proved require is_run(@quotas().skeleton, run) and @covers(@height(run) - 1)
  claim @tallies == old @tallies
  claim every other: List<Size> {
    @height(other) == (old self).height(other) + if other == run { 1 } else { 0 }
  }

  terms = @work_out(run, @of_run(run).size)
  edit column = @columns.get(run) else never
  column.push(terms)
}

// Returns a run's terms, by size.
pub fn QuotaCounts.of_run(self, run: [Size]) -> [List<Term>] {
  proved require is_run(@quotas().skeleton, run)
  claim result.size == @height(run)
  claim every size, terms in result { stand_for(@quotas(), terms, Task { run, size }) }

  @columns.get(run) else never
}

fn QuotaCounts.work_out(self, run: [Size], size: Size) -> List<Term> {
  proved require is_run(@quotas().skeleton, run) and @covers(size - 1)
  claim stand_for(@quotas(), result, Task { run, size })

  if run.is_empty() and size == 0 {
    only = Term { tally: 0, count: Natural(1) }
    proof nothing_is_derived_once(@quotas(), only)
    return [only]
  }

  if run.is_empty() or size == 0 { return [] }

  totals = if run.size == 1 { @by_rules(run[0], size) } else { @by_turns(run, size) }
  terms = totals.filter(term => not term.count.is_zero())
  proof zeros_can_go(@quotas(), totals, terms, Task { run, size })
  terms
}

// This and by_turns return a term for every tally.
fn QuotaCounts.by_rules(self, name: Size, size: Size) -> List<Term> {
  proved require name < @quotas().skeleton.alternatives.size and size > 0 and @covers(size - 1)

  spec task = Task { run: [name], size }
  claim are_totals(@quotas(), result, task, @quotas().skeleton.alternatives[name].size)

  var totals = @no_totals()
  proof totals_start_at_zero(@quotas(), totals, task)
  for option, rule in @quotas().skeleton.alternatives[name] {
    // The totals stand for the rules so far.
    invariant are_totals(@quotas(), totals, task, option)

    children = @of_run(@quotas().skeleton.shapes[rule].children)[size - 1]
    spec before = totals
    @add_products(edit totals, @tallies.of_rule(rule), Natural(1), children)
    proof one_more_rule(@quotas(), before, totals, task, option, children)
  }

  totals
}

fn QuotaCounts.by_turns(self, run: [Size], size: Size) -> List<Term> {
  proved require is_run(@quotas().skeleton, run) and run.size >= 2
  proved require size > 0 and @covers(size - 1)

  spec task = Task { run, size }
  claim are_totals(@quotas(), result, task, size - 1)

  leftmost = @of_run(run[run.size - 1..])
  rest = @of_run(run[..run.size - 1])
  var totals = @no_totals()
  proof totals_start_at_zero(@quotas(), totals, task)
  for turn in 0..size - 1 {
    // The totals stand for the turns so far.
    invariant are_totals(@quotas(), totals, task, turn)

    share = share_in(turn, size)
    spec before = totals
    spec rest_task = Task { run: run[..run.size - 1], size: size - share }
    for done, term in leftmost[share] {
      spec middle = totals
      @add_products(edit totals, term.tally, term.count, rest[size - share])
      proof one_more_term(
        @quotas(),
        before,
        middle,
        totals,
        leftmost[share],
        done,
        rest[size - share],
        rest_task,
      )
    }

    proof one_more_turn(@quotas(), before, totals, task, turn, leftmost[share])
  }

  totals
}

fn QuotaCounts.no_totals(self) -> List<Term> {
  claim has_every_tally(@quotas(), result) and every term in result { term.count.value() == 0 }

  List.filled_by(@tallies.count(), tally => Term { tally, count: Natural(0) })
}

// Adds the ways to follow one of count derivations, which have this tally, with one of the terms'.
fn QuotaCounts.add_products(
  self,
  edit totals: List<Term>,
  tally: Size?,
  count: Natural,
  terms: [Term],
) {
  proved require has_every_tally(@quotas(), totals)
  proved require is_tally(@quotas().list, tally) and have_tallies(@quotas(), terms)
  claim has_every_tally(@quotas(), totals)
  claim gain_products(@quotas(), old totals, totals, tally, count.value(), terms)

  for done, term in terms {
    spec before = totals
    if @tallies.add(tally, term.tally) is some(sum) {
      edit total = totals[sum]
      total.count = total.count.plus_product(count, term.count)
    }

    proof one_more_product(@quotas(), old totals, before, totals, tally, count.value(), terms, done)
  }
}

// Adds up a weight for each of the terms' derivations. That's the weight of the tally that it
// reaches from this one.
pub fn QuotaCounts.weigh(self, terms: [Term], tally: Size?, weights: [Natural]) -> Natural {
  proved require is_tally(@quotas().list, tally) and have_tallies(@quotas(), terms)
  proved require weights.size == cost_of(@quotas().list)
  claim result.value() == weighted(@quotas(), terms, tally, weights)

  var total = Natural(0)
  for done, term in terms {
    invariant total.value() == weighted(@quotas(), terms[..done], tally, weights)

    sum = @tallies.add(tally, term.tally) else continue
    total = total.plus_product(term.count, weights[sum])
  }

  total
}

// These count a derivation once if it meets the quotas, and otherwise not at all.
pub fn QuotaCounts.final_weights(self) -> List<Natural> {
  claim are_weights(@quotas(), result, [])

  @tallies.is_enough.map(is_enough => Natural(if is_enough { 1 } else { 0 }))
}

// Takes the weights for some later tasks, and returns those for doing this one first.
pub fn QuotaCounts.weights_before(
  self,
  task: Task,
  weights: [Natural],
  later: ProofOnly<List<Task>>,
) -> List<Natural> {
  proved require @has_counted(task) and are_weights(@quotas(), weights, later)
  claim are_weights(@quotas(), result, later + [task])

  terms = @of_run(task.run)[task.size]
  prove every tally in 0..weights.size {
    weighted(@quotas(), terms, tally, weights)
      == ways_on(@quotas(), Place { tasks: later + [task], tally })
  } by {
    weighing_gives_the_ways(@quotas(), terms, task, Place { tasks: later, tally }, weights)
  }

  List.filled_by(weights.size, tally => @weigh(terms, tally, weights))
}

// The terms that the claims use.

// How many sizes have been counted for a run.
pub spec fn QuotaCounts.height(self, run: [Size]) -> Int { @columns.get(run)?.size else 0 }

// Whether every run has been counted up to this size.
pub spec fn QuotaCounts.covers(self, size: Int) -> Bool {
  every _, column in @columns { size < column.size }
}

pub spec fn QuotaCounts.has_counted(self, task: Task) -> Bool {
  is_run(@quotas().skeleton, task.run) and @covers(task.size)
}

// Whether doing the task first always leaves as many ways on as the terms say.
pub spec fn stand_for(quotas: Quotas, terms: [Term], task: Task) -> Bool {
  opaque
  have_tallies(quotas, terms) and every place: Place {
    if is_tally(quotas.list, place.tally) {
      ways_on(quotas, place.and_first(task)) == ways_through(quotas, terms, place)
    }
  }
}

pub spec fn have_tallies(quotas: Quotas, terms: [Term]) -> Bool {
  every term in terms { term.tally < cost_of(quotas.list) }
}

// How many ways there are to take one of the terms' derivations, and then go on from this place.
pub spec fn ways_through(quotas: Quotas, terms: [Term], place: Place) -> Int {
  terms.sum(term => term.count.value() * ways_on(quotas, place.plus(quotas, term.tally)))
}

// Whether these are how many ways there are to finish the tasks, from each tally.
pub spec fn are_weights(quotas: Quotas, weights: [Natural], tasks: [Task]) -> Bool {
  weights.size == cost_of(quotas.list)
    and every tally, weight in weights { weight.value() == ways_on(quotas, Place { tasks, tally }) }
}

pub spec fn weighted(quotas: Quotas, terms: [Term], tally: Int?, weights: [Natural]) -> Int {
  terms.sum(term => term.count.value() * weight_of(weights, sum_of(quotas.list, tally, term.tally)))
}

spec fn weight_of(weights: [Natural], tally: Int?) -> Int {
  if tally is some(at) and weights.get(at) is some(weight) { weight.value() } else { 0 }
}
