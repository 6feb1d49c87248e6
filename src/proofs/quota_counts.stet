// Shows that the terms stand for their tasks. Each fact is about every place that a task might be
// done from, so sums of terms never have to be rearranged.
part of quota_counts

pub proof fn terms_give_the_ways(quotas: Quotas, terms: [Term], task: Task, place: Place) {
  require stand_for(quotas, terms, task), is_tally(quotas.list, place.tally)
  claim ways_on(quotas, place.and_first(task)) == ways_through(quotas, terms, place)
}

pub proof fn weighing_gives_the_ways(
  quotas: Quotas,
  terms: [Term],
  task: Task,
  place: Place,
  weights: [Natural],
) {
  require stand_for(quotas, terms, task), is_tally(quotas.list, place.tally)
  require are_weights(quotas, weights, place.tasks)
  claim weighted(quotas, terms, place.tally, weights) == ways_on(quotas, place.and_first(task))

  terms_give_the_ways(quotas, terms, task, place)
}

spec fn has_every_tally(quotas: Quotas, totals: [Term]) -> Bool {
  totals.size == cost_of(quotas.list) and every tally, term in totals { term.tally == tally }
}

// Whether these stand for the task's first few options.
spec fn are_totals(quotas: Quotas, totals: [Term], task: Task, count: Int) -> Bool {
  has_every_tally(quotas, totals) and every place: Place {
    if is_tally(quotas.list, place.tally) {
      ways_through(quotas, totals, place) == ways_by_options(quotas, place.and_first(task), count)
    }
  }
}

spec fn gain_products(
  quotas: Quotas,
  before: [Term],
  after: [Term],
  tally: Int?,
  count: Int,
  terms: [Term],
) -> Bool {
  every place: Place {
    if is_tally(quotas.list, place.tally) {
      ways_through(quotas, after, place)
        == ways_through(quotas, before, place)
          + count * ways_through(quotas, terms, place.plus(quotas, tally))
    }
  }
}

spec fn gain_pairs(
  quotas: Quotas,
  before: [Term],
  after: [Term],
  leftmost: [Term],
  rest: Task,
) -> Bool {
  every place: Place {
    if is_tally(quotas.list, place.tally) {
      ways_through(quotas, after, place)
        == ways_through(quotas, before, place)
          + ways_through(quotas, leftmost, place.and_first(rest))
    }
  }
}

proof fn nothing_is_derived_once(quotas: Quotas, only: Term) {
  require only.tally == 0, only.count.value() == 1
  claim stand_for(quotas, [only], Task { run: [], size: 0 })

  task = Task { run: [], size: 0 }
  prove every place: Place {
    if is_tally(quotas.list, place.tally) {
      ways_on(quotas, place.and_first(task)) == ways_through(quotas, [only], place)
    }
  } by {
    zero_adds_nothing(quotas.list, place.tally)
  }
}

proof fn no_tally_leaves_no_ways(quotas: Quotas, place: Place, count: Int) {
  require place.tally is none
  decreases max(count, 0)
  claim ways_by_options(quotas, place, count) == 0

  if count > 0 { no_tally_leaves_no_ways(quotas, place, count - 1) }
}

proof fn zeros_can_go(quotas: Quotas, totals: [Term], terms: [Term], task: Task) {
  require are_totals(quotas, totals, task, choices.options(quotas.skeleton, task))
  require terms == totals.filter(term => term.count.value() != 0)
  claim stand_for(quotas, terms, task)

  prove every place: Place {
    if is_tally(quotas.list, place.tally) {
      ways_on(quotas, place.and_first(task)) == ways_through(quotas, terms, place)
    }
  } by {
    count = choices.options(quotas.skeleton, task)
    if place.tally is none {
      no_tally_leaves_no_ways(quotas, place.and_first(task), count)
    }
  }
}

proof fn totals_start_at_zero(quotas: Quotas, totals: [Term], task: Task) {
  require has_every_tally(quotas, totals), every term in totals { term.count.value() == 0 }
  claim are_totals(quotas, totals, task, 0)
}

proof fn one_more_product(
  quotas: Quotas,
  first: [Term],
  before: [Term],
  after: [Term],
  tally: Int?,
  count: Int,
  terms: [Term],
  done: Int,
) {
  require 0 <= done < terms.size, have_tallies(quotas, terms), is_tally(quotas.list, tally)
  require has_every_tally(quotas, before), has_every_tally(quotas, after)
  require gain_products(quotas, first, before, tally, count, terms[..done])
  require match sum_of(quotas.list, tally, terms[done].tally) {
    some(sum) => after == before.with_item_at(sum, after[sum])
      and after[sum].count.value() == before[sum].count.value() + count * terms[done].count.value()
    none => after == before
  }

  claim gain_products(quotas, first, after, tally, count, terms[..done + 1])

  term = terms[done]
  prove every place: Place {
    if is_tally(quotas.list, place.tally) {
      ways_through(quotas, after, place)
        == ways_through(quotas, first, place)
          + count * ways_through(quotas, terms[..done + 1], place.plus(quotas, tally))
    }
  } by {
    sums_regroup(quotas.list, place.tally, tally, term.tally)
    ways = ways_on(quotas, place.plus(quotas, tally).plus(quotas, term.tally))
    prove ways == ways_on(quotas, place.plus(quotas, sum_of(quotas.list, tally, term.tally)))
  }
}

pub proof fn a_term_adds_its_ways(quotas: Quotas, terms: [Term], at: Int, place: Place) {
  require 0 <= at < terms.size
  claim ways_through(quotas, terms[..at + 1], place)
    == ways_through(quotas, terms[..at], place)
      + terms[at].count.value() * ways_on(quotas, place.plus(quotas, terms[at].tally))
}

proof fn one_more_rule(
  quotas: Quotas,
  before: [Term],
  after: [Term],
  task: Task,
  option: Int,
  children: [Term],
) {
  require task.run.size == 1,
    task.size > 0,
    0 <= option < quotas.skeleton.rules_for(task.run[0]).size

  spec rule = quotas.skeleton.rules_for(task.run[0])[option]
  spec next = Task { run: quotas.skeleton.children_of(rule), size: task.size - 1 }

  require stand_for(quotas, children, next)
  require are_totals(quotas, before, task, option), has_every_tally(quotas, after)
  require gain_products(quotas, before, after, tally_of(quotas.list, [rule]), 1, children)

  claim are_totals(quotas, after, task, option + 1)

  prove every place: Place {
    if is_tally(quotas.list, place.tally) {
      ways_through(quotas, after, place)
        == ways_by_options(quotas, place.and_first(task), option + 1)
    }
  } by {
    moved = place.plus(quotas, tally_of(quotas.list, [rule]))
    prove place.and_first(task).after(quotas, option) == moved.and_first(next)
  }
}

proof fn one_more_term(
  quotas: Quotas,
  first: [Term],
  before: [Term],
  after: [Term],
  leftmost: [Term],
  done: Int,
  rest: [Term],
  rest_task: Task,
) {
  require 0 <= done < leftmost.size, stand_for(quotas, rest, rest_task)
  require gain_pairs(quotas, first, before, leftmost[..done], rest_task)
  require gain_products(
    quotas,
    before,
    after,
    leftmost[done].tally,
    leftmost[done].count.value(),
    rest,
  )
  claim gain_pairs(quotas, first, after, leftmost[..done + 1], rest_task)

  prove every place: Place {
    if is_tally(quotas.list, place.tally) {
      ways_through(quotas, after, place)
        == ways_through(quotas, first, place)
          + ways_through(quotas, leftmost[..done + 1], place.and_first(rest_task))
    }
  }
}

proof fn one_more_turn(
  quotas: Quotas,
  before: [Term],
  after: [Term],
  task: Task,
  turn: Int,
  leftmost: [Term],
) {
  require task.run.size >= 2, 0 <= turn < task.size - 1

  spec share = nth_share(turn, task.size)
  spec left = Task { run: task.run[task.run.size - 1..], size: share }
  spec rest = Task { run: task.run[..task.run.size - 1], size: task.size - share }

  require stand_for(quotas, leftmost, left)
  require are_totals(quotas, before, task, turn), has_every_tally(quotas, after)
  require gain_pairs(quotas, before, after, leftmost, rest)

  claim are_totals(quotas, after, task, turn + 1)

  prove every place: Place {
    if is_tally(quotas.list, place.tally) {
      ways_through(quotas, after, place) == ways_by_options(quotas, place.and_first(task), turn + 1)
    }
  } by {
    prove place.and_first(task).after(quotas, turn) == place.and_first(rest).and_first(left)
  }
}
