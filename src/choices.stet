// A derivation as a series of choices, made from the left, and how many ways there are to make the
// rest of them and meet the quotas. The choices and their options come in the order that
// order.stet gives. But for Task, this is only for the claims.
part proofs/choices

import ./counts { nth_share }
import ./order { turn_for }
import ./quota { meets_all }
import ./quotas { Quotas }
import ./skeleton { Skeleton, is_subtree, left_after, start }
import ./tallies {
  is_tally, no_rules_are_zero, suffices, sum_of, sums_regroup, tallies_add_up, tally_of,
  the_tally_decides, zero_adds_nothing,
}

// Asks for a derivation of this run that has this size. In a list of them, the leftmost is last.
pub data Task { run: List<Size>, size: Size }

// One name has an option for each of its rules, and a longer run has one for each size of its
// leftmost name. An empty run can only be dropped.
pub spec fn options(skeleton: Skeleton, task: Task) -> Int {
  claim result >= 0

  if task.run.is_empty() {
    return if task.size == 0 { 1 } else { 0 }
  }

  if task.size == 0 { return 0 }
  if task.run.size == 1 { skeleton.rules_for(task.run[0]).size } else { task.size - 1 }
}

// The rule that an option applies, if any.
pub spec fn applied_by(skeleton: Skeleton, task: Task, option: Int) -> [Size] {
  if task.run.size == 1 and skeleton.rules_for(task.run[0]).get(option) is some(rule) {
    [rule]
  } else {
    []
  }
}

// The tasks that an option leaves in place of this one.
pub spec fn left_by(skeleton: Skeleton, task: Task, option: Int) -> [Task] {
  claim if 0 <= option < options(skeleton, task) { effort(result) < effort([task]) }

  if task.run.is_empty() or not (0 <= option < options(skeleton, task)) { return [] }
  if task.run.size == 1 {
    rule = skeleton.rules_for(task.run[0])[option]
    return [Task { run: skeleton.children_of(rule), size: task.size - 1 }]
  }

  (last, share) = (task.run.size - 1, nth_share(option, task.size))
  [
    Task { run: task.run[..last], size: task.size - share },
    Task { run: task.run[last..], size: share },
  ]
}

// Every choice lowers this.
pub spec fn effort(tasks: [Task]) -> Int {
  claim result >= 0

  tasks.sum(task => max(3 * task.size + if task.run.size == 1 { -1 } else { 1 }, 0))
}

// How far the choices have got: the tasks that are left, and the tally of the rules so far.
pub spec data Place { tasks: List<Task>, tally: Int? }

pub spec fn first_place(size: Size) -> Place {
  Place { tasks: [Task { run: [start], size }], tally: 0 }
}

pub spec fn Place.and_first(self, task: Task) -> Place {
  Place { tasks: @tasks + [task], tally: @tally }
}

pub spec fn Place.plus(self, quotas: Quotas, tally: Int?) -> Place {
  Place { tasks: @tasks, tally: sum_of(quotas.list, @tally, tally) }
}

pub spec fn Place.options(self, quotas: Quotas) -> Int {
  task = @tasks.last() else return 0
  options(quotas.skeleton, task)
}

pub spec fn Place.applies(self, quotas: Quotas, option: Int) -> [Size] {
  task = @tasks.last() else return []
  applied_by(quotas.skeleton, task, option)
}

pub spec fn Place.after(self, quotas: Quotas, option: Int) -> Place {
  claim if 0 <= option < @options(quotas) { effort(result.tasks) < effort(@tasks) }
  claim if is_tally(quotas.list, @tally) { is_tally(quotas.list, result.tally) }

  task = @tasks.last() else return self
  applied = applied_by(quotas.skeleton, task, option)
  Place {
    tasks: @tasks[..@tasks.size - 1] + left_by(quotas.skeleton, task, option),
    tally: if applied.is_empty() {
      @tally
    } else {
      sum_of(quotas.list, @tally, tally_of(quotas.list, applied))
    },
  }
}

// How many ways there are to finish the tasks and meet the quotas.
pub spec fn ways_on(quotas: Quotas, place: Place) -> Int {
  decreases (effort(place.tasks), 1, 0)
  claim result >= 0

  if place.tally is none { return 0 }
  if place.tasks.is_empty() {
    return if suffices(quotas.list, place.tally) { 1 } else { 0 }
  }

  ways_by_options(quotas, place, place.options(quotas))
}

// How many of those start with one of the first few options.
pub spec fn ways_by_options(quotas: Quotas, place: Place, count: Int) -> Int {
  decreases (effort(place.tasks), 0, max(count, 0))
  claim result >= 0

  if not (0 < count <= place.options(quotas)) { return 0 }
  ways_by_options(quotas, place, count - 1) + ways_on(quotas, place.after(quotas, count - 1))
}

// Whether this many options in a row each leave as many ways on.
pub spec fn Place.has_equal_blocks(self, quotas: Quotas, option: Int, count: Int) -> Bool {
  option + count <= @options(quotas) and every other in option..option + count {
    ways_on(quotas, @after(quotas, other)) == ways_on(quotas, @after(quotas, option))
  }
}

// Whether these rules do all of the tasks, and the quotas are then met.
pub spec fn Place.is_finished_by(self, quotas: Quotas, rules: [Size]) -> Bool {
  is_tally(quotas.list, @tally)
    and do_all(quotas.skeleton, @tasks, rules)
    and suffices(quotas.list, sum_of(quotas.list, @tally, tally_of(quotas.list, rules)))
}

spec fn do_all(skeleton: Skeleton, tasks: [Task], rules: [Size]) -> Bool {
  task = tasks.last() else return rules.is_empty()
  taken_by(skeleton, task.run, rules) == task.size
    and do_all(skeleton, tasks[..tasks.size - 1], rules[task.size..])
}

// How many of the first rules it takes to derive the run, or none if they don't.
pub spec fn taken_by(skeleton: Skeleton, run: [Size], rules: [Size]) -> Int? {
  decreases rules.size
  claim if result is some(size) { run.size <= size <= rules.size }

  name = run.last() else return 0
  shape = try skeleton.shapes.get(try rules.first())
  if shape.name != name { return none }
  1 + (try taken_by(skeleton, run[..run.size - 1] + shape.children, rules[1..]))
}

// The option that goes on with these rules.
pub spec fn Place.option_toward(self, quotas: Quotas, rules: [Size]) -> Int {
  task = @tasks.last() else return 0
  name = task.run.last() else return 0
  if task.run.size == 1 {
    return quotas.skeleton.rules_for(name).find(rules.first() else 0) else 0
  }

  turn_for(taken_by(quotas.skeleton, [name], rules) else 0, task.size)
}

// How many ways on come before the one with these rules.
pub spec fn number_from(quotas: Quotas, place: Place, rules: [Size]) -> Int {
  decreases effort(place.tasks)
  claim result >= 0

  option = place.option_toward(quotas, rules)
  used = place.applies(quotas, option).size
  if not (0 <= option < place.options(quotas)) or used > rules.size { return 0 }
  ways_by_options(quotas, place, option)
    + number_from(quotas, place.after(quotas, option), rules[used..])
}

// The way on that has this number, counting from the first with this option.
pub spec fn rules_from(quotas: Quotas, place: Place, option: Int, number: Int) -> [Size] {
  decreases (effort(place.tasks), max(place.options(quotas) - option, 0))

  if not (0 <= option < place.options(quotas)) { return [] }
  next = place.after(quotas, option)
  if number >= ways_on(quotas, next) {
    return rules_from(quotas, place, option + 1, number - ways_on(quotas, next))
  }

  place.applies(quotas, option) + rules_from(quotas, next, 0, number)
}
