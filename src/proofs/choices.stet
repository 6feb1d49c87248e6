// Shows that number_from and rules_from pair off the numbers below ways_on with the rules that
// finish a place, and that those of the first place are the derivations that the quotas allow.
part of choices

spec fn more_by(extra: Int, size: Int?) -> Int? { extra + (try size) }

proof fn the_leftmost_names_come_first(
  skeleton: Skeleton,
  rest: [Size],
  left: [Size],
  rules: [Size],
) {
  decreases rules.size
  claim match taken_by(skeleton, left, rules) {
    some(share) => taken_by(skeleton, rest + left, rules)
      == more_by(share, taken_by(skeleton, rest, rules[share..]))
    none => taken_by(skeleton, rest + left, rules) is none
  }

  if left.size > 0 and rules.first() is some(rule) {
    next = left[..left.size - 1] + skeleton.children_of(rule)
    the_leftmost_names_come_first(skeleton, rest, next, rules[1..])
  }
}

proof fn taking_follows_the_names(skeleton: Skeleton, run: [Size], rules: [Size], end: Int) {
  require 0 <= end <= rules.size
  decreases end
  claim match left_after(skeleton, run, rules[..end]) {
    some(left) =>
      taken_by(skeleton, run, rules) == more_by(end, taken_by(skeleton, left, rules[end..]))
    none => (taken_by(skeleton, run, rules) else -1) < end
  }

  if end > 0 { taking_follows_the_names(skeleton, run, rules, end - 1) }
}

pub proof fn a_subtree_is_taken_whole(skeleton: Skeleton, name: Size, rules: [Size], size: Int) {
  require 0 <= size <= rules.size, is_subtree(skeleton, name, rules[..size])
  claim taken_by(skeleton, [name], rules) == size

  taking_follows_the_names(skeleton, [name], rules, size)
}

pub proof fn allowed_derivations_finish(quotas: Quotas, size: Size, rules: [Size]) {
  claim first_place(size).is_finished_by(quotas, rules)
    == (rules.size == size and quotas.skeleton.derives(rules) and meets_all(quotas.list, rules))

  taking_follows_the_names(quotas.skeleton, [start], rules, rules.size)
  zero_adds_nothing(quotas.list, tally_of(quotas.list, rules))
  the_tally_decides(quotas.list, rules)
}

// An option's tasks are done by some rules just when its own task is, in that option's way.
proof fn an_option_does_its_task(quotas: Quotas, place: Place, option: Int, rest: [Size]) {
  require 0 <= option < place.options(quotas)

  spec rules = place.applies(quotas, option) + rest
  claim do_all(quotas.skeleton, place.after(quotas, option).tasks, rest)
    == (do_all(quotas.skeleton, place.tasks, rules)
      and place.option_toward(quotas, rules) == option)

  (below, task) = (place.tasks[..place.tasks.size - 1], place.tasks[place.tasks.size - 1])
  if task.run.size == 1 {
    a_rule_does_its_task(quotas.skeleton, below, task, option, rest)
  }

  if task.run.size >= 2 {
    a_share_does_its_task(quotas.skeleton, below, task, option, rest)
  }
}

proof fn a_rule_does_its_task(
  skeleton: Skeleton,
  below: [Task],
  task: Task,
  option: Int,
  rest: [Size],
) {
  require task.run.size == 1, 0 <= option < options(skeleton, task)

  spec rule = skeleton.rules_for(task.run[0])[option]
  claim skeleton.rules_for(task.run[0]).find(rule) == option
  claim do_all(skeleton, below + left_by(skeleton, task, option), rest)
    == do_all(skeleton, below + [task], [rule] + rest)
}

proof fn a_share_does_its_task(
  skeleton: Skeleton,
  below: [Task],
  task: Task,
  option: Int,
  rules: [Size],
) {
  require task.run.size >= 2, 0 <= option < options(skeleton, task)

  spec last = task.run.size - 1
  claim do_all(skeleton, below + left_by(skeleton, task, option), rules)
    == (do_all(skeleton, below + [task], rules)
      and turn_for(taken_by(skeleton, [task.run[last]], rules) else 0, task.size) == option)

  (rest, left) = (left_by(skeleton, task, option)[0], left_by(skeleton, task, option)[1])
  the_leftmost_names_come_first(skeleton, rest.run, left.run, rules)
}

proof fn an_option_keeps_the_way(quotas: Quotas, place: Place, option: Int, rest: [Size]) {
  require 0 <= option < place.options(quotas), is_tally(quotas.list, place.tally)

  spec applied = place.applies(quotas, option)
  claim place.after(quotas, option).is_finished_by(quotas, rest)
    == (place.is_finished_by(quotas, applied + rest)
      and place.option_toward(quotas, applied + rest) == option)

  an_option_does_its_task(quotas, place, option, rest)
  tallies_add_up(quotas.list, applied, rest)
  sums_regroup(
    quotas.list,
    place.tally,
    tally_of(quotas.list, applied),
    tally_of(quotas.list, rest),
  )
}

pub proof fn some_option_leads_on(quotas: Quotas, place: Place, rules: [Size]) {
  require place.is_finished_by(quotas, rules), place.tasks.size > 0

  spec option = place.option_toward(quotas, rules)
  spec applied = place.applies(quotas, option)
  claim 0 <= option < place.options(quotas) and applied.is_prefix_of(rules)
  claim place.after(quotas, option).is_finished_by(quotas, rules[applied.size..])

  task = place.tasks[place.tasks.size - 1]
  prove taken_by(quotas.skeleton, task.run, rules) == task.size
  if task.run.size >= 2 {
    last = task.run.size - 1
    the_leftmost_names_come_first(quotas.skeleton, task.run[..last], [task.run[last]], rules)
  }

  an_option_keeps_the_way(quotas, place, option, rules[applied.size..])
}

proof fn nothing_finishes_the_last_place(quotas: Quotas, place: Place, rules: [Size]) {
  require place.tasks.is_empty(), is_tally(quotas.list, place.tally)
  claim place.is_finished_by(quotas, rules) == (rules.is_empty() and ways_on(quotas, place) == 1)

  no_rules_are_zero(quotas.list)
  zero_adds_nothing(quotas.list, place.tally)
}

proof fn option_blocks_follow(quotas: Quotas, place: Place, option: Int, later: Int) {
  require 0 <= option <= later <= place.options(quotas)
  claim ways_by_options(quotas, place, option) <= ways_by_options(quotas, place, later)

  if option < later { option_blocks_follow(quotas, place, option, later - 1) }
}

pub proof fn each_number_finishes(quotas: Quotas, place: Place, option: Int, number: Int) {
  require is_tally(quotas.list, place.tally), 0 <= option <= place.options(quotas), number >= 0
  require ways_by_options(quotas, place, option) + number < ways_on(quotas, place)
  decreases (effort(place.tasks), place.options(quotas) - option)

  spec rules = rules_from(quotas, place, option, number)
  claim place.is_finished_by(quotas, rules)
  claim number_from(quotas, place, rules) == ways_by_options(quotas, place, option) + number

  if place.tasks.is_empty() {
    nothing_finishes_the_last_place(quotas, place, rules)
  } else {
    next = place.after(quotas, option)
    if number >= ways_on(quotas, next) {
      each_number_finishes(quotas, place, option + 1, number - ways_on(quotas, next))
    } else {
      rest = rules_from(quotas, next, 0, number)
      each_number_finishes(quotas, next, 0, number)
      an_option_keeps_the_way(quotas, place, option, rest)
    }
  }
}

// A number in an option's block leads past the options before it.
proof fn earlier_options_are_passed(quotas: Quotas, place: Place, option: Int, number: Int) {
  require 0 <= option < place.options(quotas), number >= 0
  decreases option
  claim rules_from(quotas, place, 0, ways_by_options(quotas, place, option) + number)
    == rules_from(quotas, place, option, number)

  if option > 0 {
    earlier_options_are_passed(
      quotas,
      place,
      option - 1,
      ways_on(quotas, place.after(quotas, option - 1)) + number,
    )
  }
}

pub proof fn each_finish_has_a_number(quotas: Quotas, place: Place, rules: [Size]) {
  require place.is_finished_by(quotas, rules)
  decreases effort(place.tasks)
  claim number_from(quotas, place, rules) < ways_on(quotas, place)
  claim rules_from(quotas, place, 0, number_from(quotas, place, rules)) == rules

  if place.tasks.is_empty() {
    nothing_finishes_the_last_place(quotas, place, rules)
  } else {
    option = place.option_toward(quotas, rules)
    some_option_leads_on(quotas, place, rules)
    (next, rest) = (place.after(quotas, option), rules[place.applies(quotas, option).size..])
    each_finish_has_a_number(quotas, next, rest)
    option_blocks_follow(quotas, place, option + 1, place.options(quotas))
    earlier_options_are_passed(quotas, place, option, number_from(quotas, next, rest))
  }
}

pub proof fn equal_blocks_go_together(
  quotas: Quotas,
  place: Place,
  option: Int,
  count: Int,
  number: Int,
) {
  require option >= 0, count >= 0, place.has_equal_blocks(quotas, option, count)
  decreases count

  spec ways = count * ways_on(quotas, place.after(quotas, option))
  claim ways_by_options(quotas, place, option + count)
    == ways_by_options(quotas, place, option) + ways
  claim if number >= ways {
    rules_from(quotas, place, option, number)
      == rules_from(quotas, place, option + count, number - ways)
  }

  if count > 0 {
    equal_blocks_go_together(quotas, place, option, count - 1, number)
  }
}
