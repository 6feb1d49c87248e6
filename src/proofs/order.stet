// Shows that parent_of gives a number that's in range, and never gives the same one twice. Each
// rule and each share has a block of numbers, which starts where the one before it ends.
part of order

proof fn rule_blocks_follow(skeleton: Skeleton, rules: [Size], size: Int, at: Int, later: Int) {
  require 0 <= at < later <= rules.size
  claim ways_by_rules(skeleton, rules[..at], size)
      + ways(skeleton, skeleton.children_of(rules[at]), size)
    <= ways_by_rules(skeleton, rules[..later], size)

  if at + 1 < later { rule_blocks_follow(skeleton, rules, size, at, later - 1) }
}

proof fn share_blocks_follow(skeleton: Skeleton, run: [Size], size: Int, share: Int, later: Int) {
  require run.size >= 2, 0 < share < size, turn_for(share, size) < later < size
  claim ways_before_share(skeleton, run, size, share) + ways_with_share(skeleton, run, size, share)
    <= ways_by_turns(skeleton, run, size, later)

  if turn_for(share, size) + 1 < later {
    share_blocks_follow(skeleton, run, size, share, later - 1)
  }
}

proof fn run_number_is_in_range(skeleton: Skeleton, run: [Size], labels: [Label]) {
  require fits(skeleton, run, labels)
  claim size_of(labels) >= labels.size
  claim 0 <= run_number(skeleton, run, labels) < ways(skeleton, run, size_of(labels))
  claim if run.size >= 2 {
    0
      <= run_number(skeleton, run, labels)
        - ways_before_share(skeleton, run, size_of(labels), labels[run.size - 1].size)
      < ways_with_share(skeleton, run, size_of(labels), labels[run.size - 1].size)
  }

  if run.size == 1 { prove run == [labels[0].name] }
  if run.size >= 2 {
    last = run.size - 1
    run_number_is_in_range(skeleton, run[..last], labels[..last])
    prove size_of(labels) == size_of(labels[..last]) + labels[last].size
    share_blocks_follow(skeleton, run, size_of(labels), labels[last].size, size_of(labels) - 1)
  }
}

proof fn run_numbers_differ(skeleton: Skeleton, run: [Size], a: [Label], b: [Label]) {
  require fits(skeleton, run, a), fits(skeleton, run, b), size_of(a) == size_of(b)
  require run_number(skeleton, run, a) == run_number(skeleton, run, b)
  claim a == b

  if run.size >= 2 {
    (last, size) = (run.size - 1, size_of(a))
    run_number_is_in_range(skeleton, run, a)
    run_number_is_in_range(skeleton, run, b)
    run_number_is_in_range(skeleton, run[..last], a[..last])
    run_number_is_in_range(skeleton, run[..last], b[..last])
    prove size == size_of(a[..last]) + a[last].size and size == size_of(b[..last]) + b[last].size
    (turn_a, turn_b) = (turn_for(a[last].size, size), turn_for(b[last].size, size))
    if turn_a < turn_b {
      share_blocks_follow(skeleton, run, size, a[last].size, turn_b)
    }

    if turn_b < turn_a {
      share_blocks_follow(skeleton, run, size, b[last].size, turn_a)
    }

    prove a[last].size == b[last].size
    prove a[last].number == b[last].number
    run_numbers_differ(skeleton, run[..last], a[..last], b[..last])
  }
}

pub proof fn parent_is_in_range(skeleton: Skeleton, rule: Size, children: [Label]) {
  require rule < skeleton.shapes.size, fits(skeleton, skeleton.children_of(rule), children)
  claim is_in_range(skeleton, parent_of(skeleton, rule, children))

  run_number_is_in_range(skeleton, skeleton.children_of(rule), children)

  // The number is inside its rule's block, and that ends by the end of the name's last block.
  rules = skeleton.rules_for(skeleton.name_of(rule))
  rule_blocks_follow(skeleton, rules, size_of(children), rules.find(rule) else 0, rules.size)
}

pub proof fn parents_differ(
  skeleton: Skeleton,
  rule_a: Size,
  a: [Label],
  rule_b: Size,
  b: [Label],
) {
  require rule_a < skeleton.shapes.size, fits(skeleton, skeleton.children_of(rule_a), a)
  require rule_b < skeleton.shapes.size, fits(skeleton, skeleton.children_of(rule_b), b)
  require parent_of(skeleton, rule_a, a) == parent_of(skeleton, rule_b, b)
  claim rule_a == rule_b and a == b

  rules = skeleton.rules_for(skeleton.name_of(rule_a))
  (at_a, at_b) = (rules.find(rule_a) else 0, rules.find(rule_b) else 0)
  run_number_is_in_range(skeleton, skeleton.children_of(rule_a), a)
  run_number_is_in_range(skeleton, skeleton.children_of(rule_b), b)
  if at_a < at_b { rule_blocks_follow(skeleton, rules, size_of(a), at_a, at_b) }
  if at_b < at_a { rule_blocks_follow(skeleton, rules, size_of(a), at_b, at_a) }
  run_numbers_differ(skeleton, skeleton.children_of(rule_a), a, b)
}

// A run's number, given the size and number of the names on the right and labels for the others.
spec fn joined_number(
  skeleton: Skeleton,
  run: [Size],
  size: Int,
  number: Int,
  others: [Label],
) -> Int {
  if others.is_empty() or others.size > run.size { return number }
  (at, next) = (run.size - others.size, others[0])
  joined = ways_before_share(skeleton, run[..at + 1], size + next.size, next.size)
    + next.number * ways(skeleton, run[..at], size)
    + number

  joined_number(skeleton, run, size + next.size, joined, others[1..])
}

proof fn joining_gives_the_run_number(skeleton: Skeleton, run: [Size], labels: [Label], at: Int) {
  require labels.size == run.size, 0 < at <= run.size
  decreases run.size - at

  spec number = run_number(skeleton, run[..at], labels[..at])
  claim joined_number(skeleton, run, size_of(labels[..at]), number, labels[at..])
    == run_number(skeleton, run, labels)

  if at < run.size { joining_gives_the_run_number(skeleton, run, labels, at + 1) }
}
