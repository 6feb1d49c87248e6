// Shows that a subtree can stand wherever its name does.
part of tree

proof fn one_part_then_another(skeleton: Skeleton, names: [Size], a: [Size], b: [Size]) {
  claim match left_after(skeleton, names, a) {
    some(left) => left_after(skeleton, names, a + b) == left_after(skeleton, left, b)
    none => left_after(skeleton, names, a + b) is none
  }

  if b.size > 0 { one_part_then_another(skeleton, names, a, b[..b.size - 1]) }
}

proof fn later_names_wait(skeleton: Skeleton, later: [Size], names: [Size], rules: [Size]) {
  claim if left_after(skeleton, names, rules) is some(left) {
    left_after(skeleton, later + names, rules) == later + left
  }

  if rules.size > 0 {
    later_names_wait(skeleton, later, names, rules[..rules.size - 1])
  }
}

pub proof fn a_subtree_takes_one_name(
  skeleton: Skeleton,
  names: [Size],
  rules: [Size],
  left: [Size],
  subtree: [Size],
) {
  require left_after(skeleton, names, rules) == left, left.size > 0
  require is_subtree(skeleton, left[left.size - 1], subtree)
  claim left_after(skeleton, names, rules + subtree) == left[..left.size - 1]

  one_part_then_another(skeleton, names, rules, subtree)
  later_names_wait(skeleton, left[..left.size - 1], [left[left.size - 1]], subtree)
}

// In a valid derivation, each rule is for the leftmost name that those before it leave.
proof fn each_rule_fits(skeleton: Skeleton, rules: [Size], at: Int) {
  require skeleton.derives(rules), 0 <= at < rules.size
  claim rules[at] < skeleton.shapes.size
  claim left_after(skeleton, [start], rules[..at]) is some(left)
    and left.last() == skeleton.name_of(rules[at])

  a_misfit_is_final(skeleton, [start], rules, at + 1)
}

proof fn the_next_child_follows(
  skeleton: Skeleton,
  rules: [Size],
  at: Int,
  end: Int,
  left: [Size],
) {
  require skeleton.derives(rules), 0 <= at < end <= rules.size, left.size > 0
  require left_after(skeleton, [skeleton.name_of(rules[at])], rules[at..end]) == left
  claim end < rules.size and skeleton.name_of(rules[end]) == left[left.size - 1]

  each_rule_fits(skeleton, rules, at)
  names = left_after(skeleton, [start], rules[..at]) else []
  later = names[..names.size - 1]
  later_names_wait(skeleton, later, [skeleton.name_of(rules[at])], rules[at..end])
  one_part_then_another(skeleton, [start], rules[..at], rules[at..end])
  if end < rules.size { each_rule_fits(skeleton, rules, end) }
}

pub proof fn replacing_keeps_it_valid(
  skeleton: Skeleton,
  tree: Tree,
  at: Size,
  replacement: [Size],
) {
  require tree.is_of(skeleton), at < tree.rules.size
  require is_subtree(skeleton, skeleton.name_of(tree.rules[at]), replacement)
  claim skeleton.derives(tree.rules[..at] + replacement + tree.rules[tree.ends[at]..])

  (before, subtree, after) =
    (tree.rules[..at], tree.rules[at..tree.ends[at]], tree.rules[tree.ends[at]..])
  each_rule_fits(skeleton, tree.rules, at)
  left = left_after(skeleton, [start], before) else []
  a_subtree_takes_one_name(skeleton, [start], before, left, subtree)
  a_subtree_takes_one_name(skeleton, [start], before, left, replacement)
  one_part_then_another(skeleton, [start], before + subtree, after)
  one_part_then_another(skeleton, [start], before + replacement, after)
}
