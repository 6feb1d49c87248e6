// Extends what order.stet shows about one rule to whole derivations.
part of numbering

// Whether the stack has a subtree for each name that these rules leave.
spec fn completes(skeleton: Skeleton, rules: [Size], stack: [Label]) -> Bool {
  left_after(skeleton, [start], rules) is some(names) and fits(skeleton, names, stack)
}

proof fn splitting_is_undone(
  skeleton: Skeleton,
  rules: [Size],
  below: [Subtree],
  top: Subtree,
  rule: Size,
  children: [Subtree],
) {
  require completes(skeleton, rules, labels_of(below + [top]))
  require rule < skeleton.shapes.size,
    fits(skeleton, skeleton.children_of(rule), labels_of(children))
  require parent_of(skeleton, rule, labels_of(children)) == label_of(top)
  claim completes(skeleton, rules + [rule], labels_of(below + children))
  claim join_all(skeleton, rules + [rule], labels_of(below + children))
    == join_all(skeleton, rules, labels_of(below + [top]))

  after = labels_of(below + children)
  prove labels_of(below + [top]) == labels_of(below) + [label_of(top)]
  prove after == labels_of(below) + labels_of(children)
}

proof fn joining_keeps_the_fit(skeleton: Skeleton, rules: [Size], stack: [Label]) {
  require rules.size > 0, completes(skeleton, rules, stack)

  spec rule = rules[rules.size - 1]
  spec kept = stack.size - skeleton.children_of(rule).size
  claim rule < skeleton.shapes.size and kept >= 0
  claim fits(skeleton, skeleton.children_of(rule), stack[kept..])
  claim completes(skeleton, rules[..rules.size - 1], join_top(skeleton, rule, stack))
  claim size_of(join_top(skeleton, rule, stack)) == size_of(stack) + 1

  order.parent_is_in_range(skeleton, rule, stack[kept..])
}

proof fn joins_to_a_root(skeleton: Skeleton, rules: [Size], stack: [Label]) {
  require completes(skeleton, rules, stack)
  claim fits(skeleton, [start], join_all(skeleton, rules, stack))
  claim join_all(skeleton, rules, stack)[0].size == rules.size + size_of(stack)

  if rules.last() is some(rule) {
    joining_keeps_the_fit(skeleton, rules, stack)
    joins_to_a_root(skeleton, rules[..rules.size - 1], join_top(skeleton, rule, stack))
  }
}

proof fn roots_differ(
  skeleton: Skeleton,
  a: [Size],
  stack_a: [Label],
  b: [Size],
  stack_b: [Label],
) {
  require completes(skeleton, a, stack_a), completes(skeleton, b, stack_b), a.size == b.size
  require join_all(skeleton, a, stack_a) == join_all(skeleton, b, stack_b)
  claim a == b and stack_a == stack_b

  if a.size > 0 {
    last = a.size - 1
    (top_a, top_b) = (join_top(skeleton, a[last], stack_a), join_top(skeleton, b[last], stack_b))
    joining_keeps_the_fit(skeleton, a, stack_a)
    joining_keeps_the_fit(skeleton, b, stack_b)
    roots_differ(skeleton, a[..last], top_a, b[..last], top_b)
    kept = top_a.size - 1
    order.parents_differ(skeleton, a[last], stack_a[kept..], b[last], stack_b[kept..])
  }
}

pub proof fn number_is_below_count(numbering: Numbering, derivation: Derivation) {
  require numbering.derives(derivation)
  claim 0 <= numbering.number_of(derivation) < numbering.count_of(derivation.size())

  joins_to_a_root(numbering.counts.skeleton, derivation.rules, [])
}

pub proof fn numbers_differ(numbering: Numbering, a: Derivation, b: Derivation) {
  require numbering.derives(a), numbering.derives(b), a.size() == b.size()
  require numbering.number_of(a) == numbering.number_of(b)
  claim a == b

  joins_to_a_root(numbering.counts.skeleton, a.rules, [])
  joins_to_a_root(numbering.counts.skeleton, b.rules, [])
  roots_differ(numbering.counts.skeleton, a.rules, [], b.rules, [])
}
