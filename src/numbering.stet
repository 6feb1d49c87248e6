// Counts the derivations of each size, numbers them and samples them.
part proofs/numbering

import ./counts { Counts, ways }
import ./grammar { Grammar }
import ./natural { Natural }
import ./order { Label, Subtree, fits, label_of, labels_of, parent_of, size_of }
import ./refusal { Refusal }
import ./skeleton { Derivation, Skeleton, left_after, start }
import ./uniform { number_for_sample, words_are_few, words_pick }

// A grammar's counts, for every size up to max_size. It never changes once it's made.
pub type Numbering { counts: Counts, pub readonly max_size: Size }
  claim @counts.covers(@max_size) and @counts.height([start]) == @max_size + 1

// This does all of the counting, so make one and keep it.
pub fn Numbering.new<Token: Owned>(grammar: Grammar<Token>, max_size: Size) -> Numbering {
  claim terminates
  claim never panics
  claim result.max_size == max_size
  claim every derivation: Derivation { result.derives(derivation) == grammar.derives(derivation) }

  Numbering { counts: Counts(grammar.skeleton(), max_size), max_size }
}

// Returns how many derivations apply exactly this many rules.
pub fn Numbering.count(self, size: Size) -> Natural fails Refusal {
  claim never panics
  claim fails == (size > @max_size)
  claim if succeeds { result.value() == @count_of(size) }

  if size > @max_size { fail :too_large(size, @max_size) }
  @counts.of_run([start])[size]
}

// Returns the sizes that have a derivation, smallest first. Many grammars skip some.
pub fn Numbering.sizes(self) -> List<Size> {
  claim never panics
  claim result == range_list(0, @max_size + 1).filter(size => @count_of(size) > 0)

  var sizes = List<Size>()
  for size, count in @counts.of_run([start]) {
    if not count.is_zero() { sizes.push(size) }
  }

  sizes
}

// Returns the derivation of this size that has this number. Numbers start at 0.
pub fn Numbering.derivation(self, size: Size, number: Natural) -> Derivation fails Refusal {
  claim terminates
  claim never panics
  claim succeeds == (size <= @max_size and number.value() < @count_of(size))
  claim if succeeds { @derives(result) and result.size() == size }
  claim if succeeds { @number_of(result) == number.value() }

  if not number.is_below(@count(size)) { fail :number_too_large }

  var rules = List<Size>(), pending: List<Subtree> = [Subtree { name: start, size, number }]
  spec root = Label { name: start, size, number: number.value() }
  prove labels_of(pending) == [root]
  while pending.pop() is some(leftmost) {
    invariant completes(@counts.skeleton, rules, labels_of(pending))
    invariant join_all(@counts.skeleton, rules, labels_of(pending)) == [root]
    invariant rules.size <= size
    decreases size - rules.size

    proof joins_to_a_root(@counts.skeleton, rules, labels_of(pending + [leftmost]))
    prove size_of(labels_of(pending)) >= 0
    prove labels_of(pending + [leftmost]) == labels_of(pending) + [label_of(leftmost)]
    (rule, children) = order.split(@counts, leftmost)
    proof splitting_is_undone(@counts.skeleton, rules, pending, leftmost, rule, children)
    rules.push(rule)
    pending.append(children)
    proof joins_to_a_root(@counts.skeleton, rules, labels_of(pending))
    prove size_of(labels_of(pending)) >= 0
  }

  proof joins_to_a_root(@counts.skeleton, rules, [])
  Derivation { rules }
}

// Returns a derivation's number among those of its size.
pub fn Numbering.number(self, derivation: Derivation) -> Natural fails Refusal {
  claim terminates
  claim never panics
  claim succeeds == (@derives(derivation) and derivation.size() <= @max_size)
  claim if succeeds { result.value() == @number_of(derivation) }

  if not @counts.skeleton.is_valid(derivation.rules) { fail :invalid_derivation }
  if derivation.size() > @max_size { fail :too_large(derivation.size(), @max_size) }

  // Going backward, a rule's children are the subtrees that were finished last.
  var finished = List<Subtree>()
  for at, rule in reverse derivation.rules {
    // There's a finished subtree for each name that the earlier rules leave.
    invariant completes(@counts.skeleton, derivation.rules[..at], labels_of(finished))
    invariant join_all(@counts.skeleton, derivation.rules[..at], labels_of(finished))
      == join_all(@counts.skeleton, derivation.rules, [])
    invariant size_of(labels_of(finished)) == derivation.size() - at

    spec before = labels_of(finished)
    proof joining_keeps_the_fit(@counts.skeleton, derivation.rules[..at + 1], before)
    children = finished.split_off(finished.size - @counts.skeleton.shapes[rule].children.size)
    prove labels_of(children) == before[finished.size..]
    prove size_of(before[..finished.size]) >= 0
    prove size_of(labels_of(children)) <= size_of(before)
    finished.push(order.join(@counts, rule, children))
    prove labels_of(finished) == join_top(@counts.skeleton, rule, before)
  }

  finished[0].number
}

// Returns a random derivation of this size. If each call of next_word gives 64 uniform bits, then
// every derivation of the size is equally likely.
pub fn Numbering.sample<E>(self, size: Size, next_word: fn() -> u64 fails E) -> Derivation
    fails Refusal | E {
  spec count = @count_of(size)
  claim if succeeds { @derives(result) and result.size() == size }
  claim if succeeds { words_pick(count, @number_of(result)) }
  claim if fails Refusal and size <= @max_size and count > 0 { words_pick(count, none) }
  claim if fails Refusal or succeeds { words_are_few(count) }

  @derivation(size, number_for_sample(size, @count(size), next_word))
}

// The terms that the claims use.

pub spec fn Numbering.derives(self, derivation: Derivation) -> Bool {
  @counts.skeleton.derives(derivation.rules)
}

pub spec fn Numbering.count_of(self, size: Int) -> Int { ways(@counts.skeleton, [start], size) }

pub spec fn Numbering.number_of(self, derivation: Derivation) -> Int {
  join_all(@counts.skeleton, derivation.rules, []).first()?.number else 0
}

// Joins each rule, from the last to the first, to its children on the top of the stack.
spec fn join_all(skeleton: Skeleton, rules: [Size], stack: [Label]) -> [Label] {
  rule = rules.last() else return stack
  join_all(skeleton, rules[..rules.size - 1], join_top(skeleton, rule, stack))
}

spec fn join_top(skeleton: Skeleton, rule: Size, stack: [Label]) -> [Label] {
  kept = max(stack.size - skeleton.children_of(rule).size, 0)
  stack[..kept] + [parent_of(skeleton, rule, stack[kept..])]
}
