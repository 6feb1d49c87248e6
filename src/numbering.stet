// Counts the derivations of each size, numbers them and samples them.
import ./counts { Counts }
import ./grammar { Grammar }
import ./natural { Natural }
import ./order { Subtree }
import ./refusal { Refusal }
import ./skeleton { Derivation, start }
import ./uniform

// A grammar's counts, for every size up to max_size. It never changes once it's made.
pub type Numbering { counts: Counts, pub readonly max_size: Size }

// This does all of the counting, so make one and keep it.
pub fn Numbering.new<Token: Owned>(grammar: Grammar<Token>, max_size: Size) -> Numbering {
  Numbering { counts: Counts(grammar.skeleton, max_size), max_size }
}

// Returns how many derivations apply exactly this many rules.
pub fn Numbering.count(self, size: Size) -> Natural fails Refusal {
  if size > @max_size { fail :too_large(size, @max_size) }
  @counts.of_run([start])[size]
}

// Returns the sizes that have a derivation, smallest first. Many grammars skip some.
pub fn Numbering.sizes(self) -> List<Size> {
  var sizes = List<Size>()
  for size, count in @counts.of_run([start]) {
    if not count.is_zero() { sizes.push(size) }
  }

  sizes
}

// Returns the derivation of this size that has this number. Numbers start at 0.
pub fn Numbering.derivation(self, size: Size, number: Natural) -> Derivation fails Refusal {
  if not number.is_below(@count(size)) { fail :number_too_large }

  var rules = List<Size>(), pending: List<Subtree> = [Subtree { name: start, size, number }]
  while pending.pop() is some(leftmost) {
    (rule, children) = order.split(@counts, leftmost)
    rules.push(rule)
    pending.append(children)
  }

  Derivation { rules }
}

// Returns a derivation's number among those of its size.
pub fn Numbering.number(self, derivation: Derivation) -> Natural fails Refusal {
  if not @counts.skeleton.is_valid(derivation.rules) { fail :invalid_derivation }
  if derivation.size() > @max_size { fail :too_large(derivation.size(), @max_size) }

  // Going backward, a rule's children are the subtrees that were finished last.
  var finished = List<Subtree>()
  for rule in reverse derivation.rules {
    children = finished.split_off(finished.size - @counts.skeleton.shapes[rule].children.size)
    finished.push(order.join(@counts, rule, children))
  }

  finished[0].number
}

// Returns a random derivation of this size. If each call of next_word gives 64 uniform bits, then
// every derivation of the size is equally likely.
pub fn Numbering.sample<E>(self, size: Size, next_word: fn() -> u64 fails E) -> Derivation
    fails Refusal | E {
  count = @count(size)
  if count.is_zero() { fail Refusal.no_derivations(size) }
  number = uniform.below(count, next_word) else fail Refusal.bits_not_random
  @derivation(size, number)
}
