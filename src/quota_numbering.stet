// Counts, numbers and samples just the derivations that meet some quotas.
import ./moves { Tree }
import ./natural { Natural }
import ./quota_counts { QuotaCounts }
import ./quotas { Quotas }
import ./refusal { QuotaRefusal, Refusal }
import ./skeleton { Derivation, start }
import ./uniform
import ./walk { Walk }

// Has the calls of a Numbering. Its order is the same, with the derivations that miss a quota left
// out and the numbers closed up.
pub type QuotaNumbering { counts: QuotaCounts, pub readonly max_size: Size }

// This does all of the counting, so make one and keep it.
pub fn QuotaNumbering.new(quotas: Quotas, max_size: Size) -> QuotaNumbering {
  QuotaNumbering { counts: QuotaCounts(quotas, max_size), max_size }
}

// Returns how many derivations apply exactly this many rules, and meet the quotas.
pub fn QuotaNumbering.count(self, size: Size) -> Natural fails Refusal {
  if size > @max_size { fail :too_large(size, @max_size) }
  @counts.weigh(@counts.of_run([start])[size], 0, @counts.final_weights())
}

// Returns the sizes whose count isn't zero, smallest first.
pub fn QuotaNumbering.sizes(self) -> List<Size> {
  weights = @counts.final_weights()
  var sizes = List<Size>()
  for size, terms in @counts.of_run([start]) {
    if not @counts.weigh(terms, 0, weights).is_zero() { sizes.push(size) }
  }

  sizes
}

// Returns the derivation of this size that has this number. Numbers start at 0.
pub fn QuotaNumbering.derivation(self, size: Size, number: Natural) -> Derivation fails Refusal {
  if not number.is_below(@count(size)) { fail :number_too_large }

  // Each option has a block of numbers, which starts where the one before it ends.
  var walk = Walk(@counts, size), option: Size = 0, within = copy number
  while not walk.is_done() {
    ways = walk.ways_after(option)
    if within.is_below(ways) {
      walk.choose(option)
      option = 0
    } else {
      within = within.minus(ways) else never
      option += 1
    }
  }

  Derivation { rules: walk.rules }
}

// Returns a derivation's number among those of its size that meet the quotas.
pub fn QuotaNumbering.number(self, derivation: Derivation) -> Natural fails Refusal | QuotaRefusal {
  @counts.quotas.insist_on(derivation)
  if derivation.size() > @max_size { fail Refusal.too_large(derivation.size(), @max_size) }

  tree = Tree(@counts.quotas.skeleton, derivation.rules)
  var walk = Walk(@counts, derivation.size()), number = Natural(0)
  while not walk.is_done() {
    option = walk.option_toward(tree)
    for earlier in 0..option { number = number.plus(walk.ways_after(earlier)) }
    walk.choose(option)
  }

  number
}

// Returns a random derivation of this size. If each call of next_word gives 64 uniform bits, then
// every derivation of the size that meets the quotas is equally likely.
pub fn QuotaNumbering.sample<E>(self, size: Size, next_word: fn() -> u64 fails E) -> Derivation
    fails Refusal | E {
  count = @count(size)
  if count.is_zero() { fail Refusal.no_derivations(size) }
  number = uniform.below(count, next_word) else fail Refusal.bits_not_random
  @derivation(size, number)
}
