// Counts, numbers and samples just the derivations that meet some quotas.
import ./choices {
  Place, Task, allowed_derivations_finish, each_finish_has_a_number, each_number_finishes, effort,
  first_place, number_from, rules_from, some_option_leads_on, ways_on,
}
import ./natural { Natural }
import ./quota_counts { QuotaCounts, are_weights, weighing_gives_the_ways }
import ./quotas { Quotas }
import ./refusal { QuotaRefusal, Refusal }
import ./skeleton { Derivation, start }
import ./tree { Tree }
import ./uniform { number_for_sample, words_are_few, words_pick }
import ./walk { Walk }

// Has the calls of a Numbering. Its order is the same, with the derivations that miss a quota left
// out and the numbers closed up.
pub type QuotaNumbering { counts: QuotaCounts, pub readonly max_size: Size }
  claim @counts.covers(@max_size) and @counts.height([start]) == @max_size + 1

// This does all of the counting, so make one and keep it.
pub fn QuotaNumbering.new(quotas: Quotas, max_size: Size) -> QuotaNumbering {
  claim terminates
  claim never panics
  claim result.max_size == max_size
  claim every derivation: Derivation { result.allows(derivation) == quotas.allow(derivation) }

  QuotaNumbering { counts: QuotaCounts(quotas, max_size), max_size }
}

// Returns how many derivations apply exactly this many rules, and meet the quotas.
pub fn QuotaNumbering.count(self, size: Size) -> Natural fails Refusal {
  claim never panics
  claim fails == (size > @max_size)
  claim if succeeds { result.value() == @count_of(size) }

  if size > @max_size { fail :too_large(size, @max_size) }
  @count_by(size, @counts.final_weights())
}

fn QuotaNumbering.count_by(self, size: Size, weights: [Natural]) -> Natural {
  proved require size <= @max_size and are_weights(@counts.quotas(), weights, [])
  claim result.value() == @count_of(size)

  terms = @counts.of_run([start])[size]
  spec task = Task { run: [start], size }
  proof weighing_gives_the_ways(
    @counts.quotas(),
    terms,
    task,
    Place { tasks: [], tally: 0 },
    weights,
  )
  @counts.weigh(terms, 0, weights)
}

// Returns the sizes whose count isn't zero, smallest first.
pub fn QuotaNumbering.sizes(self) -> List<Size> {
  claim never panics
  claim result == range_list(0, @max_size + 1).filter(size => @count_of(size) > 0)

  weights = @counts.final_weights()
  var sizes = List<Size>()
  for size in 0..@max_size + 1 {
    if not @count_by(size, weights).is_zero() { sizes.push(size) }
  }

  sizes
}

// Returns the derivation of this size that has this number. Numbers start at 0.
pub fn QuotaNumbering.derivation(self, size: Size, number: Natural) -> Derivation fails Refusal {
  claim terminates
  claim never panics
  claim succeeds == (size <= @max_size and number.value() < @count_of(size))
  claim if succeeds { @allows(result) and result.size() == size }
  claim if succeeds { @number_of(result) == number.value() }

  if not number.is_below(@count(size)) { fail :number_too_large }

  spec quotas = @counts.quotas()
  spec rules = rules_from(quotas, first_place(size), 0, number.value())
  proof each_number_finishes(quotas, first_place(size), 0, number.value())
  proof allowed_derivations_finish(quotas, size, rules)

  var walk = Walk(@counts, size), within = copy number
  while not walk.is_done() {
    // The rules that are left are the way on that has this number.
    invariant walk.counts.quotas() == quotas and within.value() < ways_on(quotas, walk.place())
    invariant walk.rules + rules_from(quotas, walk.place(), 0, within.value()) == rules
    decreases effort(walk.place().tasks)

    (option, rest) = walk.find_block(within)
    walk.choose(option)
    within = rest
  }

  Derivation { rules: walk.rules }
}

// Returns a derivation's number among those of its size that meet the quotas.
pub fn QuotaNumbering.number(self, derivation: Derivation) -> Natural fails Refusal | QuotaRefusal {
  claim terminates
  claim never panics
  claim succeeds == (@allows(derivation) and derivation.size() <= @max_size)
  claim if succeeds { result.value() == @number_of(derivation) }

  @counts.quotas().insist_on(derivation)
  if derivation.size() > @max_size { fail Refusal.too_large(derivation.size(), @max_size) }

  spec quotas = @counts.quotas()
  proof allowed_derivations_finish(quotas, derivation.size(), derivation.rules)
  tree = Tree(@counts.quotas().skeleton, derivation.rules)
  var walk = Walk(@counts, derivation.size()), number = Natural(0)
  while not walk.is_done() {
    // The rules that are left finish the walk, and the rest of the number comes from them.
    invariant walk.counts.quotas() == quotas and walk.rules.size <= derivation.size()
    invariant walk.place().is_finished_by(quotas, derivation.rules[walk.rules.size..])
    invariant number.value()
        + number_from(quotas, walk.place(), derivation.rules[walk.rules.size..])
      == @number_of(derivation)
    decreases effort(walk.place().tasks)

    spec rest = derivation.rules[walk.rules.size..]
    proof some_option_leads_on(quotas, walk.place(), rest)
    option = walk.option_toward(tree)
    number = walk.add_blocks_before(option, number)
    walk.choose(option)
  }

  number
}

// Returns a random derivation of this size. If each call of next_word gives 64 uniform bits, then
// every derivation of the size that meets the quotas is equally likely.
pub fn QuotaNumbering.sample<E>(self, size: Size, next_word: fn() -> u64 fails E) -> Derivation
    fails Refusal | E {
  spec count = @count_of(size)
  claim if succeeds { @allows(result) and result.size() == size }
  claim if succeeds { words_pick(count, @number_of(result)) }
  claim if fails Refusal and size <= @max_size and count > 0 { words_pick(count, none) }
  claim if fails Refusal or succeeds { words_are_few(count) }

  @derivation(size, number_for_sample(size, @count(size), next_word))
}

// The terms that the claims use.

pub spec fn QuotaNumbering.allows(self, derivation: Derivation) -> Bool {
  @counts.quotas().allow(derivation)
}

pub spec fn QuotaNumbering.count_of(self, size: Int) -> Int {
  if Size.of(size) is some(fitting) { ways_on(@counts.quotas(), first_place(fitting)) } else { 0 }
}

pub spec fn QuotaNumbering.number_of(self, derivation: Derivation) -> Int {
  number_from(@counts.quotas(), first_place(derivation.size()), derivation.rules)
}

pub proof fn number_is_below_count(numbering: QuotaNumbering, derivation: Derivation) {
  require numbering.allows(derivation)
  claim 0 <= numbering.number_of(derivation) < numbering.count_of(derivation.size())

  allowed_derivations_finish(numbering.counts.quotas(), derivation.size(), derivation.rules)
  each_finish_has_a_number(
    numbering.counts.quotas(),
    first_place(derivation.size()),
    derivation.rules,
  )
}

pub proof fn numbers_differ(numbering: QuotaNumbering, a: Derivation, b: Derivation) {
  require numbering.allows(a), numbering.allows(b), a.size() == b.size()
  require numbering.number_of(a) == numbering.number_of(b)
  claim a == b

  quotas = numbering.counts.quotas()

  // Each is the derivation that its number gives.
  allowed_derivations_finish(quotas, a.size(), a.rules)
  allowed_derivations_finish(quotas, a.size(), b.rules)
  each_finish_has_a_number(quotas, first_place(a.size()), a.rules)
  each_finish_has_a_number(quotas, first_place(a.size()), b.rules)
}
