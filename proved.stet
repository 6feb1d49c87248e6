// The package's laws, stated on the calls that its users make. Users can't import this file.
// Most are stated twice, without quotas and then under them. Quotas.new claims that they allow just
// the grammar's derivations that meet every quota, and QuotaNumbering.new that it allows the same.

// These cover every function in the package, and the stack. In derivations.stet they would also
// cover the closures that the demo and the scripts pass in.
must not panic
must terminate

import ./derivations {
  Derivation, Grammar, Natural, Numbering, Piece, Quota, QuotaNumbering, Quotas, Rule,
}
import ./src/natural { equal_by_value }
import ./src/numbering { number_is_below_count, numbers_differ }
import ./src/quota_numbering
import ./src/shrinking { ask }
import ./src/stand_ins { StandIns }
import ./src/uniform { bits_for, exchanged, exchanging_is_fair, pick, words_for, words_heard }

// Numbers. These laws pair off the derivations of a size with the numbers below its count, so the
// count is exactly how many there are.

pub fn every_number_has_a_derivation(
  grammar: Grammar<Int>,
  max_size: Size,
  size: Size,
  number: Natural,
) -> Bool {
  require size <= max_size
  claim succeeds and result

  numbering = Numbering(grammar, max_size)
  if not number.is_below(numbering.count(size)) { return true }
  derivation = numbering.derivation(size, number)
  back = numbering.number(derivation)
  proof equal_by_value(back, number)
  grammar.is_valid(derivation) and derivation.size() == size and back == number
}

pub fn every_derivation_has_a_number(
  grammar: Grammar<Int>,
  max_size: Size,
  derivation: Derivation,
) -> Bool {
  require derivation.size() <= max_size
  claim succeeds and result

  numbering = Numbering(grammar, max_size)
  if not grammar.is_valid(derivation) { return true }
  number = numbering.number(derivation)
  proof number_is_below_count(numbering, derivation)
  back = numbering.derivation(derivation.size(), number)
  proof numbers_differ(numbering, back, derivation)
  number.is_below(numbering.count(derivation.size())) and back == derivation
}

pub fn every_number_meets_the_quotas(
  quotas: Quotas,
  max_size: Size,
  size: Size,
  number: Natural,
) -> Bool {
  require size <= max_size
  claim succeeds and result

  numbering = QuotaNumbering(quotas, max_size)
  if not number.is_below(numbering.count(size)) { return true }
  derivation = numbering.derivation(size, number)
  back = numbering.number(derivation)
  proof equal_by_value(back, number)
  quotas.are_met_by(derivation) and derivation.size() == size and back == number
}

pub fn all_that_meet_the_quotas_have_a_number(
  quotas: Quotas,
  max_size: Size,
  derivation: Derivation,
) -> Bool {
  require derivation.size() <= max_size
  claim succeeds and result

  numbering = QuotaNumbering(quotas, max_size)
  if not quotas.are_met_by(derivation) { return true }
  number = numbering.number(derivation)
  proof quota_numbering.number_is_below_count(numbering, derivation)
  back = numbering.derivation(derivation.size(), number)
  proof quota_numbering.numbers_differ(numbering, back, derivation)
  number.is_below(numbering.count(derivation.size())) and back == derivation
}

// The harm that quotas are there to prevent, without counting uses: a banned rule may crash the
// user's harness, and an input without a rule that they asked for tests the wrong thing.
pub proof fn bans_and_demands_are_kept(quotas: Quotas, quota: Quota, derivation: Derivation) {
  require quotas.list.has(quota), quotas.allow(derivation)
  claim if quota.most == 0 {
    every rule in derivation.rules { not quota.rules.has(rule) }
  }

  claim if quota.least > 0 {
    any rule in derivation.rules { quota.rules.has(rule) }
  }
}

// Sampling. This stands for the user's source of random bits.
pub port UsersBits {
  next_word() -> u64
}

spec fn words_given() -> [u64] { UsersBits.next_word.calls.map(call => call.result else 0) }

spec fn takes_few_words(count: Int) -> Bool {
  words_given().size <= 128 * words_for(bits_for(count))
}

// Whatever words the source has ready, the sample is the derivation whose number they pick. If the
// size has any, it's refused only if they pick none in 128 tries.
spec fn follows_the_words(count: Int, number: Int?) -> Bool {
  every words: List<u64> {
    if count > 0 and words_given().is_prefix_of(words) { pick(words, count, 128) == number }
  }
}

pub fn sample_by_any_bits(numbering: Numbering, size: Size) -> Derivation {
  require size <= numbering.max_size

  spec count = numbering.count_of(size)
  claim terminates
  claim never panics
  claim takes_few_words(count)
  claim if succeeds { numbering.derives(result) and result.size() == size }
  claim if succeeds { follows_the_words(count, numbering.number_of(result)) }
  claim if fails { follows_the_words(count, none) }

  call_sample(numbering, size)
}

pub fn sample_under_quotas(numbering: QuotaNumbering, size: Size) -> Derivation {
  require size <= numbering.max_size

  spec count = numbering.count_of(size)
  claim terminates
  claim never panics
  claim takes_few_words(count)
  claim if succeeds { numbering.allows(result) and result.size() == size }
  claim if succeeds { follows_the_words(count, numbering.number_of(result)) }
  claim if fails { follows_the_words(count, none) }

  call_quota_sample(numbering, size)
}

// These two make the calls for the laws above. The package's own claims can't name a closure's
// calls, so they're about the words that it heard, and these show that it heard the user's. That's
// only a step, but the laws are much quicker to prove when it's the claim of another function.

fn call_sample(numbering: Numbering, size: Size) -> Derivation {
  claim words_given() == words_heard()

  numbering.sample(size, () => UsersBits.next_word())
}

fn call_quota_sample(numbering: QuotaNumbering, size: Size) -> Derivation {
  claim words_given() == words_heard()

  numbering.sample(size, () => UsersBits.next_word())
}

// The lists of words that pick one number pair off with those, of the same length, that pick the
// other. Uniform bits make all such lists equally likely, and so the two derivations.
spec fn pair_off(words: [u64], count: Int, a: Int, b: Int) -> Bool {
  partner = exchanged(words, count, 128, a, b)
  partner.size == words.size
    and exchanged(partner, count, 128, a, b) == words
    and (pick(words, count, 128) == a) == (pick(partner, count, 128) == b)
}

pub proof fn no_derivation_is_favored(
  numbering: Numbering,
  a: Derivation,
  b: Derivation,
  words: [u64],
) {
  require numbering.derives(a), numbering.derives(b), a.size() == b.size()

  spec count = numbering.count_of(a.size())
  claim pair_off(words, count, numbering.number_of(a), numbering.number_of(b))

  // Both numbers are below the count, so either can be picked.
  number_is_below_count(numbering, a)
  number_is_below_count(numbering, b)
  exchanging_is_fair(words, count, 128, numbering.number_of(a), numbering.number_of(b))
}

pub proof fn quotas_favor_no_derivation(
  numbering: QuotaNumbering,
  a: Derivation,
  b: Derivation,
  words: [u64],
) {
  require numbering.allows(a), numbering.allows(b), a.size() == b.size()

  spec count = numbering.count_of(a.size())
  claim pair_off(words, count, numbering.number_of(a), numbering.number_of(b))

  // Both numbers are below the count, so either can be picked.
  quota_numbering.number_is_below_count(numbering, a)
  quota_numbering.number_is_below_count(numbering, b)
  exchanging_is_fair(words, count, 128, numbering.number_of(a), numbering.number_of(b))
}

// Folding. This stands for the user's closure, which may give any value.
pub port UsersFold {
  combine(rule: Rule<Int>, pieces: [Piece<Int, Int>]) -> Int
}

pub fn fold_by_any_closure(grammar: Grammar<Int>, derivation: Derivation) -> Int {
  claim terminates
  claim never panics
  claim succeeds == grammar.derives(derivation)

  grammar.fold(derivation, (rule, pieces) => UsersFold.combine(rule, pieces))
}

// Shrinking. This stands for the user's test. Nothing is known about its answers, which needn't
// even be consistent.
pub port UsersTest {
  still_fails(derivation: Derivation) -> Bool
}

// What one of the four calls that shrink was given. Their laws differ only in this, and hold
// however large the stand-ins are and whatever rules they use.
spec data Shrink { of: Receiver, failing: Derivation, stand_ins: List<Derivation> }
spec type Receiver = grammar(Grammar<Int>) | quotas(Quotas)

spec fn Shrink.allows(self, derivation: Derivation) -> Bool {
  match @of {
    :grammar(grammar) => grammar.derives(derivation)
    :quotas(quotas) => quotas.allow(derivation)
  }
}

spec fn Shrink.has_good_stand_ins(self) -> Bool {
  @stand_ins.is_empty() or match @of {
    :grammar(grammar) => grammar.accepts_stand_ins(@stand_ins)
    :quotas(quotas) => quotas.accept_stand_ins(@stand_ins)
  }
}

// First come the laws on what a call shows the test, and returns. With a bad stand-in it may do
// neither, so it's refused before the test is called.

spec fn Shrink.may_give(self, derivation: Derivation) -> Bool {
  @has_good_stand_ins() and @allows(derivation) and derivation.size() <= @failing.size()
}

pub fn shrink_by_any_test(grammar: Grammar<Int>, failing: Derivation) -> Derivation {
  spec call = Shrink { of: :grammar(grammar), failing, stand_ins: [] }
  claim terminates
  claim never panics
  claim before UsersTest.still_fails(candidate) { call.may_give(candidate) }
  claim if succeeds { call.may_give(result) }

  grammar.shrink(failing, candidate => UsersTest.still_fails(candidate))
}

pub fn shrink_under_quotas(quotas: Quotas, failing: Derivation) -> Derivation {
  spec call = Shrink { of: :quotas(quotas), failing, stand_ins: [] }
  claim terminates
  claim never panics
  claim before UsersTest.still_fails(candidate) { call.may_give(candidate) }
  claim if succeeds { call.may_give(result) }

  quotas.shrink(failing, candidate => UsersTest.still_fails(candidate))
}

pub fn fill_by_any_test(
  grammar: Grammar<Int>,
  failing: Derivation,
  stand_ins: [Derivation],
) -> Derivation {
  spec call = Shrink { of: :grammar(grammar), failing, stand_ins }
  claim terminates
  claim never panics
  claim before UsersTest.still_fails(candidate) { call.may_give(candidate) }
  claim if succeeds { call.may_give(result) }

  grammar.shrink_with_stand_ins(failing, stand_ins, candidate => UsersTest.still_fails(candidate))
}

pub fn fill_under_quotas(
  quotas: Quotas,
  failing: Derivation,
  stand_ins: [Derivation],
) -> Derivation {
  spec call = Shrink { of: :quotas(quotas), failing, stand_ins }
  claim terminates
  claim never panics
  claim before UsersTest.still_fails(candidate) { call.may_give(candidate) }
  claim if succeeds { call.may_give(result) }

  quotas.shrink_with_stand_ins(failing, stand_ins, candidate => UsersTest.still_fails(candidate))
}

// Then come the laws on the test's answers, which take minutes to prove if they're beside those.
// The result is one that the test said fails, and a good start is refused only if the test said it
// passes.

// The package's own claims can't name a closure's calls, so they're about what it heard through
// `ask`. This says that what it heard was failing is what the user's test said was.
spec fn hears_the_test() -> Bool {
  every asked: Derivation {
    not ask(asked, _) returned true or UsersTest.still_fails(asked) returned true
  }
}

spec fn Shrink.may_refuse(self) -> Bool {
  not @has_good_stand_ins()
    or not @allows(@failing)
    or UsersTest.still_fails(@failing) returned false
}

pub fn shrink_heeds_the_test(grammar: Grammar<Int>, failing: Derivation) -> Derivation {
  spec call = Shrink { of: :grammar(grammar), failing, stand_ins: [] }
  claim hears_the_test()
  claim if succeeds { UsersTest.still_fails(result) returned true }
  claim if fails { call.may_refuse() }

  grammar.shrink(failing, candidate => UsersTest.still_fails(candidate))
}

pub fn shrink_under_quotas_heeds_the_test(quotas: Quotas, failing: Derivation) -> Derivation {
  spec call = Shrink { of: :quotas(quotas), failing, stand_ins: [] }
  claim hears_the_test()
  claim if succeeds { UsersTest.still_fails(result) returned true }
  claim if fails { call.may_refuse() }

  quotas.shrink(failing, candidate => UsersTest.still_fails(candidate))
}

pub fn fill_heeds_the_test(
  grammar: Grammar<Int>,
  failing: Derivation,
  stand_ins: [Derivation],
) -> Derivation {
  spec call = Shrink { of: :grammar(grammar), failing, stand_ins }
  claim hears_the_test()
  claim if succeeds { UsersTest.still_fails(result) returned true }
  claim if fails { call.may_refuse() }

  grammar.shrink_with_stand_ins(failing, stand_ins, candidate => UsersTest.still_fails(candidate))
}

pub fn fill_under_quotas_heeds_the_test(
  quotas: Quotas,
  failing: Derivation,
  stand_ins: [Derivation],
) -> Derivation {
  spec call = Shrink { of: :quotas(quotas), failing, stand_ins }
  claim hears_the_test()
  claim if succeeds { UsersTest.still_fails(result) returned true }
  claim if fails { call.may_refuse() }

  quotas.shrink_with_stand_ins(failing, stand_ins, candidate => UsersTest.still_fails(candidate))
}

// Users' claims may have the shorter names, so the laws above hold of those too.
pub proof fn the_shorter_names_mean_the_same(
  grammar: Grammar<Int>,
  quotas: Quotas,
  stand_ins: [Derivation],
) {
  claim grammar.accepts(stand_ins) == grammar.accepts_stand_ins(stand_ins)
  claim quotas.accept(stand_ins) == quotas.accept_stand_ins(stand_ins)
}

pub fn no_stand_ins_add_nothing(quotas: Quotas, shrunk: Derivation, max_size: Size) -> Derivation {
  require quotas.are_met_by(shrunk), shrunk.size() <= max_size
  claim succeeds and result == shrunk
  claim UsersTest.still_fails never called

  StandIns(quotas, []).fill(shrunk, max_size, candidate => UsersTest.still_fails(candidate))
}

// The pass sees only a StandIns, so it can't tell two orders of one list apart.
pub fn the_order_of_stand_ins_is_forgotten(
  quotas: Quotas,
  a: [Derivation],
  b: [Derivation],
) -> ProofOnly<Bool> {
  claim if succeeds { result }

  (from_a, from_b) = (StandIns(quotas, a), StandIns(quotas, b))
  proof_only(if is_permutation(a, b) { identical(from_a, from_b) })
}
