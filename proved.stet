// The package's laws, stated on the calls that its users make. Users can't import this file.

// These cover every function in the package, and the stack. In derivations.stet they would also
// cover the closures that the demo and the scripts pass in.
must not panic
must terminate

import ./derivations {
  Derivation, Grammar, Natural, Numbering, Piece, Quota, QuotaNumbering, Quotas, Rule,
}
import ./src/natural { equal_by_value }
import ./src/numbering { number_is_below_count, numbers_differ }
import ./src/quota_numbering
import ./src/shrinking { ask }
import ./src/stand_ins { StandIns }
import ./src/uniform { bits_for, exchanged, exchanging_is_fair, pick, words_for, words_heard }

// The first two laws pair off the derivations of a size with the numbers below its count, so the
// count is exactly how many there are.

pub fn every_number_has_a_derivation(
  grammar: Grammar<Int>,
  max_size: Size,
  size: Size,
  number: Natural,
) -> Bool {
  require size <= max_size
  claim succeeds and result

  numbering = Numbering(grammar, max_size)
  if not number.is_below(numbering.count(size)) { return true }
  derivation = numbering.derivation(size, number)
  back = numbering.number(derivation)
  proof equal_by_value(back, number)
  grammar.is_valid(derivation) and derivation.size() == size and back == number
}

pub fn every_derivation_has_a_number(
  grammar: Grammar<Int>,
  max_size: Size,
  derivation: Derivation,
) -> Bool {
  require derivation.size() <= max_size
  claim succeeds and result

  numbering = Numbering(grammar, max_size)
  if not grammar.is_valid(derivation) { return true }
  number = numbering.number(derivation)
  proof number_is_below_count(numbering, derivation)
  back = numbering.derivation(derivation.size(), number)
  proof numbers_differ(numbering, back, derivation)
  number.is_below(numbering.count(derivation.size())) and back == derivation
}

// Stands for the user's source of random bits.
pub port UsersBits {
  next_word() -> u64
}

spec fn words_given() -> [u64] { UsersBits.next_word.calls.map(call => call.result else 0) }

// Whatever words the source has ready, the sample is the derivation whose number they pick, and
// it's refused only if they pick none in 128 tries.
pub fn sample_by_any_bits(numbering: Numbering, size: Size) -> Derivation {
  require size <= numbering.max_size

  spec count = numbering.count_of(size)
  claim terminates
  claim never panics
  claim if succeeds { numbering.derives(result) and result.size() == size }
  claim words_given().size <= 128 * words_for(bits_for(count))
  claim every words: List<u64> {
    if count > 0 and words_given().is_prefix_of(words) {
      if succeeds {
        pick(words, count, 128) == numbering.number_of(result)
      } else {
        pick(words, count, 128) is none
      }
    }
  }

  sample_from_users_bits(numbering, size)
}

// The sampler hears just the words that the user gave.
fn sample_from_users_bits(numbering: Numbering, size: Size) -> Derivation {
  claim words_given() == words_heard()

  numbering.sample(size, () => UsersBits.next_word())
}

// The lists of words that pick one derivation pair off with those, of the same length, that pick
// any other of its size. Uniform bits make all such lists equally likely, and so the derivations.
pub proof fn no_derivation_is_favored(
  numbering: Numbering,
  a: Derivation,
  b: Derivation,
  words: [u64],
) {
  require numbering.derives(a), numbering.derives(b), a.size() == b.size()

  spec count = numbering.count_of(a.size())
  spec number_a = numbering.number_of(a)
  spec number_b = numbering.number_of(b)
  spec partner = exchanged(words, count, 128, number_a, number_b)
  claim partner.size == words.size and exchanged(partner, count, 128, number_a, number_b) == words
  claim (pick(words, count, 128) == number_a) == (pick(partner, count, 128) == number_b)

  // Both numbers are below the count, so either can be picked.
  number_is_below_count(numbering, a)
  number_is_below_count(numbering, b)
  exchanging_is_fair(words, count, 128, number_a, number_b)
}

// Stands for the user's test. Nothing is known about its answers, which needn't even be consistent.
pub port UsersTest {
  still_fails(derivation: Derivation) -> Bool
}

// Whether each derivation that shrinking heard was failing is one that the user's test said was.
spec fn hears_the_user() -> Bool {
  every asked: Derivation {
    not ask(asked, _) returned true or UsersTest.still_fails(asked) returned true
  }
}

pub fn shrink_by_any_test(grammar: Grammar<Int>, failing: Derivation) -> Derivation {
  claim terminates
  claim never panics
  claim if succeeds { grammar.derives(result) and result.size() <= failing.size() }
  claim before UsersTest.still_fails(candidate) {
    grammar.derives(candidate) and candidate.size() <= failing.size()
  }

  claim if succeeds { UsersTest.still_fails(result) returned true }
  claim if fails and grammar.derives(failing) { UsersTest.still_fails(failing) returned false }

  shrink_by_users_test(grammar, failing)
}

fn shrink_by_users_test(grammar: Grammar<Int>, failing: Derivation) -> Derivation {
  claim hears_the_user()

  grammar.shrink(failing, candidate => UsersTest.still_fails(candidate))
}

// Stands for the user's closure, which may give any value.
pub port UsersFold {
  combine(rule: Rule<Int>, pieces: [Piece<Int, Int>]) -> Int
}

pub fn fold_by_any_closure(grammar: Grammar<Int>, derivation: Derivation) -> Int {
  claim terminates
  claim never panics
  claim succeeds == grammar.derives(derivation)

  grammar.fold(derivation, (rule, pieces) => UsersFold.combine(rule, pieces))
}

// The same laws under quotas. Quotas.new claims that they allow just the grammar's derivations that
// meet every quota, and QuotaNumbering.new that it allows the same ones.

pub fn every_number_meets_the_quotas(
  quotas: Quotas,
  max_size: Size,
  size: Size,
  number: Natural,
) -> Bool {
  require size <= max_size
  claim succeeds and result

  numbering = QuotaNumbering(quotas, max_size)
  if not number.is_below(numbering.count(size)) { return true }
  derivation = numbering.derivation(size, number)
  back = numbering.number(derivation)
  proof equal_by_value(back, number)
  quotas.are_met_by(derivation) and derivation.size() == size and back == number
}

pub fn all_that_meet_the_quotas_have_a_number(
  quotas: Quotas,
  max_size: Size,
  derivation: Derivation,
) -> Bool {
  require derivation.size() <= max_size
  claim succeeds and result

  numbering = QuotaNumbering(quotas, max_size)
  if not quotas.are_met_by(derivation) { return true }
  number = numbering.number(derivation)
  proof quota_numbering.number_is_below_count(numbering, derivation)
  back = numbering.derivation(derivation.size(), number)
  proof quota_numbering.numbers_differ(numbering, back, derivation)
  number.is_below(numbering.count(derivation.size())) and back == derivation
}

pub fn sample_under_quotas(numbering: QuotaNumbering, size: Size) -> Derivation {
  require size <= numbering.max_size

  spec count = numbering.count_of(size)
  claim terminates
  claim never panics
  claim if succeeds { numbering.allows(result) and result.size() == size }
  claim words_given().size <= 128 * words_for(bits_for(count))
  claim every words: List<u64> {
    if count > 0 and words_given().is_prefix_of(words) {
      if succeeds {
        pick(words, count, 128) == numbering.number_of(result)
      } else {
        pick(words, count, 128) is none
      }
    }
  }

  sample_under_quotas_from_users_bits(numbering, size)
}

fn sample_under_quotas_from_users_bits(numbering: QuotaNumbering, size: Size) -> Derivation {
  claim words_given() == words_heard()

  numbering.sample(size, () => UsersBits.next_word())
}

pub proof fn quotas_favor_no_derivation(
  numbering: QuotaNumbering,
  a: Derivation,
  b: Derivation,
  words: [u64],
) {
  require numbering.allows(a), numbering.allows(b), a.size() == b.size()

  spec count = numbering.count_of(a.size())
  spec number_a = numbering.number_of(a)
  spec number_b = numbering.number_of(b)
  spec partner = exchanged(words, count, 128, number_a, number_b)
  claim partner.size == words.size and exchanged(partner, count, 128, number_a, number_b) == words
  claim (pick(words, count, 128) == number_a) == (pick(partner, count, 128) == number_b)

  // Both numbers are below the count, so either can be picked.
  quota_numbering.number_is_below_count(numbering, a)
  quota_numbering.number_is_below_count(numbering, b)
  exchanging_is_fair(words, count, 128, number_a, number_b)
}

pub fn shrink_under_quotas(quotas: Quotas, failing: Derivation) -> Derivation {
  claim terminates
  claim never panics
  claim if succeeds { quotas.allow(result) and result.size() <= failing.size() }
  claim before UsersTest.still_fails(candidate) {
    quotas.allow(candidate) and candidate.size() <= failing.size()
  }

  claim if succeeds { UsersTest.still_fails(result) returned true }
  claim if fails and quotas.allow(failing) { UsersTest.still_fails(failing) returned false }

  shrink_under_quotas_by_users_test(quotas, failing)
}

fn shrink_under_quotas_by_users_test(quotas: Quotas, failing: Derivation) -> Derivation {
  claim hears_the_user()

  quotas.shrink(failing, candidate => UsersTest.still_fails(candidate))
}

// The harm that quotas are there to prevent, without counting uses: a banned rule may crash the
// user's harness, and an input without a rule that they asked for tests the wrong thing.
pub proof fn bans_and_demands_are_kept(quotas: Quotas, quota: Quota, derivation: Derivation) {
  require quotas.list.has(quota), quotas.allow(derivation)
  claim if quota.most == 0 {
    every rule in derivation.rules { not quota.rules.has(rule) }
  }

  claim if quota.least > 0 {
    any rule in derivation.rules { quota.rules.has(rule) }
  }
}

// Stand-ins keep the laws of shrinking, however large they are and whatever rules they use.

pub fn fill_by_any_test(
  grammar: Grammar<Int>,
  failing: Derivation,
  stand_ins: [Derivation],
) -> Derivation {
  claim terminates
  claim never panics
  claim if succeeds { grammar.derives(result) and result.size() <= failing.size() }
  claim before UsersTest.still_fails(candidate) {
    grammar.derives(candidate) and candidate.size() <= failing.size()
  }

  claim if succeeds { UsersTest.still_fails(result) returned true }
  claim if not grammar.accepts_stand_ins(stand_ins) { fails and UsersTest.still_fails never called }
  claim if fails and grammar.accepts_stand_ins(stand_ins) and grammar.derives(failing) {
    UsersTest.still_fails(failing) returned false
  }

  fill_by_users_test(grammar, failing, stand_ins)
}

fn fill_by_users_test(
  grammar: Grammar<Int>,
  failing: Derivation,
  stand_ins: [Derivation],
) -> Derivation {
  claim hears_the_user()

  grammar.shrink_with_stand_ins(failing, stand_ins, candidate => UsersTest.still_fails(candidate))
}

pub fn fill_under_quotas(
  quotas: Quotas,
  failing: Derivation,
  stand_ins: [Derivation],
) -> Derivation {
  claim terminates
  claim never panics
  claim if succeeds { quotas.allow(result) and result.size() <= failing.size() }
  claim before UsersTest.still_fails(candidate) {
    quotas.allow(candidate) and candidate.size() <= failing.size()
  }

  claim if succeeds { UsersTest.still_fails(result) returned true }
  claim if not quotas.accept_stand_ins(stand_ins) { fails and UsersTest.still_fails never called }
  claim if fails and quotas.accept_stand_ins(stand_ins) and quotas.allow(failing) {
    UsersTest.still_fails(failing) returned false
  }

  fill_under_quotas_by_users_test(quotas, failing, stand_ins)
}

fn fill_under_quotas_by_users_test(
  quotas: Quotas,
  failing: Derivation,
  stand_ins: [Derivation],
) -> Derivation {
  claim hears_the_user()

  quotas.shrink_with_stand_ins(failing, stand_ins, candidate => UsersTest.still_fails(candidate))
}

// Users' claims may have the shorter names, so the laws above hold of those too.
pub proof fn the_shorter_names_mean_the_same(
  grammar: Grammar<Int>,
  quotas: Quotas,
  stand_ins: [Derivation],
) {
  claim grammar.accepts(stand_ins) == grammar.accepts_stand_ins(stand_ins)
  claim quotas.accept(stand_ins) == quotas.accept_stand_ins(stand_ins)
}

pub fn no_stand_ins_add_nothing(quotas: Quotas, shrunk: Derivation, max_size: Size) -> Derivation {
  require quotas.are_met_by(shrunk), shrunk.size() <= max_size
  claim succeeds and result == shrunk
  claim UsersTest.still_fails never called

  StandIns(quotas, []).fill(shrunk, max_size, candidate => UsersTest.still_fails(candidate))
}

// The pass sees only a StandIns, so it can't tell two orders of one list apart.
pub fn the_order_of_stand_ins_is_forgotten(
  quotas: Quotas,
  a: [Derivation],
  b: [Derivation],
) -> ProofOnly<Bool> {
  claim if succeeds { result }

  (from_a, from_b) = (StandIns(quotas, a), StandIns(quotas, b))
  proof_only(if is_permutation(a, b) { identical(from_a, from_b) })
}
