// The package's laws, stated on the calls that its users make. Users can't import this file.
import ./derivations { Derivation, Grammar, Natural, Numbering }
import ./src/natural { equal_by_value }
import ./src/numbering { number_is_below_count, numbers_differ }

// The first two laws pair off the derivations of a size with the numbers below its count, so the
// count is exactly how many there are.

pub fn every_number_has_a_derivation(
  grammar: Grammar<Int>,
  max_size: Size,
  size: Size,
  number: Natural,
) -> Bool {
  require size <= max_size
  claim succeeds and result

  numbering = Numbering(grammar, max_size)
  if not number.is_below(numbering.count(size)) { return true }
  derivation = numbering.derivation(size, number)
  back = numbering.number(derivation)
  proof equal_by_value(back, number)
  grammar.is_valid(derivation) and derivation.size() == size and back == number
}

pub fn every_derivation_has_a_number(
  grammar: Grammar<Int>,
  max_size: Size,
  derivation: Derivation,
) -> Bool {
  require derivation.size() <= max_size
  claim succeeds and result

  numbering = Numbering(grammar, max_size)
  if not grammar.is_valid(derivation) { return true }
  number = numbering.number(derivation)
  proof number_is_below_count(numbering, derivation)
  back = numbering.derivation(derivation.size(), number)
  proof numbers_differ(numbering, back, derivation)
  number.is_below(numbering.count(derivation.size())) and back == derivation
}

// Stands for the user's test. Nothing is known about its answers, which needn't even be consistent.
pub port UsersTest {
  still_fails(derivation: Derivation) -> Bool
}

pub fn shrink_by_any_test(grammar: Grammar<Int>, failing: Derivation) -> Derivation {
  claim terminates
  claim if succeeds { grammar.derives(result) and result.size() <= failing.size() }
  claim if succeeds { UsersTest.still_fails(result) returned true }
  claim if fails and grammar.derives(failing) { UsersTest.still_fails(failing) returned false }

  grammar.shrink(failing, candidate => UsersTest.still_fails(candidate))
}
