// The package's laws, stated on the calls that its users make. Users can't import this file.
import ./derivations { Derivation, Grammar }

// Stands for the user's test. Nothing is known about its answers, which needn't even be consistent.
pub port UsersTest {
  still_fails(derivation: Derivation) -> Bool
}

pub fn shrink_by_any_test(grammar: Grammar<Int>, failing: Derivation) -> Derivation {
  claim terminates
  claim if succeeds { grammar.derives(result) and result.size() <= failing.size() }
  claim if succeeds { UsersTest.still_fails(result) returned true }

  grammar.shrink(failing, candidate => UsersTest.still_fails(candidate))
}
