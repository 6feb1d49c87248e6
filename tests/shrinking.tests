import derivations { Derivation, Grammar, Natural, Numbering, Refusal, Rule }
import random
import ./grammars { Sketches, arithmetic, brackets, grammar_of, spelling }
import ./helpers { largest_samples }

test "whatever the test says, shrinking returns the last derivation that failed it" (
  sketches: Sketches,
  seed: u32,
) {
  grammar = sketches.grammar()
  var rng = random.new(seed)
  for original in largest_samples(grammar, edit rng, max_size: 14, count: 2) {
    var failed = List<Derivation>()
    shrunk = grammar.shrink(original, candidate => {
      expect grammar.is_valid(candidate) and candidate.size() <= original.size()
      is_failing = failed.is_empty() or rng.chance(0.3)
      if is_failing { failed.push(candidate) }
      is_failing
    })

    expect failed.first() == original and failed.last() == shrunk
    expect Set.of(failed).size == failed.size
  }
}

test "if everything fails, shrinking reaches the smallest size" (sketches: Sketches) {
  grammar = sketches.grammar()
  numbering = Numbering(grammar, 12)
  for size in numbering.sizes() {
    shrunk = grammar.shrink(numbering.derivation(size, Natural(0)), _ => true)
    expect shrunk.size() == numbering.sizes()[0]
  }
}

data NeverSampled {}

// Shrinks a random derivation whose spelling has this part, and returns what's left.
fn shrunk_around(grammar: Grammar<Char>, size: Size, part: Str, seed: Int) -> Text {
  numbering = Numbering(grammar, size)
  var rng = random.new(seed)
  for _ in 0..100 {
    found = numbering.sample(size, () => rng.next())
    if spelling(grammar, found).contains(part) {
      return spelling(
        grammar,
        grammar.shrink(found, next => spelling(grammar, next).contains(part)),
      )
    }
  }

  fail NeverSampled {}
}

test "shrinking takes away all that a failure doesn't need" {
  seed = each(0..10)
  expect shrunk_around(arithmetic(), 61, "3*2", seed) == "3*2"
  expect shrunk_around(arithmetic(), 61, "*(", seed) == "1*(1)"
  expect shrunk_around(brackets(), 41, "(((", seed) == "((()))"
}

test "a rule is swapped for a shorter one that keeps any one of its children" {
  grammar = grammar_of(["S=A,A,A", "S=A", "A=x", "A=y"])
  rules = each<List<Size>>([0, 3, 2, 2], [0, 2, 3, 2], [0, 2, 2, 3])
  expect grammar.shrink(Derivation { rules }, next => next.rules.has(3)).rules == [1, 3]
}

test "a long list is cut down in few tests" {
  grammar = grammar_of(["S=", "S=aS", "S=bS"])
  rules = List.filled(700, Size(1)) + [2] + List.filled(300, Size(1)) + [0]
  var tests = 0
  shrunk = grammar.shrink(Derivation { rules }, next => {
    tests += 1
    next.rules.has(2)
  })

  expect shrunk.rules == [2, 0]
  expect tests < 60
}

test "a name whose smallest derivation has 2^100 rules does no harm" {
  var rules: List<Rule<Char>> = [Rule("100", []), Rule("S", [:name("0")])]
  for n in 0..100 {
    rules.push(Rule("{n}", [:name("{n + 1}"), :name("{n + 1}")]))
  }

  rules.extend([Rule("S", [:name("S")]), Rule("S", [])])
  expect Grammar("S", rules).shrink(Derivation { rules: [102, 102, 103] }, _ => true).rules == [103]
}

data Crashed {}

test "there's nothing to shrink in a derivation that's invalid or passes" {
  expect brackets().shrink(Derivation { rules: [1] }, _ => true) fails Refusal.invalid_derivation
  expect brackets().shrink(Derivation { rules: [0] }, _ => false) fails Refusal.does_not_fail
}

test "shrinking passes on a failure of the test itself" {
  pair = Derivation { rules: [1, 0, 0] }
  expect brackets()
    .shrink(pair, next => if next == pair { true } else { fail Crashed {} }) fails Crashed {}
}
