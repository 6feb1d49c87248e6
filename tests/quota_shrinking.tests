import derivations { Derivation, Grammar, Quota, QuotaRefusal, Quotas, Refusal, Rule }
import random
import ./grammars { grammar_of, quotas_for, roomy, spelling, sums, texts }
import ./helpers { largest_samples }
import ./slow

test "the test sees only derivations that meet the quotas, and the last to fail wins" (seed: u32) {
  grammar = roomy(seed)
  list = quotas_for(grammar, seed)
  all = slow.enumerate_sizes(grammar.rules).join([]).map(found => found.derivation)
  var rng = random.new(seed)
  for original in all.filter(derivation => slow.meets(list, derivation)).last_items(5) {
    var failed = List<Derivation>()
    shrunk = Quotas(grammar, list).shrink(original, candidate => {
      expect grammar.is_valid(candidate) and slow.meets(list, candidate)
      expect candidate.size() <= original.size()
      is_failing = failed.is_empty() or rng.chance(0.3)
      if is_failing { failed.push(candidate) }
      is_failing
    })

    expect failed.first() == original and failed.last() == shrunk
  }
}

test "shrinking keeps the uses that a quota needs" {
  quotas = Quotas(sums(), [Quota { rules: [3], least: 2 }])
  original = Derivation { rules: [1, 0, 3, 1, 0, 2, 0, 3] }
  expect spelling(sums(), original) == "(2+(1+2))"
  expect spelling(sums(), quotas.shrink(original, _ => true)) == "(2+2)"
}

test "shrinking refuses what's invalid or misses a quota, before it calls the test" {
  quotas = Quotas(sums(), [
    Quota { rules: [1] },
    Quota { rules: [3], least: 2 },
    Quota { rules: [2], most: 0 },
  ])
  one_and_two = Derivation { rules: [1, 0, 2, 0, 3] }
  expect quotas.shrink(one_and_two, _ => panic("called")) fails QuotaRefusal.missed(1, 1)
  expect quotas.shrink(
    Derivation { rules: [1] },
    _ => panic("called"),
  ) fails Refusal.invalid_derivation
}

data Crashed {}

test "under quotas, shrinking refuses what passes, and passes on a failure of the test itself" {
  quotas = Quotas(sums(), [Quota { rules: [3], least: 1 }])
  sum = Derivation { rules: [1, 0, 2, 0, 3] }
  expect quotas.shrink(sum, _ => false) fails Refusal.does_not_fail
  expect quotas.shrink(sum, next => if next == sum {
    true
  } else {
    fail Crashed {}
  }) fails Crashed {}
}

test "a ban on a rule of the smallest derivation doesn't stall shrinking" {
  grammar = grammar_of(["S=A", "S=(B)", "A=null", "A=1", "B=C", "C=x"])
  original = Derivation { rules: [1, 4, 5] }
  expect spelling(grammar, grammar.shrink(original, _ => true)) == "null"

  shrunk = Quotas(grammar, [Quota { rules: [2], most: 0 }]).shrink(original, candidate => {
    expect spelling(grammar, candidate) != "null"
    true
  })

  expect spelling(grammar, shrunk) == "1"
}

test "shrinking tries a text's characters in order, and passes over a banned one" {
  grammar = texts(5)
  quotas = Quotas(grammar, [Quota { rules: [3], most: 0 }])
  var asked = List<List<Size>>()
  shrunk = quotas.shrink(Derivation { rules: [1, 6, 0] }, next => {
    asked.push(grammar.tokens(next))
    grammar.tokens(next).any(character => character >= 3)
  })

  expect grammar.tokens(shrunk) == [3]
  expect "{asked}" == "[[4], [], [0], [2], [3], [0], [2], []]"
}

// This is too long to be part of any derivation below.
fn disabled(rule: Rule<Char>) -> Rule<Char> { Rule(rule.name, List.filled(40, :name(rule.name))) }

test "under bans, the test is asked what it would be if those rules derived nothing" (seed: u32) {
  grammar = roomy(seed)
  var rng = random.new(seed)
  banned = List<Size>.filled_by(1 + rng.below(5), _ => rng.below(grammar.rules.size))
  without = Grammar("S", List.filled_by(grammar.rules.size, at => {
    if banned.has(at) { disabled(grammar.rules[at]) } else { grammar.rules[at] }
  }))

  for original in largest_samples(without, edit rng, max_size: 24, count: 3) {
    var answers = Map.of_pairs([(original, true)]), asked = Set<Derivation>()
    shrunk = without.shrink(original, next => answers.get_or_insert(next, rng.chance(0.15)))
    quotas = Quotas(grammar, banned.map(rule => Quota { rules: [rule], most: 0 }))
    expect shrunk == quotas.shrink(original, next => {
      asked.add(next)
      answers.get(next) == true
    })

    expect asked.keys() == answers.keys()
  }
}
