import derivations { Derivation, Natural, Numbering, Refusal }
import random
import ./grammars { arithmetic, brackets, grammar_of, spelling, sums }

test "samples are spread evenly over the derivations" {
  numbering = Numbering(brackets(), 11)
  var rng = random.new(1), hits = Map<Derivation, Int>()
  for _ in 0..4200 { hits.increment(numbering.sample(11, () => rng.next())) }
  expect hits.size == 42

  // Chi-squared, with 41 degrees of freedom, is above 75 for one fair run in a thousand.
  expect hits.values().sum(count => (count - 100) * (count - 100)) / 100 < 75
}

test "samples are spread evenly over a count of several words" {
  numbering = Numbering(grammar_of(["S=", "S=aS", "S=bS", "S=cS"]), 101)
  var rng = random.new(2), firsts = Map<Size, Int>(), lasts = Map<Size, Int>()
  for _ in 0..900 {
    rules = numbering.sample(101, () => rng.next()).rules
    firsts.increment(rules[0])
    lasts.increment(rules[99])
  }

  expect [firsts, lasts].all(hits => hits.size == 3 and hits.all((_, count) => 250 < count < 350))
}

test "an ambiguous grammar favors the strings that have several parses" {
  grammar = grammar_of(["S=A", "S=B", "S=C", "A=x", "B=x", "C=y", "C=z"])
  numbering = Numbering(grammar, 2)
  samples = List.filled_by(4, bits => numbering.sample(2, () => u64(bits) << 62))
  expect samples.map(sample => spelling(grammar, sample)) == ["x", "x", "y", "z"]
}

test "a size with nothing to sample is refused" {
  numbering = Numbering(brackets(), 7)
  expect numbering.sample(6, () => 0) fails Refusal.no_derivations(6)
  expect numbering.sample(9, () => 0) fails Refusal.too_large(9, 7)
}

test "a max_size of 0 leaves nothing to count or sample" {
  numbering = Numbering(sums(), 0)
  expect numbering.sizes().is_empty() and numbering.count(0) == Natural(0)
  expect numbering.sample(0, () => 0) fails Refusal.no_derivations(0)
  expect numbering.count(1) fails :too_large(1, 0)
}

test "bits that are stuck give an answer or a refusal, and never a hang" {
  numbering = Numbering(brackets(), 7)
  expect numbering.sample(7, () => 0) == numbering.derivation(7, Natural(0))
  expect numbering.sample(7, () => u64.max_value()) fails Refusal.bits_not_random
}

data OutOfBits {}

test "a failure of the user's source of bits is passed on" {
  expect Numbering(arithmetic(), 9).sample(9, () => fail OutOfBits {}) fails OutOfBits {}
}
