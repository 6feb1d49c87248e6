import derivations { Derivation, Natural, Numbering }
import ./grammars { Sketches, arithmetic, brackets, grammar_of }
import ./slow

test "the numbers below the count give every derivation once" (sketches: Sketches) {
  grammar = sketches.grammar()
  numbering = Numbering(grammar, 5)
  for size in 0..=5 {
    all = slow.enumerate(grammar.rules, size)
    var numbered = List<Derivation>()
    for number in 0..u64(all.size) {
      derivation = numbering.derivation(size, Natural(number))
      expect numbering.number(derivation) == Natural(number)
      numbered.push(derivation)
    }

    expect Set.of(numbered) == Set.of(all.map(found => found.derivation))
    expect numbering.derivation(size, Natural(u64(all.size))) fails :number_too_large
  }
}

test "a large number comes back from its derivation" (words: [u64; 3]) {
  grammar = grammar_of(["S=", "S=a", "S=SS", "S=[SAS]", "A=S", "A=A", "A=b"])
  numbering = Numbering(grammar, 70)
  count = numbering.count(70)
  expect count.bit_width() > 64

  (_, low) = Natural.from_words(words).divided_by(count)
  high = count.minus(low.plus(Natural(1))) else panic("a remainder is below its divisor")
  for number in [low, high] {
    derivation = numbering.derivation(70, number)
    expect grammar.is_valid(derivation) and derivation.size() == 70
    expect numbering.number(derivation) == number
  }
}

test "a number doesn't depend on max_size" {
  (small, large) = (Numbering(arithmetic(), 21), Numbering(arithmetic(), 40))
  expect small.derivation(21, Natural(12_345)) == large.derivation(21, Natural(12_345))
}

test "only a valid derivation of a counted size has a number" {
  numbering = Numbering(brackets(), 3)
  rules = each<List<Size>>([], [1, 0], [0, 0], [2])
  expect numbering.number(Derivation { rules }) fails :invalid_derivation
  expect numbering.number(Derivation { rules: [1, 0, 1, 0, 0] }) fails :too_large(5, 3)
  expect numbering.derivation(5, Natural(0)) fails :too_large(5, 3)
}
