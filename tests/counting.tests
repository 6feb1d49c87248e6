import derivations { Natural, Numbering, Piece, Rule }
import ./grammars { Sketches, arithmetic, brackets, grammar_of, roomy, spelling }
import ./slow

test "counts and spellings agree with slow enumeration in cyclic grammars" (sketches: Sketches) {
  grammar = sketches.grammar()
  numbering = Numbering(grammar, 5)
  for size in 0..=5 {
    all = slow.enumerate(grammar.rules, size)
    expect numbering.count(size) == Natural(u64(all.size))
    expect numbering.sizes().has(size) == (all.size > 0)
    for found in all { expect spelling(grammar, found.derivation) == found.spelling }
  }
}

test "counts, spellings and folds agree with slow enumeration, with long rules" (seed: u32) {
  grammar = roomy(seed)
  sizes = slow.enumerate_sizes(grammar.rules)
  numbering = Numbering(grammar, sizes.size - 1)
  for size, all in sizes {
    expect numbering.count(size) == Natural(u64(all.size))
    expect numbering.sizes().has(size) == (all.size > 0)
    for found in all {
      expect spelling(grammar, found.derivation) == found.spelling
      expect grammar.fold(found.derivation, joined) == found.spelling
    }
  }
}

fn joined(_rule: Rule<Char>, pieces: [Piece<Char, Text>]) -> Text {
  parts = pieces.map(piece => match piece {
    :token(letter) => "{letter}"
    :value(text) => text
  })

  parts.join("")
}

test "the generated grammars do use their longest rules at the sizes that are enumerated" {
  var lengths = Set<Int>()
  for seed in 0..u32(40) {
    rules = roomy(seed).rules
    for all in slow.enumerate_sizes(rules) {
      for found in all {
        for rule in found.derivation.rules {
          lengths.add(rules[rule].symbols.count(symbol => symbol is :name(_)))
        }
      }
    }
  }

  expect lengths.keys().sorted() == [0, 1, 2, 3, 4, 5, 6, 7]
}

test "arithmetic is counted as slow enumeration counts it" {
  size = each(0..=11)
  expected = slow.enumerate(arithmetic().rules, size).size
  expect Numbering(arithmetic(), size).count(size) == Natural(u64(expected))
}

test "100 pairs of brackets can be nested in Catalan(100) ways" {
  numbering = Numbering(brackets(), 201)
  expect "{numbering.count(201)}" == "896519947090131496687170070074100632420837521538745909320"
  expect numbering.count(200).is_zero()
}

test "empty and cyclic rules give finite counts" {
  expect Numbering(grammar_of(["S=S", "S="]), 50).count(50) == Natural(1)
  expect Numbering(grammar_of(["S=SS", "S="]), 7).count(7) == Natural(5)
  expect Numbering(grammar_of(["S=S", "S=SS"]), 50).sizes().is_empty()
}

test "a rule that's written twice is two rules" {
  expect Numbering(grammar_of(["S=a", "S=a"]), 1).count(1) == Natural(2)
}

test "a size that wasn't counted is refused, and not taken to be empty" {
  expect Numbering(brackets(), 4).count(5) fails :too_large(5, 4)
}
