// Users save a size and a number under quotas too, so this order must never change either.
import derivations {
  Derivation, Grammar, Natural, Numbering, Quota, QuotaNumbering, QuotaRefusal, Quotas, Refusal,
}
import random
import ./grammars { Sketches, grammar_of, quotas_for, roomy, spelling, sums, texts }
import ./slow

fn first_few(numbering: QuotaNumbering, size: Size, count: Size) -> List<Derivation> {
  List.filled_by(count, number => numbering.derivation(size, Natural(u64(number))))
}

fn with_one_two() -> QuotaNumbering {
  QuotaNumbering(Quotas(sums(), [Quota { rules: [3], least: 1, most: 1 }]), 8)
}

test "the sums with one 2 keep their order, and their numbers close up" {
  expect with_one_two().count(8) == Natural(6)
  all = first_few(with_one_two(), 8, 6)
  expect all.map(each => spelling(sums(), each)).join(" ")
    == "(1+(1+2)) (1+(2+1)) (2+(1+1)) ((1+1)+2) ((1+2)+1) ((2+1)+1)"

  expect "{all.map(each => Numbering(sums(), 8).number(each))}" == "[1, 2, 4, 9, 10, 12]"
  expect with_one_two().derivation(8, Natural(6)) fails :number_too_large
}

test "only a valid derivation of a counted size that meets the quotas has a number" {
  numbering = with_one_two()
  two_twos = Derivation { rules: [1, 0, 3, 1, 0, 2, 0, 3] }
  expect numbering.number(two_twos) fails QuotaRefusal.missed(0, 2)
  expect numbering.number(Derivation { rules: [1, 0, 3] }) fails Refusal.invalid_derivation

  too_large = Derivation { rules: [1, 0, 3, 1, 0, 2, 1, 0, 2, 0, 2] }
  expect numbering.number(too_large) fails Refusal.too_large(11, 8)
  expect numbering.derivation(11, Natural(0)) fails :too_large(11, 8)
  expect numbering.number(Derivation {
    rules: [1, 0, 3] + two_twos.rules,
  }) fails QuotaRefusal.missed(0, 3)
}

test "empty and cyclic rules keep their order under quotas" {
  list = [Quota { rules: [2], least: 1 }, Quota { rules: [1], most: 1 }]
  numbering = QuotaNumbering(Quotas(grammar_of(["S=", "S=S", "S=SS"]), list), 4)
  expect first_few(numbering, 4, 3).map(each => each.rules)
    == [[1, 2, 0, 0], [2, 0, 1, 0], [2, 1, 0, 0]]
}

// The order of the quotas doesn't matter to the slow model.
fn expect_in_order(grammar: Grammar<Char>, list: [Quota], sizes: [List<slow.Found>]) {
  numbering = QuotaNumbering(Quotas(grammar, list), sizes.size - 1)
  for size, all in sizes {
    var number = Natural(0)
    for found in all.sorted_by(found => slow.sort_key(grammar.rules, found.derivation)) {
      if list.find_where(quota => not slow.meets([quota], found.derivation)) is some(at) {
        uses = slow.uses(list[at], found.derivation)
        expect numbering.number(found.derivation) fails QuotaRefusal.missed(at, uses)
      } else {
        expect numbering.derivation(size, number) == found.derivation
        expect numbering.number(found.derivation) == number
        number = number.plus(Natural(1))
      }
    }

    expect numbering.derivation(size, number) fails :number_too_large
  }
}

test "numbers under quotas match the slow model in cyclic and ambiguous grammars" (
  sketches: Sketches,
  seed: u32,
) {
  grammar = sketches.grammar()
  sizes = List.filled_by(6, size => slow.enumerate(grammar.rules, size))
  expect_in_order(grammar, quotas_for(grammar, seed), sizes)
}

test "numbers under quotas match the slow model in grammars with long rules" (seed: u32) {
  grammar = roomy(seed)
  expect_in_order(grammar, quotas_for(grammar, seed), slow.enumerate_sizes(grammar.rules))
}

test "quotas keep the plain order at sizes that can't be enumerated" (seed: u32) {
  grammar = roomy(seed)
  list = quotas_for(grammar, seed)
  (plain, numbering) = (Numbering(grammar, 24), QuotaNumbering(Quotas(grammar, list), 24))
  var rng = random.new(seed)
  size = numbering.sizes().last() else return
  derivation = numbering.sample(size, () => rng.next())
  expect derivation.size() == size and slow.meets(list, derivation)

  // Each step is smaller than the last, so the pairs first differ ever deeper in the tree.
  var step = numbering.count(size)
  while not step.is_zero() {
    if numbering.number(derivation).minus(step) is some(earlier) {
      expect plain.number(numbering.derivation(size, earlier)).is_below(plain.number(derivation))
    }

    step = step.divided_by(Natural(4)).0
  }
}

test "giving the quotas in the other order changes no number" {
  (digits, twos) = (Quota { rules: [2, 3, 3], least: 3 }, Quota { rules: [3], most: 1 })
  expect first_few(QuotaNumbering(Quotas(sums(), [digits, twos]), 14), 14, 84)
    == first_few(QuotaNumbering(Quotas(sums(), [twos, digits]), 14), 14, 84)
}

test "quotas that exclude nothing change no number, and no sample from the same bits" {
  list = each<List<Quota>>(
    [],
    [Quota { rules: [1] }],
    [Quota { rules: [0], least: 1 }, Quota { rules: [3], most: 30 }],
  )
  (plain, numbering) = (Numbering(sums(), 89), QuotaNumbering(Quotas(sums(), list), 89))
  expect numbering.count(8) == Natural(16)
  expect spelling(sums(), numbering.derivation(8, Natural(5))) == "(2+(1+2))"

  var ours = random.new(1), theirs = random.new(1)
  for size in plain.sizes() {
    expect numbering.sample(size, () => ours.next()) == plain.sample(size, () => theirs.next())
  }
}

test "a sample takes one draw, however few derivations meet the quotas" {
  // Of the 2^100 derivations, two meet these.
  grammar = grammar_of(["S=A", "S=aS", "S=bS", "A=x", "A=y"])
  numbering = QuotaNumbering(Quotas(grammar, [Quota { rules: [1], most: 0 }]), 101)
  var draws = 0
  sample = numbering.sample(101, () => {
    draws += 1
    1 << 63
  })

  expect draws == 1 and spelling(grammar, sample) == "b".repeat(99) + "y"
}

test "under a ban, a sample asks for bits only if there's a choice left" {
  numbering = QuotaNumbering(Quotas(sums(), [Quota { rules: [2], most: 0 }]), 8)
  expect spelling(sums(), numbering.sample(5, () => panic("called"))) == "(2+2)"

  var draws = 0
  sample = numbering.sample(8, () => {
    draws += 1
    1 << 63
  })

  expect draws == 1 and spelling(sums(), sample) == "((2+2)+2)"
}

data OutOfBits {}

test "a sample under quotas is refused for the same reasons as one without" {
  banned = QuotaNumbering(Quotas(sums(), [Quota { rules: [2, 3], most: 0 }]), 8)
  expect banned.sample(8, () => 0) fails Refusal.no_derivations(8)
  expect with_one_two().sample(11, () => 0) fails Refusal.too_large(11, 8)
  expect with_one_two().sample(8, () => u64.max_value()) fails Refusal.bits_not_random
  expect with_one_two().sample(8, () => fail OutOfBits {}) fails OutOfBits {}
}

test "under quotas, long stretches of rules of one kind keep their order" (seed: u32) {
  var rng = random.new(seed)
  letters = List.filled(each(63, 64, 65, 200), "C=x")
  grammar = grammar_of(["S=C", "S=SS"].list() + letters + ["C=S"] + letters)
  from = 2 + rng.below(letters.size)
  quota = Quota { rules: List.filled_by(1 + rng.below(letters.size), at => from + at), least: 1 }
  numbering = QuotaNumbering(Quotas(grammar, [quota]), 4)
  all = Numbering(grammar, 4)
  for size in [2, 4] {
    met = List
      .filled_by(2 * letters.size, number => all.derivation(size, Natural(u64(number))))
      .filter(derivation => slow.meets([quota], derivation))
    expect first_few(numbering, size, met.size) == met
      and numbering.count(size) == Natural(u64(met.size))
    expect numbering.number(met[met.size - 1]) == Natural(u64(met.size - 1))
  }
}

// Returns the text with this number, among those of two characters that have an odd one.
fn text_with_an_odd_character(number: u64) -> List<Size> {
  odd = Quota { rules: List.filled_by(128, at => 3 + 2 * at), least: 1 }
  numbering = QuotaNumbering(Quotas(texts(256), [odd]), 5)
  expect numbering.count(5) == Natural(49_152)
  derivation = numbering.derivation(5, Natural(number))
  expect numbering.number(derivation) == Natural(number)
  texts(256).tokens(derivation)
}

test text_with_an_odd_character {
  0      => [0, 1]
  127    => [0, 255]
  128    => [1, 0]
  384    => [2, 1]
  49_151 => [255, 255]
}

test "a max_size of 0 leaves nothing to count or sample, under an empty list of quotas" {
  numbering = QuotaNumbering(Quotas(sums(), []), 0)
  expect numbering.sizes().is_empty() and numbering.count(0) == Natural(0)
  expect numbering.sample(0, () => 0) fails Refusal.no_derivations(0)
  expect numbering.count(1) fails :too_large(1, 0)
}
