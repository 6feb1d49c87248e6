import derivations { Grammar, Natural, Numbering, Quota, QuotaNumbering, Quotas }
import ./grammars { Sketches, grammar_of, quotas_for, roomy, sums }
import ./slow

fn expect_counts(grammar: Grammar<Char>, list: [Quota], sizes: [List<slow.Found>]) {
  numbering = QuotaNumbering(Quotas(grammar, list), sizes.size - 1)
  var with_any = List<Size>()
  for size, all in sizes {
    count = all.count(found => slow.meets(list, found.derivation))
    expect numbering.count(size) == Natural(u64(count))
    if count > 0 { with_any.push(size) }
  }

  expect numbering.sizes() == with_any
}

test "counts under quotas match the slow model in cyclic and ambiguous grammars" (
  sketches: Sketches,
  seed: u32,
) {
  grammar = sketches.grammar()
  sizes = List.filled_by(6, size => slow.enumerate(grammar.rules, size))
  expect_counts(grammar, quotas_for(grammar, seed), sizes)
}

test "counts under quotas match the slow model in grammars with long rules" (seed: u32) {
  grammar = roomy(seed)
  expect_counts(grammar, quotas_for(grammar, seed), slow.enumerate_sizes(grammar.rules))
}

test "at sizes that can't be enumerated, a quota and its opposite share out the count" (seed: u32) {
  grammar = roomy(seed)
  quota = quotas_for(grammar, seed).first() else Quota { rules: [0] }
  few = QuotaNumbering(Quotas(grammar, [Quota { rules: quota.rules, most: quota.least }]), 40)
  many = QuotaNumbering(Quotas(grammar, [Quota { rules: quota.rules, least: quota.least + 1 }]), 40)
  expect few.count(40).plus(many.count(40)) == Numbering(grammar, 40).count(40)
}

test "quotas may share a rule and list one twice, in either order" {
  (digits, twos) = (Quota { rules: [2, 3, 3], least: 3 }, Quota { rules: [3], most: 1 })
  quotas = Quotas(sums(), each<List<Quota>>([digits, twos], [twos, digits]))
  numbering = QuotaNumbering(quotas, 50)
  expect QuotaNumbering(quotas, 14).sizes() == [8, 11, 14]
  expect "{[8, 11, 14, 50].map(size => numbering.count(size))}" == "[8, 25, 84, 636438060]"
}

test "empty and cyclic rules are counted under quotas" {
  list = [Quota { rules: [2], least: 1 }, Quota { rules: [1], most: 1 }]
  numbering = QuotaNumbering(Quotas(grammar_of(["S=", "S=S", "S=SS"]), list), 8)
  expect "{List.filled_by(8, at => numbering.count(at + 1))}" == "[0, 0, 1, 3, 2, 10, 5, 35]"
  expect numbering.count(9) fails :too_large(9, 8)
}

test "every rule of a name may be banned" {
  numbering = QuotaNumbering(Quotas(sums(), [Quota { rules: [2, 3], most: 0 }]), 20)
  expect numbering.sizes().is_empty() and numbering.count(8) == Natural(0)
}

test "the costliest quotas are counted" {
  // 32 digits, of which at most 1 is a 1, can be chosen in 33 ways and bracketed in Catalan(31).
  list = [Quota { rules: [2], most: 31 }, Quota { rules: [3], least: 31 }]
  expect QuotaNumbering(Quotas(sums(), list), 95).count(95) == Natural(33 * 14_544_636_039_226_909)

  tenfold = Quotas(sums(), List.filled(10, Quota { rules: [3], least: 1 }))
  expect QuotaNumbering(tenfold, 8).count(8) == Natural(14)
}
