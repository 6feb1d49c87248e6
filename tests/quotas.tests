import derivations { Derivation, Quota, Quotas }
import ./grammars { quotas_for, roomy, sums }
import ./slow

test "a derivation meets the quotas when the slow model says so" (seed: u32) {
  grammar = roomy(seed)
  list = quotas_for(grammar, seed)
  quotas = Quotas(grammar, list)
  for all in slow.enumerate_sizes(grammar.rules) {
    for found in all {
      expect quotas.are_met_by(found.derivation) == slow.meets(list, found.derivation)
    }
  }
}

test "an invalid derivation meets no quotas" {
  quotas = Quotas(sums(), each<List<Quota>>([], [Quota { rules: [1] }]))
  expect not quotas.are_met_by(Derivation { rules: each<List<Size>>([], [0], [0, 2, 2], [9]) })
}

test "a bad quota is refused by its position" {
  good = Quota { rules: [3], least: 1 }
  expect Quotas(sums(), [Quota { rules: [] }]) fails :no_rules(0)
  expect Quotas(sums(), [good, Quota { rules: [3, 4] }]) fails :no_such_rule(1, 4)
  expect Quotas(sums(), [good, good, Quota { ..good, least: 2, most: 1 }]) fails :least_above_most(
    2
  )
  expect Quotas(sums(), List.filled(11, good) + [Quota { rules: [] }]) fails :no_rules(11)
}

test "a quota with several faults is refused for the first" {
  crossed = Quota { rules: [3], least: 2, most: 1 }
  expect Quotas(sums(), [Quota { ..crossed, rules: [] }]) fails :no_rules(0)
  expect Quotas(sums(), [Quota { ..crossed, rules: [3, 9, 4] }]) fails :no_such_rule(0, 9)
  expect Quotas(sums(), [crossed, Quota { rules: [] }]) fails :least_above_most(0)
}

test "a cost of 1,024 is accepted, and more is refused" {
  ones = Quota { rules: [2], most: 31 }
  _ = Quotas(sums(), [ones, Quota { rules: [3], least: 31 }])
  expect Quotas(sums(), [ones, Quota { rules: [3], least: 32 }]) fails :too_costly(1024)

  once = Quota { rules: [3], least: 1 }
  _ = Quotas(sums(), List.filled(10, once))
  expect Quotas(sums(), List.filled(each(11, 64, 100), once)) fails :too_costly(1024)
}

test "a huge most is too costly, and bans cost nothing" {
  (wide, huge) = (Quota { rules: [2], most: 1023 }, Quota { rules: [3], most: (1 << 56) - 1 })
  expect Quotas(sums(), [wide, huge]) fails :too_costly(1024)
  _ = Quotas(sums(), [wide] + List.filled(1000, Quota { rules: [3], most: 0 }))
}
