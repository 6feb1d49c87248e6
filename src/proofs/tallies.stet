// Shows that tallies add up as uses do, and that a tally tells whether the quotas are met.
part of tallies

proof fn digits_come_back(high: Int?, quota: Quota, uses: Int) {
  require if high is some(number) { number >= 0 }
  claim if appended(high, quota, uses) is some(tally) {
    high == tally / quota.levels() and tally % quota.levels() == min(uses, quota.levels() - 1)
  }
}

proof fn high_digits_are_a_tally(quotas: [Quota], tally: Int) {
  require quotas.size > 0, is_tally(quotas, tally)
  claim is_tally(quotas[..quotas.size - 1], tally / quotas[quotas.size - 1].levels())
}

pub proof fn zero_adds_nothing(quotas: [Quota], tally: Int?) {
  require is_tally(quotas, tally)
  claim sum_of(quotas, tally, 0) == tally and sum_of(quotas, 0, tally) == tally

  if quotas.last() is some(quota) and tally is some(number) {
    zero_adds_nothing(quotas[..quotas.size - 1], number / quota.levels())
  }
}

pub proof fn sums_regroup(quotas: [Quota], a: Int?, b: Int?, c: Int?) {
  require is_tally(quotas, a), is_tally(quotas, b), is_tally(quotas, c)
  claim sum_of(quotas, sum_of(quotas, a, b), c) == sum_of(quotas, a, sum_of(quotas, b, c))

  if quotas.last() is some(quota) and a is some(x) and b is some(y) and c is some(z) {
    (others, base) = (quotas[..quotas.size - 1], quota.levels())
    sums_regroup(others, x / base, y / base, z / base)
    digits_come_back(sum_of(others, x / base, y / base), quota, x % base + y % base)
  }
}

pub proof fn no_rules_are_zero(quotas: [Quota]) { claim tally_of(quotas, []) == 0 }

pub proof fn tallies_add_up(quotas: [Quota], a: [Size], b: [Size]) {
  claim tally_of(quotas, a + b) == sum_of(quotas, tally_of(quotas, a), tally_of(quotas, b))

  if quotas.last() is some(quota) {
    others = quotas[..quotas.size - 1]
    tallies_add_up(others, a, b)
    digits_come_back(tally_of(others, a), quota, quota.uses_in(a))
  }
}

pub proof fn the_tally_decides(quotas: [Quota], applied: [Size]) {
  claim suffices(quotas, tally_of(quotas, applied)) == meets_all(quotas, applied)

  if quotas.last() is some(quota) {
    others = quotas[..quotas.size - 1]
    the_tally_decides(others, applied)
  }
}

spec fn is_table(sums: [List<Size?>]) -> Bool {
  every row in sums {
    row.size == sums.size and every sum in row {
      if sum is some(tally) { tally < sums.size }
    }
  }
}

spec fn is_widening(sums: [List<Size?>], quota: Quota, wider: [List<Size?>]) -> Bool {
  wider.size == sums.size * quota.levels()
    and every a, row in wider { is_wider_row(sums, quota, a, row) }
}

spec fn is_wider_row(sums: [List<Size?>], quota: Quota, a: Int, row: [Size?]) -> Bool {
  base = quota.levels()
  row.size == sums.size * base and every b, sum in row {
    sum == appended(entry_of(sums, a / base, b / base), quota, a % base + b % base)
  }
}

spec fn entry_of(sums: [List<Size?>], a: Int, b: Int) -> Int? {
  if sums.get(a) is some(row) and row.get(b) is some(sum) { sum } else { none }
}

proof fn widening_gives_the_sums(quotas: [Quota], sums: [List<Size?>], wider: [List<Size?>]) {
  require quotas.size > 0, are_sums(quotas[..quotas.size - 1], sums)

  spec quota = quotas[quotas.size - 1]

  require if quota.levels() > 1 { is_widening(sums, quota, wider) } else { wider == sums }

  claim are_sums(quotas, wider)

  prove every a, row in wider {
    row.size == wider.size and every b, sum in row { sum == sum_of(quotas, a, b) }
  } by {
    prove every b, sum in row { sum == sum_of(quotas, a, b) } by {
      high_digits_are_a_tally(quotas, a)
      high_digits_are_a_tally(quotas, b)
    }
  }
}
