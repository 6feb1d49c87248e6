// Shows that tallies add up as uses do, and that a tally tells whether the quotas are met.
part of tallies

proof fn digits_come_back(high: Int?, quota: Quota, uses: Int) {
  require if high is some(number) { number >= 0 }
  claim if appended(high, quota, uses) is some(tally) {
    high == tally / quota.levels() and tally % quota.levels() == min(uses, quota.levels() - 1)
  }
}

proof fn high_digits_are_a_tally(list: [Quota], tally: Int) {
  require list.size > 0, is_tally(list, tally)
  claim is_tally(list[..list.size - 1], tally / list[list.size - 1].levels())
}

pub proof fn zero_adds_nothing(list: [Quota], tally: Int?) {
  require is_tally(list, tally)
  claim sum_of(list, tally, 0) == tally and sum_of(list, 0, tally) == tally

  if list.last() is some(quota) and tally is some(number) {
    zero_adds_nothing(list[..list.size - 1], number / quota.levels())
  }
}

pub proof fn sums_regroup(list: [Quota], a: Int?, b: Int?, c: Int?) {
  require is_tally(list, a), is_tally(list, b), is_tally(list, c)
  claim sum_of(list, sum_of(list, a, b), c) == sum_of(list, a, sum_of(list, b, c))

  if list.last() is some(quota) and a is some(x) and b is some(y) and c is some(z) {
    (others, base) = (list[..list.size - 1], quota.levels())
    sums_regroup(others, x / base, y / base, z / base)
    digits_come_back(sum_of(others, x / base, y / base), quota, x % base + y % base)
  }
}

pub proof fn no_rules_are_zero(list: [Quota]) { claim tally_of(list, []) == 0 }

pub proof fn tallies_add_up(list: [Quota], a: [Size], b: [Size]) {
  claim tally_of(list, a + b) == sum_of(list, tally_of(list, a), tally_of(list, b))

  if list.last() is some(quota) {
    others = list[..list.size - 1]
    tallies_add_up(others, a, b)
    digits_come_back(tally_of(others, a), quota, quota.uses_in(a))
  }
}

pub proof fn the_tally_decides(list: [Quota], applied: [Size]) {
  claim suffices(list, tally_of(list, applied)) == meets_all(list, applied)

  if list.last() is some(quota) {
    others = list[..list.size - 1]
    the_tally_decides(others, applied)
  }
}

spec fn is_table(sums: [List<Size?>]) -> Bool {
  every row in sums {
    row.size == sums.size and every sum in row {
      if sum is some(tally) { tally < sums.size }
    }
  }
}

spec fn is_widening(sums: [List<Size?>], quota: Quota, wider: [List<Size?>]) -> Bool {
  wider.size == sums.size * quota.levels()
    and every a, row in wider { is_wider_row(sums, quota, a, row) }
}

spec fn is_wider_row(sums: [List<Size?>], quota: Quota, a: Int, row: [Size?]) -> Bool {
  base = quota.levels()
  row.size == sums.size * base and every b, sum in row {
    sum == appended(entry_of(sums, a / base, b / base), quota, a % base + b % base)
  }
}

spec fn entry_of(sums: [List<Size?>], a: Int, b: Int) -> Int? {
  if sums.get(a) is some(row) and row.get(b) is some(sum) { sum } else { none }
}

proof fn widening_gives_the_sums(list: [Quota], sums: [List<Size?>], wider: [List<Size?>]) {
  require list.size > 0, are_sums(list[..list.size - 1], sums)

  spec quota = list[list.size - 1]

  require if quota.levels() > 1 { is_widening(sums, quota, wider) } else { wider == sums }

  claim are_sums(list, wider)

  prove every a, row in wider {
    row.size == wider.size and every b, sum in row { sum == sum_of(list, a, b) }
  } by {
    prove every b, sum in row { sum == sum_of(list, a, b) } by {
      high_digits_are_a_tally(list, a)
      high_digits_are_a_tally(list, b)
    }
  }
}

pub proof fn a_banned_rule_has_no_tally(list: [Quota], rule: Size) {
  require bans(list, rule)
  claim tally_of(list, [rule]) is none

  others = list[..list.size - 1]
  if bans(others, rule) { a_banned_rule_has_no_tally(others, rule) }
}

pub proof fn the_watchers_decide_a_tally(list: [Quota], a: Size, b: Size) {
  require every quota in list { quota.watches(a) == quota.watches(b) }
  claim tally_of(list, [a]) == tally_of(list, [b])

  if list.size > 0 { the_watchers_decide_a_tally(list[..list.size - 1], a, b) }
}
