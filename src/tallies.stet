// A tally is all that counting needs to know about some rules' uses of the quotas. It's a number
// below the quotas' cost, with a digit for each quota, and 0 stands for no uses. Rules that go
// above a most have no tally.
part proofs/tallies

import ./quota { Quota, bans, cost_of, cost_only_grows, meets_all }
import ./quotas { Quotas, max_cost }

// Counting adds tallies far too often to take them apart each time, so the answers are kept.
pub type Tallies {
  sums: List<List<Size?>>,
  of_rules: List<Size?>,
  pub readonly is_enough: List<Bool>,
  pub readonly quotas: Quotas,
}
  claim are_sums(@quotas.list, @sums) and are_enough(@quotas.list, @is_enough)
  claim @of_rules.size == @quotas.skeleton.shapes.size and are_of_rules(@quotas.list, @of_rules)

pub fn Tallies.new(take quotas: Quotas) -> Tallies {
  claim result.quotas == old quotas

  var sums: List<List<Size?>> = [[0]], is_enough: List<Bool> = [true]
  var of_rules = List<Size?>.filled(quotas.skeleton.shapes.size, 0)

  // Each quota adds a digit at the low end.
  for at, quota in quotas.list {
    invariant are_sums(quotas.list[..at], sums) and are_enough(quotas.list[..at], is_enough)

    spec so_far = quotas.list[..at + 1]
    proof cost_only_grows(quotas.list, at + 1)
    base = quota.cost()
    is_enough = List.filled_by(
      sums.size * base,
      tally => is_enough[tally / base] and tally % base >= quota.least,
    )
    add_digits(edit of_rules, quotas, at)

    // There may be any number of bans, and their digit is always 0.
    spec before = sums
    if base > 1 { sums = widened(sums, quota) }
    proof widening_gives_the_sums(so_far, before, sums)
  }

  Tallies { sums, of_rules, is_enough, quotas }
}

// Adds the digit of the quota at this position to each rule's tally.
fn add_digits(edit of_rules: List<Size?>, quotas: Quotas, at: Size) {
  proved require at < quotas.list.size and cost_of(quotas.list[..at + 1]) <= max_cost
  proved require of_rules.size == quotas.skeleton.shapes.size
  proved require are_of_rules(quotas.list[..at], of_rules)
  claim of_rules.size == old of_rules.size and are_of_rules(quotas.list[..at + 1], of_rules)

  quota = quotas.list[at]
  prove every rule, tally in of_rules {
    tally_of(quotas.list[..at + 1], [rule])
      == appended(tally, quota, if quota.rules.has(rule) { 1 } else { 0 })
  }

  // Only a counted quota may take a pass over the whole grammar, since there can be any number of
  // the others. Their digit is always 0, in base 1, so it leaves a tally as it was.
  match quota.effect() {
    :counted => of_rules = List.filled_by(of_rules.size, rule => {
      with_digit(of_rules[rule], quota, if quotas.listing(rule).has(at) { 1 } else { 0 })
    })
    :banned => for done, rule in quota.rules {
      invariant of_rules.size == old of_rules.size
      invariant every other, tally in of_rules {
        tally == if quota.rules[..done].has(other) { none } else { (old of_rules)[other] }
      }

      of_rules[rule] = none
    }
    :idle => {}
  }
}

fn widened(sums: [List<Size?>], quota: Quota) -> List<List<Size?>> {
  proved require is_table(sums) and sums.size * quota.levels() <= max_cost
  claim is_widening(sums, quota, result)

  List.filled_by(sums.size * quota.cost(), a => widened_row(sums, quota, a))
}

fn widened_row(sums: [List<Size?>], quota: Quota, a: Size) -> List<Size?> {
  proved require is_table(sums) and a < sums.size * quota.levels() <= max_cost
  claim is_wider_row(sums, quota, a, result)

  base = quota.cost()
  List.filled_by(
    sums.size * base,
    b => with_digit(sums[a / base][b / base], quota, a % base + b % base),
  )
}

fn with_digit(tally: Size?, quota: Quota, uses: Size) -> Size? {
  proved require if tally is some(high) { (high + 1) * quota.levels() <= max_cost }
  claim result == appended(tally, quota, uses)

  if quota.most is some(most) and uses > most { return none }
  (try tally) * quota.cost() + min(uses, quota.cost() - 1)
}

pub fn Tallies.count(self) -> Size {
  claim result == cost_of(@quotas.list)

  @sums.size
}

pub fn Tallies.of_rule(self, rule: Size) -> Size? {
  proved require rule < @quotas.skeleton.shapes.size
  claim result == tally_of(@quotas.list, [rule])

  @of_rules[rule]
}

pub fn Tallies.add(self, a: Size?, b: Size?) -> Size? {
  proved require is_tally(@quotas.list, a) and is_tally(@quotas.list, b)
  claim result == sum_of(@quotas.list, a, b)

  @sums[try a][try b]
}

// The terms that the claims use.

pub spec fn is_tally(list: [Quota], tally: Int?) -> Bool {
  if tally is some(number) { 0 <= number < cost_of(list) }
}

pub spec fn tally_of(list: [Quota], applied: [Size]) -> Int? {
  claim is_tally(list, result)

  quota = list.last() else return 0
  appended(tally_of(list[..list.size - 1], applied), quota, quota.uses_in(applied))
}

pub spec fn sum_of(list: [Quota], a: Int?, b: Int?) -> Int? {
  claim is_tally(list, result)

  (x, y) = (try a, try b)
  quota = list.last() else return 0
  base = quota.levels()
  appended(sum_of(list[..list.size - 1], x / base, y / base), quota, x % base + y % base)
}

// Whether every quota has its least.
pub spec fn suffices(list: [Quota], tally: Int?) -> Bool {
  number = tally else return false
  quota = list.last() else return true
  suffices(list[..list.size - 1], number / quota.levels())
    and number % quota.levels() >= quota.least
}

spec fn appended(tally: Int?, quota: Quota, uses: Int) -> Int? {
  if uses < 0 or (quota.most is some(most) and uses > most) { return none }
  (try tally) * quota.levels() + min(uses, quota.levels() - 1)
}

spec fn are_sums(list: [Quota], sums: [List<Size?>]) -> Bool {
  sums.size == cost_of(list) and every a, row in sums {
    row.size == sums.size and every b, sum in row { sum == sum_of(list, a, b) }
  }
}

spec fn are_enough(list: [Quota], answers: [Bool]) -> Bool {
  answers.size == cost_of(list)
    and every tally, answer in answers { answer == suffices(list, tally) }
}

spec fn are_of_rules(list: [Quota], tallies: [Size?]) -> Bool {
  every rule, tally in tallies { tally == tally_of(list, [rule]) }
}
