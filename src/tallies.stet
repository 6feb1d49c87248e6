// A tally is all that counting needs to know about some rules' uses of the quotas. It's a number
// below the quotas' cost, with a digit for each quota, and 0 stands for no uses. Rules that go
// above a most have no tally.
import ./quota { Quota }
import ./quotas { Quotas }

// Counting adds tallies far too often to take them apart each time, so the answers are kept.
pub type Tallies {
  sums: List<List<Size?>>,
  of_rules: List<Size?>,
  pub readonly is_enough: List<Bool>,
}

pub fn Tallies.new(quotas: Quotas) -> Tallies {
  var sums: List<List<Size?>> = [[0]], is_enough: List<Bool> = [true]
  var of_rules = List<Size?>.filled(quotas.skeleton.shapes.size, 0)

  // Each quota adds a digit at the low end.
  for quota in quotas.list {
    (base, count) = (quota.cost(), sums.size * quota.cost())
    is_enough =
      List.filled_by(count, tally => is_enough[tally / base] and tally % base >= quota.least)
    of_rules = List.filled_by(of_rules.size, rule => {
      with_digit(of_rules[rule], quota, if quota.rules.has(rule) { 1 } else { 0 })
    })

    // There may be any number of bans, and their digit is always 0.
    if base > 1 {
      sums = List.filled_by(count, a => {
        List.filled_by(count, b => with_digit(sums[a / base][b / base], quota, a % base + b % base))
      })
    }
  }

  Tallies { sums, of_rules, is_enough }
}

fn with_digit(tally: Size?, quota: Quota, uses: Size) -> Size? {
  if quota.most is some(most) and uses > most { return none }
  (try tally) * quota.cost() + min(uses, quota.cost() - 1)
}

pub fn Tallies.count(self) -> Size { @sums.size }

pub fn Tallies.of_rule(self, rule: Size) -> Size? { @of_rules[rule] }

pub fn Tallies.add(self, a: Size?, b: Size?) -> Size? { @sums[try a][try b] }
