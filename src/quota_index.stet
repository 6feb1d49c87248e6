// Finds the quotas that list a rule, without searching their lists, which may be very long.
// Idle quotas are left out, so that they don't split up a kind of rules.
part of quotas

// Returns, for each rule, the positions of the quotas that list it.
fn index_by_rule(list: [Quota], rule_count: Size) -> List<List<Size>> {
  proved require every quota in list { quota.is_good(rule_count) }
  claim is_index_of(list, result)

  var by_rule = List.filled(rule_count, List<Size>())
  for at, quota in list {
    invariant every rule, positions in by_rule { is_listing(list[..at], rule, positions) }

    if quota.effect() is :idle { continue }
    spec before = by_rule
    for done, rule in quota.rules {
      invariant every other, positions in by_rule {
        positions
          == if quota.rules[..done].has(other) { before[other] + [at] } else { before[other] }
      }

      if by_rule[rule].last() != at { by_rule[rule].push(at) }
    }
  }

  by_rule
}

// Returns the positions of the quotas that list this rule, and aren't idle.
internal fn Quotas.listing(self, rule: Size) -> [Size] {
  claim is_listing(@list, rule, result)

  @by_rule.get(rule) else []
}

internal fn Quotas.bans(self, rule: Size) -> Bool {
  claim result == bans(@list, rule)

  @listing(rule).any(at => @list[at].most == 0)
}

// Returns the position of the first quota that these rules miss, and how many uses it found.
internal fn Quotas.first_missed(self, applied: [Size]) -> (Size, Size)? {
  claim (result is none) == meets_all(@list, applied)
  claim if result is some((at, uses)) {
    at < @list.size
      and meets_all(@list[..at], applied)
      and not @list[at].is_met_by(applied)
      and uses == @list[at].uses_in(applied)
  }

  if @list.is_empty() { return none }

  var uses = List.filled(@list.size, Size(0))
  for done, rule in applied {
    invariant every at, quota in @list {
      quota.effect() is :idle or uses[at] == quota.uses_in(applied[..done])
    }

    spec before = uses
    listing = @listing(rule)
    for step, at in listing {
      invariant every other, count in uses {
        count == before[other] + if listing[..step].has(other) { 1 } else { 0 }
      }

      uses[at] += 1
    }
  }

  for at, quota in @list {
    if uses[at] < quota.least or (quota.most is some(most) and uses[at] > most) {
      return (at, uses[at])
    }
  }

  none
}

// The terms that the claims use.

spec fn is_index_of(list: [Quota], by_rule: [List<Size>]) -> Bool {
  every rule: Size { is_listing(list, rule, by_rule.get(rule) else []) }
}

// Each quota that watches the rule is there once, in order, and no other is.
pub spec fn is_listing(list: [Quota], rule: Size, positions: [Size]) -> Bool {
  (every at, position in positions {
    position < list.size and every earlier in positions[..at] { earlier < position }
  }) and every at, quota in list { positions.has(at) == quota.watches(rule) }
}
