// One quota, and what it means to meet it.

// Users can't import this, but without the line they couldn't export a Quota to Python or Rust.
pub module

// Asks that these rules, all added together, be applied from least to most times. They're given by
// position, and one that's listed twice counts once. A most of 0 bans them.
pub data Quota { rules: List<Size>, least: Size = 0, most: Size? = none }

// Returns how many numbers of uses counting has to tell apart. It can drop those above a most, and
// without a most, all from the least up are alike.
pub fn Quota.cost(self) -> Int {
  claim result == @levels()

  (@most else @least) + 1
}

// What one use of a quota's rules does. An idle quota has a least of 0 and no most, so it's met
// whatever happens. Only a counted one costs more than 1.
internal type Effect = counted | banned | idle

internal fn Quota.effect(self) -> Effect {
  if @cost() > 1 { :counted } else if @most == 0 { :banned } else { :idle }
}

// The terms that the claims use.

pub spec fn Quota.uses_in(self, applied: [Size]) -> Int { applied.count(rule => @rules.has(rule)) }

pub spec fn Quota.is_met_by(self, applied: [Size]) -> Bool {
  @least <= @uses_in(applied) and if @most is some(most) { @uses_in(applied) <= most }
}

pub spec fn meets_all(list: [Quota], applied: [Size]) -> Bool {
  every quota in list { quota.is_met_by(applied) }
}

// Whether a use of this rule can change whether the quota is met.
internal spec fn Quota.watches(self, rule: Size) -> Bool {
  @rules.has(rule) and (@least > 0 or @most is not none)
}

internal spec fn bans(list: [Quota], rule: Size) -> Bool {
  any quota in list { quota.most == 0 and quota.rules.has(rule) }
}

pub spec fn Quota.is_good(self, rule_count: Int) -> Bool {
  not @rules.is_empty()
    and (every rule in @rules { rule < rule_count })
    and if @most is some(most) { @least <= most }
}

pub spec fn Quota.levels(self) -> Int {
  claim result >= 1

  (@most else @least) + 1
}

pub spec fn cost_of(list: [Quota]) -> Int {
  claim result >= 1

  quota = list.last() else return 1
  cost_of(list[..list.size - 1]) * quota.levels()
}

pub proof fn cost_only_grows(list: [Quota], end: Int) {
  require 0 <= end <= list.size
  claim cost_of(list[..end]) <= cost_of(list)

  if end < list.size { cost_only_grows(list[..list.size - 1], end) }
}
