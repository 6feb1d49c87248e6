// A grammar's quotas, and what can be done under them without counting.
part quota_index

import ./grammar { Grammar }
import ./quota { Quota, bans, cost_of, cost_only_grows, meets_all }
import ./refusal { QuotaRefusal, Refusal, StandInRefusal }
import ./shrinking { ask }
import ./skeleton { Derivation, Skeleton }
import ./stand_ins { StandIns, are_good }

pub const max_cost = 1024

// by_rule is an index of the list, which quota_index.stet builds and reads.
pub type Quotas {
  internal readonly skeleton: Skeleton,
  pub readonly list: List<Quota>,
  by_rule: List<List<Size>>,
}
  claim cost_of(@list) <= max_cost and is_index_of(@list, @by_rule)
  claim every quota in @list { quota.is_good(@skeleton.shapes.size) }

// Fails if one of the quotas is bad, or if together they're too costly. Quotas that nothing meets
// are allowed.
pub fn Quotas.new<Token: Owned>(grammar: Grammar<Token>, take list: List<Quota>) -> Quotas
    fails QuotaRefusal {
  claim terminates
  claim never panics
  claim succeeds
    == (cost_of(old list) <= 1024 and every quota in old list { quota.is_good(grammar.rules.size) })

  claim if succeeds { result.list == old list }
  claim if succeeds {
    every derivation: Derivation {
      result.allow(derivation)
        == (grammar.derives(derivation) and meets_all(old list, derivation.rules))
    }
  }

  for at, quota in list {
    if quota.rules.is_empty() { fail :no_rules(at) }
    if quota.rules.first_where(rule => rule >= grammar.rules.size) is some(rule) {
      fail :no_such_rule(at, rule)
    }

    if quota.most is some(most) and quota.least > most { fail :least_above_most(at) }
  }

  if is_too_costly(list) { fail :too_costly(max_cost) }
  by_rule = index_by_rule(list, grammar.rules.size)
  Quotas { skeleton: grammar.skeleton(), list, by_rule }
}

// These allow every valid derivation.
internal fn Quotas.empty(take skeleton: Skeleton) -> Quotas {
  claim result.skeleton == old skeleton and result.list.is_empty()

  Quotas { skeleton, list: [], by_rule: [] }
}

// It stops as soon as the product is too large, since the whole of it may not fit in any integer.
fn is_too_costly(list: [Quota]) -> Bool {
  claim result == (cost_of(list) > max_cost)

  var cost: i128 = 1
  for at, quota in list {
    proof cost_only_grows(list, at + 1)
    cost *= quota.cost()
    if cost > max_cost { return true }
  }

  false
}

// Whether this is a valid derivation that meets every quota.
pub fn Quotas.are_met_by(self, derivation: Derivation) -> Bool {
  claim result == @allow(derivation)

  @skeleton.is_valid(derivation.rules) and @first_missed(derivation.rules) is none
}

// Fails unless this is a valid derivation that meets every quota.
internal fn Quotas.insist_on(self, derivation: Derivation) fails Refusal | QuotaRefusal {
  claim succeeds == @allow(derivation)

  if not @skeleton.is_valid(derivation.rules) { fail Refusal.invalid_derivation }
  if @first_missed(derivation.rules) is some((at, uses)) { fail QuotaRefusal.missed(at, uses) }
}

// Like Grammar.shrink, but the given derivation, the result, and all that still_fails is asked
// about meet the quotas.
pub fn Quotas.shrink<E>(
  self,
  derivation: Derivation,
  still_fails: fn(Derivation) -> Bool fails E,
) -> Derivation fails Refusal | QuotaRefusal | E {
  claim if succeeds { @allow(result) and result.size() <= derivation.size() }
  claim if succeeds { ask(result, _) returned true }

  @insist_on(derivation)
  shrinking.shrink(self, derivation, still_fails)
}

// Like Grammar.shrink_with_stand_ins, but a swap is also skipped if it would miss a quota.
pub fn Quotas.shrink_with_stand_ins<E>(
  self,
  derivation: Derivation,
  stand_ins: [Derivation],
  still_fails: fn(Derivation) -> Bool fails E,
) -> Derivation fails StandInRefusal | Refusal | QuotaRefusal | E {
  claim if succeeds { @allow(result) and result.size() <= derivation.size() }
  claim if succeeds { ask(result, _) returned true }

  checked = StandIns(self, stand_ins)
  checked.fill(@shrink(derivation, still_fails), derivation.size(), still_fails)
}

// The terms that the claims use.

// Whether the derivation is valid and meets every quota. It's are_met_by, for claims.
pub spec fn Quotas.allow(self, derivation: Derivation) -> Bool {
  @skeleton.derives(derivation.rules) and meets_all(@list, derivation.rules)
}

// Means what Grammar.accepts_stand_ins does. A stand-in needn't meet any quota.
pub spec fn Quotas.accept_stand_ins(self, stand_ins: [Derivation]) -> Bool {
  are_good(@skeleton, stand_ins)
}

// Another name for accept_stand_ins, which users' claims may have.
pub spec fn Quotas.accept(self, stand_ins: [Derivation]) -> Bool { @accept_stand_ins(stand_ins) }
