// Lemmas about the value of a list of limbs.
part of natural

proof fn weights_multiply(a: Int, b: Int) {
  require a >= 0, b >= 0
  claim weight(a + b) == weight(a) * weight(b)

  if b > 0 { weights_multiply(a, b - 1) }
}

proof fn weights_grow(low: Int, high: Int) {
  require low <= high
  claim weight(low) <= weight(high)
}

proof fn is_below_next_weight(limbs: [u64]) {
  claim value_of(limbs) < weight(limbs.size)

  if limbs.size > 0 { is_below_next_weight(limbs[..limbs.size - 1]) }
}

proof fn one_limb_changes(limbs: [u64], at: Int, limb: u64) {
  require 0 <= at < limbs.size
  claim value_of(limbs.with_item_at(at, limb)) == value_of(limbs) + (limb - limbs[at]) * weight(at)

  if at < limbs.size - 1 { one_limb_changes(limbs[..limbs.size - 1], at, limb) }
}

proof fn longer_is_larger(a: Natural, b: Natural) {
  claim if a.limbs.size > b.limbs.size { a.value() > b.value() }

  if a.limbs.size > b.limbs.size {
    is_below_next_weight(b.limbs)
    weights_grow(b.limbs.size, a.limbs.size - 1)
  }
}

proof fn top_limb_decides(a: [u64], b: [u64], at: Int) {
  require 0 <= at < a.size, at < b.size
  claim if a[at] < b[at] { value_of(a[..at + 1]) < value_of(b[..at + 1]) }
  claim if a[at] > b[at] { value_of(a[..at + 1]) > value_of(b[..at + 1]) }

  is_below_next_weight(a[..at])
}

pub proof fn equal_by_value(a: Natural, b: Natural) {
  require a.value() == b.value()
  claim a == b

  longer_is_larger(a, b)
  longer_is_larger(b, a)
  limbs_follow_from_value(a.limbs, b.limbs)
}

proof fn limbs_follow_from_value(a: [u64], b: [u64]) {
  require a.size == b.size, value_of(a) == value_of(b)
  claim a == b

  if a.size > 0 {
    top_limb_decides(a, b, a.size - 1)
    limbs_follow_from_value(a[..a.size - 1], b[..a.size - 1])
  }
}
