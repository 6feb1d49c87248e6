// Lemmas about the value of a list of limbs.
part of natural

proof fn weights_multiply(a: Int, b: Int) {
  require a >= 0, b >= 0
  claim weight(a + b) == weight(a) * weight(b)

  if b > 0 { weights_multiply(a, b - 1) }
}

proof fn weights_grow(low: Int, high: Int) {
  require low <= high
  claim weight(low) <= weight(high)
}

proof fn is_below_next_weight(limbs: [u64]) {
  claim value_of(limbs) < weight(limbs.size)

  if limbs.size > 0 { is_below_next_weight(limbs[..limbs.size - 1]) }
}

proof fn one_limb_changes(limbs: [u64], at: Int, limb: u64) {
  require 0 <= at < limbs.size
  claim value_of(limbs.with_item_at(at, limb)) == value_of(limbs) + (limb - limbs[at]) * weight(at)

  if at < limbs.size - 1 { one_limb_changes(limbs[..limbs.size - 1], at, limb) }
}

proof fn longer_is_larger(a: Natural, b: Natural) {
  claim if a.limbs.size > b.limbs.size { a.value() > b.value() }

  if a.limbs.size > b.limbs.size {
    is_below_next_weight(b.limbs)
    weights_grow(b.limbs.size, a.limbs.size - 1)
  }
}

proof fn top_limb_decides(a: [u64], b: [u64], at: Int) {
  require 0 <= at < a.size, at < b.size
  claim if a[at] < b[at] { value_of(a[..at + 1]) < value_of(b[..at + 1]) }
  claim if a[at] > b[at] { value_of(a[..at + 1]) > value_of(b[..at + 1]) }

  is_below_next_weight(a[..at])
}

pub proof fn equal_by_value(a: Natural, b: Natural) {
  require a.value() == b.value()
  claim a == b

  longer_is_larger(a, b)
  longer_is_larger(b, a)
  limbs_follow_from_value(a.limbs, b.limbs)
}

proof fn limbs_follow_from_value(a: [u64], b: [u64]) {
  require a.size == b.size, value_of(a) == value_of(b)
  claim a == b

  if a.size > 0 {
    top_limb_decides(a, b, a.size - 1)
    limbs_follow_from_value(a[..a.size - 1], b[..a.size - 1])
  }
}

// Lemmas about bits.

proof fn weight_is_a_shift(position: Int, bits: Int) {
  require position >= 0, bits >= 0
  claim weight(position) * (1 << bits) == 1 << (64 * position + bits)

  if position > 0 {
    weight_is_a_shift(position - 1, bits)
    shift_of_sum(64, 64 * (position - 1) + bits)
  }
}

proof fn top_limb_gives_the_width(limbs: [u64], width: Int) {
  require limbs.size > 0, width > 0, 1 << (width - 1) <= limbs[limbs.size - 1] < 1 << width

  spec last = limbs.size - 1
  claim 1 << (64 * last + width - 1) <= value_of(limbs) < 1 << (64 * last + width)

  is_below_next_weight(limbs[..last])
  weight_is_a_shift(last, width - 1)
}

proof fn value_splits(limbs: [u64], at: Int) {
  require 0 <= at <= limbs.size
  claim value_of(limbs) == value_of(limbs[..at]) + weight(at) * value_of(limbs[at..])

  if at < limbs.size {
    value_splits(limbs[..limbs.size - 1], at)
    weights_multiply(at, limbs.size - 1 - at)
  }
}

pub proof fn lowest_limb_comes_first(limbs: [u64]) {
  require limbs.size > 0
  claim value_of(limbs) == limbs[0] + (1 << 64) * value_of(limbs[1..])
}

proof fn dividing_drops_limbs(limbs: [u64], at: Int) {
  require at >= 0
  claim value_of(limbs) / weight(at) == value_of(limbs[min(at, limbs.size)..])

  is_below_next_weight(limbs[..min(at, limbs.size)])
  if at <= limbs.size { value_splits(limbs, at) } else { weights_grow(limbs.size, at) }
}

proof fn dividing_twice(number: Int, a: Int, b: Int) {
  require number >= 0, a > 0, b > 0
  claim number / a / b == number / (a * b)
}

proof fn higher_limbs_are_ignored(pair: Int, rest: Int, shift: Int) {
  require pair >= 0, rest >= 0, 0 <= shift < 64
  claim (pair + (1 << 128) * rest) / (1 << shift) % (1 << 64) == pair / (1 << shift) % (1 << 64)

  multiples_are_ignored(pair, 1 << shift, (1 << (64 - shift)) * rest)
}

proof fn multiples_are_ignored(number: Int, unit: Int, times: Int) {
  require number >= 0, unit > 0, times >= 0
  claim (number + unit * (1 << 64) * times) / unit % (1 << 64) == number / unit % (1 << 64)
}

proof fn word_spans_two_limbs(limbs: [u64], bit: Int) {
  require bit >= 0

  spec pair = (limbs.get(bit / 64) else 0) + (limbs.get(bit / 64 + 1) else 0) * (1 << 64)
  claim value_of(limbs) / (1 << bit) % (1 << 64) == pair / (1 << (bit % 64)) % (1 << 64)

  upper = limbs[min(bit / 64, limbs.size)..]
  split = min(2, upper.size)
  dividing_drops_limbs(limbs, bit / 64)
  weight_is_a_shift(bit / 64, bit % 64)
  dividing_twice(value_of(limbs), weight(bit / 64), 1 << (bit % 64))
  value_splits(upper, split)
  prove value_of(upper[..split]) == pair
  higher_limbs_are_ignored(pair, value_of(upper[split..]), bit % 64)
}

// Lemmas about underestimate_quotient.

proof fn leading_bits_fit(dividend: Natural, divisor: Natural, dropped: Int, shift: Int) {
  require 0 < divisor.value() <= dividend.value()
  require dropped == max(divisor.bit_width() - 63, 0)
  require shift == max(dividend.bit_width() - divisor.bit_width() - 63, 0)

  spec high = dividend.value() / (1 << (dropped + shift + 64))
  claim high < divisor.value() / (1 << dropped) < 1 << 63
  claim high == dividend.value() / (1 << (dropped + shift)) / (1 << 64)
  claim 1 << (dropped + shift) == (1 << dropped) * (1 << shift)
  claim (1 << shift) * divisor.value() <= dividend.value()

  kept = divisor.bit_width() - dropped - 1
  shift_of_sum(dropped + shift, 64)
  shift_of_sum(shift, divisor.bit_width())
  dividing_twice(dividend.value(), 1 << (dropped + shift), 1 << 64)
  dropping_bits(divisor.value(), divisor.bit_width(), dropped, 63)
  dropping_bits(dividend.value(), dividend.bit_width(), dropped + shift + 64, kept)
  prove divisor.value() / (1 << dropped) >= 1 << kept
}

proof fn dropping_bits(number: Int, width: Int, dropped: Int, kept: Int) {
  require dropped >= 0, kept >= 0, 0 <= width <= dropped + kept, 0 <= number < 1 << width
  claim number / (1 << dropped) < 1 << kept

  shift_of_sum(width, dropped + kept - width)
}

proof fn leading_quotient_is_low(
  dividend: Natural,
  divisor: Natural,
  unit: Int,
  scale: Int,
  rounded_up: Int,
  digit: Int,
) {
  require unit > 0, scale > 0, digit >= 0
  require divisor.value() <= rounded_up * unit,
    digit * rounded_up <= dividend.value() / (unit * scale)
  claim digit * scale * divisor.value() <= dividend.value()

  prove digit * scale * divisor.value() <= digit * scale * (rounded_up * unit)
}
