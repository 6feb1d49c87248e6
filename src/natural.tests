// Stet's own big numbers are the reference.
import big { Nat }

// Carries and borrows go wrong at the ends of a limb's range, so most limbs are drawn from there.
type Limb = zero | one | half | full | other(u64)

fn natural(limbs: [Limb]) -> Natural {
  Natural.from_words(limbs.map(limb => match limb {
    :zero => 0
    :one => 1
    :half => u64(1) << 63
    :full => u64.max_value()
    :other(word) => word
  }))
}

fn Natural.reference(self) -> Nat { Nat.from_limbs(@limbs) }

test "comparing and subtracting agree with the reference" (left: List<Limb>, right: List<Limb>) {
  (a, b) = (natural(left), natural(right))
  expect a.is_below(b) == (a.reference().compare(b.reference()) < 0)
  expect a.minus(b).map(rest => rest.reference()) == a.reference().checked_sub(b.reference())
  expect a.plus(b).minus(b) == a
  expect a.minus(a) == Natural(0)
}

test "sums and products agree with the reference" (x: List<Limb>, y: List<Limb>, z: List<Limb>) {
  (a, b, c) = (natural(x), natural(y), natural(z))
  product = a.reference().mul(b.reference())
  expect a.plus(b).reference() == a.reference().add(b.reference())
  expect a.times(b).reference() == product
  expect c.plus_product(a, b).reference() == product.add(c.reference())
}

test "a carry and a borrow run through every limb" {
  all_ones = natural([:full, :full, :full])
  next = natural([:zero, :zero, :zero, :one])
  expect all_ones.plus(Natural(1)) == next
  expect next.minus(Natural(1)) == all_ones
}

test "a word comes back as it went in" (word: u64) {
  expect Natural(word).to_u64() == word
  expect Natural.from_words([word, 0, 0]) == Natural(word)
  expect Natural.from_words([word, 1]).to_u64() is none
}

fn expect_exact_division(dividend: Natural, divisor: Natural) {
  (quotient, remainder) = dividend.divided_by(divisor)
  expected = dividend.reference().div_rem(divisor.reference())
  expect expected?.quotient == quotient.reference()
  expect expected?.remainder == remainder.reference()
}

test "division agrees with the reference" (x: List<Limb>, y: List<Limb>) {
  (a, divisor) = (natural(x), natural(y).plus(Natural(1)))
  expect_exact_division(a, divisor)
  expect_exact_division(a.times(divisor), divisor)
  expect_exact_division(natural(y).plus_product(a, divisor), divisor)
}

test "division is exact around each power of two" {
  var edges = List<Natural>(), power = Natural(1)
  for exponent in 1..=193 {
    power = power.plus(power)
    if exponent % 64 is 0..=2 | 61..=63 {
      below = power.minus(Natural(1)) else panic("a power is positive")
      edges.extend([below, power, power.plus(Natural(1))])
    }
  }

  for dividend in edges {
    for divisor in edges { expect_exact_division(dividend, divisor) }
  }
}

test "decimal digits agree with the reference, and read back" (limbs: List<Limb>) {
  number = natural(limbs)
  expect "{number}" == number.reference().decimal()
  expect Natural.parse("{number}") == number
  expect number.bit_width() == number.reference().bit_length()
}

test "only digits are read as a number" {
  expect Natural.parse(each("", "-1", "+1", " 1", "1_000", "1.0", "1234567890123456789é")) is none
  expect Natural.parse("0000000000000000000000007") == Natural(7)
}
