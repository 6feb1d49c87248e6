// Stet's own big numbers are the reference.
import big { Nat }

// Carries and borrows go wrong at the ends of a limb's range, so most limbs are drawn from there.
type Limb = zero | one | half | full | other(u64)

fn natural(limbs: [Limb]) -> Natural {
  Natural.from_words(limbs.map(limb => match limb {
    :zero => 0
    :one => 1
    :half => u64(1) << 63
    :full => u64.max_value()
    :other(word) => word
  }))
}

fn Natural.reference(self) -> Nat { Nat.from_limbs(@limbs) }

test "comparing and subtracting agree with the reference" (left: List<Limb>, right: List<Limb>) {
  (a, b) = (natural(left), natural(right))
  expect a.is_below(b) == (a.reference().compare(b.reference()) < 0)
  expect a.minus(b).map(rest => rest.reference()) == a.reference().checked_sub(b.reference())
  expect a.plus(b).minus(b) == a
  expect a.minus(a) == Natural(0)
}

test "sums and products agree with the reference" (x: List<Limb>, y: List<Limb>, z: List<Limb>) {
  (a, b, c) = (natural(x), natural(y), natural(z))
  product = a.reference().mul(b.reference())
  expect a.plus(b).reference() == a.reference().add(b.reference())
  expect a.times(b).reference() == product
  expect c.plus_product(a, b).reference() == product.add(c.reference())
}

test "a carry and a borrow run through every limb" {
  all_ones = natural([:full, :full, :full])
  next = natural([:zero, :zero, :zero, :one])
  expect all_ones.plus(Natural(1)) == next
  expect next.minus(Natural(1)) == all_ones
}

test "a word comes back as it went in" (word: u64) {
  expect Natural(word).to_u64() == word
  expect Natural.from_words([word, 0, 0]) == Natural(word)
  expect Natural.from_words([word, 1]).to_u64() is none
}
