// Whole numbers from zero up, of any size.

// The limbs are the number's digits in base 2^64, lowest first. The last is never 0, so each number
// has one spelling, and == compares values.
pub type Natural { limbs: List<u64> } where limbs.size == 0 or limbs[limbs.size - 1] != 0

pub Natural is Equal

pub fn Natural.new(number: u64) -> Natural {
  Natural { limbs: if number == 0 { [] } else { [number] } }
}

// Returns the number that has these digits in base 2^64, lowest first.
pub fn Natural.from_words(take words: List<u64>) -> Natural {
  var limbs = words
  while limbs.last() == 0 { _ = limbs.pop() }
  Natural { limbs }
}

// Returns none if the number doesn't fit.
pub fn Natural.to_u64(self) -> u64? {
  match @limbs {
    [] => 0
    [only] => only
    else => none
  }
}

pub fn Natural.is_zero(self) -> Bool { @limbs.is_empty() }

pub fn Natural.is_below(self, other: Natural) -> Bool {
  if @limbs.size != other.limbs.size { return @limbs.size < other.limbs.size }
  for at in reverse 0..@limbs.size {
    if @limbs[at] != other.limbs[at] { return @limbs[at] < other.limbs[at] }
  }

  false
}

pub fn Natural.plus(take self, other: Natural) -> Natural {
  var limbs = take @limbs
  add_multiple(edit limbs, other.limbs, 1, 0)
  Natural.from_words(limbs)
}

// Returns none if other is the larger.
pub fn Natural.minus(take self, other: Natural) -> Natural? {
  if @is_below(other) { return none }

  var limbs = take @limbs, borrow = 0
  for at in 0..limbs.size {
    difference = i128(limbs[at]) - (other.limbs.get(at) else 0) - borrow
    limbs[at] = u64.wrap(difference)
    borrow = if difference < 0 { 1 } else { 0 }
  }

  Natural.from_words(limbs)
}

pub fn Natural.times(self, other: Natural) -> Natural { Natural(0).plus_product(self, other) }

// Returns self + a * b, without storing the product. Counting spends nearly all of its time here.
pub fn Natural.plus_product(take self, a: Natural, b: Natural) -> Natural {
  if a.is_zero() or b.is_zero() { return self }

  var limbs = take @limbs
  for shift, factor in a.limbs {
    if factor != 0 { add_multiple(edit limbs, b.limbs, factor, shift) }
  }

  Natural.from_words(limbs)
}

// Adds limbs * factor to the total, starting at the total's limb number shift.
fn add_multiple(edit total: List<u64>, limbs: [u64], factor: u64, shift: Size) {
  end = shift + limbs.size
  if total.size < end { total.grow_to(end, 0) }

  var carry: u64 = 0
  for at, limb in limbs {
    (low, high) = multiply_add(limb, factor, total[shift + at], carry)
    total[shift + at] = low
    carry = high
  }

  for at in end..total.size {
    if carry == 0 { return }
    sum = i128(total[at]) + carry
    total[at] = u64.wrap(sum)
    carry = u64(sum >> 64)
  }

  if carry != 0 { total.push(carry) }
}

// Returns the low and high limbs of a * b + c + d, which always fits in two.
inline fn multiply_add(a: u64, b: u64, c: u64, d: u64) -> (u64, u64) {
  low = i128(a *% b) + c + d
  (u64.wrap(low), a.mul_high(b) + u64(low >> 64))
}
