// Whole numbers from zero up, of any size.

// The limbs are the number's digits in base 2^64, lowest first. The last is never 0, so each number
// has one spelling, and == compares values.
pub type Natural { limbs: List<u64> } where limbs.size == 0 or limbs[limbs.size - 1] != 0

pub Natural is Equal

pub fn Natural.new(number: u64) -> Natural {
  Natural { limbs: if number == 0 { [] } else { [number] } }
}

// Returns the number that has these digits in base 2^64, lowest first.
pub fn Natural.from_words(take words: List<u64>) -> Natural {
  var limbs = words
  while limbs.last() == 0 { _ = limbs.pop() }
  Natural { limbs }
}

// Returns none if the number doesn't fit.
pub fn Natural.to_u64(self) -> u64? {
  match @limbs {
    [] => 0
    [only] => only
    else => none
  }
}

pub fn Natural.is_zero(self) -> Bool { @limbs.is_empty() }

pub fn Natural.is_below(self, other: Natural) -> Bool {
  if @limbs.size != other.limbs.size { return @limbs.size < other.limbs.size }
  for at in reverse 0..@limbs.size {
    if @limbs[at] != other.limbs[at] { return @limbs[at] < other.limbs[at] }
  }

  false
}

pub fn Natural.plus(take self, other: Natural) -> Natural {
  var limbs = take @limbs
  add_multiple(edit limbs, other.limbs, 1, 0)
  Natural.from_words(limbs)
}

// Returns none if other is the larger.
pub fn Natural.minus(take self, other: Natural) -> Natural? {
  if @is_below(other) { return none }

  var limbs = take @limbs, borrow = 0
  for at in 0..limbs.size {
    difference = i128(limbs[at]) - (other.limbs.get(at) else 0) - borrow
    limbs[at] = u64.wrap(difference)
    borrow = if difference < 0 { 1 } else { 0 }
  }

  Natural.from_words(limbs)
}

pub fn Natural.times(self, other: Natural) -> Natural { Natural(0).plus_product(self, other) }

// Returns self + a * b, without storing the product. Counting spends nearly all of its time here.
pub fn Natural.plus_product(take self, a: Natural, b: Natural) -> Natural {
  if a.is_zero() or b.is_zero() { return self }

  var limbs = take @limbs
  for shift, factor in a.limbs {
    if factor != 0 { add_multiple(edit limbs, b.limbs, factor, shift) }
  }

  Natural.from_words(limbs)
}

// Adds limbs * factor to the total, starting at the total's limb number shift.
fn add_multiple(edit total: List<u64>, limbs: [u64], factor: u64, shift: Size) {
  end = shift + limbs.size
  if total.size < end { total.grow_to(end, 0) }

  var carry: u64 = 0
  for at, limb in limbs {
    (low, high) = multiply_add(limb, factor, total[shift + at], carry)
    total[shift + at] = low
    carry = high
  }

  for at in end..total.size {
    if carry == 0 { return }
    sum = i128(total[at]) + carry
    total[at] = u64.wrap(sum)
    carry = u64(sum >> 64)
  }

  if carry != 0 { total.push(carry) }
}

// Returns the low and high limbs of a * b + c + d, which always fits in two.
inline fn multiply_add(a: u64, b: u64, c: u64, d: u64) -> (u64, u64) {
  low = i128(a *% b) + c + d
  (u64.wrap(low), a.mul_high(b) + u64(low >> 64))
}

// Returns the quotient and the remainder.
pub fn Natural.divided_by(take self, divisor: Natural) -> (Natural, Natural) {
  require not divisor.is_zero()

  var quotient = Natural(0), remainder = self
  while not remainder.is_below(divisor) {
    guess = underestimate_quotient(remainder, divisor)
    remainder = remainder.minus(guess.times(divisor)) else panic("a guess is never too high")
    quotient = quotient.plus(guess)
  }

  (quotient, remainder)
}

// Returns a number from 1 to dividend / divisor, which has about the first 60 bits of that right.
// It divides the leading bits alone, with the divisor's rounded up.
fn underestimate_quotient(dividend: Natural, divisor: Natural) -> Natural {
  dropped = max(divisor.bit_width() - 63, 0)
  shift = max(dividend.bit_width() - divisor.bit_width() - 63, 0)
  rounded_up = divisor.word_at(dropped) + if dropped > 0 { 1 } else { 0 }
  high = dividend.word_at(dropped + shift + 64)
  (digit, _) = high.div_wide(dividend.word_at(dropped + shift), rounded_up)

  shifted = i128(max(digit, 1)) << (shift % 64)
  var limbs = List.filled(shift / 64, u64(0))
  limbs.extend([u64.wrap(shifted), u64(shifted >> 64)])
  Natural.from_words(limbs)
}

// Returns how many binary digits the number has, which is none for zero.
pub fn Natural.bit_width(self) -> Int {
  top = @limbs.last() else return 0
  (@limbs.size - 1) * 64 + top.bit_width()
}

// Returns the 64 bits that start at this one.
fn Natural.word_at(self, bit: Int) -> u64 {
  low = @limbs.get(bit / 64) else 0
  high = @limbs.get(bit / 64 + 1) else 0
  if bit % 64 == 0 { low } else { (low >> (bit % 64)) | (high <<% (64 - bit % 64)) }
}

// Decimal digits are read and written in the largest groups that fit in a limb.
const group_digits = 19
const group_base: u64 = 10_000_000_000_000_000_000

// Reads decimal digits. Returns none if there aren't any, or if the text has anything else.
pub fn Natural.parse(text: Str) -> Natural? {
  if text.is_empty() { return none }

  var number = Natural(0)
  for group in text.bytes.chunks(group_digits) {
    scale = Natural(u64(10).pow(group.size))
    number = Natural(try group.to_u64()).plus_product(scale, number)
  }

  number
}

pub Natural is Shown {
  fn text(self) -> Text {
    var groups = List<u64>(), rest = self
    while not rest.is_zero() { groups.push(rest.remove_last_group()) }

    var digits = "{groups.pop() else 0}"
    for group in reverse groups { digits.add(group.zero_pad(group_digits)) }
    digits
  }
}

// This is how JSON and other formats hold a number: as a string of digits.
pub Natural is FromText {
  fn read(text: Str) -> Natural? { Natural.parse(text) }
}

// Divides by group_base, and returns the remainder.
fn Natural.remove_last_group(edit self) -> u64 {
  var limbs = replace(edit @limbs, []), remainder: u64 = 0
  for at in reverse 0..limbs.size {
    (limbs[at], remainder) = remainder.div_wide(limbs[at], group_base)
  }

  self = Natural.from_words(limbs)
  remainder
}
