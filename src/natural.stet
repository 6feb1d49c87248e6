// Whole numbers from zero up, of any size.
part proofs/natural

// The limbs are the number's digits in base 2^64, lowest first. The last is never 0, so each number
// has one spelling, and == compares values.
pub type Natural { limbs: List<u64> } where limbs.size == 0 or limbs[limbs.size - 1] != 0

pub Natural is Equal

// The claims say what each operation does to this exact value.
pub spec fn Natural.value(self) -> Int {
  claim result >= 0

  value_of(@limbs)
}

pub spec fn value_of(limbs: [u64]) -> Int {
  claim result >= 0

  top = limbs.last() else return 0
  value_of(limbs[..limbs.size - 1]) + top * weight(limbs.size - 1)
}

// What a 1 is worth in this limb.
spec fn weight(position: Int) -> Int {
  claim result >= 1

  if position <= 0 { 1 } else { (1 << 64) * weight(position - 1) }
}

pub fn Natural.new(number: u64) -> Natural {
  claim result.value() == number

  Natural { limbs: if number == 0 { [] } else { [number] } }
}

// Returns the number that has these digits in base 2^64, lowest first.
pub fn Natural.from_words(take words: List<u64>) -> Natural {
  claim result.value() == value_of(old words)

  var limbs = words
  while limbs.last() == 0 { _ = limbs.pop() }

  Natural { limbs }
}

// Returns none if the number doesn't fit.
pub fn Natural.to_u64(self) -> u64? {
  claim if @value() < 1 << 64 { result == @value() } else { result is none }

  match @limbs {
    [] => 0
    [only] => only
    else => none
  }
}

pub fn Natural.is_zero(self) -> Bool {
  claim result == (@value() == 0)

  @limbs.is_empty()
}

pub fn Natural.is_below(self, other: Natural) -> Bool {
  claim result == (@value() < other.value())

  proof longer_is_larger(self, other)
  proof longer_is_larger(other, self)
  if @limbs.size != other.limbs.size { return @limbs.size < other.limbs.size }
  for at in reverse 0..@limbs.size {
    invariant @value() - value_of(@limbs[..at]) == other.value() - value_of(other.limbs[..at])

    proof top_limb_decides(@limbs, other.limbs, at)
    if @limbs[at] != other.limbs[at] { return @limbs[at] < other.limbs[at] }
  }

  false
}

pub fn Natural.plus(take self, other: Natural) -> Natural {
  claim result.value() == (old self).value() + other.value()

  var limbs = take @limbs
  add_multiple(edit limbs, other.limbs, 1, 0)
  Natural.from_words(limbs)
}

// Returns none if other is the larger.
pub fn Natural.minus(take self, other: Natural) -> Natural? {
  claim (result is none) == ((old self).value() < other.value())
  claim if result is some(rest) { rest.value() == (old self).value() - other.value() }

  if @is_below(other) { return none }

  proof longer_is_larger(self, other)
  var limbs = take @limbs, borrow = 0
  for at in 0..limbs.size {
    invariant 0 <= borrow <= 1 and limbs.size == (old self).limbs.size
    invariant value_of(limbs) - borrow * weight(at)
      == (old self).value() - value_of(other.limbs[..min(at, other.limbs.size)])

    difference = i128(limbs[at]) - (other.limbs.get(at) else 0) - borrow
    proof one_limb_changes(limbs, at, u64.wrap(difference))
    limbs[at] = u64.wrap(difference)
    borrow = if difference < 0 { 1 } else { 0 }
  }

  proof is_below_next_weight(limbs)
  Natural.from_words(limbs)
}

pub fn Natural.times(self, other: Natural) -> Natural {
  claim result.value() == @value() * other.value()

  Natural(0).plus_product(self, other)
}

// Returns self + a * b, without storing the product. Counting spends nearly all of its time here.
pub fn Natural.plus_product(take self, a: Natural, b: Natural) -> Natural {
  claim result.value() == (old self).value() + a.value() * b.value()

  if a.is_zero() or b.is_zero() { return self }

  var limbs = take @limbs
  for shift, factor in a.limbs {
    if factor != 0 { add_multiple(edit limbs, b.limbs, factor, shift) }
  }

  Natural.from_words(limbs)
}

// Adds limbs * factor to the total, starting at the total's limb number shift.
fn add_multiple(edit total: List<u64>, limbs: [u64], factor: u64, shift: Size) {
  claim value_of(total) == value_of(old total) + value_of(limbs) * factor * weight(shift)

  end = shift + limbs.size
  if total.size < end { total.grow_to(end, 0) }

  var carry: u64 = 0
  for at, limb in limbs {
    invariant value_of(total) + carry * weight(shift + at)
      == value_of(old total) + value_of(limbs[..at]) * factor * weight(shift)

    (low, high) = multiply_add(limb, factor, total[shift + at], carry)
    proof weights_multiply(shift, at)
    proof one_limb_changes(total, shift + at, low)
    total[shift + at] = low
    carry = high
  }

  for at in end..total.size {
    invariant value_of(total) + carry * weight(at)
      == value_of(old total) + value_of(limbs) * factor * weight(shift)

    if carry == 0 { return }
    sum = i128(total[at]) + carry
    proof one_limb_changes(total, at, u64.wrap(sum))
    total[at] = u64.wrap(sum)
    carry = u64(sum >> 64)
  }

  if carry != 0 { total.push(carry) }
}

// Returns the low and high limbs of a * b + c + d, which always fits in two.
inline fn multiply_add(a: u64, b: u64, c: u64, d: u64) -> (u64, u64) {
  claim result.0 + (1 << 64) * result.1 == a * b + c + d

  low = i128(a *% b) + c + d
  (u64.wrap(low), a.mul_high(b) + u64(low >> 64))
}

// Returns the quotient and the remainder.
pub fn Natural.divided_by(take self, divisor: Natural) -> (Natural, Natural) {
  require not divisor.is_zero()
  claim terminates
  claim never panics
  claim result.0.value() * divisor.value() + result.1.value() == (old self).value()
  claim result.1.value() < divisor.value()

  var quotient = Natural(0), remainder = self
  while not remainder.is_below(divisor) {
    // This holds whatever the guesses are.
    invariant quotient.value() * divisor.value() + remainder.value() == (old self).value()
    decreases remainder.value()

    guess = underestimate_quotient(remainder, divisor)
    remainder = remainder.minus(guess.times(divisor)) else never
    quotient = quotient.plus(guess)
  }

  (quotient, remainder)
}

// Returns a number from 1 to dividend / divisor, which has about the first 60 bits of that right.
// It divides the leading bits alone, with the divisor's rounded up.
fn underestimate_quotient(dividend: Natural, divisor: Natural) -> Natural {
  proved require 0 < divisor.value() <= dividend.value()
  claim never panics
  claim result.value() >= 1 and result.value() * divisor.value() <= dividend.value()

  dropped = max(divisor.bit_width() - 63, 0)
  shift = max(dividend.bit_width() - divisor.bit_width() - 63, 0)
  proof leading_bits_fit(dividend, divisor, dropped, shift)
  rounded_up = divisor.word_at(dropped) + if dropped > 0 { 1 } else { 0 }
  high = dividend.word_at(dropped + shift + 64)
  (digit, _) = high.div_wide(dividend.word_at(dropped + shift), rounded_up)
  proof leading_quotient_is_low(dividend, divisor, 1 << dropped, 1 << shift, rounded_up, digit)
  shifted_left(max(digit, 1), shift)
}

fn shifted_left(word: u64, shift: Int) -> Natural {
  require shift >= 0
  claim result.value() == word * (1 << shift)

  shifted = i128(word) << (shift % 64)
  var limbs = List.filled(shift / 64, u64(0))
  prove value_of(limbs) == 0
  limbs.extend([u64.wrap(shifted), u64(shifted >> 64)])
  prove value_of(limbs) == shifted * weight(shift / 64)
  proof weight_is_a_shift(shift / 64, shift % 64)
  Natural.from_words(limbs)
}

// Returns how many binary digits the number has, which is none for zero.
pub fn Natural.bit_width(self) -> Int {
  claim result >= 0 and @value() < 1 << result
  claim result == 0 or 1 << (result - 1) <= @value()

  top = @limbs.last() else return 0
  proof top_limb_gives_the_width(@limbs, top.bit_width())
  (@limbs.size - 1) * 64 + top.bit_width()
}

// Returns the 64 bits that start at this one.
fn Natural.word_at(self, bit: Int) -> u64 {
  require bit >= 0
  claim result == @value() / (1 << bit) % (1 << 64)

  proof word_spans_two_limbs(@limbs, bit)
  low = @limbs.get(bit / 64) else 0
  high = @limbs.get(bit / 64 + 1) else 0
  shifted_pair(low, high, bit % 64)
}

inline fn shifted_pair(low: u64, high: u64, shift: Int) -> u64 {
  require 0 <= shift < 64
  claim result == (low + high * (1 << 64)) / (1 << shift) % (1 << 64)

  if shift == 0 { low } else { (low >> shift) | (high <<% (64 - shift)) }
}

// Decimal digits are read and written in the largest groups that fit in a limb.
const group_digits = 19
const group_base: u64 = 10_000_000_000_000_000_000

// Reads decimal digits. Returns none if there aren't any, or if the text has anything else.
pub fn Natural.parse(text: Str) -> Natural? {
  claim terminates
  claim never panics

  if text.is_empty() { return none }

  var number = Natural(0)
  for group in text.bytes.chunks(group_digits) {
    scale = Natural(u64(10).pow(group.size))
    number = Natural(try group.to_u64()).plus_product(scale, number)
  }

  number
}

pub Natural is Shown {
  fn text(self) -> Text {
    claim terminates
    claim never panics

    var groups = List<u64>(), rest = self
    while not rest.is_zero() {
      decreases rest.value()

      groups.push(rest.remove_last_group())
    }

    var digits = "{groups.pop() else 0}"
    for group in reverse groups { digits.add(group.zero_pad(group_digits)) }
    digits
  }
}

// This is how JSON and other formats hold a number: as a string of digits.
pub Natural is FromText {
  fn read(text: Str) -> Natural? { Natural.parse(text) }
}

// Divides by group_base, and returns the remainder.
fn Natural.remove_last_group(edit self) -> u64 {
  claim @value() * group_base + result == (old self).value()

  var limbs = replace(edit @limbs, []), remainder: u64 = 0
  for at in reverse 0..limbs.size {
    invariant (value_of(limbs) - value_of(limbs[..at])) * group_base + remainder * weight(at)
      == (old self).value() - value_of(limbs[..at])

    (quotient, rest) = remainder.div_wide(limbs[at], group_base)
    proof one_limb_changes(limbs, at, quotient)
    (limbs[at], remainder) = (quotient, rest)
  }

  self = Natural.from_words(limbs)
  remainder
}
