// Turns random words into a uniform number below a bound.
import ./natural { Natural }

// Each try succeeds more than half of the time, so random bits fail this many in a row less than
// once in 2^128 calls. Without a limit, a source that's stuck could hang its caller.
const max_tries = 128

// Draws as many bits as the bound needs, and draws again if they come to too much. Taking a
// remainder instead would favor the low numbers. Returns none if every try is too much.
pub fn below<E>(bound: Natural, next_word: fn() -> u64 fails E) -> Natural? fails E {
  require not bound.is_zero()
  claim if succeeds and result is some(number) { number.value() < bound.value() }

  largest = bound.minus(Natural(1)) else panic("the bound is at least 1")
  for _ in 0..max_tries {
    number = draw(largest.bit_width(), next_word)
    if number.is_below(bound) { return number }
  }

  none
}

// Returns a number of this many bits. The lowest come from the first word.
fn draw<E>(bits: Int, next_word: fn() -> u64 fails E) -> Natural fails E {
  var words = List<u64>()
  for _ in 0..bits / 64 { words.push(next_word()) }
  if bits % 64 > 0 { words.push(next_word() >> (64 - bits % 64)) }
  Natural.from_words(words)
}
