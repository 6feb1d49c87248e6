// Turns random words into a uniform number below a bound.
part proofs/fairness, proofs/uniform

import ./natural { Natural, value_of }
import ./refusal { Refusal }

// Each try succeeds more than half of the time, so random bits fail this many in a row less than
// once in 2^128 calls. Without a limit, a source that's stuck could hang its caller.
pub const max_tries = 128

// Returns the number of a uniform sample, given how many derivations its size has.
pub fn number_for_sample<E>(size: Size, count: Natural, next_word: fn() -> u64 fails E) -> Natural
    fails Refusal | E {
  claim if succeeds {
    result.value() < count.value() and words_pick(count.value(), result.value())
  }

  claim if fails Refusal and count.value() > 0 { words_pick(count.value(), none) }
  claim if fails Refusal or succeeds { words_are_few(count.value()) }

  if count.is_zero() { fail Refusal.no_derivations(size) }
  below(count, next_word) else fail Refusal.bits_not_random
}

// Draws as many bits as the bound needs, and draws again if they come to too much. Taking a
// remainder instead would favor the low numbers. Returns none if every try is too much.
fn below<E>(bound: Natural, next_word: fn() -> u64 fails E) -> Natural? fails E {
  require not bound.is_zero()
  claim if succeeds and result is some(number) { number.value() < bound.value() }
  claim if succeeds {
    words_pick(bound.value(), result?.value()) and words_are_few(bound.value())
  }

  bits = bits_needed(bound)
  for tries in 0..max_tries {
    invariant are_too_large(words_heard(), bound.value(), tries)

    spec earlier = words_heard()
    number = draw(bits, next_word)
    proof one_more_try(earlier, words_heard()[earlier.size..], bound.value(), tries)
    if number.is_below(bound) { return number }
  }

  none
}

fn bits_needed(bound: Natural) -> Int {
  proved require bound.value() > 0
  claim result >= 0 and result == bits_for(bound.value())

  largest = bound.minus(Natural(1)) else never
  largest.bit_width()
}

// Returns a number of this many bits. The lowest come from the first word.
fn draw<E>(bits: Int, next_word: fn() -> u64 fails E) -> Natural fails E {
  require bits >= 0
  claim if succeeds { words_heard().size == words_for(bits) }
  claim if succeeds { result.value() == number_in(words_heard(), bits) }

  var words = List<u64>()
  for _ in 0..bits / 64 {
    invariant words == words_heard()

    words.push(ask(next_word))
  }

  if bits % 64 > 0 { words.push(ask(next_word) >> (64 - bits % 64)) }
  proof words_are_limbs(words_heard(), words, bits)
  Natural.from_words(words)
}

// Every word comes through here, since a claim can't name the calls of a closure.
fn ask<E>(next_word: fn() -> u64 fails E) -> u64 fails E { next_word() }

// The terms that the claims use.

pub spec fn words_heard() -> [u64] { ask.calls.map(call => call.result else 0) }

// Whether the words that were heard pick this number, whatever words would have come after them.
pub spec fn words_pick(bound: Int, number: Int?) -> Bool {
  every words: List<u64> {
    if words_heard().is_prefix_of(words) { pick(words, bound, max_tries) == number }
  }
}

pub spec fn words_are_few(bound: Int) -> Bool {
  words_heard().size <= max_tries * words_for(bits_for(bound))
}

// The first number below the bound that these words hold, if it's within this many tries.
pub spec fn pick(words: [u64], bound: Int, tries: Int) -> Int? {
  decreases max(tries, 0)

  bits = bits_for(bound)
  if tries <= 0 or words.size < words_for(bits) { return none }
  number = number_in(words, bits)
  if number < bound { number } else { pick(words[words_for(bits)..], bound, tries - 1) }
}

// Every number below the bound fits in this many bits, and more than half of those that fit are
// below it.
pub spec fn bits_for(bound: Int) -> Int {
  decreases max(bound, 0)
  claim result >= 0
  claim if bound > 0 { bound <= 1 << result < 2 * bound }

  if bound <= 1 { 0 } else { 1 + bits_for((bound + 1) / 2) }
}

pub spec fn words_for(bits: Int) -> Int { (max(bits, 0) + 63) / 64 }

// The number of this many bits that the words start with. It takes whole words, lowest first, and
// then the high bits of one more.
spec fn number_in(words: [u64], bits: Int) -> Int {
  claim result >= 0

  first = words.first() else return 0
  if bits <= 0 { return 0 }
  if bits < 64 { return first / (1 << (64 - bits)) }
  first + (1 << 64) * number_in(words[1..], bits - 64)
}
