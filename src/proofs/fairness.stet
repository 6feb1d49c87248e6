// Shows that `pick` favors no number. Any two numbers can be exchanged in a list of words, and
// doing that twice gives the list back, so as many lists pick one as pick the other.
part of uniform

// Changes words that pick a so that they pick b, and the other way round.
pub spec fn exchanged(words: [u64], bound: Int, tries: Int, a: Int, b: Int) -> [u64] {
  decreases max(tries, 0)
  claim result.size == words.size

  bits = bits_for(bound)
  if tries <= 0 or words.size < words_for(bits) { return words }
  number = number_in(words, bits)
  if number == a { return with_number(words, bits, b) }
  if number == b { return with_number(words, bits, a) }
  words[..words_for(bits)] + exchanged(words[words_for(bits)..], bound, tries - 1, a, b)
}

// Replaces the bits that number_in reads, and leaves the others alone.
spec fn with_number(words: [u64], bits: Int, number: Int) -> [u64] {
  claim result.size == words.size

  first = words.first() else return words
  if bits <= 0 { return words }
  if bits < 64 {
    return [with_high_bits(first, 1 << (64 - bits), number)] + words[1..]
  }

  [low_word(number)] + with_number(words[1..], bits - 64, number / (1 << 64))
}

spec fn with_high_bits(word: u64, unit: Int, number: Int) -> u64 {
  require unit > 0

  low_word(number * unit + word % unit)
}

spec fn low_word(number: Int) -> u64 { u64(max(number, 0) % (1 << 64)) }

proof fn high_bits_read_back(word: u64, bits: Int, number: Int) {
  require 0 < bits < 64, 0 <= number < 1 << bits

  spec unit = 1 << (64 - bits)
  claim with_high_bits(word, unit, number) / unit == number
  claim with_high_bits(with_high_bits(word, unit, number), unit, word / unit) == word
}

proof fn a_number_reads_back(words: [u64], bits: Int, number: Int) {
  require bits >= 0, words.size >= words_for(bits), 0 <= number < 1 << bits
  claim number_in(with_number(words, bits, number), bits) == number
  claim with_number(with_number(words, bits, number), bits, number_in(words, bits)) == words

  if 0 < bits < 64 { high_bits_read_back(words[0], bits, number) }
  if bits >= 64 {
    shift_of_sum(64, bits - 64)
    a_number_reads_back(words[1..], bits - 64, number / (1 << 64))
  }
}

pub proof fn exchanging_is_fair(words: [u64], bound: Int, tries: Int, a: Int, b: Int) {
  require 0 <= a < bound, 0 <= b < bound
  decreases max(tries, 0)

  spec others = exchanged(words, bound, tries, a, b)
  claim exchanged(others, bound, tries, a, b) == words
  claim (pick(words, bound, tries) == a) == (pick(others, bound, tries) == b)

  bits = bits_for(bound)
  used = words_for(bits)
  if tries > 0 and words.size >= used {
    a_number_reads_back(words, bits, a)
    a_number_reads_back(words, bits, b)
    if number_in(words, bits) != a and number_in(words, bits) != b {
      exchanging_is_fair(words[used..], bound, tries - 1, a, b)
      later_words_are_unread(words[..used], words, bits)
      later_words_are_unread(words[..used], others, bits)
    }
  }
}
