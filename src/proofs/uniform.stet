// Shows that `below` returns what `pick` does.
part of uniform

proof fn words_are_limbs(words: [u64], limbs: [u64], bits: Int) {
  require bits >= 0, words.size == words_for(bits), limbs.size == words.size
  require limbs[..bits / 64] == words[..bits / 64]
  require if bits % 64 > 0 {
    limbs[bits / 64] == words[bits / 64] / (1 << (64 - bits % 64))
  }

  claim value_of(limbs) == number_in(words, bits)

  if bits > 0 { natural.lowest_limb_comes_first(limbs) }
  if bits >= 64 { words_are_limbs(words[1..], limbs[1..], bits - 64) }
}

proof fn later_words_are_unread(words: [u64], longer: [u64], bits: Int) {
  require words.size >= words_for(bits), words.is_prefix_of(longer)
  claim number_in(longer, bits) == number_in(words, bits)

  if bits >= 64 { later_words_are_unread(words[1..], longer[1..], bits - 64) }
}

// Whether these are the words of this many tries, none of which was below the bound.
spec fn are_too_large(heard: [u64], bound: Int, tries: Int) -> Bool {
  heard.size == tries * words_for(bits_for(bound)) and every words: List<u64> {
    if heard.is_prefix_of(words) {
      pick(words, bound, max_tries) == pick(words[heard.size..], bound, max_tries - tries)
    }
  }
}

proof fn one_more_try(earlier: [u64], latest: [u64], bound: Int, tries: Int) {
  require 0 <= tries < max_tries, are_too_large(earlier, bound, tries)
  require latest.size == words_for(bits_for(bound))

  spec number = number_in(latest, bits_for(bound))
  claim (earlier + latest).size <= max_tries * latest.size
  claim every words: List<u64> {
    if number < bound and (earlier + latest).is_prefix_of(words) {
      pick(words, bound, max_tries) == number
    }
  }

  claim if number >= bound { are_too_large(earlier + latest, bound, tries + 1) }

  prove every words: List<u64> {
    if (earlier + latest).is_prefix_of(words) {
      earlier.is_prefix_of(words) and number_in(words[earlier.size..], bits_for(bound)) == number
    }
  } by {
    later_words_are_unread(latest, words[earlier.size..], bits_for(bound))
  }
}
