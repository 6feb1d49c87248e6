data OutOfWords {}

fn below_from(bound: Natural, words: [u64]) -> Natural? {
  var left = words.reversed()
  below(bound, () => left.pop() else fail OutOfWords {})
}

test "each number below a bound comes from equally many bit patterns" {
  bound = each(2..=64)
  var hits = List.filled(bound, 0)
  for pattern in 0..u64(256) {
    number = below_from(Natural(u64(bound)), [pattern << 56]) catch _ { continue }
    hits[Int(number?.to_u64() else panic("it's below the bound"))] += 1
  }

  expect hits.all(count => count == hits[0])
  expect hits.sum() > 128
}

test "every bit of a long number comes from a bit of its own" (low: u64, middle: u64, top: u64) {
  expect below_from(Natural.from_words([0, 0, 1]), [low, middle])
    == Natural.from_words([low, middle])
  expect below_from(Natural.from_words([0, 0, 8]), [low, middle, top])
    == Natural.from_words([low, middle, top >> 61])
}

test "a number that's too large is drawn again whole" {
  bound = Natural.from_words([5, 1])
  top_bit = u64(1) << 63
  expect below_from(bound, [5, top_bit, 4, top_bit]) == Natural.from_words([4, 1])
  expect below_from(bound, [5, top_bit, 9, 0]) == Natural(9)
}

test "a single choice needs no bits" { expect below_from(Natural(1), []) == Natural(0) }
