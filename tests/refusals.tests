import derivations { QuotaRefusal, Refusal, StandInRefusal }

fn sentence(refusal: Refusal) -> Text { "{refusal}" }

test sentence {
  :undefined_name("sum") => "the grammar has no rule for the name \"sum\""
  :invalid_derivation    => "that isn't a derivation of this grammar"
  :too_large(9, 7)       => "size 9 is above the numbering's max_size of 7"
  :number_too_large      => "the number isn't below the count of its size"
  :no_derivations(6)     => "the grammar has no derivation of size 6"
  :bits_not_random       => "the random bits seem stuck, since they never gave a number in range"
  :does_not_fail         => "the derivation to shrink doesn't fail the test"
}

fn quota_sentence(refusal: QuotaRefusal) -> Text { "{refusal}" }

test quota_sentence {
  :no_rules(2)         => "quota 2 has no rules"
  :no_such_rule(1, 4)  => "quota 1 has rule 4, which the grammar lacks"
  :least_above_most(0) => "quota 0 has a least that's above its most"
  :too_costly(1024)    => "the quotas are too costly, since their product is above 1024"
  :missed(0, 2)        => "the derivation misses quota 0, with 2 uses"
  :missed(3, 1)        => "the derivation misses quota 3, with 1 use"
}

fn stand_in_sentence(refusal: StandInRefusal) -> Text { "{refusal}" }

test stand_in_sentence {
  :not_whole(0)     => "stand-in 0 isn't a whole derivation of a name"
  :repeated_name(1) => "stand-in 1 has the same name as an earlier one"
}

// A user's program may match every case, so a new one would stop it from compiling.
fn is_worth_retrying(refusal: Refusal) -> Bool {
  match refusal {
    :undefined_name(_) | :invalid_derivation | :too_large(_, _) | :number_too_large => false
    :no_derivations(_) | :does_not_fail => false
    :bits_not_random => true
  }
}

test "a program without quotas can still match every refusal" {
  expect is_worth_retrying(:bits_not_random)
}
