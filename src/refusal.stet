// Why a call was refused.

// Users can't import this, but without the line they couldn't export a refusal to Python or Rust.
pub module

pub type Refusal =
  | undefined_name(Text)
  | invalid_derivation
  | too_large(Size, Size)
  | number_too_large
  | no_derivations(Size)
  | bits_not_random
  | does_not_fail

pub Refusal is Shown {
  fn text(self) -> Text {
    match self {
      :undefined_name(name) => "the grammar has no rule for the name \"{name}\""
      :invalid_derivation => "that isn't a derivation of this grammar"
      :too_large(size, max_size) => "size {size} is above the numbering's max_size of {max_size}"
      :number_too_large => "the number isn't below the count of its size"
      :no_derivations(size) => "the grammar has no derivation of size {size}"
      :bits_not_random => "the random bits seem stuck, since they never gave a number in range"
      :does_not_fail => "the derivation to shrink doesn't fail the test"
    }
  }
}

// Why a call was refused on account of quotas. All but too_costly start with a quota's position.
// These aren't cases of Refusal, so that a program without quotas can still match all of those.
pub type QuotaRefusal =
  | no_rules(Size)
  | no_such_rule(Size, Size)
  | least_above_most(Size)
  | too_costly(Size)
  | missed(Size, Size)

pub QuotaRefusal is Shown {
  fn text(self) -> Text {
    match self {
      :no_rules(quota) => "quota {quota} has no rules"
      :no_such_rule(quota, rule) => "quota {quota} has rule {rule}, which the grammar lacks"
      :least_above_most(quota) => "quota {quota} has a least that's above its most"
      :too_costly(limit) => "the quotas are too costly, since their product is above {limit}"
      :missed(quota, uses) =>
        "the derivation misses quota {quota}, with {uses.with_noun("use", "uses")}"
    }
  }
}

// Why a stand-in was refused, and its position. These have their own type for the same reason.
pub type StandInRefusal = not_whole(Size) | repeated_name(Size)

pub StandInRefusal is Shown {
  fn text(self) -> Text {
    match self {
      :not_whole(stand_in) => "stand-in {stand_in} isn't a whole derivation of a name"
      :repeated_name(stand_in) => "stand-in {stand_in} has the same name as an earlier one"
    }
  }
}
