// What the tests of shrinking share: derivations to start from, a user's test and ways to shrink.
import derivations { Derivation, Grammar, Numbering, Quota, Quotas }
import random
import ./grammars { quotas_for }
import ./slow

// Returns one sample for each of the grammar's largest few sizes.
pub fn largest_samples(
  grammar: Grammar<Char>,
  edit rng: random.Rng,
  max_size: Size,
  count: Size,
) -> List<Derivation> {
  numbering = Numbering(grammar, max_size)
  numbering.sizes().last_items(count).map(size => numbering.sample(size, () => rng.next()))
}

pub fn quotas_met_by(
  grammar: Grammar<Char>,
  given: Derivation,
  edit rng: random.Rng,
) -> List<Quota> {
  quotas_for(grammar, u32.wrap(rng.next())).filter(quota => slow.meets([quota], given))
}

// A user's test that fails on the first call, and then at random, so it needn't even be consistent.
// Two that are made alike give the same answers for as long as they're asked in step.
pub type Recorder {
  rng: random.Rng,
  odds: F64,
  odds_below_half_size: F64,
  pub readonly asked: List<Derivation> = [],
}

// Each seed has its own odds.
pub fn Recorder.with_any_odds(seed: u32) -> Recorder {
  var rng = random.new(seed)
  odds = [0.0, 0.03, 0.1, 0.3][rng.below(4)]
  Recorder { rng, odds, odds_below_half_size: odds }
}

// Small derivations seldom fail, so shrinking leaves plenty for stand-ins to fill.
pub fn Recorder.favoring_large(seed: u32) -> Recorder {
  Recorder { rng: random.new(seed), odds: 0.3, odds_below_half_size: 0.02 }
}

pub fn Recorder.still_fails(edit self, derivation: Derivation) -> Bool {
  @asked.push(derivation)
  is_small = derivation.size() * 2 < @asked[0].size()
  @asked.size == 1 or @rng.chance(if is_small { @odds_below_half_size } else { @odds })
}

// Makes the calls of Quotas if it has a list, even an empty one, and otherwise those of Grammar.
pub data Shrinker { grammar: Grammar<Char>, list: List<Quota>? }

pub fn Shrinker.shrink(self, given: Derivation, still_fails: fn(Derivation) -> Bool) -> Derivation {
  list = @list else return @grammar.shrink(given, still_fails)
  Quotas(@grammar, list).shrink(given, still_fails)
}

pub fn Shrinker.shrink_with_stand_ins(
  self,
  given: Derivation,
  stand_ins: [Derivation],
  still_fails: fn(Derivation) -> Bool,
) -> Derivation {
  list = @list else return @grammar.shrink_with_stand_ins(given, stand_ins, still_fails)
  Quotas(@grammar, list).shrink_with_stand_ins(given, stand_ins, still_fails)
}
