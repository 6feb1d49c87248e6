// Compares shrinking with stand-ins with the slow model, on generated grammars.
import derivations { Derivation, Grammar, Numbering, StandInRefusal }
import random
import ./grammars { roomy }
import ./helpers { Recorder, Shrinker, largest_samples, quotas_met_by }
import ./slow

// Small derivations of about half of the names, in any order.
fn stand_ins_for(grammar: Grammar<Char>, edit rng: random.Rng) -> List<Derivation> {
  var stand_ins = List<Derivation>()
  for name in Set.of(grammar.rules.map(rule => rule.name)) {
    numbering = Numbering(Grammar(name, grammar.rules), 1 + rng.below(6))
    size = numbering.sizes().last() else continue
    if rng.chance(0.6) { stand_ins.push(numbering.sample(size, () => rng.next())) }
  }

  rng.shuffle(edit stand_ins)
  stand_ins
}

fn compare_on_samples(seed: u32, has_quotas: Bool) {
  grammar = roomy(seed)
  var rng = random.new(seed)
  for given in largest_samples(grammar, edit rng, max_size: 16, count: 8) {
    list = if has_quotas { quotas_met_by(grammar, given, edit rng) } else { none }
    shrinker = Shrinker { grammar, list }
    stand_ins = if rng.chance(0.1) { List<Derivation>() } else { stand_ins_for(grammar, edit rng) }
    var model = Recorder.favoring_large(seed), real = Recorder.favoring_large(seed)
    shrunk = shrinker.shrink(given, next => model.still_fails(next))
    pass = slow.Pass {
      rules: grammar.rules,
      quotas: list else [],
      stand_ins,
      max_size: given.size(),
    }

    expected = pass.filled([], shrunk.rules, [], next => model.still_fails(next))

    // The order of the list changes nothing.
    filled =
      shrinker.shrink_with_stand_ins(given, stand_ins.reversed(), next => real.still_fails(next))
    expect filled.rules == expected and real.asked == model.asked
  }
}

test "with stand-ins, the result and calls are shrinking's, then the slow pass's" (seed: u32) {
  compare_on_samples(seed, has_quotas: false)
}

test "with stand-ins and quotas, the result and calls are shrinking's, then the slow pass's" (
  seed: u32,
) {
  compare_on_samples(seed, has_quotas: true)
}

fn first_bad(grammar: Grammar<Char>, stand_ins: [Derivation]) -> StandInRefusal? {
  names = stand_ins.map(stand_in => slow.name_derived(grammar.rules, stand_in.rules))
  for at, name in names {
    if name is none { return :not_whole(at) }
    if names[..at].has(name) { return :repeated_name(at) }
  }

  none
}

fn refusal_of(
  grammar: Grammar<Char>,
  given: Derivation,
  stand_ins: [Derivation],
) -> StandInRefusal? {
  _ = grammar.shrink_with_stand_ins(given, stand_ins, _ => true) catch StandInRefusal(refusal) {
    return refusal
  }

  none
}

test "among damaged and repeated stand-ins, the first bad one is refused" (seed: u32) {
  grammar = roomy(seed)
  var rng = random.new(seed)
  for given in largest_samples(grammar, edit rng, max_size: 16, count: 8) {
    var stand_ins =
      stand_ins_for(grammar, edit rng) + stand_ins_for(grammar, edit rng).first_items(1)
    rng.shuffle(edit stand_ins)
    for edit stand_in in stand_ins {
      at = rng.below(stand_in.size())
      match rng.below(12) {
        0 => _ = stand_in.rules.remove(at)
        1 => stand_in.rules[at] = rng.below(grammar.rules.size + 2)
        2 => stand_in.rules.push(rng.below(grammar.rules.size + 2))
        else => {}
      }
    }

    expect refusal_of(grammar, given, stand_ins) == first_bad(grammar, stand_ins)
  }
}
